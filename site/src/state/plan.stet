// All that follows from the job and its grouping.
import ../rules/circles
import ../rules/nesting
import ../rules/problems
import ../rules/savings
import ../rules/suggest
import ./document

pub live job = document.current.job
pub live grouping = document.current.grouping

pub live schedule = savings.schedule_of(@job, @grouping)
pub live seconds = @schedule.total()
pub live baseline = savings.schedule_of(@job, nesting.each_part_in_turn)
pub live saved = savings.seconds_saved(@baseline, @schedule)

live review = problems.review(@job, @schedule.steps)
pub live problems_by_step = @review.by_step
pub live flagged = @review.flagged
pub live is_out_of_order = @review.is_out_of_order

pub live circle = circles.shortest(@job)
pub live candidates = suggest.candidates(@job)

// A sequence that would spoil the parts has no time worth beating.
pub live suggestions =
  suggest.quicker_than(@candidates, if @is_out_of_order { Int.max_value() } else { @seconds })
