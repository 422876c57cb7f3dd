// All that follows from the job and its grouping.
import ../rules/nesting
import ../rules/problems
import ../rules/regroup { regroup }
import ../rules/suggest
import ../rules/timing
import ./document

pub live job = document.current.job
pub live grouping = document.current.grouping

pub live schedule = timing.schedule(@job, regroup(@job, @grouping))
pub live seconds = @schedule.total()
pub live baseline = timing.schedule(@job, regroup(@job, nesting.each_part_in_turn))

pub live problems_by_step = problems.by_step(@job, @schedule.steps)
pub live flagged = problems.distinct(@problems_by_step)

// An unreachable face is a fault of one cut, which no grouping causes or cures.
pub live is_out_of_order = @flagged.any(problem => problem is not :unreachable(_))

pub live candidates = suggest.candidates(@job)

// A sequence that would spoil the parts has no time worth beating.
pub live suggestions =
  suggest.quicker_than(@candidates, if @is_out_of_order { Int.max_value() } else { @seconds })
