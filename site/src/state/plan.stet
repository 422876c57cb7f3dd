// All that follows from the job and its grouping.
import ../rules/nesting
import ../rules/regroup { regroup }
import ../rules/timing
import ./document

pub live job = document.current.job
pub live grouping = document.current.grouping

pub live schedule = timing.schedule(@job, regroup(@job, @grouping))
pub live seconds = @schedule.total()
pub live baseline = timing.schedule(@job, regroup(@job, nesting.each_part_in_turn))
