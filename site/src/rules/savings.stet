// Times a grouping, and compares it with another.
import ./charges { run_time, time_between_cuts }
import ./job { Job }
import ./nesting { Grouping }
import ./regroup { regroup }
import ./timing { Schedule }

pub fn schedule_of(job: Job, grouping: Grouping) -> Schedule {
  claim result.steps == regroup(job, grouping)
  claim result.total() == run_time(job, result.steps)

  timing.schedule(job, regroup(job, grouping))
}

// This is negative if the second takes longer.
pub fn seconds_saved(before: Schedule, after: Schedule) -> Int { before.total() - after.total() }

// A saving is the time that's no longer spent between cuts. None of it comes from cutting less.
pub proof fn saving_is_between_the_cuts(job: Job, first: Grouping, second: Grouping) {
  spec before = schedule_of(job, first)
  spec after = schedule_of(job, second)
  claim seconds_saved(before, after) == run_time(job, before.steps) - run_time(job, after.steps)
  claim seconds_saved(before, after)
    == time_between_cuts(job, before.steps) - time_between_cuts(job, after.steps)
}
