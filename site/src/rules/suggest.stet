// Tries every nesting, and suggests those that are safe and quicker.
import ./job { Job }
import ./nesting { Grouping }
import ./order { Step, has_circle, is_in_order }
import ./regroup { is_complete, regroup, times_made }
import ./timing { Schedule }

pub const most_suggestions = 3

pub data Candidate { grouping: Grouping, schedule: Frozen<Schedule>, seconds: Int }

// These two say what would spoil a part, in terms of the job alone, and not by `must_precede`.
spec fn makes_needed_cuts_first(steps: [Step]) -> Bool {
  every at, step in steps {
    every needed in step.cut.after {
      any earlier in steps[..at] { earlier.part == step.part and earlier.cut.id == needed }
    }
  }
}

spec fn never_grips_what_is_gone(job: Job, steps: [Step]) -> Bool {
  every at, step in steps {
    every earlier in steps[..at] {
      every clamping in job.clampings {
        if earlier.part == step.part and clamping.id == step.cut.clamping {
          every surface in earlier.cut.removes { not clamping.grips.has(surface) }
        }
      }
    }
  }
}

spec fn is_safe(job: Job, steps: [Step]) -> Bool {
  is_complete(job, steps)
    and makes_needed_cuts_first(steps)
    and never_grips_what_is_gone(job, steps)
}

// Returns the nestings that are safe, with the quickest first.
pub fn candidates(job: Job) -> List<Candidate> {
  claim every candidate in result { is_safe(job, candidate.schedule.steps) }
  claim every candidate in result { candidate.schedule.steps == regroup(job, candidate.grouping) }
  claim every candidate in result { candidate.seconds == candidate.schedule.total() }
  claim every at in 1..result.size { result[at - 1].seconds <= result[at].seconds }

  var found = List<Candidate>()
  for levels in nesting.all_nestings() {
    if try_grouping(job, Grouping { nesting: levels }) is some(candidate) { found.push(candidate) }
  }

  found.sorted_by(candidate => candidate.seconds)
}

fn try_grouping(job: Job, grouping: Grouping) -> Candidate? {
  claim if grouping.keeps_order and result is none { has_circle(job) }
  claim if result is some(candidate) {
    is_safe(job, candidate.schedule.steps)
      and candidate.schedule.steps == regroup(job, candidate.grouping)
      and candidate.seconds == candidate.schedule.total()
  }

  steps = regroup(job, grouping)
  if not keeps_order(job, steps) { return none }
  proof order_makes_safe(job, steps)
  schedule = timing.schedule(job, steps)
  Candidate { grouping, seconds: schedule.total(), schedule: Frozen.of(schedule) }
}

fn keeps_order(job: Job, steps: [Step]) -> Bool {
  claim result == is_in_order(job, steps)

  for at, step in steps {
    if steps[..at].any(earlier => order.waits_for(job, earlier, step)) { return false }
  }

  true
}

proof fn order_makes_safe(job: Job, steps: [Step]) {
  require is_complete(job, steps) and is_in_order(job, steps)
  claim makes_needed_cuts_first(steps)
  claim never_grips_what_is_gone(job, steps)

  prove every at, step in steps {
    every needed in step.cut.after {
      any earlier in steps[..at] { earlier.part == step.part and earlier.cut.id == needed }
    }
  } by {
    needed_cut_is_earlier(job, steps, at, needed)
  }

  prove every later in 0..steps.size {
    every earlier in 0..later {
      steps[earlier].part != steps[later].part or steps[earlier].cut.id != steps[later].cut.id
    }
  } by {
    made_only_once(job, steps, earlier, later)
  }
}

// The cut is made somewhere, and the order rules out its being made later.
proof fn needed_cut_is_earlier(job: Job, steps: [Step], at: Int, needed: Int) {
  require is_complete(job, steps) and is_in_order(job, steps)
  require 0 <= at < steps.size and steps[at].cut.after.has(needed)
  claim any earlier in steps[..at] { earlier.part == steps[at].part and earlier.cut.id == needed }

  prove times_made(steps, needed, steps[at].part) == 1
}

proof fn made_only_once(job: Job, steps: [Step], earlier: Int, later: Int) {
  require is_complete(job, steps) and 0 <= earlier < later < steps.size
  claim steps[earlier].part != steps[later].part or steps[earlier].cut.id != steps[later].cut.id

  (id, part) = (steps[later].cut.id, steps[later].part)
  prove times_made(steps, id, part) == 1
}

// Picks the first few candidates that take less than `seconds`. Nestings often unroll into the
// same work, so only one is picked for each length of time.
pub fn quicker_than(sorted: [Candidate], seconds: Int) -> List<Candidate> {
  claim every picked in result { sorted.has(picked) and picked.seconds < seconds }
  claim if sorted.first() is some(best) and best.seconds < seconds { result.first() == best }

  var picked = List<Candidate>()
  for candidate in sorted {
    is_new = picked.last()?.seconds != candidate.seconds
    if candidate.seconds < seconds and is_new and picked.size < most_suggestions {
      picked.push(candidate)
    }
  }

  picked
}
