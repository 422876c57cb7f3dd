// Tries every nesting, and suggests those that are safe and quicker.
import ./charges { run_time }
import ./job { Job }
import ./nesting { Grouping, Nesting }
import ./order { Step, has_circle, is_in_order }
import ./regroup { regroup }
import ./safety { is_safe }
import ./timing { Schedule }

pub const most_suggestions = 3

pub data Candidate { grouping: Grouping, schedule: Frozen<Schedule>, seconds: Int }

// Returns the nestings that are safe, with the quickest first.
pub fn candidates(job: Job) -> List<Candidate> {
  // There's none only if no sequence at all would be safe. Otherwise each nesting is there once.
  claim result.is_empty() == has_circle(job)
  claim if result.is_empty() {
    every steps: List<Step> { not is_safe(job, steps) }
  }

  claim result.is_empty() or result.size == 24
  claim result.is_empty() or every levels: Nesting {
    result.any(candidate => candidate.grouping == Grouping { nesting: levels })
  }

  claim every candidate in result { is_safe(job, candidate.schedule.steps) }
  claim every candidate in result { candidate.schedule.steps == regroup(job, candidate.grouping) }
  claim every candidate in result { candidate.seconds == candidate.schedule.total() }
  claim every candidate in result { candidate.seconds == run_time(job, candidate.schedule.steps) }
  claim every at in 1..result.size { result[at - 1].seconds <= result[at].seconds }
  claim terminates

  prove every steps: List<Step> { not (has_circle(job) and is_safe(job, steps)) } by {
    safety.circle_is_never_safe(job, steps)
  }

  var found = List<Candidate>()
  nestings = nesting.all_nestings()
  for at, levels in nestings {
    invariant found.size == if has_circle(job) { 0 } else { at }
    invariant every i, candidate in found {
      candidate.grouping == Grouping { nesting: nestings[i] }
    }

    if try_grouping(job, Grouping { nesting: levels }) is some(candidate) { found.push(candidate) }
  }

  found.sorted_by(candidate => candidate.seconds)
}

fn try_grouping(job: Job, grouping: Grouping) -> Candidate? {
  claim if grouping.keeps_order { (result is none) == has_circle(job) }
  claim if result is some(candidate) {
    candidate.grouping == grouping
      and is_safe(job, candidate.schedule.steps)
      and candidate.schedule.steps == regroup(job, candidate.grouping)
      and candidate.seconds == candidate.schedule.total()
      and candidate.seconds == run_time(job, candidate.schedule.steps)
  }

  steps = regroup(job, grouping)
  if not keeps_order(job, steps) { return none }
  proof safety.order_makes_safe(job, steps)
  proof safety.circle_is_never_safe(job, steps)
  schedule = timing.schedule(job, steps)
  Candidate { grouping, seconds: schedule.total(), schedule: Frozen.of(schedule) }
}

fn keeps_order(job: Job, steps: [Step]) -> Bool {
  claim result == is_in_order(job, steps)

  for at, step in steps {
    if steps[..at].any(earlier => order.waits_for(job, earlier, step)) { return false }
  }

  true
}

// Picks the first few candidates that take less than `seconds`. Nestings often unroll into the
// same work, so only one is picked for each length of time.
pub fn quicker_than(sorted: [Candidate], seconds: Int) -> List<Candidate> {
  claim every picked in result { sorted.has(picked) and picked.seconds < seconds }
  claim if sorted.first() is some(best) and best.seconds < seconds { result.first() == best }

  var picked = List<Candidate>()
  for candidate in sorted {
    is_new = picked.last()?.seconds != candidate.seconds
    if candidate.seconds < seconds and is_new and picked.size < most_suggestions {
      picked.push(candidate)
    }
  }

  picked
}
