// Tries every nesting, and suggests those that are safe and quicker.
import ./charges { run_time }
import ./circles { has_circle }
import ./job { Cut, Job }
import ./nesting { Grouping, Nesting }
import ./order
import ./regroup { regroup, regroup_from }
import ./run_last
import ./safety { is_safe }
import ./step { Step }
import ./timing { Schedule }
import ./waits

pub const most_suggestions = 3

pub data Candidate { grouping: Grouping, schedule: Frozen<Schedule>, seconds: Int }

// Returns the nestings that are safe, with the quickest first.
pub fn candidates(job: Job) -> List<Candidate> {
  // There's none only if no sequence at all would be safe. Otherwise each nesting is there once.
  claim result.is_empty() == has_circle(job)
  claim if result.is_empty() {
    every steps: List<Step> { not is_safe(job, steps) }
  }

  claim result.is_empty() or result.size == 24
  claim result.is_empty() or every levels: Nesting {
    result.any(candidate => candidate.grouping == Grouping { nesting: levels })
  }

  claim every candidate in result { is_safe(job, candidate.schedule.steps) }
  claim every candidate in result { candidate.schedule.steps == regroup(job, candidate.grouping) }
  claim every candidate in result { candidate.seconds == candidate.schedule.total() }
  claim every candidate in result { candidate.seconds == run_time(job, candidate.schedule.steps) }
  claim every at in 1..result.size { result[at - 1].seconds <= result[at].seconds }
  claim terminates

  prove every steps: List<Step> { not (has_circle(job) and is_safe(job, steps)) } by {
    safety.circle_is_never_safe(job, steps)
  }

  if not circles.can_be_ordered(job) { return [] }
  cuts = order.workable_order(job)
  var found = List<Candidate>()
  nestings = nesting.all_nestings()
  for at, levels in nestings {
    invariant found.size == at
    invariant every i, candidate in found {
      candidate.grouping == Grouping { nesting: nestings[i] }
        and candidate.seconds == candidate.schedule.total()
        and candidate.seconds == run_time(job, candidate.schedule.steps)
    }

    found.push(candidate_for(job, Grouping { nesting: levels }, cuts))
  }

  found.sorted_by(candidate => candidate.seconds)
}

fn candidate_for(job: Job, grouping: Grouping, cuts: List<Cut>) -> Candidate {
  proved require grouping.keeps_order and not has_circle(job) and cuts == order.workable_order(job)
  proved require is_permutation(cuts, job.cuts) and waits.are_cuts_in_order(job, cuts)
  proved require run_last.are_cuts_held(job, cuts)
  claim result.grouping == grouping
    and is_safe(job, result.schedule.steps)
    and result.schedule.steps == regroup(job, grouping)
    and result.seconds == result.schedule.total()
    and result.seconds == run_time(job, result.schedule.steps)

  steps = regroup_from(job, grouping, cuts)
  proof safety.order_makes_safe(job, steps)
  schedule = timing.schedule(job, steps)
  Candidate { grouping, seconds: schedule.total(), schedule: Frozen.of(schedule) }
}

// Picks the first few candidates that take less than `seconds`. Nestings often unroll into the
// same work, so only one is picked for each length of time.
pub fn quicker_than(sorted: [Candidate], seconds: Int) -> List<Candidate> {
  claim every picked in result { sorted.has(picked) and picked.seconds < seconds }
  claim if sorted.first() is some(best) and best.seconds < seconds { result.first() == best }

  var picked = List<Candidate>()
  for candidate in sorted {
    is_new = picked.last()?.seconds != candidate.seconds
    if candidate.seconds < seconds and is_new and picked.size < most_suggestions {
      picked.push(candidate)
    }
  }

  picked
}
