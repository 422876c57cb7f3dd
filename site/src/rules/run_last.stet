// A cut that's ticked to run last is held back for the unticked cuts of its own clamping. That
// isn't part of the required order, so it's never flagged and never makes a circle.
import ./job { Cut, Job }
import ./order { Step, are_cuts_in_order, is_one_way, leads_to, must_precede }

pub fn is_ticked_to_follow(cut: Cut, other: Cut) -> Bool {
  cut.runs_last and not other.runs_last and cut.clamping == other.clamping
}

pub fn goes_after(job: Job, cut: Cut, other: Cut) -> Bool {
  is_ticked_to_follow(cut, other) or must_precede(job, other, cut)
}

// Whatever waits for one of these cuts, or is held back for one, is among them.
spec fn has_all_behind(job: Job, cuts: [Cut]) -> Bool {
  every cut in job.cuts {
    cuts.has(cut) or every other in cuts { not goes_after(job, cut, other) }
  }
}

// The same as `leads_to`, but with every tick counted as a wait.
spec fn delays(job: Job, first: Cut, last: Cut) -> Bool {
  every cuts: List<Cut> {
    if cuts.has(first) and has_all_behind(job, cuts) { cuts.has(last) }
  }
}

// The cut is held for the other, which doesn't in turn wait for it, however indirectly.
pub spec fn must_be_held(job: Job, cut: Cut, other: Cut) -> Bool {
  is_ticked_to_follow(cut, other) and not delays(job, cut, other)
}

pub spec fn step_must_be_held(job: Job, step: Step, other: Step) -> Bool {
  step.part == other.part and must_be_held(job, step.cut.value, other.cut.value)
}

pub spec fn keeps_ticks(job: Job, steps: [Step]) -> Bool {
  every later in 0..steps.size {
    every earlier in 0..later { not step_must_be_held(job, steps[earlier], steps[later]) }
  }
}

// The same, for the cuts of one part.
pub spec fn are_cuts_held(job: Job, cuts: [Cut]) -> Bool {
  every later in 0..cuts.size {
    every earlier in 0..later { not must_be_held(job, cuts[earlier], cuts[later]) }
  }
}

// So if a job has one tick, it gives way to nothing but the required order.
pub proof fn lone_tick_is_kept(job: Job, cut: Cut, other: Cut) {
  require job.cuts.has(cut) and every any_cut in job.cuts { any_cut.runs_last == (any_cut == cut) }
  require job.cuts.has(other) and other != cut and other.clamping == cut.clamping
  claim must_be_held(job, cut, other) or leads_to(job, cut, other)

  // Only this cut is held back for any other, so counting ticks adds nothing to what it leads to.
  prove has_all_behind(job, order.with_all_that_wait(job, cut))
}

// Where the required order and a tick clash, some ticked cuts have been let go early. This moves
// each of them behind every cut that it's held for, unless that would break a wait that's now kept.
pub fn held_back(job: Job, cuts: [Cut]) -> List<Cut> {
  proved require (every cut in cuts { job.cuts.has(cut) }) and are_cuts_in_order(job, cuts)
  claim is_permutation(result, cuts)
  claim are_cuts_in_order(job, result) and are_cuts_held(job, result)
  claim if not cuts.any(cut => cut.runs_last) { result == cuts }

  var later = List<Cut>()
  for at, cut in reverse cuts {
    invariant is_permutation(later, cuts[at..])

    if later.any(other => is_ticked_to_follow(cut, other)) {
      later = with_held(job, cut, later)
    } else {
      later.insert(0, cut)
    }
  }

  later
}

spec fn can_lead(job: Job, first: [Cut], rest: [Cut]) -> Bool {
  every cut in first {
    every other in rest {
      not is_one_way(job, other, cut) and not must_be_held(job, cut, other)
    }
  }
}

// The cut goes no further back than it has to, so that ticked cuts otherwise stay in their order.
fn with_held(job: Job, cut: Cut, later: [Cut]) -> List<Cut> {
  proved require every other in later { job.cuts.has(other) and not is_one_way(job, other, cut) }
  proved require are_cuts_in_order(job, later) and are_cuts_held(job, later)
  claim is_permutation(result, [cut] + later)
  claim are_cuts_in_order(job, result) and are_cuts_held(job, result)

  (passable, _) = split(job, cut, later)
  last = later.find_last_where(other => is_ticked_to_follow(cut, other) and passable.has(other))
    else return [cut] + later
  (ahead, behind) = split(job, cut, later[..last + 1])
  ahead + behind + later[last + 1..]
}

// Returns the later cuts that could go ahead of this one, and then it and those that must follow
// it.
fn split(job: Job, cut: Cut, later: [Cut]) -> (List<Cut>, List<Cut>) {
  proved require every other in later { job.cuts.has(other) and not is_one_way(job, other, cut) }
  proved require are_cuts_in_order(job, later) and are_cuts_held(job, later)
  claim is_permutation(result.0 + result.1, [cut] + later)
  claim every other in result.1 { delays(job, cut, other) }
  claim are_cuts_in_order(job, result.0) and are_cuts_held(job, result.0)
  claim are_cuts_in_order(job, result.1) and are_cuts_held(job, result.1)
  claim can_lead(job, result.0, result.1)

  var ahead = List<Cut>(), behind: List<Cut> = [cut]
  for at, other in later {
    invariant is_permutation(ahead + behind, [cut] + later[..at])
    invariant behind.size > 0 and behind[0] == cut and every one in behind { delays(job, cut, one) }
    invariant are_cuts_in_order(job, ahead) and are_cuts_held(job, ahead)
    invariant are_cuts_in_order(job, behind) and are_cuts_held(job, behind)
    invariant can_lead(job, ahead, behind)
    invariant can_lead(job, ahead, later[at..]) and can_lead(job, behind[1..], later[at..])

    if behind.any(first => goes_after(job, other, first)) {
      behind.push(other)
    } else {
      ahead.push(other)
    }
  }

  (ahead, behind)
}
