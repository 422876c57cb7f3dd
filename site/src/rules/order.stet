// Decides the order of one part's cuts, which regroup.stet starts from in every nesting. waits.stet
// and run_last.stet say what that order has to keep.
import ./job { Cut, Job }
import ./run_last { are_cuts_held, delays, goes_after, is_ticked_to_follow, must_be_held }
import ./waits { are_cuts_in_order, is_free, is_one_way, is_told_to_follow, must_precede }

// Returns the cuts as they're written, except that each waits its turn. Ticks take two passes:
// - `next_to_make` treats a tick as a wait while it can. So where nothing clashes, a tick gives
//   just the order that the same waits would if they were written out.
// - At a clash it has to let a ticked cut go early, and takes the first that's free. That may not
//   be the one that's in the way, so `held_back` then puts back any that needn't have gone.
pub fn workable_order(job: Job) -> List<Cut> {
  claim is_permutation(result, job.cuts)
  claim are_cuts_in_order(job, result) and are_cuts_held(job, result)

  var ordered = List<Cut>(), waiting = copy job.cuts
  while not waiting.is_empty() {
    invariant is_permutation(ordered + waiting, job.cuts)
    invariant are_cuts_in_order(job, ordered)
    invariant every cut in ordered { may_go_before(job, cut, waiting) }

    ordered.push(waiting.remove(next_to_make(job, waiting)))
  }

  held_back(job, ordered)
}

spec fn may_go_before(job: Job, cut: Cut, others: [Cut]) -> Bool {
  every other in others { not is_one_way(job, other, cut) }
}

// The first pass. It returns the place in `waiting` of the first cut that can go next.
fn next_to_make(job: Job, waiting: List<Cut>) -> Size {
  proved require waiting.size > 0 and every cut in waiting { job.cuts.has(cut) }
  claim result < waiting.size and may_go_before(job, waiting[result], waiting)

  if waiting.find_where(cut => {
    is_free(job, cut, waiting) and not waiting.any(other => is_ticked_to_follow(cut, other))
  }) is some(at) {
    return at
  }

  // A tick gives way to the required order.
  if waiting.find_where(cut => is_free(job, cut, waiting)) is some(at) { return at }

  // In a circle something has to give. The machinist's own order is kept if it can be, so that
  // what's flagged is the surface that goes too soon.
  if waiting.find_where(cut => {
    not waiting.any(other => is_told_to_follow(job, cut, other))
      and only_waits_in_circle(job, cut, waiting)
  }) is some(at) {
    return at
  }

  proof waits.some_cut_is_foremost(job, waiting)
  waiting.find_where(cut => only_waits_in_circle(job, cut, waiting))
    else panic("some cut is always foremost")
}

fn only_waits_in_circle(job: Job, cut: Cut, waiting: [Cut]) -> Bool {
  proved require job.cuts.has(cut) and every other in waiting { job.cuts.has(other) }
  claim result == may_go_before(job, cut, waiting)

  behind = waits.with_all_that_wait(job, cut)
  waiting.all(other => not must_precede(job, other, cut) or behind.has(other))
}

// The second pass. It moves each ticked cut that was let go early behind every cut that it's held
// for, unless that would break a wait or a tick that's now kept.
fn held_back(job: Job, cuts: [Cut]) -> List<Cut> {
  proved require (every cut in cuts { job.cuts.has(cut) }) and are_cuts_in_order(job, cuts)
  claim is_permutation(result, cuts)
  claim are_cuts_in_order(job, result) and are_cuts_held(job, result)
  claim if not cuts.any(cut => cut.runs_last) { result == cuts }

  var later = List<Cut>()
  for at, cut in reverse cuts {
    invariant is_permutation(later, cuts[at..])

    if later.any(other => is_ticked_to_follow(cut, other)) {
      later = with_held(job, cut, later)
    } else {
      later.insert(0, cut)
    }
  }

  later
}

spec fn can_lead(job: Job, first: [Cut], rest: [Cut]) -> Bool {
  every cut in first {
    every other in rest {
      not is_one_way(job, other, cut) and not must_be_held(job, cut, other)
    }
  }
}

// The cut goes no further back than it has to, so that ticked cuts otherwise stay in their order.
fn with_held(job: Job, cut: Cut, later: [Cut]) -> List<Cut> {
  proved require every other in later { job.cuts.has(other) and not is_one_way(job, other, cut) }
  proved require are_cuts_in_order(job, later) and are_cuts_held(job, later)
  claim is_permutation(result, [cut] + later)
  claim are_cuts_in_order(job, result) and are_cuts_held(job, result)

  (passable, _) = split(job, cut, later)
  last = later.find_last_where(other => is_ticked_to_follow(cut, other) and passable.has(other))
    else return [cut] + later
  (ahead, behind) = split(job, cut, later[..last + 1])
  ahead + behind + later[last + 1..]
}

// Returns the later cuts that could go ahead of this one, and then it and those that must follow
// it.
fn split(job: Job, cut: Cut, later: [Cut]) -> (List<Cut>, List<Cut>) {
  proved require every other in later { job.cuts.has(other) and not is_one_way(job, other, cut) }
  proved require are_cuts_in_order(job, later) and are_cuts_held(job, later)
  claim is_permutation(result.0 + result.1, [cut] + later)
  claim every other in result.1 { delays(job, cut, other) }
  claim are_cuts_in_order(job, result.0) and are_cuts_held(job, result.0)
  claim are_cuts_in_order(job, result.1) and are_cuts_held(job, result.1)
  claim can_lead(job, result.0, result.1)

  var ahead = List<Cut>(), behind: List<Cut> = [cut]
  for at, other in later {
    invariant is_permutation(ahead + behind, [cut] + later[..at])
    invariant behind.size > 0 and behind[0] == cut and every one in behind { delays(job, cut, one) }
    invariant are_cuts_in_order(job, ahead) and are_cuts_held(job, ahead)
    invariant are_cuts_in_order(job, behind) and are_cuts_held(job, behind)
    invariant can_lead(job, ahead, behind)
    invariant can_lead(job, ahead, later[at..]) and can_lead(job, behind[1..], later[at..])

    if behind.any(first => goes_after(job, other, first)) {
      behind.push(other)
    } else {
      ahead.push(other)
    }
  }

  (ahead, behind)
}
