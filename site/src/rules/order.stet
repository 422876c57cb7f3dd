// The order that work has to follow. A cut comes before another if the machinist says so, of the
// cuts or of their clampings, or if the other takes away a surface that the part is held by while
// this one is made.
import ./clamping_order { is_after }
import ./job { Cut, Id, Job, PartCount }
import ./run_last { is_ticked_to_follow }

// One cut on one part. Parts are numbered from 1. The cut is shared, since steps are copied often.
pub data Step { cut: Frozen<Cut>, part: PartCount }

// Whether the fixture grips the part by this surface while the cut is made.
pub fn is_gripped_by(job: Job, cut: Cut, surface: Id) -> Bool {
  job.clampings.any(clamping => clamping.id == cut.clamping and clamping.grips.has(surface))
}

// The cuts in one clamping that remove a surface are one removal, as two that cut the tabs are.
pub fn shares_removal(cut: Cut, other: Cut, surface: Id) -> Bool {
  cut.clamping == other.clamping and cut.removes.has(surface) and other.removes.has(surface)
}

// Whether the cut can only be made until `remover` starts to take this surface away.
pub fn needs_intact(job: Job, cut: Cut, surface: Id, remover: Cut) -> Bool {
  is_gripped_by(job, cut, surface) and not shares_removal(cut, remover, surface)
}

// The wait is the machinist's own, written on the cut or on a clamping.
fn is_told_to_follow(job: Job, cut: Cut, other: Cut) -> Bool {
  cut.after.has(other.id) or is_after(job.clampings, cut.clamping, other.clamping)
}

pub fn must_precede(job: Job, first: Cut, second: Cut) -> Bool {
  is_told_to_follow(job, second, first)
    or second.removes.any(surface => needs_intact(job, first, surface, second))
}

pub fn waits_for(job: Job, step: Step, other: Step) -> Bool {
  step.part == other.part and must_precede(job, other.cut.value, step.cut.value)
}

// No step comes before one that it has to wait for.
pub spec fn is_in_order(job: Job, steps: [Step]) -> Bool {
  every later in 0..steps.size {
    every earlier in 0..later { not waits_for(job, steps[earlier], steps[later]) }
  }
}

// Each of these cuts waits for another of them, so none can go first.
pub spec fn is_circle(job: Job, cuts: [Cut]) -> Bool {
  cuts.size > 0 and every cut in cuts {
    job.cuts.has(cut) and any other in cuts { must_precede(job, other, cut) }
  }
}

pub spec fn has_circle(job: Job) -> Bool {
  any cuts: List<Cut> { is_circle(job, cuts) }
}

// The same as `breaks_only_circles`, for the cuts of one part.
pub spec fn are_cuts_in_order(job: Job, cuts: [Cut]) -> Bool {
  every later in 0..cuts.size {
    every earlier in 0..later { not is_one_way(job, cuts[later], cuts[earlier]) }
  }
}

// Returns the cuts as they're written, except that each waits its turn.
pub fn workable_order(job: Job) -> List<Cut> {
  claim is_permutation(result, job.cuts)
  claim are_cuts_in_order(job, result) and run_last.are_cuts_held(job, result)

  var ordered = List<Cut>(), waiting = copy job.cuts
  while not waiting.is_empty() {
    invariant is_permutation(ordered + waiting, job.cuts)
    invariant are_cuts_in_order(job, ordered)
    invariant every cut in ordered { may_go_before(job, cut, waiting) }

    ordered.push(waiting.remove(next_to_make(job, waiting)))
  }

  run_last.held_back(job, ordered)
}

spec fn may_go_before(job: Job, cut: Cut, others: [Cut]) -> Bool {
  every other in others { not is_one_way(job, other, cut) }
}

fn next_to_make(job: Job, waiting: List<Cut>) -> Size {
  proved require waiting.size > 0 and every cut in waiting { job.cuts.has(cut) }
  claim result < waiting.size and may_go_before(job, waiting[result], waiting)

  if waiting.find_where(cut => {
    is_free(job, cut, waiting) and not waiting.any(other => is_ticked_to_follow(cut, other))
  }) is some(at) {
    return at
  }

  // A tick gives way to the required order.
  if waiting.find_where(cut => is_free(job, cut, waiting)) is some(at) { return at }

  // In a circle something has to give. The machinist's own order is kept if it can be, so that
  // what's flagged is the surface that goes too soon.
  if waiting.find_where(cut => {
    not waiting.any(other => is_told_to_follow(job, cut, other))
      and only_waits_in_circle(job, cut, waiting)
  }) is some(at) {
    return at
  }

  proof some_cut_is_foremost(job, waiting)
  waiting.find_where(cut => only_waits_in_circle(job, cut, waiting))
    else panic("some cut is always foremost")
}

fn only_waits_in_circle(job: Job, cut: Cut, waiting: [Cut]) -> Bool {
  proved require job.cuts.has(cut) and every other in waiting { job.cuts.has(other) }
  claim result == may_go_before(job, cut, waiting)

  behind = with_all_that_wait(job, cut)
  waiting.all(other => not must_precede(job, other, cut) or behind.has(other))
}

// Among any cuts, there's one that leads to all those that lead to it.
pub proof fn some_cut_is_foremost(job: Job, cuts: [Cut]) {
  require cuts.size > 0
  claim any cut in cuts { is_foremost(job, cut, cuts) }

  if cuts.size == 1 {
    prove is_foremost(job, cuts[0], cuts)
  } else {
    some_cut_is_foremost(job, cuts[1..])
    prove every cut in cuts[1..] {
      if is_foremost(job, cut, cuts[1..]) {
        is_foremost(job, cut, cuts) or is_foremost(job, cuts[0], cuts)
      }
    }
  }
}

pub spec fn is_foremost(job: Job, cut: Cut, cuts: [Cut]) -> Bool {
  every other in cuts { not leads_to(job, other, cut) or leads_to(job, cut, other) }
}

fn is_free(job: Job, cut: Cut, waiting: [Cut]) -> Bool {
  not waiting.any(other => must_precede(job, other, cut))
}

pub fn can_be_ordered(job: Job) -> Bool {
  claim result == not has_circle(job)

  var waiting = copy job.cuts
  while waiting.find_where(cut => is_free(job, cut, waiting)) is some(at) {
    invariant every cut in waiting { job.cuts.has(cut) }

    // No cut of a circle ever comes free.
    invariant every cuts: List<Cut> {
      if is_circle(job, cuts) {
        every cut in cuts { waiting.has(cut) }
      }
    }

    _ = waiting.remove(at)
  }

  waiting.is_empty()
}

// Whatever waits for one of these cuts is among them.
pub spec fn has_all_that_wait(job: Job, cuts: [Cut]) -> Bool {
  every cut in job.cuts {
    cuts.has(cut) or every other in cuts { not must_precede(job, other, cut) }
  }
}

// Waits lead from the first cut to the last: that is the first, or waits for it however indirectly.
pub spec fn leads_to(job: Job, first: Cut, last: Cut) -> Bool {
  every cuts: List<Cut> {
    if cuts.has(first) and has_all_that_wait(job, cuts) { cuts.has(last) }
  }
}

// The second cut waits for the first, and the first doesn't wait for it, however indirectly. No
// circle is a reason to break such a wait.
pub spec fn is_one_way(job: Job, first: Cut, second: Cut) -> Bool {
  must_precede(job, first, second) and not leads_to(job, second, first)
}

pub spec fn waits_one_way(job: Job, step: Step, other: Step) -> Bool {
  step.part == other.part and is_one_way(job, other.cut.value, step.cut.value)
}

pub spec fn breaks_only_circles(job: Job, steps: [Step]) -> Bool {
  every later in 0..steps.size {
    every earlier in 0..later { not waits_one_way(job, steps[earlier], steps[later]) }
  }
}

// With no circle, every wait goes one way, so none is broken.
pub proof fn no_circle_breaks_nothing(job: Job, steps: [Step]) {
  require every step in steps { job.cuts.has(step.cut.value) }
  claim if breaks_only_circles(job, steps) { is_in_order(job, steps) or has_circle(job) }

  prove every first in job.cuts {
    every second in job.cuts {
      if must_precede(job, first, second) and leads_to(job, second, first) { has_circle(job) }
    }
  } by {
    mutual_wait_is_a_circle(job, first, second)
  }
}

// Each cut that the second leads to waits for another of them.
proof fn mutual_wait_is_a_circle(job: Job, first: Cut, second: Cut) {
  require job.cuts.has(first) and job.cuts.has(second)
  require must_precede(job, first, second) and leads_to(job, second, first)
  claim has_circle(job)

  behind = job.cuts.filter(cut => leads_to(job, second, cut))
  prove every cut in job.cuts {
    every other in behind {
      not must_precede(job, other, cut) or leads_to(job, second, cut)
    }
  }

  waiting = behind.filter(cut => not is_free(job, cut, behind))
  prove waiting.has(second)
  prove has_all_that_wait(job, waiting)
  prove is_circle(job, behind)
}

// Returns this cut and all that wait for it, however indirectly.
pub fn with_all_that_wait(job: Job, start: Cut) -> List<Cut> {
  proved require job.cuts.has(start)
  claim every cut in job.cuts { result.has(cut) == leads_to(job, start, cut) }
  claim result.has(start) and has_all_that_wait(job, result)
  claim terminates
  claim never panics

  var found: List<Cut> = [start], rest = job.cuts.filter(cut => cut != start), done = 0
  while done < found.size {
    invariant found.has(start) and every cut in found { leads_to(job, start, cut) }
    invariant every cut in job.cuts { found.has(cut) or rest.has(cut) }
    invariant found.size + rest.size <= job.cuts.size
    invariant 0 <= done <= found.size and every cut in rest { job.cuts.has(cut) }
    invariant every at in 0..done {
      every cut in rest { not must_precede(job, found[at], cut) }
    }

    decreases job.cuts.size - done

    first = found[done]
    followers = rest.filter(cut => must_precede(job, first, cut))
    spec before = rest
    if not followers.is_empty() { rest.retain(cut => not must_precede(job, first, cut)) }
    prove followers.size + rest.size == before.size
    found.append(followers)
    done += 1
  }

  found
}
