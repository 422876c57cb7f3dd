// The order that work has to follow. A cut comes before another if the machinist says so, of the
// cuts or of their clampings, or if the other takes away a surface that the part is held by while
// this one is made.
import ./clamping_order { is_after }
import ./job { Cut, Id, Job, PartCount }

// One cut on one part. Parts are numbered from 1. The cut is shared, since steps are copied often.
pub data Step { cut: Frozen<Cut>, part: PartCount }

// Whether the part is held by this surface while the cut is made.
pub fn is_held_by(job: Job, cut: Cut, surface: Id) -> Bool {
  job.clampings.any(clamping => clamping.id == cut.clamping and clamping.grips.has(surface))
}

// The cuts in one clamping that remove a surface are one removal, as two that cut the tabs are.
pub fn shares_removal(cut: Cut, other: Cut, surface: Id) -> Bool {
  cut.clamping == other.clamping and cut.removes.has(surface) and other.removes.has(surface)
}

// Whether the cut can only be made until `remover` starts to take this surface away.
pub fn needs_intact(job: Job, cut: Cut, surface: Id, remover: Cut) -> Bool {
  is_held_by(job, cut, surface) and not shares_removal(cut, remover, surface)
}

pub fn must_precede(job: Job, first: Cut, second: Cut) -> Bool {
  second.after.has(first.id)
    or second.removes.any(surface => needs_intact(job, first, surface, second))
    or is_after(job.clampings, second.clamping, first.clamping)
}

pub fn waits_for(job: Job, step: Step, other: Step) -> Bool {
  step.part == other.part and must_precede(job, other.cut.value, step.cut.value)
}

// No step comes before one that it has to wait for.
pub spec fn is_in_order(job: Job, steps: [Step]) -> Bool {
  every later in 0..steps.size {
    every earlier in 0..later { not waits_for(job, steps[earlier], steps[later]) }
  }
}

// Each of these cuts waits for another of them, so none can go first.
pub spec fn is_circle(job: Job, cuts: [Cut]) -> Bool {
  cuts.size > 0 and every cut in cuts {
    job.cuts.has(cut) and any other in cuts { must_precede(job, other, cut) }
  }
}

pub spec fn has_circle(job: Job) -> Bool {
  any cuts: List<Cut> { is_circle(job, cuts) }
}

pub spec fn are_cuts_in_order(job: Job, cuts: [Cut]) -> Bool {
  every later in 0..cuts.size {
    every earlier in 0..later { not must_precede(job, cuts[later], cuts[earlier]) }
  }
}

// Returns the cuts as they're written, except that each is held back until its turn.
pub fn workable_order(job: Job) -> List<Cut> {
  claim is_permutation(result, job.cuts)
  claim are_cuts_in_order(job, result) or has_circle(job)

  var ordered = List<Cut>(), waiting = copy job.cuts
  while not waiting.is_empty() {
    invariant is_permutation(ordered + waiting, job.cuts)
    invariant has_circle(job) or every cut in ordered { is_free(job, cut, waiting) }

    ordered.push(waiting.remove(next_to_make(job, waiting)))
  }

  ordered
}

// In a circle something has to give. The machinist's own order is kept if it can be, so that what's
// flagged is the surface that goes too soon.
fn next_to_make(job: Job, waiting: List<Cut>) -> Size {
  proved require waiting.size > 0 and every cut in waiting { job.cuts.has(cut) }
  claim result < waiting.size and (is_free(job, waiting[result], waiting) or has_circle(job))

  if waiting.find_where(cut => is_free(job, cut, waiting)) is some(at) { return at }

  // None of them is free, so each waits for another.
  prove is_circle(job, waiting)
  waiting.find_where(cut => not waiting.any(other => cut.after.has(other.id))) else 0
}

fn is_free(job: Job, cut: Cut, waiting: [Cut]) -> Bool {
  not waiting.any(other => must_precede(job, other, cut))
}

pub fn can_be_ordered(job: Job) -> Bool {
  claim result == not has_circle(job)

  var waiting = copy job.cuts
  while waiting.find_where(cut => is_free(job, cut, waiting)) is some(at) {
    invariant every cut in waiting { job.cuts.has(cut) }

    // No cut of a circle ever comes free.
    invariant every cuts: List<Cut> {
      if is_circle(job, cuts) {
        every cut in cuts { waiting.has(cut) }
      }
    }

    _ = waiting.remove(at)
  }

  waiting.is_empty()
}

// Whatever waits for one of these cuts is among them.
spec fn has_all_that_wait(job: Job, cuts: [Cut]) -> Bool {
  every cut in job.cuts {
    cuts.has(cut) or every other in cuts { not must_precede(job, other, cut) }
  }
}

// The last cut is the first, or waits for it, however indirectly.
pub spec fn holds_up(job: Job, first: Cut, last: Cut) -> Bool {
  every cuts: List<Cut> {
    if cuts.has(first) and has_all_that_wait(job, cuts) { cuts.has(last) }
  }
}

// The second cut waits for the first, and the first doesn't wait for it, however indirectly. No
// circle is a reason to break such a wait.
pub spec fn is_one_way(job: Job, first: Cut, second: Cut) -> Bool {
  must_precede(job, first, second) and not holds_up(job, second, first)
}

pub spec fn waits_one_way(job: Job, step: Step, other: Step) -> Bool {
  step.part == other.part and is_one_way(job, other.cut.value, step.cut.value)
}

pub spec fn breaks_only_circles(job: Job, steps: [Step]) -> Bool {
  every later in 0..steps.size {
    every earlier in 0..later { not waits_one_way(job, steps[earlier], steps[later]) }
  }
}

// Returns this cut and all that wait for it, however indirectly.
pub fn held_up_by(job: Job, start: Cut) -> List<Cut> {
  claim every cut in job.cuts { result.has(cut) == holds_up(job, start, cut) }
  claim result.has(start) and has_all_that_wait(job, result)

  var found: List<Cut> = [start], rest = job.cuts.filter(cut => cut != start), done = 0
  while done < found.size {
    invariant found.has(start) and every cut in found { holds_up(job, start, cut) }
    invariant every cut in job.cuts { found.has(cut) or rest.has(cut) }
    invariant 0 <= done <= found.size and every cut in rest { job.cuts.has(cut) }
    invariant every at in 0..done {
      every cut in rest { not must_precede(job, found[at], cut) }
    }

    decreases found.size + rest.size - done

    first = found[done]
    followers = rest.filter(cut => must_precede(job, first, cut))
    if not followers.is_empty() { rest.retain(cut => not must_precede(job, first, cut)) }
    found.append(followers)
    done += 1
  }

  found
}
