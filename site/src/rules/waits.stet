// What a wait is. One cut waits for another if the machinist says so, of the cuts or of their
// clampings, or if it takes away a surface that grips the part while the other is made. A job's
// waits are its required order.
import ./clamping_order { is_after }
import ./job { Cut, Id, Job }
import ./step { Step }

part proofs/waits

// Whether the fixture grips the part by this surface while the cut is made.
pub fn is_gripped_by(job: Job, cut: Cut, surface: Id) -> Bool {
  job.clampings.any(clamping => clamping.id == cut.clamping and clamping.grips.has(surface))
}

// The cuts in one clamping that remove a surface are one removal, as two that cut the tabs are.
pub fn shares_removal(cut: Cut, other: Cut, surface: Id) -> Bool {
  cut.clamping == other.clamping and cut.removes.has(surface) and other.removes.has(surface)
}

// Whether the cut can only be made until `remover` starts to take this surface away.
pub fn needs_intact(job: Job, cut: Cut, surface: Id, remover: Cut) -> Bool {
  is_gripped_by(job, cut, surface) and not shares_removal(cut, remover, surface)
}

// The wait is the machinist's own, written on the cut or on a clamping.
pub fn is_told_to_follow(job: Job, cut: Cut, other: Cut) -> Bool {
  cut.after.has(other.id) or is_after(job.clampings, cut.clamping, other.clamping)
}

pub fn must_precede(job: Job, first: Cut, second: Cut) -> Bool {
  is_told_to_follow(job, second, first)
    or second.removes.any(surface => needs_intact(job, first, surface, second))
}

// The cut waits for none of these.
pub fn is_free(job: Job, cut: Cut, waiting: [Cut]) -> Bool {
  not waiting.any(other => must_precede(job, other, cut))
}

pub fn waits_for(job: Job, step: Step, other: Step) -> Bool {
  step.part == other.part and must_precede(job, other.cut.value, step.cut.value)
}

// No step comes before one that it has to wait for.
pub spec fn is_in_order(job: Job, steps: [Step]) -> Bool {
  every later in 0..steps.size {
    every earlier in 0..later { not waits_for(job, steps[earlier], steps[later]) }
  }
}

// Whatever waits for one of these cuts is among them.
pub spec fn has_all_that_wait(job: Job, cuts: [Cut]) -> Bool {
  every cut in job.cuts {
    cuts.has(cut) or every other in cuts { not must_precede(job, other, cut) }
  }
}

// Waits lead from the first cut to the last: that is the first, or waits for it however indirectly.
pub spec fn leads_to(job: Job, first: Cut, last: Cut) -> Bool {
  every cuts: List<Cut> {
    if cuts.has(first) and has_all_that_wait(job, cuts) { cuts.has(last) }
  }
}

// Returns this cut and all that wait for it, however indirectly.
pub fn with_all_that_wait(job: Job, start: Cut) -> List<Cut> {
  proved require job.cuts.has(start)
  claim every cut in job.cuts { result.has(cut) == leads_to(job, start, cut) }
  claim result.has(start) and has_all_that_wait(job, result)
  claim terminates
  claim never panics

  var found: List<Cut> = [start], rest = job.cuts.filter(cut => cut != start), done = 0
  while done < found.size {
    invariant found.has(start) and every cut in found { leads_to(job, start, cut) }
    invariant every cut in job.cuts { found.has(cut) or rest.has(cut) }
    invariant found.size + rest.size <= job.cuts.size
    invariant 0 <= done <= found.size and every cut in rest { job.cuts.has(cut) }
    invariant every at in 0..done {
      every cut in rest { not must_precede(job, found[at], cut) }
    }

    decreases job.cuts.size - done

    first = found[done]
    followers = rest.filter(cut => must_precede(job, first, cut))
    spec before = rest
    if not followers.is_empty() { rest.retain(cut => not must_precede(job, first, cut)) }
    prove followers.size + rest.size == before.size
    found.append(followers)
    done += 1
  }

  found
}

// The second cut waits for the first, and the first doesn't wait for it, however indirectly. No
// circle is a reason to break such a wait.
pub spec fn is_one_way(job: Job, first: Cut, second: Cut) -> Bool {
  must_precede(job, first, second) and not leads_to(job, second, first)
}

pub spec fn waits_one_way(job: Job, step: Step, other: Step) -> Bool {
  step.part == other.part and is_one_way(job, other.cut.value, step.cut.value)
}

pub spec fn breaks_only_circles(job: Job, steps: [Step]) -> Bool {
  every later in 0..steps.size {
    every earlier in 0..later { not waits_one_way(job, steps[earlier], steps[later]) }
  }
}

// The same as `breaks_only_circles`, for the cuts of one part.
pub spec fn are_cuts_in_order(job: Job, cuts: [Cut]) -> Bool {
  every later in 0..cuts.size {
    every earlier in 0..later { not is_one_way(job, cuts[later], cuts[earlier]) }
  }
}
