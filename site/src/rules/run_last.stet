// What a tick asks for. A cut that's ticked to run last is held back for the unticked cuts of its
// own clamping. That isn't a wait, so it's never flagged and never makes a circle. order.stet does
// the holding back.
import ./job { Cut, Job }
import ./step { Step }
import ./waits { leads_to, must_precede }

pub fn is_ticked_to_follow(cut: Cut, other: Cut) -> Bool {
  cut.runs_last and not other.runs_last and cut.clamping == other.clamping
}

pub fn goes_after(job: Job, cut: Cut, other: Cut) -> Bool {
  is_ticked_to_follow(cut, other) or must_precede(job, other, cut)
}

// Whatever waits for one of these cuts, or is held back for one, is among them.
spec fn has_all_behind(job: Job, cuts: [Cut]) -> Bool {
  every cut in job.cuts {
    cuts.has(cut) or every other in cuts { not goes_after(job, cut, other) }
  }
}

// The same as `leads_to`, but with every tick counted as a wait.
pub spec fn delays(job: Job, first: Cut, last: Cut) -> Bool {
  every cuts: List<Cut> {
    if cuts.has(first) and has_all_behind(job, cuts) { cuts.has(last) }
  }
}

// The cut is held for the other, which doesn't in turn wait for it, however indirectly.
pub spec fn must_be_held(job: Job, cut: Cut, other: Cut) -> Bool {
  is_ticked_to_follow(cut, other) and not delays(job, cut, other)
}

pub spec fn step_must_be_held(job: Job, step: Step, other: Step) -> Bool {
  step.part == other.part and must_be_held(job, step.cut.value, other.cut.value)
}

pub spec fn keeps_ticks(job: Job, steps: [Step]) -> Bool {
  every later in 0..steps.size {
    every earlier in 0..later { not step_must_be_held(job, steps[earlier], steps[later]) }
  }
}

// The same, for the cuts of one part.
pub spec fn are_cuts_held(job: Job, cuts: [Cut]) -> Bool {
  every later in 0..cuts.size {
    every earlier in 0..later { not must_be_held(job, cuts[earlier], cuts[later]) }
  }
}

// So if a job has one tick, it gives way to nothing but the required order.
pub proof fn lone_tick_is_kept(job: Job, cut: Cut, other: Cut) {
  require job.cuts.has(cut) and every any_cut in job.cuts { any_cut.runs_last == (any_cut == cut) }
  require job.cuts.has(other) and other != cut and other.clamping == cut.clamping
  claim must_be_held(job, cut, other) or leads_to(job, cut, other)

  // Only this cut is held back for any other, so counting ticks adds nothing to what it leads to.
  prove has_all_behind(job, waits.with_all_that_wait(job, cut))
}
