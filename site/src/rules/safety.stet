// What makes a sequence safe to run, and how that relates to the order that the code keeps. None of
// this runs: it's what the suggestions and the flags are proved against.
import ./circles { has_circle, is_circle }
import ./clamping_order { comes_after }
import ./job { Cut, Job }
import ./regroup { is_complete, times_made }
import ./step { Step }
import ./waits { is_in_order }

// These three say what would spoil a part, in terms of the job alone, and not by `must_precede`.
spec fn makes_needed_cuts_first(steps: [Step]) -> Bool {
  every at, step in steps {
    every needed in step.cut.after {
      any earlier in steps[..at] { earlier.part == step.part and earlier.cut.id == needed }
    }
  }
}

// No clamping's work starts on a part until the clampings that it comes after are finished there.
spec fn finishes_earlier_clampings(job: Job, steps: [Step]) -> Bool {
  every at, step in steps {
    every later in steps[at + 1..] {
      later.part != step.part
        or not comes_after(job.clampings, step.cut.clamping, later.cut.clamping)
    }
  }
}

// Once a surface's removal has begun, it only holds the part for the rest of that removal.
spec fn never_grips_what_is_gone(job: Job, steps: [Step]) -> Bool {
  every at, step in steps {
    every earlier in steps[..at] {
      every clamping in job.clampings {
        if earlier.part == step.part and clamping.id == step.cut.clamping {
          every surface in earlier.cut.removes {
            not clamping.grips.has(surface)
              or (step.cut.removes.has(surface) and earlier.cut.clamping == clamping.id)
          }
        }
      }
    }
  }
}

pub spec fn is_safe(job: Job, steps: [Step]) -> Bool {
  is_complete(job, steps)
    and makes_needed_cuts_first(steps)
    and finishes_earlier_clampings(job, steps)
    and never_grips_what_is_gone(job, steps)
}

pub proof fn order_makes_safe(job: Job, steps: [Step]) {
  require is_complete(job, steps) and is_in_order(job, steps)
  claim makes_needed_cuts_first(steps)
  claim finishes_earlier_clampings(job, steps)
  claim never_grips_what_is_gone(job, steps)

  prove every at, step in steps {
    every needed in step.cut.after {
      any earlier in steps[..at] { earlier.part == step.part and earlier.cut.id == needed }
    }
  } by {
    needed_cut_is_earlier(job, steps, at, needed)
  }

  prove every later in 0..steps.size {
    every earlier in 0..later {
      steps[earlier].part != steps[later].part or steps[earlier].cut.id != steps[later].cut.id
    }
  } by {
    made_only_once(job, steps, earlier, later)
  }
}

// The cut is made somewhere, and the order rules out its being made later.
proof fn needed_cut_is_earlier(job: Job, steps: [Step], at: Int, needed: Int) {
  require is_complete(job, steps) and is_in_order(job, steps)
  require 0 <= at < steps.size and steps[at].cut.after.has(needed)
  claim any earlier in steps[..at] { earlier.part == steps[at].part and earlier.cut.id == needed }

  prove times_made(steps, needed, steps[at].part) == 1
}

proof fn made_only_once(job: Job, steps: [Step], earlier: Int, later: Int) {
  require is_complete(job, steps) and 0 <= earlier < later < steps.size
  claim steps[earlier].part != steps[later].part or steps[earlier].cut.id != steps[later].cut.id

  (id, part) = (steps[later].cut.id, steps[later].part)
  prove times_made(steps, id, part) == 1
}

// So `must_precede` asks for nothing that safety doesn't.
pub proof fn safe_is_in_order(job: Job, steps: [Step]) {
  require is_safe(job, steps)
  claim is_in_order(job, steps)

  prove every later in 0..steps.size {
    every earlier in 0..later { not waits.waits_for(job, steps[earlier], steps[later]) }
  } by {
    (part, id) = (steps[later].part, steps[later].cut.id)
    if steps[..earlier].find_where(step => step.part == part and step.cut.id == id) is some(at) {
      made_only_once(job, steps, at, later)
    }
  }
}

pub proof fn circle_is_never_safe(job: Job, steps: [Step]) {
  claim not (has_circle(job) and is_safe(job, steps))

  if is_safe(job, steps) {
    safe_is_in_order(job, steps)
    prove every cuts: List<Cut> { not is_circle(job, cuts) } by { breaks_circle(job, steps, cuts) }
  }
}

// Whichever of these cuts is made first on part 1 waits for none of the others.
proof fn breaks_circle(job: Job, steps: [Step], cuts: [Cut]) {
  require is_complete(job, steps) and is_in_order(job, steps)
  claim not is_circle(job, cuts)

  if is_circle(job, cuts) {
    prove every cut in cuts { steps.any(step => step.part == 1 and step.cut.value == cut) } by {
      is_made(job, steps, cut)
    }

    if steps.find_where(step => step.part == 1 and cuts.has(step.cut.value)) is some(first) {
      prove every other in cuts { not waits.must_precede(job, other, steps[first].cut.value) }
    }
  }
}

pub proof fn is_made(job: Job, steps: [Step], cut: Cut) {
  require is_complete(job, steps) and job.cuts.has(cut)
  claim steps.any(step => step.part == 1 and step.cut.value == cut)

  prove times_made(steps, cut.id, 1) == 1
}
