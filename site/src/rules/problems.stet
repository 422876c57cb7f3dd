// Finds what would go wrong at the machine.
import ./faces { Position }
import ./job { Cut, Id, Job }
import ./order { Step, is_held_by }

pub type Problem =
  | unreachable(cut: Id)
  | too_soon(cut: Id, needed: Id)
  | loose(cut: Id, surface: Id, remover: Id)

pub fn Problem.cut(self) -> Id {
  match self {
    :unreachable(cut) | :too_soon(cut, _) | :loose(cut, _, _) => cut
  }
}

// Returns what's wrong with one step of a sequence. The claims say that each problem is flagged if
// it's there, and only then.
pub fn problems_at(job: Job, steps: [Step], at: Size) -> List<Problem> {
  require at < steps.size
  spec cut = steps[at].cut.value
  claim result.has(:unreachable(cut.id)) == not is_reachable(job, cut)
  claim every needed: Id {
    result.has(:too_soon(cut.id, needed)) == is_still_to_come(steps[at], needed, steps[at + 1..])
  }

  claim every surface: Id {
    every remover: Id {
      result.has(:loose(cut.id, surface, remover))
        == has_lost_grip(job, steps[at], surface, remover, steps[..at])
    }
  }

  step = steps[at]
  var found = List<Problem>()
  if not is_reachable(job, step.cut.value) { found.push(:unreachable(step.cut.id)) }
  found + cuts_missed(step, steps[at + 1..]) + grips_lost(job, step, steps[..at])
}

spec fn is_still_to_come(step: Step, needed: Id, later: [Step]) -> Bool {
  step.cut.after.has(needed)
    and any other in later { other.part == step.part and other.cut.id == needed }
}

spec fn has_lost_grip(job: Job, step: Step, surface: Id, remover: Id, earlier: [Step]) -> Bool {
  is_held_by(job, step.cut.value, surface) and any other in earlier {
    other.part == step.part and other.cut.id == remover and other.cut.removes.has(surface)
  }
}

spec fn lists_lost_grips(job: Job, step: Step, earlier: [Step], found: [Problem]) -> Bool {
  every problem: Problem {
    found.has(problem)
      == (problem is :loose(cut, surface, remover)
        and cut == step.cut.id
        and has_lost_grip(job, step, surface, remover, earlier))
  }
}

fn cuts_missed(step: Step, later: [Step]) -> List<Problem> {
  later
    .filter(other => other.part == step.part and step.cut.after.has(other.cut.id))
    .map(other => Problem.too_soon(step.cut.id, other.cut.id))
}

fn grips_lost(job: Job, step: Step, earlier: [Step]) -> List<Problem> {
  claim lists_lost_grips(job, step, earlier, result)

  var found = List<Problem>()
  for other in earlier {
    if other.part != step.part { continue }
    spec before = found
    for done, surface in other.cut.removes {
      invariant every problem: Problem {
        found.has(problem)
          == (before.has(problem)
            or (problem is :loose(cut, lost, remover)
              and cut == step.cut.id
              and remover == other.cut.id
              and other.cut.removes[..done].has(lost)
              and is_held_by(job, step.cut.value, lost)))
      }

      if is_held_by(job, step.cut.value, surface) {
        found.push(:loose(step.cut.id, surface, other.cut.id))
      }
    }
  }

  found
}

pub fn is_reachable(job: Job, cut: Cut) -> Bool {
  // It's the cut's own clamping that decides, with the table where the cut has it.
  claim every clamping in job.clampings {
    if clamping.id == cut.clamping { result == clamping.seating.reaches(cut.face, cut.position) }
  }

  job.clampings.any(
    clamping => clamping.id == cut.clamping and clamping.seating.reaches(cut.face, cut.position)
  )
}

// Returns the problems of each step, in the steps' order.
pub fn by_step(job: Job, steps: [Step]) -> List<List<Problem>> {
  List.filled_by(steps.size, at => problems_at(job, steps, at))
}

// A problem comes up on every part, but only needs to be told once.
pub fn distinct(found: [List<Problem>]) -> List<Problem> {
  var told = List<Problem>()
  for problems in found {
    for problem in problems {
      if not told.has(problem) { told.push(problem) }
    }
  }

  told
}

// Returns the cut as it would be in a clamping and a position that reach its face. It stays in its
// own clamping if it can.
pub fn within_reach(job: Job, cut: Cut) -> Cut? {
  claim if result is some(moved) { is_reachable(job, moved) and moved.face == cut.face }
  claim if result is some(moved) {
    moved == Cut { ..cut, clamping: moved.clamping, position: moved.position }
  }

  claim if result is none {
    every clamping in job.clampings {
      every position: Position { not clamping.seating.reaches(cut.face, position) }
    }
  }

  for clamping in job.clampings.sorted_by(clamping => clamping.id != cut.clamping) {
    if clamping.seating.position_for(cut.face) is some(position) {
      return Cut { ..cut, clamping: clamping.id, position }
    }
  }

  none
}
