// Finds what would go wrong at the machine.
import ./clamping_order { comes_after, is_after }
import ./job { Cut, Id, Job }
import ./regroup { is_complete }
import ./safety { is_safe }
import ./step { Step }
import ./waits { leads_to, must_precede, needs_intact }
import ./wear { outlasts_tool }

part proofs/problems

pub type Problem =
  | unreachable(cut: Id)
  | too_long(cut: Id)
  | too_soon(cut: Id, needed: Id)
  | unfinished(cut: Id, clamping: Id)
  | loose(cut: Id, surface: Id, remover: Id)

pub fn Problem.cut(self) -> Id {
  match self {
    :unreachable(cut) | :too_long(cut) => cut
    :too_soon(cut, _) | :unfinished(cut, _) | :loose(cut, _, _) => cut
  }
}

// It's a fault of one cut, which no grouping causes or cures.
pub fn Problem.is_in_the_cut(self) -> Bool { self is :unreachable(_) | :too_long(_) }

// What counts as a problem with one step of a sequence.
spec fn is_problem(job: Job, steps: [Step], at: Int, problem: Problem) -> Bool {
  require 0 <= at < steps.size

  step = steps[at]
  problem.cut() == step.cut.id and match problem {
    :unreachable(_) => not is_reachable(job, step.cut.value)
    :too_long(_) => outlasts_tool(job, step.cut.value)
    :too_soon(_, needed) => is_still_to_come(step, needed, steps[at + 1..])
    :unfinished(_, clamping) => is_unfinished(job, step, clamping, steps[at + 1..])
    :loose(_, surface, remover) => has_lost_grip(job, step, surface, remover, steps[..at])
  }
}

spec fn is_still_to_come(step: Step, needed: Id, later: [Step]) -> Bool {
  step.cut.after.has(needed)
    and any other in later { other.part == step.part and other.cut.id == needed }
}

spec fn is_unfinished(job: Job, step: Step, clamping: Id, later: [Step]) -> Bool {
  comes_after(job.clampings, step.cut.clamping, clamping)
    and any other in later { other.part == step.part and other.cut.clamping == clamping }
}

spec fn has_lost_grip(job: Job, step: Step, surface: Id, remover: Id, earlier: [Step]) -> Bool {
  any other in earlier {
    other.part == step.part
      and other.cut.id == remover
      and other.cut.removes.has(surface)
      and needs_intact(job, step.cut.value, surface, other.cut.value)
  }
}

// Each problem is flagged if it's there, and only then.
pub fn problems_at(job: Job, steps: [Step], at: Size) -> List<Problem> {
  require at < steps.size
  claim every problem: Problem { result.has(problem) == is_problem(job, steps, at, problem) }

  step = steps[at]
  var found = List<Problem>()
  if not is_reachable(job, step.cut.value) { found.push(:unreachable(step.cut.id)) }
  if outlasts_tool(job, step.cut.value) { found.push(:too_long(step.cut.id)) }
  found
    + cuts_missed(step, steps[at + 1..])
    + clampings_missed(job, step, steps[at + 1..])
    + grips_lost(job, step, steps[..at])
}

fn cuts_missed(step: Step, later: [Step]) -> List<Problem> {
  later
    .filter(other => other.part == step.part and step.cut.after.has(other.cut.id))
    .map(other => Problem.too_soon(step.cut.id, other.cut.id))
}

fn clampings_missed(job: Job, step: Step, later: [Step]) -> List<Problem> {
  claim every problem: Problem {
    result.has(problem)
      == (problem is :unfinished(cut, clamping)
        and cut == step.cut.id
        and is_unfinished(job, step, clamping, later))
  }

  prove every id: Id {
    if comes_after(job.clampings, step.cut.clamping, id) {
      job.clampings.any(clamping => clamping.id == id)
    }
  } by {
    clamping_order.is_written_somewhere(job.clampings, step.cut.clamping, id)
  }

  job.clampings
    .filter(clamping => {
      is_after(job.clampings, step.cut.clamping, clamping.id)
        and later.any(other => other.part == step.part and other.cut.clamping == clamping.id)
    })
    .map(clamping => Problem.unfinished(step.cut.id, clamping.id))
}

spec fn lists_lost_grips(job: Job, step: Step, earlier: [Step], found: [Problem]) -> Bool {
  every problem: Problem {
    found.has(problem)
      == (problem is :loose(cut, surface, remover)
        and cut == step.cut.id
        and has_lost_grip(job, step, surface, remover, earlier))
  }
}

fn grips_lost(job: Job, step: Step, earlier: [Step]) -> List<Problem> {
  claim lists_lost_grips(job, step, earlier, result)

  var found = List<Problem>()
  for other in earlier {
    if other.part != step.part { continue }
    spec before = found
    for done, surface in other.cut.removes {
      invariant every problem: Problem {
        found.has(problem)
          == (before.has(problem)
            or (problem is :loose(cut, lost, remover)
              and cut == step.cut.id
              and remover == other.cut.id
              and other.cut.removes[..done].has(lost)
              and needs_intact(job, step.cut.value, lost, other.cut.value)))
      }

      if needs_intact(job, step.cut.value, surface, other.cut.value) {
        found.push(:loose(step.cut.id, surface, other.cut.id))
      }
    }
  }

  found
}

pub fn is_reachable(job: Job, cut: Cut) -> Bool {
  // It's the cut's own clamping that decides, with the table where the cut has it.
  claim every clamping in job.clampings {
    if clamping.id == cut.clamping { result == clamping.seating.reaches(cut.face, cut.position) }
  }

  job.clampings.any(
    clamping => clamping.id == cut.clamping and clamping.seating.reaches(cut.face, cut.position)
  )
}

// All that the page says about a sequence's problems.
pub data Review {
  by_step: List<List<Problem>>,
  flagged: List<Problem>,
  is_out_of_order: Bool,  // A fault of one cut doesn't count.
}

pub fn review(job: Job, steps: [Step]) -> Review {
  claim lists_by_step(job, steps, result.by_step)
  claim lists_each_once(result.by_step, result.flagged)

  // The all-clear is given exactly when the sequence is safe, every face is in reach, and every cut
  // is within its tool's life.
  claim if is_complete(job, steps) {
    result.flagged.is_empty()
      == (is_safe(job, steps)
        and every cut in job.cuts { is_reachable(job, cut) and not outlasts_tool(job, cut) })
  }

  claim if is_complete(job, steps) { result.is_out_of_order == not is_safe(job, steps) }

  found = by_step(job, steps)
  flagged = distinct(found)
  proof flags_tell_safety(job, steps, found, flagged)
  Review {
    by_step: found,
    flagged,
    is_out_of_order: flagged.any(problem => not problem.is_in_the_cut()),
  }
}

spec fn lists_by_step(job: Job, steps: [Step], found: [List<Problem>]) -> Bool {
  found.size == steps.size and every at in 0..steps.size {
    every problem: Problem {
      found[at].has(problem) == is_problem(job, steps, at, problem)
    }
  }
}

spec fn lists_each_once(found: [List<Problem>], told: [Problem]) -> Bool {
  every problem: Problem {
    told.count_of(problem) == Int(found.any(problems => problems.has(problem)))
  }
}

// Returns the problems of each step, in the steps' order.
fn by_step(job: Job, steps: [Step]) -> List<List<Problem>> {
  claim lists_by_step(job, steps, result)

  List.filled_by(steps.size, at => problems_at(job, steps, at))
}

// A problem comes up on every part, but only needs to be told once.
fn distinct(found: [List<Problem>]) -> List<Problem> {
  claim lists_each_once(found, result)

  var told = List<Problem>()
  for at, problems in found {
    for done, problem in problems {
      invariant every other: Problem {
        told.count_of(other)
          == Int(found[..at].any(earlier => earlier.has(other)) or problems[..done].has(other))
      }

      if not told.has(problem) { told.push(problem) }
    }
  }

  told
}
