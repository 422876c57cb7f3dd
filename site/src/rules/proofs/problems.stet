// Why the flags tell whether a sequence is safe.
part of problems

// A safe sequence has no flag but for a fault of one cut, and each wait that's broken gets one.
proof fn flags_tell_safety(job: Job, steps: [Step], found: [List<Problem>], flagged: [Problem]) {
  require lists_by_step(job, steps, found) and lists_each_once(found, flagged)
  claim if is_complete(job, steps) {
    flagged.any(problem => problem is :unreachable(_))
      == job.cuts.any(cut => not is_reachable(job, cut))
  }

  claim if is_complete(job, steps) {
    flagged.any(problem => problem is :too_long(_)) == job.cuts.any(cut => outlasts_tool(job, cut))
  }

  claim if is_complete(job, steps) {
    flagged.all(problem => problem.is_in_the_cut()) == is_safe(job, steps)
  }

  if is_complete(job, steps) {
    prove every problem: Problem {
      flagged.has(problem) == any at in 0..steps.size { is_problem(job, steps, at, problem) }
    }

    prove every cut in job.cuts { is_reachable(job, cut) or flagged.has(:unreachable(cut.id)) } by {
      safety.is_made(job, steps, cut)
    }

    prove every cut in job.cuts {
      not outlasts_tool(job, cut) or flagged.has(:too_long(cut.id))
    } by {
      safety.is_made(job, steps, cut)
    }

    if is_safe(job, steps) {
      prove every at in 0..steps.size {
        every problem: Problem {
          problem.is_in_the_cut() or not is_problem(job, steps, at, problem)
        }
      }
    }

    if flagged.all(problem => problem.is_in_the_cut()) {
      prove every later in 0..steps.size {
        every earlier in 0..later { not waits.waits_for(job, steps[earlier], steps[later]) }
      } by {
        broken_wait_is_flagged(job, steps, earlier, later)
      }

      safety.order_makes_safe(job, steps)
    }
  }
}

proof fn broken_wait_is_flagged(job: Job, steps: [Step], earlier: Int, later: Int) {
  require 0 <= earlier < later < steps.size

  spec first = steps[earlier].cut.value
  spec second = steps[later].cut.value
  claim if waits.waits_for(job, steps[earlier], steps[later]) {
    is_problem(job, steps, earlier, :too_soon(first.id, second.id))
      or is_problem(job, steps, earlier, :unfinished(first.id, second.clamping))
      or any surface in first.removes {
        is_problem(job, steps, later, :loose(second.id, surface, first.id))
      }
  }
}

// With the order kept, a step is only flagged for its order if its cut is in a circle.
pub proof fn only_a_circle_is_blamed(job: Job, steps: [Step], at: Int, problem: Problem) {
  require waits.breaks_only_circles(job, steps) and 0 <= at < steps.size
  require is_problem(job, steps, at, problem) and not problem.is_in_the_cut()
  claim any other in steps {
    (first, second) = (steps[at].cut.value, other.cut.value)
    (must_precede(job, first, second) and leads_to(job, second, first))
      or (must_precede(job, second, first) and leads_to(job, first, second))
  }
}
