// How tools wear. Only time in cut counts against a tool's life.
import ./job { Cut, Id, Job }
import ./loads { BatchStep }

// Not even a fresh tool could finish this cut.
pub fn outlasts_tool(job: Job, cut: Cut) -> Bool {
  claim every tool in job.tools {
    if tool.id == cut.tool { result == (tool.life is some(life) and life < cut.seconds) }
  }

  job.tools.any(tool => tool.id == cut.tool and tool.life is some(life) and cut.seconds > life)
}

// The tool's time in cut, in the steps before `end`.
spec fn time_in_cut(steps: [BatchStep], tool: Id, end: Int) -> Int {
  require 0 <= end <= steps.size

  steps[..end].sum(step => if step.cut.tool == tool { step.cut.seconds } else { 0 })
}

spec fn is_replaced_at(steps: [BatchStep], replaced: [Bool], tool: Id, at: Int) -> Bool {
  0 <= at < min(steps.size, replaced.size) and replaced[at] and steps[at].cut.tool == tool
}

// The same edge makes all of this tool's cuts in `from..to`.
spec fn is_kept(steps: [BatchStep], replaced: [Bool], tool: Id, from: Int, to: Int) -> Bool {
  every at in from + 1..to { not is_replaced_at(steps, replaced, tool, at) }
}

// However long a tool goes without being replaced, it cuts for no more than its life.
pub spec fn none_cuts_past_its_life(job: Job, steps: [BatchStep], replaced: [Bool]) -> Bool {
  replaced.size <= steps.size and every tool in job.tools {
    every to in 0..=replaced.size {
      every from in 0..=to {
        if tool.life is some(life) and is_kept(steps, replaced, tool.id, from, to) {
          time_in_cut(steps, tool.id, to) - time_in_cut(steps, tool.id, from) <= life
        }
      }
    }
  }
}

// A tool that's replaced has a life. Counting from any time that it was fresh, even the latest, its
// next cut would have taken it past that.
pub spec fn none_is_replaced_early(job: Job, steps: [BatchStep], replaced: [Bool]) -> Bool {
  replaced.size <= steps.size and every tool in job.tools {
    every at in 0..replaced.size {
      if is_replaced_at(steps, replaced, tool.id, at) {
        tool.life is some(life) and every fresh in 0..=at {
          if fresh == 0 or (fresh < at and is_replaced_at(steps, replaced, tool.id, fresh)) {
            time_in_cut(steps, tool.id, at + 1) - time_in_cut(steps, tool.id, fresh) > life
          }
        }
      }
    }
  }
}

// Returns, for each step, whether its tool is replaced just before it.
pub fn replacements(job: Job, steps: [BatchStep]) -> List<Bool> {
  claim result.size == steps.size and none_is_replaced_early(job, steps, result)
  claim if every step in steps { not outlasts_tool(job, step.cut.value) } {
    none_cuts_past_its_life(job, steps, result)
  }

  var replaced = List<Bool>(), worn = Map<Id, Int>()
  for at, step in steps {
    invariant replaced.size == at and none_is_replaced_early(job, steps, replaced)
    invariant if every made in steps { not outlasts_tool(job, made.cut.value) } {
      none_cuts_past_its_life(job, steps, replaced)
    }

    invariant every tool: Id {
      every from in 0..=at {
        since = time_in_cut(steps, tool, at) - time_in_cut(steps, tool, from)
        (if is_kept(steps, replaced, tool, from, at) { since <= (worn.get(tool) else 0) })
          and if from == 0 or is_replaced_at(steps, replaced, tool, from) {
            since >= (worn.get(tool) else 0)
          }
      }
    }

    cut = step.cut
    after = (worn.get(cut.tool) else 0) + cut.seconds
    is_replaced = job.tool(cut.tool).life is some(life) and after > life
    worn[cut.tool] = if is_replaced { cut.seconds } else { after }
    replaced.push(is_replaced)
  }

  replaced
}
