// How tools wear. Only time in cut counts against a tool's life.
import ./job { Cut, Id, Job }
import ./loads { BatchStep }

// Not even a fresh tool could finish this cut.
pub fn outlasts_tool(job: Job, cut: Cut) -> Bool {
  claim every tool in job.tools {
    if tool.id == cut.tool { result == (tool.life is some(life) and life < cut.seconds) }
  }

  job.tools.any(tool => tool.id == cut.tool and tool.life is some(life) and cut.seconds > life)
}

// Returns, for each step, whether its tool is replaced just before it.
pub fn replacements(job: Job, steps: [BatchStep]) -> List<Bool> {
  var replaced = List<Bool>(), worn = Map<Id, Int>()
  for step in steps {
    cut = step.cut
    after = (worn.get(cut.tool) else 0) + cut.seconds
    is_replaced = job.tool(cut.tool).life is some(life) and after > life
    worn[cut.tool] = if is_replaced { cut.seconds } else { after }
    replaced.push(is_replaced)
  }

  replaced
}
