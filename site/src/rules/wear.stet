// How tools wear. Only time in cut counts against a tool's life.
import ./job { Cut, Job }

// Not even a fresh tool could finish this cut.
pub fn outlasts_tool(job: Job, cut: Cut) -> Bool {
  claim every tool in job.tools {
    if tool.id == cut.tool { result == (tool.life is some(life) and life < cut.seconds) }
  }

  job.tools.any(tool => tool.id == cut.tool and tool.life is some(life) and cut.seconds > life)
}
