// The rows of the setup sheet's tables.
import fields
import ./charges { changes_tool, is_needed }
import ./job { Id, Job, Tool }
import ./order { Step }
import ./timing { Schedule }
import ./wording

pub data ToolRow { id: Id, label: Text, cuts: Int, loads: Int, seconds: Int }

pub data StepRow {
  number: Int,
  start: Int,  // When the first of its changes begins.
  changes: List<Text>,
  cut: Text,
  removes: Text,
  frees_part: Bool,  // The cut finishes removing a surface that holds the part while it's made.
  part: Int,
  tool: Text,
  position: Text,
  seconds: Int,
}

pub ToolRow is fields.Fields
pub StepRow is fields.Fields

// Lists the tools that have to be in the machine. Its first tool counts as loaded once.
pub fn tool_rows(job: Job, schedule: Schedule) -> List<ToolRow> {
  claim every tool in job.tools {
    result.any(row => row.id == tool.id) == schedule.steps.any(step => step.cut.tool == tool.id)
  }

  claim every row in result {
    row.loads == loads_needed(schedule.steps, row.id, schedule.steps.size)
  }

  claim every row in result {
    any tool in job.tools {
      tool.id == row.id and row.label == "T{tool.number} {tool.name}"
    }
  }

  job.tools
    .sorted_by(tool => tool.number)
    .filter(tool => schedule.steps.any(step => step.cut.tool == tool.id))
    .map(tool => tool_row(tool, schedule.steps))
}

spec fn loads_needed(steps: [Step], tool: Id, end: Int) -> Int {
  require end <= steps.size

  range_list(0, end)
    .count(at => steps[at].cut.tool == tool and (at == 0 or changes_tool(steps, at)))
}

fn tool_row(tool: Tool, steps: [Step]) -> ToolRow {
  claim result.id == tool.id and result.loads == loads_needed(steps, tool.id, steps.size)
  claim result.label == "T{tool.number} {tool.name}"

  var row = ToolRow { id: tool.id, label: tool.label(), cuts: 0, loads: 0, seconds: 0 }
  for at, step in steps {
    if step.cut.tool != tool.id { continue }
    row.cuts += 1
    row.seconds += step.cut.seconds
    if at == 0 or steps[at - 1].cut.tool != tool.id { row.loads += 1 }
  }

  row
}

pub fn step_rows(job: Job, schedule: Schedule) -> List<StepRow> {
  claim result.size == schedule.steps.size
  claim every at, row in result {
    row.number == at + 1
      and shows(job, row, schedule.steps[at])
      and tells_changes(job, schedule.steps, at, row.changes)
  }

  // No part comes loose without a warning, and no other step has one.
  claim every at, row in result { row.frees_part == comes_loose(job, schedule.steps, at) }

  List.filled_by(schedule.steps.size, at => {
    step = schedule.steps[at]
    StepRow {
      number: at + 1,
      start: schedule.spells_of(at)[0].start,
      changes: changes_before(job, schedule, at),
      cut: step.cut.name,
      removes: job.surface_names(step.cut.removes),
      frees_part: frees_part(job, schedule.steps, at),
      part: step.part,
      tool: "T{job.tool(step.cut.tool).number}",
      position: step.cut.position.label,
      seconds: step.cut.seconds,
    }
  })
}

fn frees_part(job: Job, steps: [Step], at: Size) -> Bool {
  require at < steps.size
  claim result == comes_loose(job, steps, at)

  (step, later) = (steps[at], steps[at + 1..])
  step.cut.removes.any(surface => {
    order.is_held_by(job, step.cut.value, surface)
      and not later.any(
        other => other.part == step.part
          and order.shares_removal(step.cut.value, other.cut.value, surface)
      )
  })
}

// Of the cuts that its clamping makes on this part to remove one of its grips, the step is the
// last.
spec fn comes_loose(job: Job, steps: [Step], at: Int) -> Bool {
  require 0 <= at < steps.size

  step = steps[at]
  any clamping in job.clampings {
    clamping.id == step.cut.clamping and any grip in clamping.grips {
      step.cut.removes.has(grip) and every later in steps[at + 1..] {
        later.part != step.part
          or later.cut.clamping != clamping.id
          or not later.cut.removes.has(grip)
      }
    }
  }
}

// A move between parts isn't spelled out, since the part's number shows it.
fn changes_before(job: Job, schedule: Schedule, at: Size) -> List<Text> {
  require at < schedule.steps.size
  claim tells_changes(job, schedule.steps, at, result)

  steps = schedule.steps
  cut = steps[at].cut
  var told = List<Text>()
  if timing.begins_clamping(steps, at) {
    // This turn isn't charged, but it has to be made.
    told.push("Have the table at A0°")
    told.push(wording.clamp(job, cut.value, timing.parts_loaded(steps, at)))
  }

  if at > 0 and steps[at - 1].cut.tool != cut.tool {
    told.push(wording.change_tool(job, cut.value))
  }

  if timing.position_before(steps, at) != cut.position { told.push(wording.rotate(cut.value)) }
  told
}

// There's an instruction for each change that the step needs, and one for a tool names that tool.
// Clamping takes two, of which the first turns the table back.
spec fn tells_changes(job: Job, steps: [Step], at: Int, told: [Text]) -> Bool {
  told.size
      == 2 * Int(is_needed(steps, at, :clamping))
        + Int(changes_tool(steps, at))
        + Int(is_needed(steps, at, :rotation))
    and (if is_needed(steps, at, :clamping) { told[0] == "Have the table at A0°" })
    and if changes_tool(steps, at) {
      any tool in job.tools {
        tool.id == steps[at].cut.tool
          and told.any(words => words == "Change to T{tool.number} {tool.name}")
      }
    }
}

spec fn shows(job: Job, row: StepRow, step: Step) -> Bool {
  row.cut == step.cut.name
    and row.part == step.part
    and row.position == step.cut.position.label
    and row.seconds == step.cut.seconds
    and any tool in job.tools { tool.id == step.cut.tool and row.tool == "T{tool.number}" }
}
