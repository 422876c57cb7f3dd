// The rows of the setup sheet's tables.
import fields
import ./changes
import ./charges { changes_tool, is_needed }
import ./job { Id, Job, Tool }
import ./loads { Loads }
import ./ranges { numbers_in }
import ./step { Step }
import ./timing { Schedule }
import ./waits
import ./wording

pub data ToolRow { id: Id, label: Text, cuts: Int, times_in_spindle: Int, seconds: Int }

pub data StepRow {
  number: Int,  // Its number in a full load.
  start: Int,   // When the first of its changes begins.
  instructions: List<Text>,
  cut: Text,
  removes: Text,
  frees_part: Bool,  // The cut finishes removing a surface that holds the part while it's made.
  part: Int,
  tool: Text,
  position: Text,
  seconds: Int,
}

pub ToolRow is fields.Fields
pub StepRow is fields.Fields

// Lists the tools that have to be in the machine. The first counts as put in the spindle once.
pub fn tool_rows(job: Job, schedule: Schedule) -> List<ToolRow> {
  claim every tool in job.tools {
    result.any(row => row.id == tool.id) == schedule.steps.any(step => step.cut.tool == tool.id)
  }

  claim every row in result {
    row.times_in_spindle == times_put_in(schedule.steps, row.id, schedule.steps.size)
  }

  claim every row in result {
    any tool in job.tools {
      tool.id == row.id and row.label == "T{tool.number} {tool.name}"
    }
  }

  job.tools
    .sorted_by(tool => tool.number)
    .filter(tool => schedule.steps.any(step => step.cut.tool == tool.id))
    .map(tool => tool_row(tool, schedule.steps))
}

spec fn times_put_in(steps: [Step], tool: Id, end: Int) -> Int {
  require end <= steps.size

  range_list(0, end)
    .count(at => steps[at].cut.tool == tool and (at == 0 or changes_tool(steps, at)))
}

fn tool_row(tool: Tool, steps: [Step]) -> ToolRow {
  claim result.id == tool.id and result.times_in_spindle == times_put_in(steps, tool.id, steps.size)
  claim result.label == "T{tool.number} {tool.name}"

  var row = ToolRow { id: tool.id, label: tool.label(), cuts: 0, times_in_spindle: 0, seconds: 0 }
  for at, step in steps {
    if step.cut.tool != tool.id { continue }
    row.cuts += 1
    row.seconds += step.cut.seconds
    if at == 0 or changes.of_tool(steps, at) { row.times_in_spindle += 1 }
  }

  row
}

// The sequence that these loads follow, with the part numbers of the first of them. It's the Plan's
// steps for the places that they fill, timed and instructed as if there were no others.
pub fn step_rows(job: Job, plan: [Step], loads: Loads) -> List<StepRow> {
  spec own = range_list(0, plan.size).filter(at => plan[at].part <= loads.places)
  spec made = own.map(at => plan[at])
  claim result.size == own.size
  claim every at, row in result {
    row.number == own[at] + 1
      and row.part == (loads.first - 1) * job.parts + made[at].part
      and shows(job, row, made[at])
  }

  // Whoever follows the sheet is never left to guess, and is given no instruction beyond that.
  claim every at, row in result { leaves_nothing_unsaid(job, made, at, row.instructions) }
  claim every at, row in result { row.instructions.size == instructions_needed(made, at) }

  // No part comes loose without a warning, and no other step has one.
  claim every at, row in result { row.frees_part == comes_loose(job, made, at) }

  in_plan = steps_in_places(plan, loads.places)
  schedule = timing.schedule(job, in_plan.map(at => plan[at]))
  prove in_plan == own and schedule.steps == made
  List.filled_by(in_plan.size, at => step_row(job, schedule, at, in_plan[at] + 1, loads.first))
}

spec fn shows(job: Job, row: StepRow, step: Step) -> Bool {
  row.cut == step.cut.name
    and row.position == step.cut.position.label
    and row.seconds == step.cut.seconds
    and any tool in job.tools { tool.id == step.cut.tool and row.tool == "T{tool.number}" }
}

// Returns the index of each of the Plan's steps that's in one of the lowest places.
fn steps_in_places(plan: [Step], places: Int) -> List<Int> {
  numbers_in(0, plan.size).filter(at => plan[at].part <= places)
}

// Puts a step of one load's schedule into words, under this number and with that load's parts.
fn step_row(job: Job, schedule: Schedule, at: Size, number: Int, load: Int) -> StepRow {
  step = schedule.steps[at]
  StepRow {
    number,
    start: schedule.spells_of(at)[0].start,
    instructions: instructions_for(job, schedule.steps, at, load),
    cut: step.cut.name,
    removes: job.surface_names(step.cut.removes),
    frees_part: frees_part(job, schedule.steps, at),
    part: job.part_number(load, step.part),
    tool: "T{job.tool(step.cut.tool).number}",
    position: step.cut.position.label,
    seconds: step.cut.seconds,
  }
}

fn frees_part(job: Job, steps: [Step], at: Size) -> Bool {
  require at < steps.size
  claim result == comes_loose(job, steps, at)

  (step, later) = (steps[at], steps[at + 1..])
  step.cut.removes.any(surface => {
    waits.is_gripped_by(job, step.cut.value, surface)
      and not later.any(
        other => other.part == step.part
          and waits.shares_removal(step.cut.value, other.cut.value, surface)
      )
  })
}

// Of the cuts that its clamping makes on this part to remove one of its grips, the step is the
// last.
spec fn comes_loose(job: Job, steps: [Step], at: Int) -> Bool {
  require 0 <= at < steps.size

  step = steps[at]
  any clamping in job.clampings {
    clamping.id == step.cut.clamping and any grip in clamping.grips {
      step.cut.removes.has(grip) and every later in steps[at + 1..] {
        later.part != step.part
          or later.cut.clamping != clamping.id
          or not later.cut.removes.has(grip)
      }
    }
  }
}

// A step that clamps takes nothing for granted, since any other load may have run just before it. A
// move between parts isn't spelled out, since the part's number shows it.
fn instructions_for(job: Job, steps: [Step], at: Size, load: Int) -> List<Text> {
  require at < steps.size
  claim leaves_nothing_unsaid(job, steps, at, result)
  claim result.size == instructions_needed(steps, at)

  cut = steps[at].cut.value
  clamps = changes.of_clamping(steps, at)
  var told = List<Text>()
  if clamps {
    loaded = timing.parts_loaded(steps, at).map(place => job.part_number(load, place))
    told.push(wording.have_table_at_a0)
    told.push(wording.clamp(job, cut, loaded))
  }

  if changes.of_tool(steps, at) {
    told.push(wording.change_tool(job, cut))
  } else if clamps {
    told.push(wording.have_tool(job, cut))
  }

  if timing.position_before(steps, at) != cut.position { told.push(wording.rotate(cut)) }
  told
}

// What a step has to say: its clamping, its tool and its position, except for any that the step
// above had too. Nothing is carried over a change of clamping, which is where a batch may turn to
// another load, so there the table is first turned back.
spec fn leaves_nothing_unsaid(job: Job, steps: [Step], at: Int, told: [Text]) -> Bool {
  require 0 <= at < steps.size

  cut = steps[at].cut
  says_rotate = told.last() == "Rotate to {cut.position.label}"
  if at > 0 and steps[at - 1].cut.clamping == cut.clamping {
    (steps[at - 1].cut.tool == cut.tool or names_tool(job, steps, at, told))
      and (steps[at - 1].cut.position == cut.position or says_rotate)
  } else {
    told.first() == "Have the table at A0°"
      and names_clamping(job, cut.clamping, told)
      and names_tool(job, steps, at, told)
      and (cut.position == :a0 or says_rotate)
  }
}

spec fn names_clamping(job: Job, id: Id, told: [Text]) -> Bool {
  any clamping in job.clampings {
    clamping.id == id
      and told.any(words => words.starts_with("Clamp ") and words.ends_with(" for {clamping.name}"))
  }
}

spec fn names_tool(job: Job, steps: [Step], at: Int, told: [Text]) -> Bool {
  require 0 <= at < steps.size

  any tool in job.tools {
    tool.id == steps[at].cut.tool
      and if changes_tool(steps, at) {
        told.any(words => words == "Change to T{tool.number} {tool.name}")
      } else {
        told.any(words => words == "Have T{tool.number} {tool.name} in the spindle")
      }
  }
}

// How many instructions it takes to say that. Turning the table back and clamping are two.
spec fn instructions_needed(steps: [Step], at: Int) -> Int {
  clamps = is_needed(steps, at, :clamping)
  2 * Int(clamps) + Int(clamps or changes_tool(steps, at)) + Int(is_needed(steps, at, :rotation))
}
