// The rows of the setup sheet's tables.
import fields
import ./job { Id, Job }
import ./timing { Schedule }
import ./wording

pub data ToolRow { id: Id, label: Text, cuts: Int, loads: Int, seconds: Int }

pub data StepRow {
  number: Int,
  start: Int,  // When the first of its changes begins.
  changes: List<Text>,
  cut: Text,
  removes: Text,
  part: Int,
  tool: Text,
  position: Text,
  seconds: Int,
}

pub ToolRow is fields.Fields
pub StepRow is fields.Fields

// Lists the tools that have to be in the machine. Its first tool counts as loaded once.
pub fn tool_rows(job: Job, schedule: Schedule) -> List<ToolRow> {
  loaded = schedule.spells
    .filter(
      spell => spell.activity == :tool_change or (spell.step == 0 and spell.activity == :cutting)
    )
    .map(spell => schedule.steps[spell.step].cut.tool)
  job.tools.sorted_by(tool => tool.number).filter(tool => loaded.has(tool.id)).map(tool => {
    steps = schedule.steps.filter(step => step.cut.tool == tool.id)
    ToolRow {
      id: tool.id,
      label: tool.label(),
      cuts: steps.size,
      loads: loaded.count(id => id == tool.id),
      seconds: steps.sum(step => step.cut.seconds),
    }
  })
}

// A move between parts isn't spelled out, since the part's number shows it.
pub fn step_rows(job: Job, schedule: Schedule) -> List<StepRow> {
  List.filled_by(schedule.steps.size, at => {
    (step, spells) = (schedule.steps[at], schedule.spells_of(at))
    changes = spells.filter(spell => spell.activity is :clamping | :tool_change | :rotation)
    StepRow {
      number: at + 1,
      start: spells[0].start,
      changes: changes.map(spell => wording.doing(job, schedule.steps, spell)),
      cut: step.cut.name,
      removes: job.surface_names(step.cut.removes),
      part: step.part,
      tool: "T{job.tool(step.cut.tool).number}",
      position: step.cut.position.label,
      seconds: step.cut.seconds,
    }
  })
}
