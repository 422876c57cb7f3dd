// The rows of a batch's lists, which the Batch screen and the sheet share.
import fields
import ./batch { Batch, begins_cycle, parts_in_cycle }
import ./job { Id, Job }
import ./ranges { numbers_in }
import ./wording

pub data CycleRow { number: Int, start: Int, load: Int, parts: Text, clamping: Text }

pub data ReplacementRow {
  cycle: Int,
  tool: Text,
  cut: Text,
  part: Int,
  step: Int,  // Its number in the sheet's sequence.
}

pub data DrawRow { id: Id, tool: Text, count: Int }

pub CycleRow is fields.Fields
pub ReplacementRow is fields.Fields
pub DrawRow is fields.Fields

pub fn cycle_rows(job: Job, batch: Batch) -> List<CycleRow> {
  var rows = List<CycleRow>()
  for at, step in batch.steps {
    if not begins_cycle(batch.steps, at) { continue }
    rows.push(CycleRow {
      number: rows.size + 1,
      start: batch.start_of(at),
      load: step.load,
      parts: wording.span(parts_in_cycle(job, batch.steps, at)),
      clamping: job.clamping(step.cut.clamping).name,
    })
  }

  rows
}

pub fn replacement_rows(job: Job, batch: Batch) -> List<ReplacementRow> {
  // No replacement is left off the list, and none is made up.
  claim result.size == batch.replacements()
  claim every at, step in batch.steps {
    if batch.replaced[at] {
      result.any(
        row => row.part == step.part and row.step == step.in_plan + 1 and row.cut == step.cut.name
      )
    }
  }

  var rows = List<ReplacementRow>(), cycle = 0
  for at, step in batch.steps {
    if begins_cycle(batch.steps, at) { cycle += 1 }
    if not batch.replaced[at] { continue }
    rows.push(ReplacementRow {
      cycle,
      tool: job.tool(step.cut.tool).label(),
      cut: step.cut.name,
      part: step.part,
      step: step.in_plan + 1,
    })
  }

  rows
}

// How many to draw of each tool that's used, counting the first.
pub fn draw_rows(job: Job, batch: Batch) -> List<DrawRow> {
  claim every tool in job.tools {
    result.any(row => row.id == tool.id) == batch.steps.any(step => step.cut.tool == tool.id)
  }

  claim every row in result {
    row.count
      == 1 + range_list(0, batch.steps.size)
        .count(at => batch.replaced[at] and batch.steps[at].cut.tool == row.id)
  }

  worn_out = numbers_in(0, batch.steps.size).filter(at => batch.replaced[at])
  job.tools
    .sorted_by(tool => tool.number)
    .filter(tool => batch.steps.any(step => step.cut.tool == tool.id))
    .map(tool => DrawRow {
      id: tool.id,
      tool: tool.label(),
      count: 1 + worn_out.count(at => batch.steps[at].cut.tool == tool.id),
    })
}
