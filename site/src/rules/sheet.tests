import ./batch
import ./loads { Way }
import ./savings
import ./sketches { BatchSketch, Choice, Sketch, batch_job, grouping_of, job_of }

// A machine that does just what the sheet says. Nothing is known of it until it has been told.
data Mill { tool: Text = "", position: Text = "", clamping: Text = "", parts: List<Text> = [] }

fn Mill.obey(edit self, words: Str) {
  if words.strip_prefix("Change to ") is some(tool) {
    @tool = tool
  } else if words.strip_suffix(" in the spindle")?.strip_prefix("Have ") is some(tool) {
    @tool = tool
  } else if (words.strip_prefix("Rotate to ") else words.strip_prefix("Have the table at "))
      is some(position) {
    @position = position
  } else {
    (parts, some(clamping)) = words.cut_text(" for ") else panic("this isn't an instruction")
    expect @position == "A0°"
    @clamping = clamping
    @parts = parts.replace(",", "").split(' ').map(word => Text(word))[2..]
  }
}

test "following the sheet sets up every cut of any load, whatever the machine did before" (
  sketch: BatchSketch,
  choice: Choice,
  keeps_order: Bool,
  way: Way,
) {
  job = batch_job(sketch)
  plan = savings.schedule_of(job, grouping_of(choice, keeps_order))
  rows = step_rows(job, plan)
  steps = loads.unroll(job, plan.steps, way)
  var mill = Mill {}
  for at, step in steps {
    row = rows[step.in_plan]
    parts_before = (step.load - 1) * job.parts
    if batch.begins_cycle(steps, at) { mill = Mill {} }
    for words in row.changes { mill.obey(words) }

    expect row.cut == step.cut.name and row.part + parts_before == step.part
    expect mill.tool == job.tool(step.cut.tool).label()
    expect mill.position == step.cut.position.label
    expect mill.clamping == job.clamping(step.cut.clamping).name
    if batch.begins_cycle(steps, at) {
      expect mill.parts == batch.parts_loaded(job, steps, at).map(part => "{part - parts_before}")
    }
  }
}

test "no instruction to clamp, change or rotate is needless" (
  sketch: Sketch,
  choice: Choice,
  keeps_order: Bool,
) {
  job = job_of(sketch)
  var mill = Mill {}
  for row in step_rows(job, savings.schedule_of(job, grouping_of(choice, keeps_order))) {
    for words in row.changes {
      before = copy mill
      mill.obey(words)
      if words.starts_with("Clamp") { expect mill.clamping != before.clamping }
      if words.starts_with("Change") { expect before.tool != "" and mill.tool != before.tool }
      if words.starts_with("Rotate") { expect mill.position != before.position }
    }
  }
}

test "a row starts when the one above it ends, and the tools share out all the cutting" (
  sketch: Sketch,
  choice: Choice,
) {
  job = job_of(sketch)
  schedule = savings.schedule_of(job, grouping_of(choice))
  var ends: List<Int> = [0]
  for spell in schedule.spells {
    if spell.activity == :cutting { ends.push(spell.end()) }
  }

  expect step_rows(job, schedule).map(row => row.start) + [schedule.total()] == ends

  tools = tool_rows(job, schedule)
  expect tools.sum(row => row.cuts) == job.parts * job.cuts.size
  expect tools.sum(row => row.loads) == schedule.times(:tool_change) + Int(job.cuts.size > 0)
  for row in tools {
    cuts = job.cuts.filter(cut => cut.tool == row.id)
    expect row.cuts == job.parts * cuts.size
    expect row.seconds == job.parts * cuts.sum(cut => cut.seconds)
  }
}

test "a part with two tabs is called loose once, at the later of them" {
  job = sketches.two_tab_bracket()
  rows = step_rows(job, savings.schedule_of(job, grouping_of(each(0..24))))
  for part in 1..=4 {
    tabs = rows.filter(row => row.part == part and row.cut.ends_with(" tab"))
    expect tabs.map(row => row.frees_part) == [false, true]
  }

  expect rows.count(row => row.frees_part) == 4
}
