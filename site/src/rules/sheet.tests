import ./batch
import ./loads { Way, batch_steps, by_size }
import ./regroup { regroup }
import ./sample_jobs
import ./savings
import ./sketches { BatchSketch, Choice, Sketch, batch_job, grouping_of, job_of }

fn full_load(job: Job) -> Loads { Loads { first: 1, last: 1, places: job.parts } }

// A machine that does just what the sheet says. Nothing is known of it until it has been told.
data Mill { tool: Text = "", position: Text = "", clamping: Text = "", parts: List<Text> = [] }

fn Mill.obey(edit self, words: Str) {
  if words.strip_prefix("Change to ") is some(tool) {
    @tool = tool
  } else if words.strip_suffix(" in the spindle")?.strip_prefix("Have ") is some(tool) {
    @tool = tool
  } else if (words.strip_prefix("Rotate to ") else words.strip_prefix("Have the table at "))
      is some(position) {
    @position = position
  } else {
    (parts, some(clamping)) = words.cut_text(" for ") else panic("this isn't an instruction")
    expect @position == "A0°"
    @clamping = clamping
    @parts = parts.replace(",", "").split(' ').map(word => Text(word))[2..]
  }
}

test "following the sheet sets up every cut of any load, whatever the machine did before" (
  sketch: BatchSketch,
  choice: Choice,
  keeps_order: Bool,
  way: Way,
) {
  job = batch_job(sketch)
  plan = regroup(job, grouping_of(choice, keeps_order))
  steps = batch_steps(job, plan, way)
  printed = by_size(job).map(loads => (loads, step_rows(job, plan, loads)))
  var rows_done = Map<Int, Int>()
  var mill = Mill {}
  for at, step in steps {
    (loads, rows) = printed.first_where(((one, _)) => one.first <= step.load <= one.last)
      else panic("no sequence is for this load")
    row = rows[rows_done.get_or_insert(step.load, 0)]
    rows_done[step.load] += 1
    parts_before = (step.load - loads.first) * job.parts
    if batch.begins_cycle(steps, at) { mill = Mill {} }
    for words in row.instructions { mill.obey(words) }

    expect row.number == step.in_plan + 1
    expect row.cut == step.cut.name and row.part + parts_before == step.part
    expect mill.tool == job.tool(step.cut.tool).label()
    expect mill.position == step.cut.position.label
    expect mill.clamping == job.clamping(step.cut.clamping).name
    if batch.begins_cycle(steps, at) {
      expect mill.parts == batch.parts_in_cycle(job, steps, at).map(part => "{part - parts_before}")
    }
  }

  for (loads, rows) in printed {
    for load in loads.first..=loads.last { expect rows_done.get_or_insert(load, 0) == rows.size }
  }
}

test "no instruction to clamp, change or rotate is needless" (
  sketch: BatchSketch,
  choice: Choice,
  keeps_order: Bool,
) {
  job = batch_job(sketch)
  plan = regroup(job, grouping_of(choice, keeps_order))
  for loads in [full_load(job)] + by_size(job) {
    var mill = Mill {}
    for words in step_rows(job, plan, loads).flat_map(row => row.instructions) {
      before = copy mill
      mill.obey(words)
      if words.starts_with("Clamp") { expect mill.clamping != before.clamping }
      if words.starts_with("Change") { expect before.tool != "" and mill.tool != before.tool }
      if words.starts_with("Rotate") { expect mill.position != before.position }
    }
  }
}

test "each sequence is timed as a batch of just one such load would be, without wear" (
  sketch: BatchSketch,
  choice: Choice,
  keeps_order: Bool,
) {
  job = batch_job(sketch)
  plan = regroup(job, grouping_of(choice, keeps_order))
  for loads in by_size(job) {
    alone = batch.run(Job { ..job_of(sketch.job), quantity: loads.places }, plan, :load_by_load)
      else panic("no tool wears")
    expect step_rows(job, plan, loads).map(row => row.start)
      == List.filled_by(alone.steps.size, at => alone.start_of(at))
  }
}

test "a row starts when the one above it ends, and the tools share out all the cutting" (
  sketch: Sketch,
  choice: Choice,
) {
  job = job_of(sketch)
  schedule = savings.schedule_of(job, grouping_of(choice))
  var ends: List<Int> = [0]
  for spell in schedule.spells {
    if spell.activity == :cutting { ends.push(spell.end()) }
  }

  expect step_rows(job, schedule.steps, full_load(job)).map(row => row.start) + [schedule.total()]
    == ends

  tools = tool_rows(job, schedule)
  expect tools.sum(row => row.cuts) == job.parts * job.cuts.size
  expect tools.sum(row => row.times_in_spindle)
    == schedule.times(:tool_change) + Int(job.cuts.size > 0)
  for row in tools {
    cuts = job.cuts.filter(cut => cut.tool == row.id)
    expect row.cuts == job.parts * cuts.size
    expect row.seconds == job.parts * cuts.sum(cut => cut.seconds)
  }
}

test "a part with two tabs is called loose once, at the later of them" {
  job = sample_jobs.two_tab_bracket()
  rows = step_rows(job, regroup(job, grouping_of(each(0..24))), full_load(job))
  for part in 1..=4 {
    tabs = rows.filter(row => row.part == part and row.cut.ends_with(" tab"))
    expect tabs.map(row => row.frees_part) == [false, true]
  }

  expect rows.count(row => row.frees_part) == 4
}
