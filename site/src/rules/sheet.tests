import ./savings
import ./sketches { Choice, Sketch, grouping_of, job_of }

test "following the sheet's instructions sets up every cut, and none of them is needless" (
  sketch: Sketch,
  choice: Choice,
  keeps_order: Bool,
) {
  job = job_of(sketch)
  schedule = savings.schedule_of(job, grouping_of(choice, keeps_order))
  first = schedule.steps.first() else return
  var clamping = "", loaded = List<Text>(), position = "wherever it was left"
  var tool = job.tool(first.cut.tool).label()
  for at, row in step_rows(job, schedule) {
    for words in row.changes {
      if words.strip_prefix("Change to ") is some(next) {
        expect next != tool
        tool = next
      } else if words.strip_prefix("Rotate to ") is some(next) {
        expect next != position
        position = next
      } else if words.strip_prefix("Have the table at ") is some(next) {
        position = next
      } else {
        (parts, some(next)) = words.cut_text(" for ") else panic("this isn't an instruction")
        expect next != clamping and position == "A0°"
        loaded = parts.replace(",", "").split(' ').map(word => Text(word))
        clamping = next
      }
    }

    cut = schedule.steps[at].cut
    expect clamping == job.clamping(cut.clamping).name and loaded.has("{row.part}")
    expect tool == job.tool(cut.tool).label() and position == cut.position.label
  }
}

test "a row starts when the one above it ends, and the tools share out all the cutting" (
  sketch: Sketch,
  choice: Choice,
) {
  job = job_of(sketch)
  schedule = savings.schedule_of(job, grouping_of(choice))
  var ends: List<Int> = [0]
  for spell in schedule.spells {
    if spell.activity == :cutting { ends.push(spell.end()) }
  }

  expect step_rows(job, schedule).map(row => row.start) + [schedule.total()] == ends

  tools = tool_rows(job, schedule)
  expect tools.sum(row => row.cuts) == job.parts * job.cuts.size
  expect tools.sum(row => row.loads) == schedule.times(:tool_change) + Int(job.cuts.size > 0)
  for row in tools {
    cuts = job.cuts.filter(cut => cut.tool == row.id)
    expect row.cuts == job.parts * cuts.size
    expect row.seconds == job.parts * cuts.sum(cut => cut.seconds)
  }
}

test "a part with two tabs is called loose once, at the later of them" {
  job = sketches.two_tab_bracket()
  rows = step_rows(job, savings.schedule_of(job, grouping_of(each(0..24))))
  for part in 1..=4 {
    tabs = rows.filter(row => row.part == part and row.cut.ends_with(" tab"))
    expect tabs.map(row => row.frees_part) == [false, true]
  }

  expect rows.count(row => row.frees_part) == 4
}
