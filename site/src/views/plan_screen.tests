import test_tabs { css, role, wait }
import ../rules/examples
import ../rules/job { Job }
import ../rules/nesting { Grouping }
import ../rules/sample_jobs
import ./pages { open_job }
import ./printed_steps { steps_on }

with test_tabs

test "a large job can be regrouped, played and printed" {
  set_time_limit(120s)
  tab = open_job(sample_jobs.large_job())
  expect tab.count(css(".lane .cut")) == 720
  tab.click("Swap Tool and Position")
  expect tab.texts(css("#run-time dd"))[1] == "9:54:00 of it cutting"
  tab.click("Play")
  wait(2s)
  expect tab.is_visible("Pause")
  tab.click("One part fewer")
  expect tab.count(css(".lane .cut")) == 660
  tab.click(role(:tab, "Setup sheet"))
  expect tab.count(css(".steps .tick-box")) == 660
}

// Nothing here is worked out by the rules. The screens are only compared with the job and each
// other.
test "the outline, the totals and the sheet tell of one sequence, with each cut once on each part" {
  set_time_limit(120s)
  bracket = examples.hinge_bracket()
  job = Job { ..bracket, parts: 3, cuts: bracket.cuts.reversed() }
  tab = open_job(
    job,
    grouping: each(
      Grouping { nesting: [:tool, :position, :clamping, :part] },
      Grouping { nesting: [:position, :clamping, :tool, :part], keeps_order: false },
    ),
  )
  names = tab.texts(css(".line:not(.group) .name"))
  parts = tab.texts(css(".line:not(.group) .tag"))
  marks = tab.count(css(".change[aria-label^='Change to']"))
  total = tab.texts(css("#total-tool_change .figure"))[0]
  run_time = tab.texts(css("#run-time .figure"))[0]
  expect List.filled_by(names.size, at => "{names[at]}, {parts[at]}").sorted()
    == job.cuts.flat_map(cut => [1, 2, 3].map(part => "{cut.name}, Part {part}")).sorted()

  tab.click(role(:tab, "Setup sheet"))
  steps = steps_on(tab)
  expect steps.size == names.size
  for at, name in names { expect steps[at].cut.starts_with(name) }
  expect steps.map(step => "Part {step.part}") == parts

  var changes = 0
  for at, step in steps {
    is_changed = at > 0 and step.tool != steps[at - 1].tool
    expect step.instructions.any(words => words.contains("Change to {step.tool} ")) == is_changed
    changes += Int(is_changed)
  }

  expect marks == changes and total.cut(' ').0 == "{changes}"
  expect tab.texts(css(".title-block dd"))[3..5] == [run_time, "{changes}"]
}
