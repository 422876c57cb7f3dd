import test_tabs { css, open_tab }
import ../rules/examples
import ../rules/job { Job }
import ../rules/sample_jobs
import ./pages { open_job }

with test_tabs

const all_clear =
  "Every face is in reach, the order is kept, and no clamping surface goes too soon."

test "a suggestion gives the time that it promised" {
  tab = open_tab("/")
  expect tab.is_visible(all_clear)
  expect tab.texts(css(".suggestions li:first-child span"))
    == ["Clamping › Tool › Position › Part", "40:51 · 7 tool changes · 6 rotations", "−7:39"]
  tab.click("Use Clamping › Tool › Position › Part")
  expect tab.texts(css("#run-time .figure")) == ["40:51"]
  expect tab.is_visible("None of the 24 nestings is quicker than this one.")
}

test "tabs that go too soon are flagged, and one click puts that right" {
  tab = open_job(examples.hinge_bracket())
  tab.click("Keep the required order")
  expect tab.is_visible("1 problem") and not tab.is_visible(all_clear)
  expect tab.texts(css(".problems p")) == [
    "“Chamfer the holes” needs the part held by “Tabs”, which “Cut the tabs” has already removed.",
  ]
  expect tab.is_visible("Groupings that keep the order") and tab.count(css(".suggestions li")) == 3
  tab.click("Make cuts wait their turn")
  expect tab.is_visible(all_clear) and tab.is_checked("Keep the required order")
}

test "a cut that's made too soon is flagged" {
  literal = Grouping { nesting: [:clamping, :position, :part, :tool], keeps_order: false }
  tab = open_job(examples.hinge_bracket(), grouping: literal)
  expect tab.texts(css(".problems p"))[0]
    == "“Finish the pocket” is made before “Rough the lug”, which has to come first."
}

test "a cut that doesn't wait for a clamping is flagged, with both names" {
  literal = Grouping { nesting: [:tool, :clamping, :part, :position], keeps_order: false }
  tab = open_job(sample_jobs.three_ops(), grouping: literal)
  expect tab.texts(css(".problems strong")) == ["Out of order"]
  expect tab.texts(css(".problems p"))
    == ["“Mill the base” is made in “Op 30” before “Op 10” is finished."]
  tab.click("Make cuts wait their turn")
  expect tab.is_visible(all_clear)
  expect tab.texts(css(".line:not(.group) .name")) == ["Mill the top", "Drill", "Mill the base"]
}

test "an unreachable face is mended by one click, and a circle gets no suggestions" {
  tab = open_job(examples.faulty_clip())
  expect tab.texts(css(".problems strong")) == ["Unreachable face", "Clamping surface gone"]
  expect tab.is_visible(
    "“Drill the rivet holes” is on the back, but A90° turns the front to the spindle."
  )
  expect tab.count(css(".suggestions li")) == 0 and not tab.is_visible("Make cuts wait their turn")
  expect tab.has_text(css(".advice"), "No order of these cuts can work")
  tab.click("Make it at A270°")
  expect tab.texts(css(".problems strong")) == ["Clamping surface gone"]
}

test "a covered face is sent to another clamping, and an end to none" {
  bracket = sample_jobs.unordered_bracket()
  cuts = [Cut { ..bracket.cut(1), face: :bottom }, Cut { ..bracket.cut(2), face: :left }]
  tab = open_job(Job { ..bracket, cuts })
  expect tab.is_visible(
    "“Face the top” is on the bottom, which the fixture covers in “Op 10, on the stock”."
  )
  expect tab.is_visible("Make it in “Op 20, on tabs” at A0°")
  expect tab.is_visible("No clamping in this job reaches that face.")
}

test "a cut isn't sent back to a clamping whose surface has gone by then" {
  // Only Op 10 reaches the top, but the chamfer has to wait until the stock has been faced off.
  bracket = examples.hinge_bracket()
  cuts = bracket.cuts.map(cut => if cut.id == 12 { Cut { ..cut, face: :top } } else { cut })
  tab = open_job(Job { ..bracket, cuts })
  expect tab.texts(css(".remedies > *")) == [
    "In any clamping that reaches that face, no order of these cuts could work.",
    "Edit the cut",
  ]
}

test "the two usual ways are always at hand, with their times" {
  tab = open_tab("/")
  expect tab.texts(css(".usual-ways strong")) == ["58:42", "40:51"]
  tab.click("Each part in turn")
  expect tab.texts(css(".level")) == ["Part", "Clamping", "Position", "Tool"]
  tab.click("Each tool on all")
  expect tab.texts(css("#run-time .figure")) == ["40:51"]
}

test "a problem leads to the cut that has it" {
  tab = open_job(examples.faulty_clip())
  tab.click("Edit the cut “Deburr the edges”")
  expect tab.value("Name") == "Deburr the edges"
}

test "a grouping that keeps the order is offered even if it's slower" {
  bracket = examples.hinge_bracket()
  cuts = [bracket.cut(1), bracket.cut(2), Cut { ..bracket.cut(1), id: 3, after: [2] }]
  tab = open_job(Job { ..bracket, parts: 1, cuts }, grouping: Grouping {
    ..nesting.each_tool_on_all,
    keeps_order: false,
  })

  // Going back to the face mill costs one more tool change.
  expect tab.texts(css(".suggestions .difference")) == ["+0:14"]
}

test "a circle is named, and each of its cuts can be opened from there" {
  tab = open_job(sample_jobs.circular_bracket())
  expect tab.texts(css(".circle p")) == [
    "“Face the top” waits for “Rough the pocket”, because that's written on “Face the top”.",
    "“Rough the pocket” waits for “Face the top”, because that's written on “Rough the pocket”.",
  ]
  for name in ["Face the top", "Rough the pocket"] {
    tab.click("Edit “{name}”")
    expect tab.value("Name") == name
    tab.click("Cancel")
  }
}

test "the clip's circle has one wait that's written and one from its tabs, with the switch on or off" {
  grouping = Grouping { ..nesting.each_tool_on_all, keeps_order: each(true, false) }
  tab = open_job(examples.faulty_clip(), grouping: grouping)
  expect tab.texts(css(".circle p")) == [
    "“Cut the tabs” waits for “Deburr the edges”, because it removes “Tabs”, which must still hold the part for that cut.",
    "“Deburr the edges” waits for “Cut the tabs”, because that's written on “Deburr the edges”.",
  ]
  tab.click("Edit “Deburr the edges”")
  tab.click("Remove: Cut the tabs")
  tab.click("Save")
  expect tab.count(css(".circle")) == 0 and tab.count(css(".usual-ways button")) == 2
}

test "a wait in a circle is given all of its reasons" {
  tab = open_job(sample_jobs.tabs_in_two_clampings())
  expect tab.count(css(".suggestions li")) == 0
  expect tab.texts(css(".circle p"))[1]
    == "“Cut the right tab” waits for “Cut the left tab”, because “Op 30” comes after “Op 20, on tabs”, and because it removes “Tabs”, which must still hold the part for that cut."
}

test "a cut that's longer than its tool's life is flagged, with both names and a way to the tool" {
  tab = open_job(sample_jobs.with_life(examples.hinge_bracket(), 5, 17))
  expect tab.texts(css(".problems strong")) == ["Longer than its tool's life"]
  expect tab.texts(css(".problems p"))
    == ["“Ream the hinge bore” takes 0:18, but T5 Ø6.35 reamer has a life of only 0:17."]
  expect tab.count(css(".lane .flagged")) == 4 and not tab.is_visible("Make cuts wait their turn")
  tab.click("Edit T5")
  tab.type("Life", "0:18")
  tab.click("Save")
  expect tab.is_visible(all_clear) and tab.texts(css("#run-time .figure")) == ["40:51"]
}
