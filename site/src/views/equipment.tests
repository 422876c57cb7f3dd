import test_tabs { BrowserTab, css, role }
import ../rules/examples
import ../rules/faces { Seating }
import ../rules/job { Clamping, Job, Tool }
import ./pages { open_job, saved_job }

with test_tabs

fn open_bracket() -> BrowserTab {
  tab = open_job(examples.hinge_bracket())
  tab.click(role(:tab, "Job"))
  tab
}

test "the lists say how each thing is used" {
  tab = open_bracket()
  expect tab.texts(css("[aria-label=Clampings] small"))[1]
    == "Held by Tabs · 2:00, and 0:30 a part · reaches bottom at A0°, back at A90°, front at A270°"
  expect tab.texts(css("[aria-label='Clamping surfaces'] small"))
    == ["Removed by “Face off the stock”", "Removed by “Cut the tabs”"]
  expect tab.texts(css("[aria-label=Tools] .aside"))
    == ["2 cuts", "3 cuts", "4 cuts", "2 cuts", "1 cut", "1 cut"]
}

test "a tool needs a number that no other has" {
  tab = open_bracket()
  tab.click("Add a tool")
  expect tab.value("Tool number") == "7"
  tab.type("Name", "Probe")
  for (typed, complaint) in [
    ("4", "T4 is already the Ø6.2 drill."),
    ("x", "Write a whole number, from 1 up."),
  ] {
    tab.type("Tool number", typed)
    tab.click("Save")
    expect tab.texts(css(".field-error")) == [complaint]
  }

  tab.type("Tool number", "31")
  tab.click("Save")
  expect saved_job(tab).tools.last() == Tool { id: 7, number: 31, name: "Probe" }
  tab.click("Edit T31 Probe")
  tab.click("Delete")
  expect saved_job(tab) == examples.hinge_bracket()
}

test "what's in use can't be deleted, and the form says why" {
  tab = open_bracket()
  for (name, reason) in [
    ("T2 Ø12 rougher", "Used by 3 cuts."),
    ("Op 20, on tabs", "Used by 4 cuts."),
    ("Tabs", "A clamping or a cut names it."),
  ] {
    tab.click("Edit {name}")
    expect tab.is_disabled("Delete") and tab.is_visible(reason)
    tab.press("escape")
  }
}

test "a new clamping can stand the part on its end, and hold it by a new surface" {
  tab = open_bracket()
  tab.click("Add a surface")
  tab.type("Name", "Lug")
  tab.click("Save")
  tab.click("Add a clamping")
  tab.type("Name", "Op 30")
  tab.type("Changeover", "45")
  tab.type("Loading", "1:05")
  tab.type("Facing up", "Left end")
  tab.type("Facing you", "Top")
  tab.click(role(:checkbox, "Bottom"))
  tab.click(role(:checkbox, "Lug"))
  expect tab.is_visible("Reaches left end at A0°, top at A90°.")
  tab.click("Save")
  seating = Seating { up: :left, forward: :top, covered: [:right, :bottom] }
  expect saved_job(tab).clampings.last() == Clamping {
    id: 3,
    name: "Op 30",
    seating,
    grips: [3],
    changeover: 45,
    loading: 65,
    after: [2],
  }
}

test "a tool keeps its color when another is deleted" {
  bracket = examples.hinge_bracket()
  tab = open_job(Job { ..bracket, cuts: [] })
  tab.click(role(:tab, "Job"))
  last_swatch = css("[aria-label=Tools] .entry:last-child .swatch")
  expect tab.attribute(last_swatch, "data-tint") == "6"
  tab.click("Edit T1 Ø50 face mill")
  tab.click("Delete")
  expect tab.attribute(last_swatch, "data-tint") == "6"
}
