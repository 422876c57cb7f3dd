import test_tabs { css, role }
import ../rules/examples
import ../rules/faces { Seating }
import ../rules/job { Clamping, Job, Tool }
import ../rules/sample_jobs
import ./pages { open_screen, saved_job }

with test_tabs

const bracket = examples.hinge_bracket()

test "the lists say how each thing is used" {
  tab = open_screen("Job", bracket)
  expect tab.texts(css("[aria-label=Clampings] small"))[1]
    == "Held by Tabs · 2:00, and 0:30 a part · reaches bottom at A0°, back at A90°, front at A270° · after “Op 10, on the stock”"
  expect tab.texts(css("[aria-label='Clamping surfaces'] small"))
    == ["Removed by “Face off the stock”", "Removed by “Cut the tabs”"]
  expect tab.texts(css("[aria-label=Tools] .aside"))
    == ["2 cuts", "3 cuts", "4 cuts", "2 cuts", "1 cut", "1 cut"]
}

test "a tool needs a number that no other has" {
  tab = open_screen("Job", bracket)
  tab.click("Add a tool")
  expect tab.value("Tool number") == "7"
  tab.type("Name", "Probe")
  for (typed, complaint) in [
    ("4", "T4 is already the Ø6.2 drill."),
    ("x", "Write a whole number, from 1 up."),
  ] {
    tab.type("Tool number", typed)
    tab.click("Save")
    expect tab.texts(css(".field-error")) == [complaint]
  }

  tab.type("Tool number", "31")
  tab.click("Save")
  expect saved_job(tab).tools.last() == Tool { id: 7, number: 31, name: "Probe" }
  tab.click("Edit T31 Probe")
  tab.click("Delete")
  expect saved_job(tab) == bracket
}

test "what's in use can't be deleted, and the form says why" {
  tab = open_screen("Job", bracket)
  for (name, reason) in [
    ("T2 Ø12 rougher", "Used by 3 cuts."),
    ("Op 20, on tabs", "Used by 4 cuts."),
    ("Tabs", "A clamping or a cut names it."),
  ] {
    tab.click("Edit {name}")
    expect tab.is_disabled("Delete") and tab.is_visible(reason)
    tab.press("escape")
  }
}

test "a new clamping can stand the part on its end, and hold it by a new surface" {
  tab = open_screen("Job", bracket)
  tab.click("Add a surface")
  tab.type("Name", "Lug")
  tab.click("Save")
  tab.click("Add a clamping")
  tab.type("Name", "Op 30")
  tab.type("Changeover", "45")
  tab.type("Loading", "1:05")
  tab.type("Facing up", "Left end")
  tab.type("Facing you", "Top")
  tab.click(role(:checkbox, "Bottom"))
  tab.click(role(:checkbox, "Lug"))
  expect tab.is_visible("Reaches left end at A0°, top at A90°.")
  tab.click("Save")
  seating = Seating { up: :left, forward: :top, covered: [:right, :bottom] }
  expect saved_job(tab).clampings.last() == Clamping {
    id: 3,
    name: "Op 30",
    seating,
    grips: [3],
    changeover: 45,
    loading: 65,
    after: [2],
  }
}

test "looking at other seatings and coming back keeps a covered face, and its flag" {
  set_time_limit(120s)
  tab = open_screen("Job", bracket)
  tab.click("Edit Op 10, on the stock")
  tab.click(role(:checkbox, "Back"))
  tab.click("Save")
  tab.click("Edit Op 10, on the stock")
  for face in ["Front", "Back", "Top"] { tab.type("Facing up", face) }
  tab.click("Save")
  expect saved_job(tab).clamping(1).seating
    == Seating { up: :top, forward: :front, covered: [:bottom, :back] }
  tab.click(role(:tab, "Plan"))
  expect tab.has_text(css(".problems"), "“Rough the back” is on the back, which the fixture covers")
}

test "turning the part over by way of its front is the same as turning it over at once" {
  set_time_limit(120s)
  tab = open_screen("Job", bracket)
  tab.click("Edit Op 10, on the stock")
  tab.click(role(:checkbox, "Back"))
  for face in each("Front Bottom", "Bottom").words() { tab.type("Facing up", face) }
  tab.click("Save")
  expect saved_job(tab).clamping(1).seating
    == Seating { up: :bottom, forward: :front, covered: [:top, :back] }
}

test "a clamping's form offers no clamping that waits for it, however indirectly" {
  tab = open_screen("Job", sample_jobs.three_ops())
  (name, chosen, offered) =
    each(("Op 10", "", ""), ("Op 20", "Op 10", "Op 10"), ("Op 30", "Op 20", "Op 10, Op 20"))
  tab.click("Edit {name}")

  // The list leaves out what's already chosen.
  if not chosen.is_empty() { tab.click("Remove: {chosen}") }
  tab.type("Must come after", "Op")
  expect tab.texts(css("[role=option]")).join(", ") == offered
  expect tab.is_visible("No other clamping can come first.") == offered.is_empty()
}

test "a new clamping can be made to come after another than the last" {
  tab = open_screen("Job", bracket)
  tab.click("Add a clamping")
  tab.type("Name", "Op 15")
  tab.click("Remove: Op 20, on tabs")
  tab.type("Must come after", "stock")
  tab.click(role(:option, "Op 10, on the stock"))
  tab.click("Save")
  expect saved_job(tab).clamping(3).after == [1]
}

test "a clamping isn't saved with a wait that's typed but not picked" {
  tab = open_screen("Job", bracket)
  tab.click("Edit Op 20, on tabs")
  tab.click("Remove: Op 10, on the stock")
  tab.type("Must come after", "Op 10, on the stock")
  tab.click("Save")
  expect tab.texts(css(".predecessors .field-error"))
    == ["Pick it from the list, or clear what you typed."]
  tab.click("Cancel")
  expect saved_job(tab) == bracket and tab.is_disabled("Undo")
}

test "once an empty Op 20 is deleted, Op 30 comes after Op 10" {
  tab = open_screen("Job", sample_jobs.three_ops())
  tab.click("Edit Op 20")
  tab.click("Delete")
  expect tab.texts(css("[aria-label=Clampings] small"))
      .map(detail => Text(detail.cut_text(" · after ").1 else ""))
    == ["", "“Op 10”"]
}

test "a tool keeps its color when another is deleted" {
  tab = open_screen("Job", Job { ..bracket, cuts: [] })
  last_swatch = css("[aria-label=Tools] .entry:last-child .swatch")
  expect tab.attribute(last_swatch, "data-tint") == "6"
  tab.click("Edit T1 Ø50 face mill")
  tab.click("Delete")
  expect tab.attribute(last_swatch, "data-tint") == "6"
}

test "a tool's life is from 0:01 to 24 hours, or blank" {
  tab = open_screen("Job", bracket)
  tab.click("Edit T2 Ø12 rougher")
  expect tab.value("Life") == ""
  for typed in ["0:00", "24:00:01", "long"] {
    tab.type("Life", typed)
    tab.click("Save")
    expect tab.texts(css(".field-error")) == ["Write it as 90 or 1:30, from 0:01 to 24 hours."]
  }

  tab.type("Life", "10:00")
  tab.click("Save")
  expect saved_job(tab) == sample_jobs.with_life(bracket, 2, 600)
  expect tab.texts(css("[aria-label=Tools] small")) == ["Lasts 10:00 in cut"]
  tab.click("Edit T2 Ø12 rougher")
  expect tab.value("Life") == "10:00"
  tab.type("Life", " ")
  tab.click("Save")
  expect saved_job(tab) == bracket
}
