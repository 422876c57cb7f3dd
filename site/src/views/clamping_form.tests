import random
import test_tabs { BrowserTab, css, role }
import ../rules/examples
import ../rules/sample_jobs
import ./pages { open_screen, saved_job }

with test_tabs

const bracket = examples.hinge_bracket()

test "a new clamping can stand the part on its end, and hold it by a new surface" {
  tab = open_screen("Job", bracket)
  tab.click("Add a surface")
  tab.type("Name", "Lug")
  tab.click("Save")
  tab.click("Add a clamping")
  tab.type("Name", "Op 30")
  tab.type("Changeover", "45")
  tab.type("Loading", "1:05")
  tab.type("Facing up", "Left end")
  tab.type("Facing you", "Top")
  tab.click(role(:checkbox, "Bottom"))
  tab.click(role(:checkbox, "Lug"))
  expect tab.is_visible("Reaches left end at A0°, top at A90°.")
  tab.click("Save")
  seating = Seating { up: :left, forward: :top, covered: [:right, :bottom] }
  expect saved_job(tab).clampings.last() == Clamping {
    id: 3,
    name: "Op 30",
    seating,
    grips: [3],
    changeover: 45,
    loading: 65,
    after: [2],
  }
}

test "looking at other seatings and coming back keeps a covered face, and its flag" {
  set_time_limit(120s)
  tab = open_screen("Job", bracket)
  tab.click("Edit Op 10, on the stock")
  tab.click(role(:checkbox, "Back"))
  tab.click("Save")
  tab.click("Edit Op 10, on the stock")
  for face in ["Front", "Back", "Top"] { tab.type("Facing up", face) }
  tab.click("Save")
  expect saved_job(tab).clamping(1).seating
    == Seating { up: :top, forward: :front, covered: [:bottom, :back] }
  tab.click(role(:tab, "Plan"))
  expect tab.has_text(css(".problems"), "“Rough the back” is on the back, which the fixture covers")
}

test "turning the part over by way of its front is the same as turning it over at once" {
  set_time_limit(120s)
  tab = open_screen("Job", bracket)
  tab.click("Edit Op 10, on the stock")
  tab.click(role(:checkbox, "Back"))
  for face in each("Front Bottom", "Bottom").words() { tab.type("Facing up", face) }
  tab.click("Save")
  expect saved_job(tab).clamping(1).seating
    == Seating { up: :bottom, forward: :front, covered: [:top, :back] }
}

test "a clamping's form offers no clamping that waits for it, however indirectly" {
  tab = open_screen("Job", sample_jobs.three_ops())
  (name, chosen, offered) =
    each(("Op 10", "", ""), ("Op 20", "Op 10", "Op 10"), ("Op 30", "Op 20", "Op 10, Op 20"))
  tab.click("Edit {name}")

  // The list leaves out what's already chosen.
  if not chosen.is_empty() { tab.click("Remove: {chosen}") }
  tab.type("Must come after", "Op")
  expect tab.texts(css("[role=option]")).join(", ") == offered
  expect tab.is_visible("No other clamping can come first.") == offered.is_empty()
}

test "a new clamping can be made to come after another than the last" {
  tab = open_screen("Job", bracket)
  tab.click("Add a clamping")
  tab.type("Name", "Op 15")
  tab.click("Remove: Op 20, on tabs")
  tab.type("Must come after", "stock")
  tab.click(role(:option, "Op 10, on the stock"))
  tab.click("Save")
  expect saved_job(tab).clamping(3).after == [1]
}

test "a clamping isn't saved with a wait that's typed but not picked" {
  tab = open_screen("Job", bracket)
  tab.click("Edit Op 20, on tabs")
  tab.click("Remove: Op 10, on the stock")
  tab.type("Must come after", "Op 10, on the stock")
  tab.click("Save")
  expect tab.texts(css(".predecessors .field-error"))
    == ["Pick it from the list, or clear what you typed."]
  tab.click("Cancel")
  expect saved_job(tab) == bracket and tab.is_disabled("Undo")
}

test "once an empty Op 20 is deleted, Op 30 comes after Op 10" {
  tab = open_screen("Job", sample_jobs.three_ops())
  tab.click("Edit Op 20")
  tab.click("Delete")
  expect tab.texts(css("[aria-label=Clampings] small"))
      .map(detail => Text(detail.cut_text(" · after ").1 else ""))
    == ["", "“Op 10”"]
}

fn shows(tab: BrowserTab, seating: Seating) -> Bool {
  tab.value("Facing up") == seating.up.name
    and tab.value("Facing you") == seating.forward.name
    and Face.all.all(
      face => tab.is_checked(role(:checkbox, face.label)) == seating.covered.has(face)
    )
}

test "however the part is turned, only the last face counts since the last change by hand" {
  set_time_limit(120s)
  var dice = random.new(each(1, 2, 3))
  tab = open_screen("Job", bracket)
  tab.click("Edit Op 10, on the stock")
  var by_hand = bracket.clamping(1).seating, expected = by_hand
  for _ in 0..40 {
    face = Face.all[dice.below(6)]
    match dice.below(4) {
      0 => {
        tab.click(role(:checkbox, face.label))
        others = expected.covered.filter(other => other != face)
        covered = if expected.covered.has(face) { others } else { others + [face] }
        expected = Seating { ..expected, covered }
        by_hand = expected
      }
      1 if faces.are_adjacent(face, expected.up) and face != expected.forward => {
        tab.type("Facing you", face.label)
        expected = Seating { ..expected, forward: face }
        by_hand = expected
      }
      else => {
        tab.type("Facing up", face.label)
        expected = if face == by_hand.up { by_hand } else { by_hand.with_up(face) }
      }
    }

    expect shows(tab, expected)
  }

  tab.click("Save")
  expect saved_job(tab).clamping(1).seating == expected
}
