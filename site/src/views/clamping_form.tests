import random
import test_tabs { BrowserTab, role }
import ../rules/examples
import ./pages { open_screen, saved_job }

with test_tabs

fn shows(tab: BrowserTab, seating: Seating) -> Bool {
  tab.value("Facing up") == seating.up.name
    and tab.value("Facing you") == seating.forward.name
    and Face.all.all(
      face => tab.is_checked(role(:checkbox, face.label)) == seating.covered.has(face)
    )
}

test "however the part is turned, only the last face counts since the last change by hand" {
  set_time_limit(120s)
  var dice = random.new(each(1, 2, 3))
  tab = open_screen("Job", examples.hinge_bracket())
  tab.click("Edit Op 10, on the stock")
  var by_hand = examples.hinge_bracket().clamping(1).seating, expected = by_hand
  for _ in 0..40 {
    face = Face.all[dice.below(6)]
    match dice.below(4) {
      0 => {
        tab.click(role(:checkbox, face.label))
        others = expected.covered.filter(other => other != face)
        covered = if expected.covered.has(face) { others } else { others + [face] }
        expected = Seating { ..expected, covered }
        by_hand = expected
      }
      1 if faces.are_adjacent(face, expected.up) and face != expected.forward => {
        tab.type("Facing you", face.label)
        expected = Seating { ..expected, forward: face }
        by_hand = expected
      }
      else => {
        tab.type("Facing up", face.label)
        expected = if face == by_hand.up { by_hand } else { by_hand.with_up(face) }
      }
    }

    expect shows(tab, expected)
  }

  tab.click("Save")
  expect saved_job(tab).clamping(1).seating == expected
}
