// What every form owes: saving it keeps all that was entered, and deleting loses nothing that's in
// use. Or else it says why not.
import test_tabs { BrowserTab, css, role }
import ../rules/examples
import ../rules/job { Job }
import ./pages { open_screen, saved_job }

with test_tabs

const bracket = examples.hinge_bracket()

// Each list on the Job screen has one entry.
const small_job = Job { ..examples.blank(), cuts: bracket.cuts[..1] }

const typed_fields: List<(Text, List<Text>)> = [
  ("Cuts", ["Name", "Time for one part", "Must come after"]),
  ("Clampings", ["Name", "Changeover", "Loading", "Must come after"]),
  ("Tools", ["Name", "Tool number", "Life"]),
  ("Clamping surfaces", ["Name"]),
]

fn is_open(tab: BrowserTab) -> Bool { tab.count(css("dialog")) == 1 }

test "whatever is typed in any field of any form is saved, or is refused by that field" {
  set_time_limit(120s)
  (list, labels) = each(typed_fields)
  tab = open_screen("Job", small_job)
  edit_button = css("[aria-label='{list}'] button[aria-label^=Edit]")
  for label in labels {
    for typed in ["7:07", "Op 1O"] {
      before = saved_job(tab)
      tab.click(edit_button)
      expect tab.count(css("dialog input:not([type=checkbox])")) == labels.size
      tab.type(label, typed)
      tab.click("Save")
      if is_open(tab) {
        expect tab.has_text(css("dialog :has(> .field-error)"), label) and saved_job(tab) == before
      } else {
        tab.click(edit_button)
      }

      expect tab.value(label) == typed
      tab.click("Cancel")
    }
  }
}

test "whatever is done under “Must come after”, what it then shows is saved or refused" {
  set_time_limit(120s)
  typed = each("Drill", "Drill the hinge bore", "x", "  ")
  tab = open_screen("Job", Job { ..bracket, parts: 1 })
  for next in [
    "tab", "escape", "escape down", "backspace", "down", "come back", "pick", "remove a wait",
  ] {
    before = saved_job(tab)
    tab.click("Edit Finish the base")
    tab.type("Must come after", typed)
    match next {
      "come back" => for target in ["Name", "Must come after"] { tab.click(target) }
      "pick" => if typed.starts_with("Drill") { tab.click(role(:option, "Drill the hinge bore")) }
      "remove a wait" => tab.click("Remove: Face off the stock")
      else => for key in next.words() { tab.press(key) }
    }

    left = tab.value("Must come after")
    shown = bracket.cuts.filter(cut => tab.count(role(:button, "Remove: {cut.name}")) == 1)
    tab.click("Name")
    tab.click("Save")
    expect is_open(tab) == not left.is_blank()
    if is_open(tab) {
      expect tab.value("Must come after") == left and saved_job(tab) == before
      tab.click("Cancel")
    } else {
      expect saved_job(tab).cut(11).after.sorted() == shown.map(cut => cut.id)
      if saved_job(tab) != before { tab.click("Undo") }
    }
  }
}

test "what's in use can't be deleted, and the form says why" {
  tab = open_screen("Job", bracket)
  for (name, reason) in [
    ("T2 Ø12 rougher", "Used by 3 cuts."),
    ("Op 20, on tabs", "Used by 4 cuts."),
    ("Tabs", "A clamping or a cut names it."),
  ] {
    tab.click("Edit {name}")
    expect tab.is_disabled("Delete") and tab.is_visible(reason)
    tab.press("escape")
  }
}

test "a blank job keeps its one tool and its one clamping, but can do without a surface" {
  set_time_limit(120s)
  tab = open_screen("Job", examples.blank())
  for name in ["T1 End mill", "Op 10"] {
    tab.click("Edit {name}")
    expect tab.is_disabled("Delete") and tab.is_visible("A job needs one.")
    tab.click("Cancel")
  }

  tab.click("Edit Op 10")
  for box in ["Tabs", "Top", "Front", "Back"] { tab.click(role(:checkbox, box)) }
  expect tab.is_visible("Reaches nothing.")
  tab.click("Save")
  expect tab.texts(css("[aria-label=Clampings] small"))
    == ["No clamping surface named · 1:00, and 0:20 a part · reaches nothing"]
  expect tab.texts(css("[aria-label='Clamping surfaces'] small")) == ["Never removed"]

  tab.click("Edit Tabs")
  tab.click("Delete")
  tab.click("Add a cut")
  expect tab.is_visible("This job has no clamping surfaces.")
}
