import test_tabs { BrowserTab, css, open_tab, role }
import ../rules/examples
import ../rules/job { Job }
import ../rules/nesting { Grouping }
import ../rules/sample_jobs
import ./pages { open_job, open_screen, saved_job }
import ./printed_steps { steps_on }

with test_tabs

const clip = Job { ..examples.faulty_clip(), parts: 1 }

fn press_row_button(tab: BrowserTab, row: Str, button: Str) {
  tab.hover(css(".line .name", text: row))
  tab.click(button)
}

test "a new cut is made on every part" {
  tab = open_job(examples.blank())
  expect tab.is_visible("The machine has nothing to cut yet.")
  tab.click("Add a cut")
  tab.type("Name", " Face it ")
  tab.type("Time for one part", "1:15")
  tab.click("Save")
  expect tab.texts(css(".line:not(.group) .name")) == ["Face it", "Face it"]
  expect tab.texts(css("#run-time dd")) == ["4:13", "2:30 of it cutting"]
}

test "every field is saved" {
  tab = open_job(examples.hinge_bracket())
  tab.click("Add a cut")
  tab.type("Name", "Spot")
  tab.type("Time for one part", "8")
  tab.type(css("select[aria-label=Clamping]"), "Op 10, on the stock")
  tab.type(css("select[aria-label=Tool]"), "T4 Ø6.2 drill")
  tab.type("Table position", "A270°")
  tab.type("Face of the part", "Back")
  tab.type("Must come after", "the back")
  tab.click(role(:option, "Rough the back"))
  expect not tab.is_checked("Run last")
  tab.click("Run last")
  tab.click("Tabs")
  tab.click("Save")
  expect saved_job(tab).cuts.last() == Cut {
    id: 14,
    name: "Spot",
    clamping: 1,
    position: :a270,
    tool: 4,
    face: :back,
    seconds: 8,
    after: [4],
    removes: [2],
    runs_last: true,
  }
}

test "a half-filled form says what's missing, and Cancel changes nothing" {
  tab = open_tab("/")
  tab.click("Add a cut")
  expect tab.count(css(".field-error")) == 0
  tab.type("Time for one part", "1:5")
  tab.click("Save")
  expect tab.texts(css(".field-error"))
    == ["Give it a name.", "Write it as 90 or 1:30, up to 24 hours."]
  tab.click("Cancel")
  expect tab.count(css("dialog")) == 0 and tab.is_disabled("Undo")
}

fn begin_deburring(typed_wait: Str) -> BrowserTab {
  tab = open_job(examples.hinge_bracket())
  tab.click("Add a cut")
  tab.type("Name", "Deburr the bore")
  tab.type(css("select[aria-label=Clamping]"), "Op 10, on the stock")
  tab.type(css("select[aria-label=Tool]"), "T2 Ø12 rougher")
  tab.type("Table position", "A90°")
  tab.type("Face of the part", "Front")
  tab.type("Must come after", typed_wait)
  tab
}

test "a wait that's typed but not picked stops the save, until it's picked" {
  set_time_limit(120s)
  (typed, key) = each(
    ("Ream the hinge bore", ""),
    ("Ream the hinge bore", "tab"),
    ("Reem the hinge bore", "enter"),
  )
  tab = begin_deburring(typed)
  expect tab.count(css(".field-error")) == 0
  if not key.is_empty() { tab.press(key) }
  if key != "enter" { tab.click("Save") }
  expect tab.texts(css(".predecessors .field-error"))
    == ["Pick it from the list, or clear what you typed."]
  expect tab.value("Must come after") == typed and tab.value("Name") == "Deburr the bore"
  expect saved_job(tab).cuts.size == 13

  tab.type("Must come after", "Ream")
  tab.click(role(:option, "Ream the hinge bore"))
  expect tab.count(css(".field-error")) == 0
  tab.click("Save")
  expect saved_job(tab).cut(14).after == [9]
  tab.click(role(:tab, "Setup sheet"))
  expect steps_on(tab)[32..40].map(step => step.cut)
    == List.filled(4, Text("Ream the hinge bore")) + List.filled(4, Text("Deburr the bore"))
}

test "Enter picks the wait that's offered, and a second Enter saves it" {
  set_time_limit(120s)
  tab = begin_deburring("Ream the hinge bore")
  tab.press("enter")
  expect tab.value("Must come after") == "" and saved_job(tab).cuts.size == 13
  tab.press("enter")
  expect saved_job(tab).cut(14).after == [9]
}

test "clearing what was typed, or leaving only spaces, saves the cut with no wait" {
  set_time_limit(120s)
  tab = begin_deburring("Ream the hinge bore")
  tab.click("Save")
  tab.type("Must come after", each("", "   "))
  tab.press("tab")
  tab.click("Save")
  expect tab.count(css("dialog")) == 0 and saved_job(tab).cut(14).after == []
}

test "a cut can be deleted while a wait is half typed" {
  tab = open_job(clip)
  press_row_button(tab, "Cut the tabs", "Edit Cut the tabs")
  tab.type("Must come after", "Mill the s")
  tab.click("Delete")
  expect saved_job(tab).cuts.map(cut => cut.id) == [1, 2, 3, 5]
}

test "a cut that's added under a group begins in it" {
  tab = open_job(clip)
  press_row_button(tab, "T2 Ø4.9 drill", "Add a cut under T2 Ø4.9 drill")
  tab.type("Name", "Pilot")
  tab.click("Save")
  expect saved_job(tab).cut(6).tool == 2
}

test "a cut that's added beside a ticked one starts unticked" {
  tab = open_job(sample_jobs.ticked(clip, [3, 5]))
  press_row_button(tab, "T2 Ø4.9 drill", "Add a cut under T2 Ø4.9 drill")
  expect not tab.is_checked("Run last")
}

test "the form warns of a face that's out of reach until that's mended" {
  tab = open_job(clip)
  press_row_button(tab, "Drill the rivet holes", "Edit Drill the rivet holes")
  expect tab.texts(css("dialog .alert"))
    == ["This cut is on the back, but A90° turns the front to the spindle."]
  tab.type("Table position", "A270°")
  expect tab.count(css("dialog .alert")) == 0
}

test "taking away a requirement breaks the clip's circle" {
  tab = open_job(clip)
  press_row_button(tab, "Deburr the edges", "Edit Deburr the edges")
  tab.click("Remove: Cut the tabs")
  tab.click("Save")
  expect tab.texts(css(".line:not(.group) .name")).last() == "Cut the tabs"
  expect tab.texts(css(".problems strong")) == ["Unreachable face"]
}

test "a deleted cut comes back with Undo" {
  tab = open_job(clip)
  press_row_button(tab, "Cut the tabs", "Edit Cut the tabs")
  tab.click("Delete")
  expect saved_job(tab).cuts.map(cut => cut.id) == [1, 2, 3, 5]
  tab.click("Undo")
  expect saved_job(tab) == clip
}

test "the message says when deleting a cut has written waits onto others" {
  set_time_limit(120s)
  (name, message) = each(
    ("Drill the hinge bore", " Its waits were passed on to “Ream the hinge bore”."),
    ("Rough the lug", " Its waits were passed on to 2 cuts."),
    ("Ream the hinge bore", ""),
    ("Face off the stock", ""),
  )
  tab = open_screen("Job", Job { ..examples.hinge_bracket(), parts: 1 })
  tab.click("Edit {name}")
  tab.click("Delete")
  expect tab.is_visible("Deleted “{name}”.{message} Undo brings it back.")
  if name == "Drill the hinge bore" { expect saved_job(tab).cut(9).after == [6] }
}

test "Op 20 still follows Op 10 once the cut that faces off the stock is deleted" {
  by_position = Grouping { nesting: [:position, :clamping, :tool, :part] }
  bracket = each(examples.hinge_bracket(), sample_jobs.unordered_bracket())
  tab = open_screen("Job", Job { ..bracket, parts: 1 }, grouping: by_position)
  tab.click("Edit Face off the stock")
  tab.click("Delete")
  tab.click(role(:tab, "Plan"))
  expect tab.texts(css(".line:not(.group) .name"))[9..].sorted()
    == ["Chamfer the holes", "Cut the tabs", "Finish the base"]
}

test "a form closes, and says why, if another tab changes the job" {
  set_time_limit(120s)
  (first, second) = (open_tab("/"), open_tab("/"))
  first.click("Add a cut")
  second.click("Swap Clamping and Part")
  expect first.count(css("dialog")) == 1
  second.click("One part more")
  expect first.count(css("dialog")) == 0
  expect first.is_visible("The job was changed in another tab, so the form was closed.")
}
