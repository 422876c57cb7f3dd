import test_tabs { css, role }
import ../rules/examples
import ../rules/job { Machine }
import ../state/commands
import ./pages { enter, open_job, open_screen, saved_job }

with test_tabs

const bracket = examples.hinge_bracket()

test "each cut is listed with all that's known of it" {
  tab = open_screen("Job", bracket)
  expect tab.count(css("[aria-label=Cuts] .entry")) == 13
  expect tab.texts(css("[aria-label=Cuts] .entry small"))[12]
    == "Op 20, on tabs · bottom at A0° · T3 Ø8 finisher · after Finish the base · removes Tabs"
  expect tab.texts(css("[aria-label=Cuts] .aside"))[..3] == ["0:25", "1:35", "0:45"]
}

test "a cut can be moved in the written order" {
  tab = open_screen("Job", bracket)
  tab.focus("Move Rough the back")
  for key in ["space", "up", "space"] { tab.press(key) }
  expect saved_job(tab).cuts[..5].map(cut => cut.id) == [1, 2, 4, 3, 5]
}

test "each of the machine's times changes its own share of the run" {
  tab = open_screen("Job", bracket)
  enter(tab, "Tool change", "1:00")
  enter(tab, "Quarter turn", "2")
  enter(tab, "Move to a part", "0")
  tab.click(role(:tab, "Plan"))
  expect tab.texts(css("#total-tool_change dd"))[1] == "7:00"
  expect tab.texts(css("#total-rotation dd"))[1] == "0:14"
  expect tab.texts(css("#total-travel dd"))[1] == "0:00"
}

test "replacing a worn tool starts at 2:00, and is refused if it's out of range" {
  tab = open_screen("Job", bracket)
  enter(tab, "Replace a worn tool", "24:00:01")
  expect tab.value("Replace a worn tool") == "2:00" and tab.is_disabled("Undo")
  enter(tab, "Replace a worn tool", "3:30")
  expect saved_job(tab).machine.replacement == 210
}

test "a time that can't be read and a blank name are turned down" {
  tab = open_screen("Job", bracket)
  enter(tab, "Tool change", "slow")
  enter(tab, "Job name", "  ")
  expect tab.value("Tool change") == "0:14" and tab.is_disabled("Undo")
  expect tab.is_visible("“slow” isn't a time. Write it as 90 or 1:30, up to 24 hours.")
  enter(tab, "Job name", "Rib 7")
  expect tab.texts(css("h1")) == ["Rib 7"]
}

test "a time that has just been typed is on the sheet that the keyboard prints" {
  tab = open_screen("Job", bracket)
  tab.type("Tool change", "1:00")
  tab.press("control+p")

  // The run was 40:51, and each of its seven tool changes takes 46 s more.
  expect tab.texts(css(".title-block dd"))[3] == "46:13"
}

test "no shortcut or button loses what's being typed in a setting" {
  set_time_limit(180s)
  chords = commands.all.filter_map(command => command.keys.strip_prefix("mod+"))

  // In a field, Undo and Redo are the field's own.
  keys = chords.filter(chord => not chord.ends_with("z")).map(chord => "control+{chord}")
  way = each(keys + ["Plan", "Print the setup sheet", "Download the job", "Add a cut"])
  tab = open_job(examples.blank())
  for field in [
    "Job name",
    "Tool change",
    "Quarter turn",
    "Move to a part",
    "Replace a worn tool",
  ] {
    tab.click(role(:tab, "Job"))
    tab.type(field, "41")
    if keys.has(way) { tab.press(way) } else { tab.click(way) }
    if tab.is_visible("Cancel") { tab.click("Cancel") }
  }

  job = saved_job(tab)
  expect job.name == "41"
  expect job.machine == Machine { tool_change: 41, quarter_turn: 41, travel: 41, replacement: 41 }
}
