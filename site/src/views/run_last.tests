// A cut that's ticked to run last, on each screen that it reaches.
import test_tabs { BrowserTab, css, open_tab, role }
import ../rules/examples
import ../rules/job { Job }
import ../rules/nesting { Grouping }
import ../rules/sample_jobs { ticked }
import ./pages { open_file, open_job, saved_job }
import ./printed_steps { sequences_on }

with test_tabs

const bracket = examples.hinge_bracket()

fn toggle(tab: BrowserTab, cut: Str) {
  tab.click(role(:tab, "Job"))
  tab.click("Edit {cut}")
  tab.click("Run last")
  tab.click("Save")
}

fn run_time(tab: BrowserTab) -> Text {
  tab.click(role(:tab, "Plan"))
  tab.texts(css("#run-time .figure"))[0]
}

fn said_to_run_last(tab: BrowserTab) -> List<Text> {
  tab.click(role(:tab, "Job"))
  tab.texts(css("[aria-label=Cuts] .entry small")).filter(facts => facts.contains("runs last"))
}

test "a tick is shown on the Job screen, undone, redone, saved and downloaded" {
  set_time_limit(120s)
  facts = "Op 10, on the stock · top at A0° · T4 Ø6.2 drill · after Finish the pocket · runs last"
  tab = open_job(bracket)
  toggle(tab, "Drill the bolt holes")
  expect said_to_run_last(tab) == [facts] and saved_job(tab) == ticked(bracket, [7])
  tab.click("Undo")
  expect said_to_run_last(tab) == [] and run_time(tab) == "40:51"
  tab.click("Redo")
  tab.reload()
  expect said_to_run_last(tab) == [facts] and run_time(tab) == "41:00"
  tab.click("Download the job")

  other = open_tab("/", browser: "shop floor")
  open_file(other, tab.downloads()[0].body)
  expect said_to_run_last(other) == [facts] and run_time(other) == "41:00"
  toggle(other, "Drill the bolt holes")
  expect saved_job(other) == bracket
}

test "a job that the browser saved before there were ticks opens with none" {
  tab = open_job(Job { ..bracket, name: "Older" })
  saved = tab.stored(:local, "document") else panic("nothing is saved")
  older = saved.replace(`,"runs_last":false`, "")
  expect older != saved
  tab.store(:local, "document", older)
  tab.reload()
  expect tab.texts(css("h1")) == ["Older"]
  expect said_to_run_last(tab) == [] and run_time(tab) == "40:51"
}

test "savings are measured from a time that has the tick" {
  tab = open_job(ticked(bracket, [9]))
  expect run_time(tab) == "40:51" and tab.texts(css("#saving .figure")) == ["17:15"]
  expect tab.texts(css(".usual-ways strong")) == ["58:06", "40:51"]
}

test "Compare, the batch and the sheet all hold a ticked cut back" {
  set_time_limit(120s)
  tab = open_job(ticked(sample_jobs.brackets(10), [7]))
  expect run_time(tab) == "41:00" and tab.count(css(".all-clear")) == 1
  expect tab.is_visible("None of the 24 nestings is quicker than this one.")
  tab.click(role(:tab, "Compare"))
  expect tab.texts(css("tbody tr:first-child td"))[2] == "41:00"
  tab.click(role(:tab, "Batch"))
  expect tab.texts(css(".way .lead dd")) == ["1:45:36", "1:38:36"]
  for way in ["load_by_load", "clamping_by_clamping"] {
    expect tab.texts(css("#way-{way} dd"))[3] == "26"
  }

  tab.click(role(:tab, "Setup sheet"))
  expect tab.texts(css(".title-block dd"))[3..6] == ["41:00", "8", "5"]
  expect tab.texts(css(".tools tbody tr:nth-child(4) td")) == ["T4 Ø6.2 drill", "8", "2", "2:08"]
  expect sequences_on(tab)[0][24..36].map(step => step.cut)
    == ["Drill the hinge bore", "Ream the hinge bore", "Drill the bolt holes"].flat_map(
      cut => List.filled(4, Text(cut))
    )
}

test "with the switch off, a tick changes neither the outline nor the problem" {
  set_time_limit(120s)
  tab = open_job(bracket, grouping: Grouping { ..nesting.each_tool_on_all, keeps_order: false })
  (lines, problems) = (tab.texts(css(".line")), tab.texts(css(".problems li")))
  expect run_time(tab) == "41:21" and problems.size == 1
  toggle(tab, "Drill the bolt holes")
  expect run_time(tab) == "41:21"
  expect tab.texts(css(".line")) == lines and tab.texts(css(".problems li")) == problems
}

test "a tick that gives way to the tabs leaves the all-clear and all 24 nestings" {
  tab = open_job(ticked(bracket, [12]))
  expect tab.count(css(".all-clear")) == 1 and tab.count(css(".circle")) == 0
  tab.click(role(:tab, "Compare"))
  expect tab.count(css("tbody .shares")) == 24
}
