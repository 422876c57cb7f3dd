// Helpers for the page tests.
import json
import test_tabs { BrowserTab, css, open_tab, role }
import ../rules/job { Job }
import ../rules/nesting { Grouping, each_tool_on_all }

// Opens the page as if this job had been saved on an earlier visit.
pub fn open_job(job: Job, grouping: Grouping = each_tool_on_all) -> BrowserTab {
  tab = open_tab("/")
  store_job(tab, job, grouping: grouping)
  tab
}

// The same, and then goes to the screen that has this label.
pub fn open_screen(label: Str, job: Job, grouping: Grouping = each_tool_on_all) -> BrowserTab {
  tab = open_job(job, grouping: grouping)
  tab.click(role(:tab, label))
  tab
}

// The page hears of it as another tab's change.
pub fn store_job(tab: BrowserTab, job: Job, grouping: Grouping = each_tool_on_all) {
  tab.store(
    :local,
    "document",
    "\{\"job\":{json.encode(job)},\"grouping\":{json.encode(grouping)}}",
  )
}

pub fn saved_job(tab: BrowserTab) -> Job {
  json.parse(tab.stored(:local, "document") else panic("nothing is saved")).at("job").decode<Job>()
}

pub fn enter(tab: BrowserTab, field: Str, text: Str) {
  tab.type(field, text)
  tab.press("enter")
}

pub fn open_file(tab: BrowserTab, text: [u8]) {
  tab.add_file("job.json", "application/json", text)
  tab.type(css("input[type=file]"), "job.json")
}
