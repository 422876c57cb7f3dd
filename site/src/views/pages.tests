// Helpers for the page tests.
import json
import test_tabs { BrowserTab, open_tab }
import ../rules/job { Job }
import ../rules/nesting { Grouping }

pub const by_tool = Grouping { nesting: [:clamping, :tool, :position, :part] }

// Opens the page as if this job had been saved on an earlier visit.
pub fn open_job(job: Job, grouping: Grouping = by_tool) -> BrowserTab {
  tab = open_tab("/")
  store_job(tab, job, grouping: grouping)
  tab
}

// The page hears of it as another tab's change.
pub fn store_job(tab: BrowserTab, job: Job, grouping: Grouping = by_tool) {
  tab.store(
    :local,
    "document",
    "\{\"job\":{json.encode(job)},\"grouping\":{json.encode(grouping)}}",
  )
}

pub fn saved_job(tab: BrowserTab) -> Job {
  json.parse(tab.stored(:local, "document") else panic("nothing is saved")).at("job").decode<Job>()
}
