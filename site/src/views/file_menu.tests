import test_tabs { css, open_tab, role }
import ../rules/job { Job, Machine }
import ../rules/sample_jobs
import ./pages { open_file, open_screen, saved_job }

with test_tabs

test "an example replaces an untouched one without asking" {
  tab = open_tab("/")
  tab.click("New job")
  tab.click("Example: a clip with two mistakes")
  expect tab.texts(css("h1")) == ["Seat rail clip"] and tab.is_visible("2 problems")
}

test "the page asks before it replaces someone's work" {
  tab = open_tab("/")
  tab.click("One part more")
  for (answer, name) in [("Cancel", "Flap hinge bracket"), ("Replace", "Untitled job")] {
    tab.click("New job")
    tab.click("A blank job")
    tab.click(answer)
    expect tab.texts(css("h1")) == [name]
  }

  tab.click("Undo")
  expect tab.is_visible("5 parts")
}

test "a job that was downloaded is replaced without asking, unless more than its nesting has changed" {
  set_time_limit(120s)
  tab = open_tab("/")
  tab.click("One part more")
  tab.click("Download the job")
  tab.click("Swap Clamping and Part")
  tab.click("New job")
  tab.click("A blank job")
  expect tab.texts(css("h1")) == ["Untitled job"] and not tab.is_visible("Replace")
  tab.click("Undo")
  expect tab.is_visible("5 parts")
  expect tab.texts(css(".level")) == ["Part", "Clamping", "Position", "Tool"]
}

test "the page asks before it replaces a job that has changed since it was downloaded" {
  tab = open_tab("/")
  tab.click("One part more")
  tab.click("Download the job")
  tab.click("One part more")
  tab.click("New job")
  tab.click("A blank job")
  expect tab.is_visible("Replace") and tab.texts(css("h1")) == ["Flap hinge bracket"]
}

test "a downloaded job opens in another browser, with its grouping" {
  set_time_limit(120s)
  tab = open_tab("/")
  tab.click("One part fewer")
  tab.click("Each tool on all")
  tab.click("Download the job")
  file = tab.downloads()[0]
  expect file.name == "Flap hinge bracket.json"

  other = open_tab("/", browser: "shop floor")
  open_file(other, file.body)
  expect other.is_visible("3 parts")
  expect other.texts(css(".level")) == ["Clamping", "Tool", "Position", "Part"]
}

test "a file that isn't a job changes nothing" {
  tab = open_tab("/")
  open_file(tab, "G0 X0 Y0")
  expect tab.has_text(css(".toasts"), "That file isn't a job") and tab.is_disabled("Undo")
}

test "a file with a misspelled name is refused, and the message has the name" {
  tab = open_tab("/")
  tab.click("Download the job")
  text = tab.downloads()[0].body.utf8_lossy()
  (above, some(below)) = text.cut_text("Ream the hinge bore") else panic("there's no such cut")
  (fields, some(rest)) = below.cut_text("after") else panic("it has no waits")
  open_file(tab, "{above}Ream the hinge bore{fields}afetr{rest}")
  expect tab.is_disabled("Undo") and tab.has_text(css(".toasts"), "afetr")
}

test "a saved job that can't be read is reported" {
  tab = open_tab("/")
  tab.store(:local, "document", `{"job":7}`)
  tab.reload()
  expect tab.is_visible(
    "The job that was saved in this browser can't be read, so this is the example."
  )
}

test "the batch's settings are downloaded with the job" {
  set_time_limit(120s)
  worn = sample_jobs.with_life(sample_jobs.brackets(10), 2, 600)
  job = Job { ..worn, machine: Machine { ..worn.machine, replacement: 45 } }
  tab = open_screen("Batch", job)
  tab.click("Clamping by clamping")
  tab.click("Download the job")

  other = open_tab("/", browser: "shop floor")
  open_file(other, tab.downloads()[0].body)
  other.click(role(:tab, "Batch"))
  expect saved_job(other) == job and other.is_checked("Clamping by clamping")
  expect other.texts(css(".chosen .lead dd")) == ["1:39:39"]
}
