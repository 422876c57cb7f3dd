import test_tabs { css }
import ../rules/examples
import ../rules/sample_jobs
import ./pages { open_screen, saved_job }

with test_tabs

const bracket = examples.hinge_bracket()

test "a tool needs a number that no other has" {
  tab = open_screen("Job", bracket)
  tab.click("Add a tool")
  expect tab.value("Tool number") == "7"
  tab.type("Name", "Probe")
  for (typed, complaint) in [
    ("4", "T4 is already the Ø6.2 drill."),
    ("x", "Write a whole number, from 1 up."),
  ] {
    tab.type("Tool number", typed)
    tab.click("Save")
    expect tab.texts(css(".field-error")) == [complaint]
  }

  tab.type("Tool number", "31")
  tab.click("Save")
  expect saved_job(tab).tools.last() == Tool { id: 7, number: 31, name: "Probe" }
  tab.click("Edit T31 Probe")
  tab.click("Delete")
  expect saved_job(tab) == bracket
}

test "a tool's life is from 0:01 to 24 hours, or blank" {
  tab = open_screen("Job", bracket)
  tab.click("Edit T2 Ø12 rougher")
  expect tab.value("Life") == ""
  for typed in ["0:00", "24:00:01", "long"] {
    tab.type("Life", typed)
    tab.click("Save")
    expect tab.texts(css(".field-error")) == ["Write it as 90 or 1:30, from 0:01 to 24 hours."]
  }

  tab.type("Life", "10:00")
  tab.click("Save")
  expect saved_job(tab) == sample_jobs.with_life(bracket, 2, 600)
  expect tab.texts(css("[aria-label=Tools] small")) == ["Lasts 10:00 in cut"]
  tab.click("Edit T2 Ø12 rougher")
  expect tab.value("Life") == "10:00"
  tab.type("Life", " ")
  tab.click("Save")
  expect saved_job(tab) == bracket
}

test "a number that's taken is pointed out at once, and other mistakes only after a try to save" {
  tab = open_screen("Job", bracket)
  tab.click("Add a tool")
  tab.type("Life", "long")
  tab.type("Tool number", "x")
  expect tab.count(css(".field-error, [aria-invalid=true]")) == 0
  tab.type("Tool number", "4")
  expect tab.texts(css(".field-error")) == ["T4 is already the Ø6.2 drill."]
  expect tab.is_visible("Its time in cut, or blank if it never wears")

  tab.click("Save")
  expect tab.texts(css("dialog label small")) == [
    "Give it a name.",
    "T4 is already the Ø6.2 drill.",
    "Write it as 90 or 1:30, from 0:01 to 24 hours.",
  ]
  for label in ["Name", "Life"] { expect tab.attribute(label, "aria-invalid") == "true" }
}
