import test_tabs { css, open_tab, role, wait }
import ./views/printed_steps { numbered, steps_on }

with test_tabs

test "README.md's example runs as it's shown, on the first visit or from New" {
  set_time_limit(120s)
  tab = open_tab("/")
  if each(false, true) {
    for name in ["A blank job", "Example: a hinge bracket"] {
      tab.click("New job")
      tab.click(name)
    }
  }

  figures = css("#run-time .figure, #saving .figure, #total-tool_change .figure")
  expect tab.texts(css("h1")) == ["Flap hinge bracket"] and tab.is_visible("13 cuts × 4 parts")
  expect tab.texts(css(".level")) == ["Clamping", "Part", "Position", "Tool"]
  expect tab.texts(figures) == ["48:30", "10:12", "43"]
  expect tab.texts(css(".usual-ways strong"))[0] == "58:42" and tab.is_visible("Quicker groupings")
  expect tab.texts(css(".suggestions .difference"))[0] == "−7:39"

  tab.click(css(".suggestions li:first-child button"))
  expect tab.texts(css(".level")) == ["Clamping", "Tool", "Position", "Part"]
  expect tab.texts(figures) == ["40:51", "17:51", "7 from 43"]

  tab.click(css("button", text: "Print sheet"))
  expect tab.texts(css(".title-block dd"))[3..6] == ["40:51", "7", "6"]
  steps = steps_on(tab)
  fifth = numbered(steps, 5)
  expect steps.size == 52 and fifth.from == "4:59"
  expect fifth.instructions == ["Change to T2 Ø12 rougher"]
  expect fifth.cut == "Rough the pocket" and fifth.part == "4"
}

test "the work is still there after a reload, and in another tab" {
  set_time_limit(120s)
  tab = open_tab("/")
  tab.click("One part more")
  tab.click("Swap Clamping and Part")
  tab.reload()
  for each_tab in [tab, open_tab("/")] {
    expect each_tab.texts(css(".stepper output")) == ["5 parts"]
    expect each_tab.texts(css(".level")) == ["Part", "Clamping", "Position", "Tool"]
  }
}

test "changes are undone and redone one at a time" {
  tab = open_tab("/")
  expect tab.is_disabled("Undo") and tab.is_disabled("Redo")
  tab.click("One part more")
  tab.click("Swap Clamping and Part")
  tab.click("Undo")
  expect tab.texts(css(".level"))[0] == "Clamping" and tab.is_visible("5 parts")
  tab.click("Undo")
  expect tab.is_visible("4 parts") and tab.is_disabled("Undo")
  tab.click("Redo")
  expect tab.is_visible("5 parts")
}

test "Undo goes back through just the last 200 changes" {
  set_time_limit(300s)
  tab = open_tab("/")
  tab.click("One part more")
  for _ in 0..100 {
    tab.click("Swap Clamping and Part")
    tab.click("Swap Part and Clamping")
  }

  // This screen doesn't show the nesting, so each Undo is quicker there.
  tab.click(role(:tab, "Job"))
  for _ in 0..200 {
    expect not tab.is_disabled("Undo")
    tab.click("Undo")
  }

  tab.click(role(:tab, "Plan"))
  expect tab.is_disabled("Undo") and tab.is_visible("5 parts")
}

test "Undo never erases what was done in another tab" {
  set_time_limit(120s)
  (first, second) = (open_tab("/"), open_tab("/"))
  first.click("One part more")
  second.click("Swap Clamping and Part")
  expect first.is_disabled("Undo") and first.texts(css(".level"))[0] == "Part"
  expect second.is_visible("5 parts")
}

test "the keys step, undo and add a cut, but leave a field's typing alone" {
  tab = open_tab("/")
  tab.press(".")
  expect tab.is_visible("Face the top on part 1")
  tab.click("One part more")
  tab.press("control+z")
  expect tab.is_visible("4 parts")
  tab.press("n")
  expect tab.is_visible("New cut") and tab.value("Name") == ""
  tab.press("p")
  tab.press("escape")
  expect tab.is_visible("Play") and not tab.is_visible("New cut")
}

test "the keys also step back, redo and open Help" {
  tab = open_tab("/")
  for _ in 0..3 { tab.press(".") }
  expect tab.is_visible("Rough the lug on part 1")
  tab.press(",")
  expect tab.is_visible("Rough the pocket on part 1")
  tab.click("One part more")
  tab.press("control+z")
  expect tab.is_visible("4 parts")
  tab.press("control+shift+z")
  expect tab.is_visible("5 parts")
  tab.press("?")
  expect tab.count(css("dialog[aria-label=Help]")) == 1
}

test "Help says what's charged" {
  tab = open_tab("/")
  tab.click("Help")
  expect tab.count(css(".charges dd")) == 5
  tab.click("Close")
  expect tab.count(css("dialog")) == 0
}

test "every screen fits a phone" {
  tab = open_tab("/")
  tab.resize(360, 740)
  for screen in ["Plan", "Compare", "Batch", "Job", "Setup sheet"] {
    tab.click(role(:tab, screen))
    expect not tab.overflows_horizontally(css("html"))
  }
}

test "nothing breaks under random clicks and typing" {
  set_time_limit(180s)
  tab = open_tab("/")
  tab.click(role(:tab, each("Plan", "Batch", "Job")))
  tab.run_random_steps(60)
}

test "on a phone, playing doesn't scroll the page away to the outline" {
  tab = open_tab("/")
  tab.resize(360, 740)
  tab.click("Play")
  before = tab.bounding_box(css(".machine")).y
  wait(3s)
  expect tab.bounding_box(css(".machine")).y == before
}
