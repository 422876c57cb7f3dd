import test_tabs { css, open_tab }

with test_tabs

test "the work is still there after a reload, and in another tab" {
  tab = open_tab("/")
  tab.click("One part more")
  tab.click("Swap Clamping and Part")
  tab.reload()
  for each_tab in [tab, open_tab("/")] {
    expect each_tab.texts(css(".stepper output")) == ["5 parts"]
    expect each_tab.texts(css(".level")) == ["Part", "Clamping", "Position", "Tool"]
  }
}

test "changes are undone and redone one at a time" {
  tab = open_tab("/")
  expect tab.is_disabled("Undo") and tab.is_disabled("Redo")
  tab.click("One part more")
  tab.click("Swap Clamping and Part")
  tab.click("Undo")
  expect tab.texts(css(".level"))[0] == "Clamping" and tab.is_visible("5 parts")
  tab.click("Undo")
  expect tab.is_visible("4 parts") and tab.is_disabled("Undo")
  tab.click("Redo")
  expect tab.is_visible("5 parts")
}

test "Undo never erases what was done in another tab" {
  set_time_limit(120s)
  (first, second) = (open_tab("/"), open_tab("/"))
  first.click("One part more")
  second.click("Swap Clamping and Part")
  expect first.is_disabled("Undo") and first.texts(css(".level"))[0] == "Part"
  expect second.is_visible("5 parts")
}
