import test_tabs { css, open_tab }

with test_tabs

test "the first screen compares the example with finishing each part in turn" {
  tab = open_tab("/")
  expect tab.texts(css("#run-time dd")) == ["48:30", "29:40 of it cutting"]
  expect tab.texts(css("#saving > *")) == ["Time saved", "10:12", "17% less than each part in turn"]
  expect tab.texts(css("#total-tool_change dd")) == ["43", "10:02"]
  expect tab.texts(css("#total-rotation dd")) == ["12", "1:20"]
  expect tab.texts(css("#total-clamping dd")) == ["2 from 8", "7:10"]
  expect tab.texts(css("#total-travel dd")) == ["6 from 0", "0:18"]
}

test "the baseline saves nothing" {
  tab = open_tab("/")
  tab.click("Swap Clamping and Part")
  expect tab.texts(css("#saving dd")) == ["0:00", "the same as each part in turn"]
}

test "a slower nesting is said to lose time" {
  tab = open_tab("/")
  tab.click("Swap Clamping and Part")
  tab.click("Swap Position and Tool")
  tab.click("Swap Clamping and Tool")
  tab.click("Keep the required order")

  // A part is clamped 6 times, for 795 s, with 5 tool changes and 30 s of rotations. The baseline
  // takes 3522 s, and this takes 4 × (445 + 795 + 70 + 30) + 3 × 14 = 5402.
  expect tab.texts(css("#saving > *")) == ["Time lost", "31:20", "53% more than each part in turn"]
}

test "time that's gained by breaking the order isn't shown as a saving" {
  tab = open_tab("/")
  tab.click("Each tool on all")
  expect tab.count(css(".timeline .saving")) == 1
  tab.click("Keep the required order")
  expect tab.texts(css("#saving dd"))[1] == "but the required order is broken"
  expect tab.count(css(".timeline .saving")) == 0
}
