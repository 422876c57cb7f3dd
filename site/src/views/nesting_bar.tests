import test_tabs { css, open_tab }

with test_tabs

test "swapping levels unrolls a new sequence" {
  tab = open_tab("/")
  tab.click("Swap Part and Position")
  tab.click("Swap Part and Tool")
  tab.click("Swap Position and Tool")
  expect tab.texts(css(".level")) == ["Clamping", "Tool", "Position", "Part"]
  expect tab.texts(css("#run-time .figure")) == ["40:51"]
}

test "a level can be dragged to another place" {
  tab = open_tab("/")
  tab.resize(1280, 800)
  tab.drag(css(".level", text: "Part"), css(".level", text: "Clamping"))
  expect tab.texts(css(".level")) == ["Part", "Clamping", "Position", "Tool"]
}

test "there are from 1 to 12 parts" {
  tab = open_tab("/")
  for _ in 0..3 { tab.click("One part fewer") }
  expect tab.is_visible("1 part") and tab.is_disabled("One part fewer")
  for _ in 0..11 { tab.click("One part more") }
  expect tab.is_visible("12 parts") and tab.is_disabled("One part more")
  expect tab.is_visible("1:29:00 of it cutting")
}
