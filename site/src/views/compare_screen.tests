import test_tabs { css, open_tab, role }
import ../rules/examples
import ./pages { open_screen }

with test_tabs

test "all 24 nestings are listed, with the quickest first" {
  tab = open_tab("/")
  tab.click(role(:tab, "Compare"))
  expect tab.count(css("tbody .shares")) == 24
  expect tab.texts(css("tbody tr:first-child td"))
    == ["Clamping › Tool › Position › Part", "", "40:51", "17:51", "7", "6", "2", "Use"]
  expect tab.texts(css("tr:has([aria-pressed=true]) td"))
    == ["Clamping › Part › Position › Tool", "", "48:30", "10:12", "43", "12", "2", "In use"]
  expect tab.attribute(css("tbody tr:first-child .share-tool_change"), "data-tip")
    == "Tool changes: 1:38"
}

test "a nesting can be chosen from the table" {
  tab = open_tab("/")
  tab.click(role(:tab, "Compare"))
  tab.click("Use Position › Part › Tool › Clamping")
  tab.click(role(:tab, "Plan"))
  expect tab.texts(css(".level")) == ["Position", "Part", "Tool", "Clamping"]
}

test "a job that no order can finish has nothing to compare" {
  tab = open_screen("Compare", examples.faulty_clip())
  expect tab.count(css("tbody .shares")) == 0 and tab.is_visible(wording.no_safe_order)
}

test "the bars are all to one scale, on which the slowest fills the width" {
  tab = open_tab("/")
  tab.resize(1280, 800)
  tab.click(role(:tab, "Compare"))
  whole = tab.bounding_box(css("tbody tr:first-child .shares")).width
  seconds = activities.map(activity => {
    (
      3522.0 * tab.bounding_box(css("tbody tr:first-child .share-{activity.name}")).width / whole
    ).round()
  })

  expect seconds == [1780.0, 430.0, 98.0, 35.0, 108.0]
}
