import test_tabs { css }
import ../rules/examples
import ../rules/job { Job }
import ./pages { open_screen }

with test_tabs

const bracket = examples.hinge_bracket()

test "the lists say how each thing is used" {
  tab = open_screen("Job", bracket)
  expect tab.texts(css("[aria-label=Clampings] small"))[1]
    == "Held by Tabs · 2:00, and 0:30 a part · reaches bottom at A0°, back at A90°, front at A270° · after “Op 10, on the stock”"
  expect tab.texts(css("[aria-label='Clamping surfaces'] small"))
    == ["Removed by “Face off the stock”", "Removed by “Cut the tabs”"]
  expect tab.texts(css("[aria-label=Tools] .aside"))
    == ["2 cuts", "3 cuts", "4 cuts", "2 cuts", "1 cut", "1 cut"]
}

test "a tool keeps its color when another is deleted" {
  tab = open_screen("Job", Job { ..bracket, cuts: [] })
  last_swatch = css("[aria-label=Tools] .entry:last-child .swatch")
  expect tab.attribute(last_swatch, "data-tint") == "6"
  tab.click("Edit T1 Ø50 face mill")
  tab.click("Delete")
  expect tab.attribute(last_swatch, "data-tint") == "6"
}
