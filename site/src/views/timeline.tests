import test_tabs { BrowserTab, css, wait }
import ../rules/examples
import ../rules/job { Cut, Job }
import ./pages { open_job }

with test_tabs

// Reads a block's edges back as seconds, given that the baseline's 3522 fill the width.
fn drawn(tab: BrowserTab, selector: Str) -> (Int, Int) {
  (whole, block) = (tab.bounding_box(css(".lanes")), tab.bounding_box(css(selector)))
  scale = 3522.0 / whole.width
  (
    ((block.x - whole.x) * scale).round().to_int_clamped(0, 9999),
    (block.width * scale).round().to_int_clamped(0, 9999),
  )
}

test "each block is drawn at its time, in its own lane" {
  tab = open_job(examples.hinge_bracket())
  tab.resize(1280, 800)
  wait(1s)

  // Clamping takes 190 s. Each part is then faced for 25 s, with 3 s between them.
  expect drawn(tab, "#lane-clamping i:first-child") == (0, 190)
  expect drawn(tab, "#lane-3 i:first-child") == (246, 25)
  expect drawn(tab, "#lane-tool_change i:first-child") == (299, 14)
  expect drawn(tab, "#lane-4 i:nth-child(2)") == (313, 95)
  expect drawn(tab, "#lane-baseline i:last-child") == (3502, 20)
  expect drawn(tab, ".saving") == (2451, 1071)
}

test "the lanes have a block for each cut and each change" {
  tab = open_job(examples.hinge_bracket())
  names = ["1", "4", "clamping", "tool_change", "rotation"]
  expect names.map(name => tab.count(css("#lane-{name} i"))) == [13, 13, 2, 7, 6]
  expect tab.attribute(css("#lane-2 i:first-child"), "data-tip")
    == "Face the top · T1 Ø50 face mill · 3:38 to 4:03"
  expect tab.texts(css(".saving")) == ["17:51 saved"]
  expect tab.texts(css(".ruler span")) == ["0:00", "10:00", "20:00", "30:00", "40:00", "50:00"]
}

test "a cut with a problem is marked on every part" {
  tab = open_job(examples.hinge_bracket())
  expect tab.count(css(".lane .flagged")) == 0
  tab.click("Keep the required order")
  expect tab.count(css(".lane .flagged")) == 4
  expect tab.count(css(".lane .flagged:nth-child(12)")) == 4
}

test "the playhead is drawn at its time" {
  tab = open_job(examples.hinge_bracket())
  tab.resize(1280, 800)
  for _ in 0..8 { tab.click("Next cut") }

  // Part 1's pocket is roughed from 607 s to 702 s, and the playhead is two pixels wide.
  (left, width) = drawn(tab, ".playhead")
  expect (2 * left + width - (607 + 702)).abs() <= 2
}

test "the last time label is shown whole, or not at all" {
  set_time_limit(120s)
  bracket = examples.hinge_bracket()

  // The clamping adds 1:55, so these runs end 0:00, 0:20, 4:00 and 9:00 after the label "50:00".
  (seconds, on_desk, on_phone) =
    each((2885, false, false), (2905, false, false), (3125, true, false), (3425, true, true))
  tab = open_job(Job { ..bracket, parts: 1, cuts: [Cut { ..bracket.cut(1), seconds }] })
  for (width, is_shown) in [(1280, on_desk), (360, on_phone)] {
    tab.resize(width, 800)
    ruler = tab.bounding_box(css(".ruler"))
    label = tab.bounding_box(css(".ruler span", text: "50:00"))
    if is_shown {
      expect label.y == ruler.y and label.x + label.width <= ruler.x + ruler.width
    } else {
      expect label.y >= ruler.y + ruler.height
    }
  }
}

test "a run of two days is labeled every nine hours" {
  tab = open_job(examples.blank())
  tab.click("Add a cut")
  tab.type("Name", "Hog it out")
  tab.type("Time for one part", "24:00:00")
  tab.click("Save")
  expect tab.texts(css("#run-time dd")) == ["48:01:43", "48:00:00 of it cutting"]
  expect tab.texts(css(".ruler span"))
    == ["0:00", "9:00:00", "18:00:00", "27:00:00", "36:00:00", "45:00:00"]
}
