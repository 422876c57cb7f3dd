import test_tabs { css }
import ../rules/examples
import ../rules/job { Cut, Job }
import ../rules/nesting { Grouping }
import ./pages { open_job, saved_job }

with test_tabs

const pair = Job { ..examples.hinge_bracket(), parts: 2 }

test "the outline nests the cuts as the levels say, with each group's time" {
  tab = open_job(pair)
  expect tab.texts(css(".line .name"))[..8] == [
    "Op 10, on the stock", "T1 Ø50 face mill", "A0°", "Face the top", "Face the top",
    "T2 Ø12 rougher", "A0°", "Rough the pocket",
  ]
  expect tab.texts(css(".line .tag"))[..3] == ["Part 1", "Part 2", "Part 2"]

  // Op 10 is 140 s of clamping, 680 of cutting, 56 of tool changes, 35 of rotations and 27 of
  // moves.
  expect tab.texts(css(".line .time"))[..8]
    == ["15:38", "3:13", "3:13", "0:25", "0:25", "6:28", "3:27", "1:35"]
}

test "a group that's gone back to is tagged, and has just that visit's time" {
  tool_first = Grouping { nesting: [:tool, :clamping, :position, :part] }
  tab = open_job(Job { ..pair, parts: 1 }, grouping: tool_first)
  expect tab.texts(css("#run-time .figure")) == ["14:03"]
  expect tab.texts(css("#total-tool_change .figure"))[0].cut(' ').0 == "7"
  expect tab.texts(css(".line:has(.again)"))
    == ["T1 Ø50 face mill again 3:24", "T3 Ø8 finisher again 1:09"]
}

test "a cut shows the changes that come before it" {
  tab = open_job(pair)
  for words in [
    "Clamp parts 1, 2 for Op 10, on the stock, 2:20",
    "Change to T2 Ø12 rougher, 0:14",
    "Rotate to A270°, 0:10",
  ] {
    expect tab.count(css(".change[aria-label='{words}']")) == 1
  }
}

test "the chosen cut stays chosen through a regrouping" {
  tab = open_job(pair)
  tab.click(css(".line:not(.group)", text: "Rough the lug Part 2 0:45"))
  tab.click("Swap Position and Part")
  expect tab.texts(css(".playing .name")) == ["Rough the lug"]
  expect tab.texts(css(".playing .tag")) == ["A90°"]
}

test "a flag shows on its cut and on the groups around it" {
  tab = open_job(Job { ..examples.faulty_clip(), parts: 1 })
  expect tab.texts(css(".line:has([aria-label='Clamping surface gone']) .name"))
    == ["T3 Deburring ball", "A0°", "Deburr the edges"]
}

test "a cut that's dragged under another tool is made with it" {
  tab = open_job(Job { ..examples.faulty_clip(), parts: 1 })
  tab.resize(1280, 800)
  tab.drag(css(".line .name", text: "Mill the slot"), css(".line .name", text: "T2 Ø4.9 drill"))
  expect saved_job(tab).cut(2).tool == 2
}

test "a cut can't be moved above one that it waits for, and the page says so" {
  tab = open_job(Job { ..pair, parts: 1, cuts: [pair.cut(1), Cut { ..pair.cut(2), tool: 1 }] })
  tab.click(css(".line .name", text: "Rough the pocket"))
  tab.press("alt+shift+up")
  expect tab.is_visible(
    "That stays where it is, because the nesting or the required order puts it there."
  )
  expect tab.is_disabled("Undo")
}

test "on a wide screen the outline scrolls to follow the playhead" {
  tab = open_job(examples.hinge_bracket())
  tab.resize(1280, 800)
  tab.point_at(css(".lanes"), tab.bounding_box(css(".lanes")).width - 2.0, 5.0)
  tab.pointer_down()
  tab.pointer_up()
  expect tab.texts(css(".playing .name")) == ["Cut the tabs"]
  expect tab.bounding_box(css(".playing")).y < 800.0
}
