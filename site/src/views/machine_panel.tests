import test_tabs { BrowserTab, css, wait }
import ../rules/examples
import ../rules/job { Job }
import ./pages { open_job }

with test_tabs

const bracket = examples.hinge_bracket()

fn readout(tab: BrowserTab) -> List<Text> { tab.texts(css(".readout > *, .machine time")) }

test "the buttons step from cut to cut, and stop at the first" {
  tab = open_job(bracket)
  expect readout(tab) == ["Clamp parts 1, 2, 3, 4 for Op 10, on the stock", "takes 3:10", "0:00"]
  tab.click("Next cut")
  expect readout(tab) == ["Face the top on part 1", "T1 Ø50 face mill · A0° · takes 0:25", "3:22"]
  tab.click("Next cut")
  expect readout(tab)[0] == "Face the top on part 2"
  for _ in 0..3 { tab.click("Previous cut") }
  expect readout(tab)[0] == "Face the top on part 1"
}

test "the picture has the tool that's in use, and colors the faces that it has cut" {
  tab = open_job(bracket)
  expect tab.count(css("polygon[data-tint='1']")) == 0
  for _ in 0..5 { tab.click("Next cut") }

  // All four have been faced, and the last has had its pocket roughed. Each shows two top facets.
  expect tab.count(css(".spindle[data-tint='2']")) == 1
  expect (tab.count(css("polygon[data-tint='1']")), tab.count(css("polygon[data-tint='2']")))
    == (6, 2)
}

test "a run plays to its end, stops there, and can be played again" {
  tab = open_job(Job { ..bracket, parts: 1, cuts: bracket.cuts[..2] })
  tab.click("Play")
  wait(1700ms)
  expect readout(tab)[0] == "Change to T2 Ø12 rougher"
  wait(2s)
  expect readout(tab)[2] == "4:09" and tab.is_visible("Play")
  tab.click("Play")
  tab.click("Pause")
  wait(2s)
  expect readout(tab)[0] == "Clamp part 1 for Op 10, on the stock"
}

test "a press on the timeline goes to that moment, and the pointer alone doesn't" {
  tab = open_job(bracket)
  tab.resize(1280, 800)
  width = tab.bounding_box(css(".lanes")).width
  tab.point_at(css(".lanes"), width * 360.0 / 3522.0, 5.0)
  tab.pointer_down()
  tab.pointer_up()
  tab.point_at(css(".lanes"), width / 2.0, 5.0)
  expect readout(tab)[0] == "Rough the pocket on part 4"
}

test "taking away the part that's being shown goes back to the start" {
  tab = open_job(bracket)
  for _ in 0..4 { tab.click("Next cut") }
  tab.click("One part fewer")
  expect readout(tab)[0] == "Clamp parts 1, 2, 3 for Op 10, on the stock"
}

test "the machine warns of a part that has come loose" {
  tab = open_job(Job { ..examples.faulty_clip(), parts: 1 })
  expect tab.count(css(".material-grip")) > 0 and tab.count(css(".alarm")) == 0
  for _ in 0..5 { tab.click("Next cut") }
  expect tab.count(css(".material-grip")) == 0
  expect tab.texts(css(".alarm")) == ["Clamping surface gone"]
}

test "only the parts that are loaded are drawn" {
  tab = open_job(bracket)
  all_four = tab.count(css(".material-part"))
  tab.click("Each part in turn")
  expect all_four > 0 and tab.count(css(".material-part")) * 4 == all_four
}

test "the table is drawn turned, and the spindle is over the part that's being cut" {
  tab = open_job(bracket)
  expect tab.count(css(".material-glass")) == 0
  for _ in 0..11 { tab.click("Next cut") }
  expect readout(tab)[0] == "Rough the lug on part 3"
  expect tab.count(css(".material-glass")) > 0

  cutter = tab.bounding_box(css(".cutter")).x
  nearest = ["1", "2", "3", "4"].min_by(
    number => (tab.bounding_box(css(".scene text", text: number)).x - cutter).abs()
  )
  expect nearest == "3" and tab.texts(css(".scene .current")) == ["3"]
}
