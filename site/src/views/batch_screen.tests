import test_tabs { BrowserTab, css, role }
import ../rules/examples
import ../rules/job { Cut, Job }
import ../rules/nesting { Grouping }
import ../rules/sample_jobs { brackets, with_life }
import ./pages { enter, open_screen, saved_job, store_job }

with test_tabs

fn totals(tab: BrowserTab) -> List<Text> { tab.texts(css(".way .lead dd")) }

test "a quantity changes the batch, and not the Plan" {
  tab = open_screen("Batch", examples.hinge_bracket())
  expect tab.value("Quantity") == "" and totals(tab) == ["40:51", "40:51"]
  enter(tab, "Quantity", "3")
  expect totals(tab) == ["31:55", "31:55"] and tab.is_visible("3 parts in 1 load")
  tab.click(role(:tab, "Plan"))
  expect tab.texts(css("#run-time .figure")) == ["40:51"]
  tab.click(role(:tab, "Batch"))
  enter(tab, "Quantity", " ")
  expect saved_job(tab) == examples.hinge_bracket()
}

test "a quantity that's out of range is refused" {
  tab = open_screen("Batch", brackets(10))
  for typed in ["0", "501", "2.5"] {
    enter(tab, "Quantity", typed)
    expect tab.value("Quantity") == "10" and tab.is_disabled("Undo")
    expect tab.has_text(css(".toasts"), "“{typed}” isn't a quantity.")
  }
}

test "both ways are shown, and the chosen one's cycles are listed" {
  tab = open_screen("Batch", brackets(10))
  expect tab.texts(css("#way-load_by_load dd")) == ["1:45:09", "37:57", "6", "23", "0"]
  expect tab.texts(css("#way-clamping_by_clamping dd")) == ["1:38:09", "1:19:45", "2", "23", "0"]
  expect tab.is_checked("Load by load")
    and tab.texts(css(".cycles td:nth-child(3)")).join(" ") == "1 1 2 2 3 3"
  tab.click("Clamping by clamping")
  expect tab.texts(css(".cycles td")) == [
    "1", "0:00", "1", "1 to 4", "Op 10, on the stock",
    "2", "28:42", "2", "5 to 8", "Op 10, on the stock",
    "3", "56:08", "3", "9 and 10", "Op 10, on the stock",
    "4", "1:10:30", "1", "1 to 4", "Op 20, on tabs",
    "5", "1:22:39", "2", "5 to 8", "Op 20, on tabs",
    "6", "1:32:48", "3", "9 and 10", "Op 20, on tabs",
  ]
  expect tab.is_visible("No tool has to be replaced.") and tab.count(css(".warnings")) == 0
}

test "worn tools are listed, with how many of each to draw" {
  tab = open_screen("Batch", with_life(brackets(10), 2, 600))
  expect tab.texts(css("#way-load_by_load dd")) == ["1:49:09", "39:57", "6", "23", "2"]
  expect tab.texts(css(".replacements td")) == [
    "1", "T2 Ø12 rougher", "Rough the back", "3", "14",
    "3", "T2 Ø12 rougher", "Rough the lug", "7", "11",
  ]
  expect tab.texts(css(".draws td"))[..4] == ["T1 Ø50 face mill", "1", "T2 Ø12 rougher", "3"]
  expect tab.texts(css(".draws td:last-child")).join(" ") == "1 3 1 1 1 1"
}

test "a cut that's longer than its tool's life is given in place of the times" {
  tab = open_screen("Batch", with_life(brackets(10), 5, 17))
  expect tab.is_visible("Do not run this batch") and tab.count(css(".way dd, table")) == 0
  expect tab.count(css(".suggestion")) == 0
  expect tab.texts(css(".warnings li"))
    == ["“Ream the hinge bore” takes 0:18, but T5 Ø6.35 reamer has a life of only 0:17."]
}

test "the quantity and the way are undone, and are still there after a reload" {
  set_time_limit(120s)
  tab = open_screen("Batch", examples.hinge_bracket())
  enter(tab, "Quantity", "10")
  tab.click("Clamping by clamping")
  tab.click("Undo")
  expect tab.is_checked("Load by load") and tab.value("Quantity") == "10"
  tab.click("Undo")
  expect tab.value("Quantity") == ""
  tab.click("Redo")
  tab.click("Redo")
  tab.reload()
  tab.click(role(:tab, "Batch"))
  expect tab.is_checked("Clamping by clamping") and tab.value("Quantity") == "10"
}

test "a long list is in pages, and is back in view when the batch shrinks" {
  tab = open_screen("Batch", brackets(500))
  expect totals(tab) == ["85:35:11", "78:21:11"]
  tab.click("Next page")
  expect tab.texts(css(".cycles td:first-child"))[0] == "26"
  enter(tab, "Quantity", "5")
  expect tab.texts(css(".cycles td:first-child")) == ["1", "2", "3", "4"]
}

const next_page = "[aria-label='Next page']"

// A selector for something in the panel that has this list.
fn beside(list: Str, selector: Str) -> Text { "section:has(> .{list}) {selector}" }

test "lists of ten rows a page still have their pages when the batch shrinks" {
  set_time_limit(120s)
  tab = open_screen("Batch", with_life(brackets(100), 2, 600))
  for list in ["cycles", "replacements"] { tab.type(css(beside(list, "select")), "10") }
  enter(tab, "Quantity", "48")
  expect tab.count(css(".lists nav")) == 2
  for list in ["cycles", "cycles", "replacements"] { tab.click(css(beside(list, next_page))) }
  expect tab.texts(css(".cycles tr:last-child td"))
    == ["24", "8:30:37", "12", "45 to 48", "Op 20, on tabs"]
  expect tab.count(css(".replacements tbody tr")) == 5
  expect tab.texts(css(".replacements tr:last-child td"))
    == ["23", "T2 Ø12 rougher", "Rough the back", "45", "16"]

  enter(tab, "Quantity", "8")
  expect tab.texts(css(".cycles td:first-child")) == ["1", "2", "3", "4"]
  expect tab.texts(css(".replacements td:nth-child(4)")) == ["3", "7"]
}

// Reads one column of a list, from whichever pages its buttons lead to.
fn on_all_pages(tab: BrowserTab, list: Str, column: Int) -> List<Text> {
  (back, next) = (css(beside(list, "[aria-label='Previous page']")), css(beside(list, next_page)))
  cells = css(".{list} td:nth-child({column})")
  while tab.count(back) == 1 and not tab.is_disabled(back) { tab.click(back) }
  var found = tab.texts(cells)
  while tab.count(next) == 1 and not tab.is_disabled(next) {
    tab.click(next)
    found += tab.texts(cells)
  }

  found
}

test "every cycle and worn tool can be reached, at any rows per page and after any quantity" {
  set_time_limit(120s)
  page_size = each(10, 25, 50, 100)

  // Each part is a cycle, and each but the first needs a fresh tool.
  tab = open_screen(
    "Batch",
    with_life(Job { ..sample_jobs.five_facings(), parts: 1, quantity: 110 }, 1, 25),
  )
  for list in ["cycles", "replacements"] { tab.type(css(beside(list, "select")), "{page_size}") }
  for quantity in [page_size + 2, page_size + 1, page_size, 27, 25, 12, 2] {
    enter(tab, "Quantity", "{quantity}")
    numbers = List.filled_by(quantity, at => "{at + 1}")
    expect on_all_pages(tab, "cycles", 1) == numbers
    expect on_all_pages(tab, "replacements", 4) == numbers[1..]
  }
}

test "a job with no cuts has an empty batch" {
  tab = open_screen("Batch", examples.blank())
  expect tab.texts(css("#way-load_by_load dd")) == ["0:00", "–", "0", "0", "0"]
  expect tab.is_visible("There are no cuts yet.") and tab.is_visible("No tool is used yet.")
}

test "the offer is taken in one click, and one Undo brings back what was there" {
  tab = open_screen("Batch", with_life(brackets(10), 2, 360))
  tab.click("Clamping by clamping")
  expect tab.texts(css(".chosen dd")) == ["1:48:09", "1:29:45", "2", "23", "5"]
  name = "Clamping › Tool › Part › Position, clamping by clamping"
  expect tab.texts(css(".suggestion strong")) == [name, "1:46:35", "−1:34"]
  tab.click("Use {name}")
  figures = tab.texts(css(".chosen dd"))
  expect figures[0] == "1:46:35" and figures[4] == "4"
  expect tab.texts(css(".suggestion"))
    == ["None of the 24 nestings is quicker than this, in either way."]
  tab.click("Undo")
  expect tab.texts(css(".chosen .lead dd")) == ["1:48:09"]

  // From load by load, it changes the way and the nesting as one step.
  tab.click("Load by load")
  tab.click("Use {name}")
  expect tab.texts(css(".chosen .lead dd")) == ["1:46:35"]
  tab.press("control+z")
  expect tab.texts(css(".chosen .lead dd")) == ["1:55:09"]
}

test "a batch that's out of order is offered one that keeps it, even if that's slower" {
  bracket = brackets(2)
  cuts = [bracket.cut(1), bracket.cut(2), Cut { ..bracket.cut(1), id: 3, after: [2] }]
  tab = open_screen("Batch", Job { ..bracket, parts: 2, cuts }, grouping: Grouping {
    ..nesting.each_tool_on_all,
    keeps_order: false,
  })

  expect tab.is_visible("Do not run this batch")
    and tab.has_text(css(".suggestion .time:last-of-type"), "+")
  tab.click(css(".suggestion button"))
  expect tab.count(css(".warnings, .suggestion button")) == 0
}

test "a face that's out of reach stops the batch, but doesn't take away its times or its offer" {
  job = brackets(10)
  tab = open_screen("Batch", Job {
    ..job,
    cuts: [Cut { ..job.cut(1), face: :left }] + job.cuts[1..],
  })

  expect tab.is_visible("Do not run this batch") and totals(tab) == ["1:45:09", "1:38:09"]
  expect tab.texts(css(".suggestion .time")) == ["1:38:09", "−7:00"]
}

test "with a circle the screen says not to run the batch, and offers nothing" {
  tab = open_screen("Batch", Job { ..sample_jobs.circular_bracket(), quantity: 10 })
  expect tab.is_visible("Do not run this batch") and tab.count(css(".suggestion")) == 0
}

test "when nestings tie, the one that's offered is the first on Compare" {
  tab = open_screen("Batch", Job { ..brackets(10), parts: 1 }, grouping: Grouping {
    nesting: [:position, :tool, :part, :clamping],
  })

  offered = tab.texts(css(".suggestion strong"))[0]
  tab.click(role(:tab, "Compare"))
  times = tab.texts(css("tbody td:nth-child(3)"))
  expect times[0] == times[1]
  expect offered == "{tab.texts(css("tbody td:first-child"))[0]}, clamping by clamping"
}

test "a quantity that has just been typed is on the sheet that the keyboard prints" {
  tab = open_screen("Batch", examples.hinge_bracket())
  tab.type("Quantity", "10")
  tab.press("control+p")
  expect tab.texts(css(".batch-block dd")) == ["10", "Load by load", "1:45:09"]
}

test "the batch follows another tab that takes away a life, or replaces the job" {
  set_time_limit(120s)
  tab = open_screen("Batch", with_life(brackets(10), 5, 17))
  store_job(tab, brackets(10))
  expect tab.count(css(".warnings")) == 0 and totals(tab) == ["1:45:09", "1:38:09"]
  store_job(tab, examples.blank())
  expect tab.value("Quantity") == "" and totals(tab) == ["0:00", "0:00"]
}
