import test_tabs { css, role }
import ../rules/editing
import ../rules/examples
import ../rules/faces { Face }
import ../rules/job { Clamping, Cut, Job, Tool }
import ../rules/nesting { Grouping }
import ../rules/sample_jobs { brackets, with_life }
import ./pages { open_job, open_screen, store_job }
import ./printed_steps { PrintedStep, numbered, sequences_on, steps_on }

with test_tabs

// The numbers of the steps that have these words in an instruction, or beside their cut.
fn steps_saying(steps: [PrintedStep], words: Str) -> Text {
  steps
    .filter(step => step.cut.contains(words) or step.instructions.any(one => one.contains(words)))
    .map(step => step.number)
    .join(" ")
}

test "the sheet has the job's totals, clampings and tools" {
  tab = open_screen("Setup sheet", examples.hinge_bracket())
  expect tab.texts(css(".title-block dd"))
    == ["Flap hinge bracket", "Clamping › Tool › Position › Part", "4", "40:51", "7", "6", "", ""]
  expect tab.texts(css(".clamping p"))[2] == "Bottom up, back toward you. Held by Tabs."
  expect tab.texts(css(".tools th")) == ["Tool", "Cuts", "Times in spindle", "In cut"]
  expect tab.texts(css(".tools td")) == [
    "T1 Ø50 face mill", "8", "2", "4:20",
    "T2 Ø12 rougher", "12", "1", "11:40",
    "T3 Ø8 finisher", "16", "2", "9:40",
    "T4 Ø6.2 drill", "8", "1", "2:08",
    "T5 Ø6.35 reamer", "4", "1", "1:12",
    "T6 90° chamfer", "4", "1", "0:40",
  ]
  expect tab.count(css(".warnings, .batch-block, .cycles, .replacements, .draws")) == 0
}

test "the sheet says what a clamping comes after, even by way of one that isn't on it" {
  tab = open_screen("Setup sheet", sample_jobs.three_ops())
  expect tab.texts(css(".clamping strong")) == ["Op 10", "Op 30"]
  expect tab.texts(css(".clamping p")).filter(words => words.starts_with("Comes after"))
    == ["Comes after “Op 10”, “Op 20”."]
  expect tab.has_text(css(".clamping:last-child"), "Comes after")
}

test "every step is on the sheet, with what to do before it" {
  tab = open_screen("Setup sheet", examples.hinge_bracket())
  steps = steps_on(tab)
  expect tab.count(css(".steps .tick-box")) == 52
  expect steps.map(step => step.number) == List.filled_by(52, at => "{at + 1}")
  expect numbered(steps, 5) == PrintedStep {
    number: "5",
    from: "4:59",
    instructions: ["Change to T2 Ø12 rougher"],
    cut: "Rough the pocket",
    part: "4",
    tool: "T2",
    position: "A0°",
    in_cut: "1:35",
  }

  expect numbered(steps, 52) == PrintedStep {
    number: "52",
    from: "40:31",
    instructions: [],
    cut: "Cut the tabs (removes Tabs) Part 4 is now loose. Lift it off before the table turns.",
    part: "4",
    tool: "T3",
    position: "A0°",
    in_cut: "0:20",
  }

  expect numbered(steps, 37).cut == "Face off the stock (removes Stock edges)"
  expect numbered(steps, 37).instructions == [
    "Have the table at A0°",
    "Clamp parts 1, 2, 3, 4 for Op 20, on tabs",
    "Change to T1 Ø50 face mill",
  ]
}

test "the table is turned back to A0° before Op 20 is clamped, and that isn't a rotation" {
  tab = open_screen("Setup sheet", examples.hinge_bracket())
  steps = steps_on(tab)
  expect numbered(steps, 36).position == "A90°" and numbered(steps, 37).position == "A0°"
  for number in [1, 37] {
    expect numbered(steps, number).instructions[0] == "Have the table at A0°"
  }

  expect tab.texts(css(".title-block dd"))[3..6] == ["40:51", "7", "6"]
}

test "full loads have one sequence, in which each step that clamps names its tool" {
  tab = open_screen("Setup sheet", each(examples.hinge_bracket(), brackets(8)))
  steps = steps_on(tab)
  expect steps.size == 52
  expect numbered(steps, 1).instructions == [
    "Have the table at A0°",
    "Clamp parts 1, 2, 3, 4 for Op 10, on the stock",
    "Have T1 Ø50 face mill in the spindle",
  ]
  expect steps_saying(steps, "Have") == "1 37"
  expect tab.texts(css(".title-block dd"))[3..6] == ["40:51", "7", "6"]
}

test "a short last load has its own sequence after the full one, in either way" {
  set_time_limit(120s)
  (way, total) = each(("Load by load", "1:45:09"), ("Clamping by clamping", "1:38:09"))
  tab = open_screen("Batch", brackets(10))
  tab.click(way)
  tab.click(role(:tab, "Setup sheet"))
  expect tab.texts(css(".batch-block dd")) == ["10", way, total]
  [full, short] = sequences_on(tab) else panic("there should be two sequences")
  expect full.map(step => step.number) == List.filled_by(52, at => "{at + 1}")
  expect short.map(step => step.number).join(" ")
    == "1 2 7 8 9 10 15 16 17 18 23 24 25 26 31 32 33 34 37 38 43 44 45 46 47 48"
  instructed = short.filter(step => not step.instructions.is_empty())
  expect instructed.map(step => "{step.number}: {step.instructions.join(" ")}") == [
    "1: Have the table at A0° Clamp parts 9, 10 for Op 10, on the stock Have T1 Ø50 face mill in the spindle",
    "7: Change to T2 Ø12 rougher",
    "9: Rotate to A90°",
    "15: Rotate to A270°",
    "17: Change to T3 Ø8 finisher Rotate to A0°",
    "23: Rotate to A90°",
    "25: Change to T4 Ø6.2 drill",
    "31: Rotate to A0°",
    "33: Change to T5 Ø6.35 reamer Rotate to A90°",
    "37: Have the table at A0° Clamp parts 9, 10 for Op 20, on tabs Change to T1 Ø50 face mill",
    "43: Change to T6 90° chamfer",
    "45: Change to T3 Ø8 finisher",
  ]
  expect [1, 7, 37, 48].map(number => numbered(short, number)).map(step => (step.from, step.part))
    == [("0:00", "9"), ("3:13", "10"), ("15:38", "9"), ("22:39", "10")]
  expect steps_saying(short, "is now loose") == "46 48"
  expect steps_saying(short, "Part 9 is now loose") == "46"
  expect steps_saying(short, "Part 10 is now loose") == "48"
}

test "a short load of three clamps them by the batch's numbers, and so does its last cycle" {
  tab = open_screen("Setup sheet", brackets(7))
  expect tab.texts(css(".batch-block dd")) == ["7", "Load by load", "1:13:00"]
  expect tab.texts(css(".sequence"))[1] == "Sequence for short load 2: parts 5 to 7"
  short = sequences_on(tab)[1]
  expect short.size == 39 and numbered(short, 37).from == "22:10"
  expect numbered(short, 37).instructions[1] == "Clamp parts 5, 6, 7 for Op 20, on tabs"
  expect tab.texts(css(".cycles tr:last-child td"))
    == ["4", "1:03:15", "2", "5 to 7", "Op 20, on tabs"]
}

test "with each part in turn, a short load of one has just the first part's steps" {
  tab = open_screen("Setup sheet", brackets(5), grouping: nesting.each_part_in_turn)
  expect tab.texts(css(".batch-block dd")) == ["5", "Load by load", "1:13:26"]
  short = sequences_on(tab)[1]
  expect short.map(step => step.number) == List.filled_by(13, at => "{at + 1}")
  expect short.all(step => step.part == "5") and numbered(short, 10).from == "9:33"
  expect numbered(short, 10).instructions
    == ["Have the table at A0°", "Clamp part 5 for Op 20, on tabs", "Change to T1 Ø50 face mill"]
  expect steps_saying(short, "Part 5 is now loose") == "13" and numbered(short, 13).from == "14:10"
}

test "with no full load, the short one's is the only sequence" {
  steps = steps_on(open_screen("Setup sheet", brackets(3)))
  expect steps.size == 39 and [2, 3, 38].map(at => steps[at].number) == ["3", "6", "50"]

  (roughing, last) = (numbered(steps, 6), numbered(steps, 50))
  expect roughing.from == "4:06" and roughing.instructions == ["Change to T2 Ø12 rougher"]
  expect roughing.cut == "Rough the pocket" and roughing.part == "3"
  expect last.from == "31:35" and last.cut.contains("Part 3 is now loose")
}

test "each sequence says which loads and parts it's for, and so do the figures" {
  set_time_limit(120s)
  tab = open_screen("Setup sheet", examples.hinge_bracket())
  expect tab.texts(css(".sequence")) == ["Sequence for full load 1: parts 1 to 4"]
  cases: List<(Int, List<Text>)> = [
    (1, ["short load 1: part 1"]),
    (3, ["short load 1: parts 1 to 3"]),
    (5, ["full load 1: parts 1 to 4", "short load 2: part 5"]),
    (8, ["full loads 1 and 2: parts 1 to 8"]),
    (10, ["full loads 1 and 2: parts 1 to 8", "short load 3: parts 9 and 10"]),
    (15, ["full loads 1 to 3: parts 1 to 12", "short load 4: parts 13 to 15"]),
  ]
  for (quantity, headings) in cases {
    store_job(tab, brackets(quantity))
    expect tab.texts(css(".sequence")) == headings.map(words => "Sequence for {words}")
    notes = tab.texts(css(".scope")).join(" ")
    expect notes.contains("the Tools table are for one full load, without wear.")
    expect notes.contains("This batch has no full load.") == (quantity < 4)
    expect notes.contains("go up by 4 with each load") == (quantity >= 8)
    expect notes.contains("skips the steps of its empty places") == (quantity != 8)
  }
}

test "a short load's steps have their own flags" {
  tab = open_screen("Setup sheet", Job { ..examples.faulty_clip(), quantity: 4 })
  [full, short] = sequences_on(tab) else panic("there should be two sequences")
  expect full.size == 15 and short.map(step => step.part) == ["4", "4", "4", "4", "4"]
  expect short.map(step => step.cut).filter(cut => cut.contains("⚠"))
    == ["Drill the rivet holes ⚠ Unreachable face", "Deburr the edges ⚠ Clamping surface gone"]
}

test "the sheet says to lift off a part that has been cut free, before the table turns" {
  clip = examples.faulty_clip()
  cuts: List<Cut> = [clip.cut(1), clip.cut(2), clip.cut(4)]
  tab = open_screen(
    "Setup sheet",
    Job { ..clip, parts: 2, cuts },
    grouping: nesting.each_part_in_turn,
  )
  steps = steps_on(tab)
  turning = numbered(steps, 5)
  expect turning.instructions == ["Rotate to A90°"]
  expect turning.cut == "Mill the slot" and turning.part == "2"
  expect numbered(steps, 3).cut
    == "Cut the tabs (removes Tabs) Part 1 is now loose. Lift it off before the table turns."
}

test "a part is called loose at just the steps that finish taking away any of what holds it" {
  bracket = examples.hinge_bracket()
  choices: List<List<Int>> = [[], [1], [2], [1, 2]]
  clampings =
    List.filled_by(4, at => Clamping { ..bracket.clamping(1), id: at, grips: choices[at] })
  cuts = List.filled_by(16, at => Cut {
    ..bracket.cut(1),
    id: at,
    name: "Cut {at}",
    clamping: at / 4,
    removes: choices[at % 4],
  })

  tab = open_screen("Setup sheet", Job { ..bracket, parts: 2, clampings, cuts })
  steps = steps_on(tab)
  expect steps.size == 32
  ids = steps.map(
    step => step.cut.split(' ').list()[1].to_int() else panic("this isn't a cut's name")
  )
  for at, id in ids {
    var last_of = choices[id / 4].filter(grip => choices[id % 4].has(grip))
    for later in at + 1..32 {
      if steps[later].part == steps[at].part and ids[later] / 4 == id / 4 {
        last_of.retain(grip => not choices[ids[later] % 4].has(grip))
      }
    }

    expect steps[at].cut.contains("Part {steps[at].part} is now loose.") == not last_of.is_empty()
  }
}

test "a sheet with problems says not to run it, and marks the steps" {
  tab = open_screen("Setup sheet", examples.faulty_clip())
  expect tab.is_visible("Do not run this sequence") and tab.count(css(".warnings ul li")) == 2
  expect tab.count(css(".steps .flag")) == 6
}

test "the sheet names the cuts of a circle" {
  tab = open_screen("Setup sheet", sample_jobs.circular_bracket())
  expect tab.texts(css(".warnings li")) == [
    "“Face the top” is made before “Rough the pocket”, which has to come first.",
    "“Face the top” waits for “Rough the pocket”, because that's written on “Face the top”.",
    "“Rough the pocket” waits for “Face the top”, because that's written on “Rough the pocket”.",
  ]
}

test "any one problem takes away the all-clear, and puts the warning on the sheet" {
  (ordered, unordered) = (examples.hinge_bracket(), sample_jobs.unordered_bracket())
  (bracket, ids, face, headline, marked_steps) = each(
    (ordered, [1, 2], Face.front, "Unreachable face", "3 4"),
    (with_life(ordered, 2, 94), [1, 2], Face.top, "Longer than its tool's life", "3 4"),
    (ordered, [2, 1], Face.top, "Out of order", "1 2"),
    (unordered, [10, 1], Face.top, "Clamping surface gone", "3 4"),
    (
      Job { ..ordered, clampings: ordered.clampings.map(one => Clamping { ..one, grips: [] }) },
      [10, 1],
      Face.top,
      "Out of order",
      "1 2",
    ),
  )
  cuts = [bracket.cut(ids[0]), Cut { ..bracket.cut(ids[1]), face }]
  literal = Grouping { ..nesting.each_tool_on_all, keeps_order: false }
  tab = open_job(Job { ..bracket, parts: 2, cuts }, grouping: literal)
  expect tab.count(css(".all-clear")) == 0 and tab.texts(css(".problems strong")) == [headline]
  tab.click(role(:tab, "Setup sheet"))
  expect tab.is_visible("Do not run this sequence") and tab.count(css(".warnings li")) == 1
  expect steps_saying(steps_on(tab), "⚠ {headline}") == marked_steps
  expect tab.count(css(".steps .flag")) == 2
}

test "a job with no cuts has an empty sheet" {
  tab = open_screen("Setup sheet", examples.blank())
  expect tab.is_visible("There are no cuts yet.") and tab.is_visible("No tool is used yet.")
}

test "Print goes to the sheet from any screen" {
  tab = open_job(examples.hinge_bracket())
  tab.click("Print the setup sheet")
  expect tab.count(css(".steps .tick-box")) == 52
}

test "on paper there's only the sheet, and no column is cut off" {
  tab = open_screen("Setup sheet", examples.hinge_bracket())
  tab.resize(680, 1000)
  expect tab.is_visible("Undo")
  tab.set_printing(true)
  expect not tab.is_visible("Undo")
  box = tab.bounding_box(css(".steps tbody tr:first-child .tick-box"))
  expect box.x + box.width <= 680.0
}

test "on paper the tool table's headings leave room for a long name" {
  bracket = examples.hinge_bracket()
  rougher = Tool { ..bracket.tool(2), name: "Ø12 long-reach carbide mill" }
  tab = open_screen("Setup sheet", editing.with_tool(bracket, rougher))
  tab.resize(680, 1000)
  tab.set_printing(true)
  box = tab.bounding_box(css(".tools th:last-child"))
  expect box.x + box.width <= 680.0
}

test "Load is set apart from Parts, and Cycle from Tool, on the screen and on paper" {
  tab = open_screen("Setup sheet", with_life(brackets(10), 2, 600))
  for (width, is_printing) in [(1280, false), (360, false), (680, true)] {
    tab.resize(width, 1000)
    tab.set_printing(is_printing)
    cycles = tab.bounding_boxes(css(".cycles th > *"))
    replacements = tab.bounding_boxes(css(".replacements th > *"))
    for (left, right) in [(cycles[2], cycles[3]), (replacements[0], replacements[1])] {
      expect right.x - (left.x + left.width) >= 40.0
    }
  }
}

test "with a quantity the sheet adds the batch, and its sequence is still one load without wear" {
  tab = open_screen("Batch", with_life(brackets(10), 2, 600))
  tab.click("Clamping by clamping")
  tab.click(role(:tab, "Setup sheet"))
  expect tab.texts(css(".batch-block dd")) == ["10", "Clamping by clamping", "1:42:09"]
  expect tab.texts(css(".draws td:last-child")).join(" ") == "1 3 1 1 1 1"
  expect tab.texts(css(".cycles td"))[5..10] == ["2", "30:42", "2", "5 to 8", "Op 10, on the stock"]
  expect tab.texts(css(".replacements td")) == [
    "1", "T2 Ø12 rougher", "Rough the back", "3", "14",
    "2", "T2 Ø12 rougher", "Rough the lug", "7", "11",
  ]
  steps = sequences_on(tab)[0]
  expect numbered(steps, 14).cut == "Rough the back" and numbered(steps, 14).part == "3"
  expect numbered(steps, 11).cut == "Rough the lug" and numbered(steps, 11).part == "3"
  expect tab.texts(css(".title-block dd"))[3] == "40:51" and numbered(steps, 52).from == "40:31"
}

test "with no quantity the sheet has the batch only if a tool is replaced" {
  // One load takes 11:40 of the rougher.
  (life, block) = each((700, List<Text>()), (699, ["4", "Load by load", "42:51"]))
  tab = open_screen("Setup sheet", with_life(examples.hinge_bracket(), 2, life))
  expect tab.texts(css(".batch-block dd")) == block
  expect tab.count(css(".replacements tbody tr")) == Int(life == 699)
}

test "a batch that can't be made has no total or lists on the sheet, which says not to run it" {
  tab = open_screen("Setup sheet", with_life(brackets(10), 5, 17))
  expect tab.is_visible("Do not run this sequence")
    and tab.texts(css(".warnings li"))
      == ["“Ream the hinge bore” takes 0:18, but T5 Ø6.35 reamer has a life of only 0:17."]
  expect tab.texts(css(".batch-block dd"))[2] == "None, as a cut is longer than its tool's life"
  expect tab.count(css(".cycles, .replacements, .draws")) == 0
}

test "every cycle and replacement of the largest batch is on the sheet" {
  set_time_limit(120s)
  tab = open_screen("Setup sheet", with_life(brackets(500), 5, 18))
  expect tab.count(css(".cycles tbody tr")) == 250
  expect tab.count(css(".replacements tbody tr")) == 499
}
