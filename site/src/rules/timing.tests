import ./examples
import ./nesting
import ./regroup { regroup }
import ./sequences { steps_from }
import ./sketches { Choice, Sketch, grouping_of, job_of }

const bracket = examples.hinge_bracket()

fn tally(planned: Schedule) -> List<(Int, Int)> {
  Activity.all.map(activity => (planned.times(activity), planned.seconds_on(activity)))
}

test "each kind of change is charged before the cut that needs it" {
  planned = schedule(bracket, steps_from(bracket, [(3, 1), (4, 1), (4, 2), (6, 2), (11, 1)]))
  expect planned.spells.map(spell => (spell.step, spell.activity, spell.seconds)) == [
    (0, :clamping, 90 + 2 * 25), (0, :rotation, 5), (0, :cutting, 45),
    (1, :rotation, 10), (1, :cutting, 35),
    (2, :travel, 3), (2, :cutting, 35),
    (3, :tool_change, 14), (3, :rotation, 10), (3, :cutting, 30),
    // The finisher stays in the spindle, and the table goes home as part of the clamping.
    (4, :clamping, 120 + 30), (4, :cutting, 35),
  ]
  expect planned.spells_of(3).map(spell => spell.start) == [273, 287, 297]
}

test "finishing each bracket in turn takes 58:42" {
  // A part uses the tools 1 2 2 3 4 5 2 3 4, 1 6 3 3, and the positions 0 90 270 0.
  planned = schedule(bracket, regroup(bracket, nesting.each_part_in_turn))
  expect tally(planned) == [(8, 4 * 265), (43, 43 * 14), (12, 4 * 20), (0, 0), (52, 4 * 445)]
  expect planned.total() == 3522
}

test "using each tool on all the brackets takes 40:51" {
  // Each tool's visit to a position moves three times among the parts, and there are 12 visits.
  planned = schedule(bracket, regroup(bracket, nesting.each_tool_on_all))
  expect tally(planned) == [(2, 190 + 240), (7, 7 * 14), (6, 35), (36, 36 * 3), (52, 4 * 445)]
  expect planned.total() == 2451
}

test "a job with no cuts takes no time" { expect schedule(examples.blank(), []).total() == 0 }

// Follows the machine's state, and loads a part when it's first needed and not with the others.
fn stopwatch(job: Job, steps: [Step]) -> Int {
  var seconds = 0, degrees = 0, loaded = Set<Int>()
  var tool: Int? = none, clamping: Int? = none, part: Int? = none
  for step in steps {
    held = job.clamping(step.cut.clamping)
    if clamping != held.id {
      seconds += held.changeover
      (degrees, loaded, part) = (0, Set<Int>(), none)
    }

    if not loaded.has(step.part) { seconds += held.loading }
    loaded.add(step.part)
    if tool is some(old_tool) and old_tool != step.cut.tool { seconds += job.machine.tool_change }
    if part is some(old_part) and old_part != step.part { seconds += job.machine.travel }
    turn = (step.cut.position.degrees - degrees).abs()
    seconds += job.machine.quarter_turn * min(turn, 360 - turn) / 90 + step.cut.seconds
    (tool, clamping, part, degrees) = (step.cut.tool, held.id, step.part, step.cut.position.degrees)
  }

  seconds
}

test "the total agrees with a stopwatch, and no time falls between spells" (
  sketch: Sketch,
  choice: Choice,
  keeps_order: Bool,
) {
  sketched = job_of(sketch)
  planned = schedule(sketched, regroup(sketched, grouping_of(choice, keeps_order)))
  expect planned.total() == stopwatch(sketched, planned.steps)
  for at, spell in planned.spells {
    expect spell.start == if at == 0 { 0 } else { planned.spells[at - 1].end() }
  }
}
