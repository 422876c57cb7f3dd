import ./examples
import ./job { Quantity }
import ./sequences { steps_from }

const bracket = examples.hinge_bracket()

// Cut 1 is in Op 10, and cut 10 in Op 20. A cycle is written as "1:5 1:6", for cut 1 on two parts.
fn cycles(quantity: Quantity?, way: Way, made: [(Int, Int)]) -> List<Text> {
  job = Job { ..bracket, parts: 2, quantity }
  plan = steps_from(bracket, made)
  batch_steps(job, plan, way)
    .chunks_by(step => (step.load, step.turn))
    .map(cycle => cycle.map(step => "{step.cut.id}:{step.part}").join(" "))
}

const by_clamping = [(1, 1), (1, 2), (10, 2), (10, 1)]

test "with no quantity there's one full load, either way" {
  expect cycles(none, each(Way.all), by_clamping) == ["1:1 1:2", "10:2 10:1"]
}

test "load by load finishes each load, and the last skips its empty place" {
  expect cycles(5, :load_by_load, by_clamping)
    == ["1:1 1:2", "10:2 10:1", "1:3 1:4", "10:4 10:3", "1:5", "10:5"]
}

test "clamping by clamping runs every load's first cycle before any second" {
  expect cycles(5, :clamping_by_clamping, by_clamping)
    == ["1:1 1:2", "1:3 1:4", "1:5", "10:2 10:1", "10:4 10:3", "10:5"]
}

test "skipping a place can join two cycles, and a load with none left is passed over" {
  made = [(1, 1), (10, 2), (2, 1), (10, 1), (1, 2)]
  expect cycles(3, :clamping_by_clamping, made)
    == ["1:1", "1:3 2:3", "10:2", "10:3", "2:1", "10:1", "1:2"]
}

test "a step keeps its index in the Plan's sequence, even in a short load" {
  plan = steps_from(bracket, by_clamping)
  steps = batch_steps(Job { ..bracket, parts: 2, quantity: 3 }, plan, :load_by_load)
  expect steps.map(step => step.in_plan) == [0, 1, 2, 3, 0, 3]
}

test "a job with no cuts has no steps" { expect cycles(500, each(Way.all), []) == [] }
