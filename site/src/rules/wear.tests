import ./examples
import ./sample_jobs { with_life }

const bracket = examples.hinge_bracket()

// Cuts 2, 3 and 4 take T2 for 95, 45 and 35 s, and cut 9 takes T5 for 18.
fn replaced_at(job: Job, cuts: [Id]) -> List<Int> {
  steps =
    cuts.map(id => BatchStep { cut: Frozen.of(job.cut(id)), part: 1, load: 1, turn: 1, in_plan: 0 })
  replaced = replacements(job, steps)
  List.filled_by(steps.size, at => at).filter(at => replaced[at])
}

test "a tool with no life is never replaced" {
  expect replaced_at(bracket, List.filled(1000, 2)) == []
}

test "a tool may use all of its life, and not a second more" {
  expect replaced_at(with_life(bracket, 5, 90), List.filled(11, 9)) == [5, 10]
  expect replaced_at(with_life(bracket, 5, 89), List.filled(11, 9)) == [4, 8]
  expect replaced_at(with_life(bracket, 5, 18), List.filled(3, 9)) == [1, 2]
}

test "a fresh tool starts with the cut that it was put in for" {
  expect replaced_at(with_life(bracket, 2, 139), [2, 3, 4, 3, 4, 2, 4]) == [1, 4, 6]
}

test "each tool keeps its own wear while it's out of the spindle" {
  job = with_life(with_life(bracket, 2, 100), 5, 40)
  expect replaced_at(job, [3, 9, 3, 9, 1, 3, 9]) == [5, 6]
}
