import ./examples
import ./sequences { spelled }
import ./sketches { Choice, Sketch, grouping_of, job_of }

const pair = Job { ..examples.hinge_bracket(), parts: 2 }

test "there are 24 nestings, all different" {
  expect nesting.all_nestings().size == 24
  expect Set.of(nesting.all_nestings()).size == 24
}

test "each part can be finished in turn" {
  cuts = regroup(pair, nesting.each_part_in_turn)
  expect cuts.map(step => step.part) == List.filled(13, 1) + List.filled(13, 2)
  expect spelled(cuts[..13]) == "1a 2a 3a 6a 8a 9a 4a 5a 7a 10a 12a 11a 13a"
}

test "each tool can be used on every part, going back and forth along the fixture" {
  op_10 = "1a 1b 2b 2a 3a 3b 4b 4a 5a 5b 6b 6a 8a 8b 7b 7a 9a 9b"
  op_20 = "10a 10b 12b 12a 11a 13a 11b 13b"
  expect spelled(regroup(pair, nesting.each_tool_on_all)) == "{op_10} {op_20}"
}

test "to the letter, groups come as they're written, and the tabs go before the chamfer" {
  op_10 = "1a 1b 2a 2b 3a 3b 4a 4b 5a 5b 6a 6b 7a 7b 8a 8b 9a 9b"
  op_20 = "10a 10b 11a 13a 11b 13b 12a 12b"
  expect spelled(regroup(pair, Grouping { ..nesting.each_tool_on_all, keeps_order: false }))
    == "{op_10} {op_20}"
}

test "a tool is visited again if one of its cuts has to wait" {
  steps =
    regroup(Job { ..pair, parts: 1 }, Grouping { nesting: [:tool, :clamping, :position, :part] })
  expect steps.map(step => step.cut.tool) == [1, 2, 2, 2, 3, 3, 4, 4, 5, 1, 6, 3, 3]
}

test "any job is unrolled whole" (sketch: Sketch, choice: Choice, keeps_order: Bool) {
  job = job_of(sketch)
  made = regroup(job, grouping_of(choice, keeps_order)).map(step => (step.cut.id, Int(step.part)))
  wanted = job.cuts.flat_map(cut => List.filled_by(job.parts, at => (cut.id, at + 1)))
  expect made.sorted() == wanted.sorted()
}

test "no group is visited twice unless the order needs it" (
  sketch: Sketch,
  choice: Choice,
  keeps_order: Bool,
) {
  sketched =
    job_of(Sketch { ..sketch, orders_clampings: sketch.orders_clampings and not keeps_order })
  free_cuts = sketched.cuts.map(cut => Cut { ..cut, after: [], removes: [], runs_last: false })
  job = if keeps_order { Job { ..sketched, cuts: free_cuts } } else { sketched }
  grouping = grouping_of(choice, keeps_order)
  steps = regroup(job, grouping)
  for depth in 1..=4 {
    paths = steps.map(step => grouping.nesting[..depth].map(level => level.group_of(step)))
    var visits = 0
    for at, path in paths {
      if at == 0 or path != paths[at - 1] { visits += 1 }
    }

    expect visits == Set.of(paths).size
  }
}

test "a group can be finished just when pulling it leaves none of it behind" (
  sketch: Sketch,
  level: Level,
) {
  job = job_of(sketch)
  steps = regroup(job, nesting.each_part_in_turn)
  for group in Set.of(steps.map(step => level.group_of(step))) {
    (_, left) = pull_group(job, nesting.each_tool_on_all, level, group, steps)
    expect can_finish(job, level, group, steps) == left.all(step => level.group_of(step) != group)
  }
}
