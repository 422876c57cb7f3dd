import ./examples
import ./job
import ./nesting { Grouping }
import ./regroup { regroup }
import ./sample_jobs
import ./sequences { steps_from }
import ./sketches { Choice, Sketch, job_of }
import ./wait_model

const bracket = examples.hinge_bracket()
const clip = examples.faulty_clip()

fn problems_of(job: Job, grouping: Grouping) -> List<Problem> {
  review(job, regroup(job, grouping)).flagged
}

test "the bracket has no problem in any nesting, so long as its order is kept" {
  nesting_order = each(nesting.all_nestings())
  expect problems_of(bracket, Grouping { nesting: nesting_order }) == []
}

test "to the letter, grouping by tool cuts the tabs before the chamfer" {
  literal = Grouping { ..nesting.each_tool_on_all, keeps_order: false }
  expect problems_of(bracket, literal) == [:loose(12, 2, 13)]
}

test "to the letter, grouping by position finishes the pocket before the sides are roughed" {
  literal = Grouping { nesting: [:clamping, :position, :part, :tool], keeps_order: false }
  expect problems_of(bracket, literal) == [:too_soon(5, 3), :too_soon(5, 4), :loose(12, 2, 13)]
}

test "the clip's two mistakes are found" {
  expect problems_of(clip, nesting.each_part_in_turn) == [:unreachable(3), :loose(5, 2, 4)]
}

test "cutting one part's tabs doesn't loosen another" {
  steps = steps_from(bracket, [(13, 1), (12, 2), (12, 1)])
  expect by_step(bracket, steps) == [[], [], [:loose(12, 2, 13)]]
}

test "a cut that comes between the two tabs is flagged, and the second tab isn't" {
  job = sample_jobs.two_tab_bracket()
  steps = steps_from(job, [(13, 1), (12, 1), (14, 1)])
  expect by_step(job, steps) == [[], [:loose(12, 2, 13)], []]
}

test "a clamping waits by way of an empty one, and is flagged if it's made not to" {
  job = sample_jobs.three_ops()
  kept = Grouping { nesting: [:tool, :clamping, :part, :position] }
  expect sequences.spelled(regroup(job, kept)) == "1a 2a 3a" and problems_of(job, kept) == []

  literal = Grouping { ..kept, keeps_order: false }
  expect sequences.spelled(regroup(job, literal)) == "1a 3a 2a"
  expect problems_of(job, literal) == [:unfinished(3, 1)]
}

test "a cut is flagged once for each clamping that it didn't wait for" {
  ops = sample_jobs.three_ops()
  cuts = [ops.cut(3), ops.cut(1), ops.cut(2), Cut { ..ops.cut(3), id: 4, clamping: 2 }]
  literal = Grouping { ..nesting.each_part_in_turn, keeps_order: false }
  expect problems_of(Job { ..ops, parts: 2, cuts }, literal)
    == [:unfinished(3, 1), :unfinished(3, 2)]
}

test "a circle of two cuts gets no other cut flagged" {
  flagged = problems_of(sample_jobs.circular_bracket(), sketches.grouping_of(each(0..24)))
  expect flagged == [:too_soon(1, 2)] or flagged == [:too_soon(2, 1)]
}

test "with the order kept, a wait is only flagged between cuts that each wait for the other" (
  sketch: Sketch,
  mistakes: List<(Choice, Choice)>,
  choice: Choice,
) {
  job = each(job_of(sketch), sketches.tangled_job(sketch, mistakes))
  forced = wait_model.forced_pairs(job)
  for problem in problems_of(job, sketches.grouping_of(choice)) {
    others: List<Id> = match problem {
      :unreachable(_) | :too_long(_) => continue
      :too_soon(_, other) | :loose(_, _, other) => [other]
      :unfinished(_, clamping) =>
        job.cuts.filter(cut => cut.clamping == clamping).map(cut => cut.id)
    }

    expect others.any(
      other => forced.has((problem.cut(), other)) and forced.has((other, problem.cut()))
    )
  }
}

test "a cut that's longer than its tool's whole life is flagged once, and isn't out of order" {
  steps = regroup(bracket, nesting.each_tool_on_all)
  expect review(sample_jobs.with_life(bracket, 5, 18), steps).flagged == []

  found = review(sample_jobs.with_life(bracket, 5, 17), steps)
  expect found.flagged == [:too_long(9)] and not found.is_out_of_order
  expect found.by_step.count(problems => problems == [:too_long(9)]) == 4
}
