import ./editing
import ./examples
import ./job { Cut }
import ./problems
import ./sample_jobs
import ./sequences
import ./sketches { Sketch, job_of }
import ./wait_model

const bracket = examples.hinge_bracket()

test "the quickest way to make the brackets is each tool on all of them, a clamping at a time" {
  found = candidates(bracket)
  expect found.size == 24
  expect found[0].grouping.nesting == [:clamping, :tool, :position, :part]
  expect found[0].seconds == 2451
}

test "suggestions are quicker, and each takes a different time" {
  found = candidates(bracket)
  times = quicker_than(found, 3522).map(candidate => candidate.seconds)
  expect times.size == 3 and times[0] == 2451 and times[0] < times[1] < times[2] < 3522
  expect quicker_than(found, 2452).size == 1
  expect quicker_than(found, 2451).is_empty()
}

test "nothing is suggested for a job that needs its tabs after they're cut" {
  expect candidates(examples.faulty_clip()).is_empty()
}

// Tries every order of one part's cuts, and knows nothing of `must_precede`.
fn can_be_finished(job: Job, made: [Cut]) -> Bool {
  made.size == job.cuts.size or job.cuts.any(cut => {
    grips = job.clamping(cut.clamping).grips
    awaited = wait_model.clampings_before(job, cut.clamping)
    not made.has(cut)
      and cut.after.all(id => made.any(earlier => earlier.id == id))
      and job.cuts.all(other => made.has(other) or not awaited.has(other.clamping))
      and not made.any(earlier => {
        finished = if earlier.clamping == cut.clamping { cut.removes } else { [] }
        earlier.removes.any(surface => grips.has(surface) and not finished.has(surface))
      })
      and can_be_finished(job, made + [cut])
  })
}

test "every nesting is a candidate, unless no order at all would work" (sketch: Sketch) {
  job = job_of(sketch, most_cuts: 6)
  found = candidates(job)
  expect found.size == if can_be_finished(job, []) { 24 } else { 0 }
  for candidate in found {
    flagged = problems.review(job, candidate.schedule.steps).flagged
    expect flagged.all(problem => problem is :unreachable(_))
  }
}

test "two cuts can share the removal of the tabs, and both follow the chamfer" {
  job = sample_jobs.two_tab_bracket()
  expect sequences.usual_and_best_times(job) == ["58:42", "48:30", "40:51"]
  for candidate in candidates(job) {
    expect problems.review(job, candidate.schedule.steps).flagged == []
    for part in 1..=4 {
      made = candidate.schedule.steps.filter(step => step.part == part).map(step => step.cut.id)
      expect made[12..].sorted() == [13, 14]
    }
  }
}

test "a cut that's added to Op 20 with no waits follows all of Op 10 on its part" {
  engraved = sample_jobs.engraved_bracket()
  expect sequences.usual_and_best_times(engraved) == ["59:42", "49:30", "41:51"]

  // That doesn't rest on the cut that faces off the stock.
  job = each(engraved, editing.without_cut(engraved, engraved.cut(10)))
  expect candidates(job).size == 24
  for candidate in candidates(job) {
    for part in 1..=4 {
      made = candidate.schedule.steps.filter(step => step.part == part)
      expect made.map(step => step.cut.clamping)
        == List.filled(9, 1) + List.filled(job.cuts.size - 9, 2)
    }
  }
}
