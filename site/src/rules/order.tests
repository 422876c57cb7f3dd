import ./examples
import ./sample_jobs

fn ids(cuts: [Cut]) -> List<Id> { cuts.map(cut => cut.id) }

test "cuts that are written in a workable order stay in it" {
  job = examples.hinge_bracket()
  expect workable_order(job) == job.cuts
}

test "cuts that are written backward wait for earlier cuts, and for the last use of a surface" {
  written = examples.hinge_bracket()
  job = Job { ..written, cuts: written.cuts.reversed() }
  expect ids(workable_order(job)) == [1, 4, 3, 6, 8, 9, 2, 5, 7, 10, 12, 11, 13]
}

test "in a circle, the machinist's own order wins over the tabs" {
  written = examples.faulty_clip()
  job = Job { ..written, cuts: written.cuts.reversed() }
  expect ids(workable_order(job)) == [1, 3, 2, 4, 5]
}

test "removing a surface waits only for the cuts that are gripped by it" {
  job = sample_jobs.unordered_bracket()
  (face_the_top, face_off_the_stock, chamfer, cut_the_tabs) =
    (job.cut(1), job.cut(10), job.cut(12), job.cut(13))
  expect must_precede(job, face_the_top, face_off_the_stock)
  expect must_precede(job, chamfer, cut_the_tabs)
  expect not must_precede(job, face_the_top, cut_the_tabs)
  expect not must_precede(job, cut_the_tabs, cut_the_tabs)
}
