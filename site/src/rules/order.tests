import ./examples
import ./job { Id }

fn ids(cuts: [Cut]) -> List<Id> { cuts.map(cut => cut.id) }

test "cuts that are written in a workable order stay in it" {
  job = examples.hinge_bracket()
  expect workable_order(job) == job.cuts
}

test "cuts that are written backward wait for earlier cuts, and for the last use of a surface" {
  written = examples.hinge_bracket()
  job = Job { ..written, cuts: written.cuts.reversed() }
  expect ids(workable_order(job)) == [1, 4, 3, 6, 8, 9, 2, 5, 7, 10, 12, 11, 13]
}

test "in a circle, the machinist's own order wins over the tabs" {
  written = examples.faulty_clip()
  job = Job { ..written, cuts: written.cuts.reversed() }
  expect ids(workable_order(job)) == [1, 3, 2, 4, 5]
}
