import ./editing
import ./examples
import ./job { Clamping }
import ./sample_jobs
import ./sketches { Choice, Sketch }
import ./suggest
import ./wait_model

fn spelled(job: Job) -> List<(Id, Id, List<Reason>)> {
  shortest(job).map(wait => (wait.cut.id, wait.awaited.id, wait.reasons))
}

test "a job that can be made has no circle" {
  expect spelled(each(examples.hinge_bracket(), sample_jobs.two_tab_bracket(), examples.blank()))
    == []
}

test "the circle has only the cuts that are in it" {
  expect spelled(sample_jobs.circular_bracket()) == [(1, 2, [:written]), (2, 1, [:written])]
  expect spelled(examples.faulty_clip()) == [(4, 5, [:surface(2)]), (5, 4, [:written])]
}

test "two tabs that are cut in different clampings make a circle" {
  job = sample_jobs.tabs_in_two_clampings()
  expect suggest.candidates(job).is_empty()
  expect spelled(job) == [(13, 14, [:surface(2)]), (14, 13, [:clamping, :surface(2)])]
}

test "a longer circle is named in order, unless there's a shorter one" {
  bracket = examples.hinge_bracket()
  long = editing.with_cut(bracket, Cut { ..bracket.cut(3), after: [9] })
  expect shortest(long).map(wait => wait.cut.id) == [3, 9, 8, 6]

  short = editing.with_cut(long, Cut { ..bracket.cut(11), after: [13] })
  expect shortest(short).map(wait => wait.cut.id) == [11, 13]
}

test "clampings that a file has put in a circle are named by their cuts" {
  ops = sample_jobs.three_ops()
  job = editing.with_clamping(ops, Clamping { ..ops.clamping(1), after: [3] })
  expect spelled(job) == [(1, 3, [:clamping]), (3, 1, [:clamping])]
}

// Lengthens every chain of waits, a wait at a time, until one comes back to where it began.
fn fewest_in_a_circle(job: Job) -> Int {
  direct = wait_model.direct_pairs(job)
  var ends = Set.of(job.cuts.map(cut => (cut.id, cut.id)))
  for size in 1..=job.cuts.size {
    var further = Set<(Id, Id)>()
    for (first, last) in ends {
      for cut in job.cuts {
        if direct.has((last, cut.id)) { further.add((first, cut.id)) }
      }
    }

    if job.cuts.any(cut => further.has((cut.id, cut.id))) { return size }
    ends = further
  }

  0
}

test "the cuts that are named each wait for the next, and no circle has fewer" (
  sketch: Sketch,
  mistakes: List<(Choice, Choice)>,
) {
  job = each(sketches.job_of(sketch), sketches.tangled_job(sketch, mistakes))
  named = shortest(job).map(wait => wait.cut.id)
  expect named.size == fewest_in_a_circle(job)
  for at, id in named {
    expect wait_model.direct_pairs(job).has((named[(at + 1) % named.size], id))
  }
}
