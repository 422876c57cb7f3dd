import ./examples
import ./job { Clamping }
import ./nesting
import ./regroup { regroup }
import ./sample_jobs
import ./sketches { Sketch, job_of }

const bracket = examples.hinge_bracket()
const clip = examples.faulty_clip()

test "a cut is brought within reach by turning the table, or else by another clamping" {
  expect within_reach(clip, clip.cut(3)) == Cut { ..clip.cut(3), position: :a270 }

  underside = Cut { ..bracket.cut(1), face: :bottom }
  expect within_reach(sample_jobs.unordered_bracket(), underside)
    == Cut { ..underside, clamping: 2 }

  // The rest of Op 10 waits for that cut, so it can't go to a clamping that comes after Op 10.
  expect within_reach(bracket, underside) is none

  flipped_lug = Cut { ..bracket.cut(3), clamping: 2 }
  expect within_reach(bracket, flipped_lug) == Cut { ..flipped_lug, position: :a270 }
  expect within_reach(bracket, Cut { ..underside, face: :left }) is none
}

test "a remedy passes over a clamping whose surface has gone, for one that still holds the part" {
  chamfer = Cut { ..bracket.cut(12), face: :top }
  upright_on_tabs = Clamping { ..bracket.clamping(1), id: 3, grips: bracket.clamping(2).grips }
  job = editing.with_clamping(with_cut(bracket, chamfer), upright_on_tabs)
  expect within_reach(job, chamfer) == Cut { ..chamfer, clamping: 3 }
}

test "no remedy spoils a job that could be made safely" (sketch: Sketch) {
  job = job_of(Sketch { ..sketch, parts: 1, may_circle: false })
  for cut in job.cuts {
    moved = within_reach(job, cut) else continue
    mended = with_cut(job, moved)
    expect problems.review(mended, regroup(mended, nesting.each_part_in_turn)).flagged
      .all(problem => problem is :unreachable(other) and other != cut.id)
  }
}
