import ./examples
import ./nesting { Grouping }
import ./regroup { regroup }
import ./sample_jobs
import ./suggest
import ./sketches { Choice, Sketch, job_of }
import ./wait_model { direct_pairs, forced_pairs }

const bracket = examples.hinge_bracket()
const unordered = sample_jobs.unordered_bracket()

fn ids(cuts: [Cut]) -> List<Id> { cuts.map(cut => cut.id) }

test "a changed cut keeps its place, and a new one goes last" {
  changed = with_cut(bracket, Cut { ..bracket.cut(2), seconds: 1 })
  expect ids(changed.cuts) == ids(bracket.cuts) and changed.cut(2).seconds == 1
  expect ids(with_cut(bracket, Cut { ..bracket.cut(2), id: 14 }).cuts) == ids(bracket.cuts) + [14]
}

test "deleting a cut keeps the order of those on either side of it" {
  expect without_cut(bracket, bracket.cut(5)).cut(7).after == [2, 3, 4]
  expect without_cut(bracket, bracket.cut(7)).cut(12).after == [10, 5]
}

test "without the cut that faces off the stock, Op 20 still waits for Op 10 in every nesting" {
  shorter = without_cut(each(bracket, unordered), bracket.cut(10))
  steps = regroup(shorter, Grouping { nesting: each(nesting.all_nestings()) })
  for part in 1..=4 {
    clampings = steps.filter(step => step.part == part).map(step => step.cut.clamping)
    expect clampings == List.filled(9, 1) + List.filled(3, 2)
  }
}

test "a cut that waited by way of a surface inherits the waits too" {
  // Cutting the tabs waited for the chamfer, which they hold. They hold cut 10 too, but not cut 7.
  expect without_cut(unordered, unordered.cut(12)).cut(13).after == [11, 7]
}

test "a wait that wasn't written isn't written out if the clampings' order gives it" {
  expect without_cut(bracket, bracket.cut(12)).cut(13).after == [11]

  job = sample_jobs.engraved_bracket()
  expect without_cut(job, job.cut(10)).cuts[9..].map(cut => cut.after) == [[], [7], [11], []]
}

test "deleting the cut that closes a circle leaves none behind" {
  clip = examples.faulty_clip()
  polish = Cut { ..clip.cut(5), id: 6, after: [5] }
  mended = without_cut(with_cut(clip, polish), clip.cut(4))
  expect mended.cut(5).after == [3, 1, 2]
  expect suggest.candidates(mended).size == 24
}

test "Op 20 still waits for all of Op 10 when the deleted cut was in a circle with some of it" {
  // Finishing the pocket is told to wait for the cut that faces off the stock, which holds it.
  tangled = with_cut(each(bracket, unordered), Cut { ..bracket.cut(5), after: [2, 3, 4, 10] })
  steps = regroup(without_cut(tangled, tangled.cut(10)), Grouping {
    nesting: each(nesting.all_nestings()),
  })

  for part in 1..=4 {
    clampings = steps.filter(step => step.part == part).map(step => step.cut.clamping)
    expect clampings == List.filled(9, 1) + List.filled(3, 2)
  }
}

test "a written wait is passed on even in a circle" {
  clip = examples.faulty_clip()
  polish = Cut { ..clip.cut(5), id: 6, after: [5] }
  expect without_cut(with_cut(clip, polish), clip.cut(5)).cut(6).after == [3, 4]
}

test "deleting a cut leaves the others bound just as they were" (sketch: Sketch, choice: Choice) {
  sketched = job_of(Sketch { ..sketch, may_circle: false })
  gone = sketched.cuts.get(choice % 8) else return
  expect forced_pairs(without_cut(sketched, gone))
    == forced_pairs(sketched).filter(((first, last)) => first != gone.id and last != gone.id)
}

// Generated circles nearly always take in every cut, so these come of one wrong wait in a real job.
test "with a circle too, a deletion frees no two cuts that had an order, and ties no others" {
  (mistaken, awaited) = (bracket.cut(each(1..=9)), bracket.cut(each(10..=13)))
  tangled =
    with_cut(each(bracket, unordered), Cut { ..mistaken, after: mistaken.after + [awaited.id] })
  (waits, before) = (direct_pairs(tangled), forced_pairs(tangled))
  for gone in tangled.cuts {
    after = forced_pairs(without_cut(tangled, gone))
    expect after.all(pair => before.has(pair))
    for (first, last) in before {
      if waits.has((first, gone.id)) and waits.has((gone.id, last)) {
        expect after.has((first, last)) or before.has((last, first))
      }
    }
  }
}

test "any cut can be deleted, even from a circle" (sketch: Sketch, choice: Choice) {
  sketched = job_of(sketch)
  gone = sketched.cuts.get(choice % 8) else return
  expect ids(without_cut(sketched, gone).cuts) == ids(sketched.cuts).filter(id => id != gone.id)
}

test "nothing that's in use can be deleted" {
  expect without_tool(bracket, 5) is none
  expect without_tool(without_cut(bracket, bracket.cut(9)), 5)?.tools.size == 5
  expect without_clamping(bracket, 2) is none
  expect without_clamping(Job { ..bracket, cuts: bracket.cuts[..9] }, 2)?.clampings.size == 1
  expect without_surface(Job { ..bracket, cuts: [] }, 2) is none
  expect without_surface(with_surface(bracket, Surface { id: 3, name: "Lug" }), 3) == bracket
}

test "deleting a clamping passes its waits on" {
  shorter = without_clamping(sample_jobs.three_ops(), 2) else panic("Op 20 is empty")
  expect shorter.clampings.map(clamping => clamping.after) == [[], [1]]
}

test "deleting a clamping leaves the others bound just as they were" (
  sketch: Sketch,
  choice: Choice,
) {
  sketched = job_of(Sketch { ..sketch, cuts: [], orders_clampings: true })
  gone = sketched.clampings[choice % 4].id
  shorter = without_clamping(sketched, gone) else panic("it has no cuts")
  expect shorter.clampings.size == 3
  for clamping in shorter.clampings {
    expect wait_model.clampings_before(shorter, clamping.id)
      == wait_model.clampings_before(sketched, clamping.id).filter(id => id != gone)
  }
}

test "the last tool and the last clamping stay" {
  expect without_tool(examples.blank(), 1) is none
  expect without_clamping(examples.blank(), 1) is none
}

test "a cut can be moved before another, or to the end" {
  clip = examples.faulty_clip()
  expect ids(with_cut_before(clip, clip.cut(4), 2).cuts) == [1, 4, 2, 3, 5]
  expect ids(with_cut_before(clip, clip.cut(1), none).cuts) == [2, 3, 4, 5, 1]
  expect with_cut_before(clip, clip.cut(2), 2) == clip
}

test "a cut can't be told to wait for one that waits for it, however indirectly" {
  expect ids(possible_predecessors(bracket, 3)) == [1, 2, 4, 10, 11, 13]
}

expect first_unused([1, 2, 4]) == 3
