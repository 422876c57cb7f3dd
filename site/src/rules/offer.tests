import ./batch_model
import ./circles
import ./examples
import ./sample_jobs { brackets, with_life }
import ./savings
import ./sketches { BatchSketch, batch_job }

fn quickest_for(job: Job) -> Offer? { quickest(job, suggest.candidates(job)) }

test "with a rougher that wears, the quickest batch isn't the quickest load" {
  expect quickest_for(with_life(brackets(10), 2, 360)) == Offer {
    grouping: Grouping { nesting: [:clamping, :tool, :part, :position] },
    way: :clamping_by_clamping,
    seconds: 3600 + 46 * 60 + 35,
  }
}

test "with one load the ways tie, and load by load is offered" {
  expect quickest_for(examples.hinge_bracket())
    == Offer { grouping: nesting.each_tool_on_all, way: :load_by_load, seconds: 2451 }
}

test "there's no offer with a circle, or with a cut that's longer than its tool's life" {
  expect quickest_for(Job { ..sample_jobs.circular_bracket(), quantity: 10 }) is none
  expect quickest_for(with_life(brackets(10), 5, 17)) is none
}

test "the offer is the first of all 48, by the batch's time, then one load's, then the way" (
  sketch: BatchSketch,
) {
  job = batch_job(sketch)
  var ranked = List<(Int, Int, Int, Offer)>()
  for at, levels in nesting.all_nestings() {
    grouping = Grouping { nesting: levels }
    one_load = savings.schedule_of(job, grouping)
    for way in [Way.load_by_load, :clamping_by_clamping] {
      seconds = batch_model.total_on_paper(job, one_load.steps, way)
      ranked.push((seconds, one_load.total(), at, Offer { grouping, way, seconds }))
    }
  }

  ranked.sort_by(((seconds, one_load, at, _)) => (seconds, one_load, at))
  expect quickest_for(job) == if circles.can_be_ordered(job) { some(ranked[0].3) } else { none }
}
