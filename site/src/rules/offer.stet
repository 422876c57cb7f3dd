// Finds the quickest nesting and way for a whole batch. With short loads and worn tools, that
// needn't be the nesting that's quickest for one load.
import ./batch
import ./job { Job }
import ./loads { Way }
import ./nesting { Grouping }
import ./suggest { Candidate }

pub data Offer { grouping: Grouping, way: Way, seconds: Int }

// Ties go to the earlier candidate, and then to load by load.
pub fn quickest(job: Job, candidates: [Candidate]) -> Offer? {
  var best: Offer? = none
  for candidate in candidates {
    for way in Way.all {
      seconds = (try batch.run(job, candidate.schedule.steps, way)).total()
      if best is some(earlier) and earlier.seconds <= seconds { continue }
      best = Offer { grouping: candidate.grouping, way, seconds }
    }
  }

  best
}

// A batch that would spoil the parts has no time worth beating.
pub fn Offer.beats(self, seconds: Int, is_out_of_order: Bool) -> Bool {
  @seconds < seconds or is_out_of_order
}
