// Finds the quickest nesting and way for a whole batch. With short loads and worn tools, that
// needn't be the nesting that's quickest for one load.
import ./batch
import ./job { Job }
import ./loads { Way }
import ./nesting { Grouping }
import ./suggest { Candidate }
import ./wear

pub data Offer { grouping: Grouping, way: Way, seconds: Int }

spec fn is_among(job: Job, candidates: [Candidate], offer: Offer) -> Bool {
  any candidate in candidates {
    candidate.grouping == offer.grouping
      and batch.run(job, candidate.schedule.steps, offer.way)?.total() == offer.seconds
  }
}

spec fn takes_at_least(job: Job, candidate: Candidate, way: Way, seconds: Int) -> Bool {
  batch.run(job, candidate.schedule.steps, way) is some(made) and made.total() >= seconds
}

spec fn is_no_slower(job: Job, candidates: [Candidate], offer: Offer) -> Bool {
  every candidate in candidates {
    every way: Way { takes_at_least(job, candidate, way, offer.seconds) }
  }
}

// Ties go to the earlier candidate, and then to load by load.
pub fn quickest(job: Job, candidates: [Candidate]) -> Offer? {
  claim (result is none)
    == (candidates.is_empty() or any cut in job.cuts { wear.outlasts_tool(job, cut) })

  // It's one of the candidates, with its own time, and none is quicker in either way.
  claim if result is some(best) {
    is_among(job, candidates, best) and is_no_slower(job, candidates, best)
  }

  var best: Offer? = none
  for at, candidate in candidates {
    invariant if best is some(found) {
      is_among(job, candidates, found) and is_no_slower(job, candidates[..at], found)
    } else {
      at == 0
    }

    for done, way in Way.all {
      invariant if best is some(found) {
        is_among(job, candidates, found)
          and is_no_slower(job, candidates[..at], found)
          and every tried in Way.all[..done] {
            takes_at_least(job, candidate, tried, found.seconds)
          }
      } else {
        at == 0 and done == 0
      }

      seconds = (try batch.run(job, candidate.schedule.steps, way)).total()
      if best is some(earlier) and earlier.seconds <= seconds { continue }
      best = Offer { grouping: candidate.grouping, way, seconds }
    }
  }

  best
}

// A batch that would spoil the parts has no time worth beating.
pub fn Offer.beats(self, seconds: Int, is_out_of_order: Bool) -> Bool {
  @seconds < seconds or is_out_of_order
}
