// The required order, worked out slowly from the job alone. It shares no helper with the code.
import ./job { Id, Job }

// Follows the written waits for as many steps as there are clampings.
pub fn clampings_before(job: Job, id: Id) -> List<Id> {
  var found = copy job.clamping(id).after
  for _ in job.clampings {
    further = found.flat_map(earlier => job.clamping(earlier).after)
    found =
      job.clampings.map(other => other.id).filter(other => found.has(other) or further.has(other))
  }

  found.filter(earlier => earlier != id)
}

// The pairs of cuts in which the second waits for the first. This knows nothing of `must_precede`.
pub fn direct_pairs(job: Job) -> Set<(Id, Id)> {
  var pairs = Set<(Id, Id)>()
  for first in job.cuts {
    for second in job.cuts {
      shared = if first.clamping == second.clamping { first.removes } else { [] }
      is_loosened = job.clamping(first.clamping).grips
        .any(grip => second.removes.has(grip) and not shared.has(grip))
      is_later = clampings_before(job, second.clamping).has(first.clamping)
      if second.after.has(first.id) or is_loosened or is_later { pairs.add((first.id, second.id)) }
    }
  }

  pairs
}

// The pairs of cuts that can only be made one way round, however indirectly that comes about.
pub fn forced_pairs(job: Job, more: [(Id, Id)] = []) -> List<(Id, Id)> {
  var pairs = direct_pairs(job)
  for pair in more { pairs.add(pair) }
  all = job.cuts.map(cut => cut.id)
  for middle in all {
    for first in all {
      for last in all {
        if pairs.has((first, middle)) and pairs.has((middle, last)) { pairs.add((first, last)) }
      }
    }
  }

  var listed = List<(Id, Id)>()
  for pair in pairs { listed.push(pair) }
  listed.sorted()
}
