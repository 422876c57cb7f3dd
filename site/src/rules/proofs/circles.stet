// Why the search finds a shortest circle whenever there is one, and why only a circle breaks a
// wait.
part of circles

spec fn has_reached(job: Job, start: Cut, size: Int, unreached: [Cut]) -> Bool {
  every cuts: List<Cut> {
    if is_chain_to(job, cuts, start) and cuts.size <= size { not unreached.has(cuts[0]) }
  }
}

// The search is done with each cut that it has reached, unless that heads one of the chains.
spec fn leads_on_only_from(job: Job, start: Cut, chains: [List<Cut>], unreached: [Cut]) -> Bool {
  every cut in job.cuts {
    unreached.has(cut)
      or heads(chains, cut)
      or (not must_precede(job, cut, start)
        and every other in unreached { not must_precede(job, cut, other) })
  }
}

proof fn one_wait_further(
  job: Job,
  start: Cut,
  size: Int,
  chains: [List<Cut>],
  unreached: [Cut],
  left: [Cut],
) {
  require size >= 1
    and has_no_ring_under(job, start, size + 1)
    and has_reached(job, start, size, unreached)
  require leads_on_only_from(job, start, chains, unreached) and waits_for_none(job, start, chains)
  require every cut in left { unreached.has(cut) and waits_for_none(job, cut, chains) }
  claim has_no_ring_under(job, start, size + 2) and has_reached(job, start, size + 1, left)

  prove every cuts: List<Cut> {
    if is_chain_to(job, cuts, start) and cuts.size == size + 1 {
      cuts[0] != start and not left.has(cuts[0])
    }
  } by {
    rest_is_reached(job, start, size, unreached, cuts[1..])
  }
}

proof fn rest_is_reached(job: Job, start: Cut, size: Int, unreached: [Cut], cuts: List<Cut>) {
  require has_reached(job, start, size, unreached)
    and is_chain_to(job, cuts, start)
    and cuts.size <= size
  claim not unreached.has(cuts[0])
}

proof fn search_has_ended(job: Job, start: Cut, unreached: [Cut]) {
  require job.cuts.has(start)
    and not unreached.has(start)
    and leads_on_only_from(job, start, [], unreached)
  claim not waits_for_itself(job, start)

  reached = job.cuts.filter(cut => not unreached.has(cut))
  prove reached.has(start) and waits.has_all_that_wait(job, reached)
}

proof fn no_ring_starts_at(job: Job, start: Cut) {
  require not waits_for_itself(job, start)
  claim every cuts: List<Cut> { not (is_ring(job, cuts) and cuts[0] == start) }

  prove every cuts: List<Cut> {
    if is_ring(job, cuts) and cuts[0] == start { leads_to(job, start, cuts[1]) }
  } by {
    last_leads_to(job, cuts, 1)
  }
}

proof fn last_leads_to(job: Job, cuts: [Cut], at: Int) {
  require is_chain(job, cuts) and 0 <= at < cuts.size
  claim leads_to(job, cuts[cuts.size - 1], cuts[at])
  decreases cuts.size - at

  if at + 1 < cuts.size { last_leads_to(job, cuts, at + 1) }
}

proof fn some_cut_waits_for_itself(job: Job) {
  require has_circle(job)
  claim any cut in job.cuts { waits_for_itself(job, cut) }

  prove every cuts: List<Cut> {
    if is_circle(job, cuts) {
      any cut in job.cuts { waits_for_itself(job, cut) }
    }
  } by {
    waits.some_cut_is_foremost(job, cuts)
  }
}

// With no circle, every wait goes one way, so none is broken.
pub proof fn no_circle_breaks_nothing(job: Job, steps: [Step]) {
  require every step in steps { job.cuts.has(step.cut.value) }
  claim if breaks_only_circles(job, steps) { is_in_order(job, steps) or has_circle(job) }

  prove every first in job.cuts {
    every second in job.cuts {
      if must_precede(job, first, second) and leads_to(job, second, first) { has_circle(job) }
    }
  } by {
    mutual_wait_is_a_circle(job, first, second)
  }
}

// Each cut that the second leads to waits for another of them.
proof fn mutual_wait_is_a_circle(job: Job, first: Cut, second: Cut) {
  require job.cuts.has(first) and job.cuts.has(second)
  require must_precede(job, first, second) and leads_to(job, second, first)
  claim has_circle(job)

  behind = job.cuts.filter(cut => leads_to(job, second, cut))
  prove every cut in job.cuts {
    every other in behind {
      not must_precede(job, other, cut) or leads_to(job, second, cut)
    }
  }

  waiting = behind.filter(cut => not is_free(job, cut, behind))
  prove waiting.has(second)
  prove waits.has_all_that_wait(job, waiting)
  prove is_circle(job, behind)
}
