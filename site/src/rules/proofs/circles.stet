// Why the search finds a shortest circle whenever there is one.
part of circles

spec fn has_reached(job: Job, start: Cut, size: Int, unreached: [Cut]) -> Bool {
  every cuts: List<Cut> {
    if is_chain_to(job, cuts, start) and cuts.size <= size { not unreached.has(cuts[0]) }
  }
}

// The search is done with each cut that it has reached, unless that heads one of the chains.
spec fn leads_on_only_from(job: Job, start: Cut, chains: [List<Cut>], unreached: [Cut]) -> Bool {
  every cut in job.cuts {
    unreached.has(cut)
      or heads(chains, cut)
      or (not must_precede(job, cut, start)
        and every other in unreached { not must_precede(job, cut, other) })
  }
}

proof fn one_wait_further(
  job: Job,
  start: Cut,
  size: Int,
  chains: [List<Cut>],
  unreached: [Cut],
  left: [Cut],
) {
  require size >= 1
    and has_no_ring_under(job, start, size + 1)
    and has_reached(job, start, size, unreached)
  require leads_on_only_from(job, start, chains, unreached) and waits_for_none(job, start, chains)
  require every cut in left { unreached.has(cut) and waits_for_none(job, cut, chains) }
  claim has_no_ring_under(job, start, size + 2) and has_reached(job, start, size + 1, left)

  prove every cuts: List<Cut> {
    if is_chain_to(job, cuts, start) and cuts.size == size + 1 {
      cuts[0] != start and not left.has(cuts[0])
    }
  } by {
    rest_is_reached(job, start, size, unreached, cuts[1..])
  }
}

proof fn rest_is_reached(job: Job, start: Cut, size: Int, unreached: [Cut], cuts: List<Cut>) {
  require has_reached(job, start, size, unreached)
    and is_chain_to(job, cuts, start)
    and cuts.size <= size
  claim not unreached.has(cuts[0])
}

proof fn search_has_ended(job: Job, start: Cut, unreached: [Cut]) {
  require job.cuts.has(start)
    and not unreached.has(start)
    and leads_on_only_from(job, start, [], unreached)
  claim not waits_for_itself(job, start)

  reached = job.cuts.filter(cut => not unreached.has(cut))
  prove reached.has(start) and order.has_all_that_wait(job, reached)
}

proof fn no_ring_starts_at(job: Job, start: Cut) {
  require not waits_for_itself(job, start)
  claim every cuts: List<Cut> { not (is_ring(job, cuts) and cuts[0] == start) }

  prove every cuts: List<Cut> {
    if is_ring(job, cuts) and cuts[0] == start { leads_to(job, start, cuts[1]) }
  } by {
    last_leads_to(job, cuts, 1)
  }
}

proof fn last_leads_to(job: Job, cuts: [Cut], at: Int) {
  require is_chain(job, cuts) and 0 <= at < cuts.size
  claim leads_to(job, cuts[cuts.size - 1], cuts[at])
  decreases cuts.size - at

  if at + 1 < cuts.size { last_leads_to(job, cuts, at + 1) }
}

proof fn some_cut_waits_for_itself(job: Job) {
  require has_circle(job)
  claim any cut in job.cuts { waits_for_itself(job, cut) }

  prove every cuts: List<Cut> {
    if order.is_circle(job, cuts) {
      any cut in job.cuts { waits_for_itself(job, cut) }
    }
  } by {
    order.some_cut_is_foremost(job, cuts)
  }
}
