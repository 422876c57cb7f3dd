// Tells whether cuts wait for each other in a circle. If so, it finds them and says why each waits.
import ./clamping_order { comes_after, is_after }
import ./job { Cut, Id, Job }
import ./step { Step }
import ./waits { breaks_only_circles, is_free, is_in_order, leads_to, must_precede, needs_intact }

part proofs/circles

pub type Reason = written | clamping | surface(Id)

// All of the reasons have to go before the cut stops waiting.
pub data Wait { cut: Cut, awaited: Cut, reasons: List<Reason> }

// Each of these cuts waits for another of them, so none can go first.
pub spec fn is_circle(job: Job, cuts: [Cut]) -> Bool {
  cuts.size > 0 and every cut in cuts {
    job.cuts.has(cut) and any other in cuts { must_precede(job, other, cut) }
  }
}

pub spec fn has_circle(job: Job) -> Bool {
  any cuts: List<Cut> { is_circle(job, cuts) }
}

pub fn can_be_ordered(job: Job) -> Bool {
  claim result == not has_circle(job)

  var waiting = copy job.cuts
  while waiting.find_where(cut => is_free(job, cut, waiting)) is some(at) {
    invariant every cut in waiting { job.cuts.has(cut) }

    // No cut of a circle ever comes free.
    invariant every cuts: List<Cut> {
      if is_circle(job, cuts) {
        every cut in cuts { waiting.has(cut) }
      }
    }

    _ = waiting.remove(at)
  }

  waiting.is_empty()
}

// Each of these cuts waits for the next.
spec fn is_chain(job: Job, cuts: [Cut]) -> Bool {
  (every cut in cuts { job.cuts.has(cut) })
    and every at in 1..cuts.size { must_precede(job, cuts[at], cuts[at - 1]) }
}

spec fn is_chain_to(job: Job, cuts: [Cut], last: Cut) -> Bool {
  cuts.size > 0 and cuts[cuts.size - 1] == last and is_chain(job, cuts)
}

// A circle, written with its first cut again at the end.
spec fn is_ring(job: Job, cuts: [Cut]) -> Bool { cuts.size > 1 and is_chain_to(job, cuts, cuts[0]) }

// Returns the waits of one shortest circle, in order.
pub fn shortest(job: Job) -> List<Wait> {
  claim result.is_empty() == not has_circle(job)

  // Each cut really waits for the next, and the last for the first.
  claim every wait in result { job.cuts.has(wait.cut) and is_explained(job, wait) }
  claim every wait in result { wait.reasons.size > 0 }
  claim every at in 1..result.size { result[at - 1].awaited == result[at].cut }
  claim result.is_empty() or result[result.size - 1].awaited == result[0].cut

  // No circle has fewer cuts.
  claim every cuts: List<Cut> { not is_ring(job, cuts) or result.size <= cuts.size - 1 }

  if can_be_ordered(job) { return [] }
  ring = shortest_ring(job)
  List.filled_by(ring.size - 1, at => wait_of(job, ring[at], ring[at + 1]))
}

spec fn is_explained(job: Job, wait: Wait) -> Bool {
  every reason: Reason {
    wait.reasons.has(reason) == match reason {
      :written => wait.cut.after.has(wait.awaited.id)
      :clamping => comes_after(job.clampings, wait.cut.clamping, wait.awaited.clamping)
      :surface(id) => wait.cut.removes.has(id) and needs_intact(job, wait.awaited, id, wait.cut)
    }
  }
}

fn wait_of(job: Job, cut: Cut, awaited: Cut) -> Wait {
  claim result.cut == cut and result.awaited == awaited and is_explained(job, result)
  claim (result.reasons.size > 0) == must_precede(job, awaited, cut)

  var reasons = List<Reason>()
  if cut.after.has(awaited.id) { reasons.push(:written) }
  if is_after(job.clampings, cut.clamping, awaited.clamping) { reasons.push(:clamping) }
  surfaces = cut.removes.filter(surface => needs_intact(job, awaited, surface, cut))
  Wait { cut, awaited, reasons: reasons + surfaces.map(surface => Reason.surface(surface)) }
}

fn shortest_ring(job: Job) -> List<Cut> {
  proved require has_circle(job)
  claim is_ring(job, result)
  claim every cuts: List<Cut> { not is_ring(job, cuts) or result.size <= cuts.size }

  var best = List<Cut>()
  for at, start in job.cuts {
    invariant best.is_empty() or is_ring(job, best)
    invariant every cut in job.cuts[..at] { not best.is_empty() or not waits_for_itself(job, cut) }
    invariant every cuts: List<Cut> {
      if is_ring(job, cuts) and job.cuts[..at].has(cuts[0]) { 0 < best.size <= cuts.size }
    }

    ring = ring_through(job, start) else {
      proof no_ring_starts_at(job, start)
      continue
    }

    if best.is_empty() or ring.size < best.size { best = ring }
  }

  proof some_cut_waits_for_itself(job)
  best
}

spec fn waits_for_itself(job: Job, cut: Cut) -> Bool {
  any other in job.cuts { must_precede(job, other, cut) and leads_to(job, cut, other) }
}

// Spreads out from one cut to those that wait for it, a wait at a time, so the first chain that the
// cut itself waits for makes a shortest ring.
fn ring_through(job: Job, start: Cut) -> List<Cut>? {
  proved require job.cuts.has(start)
  claim if result is none { not waits_for_itself(job, start) }
  claim if result is some(ring) {
    is_ring(job, ring) and has_no_ring_under(job, start, ring.size)
  }

  var chains: List<List<Cut>> = [[start]], unreached = job.cuts.filter(cut => cut != start)
  spec var size = 1
  while not chains.is_empty() {
    invariant size >= 1 and not unreached.has(start)
    invariant every cut in unreached { job.cuts.has(cut) }
    invariant every chain in chains { chain.size == size and is_chain_to(job, chain, start) }
    invariant has_no_ring_under(job, start, size + 1) and has_reached(job, start, size, unreached)
    invariant leads_on_only_from(job, start, chains, unreached)

    if chains.first_where(chain => must_precede(job, chain[0], start)) is some(chain) {
      return [start] + chain
    }

    (longer, left) = lengthen(job, chains, unreached)
    proof one_wait_further(job, start, size, chains, unreached, left)
    (chains, unreached) = (longer, left)
    spec size += 1
  }

  proof search_has_ended(job, start, unreached)
  none
}

spec fn has_no_ring_under(job: Job, start: Cut, size: Int) -> Bool {
  every cuts: List<Cut> {
    if is_ring(job, cuts) and cuts[0] == start { cuts.size >= size }
  }
}

spec fn heads(chains: [List<Cut>], cut: Cut) -> Bool {
  any chain in chains { chain.size > 0 and chain[0] == cut }
}

spec fn waits_for_none(job: Job, cut: Cut, chains: [List<Cut>]) -> Bool {
  every chain in chains { chain.size > 0 and not must_precede(job, chain[0], cut) }
}

// Puts each cut in front of a chain that it waits for. Returns those, and the cuts that are left.
fn lengthen(job: Job, chains: [List<Cut>], cuts: [Cut]) -> (List<List<Cut>>, List<Cut>) {
  proved require every chain in chains { chain.size > 0 }
  claim every longer in result.0 { lengthens(job, chains, cuts, longer) }
  claim every cut in result.1 { cuts.has(cut) and waits_for_none(job, cut, chains) }
  claim every cut in cuts { result.1.has(cut) or heads(result.0, cut) }

  var longer = List<List<Cut>>(), left = List<Cut>()
  for cut in cuts {
    if chains.first_where(chain => must_precede(job, chain[0], cut)) is some(chain) {
      longer.push([cut] + chain)
    } else {
      left.push(cut)
    }
  }

  (longer, left)
}

spec fn lengthens(job: Job, chains: [List<Cut>], cuts: [Cut], longer: [Cut]) -> Bool {
  longer.size > 1
    and cuts.has(longer[0])
    and must_precede(job, longer[1], longer[0])
    and any chain in chains { chain == longer[1..] }
}
