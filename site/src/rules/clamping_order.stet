// The order that clampings have of their own, whatever cuts are in them.
import ./job { Clamping, Id }

part proofs/clamping_order

// Whatever is written to come after one of these clampings is among them.
spec fn has_all_followers(clampings: [Clamping], ids: [Id]) -> Bool {
  every clamping in clampings {
    ids.has(clamping.id) or every earlier in clamping.after { not ids.has(earlier) }
  }
}

// Unlike a list that code could hold, this always has room for one more.
spec data Ids { all: List<Id> }

// The one clamping comes after the other, directly or by way of any others.
pub spec fn comes_after(clampings: [Clamping], later: Id, earlier: Id) -> Bool {
  later != earlier and every ids: Ids {
    if ids.all.has(earlier) and has_all_followers(clampings, ids.all) { ids.all.has(later) }
  }
}

// So no wait that's written is left out, and none ends at a clamping that has no cuts.
pub proof fn waits_carry_through(clampings: [Clamping], last: Clamping, middle: Id, first: Id) {
  require clampings.has(last) and last.after.has(middle)
  claim last.id == middle or comes_after(clampings, last.id, middle)
  claim if comes_after(clampings, middle, first) {
    last.id == first or comes_after(clampings, last.id, first)
  }
}

pub fn is_after(clampings: [Clamping], later: Id, earlier: Id) -> Bool {
  claim result == comes_after(clampings, later, earlier)
  claim terminates
  claim never panics

  if later == earlier { return false }
  var found = List<Id>()
  while clampings.first_where(
    clamping => not found.has(clamping.id)
      and clamping.after.any(id => id == earlier or found.has(id))
  ) is some(follower) {
    invariant not found.has(later)
    invariant every id in found { id == earlier or comes_after(clampings, id, earlier) }
    invariant found.size + clampings.count(clamping => not found.has(clamping.id)) <= clampings.size
    decreases clampings.count(clamping => not found.has(clamping.id))

    if follower.id == later { return true }
    found.push(follower.id)
  }

  proof is_not_after(clampings, Ids { all: found + [earlier] }, later, earlier)
  false
}

// No wait comes from nowhere.
pub proof fn is_written_somewhere(clampings: [Clamping], later: Id, earlier: Id) {
  require comes_after(clampings, later, earlier)
  claim clampings.any(clamping => clamping.after.has(earlier))

  if has_all_followers(clampings, [earlier]) {
    is_not_after(clampings, Ids { all: [earlier] }, later, earlier)
  }
}

// Leaves out one clamping, and passes its waits on to those that came after it.
pub fn without(clampings: [Clamping], gone: Clamping) -> List<Clamping> {
  proved require clampings.has(gone) and not gone.after.has(gone.id)
  proved require every clamping in clampings { clamping.id != gone.id or clamping == gone }
  claim keeps_order(clampings, gone.id, result)
  claim every kept in result {
    clampings.any(
      clamping => clamping.id != gone.id and kept == Clamping { ..clamping, after: kept.after }
    )
  }

  claim every clamping in clampings {
    clamping.id == gone.id or result.any(kept => kept == Clamping { ..clamping, after: kept.after })
  }

  kept =
    clampings.filter(clamping => clamping.id != gone.id).map(clamping => bypassing(gone, clamping))
  proof bypassing_keeps_order(clampings, gone, kept)
  kept
}

// Any two clampings but the one that has gone are in the order that they were, or still in none.
pub spec fn keeps_order(clampings: [Clamping], gone: Id, kept: [Clamping]) -> Bool {
  every later: Id {
    every earlier: Id {
      later == gone
        or earlier == gone
        or comes_after(kept, later, earlier) == comes_after(clampings, later, earlier)
    }
  }
}

spec fn bypasses(gone: Clamping, clamping: Clamping, kept: Clamping) -> Bool {
  kept.id == clamping.id and every id: Id {
    kept.after.has(id)
      == ((id != gone.id and clamping.after.has(id))
        or (clamping.after.has(gone.id) and id != clamping.id and gone.after.has(id)))
  }
}

fn bypassing(gone: Clamping, clamping: Clamping) -> Clamping {
  claim result == Clamping { ..clamping, after: result.after }
  claim gone.after.has(gone.id) or bypasses(gone, clamping, result)

  if not clamping.after.has(gone.id) { return clamping }
  inherited = gone.after.filter(id => id != clamping.id and not clamping.after.has(id))
  Clamping { ..clamping, after: clamping.after.filter(id => id != gone.id) + inherited }
}

// Returns the clampings that this one could be told to come after: those that don't wait for it.
pub fn possible_predecessors(clampings: [Clamping], id: Id) -> List<Clamping> {
  claim every clamping: Clamping {
    result.has(clamping)
      == (clampings.has(clamping)
        and clamping.id != id
        and not comes_after(clampings, clamping.id, id))
  }

  clampings.filter(clamping => clamping.id != id and not is_after(clampings, clamping.id, id))
}
