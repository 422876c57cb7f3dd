// The order that clampings have of their own, whatever cuts are in them.
import ./job { Clamping, Id }

// Whatever is written to come after one of these clampings is among them.
spec fn has_all_followers(clampings: [Clamping], ids: [Id]) -> Bool {
  every clamping in clampings {
    ids.has(clamping.id) or every earlier in clamping.after { not ids.has(earlier) }
  }
}

// The one clamping comes after the other, directly or by way of any others.
pub spec fn comes_after(clampings: [Clamping], later: Id, earlier: Id) -> Bool {
  later != earlier and every ids: List<Id> {
    if ids.has(earlier) and has_all_followers(clampings, ids) { ids.has(later) }
  }
}

// So no wait that's written is left out, and none ends at a clamping that has no cuts.
pub proof fn waits_carry_through(clampings: [Clamping], last: Clamping, middle: Id, first: Id) {
  require clampings.has(last) and last.after.has(middle)
  claim last.id == middle or comes_after(clampings, last.id, middle)
  claim if comes_after(clampings, middle, first) {
    last.id == first or comes_after(clampings, last.id, first)
  }
}

pub fn is_after(clampings: [Clamping], later: Id, earlier: Id) -> Bool {
  claim result == comes_after(clampings, later, earlier)

  // This is asked of every pair of cuts, and most need no search.
  if later == earlier { return false }
  if not clampings.any(clamping => clamping.id == later and clamping.after.size > 0) {
    return false
  }

  var found: List<Id> = [earlier]
  while clampings.first_where(
    clamping => not found.has(clamping.id) and clamping.after.any(id => found.has(id))
  ) is some(follower) {
    invariant found.has(earlier) and not found.has(later)
    invariant every id in found { id == earlier or comes_after(clampings, id, earlier) }
    decreases clampings.count(clamping => not found.has(clamping.id))

    if follower.id == later { return true }
    found.push(follower.id)
  }

  false
}

// Leaves out one clamping, and passes its waits on to those that came after it.
pub fn without(clampings: [Clamping], gone: Clamping) -> List<Clamping> {
  clampings.filter(clamping => clamping.id != gone.id).map(clamping => bypassing(gone, clamping))
}

fn bypassing(gone: Clamping, clamping: Clamping) -> Clamping {
  if not clamping.after.has(gone.id) { return clamping }
  inherited = gone.after.filter(id => id != clamping.id and not clamping.after.has(id))
  Clamping { ..clamping, after: clamping.after.filter(id => id != gone.id) + inherited }
}

// Returns the clampings that this one could be told to come after: those that don't wait for it.
pub fn possible_predecessors(clampings: [Clamping], id: Id) -> List<Clamping> {
  claim every clamping: Clamping {
    result.has(clamping)
      == (clampings.has(clamping) and clamping.id != id and not comes_after(clampings, clamping.id, id))
  }

  clampings.filter(clamping => clamping.id != id and not is_after(clampings, clamping.id, id))
}
