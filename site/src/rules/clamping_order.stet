// The order that clampings have of their own, whatever cuts are in them.
import ./job { Clamping, Id }

// Whatever is written to come after one of these clampings is among them.
spec fn has_all_followers(clampings: [Clamping], ids: [Id]) -> Bool {
  every clamping in clampings {
    ids.has(clamping.id) or every earlier in clamping.after { not ids.has(earlier) }
  }
}

// The one clamping comes after the other, directly or by way of any others.
pub spec fn comes_after(clampings: [Clamping], later: Id, earlier: Id) -> Bool {
  later != earlier and every ids: List<Id> {
    if ids.has(earlier) and has_all_followers(clampings, ids) { ids.has(later) }
  }
}

// So no wait that's written is left out, and none ends at a clamping that has no cuts.
pub proof fn waits_carry_through(clampings: [Clamping], last: Clamping, middle: Id, first: Id) {
  require clampings.has(last) and last.after.has(middle)
  claim last.id == middle or comes_after(clampings, last.id, middle)
  claim if comes_after(clampings, middle, first) {
    last.id == first or comes_after(clampings, last.id, first)
  }
}
