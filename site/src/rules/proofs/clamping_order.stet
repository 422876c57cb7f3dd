// Why deleting a clamping leaves the others in their order.
part of clamping_order

proof fn is_not_after(clampings: [Clamping], ids: Ids, later: Id, earlier: Id) {
  require ids.all.has(earlier) and has_all_followers(clampings, ids.all) and not ids.all.has(later)
  claim not comes_after(clampings, later, earlier)
}

spec fn all_bypass(clampings: [Clamping], gone: Clamping, kept: [Clamping]) -> Bool {
  clampings.has(gone)
    and not gone.after.has(gone.id)
    and (every clamping in clampings {
      if clamping.id == gone.id {
        clamping == gone
      } else {
        any one in kept { bypasses(gone, clamping, one) }
      }
    })
    and every one in kept {
      any clamping in clampings { bypasses(gone, clamping, one) }
    }
}

proof fn bypassing_keeps_order(clampings: [Clamping], gone: Clamping, kept: [Clamping]) {
  require all_bypass(clampings, gone, kept)
  claim keeps_order(clampings, gone.id, kept)

  prove every ids: Ids {
    if has_all_followers(clampings, ids.all) { has_all_followers(kept, ids.all) }
  }

  prove every later: Id {
    every earlier: Id {
      if later != gone.id and earlier != gone.id and comes_after(clampings, later, earlier) {
        every ids: Ids {
          if ids.all.has(earlier) and has_all_followers(kept, ids.all) { ids.all.has(later) }
        }
      }
    }
  } by {
    prove every ids: Ids {
      if ids.all.has(earlier) and has_all_followers(kept, ids.all) { ids.all.has(later) }
    } by {
      wait_is_passed_on(clampings, gone, kept, ids, later, earlier)
    }
  }
}

// With the deleted clamping put back where it belongs, these ids have all their followers again.
proof fn wait_is_passed_on(
  clampings: [Clamping],
  gone: Clamping,
  kept: [Clamping],
  ids: Ids,
  later: Id,
  earlier: Id,
) {
  require all_bypass(clampings, gone, kept) and has_all_followers(kept, ids.all)
  require later != gone.id and earlier != gone.id and ids.all.has(earlier)
  claim ids.all.has(later) or not comes_after(clampings, later, earlier)

  others = ids.all.filter(id => id != gone.id)
  restored = if gone.after.any(id => ids.all.has(id)) { others + [gone.id] } else { others }
  prove every id: Id {
    restored.has(id)
      == if id == gone.id { gone.after.any(one => ids.all.has(one)) } else { ids.all.has(id) }
  }

  prove has_all_followers(clampings, restored)
}
