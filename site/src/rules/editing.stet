// Changes to a job. Each returns a new job, in which nothing refers to what has gone.
import ./clamping_order { comes_after }
import ./job { Clamping, Cut, Id, Job, Surface, Tool }
import ./nesting { Level }
import ./waits { leads_to, must_precede }

// The two jobs have the same cuts, and each waits for the same others.
spec fn has_same_order(job: Job, changed: Job) -> Bool {
  changed.cuts == job.cuts and every first in job.cuts {
    every second in job.cuts {
      must_precede(changed, first, second) == must_precede(job, first, second)
    }
  }
}

// This cut is as given, and the others are as they were, wherever each is written.
pub spec fn has_just_put(job: Job, cut: Cut, changed: Job) -> Bool {
  changed == Job { ..job, cuts: changed.cuts } and every other: Cut {
    changed.cuts.has(other) == (other == cut or (other.id != cut.id and job.cuts.has(other)))
  }
}

// Each `with_` function replaces the thing that has the same id, or else adds it at the end.
pub fn with_cut(job: Job, cut: Cut) -> Job {
  claim has_just_put(job, cut, result)

  Job { ..job, cuts: put(job.cuts, cut, other => other.id == cut.id) }
}

pub fn with_tool(job: Job, tool: Tool) -> Job {
  claim has_same_order(job, result) and result.tools.has(tool)
  claim result == Job { ..job, tools: result.tools }
  claim every other in job.tools { other.id == tool.id or result.tools.has(other) }

  Job { ..job, tools: put(job.tools, tool, other => other.id == tool.id) }
}

pub fn with_clamping(job: Job, clamping: Clamping) -> Job {
  claim result == Job { ..job, clampings: result.clampings } and result.clampings.has(clamping)
  claim every other in job.clampings { other.id == clamping.id or result.clampings.has(other) }

  Job { ..job, clampings: put(job.clampings, clamping, other => other.id == clamping.id) }
}

pub fn with_surface(job: Job, surface: Surface) -> Job {
  claim has_same_order(job, result) and result.surfaces.has(surface)
  claim result == Job { ..job, surfaces: result.surfaces }
  claim every other in job.surfaces { other.id == surface.id or result.surfaces.has(other) }

  Job { ..job, surfaces: put(job.surfaces, surface, other => other.id == surface.id) }
}

fn put<T: Copy + Owned>(items: [T], item: T, is_replaced: fn(T) -> Bool) -> List<T> {
  var changed: List<T> = items
  if items.find_where(is_replaced) is some(at) { changed[at] = item } else { changed.push(item) }
  changed
}

// Whatever waited for this cut now waits for what it waited for, whether those waits were written
// or came from a surface or a clamping. Otherwise deleting a semi-finish would quietly let the
// finish run before the roughing, and deleting the cut that removes the stock could let Op 20 start
// during Op 10.
pub fn without_cut(job: Job, gone: Cut) -> Job {
  require job.cuts.has(gone)
  spec kept = job.cuts.filter(cut => cut.id != gone.id)

  // Only that cut goes, and the others change in nothing but what they come after.
  claim result == Job { ..job, cuts: result.cuts } and result.cuts.size == kept.size
  claim every at, cut in result.cuts { Cut { ..cut, after: kept[at].after } == kept[at] }

  // No wait is lost or made up.
  claim every a, first in result.cuts {
    every b, second in result.cuts {
      is_rightly_bound(job, gone, kept[a], kept[b], must_precede(result, first, second))
    }
  }

  // A wait that the clampings' order gives is only written out if it was written on both sides.
  claim every at, cut in result.cuts {
    every first in kept {
      if cut.after.has(first.id) and comes_after(job.clampings, cut.clamping, first.clamping) {
        kept[at].after.has(first.id) or (kept[at].after.has(gone.id) and gone.after.has(first.id))
      }
    }
  }

  cuts = job.cuts.filter(cut => cut.id != gone.id).map(cut => rewired(job, gone, cut))
  Job { ..job, cuts }
}

// `is_bound` is whether the second cut waits for the first, once `gone` has been deleted. It has to
// if it did directly, or by way of `gone`, and otherwise it mustn't. But two cuts that each waited
// for the other were in no order, so they keep a wait by way of `gone` only if it was all written.
spec fn is_rightly_bound(job: Job, gone: Cut, first: Cut, second: Cut, is_bound: Bool) -> Bool {
  was_indirect =
    first.id != second.id and must_precede(job, first, gone) and must_precede(job, gone, second)
  was_written = gone.after.has(first.id) and second.after.has(gone.id)
  is_bound
    == (must_precede(job, first, second)
      or (was_indirect and (was_written or not leads_to(job, second, first))))
}

fn rewired(job: Job, gone: Cut, cut: Cut) -> Cut {
  proved require job.cuts.has(cut)
  claim result == Cut { ..cut, after: result.after }
  claim every first in job.cuts {
    if first.id != gone.id {
      result.after.has(first.id)
        == (cut.after.has(first.id) or inherits(job, gone, cut, first, leads_to(job, cut, first)))
    }
  }

  if not must_precede(job, gone, cut) { return cut }
  behind = waits.with_all_that_wait(job, cut)
  inherited = job.cuts.filter(first => inherits(job, gone, cut, first, behind.has(first)))

  // No two cuts have the same id, so passing on one's id passes on no other.
  prove every first in job.cuts {
    inherited.map(other => other.id).has(first.id) == inherited.has(first)
  }

  Cut { ..cut, after: cut.after.filter(id => id != gone.id) + inherited.map(first => first.id) }
}

// `is_mutual` is whether `first` also waits for `cut`, however indirectly. Writing the wait down
// would then keep a circle that the deletion should break.
fn inherits(job: Job, gone: Cut, cut: Cut, first: Cut, is_mutual: Bool) -> Bool {
  if first.id == cut.id or cut.after.has(first.id) { return false }
  if cut.after.has(gone.id) and gone.after.has(first.id) { return true }
  must_precede(job, first, gone)
    and must_precede(job, gone, cut)
    and not must_precede(job, first, cut)
    and not is_mutual
}

// Returns the cuts on which a change has written a wait that they didn't have.
pub fn given_waits(job: Job, changed: Job) -> List<Cut> {
  claim every cut in changed.cuts {
    every before in job.cuts {
      if before.id == cut.id {
        result.has(cut) == any id in cut.after { not before.after.has(id) }
      }
    }
  }

  changed.cuts.filter(cut => {
    job.cuts.any(before => before.id == cut.id and cut.after.any(id => not before.after.has(id)))
  })
}

// These three return none while the thing is in use. A job keeps at least one tool and one
// clamping, so that a cut can always be added.
pub fn without_tool(job: Job, id: Id) -> Job? {
  claim if result is some(changed) { has_same_order(job, changed) }

  if job.tools.size == 1 or job.cuts.any(cut => cut.tool == id) { return none }
  Job { ..job, tools: job.tools.filter(tool => tool.id != id) }
}

// The clampings that came after this one now come after those that it did.
pub fn without_clamping(job: Job, id: Id) -> Job? {
  claim if result is some(changed) { has_same_order(job, changed) }

  // That holds for a clamping that has no cuts yet, too.
  claim if result is some(changed) {
    clamping_order.keeps_order(job.clampings, id, changed.clampings)
  }

  if job.clampings.size == 1 or job.cuts.any(cut => cut.clamping == id) { return none }
  gone = job.clampings.first_where(clamping => clamping.id == id) else return job
  Job { ..job, clampings: clamping_order.without(job.clampings, gone) }
}

pub fn without_surface(job: Job, id: Id) -> Job? {
  claim if result is some(changed) { has_same_order(job, changed) }

  if job.clampings.any(clamping => clamping.grips.has(id)) { return none }
  if job.cuts.any(cut => cut.removes.has(id)) { return none }
  Job { ..job, surfaces: job.surfaces.filter(surface => surface.id != id) }
}

// Moves a cut to just before another in the written order, or to the end.
pub fn with_cut_before(job: Job, cut: Cut, next: Id?) -> Job {
  claim has_just_put(job, cut, result)

  if next == cut.id { return with_cut(job, cut) }
  var cuts = job.cuts.filter(other => other.id != cut.id)
  cuts.insert(cuts.find_where(other => next == other.id) else cuts.size, cut)
  Job { ..job, cuts }
}

// They're the same cut, with the same written waits and removals, though it may be made elsewhere.
pub spec fn is_same_work(cut: Cut, moved: Cut) -> Bool {
  moved == Cut { ..cut, clamping: moved.clamping, position: moved.position, tool: moved.tool }
}

// Returns the cut as it would be in the same group as `model`, at each of these levels.
pub fn nested_with(take cut: Cut, model: Cut, levels: [Level]) -> Cut {
  claim is_same_work(cut, result)

  Cut {
    ..cut,
    clamping: if levels.has(:clamping) { model.clamping } else { cut.clamping },
    position: if levels.has(:position) { model.position } else { cut.position },
    tool: if levels.has(:tool) { model.tool } else { cut.tool },
  }
}

// Returns the cuts that this one could be told to wait for, which are those that don't wait for it.
pub fn possible_predecessors(job: Job, id: Id) -> List<Cut> {
  // All that an offered cut comes after is offered too, so no written wait leads back to this one.
  claim every cut in result {
    cut.id != id and every needed in cut.after { result.any(other => other.id == needed) }
  }

  var followers: List<Id> = [id]
  while job.cuts.first_where(
    cut => not followers.has(cut.id) and cut.after.any(needed => followers.has(needed))
  ) is some(cut) {
    followers.push(cut.id)
  }

  job.cuts.filter(cut => not followers.has(cut.id))
}

pub fn first_unused(numbers: [Int]) -> Int {
  claim result >= 1 and not numbers.has(result)

  var number = 1
  while numbers.has(number) { number += 1 }
  number
}
