// Changes to a job. Each returns a new job, in which nothing refers to what has gone.
import ./job { Clamping, Cut, Id, Job, Surface, Tool }
import ./nesting { Level }

// Each `with_` function replaces the thing that has the same id, or else adds it at the end.
pub fn with_cut(job: Job, cut: Cut) -> Job {
  Job { ..job, cuts: put(job.cuts, cut, other => other.id == cut.id) }
}

pub fn with_tool(job: Job, tool: Tool) -> Job {
  Job { ..job, tools: put(job.tools, tool, other => other.id == tool.id) }
}

pub fn with_clamping(job: Job, clamping: Clamping) -> Job {
  Job { ..job, clampings: put(job.clampings, clamping, other => other.id == clamping.id) }
}

pub fn with_surface(job: Job, surface: Surface) -> Job {
  Job { ..job, surfaces: put(job.surfaces, surface, other => other.id == surface.id) }
}

fn put<T: Copy + Owned>(items: [T], item: T, is_replaced: fn(T) -> Bool) -> List<T> {
  var changed: List<T> = items
  if items.find_where(is_replaced) is some(at) { changed[at] = item } else { changed.push(item) }
  changed
}

// Whatever waited for this cut now waits for what it waited for. Otherwise deleting a semi-finish
// would quietly let the finish run before the roughing.
pub fn without_cut(job: Job, gone: Cut) -> Job {
  cuts = job.cuts.filter(cut => cut.id != gone.id).map(cut => {
    if not cut.after.has(gone.id) { return cut }
    inherited = gone.after.filter(id => id != cut.id and not cut.after.has(id))
    Cut { ..cut, after: cut.after.filter(id => id != gone.id) + inherited }
  })

  Job { ..job, cuts }
}

// These three return none while the thing is in use. A job keeps at least one tool and one
// clamping, so that a cut can always be added.
pub fn without_tool(job: Job, id: Id) -> Job? {
  if job.tools.size == 1 or job.cuts.any(cut => cut.tool == id) { return none }
  Job { ..job, tools: job.tools.filter(tool => tool.id != id) }
}

pub fn without_clamping(job: Job, id: Id) -> Job? {
  if job.clampings.size == 1 or job.cuts.any(cut => cut.clamping == id) { return none }
  Job { ..job, clampings: job.clampings.filter(clamping => clamping.id != id) }
}

pub fn without_surface(job: Job, id: Id) -> Job? {
  if job.clampings.any(clamping => clamping.grips.has(id)) { return none }
  if job.cuts.any(cut => cut.removes.has(id)) { return none }
  Job { ..job, surfaces: job.surfaces.filter(surface => surface.id != id) }
}

// Moves a cut to just before another in the written order, or to the end.
pub fn with_cut_before(job: Job, cut: Cut, next: Id?) -> Job {
  if next == cut.id { return with_cut(job, cut) }
  var cuts = job.cuts.filter(other => other.id != cut.id)
  cuts.insert(cuts.find_where(other => next == other.id) else cuts.size, cut)
  Job { ..job, cuts }
}

// Returns the cut as it would be in the same group as `model`, at each of these levels.
pub fn nested_with(take cut: Cut, model: Cut, levels: [Level]) -> Cut {
  Cut {
    ..cut,
    clamping: if levels.has(:clamping) { model.clamping } else { cut.clamping },
    position: if levels.has(:position) { model.position } else { cut.position },
    tool: if levels.has(:tool) { model.tool } else { cut.tool },
  }
}

// Returns the cuts that this one could be told to wait for, which are those that don't wait for it.
pub fn possible_predecessors(job: Job, id: Id) -> List<Cut> {
  var followers: List<Id> = [id]
  while job.cuts.first_where(
    cut => not followers.has(cut.id) and cut.after.any(needed => followers.has(needed))
  ) is some(cut) {
    followers.push(cut.id)
  }

  job.cuts.filter(cut => not followers.has(cut.id))
}

pub fn first_unused(numbers: [Int]) -> Int {
  claim result >= 1 and not numbers.has(result)

  var number = 1
  while numbers.has(number) { number += 1 }
  number
}
