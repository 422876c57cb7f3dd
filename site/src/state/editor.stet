// Which form is open. A form works on its own copy, and the job only changes when that's saved.
import widgets/toasts
import ../rules/editing
import ../rules/faces
import ../rules/job { Clamping, Cut, Job, Surface, Tool }
import ../rules/nesting { Level }
import ./document
import ./plan
import ./playhead

pub type Subject = cut(Cut) | tool(Tool) | clamping(Clamping) | surface(Surface)

var opened: (Subject, Job)? = none

// A form was filled in from one job, so it closes if another tab changes that.
pub live subject: Subject? = if @opened is some((shown, from)) and from == plan.job {
  shown
} else {
  none
}

task tell_of_closing {
  run while @opened is not none and @subject is none

  toasts.show("The job was changed in another tab, so the form was closed.", kind: :warning)
  close()
}

pub fn open(chosen: Subject) {
  playhead.pause()
  @opened = (chosen, plan.job)
}

pub fn close() { @opened = none }

pub fn save(changed: Job) {
  close()
  document.set_job(changed)
}

pub fn delete(name: Str, changed: Job) {
  passed_on = match editing.given_waits(plan.job, changed) {
    [] => ""
    [cut] => " Its waits were passed on to “{cut.name}”."
    cuts => " Its waits were passed on to {cuts.size} cuts."
  }

  toasts.show("Deleted “{name}”.{passed_on} Undo brings it back.")
  save(changed)
}

// The new cut begins in the same groups as `model`, at these levels, and otherwise as the job's
// last.
pub fn add_cut(model: Cut? = none, levels: [Level] = []) {
  var cut = Cut {
    id: editing.first_unused(plan.job.cuts.map(other => other.id)),
    name: "New cut",
    clamping: plan.job.cuts.last()?.clamping else plan.job.clampings[0].id,
    position: :a0,
    tool: plan.job.cuts.last()?.tool else plan.job.tools[0].id,
    face: :top,
    seconds: 30,
    runs_last: false,
  }

  if model is some(neighbor) { cut = editing.nested_with(cut, neighbor, levels) }
  cut.face = plan.job.clamping(cut.clamping).seating.facing_spindle(cut.position)
  open(:cut(cut))
}

pub fn add_tool() {
  id = editing.first_unused(plan.job.tools.map(tool => tool.id))
  number = editing.first_unused(plan.job.tools.map(tool => tool.number))
  open(:tool(Tool { id, number, name: "New tool" }))
}

pub fn add_surface() {
  id = editing.first_unused(plan.job.surfaces.map(surface => surface.id))
  open(:surface(Surface { id, name: "New surface" }))
}

// A new clamping is most often the last one, turned over, and comes after it.
pub fn add_clamping() {
  last = plan.job.clampings[plan.job.clampings.size - 1]
  id = editing.first_unused(plan.job.clampings.map(clamping => clamping.id))
  seating = last.seating.with_up(faces.opposite(last.seating.up))
  open(:clamping(Clamping {
    ..last,
    id,
    name: "New clamping",
    seating,
    grips: [],
    after: [last.id],
  }))
}
