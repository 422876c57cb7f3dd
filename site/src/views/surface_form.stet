import ../rules/editing
import ../rules/job { Surface }
import ../rules/readings
import ../state/editor
import ../state/plan
import ./form_parts { FormDialog, NameField }

pub view SurfaceForm(original: Surface) {
  live is_new = not plan.job.surfaces.any(surface => surface.id == original.id)
  live without = editing.without_surface(plan.job, original.id)
  var typed_name: Text = if @is_new { "" } else { original.name }
  var was_tried = false

  live name = readings.name(@typed_name)

  fn save() {
    @was_tried = true
    if @name is :good(name) {
      editor.save(editing.with_surface(plan.job, Surface { ..original, name }))
    }
  }

  <FormDialog
    noun="surface"
    is_new={@is_new}
    kept_because={if @without is none { "A clamping or a cut names it." } else { none }}
    on.save={save()}
    on.delete={editor.delete(original.name, @without else return)}
  >
    <NameField typed={edit @typed_name} complaint={@name.complaint(@was_tried)} example="Dovetail"/>
  </FormDialog>
}
