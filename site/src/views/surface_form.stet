import ../rules/editing
import ../rules/job { Surface }
import ../state/editor
import ../state/plan
import ./form_parts { FormDialog, NameField }

pub view SurfaceForm(original: Surface) {
  live is_new = not plan.job.surfaces.any(surface => surface.id == original.id)
  live without = editing.without_surface(plan.job, original.id)
  var name: Text = if @is_new { "" } else { original.name }
  var was_tried = false

  fn save() {
    @was_tried = true
    if @name.is_blank() { return }
    editor.save(editing.with_surface(plan.job, Surface { ..original, name: @name.trim() }))
  }

  <FormDialog
    noun="surface"
    is_new={@is_new}
    kept_because={if @without is none { "A clamping or a cut names it." } else { none }}
    on.save={save()}
    on.delete={editor.delete(original.name, @without else return)}
  >
    <NameField name={edit @name} was_tried={@was_tried} example="Dovetail"/>
  </FormDialog>
}
