import ../rules/editing
import ../rules/job { Tool, ToolNumber }
import ../state/editor
import ../state/plan
import ./form_parts { FormDialog, NameField }

pub view ToolForm(original: Tool) {
  live is_new = not plan.job.tools.any(tool => tool.id == original.id)
  live without = editing.without_tool(plan.job, original.id)
  var name: Text = if @is_new { "" } else { original.name }
  var typed_number = "{original.number}"
  var was_tried = false

  live number = ToolNumber.of(@typed_number.trim().parse_digits(10) else 0)
  live holder =
    plan.job.tools.first_where(tool => tool.id != original.id and @number == tool.number)

  fn save() {
    @was_tried = true
    chosen = @number else return
    if @name.is_blank() or @holder is not none { return }
    editor.save(editing.with_tool(plan.job, Tool {
      ..original,
      name: @name.trim(),
      number: chosen,
    }))
  }

  <FormDialog
    noun="tool"
    is_new={@is_new}
    kept_because={
      if @without is none {
        form_parts.why_kept(plan.job.cuts.count(cut => cut.tool == original.id))
      } else {
        none
      }
    }
    on.save={save()}
    on.delete={editor.delete(original.name, @without else return)}
  >
    <div class="fields">
      <NameField name={edit @name} was_tried={@was_tried} example="Ø10 end mill"/>
      <label>
        "Tool number"
        <input
          aria-label="Tool number"
          inputmode="numeric"
          autocomplete="off"
          value={edit @typed_number}
        />
        if @was_tried and @number is none {
          <small class="field-error" role="alert">"Write a whole number, from 1 up."</small>
        } else if @holder is some(other) {
          <small class="field-error" role="alert">
            "T{other.number} is already the {other.name}."
          </small>
        }
      </label>
    </div>
  </FormDialog>
}
