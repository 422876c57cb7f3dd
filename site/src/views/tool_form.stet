import ../rules/durations
import ../rules/editing
import ../rules/job { Life, Tool, ToolNumber }
import ../state/editor
import ../state/plan
import ./form_parts { FormDialog, NameField }

pub view ToolForm(original: Tool) {
  live is_new = not plan.job.tools.any(tool => tool.id == original.id)
  live without = editing.without_tool(plan.job, original.id)
  var name: Text = if @is_new { "" } else { original.name }
  var typed_number = "{original.number}"
  var typed_life: Text = original.life.map(seconds => durations.clock(seconds)) else ""
  var was_tried = false

  live number = ToolNumber.of(@typed_number.trim().parse_digits(10) else 0)
  live holder =
    plan.job.tools.first_where(tool => tool.id != original.id and @number == tool.number)

  live life = Life.of(durations.read_clock(@typed_life) else 0)
  live is_life_wrong = @life is none and not @typed_life.is_blank()

  fn save() {
    @was_tried = true
    chosen = @number else return
    if @name.is_blank() or @holder is not none or @is_life_wrong { return }
    editor.save(editing.with_tool(plan.job, Tool {
      ..original,
      name: @name.trim(),
      number: chosen,
      life: @life,
    }))
  }

  <FormDialog
    noun="tool"
    is_new={@is_new}
    kept_because={
      if @without is none {
        form_parts.why_kept(plan.job.cuts.count(cut => cut.tool == original.id))
      } else {
        none
      }
    }
    on.save={save()}
    on.delete={editor.delete(original.name, @without else return)}
  >
    <div class="fields">
      <NameField name={edit @name} was_tried={@was_tried} example="Ø10 end mill"/>
      <label>
        "Tool number"
        <input
          aria-label="Tool number"
          inputmode="numeric"
          autocomplete="off"
          value={edit @typed_number}
        />
        if @was_tried and @number is none {
          <small class="field-error" role="alert">"Write a whole number, from 1 up."</small>
        } else if @holder is some(other) {
          <small class="field-error" role="alert">
            "T{other.number} is already the {other.name}."
          </small>
        }
      </label>
      <label>
        "Life"
        <input
          aria-label="Life"
          autocomplete="off"
          value={edit @typed_life}
          aria-invalid={@was_tried and @is_life_wrong}
        />
        if @was_tried and @is_life_wrong {
          <small class="field-error" role="alert">
            "Write it as 90 or 1:30, from 0:01 to 24 hours."
          </small>
        } else {
          <small>"Its time in cut, or blank if it never wears"</small>
        }
      </label>
    </div>
  </FormDialog>
}
