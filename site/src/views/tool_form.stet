import ../rules/durations
import ../rules/editing
import ../rules/job { Tool }
import ../rules/readings
import ../state/editor
import ../state/plan
import ./form_parts { FormDialog, NameField, TextField }

pub view ToolForm(original: Tool) {
  live is_new = not plan.job.tools.any(tool => tool.id == original.id)
  live without = editing.without_tool(plan.job, original.id)
  live cuts_using_it = plan.job.cuts.count(cut => cut.tool == original.id)
  var typed_name: Text = if @is_new { "" } else { original.name }
  var typed_number = "{original.number}"
  var typed_life: Text = original.life.map(seconds => durations.clock(seconds)) else ""
  var was_tried = false

  live name = readings.name(@typed_name)
  live number = readings.tool_number(plan.job, original.id, @typed_number)
  live life = readings.life(@typed_life)

  fn save() {
    @was_tried = true
    if @name is :good(name) and @number is :good(number) and @life is :good(life) {
      editor.save(editing.with_tool(plan.job, Tool { ..original, name, number, life }))
    }
  }

  <FormDialog
    noun="tool"
    is_new={@is_new}
    kept_because={form_parts.why_kept(@without, @cuts_using_it)}
    on.save={save()}
    on.delete={editor.delete(original.name, @without else return)}
  >
    <div class="fields">
      <NameField
        typed={edit @typed_name}
        complaint={@name.complaint(@was_tried)}
        example="Ø10 end mill"
      />
      <TextField
        label="Tool number"
        typed={edit @typed_number}
        complaint={@number.complaint(@was_tried)}
        marks_input={false}
        inputmode="numeric"
      />
      <TextField
        label="Life"
        typed={edit @typed_life}
        complaint={@life.complaint(@was_tried)}
        hint="Its time in cut, or blank if it never wears"
      />
    </div>
  </FormDialog>
}
