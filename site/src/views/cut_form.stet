import icons { Icon }
import widgets/combobox { Option }
import ../rules/durations
import ../rules/editing
import ../rules/faces { Face, Position }
import ../rules/job { Cut }
import ../rules/problems
import ../rules/readings
import ../rules/wording
import ../state/editor
import ../state/plan
import ./form_parts { FaceField, FormDialog, NameField, Predecessors, SurfaceBoxes, TextField }

pub view CutForm(original: Cut) {
  live is_new = not plan.job.cuts.any(cut => cut.id == original.id)
  var draft = original
  var typed_name: Text = if @is_new { "" } else { original.name }
  var typed_time = durations.clock(original.seconds)
  var typed_wait = ""
  var was_tried = false

  live name = readings.name(@typed_name)
  live seconds = readings.time(@typed_time)
  live after = readings.waits(@draft.after, @typed_wait)

  fn save() {
    @was_tried = true
    if @name is :good(name) and @seconds is :good(seconds) and @after is :good(after) {
      editor.save(editing.with_cut(plan.job, Cut { ..@draft, name, seconds, after }))
    }
  }

  <FormDialog
    noun="cut"
    is_new={@is_new}
    on.save={save()}
    on.delete={editor.delete(original.name, editing.without_cut(plan.job, original))}
  >
    <div class="fields">
      <NameField
        typed={edit @typed_name}
        complaint={@name.complaint(@was_tried)}
        example="Rough the pocket"
      />
      <TextField
        label="Time for one part"
        typed={edit @typed_time}
        complaint={@seconds.complaint(@was_tried)}
        hint="Seconds, or m:ss"
      />
      <Placing cut={edit @draft}/>
    </div>
    if not problems.is_reachable(plan.job, @draft) {
      <p class="alert warning" role="status">
        <Icon name={icons.triangle_alert}/>
        "This cut is {wording.why_out_of_reach(plan.job, @draft)}."
      </p>
    }
    <Predecessors
      noun="cut"
      chosen={@draft.after.map(id => option_of(plan.job.cut(id)))}
      offered={editing.possible_predecessors(plan.job, original.id).map(option_of)}
      typed={edit @typed_wait}
      complaint={@after.complaint(@was_tried)}
      on.change={@draft.after = value}
    />
    <label>
      <input type="checkbox" aria-label="Run last" checked={edit @draft.runs_last}/>
      <span class="explained">
        "Run last"
        <small>
          "It waits for its clamping's unticked cuts, except any that must come after it."
        </small>
      </span>
    </label>
    <SurfaceBoxes legend="Removes these clamping surfaces" chosen={edit @draft.removes}/>
  </FormDialog>
}

view Placing(edit cut: Cut) {
  <label>
    "Clamping"
    <select aria-label="Clamping" value={edit @cut.clamping}>
      for clamping in plan.job.clampings { <option value="{clamping.id}">{clamping.name}</option> }
    </select>
  </label>
  <label>
    "Tool"
    <select aria-label="Tool" value={edit @cut.tool}>
      for tool in plan.job.tools { <option value="{tool.id}">{tool.label()}</option> }
    </select>
  </label>
  <label>
    "Table position"
    <select aria-label="Table position" value={edit @cut.position}>
      for position in Position.all { <option value={position.name}>{position.label}</option> }
    </select>
  </label>
  <FaceField
    label="Face of the part"
    face={@cut.face}
    choices={Face.all}
    on.choose={@cut.face = value}
  />
}

fn option_of(cut: Cut) -> Option { Option { value: "{cut.id}", label: cut.name } }
