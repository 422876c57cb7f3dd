import widgets/combobox { Option }
import ../rules/clamping_order
import ../rules/durations
import ../rules/editing
import ../rules/faces { Face, Seating }
import ../rules/job { Clamping }
import ../rules/readings
import ../rules/wording
import ../state/editor
import ../state/plan
import ./form_parts { FaceField, FormDialog, NameField, Predecessors, SurfaceBoxes, TextField }
import ./scene { SeatedPart }

pub view ClampingForm(original: Clamping) {
  live is_new = not plan.job.clampings.any(clamping => clamping.id == original.id)
  live without = editing.without_clamping(plan.job, original.id)
  live cuts_using_it = plan.job.cuts.count(cut => cut.clamping == original.id)
  var draft = original
  var typed_name: Text = if @is_new { "" } else { original.name }
  var typed_changeover = durations.clock(original.changeover)
  var typed_loading = durations.clock(original.loading)
  var typed_wait = ""
  var was_tried = false

  live name = readings.name(@typed_name)
  live changeover = readings.time(@typed_changeover)
  live loading = readings.time(@typed_loading)
  live after = readings.waits(@draft.after, @typed_wait)

  fn save() {
    @was_tried = true
    if @name is :good(name)
        and @changeover is :good(changeover)
        and @loading is :good(loading)
        and @after is :good(after) {
      clamping = Clamping { ..@draft, name, changeover, loading, after }
      editor.save(editing.with_clamping(plan.job, clamping))
    }
  }

  <FormDialog
    noun="clamping"
    is_new={@is_new}
    kept_because={form_parts.why_kept(@without, @cuts_using_it)}
    on.save={save()}
    on.delete={editor.delete(original.name, @without else return)}
  >
    <NameField
      typed={edit @typed_name}
      complaint={@name.complaint(@was_tried)}
      example="Op 20, in soft jaws"
    />
    <div class="fields">
      <TextField
        label="Changeover"
        typed={edit @typed_changeover}
        complaint={@changeover.complaint(@was_tried)}
        hint="To get the fixture ready"
      />
      <TextField
        label="Loading"
        typed={edit @typed_loading}
        complaint={@loading.complaint(@was_tried)}
        hint="For each part"
      />
    </div>
    <Predecessors
      noun="clamping"
      chosen={@draft.after.map(id => option_of(plan.job.clamping(id)))}
      offered={clamping_order.possible_predecessors(plan.job.clampings, original.id).map(option_of)}
      typed={edit @typed_wait}
      complaint={@after.complaint(@was_tried)}
      on.change={@draft.after = value}
    />
    <SeatingFields seating={edit @draft.seating}/>
    <SurfaceBoxes legend="Holds the part by" chosen={edit @draft.grips}/>
  </FormDialog>
}

fn option_of(clamping: Clamping) -> Option {
  Option { value: "{clamping.id}", label: clamping.name }
}

view SeatingFields(edit seating: Seating) {
  // A turn can uncover faces, so each one starts from here, and not from the turn before.
  var by_hand = @seating

  fn set_by_hand(changed: Seating) {
    @by_hand = changed
    @seating = changed
  }

  fn turn(up: Face) {
    @seating = if up == @by_hand.up { @by_hand } else { @by_hand.with_up(up) }
  }

  <div class="seating">
    <SeatedPart seating={@seating}/>
    <div class="fields">
      <FaceField label="Facing up" face={@seating.up} choices={Face.all} on.choose={turn(value)}/>
      <FaceField
        label="Facing you"
        face={@seating.forward}
        choices={Face.all.filter(face => faces.are_adjacent(face, @seating.up))}
        on.choose={set_by_hand(Seating { ..@seating, forward: value })}
      />
      <small class="reach">"Reaches {wording.reach(@seating)}."</small>
    </div>
  </div>
  <fieldset class="boxes">
    <legend>"Covered by the fixture"</legend>
    for face in Face.all {
      <label>
        <input
          type="checkbox"
          checked={@seating.covered.has(face)}
          on.change={set_by_hand(Seating {
            ..@seating,
            covered: form_parts.ticked(@seating.covered, face, checked),
          })}
        />
        {face.label}
      </label>
    }
  </fieldset>
}
