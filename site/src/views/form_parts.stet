// The pieces that the forms share.
import text_search
import widgets/combobox { MultiSelect, Option }
import widgets/dialog
import ../rules/durations
import ../rules/faces { Face }
import ../rules/job { Id }
import ../state/editor
import ../state/plan

// A stray click outside doesn't close it, since that would lose what has been typed. `kept_because`
// says why the thing can't be deleted, if it can't.
pub view FormDialog(
  noun: Str,
  is_new: Bool,
  kept_because: Str? = none,
  children: view(),
  on.save,
  on.delete,
) {
  live title = if is_new { "New {noun}" } else { "Edit {noun}" }

  <dialog.AlertDialog class="editor" aria-label={@title} on.close={editor.close()}>
    <form on.submit={on.save()}>
      <h2>{@title}</h2>
      children()
      <footer>
        if not is_new {
          <div class="deleting">
            <button
              type="button"
              class="ghost danger"
              disabled={kept_because is not none}
              on.click={on.delete()}
            >
              "Delete"
            </button>
            if kept_because is some(reason) { <small>{reason}</small> }
          </div>
        }
        <button type="button" on.click={editor.close()}>"Cancel"</button>
        <button class="primary">"Save"</button>
      </footer>
    </form>
  </dialog.AlertDialog>
}

pub fn why_kept(cuts_using_it: Int) -> Text {
  if cuts_using_it == 0 {
    "A job needs one."
  } else {
    "Used by {cuts_using_it.with_noun("cut", "cuts")}."
  }
}

// Fields only complain once someone has tried to save.
pub view NameField(edit name: Text, was_tried: Bool, example: Str) {
  live is_wrong = was_tried and @name.is_blank()

  <label class="name">
    "Name"
    <input
      aria-label="Name"
      value={edit @name}
      placeholder={example}
      aria-invalid={@is_wrong}
      autocomplete="off"
      autofocus
    />
    if @is_wrong {
      <small class="field-error" role="alert">"Give it a name."</small>
    }
  </label>
}

pub const time_hint = "Write it as 90 or 1:30, up to 24 hours."

pub view TimeField(label: Str, edit text: Text, was_tried: Bool, hint: Str = "Seconds, or m:ss") {
  live is_wrong = was_tried and durations.read_clock(@text) is none

  <label>
    {label}
    <input aria-label={label} value={edit @text} aria-invalid={@is_wrong} autocomplete="off"/>
    if @is_wrong {
      <small class="field-error" role="alert">{time_hint}</small>
    } else {
      <small>{hint}</small>
    }
  </label>
}

pub view FaceField(label: Str, face: Face, choices: [Face], on.choose: Face) {
  <label>
    {label}
    <select aria-label={label} value={face} on.change={on.choose(value)}>
      for choice in choices { <option value={choice.name}>{choice.label}</option> }
    </select>
  </label>
}

// Each option's value is the id of a cut, or of a clamping. `typed` is what's in the field and
// hasn't been picked. Saving would drop it, so a form mustn't save unless it's blank.
pub view Predecessors(
  noun: Str,
  chosen: [Option],
  offered: [Option],
  edit typed: Text,
  was_tried: Bool,
  on.change: List<Id>,
) {
  live is_wrong = was_tried and not @typed.is_blank()

  <div class="predecessors">
    <label for="after">"Must come after"</label>
    <MultiSelect
      id="after"
      placeholder="Choose a {noun}"
      no_options="No other {noun} can come first."
      chosen={chosen}
      options={offered.filter(option => text_search.contains(option.label, @typed))}
      aria-invalid={@is_wrong}
      on.search={@typed = value}
      on.change={on.change(value.filter_map(option => option.value.to_int()))}
    />
    if @is_wrong {
      <small class="field-error" role="alert">
        "Pick it from the list, or clear what you typed."
      </small>
    }
  </div>
}

pub view SurfaceBoxes(legend: Str, edit chosen: List<Id>) {
  <fieldset class="boxes">
    <legend>{legend}</legend>
    for surface in plan.job.surfaces {
      <label>
        <input
          type="checkbox"
          checked={@chosen.has(surface.id)}
          on.change={@chosen = ticked(@chosen, surface.id, checked)}
        />
        {surface.name}
      </label>
    }
    if plan.job.surfaces.is_empty() { <small>"This job has no clamping surfaces."</small> }
  </fieldset>
}

pub fn ticked<T: Copy + Equal + Owned>(chosen: [T], item: T, is_ticked: Bool) -> List<T> {
  var others = chosen.filter(other => other != item)
  if is_ticked { others.push(item) }
  others
}
