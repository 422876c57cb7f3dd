// The pieces that the forms share.
import text_search
import widgets/combobox { MultiSelect, Option }
import widgets/dialog
import ../rules/faces { Face }
import ../rules/job { Id, Job }
import ../state/editor
import ../state/plan

// A stray click outside doesn't close it, since that would lose what has been typed. `kept_because`
// says why the thing can't be deleted, if it can't.
pub view FormDialog(
  noun: Str,
  is_new: Bool,
  kept_because: Str? = none,
  children: view(),
  on.save,
  on.delete,
) {
  live title = if is_new { "New {noun}" } else { "Edit {noun}" }

  <dialog.AlertDialog class="editor" aria-label={@title} on.close={editor.close()}>
    <form on.submit={on.save()}>
      <h2>{@title}</h2>
      children()
      <footer>
        if not is_new {
          <div class="deleting">
            <button
              type="button"
              class="ghost danger"
              disabled={kept_because is not none}
              on.click={on.delete()}
            >
              "Delete"
            </button>
            if kept_because is some(reason) { <small>{reason}</small> }
          </div>
        }
        <button type="button" on.click={editor.close()}>"Cancel"</button>
        <button class="primary">"Save"</button>
      </footer>
    </form>
  </dialog.AlertDialog>
}

// For a tool or a clamping. `without` is the job once that's deleted, or none if it can't be.
pub fn why_kept(without: Job?, cuts_using_it: Int) -> Text? {
  if without is not none { return none }
  if cuts_using_it == 0 { return "A job needs one." }
  "Used by {cuts_using_it.with_noun("cut", "cuts")}."
}

// A complaint takes the place of the hint. With `marks_input`, it also marks the input as wrong.
pub view TextField(
  label: Str,
  edit typed: Text,
  complaint: Str?,
  hint: Str = "",
  marks_input: Bool = true,
  ...input,
) {
  <label>
    {label}
    <input
      aria-label={label}
      value={edit @typed}
      aria-invalid={if marks_input { complaint is not none } else { none }}
      autocomplete="off"
      ...
    />
    if complaint is some(words) {
      <Complaint words={words}/>
    } else if not hint.is_empty() {
      <small>{hint}</small>
    }
  </label>
}

view Complaint(words: Str) { <small class="field-error" role="alert">{words}</small> }

pub view NameField(edit typed: Text, complaint: Str?, example: Str) {
  <TextField
    label="Name"
    typed={edit @typed}
    complaint={complaint}
    placeholder={example}
    autofocus
  />
}

pub view FaceField(label: Str, face: Face, choices: [Face], on.choose: Face) {
  <label>
    {label}
    <select aria-label={label} value={face} on.change={on.choose(value)}>
      for choice in choices { <option value={choice.name}>{choice.label}</option> }
    </select>
  </label>
}

// Each option's value is the id of a cut, or of a clamping. `typed` is what's in the field and
// hasn't been picked.
pub view Predecessors(
  noun: Str,
  chosen: [Option],
  offered: [Option],
  edit typed: Text,
  complaint: Str?,
  on.change: List<Id>,
) {
  <div class="predecessors">
    <label for="after">"Must come after"</label>
    <MultiSelect
      id="after"
      placeholder="Choose a {noun}"
      no_options="No other {noun} can come first."
      chosen={chosen}
      options={offered.filter(option => text_search.contains(option.label, @typed))}
      aria-invalid={complaint is not none}
      on.search={@typed = value}
      on.change={on.change(value.filter_map(option => option.value.to_int()))}
    />
    if complaint is some(words) { <Complaint words={words}/> }
  </div>
}

pub view SurfaceBoxes(legend: Str, edit chosen: List<Id>) {
  <fieldset class="boxes">
    <legend>{legend}</legend>
    for surface in plan.job.surfaces {
      <label>
        <input
          type="checkbox"
          checked={@chosen.has(surface.id)}
          on.change={@chosen = ticked(@chosen, surface.id, checked)}
        />
        {surface.name}
      </label>
    }
    if plan.job.surfaces.is_empty() { <small>"This job has no clamping surfaces."</small> }
  </fieldset>
}

pub fn ticked<T: Copy + Equal + Owned>(chosen: [T], item: T, is_ticked: Bool) -> List<T> {
  var others = chosen.filter(other => other != item)
  if is_ticked { others.push(item) }
  others
}
