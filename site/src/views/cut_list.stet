// The cuts in the order that they're written, which can be changed by dragging.
import unicode
import extra/sortable { Sortable }
import ../rules/durations { clock }
import ../rules/editing
import ../rules/job { Cut, Id }
import ../state/document
import ../state/editor
import ../state/plan
import ./listing { Entry, Listing }
import ./symbols

fn drop_cut(move: sortable.Move<Id>) {
  cut = plan.job.cuts.first_where(cut => cut.id == move.id) else return
  document.set_job(editing.with_cut_before(plan.job, cut, move.before))
}

pub view CutList() {
  <Listing
    title="Cuts"
    noun="cut"
    hint="Each is made on every part. Where nothing else decides, they run in this order."
    on.add={editor.add_cut()}
  >
    if plan.job.cuts.is_empty() {
      <p class="muted">"There are no cuts yet."</p>
    } else {
      <Sortable
        items={plan.job.cuts}
        id={cut => cut.id}
        name={cut => cut.name}
        label="Cuts as written"
        on.move={drop_cut(value)}
      >
        view row(cut) { <CutEntry cut={cut}/> }
      </Sortable>
    }
  </Listing>
}

view CutEntry(cut: Cut) {
  <Entry
    name={cut.name}
    detail={describe(cut)}
    aside={clock(cut.seconds)}
    on.edit={editor.open(:cut(cut))}
  >
    <span class="swatch" data-tint={symbols.tint(cut.tool)}></span>
  </Entry>
}

fn describe(cut: Cut) -> Text {
  var facts: List<Text> = [
    plan.job.clamping(cut.clamping).name,
    "{unicode.lower(cut.face.label)} at {cut.position.label}",
    plan.job.tool(cut.tool).label(),
  ]
  if not cut.after.is_empty() {
    facts.push("after {cut.after.map(id => plan.job.cut(id).name).join(", ")}")
  }

  if cut.runs_last { facts.push("runs last") }
  if not cut.removes.is_empty() { facts.push("removes {plan.job.surface_names(cut.removes)}") }
  facts.join(" · ")
}
