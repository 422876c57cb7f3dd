// The sequence as an outline, in the order that the machine runs it.
import icons { Icon }
import extra/tree_view
import extra/tree_view/movable { Movable }
import extra/viewers/trees
import widgets/toasts
import ../rules/durations { clock }
import ../rules/nesting { Level }
import ../rules/outline { Line }
import ../rules/regroup { regroup }
import ../rules/step { Step }
import ../rules/timing { Spell }
import ../rules/wording
import ../state/document
import ../state/editor
import ../state/plan
import ../state/playhead
import ./symbols

// This is where plan_screen.css puts the outline in a column of its own.
const wide_layout = "(min-width: 1100px)"

live playing_id = playhead.step.map(step => outline.step_id(step))
live lines = outline.lines(plan.schedule.steps, plan.grouping.nesting)
live lines_by_id = Map.of(@lines, line => (line.id, line))

fn item_of(line: Line) -> trees.Item {
  trees.Item { id: line.id, label: line.label(plan.job, plan.schedule.steps), starts_open: true }
}

fn show_line(id: Str) {
  line = @lines_by_id.get(id) else return
  playhead.go_to_step(line.from)
}

fn drop_line(move: movable.Move) {
  line = @lines_by_id.get(move.id) else return
  drop = outline.Drop {
    line,
    parent: @lines_by_id.get(move.parent else ""),
    next: @lines_by_id.get(move.before else ""),
  }

  changed = outline.after_drop(plan.job, plan.schedule.steps, plan.grouping.nesting, drop)
  if regroup(changed, plan.grouping) == plan.schedule.steps {
    toasts.show("That stays where it is, because the nesting or the required order puts it there.")
  } else {
    document.set_job(changed)
  }
}

pub view OutlinePanel() {
  live content = trees.from_records(@lines, line => item_of(line), line => line.parent)

  // The tree scrolls to its selection. Where it's below the machine and not beside it, that would
  // drag the page away from the picture, so there it isn't told of the playhead.
  var is_beside = Window.matches_media(wide_layout)
  live selected = if @is_beside { @playing_id } else { none }
  live tree = tree_view.tree(@content, selected: @selected, on.select: show_line(value))

  task watch_layout {
    loop {
      await Window.wait_for(["resize"])
      @is_beside = Window.matches_media(wide_layout)
    }
  }

  <section class="outline panel" aria-label="Outline">
    <header>
      <h2>
        "Outline "
        <small>
          "{plan.job.cuts.size.with_noun("cut", "cuts")} × {plan.job.parts.with_noun("part", "parts")}"
        </small>
      </h2>
      <button class="small" on.click={editor.add_cut()}>
        <Icon name={icons.plus}/>"Add a cut"
      </button>
    </header>
    if @lines.is_empty() {
      <p class="nothing">
        "Add the first cut, and it will be made on every part. Tools and clampings are under Job."
      </p>
    } else {
      <Movable tree={@tree} label="Sequence" class="rows" on.move={drop_line(value)}>
        view text(row) {
          if @lines_by_id.get(row.id) is some(line) { <LineText line={line} label={row.label}/> }
        }
        view buttons(row) {
          if @lines_by_id.get(row.id) is some(line) { <LineButton line={line} label={row.label}/> }
        }
      </Movable>
    }
  </section>
}

view LineButton(line: Line, label: Str) {
  cut = plan.schedule.steps.get(line.from)?.cut.value else return

  if line.level is none {
    <button
      class="ghost icon small"
      aria-label="Edit {label}"
      data-tip="Edit this cut"
      on.click={editor.open(:cut(cut))}
    >
      <Icon name={icons.pencil}/>
    </button>
  } else {
    <button
      class="ghost icon small"
      aria-label="Add a cut under {label}"
      data-tip="Add a cut here"
      on.click={editor.add_cut(model: cut, levels: line.levels_fixed(plan.grouping.nesting))}
    >
      <Icon name={icons.plus}/>
    </button>
  }
}

view LineText(line: Line, label: Str) {
  step = plan.schedule.steps.get(line.from) else return

  <span class="line" class.group={line.level is not none} class.playing={@playing_id == line.id}>
    if line.level is some(level) {
      <Symbol level={level} step={step}/>
      <span class="name">{label}</span>
      if line.visit > 1 {
        <span class="tag again" data-tip="Some of this group had to wait for other cuts">
          "again"
        </span>
      }
    } else {
      <Symbol level={:tool} step={step}/>
      <span class="name">{label}</span>
      <span class="tag">{innermost_name(step)}</span>
    }
    <Flag line={line}/>
    <span class="changes">
      if line.level is none {
        for spell in plan.schedule.spells_of(line.from) key spell.activity {
          if spell.activity != :cutting { <Change spell={spell}/> }
        }
      }
    </span>
    <span class="time">{clock(seconds_of(line))}</span>
  </span>
}

view Symbol(level: Level, step: Step) {
  if level == :tool {
    <span class="swatch" data-tint={symbols.tint(step.cut.tool)}></span>
  } else {
    <Icon name={symbols.of_level(level)}/>
  }
}

// A group shows the first problem inside it, so that closing it hides nothing.
view Flag(line: Line) {
  problems =
    plan.problems_by_step[line.from..line.to].first_where(found => not found.is_empty()) else return

  <span
    class="flag"
    role="img"
    aria-label={wording.headline(problems[0])}
    data-tip="{wording.explain(plan.job, problems[0])}"
  >
    <Icon name={icons.triangle_alert}/>
  </span>
}

view Change(spell: Spell) {
  live words = "{wording.doing(plan.job, plan.schedule.steps, spell)}, {clock(spell.seconds)}"

  <span class="change" role="img" aria-label={@words} data-tip="{@words}">
    <Icon name={symbols.of_activity(spell.activity)}/>
  </span>
}

fn innermost_name(step: Step) -> Text {
  match plan.grouping.nesting[3] {
    :tool => "T{plan.job.tool(step.cut.tool).number}"
    level => outline.group_name(plan.job, level, step)
  }
}

// A cut shows its own time. A group shows all of its time, with the changes that lead into it.
fn seconds_of(line: Line) -> Int {
  if line.level is none { return plan.schedule.steps[line.from].cut.seconds }
  plan.schedule.seconds_between(line.from, line.to)
}
