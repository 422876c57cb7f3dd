// The four levels, to drag or swap into another order.
import icons { Icon }
import extra/sortable { Sortable }
import ../rules/job { Job, PartCount, max_parts }
import ../rules/nesting { Grouping, Level, Nesting }
import ../state/document
import ../state/plan
import ./symbols

fn nest(levels: List<Level>) {
  document.set_grouping(Grouping { ..plan.grouping, nesting: Nesting(levels) })
}

fn drop_level(move: sortable.Move<Level>) {
  var levels: List<Level> = copy plan.grouping.nesting
  move.apply(edit levels, level => level)
  nest(levels)
}

fn swap_with_next(at: Size) {
  var levels: List<Level> = copy plan.grouping.nesting
  levels.swap(at, at + 1)
  nest(levels)
}

fn add_parts(more: Int) {
  parts = PartCount.of(plan.job.parts + more) else return
  document.set_job(Job { ..plan.job, parts })
}

pub view NestingBar() {
  <section class="nesting-bar" aria-label="Nesting">
    <div>
      <h2>"Nest the cuts " <small>"Drag or swap the levels. The outermost is first."</small></h2>
      <Levels/>
    </div>
    <label class="keep-order">
      <input
        type="checkbox"
        role="switch"
        aria-label="Keep the required order"
        checked={plan.grouping.keeps_order}
        on.change={document.set_grouping(Grouping { ..plan.grouping, keeps_order: checked })}
      />
      <span>
        "Keep the required order"
        <small>
          if plan.grouping.keeps_order {
            "A cut waits its turn, even if that splits a group."
          } else {
            "Off: groups run as written, and are never split."
          }
        </small>
      </span>
    </label>
    <PartStepper/>
  </section>
}

view Levels() {
  live levels: List<Level> = plan.grouping.nesting

  <div class="levels">
    <Sortable
      items={@levels}
      id={level => level}
      name={level => level.label}
      label="Nesting levels"
      flow={:across}
      on.move={drop_level(value)}
    >
      view row(level) {
        <span class="level"><Icon name={symbols.of_level(level)}/>{level.label}</span>
      }
    </Sortable>
    for at in 0..@levels.size - 1 {
      <button
        class="swap icon"
        style.--place={at + 1}
        aria-label="Swap {@levels[at].label} and {@levels[at + 1].label}"
        data-tip="Swap these two levels"
        on.click={swap_with_next(at)}
      >
        <Icon name={icons.arrow_left_right}/>
      </button>
    }
  </div>
}

view PartStepper() {
  live parts = plan.job.parts

  <div class="stepper" role="group" aria-label="Parts on the fixture">
    <button
      class="icon"
      aria-label="One part fewer"
      disabled={@parts == 1}
      on.click={add_parts(-1)}
    >
      <Icon name={icons.minus}/>
    </button>
    <output>{@parts.with_noun("part", "parts")}</output>
    <button
      class="icon"
      aria-label="One part more"
      disabled={@parts == max_parts}
      on.click={add_parts(1)}
    >
      <Icon name={icons.plus}/>
    </button>
  </div>
}
