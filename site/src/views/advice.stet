// What's wrong with the sequence, and which groupings would be quicker.
import icons { Icon }
import ../rules/durations { clock }
import ../rules/editing
import ../rules/job { Cut }
import ../rules/nesting { Grouping }
import ../rules/problems { Problem }
import ../rules/remedies
import ../rules/savings
import ../rules/suggest { Candidate }
import ../rules/wording
import ../state/document
import ../state/editor
import ../state/plan

pub view Advice() {
  <section class="advice panel" aria-label="Checks and suggestions" tabindex="-1">
    if plan.job.cuts.is_empty() {
      <p class="note">"Problems and quicker groupings will show here, once there are cuts."</p>
    } else {
      if not plan.circle.is_empty() { <Circle/> }
      <Checks/>
      <Suggestions/>
      <UsualWays/>
    }
  </section>
}

// This comes before the problems, since it's the cause of those that are about the order.
view Circle() {
  <h2 class="trouble">"These cuts wait for each other in a circle"</h2>
  <ol class="circle">
    for wait in plan.circle key wait.cut.id {
      <li>
        <p>{wording.explain_wait(plan.job, wait)}</p>
        <button class="small" on.click={editor.open(:cut(wait.cut))}>
          "Edit “{wait.cut.name}”"
        </button>
      </li>
    }
  </ol>
}

view Checks() {
  if plan.flagged.is_empty() {
    <p class="all-clear" role="status">
      <Icon name={icons.shield_check}/>
      "Every face is in reach, the order is kept, and no clamping surface goes too soon."
    </p>
  } else {
    <h2 class="trouble" role="status">{plan.flagged.size.with_noun("problem", "problems")}</h2>
    <ul class="problems">
      for i, problem in plan.flagged key i { <ProblemCard problem={problem}/> }
    </ul>
    if plan.is_out_of_order and not plan.candidates.is_empty() {
      <button
        class="small"
        on.click={document.set_grouping(Grouping { ..plan.grouping, keeps_order: true })}
      >
        "Make cuts wait their turn"
      </button>
    }
  }
}

view ProblemCard(problem: Problem) {
  live cut = plan.job.cut(problem.cut())

  <li>
    <strong><Icon name={icons.triangle_alert}/>{wording.headline(problem)}</strong>
    <p>{wording.explain(plan.job, problem)}</p>
    <div class="remedies">
      if problem is :unreachable(_) { <Remedy cut={@cut}/> }
      if problem is :too_long(_) {
        tool = plan.job.tool(@cut.tool)
        <button class="small" on.click={editor.open(:tool(tool))}>"Edit T{tool.number}"</button>
      }
      <button
        class="small"
        aria-label="Edit the cut “{@cut.name}”"
        on.click={editor.open(:cut(@cut))}
      >
        "Edit the cut"
      </button>
    </div>
  </li>
}

view Remedy(cut: Cut) {
  if remedies.within_reach(plan.job, cut) is some(moved) {
    <button class="small" on.click={document.set_job(editing.with_cut(plan.job, moved))}>
      if moved.clamping == cut.clamping {
        "Make it at {moved.position.label}"
      } else {
        "Make it in “{plan.job.clamping(moved.clamping).name}” at {moved.position.label}"
      }
    </button>
  } else {
    <p>{wording.why_no_remedy(plan.job, cut)}</p>
  }
}

view Suggestions() {
  <h2>
    if plan.is_out_of_order { "Groupings that keep the order" } else { "Quicker groupings" }
  </h2>
  if plan.candidates.is_empty() {
    <p class="note">{wording.no_safe_order}</p>
  } else if plan.suggestions.is_empty() {
    <p class="note">"None of the 24 nestings is quicker than this one."</p>
  } else {
    <ol class="suggestions">
      for candidate in plan.suggestions key candidate.seconds {
        <Suggestion candidate={candidate}/>
      }
    </ol>
  }
}

view Suggestion(candidate: Candidate) {
  live name = nesting.describe(candidate.grouping.nesting)
  live saved = savings.seconds_saved(plan.schedule, candidate.schedule.value)

  <li>
    <button
      class="plain"
      aria-label="Use {@name}"
      on.click={document.set_grouping(candidate.grouping)}
    >
      <span class="name">{@name}</span>
      <span class="facts">
        "{clock(candidate.seconds)} · {candidate.schedule.times(:tool_change).with_noun("tool change", "tool changes")} · {candidate.schedule.times(:rotation).with_noun("rotation", "rotations")}"
      </span>
      <span class="difference" class.gain={@saved > 0}>
        if @saved > 0 { "−{clock(@saved)}" } else { "+{clock(-@saved)}" }
      </span>
    </button>
  </li>
}

// The question that the machinist came with.
view UsualWays() {
  <div class="usual-ways">
    <UsualWay name="Each part in turn" grouping={nesting.each_part_in_turn}/>
    <UsualWay name="Each tool on all" grouping={nesting.each_tool_on_all}/>
  </div>
}

view UsualWay(name: Str, grouping: Grouping) {
  candidate = plan.candidates.first_where(candidate => candidate.grouping == grouping) else return

  <button
    class="plain"
    aria-label={name}
    aria-pressed={grouping == plan.grouping}
    on.click={document.set_grouping(grouping)}
  >
    <span class="facts">{name}</span>
    <strong>{clock(candidate.seconds)}</strong>
  </button>
}
