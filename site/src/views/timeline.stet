// The run against the clock, with a lane for each part and for each kind of change. Finishing each
// part in turn is drawn below it, to the same scale.
import ../rules/durations { clock }
import ../rules/timing { Activity, Spell }
import ../state/plan
import ../state/playhead
import ./symbols

const lanes = [Activity.clamping, :tool_change, :rotation]

live span = max(max(plan.seconds, plan.baseline.total()), 1)

fn percent(seconds: Int) -> F64 { 100.0 * F64(seconds) / F64(@span) }

pub view Timeline() {
  var is_scrubbing = false

  fn scrub(event: PointerEvent) { playhead.go_to_time(event.x / event.width * F64(@span)) }

  <div class="timeline" class.crowded={plan.job.parts > 6}>
    <div class="names" aria-hidden="true">
      for part in 1..=plan.job.parts { <span class="part">"Part {part}"</span> }
      for activity in lanes { <span>{activity.label}</span> }
      <span class="baseline">"Each in turn"</span>
    </div>
    <div
      class="lanes"
      role="img"
      aria-label="Timeline"
      on.pointerdown={
        if event.button != 0 { return }
        @is_scrubbing = true
        scrub(event)
      }
      on.pointermove={if @is_scrubbing { scrub(event) }}
      on.pointerup={@is_scrubbing = false}
      on.pointercancel={@is_scrubbing = false}
    >
      for part in 1..=plan.job.parts { <PartLane part={part}/> }
      for activity in lanes { <ChangeLane activity={activity}/> }
      <BaselineLane/>
      <Ruler/>
      <Saving/>
      <div class="playhead" style.left="{100.0 * playhead.seconds / F64(@span)}%"></div>
    </div>
  </div>
}

// The blocks stay in the order of their ids, so that each slides to its new time at a regrouping.
view PartLane(part: Int) {
  live steps = plan.schedule.steps
  live cuts = plan.schedule.spells
    .filter(spell => spell.activity == :cutting and @steps[spell.step].part == part)
    .map(spell => (spell, @steps[spell.step].cut, not plan.problems_by_step[spell.step].is_empty()))
    .sorted_by(((_, cut, _)) => cut.id)

  <div class="lane part" id="lane-{part}">
    for (spell, cut, is_flagged) in @cuts key cut.id {
      <Block
        spell={spell}
        class="cut"
        data-tint={symbols.tint(cut.tool)}
        class.flagged={is_flagged}
        data-tip="{cut.name} · {plan.job.tool(cut.tool).label()} · {clock(spell.start)} to {clock(spell.end())}"
      />
    }
  </div>
}

view ChangeLane(activity: Activity) {
  <div class="lane" id="lane-{activity.name}">
    for i, spell in plan.schedule.spells.filter(spell => spell.activity == activity) key i {
      <Block spell={spell}/>
    }
  </div>
}

view BaselineLane() {
  <div class="lane baseline" id="lane-baseline">
    for i, spell in plan.baseline.spells key i {
      if spell.activity == :cutting {
        <Block spell={spell} data-tint={symbols.tint(plan.baseline.steps[spell.step].cut.tool)}/>
      } else {
        <Block spell={spell}/>
      }
    }
  </div>
}

view Block(spell: Spell, ...i) {
  <i style.left="{percent(spell.start)}%" style.width="{percent(spell.seconds)}%" ...></i>
}

view Saving() {
  live saved = plan.saved

  if @saved > 0 and not plan.is_out_of_order {
    <div class="saving" style.left="{percent(plan.seconds)}%">
      if percent(@saved) > 9.0 { <span>"{clock(@saved)} saved"</span> }
    </div>
  }
}

view Ruler() {
  live gap = tick_gap(@span)

  <div class="ruler">
    for tick in 0..=@span / @gap {
      <div class="tick" style.left="{percent(tick * @gap)}%"><span>{clock(tick * @gap)}</span></div>
    }
  </div>
}

// Returns a round number of seconds that cuts the span into fewer than seven pieces.
fn tick_gap(seconds: Int) -> Int {
  gaps = [1, 5, 10, 30, 60, 120, 300, 600, 900, 1800, 3600]
  gaps.first_where(gap => seconds / gap < 7) else (3600 * (seconds / (6 * 3600) + 1))
}
