// The run's time and its changes, beside those of finishing each part in turn.
import icons { Icon }
import ../rules/durations { clock }
import ../rules/timing { Activity }
import ../state/plan
import ./symbols

pub view Totals() {
  live saved = plan.saved

  <dl class="totals">
    <div class="lead" id="run-time">
      <dt>"Run time"</dt>
      <dd class="figure">{clock(plan.seconds)}</dd>
      <dd>"{clock(plan.schedule.seconds_on(:cutting))} of it cutting"</dd>
    </div>
    <div
      class="lead"
      id="saving"
      class.gain={@saved > 0}
      class.loss={@saved < 0}
      class.void={plan.is_out_of_order}
    >
      <dt>
        if @saved < 0 { "Time lost" } else { "Time saved" }
      </dt>
      <dd class="figure">{clock(@saved.abs())}</dd>
      if plan.is_out_of_order and @saved > 0 {
        <dd class="caveat">"but the required order is broken"</dd>
      } else {
        <dd>{compare(@saved, plan.baseline.total())}</dd>
      }
    </div>
    <Changes activity={:tool_change} label="Tool changes"/>
    <Changes activity={:rotation} label="Rotations"/>
    <Changes activity={:clamping} label="Clampings"/>
    <Changes activity={:travel} label="Part moves"/>
  </dl>
}

fn compare(saved: Int, before: Int) -> Text {
  if saved == 0 { return "the same as each part in turn" }
  direction = if saved > 0 { "less" } else { "more" }
  if before == 0 { return "{direction} than each part in turn" }
  percent = (saved.abs() * 100 + before / 2) / before
  amount = if percent == 0 { "under 1" } else { "{percent}" }
  "{amount}% {direction} than each part in turn"
}

view Changes(activity: Activity, label: Str) {
  live times = plan.schedule.times(activity)
  live before = plan.baseline.times(activity)

  <div id="total-{activity.name}">
    <dt><Icon name={symbols.of_activity(activity)}/>{label}</dt>
    <dd class="figure">
      "{@times}"
      if @times != @before { <small>" from {@before}"</small> }
    </dd>
    <dd>{clock(plan.schedule.seconds_on(activity))}</dd>
  </div>
}
