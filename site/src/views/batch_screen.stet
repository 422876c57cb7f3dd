// The whole batch: its quantity, the two ways of running it, and what the chosen one takes.
import unicode
import widgets/toasts
import ../rules/batch { Batch }
import ../rules/durations { clock }
import ../rules/job { Job, Quantity }
import ../rules/loads { Way }
import ../rules/nesting
import ../rules/wording
import ../state/document
import ../state/plan
import ../state/production
import ./batch_lists { CycleTable, DrawTable, ReplacementTable }

fn set_quantity(typed: Str) {
  quantity = Quantity.of(typed.trim().parse_digits(10) else 0)
  if quantity is none and not typed.is_blank() {
    return toasts.show(
      "“{typed}” isn't a quantity. Write a whole number from 1 to 500, or leave it blank.",
      kind: :warning,
    )
  }

  document.set_job(Job { ..plan.job, quantity })
}

pub view BatchScreen() {
  <div class="batch">
    <QuantityPanel/>
    if not plan.flagged.is_empty() { <Warnings/> }
    <div class="ways" role="radiogroup" aria-label="Way">
      for way in Way.all { <WayCard way={way}/> }
    </div>
    if production.chosen is some(chosen) {
      if not plan.candidates.is_empty() { <Suggestion seconds={chosen.total()}/> }
      <div class="lists">
        <section class="panel cycles-panel"><h2>"Cycles"</h2><CycleTable batch={chosen}/></section>
        <section class="panel"><h2>"Tools to draw"</h2><DrawTable batch={chosen}/></section>
        <section class="panel">
          <h2>"Worn tools to replace"</h2><ReplacementTable batch={chosen}/>
        </section>
      </div>
    }
  </div>
}

// The quantity is saved as its field is left.
view QuantityPanel() {
  live typed: Text = plan.job.quantity.map(quantity => "{quantity}") else ""
  live parts = plan.job.batch_size()

  <section class="size panel" aria-label="Size of the batch">
    <label>
      "Quantity"
      <input
        inputmode="numeric"
        autocomplete="off"
        placeholder="One full load"
        value={@typed}
        on.change={set_quantity(value)}
      />
    </label>
    <p>
      <strong>
        "{@parts.with_noun("part", "parts")} in {@parts.ceil_div(plan.job.parts).with_noun("load", "loads")}"
      </strong>
      <span>
        "The fixture holds {plan.job.parts}, and each load runs {nesting.describe(plan.grouping.nesting)}."
      </span>
    </p>
  </section>
}

view Warnings() {
  <section class="warnings panel" role="status">
    <h2>"Do not run this batch"</h2>
    <ul>
      for i, problem in plan.flagged key i { <li>{wording.explain(plan.job, problem)}</li> }
    </ul>
    if not plan.circle.is_empty() { <p>{wording.no_safe_order}</p> }
  </section>
}

table meaning_of(way: Way) -> Str {
  :load_by_load         => "Finish each load before the next."
  :clamping_by_clamping => "Run every load's first cycle, then every load's second, and so on."
}

view WayCard(way: Way) {
  live is_chosen = way == production.way

  <div class="way panel" class.chosen={@is_chosen} id="way-{way.name}">
    <label>
      <input
        type="radio"
        name="way"
        aria-label={way.label}
        checked={@is_chosen}
        on.change={document.set_way(way)}
      />
      <span><strong>{way.label}</strong><small>{meaning_of(way)}</small></span>
    </label>
    if production.batch_for(way) is some(made) { <Figures batch={made}/> }
  </div>
}

view Figures(batch: Batch) {
  <dl>
    <div class="lead"><dt>"Total"</dt><dd>{clock(batch.total())}</dd></div>
    <div>
      <dt>"First part ready"</dt>
      <dd>{batch.first_part_ready().map(ready => clock(ready)) else "–"}</dd>
    </div>
    <div><dt>"Changeovers"</dt><dd>"{batch.changeovers()}"</dd></div>
    <div><dt>"Tool changes"</dt><dd>"{batch.tool_changes()}"</dd></div>
    <div><dt>"Replacements"</dt><dd>"{batch.replacements()}"</dd></div>
  </dl>
}

// `seconds` is what the batch takes as it is.
view Suggestion(seconds: Int) {
  <section class="suggestion panel" aria-label="Suggestion" tabindex="-1">
    if production.offered is some(offer) {
      name = "{nesting.describe(offer.grouping.nesting)}, {unicode.lower(offer.way.label)}"
      saved = seconds - offer.seconds
      <p>
        <span>
          if plan.is_out_of_order {
            "The quickest batch that keeps the order"
          } else {
            "A quicker batch"
          }
        </span>
        <strong>{name}</strong>
      </p>
      <strong class="time">{clock(offer.seconds)}</strong>
      <strong class="time" class.gain={saved > 0}>
        if saved > 0 { "−{clock(saved)}" } else { "+{clock(-saved)}" }
      </strong>
      <button
        aria-label="Use {name}"
        on.click={document.set_grouping_and_way(offer.grouping, offer.way)}
      >
        "Use"
      </button>
    } else {
      <p><span>"None of the 24 nestings is quicker than this, in either way."</span></p>
    }
  </section>
}
