// All the safe nestings side by side.
import fields
import extra/data_table
import ../rules/durations { clock }
import ../rules/nesting
import ../rules/savings
import ../rules/suggest { Candidate }
import ../rules/timing { Activity }
import ../rules/wording
import ../state/document
import ../state/plan

data Comparison {
  name: Text,
  seconds: Int,
  saved: Int,
  tool_changes: Int,
  rotations: Int,
  clampings: Int,
}

Comparison is fields.Fields

const activities = [Activity.cutting, :clamping, :tool_change, :rotation, :travel]

live by_name =
  Map.of(plan.candidates, candidate => (nesting.describe(candidate.grouping.nesting), candidate))

live longest = max(plan.candidates.last()?.seconds else 0, 1)

fn comparison_of(name: Str, candidate: Candidate) -> Comparison {
  Comparison {
    name,
    seconds: candidate.seconds,
    saved: savings.seconds_saved(plan.baseline, candidate.schedule.value),
    tool_changes: candidate.schedule.times(:tool_change),
    rotations: candidate.schedule.times(:rotation),
    clampings: candidate.schedule.times(:clamping),
  }
}

pub view CompareScreen() {
  live rows = @by_name.map((name, candidate) => comparison_of(name, candidate))
  live columns = [
    data_table.column("name", "Nesting"),
    data_table.column("bar", "Where the time goes", cell_class: "wide-only", has_data: false),
    data_table.column("seconds", "Run time"),
    data_table.column("saved", "Saved"),
    data_table.column("tool_changes", "Tool changes"),
    data_table.column("rotations", "Rotations"),
    data_table.column("clampings", "Clampings"),
    data_table.actions_column("Use", width: 96),
  ]
  live table = data_table.table(@rows, row => row.name, @columns, default_sort: "seconds")

  <section class="compare panel" aria-label="Comparison">
    <header>
      <h2>
        "Every nesting "
        <small>
          "Each keeps the required order. Savings are against finishing each part in turn."
        </small>
      </h2>
      <ul class="legend wide-only">
        for activity in activities {
          <li><i class="share-{activity.name}"></i>{activity.label}</li>
        }
      </ul>
    </header>
    <data_table.Table table={@table} label="Nestings" empty={wording.no_safe_order}>
      view cell(row, field) {
        candidate = @by_name.get(row.name) else return
        match field {
          "bar" => <Shares candidate={candidate}/>
          "seconds" => <strong>{clock(row.seconds)}</strong>
          "saved" => <span class.gain={row.saved > 0} class.loss={row.saved < 0}>
            if row.saved < 0 { "−{clock(-row.saved)}" } else { {clock(row.saved)} }
          </span>
          "actions" => <UseButton name={row.name} candidate={candidate}/>
          else => "{@table.cell_text(row, field)}"
        }
      }
    </data_table.Table>
  </section>
}

view Shares(candidate: Candidate) {
  <span class="shares">
    for activity in activities {
      seconds = candidate.schedule.seconds_on(activity)
      <i
        class="share-{activity.name}"
        style.width="{100.0 * F64(seconds) / F64(@longest)}%"
        data-tip="{activity.label}: {clock(seconds)}"
      ></i>
    }
  </span>
}

view UseButton(name: Str, candidate: Candidate) {
  live is_current = candidate.grouping == plan.grouping

  <button
    class="small"
    class.primary={@is_current}
    aria-label="Use {name}"
    aria-pressed={@is_current}
    on.click={document.set_grouping(candidate.grouping)}
  >
    if @is_current { "In use" } else { "Use" }
  </button>
}
