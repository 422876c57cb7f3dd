// Explains how the time is counted, so that a machinist can check it.
import icons { Icon }
import widgets/dialog
import widgets/shortcuts
import ../rules/timing { Activity }
import ../state/commands
import ./symbols

table rule_for(activity: Activity) -> Str {
  :clamping    => "Whenever the clamping changes: its changeover, and its loading for each part that's cut before the next change. The table goes back to A0°."
  :tool_change => "Only when the next cut has another tool. The first tool is already in the spindle."
  :rotation    => "For each quarter turn of the table, going the shorter way."
  :travel      => "When the next cut is on another part, in the same clamping."
  :cutting     => "Each cut's own time, once for each part."
}

pub view Help() {
  <dialog.Dialog class="help" aria-label="Help" on.close={commands.show_help(false)}>
    <h2>"Finish each part in turn, or use each tool on all of them?"</h2>
    <p>
      "Swap the four levels, and the same cuts unroll in a new order. In the outline, drag a cut to nest it under another clamping, position or tool. Press Play, or drag along the timeline, to watch the run."
    </p>
    <h3>"What's charged"</h3>
    <dl class="charges">
      for activity in Activity.all {
        <dt><Icon name={symbols.of_activity(activity)}/>{activity.label}</dt>
        <dd>{rule_for(activity)}</dd>
      }
    </dl>
    <p>
      "In a batch, each stretch of a load in one clamping is a cycle. It costs its loading, but a changeover only if the clamping changes. A worn tool is replaced just before the cut that would take it past its life."
    </p>
    <p class="muted">
      "The bracket in the picture is a stand-in, with each face in the color of the last tool that cut it. The page doesn't check tool paths or collisions."
    </p>
    <h3>"Keys"</h3>
    <shortcuts.Sheet commands={commands.all} class="keys"/>
    <footer><button class="primary" on.click={commands.show_help(false)}>"Close"</button></footer>
  </dialog.Dialog>
}
