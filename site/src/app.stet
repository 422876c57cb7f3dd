// Setups, Tools and Cuts: a machining outline that regroups cuts and shows the time saved.
import icons { Icon }
import widgets/toasts
import widgets/tooltips
import ./state/document
import ./state/plan
import ./views/forms { Forms }
import ./views/plan_screen { PlanScreen }

view Page() {
  <div class="app">
    <header class="top-bar">
      <hgroup>
        <p>"Setups, Tools and Cuts"</p>
        <h1>{plan.job.name}</h1>
      </hgroup>
      <div class="actions">
        <button
          class="ghost icon"
          aria-label="Undo"
          data-tip="Undo"
          disabled={not document.can_undo}
          on.click={document.step_back()}
        >
          <Icon name={icons.undo_2}/>
        </button>
        <button
          class="ghost icon"
          aria-label="Redo"
          data-tip="Redo"
          disabled={not document.can_redo}
          on.click={document.step_forward()}
        >
          <Icon name={icons.redo_2}/>
        </button>
      </div>
    </header>
    <main>
      <PlanScreen/>
    </main>
    <Forms/>
    <toasts.ToastList/>
    <tooltips.Tooltips/>
  </div>
}
