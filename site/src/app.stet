// Setups, Tools and Cuts: a machining outline that regroups cuts and shows the time saved.
import widgets/dialog
import widgets/tabs
import widgets/toasts
import widgets/tooltips
import ./state/commands
import ./state/document
import ./state/screens
import ./views/batch_screen { BatchScreen }
import ./views/compare_screen { CompareScreen }
import ./views/forms { Forms }
import ./views/help { Help }
import ./views/job_screen { JobScreen }
import ./views/plan_screen { PlanScreen }
import ./views/sheet_screen { SheetScreen }
import ./views/top_bar { TopBar }

view Page() {
  <div class="app" on.keydown={commands.press(event)}>
    <TopBar/>
    <main>
      if document.is_unreadable {
        <p class="alert warning" role="alert">
          "The job that was saved in this browser can't be read, so this is the example."
        </p>
      }
      <tabs.Panel id="screens">
        match screens.current {
          :plan => <PlanScreen/>
          :compare => <CompareScreen/>
          :batch => <BatchScreen/>
          :job => <JobScreen/>
          :sheet => <SheetScreen/>
        }
      </tabs.Panel>
    </main>
    <Forms/>
    if commands.shows_help { <Help/> }
    <dialog.ConfirmDialog/>
    <toasts.ToastList/>
    <tooltips.Tooltips/>
  </div>
}
