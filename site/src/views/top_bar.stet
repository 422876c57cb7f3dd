// The job's name, the screens' tabs, and the buttons that apply to the whole job.
import icons { Icon }
import widgets/tabs
import ../state/commands
import ../state/document
import ../state/plan
import ../state/screens { Screen }
import ./file_menu { FileMenu }

pub view TopBar() {
  <header class="top-bar">
    <hgroup>
      <p>"Setups, Tools and Cuts"</p>
      <h1>{plan.job.name}</h1>
    </hgroup>
    <tabs.Tabs
      id="screens"
      aria-label="Screens"
      items={Screen.all}
      selected={screens.current}
      on.select={screens.show(value)}
    >
      view label(screen) { {screen.label} }
    </tabs.Tabs>
    <div class="actions">
      <FileMenu/>
      <button
        class="ghost icon"
        aria-label="Undo"
        data-tip="Undo"
        disabled={not document.can_undo}
        on.click={document.step_back()}
      >
        <Icon name={icons.undo_2}/>
      </button>
      <button
        class="ghost icon"
        aria-label="Redo"
        data-tip="Redo"
        disabled={not document.can_redo}
        on.click={document.step_forward()}
      >
        <Icon name={icons.redo_2}/>
      </button>
      <button
        class="ghost icon"
        aria-label="Help"
        data-tip="How it works"
        on.click={commands.show_help(true)}
      >
        <Icon name={icons.info}/>
      </button>
      <button
        id={screens.print_button}
        class="primary"
        aria-label="Print the setup sheet"
        on.click={screens.print_sheet()}
      >
        <Icon name={icons.printer}/><span>"Print sheet"</span>
      </button>
    </div>
  </header>
}
