// The keyboard's shortcuts.
import widgets/shortcuts { Command }
import ./document
import ./editor
import ./playhead
import ./screens

pub type Action = undo | redo | print | add_cut | help | play | next_cut | previous_cut

const everywhere: List<Command<Action>> = [
  Command { id: :add_cut, label: "Add a cut", keys: "n" },
  Command { id: :undo, label: "Undo", keys: "mod+z" },
  Command { id: :redo, label: "Redo", keys: "mod+shift+z" },
  Command { id: :print, label: "Print the setup sheet", keys: "mod+p" },
  Command { id: :help, label: "Help", keys: "?" },
]

const playback: List<Command<Action>> = [
  Command { id: :play, label: "Play or pause", keys: "p" },
  Command { id: :previous_cut, label: "Previous cut", keys: "," },
  Command { id: :next_cut, label: "Next cut", keys: "." },
]

pub const all = playback + everywhere

pub var shows_help = false

var listener = shortcuts.Listener()

pub fn show_help(is_shown: Bool) { @shows_help = is_shown }

pub fn press(event: KeyEvent) {
  available = if screens.current == :plan { all } else { everywhere }
  chosen = @listener.press(event, available) else return
  match chosen {
    :undo => document.step_back()
    :redo => document.step_forward()
    :print => screens.print_sheet()
    :add_cut => editor.add_cut()
    :help => show_help(true)
    :play => playhead.toggle_playing()
    :next_cut => playhead.skip(1)
    :previous_cut => playhead.skip(-1)
  }
}
