// Which of the page's screens is showing.
import ./playhead

pub table Screen | label: Str {
  plan           | "Plan"
  compare        | "Compare"
  batch          | "Batch"
  job            | "Job"
  sheet          | "Setup sheet"
}

pub const print_button = "print"

pub var current = Screen.plan

pub fn show(screen: Screen) {
  playhead.pause()
  @current = screen
}

pub action print_sheet() {
  skip if running

  // A setting is saved as its field is left, which doesn't happen if the field is just removed.
  Window.focus(print_button)
  await next_draw()
  show(:sheet)
  await next_draw()
  Window.print()
}
