// Which of the page's screens is showing.
import ./playhead

pub table Screen | label: Str {
  plan           | "Plan"
  compare        | "Compare"
  job            | "Job"
  sheet          | "Setup sheet"
}

pub var current = Screen.plan

pub fn show(screen: Screen) {
  playhead.pause()
  @current = screen
}

pub action print_sheet() {
  skip if running

  show(:sheet)
  await next_draw()
  Window.print()
}
