// Which of the page's screens is showing.
import ./playhead

pub table Screen | label: Str {
  plan           | "Plan"
  compare        | "Compare"
  job            | "Job"
}

pub var current = Screen.plan

pub fn show(screen: Screen) {
  playhead.pause()
  @current = screen
}
