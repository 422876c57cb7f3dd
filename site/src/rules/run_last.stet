// A cut that's ticked to run last is held back for the unticked cuts of its own clamping. That
// isn't part of the required order, so it's never flagged and never makes a circle.
import ./job { Cut }

pub fn is_held_for(cut: Cut, other: Cut) -> Bool {
  cut.runs_last and not other.runs_last and cut.clamping == other.clamping
}
