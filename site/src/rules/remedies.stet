// Finds a way to bring a cut's face within reach.
import ./circles { has_circle }
import ./editing { with_cut }
import ./faces { Position }
import ./job { Cut, Job }
import ./problems { is_reachable }

// Returns the cut as it would be in a clamping and a position that reach its face. It stays in its
// own clamping if it can.
pub fn within_reach(job: Job, cut: Cut) -> Cut? {
  claim if result is some(moved) { is_reachable(job, moved) and moved.face == cut.face }
  claim if result is some(moved) {
    moved == Cut { ..cut, clamping: moved.clamping, position: moved.position }
  }

  // A cut is never sent to a clamping that would leave the job with no safe sequence.
  claim if result is some(moved) and moved.clamping != cut.clamping {
    not has_circle(with_cut(job, moved))
  }

  claim if result is none {
    every clamping in job.clampings {
      every position: Position {
        if with_cut(job, Cut { ..cut, clamping: clamping.id, position }) returns changed {
          not clamping.seating.reaches(cut.face, position)
            or (clamping.id != cut.clamping and has_circle(changed))
        }
      }
    }
  }

  for clamping in job.clampings.sorted_by(clamping => clamping.id != cut.clamping) {
    position = clamping.seating.position_for(cut.face) else continue
    moved = Cut { ..cut, clamping: clamping.id, position }

    // Turning the table changes no wait, but another clamping has its own waits and surfaces.
    if clamping.id == cut.clamping or circles.can_be_ordered(with_cut(job, moved)) { return moved }
  }

  none
}
