// A cut that's ticked to run last is held back for the unticked cuts of its own clamping. That
// isn't part of the required order, so it's never flagged and never makes a circle.
import ./job { Cut, Job }
import ./order { must_precede }

pub fn is_held_for(cut: Cut, other: Cut) -> Bool {
  cut.runs_last and not other.runs_last and cut.clamping == other.clamping
}

pub fn goes_after(job: Job, cut: Cut, other: Cut) -> Bool {
  is_held_for(cut, other) or must_precede(job, other, cut)
}

// Where the required order and a tick clash, some ticked cuts have been let go early. This moves
// each of them behind every cut that it's held for, unless that would break a wait that's now kept.
pub fn held_back(job: Job, cuts: [Cut]) -> List<Cut> {
  var later = List<Cut>()
  for cut in reverse cuts {
    if later.any(other => is_held_for(cut, other)) {
      later = with_held(job, cut, later)
    } else {
      later.insert(0, cut)
    }
  }

  later
}

// The cut goes no further back than it has to, so that ticked cuts otherwise stay in their order.
fn with_held(job: Job, cut: Cut, later: [Cut]) -> List<Cut> {
  (passable, _) = split(job, cut, later)
  last = later.find_last_where(other => is_held_for(cut, other) and passable.has(other))
    else return [cut] + later
  (ahead, behind) = split(job, cut, later[..last + 1])
  ahead + behind + later[last + 1..]
}

// Returns the later cuts that could go ahead of this one, and then it and those that must follow
// it.
fn split(job: Job, cut: Cut, later: [Cut]) -> (List<Cut>, List<Cut>) {
  var ahead = List<Cut>(), behind: List<Cut> = [cut]
  for other in later {
    if behind.any(first => goes_after(job, other, first)) {
      behind.push(other)
    } else {
      ahead.push(other)
    }
  }

  (ahead, behind)
}
