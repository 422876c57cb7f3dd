// Changes to a job. Each returns a new job, in which nothing refers to what has gone.
import ./job { Cut, Job }

// Replaces the cut that has the same id, or adds it at the end.
pub fn with_cut(job: Job, cut: Cut) -> Job {
  Job { ..job, cuts: put(job.cuts, cut, other => other.id == cut.id) }
}

fn put<T: Copy + Owned>(items: [T], item: T, is_replaced: fn(T) -> Bool) -> List<T> {
  var changed: List<T> = items
  if items.find_where(is_replaced) is some(at) { changed[at] = item } else { changed.push(item) }
  changed
}
