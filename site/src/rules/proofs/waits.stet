// Why some cut can always go first, even in a circle.
part of waits

pub spec fn is_foremost(job: Job, cut: Cut, cuts: [Cut]) -> Bool {
  every other in cuts { not leads_to(job, other, cut) or leads_to(job, cut, other) }
}

// Among any cuts, there's one that leads to all those that lead to it.
pub proof fn some_cut_is_foremost(job: Job, cuts: [Cut]) {
  require cuts.size > 0
  claim any cut in cuts { is_foremost(job, cut, cuts) }

  if cuts.size == 1 {
    prove is_foremost(job, cuts[0], cuts)
  } else {
    some_cut_is_foremost(job, cuts[1..])
    prove every cut in cuts[1..] {
      if is_foremost(job, cut, cuts[1..]) {
        is_foremost(job, cut, cuts) or is_foremost(job, cuts[0], cuts)
      }
    }
  }
}
