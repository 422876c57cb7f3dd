// Unrolls a job into a sequence of steps, grouped by the levels of a nesting.
//
// All the steps start in one list, in a workable order. A group is pulled to the front of that
// list, leaving behind any step that would overtake one that it waits for, and is then regrouped by
// the next level. That only ever moves steps, and never past what they wait for, so the rules hold
// whichever group is chosen. The choice is only a matter of speed.
import ./circles { has_circle }
import ./faces
import ./job { Cut, Job, PartCount }
import ./nesting { Grouping, Level }
import ./order
import ./run_last { goes_after, keeps_ticks }
import ./step { Step }
import ./waits { breaks_only_circles, is_in_order }

pub spec fn times_made(steps: [Step], cut: Int, part: Int) -> Int {
  steps.count(step => step.cut.id == cut and step.part == part)
}

// Each cut is made exactly once on each part, and nothing else is made.
pub spec fn is_complete(job: Job, steps: [Step]) -> Bool {
  (every step in steps { job.cuts.has(step.cut.value) and 1 <= step.part <= job.parts })
    and every cut in job.cuts {
      every part in 1..=job.parts { times_made(steps, cut.id, part) == 1 }
    }
}

spec fn cutting_time(steps: [Step]) -> Int { steps.sum(step => step.cut.seconds) }

// The step waits for the other or is held back for it, and no circle is a reason to break that.
spec fn must_follow(job: Job, step: Step, other: Step) -> Bool {
  waits.waits_one_way(job, step, other) or run_last.step_must_be_held(job, step, other)
}

spec fn is_workable(job: Job, steps: [Step]) -> Bool {
  every later in 0..steps.size {
    every earlier in 0..later { not must_follow(job, steps[earlier], steps[later]) }
  }
}

spec fn can_lead(job: Job, first: [Step], rest: [Step]) -> Bool {
  every step in first {
    every other in rest { not must_follow(job, step, other) }
  }
}

pub fn regroup(job: Job, grouping: Grouping) -> List<Step> {
  claim is_complete(job, result)
  claim if grouping.keeps_order { is_in_order(job, result) or has_circle(job) }
  claim if grouping.keeps_order { breaks_only_circles(job, result) }
  claim if grouping.keeps_order { keeps_ticks(job, result) }
  claim cutting_time(result) == job.parts * job.cuts.sum(cut => cut.seconds)
  claim terminates
  claim never panics except ["deep recursion"]

  cuts = if grouping.keeps_order { order.workable_order(job) } else { job.cuts }
  regroup_from(job, grouping, cuts)
}

// Regroups the job's cuts, starting from this order of them, which many nestings can share.
pub fn regroup_from(job: Job, grouping: Grouping, cuts: [Cut]) -> List<Step> {
  proved require is_permutation(cuts, job.cuts)

  steps = arrange(job, grouping, 0, steps_of(job, cuts), none)
  proof circles.no_circle_breaks_nothing(job, steps)
  steps
}

fn steps_of(job: Job, cuts: [Cut]) -> List<Step> {
  proved require is_permutation(cuts, job.cuts)
  claim is_complete(job, result)
  claim cutting_time(result) == job.parts * cuts.sum(cut => cut.seconds)
  claim if waits.are_cuts_in_order(job, cuts) and run_last.are_cuts_held(job, cuts) {
    is_workable(job, result)
  }

  var steps = List<Step>()
  for at, cut in cuts {
    invariant cutting_time(steps) == job.parts * cuts[..at].sum(made => made.seconds)
    invariant every step in steps {
      cuts[..at].has(step.cut.value) and 1 <= step.part <= job.parts
    }

    invariant every id: Int {
      every part in 1..=job.parts {
        times_made(steps, id, part) == cuts[..at].count(made => made.id == id)
      }
    }

    steps.append(on_each_part(cut, job.parts))
  }

  steps
}

fn on_each_part(cut: Cut, parts: PartCount) -> List<Step> {
  claim result.size == parts and cutting_time(result) == parts * cut.seconds
  claim every at, step in result { step.cut.value == cut and step.part == at + 1 }
  claim every id: Int {
    every part in 1..=parts { times_made(result, id, part) == Int(cut.id == id) }
  }

  shared = Frozen.of(cut)
  var steps = List<Step>()
  for at in 0..parts { steps.push(Step { cut: shared, part: at + 1 }) }

  steps
}

// Groups the steps by the level at `depth` and by those inside it. `previous` is the step that the
// machine makes just before them.
fn arrange(
  job: Job,
  grouping: Grouping,
  depth: Size,
  steps: [Step],
  previous: Step?,
) -> List<Step> {
  claim is_permutation(result, steps)
  claim if grouping.keeps_order and is_workable(job, steps) { is_workable(job, result) }

  decreases max(grouping.nesting.size - depth, 0)

  if steps.size <= 1 or depth >= grouping.nesting.size { return steps }
  level = grouping.nesting[depth]
  var done = List<Step>(), waiting: List<Step> = steps
  while not waiting.is_empty() {
    invariant is_permutation(done + waiting, steps)
    invariant if grouping.keeps_order and is_workable(job, steps) {
      is_workable(job, done) and is_workable(job, waiting) and can_lead(job, done, waiting)
    }

    decreases waiting.size

    last = if done.is_empty() { previous } else { done.last() }
    group = choose_group(job, grouping, level, waiting, last)
    (pulled, left) = pull_group(job, grouping, level, group, waiting)
    done.append(arrange(job, grouping, depth + 1, pulled, last))
    waiting = left
  }

  done
}

fn stays_behind(job: Job, step: Step, other: Step) -> Bool {
  step.part == other.part and goes_after(job, step.cut.value, other.cut.value)
}

// Some step of the group has nothing to wait for, so pulling the group leaves less to arrange.
spec fn can_start(job: Job, grouping: Grouping, level: Level, group: Int, steps: [Step]) -> Bool {
  any at in 0..steps.size {
    level.group_of(steps[at]) == group
      and not (grouping.keeps_order
        and steps[..at].any(other => stays_behind(job, steps[at], other)))
  }
}

// Returns the steps of a group that can be made now, and then all the others.
fn pull_group(
  job: Job,
  grouping: Grouping,
  level: Level,
  group: Int,
  steps: [Step],
) -> (List<Step>, List<Step>) {
  claim is_permutation(result.0 + result.1, steps)
  claim (result.0.size > 0) == can_start(job, grouping, level, group, steps)
  claim if grouping.keeps_order and is_workable(job, steps) {
    is_workable(job, result.0) and is_workable(job, result.1) and can_lead(job, result.0, result.1)
  }

  var pulled = List<Step>(), left = List<Step>()
  for at, step in steps {
    invariant is_permutation(pulled + left, steps[..at])

    // Each list keeps the order that it had, and nothing pulled has overtaken what it waits for.
    invariant if grouping.keeps_order and is_workable(job, steps) {
      is_workable(job, pulled) and is_workable(job, left) and can_lead(job, pulled, left)
    }

    invariant if is_workable(job, steps) {
      can_lead(job, pulled, steps[at..]) and can_lead(job, left, steps[at..])
    }

    can_go = level.group_of(step) == group
      and not (grouping.keeps_order and left.any(other => stays_behind(job, step, other)))
    if can_go { pulled.push(step) } else { left.push(step) }
  }

  (pulled, left)
}

// Prefers a group that can be finished in one visit, and of those the one that the machine is
// nearest to. Otherwise it's the first step's group, in which at least that step can be made.
fn choose_group(job: Job, grouping: Grouping, level: Level, steps: [Step], previous: Step?) -> Int {
  claim can_start(job, grouping, level, result, steps)

  if grouping.keeps_order {
    for first in first_of_each_group(level, steps)
        .sorted_by(step => distance(level, previous, step)) {
      group = level.group_of(first)
      if can_finish(job, level, group, steps) { return group }
    }
  }

  level.group_of(steps[0])
}

spec fn is_ready(job: Job, level: Level, group: Int, steps: [Step], at: Int) -> Bool {
  require 0 <= at < steps.size

  level.group_of(steps[at]) == group
    and not steps[..at].any(other => stays_behind(job, steps[at], other))
}

// Whether pulling the group would leave none of it behind. Most groups soon turn out to have to
// wait.
fn can_finish(job: Job, level: Level, group: Int, steps: [Step]) -> Bool {
  claim if result and steps.any(step => level.group_of(step) == group) {
    any at in 0..steps.size { is_ready(job, level, group, steps, at) }
  }

  var others = List<Step>()
  for done, step in steps {
    invariant others == steps[..done]
      or any at in 0..done { is_ready(job, level, group, steps, at) }

    if level.group_of(step) != group {
      others.push(step)
    } else if others.any(other => stays_behind(job, step, other)) {
      return false
    }
  }

  true
}

fn first_of_each_group(level: Level, steps: [Step]) -> List<Step> {
  claim every first in result { steps.has(first) }

  var firsts = List<Step>()
  for step in steps {
    if not firsts.any(first => level.group_of(first) == level.group_of(step)) { firsts.push(step) }
  }

  firsts
}

// How far the machine has to go, at this level, to reach the next step. After a clamping it starts
// afresh, at A0° and the first part.
fn distance(level: Level, previous: Step?, next: Step) -> Int {
  unmoved = if previous?.cut.clamping == next.cut.clamping { previous } else { none }
  match level {
    :clamping => Int(unmoved is none)
    :position => faces.quarter_turns(unmoved?.cut.position else :a0, next.cut.position)
    :tool => Int(previous?.cut.tool != next.cut.tool)
    :part => (next.part - (unmoved?.part else 1)).abs()
  }
}
