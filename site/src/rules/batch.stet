// How long a batch takes, with its changeovers, its loadings and its worn tools.
import ./batch_charges { charge, has_new_clamping, has_new_tool, is_cut_in_cycle }
import ./changes
import ./job { Job }
import ./loads { BatchStep, Way }
import ./ranges { numbers_in }
import ./regroup { is_complete }
import ./step { Step }
import ./wear

// For each step, it has whether its tool is replaced first, and when its cut ends.
pub type Batch {
  pub readonly steps: List<BatchStep>,
  pub readonly replaced: List<Bool>,
  pub readonly ends: List<Int>,
}
  claim @replaced.size == @steps.size and @ends.size == @steps.size

// Returns none if a cut is longer than its tool's whole life, since then it can't be made at all.
pub fn run(job: Job, plan: [Step], way: Way) -> Batch? {
  claim (result is none) == any cut in job.cuts { wear.outlasts_tool(job, cut) }
  claim if result is some(batch) and is_complete(job, plan) {
    loads.follows_plan(job, plan, batch.steps)
      and wear.none_cuts_past_its_life(job, batch.steps, batch.replaced)
      and wear.none_is_replaced_early(job, batch.steps, batch.replaced)
  }

  claim if result is some(batch) {
    are_rightly_timed(job, batch.steps, batch.replaced, batch.ends)
  }

  if job.cuts.any(cut => wear.outlasts_tool(job, cut)) { return none }
  steps = loads.batch_steps(job, plan, way)
  replaced = wear.replacements(job, steps)
  var ends = List<Int>(), now = 0
  for at in 0..steps.size {
    invariant ends.size == at and now == (ends.last() else 0)

    now += seconds_for_step(job, steps, at, replaced[at])
    ends.push(now)
  }

  Batch { steps, replaced, ends }
}

// Each step takes just what batch_charges.stet says, from the end of the one before.
spec fn are_rightly_timed(job: Job, steps: [BatchStep], replaced: [Bool], ends: [Int]) -> Bool {
  ends.size <= min(steps.size, replaced.size) and every at, end in ends {
    end == (if at == 0 { 0 } else { ends[at - 1] }) + charge(job, steps, at, replaced[at])
  }
}

// The step's cut, and all that gets it ready. timing.stet charges one load apart from this, for two
// reasons. There a loading always comes with a changeover, while here a new load in the same
// clamping has none. And that keeps each activity for the timeline, while this only adds up, since
// an offer times 48 batches of up to 500 parts.
fn seconds_for_step(job: Job, steps: [BatchStep], at: Size, is_replaced: Bool) -> Int {
  require at < steps.size
  claim result == charge(job, steps, at, is_replaced)

  (cut, machine) = (steps[at].cut, job.machine)
  var seconds: Int = cut.seconds
  if changes.of_tool(steps, at) { seconds += machine.tool_change }
  if is_replaced { seconds += machine.replacement }
  if begins_cycle(steps, at) {
    clamping = job.clamping(cut.clamping)
    if changes.of_clamping(steps, at) { seconds += clamping.changeover }
    seconds += clamping.loading * parts_in_cycle(job, steps, at).size
    seconds + changes.seconds_to_turn(machine, :a0, cut.position)
  } else {
    before = steps[at - 1]
    if before.part != steps[at].part { seconds += machine.travel }
    seconds + changes.seconds_to_turn(machine, before.cut.position, cut.position)
  }
}

pub fn begins_cycle(steps: [BatchStep], at: Size) -> Bool {
  changes.of_clamping(steps, at) or steps[at - 1].load != steps[at].load
}

// The parts that are cut in the cycle which begins at this step. `timing.parts_loaded` has to look
// back too, since the picture asks it at any step, and it knows of no loads.
pub fn parts_in_cycle(job: Job, steps: [BatchStep], at: Size) -> List<Int> {
  require at < steps.size
  spec before = (steps[at].load - 1) * job.parts
  claim result == range_list(before + 1, before + job.parts + 1)
    .filter(part => is_cut_in_cycle(steps, at, part))

  (first, rest) = (steps[at], steps[at..])
  size = rest.find_where(step => step.load != first.load or step.cut.clamping != first.cut.clamping)
    else rest.size
  cycle = rest[..size]
  prove every part: Int {
    is_cut_in_cycle(steps, at, part) == cycle.any(step => step.part == part)
  }

  lowest = job.part_number(first.load, 1)
  numbers_in(lowest, lowest + job.parts).filter(part => cycle.any(step => step.part == part))
}

pub fn Batch.total(self) -> Int { @ends.last() else 0 }

// When the first of the step's changes begins.
pub fn Batch.start_of(self, at: Size) -> Int {
  if at == 0 { 0 } else { @ends[at - 1] }
}

spec fn finishes_part(steps: [BatchStep], at: Int) -> Bool {
  require 0 <= at < steps.size

  every later in at + 1..steps.size { steps[later].part != steps[at].part }
}

// When a part first has had all its cuts. That's none if there are no cuts.
pub fn Batch.first_part_ready(self) -> Int? {
  claim (result is none) == @steps.is_empty()
  claim every at in 0..@steps.size {
    if finishes_part(@steps, at) and every earlier in 0..at { not finishes_part(@steps, earlier) } {
      result == @ends[at]
    }
  }

  var ready: Int? = none, cut_later = Set<Int>()
  for at, step in reverse @steps {
    invariant every part: Int {
      cut_later.has(part) == any later in at..@steps.size { @steps[later].part == part }
    }

    if not cut_later.has(step.part) { ready = @ends[at] }
    cut_later.add(step.part)
  }

  ready
}

pub fn Batch.changeovers(self) -> Int {
  claim result == range_list(0, @steps.size).count(at => has_new_clamping(@steps, at))

  numbers_in(0, @steps.size).count(at => changes.of_clamping(@steps, at))
}

pub fn Batch.tool_changes(self) -> Int {
  claim result == range_list(0, @steps.size).count(at => has_new_tool(@steps, at))

  numbers_in(0, @steps.size).count(at => changes.of_tool(@steps, at))
}

pub fn Batch.replacements(self) -> Int { @replaced.count(is_replaced => is_replaced) }
