// How long a batch takes, with its changeovers, its loadings and its worn tools.
import ./faces
import ./job { Job }
import ./loads { BatchStep, Way, are_in_one_cycle }
import ./order { Step }
import ./wear

// For each step, it has whether its tool is replaced first, and when its cut ends.
pub type Batch {
  pub readonly steps: List<BatchStep>,
  pub readonly replaced: List<Bool>,
  ends: List<Int>,
}
  claim @replaced.size == @steps.size and @ends.size == @steps.size

// Returns none if a cut is longer than its tool's whole life, since then it can't be made at all.
pub fn run(job: Job, plan: [Step], way: Way) -> Batch? {
  if job.cuts.any(cut => wear.outlasts_tool(job, cut)) { return none }
  steps = loads.unroll(job, plan, way)
  replaced = wear.replacements(job, steps)
  var ends = List<Int>(), now = 0
  for at in 0..steps.size {
    now += seconds_for(job, steps, at) + if replaced[at] { job.machine.replacement } else { 0 }
    ends.push(now)
  }

  Batch { steps, replaced, ends }
}

// The step's cut, and all that gets it ready but for replacing its tool.
fn seconds_for(job: Job, steps: [BatchStep], at: Size) -> Int {
  require at < steps.size

  (cut, machine) = (steps[at].cut, job.machine)
  var seconds: Int = cut.seconds
  if changes_tool(steps, at) { seconds += machine.tool_change }
  if begins_cycle(steps, at) {
    clamping = job.clamping(cut.clamping)
    if changes_over(steps, at) { seconds += clamping.changeover }
    seconds += clamping.loading * parts_loaded(job, steps, at).size
    seconds + machine.quarter_turn * faces.quarter_turns(:a0, cut.position)
  } else {
    before = steps[at - 1]
    if before.part != steps[at].part { seconds += machine.travel }
    seconds + machine.quarter_turn * faces.quarter_turns(before.cut.position, cut.position)
  }
}

pub fn begins_cycle(steps: [BatchStep], at: Size) -> Bool {
  at == 0 or not are_in_one_cycle(steps[at - 1], steps[at])
}

fn changes_over(steps: [BatchStep], at: Size) -> Bool {
  begins_cycle(steps, at) and (at == 0 or steps[at - 1].cut.clamping != steps[at].cut.clamping)
}

fn changes_tool(steps: [BatchStep], at: Size) -> Bool {
  at > 0 and steps[at - 1].cut.tool != steps[at].cut.tool
}

// The parts that are cut in the cycle which begins at this step.
pub fn parts_loaded(job: Job, steps: [BatchStep], at: Size) -> List<Int> {
  require at < steps.size

  (first, rest) = (steps[at], steps[at..])
  cycle = rest[..rest.find_where(step => not are_in_one_cycle(first, step)) else rest.size]
  List
    .filled_by(job.parts, place => (first.load - 1) * job.parts + place + 1)
    .filter(part => cycle.any(step => step.part == part))
}

pub fn Batch.total(self) -> Int { @ends.last() else 0 }

// When the first of the step's changes begins.
pub fn Batch.start_of(self, at: Size) -> Int {
  if at == 0 { 0 } else { @ends[at - 1] }
}

// When a part first has had all its cuts. That's none if there are no cuts.
pub fn Batch.first_part_ready(self) -> Int? {
  var ready: Int? = none, cut_later = Set<Int>()
  for at, step in reverse @steps {
    if not cut_later.has(step.part) { ready = @ends[at] }
    cut_later.add(step.part)
  }

  ready
}

pub fn Batch.changeovers(self) -> Int {
  List.filled_by(@steps.size, at => at).count(at => changes_over(@steps, at))
}

pub fn Batch.tool_changes(self) -> Int {
  List.filled_by(@steps.size, at => at).count(at => changes_tool(@steps, at))
}

pub fn Batch.replacements(self) -> Int { @replaced.count(is_replaced => is_replaced) }
