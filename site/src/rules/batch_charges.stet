// What a batch should be charged, as README.md says it. None of this runs: it's what batch.stet is
// proved against, so it shares no helper with that.
import ./job { Job }
import ./loads { BatchStep }

pub spec fn has_new_tool(steps: [BatchStep], at: Int) -> Bool {
  0 < at < steps.size and steps[at - 1].cut.tool != steps[at].cut.tool
}

pub spec fn has_new_clamping(steps: [BatchStep], at: Int) -> Bool {
  0 <= at < steps.size and (at == 0 or steps[at - 1].cut.clamping != steps[at].cut.clamping)
}

spec fn stays_in_cycle(steps: [BatchStep], at: Int) -> Bool {
  0 < at < steps.size and not has_new_clamping(steps, at) and steps[at - 1].load == steps[at].load
}

// The part is cut at this step, or later in the same cycle.
pub spec fn is_cut_in_cycle(steps: [BatchStep], at: Int, part: Int) -> Bool {
  require 0 <= at < steps.size

  any other in at..steps.size {
    steps[other].part == part and every between in at..=other {
      steps[between].load == steps[at].load
        and steps[between].cut.clamping == steps[at].cut.clamping
    }
  }
}

spec fn for_clamping(job: Job, steps: [BatchStep], at: Int) -> Int {
  require 0 <= at < steps.size

  if stays_in_cycle(steps, at) { return 0 }
  clamping =
    job.clampings.first_where(clamping => clamping.id == steps[at].cut.clamping) else return 0
  before = (steps[at].load - 1) * job.parts
  loaded =
    range_list(before + 1, before + job.parts + 1).count(part => is_cut_in_cycle(steps, at, part))
  clamping.loading * loaded + if has_new_clamping(steps, at) { clamping.changeover } else { 0 }
}

// A cycle starts at A0°, and with no move.
spec fn for_moving(job: Job, steps: [BatchStep], at: Int) -> Int {
  require 0 <= at < steps.size

  from = if stays_in_cycle(steps, at) { steps[at - 1].cut.position.degrees } else { 0 }
  apart = (steps[at].cut.position.degrees - from).abs()
  moves = stays_in_cycle(steps, at) and steps[at - 1].part != steps[at].part
  job.machine.quarter_turn * (min(apart, 360 - apart) / 90)
    + if moves { job.machine.travel } else { 0 }
}

pub spec fn charge(job: Job, steps: [BatchStep], at: Int, is_replaced: Bool) -> Int {
  require 0 <= at < steps.size

  for_clamping(job, steps, at)
    + for_moving(job, steps, at)
    + (if has_new_tool(steps, at) { job.machine.tool_change } else { 0 })
    + (if is_replaced { job.machine.replacement } else { 0 })
    + steps[at].cut.seconds
}
