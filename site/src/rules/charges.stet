// What a sequence should be charged, as README.md says it. None of this runs: it's what timing.stet
// is proved against, so it shares no helper with that.
import ./job { Job, max_parts }
import ./step { Step }
import ./timing { Activity }

pub spec fn changes_tool(steps: [Step], at: Int) -> Bool {
  0 < at < steps.size and steps[at - 1].cut.tool != steps[at].cut.tool
}

spec fn stays_clamped(steps: [Step], at: Int) -> Bool {
  0 < at < steps.size and steps[at - 1].cut.clamping == steps[at].cut.clamping
}

// The table turns the shorter way, and a change of clamping leaves it at A0°.
spec fn degrees_turned(steps: [Step], at: Int) -> Int {
  require 0 <= at < steps.size

  from = if stays_clamped(steps, at) { steps[at - 1].cut.position.degrees } else { 0 }
  apart = (steps[at].cut.position.degrees - from).abs()
  min(apart, 360 - apart)
}

// The part is cut at some step that no change of clamping separates from this one.
pub spec fn is_loaded(steps: [Step], at: Int, part: Int) -> Bool {
  require 0 <= at < steps.size

  any other in 0..steps.size {
    steps[other].part == part and every between in min(at, other)..=max(at, other) {
      steps[between].cut.clamping == steps[at].cut.clamping
    }
  }
}

pub spec fn is_needed(steps: [Step], at: Int, activity: Activity) -> Bool {
  0 <= at < steps.size and match activity {
    :clamping => not stays_clamped(steps, at)
    :tool_change => changes_tool(steps, at)
    :rotation => degrees_turned(steps, at) > 0
    :travel => stays_clamped(steps, at) and steps[at - 1].part != steps[at].part
    :cutting => true
  }
}

pub spec fn charge(job: Job, steps: [Step], at: Int, activity: Activity) -> Int {
  if not is_needed(steps, at, activity) { return 0 }
  match activity {
    :clamping => {
      clamping =
        job.clampings.first_where(clamping => clamping.id == steps[at].cut.clamping) else return 0
      loaded = range_list(1, max_parts + 1).count(part => is_loaded(steps, at, part))
      clamping.changeover + clamping.loading * loaded
    }
    :tool_change => job.machine.tool_change
    :rotation => job.machine.quarter_turn * (degrees_turned(steps, at) / 90)
    :travel => job.machine.travel
    :cutting => steps[at].cut.seconds
  }
}

// These two are about the steps before `end`.
pub spec fn times_needed(steps: [Step], activity: Activity, end: Int) -> Int {
  range_list(0, end).count(at => is_needed(steps, at, activity))
}

pub spec fn time_needed(job: Job, steps: [Step], activity: Activity, end: Int) -> Int {
  range_list(0, end).sum(at => charge(job, steps, at, activity))
}

pub spec fn time_between_cuts(job: Job, steps: [Step]) -> Int {
  time_needed(job, steps, :clamping, steps.size)
    + time_needed(job, steps, :tool_change, steps.size)
    + time_needed(job, steps, :rotation, steps.size)
    + time_needed(job, steps, :travel, steps.size)
}

pub spec fn run_time(job: Job, steps: [Step]) -> Int {
  steps.sum(step => step.cut.seconds) + time_between_cuts(job, steps)
}
