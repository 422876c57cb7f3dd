// Unrolls a batch: the Plan's sequence, run on each load of the fixture.
import json { Json }
import ./job { Cut, Job }
import ./order { Step }

pub table Way          | label: Str {
  load_by_load         | "Load by load"
  clamping_by_clamping | "Clamping by clamping"
}

pub Way is Json

// One cut on one of the batch's parts. Parts, loads and turns are numbered from 1.
pub data BatchStep {
  cut: Frozen<Cut>,
  part: Int,
  load: Int,
  turn: Int,      // Which of its load's cycles it's in.
  in_plan: Size,  // Its index in the Plan's sequence.
}

pub fn unroll(job: Job, plan: [Step], way: Way) -> List<BatchStep> {
  var steps = List<BatchStep>()
  for done in 0..job.batch_size().ceil_div(job.parts) {
    steps.append(steps_of_load(job, plan, done + 1))
  }

  // The sort is stable, so each turn has its loads in order, and each cycle its steps.
  if way == :clamping_by_clamping { steps.sort_by_int(step => step.turn) }
  steps
}

// Cycles are counted after the empty places are skipped, since that can join two into one.
fn steps_of_load(job: Job, plan: [Step], load: Int) -> List<BatchStep> {
  var steps = List<BatchStep>()
  for in_plan, step in plan {
    part = (load - 1) * job.parts + step.part
    if part > job.batch_size() { continue }
    turn = if steps.last() is some(last) {
      last.turn + Int(last.cut.clamping != step.cut.clamping)
    } else {
      1
    }

    steps.push(BatchStep { cut: step.cut, part, load, turn, in_plan })
  }

  steps
}

pub fn are_in_one_cycle(first: BatchStep, second: BatchStep) -> Bool {
  first.load == second.load and first.turn == second.turn
}
