// The steps of a batch: the Plan's sequence, run on each load of the fixture.
import json { Json }
import ./changes { MakesCut }
import ./job { Cut, Job }
import ./regroup { is_complete, times_made }
import ./step { Step }

pub table Way          | label: Str {
  load_by_load         | "Load by load"
  clamping_by_clamping | "Clamping by clamping"
}

pub Way is Json

// One cut on one of the batch's parts. Parts, loads and turns are numbered from 1.
pub data BatchStep {
  cut: Frozen<Cut>,
  part: Int,
  load: Int,
  turn: Int,      // Which of its load's cycles it's in.
  in_plan: Size,  // Its index in the Plan's sequence.
}

pub BatchStep is MakesCut {
  fn cut_made(self) -> read Cut { @cut.value }
}

// These two undo `Job.part_number`.
spec fn load_of(job: Job, part: Int) -> Int { (part - 1) / job.parts + 1 }

spec fn place_of(job: Job, part: Int) -> Int { (part - 1) % job.parts + 1 }

// The loads from `first` to `last`, which each have parts in just their lowest `places`.
pub data Loads { key first: Int, last: Int, places: Int }

// The batch's full loads, if it has any, and then its short one, if it has that.
pub fn by_size(job: Job) -> List<Loads> {
  claim every part in 1..=job.batch_size() {
    result.count(loads => loads.first <= load_of(job, part) <= loads.last) == 1
  }

  claim every loads in result {
    1 <= loads.first <= loads.last
      and loads.places >= 1
      and every load in loads.first..=loads.last {
        loads.places == min(job.parts, job.batch_size() - (load - 1) * job.parts)
      }
  }

  (full, left_over) = (job.batch_size() / job.parts, job.batch_size() % job.parts)
  var found = List<Loads>()
  if full > 0 {
    found.push(Loads { first: 1, last: full, places: job.parts })
  }

  if left_over > 0 {
    found.push(Loads { first: full + 1, last: full + 1, places: left_over })
  }

  found
}

// It's on one of the batch's parts, and is the Plan's step for that part's place.
spec fn is_from_plan(job: Job, plan: [Step], step: BatchStep) -> Bool {
  1 <= step.part <= job.batch_size()
    and step.load == load_of(job, step.part)
    and step.in_plan < plan.size
    and plan[step.in_plan].cut == step.cut
    and plan[step.in_plan].part == place_of(job, step.part)
}

spec fn times_cut(steps: [BatchStep], cut: Int, part: Int) -> Int {
  steps.count(step => step.cut.id == cut and step.part == part)
}

// Each cut is made exactly once on each of the batch's parts, in the order that the Plan has for
// that part's place, and nothing else is made.
pub spec fn follows_plan(job: Job, plan: [Step], steps: [BatchStep]) -> Bool {
  (every step in steps { is_from_plan(job, plan, step) })
    and (every cut in job.cuts {
      every part in 1..=job.batch_size() { times_cut(steps, cut.id, part) == 1 }
    })
    and every later in 0..steps.size {
      every earlier in 0..later {
        steps[earlier].load != steps[later].load or steps[earlier].in_plan < steps[later].in_plan
      }
    }
}

// Each load is finished before the next, and goes through its cycles in the Plan's order.
spec fn is_load_by_load(steps: [BatchStep]) -> Bool {
  every later in 0..steps.size {
    every earlier in 0..later { goes_before(steps[earlier], steps[later]) }
  }
}

spec fn goes_before(first: BatchStep, second: BatchStep) -> Bool {
  first.load < second.load
    or (first.load == second.load and first.in_plan < second.in_plan and first.turn <= second.turn)
}

pub fn batch_steps(job: Job, plan: [Step], way: Way) -> List<BatchStep> {
  claim if is_complete(job, plan) { follows_plan(job, plan, result) }

  var steps = List<BatchStep>()
  for done in 0..job.batch_size().ceil_div(job.parts) {
    invariant is_load_by_load(steps) and every step in steps { step.load <= done }
    invariant if is_complete(job, plan) {
      every step in steps { is_from_plan(job, plan, step) }
    }

    invariant if is_complete(job, plan) {
      every cut in job.cuts {
        every part in 1..=job.batch_size() {
          times_cut(steps, cut.id, part) == Int(load_of(job, part) <= done)
        }
      }
    }

    steps.append(steps_of_load(job, plan, done + 1))
  }

  // The sort is stable, so each turn has its loads in order, and each cycle its steps.
  if way == :clamping_by_clamping { steps.sort_by_int(step => step.turn) }
  steps
}

// Cycles are counted after the empty places are skipped, since that can join two into one.
fn steps_of_load(job: Job, plan: [Step], load: Int) -> List<BatchStep> {
  require load >= 1
  claim is_load_by_load(result) and every step in result { step.load == load }
  claim if is_complete(job, plan) {
    every step in result { is_from_plan(job, plan, step) }
  }

  claim if is_complete(job, plan) {
    every cut in job.cuts {
      every part in 1..=job.batch_size() {
        times_cut(result, cut.id, part) == Int(load_of(job, part) == load)
      }
    }
  }

  var steps = List<BatchStep>()
  for in_plan, step in plan {
    invariant is_load_by_load(steps)
      and every made in steps { made.load == load and made.in_plan < in_plan }

    invariant every cut: Int {
      every part in 1..=job.batch_size() {
        times_cut(steps, cut, part)
          == times_made(plan[..in_plan], cut, part - (load - 1) * job.parts)
      }
    }

    part = job.part_number(load, step.part)
    if part > job.batch_size() { continue }
    turn = if steps.last() is some(last) {
      last.turn + Int(last.cut.clamping != step.cut.clamping)
    } else {
      1
    }

    steps.push(BatchStep { cut: step.cut, part, load, turn, in_plan })
  }

  steps
}
