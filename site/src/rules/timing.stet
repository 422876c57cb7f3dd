// What the machine does between the cuts of a sequence, and how long it all takes.
import ./changes
import ./charges { changes_tool, charge, is_loaded, is_needed, run_time, time_needed, times_needed }
import ./faces { Position }
import ./job { Job, max_parts }
import ./ranges { numbers_in }
import ./step { Step }

// The changes before a cut happen in this order.
pub table Activity | label: Str {
  clamping         | "Clamping"
  tool_change      | "Tool changes"
  rotation         | "Rotations"
  travel           | "Moves between parts"
  cutting          | "Cutting"
}

// A stretch of time. `step` is the index of the step that it makes, or gets ready for.
pub data Spell { activity: Activity, step: Size, start: Int, seconds: Int }

pub fn Spell.end(self) -> Int { @start + @seconds }

// Only this file can make one, so these hold for every schedule that's shown.
pub type Schedule { pub readonly steps: List<Step>, pub readonly spells: List<Spell> }
  // Each step has one spell for each activity that it needs, and no other.
  claim has_spells_up_to(@steps, @spells, @steps.size, 0)
  claim are_end_to_end(@spells)

pub fn Schedule.total(self) -> Int { @spells.sum(spell => spell.seconds) }

pub fn Schedule.times(self, activity: Activity) -> Int {
  claim result == times_needed(@steps, activity, @steps.size)
  claim if activity == :tool_change {
    result == range_list(1, @steps.size).count(at => @steps[at - 1].cut.tool != @steps[at].cut.tool)
  }

  proof changes_are_counted(@steps, @steps.size)
  @spells.count(spell => spell.activity == activity)
}

proof fn changes_are_counted(steps: [Step], end: Int) {
  require 0 <= end <= steps.size
  claim times_needed(steps, :tool_change, end)
    == range_list(1, end).count(at => steps[at - 1].cut.tool != steps[at].cut.tool)

  if end > 0 { changes_are_counted(steps, end - 1) }
}

pub fn Schedule.seconds_on(self, activity: Activity) -> Int {
  claim result == time_on(@spells, activity)

  @spells.sum(spell => if spell.activity == activity { spell.seconds } else { 0 })
}

// The time that the steps in `from..to` take, with the changes that get them ready.
pub fn Schedule.seconds_between(self, from: Size, to: Size) -> Int {
  @spells.sum(spell => if from <= spell.step < to { spell.seconds } else { 0 })
}

// The changes that get a step ready, and then its cut.
pub fn Schedule.spells_of(self, step: Size) -> [Spell] {
  claim result == @spells.filter(spell => spell.step == step)
  claim every activity: Activity {
    result.count(spell => spell.activity == activity) == Int(is_needed(@steps, step, activity))
  }

  from = @spells.partition_point(spell => spell.step < step)
  @spells[from..@spells.partition_point(spell => spell.step <= step)]
}

// The steps before `at` have the spells that they need, step `at` has those of its first `done`
// activities, and there are no others.
spec fn has_spells_up_to(steps: [Step], spells: [Spell], at: Int, done: Int) -> Bool {
  (every spell in spells {
    spell.step < at or (spell.step == at and Int(spell.activity) < done)
  })
    and (every step: Int {
      every activity: Activity {
        spells_at(spells, step, activity) == Int(
          is_needed(steps, step, activity) and (step < at or (step == at and Int(activity) < done))
        )
      }
    })
    and every activity: Activity {
      spells.count(spell => spell.activity == activity)
        == times_needed(steps, activity, at)
          + Int(Int(activity) < done and is_needed(steps, at, activity))
    }
}

spec fn spells_at(spells: [Spell], step: Int, activity: Activity) -> Int {
  spells.count(spell => spell.activity == activity and spell.step == step)
}

// They're in the order of their steps, and each starts as the one before it ends.
spec fn are_end_to_end(spells: [Spell]) -> Bool {
  every at, spell in spells {
    spell.start == spells[..at].sum(earlier => earlier.seconds)
      and every earlier in 0..at { spells[earlier].step <= spell.step }
  }
}

pub fn schedule(job: Job, steps: [Step]) -> Schedule {
  claim result.steps == steps

  // A step is charged one tool change if its tool isn't the one before it, and otherwise none.
  claim every at: Int {
    tool_changes_at(result.spells, at) == Int(changes_tool(steps, at))
  }

  claim every spell in result.spells {
    if spell.activity == :tool_change { spell.seconds == job.machine.tool_change }
  }

  // No grouping saves time by cutting less.
  claim result.seconds_on(:cutting) == steps.sum(step => step.cut.seconds)

  // Every other time is as charges.stet says too, and so is the total.
  claim are_rightly_charged(job, steps, result.spells)
  claim every activity: Activity {
    time_on(result.spells, activity) == time_needed(job, steps, activity, steps.size)
  }

  claim result.total() == run_time(job, steps)

  var spells = List<Spell>(), now = 0
  for at in 0..steps.size {
    // The steps so far have been charged rightly, and the rest not at all.
    invariant has_spells_up_to(steps, spells, at, 0)
    invariant are_end_to_end(spells) and now == spells.sum(spell => spell.seconds)
    invariant every activity: Activity {
      time_on(spells, activity) == time_needed(job, steps, activity, at)
    }

    invariant time_on(spells, :cutting) == steps[..at].sum(step => step.cut.seconds)

    for done, activity in Activity.all {
      invariant has_spells_up_to(steps, spells, at, done)
      invariant are_end_to_end(spells) and now == spells.sum(spell => spell.seconds)
      invariant every other: Activity {
        time_on(spells, other)
          == time_needed(job, steps, other, at)
            + if Int(other) < done { charge(job, steps, at, other) } else { 0 }
      }

      seconds = seconds_for(job, steps, at, activity) else continue
      spells.push(Spell { activity, step: at, start: now, seconds })
      now += seconds
    }
  }

  prove every at: Int {
    tool_changes_at(spells, at) == Int(is_needed(steps, at, :tool_change))
  } by {
    prove spells_at(spells, at, :tool_change) == Int(is_needed(steps, at, :tool_change))
  }

  proof activities_add_up(spells)
  Schedule { steps, spells }
}

spec fn are_rightly_charged(job: Job, steps: [Step], spells: [Spell]) -> Bool {
  every spell in spells {
    spell.seconds == charge(job, steps, spell.step, spell.activity)
  }
}

spec fn time_on(spells: [Spell], activity: Activity) -> Int {
  spells.sum(spell => if spell.activity == activity { spell.seconds } else { 0 })
}

proof fn activities_add_up(spells: [Spell]) {
  claim spells.sum(spell => spell.seconds)
    == time_on(spells, :clamping)
      + time_on(spells, :tool_change)
      + time_on(spells, :rotation)
      + time_on(spells, :travel)
      + time_on(spells, :cutting)
}

spec fn tool_changes_at(spells: [Spell], at: Int) -> Int {
  spells.count(spell => spell.activity == :tool_change and spell.step == at)
}

// Returns none if the step doesn't need this activity.
fn seconds_for(job: Job, steps: [Step], at: Size, activity: Activity) -> Int? {
  require at < steps.size
  claim result
    == if is_needed(steps, at, activity) { some(charge(job, steps, at, activity)) } else { none }

  cut = steps[at].cut
  match activity {
    :clamping if changes.of_clamping(steps, at) => {
      clamping = job.clamping(cut.clamping)
      clamping.changeover + clamping.loading * parts_loaded(steps, at).size
    }
    :tool_change if changes.of_tool(steps, at) => job.machine.tool_change
    :rotation if position_before(steps, at) != cut.position =>
      changes.seconds_to_turn(job.machine, position_before(steps, at), cut.position)
    :travel if not changes.of_clamping(steps, at) and steps[at - 1].part != steps[at].part =>
      job.machine.travel
    :cutting => cut.seconds
    else => none
  }
}

// Parts are loaded with the table at A0°.
pub fn position_before(steps: [Step], at: Size) -> Position {
  if changes.of_clamping(steps, at) { :a0 } else { steps[at - 1].cut.position }
}

// The parts that are in the fixture during this step. They're all those that are cut between one
// change of clamping and the next.
pub fn parts_loaded(steps: [Step], at: Size) -> List<Int> {
  require at < steps.size
  claim result == range_list(1, max_parts + 1).filter(part => is_loaded(steps, at, part))

  clamping = steps[at].cut.clamping
  from = (steps[..at].find_last_where(step => step.cut.clamping != clamping) else -1) + 1
  to = at + (steps[at..].find_where(step => step.cut.clamping != clamping) else (steps.size - at))
  prove every part in 1..=max_parts {
    is_loaded(steps, at, part) == steps[from..to].any(step => step.part == part)
  }

  numbers_in(1, max_parts + 1).filter(part => steps[from..to].any(step => step.part == part))
}
