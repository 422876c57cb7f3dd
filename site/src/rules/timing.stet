// What the machine does between the cuts of a sequence, and how long it all takes.
import ./faces { Position }
import ./job { Job }
import ./order { Step }

// The changes before a cut happen in this order.
pub table Activity | label: Str {
  clamping         | "Clamping"
  tool_change      | "Tool changes"
  rotation         | "Rotations"
  travel           | "Moves between parts"
  cutting          | "Cutting"
}

// A stretch of time. `step` is the index of the step that it makes, or gets ready for.
pub data Spell { activity: Activity, step: Size, start: Int, seconds: Int }

pub fn Spell.end(self) -> Int { @start + @seconds }

pub data Schedule { steps: List<Step>, spells: List<Spell> }

pub fn Schedule.total(self) -> Int { @spells.sum(spell => spell.seconds) }

pub fn Schedule.times(self, activity: Activity) -> Int {
  @spells.count(spell => spell.activity == activity)
}

pub fn Schedule.seconds_on(self, activity: Activity) -> Int {
  @spells.sum(spell => if spell.activity == activity { spell.seconds } else { 0 })
}

// The time that the steps in `from..to` take, with the changes that get them ready.
pub fn Schedule.seconds_between(self, from: Size, to: Size) -> Int {
  @spells.sum(spell => if from <= spell.step < to { spell.seconds } else { 0 })
}

// The changes that get a step ready, and then its cut.
pub fn Schedule.spells_of(self, step: Size) -> [Spell] {
  from = @spells.partition_point(spell => spell.step < step)
  @spells[from..@spells.partition_point(spell => spell.step <= step)]
}

spec fn changes_tool(steps: [Step], at: Int) -> Bool {
  0 < at < steps.size and steps[at - 1].cut.tool != steps[at].cut.tool
}

pub fn schedule(job: Job, steps: [Step]) -> Schedule {
  claim result.steps == steps

  // A step is charged one tool change if its tool isn't the one before it, and otherwise none.
  claim every at: Int {
    tool_changes_at(result.spells, at) == Int(changes_tool(steps, at))
  }

  claim every spell in result.spells {
    if spell.activity == :tool_change { spell.seconds == job.machine.tool_change }
  }

  // No grouping saves time by cutting less.
  claim result.seconds_on(:cutting) == steps.sum(step => step.cut.seconds)

  var spells = List<Spell>(), now = 0
  for at in 0..steps.size {
    // The steps so far have been charged rightly, and the rest not at all.
    invariant every step: Int {
      tool_changes_at(spells, step) == Int(step < at and changes_tool(steps, step))
    }

    invariant cutting_time(spells) == steps[..at].sum(step => step.cut.seconds)

    for done, activity in Activity.all {
      invariant every step: Int {
        tool_changes_at(spells, step) == Int(
          changes_tool(steps, step)
            and (step < at or (step == at and done > Int(Activity.tool_change)))
        )
      }

      invariant cutting_time(spells)
        == steps[..at].sum(step => step.cut.seconds)
          + if done > Int(Activity.cutting) { steps[at].cut.seconds } else { 0 }

      seconds = seconds_for(job, steps, at, activity) else continue
      spells.push(Spell { activity, step: at, start: now, seconds })
      now += seconds
    }
  }

  Schedule { steps, spells }
}

spec fn cutting_time(spells: [Spell]) -> Int {
  spells.sum(spell => if spell.activity == :cutting { spell.seconds } else { 0 })
}

spec fn tool_changes_at(spells: [Spell], at: Int) -> Int {
  spells.count(spell => spell.activity == :tool_change and spell.step == at)
}

// Returns none if the step doesn't need this activity. The first tool is already in the spindle.
fn seconds_for(job: Job, steps: [Step], at: Size, activity: Activity) -> Int? {
  require at < steps.size
  claim if activity == :cutting { result == some(steps[at].cut.seconds) }
  claim if activity == :tool_change {
    result == if changes_tool(steps, at) { some(job.machine.tool_change) } else { none }
  }

  cut = steps[at].cut
  match activity {
    :clamping if begins_clamping(steps, at) => {
      clamping = job.clamping(cut.clamping)
      clamping.changeover + clamping.loading * parts_loaded(steps, at).size
    }
    :tool_change if at > 0 and steps[at - 1].cut.tool != cut.tool => job.machine.tool_change
    :rotation if position_before(steps, at) != cut.position =>
      job.machine.quarter_turn * faces.quarter_turns(position_before(steps, at), cut.position)
    :travel if not begins_clamping(steps, at) and steps[at - 1].part != steps[at].part =>
      job.machine.travel
    :cutting => cut.seconds
    else => none
  }
}

pub fn begins_clamping(steps: [Step], at: Size) -> Bool {
  at == 0 or steps[at - 1].cut.clamping != steps[at].cut.clamping
}

// Parts are loaded with the table at A0°.
pub fn position_before(steps: [Step], at: Size) -> Position {
  if begins_clamping(steps, at) { :a0 } else { steps[at - 1].cut.position }
}

// The parts that are in the fixture during this step. They're all those that are cut between one
// change of clamping and the next.
pub fn parts_loaded(steps: [Step], at: Size) -> List<Int> {
  var from = at
  while not begins_clamping(steps, from) { from -= 1 }
  var parts = List<Int>()
  for step in steps[from..] {
    if step.cut.clamping != steps[at].cut.clamping { break }
    if not parts.has(step.part) { parts.push(step.part) }
  }

  parts.sorted()
}
