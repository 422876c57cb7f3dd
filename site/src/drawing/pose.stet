// Where everything on the machine is, at one moment of a run.
import ../rules/changes
import ../rules/faces
import ../rules/job { Id }
import ../rules/timing { Activity, Schedule, Spell }

const pi = 3.141592653589793

pub data Pose {
  degrees: F64,
  station: F64,  // The number of the part under the spindle, with a fraction while it's moving.
  lift: F64,  // 0 with the tool in the cut, 1 when it's clear of the parts, and more to be changed.
  tool: Id,
}

// `progress` is how much of the spell has gone, from 0 to 1.
pub fn pose_at(schedule: Schedule, spell: Spell, progress: F64) -> Pose {
  step = schedule.steps[spell.step]
  previous = schedule.steps[max(spell.step - 1, 0)]
  from = timing.position_before(schedule.steps, spell.step)
  turn = faces.degrees_between(from, step.cut.position)
  from_part = if changes.of_clamping(schedule.steps, spell.step) {
    step.part
  } else {
    previous.part
  }

  has_new_tool = share_done(:tool_change, spell, progress) >= 0.5
  Pose {
    degrees: F64(from.degrees) + F64(turn) * share_done(:rotation, spell, progress),
    station: F64(from_part) + F64(step.part - from_part) * share_done(:travel, spell, progress),
    lift: match spell.activity {
      :cutting => max(0.0, 1.0 - 5.0 * min(progress, 1.0 - progress))
      :tool_change => 1.0 + 1.5 * (pi * progress).sin()
      else => 1.0
    },
    tool: if has_new_tool { step.cut.tool } else { previous.cut.tool },
  }
}

// How much of one of the step's activities is done. It eases in and out, as an axis does.
fn share_done(activity: Activity, spell: Spell, progress: F64) -> F64 {
  if Int(spell.activity) < Int(activity) { return 0.0 }
  if Int(spell.activity) > Int(activity) { return 1.0 }
  progress * progress * (3.0 - 2.0 * progress)
}

// How many steps have left their mark. A cut does so once its tool is well in.
pub fn steps_made(spell: Spell, progress: F64) -> Size {
  if spell.activity == :cutting and progress >= 0.4 { spell.step + 1 } else { spell.step }
}
