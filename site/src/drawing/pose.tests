import ../rules/examples
import ../rules/sequences { steps_from }

const bracket = examples.hinge_bracket()

// The pocket of part 1 is finished at A0°, and then the back of part 3 is roughed at A270°.
fn pose_in(activity: Activity, progress: F64) -> Pose {
  steps = steps_from(bracket, [(5, 1), (4, 3)])
  schedule = timing.schedule(bracket, steps)
  spell = schedule.spells_of(1).first_where(spell => spell.activity == activity) else panic("none")
  pose_at(schedule, spell, progress)
}

test "the tool is changed before anything else moves" {
  expect pose_in(:tool_change, 0.0) == Pose { degrees: 0.0, station: 1.0, lift: 1.0, tool: 3 }
  expect pose_in(:tool_change, 0.5) == Pose { degrees: 0.0, station: 1.0, lift: 2.5, tool: 2 }
}

test "the table turns the short way, with the tool clear" {
  expect pose_in(:rotation, 0.5) == Pose { degrees: -45.0, station: 1.0, lift: 1.0, tool: 2 }
}

test "the spindle crosses to the next part, and goes down into the cut" {
  expect pose_in(:travel, 0.5) == Pose { degrees: -90.0, station: 2.0, lift: 1.0, tool: 2 }
  expect pose_in(:cutting, 0.5) == Pose { degrees: -90.0, station: 3.0, lift: 0.0, tool: 2 }
}
