const upright = Seating { up: :top, forward: :front, covered: [:bottom] }

test "each position turns another face to the spindle" {
  faces = Position.all.map(position => upright.facing_spindle(position))
  expect faces == [:top, :front, :bottom, :back]
}

test "a covered face and the two ends are out of reach" {
  positions = Face.all.map(face => upright.position_for(face))
  expect positions == [some(:a0), none, some(:a90), some(:a270), none, none]
}

test "a window in the fixture opens the underside" {
  expect Seating { ..upright, covered: [] }.position_for(:bottom) == some(:a180)
}

expect quarter_turns(:a0, :a270) == 1
expect quarter_turns(:a270, :a0) == 1
expect quarter_turns(:a90, :a270) == 2
expect degrees_between(:a0, :a270) == -90

test "turning a part over covers its new seat, and frees the old one" {
  expect upright.with_up(:bottom) == Seating { up: :bottom, forward: :front, covered: [:top] }
  expect upright.with_up(:back) == Seating { up: :back, forward: :top, covered: [:front] }
}

test "any face can be turned up, and is then in reach" (seating: Seating, up: Face) {
  expect seating.with_up(up).reaches(up, :a0)
}
