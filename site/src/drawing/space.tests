import ../rules/faces { Position }

test "the drawing turns the same face to the spindle as the rules do" (
  seating: Seating,
  position: Position,
) {
  frame = Frame { seating, degrees: F64(position.degrees) }
  expect frame.turn(direction(seating.facing_spindle(position))).z > 0.999
}

test "a box shows its right end, its front and its top, which is the brightest" {
  facets = prism(Frame {}, -1.0, 1.0, rectangle(-1.0, 1.0, -1.0, 1.0))
  expect facets.map(facet => facet.face) == [some(:right), some(:front), some(:top)]
  expect facets[0].light < facets[1].light < facets[2].light <= 1.0
}
