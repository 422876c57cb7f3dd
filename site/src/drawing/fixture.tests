import ../rules/examples
import ../rules/sequences { steps_from }

const hinge = examples.hinge_bracket()

test "a part shows only its own cuts, and loses its grips with its own tabs" {
  made = steps_from(hinge, [(1, 1), (2, 1), (3, 2), (13, 2)])
  first = station_after(made, hinge.clamping(2), 1)
  expect first.last_tools.size == 1 and first.last_tools.get(:top) == 2 and first.is_gripped
  expect not station_after(made, hinge.clamping(2), 2).is_gripped
  expect station_after(made, hinge.clamping(1), 2).is_gripped
}

test "the parts are seen through the plate when the table is upside down" {
  held = hinge.clamping(1)
  last_painted = [0.0, 180.0].map(degrees => {
    patches(1, held.seating, degrees, [station_after([], held, 1)]).last()?.material
  })

  expect last_painted == [some(:grip), some(:glass)]
}
