// Just enough solid geometry to draw the fixture. x runs along the table's axis to the right, y
// comes toward the operator, and z is up. Every solid is a convex profile drawn out along x.
import ../rules/faces { Face, Seating }

pub const radians_per_degree = 3.141592653589793 / 180.0

pub data Vector { x: F64 = 0.0, y: F64 = 0.0, z: F64 = 0.0 }

pub fn Vector.dot(self, other: Vector) -> F64 { @x * other.x + @y * other.y + @z * other.z }

fn Vector.cross(self, other: Vector) -> Vector {
  Vector {
    x: @y * other.z - @z * other.y,
    y: @z * other.x - @x * other.z,
    z: @x * other.y - @y * other.x,
  }
}

pub table direction(face: Face) -> Vector {
  :top    => Vector { z: 1.0 }
  :bottom => Vector { z: -1.0 }
  :front  => Vector { y: 1.0 }
  :back   => Vector { y: -1.0 }
  :left   => Vector { x: -1.0 }
  :right  => Vector { x: 1.0 }
}

// The camera is 24° to the operator's right, and looks down by 34°.
const toward_camera = Vector { x: 0.337, y: 0.757, z: 0.559 }
const screen_right = Vector { x: 0.914, y: -0.407 }
const screen_down = Vector { x: 0.227, y: 0.511, z: -0.829 }
const toward_lamp = Vector { x: -0.2, y: 0.45, z: 0.87 }

pub fn project(point: Vector) -> (F64, F64) { (point.dot(screen_right), point.dot(screen_down)) }

// How a thing is placed: seated in the fixture, slid along it, and turned with the table.
pub data Frame {
  seating: Seating = Seating { up: :top, forward: :front, covered: [] },
  x: F64 = 0.0,
  degrees: F64 = 0.0,
}

pub fn Frame.turn(self, vector: Vector) -> Vector {
  (up, forward) = (direction(@seating.up), direction(@seating.forward))
  (y, z, angle) = (vector.dot(forward), vector.dot(up), @degrees * radians_per_degree)
  Vector {
    x: vector.dot(forward.cross(up)),
    y: y * angle.cos() - z * angle.sin(),
    z: y * angle.sin() + z * angle.cos(),
  }
}

pub fn Frame.shows(self, normal: Vector) -> Bool { @turn(normal).dot(toward_camera) > 0.0 }

// A flat piece of a solid, as it's seen. `light` is from 0 to 1, and `face` is none for a slope.
pub data Facet { corners: List<(F64, F64)>, light: F64, face: Face? }

// Returns the facets that can be seen. The profile's (y, z) corners go counterclockwise.
pub fn prism(frame: Frame, left: F64, right: F64, profile: [(F64, F64)]) -> List<Facet> {
  var facets = List<Facet?>()
  for (x, normal) in [(left, direction(:left)), (right, direction(:right))] {
    facets.push(facet(frame, normal, profile.map(((y, z)) => Vector { x, y, z })))
  }

  for at, (y, z) in profile {
    (next_y, next_z) = profile[(at + 1) % profile.size]
    length = (next_y - y).hypot(next_z - z)
    normal = Vector { y: (next_z - z) / length, z: (y - next_y) / length }
    facets.push(facet(frame, normal, [
      Vector { x: left, y, z },
      Vector { x: right, y, z },
      Vector { x: right, y: next_y, z: next_z },
      Vector { x: left, y: next_y, z: next_z },
    ]))
  }

  facets.filter_map(seen => seen)
}

fn facet(frame: Frame, normal: Vector, corners: [Vector]) -> Facet? {
  if not frame.shows(normal) { return none }
  Facet {
    corners: corners.map(corner => {
      turned = frame.turn(corner)
      project(Vector { ..turned, x: turned.x + frame.x })
    }),
    light: 0.64 + 0.4 * frame.turn(normal).dot(toward_lamp).clamp(-0.5, 0.9),
    face: Face.all.first_where(face => direction(face).dot(normal) > 0.99),
  }
}

pub fn rectangle(back: F64, front: F64, bottom: F64, top: F64) -> List<(F64, F64)> {
  [(back, bottom), (front, bottom), (front, top), (back, top)]
}

pub fn circle(radius: F64) -> List<(F64, F64)> {
  List.filled_by(24, at => {
    angle = F64(at) * 15.0 * radians_per_degree
    (radius * angle.cos(), radius * angle.sin())
  })
}

// Joins two things that a plane separates, with the farther one first, so that the nearer is
// painted over it. `outer` is on the side that `normal` points to.
pub fn far_to_near<T: Copy + Owned>(
  frame: Frame,
  normal: Vector,
  inner: [T],
  outer: [T],
) -> List<T> {
  if frame.shows(normal) { inner + outer } else { outer + inner }
}
