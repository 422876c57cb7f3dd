// Which face of a part the spindle can reach. The spindle comes straight down, and the fixture
// turns under it about its long axis, as on a vertical mill with a fourth axis.
import json { Json }

pub table Face | label: Str {
  top          | "Top"
  bottom       | "Bottom"
  front        | "Front"
  back         | "Back"
  left         | "Left end"
  right        | "Right end"
}

pub table Position | label: Str | degrees: Int {
  a0               | "A0°"      | 0
  a90              | "A90°"     | 90
  a180             | "A180°"    | 180
  a270             | "A270°"    | 270
}

pub Face is Json
pub Position is Json

pub table opposite(face: Face) -> Face {
  :top    => :bottom
  :bottom => :top
  :front  => :back
  :back   => :front
  :left   => :right
  :right  => :left
}

pub fn are_adjacent(a: Face, b: Face) -> Bool { a != b and a != opposite(b) }

// How a part sits in the fixture while the table is at A0°.
pub data Seating is Json { up: Face, forward: Face, covered: List<Face> }
  where are_adjacent(up, forward), "the forward face must be next to the upper one"

pub fn Seating.facing_spindle(self, position: Position) -> Face {
  match position {
    :a0 => @up
    :a90 => @forward
    :a180 => opposite(@up)
    :a270 => opposite(@forward)
  }
}

// The direction that a face looks in, on the part's own axes.
spec fn normal(face: Face) -> (Int, Int, Int) {
  match face {
    :right => (1, 0, 0)
    :left => (-1, 0, 0)
    :back => (0, 1, 0)
    :front => (0, -1, 0)
    :top => (0, 0, 1)
    :bottom => (0, 0, -1)
  }
}

spec fn cosine_between(first: Face, second: Face) -> Int {
  (a, b) = (normal(first), normal(second))
  a.0 * b.0 + a.1 * b.1 + a.2 * b.2
}

spec fn cosine(degrees: Int) -> Int { Int(degrees % 360 == 0) - Int((degrees + 180) % 360 == 0) }

// Works it out by geometry, and not by `facing_spindle` or `opposite`. The table turns the side
// that's toward you upward.
spec fn looks_up(seating: Seating, face: Face, position: Position) -> Bool {
  cosine_between(face, seating.up) * cosine(position.degrees)
      + cosine_between(face, seating.forward) * cosine(position.degrees - 90)
    == 1
}

pub fn Seating.reaches(self, face: Face, position: Position) -> Bool {
  claim result == (looks_up(self, face, position) and not @covered.has(face))

  // A tool is never sent through the fixture, or at a face that lies along the table's axis.
  claim if result { not @covered.has(face) }
  claim if result {
    not (are_adjacent(face, @up) and are_adjacent(face, @forward))
  }

  @facing_spindle(position) == face and not @covered.has(face)
}

pub fn Seating.position_for(self, face: Face) -> Position? {
  claim every position: Position { @reaches(face, position) == (result == position) }

  // Every face around the table's axis can be reached, unless it's covered.
  claim (result is none)
    == (@covered.has(face)
      or (cosine_between(face, @up) == 0 and cosine_between(face, @forward) == 0))

  Position.all.first_where(position => @reaches(face, position))
}

// Turns the part so that another face is up. If it sat on a solid plate, it still does.
pub fn Seating.with_up(self, up: Face) -> Seating {
  (old_seat, seat) = (opposite(@up), opposite(up))
  sides = @covered.filter(face => face != old_seat and face != seat and face != up)
  Seating {
    up,
    forward: if are_adjacent(up, @forward) { @forward } else { @up },
    covered: if @covered.has(old_seat) { [seat] + sides } else { sides },
  }
}

// The table turns whichever way is shorter. A negative answer is a turn backward.
pub fn degrees_between(from: Position, to: Position) -> Int {
  claim -90 <= result <= 180 and (from.degrees + result - to.degrees) % 360 == 0

  (to.degrees - from.degrees + 90).floor_mod(360) - 90
}

pub fn quarter_turns(from: Position, to: Position) -> Int {
  claim 0 <= result <= 2 and (result == 0) == (from == to)

  degrees_between(from, to).abs() / 90
}
