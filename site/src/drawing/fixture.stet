// The rotary table, its fixture and the parts on it, as flat shapes to paint in order. The part is
// a stand-in, since a job says which faces are cut and not what shape they are.
import ../rules/faces { Face, Seating }
import ../rules/job { Clamping, Id }
import ../rules/step { Step }
import ./space { Facet, Frame, circle, direction, far_to_near, prism, rectangle }

const pitch = 3.1

pub type Material = machine | fixture | glass | grip | part

// `tool` is the last one that cut this face of a part.
pub data Patch { facet: Facet, material: Material, tool: Id? = none }

// A place on the fixture, and what has been done to the part that's there.
pub data Station { number: Int, last_tools: Map<Face, Id>, is_gripped: Bool }

pub fn station_after(made: [Step], clamping: Clamping, number: Int) -> Station {
  own = made.filter(step => step.part == number)
  Station {
    number,
    last_tools: Map.of(own, step => (step.cut.face, step.cut.tool)),
    is_gripped: not own.any(step => step.cut.removes.any(id => clamping.grips.has(id))),
  }
}

pub fn station_x(number: F64, parts: Int) -> F64 { (number - F64(parts + 1) / 2.0) * pitch }

pub fn half_length(parts: Int) -> F64 { F64(parts) * pitch / 2.0 + 0.3 }

// The height at which the tool works on a face. The top and the front are inside the bracket's
// corner.
pub table depth_of(face: Face) -> F64 {
  :top   => -0.55
  :front => 0.5
  else   => 1.0
}

pub fn patches(parts: Int, seating: Seating, degrees: F64, loaded: [Station]) -> List<Patch> {
  (table, end) = (Frame { degrees }, half_length(parts))
  work = loaded.flat_map(
    station => held_part(
      Frame { seating: copy seating, degrees, x: station_x(F64(station.number), parts) },
      station,
    )
  )
  headstock =
    made_of(:machine, prism(Frame {}, -end - 1.7, -end - 0.35, rectangle(-2.0, 2.0, -2.5, 2.0)))
  faceplate = made_of(:fixture, prism(table, -end - 0.35, -end, circle(1.85)))
  headstock + faceplate + far_to_near(table, direction(:top), plate(table, end, seating), work)
}

// If the seat isn't covered, the plate is two rails with a window between them. It turns to glass
// while it would hide the parts.
fn plate(table: Frame, end: F64, seating: Seating) -> List<Patch> {
  material = if table.shows(direction(:top)) { Material.fixture } else { Material.glass }
  if seating.covered.has(faces.opposite(seating.up)) {
    return made_of(material, prism(table, -end, end, rectangle(-1.3, 1.3, -1.3, -1.0)))
  }

  back_rail = prism(table, -end, end, rectangle(-1.3, -0.85, -1.3, -1.0))
  front_rail = prism(table, -end, end, rectangle(0.85, 1.3, -1.3, -1.0))
  made_of(material, far_to_near(table, direction(:front), back_rail, front_rail))
}

fn held_part(frame: Frame, station: Station) -> List<Patch> {
  part = bracket(frame).map(facet => Patch {
    facet,
    material: :part,
    tool: if facet.face is some(face) { station.last_tools.get(face) } else { none },
  })

  if not station.is_gripped { return part }
  grip(frame, -1.3) + part + grip(frame, 1.0)
}

fn grip(frame: Frame, left: F64) -> List<Patch> {
  table = Frame { x: frame.x, degrees: frame.degrees }
  made_of(:grip, prism(table, left, left + 0.3, rectangle(-0.7, 0.7, -1.0, -0.6)))
}

// An angle bracket with a gusset at each end, which fills the cube from -1 to 1.
pub fn bracket(frame: Frame) -> List<Facet> {
  gusset = [(-0.55, -0.55), (0.9, -0.55), (-0.55, 0.9)]
  gussets = far_to_near(
    frame,
    direction(:right),
    prism(frame, -1.0, -0.78, gusset),
    prism(frame, 0.78, 1.0, gusset),
  )
  wall = prism(frame, -1.0, 1.0, rectangle(-1.0, -0.55, -0.55, 1.0))
  base = prism(frame, -1.0, 1.0, rectangle(-1.0, 1.0, -1.0, -0.55))
  far_to_near(frame, direction(:top), base, far_to_near(frame, direction(:front), wall, gussets))
}

fn made_of(material: Material, facets: [Facet]) -> List<Patch> {
  facets.map(facet => Patch { facet, material })
}
