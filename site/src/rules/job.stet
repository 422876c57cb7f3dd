// A job: the cuts that every part needs, and the tools, clampings and machine that make them.
import json { Json }
import ./durations { Seconds, seconds_in_a_day }
import ./faces { Face, Position, Seating }

pub const max_parts = 12

pub type Id = Int
pub type Name = Text where not it.is_blank(), "can't be blank"
pub type PartCount = Int where 1 <= it <= max_parts, "must be from 1 to 12"
pub type Quantity = Int where 1 <= it <= 500, "must be from 1 to 500"
pub type ToolNumber = Int where it >= 1, "must be 1 or more"
pub type Life = Int where 1 <= it <= seconds_in_a_day, "must be from 1 second to 24 hours"

pub data Tool {
  key id: Id,
  number: ToolNumber,
  name: Name,
  life: Life? = none,  // Its seconds in cut. Without one it never wears.
}

// Material that a clamping holds the part by, and that a cut may take away, such as tabs.
pub data Surface { key id: Id, name: Name }

pub data Clamping {
  key id: Id,
  name: Name,
  seating: Seating,
  grips: List<Id>,       // The surfaces that it needs, all of them.
  changeover: Seconds,   // To get the fixture ready, however many parts go in it.
  loading: Seconds,      // For each part.
  after: List<Id> = [],  // The clampings that must be finished first on the same part.
}

pub data Cut {
  key id: Id,
  name: Name,
  clamping: Id,
  position: Position,
  tool: Id,
  face: Face,
  seconds: Seconds,
  after: List<Id> = [],     // The cuts that must come first on the same part.
  removes: List<Id> = [],   // The surfaces that are gone once it's done.
  runs_last: Bool = false,  // It's ticked to be held back until the end of its clamping.
}

pub data Machine {
  tool_change: Seconds,
  quarter_turn: Seconds,
  travel: Seconds,
  replacement: Seconds = 120,  // Of a worn tool.
}

// These conditions are also tested when a job is read from a file or from the browser's storage.
pub data Job {
  name: Name,
  parts: PartCount,  // What the fixture holds.
  quantity: Quantity? = none,
  machine: Machine,
  tools: List<Tool>,
  surfaces: List<Surface>,
  clampings: List<Clamping>,
  cuts: List<Cut>,
}
  where tools.size > 0 and clampings.size > 0, "a job needs a tool and a clamping",
    are_distinct(tools.map(tool => tool.id)), "two tools have the same id",
    are_distinct(tools.map(tool => tool.number)), "two tools have the same number",
    are_distinct(surfaces.map(surface => surface.id)), "two surfaces have the same id",
    are_distinct(clampings.map(clamping => clamping.id)), "two clampings have the same id",
    are_distinct(cuts.map(cut => cut.id)), "two cuts have the same id",
    cuts.all(cut => tools.any(tool => tool.id == cut.tool)), "a cut's tool is missing",
    cuts.all(cut => clampings.any(clamping => clamping.id == cut.clamping)),
    "a cut's clamping is missing",
    cuts.all(cut => cut.after.all(id => id != cut.id and cuts.any(other => other.id == id))),
    "a cut waits for itself, or for one that's missing",
    cuts.all(cut => are_listed(cut.removes, surfaces)), "a removed surface is missing",
    clampings.all(clamping => are_listed(clamping.grips, surfaces)), "a gripped surface is missing",
    clampings.all(
      clamping => clamping.after.all(
        id => id != clamping.id and clampings.any(other => other.id == id)
      )
    ), "a clamping waits for itself, or for one that's missing"

pub Job is Json

fn are_distinct(numbers: [Int]) -> Bool {
  numbers.all(number => numbers.count(other => other == number) == 1)
}

fn are_listed(ids: [Id], surfaces: [Surface]) -> Bool {
  ids.all(id => surfaces.any(surface => surface.id == id))
}

// With no quantity, a batch is one full load.
pub fn Job.batch_size(self) -> Quantity {
  claim if @quantity is some(quantity) { result == quantity } else { result == @parts }

  @quantity else @parts
}

// Parts fill the loads in turn. Loads, places and parts are all numbered from 1.
pub fn Job.part_number(self, load: Int, place: Int) -> Int { (load - 1) * @parts + place }

pub fn Job.tool(self, id: Id) -> read Tool {
  @tools.first_where(tool => tool.id == id) else panic("no tool has this id")
}

pub fn Job.surface(self, id: Id) -> read Surface {
  @surfaces.first_where(surface => surface.id == id) else panic("no surface has this id")
}

pub fn Job.clamping(self, id: Id) -> read Clamping {
  @clampings.first_where(clamping => clamping.id == id) else panic("no clamping has this id")
}

pub fn Job.cut(self, id: Id) -> read Cut {
  @cuts.first_where(cut => cut.id == id) else panic("no cut has this id")
}

pub fn Tool.label(self) -> Text { "T{@number} {@name}" }

pub fn Job.surface_names(self, ids: [Id]) -> Text { ids.map(id => @surface(id).name).join(", ") }
