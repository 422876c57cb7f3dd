// Builds jobs from values that tests can generate. All that a rule reads is varied, but there are
// few tools, surfaces and clampings, so that cuts often share them.
import ./durations { Seconds }
import ./faces { Face, Position, Seating }
import ./job { Clamping, Cut, Id, Job, Machine, PartCount, Quantity, Surface, Tool }
import ./nesting { Grouping }

pub type Choice = Int where 0 <= it < 24

// Each u8 picks any number of cuts, clampings or surfaces, by its bits.
pub data CutSketch {
  place: Choice,
  clamping: Choice,
  tool: Choice,
  position: Position,
  face: Face,
  seconds: Seconds,
  after: u8,
  removes: u8,
}

pub data ClampingSketch {
  seating: Seating,
  grips: u8,
  changeover: Seconds,
  loading: Seconds,
  after: u8,
}

pub data Sketch {
  parts: PartCount,
  machine: Machine,
  clampings: [ClampingSketch; 4],
  cuts: List<CutSketch>,
  // Waits that are picked freely nearly always go in a circle, so otherwise they only go one way.
  may_circle: Bool,
  // Without this no clamping waits for another, so that cuts can go back and forth between them.
  orders_clampings: Bool,
  ticks: u8?,  // The cuts that run last.
}

// No id is the same as a tool's number or a place in a list, so that a mix-up shows.
const cut_ids = [31, 17, 52, 20, 44, 13, 68, 25]
const surface_ids = [9, 5, 7]
const clamping_ids = [12, 6, 10, 8]
const tool_ids = [14, 11, 16, 15]

pub fn job_of(sketch: Sketch, most_cuts: Size = 8) -> Job {
  drawn = sketch.cuts[..min(sketch.cuts.size, most_cuts)].sorted_by(
    cut => if sketch.orders_clampings { cut.clamping % 4 } else { 0 }
  )
  clampings = List.filled_by(clamping_ids.size, at => Clamping {
    id: clamping_ids[at],
    name: "Clamping {clamping_ids[at]}",
    seating: sketch.clampings[at].seating,
    grips: picked(surface_ids, sketch.clampings[at].grips),
    changeover: sketch.clampings[at].changeover,
    loading: sketch.clampings[at].loading,
    after: picked(
      clamping_ids[..if sketch.may_circle { 4 } else { at }],
      sketch.clampings[at].after,
    ).filter(id => sketch.orders_clampings and id != clamping_ids[at]),
  })

  cuts = List.filled_by(drawn.size, at => {
    (id, cut) = (cut_ids[at], drawn[at])
    awaitable = cut_ids[..if sketch.may_circle { drawn.size } else { at }]
    still_needed = drawn[at + 1..].flat_map(later => {
      shared =
        picked(surface_ids, if later.clamping % 4 == cut.clamping % 4 { later.removes } else { 0 })
      clampings[later.clamping % 4].grips.filter(grip => not shared.has(grip))
    })

    Cut {
      id,
      name: "Cut {id}",
      clamping: clamping_ids[cut.clamping % 4],
      position: cut.position,
      tool: tool_ids[cut.tool % 4],
      face: cut.face,
      seconds: cut.seconds,
      after: picked(awaitable, cut.after).filter(needed => needed != id),
      removes: picked(surface_ids, cut.removes)
        .filter(surface => sketch.may_circle or not still_needed.has(surface)),
      runs_last: picked(cut_ids, sketch.ticks else 0).has(id),
    }
  })

  Job {
    name: "Sketch",
    parts: sketch.parts,
    machine: sketch.machine,
    tools: List.filled_by(4, at => Tool { id: tool_ids[at], number: 4 - at, name: "Tool" }),
    surfaces: surface_ids.map(id => Surface { id, name: "Surface {id}" }),
    clampings,
    // They're written in any order, and not the one in which they could be made.
    cuts: List.filled_by(cuts.size, at => at).sorted_by(at => drawn[at].place).map(at => cuts[at]),
  }
}

// Each tool that wears lasts for its longest cut, and for up to 23 more of its cuts, less a second
// or not. So tools often run out, and often just at the end of a cut.
pub data BatchSketch { job: Sketch, quantity: Choice?, lives: [(Choice, Bool)?; 4] }

pub fn batch_job(sketch: BatchSketch) -> Job {
  job = job_of(sketch.job)
  tools = List.filled_by(4, at => {
    tool = job.tools[at]
    times = job.cuts.filter(cut => cut.tool == tool.id).map(cut => Int(cut.seconds))
    (more, is_short) = sketch.lives[at] else return tool
    longest = times.max() else return tool
    spare = List.filled_by(more, i => times[i % times.size]).sum() - Int(is_short)
    Tool { ..tool, life: (longest + max(spare, 0)).clamp(1, durations.seconds_in_a_day) }
  })

  Job { ..job, tools, quantity: sketch.quantity.map(number => Quantity(number + 1)) }
}

// Waits that are picked freely make one circle of nearly every cut. So this thins out the waits of
// a job that has none, and then adds up to three wrong ones.
pub fn tangled_job(sketch: Sketch, mistakes: [(Choice, Choice)]) -> Job {
  thinned = sketch.cuts.map(cut => CutSketch { ..cut, after: cut.after & (cut.after >> 1) })
  job = job_of(Sketch { ..sketch, cuts: thinned, may_circle: false })
  var cuts = copy job.cuts
  for (from, to) in mistakes[..min(mistakes.size, min(cuts.size, 3))] {
    (at, awaited) = (from % cuts.size, cuts[to % cuts.size].id)
    if cuts[at].id != awaited { cuts[at].after.push(awaited) }
  }

  Job { ..job, cuts }
}

fn picked(ids: [Id], bits: u8) -> List<Id> {
  List.filled_by(ids.size, at => at).filter(at => (bits >> at) & 1 == 1).map(at => ids[at])
}

pub fn grouping_of(choice: Choice, keeps_order: Bool = true) -> Grouping {
  Grouping { nesting: nesting.all_nestings()[choice], keeps_order }
}
