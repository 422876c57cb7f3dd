// Builds jobs from values that tests can generate. All that a rule reads is varied, but there are
// few tools, surfaces and clampings, so that cuts often share them.
import ./durations { Seconds }
import ./examples
import ./faces { Face, Position, Seating }
import ./job { Clamping, Cut, Id, Job, Life, Machine, PartCount, Quantity, Surface, Tool }
import ./nesting { Grouping }
import ./order { Step }
import ./suggest

pub type Choice = Int where 0 <= it < 24

// Each u8 picks any number of cuts, clampings or surfaces, by its bits.
pub data CutSketch {
  place: Choice,
  clamping: Choice,
  tool: Choice,
  position: Position,
  face: Face,
  seconds: Seconds,
  after: u8,
  removes: u8,
}

pub data ClampingSketch {
  seating: Seating,
  grips: u8,
  changeover: Seconds,
  loading: Seconds,
  after: u8,
}

pub data Sketch {
  parts: PartCount,
  machine: Machine,
  clampings: [ClampingSketch; 4],
  cuts: List<CutSketch>,
  // Waits that are picked freely nearly always go in a circle, so otherwise they only go one way.
  may_circle: Bool,
  // Without this no clamping waits for another, so that cuts can go back and forth between them.
  orders_clampings: Bool,
  ticks: u8?,  // The cuts that run last.
}

// No id is the same as a tool's number or a place in a list, so that a mix-up shows.
const cut_ids = [31, 17, 52, 20, 44, 13, 68, 25]
const surface_ids = [9, 5, 7]
const clamping_ids = [12, 6, 10, 8]
const tool_ids = [14, 11, 16, 15]

pub fn job_of(sketch: Sketch, most_cuts: Size = 8) -> Job {
  drawn = sketch.cuts[..min(sketch.cuts.size, most_cuts)].sorted_by(
    cut => if sketch.orders_clampings { cut.clamping % 4 } else { 0 }
  )
  clampings = List.filled_by(clamping_ids.size, at => Clamping {
    id: clamping_ids[at],
    name: "Clamping {clamping_ids[at]}",
    seating: sketch.clampings[at].seating,
    grips: picked(surface_ids, sketch.clampings[at].grips),
    changeover: sketch.clampings[at].changeover,
    loading: sketch.clampings[at].loading,
    after: picked(
      clamping_ids[..if sketch.may_circle { 4 } else { at }],
      sketch.clampings[at].after,
    ).filter(id => sketch.orders_clampings and id != clamping_ids[at]),
  })

  cuts = List.filled_by(drawn.size, at => {
    (id, cut) = (cut_ids[at], drawn[at])
    awaitable = cut_ids[..if sketch.may_circle { drawn.size } else { at }]
    still_needed = drawn[at + 1..].flat_map(later => {
      shared =
        picked(surface_ids, if later.clamping % 4 == cut.clamping % 4 { later.removes } else { 0 })
      clampings[later.clamping % 4].grips.filter(grip => not shared.has(grip))
    })

    Cut {
      id,
      name: "Cut {id}",
      clamping: clamping_ids[cut.clamping % 4],
      position: cut.position,
      tool: tool_ids[cut.tool % 4],
      face: cut.face,
      seconds: cut.seconds,
      after: picked(awaitable, cut.after).filter(needed => needed != id),
      removes: picked(surface_ids, cut.removes)
        .filter(surface => sketch.may_circle or not still_needed.has(surface)),
      runs_last: picked(cut_ids, sketch.ticks else 0).has(id),
    }
  })

  Job {
    name: "Sketch",
    parts: sketch.parts,
    machine: sketch.machine,
    tools: List.filled_by(4, at => Tool { id: tool_ids[at], number: 4 - at, name: "Tool" }),
    surfaces: surface_ids.map(id => Surface { id, name: "Surface {id}" }),
    clampings,
    // They're written in any order, and not the one in which they could be made.
    cuts: List.filled_by(cuts.size, at => at).sorted_by(at => drawn[at].place).map(at => cuts[at]),
  }
}

// Each tool that wears lasts for its longest cut, and for up to 23 more of its cuts, less a second
// or not. So tools often run out, and often just at the end of a cut.
pub data BatchSketch { job: Sketch, quantity: Choice?, lives: [(Choice, Bool)?; 4] }

pub fn batch_job(sketch: BatchSketch) -> Job {
  job = job_of(sketch.job)
  tools = List.filled_by(4, at => {
    tool = job.tools[at]
    times = job.cuts.filter(cut => cut.tool == tool.id).map(cut => Int(cut.seconds))
    (more, is_short) = sketch.lives[at] else return tool
    longest = times.max() else return tool
    spare = List.filled_by(more, i => times[i % times.size]).sum() - Int(is_short)
    Tool { ..tool, life: (longest + max(spare, 0)).clamp(1, durations.seconds_in_a_day) }
  })

  Job { ..job, tools, quantity: sketch.quantity.map(number => Quantity(number + 1)) }
}

// Waits that are picked freely make one circle of nearly every cut. So this thins out the waits of
// a job that has none, and then adds up to three wrong ones.
pub fn tangled_job(sketch: Sketch, mistakes: [(Choice, Choice)]) -> Job {
  thinned = sketch.cuts.map(cut => CutSketch { ..cut, after: cut.after & (cut.after >> 1) })
  job = job_of(Sketch { ..sketch, cuts: thinned, may_circle: false })
  var cuts = copy job.cuts
  for (from, to) in mistakes[..min(mistakes.size, min(cuts.size, 3))] {
    (at, awaited) = (from % cuts.size, cuts[to % cuts.size].id)
    if cuts[at].id != awaited { cuts[at].after.push(awaited) }
  }

  Job { ..job, cuts }
}

fn picked(ids: [Id], bits: u8) -> List<Id> {
  List.filled_by(ids.size, at => at).filter(at => (bits >> at) & 1 == 1).map(at => ids[at])
}

// Follows the written waits for as many steps as there are clampings.
pub fn clampings_before(job: Job, id: Id) -> List<Id> {
  var found = copy job.clamping(id).after
  for _ in job.clampings {
    further = found.flat_map(earlier => job.clamping(earlier).after)
    found =
      job.clampings.map(other => other.id).filter(other => found.has(other) or further.has(other))
  }

  found.filter(earlier => earlier != id)
}

// The pairs of cuts in which the second waits for the first. This knows nothing of `must_precede`.
pub fn direct_pairs(job: Job) -> Set<(Id, Id)> {
  var pairs = Set<(Id, Id)>()
  for first in job.cuts {
    for second in job.cuts {
      shared = if first.clamping == second.clamping { first.removes } else { [] }
      is_loosened = job.clamping(first.clamping).grips
        .any(grip => second.removes.has(grip) and not shared.has(grip))
      is_later = clampings_before(job, second.clamping).has(first.clamping)
      if second.after.has(first.id) or is_loosened or is_later { pairs.add((first.id, second.id)) }
    }
  }

  pairs
}

// The pairs of cuts that can only be made one way round, however indirectly that comes about.
pub fn forced_pairs(job: Job, more: [(Id, Id)] = []) -> List<(Id, Id)> {
  var pairs = direct_pairs(job)
  for pair in more { pairs.add(pair) }
  all = job.cuts.map(cut => cut.id)
  for middle in all {
    for first in all {
      for last in all {
        if pairs.has((first, middle)) and pairs.has((middle, last)) { pairs.add((first, last)) }
      }
    }
  }

  var listed = List<(Id, Id)>()
  for pair in pairs { listed.push(pair) }
  listed.sorted()
}

pub fn grouping_of(choice: Choice, keeps_order: Bool = true) -> Grouping {
  Grouping { nesting: nesting.all_nestings()[choice], keeps_order }
}

// Writes cut 4 on the second part as "4b".
pub fn spelled(steps: [Step]) -> Text {
  steps.map(step => "{step.cut.id}{Char(u8(96 + step.part))}").join(" ")
}

// A job as large as a real one gets: 60 cuts by 15 tools on a full fixture, in chains of five.
pub fn large_job() -> Job {
  tools = List.filled_by(15, at => Tool { id: at + 1, number: at + 1, name: "Tool" })
  cuts = List.filled_by(60, at => Cut {
    id: at + 1,
    name: "Cut {at + 1}",
    clamping: if at < 40 { 1 } else { 2 },
    position: if at < 40 and at % 3 == 1 { :a90 } else { :a0 },
    tool: at * 7 % 15 + 1,
    face: if at >= 40 { :bottom } else if at % 3 == 1 { :front } else { :top },
    seconds: 20 + at,
    after: if at % 5 == 0 { [] } else { [at] },
    removes: if at == 40 { [1] } else if at == 59 { [2] } else { [] },
  })

  Job { ..examples.hinge_bracket(), parts: 12, tools, cuts }
}

// The bracket, with its tabs taken away by two cuts, 13 and 14.
pub fn two_tab_bracket() -> Job {
  bracket = examples.hinge_bracket()
  left = Cut { ..bracket.cut(13), name: "Cut the left tab", seconds: 10 }
  right = Cut { ..left, id: 14, name: "Cut the right tab" }
  Job { ..bracket, cuts: bracket.cuts[..12] + [left, right] }
}

// Each part in turn, Clamping › Part › Position › Tool, and the quickest nesting.
pub fn three_times(job: Job) -> List<Text> {
  found = suggest.candidates(job)
  usual = [nesting.each_part_in_turn, Grouping { nesting: [:clamping, :part, :position, :tool] }]
  picked = usual.filter_map(grouping => found.first_where(one => one.grouping == grouping))
  (picked + found[..min(found.size, 1)]).map(candidate => durations.clock(candidate.seconds))
}

// The bracket, with one more cut in Op 20 that has no waits of its own.
pub fn engraved_bracket() -> Job {
  bracket = examples.hinge_bracket()
  engraving = Cut { ..bracket.cut(12), id: 14, name: "Engrave the number", seconds: 15, after: [] }
  Job { ..bracket, cuts: bracket.cuts + [engraving] }
}

// The bracket as it was saved before clampings had an order, so that only its cuts give one.
pub fn unordered_bracket() -> Job {
  bracket = examples.hinge_bracket()
  Job {
    ..bracket,
    clampings: bracket.clampings.map(clamping => Clamping { ..clamping, after: [] }),
  }
}

// Op 30 comes after Op 10, by way of an Op 20 that has no cuts.
pub fn three_ops() -> Job {
  bracket = examples.hinge_bracket()
  (upright, flipped) = (bracket.clamping(1), bracket.clamping(2))
  (top, base) = (bracket.cut(1), bracket.cut(10))
  Job {
    ..bracket,
    parts: 1,
    clampings: [
      Clamping { ..upright, name: "Op 10" },
      Clamping { ..flipped, name: "Op 20" },
      Clamping { ..flipped, id: 3, name: "Op 30", after: [2] },
    ],
    cuts: [
      Cut { ..top, name: "Mill the top" },
      Cut { ..top, id: 2, name: "Drill", tool: 2, after: [1] },
      Cut { ..base, id: 3, name: "Mill the base", clamping: 3, removes: [] },
    ],
  }
}

// "Face the top" comes after "Rough the pocket", which comes after it.
pub fn circular_bracket() -> Job {
  bracket = examples.hinge_bracket()
  Job { ..bracket, cuts: [Cut { ..bracket.cut(1), after: [2] }] + bracket.cuts[1..] }
}

// The right tab is left for an Op 30, which holds the part by the tabs too.
pub fn tabs_in_two_clampings() -> Job {
  job = two_tab_bracket()
  op_30 = Clamping { ..job.clamping(2), id: 3, name: "Op 30", after: [2] }
  Job {
    ..job,
    clampings: job.clampings + [op_30],
    cuts: job.cuts[..13] + [Cut { ..job.cut(14), clamping: 3 }],
  }
}

pub fn with_life(job: Job, tool: Id, life: Life) -> Job {
  Job {
    ..job,
    tools: job.tools.map(one => if one.id == tool { Tool { ..one, life } } else { one }),
  }
}

pub fn ticked(job: Job, ids: [Id]) -> Job {
  Job { ..job, cuts: job.cuts.map(cut => Cut { ..cut, runs_last: ids.has(cut.id) }) }
}

pub fn brackets(quantity: Quantity) -> Job { Job { ..examples.hinge_bracket(), quantity } }

// Only "Face the top", on five parts, two at a time.
pub fn five_facings() -> Job { Job { ..brackets(5), parts: 2, cuts: brackets(5).cuts[..1] } }
