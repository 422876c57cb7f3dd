// The jobs that tests ask for by name. Most are the example bracket, changed in one way.
import ./examples
import ./job { Clamping, Cut, Id, Job, Life, Quantity, Tool }

pub fn brackets(quantity: Quantity) -> Job { Job { ..examples.hinge_bracket(), quantity } }

// Only "Face the top", on five parts, two at a time.
pub fn five_facings() -> Job { Job { ..brackets(5), parts: 2, cuts: brackets(5).cuts[..1] } }

// A job as large as a real one gets: 60 cuts by 15 tools on a full fixture, in chains of five.
pub fn large_job() -> Job {
  tools = List.filled_by(15, at => Tool { id: at + 1, number: at + 1, name: "Tool" })
  cuts = List.filled_by(60, at => Cut {
    id: at + 1,
    name: "Cut {at + 1}",
    clamping: if at < 40 { 1 } else { 2 },
    position: if at < 40 and at % 3 == 1 { :a90 } else { :a0 },
    tool: at * 7 % 15 + 1,
    face: if at >= 40 { :bottom } else if at % 3 == 1 { :front } else { :top },
    seconds: 20 + at,
    after: if at % 5 == 0 { [] } else { [at] },
    removes: if at == 40 { [1] } else if at == 59 { [2] } else { [] },
  })

  Job { ..examples.hinge_bracket(), parts: 12, tools, cuts }
}

// The bracket, with its tabs taken away by two cuts, 13 and 14.
pub fn two_tab_bracket() -> Job {
  bracket = examples.hinge_bracket()
  left = Cut { ..bracket.cut(13), name: "Cut the left tab", seconds: 10 }
  right = Cut { ..left, id: 14, name: "Cut the right tab" }
  Job { ..bracket, cuts: bracket.cuts[..12] + [left, right] }
}

// The right tab is left for an Op 30, which holds the part by the tabs too.
pub fn tabs_in_two_clampings() -> Job {
  job = two_tab_bracket()
  op_30 = Clamping { ..job.clamping(2), id: 3, name: "Op 30", after: [2] }
  Job {
    ..job,
    clampings: job.clampings + [op_30],
    cuts: job.cuts[..13] + [Cut { ..job.cut(14), clamping: 3 }],
  }
}

// The bracket, with one more cut in Op 20 that has no waits of its own.
pub fn engraved_bracket() -> Job {
  bracket = examples.hinge_bracket()
  engraving = Cut { ..bracket.cut(12), id: 14, name: "Engrave the number", seconds: 15, after: [] }
  Job { ..bracket, cuts: bracket.cuts + [engraving] }
}

// The bracket as it was saved before clampings had an order, so that only its cuts give one.
pub fn unordered_bracket() -> Job {
  bracket = examples.hinge_bracket()
  Job {
    ..bracket,
    clampings: bracket.clampings.map(clamping => Clamping { ..clamping, after: [] }),
  }
}

// "Face the top" comes after "Rough the pocket", which comes after it.
pub fn circular_bracket() -> Job {
  bracket = examples.hinge_bracket()
  Job { ..bracket, cuts: [Cut { ..bracket.cut(1), after: [2] }] + bracket.cuts[1..] }
}

// Op 30 comes after Op 10, by way of an Op 20 that has no cuts.
pub fn three_ops() -> Job {
  bracket = examples.hinge_bracket()
  (upright, flipped) = (bracket.clamping(1), bracket.clamping(2))
  (top, base) = (bracket.cut(1), bracket.cut(10))
  Job {
    ..bracket,
    parts: 1,
    clampings: [
      Clamping { ..upright, name: "Op 10" },
      Clamping { ..flipped, name: "Op 20" },
      Clamping { ..flipped, id: 3, name: "Op 30", after: [2] },
    ],
    cuts: [
      Cut { ..top, name: "Mill the top" },
      Cut { ..top, id: 2, name: "Drill", tool: 2, after: [1] },
      Cut { ..base, id: 3, name: "Mill the base", clamping: 3, removes: [] },
    ],
  }
}

pub fn with_life(job: Job, tool: Id, life: Life) -> Job {
  Job {
    ..job,
    tools: job.tools.map(one => if one.id == tool { Tool { ..one, life } } else { one }),
  }
}

pub fn ticked(job: Job, ids: [Id]) -> Job {
  Job { ..job, cuts: job.cuts.map(cut => Cut { ..cut, runs_last: ids.has(cut.id) }) }
}
