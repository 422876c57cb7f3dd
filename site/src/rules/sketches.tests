// Builds jobs from values that tests can generate. There are few tools and clampings, so that cuts
// often share them, and nothing stops the required order from going in a circle.
import ./examples
import ./faces { Position }
import ./job { Cut, Job, Tool }
import ./nesting { Grouping }
import ./order { Step }

pub type Small = Int where 1 <= it <= 3
pub type Choice = Int where 0 <= it < 24

pub data Sketch {
  is_flipped: Bool,
  position: Position,
  tool: Small,
  after: Choice,
  removes: Choice,
}

const most_cuts = 7

pub fn job_of(sketches: [Sketch], parts: Small) -> Job {
  count = min(sketches.size, most_cuts)
  cuts = List.filled_by(count, at => {
    sketch = sketches[at]
    (id, needed) = (at + 1, sketch.after % (count + 3))
    Cut {
      id,
      name: "Cut {id}",
      clamping: if sketch.is_flipped { 2 } else { 1 },
      position: sketch.position,
      tool: sketch.tool,
      face: :top,
      seconds: 10 * id,
      after: if 1 <= needed <= count and needed != id { [needed] } else { [] },
      removes: if 1 <= sketch.removes <= 2 { [sketch.removes] } else { [] },
    }
  })

  Job { ..examples.hinge_bracket(), parts, cuts }
}

pub fn grouping_of(choice: Choice, keeps_order: Bool = true) -> Grouping {
  Grouping { nesting: nesting.all_nestings()[choice], keeps_order }
}

// Writes cut 4 on the second part as "4b".
pub fn spelled(steps: [Step]) -> Text {
  steps.map(step => "{step.cut.id}{Char(u8(96 + step.part))}").join(" ")
}

// A job as large as a real one gets: 60 cuts by 15 tools on a full fixture, in chains of five.
pub fn large_job() -> Job {
  tools = List.filled_by(15, at => Tool { id: at + 1, number: at + 1, name: "Tool" })
  cuts = List.filled_by(60, at => Cut {
    id: at + 1,
    name: "Cut {at + 1}",
    clamping: if at < 40 { 1 } else { 2 },
    position: if at < 40 and at % 3 == 1 { :a90 } else { :a0 },
    tool: at * 7 % 15 + 1,
    face: if at >= 40 { :bottom } else if at % 3 == 1 { :front } else { :top },
    seconds: 20 + at,
    after: if at % 5 == 0 { [] } else { [at] },
    removes: if at == 40 { [1] } else if at == 59 { [2] } else { [] },
  })

  Job { ..examples.hinge_bracket(), parts: 12, tools, cuts }
}
