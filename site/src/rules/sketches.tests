// Builds jobs from values that tests can generate. There are few tools and clampings, so that cuts
// often share them, and nothing stops the required order from going in a circle.
import ./examples
import ./faces { Position }
import ./job { Cut, Job }
import ./nesting { Grouping }
import ./order { Step }

pub type Small = Int where 1 <= it <= 3
pub type Choice = Int where 0 <= it < 24

pub data Sketch {
  is_flipped: Bool,
  position: Position,
  tool: Small,
  after: Choice,
  removes: Choice,
}

const most_cuts = 7

pub fn job_of(sketches: [Sketch], parts: Small) -> Job {
  count = min(sketches.size, most_cuts)
  cuts = List.filled_by(count, at => {
    sketch = sketches[at]
    (id, needed) = (at + 1, sketch.after % (count + 3))
    Cut {
      id,
      name: "Cut {id}",
      clamping: if sketch.is_flipped { 2 } else { 1 },
      position: sketch.position,
      tool: sketch.tool,
      face: :top,
      seconds: 10 * id,
      after: if 1 <= needed <= count and needed != id { [needed] } else { [] },
      removes: if 1 <= sketch.removes <= 2 { [sketch.removes] } else { [] },
    }
  })

  Job { ..examples.hinge_bracket(), parts, cuts }
}

pub fn grouping_of(choice: Choice, keeps_order: Bool = true) -> Grouping {
  Grouping { nesting: nesting.all_nestings()[choice], keeps_order }
}

// Writes cut 4 on the second part as "4b".
pub fn spelled(steps: [Step]) -> Text {
  steps.map(step => "{step.cut.id}{Char(u8(96 + step.part))}").join(" ")
}
