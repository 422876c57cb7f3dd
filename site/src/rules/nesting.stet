// The four levels of the outline, and the orders in which they can be nested.
import json { Json }
import ./step { Step }

pub table Level | label: Str {
  clamping      | "Clamping"
  position      | "Position"
  tool          | "Tool"
  part          | "Part"
}

// The outermost level is first.
pub type Nesting = List<Level>
  where it.size == 4 and Level.all.all(level => it.has(level)), "must have each level once"

pub data Grouping {
  nesting: Nesting,
  // If this is false the levels are followed to the letter, even where that breaks the order.
  keeps_order: Bool = true,
}

pub Grouping is Json

// Every saving is measured from this.
pub const each_part_in_turn = Grouping { nesting: [:part, :clamping, :position, :tool] }

pub const each_tool_on_all = Grouping { nesting: [:clamping, :tool, :position, :part] }

// Two steps are in the same group of this level if their numbers are equal.
pub fn Level.group_of(self, step: Step) -> Int {
  match self {
    :clamping => step.cut.clamping
    :position => step.cut.position.degrees
    :tool => step.cut.tool
    :part => step.part
  }
}

pub proof fn groups_go_by_their_level(first: Step, second: Step) {
  claim every level: Level {
    (level.group_of(first) == level.group_of(second)) == match level {
      :clamping => first.cut.clamping == second.cut.clamping
      :position => first.cut.position == second.cut.position
      :tool => first.cut.tool == second.cut.tool
      :part => first.part == second.part
    }
  }
}

const nestings: List<Nesting> = arrangements(Level.all).map(levels => Nesting(levels))

pub fn all_nestings() -> List<Nesting> {
  claim result.size == 24
  claim every levels: Nesting { result.has(levels) }

  nestings
}

fn arrangements(levels: [Level]) -> List<List<Level>> {
  if levels.is_empty() { return [[]] }
  levels.flat_map(first => {
    arrangements(levels.filter(level => level != first)).map(rest => [first] + rest)
  })
}

pub fn describe(nesting: [Level]) -> Text { nesting.map(level => level.label).join(" › ") }
