// The jobs that come with the page.
import ./faces { Face, Position, Seating }
import ./job { Clamping, Cut, Id, Job, Machine, Surface, Tool }

const machine = Machine { tool_change: 14, quarter_turn: 5, travel: 3 }
const upright = Seating { up: :top, forward: :front, covered: [:bottom] }
const flipped = Seating { up: :bottom, forward: :back, covered: [:top] }

const stock_edges = 1
const tabs = 2

pub fn hinge_bracket() -> Job {
  (op_10, op_20) = (1, 2)
  (face_mill, rougher, finisher, drill, reamer, chamfer) = (1, 2, 3, 4, 5, 6)
  Job {
    name: "Flap hinge bracket",
    parts: 4,
    machine,
    tools: [
      Tool { id: face_mill, number: 1, name: "Ø50 face mill" },
      Tool { id: rougher, number: 2, name: "Ø12 rougher" },
      Tool { id: finisher, number: 3, name: "Ø8 finisher" },
      Tool { id: drill, number: 4, name: "Ø6.2 drill" },
      Tool { id: reamer, number: 5, name: "Ø6.35 reamer" },
      Tool { id: chamfer, number: 6, name: "90° chamfer" },
    ],
    surfaces: [
      Surface { id: stock_edges, name: "Stock edges" },
      Surface { id: tabs, name: "Tabs" },
    ],
    clampings: [
      Clamping {
        id: op_10,
        name: "Op 10, on the stock",
        seating: upright,
        grips: [stock_edges],
        changeover: 90,
        loading: 25,
      },
      Clamping {
        id: op_20,
        name: "Op 20, on tabs",
        seating: flipped,
        grips: [tabs],
        changeover: 120,
        loading: 30,
        after: [op_10],
      },
    ],
    cuts: [
      cut(1, "Face the top", op_10, :a0, face_mill, :top, 25),
      cut(2, "Rough the pocket", op_10, :a0, rougher, :top, 95, after: [1]),
      cut(3, "Rough the lug", op_10, :a90, rougher, :front, 45, after: [1]),
      cut(4, "Rough the back", op_10, :a270, rougher, :back, 35, after: [1]),
      cut(5, "Finish the pocket", op_10, :a0, finisher, :top, 60, after: [2, 3, 4]),
      cut(6, "Finish the lug", op_10, :a90, finisher, :front, 30, after: [3]),
      cut(7, "Drill the bolt holes", op_10, :a0, drill, :top, 20, after: [5]),
      cut(8, "Drill the hinge bore", op_10, :a90, drill, :front, 12, after: [6]),
      cut(9, "Ream the hinge bore", op_10, :a90, reamer, :front, 18, after: [8]),
      cut(10, "Face off the stock", op_20, :a0, face_mill, :bottom, 40, removes: [stock_edges]),
      cut(11, "Finish the base", op_20, :a0, finisher, :bottom, 35, after: [10]),
      cut(12, "Chamfer the holes", op_20, :a0, chamfer, :bottom, 10, after: [7, 10]),
      cut(13, "Cut the tabs", op_20, :a0, finisher, :bottom, 20, after: [11], removes: [tabs]),
    ],
  }
}

// This one has two mistakes to find. One cut is aimed at the wrong face, and another waits until
// the tabs that it needs have gone.
pub fn faulty_clip() -> Job {
  on_tabs = 1
  (end_mill, drill, deburrer) = (1, 2, 3)
  Job {
    name: "Seat rail clip",
    parts: 3,
    machine,
    tools: [
      Tool { id: end_mill, number: 1, name: "Ø10 end mill" },
      Tool { id: drill, number: 2, name: "Ø4.9 drill" },
      Tool { id: deburrer, number: 3, name: "Deburring ball" },
    ],
    surfaces: [Surface { id: tabs, name: "Tabs" }],
    clampings: [
      Clamping {
        id: on_tabs,
        name: "Op 10, on tabs",
        seating: upright,
        grips: [tabs],
        changeover: 60,
        loading: 20,
      },
    ],
    cuts: [
      cut(1, "Mill the profile", on_tabs, :a0, end_mill, :top, 80),
      cut(2, "Mill the slot", on_tabs, :a90, end_mill, :front, 35, after: [1]),
      cut(3, "Drill the rivet holes", on_tabs, :a90, drill, :back, 24, after: [1]),
      cut(4, "Cut the tabs", on_tabs, :a0, end_mill, :top, 15, after: [1], removes: [tabs]),
      cut(5, "Deburr the edges", on_tabs, :a0, deburrer, :top, 30, after: [3, 4]),
    ],
  }
}

// A new job has one tool and one clamping, so that its first cut can be added at once.
pub fn blank() -> Job {
  Job {
    name: "Untitled job",
    parts: 2,
    machine,
    tools: [Tool { id: 1, number: 1, name: "End mill" }],
    surfaces: [Surface { id: tabs, name: "Tabs" }],
    clampings: [
      Clamping {
        id: 1,
        name: "Op 10",
        seating: upright,
        grips: [tabs],
        changeover: 60,
        loading: 20,
      },
    ],
    cuts: [],
  }
}

fn cut(
  id: Id,
  name: Str,
  clamping: Id,
  position: Position,
  tool: Id,
  face: Face,
  seconds: Int,
  after: [Id] = [],
  removes: [Id] = [],
) -> Cut {
  Cut { id, name, clamping, position, tool, face, seconds, after, removes }
}
