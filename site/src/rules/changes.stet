// What changes on the machine from one step to the next. That's the same for one load, for a batch
// and on the sheet, so all three ask here.
import ./faces { Position }
import ./job { Cut, Machine }

// A step of one load, or of a batch.
pub trait MakesCut { cut_made(self) -> read Cut }

// The first step always has to be clamped.
pub fn of_clamping<S: MakesCut>(steps: [S], at: Size) -> Bool {
  at == 0 or steps[at - 1].cut_made().clamping != steps[at].cut_made().clamping
}

// The first tool is already in the spindle.
pub fn of_tool<S: MakesCut>(steps: [S], at: Size) -> Bool {
  at > 0 and steps[at - 1].cut_made().tool != steps[at].cut_made().tool
}

pub fn seconds_to_turn(machine: Machine, from: Position, to: Position) -> Int {
  machine.quarter_turn * faces.quarter_turns(from, to)
}
