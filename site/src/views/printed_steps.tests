// Reads the sheet's steps back, for any test that needs them.
import test_tabs { BrowserTab, css }

// The text of each cell in a row, from left to right.
pub data PrintedStep {
  number: Text,
  from: Text,
  instructions: List<Text>,
  cut: Text,
  part: Text,
  tool: Text,
  position: Text,
  in_cut: Text,
  done: Text = "",
}

const headings: List<Text> = [
  "Step", "From", "First", "Then cut", "Part", "Tool", "Table", "In cut", "Done",
]

// Returns the steps of each of the sheet's sequences.
pub fn sequences_on(tab: BrowserTab) -> List<List<PrintedStep>> {
  var found = List<List<PrintedStep>>()
  var unread = Deque<Text>()
  for words in tab.texts(css(".steps td:nth-child(3) b")) { unread.push_back(words) }

  for cells in tab.texts(css(".steps th, .steps td")).chunks(headings.size) {
    if cells == headings {
      found.push([])
      continue
    }

    [number, from, first, cut, part, tool, position, in_cut, done] =
      cells else panic("a row has too few cells")

    // A cell's text runs its instructions together, but each is in bold by itself.
    var instructions = List<Text>()
    while instructions.join(" ") != first {
      instructions.push(unread.pop_front() else panic("an instruction isn't in bold"))
    }

    found[found.size - 1].push(PrintedStep {
      number,
      from,
      instructions,
      cut,
      part,
      tool,
      position,
      in_cut,
      done,
    })
  }

  found
}

// A short load skips steps, so a step's number needn't be its place.
pub fn numbered(steps: [PrintedStep], number: Int) -> PrintedStep {
  steps.first_where(step => step.number == "{number}") else panic("no step has this number")
}

// For a sheet that should have just one sequence.
pub fn steps_on(tab: BrowserTab) -> List<PrintedStep> {
  [steps] = sequences_on(tab) else panic("the sheet doesn't have just one sequence")
  steps
}
