import ./examples
import ./nesting { Grouping }
import ./regroup { regroup }
import ./sketches { Choice, Sketch, Small, grouping_of, job_of }

test "a group that's gone back to gets a line of its own" {
  clip = Job { ..examples.faulty_clip(), parts: 1 }
  grouping = Grouping { nesting: [:part, :position, :clamping, :tool] }
  steps = regroup(clip, grouping)
  positions = lines(steps, grouping.nesting).filter(line => line.level == :position)
  expect positions.map(line => (line.label(clip, steps), line.visit, line.from, line.to))
    == [("A0°", 1, 0, 1), ("A90°", 1, 1, 3), ("A0°", 2, 3, 5)]
}

test "the outline has each step once, in order, under the groups that it belongs to" (
  sketches: List<Sketch>,
  parts: Small,
  choice: Choice,
) {
  grouping = grouping_of(choice)
  steps = regroup(job_of(sketches, parts), grouping)
  found = lines(steps, grouping.nesting)
  by_id = Map.of(found, line => (line.id, line))
  leaves = found.filter(line => line.level is none)
  expect by_id.size == found.size
  expect leaves.map(line => line.from) == List.filled_by(steps.size, at => at)

  for leaf in leaves {
    var parent = leaf.parent
    for level in grouping.nesting[..3].reversed() {
      group = by_id.get(parent else "") else panic("a line has no parent")
      expect group.level == level and group.from <= leaf.from < group.to
      expect level.group_of(steps[group.from]) == level.group_of(steps[leaf.from])
      parent = group.parent
    }

    expect parent is none
  }
}
