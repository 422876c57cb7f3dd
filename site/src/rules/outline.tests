import ./examples
import ./nesting { Grouping }
import ./regroup { regroup }
import ./savings
import ./sketches { Choice, Sketch, grouping_of, job_of }

test "a group that's gone back to gets a line of its own" {
  clip = Job { ..examples.faulty_clip(), parts: 1 }
  grouping = Grouping { nesting: [:part, :position, :clamping, :tool] }
  steps = regroup(clip, grouping)
  positions = lines(steps, grouping.nesting).filter(line => line.level == :position)
  expect positions.map(line => (line.label(clip, steps), line.visit, line.from, line.to))
    == [("A0°", 1, 0, 1), ("A90°", 1, 1, 3), ("A0°", 2, 3, 5)]
}

test "the outline has each step once, in order, under the groups that it belongs to" (
  sketch: Sketch,
  choice: Choice,
) {
  grouping = grouping_of(choice)
  steps = regroup(job_of(sketch), grouping)
  found = lines(steps, grouping.nesting)
  by_id = Map.of(found, line => (line.id, line))
  leaves = found.filter(line => line.level is none)
  expect by_id.size == found.size
  expect leaves.map(line => line.from) == List.filled_by(steps.size, at => at)

  for leaf in leaves {
    var parent = leaf.parent
    for level in grouping.nesting[..3].reversed() {
      group = by_id.get(parent else "") else panic("a line has no parent")
      expect group.level == level and group.from <= leaf.from < group.to
      expect level.group_of(steps[group.from]) == level.group_of(steps[leaf.from])
      parent = group.parent
    }

    expect parent is none
  }
}

// Drops one line of the clip's outline, and returns each cut's id, tool and position in degrees.
fn dropped(id: Str, parent: Str, next: Str) -> List<(Int, Int, Int)> {
  clip = examples.faulty_clip()
  grouping = Grouping { ..nesting.each_tool_on_all, keeps_order: false }
  steps = regroup(clip, grouping)
  by_id = Map.of(lines(steps, grouping.nesting), line => (line.id, line))
  line = by_id.get(id) else panic("no line has this id")
  drop = Drop { line, parent: by_id.get(parent), next: by_id.get(next) }
  after_drop(clip, steps, grouping.nesting, drop).cuts
    .map(cut => (cut.id, cut.tool, cut.position.degrees))
}

test "a dropped cut takes on the groups around it" {
  expect dropped("cut-4-part-2", "/clamping-1.1/tool-2.1/position-90.1", "cut-3-part-1")
    == [(1, 1, 0), (2, 1, 90), (4, 2, 90), (3, 2, 90), (5, 3, 0)]
}

test "a cut that's dropped straight under a tool keeps its position" {
  expect dropped("cut-2-part-1", "/clamping-1.1/tool-3.1", "")
    == [(1, 1, 0), (3, 2, 90), (4, 1, 0), (5, 3, 0), (2, 3, 90)]
}

test "a dropped group takes all of its cuts along" {
  expect dropped("/clamping-1.1/tool-1.1", "/clamping-1.1", "/clamping-1.1/tool-3.1")
    == [(3, 2, 90), (1, 1, 0), (2, 1, 90), (4, 1, 0), (5, 3, 0)]
}

test "a cut that's dropped above itself on another part stays put" {
  expect dropped("cut-1-part-3", "/clamping-1.1/tool-1.1/position-0.1", "cut-1-part-1")
    == [(1, 1, 0), (2, 1, 90), (3, 2, 90), (4, 1, 0), (5, 3, 0)]
}

test "a group takes as long as its steps, from the end of the cut before it" (
  sketch: Sketch,
  choice: Choice,
) {
  grouping = grouping_of(choice)
  schedule = savings.schedule_of(job_of(sketch), grouping)
  ends = [0] + schedule.spells.filter(spell => spell.activity == :cutting).map(spell => spell.end())
  for line in lines(schedule.steps, grouping.nesting) {
    expect schedule.seconds_between(line.from, line.to) == ends[line.to] - ends[line.from]
  }
}

test "any line can be dropped in any group, and changes no cut but its own" (
  sketch: Sketch,
  choice: Choice,
  picks: [u16; 3],
) {
  (job, grouping) = (job_of(sketch), grouping_of(choice))
  steps = regroup(job, grouping)
  found = lines(steps, grouping.nesting)
  if found.is_empty() { return }
  groups = found.filter(line => line.level is not none)
  drop = Drop {
    line: found[picks[0] % found.size],
    parent: groups.get(picks[1] % (groups.size + 1)),
    next: found.get(picks[2] % (found.size + 1)),
  }

  moved = steps[drop.line.from..drop.line.to].map(step => step.cut.id)
  expect after_drop(job, steps, grouping.nesting, drop).cuts.filter(cut => not moved.has(cut.id))
    == job.cuts.filter(cut => not moved.has(cut.id))
}
