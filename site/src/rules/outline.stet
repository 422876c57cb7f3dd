// Folds a sequence into an outline. The three outer levels become groups, and the innermost is
// shown on each cut's own line, since its groups would mostly hold one cut.
import ./editing
import ./job { Cut, Job }
import ./nesting { Level }
import ./step { Step }

// A line stands for the steps in `from..to`. One with no level is a single step.
pub data Line {
  id: Text,
  parent: Text?,
  level: Level?,
  from: Size,
  to: Size,
  visit: Int = 1,  // More than 1 if the group had to be left and is now being gone back to.
}

// The steps that have a line to themselves, from top to bottom.
spec fn steps_shown(found: [Line]) -> List<Int> {
  found.filter(line => line.level is none).map(line => Int(line.from))
}

// Each line stands for some of the steps in `from..to`: for one, or for a run of one group's.
spec fn are_within(steps: [Step], from: Int, to: Int, found: [Line]) -> Bool {
  every line in found {
    from <= line.from < line.to <= min(to, steps.size) and match line.level {
      none => line.to == line.from + 1
      some(level) => every at in line.from..line.to {
        level.group_of(steps[at]) == level.group_of(steps[line.from])
      }
    }
  }
}

// Each line is at the top, or else names as its parent a group that has all of its steps.
spec fn are_nested(top: Text?, found: [Line]) -> Bool {
  every line in found {
    line.parent == top or any group in found {
      line.parent == group.id
        and group.level is not none
        and group.from <= line.from
        and line.to <= group.to
    }
  }
}

// Returns the lines from top to bottom.
pub fn lines(steps: [Step], levels: [Level]) -> List<Line> {
  claim steps_shown(result) == range_list(0, steps.size)
  claim are_within(steps, 0, steps.size, result) and are_nested(none, result)
  claim terminates

  lines_within(steps, levels[..levels.size - 1], none, 0, steps.size)
}

fn lines_within(steps: [Step], levels: [Level], parent: Text?, from: Size, to: Size) -> List<Line> {
  proved require from <= to <= steps.size
  claim steps_shown(result) == range_list(from, to)
  claim are_within(steps, from, to, result) and are_nested(parent, result)

  level =
    levels.first() else return List.filled_by(to - from, i => step_line(steps, parent, from + i))

  var found = List<Line>(), visits = Map<Int, Int>(), start = from
  while start < to {
    invariant from <= start <= to and steps_shown(found) == range_list(from, start)
    invariant are_within(steps, from, to, found) and are_nested(parent, found)

    group = level.group_of(steps[start])
    end = start
      + (steps[start..to].find_where(step => level.group_of(step) != group) else (to - start))
    visit = (visits.get(group) else 0) + 1
    visits[group] = visit
    id = "{parent else ""}/{level.name}-{group}.{visit}"
    found.push(Line { id, parent, level, from: start, to: end, visit })
    found.append(lines_within(steps, levels[1..], id, start, end))
    start = end
  }

  found
}

fn step_line(steps: [Step], parent: Text?, at: Size) -> Line {
  Line { id: step_id(steps[at]), parent, level: none, from: at, to: at + 1 }
}

pub fn step_id(step: Step) -> Text { "cut-{step.cut.id}-part-{step.part}" }

// The levels that this line and the groups around it fix, for a cut that's put inside it.
pub fn Line.levels_fixed(self, levels: [Level]) -> [Level] {
  depth = levels.find_where(level => @level == level) else (levels.size - 1)
  levels[..depth + 1]
}

pub fn Line.label(self, job: Job, steps: [Step]) -> Text {
  if @level is some(level) { group_name(job, level, steps[@from]) } else { steps[@from].cut.name }
}

// The name of the group that a step is in, at one level.
pub fn group_name(job: Job, level: Level, step: Step) -> Text {
  match level {
    :clamping => job.clamping(step.cut.clamping).name
    :position => step.cut.position.label
    :tool => job.tool(step.cut.tool).label()
    :part => "Part {step.part}"
  }
}

// Where a line was dropped: inside `parent`, and just above `next`.
pub data Drop { line: Line, parent: Line?, next: Line? }

// The line's cuts take on the clamping, position and tool of the groups that they're dropped in,
// and are written ahead of the next line's. That's on every part, since the parts are all alike.
pub fn after_drop(job: Job, steps: [Step], levels: [Level], drop: Drop) -> Job {
  // No cut is lost or added, and each keeps what it comes after and what it removes.
  claim has_same_work(job, result)

  moved = drop.line.cuts(job, steps)
  next = drop.next?.cuts(job, steps).first_where(cut => not moved.has(cut))
  keeps_place = drop.next is not none and next is none
  var changed = copy job
  for cut in moved {
    nested = if drop.parent is some(parent) {
      editing.nested_with(cut, steps[parent.from].cut.value, parent.levels_fixed(levels))
    } else {
      cut
    }

    spec before = changed
    changed = editing.with_cut_before(changed, nested, if keeps_place { cut.id } else { next?.id })
    proof putting_keeps_the_work(job, cut, nested, before, changed)
  }

  changed
}

spec fn has_same_work(job: Job, changed: Job) -> Bool {
  changed == Job { ..job, cuts: changed.cuts }
    and (every cut in job.cuts { changed.cuts.any(other => editing.is_same_work(cut, other)) })
    and every other in changed.cuts { job.cuts.any(cut => editing.is_same_work(cut, other)) }
}

proof fn putting_keeps_the_work(job: Job, cut: Cut, nested: Cut, before: Job, after: Job) {
  require has_same_work(job, before) and editing.has_just_put(before, nested, after)
  require job.cuts.has(cut) and editing.is_same_work(cut, nested)
  claim has_same_work(job, after)

  prove after.cuts.has(nested)
  prove every other in job.cuts { other.id != cut.id or other == cut }
  prove every other in before.cuts { other.id == cut.id or after.cuts.has(other) }
}

fn Line.cuts(self, job: Job, steps: [Step]) -> List<Cut> {
  job.cuts.filter(cut => steps[@from..@to].any(step => step.cut.id == cut.id))
}
