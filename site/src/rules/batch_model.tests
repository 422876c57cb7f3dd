// A batch worked out as on paper, a cycle at a time. It shares no helper with the code.
import ./batch
import ./batch_rows { ReplacementRow }
import ./job { Id, Job }
import ./loads { Way }
import ./regroup { regroup }
import ./sketches { BatchSketch, Choice, batch_job, grouping_of }
import ./step { Step }
import ./timing

data Line { number: Int, step: Step, part: Int }
data Cycle { load: Int, lines: List<Line> }

data Paper {
  seconds: Int = 0,
  first_ready: Int? = none,
  changeovers: Int = 0,
  tool_changes: Int = 0,
  cycles: List<(Int, Int, List<Int>, Text)> = [],  // Start, load, parts and clamping.
  replacements: List<ReplacementRow> = [],
  drawn: Map<Id, Int> = Map(),
}

fn cycles_of(job: Job, plan: [Step], way: Way) -> List<Cycle> {
  all_parts = List.filled_by(job.quantity else job.parts, at => at + 1)
  var by_load = List<List<Cycle>>()
  for parts in all_parts.chunks(job.parts) {
    var cycles = List<Cycle>(), clamping: Id? = none
    for at, step in plan {
      part = parts.get(step.part - 1) else continue
      if clamping != step.cut.clamping { cycles.push(Cycle { load: by_load.size + 1, lines: [] }) }
      clamping = step.cut.clamping
      cycles[cycles.size - 1].lines.push(Line { number: at + 1, step, part })
    }

    by_load.push(cycles)
  }

  if way == :load_by_load { return by_load.flat_map(cycles => cycles) }
  var in_turns = List<Cycle>()
  for turn in 0..plan.size {
    for cycles in by_load { in_turns.push(cycles.get(turn) else continue) }
  }

  in_turns
}

fn on_paper(job: Job, plan: [Step], way: Way) -> Paper {
  var paper = Paper {}, life_left = Map<Id, Int>(), cuts_made = Map<Int, Int>()
  var spindle: Id? = none, fixture: Id? = none
  for cycle in cycles_of(job, plan, way) {
    clamping = job.clamping(cycle.lines[0].step.cut.clamping)
    parts = Map.of(cycle.lines, line => (line.part, true)).keys().sorted()
    paper.cycles.push((paper.seconds, cycle.load, parts, clamping.name))
    if fixture != clamping.id {
      paper.seconds += clamping.changeover
      paper.changeovers += 1
    }

    fixture = clamping.id
    paper.seconds += clamping.loading * parts.size
    var degrees = 0, under_spindle = cycle.lines[0].part
    for line in cycle.lines {
      cut = line.step.cut
      tool = job.tool(cut.tool)
      if spindle is some(held) and held != tool.id {
        paper.seconds += job.machine.tool_change
        paper.tool_changes += 1
      }

      if not paper.drawn.has(tool.id) { paper.drawn[tool.id] = 1 }
      if tool.life is some(life) {
        if life_left.get_or_insert(tool.id, life) < cut.seconds {
          life_left[tool.id] = life
          paper.drawn[tool.id] += 1
          paper.seconds += job.machine.replacement
          paper.replacements.push(ReplacementRow {
            cycle: paper.cycles.size,
            tool: "T{tool.number} {tool.name}",
            cut: cut.name,
            part: line.part,
            step: line.number,
          })
        }

        life_left[tool.id] -= cut.seconds
      }

      turn = (cut.position.degrees - degrees).abs()
      paper.seconds += job.machine.quarter_turn * min(turn, 360 - turn) / 90 + cut.seconds
      if under_spindle != line.part { paper.seconds += job.machine.travel }
      (spindle, degrees, under_spindle) = (tool.id, cut.position.degrees, line.part)
      cuts_made.get_or_insert(line.part, 0) += 1
      if cuts_made[line.part] == job.cuts.size and paper.first_ready is none {
        paper.first_ready = paper.seconds
      }
    }
  }

  paper
}

pub fn total_on_paper(job: Job, plan: [Step], way: Way) -> Int { on_paper(job, plan, way).seconds }

fn read_parts(words: Str) -> List<Int> {
  numbers = words.replace(",", "").words().list().filter_map(word => word.to_int())
  if not words.contains(" to ") { return numbers }
  List.filled_by(numbers[1] - numbers[0] + 1, at => numbers[0] + at)
}

test "every figure and list of a batch agrees with working it out on paper" (
  sketch: BatchSketch,
  choice: Choice,
  keeps_order: Bool,
) {
  job = batch_job(sketch)
  plan = regroup(job, grouping_of(choice, keeps_order))
  for way in Way.all {
    made = batch.run(job, plan, way) else panic("each life is as long as its tool's cuts")
    paper = on_paper(job, plan, way)
    expect paper == Paper {
      seconds: made.total(),
      first_ready: made.first_part_ready(),
      changeovers: made.changeovers(),
      tool_changes: made.tool_changes(),
      cycles: batch_rows.cycle_rows(job, made)
        .map(row => (row.start, row.load, read_parts(row.parts), row.clamping)),
      replacements: batch_rows.replacement_rows(job, made),
      drawn: Map.of(batch_rows.draw_rows(job, made), row => (row.id, row.count)),
    }

    expect made.replacements() == paper.replacements.size
  }
}

test "one full load with no wear takes as long as the Plan says" (
  sketch: sketches.Sketch,
  choice: Choice,
  keeps_order: Bool,
  way: Way,
) {
  job = sketches.job_of(sketch)
  plan = regroup(job, grouping_of(choice, keeps_order))
  expect batch.run(job, plan, way)?.total() == timing.schedule(job, plan).total()
}
