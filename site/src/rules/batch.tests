import ./durations { clock }
import ./examples
import ./nesting { Grouping }
import ./regroup { regroup }
import ./sample_jobs { brackets, with_life }

// Load by load, and then clamping by clamping.
fn both(job: Job, grouping: Grouping = nesting.each_tool_on_all) -> List<Batch> {
  Way.all.filter_map(way => run(job, regroup(job, grouping), way))
}

fn totals(batches: [Batch]) -> List<Text> { batches.map(batch => clock(batch.total())) }

test "one load takes as long either way, and if it's full, as long as the Plan" {
  expect totals(both(examples.hinge_bracket())) == ["40:51", "40:51"]
  expect totals(both(brackets(3))) == ["31:55", "31:55"]
}

test "ten brackets are quicker clamping by clamping, but the first is ready later" {
  batches = both(brackets(10))
  expect totals(batches) == ["1:45:09", "1:38:09"]
  expect batches.map(batch => batch.changeovers()) == [6, 2]
  expect batches.map(batch => batch.tool_changes()) == [23, 23]
  expect batches.filter_map(batch => batch.first_part_ready()).map(ready => clock(ready))
    == ["37:57", "1:19:45"]
}

test "the largest quantity" {
  expect totals(both(brackets(500))) == ["85:35:11", "78:21:11"]
}

test "with each part in turn, a load has many cycles" {
  batches = both(brackets(6), grouping: nesting.each_part_in_turn)
  expect totals(batches) == ["1:28:10", "1:21:10"]
  expect batches.map(batch => batch.changeovers()) == [12, 8]
}

test "a replacement is charged on top of the tool changes, and counted apart" {
  batches = both(with_life(brackets(10), 2, 600))
  expect totals(batches) == ["1:49:09", "1:42:09"]
  expect batches.map(batch => (batch.tool_changes(), batch.replacements())) == [(23, 2), (23, 2)]
}

test "with one cut there's one changeover and no tool change, even when the tool is replaced" {
  facing = sample_jobs.five_facings()
  for (job, total, replacements) in [(facing, "5:46", 0), (with_life(facing, 1, 75), "7:46", 1)] {
    expect both(job).map(
      batch => (
        clock(batch.total()),
        batch.changeovers(),
        batch.tool_changes(),
        batch.replacements(),
      )
    ) == List.filled(2, (Text(total), 1, 0, replacements))
  }
}

test "there's no batch if a cut is longer than its tool's life" {
  expect both(with_life(brackets(10), 5, 17)).is_empty()
  expect both(with_life(brackets(10), 5, 18)).map(batch => batch.replacements()) == [9, 9]
}

test "with no cuts a batch takes no time, and no part is ever ready" {
  batch = both(Job { ..examples.blank(), quantity: 500 })[0]
  expect batch.total() == 0 and batch.changeovers() == 0 and batch.first_part_ready() is none
}
