import ./durations { clock }
import ./loads { Way }
import ./nesting { Grouping }
import ./regroup { regroup }
import ./sample_jobs { brackets, with_life }

fn batch_of(job: Job, way: Way, grouping: Grouping = nesting.each_tool_on_all) -> Batch {
  batch.run(job, regroup(job, grouping), way) else panic("a cut is too long for its tool")
}

fn replaced(job: Job, way: Way) -> List<Text> {
  replacement_rows(job, batch_of(job, way))
    .map(row => "cycle {row.cycle}, {row.tool}, {row.cut}, part {row.part}, step {row.step}")
}

test "each cycle has its start, load, parts and clamping" {
  rows = cycle_rows(brackets(10), batch_of(brackets(10), :clamping_by_clamping))
  expect rows.map(
    row => "{row.number}, {clock(row.start)}, {row.load}, {row.parts}, {row.clamping}"
  )
    == [
      "1, 0:00, 1, 1 to 4, Op 10, on the stock",
      "2, 28:42, 2, 5 to 8, Op 10, on the stock",
      "3, 56:08, 3, 9 and 10, Op 10, on the stock",
      "4, 1:10:30, 1, 1 to 4, Op 20, on tabs",
      "5, 1:22:39, 2, 5 to 8, Op 20, on tabs",
      "6, 1:32:48, 3, 9 and 10, Op 20, on tabs",
    ]
}

test "six brackets, each in turn, have twelve cycles" {
  made = batch_of(brackets(6), each(Way.all), grouping: nesting.each_part_in_turn)
  expect cycle_rows(brackets(6), made).size == 12
}

test "each load is a cycle of its own, even in the same clamping" {
  (job, way) = (sample_jobs.five_facings(), each(Way.all))
  expect cycle_rows(job, batch_of(job, way)).map(row => clock(row.start))
    == ["0:00", "3:13", "4:56"]
  expect replaced(with_life(job, 1, 75), way)
    == ["cycle 2, T1 Ø50 face mill, Face the top, part 4, step 2"]
}

test "the rougher is replaced twice, so three are drawn" {
  job = with_life(brackets(10), 2, 600)
  (way, second_cycle) = each((Way.load_by_load, 3), (Way.clamping_by_clamping, 2))
  expect replaced(job, way) == [
    "cycle 1, T2 Ø12 rougher, Rough the back, part 3, step 14",
    "cycle {second_cycle}, T2 Ø12 rougher, Rough the lug, part 7, step 11",
  ]
  expect draw_rows(job, batch_of(job, way)).map(row => row.count) == [1, 3, 1, 1, 1, 1]
}

test "a reamer with a life of 1:30 reams exactly five parts" {
  expect replaced(with_life(brackets(10), 5, 90), :load_by_load)
    == ["cycle 3, T5 Ø6.35 reamer, Ream the hinge bore, part 6, step 34"]
  job = with_life(brackets(10), 5, 89)
  expect replacement_rows(job, batch_of(job, each(Way.all))).map(row => row.part) == [5, 9]
}

test "a tool that isn't used isn't drawn" {
  job = sample_jobs.five_facings()
  expect draw_rows(job, batch_of(job, :load_by_load))
    == [DrawRow { id: 1, tool: "T1 Ø50 face mill", count: 1 }]
}
