import codec
import sha256
import ./batch
import ./circles
import ./durations { clock }
import ./editing
import ./examples
import ./job { Id, Job }
import ./loads { Way }
import ./nesting { Grouping, each_part_in_turn, each_tool_on_all }
import ./order
import ./problems
import ./regroup { regroup }
import ./sample_jobs { ticked }
import ./savings { schedule_of }
import ./sequences { spelled }
import ./sketches { Choice, CutSketch, Sketch, grouping_of, job_of }
import ./suggest
import ./wait_model

const bracket = examples.hinge_bracket()
const face_the_top = 1
const finish_the_pocket = 5
const finish_the_lug = 6
const bolt_holes = 7
const ream = 9
const finish_the_base = 11
const chamfer = 12
const tabs = 13

// The run time, the tool changes and the rotations.
fn figures(job: Job, grouping: Grouping) -> (Text, Int, Int) {
  schedule = schedule_of(job, grouping)
  (clock(schedule.total()), schedule.times(:tool_change), schedule.times(:rotation))
}

// The cuts of one clamping, in the order that each part gets them.
fn made_in(job: Job, grouping: Grouping, clamping: Id) -> List<List<Id>> {
  steps = regroup(job, grouping).filter(step => step.cut.clamping == clamping)
  List.filled_by(
    job.parts,
    at => steps.filter(step => step.part == at + 1).map(step => step.cut.id),
  )
}

// A digest of the sequence and the time in each nesting, with the switch on and off.
fn fingerprint(job: Job) -> Text {
  runs = List.filled_by(48, at => {
    schedule = schedule_of(job, grouping_of(at / 2, keeps_order: at % 2 == 0))
    "{spelled(schedule.steps)} {schedule.total()}"
  })

  codec.hex(sha256.sha256(runs.join("\n").bytes)[..8])
}

test "a job with nothing ticked runs as it did before a cut could be ticked" {
  unordered = sample_jobs.unordered_bracket()
  jobs: List<Job> = [
    bracket,
    Job { ..unordered, cuts: unordered.cuts.reversed() },
    examples.faulty_clip(),
    sample_jobs.circular_bracket(),
    Job { ..sample_jobs.large_job(), parts: 2 },
  ]
  expect jobs.map(fingerprint) == [
    "f60bd7685cf53149", "63e6dc5564f35068", "8bc8820a77ee889d", "f60bd7685cf53149",
    "d3640321bb04dc34",
  ]
}

test "the ticked ream is each part's last cut in Op 10" {
  job = ticked(bracket, [ream])
  expect made_in(job, each_part_in_turn, 1).all(cuts => cuts.last() == ream)
  expect figures(job, each_part_in_turn) == ("58:06", 39, 16)
  expect figures(job, each_tool_on_all).0 == "40:51"
}

test "the drill is visited again for the ticked bolt holes, and in a batch too" {
  job = ticked(bracket, [bolt_holes])
  steps = regroup(job, each_tool_on_all)
  expect steps[24..36].map(step => step.cut.id) == [8, 8, 8, 8, 9, 9, 9, 9, 7, 7, 7, 7]
  expect figures(job, each_tool_on_all) == ("41:00", 8, 5)
  expect problems.review(job, steps).flagged == []
  expect clock(suggest.candidates(job)[0].seconds) == "41:00"
  for (way, total) in [(Way.load_by_load, "1:45:36"), (Way.clamping_by_clamping, "1:38:36")] {
    made = batch.run(Job { ..job, quantity: 10 }, steps, way) else panic("no tool wears")
    expect clock(made.total()) == total and made.tool_changes() == 26
  }
}

test "two ticked cuts are in no order with each other" {
  job = ticked(bracket, [bolt_holes, ream])
  expect figures(job, each_tool_on_all).0 == "40:51"
  expect made_in(job, each_tool_on_all, 1).all(cuts => cuts[7..] == [bolt_holes, ream])
  expect made_in(job, each_part_in_turn, 1).all(cuts => cuts[7..].sorted() == [bolt_holes, ream])
}

test "a tick covers a cut that's added later, in every nesting" {
  spot = Cut {
    id: 14,
    name: "Spot the lug",
    clamping: 1,
    position: :a90,
    tool: 6,
    face: :front,
    seconds: 10,
  }

  job = editing.with_cut(ticked(bracket, [bolt_holes]), spot)
  expect made_in(job, grouping_of(each(0..24)), 1).all(cuts => cuts.last() == bolt_holes)
  expect job.cut(bolt_holes).after == [5]
}

test "a ticked cut that's written first and waits for nothing is held back" {
  cuts = [face_the_top, 2, bolt_holes].map(id => Cut { ..bracket.cut(id), after: [] })
  plain = Job { ..bracket, parts: 2, cuts }
  job = ticked(plain, [face_the_top])
  expect made_in(job, each_tool_on_all, 1).all(made => made == [2, bolt_holes, face_the_top])
  expect figures(job, each_tool_on_all).0 == "7:37"
  expect figures(plain, each_part_in_turn) == ("7:59", 4, 0)
  expect figures(job, each_part_in_turn) == ("8:13", 5, 0)
}

test "with the switch off, ticks change neither the sequence nor its problems" (
  sketch: Sketch,
  choice: Choice,
) {
  (job, plain) = (job_of(sketch), ticked(job_of(sketch), []))
  literal = grouping_of(choice, keeps_order: false)
  (steps, plain_steps) = (regroup(job, literal), regroup(plain, literal))
  expect spelled(steps) == spelled(plain_steps)
  expect problems.review(job, steps) == problems.review(plain, plain_steps)
}

// What the machinist had to do before: name the other cuts under "Must come after".
fn written_out(job: Job) -> Job {
  cuts = job.cuts.map(cut => {
    others = job.cuts.filter(other => other.clamping == cut.clamping and not other.runs_last)
    named = if cut.runs_last { others.map(other => other.id) } else { [] }
    Cut { ..cut, after: cut.after + named, runs_last: false }
  })

  Job { ..job, cuts }
}

test "ticks run just as the same waits would if they were written out" (
  sketch: Sketch,
  choice: Choice,
) {
  // Each tick is tried in turn, and stays if its waits can be written with no circle.
  sketched = job_of(Sketch { ..sketch, may_circle: false, ticks: sketch.ticks else 255 })
  var job = ticked(sketched, [])
  for cut in sketched.cuts {
    more = editing.with_cut(job, cut)
    if circles.can_be_ordered(written_out(more)) { job = more }
  }

  grouping = grouping_of(choice)
  expect spelled(regroup(job, grouping)) == spelled(regroup(written_out(job), grouping))
}

test "a ticked cut that needs the tabs is made just before they're cut" {
  job = ticked(bracket, [finish_the_base])
  grouping = grouping_of(each(0..24))
  expect made_in(job, grouping, 2).all(cuts => cuts == [10, chamfer, finish_the_base, tabs])
  expect made_in(ticked(bracket, [chamfer]), grouping, 2)
    .all(cuts => cuts == [10, finish_the_base, chamfer, tabs])
}

test "a tick gives way only to the cuts that must follow it, and lets no other ticked cut go" {
  // The ream can be made as soon as the pocket can, and is written first when they're reversed.
  written = Job { ..bracket, cuts: each(bracket.cuts, bracket.cuts.reversed()) }
  job = ticked(written, [finish_the_pocket, ream])
  for cuts in made_in(job, grouping_of(each(0..24)), 1) {
    expect cuts[6..] == [finish_the_pocket, bolt_holes, ream]
  }
}

test "of two ticks that clash, the same one is held back in every nesting" {
  job = ticked(bracket, [finish_the_pocket, finish_the_lug])
  for cuts in made_in(job, grouping_of(each(0..24)), 1) {
    expect cuts[4..] == [finish_the_pocket, bolt_holes, finish_the_lug, 8, ream]
  }
}

test "ticked cuts that all come before the tabs stay as they're written" {
  job = ticked(sample_jobs.engraved_bracket(), [chamfer, 14])
  expect order.workable_order(job)[9..].map(cut => cut.id)
    == [10, finish_the_base, chamfer, 14, tabs]
}

test "a tick holds in a job that has a circle elsewhere" {
  circle = editing.with_cut(bracket, Cut { ..bracket.cut(8), after: [ream] })
  job = ticked(circle, [bolt_holes])
  expect made_in(job, grouping_of(each(0..24)), 1).all(cuts => cuts.last() == bolt_holes)
}

// The pairs of an unticked cut and a ticked one in its clamping, which are made in that order or
// not.
fn tick_pairs(job: Job, made: [Id], are_kept: Bool) -> List<(Id, Id)> {
  var pairs = List<(Id, Id)>()
  for i, first in made.map(id => job.cut(id)) {
    for j, second in made.map(id => job.cut(id)) {
      is_held = second.runs_last and not first.runs_last and first.clamping == second.clamping
      if is_held and (i < j) == are_kept { pairs.push((first.id, second.id)) }
    }
  }

  pairs.sorted()
}

test "a ticked cut goes early only if holding it back would break a wait that's kept" (
  sketch: Sketch,
  choice: Choice,
  crowds: Bool,
) {
  // Ticks clash more often when the cuts are crowded into one clamping and have fewer waits.
  crowded =
    sketch.cuts.map(cut => CutSketch { ..cut, clamping: 0, after: cut.after & (cut.after >> 1) })
  job = job_of(Sketch { ..sketch, cuts: if crowds { crowded } else { sketch.cuts } })
  steps = regroup(job, grouping_of(choice))
  for part in 1..=job.parts {
    made = steps.filter(step => step.part == part).map(step => step.cut.id)
    forced = wait_model.forced_pairs(job, more: tick_pairs(job, made, true))
    for (unticked, early) in tick_pairs(job, made, false) { expect forced.has((early, unticked)) }
  }
}

test "with no circle, the same ticks give way on every part and in every nesting" (
  sketch: Sketch,
  choice: Choice,
) {
  job = job_of(Sketch { ..sketch, may_circle: false })
  given_way = tick_pairs(job, order.workable_order(job).map(cut => cut.id), false)
  steps = regroup(job, grouping_of(choice))
  for part in 1..=job.parts {
    made = steps.filter(step => step.part == part).map(step => step.cut.id)
    expect tick_pairs(job, made, false) == given_way
  }
}
