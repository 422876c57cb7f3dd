// Says what's being done, and what's wrong, in a machinist's words.
import unicode
import ./circles { Wait }
import ./durations { clock }
import ./faces { Position, Seating }
import ./job { Clamping, Cut, Job }
import ./loads { Loads }
import ./problems { Problem }
import ./ranges { numbers_in }
import ./step { Step }
import ./timing { Spell }

pub const no_safe_order = "No order of these cuts can work, because some of them wait for each other in a circle. Change what they come after, or what holds the part."

pub fn doing(job: Job, steps: [Step], spell: Spell) -> Text {
  step = steps[spell.step]
  match spell.activity {
    :clamping => clamp(job, step.cut.value, timing.parts_loaded(steps, spell.step))
    :tool_change => change_tool(job, step.cut.value)
    :rotation => rotate(step.cut.value)
    :travel => "Move to part {step.part}"
    :cutting => "{step.cut.name} on part {step.part}"
  }
}

// These three get the machine ready for a cut.
pub fn clamp(job: Job, cut: Cut, loaded: [Int]) -> Text {
  "Clamp {noun_for("part", loaded)} {listed(loaded)} for {job.clamping(cut.clamping).name}"
}

pub fn change_tool(job: Job, cut: Cut) -> Text { "Change to {job.tool(cut.tool).label()}" }

pub fn rotate(cut: Cut) -> Text { "Rotate to {cut.position.label}" }

// The sheet adds these two where it can't know what the machine did before.
pub const have_table_at_a0 = "Have the table at A0°"

pub fn have_tool(job: Job, cut: Cut) -> Text { "Have {job.tool(cut.tool).label()} in the spindle" }

// Such as "full loads 1 and 2: parts 1 to 8".
pub fn loads_and_parts(job: Job, loads: Loads) -> Text {
  size = if loads.places == job.parts { "full" } else { "short" }
  load_numbers = numbers_in(loads.first, loads.last + 1)
  parts = numbers_in(job.part_number(loads.first, 1), job.part_number(loads.last, loads.places) + 1)
  "{size} {noun_for("load", load_numbers)} {span(load_numbers)}: {noun_for("part", parts)} {span(parts)}"
}

// Such as "9 and 10", or "1 to 4". The numbers are in rising order, and may have gaps.
pub fn span(numbers: [Int]) -> Text {
  match numbers {
    [first, second] => "{first} and {second}"
    [first, _, .., last] if last - first + 1 == numbers.size => "{first} to {last}"
    else => listed(numbers)
  }
}

fn listed(numbers: [Int]) -> Text { numbers.map(number => "{number}").join(", ") }

fn noun_for(noun: Str, numbers: [Int]) -> Text {
  if numbers.size == 1 { noun } else { "{noun}s" }
}

pub table headline(problem: Problem) -> Str {
  :unreachable(_)                      => "Unreachable face"
  :too_long(_)                         => "Longer than its tool's life"
  :too_soon(_, _) or :unfinished(_, _) => "Out of order"
  :loose(_, _, _)                      => "Clamping surface gone"
}

pub fn explain(job: Job, problem: Problem) -> Text {
  match problem {
    :unreachable(cut) => "“{job.cut(cut).name}” is {why_out_of_reach(job, job.cut(cut))}."
    :too_long(cut) => why_too_long(job, job.cut(cut))
    :too_soon(cut, needed) =>
      "“{job.cut(cut).name}” is made before “{job.cut(needed).name}”, which has to come first."
    :unfinished(cut, clamping) => "“{job.cut(cut).name}” is made in “{job.clamping(job.cut(cut).clamping).name}” before “{job.clamping(clamping).name}” is finished."
    :loose(cut, surface, remover) => "“{job.cut(cut).name}” needs the part held by “{job.surface(surface).name}”, which “{job.cut(remover).name}” has already removed."
  }
}

fn why_too_long(job: Job, cut: Cut) -> Text {
  tool = job.tool(cut.tool)
  life = tool.life else panic("this tool never wears")
  "“{cut.name}” takes {clock(cut.seconds)}, but {tool.label()} has a life of only {clock(life)}."
}

pub fn explain_wait(job: Job, wait: Wait) -> Text {
  (cut, awaited) = (wait.cut, wait.awaited)
  reasons = wait.reasons.map(reason => match reason {
    :written => "that's written on “{cut.name}”"
    :clamping =>
      "“{job.clamping(cut.clamping).name}” comes after “{job.clamping(awaited.clamping).name}”"
    :surface(surface) =>
      "it removes “{job.surface(surface).name}”, which must still hold the part for that cut"
  })

  "“{cut.name}” waits for “{awaited.name}”, because {reasons.join(", and because ")}."
}

pub fn why_out_of_reach(job: Job, cut: Cut) -> Text {
  clamping = job.clamping(cut.clamping)
  start = "on the {unicode.lower(cut.face.label)}"
  if clamping.seating.covered.has(cut.face) {
    return "{start}, which the fixture covers in “{clamping.name}”"
  }

  shown = unicode.lower(clamping.seating.facing_spindle(cut.position).label)
  "{start}, but {cut.position.label} turns the {shown} to the spindle"
}

pub fn why_no_remedy(job: Job, cut: Cut) -> Str {
  if job.clampings.any(clamping => clamping.seating.position_for(cut.face) is not none) {
    "In any clamping that reaches that face, no order of these cuts could work."
  } else {
    "No clamping in this job reaches that face."
  }
}

pub fn reach(seated: Seating) -> Text {
  reached = Position.all.filter_map(position => {
    face = seated.facing_spindle(position)
    if seated.reaches(face, position) {
      "{unicode.lower(face.label)} at {position.label}"
    } else {
      none
    }
  })

  if reached.is_empty() { "nothing" } else { reached.join(", ") }
}

pub fn grip(job: Job, clamping: Clamping) -> Text {
  if clamping.grips.is_empty() { return "No clamping surface named" }
  "Held by {job.surface_names(clamping.grips)}"
}

pub fn seating(seated: Seating) -> Text {
  "{seated.up.label} up, {unicode.lower(seated.forward.label)} toward you"
}
