// The moment of the run that's being shown, which the timeline, the outline and the machine share.
import ../rules/job { Id }
import ../rules/step { Step }
import ../rules/timing { Activity, Spell }
import ./plan

// The playhead is kept by a cut and not by a time, so it stays with that cut through a regrouping.
data Mark { cut: Id, part: Int, activity: Activity }

// Every spell plays for this long, since at their true lengths the rotations would be a flicker.
const milliseconds_per_spell = 700.0
const fast_speed = 4.0

var mark: Mark? = none

// How far it is through its spell, from 0 to 1.
pub var progress = 0.0
pub var is_playing = false
pub var is_fast = false

pub live spell_index: Size = if @mark is some(marked) { find(marked) else 0 } else { 0 }
pub live spell: Spell? = plan.schedule.spells.get(@spell_index)
pub live step: Step? = if @spell is some(now) { plan.schedule.steps[now.step] } else { none }

pub live seconds = if @spell is some(now) {
  F64(now.start) + F64(now.seconds) * @progress
} else {
  0.0
}

// A regrouping may do away with the change that was marked, which leaves the cut itself.
fn find(marked: Mark) -> Size? {
  at = try plan.schedule.steps.find_where(
    step => step.cut.id == marked.cut and step.part == marked.part
  )
  plan.schedule.spells.find_where(
    spell => spell.step == at and (spell.activity == marked.activity or spell.activity == :cutting)
  )
}

fn go_to(spell: Spell, fraction: F64) {
  made = plan.schedule.steps[spell.step]
  @mark = Mark { cut: made.cut.id, part: made.part, activity: spell.activity }
  @progress = fraction
}

pub fn go_to_step(at: Int) {
  cutting = plan.schedule.spells.last_where(spell => spell.step == at) else return
  go_to(cutting, 0.5)
}

pub fn go_to_time(time: F64) {
  found = plan.schedule.spells.last_where(spell => F64(spell.start) <= max(time, 0.0)) else return
  go_to(found, ((time - F64(found.start)) / F64(max(found.seconds, 1))).clamp(0.0, 1.0))
}

// Goes forward or back by a number of cuts.
pub fn skip(cuts: Int) {
  now = @spell else return
  @is_playing = false

  // During a change, the next cut is the one that it gets ready for.
  is_early = cuts > 0 and now.activity != :cutting
  go_to_step(now.step + cuts - Int(is_early))
}

pub fn toggle_speed() { @is_fast = not @is_fast }

pub fn pause() { @is_playing = false }

pub fn rewind() { (@mark, @progress, @is_playing) = (none, 0.0, false) }

pub fn toggle_playing() {
  first = plan.schedule.spells.first() else return
  if not @is_playing and @is_at_end { go_to(first, 0.0) }
  @is_playing = not @is_playing
}

live is_at_end = @spell_index + 1 >= plan.schedule.spells.size and @progress >= 1.0

task play {
  run while @is_playing

  var last_frame = await Window.next_frame()
  loop {
    now = await Window.next_frame()

    // A hidden tab gets no frames, so the gap is limited.
    advance(
      min(now - last_frame, 100.0) / milliseconds_per_spell
        * if @is_fast { fast_speed } else { 1.0 }
    )
    last_frame = now
  }
}

fn advance(spells: F64) {
  reached = @progress + spells
  if reached < 1.0 {
    @progress = reached
  } else if plan.schedule.spells.get(@spell_index + 1) is some(next) {
    go_to(next, reached - 1.0)
  } else {
    (@progress, @is_playing) = (1.0, false)
  }
}
