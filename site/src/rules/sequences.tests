// Helpers that build a sequence by hand, or sum one up in a form that's easy to compare.
import ./durations
import ./job { Id, Job }
import ./nesting { Grouping }
import ./step { Step }
import ./suggest

// Each pair is a cut's id and a part.
pub fn steps_from(job: Job, made: [(Id, Int)]) -> List<Step> {
  made.map(((id, part)) => Step { cut: Frozen.of(job.cut(id)), part })
}

// Writes cut 4 on the second part as "4b".
pub fn spelled(steps: [Step]) -> Text {
  steps.map(step => "{step.cut.id}{Char(u8(96 + step.part))}").join(" ")
}

// The run times of each part in turn, of Clamping › Part › Position › Tool, and of the quickest.
pub fn usual_and_best_times(job: Job) -> List<Text> {
  found = suggest.candidates(job)
  usual = [nesting.each_part_in_turn, Grouping { nesting: [:clamping, :part, :position, :tool] }]
  picked = usual.filter_map(grouping => found.first_where(one => one.grouping == grouping))
  (picked + found[..min(found.size, 1)]).map(candidate => durations.clock(candidate.seconds))
}
