// What the text in each kind of field means, or what's wrong with it. A form shows and saves the
// same reading, so it can't refuse a field without saying why, or save one that it complains of.
import ./durations { Seconds }
import ./job { Id, Job, Life, Name, ToolNumber }

pub type Reading<T> = good(T) | wrong(Text) | taken(Text)

// Text that's wrong may only be unfinished, so that isn't said until someone has tried to save.
pub fn Reading.complaint(self, was_tried: Bool) -> Text? {
  match self {
    :wrong(why) if was_tried => why
    :taken(why) => why
    else => none
  }
}

pub fn name(typed: Str) -> Reading<Name> {
  :good(Name.of(typed.trim()) else return :wrong("Give it a name."))
}

pub const time_hint = "Write it as 90 or 1:30, up to 24 hours."

pub fn time(typed: Str) -> Reading<Seconds> {
  :good(durations.read_clock(typed) else return :wrong(time_hint))
}

pub fn life(typed: Str) -> Reading<Life?> {
  if typed.is_blank() { return :good(none) }
  seconds = Life.of(durations.read_clock(typed) else 0)
    else return :wrong("Write it as 90 or 1:30, from 0:01 to 24 hours.")
  :good(seconds)
}

// A tool may keep the number that it has.
pub fn tool_number(job: Job, tool: Id, typed: Str) -> Reading<ToolNumber> {
  number = ToolNumber.of(typed.trim().parse_digits(10) else 0)
    else return :wrong("Write a whole number, from 1 up.")
  if job.tools.first_where(other => other.id != tool and other.number == number) is some(holder) {
    return :taken("T{number} is already the {holder.name}.")
  }

  :good(number)
}

// `typed` is what's under "Must come after" and hasn't been picked, which saving would drop.
pub fn waits(picked: [Id], typed: Str) -> Reading<List<Id>> {
  if not typed.is_blank() {
    return :wrong("Pick it from the list, or clear what you typed.")
  }

  :good(picked)
}
