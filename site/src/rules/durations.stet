// Lengths of time, as a machinist writes them: 45, 2:30 or 1:05:00.
pub const seconds_in_a_day = 86_400

pub type Seconds = Int where 0 <= it <= seconds_in_a_day, "must be from 0 seconds to 24 hours"

pub fn clock(seconds: Int) -> Text {
  require seconds >= 0

  (hours, minutes, rest) = (seconds / 3600, seconds / 60 % 60, seconds % 60)
  if hours == 0 { return "{minutes}:{rest.zero_pad(2)}" }
  "{hours}:{minutes.zero_pad(2)}:{rest.zero_pad(2)}"
}

// A bare number is seconds. After a colon there have to be two digits, since "1:5" could be meant
// as either 1:05 or 1:50.
pub fn read_clock(text: Str) -> Seconds? {
  parts = text.trim().split(':').list()
  if parts.size > 3 { return none }
  var total = 0
  for at, part in parts {
    number = try Seconds.of(try part.parse_digits(10))
    if at > 0 and (part.size != 2 or number >= 60) { return none }
    total = total * 60 + number
  }

  Seconds.of(total)
}
