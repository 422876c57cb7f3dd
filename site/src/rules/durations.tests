expect clock(0) == "0:00"
expect clock(65) == "1:05"
expect clock(3599) == "59:59"
expect clock(3600 + 62) == "1:01:02"

expect read_clock("90") == 90
expect read_clock(" 2:30 ") == 150
expect read_clock("75:00") == 4500
expect read_clock("24:00:00") == seconds_in_a_day

test "text that isn't a length of time is refused" {
  text = each("", ":", "1:", ":30", "1:5", "1:60", "-5", "1.5", "1:00:00:00", "24:00:01", "soon")
  expect read_clock(text) is none
}

test "a time reads back as it was written" (seconds: Seconds) {
  expect read_clock(clock(seconds)) == seconds
}
