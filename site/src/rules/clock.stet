// Times in a show are whole seconds, and are written as minutes and seconds.

// Writes 200 as "3:20". Minutes go on past 59, as they do on a stage manager's stopwatch.
pub fn write(seconds: Int) -> Text {
  require seconds >= 0

  "{seconds / 60}:{(seconds % 60).zero_pad(2)}"
}

// Reads "3:20", or "3.20" from a keypad that has no colon. A bare "3" is refused, since it could be
// minutes or seconds, and a wrong guess would promise time that isn't there.
pub fn read(typed: Str) -> Int? {
  text = typed.trim().replace(".", ":")
  (before, some(after)) = text.cut(':') else return none
  if before.size > 3 or after.size != 2 { return none }
  minutes = if before.is_empty() { 0 } else { try before.parse_digits(10) }
  seconds = try after.parse_digits(10)
  if seconds >= 60 { return none }
  minutes * 60 + seconds
}

expect write(0) == "0:00" and write(200) == "3:20" and write(3725) == "62:05"
expect read(" 3:20 ") == 200 and read("3.05") == 185 and read(":45") == 45

test "what isn't minutes and seconds is refused" {
  for typed in ["", "3", "3:5", "3:60", "-1:00", "1:-5", "1:02:03", "a:00", "99999999999:00"] {
    expect read(typed) is none
  }
}

test "a time reads back as it was written" (seconds: u16) {
  expect read(write(seconds / 2)) == Int(seconds / 2)
}
