// Times of night. They count from noon, so that 23:50 comes before 00:10.

const minutes_per_day = 24 * 60
const noon = 12 * 60

pub type Minute = Int where 0 <= it < minutes_per_day

pub const last_minute: Minute = minutes_per_day - 1

pub fn at(hour: Int, minute: Int) -> Minute {
  require 0 <= hour < 24, 0 <= minute < 60

  (hour * 60 + minute + noon) % minutes_per_day
}

pub fn format(time: Minute) -> Text {
  since_midnight = (time + noon) % minutes_per_day
  "{(since_midnight / 60).zero_pad(2)}:{(since_midnight % 60).zero_pad(2)}"
}

pub fn parse(text: Str) -> Minute? {
  (hours, minutes) = text.cut(':')
  hour = try hours.parse_digits(10)
  minute = try (try minutes).parse_digits(10)
  if hour < 24 and minute < 60 { at(Int(hour), Int(minute)) } else { none }
}

test "every time reads back as it's printed" (time: Minute) { expect parse(format(time)) == time }

expect ["24:00", "23:60", "23", "23:", "-1:00"].all(text => parse(text) is none)
expect at(23, 50) + 20 == at(0, 10)
expect format(at(0, 5)) == "00:05" and format(at(22, 30)) == "22:30"
