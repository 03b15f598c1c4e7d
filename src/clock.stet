// Times of day, to the minute.

pub const minutes_per_day = 24 * 60

// Minutes since midnight.
pub type Minute = Int where 0 <= it < minutes_per_day

// A length of time that fits in a day.
pub type Minutes = Int where 0 <= it <= minutes_per_day

// The text is this time's hour, a colon and its minute.
pub spec fn is_time(text: Str, time: Int) -> Bool {
  (hour, some(minute)) = text.cut(':') else return false
  hour.parse_digits(10) == time / 60 and minute.parse_digits(10) == time % 60
}

// Reads a time on the 24-hour clock, such as "7:45" or "07:45".
pub fn parse(text: Str) -> Minute? {
  claim if result is some(time) { is_time(text, time) }

  (hour_text, some(minute_text)) = text.cut(':') else return none
  if hour_text.size > 2 or minute_text.size != 2 { return none }

  hour = try hour_text.parse_digits(10)
  minute = try minute_text.parse_digits(10)
  if hour >= 24 or minute >= 60 { return none }
  Int(hour) * 60 + Int(minute)
}

pub fn show(time: Minute) -> Text { "{(time / 60).zero_pad(2)}:{(time % 60).zero_pad(2)}" }

expect parse("7:45") == 465 and show(465) == "07:45"
expect parse(each("", "8", "8:5", ":30", "24:00", "08:60", "-1:00", "008:00", "8:30pm")) is none

test "every time reads back as it's shown" {
  for time in 0..minutes_per_day { expect parse(show(time)) == time }
}
