// Reads a timestamp as the analyst would, for the claims about writing one. It's never run.
import time

// The seconds since 1970 that 2024-11-03T01:00:00-05:00 or 2024-11-03T06:00:00Z stands for.
pub spec fn instant_in(text: [u8]) -> Int? {
  if text.size < 19 { return none }
  (try wall_time_in(text[..19])) - (try offset_in(text[19..]))
}

// Reads YYYY-MM-DDTHH:MM:SS as if it were in UTC.
pub spec fn wall_time_in(text: [u8]) -> Int? {
  if text.size != 19 or text[10] != 'T' { return none }
  date = try time.parsed_date(text[..10])
  hour = try two_digits(text[11..13], below: 24)
  time.epoch_day(date) * 86_400 + hour * 3600 + (try minutes_and_seconds(text[13..]))
}

// Reads Z, or a sign and then hours, minutes and perhaps seconds.
pub spec fn offset_in(text: [u8]) -> Int? {
  if text == "Z" { return 0 }
  colon = try text.find(':')
  if text[0] != '+' and text[0] != '-' { return none }
  size = (try text[1..colon].parse_digits(10)) * 3600 + (try minutes_and_seconds(text[colon..]))
  if text[0] == '-' { -size } else { size }
}

// Reads :MM or :MM:SS.
spec fn minutes_and_seconds(text: [u8]) -> Int? {
  if text.size < 3 or text[0] != ':' { return none }
  minutes = try two_digits(text[1..3], below: 60)
  if text.size == 3 { return minutes * 60 }
  if text[3] != ':' { return none }
  minutes * 60 + (try two_digits(text[4..], below: 60))
}

spec fn two_digits(text: [u8], below: Int) -> Int? {
  number = try text.parse_digits(10)
  if text.size == 2 and number < below { number } else { none }
}
