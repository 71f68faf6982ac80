// What sets the clocks at a usage point: the feed's own settings, or a zone that the analyst names.
import time
import tzdata
import zone { OffsetSeconds, Zone }
import ./daylight { Instant, Offset, Summer, end_of_instants }

pub type Clocks = unknown | steady(Offset) | seasonal(Offset, Summer) | supplied(Frozen<Zone>)

// Reads an IANA name such as America/Chicago, or a POSIX rule such as CST6CDT,M3.2.0,M11.1.0.
pub fn parse_zone(text: Str) -> Clocks? {
  if tzdata.load(text) is some(named) { return :supplied(Frozen.of(named)) }

  // POSIX would take UTC-6 to be six hours ahead of UTC, which nobody who types it means.
  if text.upper_ascii().first_bytes(3) is "UTC" | "GMT" and not text.has(',') { return none }

  // Given summer time but no dates, it would assume those of the United States.
  parsed = try zone.parse_posix(text)
  if not text.has(',') and parsed.next_change(Moment.epoch()) is not none { return none }

  :supplied(Frozen.of(parsed))
}

// The same as `offset_at`, for proofs about times that the program never looks up.
pub spec fn Clocks.offset_of(self, instant: Instant) -> Int? {
  match self {
    :unknown => none
    :steady(offset) => offset
    :seasonal(standard, summer) => if summer.is_on(standard, instant) {
      summer.offset
    } else {
      standard
    }
    :supplied(rules) => rules.offset_at(Moment.from_seconds(instant)).seconds
  }
}

// Returns how many seconds local time is ahead of UTC.
pub fn Clocks.offset_at(self, instant: Instant) -> OffsetSeconds? {
  claim match self {
    :unknown => result is none
    :steady(offset) => result == offset
    :seasonal(standard, summer) => result
      == if summer.is_on(standard, instant) { summer.offset } else { standard }
    :supplied(_) => result is not none
  }

  claim result == @offset_of(instant)

  match self {
    :unknown => none
    :steady(offset) => offset
    :seasonal(standard, summer) => summer.offset_at(standard, instant)
    :supplied(rules) => rules.offset_at(Moment.from_seconds(instant)).seconds
  }
}

// Returns a later time before which the offset stays as it is.
pub fn Clocks.steady_until(self, instant: Instant) -> Int {
  claim result > instant
  claim every later: Instant {
    if instant <= later < result { @offset_of(later) == @offset_of(instant) }
  }

  match self {
    :unknown | :steady(_) => end_of_instants
    :seasonal(standard, summer) => summer.steady_until(standard, instant)
    :supplied(rules) => {
      change = rules.next_change(Moment.from_seconds(instant)) else return end_of_instants
      change.micros().ceil_div(1_000_000)
    }
  }
}

// Whether the clocks show a feed's offsets in one year. Either half of the year may be summer.
pub fn Clocks.fit(self, standard: Offset, summer: Offset?, year: time.Year) -> Bool {
  january = @offset_at(middle_of(year, month: 1)) else return false
  july = @offset_at(middle_of(year, month: 7)) else return false
  other = summer else return min(january, july) == standard
  (january == standard and july == other) or (january == other and july == standard)
}

// Noon in UTC, on the 15th.
fn middle_of(year: time.Year, month: time.Month) -> Instant {
  time.Date { year, month, day: 15 }.day_number() * 86_400 + 12 * 3600
}

test "a zone is an IANA name or a POSIX rule" {
  july = 1_720_000_000
  expect parse_zone("America/Chicago")?.offset_at(july) == -18_000
  expect parse_zone("CST6CDT,M3.2.0,M11.1.0")?.offset_at(july) == -18_000
  expect parse_zone("CST6")?.offset_at(july) == -21_600
  expect parse_zone("UTC")?.offset_at(july) == 0
  expect parse_zone(each("", "Mars/Olympus", "UTC-6", "gmt+1", "CET-1CEST")) is none
}
