// Some feeds state every daily reading as 86400 seconds, even on the day that the clocks go
// forward. This module gives such a reading the time that really passed.
import ./daylight { Instant }
import ./espi { Measure }
import ./rows { Row }

const day = 86_400

// Takes the rows of one meter, in any order. Returns the positions of those that it has shortened.
pub fn shorten(edit readings: [Row]) -> List<Size> {
  starts = daily_starts(readings)
  var shortened = List<Size>()
  for at in 0..readings.size {
    duration = short_duration(readings[at], starts) else continue
    readings[at].period.duration = duration
    shortened.push(at)
  }

  shortened
}

// When the daily readings start, by their measure and local time. A local time can have several
// starts, since files may disagree about the clocks.
fn daily_starts(readings: [Row]) -> Map<(Measure, Int), List<Instant>> {
  var starts = Map<(Measure, Int), List<Instant>>()
  for row in readings {
    local = local_start_if_daily(row) else continue
    starts.get_or_insert((row.source.measure, local), []).push_unique(row.period.start)
  }

  starts
}

// Returns the time until the next date's reading starts, if that's less than a day.
fn short_duration(row: Row, starts: Map<(Measure, Int), List<Instant>>) -> u32? {
  local = try local_start_if_daily(row)
  next_starts = try starts.get((row.source.measure, local + day))
  start = row.period.start
  end = try next_starts.filter(next => start < next < start + day).min()
  u32(end - start)
}

fn local_start_if_daily(row: Row) -> Int? {
  if row.period.duration == day { row.period.start + (try row.offset) } else { none }
}
