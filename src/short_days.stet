// Some feeds state every daily reading as 86400 seconds, even on the day that the clocks go
// forward. This module gives such a reading the time that really passed.
import ./daily
import ./daylight { Instant }
import ./espi { Measure, Period }
import ./rows { Row }

// When the daily readings start, by their measure and local time. A local time can have several
// starts, since files may disagree about the clocks.
type Starts = Map<(Measure, Int), List<Instant>>

// Whether `next` is the reading of the next date, and starts before `row` is stated to end.
spec fn cuts_short(row: Row, next: Row) -> Bool {
  row.period.duration == 86_400
    and next.period.duration == 86_400
    and row.source.measure == next.source.measure
    and row.offset is some(offset)
    and next.offset is some(next_offset)
    and next.period.start + next_offset == row.period.start + offset + 86_400
    and 0 < next.period.start - row.period.start < 86_400
}

spec fn end_of(row: Row) -> Int { row.period.start + row.period.duration }

// The row as it should be written, given all of its meter's readings.
pub spec fn with_real_length(row: Row, readings: [Row]) -> Row {
  claim identical(result, Row { ..row, period: result.period })
  claim result.period.start == row.period.start

  first =
    readings.filter(next => cuts_short(row, next)).min_by(next => next.period.start) else return row
  Row {
    ..row,
    period: Period { ..row.period, duration: u32(first.period.start - row.period.start) },
  }
}

pub spec fn with_real_lengths(readings: [Row]) -> [Row] {
  readings.map(row => with_real_length(row, readings))
}

// Takes the rows of one meter, in any order. Returns the positions of those that it has shortened.
pub fn shorten(edit readings: [Row]) -> List<Size> {
  claim identical(readings, with_real_lengths(old readings))

  // No reading is added or lost, and only a duration can change.
  claim readings.size == old readings.size
  claim every at in 0..readings.size {
    identical(readings[at], Row { ..(old readings)[at], period: readings[at].period })
      and readings[at].period.start == (old readings)[at].period.start
  }

  // A reading never runs into the next date's.
  claim every at in 0..readings.size {
    every next in old readings {
      if cuts_short((old readings)[at], next) { end_of(readings[at]) <= next.period.start }
    }
  }

  // One that's changed ends just where such a reading starts, so it gives up no time of its own.
  claim every at in 0..readings.size {
    readings[at].period == (old readings)[at].period or any next in old readings {
      cuts_short((old readings)[at], next) and end_of(readings[at]) == next.period.start
    }
  }

  // The caller learns of each one that's changed, and of no other.
  claim every at in 0..readings.size {
    result.has(at) == (readings[at].period != (old readings)[at].period)
  }

  starts = daily_starts(readings)
  var shortened = List<Size>()
  for at in 0..readings.size {
    proof finds_the_first(readings[at], starts, old readings)
    duration = short_duration(readings[at], starts) else continue
    readings[at].period.duration = duration
    shortened.push(at)
  }

  prove every at in 0..readings.size {
    identical(readings[at], with_real_length((old readings)[at], old readings))
  }

  shortened
}

fn daily_starts(readings: [Row]) -> Starts {
  claim lists_all(result, readings) and lists_only(result, readings)

  var starts: Starts = Map()
  for at, row in readings {
    invariant lists_all(starts, readings[..at])

    local = daily.local_start(row) else continue
    starts.get_or_insert((row.source.measure, local), []).push_unique(row.period.start)
  }

  starts
}

// Returns the time until the next date's reading starts, if that's before this one is stated to
// end.
fn short_duration(row: Row, starts: Starts) -> u32? {
  local = try daily.next_local_start(row)
  next_starts = try starts.get((row.source.measure, local))
  Period { start, duration } = row.period
  end = try next_starts.filter(next => start < next < start + duration).min()
  u32(end - start)
}

spec fn is_daily_at(row: Row, key: (Measure, Int), start: Int) -> Bool {
  row.period.duration == 86_400
    and row.period.start == start
    and row.source.measure == key.0
    and row.offset is some(offset)
    and start + offset == key.1
}

// Every daily reading that has a local time is in `starts`.
spec fn lists_all(starts: Starts, readings: [Row]) -> Bool {
  every row in readings {
    if row.period.duration == 86_400 and row.offset is not none {
      any key, listed in starts {
        is_daily_at(row, key, row.period.start) and listed.has(row.period.start)
      }
    }
  }
}

// Nothing else is.
spec fn lists_only(starts: Starts, readings: [Row]) -> Bool {
  every key, listed in starts {
    every start in listed {
      any row in readings { is_daily_at(row, key, start) }
    }
  }
}

// Looking in `starts` finds the earliest reading that cuts a row short, if there's any.
proof fn finds_the_first(row: Row, starts: Starts, readings: [Row]) {
  require lists_all(starts, readings), lists_only(starts, readings)
  claim every next in readings {
    if cuts_short(row, next) {
      short_duration(row, starts) is some(duration)
        and row.period.start + duration <= next.period.start
    }
  }

  claim if short_duration(row, starts) is some(duration) {
    any next in readings {
      cuts_short(row, next) and row.period.start + duration == next.period.start
    }
  }
}
