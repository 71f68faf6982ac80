// Divides time by the local date or month that the clocks show. A period needn't be one stretch of
// time, since clocks can go back across midnight, so nothing here looks for "the" start of a day.
part proofs/calendar

import time
import zone { OffsetSeconds }
import ./clocks { Clocks }
import ./daylight { Instant, end_of_instants, first_instant }

pub type Span = day | month

// A period is known by its first date, as a count of days since 1970.
pub type FirstDay = Int

pub data Calendar { clocks: Clocks, span: Span }

// A period can begin before the first Instant, and a reading can end 136 years after the last.
// Dates and weekdays repeat every 400 years, so such times are looked up that far away.
const cycle_years = 400
const cycle_days = 146_097
const cycle_seconds = cycle_days * 86_400
const last_date = time.max_millis / 86_400_000

// No clocks are this far from UTC.
const beyond_any_offset = 8 * 86_400

// How far local time is ahead of UTC, at any time that totals can reach.
spec fn Calendar.offset_of(self, second: Int) -> Int {
  opaque

  claim -beyond_any_offset < result < beyond_any_offset

  shift = if second < first_instant {
    cycle_seconds
  } else if second < end_of_instants {
    0
  } else {
    -cycle_seconds
  }

  instant = Instant.of(second + shift) else return 0
  @clocks.offset_of(instant) else 0
}

// The period that a local time is in, as seconds since 1970.
pub spec fn Span.period_showing(self, local: Int) -> Int {
  opaque

  claim result * 86_400 <= local < (result + 31) * 86_400

  day = local.floor_div(86_400)
  if self is :day { day } else { day - calendar_date(day).day + 1 }
}

spec fn calendar_date(day: Int) -> time.Date {
  time.date_of_epoch_day(if day > last_date { day - cycle_days } else { day })
}

// The period that the local calendar shows during a second.
pub spec fn Calendar.shown_at(self, second: Int) -> Int {
  @span.period_showing(second + @offset_of(second))
}

// How many of the seconds in `from..to` are in a period.
pub spec fn Calendar.seconds_in(self, period: Int, from: Int, to: Int) -> Int {
  range_list(from, to).count(second => @shown_at(second) == period)
}

// No second outside this window is in the period, as `stays_in_window` shows.
pub spec fn window_start(period: Int) -> Int { period * 86_400 - beyond_any_offset }
pub spec fn window_end(period: Int) -> Int { (period + 31) * 86_400 + beyond_any_offset }

pub spec fn Calendar.length_of(self, period: Int) -> Int {
  @seconds_in(period, window_start(period), window_end(period))
}

// It has `seconds` more for the period than `before` had, and has only gained it if there are some.
pub spec fn has_gained(
  counts: Map<FirstDay, Int>,
  before: Map<FirstDay, Int>,
  period: FirstDay,
  seconds: Int,
) -> Bool {
  (counts.get(period) else 0) == (before.get(period) else 0) + seconds
    and counts.has(period) == (before.has(period) or seconds > 0)
}

pub fn Calendar.period_at(self, instant: Instant) -> FirstDay {
  claim result == @shown_at(instant)
  claim @clocks.offset_of(instant) is some(offset)
    and result == @span.period_showing(instant + offset)

  @span.period_of((instant + @offset_at(instant)).floor_div(86_400))
}

// Adds each second in `from..to` to the count of the period that it's in.
pub fn Calendar.count_seconds(self, from: Int, to: Int, edit counts: Map<FirstDay, Int>) {
  claim every period: FirstDay {
    has_gained(counts, old counts, period, @seconds_in(period, from, to))
  }

  var done = from
  while done < to {
    invariant from <= done <= max(from, to)

    // Each period has gained its share of the time that's done.
    invariant every period: FirstDay {
      has_gained(counts, old counts, period, @seconds_in(period, from, done))
    }

    (offset, steady_until) = @stretch_at(done)
    end = min(steady_until, to)
    prove every period: FirstDay {
      @seconds_in(period, from, end)
        == @seconds_in(period, from, done) + @span.seconds_in(period, done + offset, end + offset)
    }

    @span.count_seconds(done + offset, end + offset, edit counts)
    done = end
  }
}

// Returns the periods from `first` to `last` in order, each with its length. A date that the clocks
// skip isn't among them.
pub fn Calendar.lengths(self, first: FirstDay, last: FirstDay) -> List<(FirstDay, Int)> {
  claim every (period, seconds) in result {
    first <= period <= last and seconds == @length_of(period) and seconds > 0
  }

  claim every period in first..=last {
    @length_of(period) == 0 or result.has((period, @length_of(period)))
  }

  claim every i in 0..result.size {
    every j in 0..i { result[j].0 < result[i].0 }
  }

  var counts = Map<FirstDay, Int>()
  from = first * 86_400 - beyond_any_offset
  @count_seconds(from, (last + 31) * 86_400 + beyond_any_offset, edit counts)
  prove every period in first..=last {
    @seconds_in(period, window_start(first), window_end(last)) == @length_of(period)
  } by {
    a_wider_window_adds_nothing(self, period, window_start(first), window_end(last))
  }

  periods = counts.keys().filter(period => first <= period <= last).sorted()
  prove every i in 0..periods.size {
    every j in 0..i { periods[j] < periods[i] }
  }

  prove every period in first..=last { @length_of(period) == 0 or counts.has(period) }
  prove every period in first..=last { @length_of(period) == 0 or periods.has(period) }
  prove every period in periods { counts.get(period) == @length_of(period) }
  periods.map(period => (period, counts[period]))
}

// Returns the offset at a time, and a later time before which it stays the same.
fn Calendar.stretch_at(self, second: Int) -> (OffsetSeconds, Int) {
  claim result.1 > second and every later in second..result.1 { @offset_of(later) == result.0 }

  (shift, limit) = if second < first_instant {
    (cycle_seconds, first_instant)
  } else if second < end_of_instants {
    (0, end_of_instants)
  } else {
    (-cycle_seconds, end_of_instants + cycle_seconds)
  }

  (@offset_at(second + shift), min(@clocks.steady_until(second + shift) - shift, limit))
}

fn Calendar.offset_at(self, instant: Instant) -> OffsetSeconds {
  @clocks.offset_at(instant) else panic("only rows with local times are totaled")
}

// The same as a Calendar's, but for local times.
fn Span.count_seconds(self, from: Int, to: Int, edit counts: Map<FirstDay, Int>) {
  claim every period: FirstDay {
    has_gained(counts, old counts, period, @seconds_in(period, from, to))
  }

  var done = from
  while done < to {
    invariant every each: FirstDay {
      has_gained(counts, old counts, each, @seconds_in(each, from, done))
    }

    day = done.floor_div(86_400)
    period = @period_of(day)
    end = min(@day_after_period(day) * 86_400, to)
    prove every each: FirstDay {
      @seconds_in(each, from, end)
        == @seconds_in(each, from, done) + if each == period { end - done } else { 0 }
    } by {
      adds_a_period(self, each, from, done, end, period)
    }

    counts.get_or_insert(period, 0) += end - done
    done = end
  }
}

fn Span.period_of(self, day: Int) -> FirstDay {
  claim every local in day * 86_400..(day + 1) * 86_400 { @period_showing(local) == result }

  match self {
    :day => day
    :month => day - date_like(day).day + 1
  }
}

// Returns the first day of the period that follows this day's.
fn Span.day_after_period(self, day: Int) -> FirstDay {
  claim result > day
  claim every local in day * 86_400..result * 86_400 {
    @period_showing(local) == @period_showing(day * 86_400)
  }

  if self is :day { return day + 1 }
  date = date_like(day)
  days_left = time.days_in_month(date.year, date.month) - date.day
  prove every later in day..=day + days_left {
    calendar_date(later).day == date.day + later - day
  } by {
    counts_through_the_month(day, later)
  }

  day + days_left + 1
}

// Writes a period as 2024-11-03 or 2024-11.
pub fn Span.label(self, period: FirstDay) -> Text {
  date = date_like(period)
  year = date.year + if period > last_date { cycle_years } else { 0 }
  month = "{year.zero_pad(4)}-{date.month.zero_pad(2)}"
  match self {
    :day => "{month}-{date.day.zero_pad(2)}"
    :month => month
  }
}

// The day's date, except that one after the year 9999 is given 400 years early.
fn date_like(day: Int) -> time.Date {
  claim result == calendar_date(day) and has_date(day)

  time.Date.from_day_number(if day > last_date { day - cycle_days } else { day })
}
