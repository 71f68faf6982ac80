// Divides time by the local date or month that the clocks show. A period needn't be one stretch of
// time, since clocks can go back across midnight, so nothing here looks for "the" start of a day.
import time
import zone { OffsetSeconds }
import ./clocks { Clocks }
import ./daylight { Instant, end_of_instants, first_instant }

pub type Span = day | month

// A period is known by its first date, as a count of days since 1970.
pub type FirstDay = Int

pub data Calendar { clocks: Clocks, span: Span }

// A period can begin before the first Instant, and a reading can end 136 years after the last.
// Dates and weekdays repeat every 400 years, so such times are looked up that far away.
const cycle_years = 400
const cycle_days = 146_097
const cycle_seconds = cycle_days * 86_400

// No clocks are this far from UTC.
const beyond_any_offset = 8 * 86_400

pub fn Calendar.period_at(self, instant: Instant) -> FirstDay {
  @span.period_of((instant + @offset_at(instant)).floor_div(86_400))
}

// Adds each second in `from..to` to the count of the period that it's in.
pub fn Calendar.count_seconds(self, from: Int, to: Int, edit counts: Map<FirstDay, Int>) {
  var done = from
  while done < to {
    (offset, steady_until) = @stretch_at(done)
    end = min(steady_until, to)
    @span.count_seconds(done + offset, end + offset, edit counts)
    done = end
  }
}

// Returns the periods from `first` to `last` in order, each with its length. A date that the clocks
// skip isn't among them.
pub fn Calendar.lengths(self, first: FirstDay, last: FirstDay) -> List<(FirstDay, Int)> {
  var counts = Map<FirstDay, Int>()
  from = first * 86_400 - beyond_any_offset
  @count_seconds(from, (last + 31) * 86_400 + beyond_any_offset, edit counts)
  periods = counts.keys().filter(period => first <= period <= last).sorted()
  periods.map(period => (period, counts[period]))
}

// Returns the offset at a time, and a later time before which it stays the same.
fn Calendar.stretch_at(self, second: Int) -> (OffsetSeconds, Int) {
  (shift, limit) = if second < first_instant {
    (cycle_seconds, first_instant)
  } else if second < end_of_instants {
    (0, end_of_instants)
  } else {
    (-cycle_seconds, end_of_instants + cycle_seconds)
  }

  (@offset_at(second + shift), min(@clocks.steady_until(second + shift) - shift, limit))
}

fn Calendar.offset_at(self, instant: Instant) -> OffsetSeconds {
  @clocks.offset_at(instant) else panic("only rows with local times are totaled")
}

// The same as a Calendar's, but for local times.
fn Span.count_seconds(self, from: Int, to: Int, edit counts: Map<FirstDay, Int>) {
  var done = from
  while done < to {
    period = @period_of(done.floor_div(86_400))
    end = min(@period_after(period) * 86_400, to)
    counts.get_or_insert(period, 0) += end - done
    done = end
  }
}

fn Span.period_of(self, day: Int) -> FirstDay {
  match self {
    :day => day
    :month => day - date_like(day).day + 1
  }
}

fn Span.period_after(self, period: FirstDay) -> FirstDay {
  match self {
    :day => period + 1
    :month => {
      date = date_like(period)
      period + time.days_in_month(date.year, date.month)
    }
  }
}

// Writes a period as 2024-11-03 or 2024-11.
pub fn Span.label(self, period: FirstDay) -> Text {
  date = date_like(period)
  year = date.year + if is_past_dates(period) { cycle_years } else { 0 }
  month = "{year.zero_pad(4)}-{date.month.zero_pad(2)}"
  match self {
    :day => "{month}-{date.day.zero_pad(2)}"
    :month => month
  }
}

// The day's date, except that one after the year 9999 is given 400 years early.
fn date_like(day: Int) -> time.Date {
  time.Date.from_day_number(if is_past_dates(day) { day - cycle_days } else { day })
}

fn is_past_dates(day: Int) -> Bool { day * 86_400_000 > time.max_millis }
