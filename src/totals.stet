// Adds up a series by local day or month, and measures how well its readings cover each period.
import ./amount { Amount }
import ./calendar { Calendar, FirstDay, Span }
import ./rows { Row }
import ./series { Series }

pub data Total {
  period: FirstDay,
  value: Amount?,  // It's none if no reading starts in the period.
  readings: Size,
  period_seconds: Int,
  missing_seconds: Int,
  outside_seconds: Int,
}

const day = 86_400

// Returns a total for each period, from the first to the last that a reading starts in or covers.
pub fn of_series(series: Series, span: Span) -> List<Total> {
  calendar = Calendar { clocks: series.clocks(), span }
  var values = Map<FirstDay, List<Amount>>()
  var covered = Map<FirstDay, Int>(), outside = Map<FirstDay, Int>()
  for at, row in series.rows {
    (start, end) = (row.period.start, end_of_cover(row, series.rows.get(at + 1)))
    period = calendar.period_at(start)
    values.get_or_insert(period, []).push(row.value)

    before = covered.get_or_insert(period, 0)
    calendar.count_seconds(start, end, edit covered)
    inside = covered[period] - before
    outside.get_or_insert(period, 0) += end - start - inside
  }

  touched = covered.keys()
  first = touched.min() else panic("a series has a row")
  last = touched.max() else panic("a series has a row")
  calendar.lengths(first, last).map(((period, seconds)) => Total {
    period,
    value: values.get(period).map(own => Amount.sum(own)),
    readings: values.get(period)?.size else 0,
    period_seconds: seconds,
    missing_seconds: seconds - (covered.get(period) else 0),
    outside_seconds: outside.get(period) else 0,
  })
}

// A daily reading covers all the time up to the next date's, even when that's 25 hours.
fn end_of_cover(row: Row, next: read Row?) -> Int {
  if next is some(successor) and is_day_before(row, successor) {
    successor.period.start
  } else {
    row.period.start + row.period.duration
  }
}

fn is_day_before(row: Row, next: Row) -> Bool {
  row.period.duration == day
    and next.period.duration == day
    and row.offset is some(offset)
    and next.offset is some(next_offset)
    and next.period.start + next_offset == row.period.start + offset + day
}
