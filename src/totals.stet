// Adds up a series by local day or month, and measures how well its readings cover each period.
part proofs/totals

import ./amount { Amount }
import ./calendar { Calendar, FirstDay, Span, stays_in_window, window_end, window_start }
import ./daily
import ./rows { Row }
import ./series { Series, follow_one_another }

pub data Total {
  period: FirstDay,
  value: Amount?,  // It's none if no reading starts in the period.
  readings: Size,
  period_seconds: Int,
  missing_seconds: Int,
  outside_seconds: Int,
}

// Where the time that a reading covers ends.
spec fn cover_end(rows: [Row], at: Int) -> Int {
  opaque

  row = rows.get(at) else return 0
  if rows.get(at + 1) is some(next)
      and row.period.duration == 86_400
      and next.period.duration == 86_400
      and row.offset is some(offset)
      and next.offset is some(next_offset)
      and (next.period.start + next_offset) - (row.period.start + offset) == 86_400 {
    next.period.start
  } else {
    row.period.start + row.period.duration
  }
}

spec fn cover_start(rows: [Row], at: Int) -> Int { rows.get(at)?.period.start else 0 }

spec fn is_covered(second: Int, rows: [Row]) -> Bool {
  any at in 0..rows.size { cover_start(rows, at) <= second < cover_end(rows, at) }
}

// The row's own local time, as the interval table shows it, is in the period.
spec fn starts_in(row: Row, period: Int, span: Span) -> Bool {
  row.offset is some(offset) and span.period_showing(row.period.start + offset) == period
}

spec fn values_in(period: Int, rows: [Row], span: Span) -> [Amount] {
  rows.filter(row => starts_in(row, period, span)).map(row => row.value)
}

spec fn missing_in(period: Int, rows: [Row], calendar: Calendar) -> Int {
  range_list(window_start(period), window_end(period))
    .count(second => calendar.shown_at(second) == period and not is_covered(second, rows))
}

// How much time outside the period is covered by a reading that starts in it.
spec fn outside_of(period: Int, rows: [Row], at: Int, calendar: Calendar) -> Int {
  if not (rows.get(at) is some(row) and starts_in(row, period, calendar.span)) { return 0 }
  range_list(cover_start(rows, at), cover_end(rows, at))
    .count(second => calendar.shown_at(second) != period)
}

spec fn Total.is_right_for(self, rows: [Row], calendar: Calendar) -> Bool {
  values = values_in(@period, rows, calendar.span)
  @readings == values.size
    and (if @value is some(sum) {
      not values.is_empty() and sum.is_sum_of(values)
    } else {
      values.is_empty()
    })
    and @period_seconds == calendar.length_of(@period)
    and @missing_seconds == missing_in(@period, rows, calendar)
    and @outside_seconds
      == range_list(0, rows.size).sum(at => outside_of(@period, rows, at, calendar))
}

// Returns a total for each period, from the first to the last that a reading starts in or covers.
pub fn of_series(series: Series, span: Span) -> List<Total> {
  spec rows = series.rows
  spec local = Calendar { clocks: series.rows[0].source.clocks, span }
  claim every total in result { total.is_right_for(rows, local) }

  // Each row is in a total, and no period has two.
  claim every row in rows {
    any total in result { starts_in(row, total.period, span) }
  }

  claim every i in 0..result.size {
    every j in 0..i { result[j].period < result[i].period }
  }

  // A period that shows no missing time has every one of its seconds covered.
  claim every total in result {
    every second: Int {
      if total.missing_seconds == 0 and local.shown_at(second) == total.period {
        is_covered(second, rows)
      }
    }
  }

  // No period is passed over, so a gap can't go unseen.
  claim every period: FirstDay {
    if local.length_of(period) > 0
        and (any total in result { total.period <= period })
        and (any total in result { period <= total.period }) {
      any total in result { total.period == period }
    }
  }

  calendar = Calendar { clocks: series.clocks(), span }
  tally = Tally.of(series, calendar)
  touched = tally.covered.keys()
  first = touched.min() else panic("a series has a row")
  last = touched.max() else panic("a series has a row")
  lengths = calendar.lengths(first, last)
  prove every row in rows {
    any (period, _) in lengths { starts_in(row, period, span) }
  } by {
    has_time(row, series, calendar)
    prove tally.covered.has(calendar.shown_at(row.period.start))
    prove lengths.has(
      (calendar.shown_at(row.period.start), calendar.length_of(calendar.shown_at(row.period.start)))
    )
  }

  var totals = List<Total>()
  for at, (period, seconds) in lengths {
    invariant totals.size == at
    invariant every i in 0..at {
      totals[i].period == lengths[i].0 and totals[i].is_right_for(rows, calendar)
    }

    proof missing_is_the_rest(period, rows, calendar)
    totals.push(Total {
      period,
      value: tally.values.get(period).map(own => Amount.sum(own)),
      readings: tally.values.get(period)?.size else 0,
      period_seconds: seconds,
      missing_seconds: seconds - (tally.covered.get(period) else 0),
      outside_seconds: tally.outside.get(period) else 0,
    })
  }

  prove every total in totals {
    every second: Int {
      if total.missing_seconds == 0 and local.shown_at(second) == total.period {
        is_covered(second, rows)
      }
    }
  } by {
    no_gap_is_hidden(second, rows, calendar)
  }

  totals
}

// What a series' readings bring to each period. `covered` has every period that one starts in too.
data Tally {
  values: Map<FirstDay, List<Amount>> = Map(),
  covered: Map<FirstDay, Int> = Map(),
  outside: Map<FirstDay, Int> = Map(),
}

fn Tally.of(series: Series, calendar: Calendar) -> Tally {
  proved require identical(calendar.clocks, series.rows[0].source.clocks)
  claim every period: FirstDay {
    result.counts(period, series.rows, series.rows.size, calendar)
  }

  var tally = Tally {}
  for at, row in series.rows {
    invariant every each: FirstDay { tally.counts(each, series.rows, at, calendar) }

    (start, end) = (row.period.start, end_of_cover(row, series.rows.get(at + 1)))
    prove start == cover_start(series.rows, at)
      and end == cover_end(series.rows, at)
      and start <= end
    period = calendar.period_at(start)
    prove every each: FirstDay { starts_in(row, each, calendar.span) == (each == period) }
    tally.values.get_or_insert(period, []).push(row.value)

    before = tally.covered.get_or_insert(period, 0)
    calendar.count_seconds(start, end, edit tally.covered)
    inside = tally.covered[period] - before
    prove inside == calendar.seconds_in(period, start, end)
    proof outside_is_the_rest(period, start, end, calendar)
    tally.outside.get_or_insert(period, 0) += end - start - inside
  }

  tally
}

// A daily reading covers all the time up to the next date's, even when that's 25 hours.
fn end_of_cover(row: Row, next: read Row?) -> Int {
  if next is some(successor) and daily.is_followed_by(row, successor) {
    successor.period.start
  } else {
    row.period.start + row.period.duration
  }
}
