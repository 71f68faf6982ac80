// Shows that adding up each reading's cover counts every covered second once.
part of totals

// How much of a period the first `done` readings cover, if none overlap.
spec fn covered_by(done: Int, period: Int, rows: [Row], calendar: Calendar) -> Int {
  claim result >= 0

  if done <= 0 { return 0 }
  covered_by(done - 1, period, rows, calendar)
    + calendar.seconds_in(period, cover_start(rows, done - 1), cover_end(rows, done - 1))
}

// It has just what the first `done` readings bring to the period.
spec fn Tally.counts(self, period: FirstDay, rows: [Row], done: Int, calendar: Calendar) -> Bool {
  require 0 <= done <= rows.size

  values = values_in(period, rows[..done], calendar.span)
  covered = covered_by(done, period, rows, calendar)
  (if @values.get(period) is some(own) {
    not own.is_empty() and identical(own, values)
  } else {
    values.is_empty()
  })
    and (@covered.get(period) else 0) == covered
    and @covered.has(period) == (covered > 0 or @values.has(period))
    and (@outside.get(period) else 0)
      == range_list(0, done).sum(at => outside_of(period, rows, at, calendar))
}

proof fn outside_is_the_rest(period: Int, from: Int, to: Int, calendar: Calendar) {
  require from <= to
  claim range_list(from, to).count(second => calendar.shown_at(second) != period)
    == to - from - calendar.seconds_in(period, from, to)
}

// The period that a row starts in has some length, so it isn't taken for a skipped date.
proof fn has_time(row: Row, series: Series, calendar: Calendar) {
  require series.rows.has(row), identical(calendar.clocks, series.rows[0].source.clocks)
  claim starts_in(row, calendar.shown_at(row.period.start), calendar.span)
  claim calendar.length_of(calendar.shown_at(row.period.start)) > 0

  spec period = calendar.shown_at(row.period.start)
  prove range_list(window_start(period), window_end(period))[row.period.start
      - window_start(period)]
    == row.period.start
}

proof fn no_gap_is_hidden(second: Int, rows: [Row], calendar: Calendar) {
  claim is_covered(second, rows) or missing_in(calendar.shown_at(second), rows, calendar) > 0

  spec period = calendar.shown_at(second)
  prove range_list(window_start(period), window_end(period))[second - window_start(period)]
    == second
}

proof fn missing_is_the_rest(period: Int, rows: [Row], calendar: Calendar) {
  require follow_one_another(rows)
  claim missing_in(period, rows, calendar)
    == calendar.length_of(period) - covered_by(rows.size, period, rows, calendar)

  each_cover_comes_off(rows.size, period, rows, calendar)
}

// The second is in the period, and the first `done` readings don't cover it.
spec fn is_left(second: Int, done: Int, period: Int, rows: [Row], calendar: Calendar) -> Bool {
  calendar.shown_at(second) == period
    and every at in 0..done { not cover_start(rows, at) <= second < cover_end(rows, at) }
}

spec fn left_by(
  done: Int,
  period: Int,
  rows: [Row],
  calendar: Calendar,
  from: Int,
  to: Int,
) -> Int {
  range_list(from, to).count(second => is_left(second, done, period, rows, calendar))
}

proof fn each_cover_comes_off(done: Int, period: Int, rows: [Row], calendar: Calendar) {
  require follow_one_another(rows), 0 <= done <= rows.size
  decreases done
  claim left_by(done, period, rows, calendar, window_start(period), window_end(period))
    == calendar.length_of(period) - covered_by(done, period, rows, calendar)

  if done > 0 {
    each_cover_comes_off(done - 1, period, rows, calendar)

    // Even a daily reading's longer cover stops at the next reading, so no second comes off twice.
    prove every at in 0..done - 1 { cover_end(rows, at) <= cover_start(rows, done - 1) }
    one_cover_comes_off(done - 1, period, rows, calendar, window_start(period), window_end(period))
    clipping_loses_nothing(period, cover_start(rows, done - 1), cover_end(rows, done - 1), calendar)
  }
}

proof fn one_cover_comes_off(
  at: Int,
  period: Int,
  rows: [Row],
  calendar: Calendar,
  from: Int,
  to: Int,
) {
  require at >= 0, every earlier in 0..at { cover_end(rows, earlier) <= cover_start(rows, at) }
  decreases to - from
  claim left_by(at + 1, period, rows, calendar, from, to)
    == left_by(at, period, rows, calendar, from, to)
      - calendar.seconds_in(period, max(from, cover_start(rows, at)), min(to, cover_end(rows, at)))

  if from < to {
    one_cover_comes_off(at, period, rows, calendar, from, to - 1)
  }
}

proof fn clipping_loses_nothing(period: Int, from: Int, to: Int, calendar: Calendar) {
  decreases to - from
  claim calendar.seconds_in(period, max(window_start(period), from), min(window_end(period), to))
    == calendar.seconds_in(period, from, to)

  if from < to {
    clipping_loses_nothing(period, from, to - 1, calendar)
    stays_in_window(calendar, to - 1)
  }
}
