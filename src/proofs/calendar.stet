// Shows that counting a stretch at a time is the same as counting each second.
part of calendar

// How many of the local times in `from..to` are in a period.
spec fn Span.seconds_in(self, period: Int, from: Int, to: Int) -> Int {
  range_list(from, to).count(local => @period_showing(local) == period)
}

proof fn adds_a_period(span: Span, period: Int, from: Int, done: Int, end: Int, shown: Int) {
  require from <= done <= end, every local in done..end { span.period_showing(local) == shown }
  decreases end - done
  claim span.seconds_in(period, from, end)
    == span.seconds_in(period, from, done) + if period == shown { end - done } else { 0 }

  if done < end { adds_a_period(span, period, from, done, end - 1, shown) }
}

pub proof fn stays_in_window(calendar: Calendar, second: Int) {
  claim window_start(calendar.shown_at(second)) <= second < window_end(calendar.shown_at(second))
}

proof fn a_wider_window_adds_nothing(calendar: Calendar, period: Int, from: Int, to: Int) {
  require from <= window_start(period), window_end(period) <= to
  claim calendar.seconds_in(period, from, to) == calendar.length_of(period)

  range_list_join(from, window_start(period), to)
  range_list_join(window_start(period), window_end(period), to)
}

spec fn has_date(day: Int) -> Bool { -719_528 <= day <= last_date + cycle_days }

proof fn counts_through_the_month(day: Int, later: Int) {
  spec date = calendar_date(day)

  require has_date(day), day <= later <= day + time.days_in_month(date.year, date.month) - date.day

  claim calendar_date(later).day == date.day + later - day

  time.epoch_day_round_trip(time.Date { ..date, day: date.day + later - day })
}
