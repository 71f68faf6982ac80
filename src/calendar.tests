import ./clocks
import ./daylight { Offset, Rule, Summer }

fn calendar_of(zone_name: Str, span: Span) -> Calendar {
  Calendar { clocks: clocks.parse_zone(zone_name) else panic("a known zone"), span }
}

fn day(date: Str) -> FirstDay { time.Date.parse(date)?.day_number() else panic("a date") }

fn hours(calendar: Calendar, first: FirstDay, last: FirstDay) -> Text {
  calendar.lengths(first, last)
    .map(((period, seconds)) => "{calendar.span.label(period)} {F64(seconds) / 3600.0}")
    .join(", ")
}

test "a period has its real length" {
  (zone_name, span, first, last, expected) = each(
    ("America/New_York", Span.day, "2024-11-02", "2024-11-03", "2024-11-02 24, 2024-11-03 25"),
    ("America/New_York", Span.month, "2024-02-01", "2024-03-01", "2024-02 696, 2024-03 743"),
    ("America/Havana", Span.day, "2024-03-09", "2024-03-10", "2024-03-09 24, 2024-03-10 23"),
    ("America/Havana", Span.day, "2024-11-02", "2024-11-03", "2024-11-02 24, 2024-11-03 25"),
    ("America/Santiago", Span.day, "2024-04-06", "2024-04-07", "2024-04-06 25, 2024-04-07 24"),
    ("Australia/Lord_Howe", Span.day, "2024-10-06", "2024-10-06", "2024-10-06 23.5"),
    ("Pacific/Apia", Span.day, "2011-12-29", "2011-12-31", "2011-12-29 24, 2011-12-31 24"),
    ("UTC", Span.month, "0999-12-01", "1000-01-01", "0999-12 744, 1000-01 744"),
  )
  expect hours(calendar_of(zone_name, span), day(first), day(last)) == expected
}

test "if the clocks go back across midnight, each date has both its stretches" {
  // At 00:01 on 7 November 2010, St John's went back to 23:01 on the 6th.
  calendar = calendar_of("America/St_Johns", :day)
  (midnight, sixth, seventh) = (1_289_097_000, day("2010-11-06"), day("2010-11-07"))
  expect [-1, 0, 59, 60, 3599, 3600].map(later => calendar.period_at(midnight + later))
    == [sixth, seventh, seventh, sixth, sixth, seventh]
  expect calendar.lengths(sixth, seventh) == [(sixth, 86_400 + 3540), (seventh, 86_400 + 60)]
}

test "the calendar and the clocks go on after the year 9999" {
  calendar = calendar_of("America/New_York", :month)
  december = day("9999-12-01")
  expect hours(calendar, december, december + 91)
    == "9999-12 744, 10000-01 744, 10000-02 696, 10000-03 743"
  expect Span.day.label(december + 31) == "10000-01-01"
}

type Quarters = Int where -95 <= it <= 95
type QuarterOfDay = Int where 0 <= it < 96
type EarlyDay = Int where 1 <= it <= 28

// A rule for a Sunday on or after some date, at a quarter of an hour.
data Change { month: time.Month, day: EarlyDay, quarter: QuarterOfDay }

fn Change.rule(self) -> Rule {
  time_bits = ((@quarter / 4) << 12) + @quarter % 4 * 900
  Rule.unpack(u32((@month << 28) + (1 << 25) + (@day << 20) + (7 << 17) + time_bits))
    else panic("a valid rule")
}

test "counting by stretches agrees with looking at the clocks every quarter of an hour" (
  standard: Quarters,
  summer: Quarters,
  start: Change,
  end: Change,
  span: Span,
) {
  rules = Summer { offset: summer * 900, start: start.rule(), end: end.rule() }
  calendar = Calendar { clocks: :seasonal(standard * 900, rules), span }
  (from, to) = (day("2023-12-20") * 86_400, day("2025-01-10") * 86_400)

  var expected = Map<FirstDay, Int>()
  for instant in from..to by 900 {
    date = time.date(Moment.from_seconds(instant + rules.offset_at(standard * 900, instant)))
    first = if span is :day { date } else { date.with_day(1) }
    expected.get_or_insert(first.day_number(), 0) += 900
  }

  var counts = Map<FirstDay, Int>()
  calendar.count_seconds(from, to, edit counts)
  expect counts == expected
}
