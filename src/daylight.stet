// ESPI's daylight-saving rules: how they're packed, and when they change the clocks.
import time

// Seconds ahead of UTC.
pub type Offset = Int where -86_400 < it < 86_400

// Seconds since 1970 in UTC, in the years 1000 to 9998. A local year then has four digits too.
pub type Instant = Int where first_instant <= it < end_of_instants

pub const first_instant = -30_610_224_000
pub const end_of_instants = 253_370_764_800

type Weekday = Int where 1 <= it <= 7  // Monday is 1.
type SecondOfDay = Int where 0 <= it < 86_400
type DayChoice = fixed(time.Day) | on_or_after(Weekday, time.Day) | last(Weekday)

// A yearly change of the clocks. Its time is what they show just before they change.
pub type Rule { month: time.Month, day: DayChoice, second: SecondOfDay }

pub data Summer { offset: Offset, start: Rule, end: Rule }

// Unpacks a DstRuleType. Returns none unless it names a time that comes in every year.
pub fn Rule.unpack(bits: u32) -> Rule? {
  seconds = Int(bits & 0xfff)
  hour = Int((bits >> 12) & 0x1f)
  weekday = Weekday.of(Int((bits >> 17) & 0x7))
  day_of_month = Int((bits >> 20) & 0x1f)
  operator = Int((bits >> 25) & 0x7)
  month = try time.Month.of(Int(bits >> 28))
  if seconds >= 3600 or hour >= 24 { return none }

  named_day = time.Date.of(common_year, month, day_of_month)?.day
  day: DayChoice = match operator {
    0 => :fixed(try named_day)
    1 => :on_or_after(try weekday, try named_day)
    2..=5 => :on_or_after(try weekday, 1 + 7 * (operator - 2))  // The first to the fourth.
    7 => :last(try weekday)
    else => return none  // 6 is the fifth such weekday, which most years don't have.
  }

  Rule { month, day, second: hour * 3600 + seconds }
}

const common_year = 2001  // It has no 29 February.

pub spec fn Summer.is_on(self, standard: Offset, instant: Instant) -> Bool {
  any year: time.Year {
    start = @start.change_in(year, standard)
    start <= instant
      and every other: time.Year { not start <= @end.change_in(other, @offset) <= instant }
  }
}

// When the change comes in one year, to clocks that are at `offset` until then.
spec fn Rule.change_in(self, year: time.Year, offset: Offset) -> Int {
  @day_in(year) * 86_400 + @second - offset
}

// Returns the offset from UTC at an instant.
pub fn Summer.offset_at(self, standard: Offset, instant: Instant) -> Offset {
  // It's summer just when summer has started in some year, and hasn't ended since.
  claim result == if @is_on(standard, instant) { @offset } else { standard }

  // Comparing the latest changes also works in the south, where summer spans the new year.
  is_summer = @start.latest(instant, standard) > @end.latest(instant, @offset)
  if is_summer { @offset } else { standard }
}

// Returns when this change last happened, at or before `instant`, to clocks that were at `offset`.
fn Rule.latest(self, instant: Instant, offset: Offset) -> Int {
  claim never panics
  claim result <= instant and any year: time.Year { result == @change_in(year, offset) }
  claim every year: time.Year { not result < @change_in(year, offset) <= instant }

  // A change near the new year can fall in the next or the previous year in UTC.
  this_year = time.date(Moment.from_seconds(instant)).year
  for year in reverse this_year - 2..=this_year + 1 {
    change = @day_in(year) * 86_400 + @second - offset
    if change <= instant { return change }
  }

  panic("the change of two years ago has happened")
}

// Returns a later time before which the clocks don't change. It's their next change, or else the
// end of the year in UTC.
pub fn Summer.steady_until(self, standard: Offset, instant: Instant) -> Int {
  claim result > instant
  claim every later: Instant {
    if instant <= later < result { @is_on(standard, later) == @is_on(standard, instant) }
  }

  min(@start.next_in_year(instant, standard), @end.next_in_year(instant, @offset))
}

// Returns when this change next happens after `instant`, or the end of the year if that's sooner.
fn Rule.next_in_year(self, instant: Instant, offset: Offset) -> Int {
  claim result > instant
  claim every year: time.Year { not instant < @change_in(year, offset) < result }

  this_year = time.date(Moment.from_seconds(instant)).year
  year_end = time.Date { year: this_year + 1, month: 1, day: 1 }.day_number() * 86_400
  for year in this_year - 1..=this_year + 1 {
    change = @day_in(year) * 86_400 + @second - offset
    if change > instant { return min(change, year_end) }
  }

  year_end
}

// Returns the day of the change, counted from 1 January 1970.
fn Rule.day_in(self, year: time.Year) -> Int {
  spec first_day = time.epoch_day(time.Date { year, month: @month, day: 1 })
  spec day_of_month = result - first_day + 1
  claim match @day {
    :fixed(day) => day_of_month == day
    :on_or_after(weekday, day) => day <= day_of_month < day + 7 and falls_on(weekday, result)
    :last(weekday) => falls_on(weekday, result)
      and day_of_month <= time.days_in_month(year, @month) < day_of_month + 7
  }

  first = time.Date { year, month: @month, day: 1 }.day_number()
  match @day {
    :fixed(day) => first + day - 1
    :on_or_after(weekday, day) => next_weekday(weekday, first + day - 1)
    :last(weekday) => next_weekday(weekday, first + time.days_in_month(year, @month) - 7)
  }
}

// Returns the first day, on or after `day`, that falls on `weekday`. Day 0 was a Thursday.
fn next_weekday(weekday: Weekday, day: Int) -> Int {
  claim day <= result < day + 7
  claim falls_on(weekday, result)

  day + (weekday - 4 - day).floor_mod(7)
}

spec fn falls_on(weekday: Weekday, day: Int) -> Bool {
  if time.DayNumber.of(day) is some(number) {
    time.Date.from_day_number(number).weekday() == weekday
  } else {
    true
  }
}
