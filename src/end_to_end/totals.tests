// --totals adds up each series by local day or month, and reports the rows that it can't add.
import zone { Zone }
import server/scenarios { CommandResult, run_command, write_file }
import ../clocks
import ../main { with_tool }
import ../samples {
  SampleMeter, daily, gas_feed, home, home_feed, hourly_feed, june_1, march_9, march_10, march_11,
  march_12, meters_feed, new_year, new_york, readings_from,
}
import ./printed { column, columns, totals_table }

test "--totals takes day or month, and nothing else" with scenarios {
  with_tool(() => {
    result = run_command("home.xml --totals={each("week", "", "Day", "d", "months")}")
    expect result.exit_code == 2 and result.stdout == ""
    expect result.stderr.contains("day") and result.stderr.contains("month")
  })
}

test "daily totals have the long autumn day, and tell a day of no readings from one of 0"
    with scenarios {
  hours = readings_from(1_730_606_400, List.filled(25, 1))
  readings = [samples.reading(1_730_602_800, 7), samples.reading(1_730_782_800, 0, 43_200)]
  with_tool(() => {
    write_file("a.xml", home_feed(hours + readings, power: -1))
    expect run_command("--totals day a.xml") == CommandResult {
      stdout: totals_table([
        "2024-11-02,0.7,Wh,forward,1,86400,82800,0",
        "2024-11-03,2.5,Wh,forward,25,90000,0,0",
        "2024-11-04,,Wh,forward,0,86400,86400,0",
        "2024-11-05,0,Wh,forward,1,86400,43200,0",
      ]),
    }
  })
}

test "monthly totals are exact across multipliers, and a disputed hour is missing" with scenarios {
  a = [(0, 9_007_199_254_740_993), (1, 2000), (2, 3000), (3, 4000)]
  b = [(1, 2), (2, 9), (4, -40_005), (1441, 1)]
  with_tool(() => {
    for (file, values, power) in [("a.xml", a, 0), ("b.xml", b, 3)] {
      readings = values.map(((hour, value)) => samples.reading(1_706_756_400 + 3600 * hour, value))
      write_file(file, home_feed(readings, power: power).replace("-40005", "-4.0005"))
    }

    expect run_command("--totals month a.xml b.xml") == CommandResult {
      exit_code: 1,
      stdout: totals_table([
        "2024-01,9007199254742993,Wh,forward,2,2678400,2671200,0",
        "2024-02,-0.5,Wh,forward,2,2505600,2498400,0",
        "2024-03,,Wh,forward,0,2674800,2674800,0",
        "2024-04,1000,Wh,forward,1,2592000,2588400,0",
      ]),
      stderr: run_command("a.xml b.xml").stderr,
    }
  })
}

test "a daily meter has no false gap in autumn, and its time past midnight is outside"
    with scenarios {
  days = [
    daily(1_730_469_600, 110),
    daily(1_730_556_000, 220),
    daily(1_730_646_000, 330),
    daily(1_730_818_800, 440),
  ]
  with_tool(() => {
    write_file("gas.xml", gas_feed("", days))
    result = run_command("--totals day --zone America/Chicago gas.xml")
    expected: List<Text> = [
      "2024-11-01,1.1,therm,forward,1,86400,32400,32400",
      "2024-11-02,2.2,therm,forward,1,86400,0,36000",
      "2024-11-03,3.3,therm,forward,1,90000,0,32400",
      "2024-11-04,,therm,forward,0,86400,54000,0",
      "2024-11-05,4.4,therm,forward,1,86400,32400,32400",
      "2024-11-06,,therm,forward,0,86400,54000,0",
    ]
    expect result.stdout == totals_table(expected, "UsagePoint/1,Home,gas,MeterReading/1")
    expect result.exit_code == 0
  })
}

test "a daily reading only covers the extra hour if the next is daily too, at the same clock time"
    with scenarios {
  (november_3, november_4) = (1_730_606_400, 1_730_696_400)
  (later, missing) = each(
    (daily(november_4, 1), "0"),
    (daily(november_4 + 1, 1), "3600"),
    (daily(november_4 + 86_400, 1), "3600"),
    (samples.reading(november_4, 1), "3600"),
    (samples.reading(november_4, 0, 0) + daily(november_4, 1), "3600"),
  )
  with_tool(() => {
    result = run_command("--totals day -", input: home_feed([daily(november_3, 1), later]))
    expect column(result, "missing_seconds")[0] == missing
  })
}

test "totals go by replaced and shortened readings, and never split a long one" with scenarios {
  with_tool(() => {
    write_file("a.xml", home_feed([daily(march_9, 10), daily(march_10, 20)]))
    long = samples.reading(march_12, 90, 259_200)
    write_file("b.xml", home_feed([daily(march_10, 21), daily(march_11, 30), long]))
    expect run_command("--totals day --prefer-later a.xml b.xml") == CommandResult {
      stdout: totals_table([
        "2024-03-09,10,Wh,forward,1,86400,0,0",
        "2024-03-10,21,Wh,forward,1,82800,0,0",
        "2024-03-11,30,Wh,forward,1,86400,0,0",
        "2024-03-12,90,Wh,forward,1,86400,0,172800",
        "2024-03-13,,Wh,forward,0,86400,0,0",
        "2024-03-14,,Wh,forward,0,86400,0,0",
      ]),
      stderr: run_command("--prefer-later a.xml b.xml").stderr,
    }
  })
}

test "a renamed account has two series, and neither covers the other's time" with scenarios {
  cafe = "<div xmlns='http://www.w3.org/1999/xhtml'> Corner <b>Cafe</b> 2 </div>"
  with_tool(() => {
    write_file("a.xml", home_feed([samples.reading(june_1, 100, 864_000)], title: "Shop"))
    later = samples.reading(june_1 + 864_000, 300, 2_592_000)
    write_file("b.xml", home_feed([later], title: cafe))
    result = run_command("--totals month a.xml b.xml")
    expect result.stdout.lines()[1..] == [
      "UsagePoint/1,Shop,electricity,MeterReading/1,2024-06,100,Wh,forward,1,2592000,1728000,0",
      "UsagePoint/1,Corner Cafe 2,electricity,MeterReading/1,2024-06,300,Wh,forward,1,2592000,864000,864000",
      "UsagePoint/1,Corner Cafe 2,electricity,MeterReading/1,2024-07,,Wh,forward,0,2678400,1814400,0",
    ]
    expect result.stderr == "" and result.exit_code == 0
  })
}

test "dial readings, rates and unstated kinds are left out, and the other totals are printed"
    with scenarios {
  meters = [
    SampleMeter { uom: 72, values: [5, 7] },
    SampleMeter { uom: 72, flow: 19, values: [40, 2] },
    SampleMeter { uom: 72, accumulation: 1, values: [81_000, 81_012] },
    SampleMeter { uom: 38, values: [900, 1500] },
    SampleMeter { uom: 72, accumulation: none, values: [1, 1] },
  ]
  with_tool(() => {
    result = run_command("--totals day -", input: meters_feed(meters, june_1, 43_200))
    expect result.stdout.lines()[1..] == [
      "P,,,M0,2024-06-01,12,Wh,forward,2,86400,0,0",
      "P,,,M1,2024-06-01,42,Wh,reverse,2,86400,0,0",
    ]
    problem = "of P has readings that can't be totaled, since their"
    expect result.stderr.lines() == [
      "stdin:11: error: M2 {problem} accumulation is bulkQuantity (2 readings left out)",
      "stdin:14: error: M3 {problem} unit is W (2 readings left out)",
      "stdin:17: error: M4 {problem} accumulation isn't stated (2 readings left out)",
    ]
    expect result.exit_code == 1
  })
}

test "if nothing can be added, the totals are just their headings" with scenarios {
  with_tool(() => {
    result = run_command("--totals day -", input: hourly_feed(0, 2))
    expect result.stdout == totals_table([]) and result.exit_code == 1
    expect run_command("--totals day absent.xml").exit_code == 2
  })
}

test "other clocks leave out a whole series, and a missing local time just its row" with scenarios {
  with_tool(() => {
    write_file("a.xml", home_feed([samples.reading(june_1, 1)]))
    write_file("b.xml", home_feed([samples.reading(1_717_311_600, 2)]).replace("-18000", "-28800"))
    c = home_feed([samples.reading(june_1, 4), samples.reading(june_1 + 7200, 16)])
    d = home_feed([samples.reading(june_1 + 3600, 8)], time_settings: "")
    write_file("c.xml", c.replace("UsagePoint/1", "UsagePoint/2"))
    write_file("d.xml", d.replace("UsagePoint/1", "UsagePoint/2"))
    result = run_command("--totals day a.xml b.xml c.xml d.xml")
    expect result.stdout.lines()[1..]
      == ["UsagePoint/2,Home,electricity,MeterReading/1,2024-06-01,20,Wh,forward,2,86400,79200,0"]
    expect result.exit_code == 1

    problem = "has readings that can't be totaled, since"
    usual = run_command("a.xml b.xml c.xml d.xml").stderr.lines().map(line => "{line}")
    expect result.stderr.lines() == [
      "a.xml:7: error: MeterReading/1 of UsagePoint/1 {problem} the time settings of the earliest would change another's local time (2 readings left out)",
      usual[0],
      usual[1],
      "d.xml:7: error: MeterReading/1 of UsagePoint/2 {problem} they have no local time (1 reading left out)",
    ]
  })
}

test "a series goes by its earliest row's settings, even where no row shows that they differ"
    with scenarios {
  steady = new_york.replace(">3600<", ">0<")
  (winter, next_winter, march_hours) = each((new_york, steady, 743), (steady, new_york, 744))
  with_tool(() => {
    write_file("a.xml", gas_feed(next_winter, [daily(new_year + 366 * 86_400, 1)]))
    write_file("b.xml", gas_feed(winter, [daily(new_year, 1)]))
    result = run_command("--totals month a.xml b.xml")
    expect columns(result, ["period", "period_seconds"])[2] == "2024-03 {march_hours * 3600}"
    expect result.exit_code == 0
  })
}

fn seconds_under(result: CommandResult, heading: Str) -> Int {
  column(result, heading).sum(cell => cell.to_int() else panic("a number"))
}

test "the earliest and the latest readings have totals, even the longest" with scenarios {
  (start, duration, first, last) = each(
    (-30_610_224_000, 86_400, "0999-12", "1000-01"),
    (253_370_764_799, 4_294_967_295, "9998-12", "10135-02"),
  )
  (settings, zone_option) = each((new_york, ""), ("", "--zone America/New_York"))
  with_tool(() => {
    text = gas_feed(settings, [samples.reading(start, 1, duration)])
    result = run_command("--totals month - {zone_option}", input: text)
    periods = column(result, "period")
    expect periods.first() == first and periods.last() == last and result.exit_code == 0
    expect seconds_under(result, "period_seconds") - seconds_under(result, "missing_seconds")
      == duration
  })
}

// Each has a change of the clocks soon after this time. The POSIX rules go back from 00:30 on the
// first of a month, and forward across midnight. Samoa skips a date.
table Change  | zone_name: Str                 | after: Int {
  spring      | "America/New_York"             | 1_704_067_200
  autumn      | "America/New_York"             | 1_719_792_000
  month_end   | "Europe/London"                | 1_704_067_200
  half_hour   | "Australia/Lord_Howe"          | 1_704_067_200
  no_midnight | "America/Havana"               | 1_704_067_200
  midnights   | "America/Havana"               | 1_719_792_000
  back_across | "AAA5BBB,M3.2.0,M11.1.0/0:30"  | 1_593_561_600
  on_across   | "AAA5BBB,M3.2.0/23:30,M11.1.0" | 1_704_067_200
  samoa       | "Pacific/Apia"                 | 1_322_697_600
}

const tick = 1800  // Every time in this test is a whole number of these.

table Length | ticks: Int {
  no_time    | 0
  one_tick   | 1
  one_hour   | 2
  one_day    | 48
  long_day   | 50
  three_days | 144
}

// A reading, and the time that's skipped before it.
data Step { gap: Length?, length: Length, value: i16, is_shop: Bool }

type Steps = List<Step> where it.size <= 8
type Lead = Int where 0 <= it <= 100

data Counted { start: Int, duration: Int, value: Int }

// A slow model of one series' totals, which looks at the clocks at each tick. Returns each total's
// cells from `period` on.
fn plain_totals(readings: [Counted], rules: Zone, pattern: Str) -> List<Text> {
  var starts = List<Text>(), covers = List<(Int, Int)>(), touched = Set<Text>()
  for at, reading in readings {
    var end = reading.start + reading.duration
    if readings.get(at + 1) is some(next)
        and reading.duration == 86_400
        and next.duration == 86_400 {
      today = rules.to_local(Moment.from_seconds(reading.start))
      tomorrow = rules.to_local(Moment.from_seconds(next.start))
      if today.time == tomorrow.time and today.date.plus_days(1) == tomorrow.date {
        end = next.start
      }
    }

    starts.push(rules.format(pattern, Moment.from_seconds(reading.start)))
    covers.push((reading.start, end))
  }

  var length = Map<Text, Int>(), missing = Map<Text, Int>(), outside = Map<Text, Int>()
  margin = if pattern == "%F" { 3 * 86_400 } else { 33 * 86_400 }
  for second in covers[0].0 - margin..covers[covers.size - 1].1 + margin by tick {
    period = rules.format(pattern, Moment.from_seconds(second))
    length.increment(period)
    if covers.find_where(((start, end)) => start <= second < end) is some(at) {
      touched.add(period)
      if starts[at] != period { outside.increment(starts[at]) }
    } else {
      missing.increment(period)
    }
  }

  touched.extend(starts)
  ordered = touched.keys().sorted()
  length.keys()
    .sorted()
    .filter(period => ordered[0] <= period <= ordered[ordered.size - 1])
    .map(period => {
      own = List.filled_by(readings.size, at => at).filter(at => starts[at] == period)
      value = if own.is_empty() { "" } else { "{own.sum(at => readings[at].value)}" }
      seconds = [length.get(period), missing.get(period), outside.get(period)]
      "{period} {value} {own.size} {seconds.map(ticks => "{(ticks else 0) * tick}").join(" ")}"
    })
}

test "totals agree with a plain count, around any change of the clocks" (
  steps: Steps,
  lead: Lead,
  is_daily_meter: Bool,
) with scenarios {
  change = each(Change.all)
  some(:supplied(rules)) = clocks.parse_zone(change.zone_name) else panic("a known zone")
  moment = rules.next_change(Moment.from_seconds(change.after)) else panic("a change")

  var start = moment.seconds() - lead * tick
  var accounts = Map<Text, List<Counted>>()
  for step in steps {
    duration = if is_daily_meter { 86_400 } else { step.length.ticks * tick }
    start += (step.gap?.ticks else 0) * tick
    title = if step.is_shop and not is_daily_meter { "Shop" } else { "Home" }
    accounts.get_or_insert(title, []).push(Counted { start, duration, value: step.value })
    start += max(duration, tick)
  }

  with_tool(() => {
    for title in ["Home", "Shop"] {
      own = accounts.get(title)?.reversed() else []
      readings = own.map(one => samples.reading(one.start, one.value * 100, one.duration))
      write_file("{title}.xml", gas_feed("", readings, title))
    }

    for (span, pattern) in [("day", "%F"), ("month", "%Y-%m")] {
      var expected = List<Text>()
      for title, readings in accounts {
        expected.append(plain_totals(readings, rules, pattern).map(cells => "{title} {cells}"))
      }

      result = run_command("--totals {span} --zone {change.zone_name} Home.xml Shop.xml")
      headings = "title period value readings period_seconds missing_seconds outside_seconds"
      expect columns(result, headings.words().map(word => "{word}")) == expected
      expect result.exit_code == 0
    }
  })
}
