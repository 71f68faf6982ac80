// A daily reading is shortened on the day that the clocks go forward, and on no other.
import time
import tzdata
import zone { LocalTime, Zone }
import server/scenarios { CommandResult, run_command, write_file }
import ../main { with_tool }
import ../samples { daily, gas_feed, march_9, march_10, march_11, march_12, new_york, no_rules }
import ./printed { column, home_table, named, shortened_at }

// The table of a `gas_feed`. Each row is given as its file and line, and then its times and value.
fn gas_table(table_rows: [(Text, Text)]) -> Text {
  lines = table_rows.map(((location, cells)) => {
    "{location},UsagePoint/1,Home,gas,MeterReading/1,{cells},therm,forward,deltaData\n"
  })

  "{home_table.lines()[0]}\n{lines.join("")}"
}

test "a daily reading ends where the next begins when the clocks go forward" with scenarios {
  with_tool(() => {
    days = [daily(march_9, 310), daily(march_10, 295), daily(march_11, 342), daily(march_12, 288)]
    write_file("gas.xml", gas_feed(new_york, days))
    expect run_command("gas.xml") == CommandResult {
      stdout: gas_table([
        ("gas.xml,7", "2024-03-09T05:00:00Z,2024-03-09T00:00:00-05:00,86400,3.1"),
        ("gas.xml,8", "2024-03-10T05:00:00Z,2024-03-10T00:00:00-05:00,82800,2.95"),
        ("gas.xml,9", "2024-03-11T04:00:00Z,2024-03-11T00:00:00-04:00,86400,3.42"),
        ("gas.xml,10", "2024-03-12T04:00:00Z,2024-03-12T00:00:00-04:00,86400,2.88"),
      ]),
      stderr: shortened_at("gas.xml:8"),
    }
  })
}

test "a short day that's in two downloads is written once" with scenarios {
  with_tool(() => {
    write_file("a.xml", gas_feed(new_york, [daily(march_9, 310), daily(march_10, 295)]))
    write_file("b.xml", gas_feed(new_york, [daily(march_10, 295), daily(march_11, 342)]))
    expect run_command("a.xml b.xml") == CommandResult {
      stdout: gas_table([
        ("a.xml,7", "2024-03-09T05:00:00Z,2024-03-09T00:00:00-05:00,86400,3.1"),
        ("b.xml,7", "2024-03-10T05:00:00Z,2024-03-10T00:00:00-05:00,82800,2.95"),
        ("b.xml,8", "2024-03-11T04:00:00Z,2024-03-11T00:00:00-04:00,86400,3.42"),
      ]),
      stderr: "a.xml: warning: 1 reading given again later, and written only once\n"
        + shortened_at("a.xml:8")
        + shortened_at("b.xml:7"),
    }
  })
}

test "a short day's successor may be in another block, even an earlier one" with scenarios {
  with_tool(() => {
    text = samples.feed_of([
      samples.usage_point("P"),
      samples.meter_reading("M", "P", ["T"]),
      samples.reading_type("T", 169, 0),
      samples.block("M", [daily(march_11, 342)]),
      samples.block("M", [daily(march_10, 295)]),
    ])
    result = run_command("-", input: text)
    expect column(result, "duration_seconds") == ["82800", "86400"]
    expect result.stderr == shortened_at("stdin:6", named("2024-03-10T05:00:00Z", "P", "M"))
    expect result.exit_code == 0
  })
}

test "a short day may be known from --zone, and needn't start at midnight" with scenarios {
  with_tool(() => {
    write_file("gas.xml", gas_feed(no_rules, [
      daily(1_711_778_400, 410),
      daily(1_711_861_200, 377),
    ]))
    expect run_command("--zone Europe/London gas.xml") == CommandResult {
      stdout: gas_table([
        ("gas.xml,7", "2024-03-30T06:00:00Z,2024-03-30T06:00:00+00:00,82800,4.1"),
        ("gas.xml,8", "2024-03-31T05:00:00Z,2024-03-31T06:00:00+01:00,86400,3.77"),
      ]),
      stderr: "gas.xml:3: warning: dstStartRule is missing, so --zone is used\n"
        + shortened_at("gas.xml:7", named("2024-03-30T06:00:00Z")),
    }
  })
}

test "a copy of a short day that has no local time conflicts, until --zone gives it one"
    with scenarios {
  with_tool(() => {
    write_file("a.xml", gas_feed(no_rules, [daily(march_10, 295)]))
    write_file("b.xml", gas_feed(new_york, [daily(march_10, 295), daily(march_11, 342)]))
    result = run_command("a.xml b.xml")
    expect column(result, "value").is_empty() and result.exit_code == 1

    with_zone = run_command("--zone America/New_York a.xml b.xml")
    expect column(with_zone, "value") == ["2.95", "3.42"] and with_zone.exit_code == 0
  })
}

test "--prefer-later goes by a short day's real length" with scenarios {
  with_tool(() => {
    write_file("a.xml", gas_feed(new_york, [daily(march_10, 295), daily(march_11, 342)]))
    write_file("b.xml", gas_feed(new_york, [samples.reading(march_10, 301, 82_800)]))
    expect run_command("--prefer-later a.xml b.xml") == CommandResult {
      stdout: gas_table([
        ("b.xml,7", "2024-03-10T05:00:00Z,2024-03-10T00:00:00-05:00,82800,3.01"),
        ("a.xml,8", "2024-03-11T04:00:00Z,2024-03-11T00:00:00-04:00,86400,3.42"),
      ]),
      stderr: "a.xml: warning: 1 reading replaced from a later file\n" + shortened_at("a.xml:7"),
    }
  })
}

test "each shortened day has its own warning, in a feed that's all on one line" with scenarios {
  days = [1_678_597_200, 1_678_680_000, march_10, march_11].map(start => daily(start, 1))
  with_tool(() => {
    expect run_command("-", input: gas_feed(new_york, days).replace("\n", "")).stderr
      == shortened_at("stdin:1", named("2023-03-12T05:00:00Z")) + shortened_at("stdin:1")
  })
}

test "only a daily reading of the same meter and measure, with a local time, shortens another"
    with scenarios {
  (from, to, durations) = each(
    ("<title>Home", "<title>House", "82800 86400"),
    ("MeterReading/1", "MeterReading/2", "86400 86400"),
    ("UsagePoint/1", "UsagePoint/2", "86400 86400"),
    ("<uom>169", "<uom>72", ""),
    ("<flowDirection>1", "<flowDirection>19", ""),
    ("<accumulationBehaviour>4", "<accumulationBehaviour>1", ""),
    (">86400<", ">90000<", ""),
    ("360E2000", "", ""),
  )
  changed = each("a.xml", "b.xml")
  with_tool(() => {
    for (file, start) in [("a.xml", march_10), ("b.xml", march_11)] {
      text = gas_feed(new_york, [daily(start, 1)])
      write_file(file, if file == changed { text.replace(from, to) } else { text })
    }

    result = run_command("a.xml b.xml")
    expect column(result, "duration_seconds").join(" ") == durations
  })
}

test "a meter that's read every 24 hours keeps 86400, and so does the autumn day" with scenarios {
  with_tool(() => {
    spring = [daily(march_10, 295), daily(march_10 + 86_400, 342)]
    autumn = [daily(1_730_606_400, 250), daily(1_730_696_400, 261)]
    write_file("gas.xml", gas_feed(new_york, spring[..] + autumn))
    expect run_command("gas.xml") == CommandResult {
      stdout: gas_table([
        ("gas.xml,7", "2024-03-10T05:00:00Z,2024-03-10T00:00:00-05:00,86400,2.95"),
        ("gas.xml,8", "2024-03-11T05:00:00Z,2024-03-11T01:00:00-04:00,86400,3.42"),
        ("gas.xml,9", "2024-11-03T04:00:00Z,2024-11-03T00:00:00-04:00,86400,2.5"),
        ("gas.xml,10", "2024-11-04T05:00:00Z,2024-11-04T00:00:00-05:00,86400,2.61"),
      ]),
    }
  })
}

fn lines_8_and_9_conflict(first_start: Str, second_start: Str) -> Text {
  """
    gas.xml:8: error: {named(first_start)}: this reading conflicts with the one at gas.xml:9 (1 reading left out)
    gas.xml:9: error: {named(second_start)}: this reading conflicts with the one at gas.xml:8 (1 reading left out)

    """
}

test "daily readings 23 hours apart conflict if the clocks haven't changed" with scenarios {
  with_tool(() => {
    days = [daily(1_717_905_600, 31), daily(1_717_992_000, 29), daily(1_718_074_800, 34)]
    write_file("gas.xml", gas_feed(new_york, days))
    expect run_command("gas.xml") == CommandResult {
      exit_code: 1,
      stdout: gas_table([
        ("gas.xml,7", "2024-06-09T04:00:00Z,2024-06-09T00:00:00-04:00,86400,0.31"),
      ]),
      stderr: lines_8_and_9_conflict("2024-06-10T04:00:00Z", "2024-06-11T03:00:00Z"),
    }
  })
}

test "daily readings 23 hours apart conflict if their local times are unknown" with scenarios {
  with_tool(() => {
    days = [daily(1_711_692_000, 398), daily(1_711_778_400, 410), daily(1_711_861_200, 377)]
    write_file("gas.xml", gas_feed(no_rules, days))
    expect run_command("gas.xml") == CommandResult {
      exit_code: 1,
      stdout: gas_table([("gas.xml,7", "2024-03-29T06:00:00Z,,86400,3.98")]),
      stderr: "gas.xml:3: error: dstStartRule is missing, so local times need --zone\n"
        + lines_8_and_9_conflict("2024-03-30T06:00:00Z", "2024-03-31T05:00:00Z"),
    }
  })
}

test "a daily meter whose time of day is skipped still has a conflict" with scenarios {
  with_tool(() => {
    // They start at 02:30, 03:30 and 02:30.
    days = [daily(march_9 + 9000, 310), daily(march_10 + 9000, 295), daily(march_11 + 9000, 342)]
    write_file("gas.xml", gas_feed(new_york, days))
    result = run_command("gas.xml")
    expect column(result, "value") == ["3.1"]
    expect result.stderr == lines_8_and_9_conflict("2024-03-10T07:30:00Z", "2024-03-11T06:30:00Z")
    expect result.exit_code == 1
  })
}

test "a weekly reading across the spring change still has a conflict" with scenarios {
  with_tool(() => {
    starts = [march_11 + 3600 - 604_800 * 2, march_11 + 3600 - 604_800, march_11]
    write_file(
      "gas.xml",
      gas_feed(new_york, starts.map(start => samples.reading(start, 1, 604_800))),
    )
    result = run_command("gas.xml")
    expect column(result, "line") == ["7"]
    expect result.stderr == lines_8_and_9_conflict("2024-03-04T05:00:00Z", "2024-03-11T04:00:00Z")
    expect result.exit_code == 1
  })
}

// A region with no time settings relies on --zone. Lord Howe's clocks move by half an hour, Troll's
// by two hours, and Havana's at midnight.
table Region | zone_name: Str        | settings: Str {
  eastern    | "America/New_York"    | new_york
  sydney     | "Australia/Sydney"    | "<tzOffset>36000</tzOffset><dstOffset>3600</dstOffset><dstStartRule>A40E2000</dstStartRule><dstEndRule>440E3000</dstEndRule>"
  london     | "Europe/London"       | ""
  lord_howe  | "Australia/Lord_Howe" | ""
  troll      | "Antarctica/Troll"    | ""
  havana     | "America/Havana"      | ""
}

table Schedule    | stated: Int {
  hourly          | 3600
  every_24_hours  | 86_400
  same_clock_time | 86_400
}

type RecentInstant = Int where 1_388_534_400 <= it < 1_735_689_600  // From 2014 to 2024.
type MinuteOfDay = Int where 0 <= it < 24 * 60
type Downloaded = in_a | in_b | in_both

// Returns five starts around a change of the clocks, or none if it skips the meter's time of day.
fn starts_around(
  change: Moment,
  rules: Zone,
  schedule: Schedule,
  minute: MinuteOfDay,
) -> List<Int>? {
  var starts = List<Int>()
  for step in -2..=2 {
    if schedule is not :same_clock_time {
      starts.push(change.seconds() + step * schedule.stated + minute * 60 % schedule.stated)
      continue
    }

    date = rules.to_local(change).date.plus_days(step) else panic("a recent date")
    wall = LocalTime { date, time: time.TimeOfDay.from_ms_since_midnight(minute * 60_000) }
    match rules.to_moment(wall) {
      :unique(moment) | :ambiguous(moment, _) => starts.push(moment.seconds())
      :skipped(_, _) => return none
    }
  }

  starts
}

test "no clock change loses or doubles a meter's usage, however it's read and downloaded" (
  region: Region,
  after: RecentInstant,
  minute: MinuteOfDay,
  downloaded: [Downloaded; 5],
  is_newest_first: Bool,
  prefer_later: Bool,
) with scenarios {
  schedule = each(Schedule.all)
  rules = tzdata.load(region.zone_name) else panic("a known zone")
  change = rules.next_change(Moment.from_seconds(after)) else panic("the clocks change every year")

  // The rule for daily readings needs their time of day to come on every date.
  starts = starts_around(change, rules, schedule, minute) else return

  var a = List<Text>(), b = List<Text>()
  for at, start in starts {
    reading = samples.reading(start, 100 * (at + 1), schedule.stated)
    if downloaded[at] is not :in_b { a.push(reading) }
    if downloaded[at] is not :in_a { b.push(reading) }
  }

  if is_newest_first {
    a.reverse()
    b.reverse()
  }

  with_tool(() => {
    write_file("a.xml", gas_feed(region.settings, a))
    write_file("b.xml", gas_feed(region.settings, b))
    zone_option = if region.settings.is_empty() { "--zone {region.zone_name}" } else { "" }
    result =
      run_command("a.xml b.xml {zone_option} {if prefer_later { "--prefer-later" } else { "" }}")
    expect column(result, "value") == ["1", "2", "3", "4", "5"]
    expect column(result, "start_utc")
      == starts.map(start => zone.format("%Y-%m-%dT%H:%M:%SZ", Moment.from_seconds(start)))
    expect result.exit_code == 0

    // Each row lasts as long as was stated, except that it never runs into the next.
    for at, duration in column(result, "duration_seconds") {
      room = if starts.get(at + 1) is some(next) { next - starts[at] } else { schedule.stated }
      expect duration.to_int() == min(schedule.stated, room)
    }
  })
}
