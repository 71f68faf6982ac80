// Local times come from each feed's own time settings.
import server/scenarios { run_command, write_file }
import ../main { with_tool }
import ../samples {
  FewFiles, FewValues, home, home_feed, hourly_feed, new_year, new_york, readings_from,
}
import ./printed { column, columns }

test "a year has one day of 23 hours and one of 25, and no local time twice" with scenarios {
  with_tool(() => {
    starts = column(run_command("-", input: hourly_feed(1_704_085_200, 366 * 24)), "start_local")
    expect starts.size == 366 * 24 and Set.of(starts).size == starts.size

    var hours = Map<Text, Int>()
    for start in starts { hours.increment(start[..10]) }
    expect hours.size == 366
    hours.retain((_, count) => count != 24)
    expect hours == Map.of_pairs([("2024-03-10", 23), ("2024-11-03", 25)])
  })
}

test "without usable rules, the rows stay but their local times are empty" with scenarios {
  with_tool(() => {
    result = run_command("-", input: home.replace("360E2000", "3C0E2000"))
    expect column(result, "start_local") == ["", "", "", ""]
    expect column(result, "value") == ["512.25", "430", "398.001", "401.5"]
    expect result.exit_code == 1
    expect result.stderr
      == "stdin:16: error: dstStartRule \"3C0E2000\" isn't supported, so local times need --zone\n"
  })
}

test "downloads with different time settings get a warning, and each row keeps its own"
    with scenarios {
  with_tool(() => {
    write_file("a.xml", home_feed(readings_from(new_year, [5, 0, 7])))
    write_file(
      "b.xml",
      home_feed(readings_from(new_year + 3 * 3600, [1])).replace("-18000", "-28800"),
    )
    result = run_command("a.xml b.xml")
    expect columns(result, ["start_local", "value"]) == [
      "2024-01-01T00:00:00-05:00 5",
      "2024-01-01T01:00:00-05:00 0",
      "2024-01-01T02:00:00-05:00 7",
      "2024-01-01T00:00:00-08:00 1",
    ]
    expect result.stderr
      == "b.xml:3: warning: the time settings of UsagePoint/1 differ from those at a.xml:3, so its local times may jump\n"
    expect result.exit_code == 0
  })
}

// An edit of New York's settings. Those that mean the same have one `meaning`, which is 0 if they
// can't be used. The offset is July's, under --zone UTC.
table Setting | from: Str                                     | to: Str    | meaning: Int                         | offset: Str {
  unchanged   | "-18000"                                      | "-18000"   | 1                                    | "-04:00"
  respelled   | "360E2000"                                    | "328e2000" | 1                                    | "-04:00"
  pacific     | "-18000"                                      | "-28800"   | 2                                    | "-07:00"
  half_hour   | ">3600<"                                      | ">1800<"   | 3                                    | "-04:30"
  other_start | "360E2000"                                    | "440E2000" | 4                                    | "-04:00"
  other_end   | "B40E2000"                                    | "AE0E2000" | 5                                    | "-04:00"
  no_shift    | ">3600<"                                      | ">0<"      | 6                                    | "-05:00"
  no_dates    | "360E2000</dstStartRule><dstEndRule>B40E2000" | "FFFFFFFF</dstStartRule><dstEndRule>FFFFFFFF" | 6 | "-05:00"
  unsupported | "360E2000"                                    | "3C0E2000" | 0                                    | "+00:00"
  no_offset   | "<tzOffset>-18000</tzOffset>"                 | ""         | 0                                    | "+00:00"
}

// A UsagePoint entry. A file may have several with one address, each with a meter of its own.
data Point { file: FewFiles, address: FewValues, setting: Setting, has_reading: Bool }

type Points = List<Point> where it.size <= 6

fn Point.entries(self, at: Int) -> Text {
  links = ["self P{@address}", "related P{@address}-{at}/MeterReading", "related L{at}"]
  settings = samples.field("LocalTimeParameters", new_york.replace(@setting.from, @setting.to))
  meter = samples.meter_reading("M{at}", "P{@address}-{at}", ["T"])
    + samples.block("M{at}", [samples.reading(1_720_000_000, at)])
  samples.entry(links, samples.field("UsagePoint", ""))
    + samples.entry(["self L{at}"], settings)
    + if @has_reading { meter } else { "" }
}

test "a usage point gets one warning just when two files give it different usable settings" (
  points: Points,
) with scenarios {
  with_tool(() => {
    for file in 0..=2 {
      var entries: List<Text> = [samples.reading_type("T", 72, 0)]
      for at, point in points {
        if point.file == file { entries.push(point.entries(at)) }
      }

      write_file("{file}.xml", samples.feed_of(entries))
    }

    result = run_command("0.xml 1.xml 2.xml --zone UTC")
    expect result.exit_code == 0
    for address in 1..=2 {
      usable = points.filter(point => point.address == address and point.setting.meaning != 0)
      told = result.stderr.lines().filter(line => line.contains("settings of P{address} differ"))
      var has_dispute = false, names_dispute = false
      for a in usable {
        for b in usable {
          if a.file == b.file or a.setting.meaning == b.setting.meaning { continue }
          has_dispute = true
          if told.any(line => line.starts_with("{a.file}.xml") and line.contains("{b.file}.xml")) {
            names_dispute = true
          }
        }
      }

      expect told.size == Int(has_dispute) and names_dispute == has_dispute
    }

    starts = column(result, "start_local")
    expect starts.size == points.count(point => point.has_reading)
    for row, value in column(result, "value") {
      expect starts[row].ends_with(points[value.to_int() else panic("a position")].setting.offset)
    }
  })
}
