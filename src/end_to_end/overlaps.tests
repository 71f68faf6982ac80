// Readings of one meter that share time are repeats, are replaced, or conflict.
import server/scenarios { run_command, write_file }
import ../main { with_tool }
import ../samples {
  daily, gas_feed, home, home_feed, hourly_feed, march_10, new_year, new_york, readings_from,
}
import ./printed { column, columns, named }

test "overlapping downloads are merged in time order, and each hour is written once"
    with scenarios {
  with_tool(() => {
    write_file("a.xml", hourly_feed(3600, 3))
    write_file("b.xml", hourly_feed(0, 3))
    result = run_command("a.xml b.xml")
    expect column(result, "start_utc").map(start => "{start[11..13]}") == ["00", "01", "02", "03"]
    expect column(result, "file") == ["b.xml", "b.xml", "b.xml", "a.xml"]
    expect result.stderr == "a.xml: warning: 2 readings given again later, and written only once\n"
    expect result.exit_code == 0
  })
}

test "downloads are matched by their addresses once xml:base is applied" with scenarios {
  base = "https://utility.example/espi/"
  relative =
    home_feed(readings_from(new_year, [1, 2])).replace("<feed ", "<feed xml:base='{base}' ")
  absolute = home_feed(readings_from(new_year + 3600, [2]))
    .replace("href='", "href='{base}")
    .replace(`href="`, `href="` + base)
  with_tool(() => {
    write_file("a.xml", relative)
    write_file("b.xml", absolute)
    result = run_command("a.xml b.xml")
    meter = "{base}UsagePoint/1 {base}MeterReading/1"
    expect columns(result, ["file", "line", "usage_point", "meter_reading", "value"])
      == ["a.xml 7 {meter} 1", "b.xml 7 {meter} 2"]
    expect result.stderr == "a.xml: warning: 1 reading given again later, and written only once\n"
    expect result.exit_code == 0
  })
}

test "different meters and usage points are never merged" with scenarios {
  with_tool(() => {
    write_file("other.xml", home.replace(each("MeterReading/1", "UsagePoint/1"), "Other/2"))
    result = run_command("home.xml other.xml")
    expect column(result, "value").size == 8 and result.stderr == ""
  })
}

test "downloads that disagree lose just that hour, and both places are reported" with scenarios {
  with_tool(() => {
    write_file("new.xml", home.replace("430000", "431000"))
    result = run_command("home.xml new.xml")
    expect column(result, "value") == ["512.25", "398.001", "401.5"]
    expect result.exit_code == 1
    expect result.stderr == """
      home.xml: warning: 3 readings given again later, and written only once
      home.xml:44: error: {named("2024-11-03T05:00:00Z")}: this reading conflicts with the one at new.xml:44 (1 reading left out)
      new.xml:44: error: {named("2024-11-03T05:00:00Z")}: this reading conflicts with the one at home.xml:44 (1 reading left out)

      """
  })
}

test "every copy of a disputed reading is reported as left out, and none as written"
    with scenarios {
  with_tool(() => {
    write_file("again.xml", home)
    write_file("new.xml", home.replace("430000", "431000"))
    result = run_command("home.xml again.xml new.xml")
    expect column(result, "value") == ["512.25", "398.001", "401.5"]
    expect result.stderr == """
      again.xml: warning: 3 readings given again later, and written only once
      again.xml:44: error: {named("2024-11-03T05:00:00Z")}: this reading conflicts with the one at new.xml:44 (1 reading left out)
      home.xml: warning: 3 readings given again later, and written only once
      home.xml:44: error: {named("2024-11-03T05:00:00Z")}: this reading conflicts with the one at new.xml:44 (1 reading left out)
      new.xml:44: error: {named("2024-11-03T05:00:00Z")}: this reading conflicts with the one at again.xml:44 (1 reading left out)

      """
  })
}

test "--prefer-later takes a corrected value from the file that's named last" with scenarios {
  with_tool(() => {
    write_file("new.xml", home.replace("430000", "431000"))
    result = run_command("--prefer-later home.xml new.xml")
    expect column(result, "value") == ["512.25", "431", "398.001", "401.5"]
    expect result.stderr == "home.xml: warning: 4 readings replaced from a later file\n"
    expect result.exit_code == 0
    expect column(run_command("--prefer-later new.xml home.xml"), "value")[1] == "430"
  })
}

test "--prefer-later doesn't choose between different lengths or units" with scenarios {
  (from, to) = each(("<duration>3600", "<duration>900"), ("<uom>72", "<uom>169"))
  with_tool(() => {
    write_file("new.xml", home.replace(from, to))
    result = run_command("--prefer-later home.xml new.xml")
    expect column(result, "value").is_empty() and result.exit_code == 1
  })
}

test "two autumn hours with one stamp become one row if they look like a repeat, or are replaced"
    with scenarios {
  one_am = 1_730_610_000
  with_tool(() => {
    again = samples.block("M", [samples.reading(one_am, 1)])
    repeated = run_command("-", input: hourly_feed(one_am, 1).replace("</feed>", "{again}</feed>"))
    expect column(repeated, "value") == ["1"] and repeated.exit_code == 0
    expect repeated.stderr == "stdin: warning: 1 reading given again later, and written only once\n"

    write_file("a.xml", gas_feed(new_york, [100, 200].map(value => samples.reading(one_am, value))))
    write_file("b.xml", gas_feed(new_york, [samples.reading(one_am, 300)]))
    replaced = run_command("--prefer-later a.xml b.xml")
    expect column(replaced, "value") == ["3"] and replaced.exit_code == 0
    expect replaced.stderr == "a.xml: warning: 2 readings replaced from a later file\n"
  })
}

test "each disputed hour has its own error, in feeds that are all on one line" with scenarios {
  with_tool(() => {
    write_file("a.xml", home_feed(readings_from(new_year, [1, 2, 3, 4])).replace("\n", ""))
    write_file("b.xml", home_feed(readings_from(new_year, [1, 20, 3, 40])).replace("\n", ""))
    result = run_command("a.xml b.xml")
    expect columns(result, ["file", "line", "value"]) == ["b.xml 1 1", "b.xml 1 3"]
    expect result.exit_code == 1
    expect result.stderr == """
      a.xml: warning: 2 readings given again later, and written only once
      a.xml:1: error: {named("2024-01-01T06:00:00Z")}: this reading conflicts with the one at b.xml:1 (1 reading left out)
      a.xml:1: error: {named("2024-01-01T08:00:00Z")}: this reading conflicts with the one at b.xml:1 (1 reading left out)
      b.xml:1: error: {named("2024-01-01T06:00:00Z")}: this reading conflicts with the one at a.xml:1 (1 reading left out)
      b.xml:1: error: {named("2024-01-01T08:00:00Z")}: this reading conflicts with the one at a.xml:1 (1 reading left out)

      """
  })
}

// The last two would read alike if their quotes weren't doubled, as they are in the table.
const meter_names: List<(Text, Text)> = [
  ("P", "M"),
  ("P", "N"),
  ("Q", "O"),
  (`P", meter_reading "M`, "R"),
  ("P", `M", meter_reading "R`),
]

// What befalls one meter's reading on the day that the clocks go forward.
data SpringDay { is_shortened: Bool, is_disputed: Bool, begins_line: Bool }

test "each reading that conflicts or is shortened is named, however the feeds are laid out" (
  meters: [[SpringDay; 2]; 5],
) with scenarios {
  var a = samples.reading_type("T", 72, 0), b = samples.reading_type("T", 72, 0)
  var expected = List<Text>()
  for at, (point, meter) in meter_names {
    entries = samples.usage_point(point) + samples.meter_reading(meter, point, ["T"])
    a.add(entries)
    b.add(entries)
    for year, (start, stamp) in [
      (1_678_597_200, "2023-03-12T05:00:00Z"),
      (march_10, "2024-03-10T05:00:00Z"),
    ] {
      day = meters[at][year]
      name = named(stamp, point.replace(`"`, `""`), meter.replace(`"`, `""`))
      if day.begins_line { a.add("\n") }
      a.add(samples.block(meter, [daily(start, 1)]))
      if day.is_shortened {
        a.add(samples.block(meter, [daily(start + 82_800, 1)]))
        expected.push("a.xml warning {name}")
      }

      if day.is_disputed {
        b.add(samples.block(meter, [samples.reading(start, 2)]))
        expected.extend(["a.xml error {name}", "b.xml error {name}"])
      }
    }
  }

  with_tool(() => {
    write_file("a.xml", samples.feed_of([a]))
    write_file("b.xml", samples.feed_of([b]))
    told = run_command("a.xml b.xml").stderr
      .lines()
      .filter(line => line.contains("conflicts") or line.contains("shortened"))
      .map(line => {
        parts = line.split_text(": ").list()
        "{parts[0].cut(':').0} {parts[1]} {parts[2]}"
      })

    expect told.sorted() == expected.sorted()
  })
}
