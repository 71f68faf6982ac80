// An entry is named by its self link or its id. One with neither can't be matched across files.
import random
import server/scenarios { run_command, write_file }
import ../main { with_tool }
import ../samples { FewHours, home, home_feed, hourly_feed, new_year, readings_from }
import ./printed { column, columns, home_table, readings_told }

test "markup inside an id isn't read" with scenarios {
  with_tool(() => {
    text = hourly_feed(0, 1).replace("<link rel='self' href='M'/>", "<id>urn:<b>2</b>1</id>")
    expect column(run_command("-", input: text), "meter_reading") == ["urn:1"]
  })
}

fn unnamed_at(location: Str, kind: Str) -> Text {
  "{location}: error: this {kind} has no self link or id, so it can't be matched with other files, but its file can be converted alone"
}

test "a meter with no name is left out if there are several files, and written if it's alone"
    with scenarios {
  (kind, name, line) = each(("UsagePoint", "P", 2), ("MeterReading", "M", 3))
  with_tool(() => {
    own_link = "<link rel='self' href='{name}'/>"
    for file in ["a.xml", "b.xml"] { write_file(file, hourly_feed(0, 1).replace(own_link, "")) }
    alone = run_command("a.xml")
    expect column(alone, "file") == ["a.xml"] and alone.stderr == "" and alone.exit_code == 0

    result = run_command("a.xml b.xml")
    expect column(result, "file").is_empty() and result.exit_code == 1
    expect result.stderr.lines() == [
      "{unnamed_at("a.xml:{line}", kind)} (1 reading left out)",
      "{unnamed_at("b.xml:{line}", kind)} (1 reading left out)",
    ]

    twice = run_command("a.xml a.xml")
    expect column(twice, "file").is_empty() and twice.exit_code == 1
    expect twice.stderr == "{unnamed_at("a.xml:{line}", kind)} (2 readings left out)\n"

    for file in ["a.xml", "b.xml"] {
      write_file(file, hourly_feed(0, 1).replace(own_link, "<id>urn:1</id>"))
    }

    expect column(run_command("a.xml b.xml"), "file") == ["b.xml"]
  })
}

test "named meters are written beside one that has no name" with scenarios {
  unnamed = samples.entry(
    ["up UsagePoint/1/MeterReading", "related Other/IntervalBlock", "related ReadingType/1"],
    samples.field("MeterReading", ""),
  )
  with_tool(() => {
    for hour, (file, values) in [("a.xml", [5, 0]), ("b.xml", [0, 7])] {
      readings = [hour, hour + 1].map(at => samples.reading(new_year + 3600 * at, 40 + at))
      other = "{unnamed}\n{samples.block("Other", readings)}\n</feed>"
      write_file(
        file,
        home_feed(readings_from(new_year + hour * 3600, values)).replace("</feed>", other),
      )
    }

    result = run_command("a.xml b.xml")
    expect columns(result, ["file", "line", "value"]) == ["a.xml 7 5", "b.xml 7 0", "b.xml 8 7"]
    expect result.exit_code == 1
    expect result.stderr.lines() == [
      "a.xml: warning: 1 reading given again later, and written only once",
      "{unnamed_at("a.xml:9", "MeterReading")} (2 readings left out)",
      "{unnamed_at("b.xml:9", "MeterReading")} (2 readings left out)",
    ]
  })
}

test "a meter with no name in the first download may be one that a later download names"
    with scenarios {
  (kind, name, line) = each(("UsagePoint", "P", 2), ("MeterReading", "M", 3))
  with_tool(() => {
    write_file("a.xml", hourly_feed(0, 2).replace("<link rel='self' href='{name}'/>", ""))
    write_file("b.xml", hourly_feed(0, 2))
    result = run_command("a.xml b.xml")
    expect column(result, "file") == ["b.xml", "b.xml"] and result.exit_code == 1
    expect result.stderr == "{unnamed_at("a.xml:{line}", kind)} (2 readings left out)\n"
  })
}

test "an entry with no name is no error if no block belongs to it" with scenarios {
  with_tool(() => {
    write_file("spare.xml", samples.feed_of([samples.entry([], samples.field("UsagePoint", ""))]))
    result = run_command("home.xml spare.xml")
    expect result.stdout == home_table and result.exit_code == 0
  })
}

test "the order of the downloads doesn't change which unnamed entries are reported" with scenarios {
  with_tool(() => {
    var unnamed = 0
    for file in ["a.xml", "b.xml"] {
      name = each("P", "M", "neither")
      write_file(file, hourly_feed(0, 1).replace("<link rel='self' href='{name}'/>", ""))
      if name != "neither" { unnamed += 1 }
    }

    result = run_command(each("a.xml b.xml", "b.xml a.xml"))
    expect result.stderr.count("has no self link or id") == unnamed
  })
}

test "two meters with no name stay apart in a feed that's all on one line" with scenarios {
  var entries: List<Text> = [samples.usage_point("P"), samples.reading_type("T", 72, 0)]
  for name in ["M", "N"] {
    meter = samples.meter_reading(name, "P", ["T"])
    entries.push(meter.replace("<link rel='self' href='{name}'/>", ""))
    entries.push(samples.block(name, [samples.reading(0, 5)]))
  }

  with_tool(() => {
    result = run_command("-", input: samples.feed_of(entries).replace("\n", ""))
    expect column(result, "value") == ["5", "5"]
    expect column(result, "meter_reading") == ["stdin:1#4", "stdin:1#6"]
    expect result.stderr == "" and result.exit_code == 0
  })
}

type Naming = by_link | by_id | unnamed

// How an entry is named, whether it's given twice, and whether each copy begins a line.
data Layout { naming: Naming, is_repeated: Bool, begins_line: Bool }

fn Layout.entry(self, name: Str, links: [Text], content: Str) -> Text {
  tag = match @naming {
    :by_link => "<link rel='self' href='{name}'/>"
    :by_id => "<id>{name}</id>"
    :unnamed => ""
  }

  text = samples.entry(links, content).replace("<entry>", "<entry>{tag}")
  "{if @begins_line { "\n" } else { "" }}{text}".repeat(if @is_repeated { 2 } else { 1 })
}

test "each meter and usage point stays itself, however its entry is named, repeated and laid out" (
  points: [Layout; 2],
  meters: [Layout; 4],
  seed: u32,
) with scenarios {
  var entries: List<Text> = [samples.reading_type("T", 72, 0)]
  for at, layout in points {
    entries.push(layout.entry("P{at}", ["related meters{at}"], samples.field("UsagePoint", "")))
  }

  for at, layout in meters {
    links: List<Text> = ["up meters{at % 2}", "related T", "related M{at}/IntervalBlock"]
    entries.push(layout.entry("M{at}", links, samples.field("MeterReading", "")))
    entries.push(samples.block("M{at}", [samples.reading(0, 5)]))
  }

  var rng = random.new(seed)
  rng.shuffle(edit entries)
  with_tool(() => {
    result = run_command("- --zone UTC", input: samples.feed_of([entries.join("")]))
    expect column(result, "value") == ["5", "5", "5", "5"] and result.exit_code == 0
    expect Set.of(column(result, "usage_point")).size == 2
    expect Set.of(column(result, "meter_reading")).size == 4
  })
}

// Two hours of one meter's usage.
data TwoHours { point: Layout, meter: Layout, first_hour: FewHours }

fn TwoHours.feed(self) -> Text {
  readings = [@first_hour, @first_hour + 1].map(hour => samples.reading(3600 * hour, hour))
  entries: List<Text> = [
    @point.entry("P", ["related meters"], samples.field("UsagePoint", "")),
    @meter.entry(
      "M",
      ["up meters", "related T", "related M/IntervalBlock"],
      samples.field("MeterReading", ""),
    ),
    samples.reading_type("T", 72, 0),
    samples.block("M", readings),
  ]
  samples.feed_of([entries.join("")])
}

test "no hour of a meter is written twice or lost untold, however each download names it" (
  downloads: [TwoHours; 3],
  prefer_later: Bool,
) with scenarios {
  with_tool(() => {
    var hours = Set<Text>(), refused = 0, unnamed_entries = 0
    for at, download in downloads {
      write_file("{at}.xml", download.feed())
      unnamed = [download.point, download.meter].count(layout => layout.naming == :unnamed)
      unnamed_entries += unnamed
      if unnamed > 0 {
        refused += 2
      } else {
        hours.extend(["{download.first_hour}", "{download.first_hour + 1}"])
      }
    }

    result =
      run_command("0.xml 1.xml 2.xml --zone UTC {if prefer_later { "--prefer-later" } else { "" }}")
    expect column(result, "value") == hours.keys().sorted()
    expect readings_told(result, "left out") == refused
    expect result.stderr.count("can be converted alone") == unnamed_entries
    expect result.exit_code == u8(Int(refused > 0))
  })
}
