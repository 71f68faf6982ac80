import random
import ./feed as feeds
import ./samples {
  block, entry, feed_of, field, meter_reading, reading, reading_type, time_parameters, usage_point,
}

// Returns the rows and the notes of a feed that's read alone, with no --zone.
fn read_entries(entries: [Text]) -> (List<Row>, List<Text>) {
  var report = Report.new()
  feed = feeds.read("f", feed_of(entries), edit report)
  rows = of_feed(feed, Download { position: 0, has_others: false, fallback: :unknown }, edit report)
  (rows, report.lines())
}

// Returns a line for each row, sorted, and then the notes.
fn convert(entries: [Text]) -> List<Text> {
  (rows, notes) = read_entries(entries)
  lines = rows.map(row => {
    source = row.source
    "{source.usage_point} {source.meter_reading} {row.value.written()} {source.measure.unit}"
  })

  lines.sorted() + notes
}

// A usage point on line 2, its meter reading on line 3, and a block of two readings on line 4.
fn one_meter(types: [Text]) -> List<Text> {
  [usage_point("P"), meter_reading("M", "P", types), block("M", [reading(0, 1), reading(3600, 2)])]
}

test "each reading gets its own unit and multiplier, whatever the order" (seed: u32) {
  var entries: List<Text> = [
    usage_point("Home"),
    usage_point("Shop"),
    meter_reading("Power", "Home", ["ReadingType/1"]),
    meter_reading("Gas", "Home", ["ReadingType/10"]),
    meter_reading("Till", "Shop", ["ReadingType/2"]),
    reading_type("ReadingType/1", 72, 3),
    reading_type("ReadingType/10", 169, -3),
    reading_type("ReadingType/2", 72, 0),
    block("Power", [reading(0, 11)]),
    block("Power", [reading(3600, 12)]),
    block("Gas", [reading(0, 13)]),
    block("Till", [reading(0, 14)]),
  ]
  var rng = random.new(seed)
  rng.shuffle(edit entries)
  expect convert(entries)
    == ["Home Gas 0.013 therm", "Home Power 11000 Wh", "Home Power 12000 Wh", "Shop Till 14 Wh"]
}

test "the only ReadingType isn't used unless a link leads to it" {
  only = reading_type("ReadingType/1", 72, 0)
  expect convert(one_meter([]) + [only])
    == ["f:3: error: this MeterReading isn't linked to any ReadingType (2 readings left out)"]
  expect convert(one_meter(["ReadingType/2", each("other", "ReadingType/1")]) + [only]) == [
    "f:3: error: this MeterReading links to ReadingType/2, which isn't in the feed (2 readings left out)",
  ]
}

test "two ReadingTypes are ambiguous, at two addresses or at one" {
  second = each("A", "B")
  expect convert(one_meter(["A", "B"]) + [reading_type("A", 72, 0), reading_type(second, 72, 3)])
    == [
      "f:3: error: this MeterReading is linked to more than one ReadingType, on lines 5 and 6 (2 readings left out)",
    ]
}

test "a repeated entry counts once, even if it has no name" {
  unnamed = entry(["related M"], field("ReadingType", field("uom", "72")))
  expect convert(one_meter([]) + [unnamed, unnamed]) == ["P M 1 Wh", "P M 2 Wh"]
}

test "an invalid ReadingType costs its own readings and no others" {
  other: List<Text> = [
    meter_reading("N", "P", ["B"]),
    reading_type("B", 72, 0),
    block("N", [reading(0, 7)]),
  ]
  expect convert(one_meter(["A"]) + [entry(["self A"], field("ReadingType", ""))] + other)
    == ["P N 7 Wh", "f:5: error: uom is missing (2 readings left out)"]
}

test "a block needs exactly one meter reading" {
  entries = one_meter(["A"]) + [reading_type("A", 72, 0)]
  expect convert(entries + [block("Other", [reading(0, 3)])]) == [
    "P M 1 Wh",
    "P M 2 Wh",
    "f:6: error: this IntervalBlock isn't linked to any MeterReading (1 reading left out)",
  ]
  expect convert(entries + [meter_reading("N", "P", ["A", "M/IntervalBlock"])]) == [
    "f:4: error: this IntervalBlock is linked to more than one MeterReading, on lines 3 and 6 (2 readings left out)",
  ]
}

test "a block's own link to a ReadingType has to agree with its meter reading's" {
  entries = one_meter(["A"]) + [reading_type("A", 72, 0), reading_type("B", 72, 3)]
  readings = field("IntervalBlock", reading(7200, 3))
  expect convert(entries + [entry(["up M", "related A"], readings)])
    == ["P M 1 Wh", "P M 2 Wh", "P M 3 Wh"]
  expect convert(entries + [entry(["up M", "related {each("B", "ReadingType/9")}"], readings)]) == [
    "P M 1 Wh",
    "P M 2 Wh",
    "f:7: error: this IntervalBlock links to a ReadingType that isn't its MeterReading's (1 reading left out)",
  ]
}

test "a meter reading needs exactly one usage point" {
  entries = one_meter(["A"]) + [reading_type("A", 72, 0)]
  expect convert(entries[1..])
    == ["f:2: error: this MeterReading isn't linked to any UsagePoint (2 readings left out)"]
  expect convert(entries + [usage_point("Q", ["M"])]) == [
    "f:3: error: this MeterReading is linked to more than one UsagePoint, on lines 2 and 6 (2 readings left out)",
  ]
}

test "a broken link up to a meter reading or a usage point is an error, even beside one that works" {
  entries = one_meter(["A"]) + [reading_type("A", 72, 0)]
  rel = each("up", "related")
  torn =
    entry(["up M/IntervalBlock", "{rel} MeterReading/9"], field("IntervalBlock", reading(7200, 3)))
  expect convert(entries + [torn]) == [
    "P M 1 Wh",
    "P M 2 Wh",
    "f:6: error: this IntervalBlock links to MeterReading/9, which isn't in the feed (1 reading left out)",
  ]

  stray = entry(["self N", "up P", "related A", "{rel} UsagePoint/9"], field("MeterReading", ""))
  expect convert(entries + [stray, entry(["up N"], field("IntervalBlock", reading(0, 3)))]) == [
    "P M 1 Wh",
    "P M 2 Wh",
    "f:6: error: this MeterReading links to UsagePoint/9, which isn't in the feed (1 reading left out)",
  ]
}

test "a usage point's link to two different meter readings is ambiguous, but not to a repeated one" {
  meters = [(1, 1), (1, 2), (3, 3), (3, 3)].map(
    ((own, blocks)) => entry(
      ["self MeterReading/{own}", "related MeterReading/{blocks}/IntervalBlock", "related A"],
      field("MeterReading", ""),
    )
  )
  blocks = [1, 2, 3].map(at => block("MeterReading/{at}", [reading(3600 * at, at)]))
  point = usage_point("P", ["MeterReading/1", "MeterReading/3"])
  expect convert([point] + meters + blocks + [reading_type("A", 72, 0)]) == [
    "P MeterReading/3 3 Wh",
    "f:2: error: this UsagePoint links to MeterReading/1, which is more than one MeterReading, on lines 3 and 4 (2 readings left out)",
  ]
}

test "meter readings that share a linked address are ambiguous, whatever their other links" (
  seed: u32,
) {
  (is_shared, is_linked) = (each(true, false), each(true, false))
  other_link = each("up P", "related P", "self Archive/7", "self Z")
  var entries: List<Text> = [
    usage_point("P", [if is_linked { "M" } else { "other" }]),
    reading_type("A", 72, 0),
  ]
  for at, links in [
    ["self M", other_link],
    [if is_shared { "self M" } else { "self N" }, "related B"],
  ] {
    common = ["up P/MeterReading", "related {at}/IntervalBlock", "related A"]
    entries.push(entry(common + links.map(link => "{link}"), field("MeterReading", "")))
    entries.push(block("{at}", [reading(3600 * at, at)]))
  }

  var rng = random.new(seed)
  rng.shuffle(edit entries)
  lines = convert(entries)
  if is_shared and is_linked {
    expect lines.size == 1 and lines[0].ends_with("(2 readings left out)")
  } else {
    expect lines.size == 2 and lines.all(line => line.ends_with(" Wh"))
  }
}

test "a block's link up to a missing collection is broken, unless it's under its own meter reading" {
  blocks = [1, 9].map(
    id => entry(
      ["up MeterReading/{id}/IntervalBlock", "related MeterReading/1"],
      field("IntervalBlock", reading(3600 * id, id)),
    )
  )
  meter = entry(["self MeterReading/1", "up P", "related A"], field("MeterReading", ""))
  expect convert([usage_point("P"), meter] + blocks + [reading_type("A", 72, 0)]) == [
    "P MeterReading/1 1 Wh",
    "f:5: error: this IntervalBlock links to MeterReading/9/IntervalBlock, which isn't in the feed (1 reading left out)",
  ]
}

test "a meter never gets a block that's filed under another's address, unless it links there" {
  root = each("", "https://u.example/UsagePoint/1/")
  nine = "{root}MeterReading/9"
  (link, is_kept) = each(
    ("related {nine}/IntervalBlock", true),
    ("self {nine}", true),
    ("self other/{nine}", false),
    ("self {nine}0", false),
    ("related {nine}", false),
  )
  lines = convert([
    usage_point("P"),
    reading_type("A", 72, 0),
    entry(["self M", "up P", "related A", link], field("MeterReading", "")),
    entry(["self {each(nine, "N")}", "up P", "related A"], field("MeterReading", "")),
    entry(
      ["up {nine}/IntervalBlock", "{each("up", "related")} M"],
      field("IntervalBlock", reading(0, 1)),
    ),
  ])
  expect lines.has("P M 1 Wh") == is_kept
  expect lines.count(line => line.ends_with("(1 reading left out)")) == Int(not is_kept)
}

test "links down to data that isn't there get a warning" {
  expect convert([
    usage_point("P", ["MeterReading/9"]),
    usage_point("Q"),
    meter_reading("M", "P", []),
  ])
    == [
      "f: warning: this feed has no interval readings that can be used",
      "f:2: warning: this UsagePoint links to MeterReading/9, which isn't in the feed",
      "f:3: warning: this UsagePoint isn't linked to any MeterReading",
      "f:4: warning: this MeterReading isn't linked to any IntervalBlock",
    ]
}

// Returns the offset of a reading in July for each usage point, and the notes.
fn july_offsets(entries: [Text], points: [Text]) -> (List<Int?>, List<Text>) {
  meters = points.map(point => {
    meter_reading("{point}/M", point, ["T"]) + block("{point}/M", [reading(1_720_000_000, 1)])
  })

  (rows, notes) = read_entries(entries + meters + [reading_type("T", 72, 0)])
  (rows.map(row => row.offset), notes)
}

fn bare_point(name: Str, related: [Text]) -> Text {
  links = ["self {name}", "related {name}/MeterReading"] + related.map(href => "related {href}")
  entry(links, field("UsagePoint", ""))
}

test "each usage point has the clocks that its own link leads to" {
  phoenix = time_parameters("Phoenix", -25_200, "FFFFFFFF", "FFFFFFFF")
  (offsets, notes) = july_offsets(
    [
      usage_point("A"),
      bare_point("B", ["Phoenix"]),
      bare_point("C", []),
      usage_point("D", ["Phoenix"]),
      phoenix,
    ],
    ["A", "B", "C", "D"],
  )
  expect offsets == [some(-14_400), some(-25_200), none, none]
  expect notes == [
    "f:4: error: this UsagePoint isn't linked to any LocalTimeParameters, so local times need --zone",
    "f:5: error: this UsagePoint is linked to more than one LocalTimeParameters, on lines 2 and 6, so local times need --zone",
  ]
}

const untimed = "<e:IntervalReading><e:value>1</e:value></e:IntervalReading>"

// Converts a block that starts at 1000 and whose readings should last 900 seconds.
fn starts_in_block(duration: Int, readings: [Text]) -> (List<Int>, List<Text>) {
  (rows, notes) = read_entries([
    usage_point("P"),
    meter_reading("M", "P", ["T"]),
    block("M", [samples.period("interval", 1000, duration)] + readings),
    entry(["self T"], field("ReadingType", field("uom", "72") + field("intervalLength", "900"))),
  ])
  (rows.map(row => Int(row.period.start)), notes)
}

test "readings with no timePeriod follow one another, if they fill their block" {
  expect starts_in_block(2700, [untimed, untimed, untimed]) == ([1000, 1900, 2800], [])
}

test "a reading's time isn't guessed" {
  note = "f:4: error: a timePeriod is missing, and the block's interval and intervalLength don't settle it"
  expect starts_in_block(each(900, 2700), [untimed, untimed])
    == ([], ["{note} (2 readings left out)"])
  expect starts_in_block(1800, [reading(1900, 1, 900), untimed])
    == ([1900], ["{note} (1 reading left out)"])
  expect starts_in_block(900, [field("IntervalReading", ""), untimed]).0.is_empty()
}
