import ./samples { block, entry, feed_of, field, reading, reading_type }

fn read_text(text: Str) -> (Feed, List<Text>) {
  var report = Report.new()
  feed = read("f", text, edit report)
  (feed, report.lines())
}

test "an entry has its links by rel, and may hold several blocks" {
  links: List<Text> = ["related b", "self s", "alternate x", "up u", "related  a ", "related "]
  blocks = field("IntervalBlock", reading(0, 1)) + field("IntervalBlock", reading(3600, 2))
  (feed, notes) = read_text(feed_of([entry(links, blocks)]))
  expect feed.blocks.map(each => each.readings.size) == [1, 1]
  expect feed.blocks[1].header
    == Header { line: 2, name: "s", links: Links { own: ["s"], up: ["u"], related: ["a", "b"] } }
  expect notes.is_empty()
}

test "a repeated entry is kept once, but one that differs is kept too" {
  (feed, _) = read_text(feed_of([
    reading_type("T", 72, 0),
    reading_type("T", 72, 0),
    reading_type("T", 72, 3),
  ]))
  expect feed.reading_types.entries.map(each => each.header.line) == [2, 4]
}

test "xml:base is applied to links" {
  text = feed_of([reading_type("../Type/1", 72, 0)])
  (feed, _) = read_text(text.replace("<entry>", "<entry xml:base='https://u.example/a/b/'>"))
  expect feed.reading_types.entries[0].header.name == "https://u.example/a/Type/1"
  expect read_text(text.replace("<entry>", "<entry xml:base='a/'>")) fails Malformed { line: 2, .. }
}

test "a damaged reading is reported, and the others are kept" {
  (feed, notes) = read_text(feed_of([block("M", [field("IntervalReading", ""), reading(0, 1)])]))
  expect feed.blocks[0].readings.size == 1
  expect notes == ["f:2: error: value is missing (1 reading left out)"]
}

test "readings in an element that's skipped are reported" {
  two = reading(0, 1) + reading(3600, 2)
  (feed, notes) = read_text(feed_of([
    entry([], "<IntervalBlock xmlns='urn:other'>{two}</IntervalBlock>"),
    entry([], field("MeterReading", field("IntervalBlock", two))),
    field("IntervalBlock", reading(0, 1)),
    entry([], field("UsageSummary", field("value", "5"))),
  ]))
  reason = "is out of place, or isn't in ESPI's namespace"
  expect feed.blocks.is_empty()
  expect notes == [
    "f:2: error: this IntervalBlock {reason} (2 readings left out)",
    "f:3: error: this MeterReading {reason} (2 readings left out)",
    "f:4: error: this IntervalBlock {reason} (1 reading left out)",
  ]
}

test "a reading inside another is reported, whether the outer one is used or skipped" {
  nested = reading(0, 1).replace("<e:value>", "{reading(3600, 2)}<e:value>")
  (feed, notes) = read_text(feed_of([block("M", [nested]), nested]))
  reason = "is out of place, or isn't in ESPI's namespace"
  expect feed.blocks[0].readings.map(each => each.value.written()) == ["1"]
  expect not feed.blocks[0].is_whole
  expect notes == [
    "f:2: error: this IntervalReading {reason} (1 reading left out)",
    "f:3: error: this IntervalReading {reason} (2 readings left out)",
  ]
}

test "a document that isn't a feed is refused" {
  expect read_text("<html/>") fails Malformed { message: "the root element isn't an Atom feed", .. }
}
