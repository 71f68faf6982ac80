// No reading goes missing without a message.
import random
import server/scenarios { run_command, write_file }
import ../main { with_tool }
import ../samples { FewHours, FewValues, home_feed, hourly_feed, new_year, readings_from }
import ./printed { column, columns, readings_told }

test "readings with no timePeriod are written if they fill their block, and reported if not"
    with scenarios {
  blocks = [(new_year, 1800, [11, 12]), (new_year + 3600, 2700, [13, 14])].map(
    ((start, duration, values)) => {
      untimed =
        values.map(value => samples.field("IntervalReading", samples.field("value", "{value}")))
      samples.block("M", [samples.period("interval", start, duration)] + untimed)
    }
  )
  fields = samples.field("intervalLength", "900") + samples.field("uom", "72")
  entries: List<Text> = [
    samples.usage_point("P"),
    samples.meter_reading("M", "P", ["T"]),
    samples.entry(["self T"], samples.field("ReadingType", fields)),
  ]
  with_tool(() => {
    result = run_command("-", input: samples.feed_of(entries + blocks))
    expect columns(result, ["start_utc", "duration_seconds", "value"])
      == ["2024-01-01T05:00:00Z 900 11", "2024-01-01T05:15:00Z 900 12"]
    expect result.stderr
      == "stdin:6: error: a timePeriod is missing, and the block's interval and intervalLength don't settle it (2 readings left out)\n"
    expect result.exit_code == 1
  })
}

const as_text = "has IntervalReading tags written as text, which aren't read"

test "readings that are written as text are reported, and the proper ones are written"
    with scenarios {
  markup = samples.field("IntervalBlock", samples.reading(new_year + 3 * 3600, 8))
  content = each(
    "<![CDATA[{markup.replace("<e:", "<").replace("</e:", "</")}]]>",
    markup.replace("e:Interval", "espi:Interval").replace("<", "&lt;").replace(">", "&gt;"),
  )
  with_tool(() => {
    extra = samples.entry(["up MeterReading/1/IntervalBlock"], content)
    write_file(
      "a.xml",
      home_feed(readings_from(new_year, [5, 0, 7])).replace("</feed>", "{extra}\n</feed>"),
    )
    result = run_command("a.xml")
    expect columns(result, ["line", "value"]) == ["7 5", "8 0", "9 7"]
    expect result.stderr == "a.xml:10: error: this entry {as_text}\n" and result.exit_code == 1
  })
}

test "entries that share a line each get their own error for readings written as text"
    with scenarios {
  entry = samples.entry([], "&lt;IntervalReading>")
  with_tool(() => {
    result = run_command("-", input: hourly_feed(0, 1).replace("</feed>", "{entry}{entry}</feed>"))
    expect result.stderr.lines()
      == ["stdin:6: error: this entry {as_text}", "stdin:6: error: entry 2 on this line {as_text}"]
  })
}

table Snippet  | markup: Str                              | has_tag: Bool {
  bare_tag     | "<IntervalReading>"                      | true
  prefixed_tag | "<ns-1:IntervalReading>"                 | true
  attributes   | "<IntervalReading\txmlns='urn:x'>"       | true
  empty_tag    | "1 << é<e:IntervalReading/>"             | true
  two_tags     | "<a><IntervalReading><IntervalReading>"  | true
  bare_word    | "IntervalReading > e:IntervalReading "   | false
  less_than    | "1 < IntervalReading > 0"                | false
  end_tags     | "</IntervalReading></e:IntervalReading>" | false
  longer_names | "<IntervalReadings><MyIntervalReading>"  | false
  as_prefix    | "<IntervalReading:value>"                | false
}

type Escaping = cdata | entities | numbers | in_pieces

fn Escaping.apply(self, markup: Str) -> Text {
  match self {
    :cdata => "<![CDATA[{markup}]]>"
    :entities => markup.replace("<", "&lt;").replace(">", "&gt;")
    :numbers => markup.replace("<", "&#60;").replace("I", "&#x49;")
    :in_pieces => "<![CDATA[{markup.replace("Interval", "Inter]]><!-- -->v<![CDATA[al")}]]>"
  }
}

// A place in a block's entry. The text goes between `open` and `close`, in front of `mark`.
table Spot       | mark: Str            | open: Str          | close: Str   | is_content: Bool {
  before_block   | "<e:IntervalBlock>"  | ""                 | ""           | true
  in_block       | "</e:IntervalBlock>" | ""                 | ""           | true
  in_reading     | "<e:value>"          | "<e:cost>"         | "</e:cost>"  | true
  in_extension   | "</content>"         | "<a xmlns='x'><b>" | "</b></a>"   | true
  second_content | "</entry>"           | "<content>"        | "</content>" | true
  in_title       | "</entry>"           | "<title>"          | "</title>"   | false
  in_summary     | "</entry>"           | "<summary>"        | "</summary>" | false
}

data Insertion { snippet: Snippet, escaping: Escaping, spot: Spot }

test "an entry is reported once if its content has a reading's tag as text, and only then" (
  insertions: [Insertion?; 2],
) with scenarios {
  with_tool(() => {
    var entry = samples.block("M", ["<!-- <IntervalReading> -->", samples.reading(3600, 2)])
    var is_reported = false
    for drawn in insertions {
      insertion = drawn else continue
      spot = insertion.spot
      text = "{spot.open}{insertion.escaping.apply(insertion.snippet.markup)}{spot.close}"
      entry = entry.replace(spot.mark, text + spot.mark)
      if spot.is_content and insertion.snippet.has_tag { is_reported = true }
    }

    result = run_command("-", input: hourly_feed(0, 1).replace("</feed>", "{entry}\n</feed>"))
    expect column(result, "value") == ["1", "2"]
    expect result.stderr == if is_reported { "stdin:6: error: this entry {as_text}\n" } else { "" }
    expect result.exit_code == u8(Int(is_reported))
  })
}

// The meter that a block is filed under. Only the first two have links that can be followed.
table Owner | unit: Str | zeros: Str {
  power     | "Wh"      | "000"
  gas       | "therm"   | ""
  unlinked  | ""        | ""
  ambiguous | ""        | ""
}

type Flaw = sound | no_value | no_period | nested | foreign

// A reading that has a block of its own.
data Drawn { owner: Owner, hour: FewHours, value: FewValues, flaw: Flaw, is_in_b: Bool }

type Drawing = List<Drawn> where it.size <= 12

fn Drawn.entry(self) -> Text {
  sound = samples.reading(@hour * 3600, @value)
  reading = match @flaw {
    :sound => sound
    :no_value => sound.replace("e:value", "e:cost")
    :no_period => sound.replace("e:timePeriod", "e:other")
    :nested => samples.field("IntervalReading", sound)
    :foreign => sound.replace("<e:IntervalReading>", "<e:IntervalReading xmlns:e='urn:other'>")
  }

  samples.block(@owner.name, [reading])
}

fn shuffled_feed(drawn: [Drawn], seed: u32) -> Text {
  var entries = drawn.map(each => each.entry()) + [
    samples.usage_point("P"),
    samples.meter_reading("power", "P", ["kWh"]),
    samples.meter_reading("gas", "P", ["therm"]),
    samples.meter_reading("ambiguous", "P", ["kWh", "therm"]),
    samples.reading_type("kWh", 72, 3),
    samples.reading_type("therm", 169, 0),
  ]
  var rng = random.new(seed)
  rng.shuffle(edit entries)
  samples.feed_of(entries)
}

test "what's printed accounts for every reading, however the feeds are damaged and ordered" (
  drawn: Drawing,
  seed: u32,
  prefer_later: Bool,
) with scenarios {
  usable = drawn.filter(each => each.flaw == :sound and each.owner is :power | :gas)
  var expected = List<Text>(), repeats = 0, replaced = 0
  var left_out = drawn.size - usable.size + drawn.count(each => each.flaw == :nested)
  var disputed = 0
  for owner in [Owner.gas, :power] {
    for hour in 0..=2 {
      var rivals = usable.filter(each => each.owner == owner and each.hour == hour)
      if prefer_later and rivals.any(each => each.is_in_b) {
        replaced += rivals.count(each => not each.is_in_b)
        rivals.retain(each => each.is_in_b)
      }

      first = rivals.first() else continue
      if rivals.all(each => each.value == first.value) {
        expected.push(
          "{owner.name} 1970-01-01T0{hour}:00:00Z {first.value}{owner.zeros} {owner.unit}"
        )
        repeats += rivals.size - 1
      } else {
        disputed += rivals.size
      }
    }
  }

  with_tool(() => {
    write_file("a.xml", shuffled_feed(drawn.filter(each => not each.is_in_b), seed))
    write_file("b.xml", shuffled_feed(drawn.filter(each => each.is_in_b), seed))
    result = run_command("a.xml b.xml {if prefer_later { "--prefer-later" } else { "" }}")
    expect columns(result, ["meter_reading", "start_utc", "value", "unit"]) == expected
    expect readings_told(result, "replaced from") == replaced
    expect readings_told(result, "given again") == repeats
    expect readings_told(result, "left out") == left_out + disputed
    expect result.exit_code == u8(Int(left_out + disputed > 0))
  })
}
