// Builds feeds for tests. Each entry takes one line, so the first is on line 2.

pub fn feed_of(entries: [Text]) -> Text {
  "<feed xmlns='http://www.w3.org/2005/Atom' xmlns:e='http://naesb.org/espi'>\n{entries.join("\n")}\n</feed>"
}

// Each link is written as its rel and its address, as in "self Type/1".
pub fn entry(links: [Text], content: Str) -> Text {
  tags = links.map(link => {
    (rel, href) = link.cut(' ')
    "<link rel='{rel}' href='{href else ""}'/>"
  })

  "<entry>{tags.join("")}<content>{content}</content></entry>"
}

pub fn field(name: Str, value: Str) -> Text { "<e:{name}>{value}</e:{name}>" }

// It's in New York, whose settings are repeated beside it on the same line.
pub fn usage_point(name: Str, related: [Text] = []) -> Text {
  links = ["self {name}", "related {name}/MeterReading"] + related.map(href => "related {href}")
  entry(links + ["related NewYork"], field("UsagePoint", ""))
    + time_parameters("NewYork", -18_000, "360E2000", "B40E2000")
}

pub fn time_parameters(name: Str, standard: Int, start: Str, end: Str) -> Text {
  offsets = field("tzOffset", "{standard}") + field("dstOffset", "3600")
  rules = field("dstStartRule", start) + field("dstEndRule", end)
  entry(["self {name}"], field("LocalTimeParameters", offsets + rules))
}

pub fn meter_reading(name: Str, point: Str, related: [Text]) -> Text {
  links = ["self {name}", "up {point}/MeterReading", "related {name}/IntervalBlock"]
  entry(links + related.map(href => "related {href}"), field("MeterReading", ""))
}

pub fn reading_type(name: Str, uom: Int, power: Int) -> Text {
  fields = field("powerOfTenMultiplier", "{power}") + field("uom", "{uom}")
  entry(["self {name}", "up ReadingType"], field("ReadingType", fields))
}

pub fn block(meter: Str, readings: [Text]) -> Text {
  entry(["up {meter}/IntervalBlock"], field("IntervalBlock", readings.join("")))
}

pub fn period(name: Str, start: Int, duration: Int) -> Text {
  field(name, field("duration", "{duration}") + field("start", "{start}"))
}

pub fn reading(start: Int, value: Int, duration: Int = 3600) -> Text {
  field("IntervalReading", period("timePeriod", start, duration) + field("value", "{value}"))
}

// The fields of a LocalTimeParameters. The second has no daylight-saving rules.
pub const new_york = "<tzOffset>-18000</tzOffset><dstOffset>3600</dstOffset><dstStartRule>360E2000</dstStartRule><dstEndRule>B40E2000</dstEndRule>"
pub const no_rules = "<tzOffset>0</tzOffset>"

// One gas meter, which counts hundredths of a therm. Each reading has its own line, from line 7.
pub fn gas_feed(time_settings: Str, readings: [Text]) -> Text {
  """
    <feed xmlns="http://www.w3.org/2005/Atom" xmlns:e="http://naesb.org/espi">
    <entry><link rel="self" href="UsagePoint/1"/><link rel="related" href="UsagePoint/1/MeterReading"/><link rel="related" href="LocalTimeParameters/1"/><title>Home</title><content><UsagePoint><ServiceCategory><kind>1</kind></ServiceCategory></UsagePoint></content></entry>
    {entry(["self LocalTimeParameters/1"], field("LocalTimeParameters", time_settings))}
    {meter_reading("MeterReading/1", "UsagePoint/1", ["ReadingType/1"])}
    <entry><link rel="self" href="ReadingType/1"/><content><ReadingType><accumulationBehaviour>4</accumulationBehaviour><flowDirection>1</flowDirection><powerOfTenMultiplier>-2</powerOfTenMultiplier><uom>169</uom></ReadingType></content></entry>
    {block("MeterReading/1", readings.map(each => "\n{each}"))}
    </feed>
    """
}

pub fn daily(start: Int, value: Int) -> Text { reading(start, value, 86_400) }

pub const home: [u8] = embed "../examples/home.xml"

pub const new_year = 1_704_085_200  // Midnight in New York, in 2024.

pub const june_1 = 1_717_214_400  // Midnight in New York, in 2024.

// Midnight in New York, in 2024. The clocks went forward on the 10th.
pub const march_9 = 1_709_960_400
pub const march_10 = 1_710_046_800
pub const march_11 = 1_710_129_600
pub const march_12 = 1_710_216_000

// Hourly readings of 1 Wh, in New York.
pub fn hourly_feed(start: Int, hours: Size) -> Text {
  feed_of([
    usage_point("P"),
    meter_reading("M", "P", ["T"]),
    reading_type("T", 72, 0),
    block("M", List.filled_by(hours, hour => reading(start + 3600 * hour, 1))),
  ])
}

// Like a `gas_feed`, but for electricity. Its hourly values start so many hours into `new_year`.
pub fn power_feed(title: Str, first_hour: Int, values: [Int]) -> Text {
  readings =
    List.filled_by(values.size, at => reading(new_year + 3600 * (first_hour + at), values[at]))
  gas_feed(new_york, readings)
    .replace("<title>Home", "<title>{title}")
    .replace("<kind>1", "<kind>0")
    .replace("Multiplier>-2", "Multiplier>0")
    .replace("<uom>169", "<uom>72")
}

// Like a `power_feed`, but with any readings.
pub fn home_feed(readings: [Text], power: Int = 0) -> Text {
  gas_feed(new_york, readings)
    .replace("<kind>1", "<kind>0")
    .replace("Multiplier>-2", "Multiplier>{power}")
    .replace("<uom>169", "<uom>72")
}

// A `home_feed` with a reading for each hour from `first_hour` on June 1.
pub fn june_feed(values: [Int], power: Int = 0, first_hour: Int = 0) -> Text {
  readings =
    List.filled_by(values.size, at => reading(june_1 + 3600 * (first_hour + at), values[at]))
  home_feed(readings, power)
}

// A ReadingType's codes, and the values that are read under it from `june_1` on.
pub data SampleMeter {
  uom: Int,
  accumulation: Int = 4,
  flow: Int = 1,
  power: Int = 0,
  values: List<Int>,
}

// The meters are called M0, M1 and so on, and all belong to one usage point.
pub fn meters_feed(meters: [SampleMeter], start: Int = june_1, duration: Int = 3600) -> Text {
  var entries: List<Text> = [usage_point("P")]
  for number, meter in meters {
    fields = field("accumulationBehaviour", "{meter.accumulation}")
      + field("flowDirection", "{meter.flow}")
      + field("powerOfTenMultiplier", "{meter.power}")
      + field("uom", "{meter.uom}")
    readings = List.filled_by(
      meter.values.size,
      at => reading(start + duration * at, meter.values[at], duration),
    )
    entries.push(entry(["self T{number}"], field("ReadingType", fields)))
    entries.push(meter_reading("M{number}", "P", ["T{number}"]))
    entries.push(block("M{number}", readings))
  }

  feed_of(entries)
}

// Tests draw from these small ranges, so that readings often meet.
pub type FewFiles = Int where 0 <= it <= 2
pub type FewHours = Int where 0 <= it <= 2
pub type FewValues = Int where 1 <= it <= 2
