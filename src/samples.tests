// Builds feeds for tests. Each entry takes one line, so the first is on line 2.

pub const home: [u8] = embed "../examples/home.xml"

// Midnight in New York, in 2024. The clocks went forward on 10 March.
pub const new_year = 1_704_085_200
pub const march_9 = 1_709_960_400
pub const march_10 = 1_710_046_800
pub const march_11 = 1_710_129_600
pub const march_12 = 1_710_216_000
pub const june_1 = 1_717_214_400

// The fields of a LocalTimeParameters. The second has no daylight-saving rules.
pub const new_york = "<tzOffset>-18000</tzOffset><dstOffset>3600</dstOffset><dstStartRule>360E2000</dstStartRule><dstEndRule>B40E2000</dstEndRule>"
pub const no_rules = "<tzOffset>0</tzOffset>"

// Tests draw from these small ranges, so that readings often meet.
pub type FewFiles = Int where 0 <= it <= 2
pub type FewHours = Int where 0 <= it <= 2
pub type FewValues = Int where 1 <= it <= 2

pub fn feed_of(entries: [Text]) -> Text {
  "<feed xmlns='http://www.w3.org/2005/Atom' xmlns:e='http://naesb.org/espi'>\n{entries.join("\n")}\n</feed>"
}

// Each link is written as its rel and its address, as in "self Type/1".
pub fn entry(links: [Text], content: Str) -> Text {
  tags = links.map(link => {
    (rel, href) = link.cut(' ')
    "<link rel='{rel}' href='{href else ""}'/>"
  })

  "<entry>{tags.join("")}<content>{content}</content></entry>"
}

pub fn field(name: Str, value: Str) -> Text { "<e:{name}>{value}</e:{name}>" }

// It's in New York, whose settings are repeated beside it on the same line.
pub fn usage_point(name: Str, related: [Text] = []) -> Text {
  links = ["self {name}", "related {name}/MeterReading"] + related.map(href => "related {href}")
  entry(links + ["related NewYork"], field("UsagePoint", ""))
    + time_parameters("NewYork", -18_000, "360E2000", "B40E2000")
}

pub fn time_parameters(name: Str, standard: Int, start: Str, end: Str) -> Text {
  offsets = field("tzOffset", "{standard}") + field("dstOffset", "3600")
  rules = field("dstStartRule", start) + field("dstEndRule", end)
  entry(["self {name}"], field("LocalTimeParameters", offsets + rules))
}

pub fn meter_reading(name: Str, point: Str, related: [Text]) -> Text {
  links = ["self {name}", "up {point}/MeterReading", "related {name}/IntervalBlock"]
  entry(links + related.map(href => "related {href}"), field("MeterReading", ""))
}

pub fn reading_type(name: Str, uom: Int, power: Int) -> Text {
  fields = field("powerOfTenMultiplier", "{power}") + field("uom", "{uom}")
  entry(["self {name}", "up ReadingType"], field("ReadingType", fields))
}

pub fn block(meter: Str, readings: [Text]) -> Text {
  entry(["up {meter}/IntervalBlock"], field("IntervalBlock", readings.join("")))
}

pub fn period(name: Str, start: Int, duration: Int) -> Text {
  field(name, field("duration", "{duration}") + field("start", "{start}"))
}

pub fn reading(start: Int, value: Int, duration: Int = 3600) -> Text {
  field("IntervalReading", period("timePeriod", start, duration) + field("value", "{value}"))
}

pub fn daily(start: Int, value: Int) -> Text { reading(start, value, 86_400) }

// A reading for each value. Each starts where the one before it ends.
pub fn readings_from(start: Int, values: [Int], duration: Int = 3600) -> List<Text> {
  List.filled_by(values.size, at => reading(start + duration * at, values[at], duration))
}

// Hourly readings of 1 Wh, of meter M at usage point P. They're all on line 5.
pub fn hourly_feed(start: Int, hours: Size) -> Text {
  feed_of([
    usage_point("P"),
    meter_reading("M", "P", ["T"]),
    reading_type("T", 72, 0),
    block("M", readings_from(start, List.filled(hours, 1))),
  ])
}

// One meter, with addresses like a utility's, which by default counts Wh of electricity. Each
// reading has its own line, from line 7.
pub fn home_feed(
  readings: [Text],
  title: Str = "Home",
  service: Int = 0,
  uom: Int = 72,
  power: Int = 0,
  flow: Int = 1,
  time_settings: Str = new_york,
) -> Text {
  """
    <feed xmlns="http://www.w3.org/2005/Atom" xmlns:e="http://naesb.org/espi">
    <entry><link rel="self" href="UsagePoint/1"/><link rel="related" href="UsagePoint/1/MeterReading"/><link rel="related" href="LocalTimeParameters/1"/><title>{title}</title><content><UsagePoint><ServiceCategory><kind>{service}</kind></ServiceCategory></UsagePoint></content></entry>
    {entry(["self LocalTimeParameters/1"], field("LocalTimeParameters", time_settings))}
    {meter_reading("MeterReading/1", "UsagePoint/1", ["ReadingType/1"])}
    <entry><link rel="self" href="ReadingType/1"/><content><ReadingType><accumulationBehaviour>4</accumulationBehaviour><flowDirection>{flow}</flowDirection><powerOfTenMultiplier>{power}</powerOfTenMultiplier><uom>{uom}</uom></ReadingType></content></entry>
    {block("MeterReading/1", readings.map(each => "\n{each}"))}
    </feed>
    """
}

// A `home_feed` whose meter counts hundredths of a therm.
pub fn gas_feed(time_settings: Str, readings: [Text], title: Str = "Home") -> Text {
  home_feed(readings, title, service: 1, uom: 169, power: -2, time_settings: time_settings)
}

// A ReadingType's codes, and the values that are read under it.
pub data SampleMeter {
  uom: Int,
  accumulation: Int? = 4,  // With none, the field is empty.
  flow: Int = 1,
  power: Int = 0,
  values: List<Int>,
}

// The meters are called M0, M1 and so on, and all belong to usage point P.
pub fn meters_feed(meters: [SampleMeter], start: Int = june_1, duration: Int = 3600) -> Text {
  var entries: List<Text> = [usage_point("P")]
  for number, meter in meters {
    accumulation = meter.accumulation.map(code => "{code}") else ""
    fields = field("accumulationBehaviour", accumulation)
      + field("flowDirection", "{meter.flow}")
      + field("powerOfTenMultiplier", "{meter.power}")
      + field("uom", "{meter.uom}")
    entries.push(entry(["self T{number}"], field("ReadingType", fields)))
    entries.push(meter_reading("M{number}", "P", ["T{number}"]))
    entries.push(block("M{number}", readings_from(start, meter.values, duration)))
  }

  feed_of(entries)
}
