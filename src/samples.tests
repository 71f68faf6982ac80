// Builds feeds for tests. Each entry takes one line, so the first is on line 2.

pub fn feed_of(entries: [Text]) -> Text {
  "<feed xmlns='http://www.w3.org/2005/Atom' xmlns:e='http://naesb.org/espi'>\n{entries.join("\n")}\n</feed>"
}

// Each link is written as its rel and its address, as in "self Type/1".
pub fn entry(links: [Text], content: Str) -> Text {
  tags = links.map(link => {
    (rel, href) = link.cut(' ')
    "<link rel='{rel}' href='{href else ""}'/>"
  })

  "<entry>{tags.join("")}<content>{content}</content></entry>"
}

pub fn field(name: Str, value: Str) -> Text { "<e:{name}>{value}</e:{name}>" }

// It's in New York, whose settings are repeated beside it on the same line.
pub fn usage_point(name: Str, related: [Text] = []) -> Text {
  links = ["self {name}", "related {name}/MeterReading"] + related.map(href => "related {href}")
  entry(links + ["related NewYork"], field("UsagePoint", ""))
    + time_parameters("NewYork", -18_000, "360E2000", "B40E2000")
}

pub fn time_parameters(name: Str, standard: Int, start: Str, end: Str) -> Text {
  offsets = field("tzOffset", "{standard}") + field("dstOffset", "3600")
  rules = field("dstStartRule", start) + field("dstEndRule", end)
  entry(["self {name}"], field("LocalTimeParameters", offsets + rules))
}

pub fn meter_reading(name: Str, point: Str, related: [Text]) -> Text {
  links = ["self {name}", "up {point}/MeterReading", "related {name}/IntervalBlock"]
  entry(links + related.map(href => "related {href}"), field("MeterReading", ""))
}

pub fn reading_type(name: Str, uom: Int, power: Int) -> Text {
  fields = field("powerOfTenMultiplier", "{power}") + field("uom", "{uom}")
  entry(["self {name}", "up ReadingType"], field("ReadingType", fields))
}

pub fn block(meter: Str, readings: [Text]) -> Text {
  entry(["up {meter}/IntervalBlock"], field("IntervalBlock", readings.join("")))
}

pub fn period(name: Str, start: Int, duration: Int) -> Text {
  field(name, field("duration", "{duration}") + field("start", "{start}"))
}

pub fn reading(start: Int, value: Int, duration: Int = 3600) -> Text {
  field("IntervalReading", period("timePeriod", start, duration) + field("value", "{value}"))
}

// The fields of a LocalTimeParameters. The second has no daylight-saving rules.
pub const new_york = "<tzOffset>-18000</tzOffset><dstOffset>3600</dstOffset><dstStartRule>360E2000</dstStartRule><dstEndRule>B40E2000</dstEndRule>"
pub const no_rules = "<tzOffset>0</tzOffset>"

// One gas meter, which counts hundredths of a therm. Each reading has its own line, from line 7.
pub fn gas_feed(time_settings: Str, readings: [Text]) -> Text {
  """
    <feed xmlns="http://www.w3.org/2005/Atom" xmlns:e="http://naesb.org/espi">
    <entry><link rel="self" href="UsagePoint/1"/><link rel="related" href="UsagePoint/1/MeterReading"/><link rel="related" href="LocalTimeParameters/1"/><title>Home</title><content><UsagePoint><ServiceCategory><kind>1</kind></ServiceCategory></UsagePoint></content></entry>
    {entry(["self LocalTimeParameters/1"], field("LocalTimeParameters", time_settings))}
    {meter_reading("MeterReading/1", "UsagePoint/1", ["ReadingType/1"])}
    <entry><link rel="self" href="ReadingType/1"/><content><ReadingType><accumulationBehaviour>4</accumulationBehaviour><flowDirection>1</flowDirection><powerOfTenMultiplier>-2</powerOfTenMultiplier><uom>169</uom></ReadingType></content></entry>
    {block("MeterReading/1", readings.map(each => "\n{each}"))}
    </feed>
    """
}

pub fn daily(start: Int, value: Int) -> Text { reading(start, value, 86_400) }
