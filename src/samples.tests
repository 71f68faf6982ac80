// Builds feeds for tests. Each entry takes one line, so the first is on line 2.

pub fn feed_of(entries: [Text]) -> Text {
  "<feed xmlns='http://www.w3.org/2005/Atom' xmlns:e='http://naesb.org/espi'>\n{entries.join("\n")}\n</feed>"
}

// Each link is written as its rel and its address, as in "self Type/1".
pub fn entry(links: [Text], content: Str) -> Text {
  tags = links.map(link => {
    (rel, href) = link.cut(' ')
    "<link rel='{rel}' href='{href else ""}'/>"
  })

  "<entry>{tags.join("")}<content>{content}</content></entry>"
}

pub fn field(name: Str, value: Str) -> Text { "<e:{name}>{value}</e:{name}>" }

// It's in New York, whose settings are repeated beside it on the same line.
pub fn usage_point(name: Str, related: [Text] = []) -> Text {
  links = ["self {name}", "related {name}/MeterReading"] + related.map(href => "related {href}")
  entry(links + ["related NewYork"], field("UsagePoint", ""))
    + time_parameters("NewYork", -18_000, "360E2000", "B40E2000")
}

pub fn time_parameters(name: Str, standard: Int, start: Str, end: Str) -> Text {
  offsets = field("tzOffset", "{standard}") + field("dstOffset", "3600")
  rules = field("dstStartRule", start) + field("dstEndRule", end)
  entry(["self {name}"], field("LocalTimeParameters", offsets + rules))
}

pub fn meter_reading(name: Str, point: Str, related: [Text]) -> Text {
  links = ["self {name}", "up {point}/MeterReading", "related {name}/IntervalBlock"]
  entry(links + related.map(href => "related {href}"), field("MeterReading", ""))
}

pub fn reading_type(name: Str, uom: Int, power: Int) -> Text {
  fields = field("powerOfTenMultiplier", "{power}") + field("uom", "{uom}")
  entry(["self {name}", "up ReadingType"], field("ReadingType", fields))
}

pub fn block(meter: Str, readings: [Text]) -> Text {
  entry(["up {meter}/IntervalBlock"], field("IntervalBlock", readings.join("")))
}

pub fn period(name: Str, start: Int, duration: Int) -> Text {
  field(name, field("duration", "{duration}") + field("start", "{start}"))
}

pub fn reading(start: Int, value: Int, duration: Int = 3600) -> Text {
  field("IntervalReading", period("timePeriod", start, duration) + field("value", "{value}"))
}
