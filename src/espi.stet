// Reads the ESPI resources that a feed's entries hold.
import ./amount { Amount, Power }
import ./codes
import ./daylight { Instant, Offset, Rule, Summer }
import ./xml_reader { Element }

pub const atom_namespace = "http://www.w3.org/2005/Atom"
const espi_namespace = "http://naesb.org/espi"

// Why a resource or a reading can't be used.
pub data Invalid { reason: Text }

pub data Period { start: Instant, duration: u32 }

// What a value measures. The last two are empty if the feed doesn't say.
pub data Measure { unit: Text, flow: Text, accumulation: Text }

// What a UsagePoint holds. Two customers' downloads may use the same addresses, and this is all
// that tells them apart.
pub data Account { title: Text, service: Text }

pub data ReadingType { measure: Measure, power: Power, interval_length: Int? }
pub data IntervalReading { line: Int, period: Period?, value: Amount }
pub data LocalTimeParameters { standard: Offset, daylight: Daylight }

// Summer's offset may be stated even if its dates aren't known.
pub type Daylight = unused | yearly(Summer) | unknown(Invalid, summer: Offset?)

// Some utilities forget to declare ESPI's namespace, which leaves its elements in Atom's or in
// none. Any other namespace is somebody's extension.
pub fn is_espi(element: Element) -> Bool {
  element.namespace[..] is espi.espi_namespace | espi.atom_namespace | ""
}

spec fn fields(parent: Element, name: Str) -> [Element] {
  parent.children.filter(each => each.name == name and is_espi(each))
}

// The field is there just once, and holds this whole number and no element.
spec fn states(parent: Element, name: Str, value: Int) -> Bool {
  fields(parent, name) is [field]
    and field.children.is_empty()
    and parsed_int(field.text()) == value
}

pub fn read_usage_point(element: Element, title: Str) -> Account {
  category = child(element, "ServiceCategory") else return Account { title, service: "" }
  Account { title, service: label(category, "kind", codes.service_name) }
}

pub fn read_reading_type(element: Element) -> ReadingType {
  // The multiplier is the one that's stated, and is only taken as 0 if no namespace has one.
  claim if succeeds {
    states(element, "powerOfTenMultiplier", result.power)
      or (result.power == 0
        and every field in element.children { field.name != "powerOfTenMultiplier" })
  }

  measure = Measure {
    unit: label(element, "uom", codes.unit_name),
    flow: label(element, "flowDirection", codes.flow_name),
    accumulation: label(element, "accumulationBehaviour", codes.accumulation_name),
  }

  if measure.unit.is_empty() { fail Invalid { reason: "uom is missing" } }
  power = read_power(element)

  // Few readings need it, and those that do are reported if it's unusable.
  interval_length = number(element, "intervalLength") catch _ { none }
  ReadingType { measure, power, interval_length }
}

// Having no multiplier means no scaling, so skipping the only one would change every value.
fn read_power(element: Element) -> Power {
  name = "powerOfTenMultiplier"
  if number(element, name) is some(stated) {
    return Power.of(stated) else fail out_of_range(name, stated)
  }

  if element.children.any(field => field.name == name) {
    fail Invalid { reason: "{name} isn't in ESPI's namespace" }
  }

  0
}

pub fn read_interval_reading(element: Element) -> IntervalReading {
  // Its value and its period are the ones that it states.
  claim if succeeds {
    fields(element, "value") is [field]
      and field.children.is_empty()
      and Amount.parse(field.text()) == result.value
  }

  claim if succeeds {
    match result.period {
      some(period) => fields(element, "timePeriod") is [field]
        and states(field, "start", period.start)
        and states(field, "duration", period.duration)
      none => fields(element, "timePeriod").is_empty()
    }
  }

  value = parse(required_child(element, "value"), "a number", Amount.parse)
  IntervalReading { line: element.line, period: optional_period(element, "timePeriod"), value }
}

// Returns the time that a whole block covers. Like intervalLength, it's seldom needed.
pub fn read_block_interval(element: Element) -> Period? {
  optional_period(element, "interval") catch _ { none }
}

pub fn read_local_time_parameters(element: Element) -> LocalTimeParameters {
  seconds = whole_number(required_child(element, "tzOffset"))
  standard = Offset.of(seconds) else fail out_of_range("tzOffset", seconds)
  daylight = read_daylight(element, standard) catch invalid {
    :unknown(invalid, some(summer_offset(element, standard)) catch _ { none })
  }

  LocalTimeParameters { standard, daylight }
}

fn read_daylight(element: Element, standard: Offset) -> Daylight {
  if number(element, "dstOffset") == 0 { return :unused }

  start = required_child(element, "dstStartRule")
  end = required_child(element, "dstEndRule")
  if is_disabled(start) and is_disabled(end) { return :unused }

  offset = summer_offset(element, standard)
  summer = Summer { offset, start: read_rule(start), end: read_rule(end) }
  if summer.start == summer.end {
    fail Invalid { reason: "dstStartRule and dstEndRule are the same" }
  }

  :yearly(summer)
}

fn summer_offset(element: Element, standard: Offset) -> Offset {
  shift = whole_number(required_child(element, "dstOffset"))
  if not -86_400 - standard < shift < 86_400 - standard { fail out_of_range("dstOffset", shift) }
  standard + shift
}

fn is_disabled(rule: Element) -> Bool {
  rule.plain_text() is some(text) and text.equals_no_case_ascii("FFFFFFFF")
}

fn read_rule(field: Element) -> Rule {
  parse(field, "supported", text => {
    if text.size == 8 { Rule.unpack(u32(try text.parse_digits(16))) } else { none }
  })
}

fn optional_period(parent: Element, name: Str) -> Period? {
  element = try child(parent, name)
  start = whole_number(required_child(element, "start"))
  duration = whole_number(required_child(element, "duration"))
  Period {
    start: Instant.of(start) else fail out_of_range("start", start),
    duration: u32.of(duration) else fail out_of_range("duration", duration),
  }
}

// Finds a field that may appear once. If it's there twice, picking either would be a guess.
fn child(parent: Element, name: Str) -> read Element? {
  claim fails == (fields(parent, name).size > 1)
  claim if succeeds { identical(result, fields(parent, name).first()) }

  if parent.children.count(each => each.name == name and is_espi(each)) > 1 {
    fail Invalid { reason: "{name} is given more than once" }
  }

  parent.children.first_where(each => each.name == name and is_espi(each))
}

fn required_child(parent: Element, name: Str) -> read Element {
  child(parent, name) else fail Invalid { reason: "{name} is missing" }
}

// Every number and rule is read here, so that none is taken from just a part of its field.
fn parse<T: Owned>(field: Element, expected: Str, from_text: fn(Str) -> T?) -> T {
  text = field.plain_text()
    else fail Invalid { reason: "{field.name} with an element inside isn't {expected}" }
  from_text(text) else fail Invalid { reason: "{field.name} \"{text}\" isn't {expected}" }
}

fn whole_number(field: Element) -> Int { parse(field, "a whole number", text => text.to_int()) }

fn number(parent: Element, name: Str) -> Int? { whole_number(try child(parent, name)) }

// Names the code in a field, or returns "" if the field is missing or empty.
fn label(parent: Element, name: Str, name_of: fn(Int) -> Str?) -> Text {
  field = child(parent, name) else return ""
  if field.plain_text() == "" { return "" }
  code = whole_number(field)
  name_of(code) else "{name}:{code}"
}

fn out_of_range(name: Str, value: Int) -> Invalid {
  Invalid { reason: "{name} {value} is out of range" }
}
