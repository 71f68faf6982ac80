import ./xml_reader

fn with_resource<T: Owned>(fields: Str, read: fn(Element) -> T fails Invalid) -> T {
  text =
    "<content xmlns='http://naesb.org/espi' xmlns:other='urn:other'><it>{fields}</it></content>"
  var reader = xml_reader.Reader.new(text)
  _ = reader.root()
  read(reader.next_child() else panic("there's one child"))
}

fn reading_type(fields: Str) -> ReadingType { with_resource(fields, read_reading_type) }

fn reading(start: Str, duration: Str, rest: Str) -> IntervalReading {
  period = "<timePeriod><duration>{duration}</duration><start>{start}</start></timePeriod>"
  with_resource(period + rest, read_interval_reading)
}

test "a usage point has its kind of service" {
  fields = "<ServiceCategory><kind>1</kind></ServiceCategory>"
  expect with_resource(fields, element => read_usage_point(element, "Home")).service == "gas"
  expect with_resource("", element => read_usage_point(element, "Home")).service == ""
}

test "a reading type has its unit and multiplier" {
  found = reading_type(
    "<accumulationBehaviour>4</accumulationBehaviour><flowDirection>19</flowDirection>"
      + "<powerOfTenMultiplier>-3</powerOfTenMultiplier><uom> 72 </uom>"
  )
  expect found.measure == Measure { unit: "Wh", flow: "reverse", accumulation: "deltaData" }
  expect found.power == -3
}

test "an unknown unit keeps its number, and no multiplier means no scaling" {
  found = reading_type("<uom>999</uom><other:uom>72</other:uom>")
  expect found.measure.unit == "uom:999" and found.power == 0
}

test "a reading type that leaves its unit or scale in doubt is invalid" {
  expect reading_type("") fails Invalid { reason: "uom is missing" }
  expect reading_type("<uom>72</uom><uom>38</uom>") fails Invalid {
    reason: "uom is given more than once",
  }

  power = each("", "k", "1.5", "32768")
  expect reading_type(
    "<uom>72</uom><powerOfTenMultiplier>{power}</powerOfTenMultiplier>"
  ) fails Invalid { .. }
}

test "a reading has its period and value" {
  found = reading("1700000000", "900", "<cost>5</cost><value>-42</value>")
  expect found.period == Period { start: 1_700_000_000, duration: 900 }
  expect found.value.written() == "-42"
}

test "a damaged reading is invalid" {
  expect reading("0", "900", "") fails Invalid { reason: "value is missing" }
  expect reading("0", "900", "<value/>") fails Invalid { reason: `value "" isn't a number` }
  expect reading("0", "-1", "<value>1</value>") fails Invalid {
    reason: "duration -1 is out of range",
  }

  expect reading("1700000000000", "900", "<value>1</value>") fails Invalid {
    reason: "start 1700000000000 is out of range",
  }
}

fn daylight_of(shift: Str?, start: Str?, end: Str?) -> Daylight {
  var fields = "<tzOffset>-18000</tzOffset>"
  if shift is some(text) { fields.add("<dstOffset>{text}</dstOffset>") }
  if start is some(text) { fields.add("<dstStartRule>{text}</dstStartRule>") }
  if end is some(text) { fields.add("<dstEndRule>{text}</dstEndRule>") }
  with_resource(fields, read_local_time_parameters).daylight
}

test "daylight saving is unused only if the feed says so" {
  expect daylight_of("3600", "360e2000", "B40E2000") is :yearly(Summer { offset: -14_400, .. })
  expect daylight_of("0", "00000000", none) == :unused
  expect daylight_of(none, "FFFFFFFF", "ffffffff") == :unused
  expect daylight_of(none, none, none) is :unknown(_, _)
  expect daylight_of(none, "360E2000", "B40E2000") is :unknown(_, _)
  expect daylight_of("9223372036854775807", "360E2000", "B40E2000") is :unknown(_, _)
  expect daylight_of("3600", each("FFFFFFFF", "00000000", "B40E2000", "1360E2000", ""), "B40E2000")
    is :unknown(_, _)
}
