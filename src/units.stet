// Writes a value and its unit, as the feed has them or, for --kilo, in thousands.
import ./amount { Amount, is_padded_to }

const kilo_places = 3

spec fn gains_k(unit: Str, kilo: Bool) -> Bool {
  kilo
    and (unit == "Wh"
      or unit == "VAh"
      or unit == "VArh"
      or unit == "W"
      or unit == "VA"
      or unit == "VAr")
}

pub spec fn shows_unit(text: Str, unit: Str, kilo: Bool) -> Bool {
  if gains_k(unit, kilo) { text.starts_with("k") and text[1..] == unit } else { text == unit }
}

pub spec fn shows_value(text: Str, value: Amount, unit: Str, kilo: Bool) -> Bool {
  if gains_k(unit, kilo) {
    value.is_written_in_thousands_as(text) and is_padded_to(text, 3)
  } else {
    value.is_written_as(text)
  }
}

pub fn unit_text(unit: Str, kilo: Bool) -> Text {
  claim shows_unit(result, unit, kilo)

  if kilo and has_kilo_form(unit) { "k{unit}" } else { unit }
}

// `unit` is the feed's. A fraction of a Wh takes more than three places, since nothing is rounded.
pub fn value_text(value: Amount, unit: Str, kilo: Bool) -> Text {
  claim shows_value(result, value, unit, kilo)

  if kilo and has_kilo_form(unit) {
    value.scaled(-3).padded_to(kilo_places)
  } else {
    value.written()
  }
}

fn has_kilo_form(unit: Str) -> Bool { unit is "Wh" | "VAh" | "VArh" | "W" | "VA" | "VAr" }
