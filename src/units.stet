// Writes a value and its unit, as the feed has them or, for --kilo, in thousands.
import ./amount { Amount }

const kilo_places = 3

pub fn unit_text(unit: Str, kilo: Bool) -> Text {
  if kilo and has_kilo_form(unit) { "k{unit}" } else { unit }
}

// `unit` is the feed's. A fraction of a Wh takes more than three places, since nothing is rounded.
pub fn value_text(value: Amount, unit: Str, kilo: Bool) -> Text {
  if kilo and has_kilo_form(unit) {
    value.scaled(-3).padded_to(kilo_places)
  } else {
    value.written()
  }
}

fn has_kilo_form(unit: Str) -> Bool { unit is "Wh" | "VAh" | "VArh" | "W" | "VA" | "VAr" }
