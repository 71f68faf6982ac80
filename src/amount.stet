// Exact decimal numbers. They're kept as their digits, so scaling only moves the decimal point, and
// can't round or overflow.

// A power of ten. ESPI gives it as a 16-bit integer.
pub type Power = Int where -32_768 <= it <= 32_767

// The digits have no zeros at either end, so equal numbers are equal Amounts. Zero has no digits.
pub type Amount {
  is_negative: Bool,
  digits: Text,
  point: Int,  // How many digits come before the point. It may be negative, or past their end.
}
  claim every digit in @digits.bytes { '0' <= digit <= '9' }

// The digit that counts tens to the power of `place`, so 0 is the units and -1 is the tenths.
spec fn Amount.digit_at(self, place: Int) -> u8 { @digits.bytes.get(@point - 1 - place) else '0' }

// The same, for a number that's written out.
spec fn written_digit_at(text: [u8], place: Int) -> u8 {
  point = text.find('.') else text.size
  at = if place >= 0 { point - 1 - place } else { point - place }
  if 0 <= at < text.size and '0' <= text[at] <= '9' { text[at] } else { '0' }
}

// Reads a number such as 12, -7 or +0.250.
pub fn Amount.parse(text: Str) -> Amount? {
  // Every digit is read in its place.
  claim if result is some(amount) {
    every place: Int { amount.digit_at(place) == written_digit_at(text, place) }
  }

  claim if result is some(amount) {
    amount.is_negative == (text.starts_with("-") and not amount.digits.is_empty())
  }

  is_negative = text.starts_with("-")
  unsigned = if is_negative { text.trim_prefix("-") } else { text.trim_prefix("+") }
  (whole, fraction) = unsigned.cut('.')
  written = "{whole}{fraction else ""}"
  if written.is_empty() or not written.bytes.all(byte => byte.is_digit()) { return none }

  first = written.bytes.find_where(byte => byte != '0')
    else return Amount { is_negative: false, digits: "", point: 0 }
  Amount { is_negative, digits: written.trim_chars("0"), point: whole.size - first }
}

// Every digit has moved by exactly `power` places, and the sign has stayed.
pub spec fn Amount.is_scaling_of(self, stated: Amount, power: Power) -> Bool {
  @is_negative == stated.is_negative
    and every place: Int { @digit_at(place + power) == stated.digit_at(place) }
}

// Multiplies by ten to the given power.
pub fn Amount.scaled(self, power: Power) -> Amount {
  claim result.is_scaling_of(self, power)

  if @digits.is_empty() { self } else { Amount { ..self, point: @point + power } }
}

// Every digit is written in its place, so nothing is rounded.
pub spec fn Amount.is_written_as(self, text: [u8]) -> Bool {
  text.starts_with("-") == (@is_negative and not @digits.is_empty())
    and every place: Int { written_digit_at(text, place) == @digit_at(place) }
}

// Writes the number in full, with no exponent and no needless zeros.
pub fn Amount.written(self) -> Text {
  claim @is_written_as(result)

  sign = if @is_negative { "-" } else { "" }
  if @digits.is_empty() {
    "0"
  } else if @point <= 0 {
    "{sign}0.{"0".repeat(-@point)}{@digits}"
  } else if @point < @digits.size {
    "{sign}{@digits[..@point]}.{@digits[@point..]}"
  } else {
    "{sign}{@digits}{"0".repeat(@point - @digits.size)}"
  }
}

// Adds as on paper, a column at a time, so no number is too long and nothing is rounded.
pub fn Amount.sum(amounts: [Amount]) -> Amount {
  var low = 0, high = 0
  for amount in amounts {
    low = min(low, amount.point - amount.digits.size)
    high = max(high, amount.point)
  }

  var columns = List.filled(high - low, 0)
  for amount in amounts { amount.add_to(edit columns, low) }

  if carried(columns, is_negative: false) is some(digits) {
    return Amount.of_digits(digits, low, is_negative: false)
  }

  digits = carried(columns, is_negative: true) else panic("a sum has one sign or the other")
  Amount.of_digits(digits, low, is_negative: true)
}

// The first column is that of the place `low`.
fn Amount.add_to(self, edit columns: [Int], low: Int) {
  for at, digit in @digits.bytes {
    value = Int(digit) - '0'
    columns[@point - 1 - at - low] += if @is_negative { -value } else { value }
  }
}

// Returns the digits that the columns come to, lowest first, or none if they have the other sign.
fn carried(columns: [Int], is_negative: Bool) -> List<u8>? {
  var digits = List<u8>(), carry = 0
  while digits.size < columns.size or carry > 0 {
    column = columns.get(digits.size) else 0
    carry += if is_negative { -column } else { column }
    digits.push(u8('0' + carry.floor_mod(10)))
    carry = carry.floor_div(10)
  }

  if carry == 0 { digits } else { none }
}

fn Amount.of_digits(lowest_first: [u8], low: Int, is_negative: Bool) -> Amount {
  written = lowest_first.reversed().into_text() else panic("digits are text")
  first = written.bytes.find_where(byte => byte != '0')
    else return Amount { is_negative: false, digits: "", point: 0 }
  Amount { is_negative, digits: written.trim_chars("0"), point: low + written.size - first }
}
