// Exact decimal numbers. They're kept as their digits, so scaling only moves the decimal point, and
// can't round or overflow.
part proofs/amount

// A power of ten. ESPI gives it as a 16-bit integer.
pub type Power = Int where -32_768 <= it <= 32_767

// The digits have no zeros at either end, so equal numbers are equal Amounts. Zero has no digits.
pub type Amount {
  is_negative: Bool,
  digits: Text,
  point: Int,  // How many digits come before the point. It may be negative, or past their end.
}
  claim every digit in @digits.bytes { '0' <= digit <= '9' }
  claim if @digits.is_empty() { @point == 0 } else { not @digits.ends_with("0") }

// The digit that counts tens to the power of `place`, so 0 is the units and -1 is the tenths.
spec fn Amount.digit_at(self, place: Int) -> u8 { @digits.bytes.get(@point - 1 - place) else '0' }

// The same, for a number that's written out.
spec fn written_digit_at(text: [u8], place: Int) -> u8 {
  point = text.find('.') else text.size
  at = if place >= 0 { point - 1 - place } else { point - place }
  if 0 <= at < text.size and '0' <= text[at] <= '9' { text[at] } else { '0' }
}

// Reads a number such as 12, -7 or +0.250.
pub fn Amount.parse(text: Str) -> Amount? {
  // Every digit is read in its place.
  claim if result is some(amount) {
    every place: Int { amount.digit_at(place) == written_digit_at(text, place) }
  }

  claim if result is some(amount) {
    amount.is_negative == (text.starts_with("-") and not amount.digits.is_empty())
  }

  is_negative = text.starts_with("-")
  unsigned = if is_negative { text.trim_prefix("-") } else { text.trim_prefix("+") }
  (whole, fraction) = unsigned.cut('.')
  written = "{whole}{fraction else ""}"
  if written.is_empty() or not written.bytes.all(byte => byte.is_digit()) { return none }

  first = written.bytes.find_where(byte => byte != '0')
    else return Amount { is_negative: false, digits: "", point: 0 }
  Amount { is_negative, digits: written.trim_chars("0"), point: whole.size - first }
}

// Every digit has moved by exactly `power` places, and the sign has stayed.
pub spec fn Amount.is_scaling_of(self, stated: Amount, power: Power) -> Bool {
  @is_negative == stated.is_negative
    and every place: Int { @digit_at(place + power) == stated.digit_at(place) }
}

// Multiplies by ten to the given power.
pub fn Amount.scaled(self, power: Power) -> Amount {
  claim result.is_scaling_of(self, power)

  if @digits.is_empty() { self } else { Amount { ..self, point: @point + power } }
}

// Every digit is written in its place, so nothing is rounded.
pub spec fn Amount.is_written_as(self, text: [u8]) -> Bool {
  text.starts_with("-") == (@is_negative and not @digits.is_empty())
    and every place: Int { written_digit_at(text, place) == @digit_at(place) }
}

// The same, but every digit is written three places lower.
pub spec fn Amount.is_written_in_thousands_as(self, text: [u8]) -> Bool {
  text.starts_with("-") == (@is_negative and not @digits.is_empty())
    and every place: Int { written_digit_at(text, place) == @digit_at(place + 3) }
}

// Writes the number in full, with no exponent and no needless zeros.
pub fn Amount.written(self) -> Text {
  claim @is_written_as(result)

  sign = if @is_negative { "-" } else { "" }
  if @digits.is_empty() {
    "0"
  } else if @point <= 0 {
    "{sign}0.{"0".repeat(-@point)}{@digits}"
  } else if @point < @digits.size {
    "{sign}{@digits[..@point]}.{@digits[@point..]}"
  } else {
    "{sign}{@digits}{"0".repeat(@point - @digits.size)}"
  }
}

// It has just so many decimal places, unless more are needed for a digit other than 0.
pub spec fn is_padded_to(text: [u8], places: Int) -> Bool {
  own_places = if text.find('.') is some(point) { text.size - point - 1 } else { 0 }
  own_places == places or (own_places > places and not text.ends_with("0"))
}

// Like `written`, but adds zeros if that has fewer decimal places. It never takes any away.
pub fn Amount.padded_to(self, places: Size) -> Text {
  claim @is_written_as(result) and is_padded_to(result, places)

  text = @written()
  own_places = max(@digits.size - @point, 0)
  if own_places >= places { return text }
  "{text}{if own_places == 0 { "." } else { "" }}{"0".repeat(places - own_places)}"
}

// The digit at a place, with the number's sign.
spec fn Amount.signed_digit_at(self, place: Int) -> Int {
  if @is_negative { '0' - @digit_at(place) } else { @digit_at(place) - '0' }
}

// The whole number that its sign and its digits at the places `low..high` make.
spec fn Amount.number_at(self, low: Int, high: Int) -> Int {
  decreases high - low

  if low >= high { 0 } else { @signed_digit_at(low) + 10 * @number_at(low + 1, high) }
}

spec fn Amount.lies_in(self, low: Int, high: Int) -> Bool {
  every place: Int { low <= place < high or @digit_at(place) == '0' }
}

// They add up as whole numbers, in a unit that's small enough to leave no digit out.
pub spec fn Amount.is_sum_of(self, amounts: [Amount]) -> Bool {
  opaque

  any low: Int {
    any high: Int { @is_sum_in(amounts, low, high) }
  }
}

spec fn Amount.is_sum_in(self, amounts: [Amount], low: Int, high: Int) -> Bool {
  @lies_in(low, high)
    and (every amount in amounts { amount.lies_in(low, high) })
    and @number_at(low, high) == amounts.sum(amount => amount.number_at(low, high))
}

// Adds as on paper, a column at a time, so no number is too long and nothing is rounded.
pub fn Amount.sum(amounts: [Amount]) -> Amount {
  claim result.is_sum_of(amounts)

  var low = 0, high = 0
  for amount in amounts {
    low = min(low, amount.point - amount.digits.size)
    high = max(high, amount.point)
  }

  var columns = List.filled(high - low, 0)
  for at, amount in amounts {
    invariant every i in 0..columns.size { columns[i] == column_at(amounts[..at], low + i) }

    amount.add_to(edit columns, low)
  }

  (digits, is_negative) = match carried(columns, is_negative: false) {
    some(found) => (found, false)
    none =>
      (carried(columns, is_negative: true) else panic("a sum has one sign or the other"), true)
  }

  total = Amount.of_digits(digits, low, is_negative)
  proof carrying_adds(total, amounts, columns, is_negative, low, digits)
  total
}

// The first column is that of the place `low`.
fn Amount.add_to(self, edit columns: [Int], low: Int) {
  proved require @has_columns(low, columns.size)
  claim columns.size == old columns.size
  claim every i in 0..columns.size { columns[i] == (old columns)[i] + @signed_digit_at(low + i) }

  for at, digit in @digits.bytes {
    value = Int(digit) - '0'
    columns[@point - 1 - at - low] += if @is_negative { -value } else { value }
  }
}

// Returns the digits that the columns come to, lowest first, or none if they have the other sign.
fn carried(columns: [Int], is_negative: Bool) -> List<u8>? {
  claim if result is some(digits) { is_carried(digits, columns, is_negative) }

  var digits = List<u8>(), carry = 0
  while digits.size < columns.size or carry > 0 {
    invariant carry == carry_into(digits.size, columns, is_negative)

    column = columns.get(digits.size) else 0
    carry += if is_negative { -column } else { column }
    digits.push(u8('0' + carry.floor_mod(10)))
    carry = carry.floor_div(10)
  }

  if carry == 0 { digits } else { none }
}

fn Amount.of_digits(lowest_first: [u8], low: Int, is_negative: Bool) -> Amount {
  proved require every digit in lowest_first { '0' <= digit <= '9' }
  claim result.is_made_of(lowest_first, low, is_negative)

  written = lowest_first.reversed().into_text() else panic("digits are text")
  first = written.bytes.find_where(byte => byte != '0')
    else return Amount { is_negative: false, digits: "", point: 0 }
  Amount { is_negative, digits: written.trim_chars("0"), point: low + written.size - first }
}
