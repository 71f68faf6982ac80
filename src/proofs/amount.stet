// Shows that adding by columns and then carrying gives the sum.
part of amount

spec fn Amount.has_columns(self, low: Int, columns: Int) -> Bool {
  low <= @point - @digits.size and @point <= low + columns
}

spec fn column_at(amounts: [Amount], place: Int) -> Int {
  amounts.sum(amount => amount.signed_digit_at(place))
}

spec fn signed(number: Int, is_negative: Bool) -> Int {
  if is_negative { -number } else { number }
}

spec fn carry_into(at: Int, columns: [Int], is_negative: Bool) -> Int {
  if at <= 0 { return 0 }
  column = signed(columns.get(at - 1) else 0, is_negative)
  (column + carry_into(at - 1, columns, is_negative)).floor_div(10)
}

spec fn with_carry(at: Int, columns: [Int], is_negative: Bool) -> Int {
  signed(columns.get(at) else 0, is_negative) + carry_into(at, columns, is_negative)
}

spec fn is_carried(digits: [u8], columns: [Int], is_negative: Bool) -> Bool {
  digits.size >= columns.size
    and carry_into(digits.size, columns, is_negative) == 0
    and every i in 0..digits.size {
      digits[i] == '0' + with_carry(i, columns, is_negative).floor_mod(10)
    }
}

spec fn Amount.is_made_of(self, lowest_first: [u8], low: Int, is_negative: Bool) -> Bool {
  (@is_negative == is_negative or @digits.is_empty())
    and every place: Int { @digit_at(place) == (lowest_first.get(place - low) else '0') }
}

// An `every` over Int only covers 64 bits.
spec fn are_places(low: Int, digits: [u8]) -> Bool {
  Int.min_value() <= low <= 0 and digits.size <= Int.max_value()
}

proof fn carrying_adds(
  total: Amount,
  amounts: [Amount],
  columns: [Int],
  is_negative: Bool,
  low: Int,
  digits: [u8],
) {
  require are_places(low, digits)
  require every amount in amounts { amount.has_columns(low, columns.size) }
  require every i in 0..columns.size { columns[i] == column_at(amounts, low + i) }
  require is_carried(digits, columns, is_negative), total.is_made_of(digits, low, is_negative)
  claim total.is_sum_of(amounts)

  adds_from(0, total, amounts, columns, is_negative, low, digits)
}

// From any column up, the total is the amounts' sum and what's carried in.
proof fn adds_from(
  at: Int,
  total: Amount,
  amounts: [Amount],
  columns: [Int],
  is_negative: Bool,
  low: Int,
  digits: [u8],
) {
  require are_places(low, digits), 0 <= at <= digits.size
  require every i in 0..digits.size { (columns.get(i) else 0) == column_at(amounts, low + i) }
  require is_carried(digits, columns, is_negative), total.is_made_of(digits, low, is_negative)
  decreases digits.size - at
  claim total.number_at(low + at, low + digits.size)
    == amounts.sum(amount => amount.number_at(low + at, low + digits.size))
      + signed(carry_into(at, columns, is_negative), is_negative)

  if at < digits.size {
    adds_from(at + 1, total, amounts, columns, is_negative, low, digits)
    splits_off_column(amounts, low + at, low + digits.size)
  }
}

proof fn splits_off_column(amounts: [Amount], low: Int, high: Int) {
  require low < high
  claim amounts.sum(amount => amount.number_at(low, high))
    == column_at(amounts, low) + 10 * amounts.sum(amount => amount.number_at(low + 1, high))
}
