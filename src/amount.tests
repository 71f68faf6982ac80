import big

fn scale(text: Str, power: Power) -> Text? { Amount.parse(text)?.scaled(power).written() }

test "scaling moves the point" {
  expect scale("1234", 0) == "1234"
  expect scale("1234", 3) == "1234000"
  expect scale("1234", -3) == "1.234"
  expect scale("1234", -4) == "0.1234"
  expect scale("-1200", -6) == "-0.0012"
  expect scale("+007.250", 1) == "72.5"
  expect scale("-0.00", 12) == "0"
}

test "no digit is lost where a float or an integer would lose one" {
  expect scale("140737488355327", 12) == "140737488355327000000000000"
  expect scale("9007199254740993", -12) == "9007.199254740993"
  expect scale("123456789012345678901234567890", -1) == "12345678901234567890123456789"
  expect scale("1", 32_767)?.size == 32_768
}

test "only plain decimal numbers are read" {
  expect Amount.parse(each("", "-", ".", "+-1", "-+1", "1e3", "1,000", "1.2.3", "NaN", " 1"))
    is none
}

type SmallPower = Int where -9 <= it <= 9

test "scaling agrees with integer arithmetic" (value: i32, power: SmallPower) {
  expected = if power >= 0 {
    "{Int(value) * 10.pow(power)}"
  } else {
    unit = 10.pow(-power)
    size = Int(value).abs()
    "{if value < 0 { "-" } else { "" }}{size / unit}.{(size % unit).zero_pad(-power)}".without_trailing_zeros()
  }

  expect scale("{value}", power) == expected
  expect Amount.parse("{value}")?.scaled(power) == Amount.parse(expected)
}

fn number(text: Str) -> Amount { Amount.parse(text) else panic("a number") }

test "padding adds zeros, and never rounds" {
  expect number("0").padded_to(3) == "0.000"
  expect number("-0.0").padded_to(3) == "0.000"
  expect number("1200").padded_to(3) == "1200.000"
  expect number("0.43").padded_to(3) == "0.430"
  expect number("-0.007").padded_to(3) == "-0.007"
  expect number("1.50000").padded_to(3) == "1.500"
  expect number("0.9995").padded_to(3) == "0.9995"
  expect number("-0.00001").padded_to(3) == "-0.00001"
  expect number("5").padded_to(0) == "5"
}

fn sum_of(texts: Str) -> Text { Amount.sum(texts.words().map(number)).written() }

test "a sum carries, borrows and changes sign" {
  expect sum_of("") == "0"
  expect sum_of("0.1 0.2") == "0.3"
  expect sum_of("999.99 0.01") == "1000"
  expect sum_of("1000 -0.001") == "999.999"
  expect sum_of("4000 -4000.5") == "-0.5"
  expect sum_of("-5 -5") == "-10"
  expect sum_of("-0.25 0 0.25") == "0"
  expect sum_of("9007199254740993 2000") == "9007199254742993"
}

test "a sum keeps the digits of the largest and the smallest multiplier" {
  extremes = [number("1").scaled(32_767), number("-1").scaled(-32_768)]
  expect Amount.sum(extremes).written() == "{"9".repeat(32_767)}.{"9".repeat(32_768)}"
}

test "sums agree with big integers" (terms: List<(Int, SmallPower)>) {
  var billionths = big.Integer.from_int(0)
  for (value, power) in terms {
    billionths = billionths.add(big.Integer.from_int(value).mul_int(10.pow(power + 9)))
  }

  expect Amount.sum(terms.map(((value, power)) => number("{value}").scaled(power)))
    == number("{billionths}").scaled(-9)
}
