fn scale(text: Str, power: Power) -> Text? { Amount.parse(text)?.scaled(power).written() }

test "scaling moves the point" {
  expect scale("1234", 0) == "1234"
  expect scale("1234", 3) == "1234000"
  expect scale("1234", -3) == "1.234"
  expect scale("1234", -4) == "0.1234"
  expect scale("-1200", -6) == "-0.0012"
  expect scale("+007.250", 1) == "72.5"
  expect scale("-0.00", 12) == "0"
}

test "no digit is lost where a float or an integer would lose one" {
  expect scale("140737488355327", 12) == "140737488355327000000000000"
  expect scale("9007199254740993", -12) == "9007.199254740993"
  expect scale("123456789012345678901234567890", -1) == "12345678901234567890123456789"
  expect scale("1", 32_767)?.size == 32_768
}

test "only plain decimal numbers are read" {
  expect Amount.parse(each("", "-", ".", "+-1", "-+1", "1e3", "1,000", "1.2.3", "NaN", " 1"))
    is none
}

type SmallPower = Int where -9 <= it <= 9

test "scaling agrees with integer arithmetic" (value: i32, power: SmallPower) {
  expected = if power >= 0 {
    "{Int(value) * 10.pow(power)}"
  } else {
    unit = 10.pow(-power)
    size = Int(value).abs()
    "{if value < 0 { "-" } else { "" }}{size / unit}.{(size % unit).zero_pad(-power)}".without_trailing_zeros()
  }

  expect scale("{value}", power) == expected
  expect Amount.parse("{value}")?.scaled(power) == Amount.parse(expected)
}
