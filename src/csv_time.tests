test "a time has up to seven digits, and may have a sign and a fraction" {
  expect parse_time("0") == 0
  expect parse_time("0000012") == 12_000_000_000
  expect parse_time("0.5") == 500_000_000
  expect parse_time("-0.0002") == -200_000
  expect parse_time("9999999.123456789") == 9_999_999_123_456_789
  expect parse_time(each("-0", "-0.0", "-0.000000000000")) == 0
}

test "a time is rounded down, and not toward zero" {
  expect parse_time("0.0000000415") == 41
  expect parse_time("-0.0000000415") == -42
  expect parse_time("-0.0000000410") == -41
  expect parse_time("9999999.9999999999") == 9_999_999_999_999_999
  expect parse_time("-9999999.9999999999") == -10_000_000_000_000_000
}

test "the last of thousands of digits counts" {
  zeros = "0".repeat(4000)
  expect parse_time("-1.{zeros}0") == -1_000_000_000
  expect parse_time("-1.{zeros}1") == -1_000_000_001
  expect parse_time("1.{zeros}1") == 1_000_000_000
  expect parse_time("1.{zeros}x") is none
}

test "nothing else is a time" {
  expect parse_time(each("", "-", ".", ".5", "-.5", "5.", "+5", "--5", "5-", "1.-5", "1.2.3"))
    is none
  expect parse_time(each("00000001", "10000000", "-10000000.0", "1 .5", "1. 5", "- 1")) is none
  expect parse_time(each("1e-6", "1.0e3", "0x10", "1_000", "1s", "12:00:01", "2027-01-07")) is none
}

test "any count of picoseconds reads back, rounded down" (picoseconds: Int) {
  sign = if picoseconds < 0 { "-" } else { "" }
  seconds = (picoseconds / 1_000_000_000_000).abs()
  fraction = (picoseconds % 1_000_000_000_000).abs()
  expect parse_time("{sign}{seconds}.{fraction.zero_pad(12)}") == picoseconds.floor_div(1000)
}
