// Reads a CSV row's time, without going through a float, which would lose nanoseconds.
import ./csv_format { is_digits, time_in }
import ./timing { Timestamp, nanoseconds_per_second }

const max_whole_digits = 7

// Reads seconds such as "-0.25", and rounds them down to the nanosecond. It's inline because a
// call for each row would slow a CSV down.
pub inline fn parse_time(field: [u8]) -> Timestamp? {
  claim result == time_in(field)

  is_negative = field.starts_with("-")
  (whole, decimals) = (if is_negative { field[1..] } else { field }).cut('.')
  if whole.size > max_whole_digits { return none }
  proof seconds_fit(whole)
  seconds = try whole.parse_digits(10)
  fraction = if decimals is some(digits) { try parse_fraction(digits) } else { Fraction {} }

  proof rounding(seconds, decimals else ['0'], fraction)
  length = seconds * nanoseconds_per_second + fraction.nanoseconds
  if is_negative { -length - Int(fraction.has_remainder) } else { length }
}

// What follows the point: whole nanoseconds, and whether there's part of another.
data Fraction { nanoseconds: Int = 0, has_remainder: Bool = false }

fn parse_fraction(digits: [u8]) -> Fraction? {
  claim (result is not none) == is_digits(digits)
  claim if result is some(fraction) { is_fraction_of(digits, fraction) }

  if digits.is_empty() { return none }
  var fraction = Fraction {}, place = nanoseconds_per_second
  for at, digit in digits {
    invariant place * 10.power(min(at, 9)) == 1_000_000_000
    invariant is_fraction_of(digits[..at], fraction)
    invariant if at <= 9 { not fraction.has_remainder }
    invariant if at >= 9 {
      remainder_of(digits[..at], fraction.nanoseconds) + 1_000_000_000 <= 10.power(at)
    }

    invariant fraction.nanoseconds + place <= 1_000_000_000

    if not digit.is_digit() { return none }
    if place > 1 {
      place /= 10
      fraction.nanoseconds += (digit - '0') * place
    } else if digit != '0' {
      fraction.has_remainder = true
    }
  }

  fraction
}

// What the digits are worth beyond these nanoseconds, in a unit that makes it a whole number.
spec fn remainder_of(digits: [u8], nanoseconds: Int) -> Int {
  value_of_digits(digits, 10) * 1_000_000_000 - nanoseconds * 10.power(digits.size)
}

spec fn is_fraction_of(digits: [u8], fraction: Fraction) -> Bool {
  remainder = remainder_of(digits, fraction.nanoseconds)
  0 <= fraction.nanoseconds < 1_000_000_000
    and 0 <= remainder < 10.power(digits.size)
    and fraction.has_remainder == (remainder > 0)
}

proof fn seconds_fit(digits: [u8]) {
  require digits.size <= 7
  decreases digits.size
  claim if is_digits(digits) {
    value_of_digits(digits, 10) < 10.power(digits.size) <= 10_000_000
  }
}

proof fn rounding(seconds: Int, digits: [u8], fraction: Fraction) {
  require is_fraction_of(digits, fraction)

  spec denominator = 10.power(digits.size)
  spec numerator = seconds * denominator + value_of_digits(digits, 10)
  spec length = seconds * 1_000_000_000 + fraction.nanoseconds
  claim (numerator * 1_000_000_000).floor_div(denominator) == length
  claim (-numerator * 1_000_000_000).floor_div(denominator) == -length - Int(fraction.has_remainder)
}
