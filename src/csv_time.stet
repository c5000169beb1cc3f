// Reads a CSV row's time, without going through a float, which would lose nanoseconds.
import ./timing { Timestamp, nanoseconds_per_second }

const max_whole_digits = 7

// Reads seconds such as "-0.25", and rounds them down to the nanosecond.
pub fn parse_time(field: [u8]) -> Timestamp? {
  is_negative = field.starts_with("-")
  (whole, decimals) = (if is_negative { field[1..] } else { field }).cut('.')
  if whole.size > max_whole_digits { return none }
  seconds = try whole.parse_digits(10)
  fraction = if decimals is some(digits) { try parse_fraction(digits) } else { Fraction {} }

  length = seconds * nanoseconds_per_second + fraction.nanoseconds
  if is_negative { -length - Int(fraction.has_remainder) } else { length }
}

// What follows the point: whole nanoseconds, and whether there's part of another.
data Fraction { nanoseconds: Int = 0, has_remainder: Bool = false }

fn parse_fraction(digits: [u8]) -> Fraction? {
  if digits.is_empty() { return none }
  var fraction = Fraction {}, place = nanoseconds_per_second
  for digit in digits {
    if not digit.is_digit() { return none }
    if place > 1 {
      place /= 10
      fraction.nanoseconds += (digit - '0') * place
    } else if digit != '0' {
      fraction.has_remainder = true
    }
  }

  fraction
}
