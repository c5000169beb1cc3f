// What a CSV export means, byte for byte. Only claims use this, and it calls none of the code that
// they check.

// The time that a field spells, as an exact fraction that's then rounded down to the nanosecond.
pub spec fn time_in(field: [u8]) -> Int? {
  is_negative = field.starts_with("-")
  (whole, after_point) = (if is_negative { field[1..] } else { field }).cut('.')
  decimals = after_point else ['0']
  if not (is_digits(whole) and whole.size <= 7 and is_digits(decimals)) { return none }

  denominator = 10.power(decimals.size)
  numerator = value_of_digits(whole, 10) * denominator + value_of_digits(decimals, 10)
  ((if is_negative { -numerator } else { numerator }) * 1_000_000_000).floor_div(denominator)
}

pub spec fn is_digits(text: [u8]) -> Bool {
  text.size >= 1 and every byte in text { '0' <= byte <= '9' }
}
