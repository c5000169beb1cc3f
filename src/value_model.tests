// The text that NOTES.md asks for as a word's value. It's worked out in whole numbers, so it shares
// nothing with the program's floats or with how they're printed.

// Numbers are counted in units of 2^-50, in which every half-precision value is a whole number, and
// so is each point where single precision starts to round to it.
const one = i128(1) << 50

// Returns none for a NaN.
pub fn value_text(word: Int) -> Text? {
  sign = if word >= 0x8000 { "-" } else { "" }
  exponent = word / 1024 % 32
  fraction = word % 1024
  if exponent == 31 {
    return if fraction == 0 { "{sign}Infinity" } else { none }
  }

  if exponent == 0 and fraction == 0 { return "0" }

  significand = if exponent == 0 { fraction } else { 1024 + fraction }
  (digits, places) = shortest_decimal(i128(significand) << (max(exponent, 1) + 25))
  "{sign}{written("{digits}", places)}"
}

// Returns the digits, and how many places they have, of the shortest decimal that rounds to the
// value in single precision. Of two that are as short, it's the nearer, or else the larger.
fn shortest_decimal(value: i128) -> (Int, Int) {
  var power_of_two = i128(1)
  while power_of_two * 2 <= value { power_of_two *= 2 }

  // Single precision has 24 bits, and its steps are half as large just below a power of two.
  room_above = power_of_two >> 24
  room_below = if value == power_of_two { room_above / 2 } else { room_above }

  var places = 0, scale = i128(1)
  loop {
    down = Int(value * scale / one)
    below = value * scale % one
    above = one - below
    is_down_close = below <= room_below * scale
    is_up_close = above <= room_above * scale
    if is_down_close and (below < above or not is_up_close) { return (down, places) }
    if is_up_close { return (down + 1, places) }
    places += 1
    scale *= 10
  }
}

// A number below a millionth is written with an exponent.
fn written(digits: Str, places: Int) -> Text {
  if places == 0 { return digits }
  exponent = digits.size - 1 - places
  if exponent < -6 { return "{digits[..1]}.{digits[1..]}e{exponent}" }
  padded = digits.pad_start(places + 1, '0')
  "{padded[..padded.size - places]}.{padded[padded.size - places..]}"
}

test value_text {
  0x4d60 => "21.5"
  0x2e66 => "0.099975586"
  0x0001 => "5.9604645e-8"
  0xc4d9 => "-4.8476563"  // It's exactly -4.84765625.
  0x7bff => "65504"
  0x8000 => "0"
  0xfc00 => "-Infinity"
  0x7c01 => none
}
