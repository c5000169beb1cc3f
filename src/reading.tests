// Works out a word's value from its fields, as IEEE 754 defines them. It's none for a NaN.
fn value_by_definition(word: Int) -> F64? {
  sign = if word >= 0x8000 { -1.0 } else { 1.0 }
  exponent = word / 1024 % 32
  fraction = word % 1024
  match exponent {
    0 => sign * F64(fraction).ldexp(-24)
    31 => if fraction == 0 { sign * F64.infinity() } else { none }
    else => sign * F64(1024 + fraction).ldexp(exponent - 25)
  }
}

test "every word has the value that IEEE 754 gives it, or is a fault" {
  for word in 0..=0xffff {
    match Reading.of(u16(word)) {
      :value(value) => expect value_by_definition(word) == F64(value.to_f32())
      :sensor_fault => expect value_by_definition(word) is none
    }
  }
}

expect Reading.of(0x4d60) == :value(F16.from_f32(21.5))
expect Reading.of(0x7c01) is :sensor_fault
expect Reading.of(0xffff) is :sensor_fault
