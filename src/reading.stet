// What a 16-bit word from the sensor means.
import half { F16 }

pub type Reading = value(F16) | sensor_fault

pub fn Reading.of(word: u16) -> Reading {
  claim (result is :sensor_fault) == has_nan_pattern(word)
  claim if result is :value(value) { value.bits() == word and not value.to_f32().is_nan() }

  if is_nan(word) { :sensor_fault } else { :value(F16.from_bits(word)) }
}

fn is_nan(word: u16) -> Bool {
  claim result == has_nan_pattern(word)

  F16.from_bits(word).to_f32().is_nan()
}

// IEEE 754 defines a NaN as an exponent of all ones, with a fraction that isn't zero.
pub spec fn has_nan_pattern(word: u16) -> Bool { word & 0x7c00 == 0x7c00 and word & 0x03ff != 0 }
