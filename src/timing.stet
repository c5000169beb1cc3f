// Converts between counts of samples and time.

pub type Rate = Int where it >= 1, "must be at least 1"  // In samples per second.

// Returns a sample's time since the first, in seconds, rounded down to the nanosecond.
pub fn seconds_at(sample: Size, rate: Rate) -> Text {
  claim result == time_text(sample, rate)

  nanoseconds = Int(i128(sample % rate) * 1_000_000_000 / rate)
  "{sample / rate}.{nanoseconds.zero_pad(9)}"
}

// The time of a sample, from an exact count of nanoseconds.
pub spec fn time_text(sample: Int, rate: Rate) -> [u8] {
  nanoseconds = sample * 1_000_000_000 / rate
  signed_decimal(nanoseconds / 1_000_000_000) + "." + zero_padded(nanoseconds % 1_000_000_000, 9)
}

// Returns the fewest samples that last as long as the duration, or none if they're too many to
// count.
pub fn samples_in(duration: Duration, rate: Rate) -> Int? {
  claim if result is some(count) { is_rounded_up(count, duration, rate) }
  claim if duration >= 0s {
    (result is none) == (duration.micros() * rate > Int.max_value() * 1_000_000)
  }

  duration.micros().mul_div(rate, 1_000_000, :ceiling)
}

// Whether this many samples last as long as the duration, and one fewer wouldn't.
pub spec fn is_rounded_up(count: Int, duration: Duration, rate: Rate) -> Bool {
  (count - 1) * 1_000_000 < duration.micros() * rate <= count * 1_000_000
}

expect seconds_at(0, 1) == "0.000000000"
expect seconds_at(120, 1_000_000) == "0.000120000"
expect seconds_at(48_000_001, 24_000_000) == "2.000000041"
expect seconds_at((1 << 56) - 1, 1 << 56) == "0.999999999"

expect samples_in(100us, 1_000_000) == 100
expect samples_in(100us, 1_000_001) == 101
expect samples_in(1000h, Int.max_value()) is none
