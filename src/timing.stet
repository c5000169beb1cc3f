// Converts between counts of samples and time.

pub type Rate = Int where it >= 1, "must be at least 1"  // In samples per second.

pub const nanoseconds_per_second = 1_000_000_000

// A time in a CSV file, in nanoseconds. Its seconds have up to seven digits, before rounding down.
pub type Timestamp = Int
  where -10_000_000 * nanoseconds_per_second <= it < 10_000_000 * nanoseconds_per_second

// What gives a trace's samples their times.
pub type Timebase =
  | from_zero(Rate)
  | nanoseconds_from(Timestamp)  // The first sample is at this time, and each lasts a nanosecond.

// Returns a sample's time in seconds, rounded down to the nanosecond.
pub fn seconds_at(sample: Size, timebase: Timebase) -> Text {
  claim result == time_text(sample, timebase)

  match timebase {
    :from_zero(rate) => unsigned_seconds(sample, rate)
    :nanoseconds_from(first) => {
      seconds = unsigned_seconds((first + sample).abs(), nanoseconds_per_second)
      if first + sample < 0 { "-{seconds}" } else { seconds }
    }
  }
}

fn unsigned_seconds(samples: Int, rate: Rate) -> Text {
  proved require samples >= 0
  claim result == length_text(samples * 1_000_000_000 / rate)

  nanoseconds = Int(i128(samples % rate) * nanoseconds_per_second / rate)
  "{samples / rate}.{nanoseconds.zero_pad(9)}"
}

// The time of a sample, in nanoseconds.
pub spec fn time_of(sample: Int, timebase: Timebase) -> Int {
  match timebase {
    :from_zero(rate) => sample * 1_000_000_000 / rate
    :nanoseconds_from(first) => first + sample
  }
}

pub spec fn time_text(sample: Int, timebase: Timebase) -> [u8] {
  nanoseconds = time_of(sample, timebase)
  if nanoseconds < 0 { "-" + length_text(-nanoseconds) } else { length_text(nanoseconds) }
}

spec fn length_text(nanoseconds: Int) -> [u8] {
  signed_decimal(nanoseconds / 1_000_000_000) + "." + zero_padded(nanoseconds % 1_000_000_000, 9)
}

// Returns how many samples are before a time, or none if there's no time or no trace could reach
// it.
pub fn samples_before(until: Timestamp?, timebase: Timebase) -> Size? {
  claim if until is none { result is none }
  claim if until is some(time) {
    every sample: Size {
      (time_of(sample, timebase) < time)
        == if result is some(count) { sample < count } else { true }
    }
  }

  time = try until
  count = match timebase {
    :from_zero(rate) => try max(time, 0).mul_div(rate, nanoseconds_per_second, :ceiling)
    :nanoseconds_from(first) => max(time - first, 0)
  }

  Size.of(count)
}

// Returns the fewest samples that last as long as the duration, or none if they're too many to
// count.
pub fn samples_in(duration: Duration, rate: Rate) -> Int? {
  claim if result is some(count) { is_rounded_up(count, duration, rate) }
  claim if duration >= 0s {
    (result is none) == (duration.micros() * rate > Int.max_value() * 1_000_000)
  }

  duration.micros().mul_div(rate, 1_000_000, :ceiling)
}

// Whether this many samples last as long as the duration, and one fewer wouldn't.
pub spec fn is_rounded_up(count: Int, duration: Duration, rate: Rate) -> Bool {
  (count - 1) * 1_000_000 < duration.micros() * rate <= count * 1_000_000
}

expect seconds_at(0, :from_zero(1)) == "0.000000000"
expect seconds_at(120, :from_zero(1_000_000)) == "0.000120000"
expect seconds_at(48_000_001, :from_zero(24_000_000)) == "2.000000041"
expect seconds_at((1 << 56) - 1, :from_zero(1 << 56)) == "0.999999999"

expect seconds_at(5, :nanoseconds_from(2_000_000_000)) == "2.000000005"
expect seconds_at(0, :nanoseconds_from(-200_000)) == "-0.000200000"
expect seconds_at(199_999, :nanoseconds_from(-200_000)) == "-0.000000001"
expect seconds_at(200_000, :nanoseconds_from(-200_000)) == "0.000000000"
expect seconds_at(1, :nanoseconds_from(-10_000_000_000_000_000)) == "-9999999.999999999"

expect samples_before(78_000, :from_zero(1_000_000)) == 78
expect samples_before(78_001, :from_zero(1_000_000)) == 79
expect samples_before(2_000_000_041, :from_zero(24_000_000)) == 48_000_001
expect samples_before(2_000_000_042, :from_zero(24_000_000)) == 48_000_002
expect samples_before(1, :from_zero(2_500_000_000)) == 3
expect samples_before(each(0, -1, -10_000_000_000_000_000), :from_zero(Int.max_value())) == 0
expect samples_before(each(1_000_000_000, 2_000_000_000), :from_zero(Int.max_value())) is none
expect samples_before(-200, :nanoseconds_from(-1000)) == 800
expect samples_before(-200, :nanoseconds_from(each(-200, 5))) == 0
expect samples_before(none, :from_zero(1)) is none

expect samples_in(100us, 1_000_000) == 100
expect samples_in(100us, 1_000_001) == 101
expect samples_in(1000h, Int.max_value()) is none
