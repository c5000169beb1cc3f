// Makes the traces that the tests of the whole command use, as raw samples or as a CSV's rows.
//
// The clock is channel 0 and the data is channel 1. Unless a test says otherwise, a sample lasts a
// microsecond.

pub const clock_high: u8 = 0b01
pub const data_high: u8 = 0b10

// The status byte for each clock mode.
pub const rising = 0x00
pub const falling = 0x01
pub const shifted = 0x02
pub const unknown_mode = 0x03

// What the data shows at the edge of a pulse that its bit isn't sampled on.
pub type OtherEdge = opposite_bit | same_bit

// Returns a whole frame, as a sample for each of its 48 edges. To break it, take a slice or add
// `empty_pulses`.
pub fn frame(
  status: Int,
  word: Int,
  other_edge: OtherEdge = :opposite_bit,
  rests_high: Bool = false,
) -> List<u8> {
  mode = status % 4
  List.filled_by(48, edge => {
    pulse = edge / 2
    bit = u8(((status * 0x1_0000 + word) >> (23 - pulse)) & 1)
    is_rising = (edge % 2 == 0) != rests_high
    is_sampled_on_falling = (mode == falling and pulse >= 8) or (mode == shifted and pulse == 8)
    is_flipped = is_rising == is_sampled_on_falling and other_edge is :opposite_bit
    u8(is_rising) * clock_high + (bit ^ u8(is_flipped)) * data_high
  })
}

pub const warm_frame = frame(rising, 0x4d60)       // It reads as 21.5.
pub const pressure_frame = frame(falling, 0x63e9)  // It reads as 1012.5.
pub const cold_frame = frame(shifted, 0xc920)      // It reads as -10.25.
pub const nan_frame = frame(rising, 0x7e00)

// It reads as 21.5 too, but the data first changes in the word's second bit.
pub const steady_warm_frame = frame(rising, 0x4d60, :same_bit)

// It reads as 0, and the data never leaves its low level.
pub const silent_frame = frame(rising, 0, :same_bit)

// Clock pulses with the data low.
pub fn empty_pulses(count: Size) -> List<u8> { repeated([clock_high, 0], count) }

pub fn rest(length: Size, sample: u8 = 0) -> List<u8> { List.filled(length, sample) }

// Twice the gap of 5us that the tests give for frames with an edge in every sample.
pub const short_rest = rest(10)

pub fn repeated(samples: [u8], count: Size) -> List<u8> {
  List.filled_by(count * samples.size, at => samples[at % samples.size])
}

// Makes each sample last this many times as long.
pub fn slowed(samples: [u8], factor: Size) -> List<u8> {
  samples.flat_map(sample => List.filled(factor, sample))
}

// A trace of one frame, with a rest after it that's as long as the default gap. Its edges are at
// samples 1, 3, 5 and so on, so a whole frame's last is at 95, and the trace has 196 samples.
pub fn slow_trace(edges: [u8]) -> List<u8> { rest(1) + slowed(edges, 2) + rest(99) }

pub const warm_trace = slow_trace(steady_warm_frame)
pub const silent_trace = slow_trace(silent_frame)

// The frames begin at samples 10, 68 and 126.
pub const three_readings =
  short_rest + warm_frame + short_rest + pressure_frame + short_rest + cold_frame + short_rest

// One sample's levels, at a time in nanoseconds.
pub data TimedSample { time: Int, clock: u8, data: u8 }

// Puts samples a microsecond apart, from a time in nanoseconds.
pub fn timed(start: Int, samples: [u8]) -> List<TimedSample> {
  List.filled_by(samples.size, at => {
    TimedSample { time: start + at * 1000, clock: samples[at] & 1, data: (samples[at] >> 1) & 1 }
  })
}

pub fn in_seconds(nanoseconds: Int) -> Text {
  sign = if nanoseconds < 0 { "-" } else { "" }
  "{sign}{nanoseconds.abs() / 1_000_000_000}.{(nanoseconds.abs() % 1_000_000_000).zero_pad(9)}"
}

// Returns a row for each sample, in the usual form.
pub fn rows_of(start: Int, samples: [u8]) -> Text {
  timed(start, samples).map(row => "{in_seconds(row.time)},{row.clock},{row.data}\n").join("")
}

pub const csv_header = "Time [s],Channel 0,Channel 1\n"

// These are 49 lines, and the frame's edges are from 0.0002 to 0.000247.
pub const warm_rows = "0.000000000,0,0\n" + rows_of(200_000, warm_frame)
