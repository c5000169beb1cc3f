// Traces that the tests of several subjects use, and the lines that they should give.
import ./traces {
  cold_frame, csv_header, empty_pulses, frame, nan_frame, pressure_frame, rest, rising, rows_of,
  short_rest, slow_trace, steady_warm_frame, warm_rows, warm_trace,
}

// The line for `warm_trace`.
pub const warm_line = "0.000001000  rising   0x4d60             21.5  ok\n"

pub fn zero_line(time: Str) -> Text { "{time}  rising   0x0000                0  ok\n" }

// The frames' last edges are samples 95, 299 and 495. The second begins like a whole frame.
pub const three_frames = warm_trace
  + slow_trace(steady_warm_frame + empty_pulses(2))
  + slow_trace(frame(rising, 0x7e00, :same_bit))

pub const three_lines: List<Text> = [
  warm_line,
  "0.000197000  -        -                     -  broken: too many edges (52, not 48)\n",
  "0.000401000  rising   0x7e00                -  sensor fault: NaN\n",
]

// The line for `warm_rows`.
pub const warm_csv_line = "0.000200000  rising   0x4d60             21.5  ok\n"

pub const bench_csv = csv_header
  + warm_rows
  + rows_of(600_000, pressure_frame)
  + rows_of(1_000_000, cold_frame)
  + "0.002000000,0,1\n"

pub const bench_lines = warm_csv_line
  + "0.000600000  falling  0x63e9           1012.5  ok\n"
  + "0.001000000  shifted  0xc920           -10.25  ok\n"

pub const two_frames_csv = csv_header + warm_rows + rows_of(600_000, pressure_frame)

pub const two_lines = warm_csv_line + "0.000600000  falling  0x63e9           1012.5  ok\n"

// The first frame's rest is complete at its last row here, and the second's at the third's first.
pub const live_csv = warm_rows
  + "0.000346998,0,1\n"
  + "0.000346999,0,1\r\n"
  + rows_of(600_000, pressure_frame)
  + rows_of(1_000_000, cold_frame)

// The frames begin at samples 10 and 78.
pub const cold_then_nan = short_rest + cold_frame + rest(20) + nan_frame + rest(20)
