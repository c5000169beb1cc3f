// Which line each frame gets.
import random
import server/scenarios { CommandResult, run_command }
import ../main { run_with_short_gap, with_tool }
import ../value_model { value_text }
import ./drawn_captures { Burst }
import ./fixtures { warm_line }
import ./traces {
  clock_high, empty_pulses, falling, frame, rest, rising, shifted, short_rest, silent_frame,
  slow_trace, unknown_mode, warm_frame, warm_trace,
}

test "a fault makes the exit code 1, and the frames after it are still decoded" with scenarios {
  samples = slow_trace(frame(falling, 0x7e00, :same_bit))
    + slow_trace(silent_frame[..46])
    + slow_trace(silent_frame + empty_pulses(1))
    + slow_trace(frame(unknown_mode, 0x4d60, :same_bit))
    + slow_trace(frame(shifted, 0xc900, :same_bit))
  expected = """
    0.000001000  falling  0x7e00                -  sensor fault: NaN
    0.000197000  -        -                     -  broken: too few edges (46, not 48)
    0.000389000  -        -                     -  broken: too many edges (50, not 48)
    0.000589000  -        -                     -  broken: unknown clock mode (status 0x03)
    0.000785000  shifted  0xc900              -10  ok

    """
  with_tool(() => {
    expect run_command("--rate 1000000", input: samples)
      == CommandResult { exit_code: 1, stdout: expected }
  })
}

test "the channels can be chosen" with scenarios {
  samples = warm_trace.map(sample => (sample & 1) * 128 + (sample & 2) * 4 + 0b0101_0011)
  with_tool(() => {
    expect run_command("--rate 1000000 --clock 7 --data 3", input: samples)
      == CommandResult { stdout: warm_line }
  })
}

test "the clock may rest high, and the status byte's upper bits are ignored" with scenarios {
  trace = rest(25, clock_high)
    + frame(0b1111_1100 + rising, 0x4d60, rests_high: true)
    + rest(30, clock_high)
    + frame(0b1000_0000 + falling, 0x63e9, rests_high: true)
    + rest(30, clock_high)
    + frame(0b0111_1100 + shifted, 0xc920, rests_high: true)
  stdout = """
    0.000001041  rising   0x4d60             21.5  ok
    0.000004291  falling  0x63e9           1012.5  ok
    0.000007541  shifted  0xc920           -10.25  ok

    """
  with_tool(() => {
    scenarios.write_file("high.bin", trace.map(sample => ((sample & 1) << 3) | (sample >> 1)))
    expect run_command("--rate 24000000 --gap 1us --clock 3 --data 0 high.bin")
      == CommandResult { stdout }
  })
}

test "infinities, a negative zero and tiny values are all ok" with scenarios {
  words = [0x7c00, 0xfc00, 0x8000, 0x0001, 0x2e66, 0x8012]
  trace = words.flat_map(word => short_rest + frame(rising, word))
  stdout = """
    0.000010000  rising   0x7c00         Infinity  ok
    0.000068000  rising   0xfc00        -Infinity  ok
    0.000126000  rising   0x8000                0  ok
    0.000184000  rising   0x0001     5.9604645e-8  ok
    0.000242000  rising   0x2e66      0.099975586  ok
    0.000300000  rising   0x8012  -0.0000010728836  ok

    """
  with_tool(() => { expect run_with_short_gap(trace) == CommandResult { stdout } })
}

test "the gap is rounded up to whole samples" with scenarios {
  // It's 6.25 samples. The first frame's last edge is 7 before the next, and the second's is 6.
  input = short_rest + warm_frame + rest(6) + warm_frame + rest(5) + warm_frame
  stdout = """
    0.000003200  rising   0x4d60             21.5  ok
    0.000020480  -        -                     -  broken: too many edges (96, not 48)

    """
  with_tool(() => {
    expect run_command("--rate 3125000 --gap 2us", input) == CommandResult { exit_code: 1, stdout }
  })
}

test "frames that are closer than the gap run together" with scenarios {
  samples = warm_trace + warm_trace  // Their edges are 102 samples apart.
  with_tool(() => {
    expect run_command("--rate 1000000 --gap 102us", input: samples).stdout
      == warm_line + "0.000197000  rising   0x4d60             21.5  ok\n"
    expect run_command("--rate 1000000 --gap 103us", input: samples).stdout
      == "0.000001000  -        -                     -  broken: too many edges (96, not 48)\n"
  })
}

test "a capture that starts or stops inside a frame breaks that frame" with scenarios {
  samples = warm_trace + warm_trace
  with_tool(() => {
    expect run_command("--rate 1000000", input: samples[1..196 + 95]).stdout.lines() == [
      "0.000002000  -        -                     -  broken: too few edges (47, not 48)",
      "0.000196000  -        -                     -  broken: too few edges (47, not 48)",
    ]

    // With all of its edges, it's whole, even with no rest before or after it.
    expect run_command("--rate 1000000", input: samples[..96])
      == CommandResult { stdout: warm_line }
  })
}

// What a line should say after its time, given the data at a burst's rising and falling edges.
// This follows the words of SPEC.md, README.md and NOTES.md, and calls nothing of the program's.
fn model_line(at_rising: [u8], at_falling: [u8]) -> Text {
  edges = at_rising.size + at_falling.size
  if edges < 48 { return "- - - broken: too few edges ({edges}, not 48)" }
  if edges > 48 { return "- - - broken: too many edges ({edges}, not 48)" }

  status = number_from(at_rising[..8])
  (mode, word) = match status % 4 {
    0 => ("rising", number_from(at_rising[8..]))
    1 => ("falling", number_from(at_falling[8..]))
    2 => ("shifted", number_from(at_falling[8..9] + at_rising[9..]))
    else => return "- - - broken: unknown clock mode (status 0x{status.hex(2)})"
  }

  value = value_text(word) else return "{mode} 0x{word.hex(4)} - sensor fault: NaN"
  "{mode} 0x{word.hex(4)} {value} ok"
}

fn number_from(bits: [u8]) -> Int {
  var number = 0
  for bit in bits { number = number * 2 + bit }
  number
}

// The clock's timing is uneven, and every other channel is noise, the data included. So a bit
// that's read from the wrong edge, or one sample early or late, is wrong half of the time.
test "the output matches a model, on noisy traces" (bursts: [Burst], seed: u64) with scenarios {
  var rng = random.new(seed), samples = List<u8>(), expected = List<Text>()
  clock_channel = rng.below(8)
  data_channel = (clock_channel + 1 + rng.below(7)) % 8
  clock_bit = u8(1) << clock_channel
  var clock = if rng.below(2) == 0 { u8(0) } else { clock_bit }
  samples.grow_by(1 + rng.below(7), clock)
  is_cut_by_start = samples.size < 5 and bursts.first() is some(first) and first.edge_count() < 48

  for burst in bursts {
    var at_rising = List<u8>(), at_falling = List<u8>()
    start = samples.size
    for edge in 1..=burst.edge_count() {
      clock ^= clock_bit
      at = samples.size
      hold = if edge == burst.edge_count() { 5 + Int(burst.rest) } else { 1 + rng.below(4) }
      for _ in 0..hold { samples.push((u8(rng.below(256)) & ~clock_bit) | clock) }
      level = (samples[at] >> data_channel) & 1
      if clock == 0 { at_falling.push(level) } else { at_rising.push(level) }
    }

    expected.push(
      "{start / 1000}.{(start % 1000).zero_pad(3)}000000 {model_line(at_rising, at_falling)}"
    )
  }

  with_tool(() => {
    arguments = "--rate 1000 --gap 5ms --clock {clock_channel} --data {data_channel}"
    outcome = run_command(arguments, input: samples)
    expect outcome.stdout.lines().map(line => line.words().list().join(" ")) == expected
    counted = expected[Int(is_cut_by_start)..]
    is_clean = not counted.is_empty() and counted.all(line => line.ends_with(" ok"))
    data_levels = Set.of(samples.map(sample => (sample >> data_channel) & 1))
    expect outcome.exit_code == if is_clean and data_levels.size == 2 { 0 } else { 1 }
  })
}
