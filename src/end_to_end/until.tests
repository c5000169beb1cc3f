// Which frames `--until` keeps, and where it stops. dead_data.tests has its effect on that check.
import random
import server/scenarios { CommandResult, run_command, start_command }
import ../main { Pipe, run_on, run_with_short_gap, with_tool }
import ../scanner { Channel }
import ./drawn_captures { Burst, Capture, draw_capture, moved_by }
import ./fixtures {
  cold_then_nan, live_csv, three_frames, three_lines, two_frames_csv, two_lines, warm_csv_line,
}
import ./traces {
  clock_high, csv_header, data_high, frame, in_seconds, nan_frame, repeated, rows_of, shifted,
  short_rest, three_readings, warm_frame, warm_rows,
}

const cold_line = "0.000010000  shifted  0xc920           -10.25  ok\n"

test "--until leaves out the faults and the bad line at the end of a capture" with scenarios {
  with_tool(() => {
    scenarios.write_file(
      "off.csv",
      two_frames_csv + rows_of(1_000_000, nan_frame) + "0.001400000,1,0\n0.0015,",
    )
    expect run_command("--until 0.0009 off.csv") == CommandResult { stdout: two_lines }
  })
}

test "--until is rounded down, and a frame at just that time gets no line" with scenarios {
  with_tool(() => {
    expect run_with_short_gap(cold_then_nan, "--until 0.0000780009")
      == CommandResult { stdout: cold_line }
    expect run_with_short_gap(cold_then_nan, "--until 0.000078001") == CommandResult {
      exit_code: 1,
      stdout: cold_line + "0.000078000  rising   0x7e00                -  sensor fault: NaN\n",
    }
  })
}

test "--until is on the scale of a CSV's own times, and may be negative" with scenarios {
  input = "-1.000000000,0,0\n"
    + rows_of(-900_000, nan_frame)
    + rows_of(-500_000, frame(shifted, 0x3c00))
    + rows_of(-100_000, warm_frame)
  stdout = """
    -0.000900000  rising   0x7e00                -  sensor fault: NaN
    -0.000500000  shifted  0x3c00                1  ok

    """
  with_tool(() => {
    expect run_command("--format csv --until -0.0002", input)
      == CommandResult { exit_code: 1, stdout }
  })
}

test "a trace that ends before --until gives its usual lines and exit code" with scenarios {
  with_tool(() => {
    expect run_command("--format csv --until 9999999", input: two_frames_csv + "0.000800000,0,1\n")
      == CommandResult { stdout: two_lines }

    // At the second rate, no trace could reach that time.
    for options in ["--rate 1000000 --gap 5us", "--rate 9000000000000000000 --gap 1us"] {
      input = three_readings[..100]
      expect run_command("{options} --until 9999999", input) == run_command(options, input)
    }
  })
}

test "a bad line doesn't reach --until, whatever its time" with scenarios {
  input = two_frames_csv + "0.000800000,0,1\n0.001,x,1\n0.002,0,1\n"
  with_tool(() => {
    expect run_command("--format csv --until 0.0009", input) == CommandResult {
      exit_code: 2,
      stdout: two_lines,
      stderr: "halfdecode: line 100: channel 0 must be 0 or 1\n",
    }
  })
}

test "a bad line after --until's time counts if a frame is still under way" {
  arguments = "--format csv --until 0.00022"
  expect run_on(Pipe { pieces: [(warm_rows + "0.000346998,0,1\nx\n").bytes] }, arguments)
    == CommandResult {
      exit_code: 2,
      stderr: "halfdecode: line 51: the first row has 3 fields, and this one has 1\n",
    }

  expect run_on(Pipe { pieces: [(warm_rows + "0.000346999,0,1\nx\n").bytes] }, arguments)
    == CommandResult { stdout: warm_csv_line }
}

test "a bad line's own time doesn't finish the frame that's under way at --until" with scenarios {
  arguments = "--format csv --until 0.00022"
  with_tool(() => {
    expect run_command(arguments, input: "{csv_header}{warm_rows}0.000346998,0,1\n0.001,x,1\n")
      == CommandResult { exit_code: 2, stderr: "halfdecode: line 52: channel 0 must be 0 or 1\n" }
    expect run_command(arguments, input: "{csv_header}{warm_rows}0.000346999,0,1\n0.001,x,1\n")
      == CommandResult { stdout: warm_csv_line }
  })
}

// How many samples of `three_frames` have been read at the stop, and how many lines there are.
fn three_frames_stop(limit: Int) -> (Int, Int) {
  rest_ends = [(1, 195), (197, 399), (401, 595)]
    .filter(((start, _)) => start < limit)
    .map(((_, rest_end)) => rest_end)
  (max(limit + 1, rest_ends.last() else 0), rest_ends.size)
}

// The second frame looks whole after 48 of its edges, and the third is a NaN only once it's whole.
test "wherever --until falls, an earlier frame has its usual line, and only an earlier read fails" {
  for limit in 4..three_frames.size {
    arguments = "--rate 1000000 --until {in_seconds(limit * 1000)}"
    (stop, count) = three_frames_stop(limit)
    outcome = run_on(Pipe { pieces: [three_frames] }, arguments)
    expect outcome.stdout == three_lines[..count].join("")

    expect outcome.exit_code == if count == 1 { 0 } else { 1 }
    expect outcome.stderr == ""
    expect run_on(Pipe { pieces: [three_frames[..stop]], is_broken: true }, arguments) == outcome

    too_few = three_frames[..stop - 1]
    expect run_on(Pipe { pieces: [too_few], is_broken: true }, arguments)
      == run_on(Pipe { pieces: [too_few], is_broken: true })
  }
}

test "on a live pipe, the tool exits at the sample that's the stop" with scenarios {
  with_tool(
    () => for limit in [0, 50, 96, 194, 195, 197, 198, 293, 402] {
      (stop, count) = three_frames_stop(limit)
      process = start_command("--rate 1000000 --until {in_seconds(limit * 1000)}")
      process.type_bytes(three_frames[..stop - 1])
      expect process.wait_for_exit(1s) is none

      process.type_bytes(three_frames[stop - 1..stop])
      expect process.wait_for_exit(1s) == if count == 1 { 0 } else { 1 }
      expect process.stdout() == three_lines[..count].join("")
    }
  )
}

test "on a live pipe, the tool exits once the row that's the stop is whole" with scenarios {
  with_tool(
    () => for (until, last_row, stdout) in [
      ("0.00022", "0.000346999,0,1\r\n", warm_csv_line),
      ("0.000346999", "0.000346999,0,1\r\n", warm_csv_line),
      ("0.000347", "0.000600000,1,0\n", warm_csv_line),
      ("0.0006", "0.000600000,1,0\n", warm_csv_line),
      ("0.000600001", "0.001000000,1,0\n", two_lines),
    ] {
      before = live_csv.cut_text(last_row).0
      process = start_command("--format csv --until {until}")
      process.type_bytes(before + last_row[..last_row.size - 1])
      expect process.wait_for_exit(1s) is none

      process.type_bytes("\n")
      expect process.wait_for_exit(1s) == 0
      expect process.stdout() == stdout
    }
  )
}

test "a clock that never rests doesn't keep --until waiting" with scenarios {
  with_tool(() => {
    process = start_command("--rate 1000000 --gap 5us --until 0.00001")
    process.type_bytes(repeated([0, clock_high | data_high], 125))
    expect process.wait_for_exit(1s) == 1
    expect process.stdout()
      == "0.000001000  -        -                     -  broken: too many edges (249, not 48)\n"
  })
}

test "a frame that's still going 48 gaps after --until has just its edges so far" with scenarios {
  trace = short_rest + repeated([clock_high | data_high, data_high], 200)
  stdout = "0.000010000  -        -                     -  broken: too many edges (250, not 48)\n"
  with_tool(() => {
    expect run_with_short_gap(trace, "--until 0.00002") == CommandResult { exit_code: 1, stdout }
  })
}

fn levels_of(samples: [u8], channel: Channel) -> List<u8> {
  samples.map(sample => (sample >> channel) & 1)
}

// What --until should give for a capture, from the tool's answer without it. This follows the words
// of README.md, by which no frame is followed for more than 48 gaps.
fn model_until(capture: Capture, limit: Int) -> CommandResult {
  followed = capture.samples.first_items(limit + 48 * 1000)
  usual = run_on(Pipe { pieces: [followed] }, "--rate 1000000000 {capture.options()}")
  lines = usual.stdout.lines().filter(line => line[..11] < in_seconds(limit))
  edge_count = lines.sum(line => line.cut('(').1?.cut(',').0.to_int() else 48)
  clock_levels = levels_of(followed, capture.clock)
  edges = List
    .filled_by(followed.size, at => at)
    .filter(at => at > 0 and clock_levels[at] != clock_levels[at - 1])
  checked_size = if edge_count == 0 { limit } else { max(limit, edges[edge_count - 1] + 1) }
  levels = Set.of(levels_of(capture.samples.first_items(checked_size), capture.data))
  stderr = if lines.is_empty() {
    "halfdecode: no frames: the clock, on channel {capture.clock}, never changes before --until\n"
  } else if levels.size < 2 {
    "halfdecode: the data, on channel {capture.data}, never changes before --until\n"
  } else {
    ""
  }

  is_cut_by_start =
    lines.first() is some(first) and first.contains("too few") and first[..11] < in_seconds(1000)
  counted = lines[Int(is_cut_by_start)..]
  is_clean = not counted.is_empty() and counted.all(line => line.ends_with(" ok"))
  CommandResult {
    exit_code: if stderr == "" and is_clean { 0 } else { 1 },
    stdout: lines.map(line => "{line}\n").join(""),
    stderr,
  }
}

fn check_until(bursts: [Burst], start: Int, seed: u64) {
  var rng = random.new(seed)
  capture = draw_capture(bursts, start, edit rng)

  // Half of the times are within a sample of a row, and so mostly inside a frame.
  near_a_row = capture.row_ends[rng.below(capture.rows.size)] - rng.below(2)
  limit = if rng.below(2) == 0 { near_a_row } else { rng.below(capture.samples.size + 2) }
  expected = model_until(capture, limit)

  raw = capture.samples.chunks(1 + rng.below(5000)).map(piece => copy piece)
  expect run_on(
    Pipe { pieces: raw },
    "--rate 1000000000 {capture.options()} --until {in_seconds(limit)}",
  ) == expected

  csv = capture.rows.join("").bytes.chunks(1 + rng.below(5000)).map(piece => copy piece)
  expect run_on(
    Pipe { pieces: csv },
    "--format csv {capture.options()} --until {in_seconds(start + limit)}",
  ) == CommandResult { ..expected, stdout: moved_by(start, expected.stdout) }
}

test "--until keeps just the earlier lines, for raw and CSV, however the bytes arrive" (
  bursts: [Burst],
  start: i32,
  seed: u64,
) {
  check_until(bursts, start, seed)
}

test "frames that run together for over 48 gaps end at the same edge in raw and CSV" {
  check_until(List.filled(each(55, 200), Burst { length: :whole, rest: 0 }), 0, 8)
}
