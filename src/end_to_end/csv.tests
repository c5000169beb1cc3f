// A CSV's times and its bad lines.
import random
import server/scenarios { CommandResult, run_command }
import ../main { Pipe, run_on, with_tool }
import ./drawn_captures { Burst, draw_capture, moved_by }
import ./fixtures { bench_csv, warm_csv_line }
import ./traces {
  csv_header, falling, frame, in_seconds, nan_frame, pressure_frame, rising, rows_of, shifted,
  timed, warm_frame, warm_rows,
}

test "a line has the file's own time, from before the trigger to long after" with scenarios {
  var lines: List<Text> = [
    "\u{feff}# Exported",
    "",
    "Time[s], CH0, CH1",
    "-1.000000000000000, 1, 0",
  ]
  for row in timed(-416_666, frame(shifted, 0x3c00, rests_high: true)) {
    lines.push("{in_seconds(row.time)}666666, {row.clock}, {row.data}")
  }

  for row in timed(0, frame(rising, 0xc000, rests_high: true)) {
    lines.push("{in_seconds(row.time)}000000, {row.clock}, {row.data}")
  }

  lines.push("; much later")
  for row in timed(9_999_999_123_456_789, frame(falling, 0x7bff, rests_high: true)) {
    lines.push(" {in_seconds(row.time)}9 , {row.clock} , {row.data} ")
  }

  stdout = """
    -0.000416667  shifted  0x3c00                1  ok
    0.000000000  rising   0xc000               -2  ok
    9999999.123456789  falling  0x7bff            65504  ok

    """
  with_tool(() => {
    expect run_command("--format csv", input: lines.join("\r\n")) == CommandResult { stdout }
  })
}

test "in CSV, a rest of the gap ends a frame, and one a nanosecond shorter doesn't" with scenarios {
  input = "5.000000000,0,0\n"
    + rows_of(5_000_001_000, nan_frame)
    + rows_of(5_000_068_000, warm_frame)
    + rows_of(5_000_134_999, warm_frame)
  stdout = """
    5.000001000  rising   0x7e00                -  sensor fault: NaN
    5.000068000  -        -                     -  broken: too many edges (96, not 48)

    """
  with_tool(() => {
    expect run_command("--format csv --gap 20us", input) == CommandResult { exit_code: 1, stdout }
  })
}

test "a CSV gives what its raw trace does, with the times moved" (
  bursts: [Burst],
  start: i32,
  seed: u64,
) {
  var rng = random.new(seed)
  capture = draw_capture(bursts, start, edit rng)
  raw = run_on(Pipe { pieces: [capture.samples] }, "--rate 1000000000 {capture.options()}")
  pieces = capture.rows.join("").bytes.chunks(1 + rng.below(5000)).map(piece => copy piece)
  expect run_on(Pipe { pieces }, "--format csv {capture.options()}")
    == CommandResult { ..raw, stdout: moved_by(start, raw.stdout) }
}

test "at a bad line, just the frames that a rest had ended have lines" with scenarios {
  repeated_time =
    "{csv_header}\n{warm_rows}{rows_of(600_000, pressure_frame)}0.0006470009,0,1\n0.002,0,1\n"
  with_tool(() => {
    expect run_command("--format csv", input: repeated_time) == CommandResult {
      exit_code: 2,
      stdout: warm_csv_line,
      stderr: "halfdecode: line 100: the time must be later than the previous row's, in whole nanoseconds\n",
    }

    scenarios.write_file(
      "unfinished.csv",
      csv_header + warm_rows + "0.000347000,0,1\n0.000600000,1",
    )
    expect run_command("unfinished.csv") == CommandResult {
      exit_code: 2,
      stdout: warm_csv_line,
      stderr: "halfdecode: line 52: the first row has 3 fields, and this one has 2\n",
    }
  })
}

test "a bad line's own time doesn't end a rest, and its message is the only one" with scenarios {
  with_tool(() => {
    for (arguments, input, message) in [
      ("", warm_rows + "1,0,x\n2,0,1", "line 50: channel 1 must be 0 or 1"),
      ("", warm_rows + "1,0,1".pad_end(4097), "line 50: it has more than 4096 bytes"),
      ("--data 2", bench_csv, "line 2: there's no field for channel 2"),
      (
        "",
        "0,0,0\n1e-3,1,0",
        "line 2: the time must be in seconds, such as -0.25, with 1 to 7 digits before any point",
      ),
    ] {
      expect run_command("--format csv {arguments}", input)
        == CommandResult { exit_code: 2, stderr: "halfdecode: {message}\n" }
    }
  })
}

test "a line of 4,096 bytes may have a byte order mark and a CR too, and a longer one is bad"
    with scenarios {
  longest = "\u{feff}" + "# Exported".pad_end(4096) + "\r\n"
  too_long = "0.001,0,0".pad_end(4097) + "\n"
  with_tool(() => {
    scenarios.write_file("long.csv", "{longest}{csv_header}{warm_rows}0.000500000,0,1\n{too_long}")
    expect run_command("long.csv") == CommandResult {
      exit_code: 2,
      stdout: warm_csv_line,
      stderr: "halfdecode: line 53: it has more than 4096 bytes\n",
    }
  })
}

test "a bad line stops a CSV as a failed read stops its raw trace" (
  bursts: [Burst],
  start: i32,
  seed: u64,
) {
  var rng = random.new(seed)
  capture = draw_capture(bursts, start, edit rng)
  good = 1 + rng.below(capture.rows.size)
  bad_lines: List<Text> = [
    capture.rows[good - 1],
    "9,0,0\n",
    "9{",x".repeat(8)}\n",
    "9e0{",0".repeat(8)}\n",
    "#".repeat(4097 + rng.below(8)),
  ]

  file = capture.rows[..good].join("") + bad_lines[rng.below(5)] + capture.rows[good..].join("")
  outcome = run_on(Pipe { pieces: [file.bytes] }, "--format csv {capture.options()}")
  failing_trace = Pipe { pieces: [capture.samples[..capture.row_ends[good - 1]]], is_broken: true }
  raw = run_on(failing_trace, "--rate 1000000000 {capture.options()}")
  expect outcome.exit_code == 2 and outcome.stdout == moved_by(start, raw.stdout)
  expect outcome.stderr.starts_with("halfdecode: line {good + 1}: ")
    and outcome.stderr.count("\n") == 1
}
