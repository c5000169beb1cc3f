// These tests run the real main on a simulated machine.
import random
import system { FakeDisk, FakeEnv, FakeLog, FakeStdout }
import server/scenarios { CommandResult, run_command, start_command }
import ./end_to_end/drawn_captures { Burst, Capture, draw_capture, moved_by }
import ./end_to_end/fixtures {
  bench_csv, bench_lines, cold_then_nan, live_csv, three_frames, three_lines, two_frames_csv,
  two_lines, warm, warm_csv_line,
}
import ./end_to_end/traces {
  clock_high, csv_header, data_high, falling, frame, in_seconds, nan_frame, pressure_frame,
  repeated, rising, rows_of, shifted, silent_trace, three_readings, timed, warm_frame, warm_rows,
  warm_trace,
}
import ./scanner { Channel }

pub fn with_tool(scene: fn()) { scenarios.run(main, autostart: false, scene) }

test "it reads a file or standard input" with scenarios {
  with_tool(() => {
    scenarios.write_file("in", warm_trace)
    expect run_command("--rate 1000000 in") == CommandResult { stdout: warm }
    expect run_command("--rate 1000000", input: warm_trace) == CommandResult { stdout: warm }
    expect run_command("--rate 1000000 -", input: warm_trace) == CommandResult { stdout: warm }
  })
}

pub fn run_with_short_gap(trace: [u8], options: Str = "") -> CommandResult {
  run_command("--rate 1000000 --gap 5us {options}", input: trace)
}

test "a reader that goes away ends the tool with 141" with scenarios {
  with_tool(() => {
    scenarios.write_file("in", silent_trace)
    process = start_command("--rate 1000000 in")
    process.close_output()
    expect process.wait_for_exit(1m) == 141
    expect process.stderr() == ""
  })
}

// Standard input that arrives in these pieces, and then ends or fails.
pub shared type Pipe { pub pieces: List<List<u8>>, pub is_broken: Bool = false }

pub const broken_pipe_message = "halfdecode: \"standard input\": access is denied\n"

Pipe is Stdin {
  fn read(edit self, max_bytes: Int) -> Stdin.read {
    @pieces.retain(piece => not piece.is_empty())
    if @pieces.is_empty() {
      return if @is_broken { :failed(:denied) } else { :closed }
    }

    remainder = @pieces[0].split_off(min(max_bytes, @pieces[0].size))
    :ok(replace(edit @pieces[0], remainder))
  }

  fn read_into(edit self, edit into: [u8]) -> Stdin.read_into {
    match @read(into.size) {
      :ok(piece) => {
        for at, sample in piece { into[at] = sample }
        :ok(piece.size)
      }
      :failed(reason) => :failed(reason)
      else => :closed
    }
  }

  fn open_file(edit self) -> Stdin.open_file { :stream }
  fn stat_file(self) -> Stdin.stat_file { :stream }
}

// A scene's input can't fail, so this calls main directly.
pub fn run_on(take pipe: Pipe, arguments: Str = "--rate 1000000") -> CommandResult {
  var env = FakeEnv.new(), stdout = FakeStdout.new(), log = FakeLog.new(), exit_code = 0
  env.arguments = arguments.words().map(word => "{word}")
  with Env = take env, Stdin = take pipe, Stdout, Console = edit stdout, Log = edit log {
    with Fs, Disk, FileInfo = FakeDisk.new() { exit_code = main() }
  }

  stderr = log.lines.map(line => "{line}\n").join("")
  CommandResult { exit_code, stdout: stdout.out.utf8_lossy(), stderr }
}

test "the lines are the same wherever a read ends" {
  for cut in 0..=three_frames.size {
    expect run_on(Pipe { pieces: [three_frames[..cut], three_frames[cut..]] })
      == CommandResult { exit_code: 1, stdout: three_lines.join("") }
  }
}

test "on a live pipe, a frame has its line as soon as a rest ends it" with scenarios {
  with_tool(() => {
    process = start_command("--rate 1000000")
    var sent = 0
    for n, last_edge in [95, 299, 495] {
      // The next sample could still be one of this frame's edges.
      process.type_bytes(three_frames[sent..last_edge + 99])
      expect process.wait_for_exit(1s) is none
      expect process.stdout() == three_lines[..n].join("")

      sent = last_edge + 100
      process.type_bytes(three_frames[sent - 1..sent])
      expect process.wait_for_exit(1s) is none
      expect process.stdout() == three_lines[..n + 1].join("")
    }

    process.signal(:int)
    expect process.wait_for_exit(1s) == 130
    expect process.stdout() == three_lines.join("")
  })
}

test "after a failed read, just the frames that a rest had ended have lines" {
  for cut in 0..=three_frames.size {
    ended = [95, 299, 495].count(last_edge => cut - last_edge >= 100)
    expect run_on(Pipe { pieces: [three_frames[..cut]], is_broken: true }) == CommandResult {
      exit_code: 2,
      stdout: three_lines[..ended].join(""),
      stderr: broken_pipe_message,
    }
  }
}

test "whichever call the disk fails, the user gets the first lines and is told" with scenarios {
  // Each frame is in a piece of its own.
  quiet = List.filled(20_000, u8(0))
  samples = warm_trace + quiet + warm_trace + quiet + warm_trace
  lines = ["0.000001000", "0.020197000", "0.040393000"].map(time => time + warm[11..])
  with_tool(() => {
    scenarios.write_file("in", samples)
    var endings = List<(Int, Int)>()  // How many lines, and the exit code.
    for calls in 0..20 {
      scenarios.main_host().edit_disk(disk => { disk.failing_calls = [calls] })
      outcome = run_command("--rate 1000000 in")
      count = outcome.stdout.lines().size
      expect outcome.stdout == lines[..count].join("")
      has_failed = scenarios.main_host().edit_disk(disk => disk.failing_calls.is_empty())
      expect outcome.exit_code == if has_failed { 2 } else { 0 }
      expect outcome.stderr.starts_with(`halfdecode: "in": `) == has_failed
      endings.push_unique((count, outcome.exit_code))
    }

    expect endings == [(0, 2), (1, 2), (2, 2), (3, 2), (3, 0)]
  })
}

test "a read of a file that wasn't cut keeps its own reason for failing" with scenarios {
  with_tool(() => {
    scenarios.write_file("in", warm_trace)
    for reason in system.FsError.all {
      Disk.read_at_yielding.answer_next(:failed(reason))
      expect run_command("--rate 1000000 in")
        == CommandResult { exit_code: 2, stderr: "halfdecode: {io.error("in", reason)}\n" }
    }
  })
}

test "a line has the file's own time, from before the trigger to long after" with scenarios {
  var lines: List<Text> = [
    "\u{feff}# Exported",
    "",
    "Time[s], CH0, CH1",
    "-1.000000000000000, 1, 0",
  ]
  for row in timed(-416_666, frame(shifted, 0x3c00, rests_high: true)) {
    lines.push("{in_seconds(row.time)}666666, {row.clock}, {row.data}")
  }

  for row in timed(0, frame(rising, 0xc000, rests_high: true)) {
    lines.push("{in_seconds(row.time)}000000, {row.clock}, {row.data}")
  }

  lines.push("; much later")
  for row in timed(9_999_999_123_456_789, frame(falling, 0x7bff, rests_high: true)) {
    lines.push(" {in_seconds(row.time)}9 , {row.clock} , {row.data} ")
  }

  stdout = """
    -0.000416667  shifted  0x3c00                1  ok
    0.000000000  rising   0xc000               -2  ok
    9999999.123456789  falling  0x7bff            65504  ok

    """
  with_tool(() => {
    expect run_command("--format csv", input: lines.join("\r\n")) == CommandResult { stdout }
  })
}

test "in CSV, a rest of the gap ends a frame, and one a nanosecond shorter doesn't" with scenarios {
  input = "5.000000000,0,0\n"
    + rows_of(5_000_001_000, nan_frame)
    + rows_of(5_000_068_000, warm_frame)
    + rows_of(5_000_134_999, warm_frame)
  stdout = """
    5.000001000  rising   0x7e00                -  sensor fault: NaN
    5.000068000  -        -                     -  broken: too many edges (96, not 48)

    """
  with_tool(() => {
    expect run_command("--format csv --gap 20us", input) == CommandResult { exit_code: 1, stdout }
  })
}

test "at a bad line, just the frames that a rest had ended have lines" with scenarios {
  repeated_time =
    "{csv_header}\n{warm_rows}{rows_of(600_000, pressure_frame)}0.0006470009,0,1\n0.002,0,1\n"
  with_tool(() => {
    expect run_command("--format csv", input: repeated_time) == CommandResult {
      exit_code: 2,
      stdout: warm_csv_line,
      stderr: "halfdecode: line 100: the time must be later than the previous row's, in whole nanoseconds\n",
    }

    scenarios.write_file("cut.csv", csv_header + warm_rows + "0.000347000,0,1\n0.000600000,1")
    expect run_command("cut.csv") == CommandResult {
      exit_code: 2,
      stdout: warm_csv_line,
      stderr: "halfdecode: line 52: the first row has 3 fields, and this one has 2\n",
    }
  })
}

test "a bad line's own time doesn't end a rest, and its message is the only one" with scenarios {
  with_tool(() => {
    for (arguments, input, message) in [
      ("", warm_rows + "1,0,x\n2,0,1", "line 50: channel 1 must be 0 or 1"),
      ("", warm_rows + "1,0,1".pad_end(4097), "line 50: it has more than 4096 bytes"),
      ("--data 2", bench_csv, "line 2: there's no field for channel 2"),
      (
        "",
        "0,0,0\n1e-3,1,0",
        "line 2: the time must be in seconds, such as -0.25, with 1 to 7 digits before any point",
      ),
    ] {
      expect run_command("--format csv {arguments}", input)
        == CommandResult { exit_code: 2, stderr: "halfdecode: {message}\n" }
    }
  })
}

// The lines that are due once this much of `live_csv` has been read.
fn live_lines(size: Size) -> Text {
  ended = ["0.000346999,0,1\r\n", "0.001000000,1,0\n"].count(row => live_csv[..size].contains(row))
  bench_lines.lines()[..ended].map(line => "{line}\n").join("")
}

test "a CSV's lines are the same wherever a read ends" {
  for cut in 0..=live_csv.size {
    pieces: List<List<u8>> = [live_csv.bytes[..cut], live_csv.bytes[cut..]]
    expect run_on(Pipe { pieces }, "--format csv") == CommandResult { stdout: bench_lines }
  }
}

test "after a failed read of a CSV, only its whole rows count" {
  for cut in 0..=live_csv.size {
    expect run_on(Pipe { pieces: [live_csv.bytes[..cut]], is_broken: true }, "--format csv")
      == CommandResult { exit_code: 2, stdout: live_lines(cut), stderr: broken_pipe_message }
  }
}

test "on a live pipe, a frame has its line once a whole row completes its rest" with scenarios {
  with_tool(() => {
    process = start_command("--format csv")
    for sent in 1..=live_csv.size {
      process.type_bytes(live_csv.bytes[sent - 1..sent])
      expect process.wait_for_exit(1s) is none
      expect process.stdout() == live_lines(sent)
    }

    // A bad line doesn't wait for more input either.
    process.type_bytes("1,0,2\n")
    expect process.wait_for_exit(1s) == 2
    expect process.stdout() == live_lines(live_csv.size)
  })
}

test "a reader that goes away during a CSV ends the tool with 141" with scenarios {
  with_tool(() => {
    scenarios.write_file("in.csv", bench_csv + "bad")
    process = start_command("in.csv")
    process.close_output()
    expect process.wait_for_exit(1m) == 141
    expect process.stderr() == ""
  })
}

test "a CSV gives what its raw trace does, with the times moved" (
  bursts: [Burst],
  start: i32,
  seed: u64,
) {
  var rng = random.new(seed)
  capture = draw_capture(bursts, start, edit rng)
  raw = run_on(Pipe { pieces: [capture.samples] }, "--rate 1000000000 {capture.options()}")
  pieces = capture.rows.join("").bytes.chunks(1 + rng.below(5000)).map(piece => copy piece)
  expect run_on(Pipe { pieces }, "--format csv {capture.options()}")
    == CommandResult { ..raw, stdout: moved_by(start, raw.stdout) }
}

test "a bad line stops a CSV as a failed read stops its raw trace" (
  bursts: [Burst],
  start: i32,
  seed: u64,
) {
  var rng = random.new(seed)
  capture = draw_capture(bursts, start, edit rng)
  good = 1 + rng.below(capture.rows.size)
  bad_lines: List<Text> = [
    capture.rows[good - 1],
    "9,0,0\n",
    "9{",x".repeat(8)}\n",
    "9e0{",0".repeat(8)}\n",
    "#".repeat(4097 + rng.below(8)),
  ]

  file = capture.rows[..good].join("") + bad_lines[rng.below(5)] + capture.rows[good..].join("")
  outcome = run_on(Pipe { pieces: [file.bytes] }, "--format csv {capture.options()}")
  cut_trace = Pipe { pieces: [capture.samples[..capture.row_ends[good - 1]]], is_broken: true }
  raw = run_on(cut_trace, "--rate 1000000000 {capture.options()}")
  expect outcome.exit_code == 2 and outcome.stdout == moved_by(start, raw.stdout)
  expect outcome.stderr.starts_with("halfdecode: line {good + 1}: ")
    and outcome.stderr.count("\n") == 1
}

const cold_line = "0.000010000  shifted  0xc920           -10.25  ok\n"

test "--until leaves out the faults and the bad line at the end of a capture" with scenarios {
  with_tool(() => {
    scenarios.write_file(
      "off.csv",
      two_frames_csv + rows_of(1_000_000, nan_frame) + "0.001400000,1,0\n0.0015,",
    )
    expect run_command("--until 0.0009 off.csv") == CommandResult { stdout: two_lines }
  })
}

test "--until is rounded down, and a frame at just that time gets no line" with scenarios {
  with_tool(() => {
    expect run_with_short_gap(cold_then_nan, "--until 0.0000780009")
      == CommandResult { stdout: cold_line }
    expect run_with_short_gap(cold_then_nan, "--until 0.000078001") == CommandResult {
      exit_code: 1,
      stdout: cold_line + "0.000078000  rising   0x7e00                -  sensor fault: NaN\n",
    }
  })
}

test "--until is on the scale of a CSV's own times, and may be negative" with scenarios {
  input = "-1.000000000,0,0\n"
    + rows_of(-900_000, nan_frame)
    + rows_of(-500_000, frame(shifted, 0x3c00))
    + rows_of(-100_000, warm_frame)
  stdout = """
    -0.000900000  rising   0x7e00                -  sensor fault: NaN
    -0.000500000  shifted  0x3c00                1  ok

    """
  with_tool(() => {
    expect run_command("--format csv --until -0.0002", input)
      == CommandResult { exit_code: 1, stdout }
  })
}

test "a bad line doesn't reach --until, whatever its time" with scenarios {
  input = two_frames_csv + "0.000800000,0,1\n0.001,x,1\n0.002,0,1\n"
  with_tool(() => {
    expect run_command("--format csv --until 0.0009", input) == CommandResult {
      exit_code: 2,
      stdout: two_lines,
      stderr: "halfdecode: line 100: channel 0 must be 0 or 1\n",
    }
  })
}

test "a trace that ends before --until gives its usual lines and exit code" with scenarios {
  with_tool(() => {
    expect run_command("--format csv --until 9999999", input: two_frames_csv + "0.000800000,0,1\n")
      == CommandResult { stdout: two_lines }

    // At the second rate, no trace could reach that time.
    for options in ["--rate 1000000 --gap 5us", "--rate 9000000000000000000 --gap 1us"] {
      input = three_readings[..100]
      expect run_command("{options} --until 9999999", input) == run_command(options, input)
    }
  })
}

// How many samples of `three_frames` have been read at the stop, and how many lines there are.
fn three_frames_stop(limit: Int) -> (Int, Int) {
  rest_ends = [(1, 195), (197, 399), (401, 595)]
    .filter(((start, _)) => start < limit)
    .map(((_, rest_end)) => rest_end)
  (max(limit + 1, rest_ends.last() else 0), rest_ends.size)
}

// The second frame looks whole after 48 of its edges, and the third is a NaN only once it's whole.
test "wherever --until falls, an earlier frame has its usual line, and only an earlier read fails" {
  for limit in 4..three_frames.size {
    arguments = "--rate 1000000 --until {in_seconds(limit * 1000)}"
    (stop, count) = three_frames_stop(limit)
    outcome = run_on(Pipe { pieces: [three_frames] }, arguments)
    expect outcome.stdout == three_lines[..count].join("")

    expect outcome.exit_code == if count == 1 { 0 } else { 1 }
    expect outcome.stderr == ""
    expect run_on(Pipe { pieces: [three_frames[..stop]], is_broken: true }, arguments) == outcome

    too_few = three_frames[..stop - 1]
    expect run_on(Pipe { pieces: [too_few], is_broken: true }, arguments)
      == run_on(Pipe { pieces: [too_few], is_broken: true })
  }
}

test "on a live pipe, the tool exits at the sample that's the stop" with scenarios {
  with_tool(
    () => for limit in [0, 50, 96, 194, 195, 197, 198, 293, 402] {
      (stop, count) = three_frames_stop(limit)
      process = start_command("--rate 1000000 --until {in_seconds(limit * 1000)}")
      process.type_bytes(three_frames[..stop - 1])
      expect process.wait_for_exit(1s) is none

      process.type_bytes(three_frames[stop - 1..stop])
      expect process.wait_for_exit(1s) == if count == 1 { 0 } else { 1 }
      expect process.stdout() == three_lines[..count].join("")
    }
  )
}

test "on a live pipe, the tool exits once the row that's the stop is whole" with scenarios {
  with_tool(
    () => for (until, last_row, stdout) in [
      ("0.00022", "0.000346999,0,1\r\n", warm_csv_line),
      ("0.000346999", "0.000346999,0,1\r\n", warm_csv_line),
      ("0.000347", "0.000600000,1,0\n", warm_csv_line),
      ("0.0006", "0.000600000,1,0\n", warm_csv_line),
      ("0.000600001", "0.001000000,1,0\n", two_lines),
    ] {
      before = live_csv.cut_text(last_row).0
      process = start_command("--format csv --until {until}")
      process.type_bytes(before + last_row[..last_row.size - 1])
      expect process.wait_for_exit(1s) is none

      process.type_bytes("\n")
      expect process.wait_for_exit(1s) == 0
      expect process.stdout() == stdout
    }
  )
}

test "a clock that never rests doesn't keep --until waiting" with scenarios {
  with_tool(() => {
    process = start_command("--rate 1000000 --gap 5us --until 0.00001")
    process.type_bytes(repeated([0, clock_high | data_high], 125))
    expect process.wait_for_exit(1s) == 1
    expect process.stdout()
      == "0.000001000  -        -                     -  broken: too many edges (249, not 48)\n"
  })
}

test "a bad line after --until's time counts if a frame is still under way" {
  arguments = "--format csv --until 0.00022"
  expect run_on(Pipe { pieces: [(warm_rows + "0.000346998,0,1\nx\n").bytes] }, arguments)
    == CommandResult {
      exit_code: 2,
      stderr: "halfdecode: line 51: the first row has 3 fields, and this one has 1\n",
    }

  expect run_on(Pipe { pieces: [(warm_rows + "0.000346999,0,1\nx\n").bytes] }, arguments)
    == CommandResult { stdout: warm_csv_line }
}

fn levels_of(samples: [u8], channel: Channel) -> List<u8> {
  samples.map(sample => (sample >> channel) & 1)
}

// What --until should give for a capture, from the tool's answer without it. This follows the words
// of README.md, by which no frame is followed for more than 48 gaps.
fn model_until(capture: Capture, limit: Int) -> CommandResult {
  followed = capture.samples.first_items(limit + 48 * 1000)
  usual = run_on(Pipe { pieces: [followed] }, "--rate 1000000000 {capture.options()}")
  lines = usual.stdout.lines().filter(line => line[..11] < in_seconds(limit))
  edge_count = lines.sum(line => line.cut('(').1?.cut(',').0.to_int() else 48)
  clock_levels = levels_of(followed, capture.clock)
  edges = List
    .filled_by(followed.size, at => at)
    .filter(at => at > 0 and clock_levels[at] != clock_levels[at - 1])
  checked_size = if edge_count == 0 { limit } else { max(limit, edges[edge_count - 1] + 1) }
  levels = Set.of(levels_of(capture.samples.first_items(checked_size), capture.data))
  stderr = if lines.is_empty() {
    "halfdecode: no frames: the clock, on channel {capture.clock}, never changes before --until\n"
  } else if levels.size < 2 {
    "halfdecode: the data, on channel {capture.data}, never changes before --until\n"
  } else {
    ""
  }

  is_cut_by_start =
    lines.first() is some(first) and first.contains("too few") and first[..11] < in_seconds(1000)
  counted = lines[Int(is_cut_by_start)..]
  is_clean = not counted.is_empty() and counted.all(line => line.ends_with(" ok"))
  CommandResult {
    exit_code: if stderr == "" and is_clean { 0 } else { 1 },
    stdout: lines.map(line => "{line}\n").join(""),
    stderr,
  }
}

fn check_until(bursts: [Burst], start: Int, seed: u64) {
  var rng = random.new(seed)
  capture = draw_capture(bursts, start, edit rng)

  // Half of the times are within a sample of a row, and so mostly inside a frame.
  near_a_row = capture.row_ends[rng.below(capture.rows.size)] - rng.below(2)
  limit = if rng.below(2) == 0 { near_a_row } else { rng.below(capture.samples.size + 2) }
  expected = model_until(capture, limit)

  raw = capture.samples.chunks(1 + rng.below(5000)).map(piece => copy piece)
  expect run_on(
    Pipe { pieces: raw },
    "--rate 1000000000 {capture.options()} --until {in_seconds(limit)}",
  ) == expected

  csv = capture.rows.join("").bytes.chunks(1 + rng.below(5000)).map(piece => copy piece)
  expect run_on(
    Pipe { pieces: csv },
    "--format csv {capture.options()} --until {in_seconds(start + limit)}",
  ) == CommandResult { ..expected, stdout: moved_by(start, expected.stdout) }
}

test "--until keeps just the earlier lines, for raw and CSV, however the bytes arrive" (
  bursts: [Burst],
  start: i32,
  seed: u64,
) {
  check_until(bursts, start, seed)
}

test "frames that run together for over 48 gaps are cut at the same edge in raw and CSV" {
  check_until(List.filled(each(55, 200), Burst { length: :whole, rest: 0 }), 0, 8)
}

// Runs a trace as it is and as CSV, and returns the answer that both give.
pub fn run_as_raw_and_csv(trace: [u8], options: Str) -> CommandResult {
  raw = run_on(Pipe { pieces: [trace] }, "--rate 1000000 --gap 5us {options}")
  expect run_on(Pipe { pieces: [rows_of(0, trace).bytes] }, "--format csv --gap 5us {options}")
    == raw
  raw
}
