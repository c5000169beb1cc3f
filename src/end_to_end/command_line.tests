// The options, the help and the choice of a format.
import server/scenarios { CommandResult, run_command }
import ../main { with_tool }
import ./fixtures { bench_csv, bench_lines, two_frames_csv }
import ./traces { clock_high, pressure_frame, rest, short_rest, silent_trace, three_readings }

table Mistake     | arguments: Str                        | message: Str {
  no_rate         | ""                                    | "--rate"
  zero_rate       | "--rate 0"                            | "must be at least 1"
  no_such_channel | "--rate 1000000 --data 8"             | "must be from 0 to 7"
  same_channel    | "--rate 1000000 --clock 1"            | "must be different channels"
  short_gap       | "--rate 10000"                        | "longer than one sample"
  long_gap        | "--rate 9000000000000000000 --gap 1h" | "to count at this --rate"
  no_such_format  | "--format vcd"                        | "one of raw, csv"
  raw_and_no_rate | "--format raw x.csv"                  | "--rate is needed"
  csv_and_rate    | "--format csv --rate 1000000000"      | "--rate can't be used with CSV"
  long_csv_gap    | "--format csv --gap 300y"             | "to count in nanoseconds"
  no_such_csv     | "x.csv"                               | "\"x.csv\": no such file or folder"
  no_such_file    | "--rate 1000000 x"                    | "\"x\": no such file or folder"
}

test "a wrong command line exits with 2, and says why" with scenarios {
  with_tool(
    () => for mistake in Mistake.all {
      outcome = run_command(mistake.arguments, input: silent_trace)
      expect outcome.exit_code == 2 and outcome.stdout == ""
      expect outcome.stderr.contains(mistake.message)
    }
  )
}

test "help that can be written is printed whole, with exit code 0" with scenarios {
  help = """
    usage: halfdecode [options] [TRACE]
    Decodes a logic analyzer's trace of the sensor, and prints a line for each frame.
    A raw trace has a byte for each sample. CSV has an optional header, and a row for each change,
    such as -0.0002,1,0: a time in seconds, and then channel 0, channel 1 and so on.
      TRACE            the trace's file; standard input if it's left out
      --format FORMAT  csv by default if TRACE ends in .csv, and otherwise raw (one of raw, csv)
      --rate HZ        samples per second, which raw requires and csv refuses
      --clock N        the clock's channel, from 0 to 7 (0 by default)
      --data N         the data's channel, from 0 to 7 (1 by default)
      --gap TIME       the clock's rest that ends a frame, a whole number of microseconds (0.1ms by default)
      --until SECONDS  decode just the frames that begin before this time, such as 2 or -0.25, and exit
      -h, --help

    """
  with_tool(() => {
    for arguments in ["--help", "-h", "--gap 1.5us --help"] {
      expect run_command(arguments) == CommandResult { stdout: help }
    }
  })
}

const gap_refusal = CommandResult {
  exit_code: 2,
  stderr: "halfdecode: --gap must be a whole number of microseconds, with a unit, such as 20us or 2ms"
    + " (see --help)\n",
}

test "the refusal of a gap and the help both ask for whole microseconds" with scenarios {
  with_tool(() => {
    for gap in ["1.5us", "500ns", "0.0015ms", "20", "soon"] {
      expect run_command("--rate 24000000 --gap {gap}", input: three_readings) == gap_refusal
    }

    expect run_command("--help").stdout.contains("a whole number of microseconds")
  })
}

// One length of time, in each unit.
fn spellings_of(nanoseconds: Int) -> List<Text> {
  [
    "{nanoseconds}ns",
    "{nanoseconds / 1000}.{(nanoseconds % 1000).zero_pad(3)}us",
    "{nanoseconds / 1_000_000}.{(nanoseconds % 1_000_000).zero_pad(6)}ms",
    "0.{nanoseconds.zero_pad(9)}s",
  ]
}

type Microseconds = Int where 1 <= it <= 2000

type Fraction = Int where 1 <= it <= 999  // In nanoseconds.

test "in any unit, a gap means what it says or is refused for its fraction" (
  whole: Microseconds,
  fraction: Fraction,
) with scenarios {
  // There are two samples in a microsecond. The second edge is a sample too soon to start a frame,
  // and the third is just late enough.
  trace = rest(1) + rest(2 * whole - 1, clock_high) + rest(2 * whole) + [clock_high]
  with_tool(() => {
    for gap in spellings_of(whole * 1000) {
      lines = run_command("--rate 2000000 --gap {gap}", input: trace).stdout.lines()
      expect lines.map(line => line.cut('(').1 else "") == ["2, not 48)", "1, not 48)"]
    }

    for gap in spellings_of(whole * 1000 - fraction) {
      expect run_command("--rate 2000000 --gap {gap}", input: trace) == gap_refusal
    }
  })
}

test "an --until that isn't written like a CSV's time is refused" with scenarios {
  refusal = CommandResult {
    exit_code: 2,
    stderr: "halfdecode: --until must be in seconds, such as 2 or -0.25, with 1 to 7 digits before any point (see --help)\n",
  }

  with_tool(
    () => for time in [
      "2s", "1e-3", ".5", "-.5", "2.", "+2", "10000000", "1,5", "-", "''", "' 2'",
    ] {
      expect run_command("--format csv --until {time}", input: two_frames_csv) == refusal
    }
  )
}

test "a file is CSV if its name ends in .csv, or if --format says so" with scenarios {
  with_tool(() => {
    for name in ["bench.csv", "bench.CsV", ".csv", "bench.txt"] {
      scenarios.write_file("./{name}", bench_csv)
    }

    for arguments in ["bench.csv", "bench.CsV", ".csv", "--format csv bench.txt"] {
      expect run_command(arguments) == CommandResult { stdout: bench_lines }
    }

    expect run_command("--format csv", input: bench_csv) == CommandResult { stdout: bench_lines }
    expect run_command("--rate 1000000 bench.csv") == CommandResult {
      exit_code: 2,
      stderr: "halfdecode: --rate can't be used with CSV, which has its own times (see --help)\n",
    }
  })
}

test "anything else is raw, and so is a .csv file if --format says so" with scenarios {
  trace = short_rest + pressure_frame + short_rest
  stdout = "0.000010000  falling  0x63e9           1012.5  ok\n"
  with_tool(() => {
    for name in ["misnamed.csv", "csv", "a.csv.bin"] { scenarios.write_file("./{name}", trace) }
    for arguments in [
      "--format raw --rate 1000000 misnamed.csv",
      "--rate 1000000 csv",
      "--rate 1000000 a.csv.bin",
    ] {
      expect run_command(arguments) == CommandResult { stdout }
    }

    for arguments in ["", "-", "csv", "a.csv.bin"] {
      expect run_command(arguments, input: bench_csv)
        == CommandResult { exit_code: 2, stderr: "halfdecode: --rate is needed (see --help)\n" }
    }
  })
}
