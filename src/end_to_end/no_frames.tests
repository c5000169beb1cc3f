// A trace whose clock never changes.
import server/scenarios { CommandResult, run_command }
import ../main { run_with_short_gap, with_tool }
import ./fixtures { cold_then_nan }
import ./traces { csv_header, short_rest, silent_trace }

const no_frames_yet =
  "halfdecode: no frames: the clock, on channel 0, never changes before --until\n"

test "a trace with no frames isn't a success" with scenarios {
  stderr = "halfdecode: no frames: the clock, on channel 5, never changes\n"
  with_tool(() => {
    expect run_command("--rate 1000000 --clock 5") == CommandResult { exit_code: 1, stderr }
    expect run_command("--rate 1000000 --clock 5", input: silent_trace)
      == CommandResult { exit_code: 1, stderr }
  })
}

test "a trace with no frames is told only of its clock" with scenarios {
  with_tool(() => {
    expect run_with_short_gap(short_rest) == CommandResult {
      exit_code: 1,
      stderr: "halfdecode: no frames: the clock, on channel 0, never changes\n",
    }
  })
}

test "a CSV with no rows, or whose clock holds still, has no frames" with scenarios {
  stderr = "halfdecode: no frames: the clock, on channel 0, never changes\n"
  with_tool(
    () => for input in ["", csv_header, "0,1,1", "0,1,0\n1,1,1\n"] {
      expect run_command("--format csv", input) == CommandResult { exit_code: 1, stderr }
    }
  )
}

test "with no frames before --until, the message names the option" with scenarios {
  with_tool(() => {
    scenarios.write_file("trace.bin", cold_then_nan)
    scenarios.write_file("empty.csv", "")
    for arguments in [
      "--rate 1000000 --gap 5us --until 0 trace.bin",
      "--rate 1000000 --gap 5us --until -9999999.9999999999 trace.bin",
      "--until 2 empty.csv",
    ] {
      expect run_command(arguments) == CommandResult { exit_code: 1, stderr: no_frames_yet }
    }
  })
}
