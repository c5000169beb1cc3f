// These tests run the real main on a simulated machine.
import server/scenarios { CommandResult, run_command, start_command }

// Returns a trace of clock pulses that carry these bits, and then a rest of 100 samples. The clock
// is channel 0 and the data is channel 1, which holds still through each pulse.
fn pulses(bits: Int, count: Int = 24) -> List<u8> {
  var samples = List<u8>()
  for bit in reverse 0..count {
    data = u8((bits >> bit) & 1) * 2
    samples.extend([data, data + 1, data + 1, data])
  }

  samples + List.filled(100, u8(0))
}

fn with_tool(scene: fn()) { scenarios.run(main, autostart: false, scene) }

const warm = "0.000001000  rising   0x4d60             21.5  ok\n"

test "it reads a file or standard input" with scenarios {
  with_tool(() => {
    scenarios.write_file("in", pulses(0x00_4d60))
    expect run_command("--rate 1000000 in") == CommandResult { stdout: warm }
    expect run_command("--rate 1000000", input: pulses(0x00_4d60)) == CommandResult { stdout: warm }
    expect run_command("--rate 1000000 -", input: pulses(0x00_4d60))
      == CommandResult { stdout: warm }
  })
}

test "a fault makes the exit code 1, and the frames after it are still decoded" with scenarios {
  samples =
    pulses(0x01_7e00) + pulses(0, 23) + pulses(0, 25) + pulses(0x03_4d60) + pulses(0x02_c900)
  expected = """
    0.000001000  falling  0x7e00                -  sensor fault: NaN
    0.000197000  -        -                     -  broken: too few edges (46, not 48)
    0.000389000  -        -                     -  broken: too many edges (50, not 48)
    0.000589000  -        -                     -  broken: unknown clock mode (status 0x03)
    0.000785000  shifted  0xc900              -10  ok

    """
  with_tool(() => {
    expect run_command("--rate 1000000", input: samples)
      == CommandResult { exit_code: 1, stdout: expected }
  })
}

test "the channels can be chosen" with scenarios {
  samples = pulses(0x00_4d60).map(sample => (sample & 1) * 128 + (sample & 2) * 4 + 0b0101_0011)
  with_tool(() => {
    expect run_command("--rate 1000000 --clock 7 --data 3", input: samples)
      == CommandResult { stdout: warm }
  })
}

test "frames that are closer than the gap run together" with scenarios {
  samples = pulses(0x00_4d60) + pulses(0x00_4d60)  // Their edges are 102 samples apart.
  with_tool(() => {
    expect run_command("--rate 1000000 --gap 102us", input: samples).stdout
      == warm + "0.000197000  rising   0x4d60             21.5  ok\n"
    expect run_command("--rate 1000000 --gap 103us", input: samples).stdout
      == "0.000001000  -        -                     -  broken: too many edges (96, not 48)\n"
  })
}

test "a capture that starts or stops inside a frame breaks that frame" with scenarios {
  samples = pulses(0x00_4d60) + pulses(0x00_4d60)
  with_tool(() => {
    expect run_command("--rate 1000000", input: samples[1..196 + 95]).stdout.lines() == [
      "0.000002000  -        -                     -  broken: too few edges (47, not 48)",
      "0.000196000  -        -                     -  broken: too few edges (47, not 48)",
    ]

    // With all of its edges, it's whole, even with no rest before or after it.
    expect run_command("--rate 1000000", input: samples[..96]) == CommandResult { stdout: warm }
  })
}

test "a trace with no frames isn't a success" with scenarios {
  stderr = "halfdecode: no frames: the clock, on channel 5, never changes\n"
  with_tool(() => {
    expect run_command("--rate 1000000 --clock 5") == CommandResult { exit_code: 1, stderr }
    expect run_command("--rate 1000000 --clock 5", input: pulses(0))
      == CommandResult { exit_code: 1, stderr }
  })
}

table Mistake     | arguments: Str                        | message: Str {
  no_rate         | ""                                    | "--rate"
  zero_rate       | "--rate 0"                            | "must be at least 1"
  no_such_channel | "--rate 1000000 --data 8"             | "must be from 0 to 7"
  same_channel    | "--rate 1000000 --clock 1"            | "must be different channels"
  short_gap       | "--rate 10000"                        | "longer than one sample"
  long_gap        | "--rate 9000000000000000000 --gap 1h" | "to count at this --rate"
  no_such_file    | "--rate 1000000 x"                    | "\"x\": no such file or folder"
}

test "a wrong command line exits with 2, and says why" with scenarios {
  with_tool(
    () => for mistake in Mistake.all {
      outcome = run_command(mistake.arguments, input: pulses(0))
      expect outcome.exit_code == 2 and outcome.stdout == ""
      expect outcome.stderr.contains(mistake.message)
    }
  )
}

test "a reader that goes away ends the tool with 141" with scenarios {
  with_tool(() => {
    scenarios.write_file("in", pulses(0))
    process = start_command("--rate 1000000 in")
    process.close_output()
    expect process.wait_for_exit(1m) == 141
  })
}
