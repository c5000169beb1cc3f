// The check for a data line that never changes, without `--until` and then with it.
import server/scenarios { CommandResult, run_command }
import ../main {
  Pipe, broken_pipe_message, run_as_raw_and_csv, run_on, run_with_short_gap, with_tool,
}
import ./fixtures { zero_line }
import ./traces {
  clock_high, csv_header, data_high, empty_pulses, in_seconds, repeated, rest, rows_of, short_rest,
  silent_frame, silent_trace, slowed, steady_warm_frame, three_readings, timed, warm_frame,
}

fn dead_data_message(channel: Int) -> Text {
  "halfdecode: the data, on channel {channel}, never changes\n"
}

const no_data_yet = "halfdecode: the data, on channel 1, never changes before --until\n"

test "a data line that never changes isn't a success, and its frames keep their lines"
    with scenarios {
  with_tool(() => {
    expect run_with_short_gap(three_readings, "--data 2") == CommandResult {
      exit_code: 1,
      stdout: zero_line("0.000010000") + zero_line("0.000068000") + zero_line("0.000126000"),
      stderr: dead_data_message(2),
    }

    channel_4_high = (short_rest + warm_frame + short_rest).map(sample => sample | (1 << 4))
    expect run_with_short_gap(channel_4_high, "--data 4") == CommandResult {
      exit_code: 1,
      stdout: "0.000010000  -        -                     -  broken: unknown clock mode (status 0xff)\n",
      stderr: dead_data_message(4),
    }

    // Other channels don't count.
    others_change = repeated([0, 1 << 2], 5) + silent_frame + repeated([1 << 3, 0], 5)
    expect run_with_short_gap(others_change) == CommandResult {
      exit_code: 1,
      stdout: zero_line("0.000010000"),
      stderr: dead_data_message(1),
    }
  })
}

test "a reading of 0 is good if the data changes in a rest, or at either end" with scenarios {
  with_tool(() => {
    expect run_with_short_gap(rest(10, data_high) + silent_frame + rest(10, data_high))
      == CommandResult { stdout: zero_line("0.000010000") }
    expect run_with_short_gap(short_rest + silent_frame + rest(150) + [data_high])
      == CommandResult { stdout: zero_line("0.000010000") }
    expect run_with_short_gap(rest(1, data_high) + rest(149) + silent_frame + short_rest)
      == CommandResult { stdout: zero_line("0.000150000") }
  })
}

test "a change of the data in any one sample is seen, wherever a read ends" {
  for at in 0..silent_trace.size {
    var samples = silent_trace
    samples[at] |= data_high
    for split in [0, at, at + 1] {
      expect run_on(Pipe { pieces: [samples[..split], samples[split..]] }).stderr == ""
    }
  }
}

test "a CSV's channels go by position, and its dead data line is reported" with scenarios {
  rows = timed(500_000_000, warm_frame)
    .map(row => "{in_seconds(row.time)},0,3.3{row.data},{row.clock}\n")
  with_tool(() => {
    scenarios.write_file(
      "LOOSE.CSV",
      "Time [s],Channel 5,Volts,Channel 7\n0,0,,0\n" + rows.join(""),
    )
    expect run_command("--clock 2 --data 0 LOOSE.CSV") == CommandResult {
      exit_code: 1,
      stdout: zero_line("0.500000000"),
      stderr: dead_data_message(0),
    }
  })
}

test "a failed read isn't blamed on the data line, which might have changed later" {
  expect run_on(Pipe { pieces: [silent_trace], is_broken: true })
    == CommandResult { exit_code: 2, stdout: zero_line("0.000001000"), stderr: broken_pipe_message }
}

test "a data line that first changes at --until is dead" with scenarios {
  zeros = rows_of(500_000_000, silent_frame)
  late = "{csv_header}0.000000000,0,0\n{zeros}2.000000000,0,1\n{rows_of(3_000_000_000, warm_frame)}"
  with_tool(() => {
    scenarios.write_file("late.csv", late)
    expect run_command("--until 2 late.csv")
      == CommandResult { exit_code: 1, stdout: zero_line("0.500000000"), stderr: no_data_yet }
    expect run_command("--until 2.000000001 late.csv")
      == CommandResult { stdout: zero_line("0.500000000") }
  })
}

test "a frame that's finished after --until shows that the data changed" with scenarios {
  stdout = "0.000010000  rising   0x4d60             21.5  ok\n"
  late_change = short_rest + steady_warm_frame + short_rest
  with_tool(() => {
    expect run_with_short_gap(late_change, "--until 0.000011") == CommandResult { stdout }
    expect run_with_short_gap(three_readings, "--until 0.000011") == CommandResult { stdout }
    expect run_with_short_gap(three_readings, "--until 0.000012") == CommandResult { stdout }
  })
}

test "after --until, a change at a frame's last edge counts, and one just after it doesn't"
    with scenarios {
  zeros = rows_of(200_000, silent_frame[..47])
  opening = "{csv_header}0.000000000,0,0\n{zeros}"
  stdout = zero_line("0.000200000")
  with_tool(() => {
    expect run_command(
      "--format csv --until 0.00021",
      input: opening + "0.000247000,0,1\n1.000000000,0,1\n",
    ) == CommandResult { stdout }
    expect run_command(
      "--format csv --until 0.00021",
      input: opening + "0.000247000,0,0\n0.000247001,0,1\n1.000000000,0,1\n",
    ) == CommandResult { exit_code: 1, stdout, stderr: no_data_yet }
  })
}

test "wherever --until and the data's one change fall, it counts up to the last line's last edge" {
  // The frames' edges are at every other sample, from 10 to 104 and from 109 to 111.
  clock = short_rest + slowed(silent_frame, 2) + rest(3) + slowed(empty_pulses(1), 2) + short_rest
  limit = each(11, 50, 104, 105, 106, 109, 110, 112, 113)
  checked_size = max(limit, if limit > 109 { 112 } else { 105 })
  for at in 0..clock.size {
    var trace = copy clock
    trace[at] |= data_high
    outcome = run_as_raw_and_csv(trace, "--until {in_seconds(limit * 1000)}")
    expect outcome.stderr == if at < checked_size { "" } else { no_data_yet }
  }
}

test "in a frame that never ends, the data counts up to the last edge within 48 gaps" {
  // The line counts the edges before sample 251, and the last of those is at 249.
  for at in 245..255 {
    var trace = repeated([0, clock_high, clock_high, 0], 70)
    trace[at] |= data_high
    outcome = run_as_raw_and_csv(trace, "--until 0.000011")
    expect outcome.stderr == if at <= 249 { "" } else { no_data_yet }
  }
}
