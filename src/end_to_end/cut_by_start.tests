// A capture that begins inside a frame.
import server/scenarios { CommandResult, run_command }
import ../main { run_as_raw_and_csv, run_with_short_gap, with_tool }
import ./traces {
  cold_frame, csv_header, in_seconds, nan_frame, pressure_frame, rest, rows_of, short_rest, slowed,
  warm_frame,
}

// The frames begin at samples 1, 37 and 95. The first has 26 edges, and the last is a NaN.
const begun_late = warm_frame[21..] + short_rest + pressure_frame + short_rest + nan_frame

test "a first frame that's cut by the start keeps its line, and isn't a pass or a failure"
    with scenarios {
  cut_line = "0.000001000  -        -                     -  broken: too few edges (26, not 48)\n"
  with_tool(() => {
    expect run_with_short_gap(begun_late, "--until 0.00009")
      == CommandResult { stdout: cut_line + "0.000037000  falling  0x63e9           1012.5  ok\n" }

    scenarios.write_file("live.bin", begun_late)
    expect run_command("--rate 1000000 --gap 5us --until 0.000037 live.bin")
      == CommandResult { exit_code: 1, stdout: cut_line }

    // A later fault still fails, even in a frame that the end cuts.
    expect run_with_short_gap(begun_late).exit_code == 1
    expect run_with_short_gap(begun_late[..84]).exit_code == 1
    expect run_with_short_gap(begun_late[..85]).exit_code == 0
  })
}

test "a last frame that's short isn't excused along with the first" with scenarios {
  trace = warm_frame[21..] + short_rest + pressure_frame + short_rest + warm_frame[..30]
  stdout = """
    0.000001000  -        -                     -  broken: too few edges (26, not 48)
    0.000037000  falling  0x63e9           1012.5  ok
    0.000095000  -        -                     -  broken: too few edges (30, not 48)

    """
  with_tool(() => {
    expect run_with_short_gap(trace) == CommandResult { exit_code: 1, stdout }
  })
}

test "a short first frame is excused only if it's less than a gap after the first row"
    with scenarios {
  rows = rows_of(-200_000, warm_frame[..46]) + rows_of(200_000, cold_frame)
  stdout = """
    -0.000200000  -        -                     -  broken: too few edges (46, not 48)
    0.000200000  shifted  0xc920           -10.25  ok

    """
  with_tool(() => {
    scenarios.write_file("near.csv", "{csv_header}-0.000299999,0,0\n{rows}")
    scenarios.write_file("far.csv", "{csv_header}-0.000300000,0,0\n{rows}")
    expect run_command("near.csv") == CommandResult { stdout }
    expect run_command("far.csv") == CommandResult { exit_code: 1, stdout }
  })
}

test "a first frame with too many edges fails, however near the start it is" with scenarios {
  stdout = """
    0.000001000  -        -                     -  broken: too many edges (50, not 48)
    0.000061000  rising   0x4d60             21.5  ok

    """
  with_tool(() => {
    expect run_with_short_gap(rest(1) + warm_frame + warm_frame[..2] + short_rest + warm_frame)
      == CommandResult { exit_code: 1, stdout }
  })
}

test "wherever a capture begins, a good sensor passes, and one with a later fault fails" {
  has_until = each(false, true)
  spacing = each(1, 4)  // Any wider, and the edges would be in different frames.
  first = slowed(warm_frame, spacing)
  for start in 0..first.size + 10 {
    opening = (short_rest + first)[start..] + short_rest
    until = if has_until { "--until {in_seconds((opening.size + 20) * 1000)}" } else { "" }
    good = run_as_raw_and_csv(opening + warm_frame, until)
    expect good.exit_code == 0 and good.stderr == ""
    expect run_as_raw_and_csv(opening + warm_frame[..46], until).exit_code == 1
  }
}
