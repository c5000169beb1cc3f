// How the trace arrives and the lines leave: in pieces, on a live pipe, or with a failure.
import io
import system
import server/scenarios { CommandResult, run_command, start_command }
import ../main { Pipe, broken_pipe_message, run_on, with_tool }
import ./fixtures { bench_csv, bench_lines, live_csv, three_frames, three_lines, warm_line }
import ./traces { silent_trace, warm_trace }

test "it reads a file or standard input" with scenarios {
  with_tool(() => {
    scenarios.write_file("in", warm_trace)
    expect run_command("--rate 1000000 in") == CommandResult { stdout: warm_line }
    expect run_command("--rate 1000000", input: warm_trace) == CommandResult { stdout: warm_line }
    expect run_command("--rate 1000000 -", input: warm_trace) == CommandResult { stdout: warm_line }
  })
}

test "the lines are the same wherever a read ends" {
  for split in 0..=three_frames.size {
    expect run_on(Pipe { pieces: [three_frames[..split], three_frames[split..]] })
      == CommandResult { exit_code: 1, stdout: three_lines.join("") }
  }
}

test "a CSV's lines are the same wherever a read ends" {
  for split in 0..=live_csv.size {
    pieces: List<List<u8>> = [live_csv.bytes[..split], live_csv.bytes[split..]]
    expect run_on(Pipe { pieces }, "--format csv") == CommandResult { stdout: bench_lines }
  }
}

test "on a live pipe, a frame has its line as soon as a rest ends it" with scenarios {
  with_tool(() => {
    process = start_command("--rate 1000000")
    var sent = 0
    for n, last_edge in [95, 299, 495] {
      // The next sample could still be one of this frame's edges.
      process.type_bytes(three_frames[sent..last_edge + 99])
      expect process.wait_for_exit(1s) is none
      expect process.stdout() == three_lines[..n].join("")

      sent = last_edge + 100
      process.type_bytes(three_frames[sent - 1..sent])
      expect process.wait_for_exit(1s) is none
      expect process.stdout() == three_lines[..n + 1].join("")
    }

    process.signal(:int)
    expect process.wait_for_exit(1s) == 130
    expect process.stdout() == three_lines.join("")
  })
}

// The lines that are due once this much of `live_csv` has been read.
fn live_lines(size: Size) -> Text {
  ended = ["0.000346999,0,1\r\n", "0.001000000,1,0\n"].count(row => live_csv[..size].contains(row))
  bench_lines.lines()[..ended].map(line => "{line}\n").join("")
}

test "on a live pipe, a frame has its line once a whole row completes its rest" with scenarios {
  with_tool(() => {
    process = start_command("--format csv")
    for sent in 1..=live_csv.size {
      process.type_bytes(live_csv.bytes[sent - 1..sent])
      expect process.wait_for_exit(1s) is none
      expect process.stdout() == live_lines(sent)
    }

    // A bad line doesn't wait for more input either.
    process.type_bytes("1,0,2\n")
    expect process.wait_for_exit(1s) == 2
    expect process.stdout() == live_lines(live_csv.size)
  })
}

test "after a failed read, just the frames that a rest had ended have lines" {
  for split in 0..=three_frames.size {
    ended = [95, 299, 495].count(last_edge => split - last_edge >= 100)
    expect run_on(Pipe { pieces: [three_frames[..split]], is_broken: true }) == CommandResult {
      exit_code: 2,
      stdout: three_lines[..ended].join(""),
      stderr: broken_pipe_message,
    }
  }
}

test "after a failed read of a CSV, only its whole rows count" {
  for split in 0..=live_csv.size {
    expect run_on(Pipe { pieces: [live_csv.bytes[..split]], is_broken: true }, "--format csv")
      == CommandResult { exit_code: 2, stdout: live_lines(split), stderr: broken_pipe_message }
  }
}

test "whichever call the disk fails, the user gets the first lines and is told" with scenarios {
  // Each frame is in a piece of its own.
  quiet = List.filled(20_000, u8(0))
  samples = warm_trace + quiet + warm_trace + quiet + warm_trace
  lines = ["0.000001000", "0.020197000", "0.040393000"].map(time => time + warm_line[11..])
  with_tool(() => {
    scenarios.write_file("in", samples)
    var endings = List<(Int, Int)>()  // How many lines, and the exit code.
    for calls in 0..20 {
      scenarios.main_host().edit_disk(disk => { disk.failing_calls = [calls] })
      outcome = run_command("--rate 1000000 in")
      count = outcome.stdout.lines().size
      expect outcome.stdout == lines[..count].join("")
      has_failed = scenarios.main_host().edit_disk(disk => disk.failing_calls.is_empty())
      expect outcome.exit_code == if has_failed { 2 } else { 0 }
      expect outcome.stderr.starts_with(`halfdecode: "in": `) == has_failed
      endings.push_unique((count, outcome.exit_code))
    }

    expect endings == [(0, 2), (1, 2), (2, 2), (3, 2), (3, 0)]
  })
}

test "a read of a file that didn't shrink keeps its own reason for failing" with scenarios {
  with_tool(() => {
    scenarios.write_file("in", warm_trace)
    for reason in system.FsError.all {
      Disk.read_at_yielding.answer_next(:failed(reason))
      expect run_command("--rate 1000000 in")
        == CommandResult { exit_code: 2, stderr: "halfdecode: {io.error("in", reason)}\n" }
    }
  })
}

test "a reader that goes away ends the tool with 141" with scenarios {
  with_tool(() => {
    scenarios.write_file("in", silent_trace)
    process = start_command("--rate 1000000 in")
    process.close_output()
    expect process.wait_for_exit(1m) == 141
    expect process.stderr() == ""
  })
}

test "a reader that goes away during a CSV ends the tool with 141" with scenarios {
  with_tool(() => {
    scenarios.write_file("in.csv", bench_csv + "bad")
    process = start_command("in.csv")
    process.close_output()
    expect process.wait_for_exit(1m) == 141
    expect process.stderr() == ""
  })
}
