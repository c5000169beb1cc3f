// The ways that a run can end. Each function prints any message, and returns the exit code.
import cli
import io
import ./command_line { program }
import ./csv_parser { BadLine }
import ./scanner { Setup }
import ./shrinking { Unreadable }
import ./timing { Timestamp }
import ./verdict { Verdict }

// Says why a trace failed, unless its lines already do.
pub fn report_verdict(verdict: Verdict, setup: Setup, until: Timestamp?) -> u8 {
  never_changes: LogLine = if until is none {
    "never changes"
  } else {
    "never changes before --until"
  }

  match verdict {
    :pass => 0
    :no_frames =>
      io.report(1, "halfdecode: no frames: the clock, on channel {setup.clock}, {never_changes}")
    :dead_data => io.report(1, "halfdecode: the data, on channel {setup.data}, {never_changes}")
    :bad_frames => 1
  }
}

// Prints the help if that was asked for, or says what's wrong with the command line.
pub fn report_command_line(error: cli.Error) -> u8 {
  match error.reason {
    :help => {
      help = error.help.map(line => line.unquoted() + "\n").join("")
      io.write_stdout(help) catch cause { return report_failed_write(cause) }
      0
    }
    // The library would ask for a length of time, which 1.5us already is.
    :bad_duration => {
      rule: LogLine = "a whole number of microseconds, with a unit, such as 20us or 2ms"
      cli.report(cli.invalid(program, "--gap must be {rule}"))
    }
    else => cli.report(error)
  }
}

pub fn report_failed_open(cause: io.Error) -> u8 { io.report(2, "halfdecode: {cause}") }

pub fn report_bad_line(bad: BadLine) -> u8 {
  io.report(2, "halfdecode: line {bad.number}: {bad.problem}")
}

pub fn report_failed_read(unreadable: Unreadable, name: Str) -> u8 {
  match unreadable {
    :shortened => io.report(2, "halfdecode: {quoted_line(name)}: it got shorter while it was read")
    :failed(cause) => io.report(2, "halfdecode: {cause}")
  }
}

pub fn report_failed_write(cause: io.Error) -> u8 {
  if cause.reason is :closed { return 141 }  // As SIGPIPE would, after `| head`.
  io.report(3, "halfdecode: the output is incomplete: {cause}")
}
