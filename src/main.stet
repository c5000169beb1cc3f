// halfdecode [--format raw|csv] [--rate HZ] [--clock N] [--data N] [--gap TIME] [--until SECONDS]
//   [TRACE]

// No index or arithmetic can fail, here or in the modules that this imports.
must only panic explicitly

import cli
import io
import ./command_line { Options, format_of, is_setup_for, program, rate_for, setup_for }
import ./csv_decoding { decode_csv, ended_listing_of }
import ./csv_format { limit_of, table_of, timebase_of, trace_of }
import ./csv_parser { BadLine }
import ./listing { is_clean, listing_of }
import ./messages {
  report_bad_line, report_command_line, report_failed_open, report_failed_read, report_failed_write,
  report_verdict,
}
import ./raw_decoding { decode_raw }
import ./shrinking { Source, Unreadable }
import ./timing { samples_before }
import ./wanted { has_stop, wanted_bursts, wanted_samples }
import ./waveform { data_changes_in }

fn main() -> u8 {
  claim never uses files except [files.read]
  claim never uses programs
  claim decode_raw.calls.size + decode_csv.calls.size <= 1

  // The trace is decoded as the options say.
  claim before decode_raw(input, _, setup, timebase, limit) {
    any cli.read<Options>(_, _, _, _, _) returned options {
      format_of(options) is :raw
        and options.rate is some(rate)
        and is_setup_for(options, rate, setup)
        and timebase == :from_zero(rate)
        and limit == samples_before(options.until?.time, timebase)
        and if options.trace?.path() is some(path) { input.name == path.display() }
    }
  }

  claim before decode_csv(input, _, setup, until) {
    any cli.read<Options>(_, _, _, _, _) returned options {
      format_of(options) is :csv
        and options.rate is none
        and is_setup_for(options, 1_000_000_000, setup)
        and until == options.until?.time
        and if options.trace?.path() is some(path) { input.name == path.display() }
    }
  }

  // The output is the trace's listing and nothing else, and the exit code says whether it has
  // readings and no faults that count, from a data line on which the sensor was heard.
  claim every trace: List<u8> {
    every decode_raw(input, _, setup, timebase, limit) returned _ {
      if io.holds(input.name, trace) {
        bursts = wanted_bursts(trace, setup, limit)
        is_success =
          is_clean(bursts, setup) and data_changes_in(wanted_samples(trace, setup, limit), setup)
        io.printed() == listing_of(bursts, timebase) and result == if is_success { 0 } else { 1 }
      }
    }
  }

  // A CSV gives the same as the raw trace that it stands for, with the times moved.
  claim every file: List<u8> {
    every decode_csv(input, _, setup, until) returned _ {
      if io.holds(input.name, file) {
        rows = table_of(file, setup).rows
        trace = trace_of(rows)
        limit = limit_of(rows, until)
        bursts = wanted_bursts(trace, setup, limit)
        is_success =
          is_clean(bursts, setup) and data_changes_in(wanted_samples(trace, setup, limit), setup)
        (not table_of(file, setup).is_bad or has_stop(trace, setup, limit))
          and io.printed() == listing_of(bursts, timebase_of(rows))
          and result == if is_success { 0 } else { 1 }
      }
    }
  }

  // Nothing in or after a bad line affects the output.
  claim every file: List<u8> {
    every decode_csv(input, _, setup, _) failed failure {
      if failure is BadLine(_) and io.holds(input.name, file) {
        io.printed() == ended_listing_of(table_of(file, setup).rows, setup)
      }
    }
  }

  // Output that's incomplete never passes for a whole listing.
  claim if decode_csv failed BadLine(_) or decode_csv failed Unreadable(_) { result == 2 }
  claim if decode_csv failed io.Error(_) { result == 3 or result == 141 }
  claim if decode_raw failed Unreadable(_) { result == 2 }
  claim if decode_raw failed io.Error(_) { result == 3 or result == 141 }
  claim if io.reader_or_stdin failed _ { result == 2 }
  claim if rate_for failed _ or setup_for failed _ { result == 2 }

  // No failed write goes unreported, whatever was being printed. The library's own printing can't
  // report one, so it's never left to print the help.
  claim if io.write_stdout failed _ { result == 3 or result == 141 }
  claim never uses Stdout except [io.write_stdout, cli.read, cli.report]
  claim before cli.read<Options>(prints_help: prints_help) { not prints_help }
  claim before cli.report(error) { error.reason is not :help }

  // Nothing else keeps a trace from being decoded, once the options are accepted.
  claim cli.read<Options>(_, _, _, _, _) called
  claim after cli.read<Options>(_, _, _, _, _) returned _ {
    decode_raw called
      or decode_csv called
      or rate_for failed _
      or setup_for failed _
      or io.reader_or_stdin failed _
  }

  options = cli.read<Options>(program, prints_help: false) catch e { return report_command_line(e) }

  rate = rate_for(options) catch e { return cli.report(e) }
  setup = setup_for(options, rate) catch e { return cli.report(e) }
  var input = io.reader_or_stdin(options.trace?.path()) catch e { return report_failed_open(e) }

  source = Source.new(input, options.trace?.path())
  until = options.until?.time
  verdict = match format_of(options) {
    :raw => decode_raw(
      edit input,
      source,
      setup,
      :from_zero(rate),
      samples_before(until, :from_zero(rate)),
    )
    :csv => decode_csv(edit input, source, setup, until)
  } catch e {
    return match e {
      BadLine(bad) => report_bad_line(bad)
      Unreadable(unreadable) => report_failed_read(unreadable, input.name)
      io.Error(cause) => report_failed_write(cause)
    }
  }

  report_verdict(verdict, setup, until)
}
