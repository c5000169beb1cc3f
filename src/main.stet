// halfdecode [--format raw|csv] [--rate HZ] [--clock N] [--data N] [--gap TIME] [--until SECONDS]
//   [TRACE]

// No index or arithmetic can fail, here or in the modules that this imports.
must only panic explicitly

import cli
import io
import system
import ./command_line { Options, format_of, is_setup_for, program, rate_for, setup_for }
import ./csv_format {
  a_bad_line_is_final, earlier_samples_stay, is_beyond_repair, is_whole_lines, limit_of, table_of,
  timebase_of, trace_of,
}
import ./csv_parser { BadLine, Parser }
import ./csv_row { Row }
import ./decoding { finish, print }
import ./listing { is_clean, listing_of, verdict_on }
import ./messages {
  report_bad_line, report_command_line, report_failed_open, report_failed_read, report_failed_write,
  report_verdict,
}
import ./playback { Player }
import ./raw_decoding { decode_raw }
import ./report { Tally, frames_give_the_listing, is_tally_of, lines_of }
import ./scanner { Setup }
import ./shrinking { Source, Unreadable }
import ./timing { Timestamp, samples_before }
import ./verdict { Verdict }
import ./wanted { has_stop, is_before_stop, the_stop_is_final, wanted_bursts, wanted_samples }
import ./waveform { data_changes_in, ended_bursts_in }

// The lines of the frames that a rest has ended by the last of these rows.
spec fn ended_listing_of(rows: [Row], setup: Setup) -> [u8] {
  listing_of(ended_bursts_in(trace_of(rows), setup), timebase_of(rows))
}

spec fn are_before_stop(rows: [Row], setup: Setup, until: Timestamp?) -> Bool {
  is_before_stop(trace_of(rows), setup, limit_of(rows, until))
}

// Prints each piece's frames before it reads the next, and stops at a bad line as at a failed read.
fn decode_csv(edit input: io.Reader, source: Source, setup: Setup, until: Timestamp?) -> Verdict {
  proved require setup.gap >= 1
  proved require input.position() == 0 and input.end == system.no_limit
  proved require input.buffered().is_empty()
  claim never uses files except [files.read]
  claim never uses programs

  // The file has no bad line before any stop, and the output is the listing of the raw trace that
  // its good rows stand for.
  claim every file: List<u8> {
    if succeeds and io.holds(old input.name, file) {
      table = table_of(file, setup)
      trace = trace_of(table.rows)
      limit = limit_of(table.rows, until)
      bursts = wanted_bursts(trace, setup, limit)
      (not table.is_bad or has_stop(trace, setup, limit))
        and io.printed() == listing_of(bursts, timebase_of(table.rows))
        and result == verdict_on(bursts, wanted_samples(trace, setup, limit), setup)
    }
  }

  // Or the line that it names is the file's first bad one, and only the rows before it count.
  claim every file: List<u8> {
    if fails BadLine(bad) and io.holds(old input.name, file) {
      table = table_of(file, setup)
      table.is_bad
        and bad.number == table.line_count
        and are_before_stop(table.rows, setup, until)
        and io.printed() == ended_listing_of(table.rows, setup)
    }
  }

  // No line waits for more input. Each read asks for one more byte of an unfinished line, which is
  // all that's kept, and by then every frame that the whole lines have ended has its line. Nothing
  // is read once the stop has been.
  claim before io.Reader.fill(reader, wanted) {
    wanted == reader.buffered().size + 1
      and not reader.buffered().has('\n')
      and reader.buffered().size <= 4100
      and every file: List<u8> {
        if io.holds(reader.name, file) {
          reader.position() <= file.size
            and is_whole_lines(file[..reader.position()])
            and not table_of(file[..reader.position()], setup).is_bad
            and are_before_stop(table_of(file[..reader.position()], setup).rows, setup, until)
            and io.printed()
              == ended_listing_of(table_of(file[..reader.position()], setup).rows, setup)
        }
      }
  }

  // A failed read adds no more.
  claim every file: List<u8> {
    if fails Unreadable and io.holds(old input.name, file) {
      input.position() <= file.size
        and are_before_stop(table_of(file[..input.position()], setup).rows, setup, until)
        and io.printed() == ended_listing_of(table_of(file[..input.position()], setup).rows, setup)
    }
  }

  // It doesn't take a cut for the end.
  claim if succeeds {
    after io.Reader.fill(_, wanted) returned size { size >= wanted or Source.check_end returned _ }
  }

  // Apart from a bad line, it gives up only when a read or a write does or the file was cut, and it
  // hides no failed write.
  claim if fails Unreadable(_) { io.Reader.fill failed _ or Source.check_end failed _ }
  claim if fails io.Error(_) { io.write_stdout failed _ }
  claim if io.write_stdout failed _ { fails io.Error(_) }

  var parser = Parser.new(setup), player = Player.new(setup, until), tally = Tally {}
  loop {
    invariant input.name == old input.name and input.end == system.no_limit
    invariant not input.buffered().has('\n') and input.buffered().size <= 4100
    invariant parser.setup == setup and parser.bad_line is none
    invariant is_whole_lines(parser.used) and input.position() == parser.used.size
    invariant every file: List<u8> {
      if io.holds(input.name, file) { parser.used.is_prefix_of(file) }
    }

    invariant player.scanner.setup == setup and player.played == table_of(parser.used, setup).rows
    invariant player.until == until and not player.has_stopped
    invariant io.printed() == lines_of(player.scanner.returned, timebase_of(player.played))
    invariant is_tally_of(tally, player.scanner.returned)

    proof lines_are_the_listing(player)

    // A line stays in the buffer until it's whole.
    unfinished = input.buffered().size
    size = source.fill(edit input, unfinished + 1)
    is_end = size == unfinished
    spec text = parser.used + input.buffered()
    prove every file: List<u8> {
      if io.holds(input.name, file) {
        text.is_prefix_of(file) and if is_end { text == file }
      }
    }

    parsed = parser.parse(input.buffered(), is_end)
    input.skip(parsed.size)
    prove parser.used.is_prefix_of(text)

    spec earlier = player
    frames = player.play(parsed.rows)
    prove earlier.scanner.returned.is_empty()
      or timebase_of(earlier.played) == timebase_of(player.played)
    print(tally.lines_for(frames, player.timebase()))
    prove io.printed() == lines_of(player.scanner.returned, timebase_of(player.played))

    // The parser may have read past the stop, and a bad line there doesn't count.
    if player.has_stopped { break }
    if parser.bad_line is some(bad_line) {
      proof lines_are_the_listing(player)
      prove every file: List<u8> {
        if io.holds(input.name, file) { table_of(file, setup) == table_of(parser.used, setup) }
      } by {
        if parser.used.is_prefix_of(file) and is_beyond_repair(parser.used, setup) {
          a_bad_line_is_final(parser.used, file, setup)
        }
      }

      fail bad_line
    }

    if is_end { break }
  }

  prove every file: List<u8> {
    if io.holds(input.name, file) { is_enough_of(parser.used, file, setup, until) }
  } by {
    if parser.used.is_prefix_of(file)
        and player.has_stopped
        and (is_whole_lines(parser.used) or is_beyond_repair(parser.used, setup)) {
      later_lines_are_unwanted(parser.used, file, setup, until)
    }
  }

  limit = samples_before(until, player.timebase())
  prove limit == limit_of(player.played, until)
  spec trace = trace_of(player.played)
  finish(
    edit tally,
    player.scanner,
    player.data_levels,
    player.timebase(),
    limit,
    proof_only(trace),
  )
}

// Whether a file's first text gives the same answer as all of it.
spec fn is_enough_of(text: [u8], file: [u8], setup: Setup, until: Timestamp?) -> Bool {
  (some_rows, rows) = (table_of(text, setup).rows, table_of(file, setup).rows)
  limit = limit_of(rows, until)
  (not table_of(file, setup).is_bad or has_stop(trace_of(rows), setup, limit))
    and timebase_of(some_rows) == timebase_of(rows)
    and limit_of(some_rows, until) == limit
    and wanted_bursts(trace_of(some_rows), setup, limit)
      == wanted_bursts(trace_of(rows), setup, limit)
    and wanted_samples(trace_of(some_rows), setup, limit)
      == wanted_samples(trace_of(rows), setup, limit)
}

proof fn later_lines_are_unwanted(text: [u8], file: [u8], setup: Setup, until: Timestamp?) {
  spec rows = table_of(text, setup).rows

  require text.is_prefix_of(file) and (is_whole_lines(text) or is_beyond_repair(text, setup))
  require has_stop(trace_of(rows), setup, limit_of(rows, until))

  claim is_enough_of(text, file, setup, until)

  if is_whole_lines(text) {
    earlier_samples_stay(text, file, setup)
  } else {
    a_bad_line_is_final(text, file, setup)
  }

  the_stop_is_final(
    trace_of(rows),
    trace_of(table_of(file, setup).rows),
    setup,
    limit_of(rows, until),
  )
}

proof fn lines_are_the_listing(player: Player) {
  require not player.has_stopped
  claim are_before_stop(player.played, player.scanner.setup, player.until)

  spec scanner = player.scanner
  spec timebase = timebase_of(player.played)
  claim lines_of(scanner.returned, timebase) == ended_listing_of(player.played, scanner.setup)

  frames_give_the_listing(scanner.returned, ended_bursts_in(scanner.seen, scanner.setup), timebase)
}

fn main() -> u8 {
  claim never uses files except [files.read]
  claim never uses programs
  claim decode_raw.calls.size + decode_csv.calls.size <= 1

  // The trace is decoded as the options say.
  claim before decode_raw(input, _, setup, timebase, limit) {
    any cli.read<Options>(_, _, _, _, _) returned options {
      format_of(options) is :raw
        and options.rate is some(rate)
        and is_setup_for(options, rate, setup)
        and timebase == :from_zero(rate)
        and limit == samples_before(options.until?.time, timebase)
        and if options.trace?.path() is some(path) { input.name == path.display() }
    }
  }

  claim before decode_csv(input, _, setup, until) {
    any cli.read<Options>(_, _, _, _, _) returned options {
      format_of(options) is :csv
        and options.rate is none
        and is_setup_for(options, 1_000_000_000, setup)
        and until == options.until?.time
        and if options.trace?.path() is some(path) { input.name == path.display() }
    }
  }

  // The output is the trace's listing and nothing else, and the exit code says whether it has
  // readings and no faults that count, from a data line on which the sensor was heard.
  claim every trace: List<u8> {
    every decode_raw(input, _, setup, timebase, limit) returned _ {
      if io.holds(input.name, trace) {
        bursts = wanted_bursts(trace, setup, limit)
        is_success =
          is_clean(bursts, setup) and data_changes_in(wanted_samples(trace, setup, limit), setup)
        io.printed() == listing_of(bursts, timebase) and result == if is_success { 0 } else { 1 }
      }
    }
  }

  // A CSV gives the same as the raw trace that it stands for, with the times moved.
  claim every file: List<u8> {
    every decode_csv(input, _, setup, until) returned _ {
      if io.holds(input.name, file) {
        rows = table_of(file, setup).rows
        trace = trace_of(rows)
        limit = limit_of(rows, until)
        bursts = wanted_bursts(trace, setup, limit)
        is_success =
          is_clean(bursts, setup) and data_changes_in(wanted_samples(trace, setup, limit), setup)
        (not table_of(file, setup).is_bad or has_stop(trace, setup, limit))
          and io.printed() == listing_of(bursts, timebase_of(rows))
          and result == if is_success { 0 } else { 1 }
      }
    }
  }

  // Nothing in or after a bad line affects the output.
  claim every file: List<u8> {
    every decode_csv(input, _, setup, _) failed failure {
      if failure is BadLine(_) and io.holds(input.name, file) {
        io.printed() == ended_listing_of(table_of(file, setup).rows, setup)
      }
    }
  }

  // Output that's incomplete never passes for a whole listing.
  claim if decode_csv failed BadLine(_) or decode_csv failed Unreadable(_) { result == 2 }
  claim if decode_csv failed io.Error(_) { result == 3 or result == 141 }
  claim if decode_raw failed Unreadable(_) { result == 2 }
  claim if decode_raw failed io.Error(_) { result == 3 or result == 141 }
  claim if io.reader_or_stdin failed _ { result == 2 }
  claim if rate_for failed _ or setup_for failed _ { result == 2 }

  // No failed write goes unreported, whatever was being printed. The library's own printing can't
  // report one, so it's never left to print the help.
  claim if io.write_stdout failed _ { result == 3 or result == 141 }
  claim never uses Stdout except [io.write_stdout, cli.read, cli.report]
  claim before cli.read<Options>(prints_help: prints_help) { not prints_help }
  claim before cli.report(error) { error.reason is not :help }

  // Nothing else keeps a trace from being decoded, once the options are accepted.
  claim cli.read<Options>(_, _, _, _, _) called
  claim after cli.read<Options>(_, _, _, _, _) returned _ {
    decode_raw called
      or decode_csv called
      or rate_for failed _
      or setup_for failed _
      or io.reader_or_stdin failed _
  }

  options = cli.read<Options>(program, prints_help: false) catch e { return report_command_line(e) }

  rate = rate_for(options) catch e { return cli.report(e) }
  setup = setup_for(options, rate) catch e { return cli.report(e) }
  var input = io.reader_or_stdin(options.trace?.path()) catch e { return report_failed_open(e) }

  source = Source.new(input, options.trace?.path())
  until = options.until?.time
  verdict = match format_of(options) {
    :raw => decode_raw(
      edit input,
      source,
      setup,
      :from_zero(rate),
      samples_before(until, :from_zero(rate)),
    )
    :csv => decode_csv(edit input, source, setup, until)
  } catch e {
    return match e {
      BadLine(bad) => report_bad_line(bad)
      Unreadable(unreadable) => report_failed_read(unreadable, input.name)
      io.Error(cause) => report_failed_write(cause)
    }
  }

  report_verdict(verdict, setup, until)
}
