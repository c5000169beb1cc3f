// The read loop for a CSV export.
part csv_decoding_proof

import io
import system
import ./csv_format {
  a_bad_line_is_final, earlier_samples_stay, is_beyond_repair, is_whole_lines, limit_of,
  longest_unfinished_line, table_of, timebase_of, trace_of,
}
import ./csv_parser { BadLine, Parser }
import ./csv_row { Row }
import ./decoding { finish, print }
import ./listing { listing_of, verdict_on }
import ./playback { Player }
import ./report { Tally, frames_give_the_listing, is_tally_of, lines_of }
import ./scanner { Setup }
import ./shrinking { Source, Unreadable }
import ./timing { Timestamp }
import ./verdict { Verdict }
import ./wanted { has_stop, is_before_stop, the_stop_is_final, wanted_bursts, wanted_samples }
import ./waveform { ended_bursts_in }

// The lines of the frames that a rest has ended by the last of these rows.
pub spec fn ended_listing_of(rows: [Row], setup: Setup) -> [u8] {
  listing_of(ended_bursts_in(trace_of(rows), setup), timebase_of(rows))
}

spec fn are_before_stop(rows: [Row], setup: Setup, until: Timestamp?) -> Bool {
  is_before_stop(trace_of(rows), setup, limit_of(rows, until))
}

// Prints each piece's frames before it reads the next, and stops at a bad line as at a failed read.
pub fn decode_csv(
  edit input: io.Reader,
  source: Source,
  setup: Setup,
  until: Timestamp?,
) -> Verdict {
  proved require setup.gap >= 1
  proved require input.position() == 0 and input.end == system.no_limit
  proved require input.buffered().is_empty()
  claim never uses files except [files.read]
  claim never uses programs

  // The file has no bad line before any stop, and the output is the listing of the raw trace that
  // its good rows stand for.
  claim every file: List<u8> {
    if succeeds and io.holds(old input.name, file) {
      table = table_of(file, setup)
      trace = trace_of(table.rows)
      limit = limit_of(table.rows, until)
      bursts = wanted_bursts(trace, setup, limit)
      (not table.is_bad or has_stop(trace, setup, limit))
        and io.printed() == listing_of(bursts, timebase_of(table.rows))
        and result == verdict_on(bursts, wanted_samples(trace, setup, limit), setup)
    }
  }

  // Or the line that it names is the file's first bad one, and only the rows before it count.
  claim every file: List<u8> {
    if fails BadLine(bad) and io.holds(old input.name, file) {
      table = table_of(file, setup)
      table.is_bad
        and bad.number == table.line_count
        and are_before_stop(table.rows, setup, until)
        and io.printed() == ended_listing_of(table.rows, setup)
    }
  }

  // No line waits for more input. Each read asks for one more byte of an unfinished line, which is
  // all that's kept, and by then every frame that the whole lines have ended has its line. Nothing
  // is read once the stop has been.
  claim before io.Reader.fill(reader, wanted) {
    wanted == reader.buffered().size + 1
      and not reader.buffered().has('\n')
      and reader.buffered().size <= longest_unfinished_line
      and every file: List<u8> {
        if io.holds(reader.name, file) {
          reader.position() <= file.size
            and is_whole_lines(file[..reader.position()])
            and not table_of(file[..reader.position()], setup).is_bad
            and are_before_stop(table_of(file[..reader.position()], setup).rows, setup, until)
            and io.printed()
              == ended_listing_of(table_of(file[..reader.position()], setup).rows, setup)
        }
      }
  }

  // A failed read adds no more.
  claim every file: List<u8> {
    if fails Unreadable and io.holds(old input.name, file) {
      input.position() <= file.size
        and are_before_stop(table_of(file[..input.position()], setup).rows, setup, until)
        and io.printed() == ended_listing_of(table_of(file[..input.position()], setup).rows, setup)
    }
  }

  // It doesn't take a file that was shortened for one that has ended.
  claim if succeeds {
    after io.Reader.fill(_, wanted) returned size { size >= wanted or Source.check_end returned _ }
  }

  // Apart from a bad line, it gives up only when a read or a write does or the file was shortened,
  // and it hides no failed write.
  claim if fails Unreadable(_) { io.Reader.fill failed _ or Source.check_end failed _ }
  claim if fails io.Error(_) { io.write_stdout failed _ }
  claim if io.write_stdout failed _ { fails io.Error(_) }

  var parser = Parser.new(setup), player = Player.new(setup, until), tally = Tally {}
  loop {
    invariant input.name == old input.name and input.end == system.no_limit
    invariant not input.buffered().has('\n') and input.buffered().size <= longest_unfinished_line
    invariant parser.setup == setup and parser.bad_line is none
    invariant is_whole_lines(parser.used) and input.position() == parser.used.size
    invariant every file: List<u8> {
      if io.holds(input.name, file) { parser.used.is_prefix_of(file) }
    }

    invariant player.scanner.setup == setup and player.played == table_of(parser.used, setup).rows
    invariant player.until == until and not player.has_stopped()
    invariant io.printed() == lines_of(player.scanner.returned, timebase_of(player.played))
    invariant is_tally_of(tally, player.scanner.returned)

    proof lines_are_the_listing(player)

    // A line stays in the buffer until it's whole.
    unfinished = input.buffered().size
    size = source.fill(edit input, unfinished + 1)
    is_end = size == unfinished
    spec text = parser.used + input.buffered()
    prove every file: List<u8> {
      if io.holds(input.name, file) {
        text.is_prefix_of(file) and if is_end { text == file }
      }
    }

    parsed = parser.parse(input.buffered(), is_end)
    input.skip(parsed.size)
    prove parser.used.is_prefix_of(text)

    spec earlier = player
    frames = player.play(parsed.rows)
    prove earlier.scanner.returned.is_empty()
      or timebase_of(earlier.played) == timebase_of(player.played)
    print(tally.lines_for(frames, player.timebase()))
    prove io.printed() == lines_of(player.scanner.returned, timebase_of(player.played))

    // The parser may have read past the stop, and a bad line there doesn't count.
    if player.has_stopped() { break }
    if parser.bad_line is some(bad_line) {
      proof lines_are_the_listing(player)
      prove every file: List<u8> {
        if io.holds(input.name, file) { table_of(file, setup) == table_of(parser.used, setup) }
      } by {
        if parser.used.is_prefix_of(file) and is_beyond_repair(parser.used, setup) {
          a_bad_line_is_final(parser.used, file, setup)
        }
      }

      fail bad_line
    }

    if is_end { break }
  }

  prove every file: List<u8> {
    if io.holds(input.name, file) { is_enough_of(parser.used, file, setup, until) }
  } by {
    if parser.used.is_prefix_of(file)
        and player.has_stopped()
        and (is_whole_lines(parser.used) or is_beyond_repair(parser.used, setup)) {
      later_lines_are_unwanted(parser.used, file, setup, until)
    }
  }

  spec trace = trace_of(player.played)
  finish(
    edit tally,
    player.scanner,
    player.data_levels,
    player.timebase(),
    player.limit,
    proof_only(trace),
  )
}
