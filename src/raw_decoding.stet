// The read loop for a raw trace.
import io
import system
import ./decoding { finish, print }
import ./levels { Levels, are_levels_of }
import ./listing { listing_of, verdict_on }
import ./report { Tally, faults_among, frames_give_the_listing, is_tally_of, lines_of }
import ./scanner { Scanner, Setup }
import ./shrinking { Source, Unreadable }
import ./stopping { follows, is_finished, scan_needed }
import ./timing { Timebase }
import ./verdict { Verdict }
import ./wanted { has_stop, is_before_stop, the_stop_is_final, wanted_bursts, wanted_samples }
import ./waveform { bursts_in, ended_bursts_in, records_all }

// Prints each piece's frames before it reads the next, so a long trace takes little memory.
pub fn decode_raw(
  edit input: io.Reader,
  source: Source,
  setup: Setup,
  timebase: Timebase,
  limit: Size?,
) -> Verdict {
  proved require setup.gap >= 1
  proved require input.position() == 0 and input.end == system.no_limit
  proved require input.buffered().is_empty()
  claim never uses files except [files.read]
  claim never uses programs

  // The output is the listing of the wanted bursts, however the reads split the trace up. With no
  // limit, that's all of them.
  claim every trace: List<u8> {
    if succeeds and io.holds(old input.name, trace) {
      bursts = wanted_bursts(trace, setup, limit)
      io.printed() == listing_of(bursts, timebase)
        and result == verdict_on(bursts, wanted_samples(trace, setup, limit), setup)
    }
  }

  // No line waits for more input, which may never come. Each read asks for as little as it can, and
  // by then every burst that has ended has its line. Nothing is read once the stop has been.
  claim before io.Reader.fill(reader, wanted) {
    wanted == 1 and reader.buffered().is_empty() and every trace: List<u8> {
      if io.holds(reader.name, trace) {
        reader.position() <= trace.size
          and is_before_stop(trace[..reader.position()], setup, limit)
          and io.printed()
            == listing_of(ended_bursts_in(trace[..reader.position()], setup), timebase)
      }
    }
  }

  // After a failed read, it's the listing of the bursts that had ended.
  claim every trace: List<u8> {
    if fails Unreadable and io.holds(old input.name, trace) {
      input.position() <= trace.size
        and is_before_stop(trace[..input.position()], setup, limit)
        and io.printed() == listing_of(ended_bursts_in(trace[..input.position()], setup), timebase)
    }
  }

  // It doesn't take a file that was shortened for one that has ended.
  claim if succeeds {
    after io.Reader.fill(_, wanted) returned size { size >= wanted or Source.check_end returned _ }
  }

  // It gives up only when a read or a write does, or the file was shortened.
  claim if fails Unreadable(_) { io.Reader.fill failed _ or Source.check_end failed _ }
  claim if fails io.Error(_) { io.write_stdout failed _ }

  // It hides no failed write.
  claim if io.write_stdout failed _ { fails io.Error(_) }

  var scanner = Scanner.new(setup), tally = Tally {}, data_levels = Levels {}
  spec var received: [u8] = []
  loop {
    invariant received == scanner.seen and follows(received, received, setup, limit)
    invariant not has_stop(received, setup, limit)
    invariant input.name == old input.name and input.end == system.no_limit
    invariant input.buffered().is_empty()
    invariant scanner.setup == setup and input.position() == scanner.seen.size
    invariant every trace: List<u8> {
      if io.holds(input.name, trace) { scanner.seen.is_prefix_of(trace) }
    }

    invariant records_all(scanner.returned, ended_bursts_in(scanner.seen, setup))
    invariant io.printed() == lines_of(scanner.returned, timebase)
    invariant is_tally_of(tally, scanner.returned)
    invariant are_levels_of(data_levels, received, setup.data)

    proof frames_give_the_listing(scanner.returned, ended_bursts_in(scanner.seen, setup), timebase)

    // If this fails, a frame that hasn't ended gets no line, since some of its edges may be unread.
    size = source.fill(edit input, 1)
    if size == 0 { break }
    data_levels.add(input.buffered(), scanner.position, setup.data)
    spec received = received + input.buffered()
    prove are_levels_of(data_levels, received, setup.data)
    print(tally.lines_for(scan_needed(edit scanner, input.buffered(), limit), timebase))
    prove tally.faults == faults_among(scanner.returned)
    prove io.printed() == lines_of(scanner.returned, timebase)
    input.skip(input.buffered().size)
    if is_finished(scanner, limit, input.position()) { break }
  }

  prove every trace: List<u8> {
    if io.holds(input.name, trace) {
      wanted_bursts(trace, setup, limit) == bursts_in(scanner.seen, setup)
        and wanted_samples(trace, setup, limit) == wanted_samples(received, setup, limit)
    }
  } by {
    if received.is_prefix_of(trace) and has_stop(received, setup, limit) {
      the_stop_is_final(received, trace, setup, limit)
    }
  }

  prove are_levels_of(data_levels, received, setup.data)
  finish(edit tally, scanner, data_levels, timebase, limit, proof_only(received))
}
