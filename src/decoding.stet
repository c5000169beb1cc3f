// What the read loops of raw_decoding.stet and csv_decoding.stet share.
import io
import ./levels { Levels, are_levels_of }
import ./listing { faults_in, listing_of, verdict_on }
import ./report { Tally, frames_give_the_listing, is_tally_of, lines_of }
import ./scanner { Scanner, followed_by }
import ./timing { Timebase }
import ./verdict { Verdict, the_verdict_is_the_traces, verdict_for }
import ./wanted { wanted_bursts, wanted_samples }
import ./waveform { bursts_in }

// A proof can't follow a loop's output through `io.with_stdout`, and this needs no buffer, since
// it's given a piece's lines at once. Most pieces of a quiet trace have none.
pub fn print(lines: Str) {
  if not lines.is_empty() { io.write_stdout(lines) }
}

// Prints the line of a frame that no rest has ended, since the end of the wanted trace counts as
// one, and returns the verdict. `trace` is all that was read, of which less may have been scanned.
pub fn finish(
  edit tally: Tally,
  scanner: Scanner,
  data_levels: Levels,
  timebase: Timebase,
  limit: Size?,
  trace: ProofOnly<List<u8>>,
) -> Verdict {
  spec setup = scanner.setup
  spec bursts = wanted_bursts(trace, setup, limit)

  proved require bursts_in(scanner.seen, setup) == bursts
  proved require is_tally_of(tally, scanner.returned)
  proved require are_levels_of(data_levels, trace, setup.data)

  claim if succeeds {
    io.printed() is some(last_line)
      and lines_of(scanner.returned, timebase) + last_line == listing_of(bursts, timebase)
  }

  claim if succeeds {
    tally.frames == bursts.size and tally.faults == faults_in(bursts)
  }

  claim if succeeds {
    result == verdict_on(bursts, wanted_samples(trace, setup, limit), setup)
  }

  last = scanner.last_frame()
  if last is some(frame) { print(tally.lines_for([frame], timebase)) }

  spec frames = followed_by(scanner.returned, last)
  prove is_tally_of(tally, frames)
  proof frames_give_the_listing(frames, bursts, timebase)
  proof the_verdict_is_the_traces(tally, data_levels, frames, trace, setup, limit)
  verdict_for(tally, data_levels, scanner.setup, limit)
}
