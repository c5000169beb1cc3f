// What `--until` asks for, in terms of a trace's bursts. Only claims use this, and it calls none of
// the code that they check. The limit is the number of samples before the option's time, and
// without the option there's none.
import ./scanner { Setup }
import ./waveform { ClockEdge, bursts_in, data_changes_in }

// The bursts that get lines. Those that begin before the limit are followed for 48 gaps past it.
pub spec fn wanted_bursts(trace: [u8], setup: Setup, maybe_limit: Size?) -> [[ClockEdge]] {
  limit = maybe_limit else return bursts_in(trace, setup)
  bursts_before(first_samples(trace, latest_stop(setup, limit)), setup, limit)
}

// The samples that the check for a dead data line goes by: those before the limit, and on to the
// last edge that a line counts.
pub spec fn wanted_samples(trace: [u8], setup: Setup, maybe_limit: Size?) -> [u8] {
  limit = maybe_limit else return trace
  first_samples(trace, max(limit, end_of(wanted_bursts(trace, setup, maybe_limit))))
}

// How many samples there are, up to and including the last edge's.
spec fn end_of(bursts: [[ClockEdge]]) -> Int {
  if bursts.last() is some(burst) and burst.last() is some(edge) { edge.at + 1 } else { 0 }
}

// Whether a trace has reached the limit, and has no wanted burst that's still to be followed.
pub spec fn has_stop(trace: [u8], setup: Setup, maybe_limit: Size?) -> Bool {
  maybe_limit is some(limit) and trace.size > limit and is_settled(trace, setup, limit)
}

// Whether a trace has yet to reach the stop, so that all of its bursts are wanted.
pub spec fn is_before_stop(trace: [u8], setup: Setup, limit: Size?) -> Bool {
  not has_stop(trace, setup, limit)
    and wanted_bursts(trace, setup, limit) == bursts_in(trace, setup)
}

spec fn is_settled(trace: [u8], setup: Setup, limit: Int) -> Bool {
  trace.size >= latest_stop(setup, limit) or not is_under_way(trace, setup, limit)
}

// Whether a burst that began before the limit may still get more edges.
spec fn is_under_way(trace: [u8], setup: Setup, limit: Int) -> Bool {
  bursts_in(trace, setup).last() is some(burst)
    and begins_before(burst, limit)
    and burst.last() is some(latest)
    and trace.size - latest.at < setup.gap
}

spec fn latest_stop(setup: Setup, limit: Int) -> Int { limit + 48 * setup.gap }

spec fn first_samples(trace: [u8], count: Int) -> [u8] { trace[..min(max(count, 0), trace.size)] }

spec fn bursts_before(trace: [u8], setup: Setup, limit: Int) -> [[ClockEdge]] {
  bursts_in(trace, setup).filter(burst => begins_before(burst, limit))
}

spec fn begins_before(burst: [ClockEdge], limit: Int) -> Bool {
  burst.first() is some(edge) and edge.at < limit
}

// Whether a trace has nothing in it that the limit leaves out.
pub spec fn is_all_wanted(trace: [u8], setup: Setup, maybe_limit: Size?) -> Bool {
  limit = maybe_limit else return true
  setup.gap >= 1
    and trace.size <= latest_stop(setup, limit)
    and every burst in bursts_in(trace, setup) { begins_before(burst, limit) }
}

// How long such a trace can get, and still be one whatever its new samples are.
pub spec fn safe_size(trace: [u8], setup: Setup, limit: Int) -> Int {
  burst = bursts_in(trace, setup).last() else return limit
  latest = burst.last() else return limit
  max(limit, min(latest.at + setup.gap, latest_stop(setup, limit)))
}

proof fn edges_are_inside(trace: [u8], setup: Setup) {
  decreases trace.size

  claim if bursts_in(trace, setup).last() is some(burst) {
    burst.size >= 1 and burst[burst.size - 1].at < trace.size
  }

  if trace.size > 0 { edges_are_inside(trace[..trace.size - 1], setup) }
}

pub proof fn safe_samples_are_wanted(trace: [u8], longer: [u8], setup: Setup, limit: Size) {
  require is_all_wanted(trace, setup, limit)
  require trace.is_prefix_of(longer) and longer.size <= safe_size(trace, setup, limit)
  decreases longer.size

  claim is_all_wanted(longer, setup, limit)
  claim safe_size(longer, setup, limit) >= safe_size(trace, setup, limit)

  if trace.size < longer.size {
    safe_samples_are_wanted(trace, longer[..longer.size - 1], setup, limit)
    edges_are_inside(longer[..longer.size - 1], setup)
  }
}

pub proof fn nothing_is_left_out(trace: [u8], setup: Setup, maybe_limit: Size?) {
  require is_all_wanted(trace, setup, maybe_limit)

  claim wanted_bursts(trace, setup, maybe_limit) == bursts_in(trace, setup)
  claim if maybe_limit is some(limit) {
    has_stop(trace, setup, maybe_limit)
      == (trace.size > limit and trace.size >= safe_size(trace, setup, limit))
  }
}

// Whether each edge has the data's level in its own sample, and none is after the last.
spec fn are_samples_of(bursts: [[ClockEdge]], trace: [u8], setup: Setup) -> Bool {
  end_of(bursts) <= trace.size and every burst in bursts {
    every edge in burst {
      0 <= edge.at < end_of(bursts) and edge.level == has_bit(trace[edge.at], setup.data)
    }
  }
}

proof fn early_edges_are_samples(trace: [u8], setup: Setup, limit: Size) {
  decreases trace.size

  claim are_samples_of(bursts_before(trace, setup, limit), trace, setup)

  if trace.size > 0 {
    early_edges_are_samples(trace[..trace.size - 1], setup, limit)
  }
}

proof fn wanted_edges_are_samples(trace: [u8], setup: Setup, limit: Size) {
  claim are_samples_of(wanted_bursts(trace, setup, limit), trace, setup)

  early_edges_are_samples(first_samples(trace, latest_stop(setup, limit)), setup, limit)
}

proof fn settled_bursts_stay(trace: [u8], longer: [u8], setup: Setup, limit: Size) {
  require trace.is_prefix_of(longer) and trace.size >= limit and is_settled(trace, setup, limit)
  decreases longer.size

  claim is_settled(longer, setup, limit)
  claim wanted_bursts(longer, setup, limit) == wanted_bursts(trace, setup, limit)

  if trace.size < longer.size {
    spec earlier = longer[..longer.size - 1]
    settled_bursts_stay(trace, earlier, setup, limit)
    if earlier.size < latest_stop(setup, limit) { a_late_sample_adds_nothing(longer, setup, limit) }
  }
}

proof fn a_late_sample_adds_nothing(trace: [u8], setup: Setup, limit: Size) {
  require trace.size > limit and not is_under_way(trace[..trace.size - 1], setup, limit)

  claim not is_under_way(trace, setup, limit)
  claim bursts_before(trace, setup, limit) == bursts_before(trace[..trace.size - 1], setup, limit)
}

// Once all that's safe has been scanned, the rest of the trace adds no wanted burst.
pub proof fn the_rest_is_unwanted(scanned: [u8], trace: [u8], setup: Setup, limit: Size) {
  require is_all_wanted(scanned, setup, limit) and scanned.size >= safe_size(scanned, setup, limit)
  require scanned.is_prefix_of(trace)

  claim wanted_bursts(trace, setup, limit) == bursts_in(scanned, setup)
  claim has_stop(trace, setup, limit) == (trace.size > limit)

  settled_bursts_stay(scanned, trace, setup, limit)
}

// Nothing after the stop can change the answer, so it doesn't matter how much of that was read.
pub proof fn the_stop_is_final(trace: [u8], longer: [u8], setup: Setup, maybe_limit: Size?) {
  require has_stop(trace, setup, maybe_limit) and trace.is_prefix_of(longer)

  claim has_stop(longer, setup, maybe_limit)
  claim wanted_bursts(longer, setup, maybe_limit) == wanted_bursts(trace, setup, maybe_limit)
  claim wanted_samples(longer, setup, maybe_limit) == wanted_samples(trace, setup, maybe_limit)

  if maybe_limit is some(limit) {
    settled_bursts_stay(trace, longer, setup, limit)
    wanted_edges_are_samples(trace, setup, limit)
  }
}

// A trace that ends before the limit gives what it would with none.
pub proof fn a_short_trace_is_all_wanted(trace: [u8], setup: Setup, limit: Size) {
  require setup.gap >= 1 and trace.size <= limit

  claim is_all_wanted(trace, setup, limit) and not has_stop(trace, setup, limit)
  claim wanted_bursts(trace, setup, limit) == bursts_in(trace, setup)
  claim wanted_samples(trace, setup, limit) == trace
}

// A burst's edges are less than a gap apart.
proof fn a_long_burst_has_many_edges(trace: [u8], setup: Setup) {
  decreases trace.size

  claim if bursts_in(trace, setup).last() is some(burst) {
    burst.size >= 1 and burst[burst.size - 1].at - burst[0].at <= (burst.size - 1) * setup.gap
  }

  if trace.size > 0 { a_long_burst_has_many_edges(trace[..trace.size - 1], setup) }
}

// What must never go wrong for someone who stops early. Each burst that the whole trace has before
// the limit is there, and no other. It's just as it is in the whole trace, or else it begins at the
// same edge, and is reported for too many edges either way.
pub proof fn stopping_spoils_no_frame(trace: [u8], setup: Setup, limit: Size) {
  require setup.gap >= 1
  decreases trace.size

  spec whole = bursts_in(trace, setup).filter(burst => begins_before(burst, limit))
  spec wanted = wanted_bursts(trace, setup, limit)
  claim wanted.size == whole.size
  claim every n in 0..wanted.size {
    wanted[n] == whole[n] or (wanted[n].size > 48 and wanted[n].is_prefix_of(whole[n]))
  }

  claim if trace.size >= latest_stop(setup, limit) and is_under_way(trace, setup, limit) {
    wanted.size > 0 and wanted[wanted.size - 1].size > 48
  }

  if trace.size > latest_stop(setup, limit) {
    spec earlier = trace[..trace.size - 1]
    stopping_spoils_no_frame(earlier, setup, limit)
    if not is_under_way(earlier, setup, limit) { a_late_sample_adds_nothing(trace, setup, limit) }
  } else {
    a_long_burst_has_many_edges(trace, setup)
  }
}

// What must never go wrong for someone whose sensor was heard. If the data is high at one edge that
// a line counts, and low at another, then it isn't called dead.
pub proof fn a_heard_line_is_not_dead(
  trace: [u8],
  setup: Setup,
  limit: Size,
  high: ClockEdge,
  low: ClockEdge,
) {
  spec bursts = wanted_bursts(trace, setup, limit)

  require high.level and any burst in bursts { burst.has(high) }
  require not low.level and any burst in bursts { burst.has(low) }

  spec samples = wanted_samples(trace, setup, limit)
  claim data_changes_in(samples, setup)

  wanted_edges_are_samples(trace, setup, limit)
}
