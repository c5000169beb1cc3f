// The proof that a scanner's frames are the trace's bursts, one sample at a time.
part of scanner

// Whether the complete frames, and then the current one, record each of a trace's bursts in turn.
// If there's no current one, they've all ended.
spec fn accounts_for(trace: [u8], setup: Setup, complete: [Frame], current: Frame?) -> Bool {
  bursts = bursts_in(trace, setup)
  frame = current else {
    return records_all(complete, bursts)
      and if complete.last() is some(last) { trace.size - last.end >= setup.gap }
  }

  bursts.size == complete.size + 1
    and (every n in 0..complete.size { records(complete[n], bursts[n]) })
    and records(frame, bursts[complete.size])
    // The proof also needs to know that the count can't overflow, and that the next edge will go
    // the other way from the latest.
    and frame.edge_count <= trace.size
    and (bursts[complete.size][frame.edge_count - 1].direction is :rising)
      == (trace.last() is some(sample) and has_bit(sample, setup.clock))
}

// A sample keeps the frames true if it's treated as `plain_scan` treats it.
proof fn one_more_sample(
  trace: [u8],
  sample: u8,
  setup: Setup,
  complete: [Frame],
  current: Frame?,
  next_complete: [Frame],
  next: Frame?,
) {
  require accounts_for(trace, setup, complete, current)
  require match last_edge(trace + [sample], setup) {
    none => next_complete == complete and next == current
    some(edge) => next is some(frame)
      and if current is some(before) and edge.at - before.end < setup.gap {
        next_complete == complete and extends(before, edge, frame)
      } else {
        next_complete == (if current is some(before) { complete + [before] } else { complete })
          and records(frame, [edge])
      }
  }

  claim accounts_for(trace + [sample], setup, next_complete, next)
}

// Whether a frame is an earlier one with an edge added.
spec fn extends(before: Frame, edge: ClockEdge, after: Frame) -> Bool {
  after.start == before.start
    and after.first_edge == before.first_edge
    and after.end == edge.at
    and after.edge_count == before.edge_count + 1
    and has_bit(after.levels, 0) == edge.level
    and every age in 1..64 {
      has_bit(after.levels, age) == has_bit(before.levels, age - 1)
    }
}
