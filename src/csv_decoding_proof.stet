// The lemmas that `decode_csv`'s proof uses.
part of csv_decoding

// Whether a file's first text gives the same answer as all of it.
spec fn is_enough_of(text: [u8], file: [u8], setup: Setup, until: Timestamp?) -> Bool {
  (some_rows, rows) = (table_of(text, setup).rows, table_of(file, setup).rows)
  limit = limit_of(rows, until)
  (not table_of(file, setup).is_bad or has_stop(trace_of(rows), setup, limit))
    and timebase_of(some_rows) == timebase_of(rows)
    and limit_of(some_rows, until) == limit
    and wanted_bursts(trace_of(some_rows), setup, limit)
      == wanted_bursts(trace_of(rows), setup, limit)
    and wanted_samples(trace_of(some_rows), setup, limit)
      == wanted_samples(trace_of(rows), setup, limit)
}

proof fn later_lines_are_unwanted(text: [u8], file: [u8], setup: Setup, until: Timestamp?) {
  spec rows = table_of(text, setup).rows

  require text.is_prefix_of(file) and (is_whole_lines(text) or is_beyond_repair(text, setup))
  require has_stop(trace_of(rows), setup, limit_of(rows, until))

  claim is_enough_of(text, file, setup, until)

  if is_whole_lines(text) {
    earlier_samples_stay(text, file, setup)
  } else {
    a_bad_line_is_final(text, file, setup)
  }

  the_stop_is_final(
    trace_of(rows),
    trace_of(table_of(file, setup).rows),
    setup,
    limit_of(rows, until),
  )
}

proof fn lines_are_the_listing(player: Player) {
  require not player.has_stopped()
  claim are_before_stop(player.played, player.scanner.setup, player.until)

  spec scanner = player.scanner
  spec timebase = timebase_of(player.played)
  claim lines_of(scanner.returned, timebase) == ended_listing_of(player.played, scanner.setup)

  frames_give_the_listing(scanner.returned, ended_bursts_in(scanner.seen, scanner.setup), timebase)
}
