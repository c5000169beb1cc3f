// In these rows, 1 is the clock, 2 is the data, and 3 is both.
fn player_with(gap: Int) -> Player { Player.new(Setup { clock: 0, data: 1, gap }) }

test "a row that changes nothing can complete a rest, since it's a sample itself" {
  var player = player_with(100)
  expect player.play([Row { time: -50, sample: 0 }, Row { time: 0, sample: 3 }]) == []
  expect player.play([Row { time: 98, sample: 3 }]) == []
  expect player.play([Row { time: 99, sample: 3 }])
    == [Frame { start: 50, end: 50, first_edge: :rising, edge_count: 1, levels: 1 }]
  expect player.timebase() == :nanoseconds_from(-50)
}

test "the longest rest takes no time" {
  var player = player_with(100)
  _ = player.play([Row { time: -10_000_000_000_000_000, sample: 0 }])
  _ = player.play([Row { time: 9_999_999_999_999_999, sample: 1 }])
  expect player.scanner.last_frame()?.start == 19_999_999_999_999_999
}

type Nanoseconds = Int where 1 <= it <= 12

test "after each row, the frames are those of the raw trace" (
  start: i32,
  steps: [(u8, Nanoseconds)],
  gap: Nanoseconds,
) {
  var player = player_with(gap), scanner = Scanner.new(player.scanner.setup)
  var data_levels = Levels {}, time = Int(start), held = List<u8>()
  for (sample, length) in steps {
    expect player.play([Row { time, sample }]) == scanner.scan(held + [sample])
    expect player.scanner.last_frame() == scanner.last_frame()

    data_levels.add(held + [sample], scanner.position - held.size - 1, 1)
    expect player.data_levels == data_levels

    held = List.filled(length - 1, sample)
    time += length
  }
}

test "rows at or after --until's time only finish the frame that's under way" {
  var player = Player.new(Setup { clock: 0, data: 1, gap: 100 }, until: -10)
  expect player.play([Row { time: -50, sample: 0 }, Row { time: -11, sample: 1 }]) == []
  expect player.play([Row { time: 88, sample: 2 }, Row { time: 186, sample: 2 }]) == []
  expect not player.has_stopped() and player.data_levels.first_change() == 138

  expect player.play([Row { time: 188, sample: 3 }, Row { time: 189, sample: 0 }]) == []
  expect player.has_stopped()
  expect player.scanner.last_frame()
    == Frame { start: 39, end: 138, first_edge: :rising, edge_count: 2, levels: 0b01 }
}

test "a first row that's at or after --until's time is the stop" {
  var player = Player.new(Setup { clock: 0, data: 1, gap: 100 }, until: each(5, -5))
  expect player.play([Row { time: 5, sample: 0 }]) == [] and player.has_stopped()
  expect player.play([Row { time: 6, sample: 1 }]) == [] and player.scanner.last_frame() is none
}

test "with --until, each row gives the frames and the stop of the raw trace" (
  steps: [(u8, Nanoseconds)],
  gap: Nanoseconds,
  limit: u8,
) {
  setup = Setup { clock: 0, data: 1, gap }
  var player = Player.new(setup, until: Int(limit) - 100), scanner = Scanner.new(setup)
  var played = List<Frame>(), scanned = List<Frame>(), at = 0, held = List<u8>()
  for (sample, length) in steps {
    played.append(player.play([Row { time: at - 100, sample }]))
    scanned.append(stopping.scan_needed(edit scanner, held + [sample], Size(limit)))
    expect player.has_stopped() == is_finished(scanner, Size(limit), at + 1)
    expect with_last(played, player.scanner) == with_last(scanned, scanner)

    held = List.filled(length - 1, sample)
    at += length
  }
}

fn with_last(frames: [Frame], scanner: Scanner) -> List<Frame> {
  if scanner.last_frame() is some(last) { frames + [last] } else { frames }
}
