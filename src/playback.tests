// In these rows, 1 is the clock, 2 is the data, and 3 is both.
fn player_with(gap: Int) -> Player { Player.new(Setup { clock: 0, data: 1, gap }) }

test "a row that changes nothing can complete a rest, since it's a sample itself" {
  var player = player_with(100)
  expect player.play([Row { time: -50, sample: 0 }, Row { time: 0, sample: 3 }]) == []
  expect player.play([Row { time: 98, sample: 3 }]) == []
  expect player.play([Row { time: 99, sample: 3 }])
    == [Frame { start: 50, end: 50, first_edge: :rising, edge_count: 1, levels: 1 }]
  expect player.timebase() == :nanoseconds_from(-50)
}

test "the longest rest takes no time" {
  var player = player_with(100)
  _ = player.play([Row { time: -10_000_000_000_000_000, sample: 0 }])
  _ = player.play([Row { time: 9_999_999_999_999_999, sample: 1 }])
  expect player.scanner.last_frame()?.start == 19_999_999_999_999_999
}

type Nanoseconds = Int where 1 <= it <= 12

test "after each row, the frames are those of the raw trace" (
  start: i32,
  steps: [(u8, Nanoseconds)],
  gap: Nanoseconds,
) {
  var player = player_with(gap), scanner = Scanner.new(player.scanner.setup)
  var data_levels = Levels {}, time = Int(start), held = List<u8>()
  for (sample, length) in steps {
    expect player.play([Row { time, sample }]) == scanner.scan(held + [sample])
    expect player.scanner.last_frame() == scanner.last_frame()

    data_levels.add(held + [sample], 1)
    expect player.data_levels == data_levels

    held = List.filled(length - 1, sample)
    time += length
  }
}
