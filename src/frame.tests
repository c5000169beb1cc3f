// Builds a frame from the 24 levels that its rising edges saw, and the 24 that its falling ones
// saw.
fn whole_frame(rising: u32, falling: u32, first_edge: Edge = :rising) -> Frame {
  (first, second) = if first_edge is :rising { (rising, falling) } else { (falling, rising) }
  var levels = u64(0)
  for bit in reverse 0..24 {
    levels = levels * 4 + u64((first >> bit) & 1) * 2 + u64((second >> bit) & 1)
  }

  Frame { start: 0, end: 47, first_edge, edge_count: 48, levels }
}

test "each mode takes the word from its own edges, whichever level the clock rests at" {
  first_edge = each(Edge.all)
  expect whole_frame(0x00_1234, 0xff_abcd, first_edge).decode()
    == :word(Word { mode: :rising, bits: 0x1234 })
  expect whole_frame(0x01_1234, 0xff_abcd, first_edge).decode()
    == :word(Word { mode: :falling, bits: 0xabcd })
  expect whole_frame(0x02_1234, 0xff_abcd, first_edge).decode()
    == :word(Word { mode: :shifted, bits: 0x9234 })
}

test "in the shifted mode, only the first bit is taken on the falling edge" {
  expect whole_frame(0x02_0000, 0x02_ffff).decode() == :word(Word { mode: :shifted, bits: 0x8000 })
  expect whole_frame(0x02_ffff, 0x02_0000).decode() == :word(Word { mode: :shifted, bits: 0x7fff })
}

test "the status byte's upper bits don't change the mode" {
  expect whole_frame(0xfd_0000, 0x00_0001).decode() == :word(Word { mode: :falling, bits: 1 })
}

test "mode 3 gives no word" {
  expect whole_frame(0xa3_1234, 0x00_1234).decode() == :broken(:unknown_mode(0xa3))
}

test "a frame with too few or too many edges is broken" {
  whole = whole_frame(0x00_1234, 0x00_1234)
  expect Frame { ..whole, edge_count: each(1, 46, 47) }.decode() == :broken(:too_few_edges)
  expect Frame { ..whole, edge_count: each(49, 50, 96, 48 + 256) }.decode()
    == :broken(:too_many_edges)
}
