const usual = Setup { clock: 0, data: 1, gap: 3 }

fn first_row(line: [u8], setup: Setup = usual) -> Row {
  parse_row(line, setup, count_fields(line), none)
}

test "a row has a time and two levels, with or without spaces around them" {
  expect first_row("0.5,1,0") == Row { time: 500_000_000, sample: 0b01 }
  expect first_row("  -2  , 0 ,1 ") == Row { time: -2_000_000_000, sample: 0b10 }
}

test "channels go by position, and the others may hold anything" {
  line = concat([`0,1,,3.3 V,"a,b",`, [0xff, 0, '\r'], ",x,1,,2"])
  expect first_row(line, Setup { clock: 7, data: 0, gap: 3 }) == Row { time: 0, sample: 0x81 }
}

test "the clock and the data must be there, and be 0 or 1" {
  expect first_row("0") fails :missing_channel(0)
  expect first_row("0,1") fails :missing_channel(1)

  level = each("", " ", "2", "00", "01", "1.0", "-0", "1 1", "\t1", "1\r", `"1"`, "H")
  expect first_row("0,{level},1") fails :bad_level(0)
  expect first_row("0,1,{level}") fails :bad_level(1)
}

test "a row needs a time, and commas" {
  expect first_row(each(",0,1", "1e3,0,1", "\t0,0,1", "0;0;1", "0\t0\t1")) fails :bad_time
}

test "a row has as many fields as the first" {
  expect parse_row("0,0,1,", usual, 3, none) fails :wrong_field_count(4, 3)
  expect parse_row("0,0,1", usual, 4, none) fails :wrong_field_count(3, 4)
}

test "once it's rounded, a time is later than the previous one" {
  expect parse_row("0.000000042,0,0", usual, 3, 41).time == 42
  expect parse_row(each("0.0000000419,0,0", "0.00000004,0,0"), usual, 3, 41) fails :time_not_later
  expect parse_row("-0,0,0", usual, 3, 0) fails :time_not_later
}
