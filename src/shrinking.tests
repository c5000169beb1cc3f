// test/shrinking.py tries real files. These are the decisions, for one that had this size at first.
const first_size = 100

const emptied = 0
const a_byte_smaller = first_size - 1
const grown = 2 * first_size

test "a busy file was shortened, unless it's still there with its first size" {
  expect not was_shortened(first_size, :busy(first_size))
  expect was_shortened(first_size, :busy(each(emptied, a_byte_smaller, grown)))
  expect was_shortened(first_size, :busy(none))
}

test "a file that ran out before its first size was shortened, even if it's since been refilled" {
  size = each(emptied, a_byte_smaller, first_size, grown)
  expect was_shortened(first_size, :ran_out(size, first_size - 1))
}

test "a file that was read to just its first size lost nothing, whatever its size is now" {
  size = each(emptied, first_size, grown)
  expect not was_shortened(first_size, :ran_out(size, first_size))
}

test "a file that grew as it was read was shortened just if it's now smaller than what was read" {
  offset = first_size + 50
  expect was_shortened(first_size, :ran_out(each(emptied, offset - 1), offset))
  expect not was_shortened(first_size, :ran_out(each(offset, grown), offset))
}

test "with no offset, a file was shortened just if it's now smaller than at first" {
  expect was_shortened(first_size, :ran_out(a_byte_smaller, none))
  expect not was_shortened(first_size, :ran_out(each(first_size, grown), none))
}
