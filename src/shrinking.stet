// Tells whether the trace's file got shorter while it was read.
import io

const stdin_path: Path = "/dev/stdin"

// Whether a read failed because its file was cut. The library calls such a file busy, as it does
// one that really is, so this takes its word only if the file is there with its first size.
pub fn is_due_to_a_cut(cause: io.Error, input: io.Reader, path: Path?) -> Bool {
  if cause.reason is not :busy { return false }
  first_size = input.size() else return false
  now = io.stat(path else stdin_path) catch _ { none }
  now?.size != first_size
}
