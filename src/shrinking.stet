// Tells whether the trace's file got shorter while it was read.
//
// The library notices that in a named file, and in standard input if that's a file at its start
// that's open only for reading. It reads any other file as it would a pipe, so a cut looks like the
// end.
import io

const stdin_path: Path = "/dev/stdin"

pub type Unreadable = cut | failed(io.Error)

// What's known of the trace's file from before it was read.
pub type Source {
  path: Path,
  unwatched: io.Stat?,  // The file as it was, if the library wouldn't notice a cut.
}

pub fn Source.new(input: io.Reader, path: Path?) -> Source {
  if path is some(named) { return Source { path: named, unwatched: none } }

  // If the system won't say what standard input is, it may be a pipe, which still has to be read.
  if input.size() is none and stat_if_possible(stdin_path) is some(stat) and stat.kind is :file {
    Source { path: stdin_path, unwatched: stat }
  } else {
    Source { path: stdin_path, unwatched: none }
  }
}

// Like `input.fill`, but the input never ends at a cut.
pub inline fn Source.fill(self, edit input: io.Reader, wanted: Int) -> Int {
  size = input.fill(wanted) catch cause { fail @explain(cause, input) }
  if size < wanted { @check_end() }
  size
}

// The library calls a file that was cut busy, as it does one that really is. So this takes its word
// only if the file is there with its first size.
fn Source.explain(self, take cause: io.Error, input: io.Reader) -> Unreadable {
  is_cut = cause.reason is :busy
    and input.size() is some(first_size)
    and stat_if_possible(@path)?.size != first_size
  if is_cut { :cut } else { :failed(cause) }
}

// Fails if the input has ended only because its file was cut. One that hasn't changed is whole,
// even if it's shorter than its size says, as files in /sys are.
pub fn Source.check_end(self) {
  first = @unwatched else return
  stat = io.stat(@path) catch cause { fail Unreadable.failed(cause) }
  now = stat else fail Unreadable.failed(io.error(@path, :missing))
  if now != first and is_cut(first.size, now.size, stdin_offset()) { fail Unreadable.cut }
}

// Whether a file that has changed was cut, given the offset at which it seemed to end. One that
// was read to just its first size has lost nothing, whatever has become of it since.
fn is_cut(first_size: Int, size: Int, offset: Int?) -> Bool {
  end = offset else return size < first_size
  end < first_size or (end > first_size and size < end)
}

// Only Linux says how far into its file standard input has got.
fn stdin_offset() -> Int? {
  details = io.read_text("/proc/self/fdinfo/0") catch _ { return none }
  (try details.cut('\n').0.strip_prefix("pos:")).trim().to_int()
}

fn stat_if_possible(path: Path) -> io.Stat? {
  io.stat(path) catch _ { none }
}

expect not is_cut(100, each(0, 100, 200), 100)
expect is_cut(100, each(0, 99, 200), 99)
expect is_cut(100, each(0, 149), 150) and not is_cut(100, each(150, 200), 150)
expect is_cut(100, 99, none) and not is_cut(100, each(100, 200), none)
