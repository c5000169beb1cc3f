// Tells whether the trace's file got shorter while it was read. That can show in two ways, and
// `was_shortened` judges both.
//
// The library watches a named file, and standard input if that's a file at its start that's open
// only for reading. If one of those runs out before its first size, the read fails as `:busy`, just
// as it does if the file really is busy. It reads any other file as it would a pipe, so that one
// simply ends.
import io

const stdin_path: Path = "/dev/stdin"

pub type Unreadable = shortened | failed(io.Error)

// What's known of the trace's file from before it was read.
pub type Source {
  path: Path,
  unwatched: io.Stat?,  // The file as it was, if it's one that the library doesn't watch.
}

// How the reading of a file stopped, with the size that the file has now.
type Ending =
  | busy(size: Int?)                  // There's no size if the file can't be found any more.
  | ran_out(size: Int, offset: Int?)  // There's no offset if the system won't say how far it got.

fn was_shortened(first_size: Int, ending: Ending) -> Bool {
  match ending {
    // Only a file that's still there with its first size is taken to have really been busy. One
    // that's larger was refilled after the read came up short.
    :busy(size) => size != first_size

    // Some of what it had at first was never read, even if it's been refilled since.
    :ran_out(_, some(offset)) if offset < first_size => true

    // All of it was read, so it doesn't matter what has become of it since.
    :ran_out(_, some(offset)) if offset == first_size => false

    // It grew, and was read past its first size. If it's now smaller than what was read, it shrank
    // again, and there's no knowing how much more it had by then.
    :ran_out(size, some(offset)) => size < offset

    // It may have been read whole first, but that can't be shown.
    :ran_out(size, none) => size < first_size
  }
}

pub fn Source.new(input: io.Reader, path: Path?) -> Source {
  if path is some(named) { return Source { path: named, unwatched: none } }

  // If the system won't say what standard input is, it may be a pipe, which still has to be read.
  if input.size() is none and stat_if_possible(stdin_path) is some(stat) and stat.kind is :file {
    Source { path: stdin_path, unwatched: stat }
  } else {
    Source { path: stdin_path, unwatched: none }
  }
}

// Like `input.fill`, but fails with `:shortened` if the file was, whichever way that shows.
pub inline fn Source.fill(self, edit input: io.Reader, wanted: Int) -> Int {
  size = input.fill(wanted) catch cause { fail @failure_for(cause, input) }
  if size < wanted { @check_end() }
  size
}

// Returns the reason to give for a read that the library failed.
fn Source.failure_for(self, take cause: io.Error, input: io.Reader) -> Unreadable {
  if cause.reason is :busy
      and input.size() is some(first_size)
      and was_shortened(first_size, :busy(stat_if_possible(@path)?.size)) {
    :shortened
  } else {
    :failed(cause)
  }
}

// Fails if an unwatched file has ended only because it was shortened.
pub fn Source.check_end(self) {
  first = @unwatched else return
  stat = io.stat(@path) catch cause { fail Unreadable.failed(cause) }
  now = stat else fail Unreadable.failed(io.error(@path, :missing))

  // A file that hasn't changed is whole, even if it holds less than its size says, as those in /sys
  // do.
  if now == first { return }
  if was_shortened(first.size, :ran_out(now.size, stdin_offset())) { fail Unreadable.shortened }
}

// Only Linux says how far into its file standard input has got.
fn stdin_offset() -> Int? {
  details = io.read_text("/proc/self/fdinfo/0") catch _ { return none }
  (try details.cut('\n').0.strip_prefix("pos:")).trim().to_int()
}

fn stat_if_possible(path: Path) -> io.Stat? {
  io.stat(path) catch _ { none }
}
