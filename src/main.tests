// The ways to run the real main on a simulated machine. The tests that do so are in end_to_end/,
// with a file for each subject.
import system { FakeDisk, FakeEnv, FakeLog, FakeStdout }
import server/scenarios { CommandResult, run_command }
import ./end_to_end/traces { rows_of }

pub fn with_tool(scene: fn()) { scenarios.run(main, autostart: false, scene) }

// Call this inside `with_tool`. It's for traces whose frames are a `short_rest` apart.
pub fn run_with_short_gap(trace: [u8], options: Str = "") -> CommandResult {
  run_command("--rate 1000000 --gap 5us {options}", input: trace)
}

// Standard input that arrives in these pieces, and then ends or fails.
pub shared type Pipe { pub pieces: List<List<u8>>, pub is_broken: Bool = false }

pub const broken_pipe_message = "halfdecode: \"standard input\": access is denied\n"

Pipe is Stdin {
  fn read(edit self, max_bytes: Int) -> Stdin.read {
    @pieces.retain(piece => not piece.is_empty())
    if @pieces.is_empty() {
      return if @is_broken { :failed(:denied) } else { :closed }
    }

    remainder = @pieces[0].split_off(min(max_bytes, @pieces[0].size))
    :ok(replace(edit @pieces[0], remainder))
  }

  fn read_into(edit self, edit into: [u8]) -> Stdin.read_into {
    match @read(into.size) {
      :ok(piece) => {
        for at, sample in piece { into[at] = sample }
        :ok(piece.size)
      }
      :failed(reason) => :failed(reason)
      else => :closed
    }
  }

  fn open_file(edit self) -> Stdin.open_file { :stream }
  fn stat_file(self) -> Stdin.stat_file { :stream }
}

// A scene's input can't fail, so this calls main directly.
pub fn run_on(take pipe: Pipe, arguments: Str = "--rate 1000000") -> CommandResult {
  var env = FakeEnv.new(), stdout = FakeStdout.new(), log = FakeLog.new(), exit_code = 0
  env.arguments = arguments.words().map(word => "{word}")
  with Env = take env, Stdin = take pipe, Stdout, Console = edit stdout, Log = edit log {
    with Fs, Disk, FileInfo = FakeDisk.new() { exit_code = main() }
  }

  stderr = log.lines.map(line => "{line}\n").join("")
  CommandResult { exit_code, stdout: stdout.out.utf8_lossy(), stderr }
}

// Runs a trace as it is and as CSV, and returns the answer that both give.
pub fn run_as_raw_and_csv(trace: [u8], options: Str) -> CommandResult {
  raw = run_on(Pipe { pieces: [trace] }, "--rate 1000000 --gap 5us {options}")
  expect run_on(Pipe { pieces: [rows_of(0, trace).bytes] }, "--format csv --gap 5us {options}")
    == raw
  raw
}
