// halfdecode --rate HZ [--clock N] [--data N] [--gap TIME] [TRACE]
import cli
import io
import ./report { Tally }
import ./scanner { Channel, Scanner, Setup }
import ./timing { Rate }

const program = "halfdecode"

type Gap = Duration where it > 0s, "must be more than 0"

// Decodes a logic analyzer's raw trace of the sensor, and prints a line for each frame.
data Options {
  trace: cli.FileOrDash?,  // a byte for each sample; standard input if it's left out
  rate: Rate,              // samples per second
  clock: Channel = 0,      // the clock's channel, from 0 to 7
  data: Channel = 1,       // the data's channel, from 0 to 7
  gap: Gap = 100us,        // how long the clock has to rest to end a frame
} where clock != data, "--clock and --data must be different channels"

Options is cli.Cli {
  trace as "TRACE"
  rate as "--rate HZ"
  clock as "--clock N"
  data as "--data N"
  gap as "--gap TIME"
}

type Unreadable { cause: io.Error }

fn setup_for(options: Options) -> Setup {
  gap = timing.samples_in(options.gap, options.rate)
    else fail cli.invalid(program, "--gap is too long to count at this --rate")
  if gap <= 1 {
    fail cli.invalid(program, "--gap must be longer than one sample at this --rate")
  }

  Setup { clock: options.clock, data: options.data, gap }
}

// Prints each piece's frames before it reads the next, so a long trace takes little memory.
fn decode(path: Path?, setup: Setup, rate: Rate) -> Tally {
  var input = io.reader_or_stdin(path) catch cause { fail Unreadable { cause } }
  var scanner = Scanner.new(setup), tally = Tally {}
  io.with_stdout(print => {
    loop {
      size = input.fill(1) catch cause {
        // A frame that hasn't ended gets no line, since the rest of its edges may be unread.
        if scanner.ended_frame() is some(last) { print(tally.lines_for([last], rate)) }
        fail Unreadable { cause }
      }

      if size == 0 { break }
      print(tally.lines_for(scanner.scan(input.buffered()), rate))
      input.skip(input.buffered().size)
    }

    if scanner.last_frame() is some(last) { print(tally.lines_for([last], rate)) }
  })

  tally
}

fn main() -> u8 {
  options = cli.read<Options>(program) catch e { return cli.report(e) }
  setup = setup_for(options) catch e { return cli.report(e) }
  tally = decode(options.trace?.path(), setup, options.rate) catch e {
    return match e {
      Unreadable(unreadable) => io.report(2, "halfdecode: {unreadable.cause}")
      io.Error(cause) => io.report(3, "halfdecode: the output is incomplete: {cause}")
    }
  }

  if tally.frames == 0 {
    return io.report(1, "halfdecode: no frames: the clock, on channel {setup.clock}, never changes")
  }

  if tally.faults > 0 { 1 } else { 0 }
}
