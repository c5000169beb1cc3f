// The options, and what they come to in samples.
import cli
import ./csv_time { parse_time }
import ./scanner { Channel, Setup }
import ./timing { Rate, Timestamp, is_rounded_up, nanoseconds_per_second }

pub const program = "halfdecode"

type Gap = Duration where it > 0s, "must be more than 0"

pub type Format = raw | csv

// A time on the command line, which is written as in a CSV.
pub data Seconds { time: Timestamp }

pub Seconds is Shown {
  fn text(self) -> Text { timing.seconds_at(0, :nanoseconds_from(@time)) }
}

pub Seconds is FromText {
  misfit = "must be in seconds, such as 2 or -0.25, with 1 to 7 digits before any point"

  fn read(text: Str) -> Seconds? { Seconds { time: try parse_time(text) } }
}

// Decodes a logic analyzer's trace of the sensor, and prints a line for each frame.
// A raw trace has a byte for each sample. CSV has an optional header, and a row for each change,
// such as -0.0002,1,0: a time in seconds, and then channel 0, channel 1 and so on.
pub data Options {
  trace: cli.FileOrDash?,  // the trace's file; standard input if it's left out
  format: Format?,         // csv by default if TRACE ends in .csv, and otherwise raw
  rate: Rate?,             // samples per second, which raw requires and csv refuses
  clock: Channel = 0,      // the clock's channel, from 0 to 7
  data: Channel = 1,       // the data's channel, from 0 to 7
  gap: Gap = 100us,        // the clock's rest that ends a frame, a whole number of microseconds
  // decode just the frames that begin before this time, such as 2 or -0.25, and exit
  until: Seconds?,
} where clock != data, "--clock and --data must be different channels"

pub Options is cli.Cli {
  trace as "TRACE"
  format as "--format FORMAT"
  rate as "--rate HZ"
  clock as "--clock N"
  data as "--data N"
  gap as "--gap TIME"
  until as "--until SECONDS"
}

pub fn format_of(options: Options) -> Format {
  if options.format is some(format) { return format }
  if options.trace is some(trace) and trace.text().ends_with_no_case_ascii(".csv") {
    :csv
  } else {
    :raw
  }
}

// Returns the rate of the raw trace, or of the one that a CSV's rows stand for.
pub fn rate_for(options: Options) -> Rate {
  claim succeeds == ((options.rate is none) == (format_of(options) is :csv))

  match (format_of(options), options.rate) {
    (:raw, some(rate)) => rate
    (:raw, none) => fail cli.invalid(program, "--rate is needed")
    (:csv, some(_)) =>
      fail cli.invalid(program, "--rate can't be used with CSV, which has its own times")
    (:csv, none) => nanoseconds_per_second
  }
}

pub spec fn is_setup_for(options: Options, rate: Rate, setup: Setup) -> Bool {
  setup.clock == options.clock
    and setup.data == options.data
    and is_rounded_up(setup.gap, options.gap, rate)
}

pub fn setup_for(options: Options, rate: Rate) -> Setup {
  claim if succeeds { is_setup_for(options, rate, result) and result.gap > 1 }

  // It refuses just a gap of one sample or less, or of more than an Int can count.
  claim succeeds == (1_000_000 < options.gap.micros() * rate <= Int.max_value() * 1_000_000)

  gap = timing.samples_in(options.gap, rate) else {
    how: LogLine = if options.rate is none { "in nanoseconds" } else { "at this --rate" }
    fail cli.invalid(program, "--gap is too long to count {how}")
  }

  if gap <= 1 {
    fail cli.invalid(program, "--gap must be longer than one sample at this --rate")
  }

  Setup { clock: options.clock, data: options.data, gap }
}
