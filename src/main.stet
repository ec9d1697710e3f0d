// decomb [--size WIDTHxHEIGHT] INPUT OUTPUT
//
// The command line, the files and the exit codes.
import cli
import io
import sockets
import system
import ./journal { Journal }
import ./places { Clash, refuse_clashes }
import ./repair { Settings }
import ./sink
import ./source { BadInput, Source }
import ./threads
import ./timing { Rate, write_times }
import ./video { Dimensions, Format, Order }

// Removes combing from a YUV4MPEG2 stream, or from raw 8-bit grayscale frames if --size is given.
// INPUT and OUTPUT may be - for a pipe.
data Options {
  input: cli.FileOrDash,
  output: cli.FileOrDash,
  size: Dimensions?,       // the size of a raw gray frame, such as 720x576
  order: Order?,           // which lines were captured first; by default the stream's, or top
  noise: u8 = 6,           // changes of up to this many gray levels aren't motion
  drop_repeats: Bool,      // write each film picture once, which shortens the clip
  log: cli.File?,          // write the decisions here, and not to standard error
  times: cli.FileOrDash?,  // write each frame's start here, to keep the sound in step
  rate: Rate?,             // for --times, N input frames last D seconds; by default the stream's
}

Options is cli.Cli {
  input as "INPUT",
  output as "OUTPUT",
  size as "--size WIDTHxHEIGHT",
  order as "--order",
  noise as "--noise LEVELS",
  log as "--log FILE",
  times as "--times FILE",
  rate as "--rate N:D"
}

// The times have no rate to go by.
table NoRate  | message: Str {
  in_raw_gray | "--times needs --rate N:D, since raw gray has no frame rate"
  in_stream   | "--times needs --rate N:D, since the input has no F tag that gives a frame rate"
}

fn write_frames(input: Source, options: Options) -> Journal {
  format = Format { ..input.format, order: options.order else input.format.order }
  settings = Settings { format, noise: options.noise, drops_repeats: options.drop_repeats }
  threads.repair(input, options.output.path(), settings)
}

// Where the times go, which is standard output if there's no path, and the rate that they go by.
data Times { path: Path?, rate: Rate }

// Returns the log.
fn write_frames_and_times(input: Source, options: Options, times: Times?) -> Text {
  wanted = times else return write_frames(input, options).text()

  var log = ""
  sink.write_to(wanted.path, write => {
    journal = write_frames(input, options)
    write_times(journal.spans(), wanted.rate, write)
    log = journal.text()
  })

  log
}

fn run(options: Options) {
  refuse_clashes(options.input.path(), options.output.path(), options.log?.path(), options.times)

  // Raw gray never has a rate, so that's reported before the input is opened, which could fail or
  // wait for a pipe. Whether a stream has one only shows once its first line is read.
  if options.times is not none and options.size is not none and options.rate is none {
    fail NoRate.in_raw_gray
  }

  input = Source.open(options.input.path(), options.size)
  times = options.times.map(file => Times {
    path: file.path(),
    rate: options.rate else input.header?.rate() else fail NoRate.in_stream,
  })

  // The log and the times are opened first, so that a bad path is reported before the work.
  if options.log is some(log) {
    io.save_or_print(log.path(), write => write(write_frames_and_times(input, options, times)))
  } else {
    io.print_error(write_frames_and_times(input, options, times).trim_end())
  }
}

fn report(exit_code: u8, message: Str) -> u8 {
  io.report(exit_code, "decomb: {system.unquoted_line(message)}")
}

// The library words every `-` as if it could be read too, but only --times is listed with one.
fn print_help(lines: [LogLine]) -> u8 {
  for line in lines {
    Console.print("{line}".replace("standard input or output", "standard output"))
  }

  0
}

fn run_and_report() -> u8 {
  options = cli.read<Options>("decomb", prints_help: false) catch e {
    return if e.reason is :help { print_help(e.help) } else { cli.report(e) }
  }

  run(options) catch e {
    return match e {
      BadInput(:partial_frame(size, extra_bytes)) => {
        extra = extra_bytes.with_noun("byte", "bytes")
        report(1, "the input isn't whole frames of {size}: {extra} left over")
      }
      BadInput(:bad_header(fault)) => report(2, fault.message())
      BadInput(:bad_frame(number, fault)) => report(1, "frame {number} {fault.message()}")
      BadInput(:shortened) => report(2, "the input became shorter during the run")
      BadInput(:unreadable(error)) => report(2, "can't read the input: {error}")
      Clash(:errors_on_input) => 2  // A message would damage the footage.
      Clash(clash) => report(2, clash.message)
      NoRate(lack) => report(2, lack.message)
      io.Error(error) => report(3, "can't write: {error}")
    }
  }

  0
}

// A signal cancels the work, so that the half-written output, which can be huge, is removed.
fn main() -> u8 {
  (exit_code, received) = sockets.until_signal([:int, :term, :hup], 5s, run_and_report)
  if received is some(signal) { Signals.exit_with_signal(signal) }
  exit_code
}
