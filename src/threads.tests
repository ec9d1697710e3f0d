// These tests run the real threads on a simulated machine, with blocks of a few small frames.
import sim
import server/scenarios {
  CommandResult, main_host, read_file, read_file_bytes, run_command, write_file,
}
import /test/footage { Transfer, by_plain_version, color_film, interlace, to_stream }
import ./video { Dimensions, Format }

const size = Dimensions { width: 16, height: 12 }

type Kind = raw_gray | color_stream

fn Kind.format(self) -> Format {
  color_size = Dimensions { width: 8, height: 6 }
  if self is :raw_gray {
    Format { size, order: :top }
  } else {
    Format { size, order: :top, color_size }
  }
}

// An input file, and the output and the log that the plain version has for it.
data Reel { input: List<u8>, output: List<u8>, log: Text }

// Film, video and more film, which is longer than the threads read ahead.
const reel_frames = 97

// The reel is cut short, or black frames are added, to give it this many.
fn Kind.reel(self, frames: Int) -> Reel {
  format = @format()
  var clip = interlace(
    Transfer.even.spread(color_film(:pan, :ball, 1, 25, format))
      + color_film(:ball, :pan, 2, 15, format)
      + Transfer.ntsc.spread(color_film(:pan, :snow, 3, 52, format)),
    format,
  )

  clip.grow_to(frames * format.frame_bytes(), 0)
  clip.truncate(frames * format.frame_bytes())
  (output, log) = by_plain_version(clip, format, 6, drops_repeats: true)
  if self is :raw_gray { return Reel { input: clip, output, log } }

  // Long tags make the file too large for one read.
  Reel {
    input: to_stream("W16 H12", clip, format, n => "FRAME X" + "x".repeat(30 * n)),
    output: to_stream("W16 H12 Ip", output, format, _ => "FRAME"),
    log,
  }
}

const gray_reel: Reel = Kind.raw_gray.reel(reel_frames)
const color_reel: Reel = Kind.color_stream.reel(reel_frames)

fn Kind.whole_reel(self) -> read Reel {
  if self is :raw_gray { gray_reel } else { color_reel }
}

// Repairs "in" to "out", and prints the log. Exits with 2 if it can't read, 3 if it can't write,
// and 4 if the input has become shorter.
fn repair_file(kind: Kind, layout: Layout, workers: Int) -> u8 {
  (input, output): (Path, Path) = ("in", "out")
  raw_size = if kind is :raw_gray { size } else { none }
  settings = Settings { format: kind.format(), noise: 6, drops_repeats: true }
  io.write_stdout(
    run_threads(Source.open(input, raw_size), output, settings, layout, workers).text()
  ) catch e {
    return match e {
      BadInput(:unreadable(_)) => 2
      BadInput(:bad_header(_)) => 2
      BadInput(:shortened) => 4
      BadInput(:partial_frame(_, _) | :bad_frame(_, _)) => 1
      io.Error(_) => 3
    }
  }

  0
}

fn with_threads(kind: Kind, layout: Layout, workers: Int, scene: fn()) {
  files: List<(Str, [u8])> = [("in", kind.whole_reel().input), ("out", "old")]
  scenarios.run(() => repair_file(kind, layout, workers), autostart: false, files: files, scene)
}

fn gave(run: CommandResult, wanted: Reel) -> Bool {
  run == CommandResult { stdout: wanted.log } and read_file_bytes("out") == wanted.output
}

test "in any order, the threads give the plain version's frames and log" with scenarios {
  layout = Layout { block_frames: each(2, 7), slack: each(1, 3), reads_twice: each(false, true) }
  kind = each(Kind.all)
  with_threads(kind, layout, each(1, 3), () => {
    expect gave(simulate(only: [], () => run_command("")), kind.whole_reel())
  })
}

test "whatever fails in one thread, the output is the old file or the whole new one"
    with scenarios {
  kind = each(Kind.all)
  with_threads(
    kind,
    Layout { block_frames: 30, slack: 1, reads_twice: each(false, true) },
    2,
    () => { scenarios.check_all_or_nothing("") },
  )
}

type Ending = as_resized | refused | as_it_was

// Gives the input a new number of frames just before each of the program's file operations in turn,
// and lists how the runs end, without repeats.
fn endings_if_resized(kind: Kind, frames: Int) -> List<Ending> {
  resized = kind.reel(frames)
  var endings = List<Ending>(), operation = 0
  loop {
    operation += 1
    write_file("in", kind.whole_reel().input)
    write_file("out", "old")
    (run, paused) = sim.pause_at_file_operation(
      operation,
      1m,
      () => run_command(""),
      _ => {
        main_host().edit_disk(disk => { disk.files["in"] = resized.input })
      },
    )

    if paused is none { break }
    expect main_host().edit_disk(disk => disk.files.keys().sorted()) == ["in", "out"]
    if gave(run, kind.whole_reel()) {
      endings.push(:as_it_was)
    } else if gave(run, resized) {
      endings.push(:as_resized)
    } else {
      expect run == CommandResult { exit_code: 4 } and read_file("out") == "old"
      endings.push(:refused)
    }
  }

  endings.dedup()
  endings
}

test "a run fails if its input becomes shorter while it's being read" with scenarios {
  kind = each(Kind.all)
  with_threads(
    kind,
    Layout { block_frames: 20, slack: 1, reads_twice: each(false, true) },
    2,
    () => {
      expect endings_if_resized(kind, 30) == [:as_resized, :refused, :as_it_was]
    },
  )
}

test "what's added to the input during a run is left out" with scenarios {
  kind = each(Kind.all)
  with_threads(
    kind,
    Layout { block_frames: 20, slack: 1, reads_twice: each(false, true) },
    2,
    () => {
      expect endings_if_resized(kind, reel_frames + 1) == [:as_resized, :as_it_was]
    },
  )
}
