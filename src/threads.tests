// These tests run the real threads on a simulated machine, with blocks of a few small frames.
import sim
import server/scenarios {
  CommandResult, main_host, read_file, read_file_bytes, run_command, write_file,
}
import /test/footage { Transfer, film, interlace }
import /test/plain
import ./video { Dimensions, Format }

const format = Format { size: Dimensions { width: 16, height: 12 }, order: :top }

// Film, video and more film. It's longer than the threads read ahead.
const reel: List<u8> = interlace(
  Transfer.even.spread(film(:pan, 1, 25, format.size))
    + film(:ball, 2, 15, format.size)
    + Transfer.ntsc.spread(film(:pan, 3, 52, format.size)),
  format,
)

fn plainly_repaired(bytes: [u8]) -> (List<u8>, Text) {
  (width, height) = (format.size.width, format.size.height)
  plain.repair(plain.Clip {
    bytes,
    width,
    height,
    is_top_first: true,
    noise: 6,
    drops_repeats: true,
  })
}

const expected: (List<u8>, Text) = plainly_repaired(reel)

// Repairs "in" to "out", and prints the log. Exits with 2 if it can't read, and 3 if it can't
// write.
fn repair_file(layout: Layout, workers: Int) -> u8 {
  (input, output): (Path, Path) = ("in", "out")
  settings = Settings { format, noise: 6, drops_repeats: true }
  io.write_stdout(
    run_threads(Source.open(input, format.size), output, settings, layout, workers)
  ) catch e {
    return match e {
      BadInput(:unreadable(_)) => 2
      BadInput(:bad_header(_)) => 2
      BadInput(:partial_frame(_, _) | :bad_frame(_, _)) => 1
      io.Error(_) => 3
    }
  }

  0
}

fn with_threads(layout: Layout, workers: Int, scene: fn()) {
  files: List<(Str, [u8])> = [("in", reel), ("out", "old")]
  scenarios.run(() => repair_file(layout, workers), autostart: false, files: files, scene)
}

fn gave(run: CommandResult, wanted: (List<u8>, Text)) -> Bool {
  run == CommandResult { stdout: wanted.1 } and read_file_bytes("out") == wanted.0
}

test "in any order, the threads give the plain version's frames and log" with scenarios {
  layout = Layout { block_frames: each(2, 7), slack: each(1, 3), reads_twice: each(false, true) }
  with_threads(layout, each(1, 3), () => {
    expect gave(simulate(only: [], () => run_command("")), expected)
  })
}

test "whatever fails in one thread, the output is the old file or the whole new one"
    with scenarios {
  with_threads(Layout { block_frames: 30, slack: 1, reads_twice: each(false, true) }, 2, () => {
    scenarios.check_all_or_nothing("")
  })
}

type Ending = as_resized | refused | as_it_was

// Gives the input a new size just before each of the program's file operations in turn, and lists
// how the runs end, without repeats.
fn endings_if_resized(size: Int) -> List<Ending> {
  var resized = copy reel.first_items(size), endings = List<Ending>()
  resized.grow_to(size, 0)
  for_resized = plainly_repaired(resized)

  var operation = 0
  loop {
    operation += 1
    write_file("in", reel)
    write_file("out", "old")
    (run, paused) = sim.pause_at_file_operation(
      operation,
      1m,
      () => run_command(""),
      _ => {
        main_host().edit_disk(disk => { disk.files["in"] = resized })
      },
    )

    if paused is none { break }
    expect main_host().edit_disk(disk => disk.files.keys().sorted()) == ["in", "out"]
    if gave(run, expected) {
      endings.push(:as_it_was)
    } else if gave(run, for_resized) {
      endings.push(:as_resized)
    } else {
      expect run == CommandResult { exit_code: 2 } and read_file("out") == "old"
      endings.push(:refused)
    }
  }

  endings.dedup()
  endings
}

test "a run fails if its input becomes shorter while it's being read" with scenarios {
  with_threads(Layout { block_frames: 20, slack: 1, reads_twice: each(false, true) }, 2, () => {
    expect endings_if_resized(30 * format.size.pixels()) == [:as_resized, :refused, :as_it_was]
  })
}

test "what's added to the input during a run is left out" with scenarios {
  with_threads(Layout { block_frames: 20, slack: 1, reads_twice: each(false, true) }, 2, () => {
    expect endings_if_resized(reel.size + format.size.pixels()) == [:as_resized, :as_it_was]
  })
}
