// These tests run the real main on a simulated machine. They cover its arguments, its files and its
// log. The other main_*.tests files cover the rest, and share the helpers here.
import server/scenarios {
  CommandResult, check_all_or_nothing, read_file, read_file_bytes, run_command, write_file,
}
import /test/footage { Transfer, film, interlace }

// Three frames of 2x2 in which nothing moves.
pub const still_clip = "azzaazzaazza"

// Ten frames of 6x8, which hold eight pictures in 3:2.
pub const ntsc_frames: List<Text> = [
  "z.....z.....z.....z.....z.....z.....z.....z.....",
  "z......z....z......z....z......z....z......z....",
  ".z......z....z......z....z......z....z......z...",
  "..z.....z.....z.....z.....z.....z.....z.....z...",
  "...z.....z.....z.....z.....z.....z.....z.....z..",
  "....z.....z.....z.....z.....z.....z.....z.....z.",
  "....z......z....z......z....z......z....z......z",
  ".....z....z......z....z......z....z......z....z.",
  "....z.....z.....z.....z.....z.....z.....z.....z.",
  "...z.....z.....z.....z.....z.....z.....z.....z..",
]

pub fn with_tool(scene: fn()) {
  scenarios.run(main, autostart: false, files: [("in", still_clip), ("out", "old")], scene)
}

pub fn refusal(exit_code: Int, message: Str) -> CommandResult {
  CommandResult { exit_code, stderr: "decomb: {message}\n" }
}

pub fn stream_of(tags: Str, frames: [Str]) -> Text {
  "YUV4MPEG2 {tags}\n" + frames.map(frame => "FRAME\n{frame}").join("")
}

// Expects this output from a file and from a pipe, and these words in the log.
pub fn expect_repair(options: Str, input: Str, output: Str, logged: Str = "") {
  with_tool(() => {
    write_file("tape.y4m", input)
    for run in [run_command("{options}tape.y4m -"), run_command("{options}- -", input: input)] {
      expect (run.exit_code, run.stdout) == (0, output)
      expect run.stderr.contains(logged)
    }
  })
}

test "the help says that the times can only go to standard output" with scenarios {
  with_tool(() => {
    run = run_command(each("--help", "-h"))
    expect (run.exit_code, run.stderr) == (0, "") and run.stdout.starts_with("usage: decomb")
    expect run.stdout.lines().filter(line => line.starts_with("  --times")) == [
      "  --times FILE         write each frame's start here, to keep the sound in step "
        + "(- for standard output)",
    ]
  })
}

test "bad arguments and missing files have their exit codes" with scenarios {
  with_tool(() => {
    expect run_command("in out").exit_code == 2
    expect run_command("--size 2x1 in out").stderr.contains("must be WIDTHxHEIGHT")
    expect run_command("--size 2x2 missing out")
      == refusal(2, "can't read the input: \"missing\": no such file or folder")
    expect run_command("--size 2x2 in missing/out").exit_code == 3
    expect run_command("--size 2x2 in out --log missing/log").exit_code == 3
    expect read_file("out") == "old"
  })
}

test "frames go from a file or a pipe to a file or a pipe" with scenarios {
  with_tool(() => {
    expect run_command("--size 2x2 in out").exit_code == 0
    expect read_file("out") == still_clip
    expect run_command("--size 2x2 - -", input: still_clip).stdout == still_clip
    expect run_command("--size 2x2 - out", input: "").exit_code == 0
    expect read_file("out") == ""
  })
}

test "input that ends inside a frame is refused, and the old output stays" with scenarios {
  with_tool(() => {
    expected = refusal(1, "the input isn't whole frames of 5x2: 2 bytes left over")
    expect run_command("--size 5x2 in out") == expected
    expect run_command("--size 5x2 - out", input: still_clip) == expected
    expect read_file("out") == "old"
  })
}

test "raw gray that ends inside a frame makes no output file" with scenarios {
  with_tool(() => {
    expect run_command("--size 2x2 - out.gray", input: "aaaabbb")
      == refusal(1, "the input isn't whole frames of 2x2: 3 bytes left over")
    expect read_file("out.gray") is none
  })
}

test "no file is written over another that the command names" with scenarios {
  with_tool(() => {
    expect run_command("--size 2x2 in ./in") == refusal(2, "OUTPUT is the same file as INPUT")
    expect run_command("--size 2x2 in out --log in")
      == refusal(2, "the log is the same file as INPUT")
    expect run_command("--size 2x2 in new --log ./new")
      == refusal(2, "the log is the same file as OUTPUT")
    expect read_file("in") == still_clip
  })
}

test "the input is left as it was if the output is another name for it" with scenarios {
  with_tool(() => {
    write_file("tape.gray", "azza")
    expect run_command("--size 2x2 tape.gray ./tape.gray")
      == refusal(2, "OUTPUT is the same file as INPUT")
    expect read_file("tape.gray") == "azza"
  })
}

test "whatever fails, the output is the old file or the whole new one" with scenarios {
  with_tool(() => check_all_or_nothing("--size 2x2 in out"))
}

const size = Dimensions { width: 48, height: 24 }

// Film in 3:2, video, and film in 2:2 that has lost its first field.
fn three_scenes(order: Order) -> List<u8> {
  fields = Transfer.ntsc.spread(film(:ball, 1, 10, size))
    + film(:pan, 2, 15, size)
    + Transfer.even.spread(film(:ball, 3, 11, size))[1..]
  interlace(fields, Format { size, order })
}

test "the log says what was done in each scene" with scenarios {
  expected = """
    scene 1, from the start
      frames 0-12: re-paired, 3:2 pattern AA BB BC CD DD
    scene 2, cut between the fields of frame 12
      frames 13-19: rebuilt, no pattern
    scene 3, cut before frame 20
      frame 20: rebuilt, the other half of the picture was cut off
      frames 21-29: re-paired, 2:2 pattern AB BC
    30 frames read: 22 re-paired, 8 rebuilt
    """

  with_tool(() => {
    write_file("in", three_scenes(:bottom))
    expect run_command("--size 48x24 --order bottom in out").stderr == expected + "\n"
    expect run_command("--size 48x24 --order bottom in out --log log") == CommandResult {}
    expect read_file("log") == expected + "\n"
  })
}

test "dropped repeats are counted in the log" with scenarios {
  with_tool(() => {
    write_file("in", three_scenes(:top))
    log = run_command("--size 48x24 --drop-repeats in out").stderr
    expect log.contains("frames 0-12: re-paired, 3:2 pattern AA BB BC CD DD, 3 repeats dropped\n")
    expect log.ends_with("30 frames read: 22 re-paired, 8 rebuilt, 3 repeats dropped\n")
    expect read_file_bytes("out")?.size == 27 * size.pixels()
  })
}

test "no number in the log has a thousands comma" with scenarios {
  with_tool(() => {
    write_file("in", ntsc_frames.join("").repeat(500))
    expect run_command("--size 6x8 --drop-repeats in out").stderr.lines() == [
      "scene 1, from the start",
      "  frames 0-4999: re-paired, 3:2 pattern AA AB BC CC DD, 1000 repeats dropped",
      "5000 frames read: 5000 re-paired, 0 rebuilt, 1000 repeats dropped",
    ]
  })
}

test "a bad path for the log is reported before any frame is written" with scenarios {
  with_tool(() => {
    expect run_command("--size 2x2 --log missing/tape.log - -", input: "azza")
      == refusal(3, "can't write: \"missing/tape.log\": no such file or folder")
  })
}
