// These tests run the real main on a simulated machine.
import server/scenarios {
  CommandResult, check_all_or_nothing, read_file, read_file_bytes, run_command, write_file,
}
import /test/footage { Transfer, film, interlace }

// Three frames of 2x2 in which nothing moves.
const still_clip = "azzaazzaazza"

fn with_tool(scene: fn()) {
  scenarios.run(main, autostart: false, files: [("in", still_clip), ("out", "old")], scene)
}

fn refusal(exit_code: Int, message: Str) -> CommandResult {
  CommandResult { exit_code, stderr: "decomb: {message}\n" }
}

test "frames go from a file or a pipe to a file or a pipe" with scenarios {
  with_tool(() => {
    expect run_command("--size 2x2 in out").exit_code == 0
    expect read_file("out") == still_clip
    expect run_command("--size 2x2 - -", input: still_clip).stdout == still_clip
    expect run_command("--size 2x2 - out", input: "").exit_code == 0
    expect read_file("out") == ""
  })
}

const size = Dimensions { width: 48, height: 24 }

// Film in 3:2, video, and film in 2:2 that has lost its first field.
fn three_scenes(order: Order) -> List<u8> {
  fields = Transfer.ntsc.spread(film(:ball, 1, 10, size))
    + film(:pan, 2, 15, size)
    + Transfer.even.spread(film(:ball, 3, 11, size))[1..]
  interlace(fields, Format { size, order })
}

test "the log says what was done in each scene" with scenarios {
  expected = """
    scene 1, from the start
      frames 0-12: re-paired, 3:2 pattern AA BB BC CD DD
    scene 2, cut between the fields of frame 12
      frames 13-19: rebuilt, no pattern
    scene 3, cut before frame 20
      frame 20: rebuilt, the other half of the picture was cut off
      frames 21-29: re-paired, 2:2 pattern AB BC
    30 frames read: 22 re-paired, 8 rebuilt
    """

  with_tool(() => {
    write_file("in", three_scenes(:bottom))
    expect run_command("--size 48x24 --order bottom in out").stderr == expected + "\n"
    expect run_command("--size 48x24 --order bottom in out --log log") == CommandResult {}
    expect read_file("log") == expected + "\n"
  })
}

test "dropped repeats are counted in the log" with scenarios {
  with_tool(() => {
    write_file("in", three_scenes(:top))
    log = run_command("--size 48x24 --drop-repeats in out").stderr
    expect log.contains("frames 0-12: re-paired, 3:2 pattern AA BB BC CD DD, 3 repeats dropped\n")
    expect log.ends_with("30 frames read: 22 re-paired, 8 rebuilt, 3 repeats dropped\n")
    expect read_file_bytes("out")?.size == 27 * size.pixels()
  })
}

test "input that ends inside a frame is refused, and the old output stays" with scenarios {
  with_tool(() => {
    expected = refusal(1, "the input isn't whole frames of 5x2: 2 bytes left over")
    expect run_command("--size 5x2 in out") == expected
    expect run_command("--size 5x2 - out", input: still_clip) == expected
    expect read_file("out") == "old"
  })
}

test "no file is written over another that the command names" with scenarios {
  with_tool(() => {
    expect run_command("--size 2x2 in ./in") == refusal(2, "OUTPUT is the same file as INPUT")
    expect run_command("--size 2x2 in out --log in")
      == refusal(2, "the log is the same file as INPUT")
    expect run_command("--size 2x2 in new --log ./new")
      == refusal(2, "the log is the same file as OUTPUT")
    expect read_file("in") == still_clip
  })
}

test "bad arguments and missing files have their exit codes" with scenarios {
  with_tool(() => {
    expect run_command("in out").exit_code == 2
    expect run_command("--size 2x1 in out").stderr.contains("must be WIDTHxHEIGHT")
    expect run_command("--size 2x2 missing out")
      == refusal(2, "can't read the input: \"missing\": no such file or folder")
    expect run_command("--size 2x2 in missing/out").exit_code == 3
    expect run_command("--size 2x2 in out --log missing/log").exit_code == 3
    expect read_file("out") == "old"
  })
}

test "whatever fails, the output is the old file or the whole new one" with scenarios {
  with_tool(() => check_all_or_nothing("--size 2x2 in out"))
}
