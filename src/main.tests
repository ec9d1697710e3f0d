// These tests run the real main on a simulated machine.
import server/scenarios {
  CommandResult, check_all_or_nothing, read_file, read_file_bytes, run_command, write_file,
}
import /test/footage {
  Mouth, Picture, Texture, Transfer, bars, dialogue, film, interlace, read_log, slow_tilt,
}

// Three frames of 2x2 in which nothing moves.
pub const still_clip = "azzaazzaazza"

pub fn with_tool(scene: fn()) {
  scenarios.run(main, autostart: false, files: [("in", still_clip), ("out", "old")], scene)
}

pub fn refusal(exit_code: Int, message: Str) -> CommandResult {
  CommandResult { exit_code, stderr: "decomb: {message}\n" }
}

test "frames go from a file or a pipe to a file or a pipe" with scenarios {
  with_tool(() => {
    expect run_command("--size 2x2 in out").exit_code == 0
    expect read_file("out") == still_clip
    expect run_command("--size 2x2 - -", input: still_clip).stdout == still_clip
    expect run_command("--size 2x2 - out", input: "").exit_code == 0
    expect read_file("out") == ""
  })
}

const size = Dimensions { width: 48, height: 24 }

// Film in 3:2, video, and film in 2:2 that has lost its first field.
fn three_scenes(order: Order) -> List<u8> {
  fields = Transfer.ntsc.spread(film(:ball, 1, 10, size))
    + film(:pan, 2, 15, size)
    + Transfer.even.spread(film(:ball, 3, 11, size))[1..]
  interlace(fields, Format { size, order })
}

test "the log says what was done in each scene" with scenarios {
  expected = """
    scene 1, from the start
      frames 0-12: re-paired, 3:2 pattern AA BB BC CD DD
    scene 2, cut between the fields of frame 12
      frames 13-19: rebuilt, no pattern
    scene 3, cut before frame 20
      frame 20: rebuilt, the other half of the picture was cut off
      frames 21-29: re-paired, 2:2 pattern AB BC
    30 frames read: 22 re-paired, 8 rebuilt
    """

  with_tool(() => {
    write_file("in", three_scenes(:bottom))
    expect run_command("--size 48x24 --order bottom in out").stderr == expected + "\n"
    expect run_command("--size 48x24 --order bottom in out --log log") == CommandResult {}
    expect read_file("log") == expected + "\n"
  })
}

test "dropped repeats are counted in the log" with scenarios {
  with_tool(() => {
    write_file("in", three_scenes(:top))
    log = run_command("--size 48x24 --drop-repeats in out").stderr
    expect log.contains("frames 0-12: re-paired, 3:2 pattern AA BB BC CD DD, 3 repeats dropped\n")
    expect log.ends_with("30 frames read: 22 re-paired, 8 rebuilt, 3 repeats dropped\n")
    expect read_file_bytes("out")?.size == 27 * size.pixels()
  })
}

test "input that ends inside a frame is refused, and the old output stays" with scenarios {
  with_tool(() => {
    expected = refusal(1, "the input isn't whole frames of 5x2: 2 bytes left over")
    expect run_command("--size 5x2 in out") == expected
    expect run_command("--size 5x2 - out", input: still_clip) == expected
    expect read_file("out") == "old"
  })
}

test "raw gray that ends inside a frame makes no output file" with scenarios {
  with_tool(() => {
    expect run_command("--size 2x2 - out.gray", input: "aaaabbb")
      == refusal(1, "the input isn't whole frames of 2x2: 3 bytes left over")
    expect read_file("out.gray") is none
  })
}

test "the input is left as it was if the output is another name for it" with scenarios {
  with_tool(() => {
    write_file("tape.gray", "azza")
    expect run_command("--size 2x2 tape.gray ./tape.gray")
      == refusal(2, "OUTPUT is the same file as INPUT")
    expect read_file("tape.gray") == "azza"
  })
}

test "a bad path for the log is reported before any frame is written" with scenarios {
  with_tool(() => {
    expect run_command("--size 2x2 --log missing/tape.log - -", input: "azza")
      == refusal(3, "can't write: \"missing/tape.log\": no such file or folder")
  })
}

test "no file is written over another that the command names" with scenarios {
  with_tool(() => {
    expect run_command("--size 2x2 in ./in") == refusal(2, "OUTPUT is the same file as INPUT")
    expect run_command("--size 2x2 in out --log in")
      == refusal(2, "the log is the same file as INPUT")
    expect run_command("--size 2x2 in new --log ./new")
      == refusal(2, "the log is the same file as OUTPUT")
    expect read_file("in") == still_clip
  })
}

test "bad arguments and missing files have their exit codes" with scenarios {
  with_tool(() => {
    expect run_command("in out").exit_code == 2
    expect run_command("--size 2x1 in out").stderr.contains("must be WIDTHxHEIGHT")
    expect run_command("--size 2x2 missing out")
      == refusal(2, "can't read the input: \"missing\": no such file or folder")
    expect run_command("--size 2x2 in missing/out").exit_code == 3
    expect run_command("--size 2x2 in out --log missing/log").exit_code == 3
    expect read_file("out") == "old"
  })
}

test "the help says that the times can only go to standard output" with scenarios {
  with_tool(() => {
    run = run_command(each("--help", "-h"))
    expect (run.exit_code, run.stderr) == (0, "") and run.stdout.starts_with("usage: decomb")
    expect run.stdout.lines().filter(line => line.starts_with("  --times")) == [
      "  --times FILE         write each frame's start here, to keep the sound in step "
        + "(- for standard output)",
    ]
  })
}

test "whatever fails, the output is the old file or the whole new one" with scenarios {
  with_tool(() => check_all_or_nothing("--size 2x2 in out"))
}

pub fn stream_of(tags: Str, frames: [Str]) -> Text {
  "YUV4MPEG2 {tags}\n" + frames.map(frame => "FRAME\n{frame}").join("")
}

// Expects this output from a file and from a pipe, and these words in the log.
pub fn expect_repair(options: Str, input: Str, output: Str, logged: Str = "") {
  with_tool(() => {
    write_file("tape.y4m", input)
    for run in [run_command("{options}tape.y4m -"), run_command("{options}- -", input: input)] {
      expect (run.exit_code, run.stdout) == (0, output)
      expect run.stderr.contains(logged)
    }
  })
}

// Ten frames of 6x8, which hold eight pictures in 3:2.
pub const ntsc_frames: List<Text> = [
  "z.....z.....z.....z.....z.....z.....z.....z.....",
  "z......z....z......z....z......z....z......z....",
  ".z......z....z......z....z......z....z......z...",
  "..z.....z.....z.....z.....z.....z.....z.....z...",
  "...z.....z.....z.....z.....z.....z.....z.....z..",
  "....z.....z.....z.....z.....z.....z.....z.....z.",
  "....z......z....z......z....z......z....z......z",
  ".....z....z......z....z......z....z......z....z.",
  "....z.....z.....z.....z.....z.....z.....z.....z.",
  "...z.....z.....z.....z.....z.....z.....z.....z..",
]

test "no number in the log has a thousands comma" with scenarios {
  with_tool(() => {
    write_file("in", ntsc_frames.join("").repeat(500))
    expect run_command("--size 6x8 --drop-repeats in out").stderr.lines() == [
      "scene 1, from the start",
      "  frames 0-4999: re-paired, 3:2 pattern AA AB BC CC DD, 1000 repeats dropped",
      "5000 frames read: 5000 re-paired, 0 rebuilt, 1000 repeats dropped",
    ]
  })
}

// Expects the film itself from a tape of it. `cycle_start` is as for `Transfer.numbers`.
fn expect_film(pictures: [Picture], format: Format, transfer: Transfer, cycle_start: Int = 0) {
  fields = transfer.spread(pictures, cycle_start)
  with_tool(() => {
    write_file("in", interlace(fields, format))
    run = run_command("--size {format.size} --order {format.order.name} --drop-repeats in out")
    expect run.exit_code == 0 and read_file_bytes("out") == pictures.flat_map(picture => picture)
  })
}

test "dialogue in clean film comes back exactly" with scenarios {
  format = Format { size: Dimensions { width: 16, height: 16 }, order: :top }
  pictures = dialogue(Mouth { half_width: 5 }, 10, 28, format.size)
  expect_film(pictures, format, each(Transfer.even, Transfer.ntsc), cycle_start: 1)
}

test "3:2 film comes back exactly through a slow tilt" with scenarios {
  rows: List<Text> = [
    "`@|$$$`$@$$||$@$|$$@$|$@$@`|@$`@$@`$$$@|",
    "$|@`@||$$```||$$`|$$`|`|`$|`@$|$@`@@|||$",
    "@$|@``$@|``@$|||||$||$@$@|@$`$$$@$`$$@|@",
    "|@$@`@$`$``@`@`@@@|@@|`$$`|`@`|``$@$@|@`",
    "|$@@@$@|@|`@@$$$@|@@$`@`@``|@$`||@@$|@$@",
    "$|`@`||@`@|@|$||`$@|$@`$@`@`@|@$||@@@||`",
    "@$$``$@`@|`|@|`$`$@|$`$$`$@$`$|$`|`@$@$@",
    "$@|@|$|||`@@`@@|`$@$$`|@$$|`@`$|@@`|$```",
    "$`$@|$|$``@$@|`|@`@$|@$@$$$@`$||$$@|`$|$",
    "@$@```@$|$|`$@|``|||$@`$|$`|$|`|@@$$@``@",
    "`|`$`$``|$@$```$||$`|`$`$$`@@`|`@`|$|@$$",
    "@`||$@@$@|@|`||@@@$@`$`@``@$|||@|``$|``@",
    "$|||@$@@@$|$$$@@$`@`|$$$`@|`@$$`|``@|@@$",
    "$$$$$$$$$$$$$$$$$$$$$$$$@|$@$@|$$@||`$$@",
    "$$$$$$$$$$$$$$$$$$$$$$$$$|$$`@$````$````",
    "$$$$$$$$$$$$$$$$$$$$$$$$|||@@@||@$``````",
    "$$$$$$$$$$$$$$$$$$$$$$$$@$``@$@`$@$`|`@`",
    "$$$$$$$$$$$$$$$$$$$$$$$$$$@|$`@@``@@$$||",
    "$$$$$$$$$$$$$$$$$$$$$$$$@$$||@||@||$$@`|",
  ]

  format = Format { size: Dimensions { width: 16, height: 24 }, order: :top }
  texture = Texture { rows: rows.map(row => copy row.bytes) }
  expect_film(slow_tilt(texture, 12, 75, 28, format.size), format, :ntsc, cycle_start: 1)
}

test "bottom-first 2:3:3:2 has its combed frames rebuilt if --order is forgotten" with scenarios {
  format = Format { size: Dimensions { width: 16, height: 8 }, order: :bottom }
  pictures = List.filled_by(16, time => bars(time, format.size))
  expect_film(pictures, format, :advanced)

  fields = Transfer.advanced.spread(pictures)
  with_tool(() => {
    write_file("in", interlace(fields, format))
    re_paired = read_log(run_command("--size 16x8 in out").stderr).re_paired
    expect not [2, 7, 12, 17].any(frame => re_paired.has(frame))
    expect read_file_bytes("out") == List.filled_by(20, n => fields[2 * n + 1]).flat_map(top => top)
  })
}

test "a pixel that moves by just over --noise is only partly filled" with scenarios {
  expect_repair("--size 4x2 --noise 2 ", "AAAAddddAAAAfgjx", `AAAAdb\AAAAAfebT`)
}

test "a missing line is filled along a slanting edge" with scenarios {
  tape = ["....zzzzzzzz", "000000000000", "........zzzz", "000000000000"]
  clean = ["....zzzzzzzz", "......zzzzzz", "........zzzz", "........zzzz"]
  expect_repair("--size 12x4 ", tape.join(""), clean.join(""))
}

test "2:2 film that's shifted by a field is re-paired, but for the half picture at its start"
    with scenarios {
  tape = [
    "z......z....z......z....z......z....z......z....",
    ".z......z....z......z....z......z....z......z...",
    "..z......z....z......z....z......z....z......z..",
    "...z......z....z......z....z......z....z......z.",
    "....z......z....z......z....z......z....z......z",
    ".....z....z......z....z......z....z......z....z.",
    "....z....z......z....z......z....z......z....z..",
    "...z....z......z....z......z....z......z....z...",
  ]

  clean = [
    "z.....z.....z.....z.....z.....z.....z.....z.....",
    ".z.....z.....z.....z.....z.....z.....z.....z....",
    "..z.....z.....z.....z.....z.....z.....z.....z...",
    "...z.....z.....z.....z.....z.....z.....z.....z..",
    "....z.....z.....z.....z.....z.....z.....z.....z.",
    ".....z.....z.....z.....z.....z.....z.....z.....z",
    "....z.....z.....z.....z.....z.....z.....z.....z.",
    "...z.....z.....z.....z.....z.....z.....z.....z..",
  ]

  expect_repair("--size 6x8 ", tape.join(""), clean.join(""), logged: "half")
}

// Pictures of 6x8 with a bright column, which moves a pixel to the right in each and starts again.
fn moving_column(pictures: Int) -> Text {
  List.filled_by(pictures, n => ".....z....."[5 - n % 6..][..6].repeat(8)).join("")
}

test "24-in-25 film loses its one repeat with --drop-repeats" with scenarios {
  tape = [
    "z.....z.....z.....z.....z.....z.....z.....z.....",
    "z......z....z......z....z......z....z......z....",
    ".z......z....z......z....z......z....z......z...",
    "..z......z....z......z....z......z....z......z..",
    "...z......z....z......z....z......z....z......z.",
    "....z......z....z......z....z......z....z......z",
    ".....zz..........zz..........zz..........zz.....",
    "z......z....z......z....z......z....z......z....",
    ".z......z....z......z....z......z....z......z...",
    "..z......z....z......z....z......z....z......z..",
    "...z......z....z......z....z......z....z......z.",
    "....z......z....z......z....z......z....z......z",
    ".....zz..........zz..........zz..........zz.....",
    "z.....z.....z.....z.....z.....z.....z.....z.....",
    ".z.....z.....z.....z.....z.....z.....z.....z....",
    "..z.....z.....z.....z.....z.....z.....z.....z...",
    "...z.....z.....z.....z.....z.....z.....z.....z..",
    "....z.....z.....z.....z.....z.....z.....z.....z.",
    ".....z.....z.....z.....z.....z.....z.....z.....z",
    "z.....z.....z.....z.....z.....z.....z.....z.....",
    ".z.....z.....z.....z.....z.....z.....z.....z....",
    "..z.....z.....z.....z.....z.....z.....z.....z...",
    "...z.....z.....z.....z.....z.....z.....z.....z..",
    "....z.....z.....z.....z.....z.....z.....z.....z.",
    ".....z.....z.....z.....z.....z.....z.....z.....z",
  ]

  expect_repair("--size 6x8 --drop-repeats ", tape.join(""), moving_column(24), logged: "24-in-25")
}

test "dialogue in video is rebuilt, and loses no frame to --drop-repeats" with scenarios {
  format = Format { size: Dimensions { width: 16, height: 16 }, order: :top }
  tape = interlace(dialogue(Mouth { half_width: 5 }, 0, 48, format.size), format)

  // A frame has a letter for each of its lines, from `a` for the first of these.
  lines = [
    "ddddddddxxxxxxxx",
    "ddddddZZZZdxxxxx",
    "dddd<<<<PPPPPxxx",
    "dddddddZZnxxxxxx",
    "dddddd<<PPPxxxxx",
    "ddddd<<<PPPPxxxx",
    "dddddddZZxxxxxxx",
    "ddddddd<PPxxxxxx",
    "dddddP<<PPPdxxxx",
    "ddddddddZxxxxxxx",
    "ddddddZZZZxxxxxx",
    "ddddP<<<PPPPdxxx",
    "dddddddZZZxxxxxx",
  ]

  frames = [
    "aaaaabcccccbaaaa", "adefcccccccccfee", "aaaaabcccccbaaaa", "aaaaaaabcbaaaaaa",
    "aaaghicccccihjaa", "adefcccccccccfee", "aaaaabcccccbaaaa", "aaaaaaabcbaaaaaa",
    "aaadefcccccfedaa", "adefcccccccccfee", "aaaaakflclfmaaaa", "aaaaaaabcbaaaaaa",
    "aaakflccccclfmaa", "adefcccccccccfee", "aaaaakflclfmaaaa", "aaaaaaabcbaaaaaa",
    "aaakflccccclfmaa", "adeiflccccclfiee", "aaaaadefcfedaaaa", "aaaaaaabcbaaaaaa",
    "aaakflccccclfmaa", "agheflccccclfehh", "aaaaadefcfedaaaa", "aaaaaaabcbaaaaaa",
  ]

  clean = frames.join("").bytes.map(letter => lines[letter - 'a']).join("")
  expect_repair("--size 16x16 --drop-repeats ", tape.utf8_lossy(), clean, logged: "rebuilt")
}
