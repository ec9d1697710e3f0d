// These tests run the real main on a simulated machine.
import server/scenarios {
  CommandResult, check_all_or_nothing, read_file, read_file_bytes, run_command, write_file,
}
import /test/footage {
  Mouth, Picture, Texture, Transfer, bars, by_plain_version, color_film, dialogue, film, interlace,
  read_log, slow_tilt, split_planes, to_stream,
}

// Three frames of 2x2 in which nothing moves.
pub const still_clip = "azzaazzaazza"

pub fn with_tool(scene: fn()) {
  scenarios.run(main, autostart: false, files: [("in", still_clip), ("out", "old")], scene)
}

pub fn refusal(exit_code: Int, message: Str) -> CommandResult {
  CommandResult { exit_code, stderr: "decomb: {message}\n" }
}

test "frames go from a file or a pipe to a file or a pipe" with scenarios {
  with_tool(() => {
    expect run_command("--size 2x2 in out").exit_code == 0
    expect read_file("out") == still_clip
    expect run_command("--size 2x2 - -", input: still_clip).stdout == still_clip
    expect run_command("--size 2x2 - out", input: "").exit_code == 0
    expect read_file("out") == ""
  })
}

const size = Dimensions { width: 48, height: 24 }

// Film in 3:2, video, and film in 2:2 that has lost its first field.
fn three_scenes(order: Order) -> List<u8> {
  fields = Transfer.ntsc.spread(film(:ball, 1, 10, size))
    + film(:pan, 2, 15, size)
    + Transfer.even.spread(film(:ball, 3, 11, size))[1..]
  interlace(fields, Format { size, order })
}

test "the log says what was done in each scene" with scenarios {
  expected = """
    scene 1, from the start
      frames 0-12: re-paired, 3:2 pattern AA BB BC CD DD
    scene 2, cut between the fields of frame 12
      frames 13-19: rebuilt, no pattern
    scene 3, cut before frame 20
      frame 20: rebuilt, the other half of the picture was cut off
      frames 21-29: re-paired, 2:2 pattern AB BC
    30 frames read: 22 re-paired, 8 rebuilt
    """

  with_tool(() => {
    write_file("in", three_scenes(:bottom))
    expect run_command("--size 48x24 --order bottom in out").stderr == expected + "\n"
    expect run_command("--size 48x24 --order bottom in out --log log") == CommandResult {}
    expect read_file("log") == expected + "\n"
  })
}

test "dropped repeats are counted in the log" with scenarios {
  with_tool(() => {
    write_file("in", three_scenes(:top))
    log = run_command("--size 48x24 --drop-repeats in out").stderr
    expect log.contains("frames 0-12: re-paired, 3:2 pattern AA BB BC CD DD, 3 repeats dropped\n")
    expect log.ends_with("30 frames read: 22 re-paired, 8 rebuilt, 3 repeats dropped\n")
    expect read_file_bytes("out")?.size == 27 * size.pixels()
  })
}

test "input that ends inside a frame is refused, and the old output stays" with scenarios {
  with_tool(() => {
    expected = refusal(1, "the input isn't whole frames of 5x2: 2 bytes left over")
    expect run_command("--size 5x2 in out") == expected
    expect run_command("--size 5x2 - out", input: still_clip) == expected
    expect read_file("out") == "old"
  })
}

test "raw gray that ends inside a frame makes no output file" with scenarios {
  with_tool(() => {
    expect run_command("--size 2x2 - out.gray", input: "aaaabbb")
      == refusal(1, "the input isn't whole frames of 2x2: 3 bytes left over")
    expect read_file("out.gray") is none
  })
}

test "the input is left as it was if the output is another name for it" with scenarios {
  with_tool(() => {
    write_file("tape.gray", "azza")
    expect run_command("--size 2x2 tape.gray ./tape.gray")
      == refusal(2, "OUTPUT is the same file as INPUT")
    expect read_file("tape.gray") == "azza"
  })
}

test "a bad path for the log is reported before any frame is written" with scenarios {
  with_tool(() => {
    expect run_command("--size 2x2 --log missing/tape.log - -", input: "azza")
      == refusal(3, "can't write: \"missing/tape.log\": no such file or folder")
  })
}

test "no file is written over another that the command names" with scenarios {
  with_tool(() => {
    expect run_command("--size 2x2 in ./in") == refusal(2, "OUTPUT is the same file as INPUT")
    expect run_command("--size 2x2 in out --log in")
      == refusal(2, "the log is the same file as INPUT")
    expect run_command("--size 2x2 in new --log ./new")
      == refusal(2, "the log is the same file as OUTPUT")
    expect read_file("in") == still_clip
  })
}

test "bad arguments and missing files have their exit codes" with scenarios {
  with_tool(() => {
    expect run_command("in out").exit_code == 2
    expect run_command("--size 2x1 in out").stderr.contains("must be WIDTHxHEIGHT")
    expect run_command("--size 2x2 missing out")
      == refusal(2, "can't read the input: \"missing\": no such file or folder")
    expect run_command("--size 2x2 in missing/out").exit_code == 3
    expect run_command("--size 2x2 in out --log missing/log").exit_code == 3
    expect read_file("out") == "old"
  })
}

test "the help says that the times can only go to standard output" with scenarios {
  with_tool(() => {
    run = run_command(each("--help", "-h"))
    expect (run.exit_code, run.stderr) == (0, "") and run.stdout.starts_with("usage: decomb")
    expect run.stdout.lines().filter(line => line.starts_with("  --times")) == [
      "  --times FILE         write each frame's start here, to keep the sound in step "
        + "(- for standard output)",
    ]
  })
}

test "whatever fails, the output is the old file or the whole new one" with scenarios {
  with_tool(() => check_all_or_nothing("--size 2x2 in out"))
}

pub fn stream_of(tags: Str, frames: [Str]) -> Text {
  "YUV4MPEG2 {tags}\n" + frames.map(frame => "FRAME\n{frame}").join("")
}

// Expects this output from a file and from a pipe, and these words in the log.
pub fn expect_repair(options: Str, input: Str, output: Str, logged: Str = "") {
  with_tool(() => {
    write_file("tape.y4m", input)
    for run in [run_command("{options}tape.y4m -"), run_command("{options}- -", input: input)] {
      expect (run.exit_code, run.stdout) == (0, output)
      expect run.stderr.contains(logged)
    }
  })
}

test "color film in 3:2 is re-paired in every plane" with scenarios {
  tape = stream_of("W6 H8 F30000:1001 It A10:11 C420mpeg2 XYSCSS=420MPEG2", [
    "z.....z.....z.....z.....z.....z.....z.....z.....AAAAAAAAAAAAabcdefghijkl",
    "z......z....z......z....z......z....z......z....AAADDDAAADDDabcefgghiklm",
    ".z......z....z......z....z......z....z......z...DDDGGGDDDGGGbcdfghhijlmn",
    "..z.....z.....z.....z.....z.....z.....z.....z...GGGGGGGGGGGGcdefghijklmn",
    "...z.....z.....z.....z.....z.....z.....z.....z..JJJJJJJJJJJJdefghijklmno",
    "....z.....z.....z.....z.....z.....z.....z.....z.MMMMMMMMMMMMefghijklmnop",
    "....z......z....z......z....z......z....z......zMMMPPPMMMPPPefgijkklmopq",
    ".....zz..........zz..........zz..........zz.....PPPSSSPPPSSSfghjkllmnpqr",
    "z.....z.....z.....z.....z.....z.....z.....z.....SSSSSSSSSSSSghijklmnopqr",
    ".z.....z.....z.....z.....z.....z.....z.....z....VVVVVVVVVVVVhijklmnopqrs",
  ])

  clean = stream_of("W6 H8 F30000:1001 Ip A10:11 C420mpeg2 XYSCSS=420MPEG2", [
    "z.....z.....z.....z.....z.....z.....z.....z.....AAAAAAAAAAAAabcdefghijkl",
    "z.....z.....z.....z.....z.....z.....z.....z.....AAAAAAAAAAAAabcdefghijkl",
    ".z.....z.....z.....z.....z.....z.....z.....z....DDDDDDDDDDDDbcdefghijklm",
    "..z.....z.....z.....z.....z.....z.....z.....z...GGGGGGGGGGGGcdefghijklmn",
    "...z.....z.....z.....z.....z.....z.....z.....z..JJJJJJJJJJJJdefghijklmno",
    "....z.....z.....z.....z.....z.....z.....z.....z.MMMMMMMMMMMMefghijklmnop",
    "....z.....z.....z.....z.....z.....z.....z.....z.MMMMMMMMMMMMefghijklmnop",
    ".....z.....z.....z.....z.....z.....z.....z.....zPPPPPPPPPPPPfghijklmnopq",
    "z.....z.....z.....z.....z.....z.....z.....z.....SSSSSSSSSSSSghijklmnopqr",
    ".z.....z.....z.....z.....z.....z.....z.....z....VVVVVVVVVVVVhijklmnopqrs",
  ])

  expect_repair("", tape, clean, logged: "3:2")
}

test "a dropped frame loses all its planes, and the rate becomes unknown" with scenarios {
  tape = stream_of("W6 H8 F30000:1001 Ib C411", [
    "z.....z.....z.....z.....z.....z.....z.....z.....AAAAAAAAAAAAAAAAabcdefghijklmnop",
    ".z....z......z....z......z....z......z....z.....DDAADDAADDAADDAAbccdfgghjkklnoop",
    "..z....z......z....z......z....z......z....z....GGDDGGDDGGDDGGDDcddeghhikllmoppq",
    "..z.....z.....z.....z.....z.....z.....z.....z...GGGGGGGGGGGGGGGGcdefghijklmnopqr",
    "...z.....z.....z.....z.....z.....z.....z.....z..JJJJJJJJJJJJJJJJdefghijklmnopqrs",
    "....z.....z.....z.....z.....z.....z.....z.....z.MMMMMMMMMMMMMMMMefghijklmnopqrst",
    ".....z....z......z....z......z....z......z....z.PPMMPPMMPPMMPPMMfgghjkklnooprsst",
    "z..........zz..........zz..........zz..........zSSPPSSPPSSPPSSPPghhikllmoppqsttu",
    "z.....z.....z.....z.....z.....z.....z.....z.....SSSSSSSSSSSSSSSSghijklmnopqrstuv",
    ".z.....z.....z.....z.....z.....z.....z.....z....VVVVVVVVVVVVVVVVhijklmnopqrstuvw",
  ])

  clean = stream_of("W6 H8 F0:0 Ip C411", [
    "z.....z.....z.....z.....z.....z.....z.....z.....AAAAAAAAAAAAAAAAabcdefghijklmnop",
    ".z.....z.....z.....z.....z.....z.....z.....z....DDDDDDDDDDDDDDDDbcdefghijklmnopq",
    "..z.....z.....z.....z.....z.....z.....z.....z...GGGGGGGGGGGGGGGGcdefghijklmnopqr",
    "...z.....z.....z.....z.....z.....z.....z.....z..JJJJJJJJJJJJJJJJdefghijklmnopqrs",
    "....z.....z.....z.....z.....z.....z.....z.....z.MMMMMMMMMMMMMMMMefghijklmnopqrst",
    ".....z.....z.....z.....z.....z.....z.....z.....zPPPPPPPPPPPPPPPPfghijklmnopqrstu",
    "z.....z.....z.....z.....z.....z.....z.....z.....SSSSSSSSSSSSSSSSghijklmnopqrstuv",
    ".z.....z.....z.....z.....z.....z.....z.....z....VVVVVVVVVVVVVVVVhijklmnopqrstuvw",
  ])

  expect_repair("--drop-repeats ", tape, clean, logged: "dropped")
}

test "each color plane's own changes say what moves in it" with scenarios {
  tape = stream_of("W4 H4 F25:1 It C422", [
    "aaaazzzzaaaazzzz00::00::AAZZAAZZ",
    "aaaazzzzaaaazzzzDDNNDDNNAAZZAAZZ",
    "aaaazzzzaaaazzzzXXbbXXbbAAZZAAZZ",
  ])

  clean = stream_of("W4 H4 F25:1 Ip C422", [
    "aaaazzzzaaaazzzz00000000AAZZAAZZ",
    "aaaazzzzaaaazzzzDDDDDDDDAAZZAAZZ",
    "aaaazzzzaaaazzzzXXXXXXXXAAZZAAZZ",
  ])

  expect_repair("", tape, clean)
}

test "a cut in the brightness is a cut in the color, however little that changes" with scenarios {
  tape = stream_of("W2 H4 F25:1 It C444", [
    "00000000AAPPAAPPaappaapp",
    "00000000AAPPAAPPaappaapp",
    "00zz00zzAARRAARRaarraarr",
    "zzzzzzzzCCRRCCRRccrrccrr",
    "zzzzzzzzCCRRCCRRccrrccrr",
  ])

  clean = stream_of("W2 H4 F25:1 Ip C444", [
    "00000000AAPPAAPPaappaapp",
    "00000000AAPPAAPPaappaapp",
    "00000000AAPPAAPPaappaapp",
    "zzzzzzzzCCRRCCRRccrrccrr",
    "zzzzzzzzCCRRCCRRccrrccrr",
  ])

  expect_repair("", tape, clean, logged: "between")
}

test "a color plane's size is rounded up, and a frame's tags are left out" with scenarios {
  expect_repair(
    "--order bottom ",
    "YUV4MPEG2 W3 H5 F25:1\nFRAME Xreel=7\nzzzaaazzzeeezzzZZABZZ991299",
    "YUV4MPEG2 W3 H5 F25:1 Ip\nFRAME\naaaaaaccceeeeeeABABAB121212",
  )
}

test "--order wins over the stream's, and pixels may look like a FRAME line" with scenarios {
  expect_repair(
    "--order top ",
    "YUV4MPEG2 W6 H2 Ib F25:1 Cmono\nFRAME\nFRAME\nzzzzzz",
    "YUV4MPEG2 W6 H2 Ip F25:1 Cmono\nFRAME\nFRAME\nFRAME\n",
  )
}

test "a stream with no frames gives just its first line" with scenarios {
  expect_repair("", "YUV4MPEG2 W2 H4\n", "YUV4MPEG2 W2 H4 Ip\n", logged: "0 frames read")
}

test "a color layout that isn't supported is named" with scenarios {
  with_tool(() => {
    expect run_command(
      "- -",
      input: "YUV4MPEG2 W2 H4 F25:1 It C420p10\nFRAME\naaaaaaaaaaaaaaaaaaaaaaaa",
    ) == refusal(2, "the input's color layout, C420p10, isn't supported")
  })
}

test "a stream that ends inside a frame makes no output file" with scenarios {
  with_tool(() => {
    write_file("tape.y4m", "YUV4MPEG2 W2 H2 F25:1 It C444\nFRAME\naaaabbbbccccFRAME\naaaabbbbccc")
    expect run_command("tape.y4m out.y4m")
      == refusal(1, "frame 1 is cut short by the end of the input")
    expect read_file("out.y4m") is none
  })
}

// Expects the same refusal from a file and from a pipe, with nothing written anywhere.
fn expect_refusal(input: Str, expected: CommandResult) {
  write_file("in", input)
  expect run_command("in out --log log") == expected
  expect run_command("- - --log log", input: input) == expected
  expect read_file("out") == "old" and read_file("log") is none
}

test "a bad first line is explained, and nothing is written" with scenarios {
  with_tool(() => {
    for (input, message) in [
      ("", "the input is empty, so it isn't a YUV4MPEG2 stream; for raw gray, give --size"),
      (still_clip, "the input isn't a YUV4MPEG2 stream; for raw gray, give --size"),
      ("YUV4MPEG2 W2 H4", "the input ends inside its first line"),
      ("YUV4MPEG2 H4\n", "the input's first line has no W tag"),
      ("YUV4MPEG2 W2 H4 It It\n", "the input's first line has more than one I tag"),
      ("YUV4MPEG2 W0 H4\n", "the input's width, W0, must be from 1 to 65535"),
      ("YUV4MPEG2 W2 H1\n", "the input's height, H1, must be from 2 to 65535"),
      (
        "YUV4MPEG2 W2 H2\n",
        "the input's color planes have only one line, and each field needs one",
      ),
    ] {
      expect_refusal(input, refusal(2, message))
    }

    expect_refusal(
      "a".repeat(5000),
      refusal(2, "the input isn't a YUV4MPEG2 stream; for raw gray, give --size"),
    )
  })
}

test "a line may have 4,096 bytes with its newline, and no more" with scenarios {
  first = "YUV4MPEG2 W1 H2 Cmono Ip X".pad_end(4095, 'x')
  frame = "FRAME X".pad_end(4095, 'x')
  expect_repair("", "{first}\n{frame}\naa", "{first}\nFRAME\naa")
  with_tool(() => {
    expect_refusal("{first}x\n", refusal(2, "the input's first line is over 4,096 bytes"))
    expect_refusal(
      "{first}\n{frame}x\naa",
      refusal(1, "frame 0 has a FRAME line of over 4,096 bytes"),
    )
  })
}

test "wherever a stream ends inside a frame, that frame's number is given" with scenarios {
  frame = "FRAME Xa\naaaabbbbcccc"
  with_tool(() => {
    for whole in [0, 2] {
      for kept in 1..frame.size {
        expect_refusal(
          "YUV4MPEG2 W2 H2 C444\n{frame.repeat(whole)}{frame[..kept]}",
          refusal(1, "frame {whole} is cut short by the end of the input"),
        )
      }
    }
  })
}

// There are more frames than a block holds, and some have been written by then.
test "a wrong frame line is numbered from the start, and the old output stays" with scenarios {
  with_tool(() => {
    write_file(
      "in",
      "YUV4MPEG2 W1 H2 Cmono\n" + "FRAME\naa".repeat(600) + each("FRAMES\naa", "aFRAME\naa", "\n"),
    )
    expect run_command("in out") == refusal(1, "frame 600 doesn't begin with a FRAME line")
    expect read_file("out") == "old"
  })
}

test "with --size, even a stream is taken as raw gray" with scenarios {
  input = "YUV4MPEG2 W1 H2 Cmono\n".repeat(3)
  expect_repair("--size 11x2 ", input, input)
}

test "a stream isn't written over, and its output is saved whole or not at all" with scenarios {
  with_tool(() => {
    write_file("in", stream_of("W2 H2 C444", [still_clip, still_clip]))
    expect run_command("in ./in") == refusal(2, "OUTPUT is the same file as INPUT")
    check_all_or_nothing("in out")
  })
}

// How many pixels share a color sample, across and down.
table Sampling  | tag: Str     | across: Int | down: Int {
  full          | " C444"      | 1           | 1
  half_width    | " C422"      | 2           | 1
  quarter_width | " C411"      | 4           | 1
  half          | " C420paldv" | 2           | 2
  unstated      | ""           | 2           | 2
  mono          | " Cmono"     | 0           | 0
}

type SmallWidth = Int where 1 <= it <= 24
type SmallHeight = Int where 3 <= it <= 14
type TagSize = Int where 1 <= it <= 4089

// With long tags, the reads of the input end inside lines as well as inside frames.
test "any stream comes out as the plain version has it, with raw gray's brightness and log" (
  width: SmallWidth,
  height: SmallHeight,
  sampling: Sampling,
  order: Order,
  drops_repeats: Bool,
  tag_size: TagSize,
  is_piped: Bool,
) with scenarios {
  var format = Format { size: Dimensions { width, height }, order }
  if sampling is not :mono {
    format.color_size = Dimensions {
      width: width.ceil_div(sampling.across),
      height: height.ceil_div(sampling.down),
    }
  }

  fields = Transfer.ntsc.spread(color_film(:pan, :snow, 1, 18, format))
    + color_film(:ball, :pan, 2, 25, format)
  clip = interlace(fields, format)
  (frames, log) = by_plain_version(clip, format, 6, drops_repeats)
  tags = "W{width} H{height}{sampling.tag}"
  tape = to_stream("{tags} I{order.name[..1]}", clip, format, n => {
    if n % 7 == 3 { "FRAME" } else { "FRAME " + "X".repeat(tag_size) }
  })

  options = if drops_repeats { "out --drop-repeats" } else { "out" }
  with_tool(() => {
    write_file("in", tape)
    run = if is_piped {
      run_command("- {options}", input: tape)
    } else {
      run_command("in {options}")
    }

    expect run == CommandResult { stderr: log }
    expect read_file_bytes("out") == to_stream("{tags} Ip", frames, format, _ => "FRAME")

    write_file("in", split_planes(clip, format)[0])
    expect run_command("--size {format.size} --order {order.name} in {options}") == run
    expect read_file_bytes("out") == split_planes(frames, format)[0]
  })
}

// Ten frames of 6x8, which hold eight pictures in 3:2.
pub const ntsc_frames: List<Text> = [
  "z.....z.....z.....z.....z.....z.....z.....z.....",
  "z......z....z......z....z......z....z......z....",
  ".z......z....z......z....z......z....z......z...",
  "..z.....z.....z.....z.....z.....z.....z.....z...",
  "...z.....z.....z.....z.....z.....z.....z.....z..",
  "....z.....z.....z.....z.....z.....z.....z.....z.",
  "....z......z....z......z....z......z....z......z",
  ".....z....z......z....z......z....z......z....z.",
  "....z.....z.....z.....z.....z.....z.....z.....z.",
  "...z.....z.....z.....z.....z.....z.....z.....z..",
]

test "no number in the log has a thousands comma" with scenarios {
  with_tool(() => {
    write_file("in", ntsc_frames.join("").repeat(500))
    expect run_command("--size 6x8 --drop-repeats in out").stderr.lines() == [
      "scene 1, from the start",
      "  frames 0-4999: re-paired, 3:2 pattern AA AB BC CC DD, 1000 repeats dropped",
      "5000 frames read: 5000 re-paired, 0 rebuilt, 1000 repeats dropped",
    ]
  })
}

// Expects the film itself from a tape of it. `cycle_start` is as for `Transfer.numbers`.
fn expect_film(pictures: [Picture], format: Format, transfer: Transfer, cycle_start: Int = 0) {
  fields = transfer.spread(pictures, cycle_start)
  with_tool(() => {
    write_file("in", interlace(fields, format))
    run = run_command("--size {format.size} --order {format.order.name} --drop-repeats in out")
    expect run.exit_code == 0 and read_file_bytes("out") == pictures.flat_map(picture => picture)
  })
}

test "dialogue in clean film comes back exactly" with scenarios {
  format = Format { size: Dimensions { width: 16, height: 16 }, order: :top }
  pictures = dialogue(Mouth { half_width: 5 }, 10, 28, format.size)
  expect_film(pictures, format, each(Transfer.even, Transfer.ntsc), cycle_start: 1)
}

test "3:2 film comes back exactly through a slow tilt" with scenarios {
  rows: List<Text> = [
    "`@|$$$`$@$$||$@$|$$@$|$@$@`|@$`@$@`$$$@|",
    "$|@`@||$$```||$$`|$$`|`|`$|`@$|$@`@@|||$",
    "@$|@``$@|``@$|||||$||$@$@|@$`$$$@$`$$@|@",
    "|@$@`@$`$``@`@`@@@|@@|`$$`|`@`|``$@$@|@`",
    "|$@@@$@|@|`@@$$$@|@@$`@`@``|@$`||@@$|@$@",
    "$|`@`||@`@|@|$||`$@|$@`$@`@`@|@$||@@@||`",
    "@$$``$@`@|`|@|`$`$@|$`$$`$@$`$|$`|`@$@$@",
    "$@|@|$|||`@@`@@|`$@$$`|@$$|`@`$|@@`|$```",
    "$`$@|$|$``@$@|`|@`@$|@$@$$$@`$||$$@|`$|$",
    "@$@```@$|$|`$@|``|||$@`$|$`|$|`|@@$$@``@",
    "`|`$`$``|$@$```$||$`|`$`$$`@@`|`@`|$|@$$",
    "@`||$@@$@|@|`||@@@$@`$`@``@$|||@|``$|``@",
    "$|||@$@@@$|$$$@@$`@`|$$$`@|`@$$`|``@|@@$",
    "$$$$$$$$$$$$$$$$$$$$$$$$@|$@$@|$$@||`$$@",
    "$$$$$$$$$$$$$$$$$$$$$$$$$|$$`@$````$````",
    "$$$$$$$$$$$$$$$$$$$$$$$$|||@@@||@$``````",
    "$$$$$$$$$$$$$$$$$$$$$$$$@$``@$@`$@$`|`@`",
    "$$$$$$$$$$$$$$$$$$$$$$$$$$@|$`@@``@@$$||",
    "$$$$$$$$$$$$$$$$$$$$$$$$@$$||@||@||$$@`|",
  ]

  format = Format { size: Dimensions { width: 16, height: 24 }, order: :top }
  texture = Texture { rows: rows.map(row => copy row.bytes) }
  expect_film(slow_tilt(texture, 12, 75, 28, format.size), format, :ntsc, cycle_start: 1)
}

test "bottom-first 2:3:3:2 has its combed frames rebuilt if --order is forgotten" with scenarios {
  format = Format { size: Dimensions { width: 16, height: 8 }, order: :bottom }
  pictures = List.filled_by(16, time => bars(time, format.size))
  expect_film(pictures, format, :advanced)

  fields = Transfer.advanced.spread(pictures)
  with_tool(() => {
    write_file("in", interlace(fields, format))
    re_paired = read_log(run_command("--size 16x8 in out").stderr).re_paired
    expect not [2, 7, 12, 17].any(frame => re_paired.has(frame))
    expect read_file_bytes("out") == List.filled_by(20, n => fields[2 * n + 1]).flat_map(top => top)
  })
}

test "a pixel that moves by just over --noise is only partly filled" with scenarios {
  expect_repair("--size 4x2 --noise 2 ", "AAAAddddAAAAfgjx", `AAAAdb\AAAAAfebT`)
}

test "a missing line is filled along a slanting edge" with scenarios {
  tape = ["....zzzzzzzz", "000000000000", "........zzzz", "000000000000"]
  clean = ["....zzzzzzzz", "......zzzzzz", "........zzzz", "........zzzz"]
  expect_repair("--size 12x4 ", tape.join(""), clean.join(""))
}

test "2:2 film that's shifted by a field is re-paired, but for the half picture at its start"
    with scenarios {
  tape = [
    "z......z....z......z....z......z....z......z....",
    ".z......z....z......z....z......z....z......z...",
    "..z......z....z......z....z......z....z......z..",
    "...z......z....z......z....z......z....z......z.",
    "....z......z....z......z....z......z....z......z",
    ".....z....z......z....z......z....z......z....z.",
    "....z....z......z....z......z....z......z....z..",
    "...z....z......z....z......z....z......z....z...",
  ]

  clean = [
    "z.....z.....z.....z.....z.....z.....z.....z.....",
    ".z.....z.....z.....z.....z.....z.....z.....z....",
    "..z.....z.....z.....z.....z.....z.....z.....z...",
    "...z.....z.....z.....z.....z.....z.....z.....z..",
    "....z.....z.....z.....z.....z.....z.....z.....z.",
    ".....z.....z.....z.....z.....z.....z.....z.....z",
    "....z.....z.....z.....z.....z.....z.....z.....z.",
    "...z.....z.....z.....z.....z.....z.....z.....z..",
  ]

  expect_repair("--size 6x8 ", tape.join(""), clean.join(""), logged: "half")
}

// Pictures of 6x8 with a bright column, which moves a pixel to the right in each and starts again.
fn moving_column(pictures: Int) -> Text {
  List.filled_by(pictures, n => ".....z....."[5 - n % 6..][..6].repeat(8)).join("")
}

test "24-in-25 film loses its one repeat with --drop-repeats" with scenarios {
  tape = [
    "z.....z.....z.....z.....z.....z.....z.....z.....",
    "z......z....z......z....z......z....z......z....",
    ".z......z....z......z....z......z....z......z...",
    "..z......z....z......z....z......z....z......z..",
    "...z......z....z......z....z......z....z......z.",
    "....z......z....z......z....z......z....z......z",
    ".....zz..........zz..........zz..........zz.....",
    "z......z....z......z....z......z....z......z....",
    ".z......z....z......z....z......z....z......z...",
    "..z......z....z......z....z......z....z......z..",
    "...z......z....z......z....z......z....z......z.",
    "....z......z....z......z....z......z....z......z",
    ".....zz..........zz..........zz..........zz.....",
    "z.....z.....z.....z.....z.....z.....z.....z.....",
    ".z.....z.....z.....z.....z.....z.....z.....z....",
    "..z.....z.....z.....z.....z.....z.....z.....z...",
    "...z.....z.....z.....z.....z.....z.....z.....z..",
    "....z.....z.....z.....z.....z.....z.....z.....z.",
    ".....z.....z.....z.....z.....z.....z.....z.....z",
    "z.....z.....z.....z.....z.....z.....z.....z.....",
    ".z.....z.....z.....z.....z.....z.....z.....z....",
    "..z.....z.....z.....z.....z.....z.....z.....z...",
    "...z.....z.....z.....z.....z.....z.....z.....z..",
    "....z.....z.....z.....z.....z.....z.....z.....z.",
    ".....z.....z.....z.....z.....z.....z.....z.....z",
  ]

  expect_repair("--size 6x8 --drop-repeats ", tape.join(""), moving_column(24), logged: "24-in-25")
}

test "dialogue in video is rebuilt, and loses no frame to --drop-repeats" with scenarios {
  format = Format { size: Dimensions { width: 16, height: 16 }, order: :top }
  tape = interlace(dialogue(Mouth { half_width: 5 }, 0, 48, format.size), format)

  // A frame has a letter for each of its lines, from `a` for the first of these.
  lines = [
    "ddddddddxxxxxxxx",
    "ddddddZZZZdxxxxx",
    "dddd<<<<PPPPPxxx",
    "dddddddZZnxxxxxx",
    "dddddd<<PPPxxxxx",
    "ddddd<<<PPPPxxxx",
    "dddddddZZxxxxxxx",
    "ddddddd<PPxxxxxx",
    "dddddP<<PPPdxxxx",
    "ddddddddZxxxxxxx",
    "ddddddZZZZxxxxxx",
    "ddddP<<<PPPPdxxx",
    "dddddddZZZxxxxxx",
  ]

  frames = [
    "aaaaabcccccbaaaa", "adefcccccccccfee", "aaaaabcccccbaaaa", "aaaaaaabcbaaaaaa",
    "aaaghicccccihjaa", "adefcccccccccfee", "aaaaabcccccbaaaa", "aaaaaaabcbaaaaaa",
    "aaadefcccccfedaa", "adefcccccccccfee", "aaaaakflclfmaaaa", "aaaaaaabcbaaaaaa",
    "aaakflccccclfmaa", "adefcccccccccfee", "aaaaakflclfmaaaa", "aaaaaaabcbaaaaaa",
    "aaakflccccclfmaa", "adeiflccccclfiee", "aaaaadefcfedaaaa", "aaaaaaabcbaaaaaa",
    "aaakflccccclfmaa", "agheflccccclfehh", "aaaaadefcfedaaaa", "aaaaaaabcbaaaaaa",
  ]

  clean = frames.join("").bytes.map(letter => lines[letter - 'a']).join("")
  expect_repair("--size 16x16 --drop-repeats ", tape.utf8_lossy(), clean, logged: "rebuilt")
}
