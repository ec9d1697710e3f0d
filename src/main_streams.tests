// How the command reads and writes YUV4MPEG2 streams, on a simulated machine.
import server/scenarios {
  CommandResult, check_all_or_nothing, read_file, read_file_bytes, run_command, write_file,
}
import /test/footage { Transfer, by_plain_version, color_film, interlace, split_planes, to_stream }
import ./main { expect_repair, refusal, still_clip, stream_of, with_tool }
import ./video { Dimensions, Format, Order }

test "color film in 3:2 is re-paired in every plane" with scenarios {
  tape = stream_of("W6 H8 F30000:1001 It A10:11 C420mpeg2 XYSCSS=420MPEG2", [
    "z.....z.....z.....z.....z.....z.....z.....z.....AAAAAAAAAAAAabcdefghijkl",
    "z......z....z......z....z......z....z......z....AAADDDAAADDDabcefgghiklm",
    ".z......z....z......z....z......z....z......z...DDDGGGDDDGGGbcdfghhijlmn",
    "..z.....z.....z.....z.....z.....z.....z.....z...GGGGGGGGGGGGcdefghijklmn",
    "...z.....z.....z.....z.....z.....z.....z.....z..JJJJJJJJJJJJdefghijklmno",
    "....z.....z.....z.....z.....z.....z.....z.....z.MMMMMMMMMMMMefghijklmnop",
    "....z......z....z......z....z......z....z......zMMMPPPMMMPPPefgijkklmopq",
    ".....zz..........zz..........zz..........zz.....PPPSSSPPPSSSfghjkllmnpqr",
    "z.....z.....z.....z.....z.....z.....z.....z.....SSSSSSSSSSSSghijklmnopqr",
    ".z.....z.....z.....z.....z.....z.....z.....z....VVVVVVVVVVVVhijklmnopqrs",
  ])

  clean = stream_of("W6 H8 F30000:1001 Ip A10:11 C420mpeg2 XYSCSS=420MPEG2", [
    "z.....z.....z.....z.....z.....z.....z.....z.....AAAAAAAAAAAAabcdefghijkl",
    "z.....z.....z.....z.....z.....z.....z.....z.....AAAAAAAAAAAAabcdefghijkl",
    ".z.....z.....z.....z.....z.....z.....z.....z....DDDDDDDDDDDDbcdefghijklm",
    "..z.....z.....z.....z.....z.....z.....z.....z...GGGGGGGGGGGGcdefghijklmn",
    "...z.....z.....z.....z.....z.....z.....z.....z..JJJJJJJJJJJJdefghijklmno",
    "....z.....z.....z.....z.....z.....z.....z.....z.MMMMMMMMMMMMefghijklmnop",
    "....z.....z.....z.....z.....z.....z.....z.....z.MMMMMMMMMMMMefghijklmnop",
    ".....z.....z.....z.....z.....z.....z.....z.....zPPPPPPPPPPPPfghijklmnopq",
    "z.....z.....z.....z.....z.....z.....z.....z.....SSSSSSSSSSSSghijklmnopqr",
    ".z.....z.....z.....z.....z.....z.....z.....z....VVVVVVVVVVVVhijklmnopqrs",
  ])

  expect_repair("", tape, clean, logged: "3:2")
}

test "a dropped frame loses all its planes, and the rate becomes unknown" with scenarios {
  tape = stream_of("W6 H8 F30000:1001 Ib C411", [
    "z.....z.....z.....z.....z.....z.....z.....z.....AAAAAAAAAAAAAAAAabcdefghijklmnop",
    ".z....z......z....z......z....z......z....z.....DDAADDAADDAADDAAbccdfgghjkklnoop",
    "..z....z......z....z......z....z......z....z....GGDDGGDDGGDDGGDDcddeghhikllmoppq",
    "..z.....z.....z.....z.....z.....z.....z.....z...GGGGGGGGGGGGGGGGcdefghijklmnopqr",
    "...z.....z.....z.....z.....z.....z.....z.....z..JJJJJJJJJJJJJJJJdefghijklmnopqrs",
    "....z.....z.....z.....z.....z.....z.....z.....z.MMMMMMMMMMMMMMMMefghijklmnopqrst",
    ".....z....z......z....z......z....z......z....z.PPMMPPMMPPMMPPMMfgghjkklnooprsst",
    "z..........zz..........zz..........zz..........zSSPPSSPPSSPPSSPPghhikllmoppqsttu",
    "z.....z.....z.....z.....z.....z.....z.....z.....SSSSSSSSSSSSSSSSghijklmnopqrstuv",
    ".z.....z.....z.....z.....z.....z.....z.....z....VVVVVVVVVVVVVVVVhijklmnopqrstuvw",
  ])

  clean = stream_of("W6 H8 F0:0 Ip C411", [
    "z.....z.....z.....z.....z.....z.....z.....z.....AAAAAAAAAAAAAAAAabcdefghijklmnop",
    ".z.....z.....z.....z.....z.....z.....z.....z....DDDDDDDDDDDDDDDDbcdefghijklmnopq",
    "..z.....z.....z.....z.....z.....z.....z.....z...GGGGGGGGGGGGGGGGcdefghijklmnopqr",
    "...z.....z.....z.....z.....z.....z.....z.....z..JJJJJJJJJJJJJJJJdefghijklmnopqrs",
    "....z.....z.....z.....z.....z.....z.....z.....z.MMMMMMMMMMMMMMMMefghijklmnopqrst",
    ".....z.....z.....z.....z.....z.....z.....z.....zPPPPPPPPPPPPPPPPfghijklmnopqrstu",
    "z.....z.....z.....z.....z.....z.....z.....z.....SSSSSSSSSSSSSSSSghijklmnopqrstuv",
    ".z.....z.....z.....z.....z.....z.....z.....z....VVVVVVVVVVVVVVVVhijklmnopqrstuvw",
  ])

  expect_repair("--drop-repeats ", tape, clean, logged: "dropped")
}

test "each color plane's own changes say what moves in it" with scenarios {
  tape = stream_of("W4 H4 F25:1 It C422", [
    "aaaazzzzaaaazzzz00::00::AAZZAAZZ",
    "aaaazzzzaaaazzzzDDNNDDNNAAZZAAZZ",
    "aaaazzzzaaaazzzzXXbbXXbbAAZZAAZZ",
  ])

  clean = stream_of("W4 H4 F25:1 Ip C422", [
    "aaaazzzzaaaazzzz00000000AAZZAAZZ",
    "aaaazzzzaaaazzzzDDDDDDDDAAZZAAZZ",
    "aaaazzzzaaaazzzzXXXXXXXXAAZZAAZZ",
  ])

  expect_repair("", tape, clean)
}

test "a cut in the brightness is a cut in the color, however little that changes" with scenarios {
  tape = stream_of("W2 H4 F25:1 It C444", [
    "00000000AAPPAAPPaappaapp",
    "00000000AAPPAAPPaappaapp",
    "00zz00zzAARRAARRaarraarr",
    "zzzzzzzzCCRRCCRRccrrccrr",
    "zzzzzzzzCCRRCCRRccrrccrr",
  ])

  clean = stream_of("W2 H4 F25:1 Ip C444", [
    "00000000AAPPAAPPaappaapp",
    "00000000AAPPAAPPaappaapp",
    "00000000AAPPAAPPaappaapp",
    "zzzzzzzzCCRRCCRRccrrccrr",
    "zzzzzzzzCCRRCCRRccrrccrr",
  ])

  expect_repair("", tape, clean, logged: "between")
}

test "a color plane's size is rounded up, and a frame's tags are left out" with scenarios {
  expect_repair(
    "--order bottom ",
    "YUV4MPEG2 W3 H5 F25:1\nFRAME Xreel=7\nzzzaaazzzeeezzzZZABZZ991299",
    "YUV4MPEG2 W3 H5 F25:1 Ip\nFRAME\naaaaaaccceeeeeeABABAB121212",
  )
}

test "--order wins over the stream's, and pixels may look like a FRAME line" with scenarios {
  expect_repair(
    "--order top ",
    "YUV4MPEG2 W6 H2 Ib F25:1 Cmono\nFRAME\nFRAME\nzzzzzz",
    "YUV4MPEG2 W6 H2 Ip F25:1 Cmono\nFRAME\nFRAME\nFRAME\n",
  )
}

test "a stream with no frames gives just its first line" with scenarios {
  expect_repair("", "YUV4MPEG2 W2 H4\n", "YUV4MPEG2 W2 H4 Ip\n", logged: "0 frames read")
}

test "with --size, even a stream is taken as raw gray" with scenarios {
  input = "YUV4MPEG2 W1 H2 Cmono\n".repeat(3)
  expect_repair("--size 11x2 ", input, input)
}

// Expects the same refusal from a file and from a pipe, with nothing written anywhere.
fn expect_refusal(input: Str, expected: CommandResult) {
  write_file("in", input)
  expect run_command("in out --log log") == expected
  expect run_command("- - --log log", input: input) == expected
  expect read_file("out") == "old" and read_file("log") is none
}

test "a bad first line is explained, and nothing is written" with scenarios {
  with_tool(() => {
    for (input, message) in [
      ("", "the input is empty, so it isn't a YUV4MPEG2 stream; for raw gray, give --size"),
      (still_clip, "the input isn't a YUV4MPEG2 stream; for raw gray, give --size"),
      ("YUV4MPEG2 W2 H4", "the input ends inside its first line"),
      ("YUV4MPEG2 H4\n", "the input's first line has no W tag"),
      ("YUV4MPEG2 W2 H4 It It\n", "the input's first line has more than one I tag"),
      ("YUV4MPEG2 W0 H4\n", "the input's width, W0, must be from 1 to 65535"),
      ("YUV4MPEG2 W2 H1\n", "the input's height, H1, must be from 2 to 65535"),
      (
        "YUV4MPEG2 W2 H2\n",
        "the input's color planes have only one line, and each field needs one",
      ),
    ] {
      expect_refusal(input, refusal(2, message))
    }

    expect_refusal(
      "a".repeat(5000),
      refusal(2, "the input isn't a YUV4MPEG2 stream; for raw gray, give --size"),
    )
  })
}

test "a color layout that isn't supported is named" with scenarios {
  with_tool(() => {
    expect run_command(
      "- -",
      input: "YUV4MPEG2 W2 H4 F25:1 It C420p10\nFRAME\naaaaaaaaaaaaaaaaaaaaaaaa",
    ) == refusal(2, "the input's color layout, C420p10, isn't supported")
  })
}

test "a line may have 4,096 bytes with its newline, and no more" with scenarios {
  first = "YUV4MPEG2 W1 H2 Cmono Ip X".pad_end(4095, 'x')
  frame = "FRAME X".pad_end(4095, 'x')
  expect_repair("", "{first}\n{frame}\naa", "{first}\nFRAME\naa")
  with_tool(() => {
    expect_refusal("{first}x\n", refusal(2, "the input's first line is over 4,096 bytes"))
    expect_refusal(
      "{first}\n{frame}x\naa",
      refusal(1, "frame 0 has a FRAME line of over 4,096 bytes"),
    )
  })
}

test "a stream that ends inside a frame makes no output file" with scenarios {
  with_tool(() => {
    write_file("tape.y4m", "YUV4MPEG2 W2 H2 F25:1 It C444\nFRAME\naaaabbbbccccFRAME\naaaabbbbccc")
    expect run_command("tape.y4m out.y4m")
      == refusal(1, "frame 1 is cut short by the end of the input")
    expect read_file("out.y4m") is none
  })
}

test "wherever a stream ends inside a frame, that frame's number is given" with scenarios {
  frame = "FRAME Xa\naaaabbbbcccc"
  with_tool(() => {
    for whole in [0, 2] {
      for kept in 1..frame.size {
        expect_refusal(
          "YUV4MPEG2 W2 H2 C444\n{frame.repeat(whole)}{frame[..kept]}",
          refusal(1, "frame {whole} is cut short by the end of the input"),
        )
      }
    }
  })
}

// There are more frames than a block holds, and some have been written by then.
test "a wrong frame line is numbered from the start, and the old output stays" with scenarios {
  with_tool(() => {
    write_file(
      "in",
      "YUV4MPEG2 W1 H2 Cmono\n" + "FRAME\naa".repeat(600) + each("FRAMES\naa", "aFRAME\naa", "\n"),
    )
    expect run_command("in out") == refusal(1, "frame 600 doesn't begin with a FRAME line")
    expect read_file("out") == "old"
  })
}

test "a stream isn't written over, and its output is saved whole or not at all" with scenarios {
  with_tool(() => {
    write_file("in", stream_of("W2 H2 C444", [still_clip, still_clip]))
    expect run_command("in ./in") == refusal(2, "OUTPUT is the same file as INPUT")
    check_all_or_nothing("in out")
  })
}

// How many pixels share a color sample, across and down.
table Sampling  | tag: Str     | across: Int | down: Int {
  full          | " C444"      | 1           | 1
  half_width    | " C422"      | 2           | 1
  quarter_width | " C411"      | 4           | 1
  half          | " C420paldv" | 2           | 2
  unstated      | ""           | 2           | 2
  mono          | " Cmono"     | 0           | 0
}

type SmallWidth = Int where 1 <= it <= 24
type SmallHeight = Int where 3 <= it <= 14
type TagSize = Int where 1 <= it <= 4089

// With long tags, the reads of the input end inside lines as well as inside frames.
test "any stream comes out as the plain version has it, with raw gray's brightness and log" (
  width: SmallWidth,
  height: SmallHeight,
  sampling: Sampling,
  order: Order,
  drops_repeats: Bool,
  tag_size: TagSize,
  is_piped: Bool,
) with scenarios {
  var format = Format { size: Dimensions { width, height }, order }
  if sampling is not :mono {
    format.color_size = Dimensions {
      width: width.ceil_div(sampling.across),
      height: height.ceil_div(sampling.down),
    }
  }

  fields = Transfer.ntsc.spread(color_film(:pan, :snow, 1, 18, format))
    + color_film(:ball, :pan, 2, 25, format)
  clip = interlace(fields, format)
  (frames, log) = by_plain_version(clip, format, 6, drops_repeats)
  tags = "W{width} H{height}{sampling.tag}"
  tape = to_stream("{tags} I{order.name[..1]}", clip, format, n => {
    if n % 7 == 3 { "FRAME" } else { "FRAME " + "X".repeat(tag_size) }
  })

  options = if drops_repeats { "out --drop-repeats" } else { "out" }
  with_tool(() => {
    write_file("in", tape)
    run = if is_piped {
      run_command("- {options}", input: tape)
    } else {
      run_command("in {options}")
    }

    expect run == CommandResult { stderr: log }
    expect read_file_bytes("out") == to_stream("{tags} Ip", frames, format, _ => "FRAME")

    write_file("in", split_planes(clip, format)[0])
    expect run_command("--size {format.size} --order {order.name} in {options}") == run
    expect read_file_bytes("out") == split_planes(frames, format)[0]
  })
}
