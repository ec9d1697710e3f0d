// How the command fills and pairs raw gray frames, on a simulated machine.
import server/scenarios { read_file_bytes, run_command, write_file }
import /test/footage {
  Mouth, Picture, Texture, Transfer, bars, dialogue, interlace, read_log, slow_tilt,
}
import ./main { expect_repair, with_tool }
import ./video { Dimensions, Format }

test "a pixel that moves by just over --noise is only partly filled" with scenarios {
  expect_repair("--size 4x2 --noise 2 ", "AAAAddddAAAAfgjx", `AAAAdb\AAAAAfebT`)
}

test "a missing line is filled along a slanting edge" with scenarios {
  tape = ["....zzzzzzzz", "000000000000", "........zzzz", "000000000000"]
  clean = ["....zzzzzzzz", "......zzzzzz", "........zzzz", "........zzzz"]
  expect_repair("--size 12x4 ", tape.join(""), clean.join(""))
}

test "dialogue in video is rebuilt, and loses no frame to --drop-repeats" with scenarios {
  format = Format { size: Dimensions { width: 16, height: 16 }, order: :top }
  tape = interlace(dialogue(Mouth { half_width: 5 }, 0, 48, format.size), format)

  // A frame has a letter for each of its lines, from `a` for the first of these.
  lines = [
    "ddddddddxxxxxxxx",
    "ddddddZZZZdxxxxx",
    "dddd<<<<PPPPPxxx",
    "dddddddZZnxxxxxx",
    "dddddd<<PPPxxxxx",
    "ddddd<<<PPPPxxxx",
    "dddddddZZxxxxxxx",
    "ddddddd<PPxxxxxx",
    "dddddP<<PPPdxxxx",
    "ddddddddZxxxxxxx",
    "ddddddZZZZxxxxxx",
    "ddddP<<<PPPPdxxx",
    "dddddddZZZxxxxxx",
  ]

  frames = [
    "aaaaabcccccbaaaa", "adefcccccccccfee", "aaaaabcccccbaaaa", "aaaaaaabcbaaaaaa",
    "aaaghicccccihjaa", "adefcccccccccfee", "aaaaabcccccbaaaa", "aaaaaaabcbaaaaaa",
    "aaadefcccccfedaa", "adefcccccccccfee", "aaaaakflclfmaaaa", "aaaaaaabcbaaaaaa",
    "aaakflccccclfmaa", "adefcccccccccfee", "aaaaakflclfmaaaa", "aaaaaaabcbaaaaaa",
    "aaakflccccclfmaa", "adeiflccccclfiee", "aaaaadefcfedaaaa", "aaaaaaabcbaaaaaa",
    "aaakflccccclfmaa", "agheflccccclfehh", "aaaaadefcfedaaaa", "aaaaaaabcbaaaaaa",
  ]

  clean = frames.join("").bytes.map(letter => lines[letter - 'a']).join("")
  expect_repair("--size 16x16 --drop-repeats ", tape.utf8_lossy(), clean, logged: "rebuilt")
}

test "2:2 film that's shifted by a field is re-paired, but for the half picture at its start"
    with scenarios {
  tape = [
    "z......z....z......z....z......z....z......z....",
    ".z......z....z......z....z......z....z......z...",
    "..z......z....z......z....z......z....z......z..",
    "...z......z....z......z....z......z....z......z.",
    "....z......z....z......z....z......z....z......z",
    ".....z....z......z....z......z....z......z....z.",
    "....z....z......z....z......z....z......z....z..",
    "...z....z......z....z......z....z......z....z...",
  ]

  clean = [
    "z.....z.....z.....z.....z.....z.....z.....z.....",
    ".z.....z.....z.....z.....z.....z.....z.....z....",
    "..z.....z.....z.....z.....z.....z.....z.....z...",
    "...z.....z.....z.....z.....z.....z.....z.....z..",
    "....z.....z.....z.....z.....z.....z.....z.....z.",
    ".....z.....z.....z.....z.....z.....z.....z.....z",
    "....z.....z.....z.....z.....z.....z.....z.....z.",
    "...z.....z.....z.....z.....z.....z.....z.....z..",
  ]

  expect_repair("--size 6x8 ", tape.join(""), clean.join(""), logged: "half")
}

// Pictures of 6x8 with a bright column, which moves a pixel to the right in each and starts again.
fn moving_column(pictures: Int) -> Text {
  List.filled_by(pictures, n => ".....z....."[5 - n % 6..][..6].repeat(8)).join("")
}

test "24-in-25 film loses its one repeat with --drop-repeats" with scenarios {
  tape = [
    "z.....z.....z.....z.....z.....z.....z.....z.....",
    "z......z....z......z....z......z....z......z....",
    ".z......z....z......z....z......z....z......z...",
    "..z......z....z......z....z......z....z......z..",
    "...z......z....z......z....z......z....z......z.",
    "....z......z....z......z....z......z....z......z",
    ".....zz..........zz..........zz..........zz.....",
    "z......z....z......z....z......z....z......z....",
    ".z......z....z......z....z......z....z......z...",
    "..z......z....z......z....z......z....z......z..",
    "...z......z....z......z....z......z....z......z.",
    "....z......z....z......z....z......z....z......z",
    ".....zz..........zz..........zz..........zz.....",
    "z.....z.....z.....z.....z.....z.....z.....z.....",
    ".z.....z.....z.....z.....z.....z.....z.....z....",
    "..z.....z.....z.....z.....z.....z.....z.....z...",
    "...z.....z.....z.....z.....z.....z.....z.....z..",
    "....z.....z.....z.....z.....z.....z.....z.....z.",
    ".....z.....z.....z.....z.....z.....z.....z.....z",
    "z.....z.....z.....z.....z.....z.....z.....z.....",
    ".z.....z.....z.....z.....z.....z.....z.....z....",
    "..z.....z.....z.....z.....z.....z.....z.....z...",
    "...z.....z.....z.....z.....z.....z.....z.....z..",
    "....z.....z.....z.....z.....z.....z.....z.....z.",
    ".....z.....z.....z.....z.....z.....z.....z.....z",
  ]

  expect_repair("--size 6x8 --drop-repeats ", tape.join(""), moving_column(24), logged: "24-in-25")
}

// Expects the film itself from a tape of it. `cycle_start` is as for `Transfer.numbers`.
fn expect_film(pictures: [Picture], format: Format, transfer: Transfer, cycle_start: Int = 0) {
  fields = transfer.spread(pictures, cycle_start)
  with_tool(() => {
    write_file("in", interlace(fields, format))
    run = run_command("--size {format.size} --order {format.order.name} --drop-repeats in out")
    expect run.exit_code == 0 and read_file_bytes("out") == pictures.flat_map(picture => picture)
  })
}

test "dialogue in clean film comes back exactly" with scenarios {
  format = Format { size: Dimensions { width: 16, height: 16 }, order: :top }
  pictures = dialogue(Mouth { half_width: 5 }, 10, 28, format.size)
  expect_film(pictures, format, each(Transfer.even, Transfer.ntsc), cycle_start: 1)
}

test "3:2 film comes back exactly through a slow tilt" with scenarios {
  rows: List<Text> = [
    "`@|$$$`$@$$||$@$|$$@$|$@$@`|@$`@$@`$$$@|",
    "$|@`@||$$```||$$`|$$`|`|`$|`@$|$@`@@|||$",
    "@$|@``$@|``@$|||||$||$@$@|@$`$$$@$`$$@|@",
    "|@$@`@$`$``@`@`@@@|@@|`$$`|`@`|``$@$@|@`",
    "|$@@@$@|@|`@@$$$@|@@$`@`@``|@$`||@@$|@$@",
    "$|`@`||@`@|@|$||`$@|$@`$@`@`@|@$||@@@||`",
    "@$$``$@`@|`|@|`$`$@|$`$$`$@$`$|$`|`@$@$@",
    "$@|@|$|||`@@`@@|`$@$$`|@$$|`@`$|@@`|$```",
    "$`$@|$|$``@$@|`|@`@$|@$@$$$@`$||$$@|`$|$",
    "@$@```@$|$|`$@|``|||$@`$|$`|$|`|@@$$@``@",
    "`|`$`$``|$@$```$||$`|`$`$$`@@`|`@`|$|@$$",
    "@`||$@@$@|@|`||@@@$@`$`@``@$|||@|``$|``@",
    "$|||@$@@@$|$$$@@$`@`|$$$`@|`@$$`|``@|@@$",
    "$$$$$$$$$$$$$$$$$$$$$$$$@|$@$@|$$@||`$$@",
    "$$$$$$$$$$$$$$$$$$$$$$$$$|$$`@$````$````",
    "$$$$$$$$$$$$$$$$$$$$$$$$|||@@@||@$``````",
    "$$$$$$$$$$$$$$$$$$$$$$$$@$``@$@`$@$`|`@`",
    "$$$$$$$$$$$$$$$$$$$$$$$$$$@|$`@@``@@$$||",
    "$$$$$$$$$$$$$$$$$$$$$$$$@$$||@||@||$$@`|",
  ]

  format = Format { size: Dimensions { width: 16, height: 24 }, order: :top }
  texture = Texture { rows: rows.map(row => copy row.bytes) }
  expect_film(slow_tilt(texture, 12, 75, 28, format.size), format, :ntsc, cycle_start: 1)
}

test "bottom-first 2:3:3:2 has its combed frames rebuilt if --order is forgotten" with scenarios {
  format = Format { size: Dimensions { width: 16, height: 8 }, order: :bottom }
  pictures = List.filled_by(16, time => bars(time, format.size))
  expect_film(pictures, format, :advanced)

  fields = Transfer.advanced.spread(pictures)
  with_tool(() => {
    write_file("in", interlace(fields, format))
    re_paired = read_log(run_command("--size 16x8 in out").stderr).re_paired
    expect not [2, 7, 12, 17].any(frame => re_paired.has(frame))
    expect read_file_bytes("out") == List.filled_by(20, n => fields[2 * n + 1]).flat_map(top => top)
  })
}
