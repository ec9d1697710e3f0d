// The times that the command writes with --times, on a simulated machine.
import server/scenarios {
  CommandResult, check_all_or_nothing, main_host, read_file, read_file_bytes, run_command,
  write_file,
}
import /test/footage { Shot, by_plain_version, interlace, splice_gray, to_stream }
import /test/plain
import ./main { ntsc_frames, refusal, still_clip, stream_of, with_tool }
import ./video { Dimensions, Format }

// What --times writes for frames that start at these times.
fn times_list(starts: Str) -> Text {
  "# timestamp format v2\n" + starts.words().map(start => "{start}\n").join("")
}

fn expect_times(run: CommandResult, starts: Str) {
  expect (run.exit_code, run.stdout) == (0, times_list(starts))
}

fn file_names() -> List<Text> { main_host().edit_disk(disk => disk.files.keys().sorted()) }

test "with its repeats dropped, film's frames are evenly spaced" with scenarios {
  frames = ntsc_frames.map(frame => "{frame}AAAAAAAAAAAAaaaaaaaaaaaa")
  with_tool(() => {
    write_file("tape.y4m", stream_of("W6 H8 F30000:1001 It C420mpeg2", frames))
    expect_times(
      run_command("--drop-repeats --times - tape.y4m out.y4m"),
      "0.000 41.708 83.417 125.125 166.833 208.542 250.250 291.958",
    )
  })
}

test "where nothing is dropped, each frame keeps its time" with scenarios {
  tape = stream_of("W6 H8 F30000:1001 It Cmono", ntsc_frames)
  with_tool(() => {
    expect_times(
      run_command("--times - - out.y4m", input: tape),
      "0.000 33.367 66.733 100.100 133.467 166.833 200.200 233.567 266.933 300.300",
    )
  })
}

test "video on each side of film keeps its times" with scenarios {
  tape = [
    "0pppppp0pppp0pppppp0pppp0pppppp0pppp0pppppp0pppp",
    "pp0pppppp0pppp0pppppp0pppp0pppppp0pppp0pppppp0pp",
    "pppp0pppppp0pppp0pppppp0pppp0pppppp0pppp0pppppp0",
    "z.....z.....z.....z.....z.....z.....z.....z.....",
    "z......z....z......z....z......z....z......z....",
    ".z......z....z......z....z......z....z......z...",
    "..z.....z.....z.....z.....z.....z.....z.....z...",
    "...z.....z.....z.....z.....z.....z.....z.....z..",
    "....z.....z.....z.....z.....z.....z.....z.....z.",
    "....z......z....z......z....z......z....z......z",
    ".....z....z......z....z......z....z......z....z.",
    "....z.....z.....z.....z.....z.....z.....z.....z.",
    "...z.....z.....z.....z.....z.....z.....z.....z..",
    "..z.....z.....z.....z.....z.....z.....z.....z...",
    "..z....z......z....z......z....z......z....z....",
    "0pppppp0pppp0pppppp0pppp0pppppp0pppp0pppppp0pppp",
    "pp0pppppp0pppp0pppppp0pppp0pppppp0pppp0pppppp0pp",
    "pppp0pppppp0pppp0pppppp0pppp0pppppp0pppp0pppppp0",
  ]

  with_tool(() => {
    write_file("tape.gray", tape.join(""))
    expect_times(
      run_command("--size 6x8 --rate 30:1 --drop-repeats --times - tape.gray out.gray"),
      "0.000 33.333 66.667 100.000 144.444 188.889 233.333 277.778 322.222 366.667 411.111 "
        + "455.556 500.000 533.333 566.667",
    )
  })
}

test "with no frames, the times are just their first line" with scenarios {
  with_tool(() => {
    expect_times(run_command("--times - - out.y4m", input: "YUV4MPEG2 W2 H2 F25:1 It Cmono\n"), "")
    expect_times(run_command("--size 2x2 --rate 25:1 --times - - out", input: ""), "")
  })
}

test "--rate wins over the stream's, whatever that is" with scenarios {
  tape = stream_of("W2 H2 {each("F25:1", "F0:0", "Fast")} It Cmono", ["aaaa"; 4])
  with_tool(() => {
    expect_times(
      run_command("--rate 128:1 --times - - out.y4m", input: tape),
      "0.000 7.813 15.625 23.438",
    )
  })
}

test "--rate changes only the times" with scenarios {
  tape = stream_of("W2 H2 F25:1 It Cmono", ["aaaa", "aaaa"])
  with_tool(() => {
    run = run_command("--rate 50:1 --times tape.times - -", input: tape)
    expect (run.exit_code, run.stdout) == (0, stream_of("W2 H2 F25:1 Ip Cmono", ["aaaa", "aaaa"]))
    expect read_file("tape.times") == times_list("0.000 20.000")
    expect run_command("--rate 50:1 - -", input: tape) == run
  })
}

test "--times is refused if it has no rate, and nothing is written" with scenarios {
  tape = stream_of("W2 H2 {each("F0:0", "F25", "F2147483648:1", "X")} It Cmono", ["aaaa"])
  with_tool(() => {
    no_tag =
      refusal(2, "--times needs --rate N:D, since the input has no F tag that gives a frame rate")
    expect run_command("--times tape.times - -", input: tape) == no_tag
    expect run_command("--times - --log log - out", input: tape) == no_tag
    for frame_size in ["2x2", "5x2"] {
      expect run_command("--size {frame_size} --times tape.times --log log in out")
        == refusal(2, "--times needs --rate N:D, since raw gray has no frame rate")
    }

    expect file_names() == ["in", "out"] and read_file("out") == "old"
    expect run_command("- out", input: tape).exit_code == 0
  })
}

test "a bad --rate is refused, with or without --times" with scenarios {
  options =
    "--rate {each("29.97", "0:1", "-25:1", "1:2147483648")}{each(" --times tape.times", "")}"
  with_tool(() => {
    run = run_command("--size 2x2 {options} - -", input: "aaaa")
    expect (run.exit_code, run.stdout) == (2, "") and run.stderr.lines()[0].contains("--rate")
    expect file_names() == ["in", "out"]
  })
}

test "the times aren't written over the input, the output or the log" with scenarios {
  with_tool(() => {
    for (arguments, other) in [
      ("--times ./in in out", "INPUT"),
      ("--times ./out in out", "OUTPUT"),
      ("--times ./new in new", "OUTPUT"),
      ("--times - in -", "OUTPUT"),
      ("--times ./out --log out in new", "the log"),
      ("--times ./new --log new in out", "the log"),
    ] {
      expect run_command("--size 2x2 --rate 25:1 {arguments}")
        == refusal(2, "--times is the same file as {other}")
    }

    expect file_names() == ["in", "out"]
    expect read_file("in") == still_clip and read_file("out") == "old"
  })
}

test "a bad path for the times is reported before the work" with scenarios {
  with_tool(() => {
    run = run_command(
      "--size 2x2 --rate 25:1 --times missing/times --log log in {each("out", "-")}"
    )
    expect run == refusal(3, "can't write: \"missing/times\": no such file or folder")
    expect file_names() == ["in", "out"] and read_file("out") == "old"
  })
}

test "a run that fails gives no times, and the old ones stay" with scenarios {
  tape = stream_of("W1 H2 F25:1 Cmono", ["aa"; 600]) + "FRAME\na"
  with_tool(() => {
    write_file("times", "old")
    expect run_command("--times {each("times", "-")} - out", input: tape)
      == refusal(1, "frame 600 is cut short by the end of the input")
    expect file_names() == ["in", "out", "times"] and read_file("times") == "old"
  })
}

test "whatever fails, the times are the old file or the whole new one" with scenarios {
  with_tool(() => check_all_or_nothing("--size 2x2 --rate 25:1 --times out in -"))
}

type RateNumber = Int where 1 <= it <= 2_147_483_647

// The color has no say in what's done, so here it gives each input frame's number.
test "each frame of edited footage has one time, in order, and less than a frame from its own" (
  shots: (Shot, Shot, Shot),
  place: u8,
  drops_repeats: Bool,
  n: RateNumber,
  d: RateNumber,
) with scenarios {
  small = Dimensions { width: 16, height: 12 }
  format = Format { size: small, order: :top, color_size: small }
  var (fields, _) = splice_gray([shots.0, shots.1, shots.2], place, 0, small)
  for field, edit picture in fields { picture.grow_by(2 * small.pixels(), u8(field / 2)) }
  clip = interlace(fields, format)
  command = if drops_repeats { "in out --drop-repeats" } else { "in out" }
  with_tool(() => {
    write_file("in", to_stream("W16 H12 C444 F{n}:{d}", clip, format, _ => "FRAME"))
    untimed = run_command(command)
    output = read_file_bytes("out") else panic("there's no output")
    times = plain.times(by_plain_version(clip, format, 6, drops_repeats).1, n, d)
    write_file("out", "old")
    expect run_command("{command} --times -")
      == CommandResult { stdout: times, stderr: untimed.stderr }
    expect read_file_bytes("out") == output

    // At this rate a frame lasts a second, and rounding is too small to hide anything.
    lines = run_command("{command} --times - --rate 1:1").stdout.lines()[1..]
    starts = lines.map(line => line.to_float() else panic("not a time"))
    frames = output[output.find_or_end('\n') + 1..].chunks("FRAME\n".size + format.frame_bytes())
    numbers = frames.map(frame => frame["FRAME\n".size + small.pixels()])
    expect starts.size == numbers.size
    for k, start in starts {
      expect (start - 1000.0 * F64(numbers[k])).abs() < 999.999
      expect k == 0 or starts[k - 1] < start
    }
  })
}
