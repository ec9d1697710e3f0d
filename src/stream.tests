fn parsed(tags: Str) -> Header { Header.parse("YUV4MPEG2 {tags}\n") }

fn planes_of(tags: Str) -> Text {
  parsed(tags).format.planes().map(plane => "{plane.size}").join(" ")
}

test planes_of {
  "W9 H5 C444"          => "9x5 9x5 9x5"
  "W9 H5 C422"          => "9x5 5x5 5x5"
  "W9 H5 C411"          => "9x5 3x5 3x5"
  "W8 H2 C411"          => "8x2 2x2 2x2"
  "W9 H5 C420"          => "9x5 5x3 5x3"
  "W8 H6 C420jpeg"      => "8x6 4x3 4x3"
  "C420mpeg2 H6 W8"     => "8x6 4x3 4x3"
  "W8 H6 C420paldv"     => "8x6 4x3 4x3"
  "W1 H3"               => "1x3 1x2 1x2"
  "W1 H2 Cmono"         => "1x2"
  "W65535 H65535"       => "65535x65535 32768x32768 32768x32768"
  "W4 H4 XC444 c444 w9" => "4x4 2x2 2x2"
}

test "only Ib means that the bottom field is first" {
  expect parsed("W4 H4 Ib").format.order == :bottom
  expect parsed("W4 H4 {each("It", "Ip", "Im", "I?", "I", "Ibb", "IB", "XIb")}").format.order
    == :top
}

test "any F is accepted, but only some give a rate" {
  expect parsed("W4 F30000:1001 H4").rate() == Rate { frames: 30_000, seconds: 1001 }
  expect parsed("W4 H4 {each("", "F", "F0:0", "F25", "F1:2147483648", "XF25:1")}").rate() is none
}

fn refusal_of(line: Str) -> BadHeader? {
  _ = Header.parse(line) catch e { return e }
  none
}

test refusal_of {
  ""                              => :empty
  "\n"                            => :not_a_stream
  "YUV4MPEG"                      => :not_a_stream
  "yuv4mpeg2 W4 H4\n"             => :not_a_stream
  "YUV4MPEG22 W4 H4\n"            => :not_a_stream
  "YUV4MPEG2"                     => :unfinished
  "YUV4MPEG2 W4 H4"               => :unfinished
  "YUV4MPEG2\n"                   => :missing('W')
  "YUV4MPEG2 W4\n"                => :missing('H')
  "YUV4MPEG2 W H4\n"              => :bad_width("")
  "YUV4MPEG2 W0 H4\n"             => :bad_width("0")
  "YUV4MPEG2 W+4 H4\n"            => :bad_width("+4")
  "YUV4MPEG2 W65536 H4\n"         => :bad_width("65536")
  "YUV4MPEG2 W4 H1 Cmono\n"       => :bad_height("1")
  "YUV4MPEG2 W4 H65536\n"         => :bad_height("65536")
  "YUV4MPEG2 W4 H4\r\n"           => :bad_height("4\r")
  "YUV4MPEG2 W4 H4 W4\n"          => :repeated('W')
  "YUV4MPEG2 W4 H4 H4\n"          => :repeated('H')
  "YUV4MPEG2 W4 H4 C444 C444\n"   => :repeated('C')
  "YUV4MPEG2 It W4 H4 Ib\n"       => :repeated('I')
  "YUV4MPEG2 W4 H4 F25:1 F25:1\n" => :repeated('F')
  "YUV4MPEG2 W4 H4 A1:1 A1:1\n"   => none
  "YUV4MPEG2 W4 H4 C\n"           => :unknown_color("")
  "YUV4MPEG2 W4 H4 C444alpha\n"   => :unknown_color("444alpha")
  "YUV4MPEG2 W4 H4 Cmono16\n"     => :unknown_color("mono16")
  "YUV4MPEG2 W4 H2\n"             => :color_of_one_line
  "YUV4MPEG2 W4 H2 C420jpeg\n"    => :color_of_one_line
}

fn output_line_for(tags: Str, drops_repeats: Bool) -> Text {
  parsed(tags).output_line(drops_repeats).utf8_lossy()
}

test output_line_for {
  "Xa Ib H4 F25:1 W04 Xa Z", false => "YUV4MPEG2 Xa Ip H4 F25:1 W04 Xa Z\n"
  "Xa Ib H4 F25:1 W04 Xa Z", true  => "YUV4MPEG2 Xa Ip H4 F0:0 W04 Xa Z\n"
  "W4 H4 XIt XF25:1", true         => "YUV4MPEG2 W4 H4 XIt XF25:1 Ip\n"
  " W4  H4 7 ", false              => "YUV4MPEG2 W4 H4 7 Ip\n"
}

test "an unknown tag is passed on, whatever its bytes are" (bytes: List<u8>, drops_repeats: Bool) {
  value = bytes.filter(byte => byte is not ' ' | '\n') + [0xff]
  header = Header.parse(concat(["YUV4MPEG2 W4 X", value, " H4\n"]))
  expect header.output_line(drops_repeats) == concat(["YUV4MPEG2 W4 X", value, " H4 Ip\n"])
}

test frame_line_fault {
  "FRAME\n"              => none
  "FRAME \n"             => none
  "FRAME Itii Xreel=7\n" => none
  "FRA"                  => :cut_short
  "FRAME"                => :cut_short
  "FRAME X"              => :cut_short
  "\n"                   => :wrong_line
  "FRAM\n"               => :wrong_line
  "FRAMES\n"             => :wrong_line
  "FRAME\r\n"            => :wrong_line
  "frame\n"              => :wrong_line
  " FRAME\n"             => :wrong_line
  "YUV4MPEG2 W4 H4\n"    => :wrong_line
}

test "small and large frames each get a plain FRAME line, however they're batched" {
  width = each(2, least_lone_frame_bytes / 2 - 1, least_lone_frame_bytes / 2)
  [a, b, c] = "abc".bytes.map(level => List.filled(2 * width, level)) else panic("three frames")
  var packer = parsed("W{width} H2 Cmono").packer(false), output = List<u8>()
  for frames in [a + b, [], copy c] { packer.write(frames, bytes => output.extend(bytes)) }
  packer.flush(bytes => output.extend(bytes))
  expect output
    == concat(["YUV4MPEG2 W{width} H2 Cmono Ip\nFRAME\n", a, "FRAME\n", b, "FRAME\n", c])
}
