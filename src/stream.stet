// The lines of a YUV4MPEG2 stream: the first, which describes the frames, and the one before each
// frame. They're kept as bytes, since a tag that's passed on needn't be UTF-8.
import ./timing { Rate, parse_rate }
import ./video { Dimensions, Format, Height, Order, parse_height, parse_width }

// This counts the newline.
pub const most_line_bytes = 4096

const signature = "YUV4MPEG2"

const frame_line = "FRAME\n"

// Frames that are smaller than this are written together, which is worth a copy.
const least_lone_frame_bytes = 64 << 10

pub type BadHeader =
  | empty
  | not_a_stream
  | unfinished
  | too_long
  | missing(letter: u8)
  | repeated(letter: u8)
  | bad_width(Text)
  | bad_height(Text)
  | unknown_color(Text)
  | color_of_one_line

pub fn BadHeader.message(self) -> Text {
  match self {
    :empty => "the input is empty, so it isn't a {signature} stream; for raw gray, give --size"
    :not_a_stream => "the input isn't a {signature} stream; for raw gray, give --size"
    :unfinished => "the input ends inside its first line"
    :too_long => "the input's first line is over {most_line_bytes.with_commas()} bytes"
    :missing(letter) => "the input's first line has no {Char(letter)} tag"
    :repeated(letter) => "the input's first line has more than one {Char(letter)} tag"
    :bad_width(value) => "the input's width, W{value}, must be from 1 to 65535"
    :bad_height(value) => "the input's height, H{value}, must be from 2 to 65535"
    :unknown_color(value) => "the input's color layout, C{value}, isn't supported"
    :color_of_one_line => "the input's color planes have only one line, and each field needs one"
  }
}

// A tag is a letter and its value.
type Tag = List<u8> where it.size > 0

pub type Header { pub readonly format: Format, tags: List<Tag> }

// `line` is the input up to and including its first newline, but no more than `most_line_bytes`.
pub fn Header.parse(line: [u8]) -> Header {
  if line.is_empty() { fail BadHeader.empty }
  if not begins_with_word(line, signature) { fail BadHeader.not_a_stream }
  finished = line.strip_suffix("\n") else {
    fail if line.size < most_line_bytes { BadHeader.unfinished } else { BadHeader.too_long }
  }

  tags = finished[signature.size..].split(' ').filter_map(word => Tag.of(copy word))
  for letter in "WHCIF".bytes {
    if tags.count(tag => tag[0] == letter) > 1 { fail BadHeader.repeated(letter) }
  }

  size = frame_size(tags)
  order: Order = if value_of(tags, 'I') == "b" { :bottom } else { :top }
  color_size = color_size(value_of(tags, 'C') else "420", size)
  Header { format: Format { size, order, color_size }, tags }
}

// None if there's no F tag, or if it isn't a rate, as F0:0 isn't.
pub fn Header.rate(self) -> Rate? { parse_rate(try value_of(@tags, 'F')) }

fn begins_with_word(line: [u8], word: Str) -> Bool {
  line.starts_with(word) and line.get(word.size) is none | some(' ' | '\n')
}

fn value_of(tags: [Tag], letter: u8) -> Text? {
  tag = try tags.first_where(each_tag => each_tag[0] == letter)
  tag[1..].utf8_lossy()
}

fn frame_size(tags: [Tag]) -> Dimensions {
  width = value_of(tags, 'W') else fail BadHeader.missing('W')
  height = value_of(tags, 'H') else fail BadHeader.missing('H')
  Dimensions {
    width: parse_width(width) else fail BadHeader.bad_width(width),
    height: parse_height(height) else fail BadHeader.bad_height(height),
  }
}

fn color_size(layout: Str, size: Dimensions) -> Dimensions? {
  (across, down) = match layout {
    "mono" => return none
    "444" => (1, 1)
    "422" => (2, 1)
    "411" => (4, 1)
    "420" | "420jpeg" | "420mpeg2" | "420paldv" => (2, 2)
    else => fail BadHeader.unknown_color(layout)
  }

  height = Height.of(size.height.ceil_div(down)) else fail BadHeader.color_of_one_line
  Dimensions { width: size.width.ceil_div(across), height }
}

pub type BadFrame = cut_short | wrong_line | long_line

pub fn BadFrame.message(self) -> Text {
  match self {
    :cut_short => "is cut short by the end of the input"
    :wrong_line => "doesn't begin with a FRAME line"
    :long_line => "has a FRAME line of over {most_line_bytes.with_commas()} bytes"
  }
}

// `line` is as for `Header.parse`. A frame's own tags are ignored.
pub fn frame_line_fault(line: [u8]) -> BadFrame? {
  if frame_line.starts_with(line) or begins_with_word(line, "FRAME") {
    if line.ends_with("\n") {
      none
    } else if line.size < most_line_bytes {
      :cut_short
    } else {
      :long_line
    }
  } else {
    :wrong_line
  }
}

// The output's first line. Its frames are progressive, and have no steady rate if some are dropped.
fn Header.output_line(self, drops_repeats: Bool) -> List<u8> {
  var line = copy signature.bytes
  for tag in @tags {
    line.push(' ')
    match tag[0] {
      'I' => line.extend("Ip")
      'F' if drops_repeats => line.extend("F0:0")
      else => line.extend(tag)
    }
  }

  if value_of(@tags, 'I') is none { line.extend(" Ip") }
  line.push('\n')
  line
}

// Puts the lines back between the frames of the output.
pub type Packer { frame_bytes: Size, unwritten: List<u8> }

// The first line waits for `write` or `flush`. Alone, it would pass for a film with no frames.
pub fn Header.packer(self, drops_repeats: Bool) -> Packer {
  Packer { frame_bytes: @format.frame_bytes(), unwritten: @output_line(drops_repeats) }
}

pub fn Packer.write<E>(edit self, frames: [u8], add: fn([u8]) fails E) {
  for frame in frames.chunks(@frame_bytes) {
    @unwritten.extend(frame_line)
    if frame.size < least_lone_frame_bytes {
      @unwritten.extend(frame)
    } else {
      @flush(add)
      add(frame)
    }
  }

  @flush(add)
}

pub fn Packer.flush<E>(edit self, add: fn([u8]) fails E) {
  if not @unwritten.is_empty() { add(@unwritten) }
  @unwritten.clear()
}
