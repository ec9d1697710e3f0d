// How frames are laid out.
//
// A frame has a plane of brightness, which two planes of color may follow. A plane has one byte for
// each pixel, line by line. In each, the even lines are one field, or half-frame, and the odd lines
// are the other. Fields are numbered from 0 in the order in which they were captured, so frame n
// holds fields 2n and 2n + 1.

pub type Width = Int where 1 <= it <= 65_535
pub type Height = Int where 2 <= it <= 65_535  // Each field needs a line.

pub data Dimensions { width: Width, height: Height }

pub Dimensions is Shown {
  fn text(self) -> Text { "{@width}x{@height}" }
}

pub Dimensions is FromText {
  misfit = "must be WIDTHxHEIGHT, from 1x2 to 65535x65535"

  fn read(text: Str) -> Dimensions? { parse_dimensions(text) }
}

fn parse_dimensions(text: Str) -> Dimensions? {
  (width, some(height)) = text.cut('x') else return none
  Dimensions { width: try parse_width(width), height: try parse_height(height) }
}

pub fn parse_width(text: Str) -> Width? { Width.of(try text.parse_digits(10)) }

pub fn parse_height(text: Str) -> Height? { Height.of(try text.parse_digits(10)) }

pub fn Dimensions.pixels(self) -> Size { @width * @height }

// Which lines of a frame were captured first: those that include its top line, or the others.
pub type Order = top | bottom

pub data Format {
  size: Dimensions,
  order: Order,
  color_size: Dimensions? = none,  // that of each color plane, if there are any
}

// Where a plane starts in its frame, and its size.
pub data Plane { start: Size, size: Dimensions }

pub fn Plane.end(self) -> Int { @start + @size.pixels() }

pub fn Format.brightness(self) -> Plane { Plane { start: 0, size: @size } }

pub fn Format.planes(self) -> List<Plane> {
  claim result.size == if @color_size is none { 1 } else { 3 }
  claim result[0] == Plane { start: 0, size: @size }

  // The planes follow one another, with no gap or overlap, and fill the frame.
  claim every n in 1..result.size {
    result[n].start == result[n - 1].end() and result[n].size == @color_size
  }

  claim result[result.size - 1].end() == @frame_bytes()

  size = @color_size else return [@brightness()]
  blue = Plane { start: @brightness().end(), size }
  [@brightness(), blue, Plane { start: blue.end(), size }]
}

pub fn Format.frame_bytes(self) -> Size {
  @size.pixels() + if @color_size is some(size) { 2 * size.pixels() } else { 0 }
}

// The first line that belongs to a field, which is 0 or 1. So does every second line after it.
pub fn Format.first_line(self, field: Int) -> Int {
  if (field % 2 == 0) == (@order is :top) { 0 } else { 1 }
}

// The fields from `first` up to but not including `end`, with no cut between them.
pub data Scene { first: Int, end: Int }

pub fn Scene.has(self, field: Int) -> Bool { @first <= field < @end }

test parse_dimensions {
  "720x576" => Dimensions { width: 720, height: 576 }
  "1x2"     => Dimensions { width: 1, height: 2 }
  "720"     => none
  "0x576"   => none
  "720x1"   => none
  "65536x2" => none
  "4x4x4"   => none
}
