// Makes footage whose original pictures are known.
import /src/video { Dimensions, Format }

pub type Picture = List<u8>

pub type Look =
  | ball      // a bright ball that crosses a still backdrop with details one line high
  | pan       // soft shapes that fill the picture and slide sideways
  | haze      // the pan, so faint that it changes by less than the noise level and never combs
  | tilt      // blocks with fine lines across them, which rise by one line in each picture
  | snow      // a new random value for every pixel, in every picture
  | backdrop  // the ball's backdrop alone

fn scramble(a: Int, b: Int, c: Int) -> Int {
  mixed = (u64(a) *% 0x9e37_79b9_7f4a_7c15) ^ (u64(b) *% 0xc2b2_ae3d_27d4_eb4f) ^ u64(c)
  spread = (mixed ^ (mixed >> 29)) *% 0xbf58_476d_1ce4_e5b9
  Int(((spread ^ (spread >> 32)) *% 0x94d0_49bb_1331_11eb) >> 56)
}

// Goes from 0 up to `top` and back down, again and again.
fn bounce(n: Int, top: Int) -> Int { top - (n % (2 * top) - top).abs() }

fn level(look: Look, shot: Int, time: Int, size: Dimensions, x: Int, y: Int) -> Int {
  backdrop = scramble(shot, x / 8, y / 8) / 2 + if y % 5 == 0 { 50 } else { 0 }
  match look {
    :backdrop => backdrop
    :ball => {
      radius = size.height / 4
      across = x - bounce((time + 1) * (2 + size.width / 200), size.width)
      down = y - radius
      if across * across + down * down < radius * radius { 250 } else { backdrop }
    }
    :pan => 40 * (shot % 3) + 6 * bounce(x + 2 * time + y / 2 + 13 * shot, 20) + bounce(y, 30)
    :haze => level(:pan, shot, time, size, x, y) / 4
    :tilt => scramble(shot, x / 8, (y + time) / 3) / 2
      + if (y + time) % 9 is 0 | 2 { 30 } else { 0 }
    :snow => scramble(shot * 100_000 + time, x, y)
  }
}

// What the camera saw at one moment. The ball stays in the upper half.
pub fn picture(look: Look, shot: Int, time: Int, size: Dimensions) -> Picture {
  List.filled_by(
    size.pixels(),
    i => u8(level(look, shot, time, size, i % size.width, i / size.width)),
  )
}

pub fn film(look: Look, shot: Int, count: Int, size: Dimensions) -> List<Picture> {
  List.filled_by(count, time => picture(look, shot, time, size))
}

// Brightens each pixel by up to `depth` levels, differently in each picture.
pub fn with_grain(pictures: [Picture], depth: u8) -> List<Picture> {
  List.filled_by(pictures.size, n => List.filled_by(pictures[n].size, i => {
    pictures[n][i].saturating_add(u8(scramble(n, i, 0) % (Int(depth) + 1)))
  }))
}

// A way of putting film on tape. Its digits say how many fields each picture in turn lasts.
pub table Transfer | lengths: Str {
  video            | "1"
  even             | "2"
  ntsc             | "23"
  advanced         | "2332"
  euro             | "222222222223"
}

// One picture for each field.
pub fn Transfer.spread(self, pictures: [Picture]) -> List<Picture> {
  var fields = List<Picture>()
  for n, each_picture in pictures {
    fields.grow_by(@lengths[n % @lengths.size] - '0', each_picture)
  }

  fields
}

// Makes frames from one picture for each field. A field that's left over is dropped.
pub fn interlace(fields: [Picture], format: Format) -> List<u8> {
  var clip = List<u8>()
  width = format.size.width
  for first in 0..fields.size - 1 by 2 {
    for y in 0..format.size.height {
      is_first = (y % 2 == 0) == (format.order is :top)
      clip.extend(fields[if is_first { first } else { first + 1 }][y * width..][..width])
    }
  }

  clip
}
