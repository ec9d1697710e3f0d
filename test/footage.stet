// Makes footage whose original pictures are known, and gives it to the plain version.
import random
import /src/video { Dimensions, Format }
import ./plain

pub type Picture = List<u8>

pub type Look =
  | ball      // a bright ball that crosses a still backdrop with details one line high
  | pan       // soft shapes that fill the picture and slide sideways
  | haze      // the pan, so faint that it changes by less than the noise level and never combs
  | scroll    // blocks with fine lines across them, which rise by one line in each picture
  | snow      // a new random value for every pixel, in every picture
  | backdrop  // the ball's backdrop alone

fn scramble(a: Int, b: Int, c: Int) -> Int {
  mixed = (u64(a) *% 0x9e37_79b9_7f4a_7c15) ^ (u64(b) *% 0xc2b2_ae3d_27d4_eb4f) ^ u64(c)
  spread = (mixed ^ (mixed >> 29)) *% 0xbf58_476d_1ce4_e5b9
  Int(((spread ^ (spread >> 32)) *% 0x94d0_49bb_1331_11eb) >> 56)
}

// Goes from 0 up to `top` and back down, again and again.
fn bounce(n: Int, top: Int) -> Int { top - (n % (2 * top) - top).abs() }

fn level(look: Look, shot: Int, time: Int, size: Dimensions, x: Int, y: Int) -> Int {
  backdrop = scramble(shot, x / 8, y / 8) / 2 + if y % 5 == 0 { 50 } else { 0 }
  match look {
    :backdrop => backdrop
    :ball => {
      radius = size.height / 4
      across = x - bounce((time + 1) * (2 + size.width / 200), size.width)
      down = y - radius
      if across * across + down * down < radius * radius { 250 } else { backdrop }
    }
    :pan => 40 * (shot % 3) + 6 * bounce(x + 2 * time + y / 2 + 13 * shot, 20) + bounce(y, 30)
    :haze => level(:pan, shot, time, size, x, y) / 4
    :scroll => scramble(shot, x / 8, (y + time) / 3) / 2
      + if (y + time) % 9 is 0 | 2 { 30 } else { 0 }
    :snow => scramble(shot * 100_000 + time, x, y)
  }
}

// What the camera saw at one moment. The ball stays in the upper half.
pub fn picture(look: Look, shot: Int, time: Int, size: Dimensions) -> Picture {
  List.filled_by(
    size.pixels(),
    i => u8(level(look, shot, time, size, i % size.width, i / size.width)),
  )
}

pub fn film(look: Look, shot: Int, count: Int, size: Dimensions) -> List<Picture> {
  List.filled_by(count, time => picture(look, shot, time, size))
}

// Upright bars, which slide two pixels in each picture.
pub fn bars(time: Int, size: Dimensions) -> Picture {
  bar = min(16, size.width.ceil_div(2))
  line = List.filled_by(size.width, x => u8(100 + 20 * ((x + 2 * time) / bar % 2)))
  var levels = List<u8>()
  for _ in 0..size.height { levels.extend(line) }
  levels
}

// A dark oval, whose top and bottom are from 1 to 7 lines from its center.
pub data Mouth {
  half_width: Int = 15,
  darkness: u8 = 40,
  speed: F64 = 0.8,  // in radians for each picture
  phase: F64 = 0.0,
}

// The bars slide for `pans` pictures and then stop. A mouth opens and closes all the while.
pub fn dialogue(mouth: Mouth, pans: Int, count: Int, size: Dimensions) -> List<Picture> {
  List.filled_by(count, time => {
    var levels = bars(min(time, pans), size)
    opening = 4.0 + 3.0 * (mouth.speed * F64(time) + mouth.phase).sin()
    for down in -7..=7 {
      for across in -mouth.half_width..=mouth.half_width {
        if (F64(across) / F64(mouth.half_width)).hypot(F64(down) / opening) < 1.0 {
          levels[(size.height / 2 + down) * size.width + size.width / 2 + across] -= mouth.darkness
        }
      }
    }

    levels
  })
}

// A large block moves once in `hold` pictures, and a small one moves a pixel in each.
pub data Cartoon { hold: Int = 2, small_side: Int = 8, small_level: u8 = 140 }

pub fn cartoon(drawing: Cartoon, count: Int, size: Dimensions) -> List<Picture> {
  (large, small) = (size.height / 8, drawing.small_side)
  List.filled_by(count, time => {
    var levels = List.filled(size.pixels(), u8(100))
    for y in 5 * large..6 * large {
      left = bounce(time / drawing.hold * large / 6, size.width - large)
      levels[y * size.width + left..][..large].fill(200)
    }

    for y in large..large + small {
      levels[y * size.width + bounce(time, size.width - small)..][..small].fill(drawing.small_level)
    }

    levels
  })
}

// Random detail, with a row of it on every `row_lines` lines and even slopes between them.
pub data Texture { rows: List<List<u8>>, row_lines: Int = 2 }

pub fn Texture.random(seed: Int, contrast: Int, size: Dimensions) -> Texture {
  Texture {
    rows: List.filled_by(size.height, y => List.filled_by(size.width + 32, x => {
      u8(128 - contrast + scramble(seed, x, y) * 2 * contrast / 255)
    })),
  }
}

// Pans for up to 16 pictures, and then tilts by `speed` hundredths of a line in each.
pub fn slow_tilt(
  texture: Texture,
  pans: Int,
  speed: Int,
  count: Int,
  size: Dimensions,
) -> List<Picture> {
  span = 100 * texture.row_lines
  List.filled_by(count, time => {
    var levels = List<u8>()
    for y in 0..size.height {
      place = 100 * y + speed * max(time - pans, 0)
      upper = texture.rows[place.floor_div(span).floor_mod(texture.rows.size)]
      lower = texture.rows[(place.floor_div(span) + 1).floor_mod(texture.rows.size)]
      share = place.floor_mod(span)
      for x in 2 * min(time, pans)..2 * min(time, pans) + size.width {
        mixed = upper[x] * (span - share) + lower[x] * share
        levels.push(u8(mixed.mul_div(1, span, :half_even) else panic("it's a gray level")))
      }
    }

    levels
  })
}

// Film in which the brightness and the color each have a look of their own. A picture has all of
// the format's planes.
pub fn color_film(
  look: Look,
  color_look: Look,
  shot: Int,
  count: Int,
  format: Format,
) -> List<Picture> {
  List.filled_by(count, time => {
    var planes = picture(look, shot, time, format.size)
    if format.color_size is some(size) {
      for other_shot in [shot + 100, shot + 200] {
        planes.append(picture(color_look, other_shot, time, size))
      }
    }

    planes
  })
}

// Film grain, which brightens each pixel by up to `depth` levels. It's different in each picture,
// but the same in a field and its repeat.
pub fn with_grain(pictures: [Picture], depth: u8) -> List<Picture> {
  List.filled_by(pictures.size, n => List.filled_by(pictures[n].size, i => {
    pictures[n][i].saturating_add(u8(scramble(n, i, 0) % (Int(depth) + 1)))
  }))
}

// Tape noise, which brightens each pixel by up to `depth` levels once the film is on tape. It
// repeats only after a prime number of pixels, so no two fields have the same.
pub fn add_hiss(edit tape: [u8], depth: u8) {
  period = 1_000_003
  var rng = random.new(1)
  noise = List.filled_by(min(period, tape.size), _ => u8(rng.below(Int(depth) + 1)))
  for start in 0..tape.size by period {
    for n, edit pixel in tape[start..min(start + period, tape.size)] {
      pixel = pixel.saturating_add(noise[n])
    }
  }
}

// A way of putting film on tape. Its digits say how many fields each picture in turn lasts.
pub table Transfer | lengths: Str {
  video            | "1"
  even             | "2"
  ntsc             | "23"
  advanced         | "2332"
  euro             | "222222222223"
}

pub fn Transfer.fields_in_cycle(self) -> Int { @lengths.bytes.sum(digit => Int(digit - '0')) }

// The number of each field's picture. The first picture gets the digit at `cycle_start`, so with 1,
// `ntsc` goes 3, 2, 3, 2.
pub fn Transfer.numbers(self, pictures: Int, cycle_start: Int = 0) -> List<Int> {
  var numbers = List<Int>()
  for n in 0..pictures {
    numbers.grow_by(@lengths[(cycle_start + n) % @lengths.size] - '0', n)
  }

  numbers
}

// One picture for each field.
pub fn Transfer.spread(self, pictures: [Picture], cycle_start: Int = 0) -> List<Picture> {
  @numbers(pictures.size, cycle_start).map(n => pictures[n])
}

type ShotLength = Int where 1 <= it <= 30

pub data Shot {
  look: Look,
  transfer: Transfer,
  pictures: ShotLength,
  skipped_fields: u8,
  is_new_place: Bool,
}

// Joins the shots end to end. `film_of` gives a shot's pictures, from its position in the list and
// its place. Returns the picture of each field, and where each shot starts and ends.
pub fn splice(
  shots: [Shot],
  first_place: Int,
  film_of: fn(Int, Int) -> List<Picture>,
) -> (List<Picture>, List<(Int, Int)>) {
  var fields = List<Picture>(), spans = List<(Int, Int)>(), place = first_place
  for n, shot in shots {
    place += Int(shot.is_new_place)
    tape = shot.transfer.spread(film_of(n, place))
    start = fields.size
    fields.extend(tape[shot.skipped_fields % tape.size..])
    spans.push((start, fields.size))
  }

  (fields, spans)
}

// Like `splice`, for shots of gray film.
pub fn splice_gray(
  shots: [Shot],
  first_place: Int,
  grain: u8,
  frame_size: Dimensions,
) -> (List<Picture>, List<(Int, Int)>) {
  splice(shots, first_place, (n, place) => {
    with_grain(film(shots[n].look, place, shots[n].pictures, frame_size), grain)
  })
}

// Makes frames from one picture for each field. A field that's left over is dropped.
pub fn interlace(fields: [Picture], format: Format) -> List<u8> {
  var clip = List<u8>()
  for first in 0..fields.size - 1 by 2 {
    var at = 0
    for size in plane_sizes(format) {
      for y in 0..size.height {
        is_first = (y % 2 == 0) == (format.order is :top)
        clip.extend(fields[if is_first { first } else { first + 1 }][at..][..size.width])
        at += size.width
      }
    }
  }

  clip
}

fn plane_sizes(format: Format) -> List<Dimensions> {
  if format.color_size is some(size) { [format.size, size, size] } else { [format.size] }
}

// Takes frames apart, into a gray clip for each plane.
pub fn split_planes(clip: [u8], format: Format) -> List<List<u8>> {
  sizes = plane_sizes(format)
  var planes = List.filled(sizes.size, List<u8>()), at = 0
  while at < clip.size {
    for n, size in sizes {
      planes[n].extend(clip[at..][..size.pixels()])
      at += size.pixels()
    }
  }

  planes
}

// The plain version's frames and log.
pub fn by_plain_version(
  clip: [u8],
  format: Format,
  noise: Int,
  drops_repeats: Bool,
) -> (List<u8>, Text) {
  planes = split_planes(clip, format)
  brightness = plain.Clip {
    bytes: planes[0],
    width: format.size.width,
    height: format.size.height,
    is_top_first: format.order is :top,
    noise,
    drops_repeats,
  }

  size = format.color_size else return plain.repair(brightness)
  plain.repair(brightness, planes[1..].map(bytes => plain.Color {
    bytes,
    width: size.width,
    height: size.height,
  }))
}

// Makes a YUV4MPEG2 stream of the frames. `line_of` gives each one's line by its number.
pub fn to_stream(tags: Str, clip: [u8], format: Format, line_of: fn(Int) -> Text) -> List<u8> {
  var stream = concat(["YUV4MPEG2 {tags}\n"]), number = 0
  for frame in clip.chunks(plane_sizes(format).sum(size => size.pixels())) {
    stream.extend("{line_of(number)}\n")
    stream.extend(frame)
    number += 1
  }

  stream
}

pub fn largest_gap(a: [u8], b: [u8]) -> Int {
  var largest = 0
  for i in 0..a.size { largest = max(largest, (Int(a[i]) - b[i]).abs()) }
  largest
}

// What a user reads from a log: the frames that were re-paired, and the field after each cut.
pub data Logged { re_paired: Set<Int> = Set(), cuts: Set<Int> = Set() }

pub fn read_log(log: Str) -> Logged {
  var logged = Logged {}
  for line in log.lines() {
    (head, how) = line.cut(':')
    numbers = head.split_in(ascii_set(" -")).filter_map(word => word.to_int())
    last = numbers.last() else continue
    if line.contains(", cut ") { logged.cuts.add(2 * last + Int(line.contains("between"))) }
    if how?.starts_with(" re-paired") == true {
      for frame in numbers[0]..=last { logged.re_paired.add(frame) }
    }
  }

  logged
}
