import random

test "the widest line's sums don't overflow" {
  dark = List.filled(65_535, u8(0))
  bright = List.filled(65_535, u8(255))
  own = Own { top: dark, middle: dark, bottom: dark }
  expect difference(dark, bright) == 65_535 * 255
  expect combing(
    own,
    Between { upper: bright, lower: bright },
    Between { upper: dark, lower: dark },
    0,
  ) == Combing { change: 65_535 * 255, with_earlier: 65_535 * 255, with_later: 0 }
}

test "rows give the plain loop's sums" (width: u8, depth: u8, noise: u8, seed: u32) {
  var rng = random.new(seed)
  lines = List.filled_by(7, _ => List.filled_by(width, _ => u8(rng.below(Int(depth) + 1))))
  own = Own { top: lines[0], middle: lines[1], bottom: lines[2] }
  earlier = Between { upper: lines[3], lower: lines[4] }
  later = Between { upper: lines[5], lower: lines[6] }
  expect combing(own, earlier, later, noise) == plain_combing(own, earlier, later, noise)
}
