// Arithmetic on gray levels that stays within a byte, so that a vector holds as many as it can.

// The number of pixels in a row, which is one vector with AVX-512 and two with AVX2.
pub const lanes = 64

pub inline fn load<n>(line: [u8], at: Int) -> [u8; n] {
  require 0 <= at <= line.size - n

  claim every k in 0..n { result[k] == line[at + k] }

  var row = [u8(0); n]
  for k in 0..n { row[k] = line[at + k] }
  row
}

// Starts fetching the pixels at `x` a few lines further down the same field. A field skips every
// second line of its frame, and the processor doesn't guess that well by itself.
pub inline fn fetch_below(line: [u8], x: Int) {
  require 0 <= x <= line.size

  line.prefetch(x + 6 * line.size)
}

pub inline fn gap(a: u8, b: u8) -> u8 {
  claim result == (Int(a) - b).abs()

  max(a, b) - min(a, b)
}

// Rounds up, as the processor's instruction does.
pub inline fn mean(a: u8, b: u8) -> u8 { u8((u16(a) + u16(b) + 1) >> 1) }

// How far `a` is above `b`, or 0 if it isn't.
pub inline fn excess(a: u8, b: u8) -> u8 { a.saturating_sub(b) }
