// Fills in one line that a field lacks. The loops have no branches, so that they run on vectors.
import ./pixels { excess, gap, load, mean }

// An edge is followed for up to two pixels sideways, and matched over one more.
const margin = 3

// A slope has to match better than the vertical by this much for each pixel that it leans.
const slope_penalty = 4

// The number of pixels in a vector.
const lanes = 32

// For each of n missing pixels, the best value so far, and how badly the lines above and below
// match in its direction.
data Guesses<n> { values: [u8; n], mismatches: [u8; n] }

inline fn try_slope<n>(edit best: Guesses<n>, above: [u8], below: [u8], x: Int, slope: Int) {
  require below.size == above.size, margin <= x <= above.size - margin - n, -2 <= slope <= 2

  upper = load<n>(above, x + slope)
  lower = load<n>(below, x - slope)
  left = gaps<n>(load<n>(above, x + slope - 1), load<n>(below, x - slope - 1))
  right = gaps<n>(load<n>(above, x + slope + 1), load<n>(below, x - slope + 1))
  mismatches = means<n>(means<n>(left, right), gaps<n>(upper, lower))
  values = means<n>(upper, lower)
  penalty = u8(slope_penalty * slope.abs())
  for k in 0..n {
    mismatch = mismatches[k].saturating_add(penalty)
    best.values[k] = if mismatch < best.mismatches[k] { values[k] } else { best.values[k] }
    best.mismatches[k] = min(mismatch, best.mismatches[k])
  }
}

inline fn gaps<n>(a: [u8; n], b: [u8; n]) -> [u8; n] {
  var row = [u8(0); n]
  for k in 0..n { row[k] = gap(a[k], b[k]) }
  row
}

inline fn means<n>(a: [u8; n], b: [u8; n]) -> [u8; n] {
  var row = [u8(0); n]
  for k in 0..n { row[k] = mean(a[k], b[k]) }
  row
}

// Fills n pixels from x on.
inline fn along_edges<n>(above: [u8], below: [u8], x: Int, edit out: [u8]) {
  require above.size == out.size, below.size == out.size, margin <= x <= out.size - margin - n

  upper = load<n>(above, x)
  lower = load<n>(below, x)
  var best = Guesses<n> { values: means<n>(upper, lower), mismatches: [255; n] }
  try_slope<n>(edit best, above, below, x, 0)
  try_slope<n>(edit best, above, below, x, -1)
  try_slope<n>(edit best, above, below, x, 1)
  try_slope<n>(edit best, above, below, x, -2)
  try_slope<n>(edit best, above, below, x, 2)

  // A chance match in a texture could otherwise leave a speck.
  for k in 0..n {
    out[x + k] = min(max(best.values[k], min(upper[k], lower[k])), max(upper[k], lower[k]))
  }
}

// Makes a line from those above and below it, along the direction in which they match best.
pub simd fn interpolate(above: [u8], below: [u8], edit out: [u8]) {
  require above.size == out.size, below.size == out.size

  // No pixel stands out from its neighbors above and below, as one in a stripe would.
  claim every x in 0..out.size { min(above[x], below[x]) <= out[x] <= max(above[x], below[x]) }

  left = min(margin, out.size)
  right = max(left, out.size - margin)
  for x in 0..left { out[x] = mean(above[x], below[x]) }
  if right - left < lanes {
    for x in left..right { along_edges<1>(above, below, x, edit out) }
  } else {
    // The last vector overlaps the one before it, which is far quicker than single pixels.
    for x in left..right by lanes {
      along_edges<lanes>(above, below, min(x, right - lanes), edit out)
    }
  }

  for x in right..out.size { out[x] = mean(above[x], below[x]) }
}

// One line of the picture, as it was captured at two moments.
pub data Change { from: [u8], to: [u8] } where from.size == to.size

inline fn Change.at(self, x: Int) -> u8 {
  require 0 <= x < @from.size

  gap(@from[x], @to[x])
}

spec fn is_still(change: Change, x: Int, noise: u8) -> Bool {
  (Int(change.from[x]) - change.to[x]).abs() <= noise
}

// How the lines above and below a missing one changed, just before and just after their field.
pub data Surroundings {
  above_before: Change,
  above_after: Change,
  below_before: Change,
  below_after: Change,
}
  where above_after.from.size == above_before.from.size,
    below_before.from.size == above_before.from.size,
    below_after.from.size == above_before.from.size

// Puts the captured pixels, `line.from`, back into an interpolated line wherever nothing moves.
// A pixel may differ from the captured one by twice its motion beyond `noise`. That makes the
// change from still to moving gradual, so grain near the limit doesn't flicker.
pub simd fn restore_still(line: Change, around: Surroundings, noise: u8, edit out: [u8]) {
  require line.from.size == out.size, around.above_before.from.size == out.size

  claim every x in 0..out.size {
    if is_still(line, x, noise)
        and is_still(around.above_before, x, noise)
        and is_still(around.above_after, x, noise)
        and is_still(around.below_before, x, noise)
        and is_still(around.below_after, x, noise) {
      out[x] == line.from[x]
    }
  }

  // Elsewhere, a pixel is nothing but a compromise between the two, and strong motion in its own
  // line leaves it as it was interpolated.
  claim every x in 0..out.size {
    min((old out)[x], line.from[x]) <= out[x] <= max((old out)[x], line.from[x])
  }

  claim every x in 0..out.size {
    if (Int(line.from[x]) - line.to[x]).abs() >= Int(noise) + 128 { out[x] == (old out)[x] }
  }

  for x in 0..out.size {
    above = max(around.above_before.at(x), around.above_after.at(x))
    below = max(around.below_before.at(x), around.below_after.at(x))
    motion = excess(max(line.at(x), max(above, below)), noise)
    leeway = motion.saturating_add(motion)
    captured = line.from[x]
    out[x] = min(max(out[x], captured.saturating_sub(leeway)), captured.saturating_add(leeway))
  }
}
