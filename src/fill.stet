// Fills in one line that a field lacks. The loops have no branches, so that they run on vectors.
import cpu/simd512
import ./pixels { excess, fetch_below, gap, lanes, load, mean }

// An edge is followed for up to two pixels sideways, and matched over one more.
const margin = 3

// A slope has to match better than the vertical by this much for each pixel that it leans.
const slope_penalty = 4

// For each of n missing pixels, the best value so far, and how badly the lines above and below
// match in its direction.
data Guesses<n> { values: [u8; n], mismatches: [u8; n] }

// The first and last lanes lack a neighbor to match over, so their guesses aren't used.
inline fn along_slope<n>(above: [u8], below: [u8], x: Int, slope: Int) -> Guesses<n> {
  require below.size == above.size, 2 <= x <= above.size - 2 - n, -2 <= slope <= 2

  upper = load<n>(above, x + slope)
  lower = load<n>(below, x - slope)
  var gaps = [u8(0); n], left = [u8(0); n], right = [u8(0); n]
  for k in 0..n { gaps[k] = gap(upper[k], lower[k]) }
  for k in 0..n { left[k] = gaps[(k + n - 1) % n] }
  for k in 0..n { right[k] = gaps[(k + 1) % n] }

  var values = [u8(0); n], mismatches = [u8(0); n]
  for k in 0..n {
    values[k] = mean(upper[k], lower[k])
    mismatches[k] = mean(mean(left[k], right[k]), gaps[k])
  }

  Guesses<n> { values, mismatches }
}

inline fn try_slope<n>(edit best: Guesses<n>, above: [u8], below: [u8], x: Int, slope: Int) {
  require below.size == above.size, 2 <= x <= above.size - 2 - n, -2 <= slope <= 2

  tried = along_slope<n>(above, below, x, slope)
  penalty = u8(slope_penalty * slope.abs())
  for k in 0..n {
    mismatch = tried.mismatches[k].saturating_add(penalty)
    best.values[k] = if mismatch < best.mismatches[k] { tried.values[k] } else { best.values[k] }
    best.mismatches[k] = min(mismatch, best.mismatches[k])
  }
}

// Guesses the n - 2 pixels from x on, along the direction in which the lines above and below match
// best. The last two lanes are left over.
inline fn along_edges<n>(above: [u8], below: [u8], x: Int) -> [u8; n] {
  require below.size == above.size, margin <= x <= above.size - margin - (n - 2)

  var best = along_slope<n>(above, below, x - 1, 0)
  try_slope<n>(edit best, above, below, x - 1, -1)
  try_slope<n>(edit best, above, below, x - 1, 1)
  try_slope<n>(edit best, above, below, x - 1, -2)
  try_slope<n>(edit best, above, below, x - 1, 2)

  var guesses = [u8(0); n]
  for k in 0..n { guesses[k] = best.values[(k + 1) % n] }
  guesses
}

// A line of the field that's being filled, and the same line just before and just after it.
pub data Neighbor { now: [u8], before: [u8], after: [u8] }
  where before.size == now.size, after.size == now.size

// All that a missing line is made from.
pub data Surroundings {
  above: Neighbor,
  below: Neighbor,
  captured: [u8],  // the line itself, from a field beside this one
  witness: [u8],   // the same line at another moment
}
  where above.now.size == captured.size,
    below.now.size == captured.size,
    witness.size == captured.size

// The most that a pixel, or one above or below it, has changed.
inline fn Surroundings.motion(self, x: Int) -> u8 {
  require 0 <= x < @captured.size

  above = max(gap(@above.now[x], @above.before[x]), gap(@above.now[x], @above.after[x]))
  below = max(gap(@below.now[x], @below.before[x]), gap(@below.now[x], @below.after[x]))
  max(gap(@captured[x], @witness[x]), max(above, below))
}

// A pixel may differ from the captured one by twice its motion beyond `noise`. That makes the
// change from still to moving gradual, so grain near the limit doesn't flicker. It may always
// differ by `least_leeway`, so if that's 255, the captured pixel counts for nothing.
pub data Tolerance { noise: u8, least_leeway: u8 = 0 }

inline fn settle(around: Surroundings, tolerance: Tolerance, x: Int, guess: u8) -> u8 {
  require 0 <= x < around.captured.size

  claim is_well_filled(around, tolerance, x, result)

  // A chance match in a texture could otherwise leave a speck.
  (upper, lower) = (around.above.now[x], around.below.now[x])
  interpolated = min(max(guess, min(upper, lower)), max(upper, lower))

  motion = excess(around.motion(x), tolerance.noise)
  leeway = max(motion.saturating_add(motion), tolerance.least_leeway)
  captured = around.captured[x]
  min(max(interpolated, captured.saturating_sub(leeway)), captured.saturating_add(leeway))
}

spec fn distance(a: [u8], b: [u8], x: Int) -> Int { (Int(a[x]) - b[x]).abs() }

spec fn most_change(around: Surroundings, x: Int) -> Int {
  (above, below) = (around.above, around.below)
  upper = max(distance(above.now, above.before, x), distance(above.now, above.after, x))
  lower = max(distance(below.now, below.before, x), distance(below.now, below.after, x))
  max(distance(around.captured, around.witness, x), max(upper, lower))
}

// A still pixel keeps its captured value. One that moves stands out from those above and below it,
// as one in a stripe would, by no more than it did as captured, less twice its motion beyond the
// noise level.
spec fn is_well_filled(around: Surroundings, tolerance: Tolerance, x: Int, pixel: u8) -> Bool {
  low = min(around.above.now[x], around.below.now[x])
  high = max(around.above.now[x], around.below.now[x])
  leeway = max(2 * (most_change(around, x) - tolerance.noise), Int(tolerance.least_leeway))
  if leeway == 0 {
    pixel == around.captured[x]
  } else {
    min(Int(low), around.captured[x] + leeway)
      <= pixel
      <= max(Int(high), around.captured[x] - leeway)
  }
}

// Fills all but the margins. Each row's two leftover pixels are written over by what comes next.
// The last row overlaps the one before it, which is far quicker than single pixels.
inline fn fill_rows<n>(around: Surroundings, tolerance: Tolerance, edit out: [u8]) {
  require around.captured.size == out.size, 3 <= n, n - 2 <= out.size - 2 * margin

  claim every x in margin..out.size - margin { is_well_filled(around, tolerance, x, out[x]) }

  last = out.size - margin - (n - 2)
  for start in margin..out.size - margin by n - 2 {
    // The search only just finds this by itself.
    invariant every done in margin..min(start, out.size - margin) {
      is_well_filled(around, tolerance, done, out[done])
    }

    x = min(start, last)
    fetch_below(around.captured, x)
    fetch_below(around.witness, x)
    fetch_below(around.below.now, x)
    fetch_below(around.below.before, x)
    fetch_below(around.below.after, x)

    var row = along_edges<n>(around.above.now, around.below.now, x)
    for k in 0..n { row[k] = settle(around, tolerance, x + k, row[k]) }
    prove every k in 0..n { is_well_filled(around, tolerance, x + k, row[k]) }
    for k in 0..n { out[x + k] = row[k] }
  }
}

// Makes a line that follows the edges where the picture moves, and is as captured where it's still.
pub simd fn fill_line(around: Surroundings, tolerance: Tolerance, edit out: [u8]) {
  require around.captured.size == out.size

  claim every x in 0..out.size { is_well_filled(around, tolerance, x, out[x]) }

  simd512.enable()
  inner = out.size - 2 * margin
  if inner >= lanes - 2 {
    fill_rows<lanes>(around, tolerance, edit out)
  } else if inner >= 16 - 2 {
    fill_rows<16>(around, tolerance, edit out)
  } else if inner >= 1 {
    fill_rows<3>(around, tolerance, edit out)
  }

  for x in 0..min(margin, out.size) { out[x] = vertical(around, tolerance, x) }
  for x in max(out.size - margin, 0)..out.size { out[x] = vertical(around, tolerance, x) }
}

inline fn vertical(around: Surroundings, tolerance: Tolerance, x: Int) -> u8 {
  require 0 <= x < around.captured.size

  claim is_well_filled(around, tolerance, x, result)

  settle(around, tolerance, x, mean(around.above.now[x], around.below.now[x]))
}

// Makes a line from just those above and below it.
pub fn interpolate(above: [u8], below: [u8], edit out: [u8]) {
  require above.size == out.size, below.size == out.size

  claim every x in 0..out.size { min(above[x], below[x]) <= out[x] <= max(above[x], below[x]) }

  // They stand in for the other lines, which are given no weight.
  around = Surroundings {
    above: Neighbor { now: above, before: above, after: above },
    below: Neighbor { now: below, before: below, after: below },
    captured: above,
    witness: above,
  }

  fill_line(around, Tolerance { noise: 0, least_leeway: 255 }, edit out)
}
