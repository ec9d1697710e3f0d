// Fills in one line that a field lacks. The loops have no branches, so that they run on vectors.
import ./pixels { excess, gap, mean }

// An edge is followed for up to two pixels sideways, and matched over one more.
const margin = 3

// A slope has to match better than the vertical by this much for each pixel that it leans.
const slope_penalty = 4

// The pixels to the left of, at and to the right of a place in a line.
type Patch = (u8, u8, u8)

inline fn patch(line: [u8], x: Int) -> Patch {
  require 1 <= x < line.size - 1

  (line[x - 1], line[x], line[x + 1])
}

// A value for a missing pixel, and how badly the lines above and below match in its direction.
data Guess { value: u8, mismatch: u8 }

inline fn guess(upper: Patch, lower: Patch, penalty: u8) -> Guess {
  sides = mean(gap(upper.0, lower.0), gap(upper.2, lower.2))
  Guess {
    value: mean(upper.1, lower.1),
    mismatch: mean(sides, gap(upper.1, lower.1)).saturating_add(penalty),
  }
}

inline fn Guess.or_better(self, other: Guess) -> Guess {
  Guess {
    value: if other.mismatch < @mismatch { other.value } else { @value },
    mismatch: min(other.mismatch, @mismatch),
  }
}

inline fn along_edge(above: [u8], below: [u8], x: Int) -> u8 {
  require below.size == above.size, margin <= x < above.size - margin

  best = guess(patch(above, x), patch(below, x), 0)
    .or_better(guess(patch(above, x - 1), patch(below, x + 1), slope_penalty))
    .or_better(guess(patch(above, x + 1), patch(below, x - 1), slope_penalty))
    .or_better(guess(patch(above, x - 2), patch(below, x + 2), 2 * slope_penalty))
    .or_better(guess(patch(above, x + 2), patch(below, x - 2), 2 * slope_penalty))

  // A chance match in a texture could otherwise leave a speck.
  best.value.clamp(min(above[x], below[x]), max(above[x], below[x]))
}

// Makes a line from those above and below it, along the direction in which they match best.
pub simd fn interpolate(above: [u8], below: [u8], edit out: [u8]) {
  require above.size == out.size, below.size == out.size

  // No pixel stands out from its neighbors above and below, as one in a stripe would.
  claim every x in 0..out.size { min(above[x], below[x]) <= out[x] <= max(above[x], below[x]) }

  left = min(margin, out.size)
  right = max(left, out.size - margin)
  for x in 0..left { out[x] = mean(above[x], below[x]) }
  for x in left..right { out[x] = along_edge(above, below, x) }
  for x in right..out.size { out[x] = mean(above[x], below[x]) }
}

// One line of the picture, as it was captured at two moments.
pub data Change { from: [u8], to: [u8] } where from.size == to.size

inline fn Change.at(self, x: Int) -> u8 {
  require 0 <= x < @from.size

  gap(@from[x], @to[x])
}

spec fn is_still(change: Change, x: Int, noise: u8) -> Bool {
  (Int(change.from[x]) - change.to[x]).abs() <= noise
}

// How the lines above and below a missing one changed, just before and just after their field.
pub data Surroundings {
  above_before: Change,
  above_after: Change,
  below_before: Change,
  below_after: Change,
}
  where above_after.from.size == above_before.from.size,
    below_before.from.size == above_before.from.size,
    below_after.from.size == above_before.from.size

// Puts the captured pixels, `line.from`, back into an interpolated line wherever nothing moves.
// A pixel may differ from the captured one by twice its motion beyond `noise`. That makes the
// change from still to moving gradual, so grain near the limit doesn't flicker.
pub simd fn restore_still(line: Change, around: Surroundings, noise: u8, edit out: [u8]) {
  require line.from.size == out.size, around.above_before.from.size == out.size

  claim every x in 0..out.size {
    if is_still(line, x, noise)
        and is_still(around.above_before, x, noise)
        and is_still(around.above_after, x, noise)
        and is_still(around.below_before, x, noise)
        and is_still(around.below_after, x, noise) {
      out[x] == line.from[x]
    }
  }

  for x in 0..out.size {
    above = max(around.above_before.at(x), around.above_after.at(x))
    below = max(around.below_before.at(x), around.below_after.at(x))
    motion = excess(max(line.at(x), max(above, below)), noise)
    leeway = motion.saturating_add(motion)
    captured = line.from[x]
    out[x] = min(max(out[x], captured.saturating_sub(leeway)), captured.saturating_add(leeway))
  }
}
