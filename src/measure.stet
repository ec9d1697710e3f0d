// Measures each field against the fields just before and after it, which both have the lines that
// it lacks.
import ./pixels { excess, gap }
import ./window { Window }

// A sum of gray levels over one field.
pub type Amount = Int where 0 <= it <= 1 << 40

pub data Measure {
  change: Amount,               // how much the field after differs from the field before
  comb_earlier: Amount = 0,     // how striped the field would be if woven with the one before
  comb_later: Amount = 0,       // the same for the one after
  is_scrolling: Bool = false,   // whether the less striped of those two looks like the wrong one
  comb_if_swapped: Amount = 0,  // stripes in its own frame that only the other field order shows
}

pub fn measure(window: Window, field: Int, noise: u8) -> Measure {
  var change = 0
  for y in window.format.first_line(field + 1)..window.format.size.height by 2 {
    change += difference(window.field(field - 1).line(y), window.field(field + 1).line(y))
  }

  (comb_earlier, comb_later) = stripes(window, field, field - 1, field + 1, noise)
  var measured = Measure { change, comb_earlier, comb_later }
  if comb_earlier != comb_later {
    step = if comb_earlier < comb_later { -1 } else { 1 }
    measured.is_scrolling = is_scrolling(window, field, field + step, field - step)
  }

  // If the field order is wrong, a frame's second field really came between its first and the
  // previous frame's. A combed frame then fits better than its neighbors, and can look whole.
  if field % 2 == 1 and field >= 3 and comb_earlier < comb_later {
    (with_previous, with_own) = stripes(window, field, field - 3, field - 1, noise)
    measured.comb_if_swapped = if 2 * with_own > with_previous { with_own } else { 0 }
  }

  measured
}

// How striped `field` would be if it were woven with `earlier`, and with `later`.
fn stripes(window: Window, field: Int, earlier: Int, later: Int, noise: u8) -> (Amount, Amount) {
  var with_earlier = 0, with_later = 0
  for y in 2 - window.format.first_line(later)..window.format.size.height - 3 by 2 {
    sums = combing(
      Own {
        top: window.field(field).line(y - 1),
        middle: window.field(field).line(y + 1),
        bottom: window.field(field).line(y + 3),
      },
      Between { upper: window.field(earlier).line(y), lower: window.field(earlier).line(y + 2) },
      Between { upper: window.field(later).line(y), lower: window.field(later).line(y + 2) },
      noise,
    )

    with_earlier += sums.0
    with_later += sums.1
  }

  (with_earlier, with_later)
}

// How far another field's lines are from this field's just above and just below them.
data Distances { near: Amount, far: Amount }

fn Distances.is_copy(self) -> Bool { 2 * @near < @far }

fn distances(window: Window, field: Int, other: Int) -> Distances {
  var above = 0, below = 0
  for y in 2 - window.format.first_line(other)..window.format.size.height - 1 by 2 {
    above += difference(window.field(other).line(y), window.field(field).line(y - 1))
    below += difference(window.field(other).line(y), window.field(field).line(y + 1))
  }

  Distances { near: min(above, below), far: max(above, below) }
}

// When a picture moves up or down by one line, the wrong neighbor is a copy of this field and makes
// no teeth, while the right one makes some from real detail. The right one then lies between this
// field's lines, and about as near to them as they are to each other.
fn is_scrolling(window: Window, field: Int, smoother: Int, rougher: Int) -> Bool {
  smooth = distances(window, field, smoother)
  if not smooth.is_copy() { return false }

  rough = distances(window, field, rougher)
  not rough.is_copy() and 4 * rough.far <= 5 * smooth.far
}

simd fn difference(earlier: [u8], later: [u8]) -> u32 {
  require earlier.size <= 65_535, later.size == earlier.size

  var total: u32 = 0
  for x in 0..earlier.size { total += u32(gap(earlier[x], later[x])) }
  total
}

// Three lines in a row of one field.
data Own { top: [u8], middle: [u8], bottom: [u8] }
  where middle.size == top.size, bottom.size == top.size

// The two lines of another field that go between them.
data Between { upper: [u8], lower: [u8] } where lower.size == upper.size

// The depth of a zigzag over four lines in a row: the upper four of the five, or the lower four.
// A single thin line in the picture doesn't make one. Each field has two of the four, so a pair of
// fields measures the same from either side.
inline fn teeth(own: Own, other: Between, x: Int) -> u8 {
  require other.upper.size == own.top.size, 0 <= x < own.top.size

  (top, middle, bottom) = (own.top[x], own.middle[x], own.bottom[x])
  (upper, lower) = (other.upper[x], other.lower[x])
  brighter = min(excess(min(upper, lower), middle), max(excess(upper, top), excess(lower, bottom)))
  darker = min(excess(middle, max(upper, lower)), max(excess(top, upper), excess(bottom, lower)))
  max(brighter, darker)
}

// Adds up the teeth that each of two fields would make. They count for no more than the motion
// between the two, so real stripes that stand still count for nothing. A tooth has to pass three
// comparisons, which grain seldom does, so only half of the noise level is taken off it.
simd fn combing(own: Own, earlier: Between, later: Between, noise: u8) -> (u32, u32) {
  require own.top.size <= 65_535
  require earlier.upper.size == own.top.size, later.upper.size == own.top.size

  var with_earlier: u32 = 0, with_later: u32 = 0
  for x in 0..own.top.size {
    motion = min(gap(earlier.upper[x], later.upper[x]), gap(earlier.lower[x], later.lower[x]))
    limit = excess(motion, noise)
    with_earlier += u32(min(excess(teeth(own, earlier, x), noise / 2), limit))
    with_later += u32(min(excess(teeth(own, later, x), noise / 2), limit))
  }

  (with_earlier, with_later)
}
