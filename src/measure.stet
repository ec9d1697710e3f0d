// Measures each field against the fields just before and after it, which both have the lines that
// it lacks.
import ./sums { Between, Combing, Own, combing, difference, misfit, motion }
import ./video { Dimensions, Plane }
import ./window { Field, Window }

// A sum of gray levels over one field.
pub type Amount = Int where 0 <= it <= 1 << 40

pub data Measure {
  change: Amount,               // how much the field after differs from the field before
  motion: Amount = 0,           // the part of that which is beyond the noise level
  busiest_line: Amount = 0,     // the most motion on any one line
  comb_earlier: Amount = 0,     // how striped the field would be if woven with the one before
  comb_later: Amount = 0,       // the same for the one after
  is_scrolling: Bool = false,   // whether the less striped of those two looks like the wrong one
  comb_if_swapped: Amount = 0,  // stripes in its own frame that only the other field order shows
  seam: Amount = 0,             // single stripes that only come of weaving it with the one before
}

// A dropout on the tape is only on one line.
pub fn Measure.broad_motion(self) -> Int { @motion - @busiest_line }

pub fn Measure.is_mostly_below_noise(self) -> Bool { @motion < @change - @motion }

// Less motion than this counts as none, whatever the size of the frame.
pub const least_motion = 32

// Grain alone makes a few teeth, so less combing than this counts as none.
pub fn least_comb(size: Dimensions) -> Int { size.pixels() / 2 / 256 + 16 }

// Detail that moves makes a few stripes however it's paired. In a slow tilt, the wrong pair can
// even make fewer. So they only count if they're a fair share of the motion.
fn Measure.is_significant(self, stripes: Amount) -> Bool { 16 * stripes >= @motion }

pub fn Measure.combs(self, least: Int) -> Bool {
  most = max(@comb_earlier, @comb_later)
  most >= least and @is_significant(most)
}

// The last three parts of a Measure are only worked out where they can matter. Two cast doubt on a
// neighbor that combs half as much as the other or less. A seam is for motion that doesn't comb,
// and is left out if it could be the detail of a tilt.
pub fn measure(window: Window, field: Int, noise: u8, least: Int) -> Measure {
  // Color has no say in the cuts, the patterns or the repeats.
  claim before Window.field(_, measured, _) {
    measured == Plane { start: 0, size: window.format.size }
  }

  claim never uses Window.block

  plane = window.format.brightness()
  own = window.field(plane, field)
  earlier = window.field(plane, field - 1)
  later = window.field(plane, field + 1)
  var measured = compare(own, earlier, later, noise)
  if not measured.combs(least) {
    if measured.motion < least_motion or field < 2 { return measured }

    stripes = seam(window.field(plane, field - 2), earlier, own, later, noise)
    counts = stripes >= least_motion and measured.is_significant(stripes)
    if counts and stripes >= skew(own, earlier, later) { measured.seam = stripes }
    return measured
  }

  (with_earlier, with_later) = (measured.comb_earlier, measured.comb_later)
  (fewer, more) = (min(with_earlier, with_later), max(with_earlier, with_later))
  if more < 2 * fewer { return measured }

  fits_earlier = with_earlier < with_later
  measured.is_scrolling = if fits_earlier {
    is_scrolling(own, earlier, later)
  } else {
    is_scrolling(own, later, earlier)
  }

  // If the field order is wrong, a frame's second field really came between its first and the
  // previous frame's. A combed frame then fits better than its neighbors, and can look whole.
  if field % 2 == 1 and field >= 3 and fits_earlier {
    swapped = compare(own, window.field(plane, field - 3), earlier, noise)
    if 2 * swapped.comb_later > swapped.comb_earlier {
      measured.comb_if_swapped = swapped.comb_later
    }
  }

  measured
}

// How striped `own` would be if it were woven with each of two fields, and how much those differ.
simd fn compare(own: Field, earlier: Field, later: Field, noise: u8) -> Measure {
  var total = Combing {}, all_lines = 0, busiest_line = 0
  for y in later.first_line..own.size.height by 2 {
    if y == 0 or y + 3 >= own.size.height {
      total.change += difference(earlier.line(y), later.line(y))
    } else {
      total.add(
        combing(
          Own { top: own.line(y - 1), middle: own.line(y + 1), bottom: own.line(y + 3) },
          Between { upper: earlier.line(y), lower: earlier.line(y + 2) },
          Between { upper: later.line(y), lower: later.line(y + 2) },
          noise,
        )
      )
    }

    on_line = Int(motion(earlier.line(y), later.line(y), noise))
    all_lines += on_line
    busiest_line = max(busiest_line, on_line)
  }

  Measure {
    change: total.change,
    motion: all_lines,
    busiest_line,
    comb_earlier: total.with_earlier,
    comb_later: total.with_later,
  }
}

inline fn around(field: Field, y: Int) -> Between {
  Between { upper: field.line(y - 1), lower: field.line(y + 1) }
}

// Of four fields in a row, the stripes that the middle two make together, where neither makes any
// with its other neighbor. An edge that moves up or down by two lines leaves just one stripe, which
// is too few for a tooth.
simd fn seam(first: Field, second: Field, third: Field, fourth: Field, noise: u8) -> Amount {
  var total = 0
  for y in 1..first.size.height - 1 {
    total += if y % 2 == second.first_line {
      misfit(second.line(y), fourth.line(y), around(third, y), around(first, y), noise)
    } else {
      misfit(third.line(y), first.line(y), around(second, y), around(fourth, y), noise)
    }
  }

  total
}

// How far another field's lines are from this field's just above and just below them.
data Distances { above: Amount, below: Amount }

fn Distances.far(self) -> Amount { max(@above, @below) }

fn Distances.is_copy(self) -> Bool { 2 * min(@above, @below) < @far() }

simd fn distances(own: Field, other: Field) -> Distances {
  var above = 0, below = 0
  for y in 2 - other.first_line..own.size.height - 1 by 2 {
    above += difference(other.line(y), own.line(y - 1))
    below += difference(other.line(y), own.line(y + 1))
  }

  Distances { above, below }
}

// In a tilt, the lines that this field lacks go from being like those on one side to being like
// those on the other. What opens or moves sideways leaves them as near to one as to the other.
fn skew(own: Field, earlier: Field, later: Field) -> Amount {
  (from, to) = (distances(own, earlier), distances(own, later))
  ((from.above - from.below) - (to.above - to.below)).abs()
}

// When a picture moves up or down by one line, the wrong neighbor is a copy of this field and makes
// no teeth, while the right one makes some from real detail. The right one then lies between this
// field's lines, and about as near to them as they are to each other.
fn is_scrolling(own: Field, smoother: Field, rougher: Field) -> Bool {
  smooth = distances(own, smoother)
  if not smooth.is_copy() { return false }

  rough = distances(own, rougher)
  not rough.is_copy() and 4 * rough.far() <= 5 * smooth.far()
}
