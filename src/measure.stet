// Measures each field against the fields just before and after it, which both have the lines that
// it lacks. A seam takes the field two before it too, and a test of the field order the one three
// before.
//
// Weaving two fields of different pictures together makes stripes, which are measured in two ways:
// - A *stripe* is where a line is brighter, or darker, than both of the lines around it.
// - A *tooth* is two stripes that touch, in a zigzag down four lines. *Combing* is the sum of a
//   field's teeth. A thin line in the picture makes none, but nor does an edge that barely moves.
// - A *misfit* is a single stripe that neither field makes with its other neighbor. The *seam*
//   between two fields is the sum of their misfits. It's for motion that's too small to comb.
//
// Motion up or down can mislead both:
// - A *tilt* is any such motion of the picture. Its detail makes a few stripes however it's paired.
// - A *scroll* is a tilt of about one line a picture. Then the wrong neighbor is a copy of the
//   field, and combs less than the right one.
import ./sums { Between, Combing, Own, combing, difference, misfit, motion }
import ./video { Dimensions, Plane }
import ./window { Field, Window }

// A sum of gray levels over one field.
pub type Amount = Int where 0 <= it <= 1 << 40

pub data Measure {
  change: Amount,               // how much the field after differs from the field before
  motion: Amount = 0,           // the part of that which is beyond the noise level
  busiest_line: Amount = 0,     // the most motion on any one line
  comb_earlier: Amount = 0,     // the combing if the field is woven with the one before
  comb_later: Amount = 0,       // the same for the one after
  is_scrolling: Bool = false,   // whether the one that combs less looks like the wrong one
  comb_if_swapped: Amount = 0,  // combing in its own frame that only the other field order shows
  seam: Amount = 0,             // between it and the one before
}

// A dropout on the tape is only on one line.
pub fn Measure.broad_motion(self) -> Int { @motion - @busiest_line }

pub fn Measure.is_mostly_below_noise(self) -> Bool { @motion < @change - @motion }

// Less motion than this counts as none, whatever the size of the frame.
pub const least_motion = 32

// Grain alone makes a few teeth, so less combing than this counts as none.
pub fn least_comb_for(size: Dimensions) -> Int { size.pixels() / 2 / 256 + 16 }

// Detail that moves makes a few stripes however it's paired. In a slow tilt, the wrong pair can
// even make fewer. So they only count if they're a fair share of the motion.
fn Measure.is_significant(self, stripes: Amount) -> Bool { 16 * stripes >= @motion }

pub fn Measure.combs(self, least_comb: Int) -> Bool {
  most = max(@comb_earlier, @comb_later)
  most >= least_comb and @is_significant(most)
}

pub type Side = earlier | later

// Which neighbor makes fewer stripes with a field, and how clearly.
pub type Balance = fits(Side) | leans(Side) | torn

// Real detail makes some teeth even with the right field, so the two are compared. Video can lean
// by up to about three to one, and by turns, if its lines come in pairs.
const fit_ratio = 4
const lean_ratio = 2

pub fn weigh(with_earlier: Amount, with_later: Amount) -> Balance {
  if fit_ratio * with_earlier <= with_later { return :fits(:earlier) }
  if fit_ratio * with_later <= with_earlier { return :fits(:later) }
  if lean_ratio * with_earlier <= with_later { return :leans(:earlier) }
  if lean_ratio * with_later <= with_earlier { return :leans(:later) }
  :torn
}

pub fn Measure.comb_balance(self) -> Balance { weigh(@comb_earlier, @comb_later) }

// A field and its neighbors.
data Trio { earlier: Field, own: Field, later: Field }

// The last three parts of a Measure are only worked out where they can matter. A seam is for motion
// that doesn't comb. The other two cast doubt on the neighbor that the combing favors.
pub fn measure(window: Window, field: Int, noise: u8, least_comb: Int) -> Measure {
  // Color has no say in the cuts, the patterns or the repeats.
  claim before Window.field(_, measured, _) {
    measured == Plane { start: 0, size: window.format.size }
  }

  claim never uses Window.block

  plane = window.format.brightness()
  trio = Trio {
    earlier: window.field(plane, field - 1),
    own: window.field(plane, field),
    later: window.field(plane, field + 1),
  }

  var measured = trio.first_measure(noise)
  if not measured.combs(least_comb) {
    if measured.motion >= least_motion and field >= 2 {
      measured.seam = trio.telling_seam(window.field(plane, field - 2), measured, noise)
    }
  } else if measured.comb_balance() is :fits(favored) | :leans(favored) {
    measured.is_scrolling = trio.is_scrolling(favored)

    // The order only matters to a frame's second field, and only if the frame looks whole.
    if favored is :earlier and field % 2 == 1 and field >= 3 {
      measured.comb_if_swapped = trio.comb_if_swapped(window.field(plane, field - 3), noise)
    }
  }

  measured
}

// The parts of a Measure that every field has.
fn Trio.first_measure(self, noise: u8) -> Measure {
  compared = compare(@own, @earlier, @later, noise)
  (comb_earlier, comb_later) = compared.combing
  Measure {
    change: compared.change,
    motion: compared.motion,
    busiest_line: compared.busiest_line,
    comb_earlier,
    comb_later,
  }
}

// The seam between the field and the one before it, or 0 if that's too slight to count or could be
// the detail of a tilt.
fn Trio.telling_seam(self, two_before: Field, measured: Measure, noise: u8) -> Amount {
  stripes = seam(two_before, @earlier, @own, @later, noise)
  counts = stripes >= least_motion and measured.is_significant(stripes) and stripes >= @tilt()
  if counts { stripes } else { 0 }
}

// If the field order is wrong, a frame's second field really came between the previous frame's
// first and its own. A combed frame then fits better than its neighbors, and can look whole. This
// is its combing in that order, or 0 if the field still favors its own frame.
fn Trio.comb_if_swapped(self, previous_first: Field, noise: u8) -> Amount {
  (with_previous_frame, in_own_frame) = compare(@own, previous_first, @earlier, noise).combing
  if lean_ratio * in_own_frame > with_previous_frame { in_own_frame } else { 0 }
}

// How much two fields differ, and how a third would comb with each of them in turn.
data Comparison { change: Amount, motion: Amount, busiest_line: Amount, combing: (Amount, Amount) }

simd fn compare(own: Field, one: Field, other: Field, noise: u8) -> Comparison {
  var total = Combing {}, all_lines = 0, busiest_line = 0
  for y in other.first_line..own.size.height by 2 {
    if y == 0 or y + 3 >= own.size.height {
      total.change += difference(one.line(y), other.line(y))
    } else {
      total.add(
        combing(
          Own { top: own.line(y - 1), middle: own.line(y + 1), bottom: own.line(y + 3) },
          Between { upper: one.line(y), lower: one.line(y + 2) },
          Between { upper: other.line(y), lower: other.line(y + 2) },
          noise,
        )
      )
    }

    on_line = Int(motion(one.line(y), other.line(y), noise))
    all_lines += on_line
    busiest_line = max(busiest_line, on_line)
  }

  Comparison {
    change: total.change,
    motion: all_lines,
    busiest_line,
    combing: (total.with_earlier, total.with_later),
  }
}

inline fn around(field: Field, y: Int) -> Between {
  Between { upper: field.line(y - 1), lower: field.line(y + 1) }
}

// Of four fields in a row, the stripes that the middle two make together, where neither makes any
// with its other neighbor. An edge that moves up or down by two lines leaves just one stripe, which
// is too few for a tooth.
simd fn seam(first: Field, second: Field, third: Field, fourth: Field, noise: u8) -> Amount {
  var total = 0
  for y in 1..first.size.height - 1 {
    total += if y % 2 == second.first_line {
      misfit(second.line(y), fourth.line(y), around(third, y), around(first, y), noise)
    } else {
      misfit(third.line(y), first.line(y), around(second, y), around(fourth, y), noise)
    }
  }

  total
}

// How far another field's lines are from this field's just above and just below them.
data Distances { above: Amount, below: Amount }

fn Distances.far(self) -> Amount { max(@above, @below) }

fn Distances.is_copy(self) -> Bool { 2 * min(@above, @below) < @far() }

simd fn distances(own: Field, other: Field) -> Distances {
  var above = 0, below = 0
  for y in 2 - other.first_line..own.size.height - 1 by 2 {
    above += difference(other.line(y), own.line(y - 1))
    below += difference(other.line(y), own.line(y + 1))
  }

  Distances { above, below }
}

// In a tilt, the lines that this field lacks go from being like those on one side to being like
// those on the other. What opens or moves sideways leaves them as near to one as to the other.
fn Trio.tilt(self) -> Amount {
  (from, to) = (distances(@own, @earlier), distances(@own, @later))
  ((from.above - from.below) - (to.above - to.below)).abs()
}

// In a scroll, the favored neighbor is a copy of this field and makes no teeth, while the right one
// makes some from real detail. The right one then lies between this field's lines, and about as
// near to them as they are to each other.
fn Trio.is_scrolling(self, favored: Side) -> Bool {
  smooth = distances(@own, if favored is :earlier { @earlier } else { @later })
  if not smooth.is_copy() { return false }

  rough = distances(@own, if favored is :earlier { @later } else { @earlier })
  not rough.is_copy() and 4 * rough.far() <= 5 * smooth.far()
}
