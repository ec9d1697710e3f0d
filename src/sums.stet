// The sums along a line that fields are measured by.
import ./pixels { excess, fetch_below, gap, lanes, load }

pub inline fn difference(earlier: [u8], later: [u8]) -> u32 {
  require earlier.size <= 65_535, later.size == earlier.size

  claim result == range_list(0, earlier.size).sum(x => (Int(earlier[x]) - later[x]).abs())

  var total: u32 = 0
  for x in 0..earlier.size { total += u32((i32(earlier[x]) - i32(later[x])).abs()) }
  total
}

// The part of the difference that's beyond the noise level.
pub inline fn motion(earlier: [u8], later: [u8], noise: u8) -> u32 {
  require earlier.size <= 65_535, later.size == earlier.size

  claim result
    == range_list(0, earlier.size).sum(x => max((Int(earlier[x]) - later[x]).abs() - noise, 0))

  var total: u32 = 0
  for x in 0..earlier.size { total += u32(excess(gap(earlier[x], later[x]), noise)) }
  total
}

// Three lines in a row of one field.
pub data Own { top: [u8], middle: [u8], bottom: [u8] }
  where middle.size == top.size, bottom.size == top.size

// The two lines of another field that go between them.
pub data Between { upper: [u8], lower: [u8] } where lower.size == upper.size

// The teeth that each of two fields would make with a third, and the difference between the two.
pub data Combing { change: Int = 0, with_earlier: Int = 0, with_later: Int = 0 }

pub inline fn Combing.add(edit self, more: Combing) {
  @change += more.change
  @with_earlier += more.with_earlier
  @with_later += more.with_later
}

// The depth of a zigzag over four lines in a row: the upper four of the five, or the lower four.
// A single thin line in the picture doesn't make one. Each field has two of the four, so a pair of
// fields measures the same from either side. A tooth has to pass three comparisons, which grain
// seldom does, so only half of the noise level is taken off it.
inline fn tooth(top: u8, upper: u8, middle: u8, lower: u8, bottom: u8, noise: u8) -> u8 {
  brighter = min(excess(min(upper, lower), middle), max(excess(upper, top), excess(lower, bottom)))
  darker = min(excess(middle, max(upper, lower)), max(excess(top, upper), excess(bottom, lower)))
  excess(max(brighter, darker), noise / 2)
}

inline fn stands_out(pixel: u8, upper: u8, lower: u8) -> u8 {
  max(excess(pixel, max(upper, lower)), excess(min(upper, lower), pixel))
}

// How far a line stands out from the two `around` it, where it would fit between their `rivals`,
// and its own `rival` would fit between them. That leaves out a thin line in the picture, and a
// dropout on the tape.
pub inline fn misfit(line: [u8], rival: [u8], around: Between, rivals: Between, noise: u8) -> u32 {
  require line.size <= 65_535, rival.size == line.size
  require around.upper.size == line.size, rivals.upper.size == line.size

  var total: u32 = 0
  for x in 0..line.size {
    otherwise = max(
      stands_out(line[x], rivals.upper[x], rivals.lower[x]),
      stands_out(rival[x], around.upper[x], around.lower[x]),
    )
    depth = excess(stands_out(line[x], around.upper[x], around.lower[x]), otherwise)
    total += u32(excess(depth, noise))
  }

  total
}

// What one pixel adds to each sum.
spec fn change_at(earlier: Between, later: Between, x: Int) -> Int {
  gap(level(earlier.upper, x), level(later.upper, x))
}

spec fn teeth_at(own: Own, other: Between, rival: Between, noise: u8, x: Int) -> Int {
  (upper, lower) = (level(other.upper, x), level(other.lower, x))
  motion = min(gap(upper, level(rival.upper, x)), gap(lower, level(rival.lower, x)))
  min(
    tooth(level(own.top, x), upper, level(own.middle, x), lower, level(own.bottom, x), noise),
    excess(motion, noise),
  )
}

spec fn level(line: [u8], x: Int) -> u8 { line.get(x) else 0 }

spec fn change_in(earlier: Between, later: Between, start: Int, end: Int) -> Int {
  range_list(start, end).sum(x => change_at(earlier, later, x))
}

spec fn teeth_in(own: Own, other: Between, rival: Between, noise: u8, start: Int, end: Int) -> Int {
  range_list(start, end).sum(x => teeth_at(own, other, rival, noise, x))
}

// Teeth count for no more than the motion between the two fields, so real stripes that stand still
// count for nothing. The change is that of the upper line.
inline fn plain_combing(own: Own, earlier: Between, later: Between, noise: u8) -> Combing {
  require own.top.size <= 65_535
  require earlier.upper.size == own.top.size, later.upper.size == own.top.size

  claim result.change == change_in(earlier, later, 0, own.top.size)
  claim result.with_earlier == teeth_in(own, earlier, later, noise, 0, own.top.size)
  claim result.with_later == teeth_in(own, later, earlier, noise, 0, own.top.size)

  var change: u32 = 0, with_earlier: u32 = 0, with_later: u32 = 0
  for x in 0..own.top.size {
    (top, middle, bottom) = (own.top[x], own.middle[x], own.bottom[x])
    moved = gap(earlier.upper[x], later.upper[x])
    limit = excess(min(moved, gap(earlier.lower[x], later.lower[x])), noise)
    early = tooth(top, earlier.upper[x], middle, earlier.lower[x], bottom, noise)
    late = tooth(top, later.upper[x], middle, later.lower[x], bottom, noise)
    change += u32(moved)
    with_earlier += u32(min(early, limit))
    with_later += u32(min(late, limit))
  }

  Combing { change, with_earlier, with_later }
}

// Goes a row at a time, and looks for no teeth in a row where nothing moves.
pub inline fn combing(own: Own, earlier: Between, later: Between, noise: u8) -> Combing {
  require own.top.size <= 65_535
  require earlier.upper.size == own.top.size, later.upper.size == own.top.size

  claim result.change == change_in(earlier, later, 0, own.top.size)
  claim result.with_earlier == teeth_in(own, earlier, later, noise, 0, own.top.size)
  claim result.with_later == teeth_in(own, later, earlier, noise, 0, own.top.size)

  width = own.top.size
  if width < lanes { return plain_combing(own, earlier, later, noise) }

  var total = Combing {}
  for start in 0..width by most_rows * lanes {
    invariant total.change == change_in(earlier, later, 0, min(start, width))
    invariant total.with_earlier == teeth_in(own, earlier, later, noise, 0, min(start, width))
    invariant total.with_later == teeth_in(own, later, earlier, noise, 0, min(start, width))

    end = min(start + most_rows * lanes, width)
    var tallies = Tallies {}, x = start
    while x <= end - lanes {
      invariant start <= x <= end
      invariant tallies.change.sum() == change_in(earlier, later, start, x)
      invariant tallies.with_earlier.sum() == teeth_in(own, earlier, later, noise, start, x)
      invariant tallies.with_later.sum() == teeth_in(own, later, earlier, noise, start, x)

      tallies.add_row(own, earlier, later, noise, x, [255; lanes], proof_only(0))
      x += lanes
    }

    // The last row overlaps the one before it, so the pixels that they share are masked out.
    if x < end {
      prove every i in 0..2 * lanes {
        last_lanes[i] == if i < lanes { 0 } else { 255 }
      }

      tallies.add_row(
        own,
        earlier,
        later,
        noise,
        end - lanes,
        load<lanes>(last_lanes, end - x),
        proof_only(x - (end - lanes)),
      )
    }

    total.add(tallies.total())
  }

  total
}

// The row at offset n here is a mask for the last n lanes.
const last_lanes: List<u8> = List.filled(lanes, u8(0)) + List.filled(lanes, u8(255))

// A running sum for each two lanes of a row. It has room for `most_rows` rows.
const pairs = lanes / 2
const most_rows = 65_535 / (2 * 255)
type Tally = [u16; pairs]

data Tallies {
  change: Tally = [0; pairs],
  with_earlier: Tally = [0; pairs],
  with_later: Tally = [0; pairs],
}

inline fn tally(edit sums: Tally, row: [u8; lanes]) {
  claim sums.sum() == (old sums).sum() + row.sum()

  for k in 0..pairs { sums[k] += u16(row[2 * k]) + u16(row[2 * k + 1]) }
}

inline fn sum_of(sums: Tally) -> u32 {
  claim result == sums.sum()

  var total: u32 = 0
  for k in 0..pairs { total += u32(sums[k]) }
  total
}

inline fn Tallies.total(self) -> Combing {
  Combing {
    change: sum_of(@change),
    with_earlier: sum_of(@with_earlier),
    with_later: sum_of(@with_later),
  }
}

inline fn Tallies.add_row(
  edit self,
  own: Own,
  earlier: Between,
  later: Between,
  noise: u8,
  x: Int,
  mask: [u8; lanes],
  skipped: ProofOnly<Int>,
) {
  require 0 <= x <= own.top.size - lanes
  require earlier.upper.size == own.top.size, later.upper.size == own.top.size
  proved require 0 <= skipped <= lanes
  proved require every k in 0..lanes {
    mask[k] == if k < skipped { 0 } else { 255 }
  }

  spec start = x + skipped
  spec end = x + lanes
  claim @change.sum() == (old @change).sum() + change_in(earlier, later, start, end)
  claim @with_earlier.sum()
    == (old @with_earlier).sum() + teeth_in(own, earlier, later, noise, start, end)
  claim @with_later.sum()
    == (old @with_later).sum() + teeth_in(own, later, earlier, noise, start, end)

  fetch_below(own.bottom, x)
  fetch_below(earlier.lower, x)
  fetch_below(later.lower, x)

  (early_upper, early_lower) = (load<lanes>(earlier.upper, x), load<lanes>(earlier.lower, x))
  (late_upper, late_lower) = (load<lanes>(later.upper, x), load<lanes>(later.lower, x))
  var moved = [u8(0); lanes], limit = [u8(0); lanes], moving: u64 = 0
  for k in 0..lanes {
    moved[k] = gap(early_upper[k], late_upper[k]) & mask[k]
    limit[k] = excess(min(moved[k], gap(early_lower[k], late_lower[k])), noise)
  }

  proof masked_sum(moved, x, skipped, at => change_at(earlier, later, at))
  tally(edit @change, moved)
  for k in 0..lanes {
    invariant if moving == 0 {
      every done in 0..k { limit[done] == 0 }
    }

    moving |= if limit[k] != 0 { u64(1) << k } else { 0 }
  }

  if moving == 0 {
    prove every at in start..end {
      teeth_at(own, earlier, later, noise, at) == 0 and limit[at - x] == 0
    }

    prove every at in start..end {
      teeth_at(own, later, earlier, noise, at) == 0 and limit[at - x] == 0
    }

    return
  }

  top = load<lanes>(own.top, x)
  middle = load<lanes>(own.middle, x)
  bottom = load<lanes>(own.bottom, x)
  var early = [u8(0); lanes], late = [u8(0); lanes]
  for k in 0..lanes {
    early[k] =
      min(tooth(top[k], early_upper[k], middle[k], early_lower[k], bottom[k], noise), limit[k])
    late[k] =
      min(tooth(top[k], late_upper[k], middle[k], late_lower[k], bottom[k], noise), limit[k])
  }

  proof masked_sum(early, x, skipped, at => teeth_at(own, earlier, later, noise, at))
  proof masked_sum(late, x, skipped, at => teeth_at(own, later, earlier, noise, at))
  tally(edit @with_earlier, early)
  tally(edit @with_later, late)
}

// A row that holds the values from `x` on, with its first lanes masked out, adds up the rest.
proof fn masked_sum(row: [u8], x: Int, skipped: Int, value: fn(Int) -> Int) {
  require 0 <= skipped <= row.size
  require every k in 0..row.size {
    row[k] == if k < skipped { 0 } else { value(x + k) }
  }

  claim row.sum() == range_list(x + skipped, x + row.size).sum(value)
}
