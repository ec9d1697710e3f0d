// Works out from the fields' measures where the cuts are, and what each field shows about its
// neighbors.
import ./measure { Balance, Measure, least_comb_for, least_motion, weigh }
import ./video { Dimensions, Scene }

// No pattern's repeats are further apart than this many fields.
const repeat_reach = 25

// What's concluded about a field is settled once this many later fields have been read. The last
// field in reach is judged by the three after it, and measuring those takes one more.
pub const fields_to_settle = repeat_reach + 4

// A cut changes the average pixel by `cut_ratio` times as much as the calmer scene does, and by
// `least_cut` gray levels more.
const cut_ratio = 2
const least_cut = 8

// A field that isn't a repeat has over this many times the change of one that is.
const repeat_change_ratio = 4

// It also has about this many times the motion.
const repeat_motion_ratio = 16

// Something small that moves makes this many times the motion that the tape's noise does.
const small_motion_ratio = 2

// Combing that's over this many times the motion between two fields would show with either one.
const out_of_place_ratio = 4

// What a field's measure says about the fields next to it.
pub type Clue =
  | calm           // neither would make stripes, or there's no telling, as beside a cut
  | repeat         // they're the same, although the picture moves just before and just after
  | differ         // they aren't the same, but neither fits better, as in a scroll or faint motion
  | stirs          // they only differ in something small, and neither fits better
  | fits_earlier   // only the later one would make stripes
  | fits_later     // only the earlier one would
  | leans_earlier  // both would, but the later one far more
  | leans_later    // both would, but the earlier one far more
  | torn           // both would, about equally
  | hints_earlier  // something small moves, and the later one would make a few stripes
  | hints_later    // the earlier one would
  | hints_neither  // both would

pub type Survey {
  field_pixels: Size,
  least_comb: Int,
  noise: u8,
  measures: List<Measure> = [],  // from field 1 on, so look one up by `measure_of`
  scene_starts: List<Int> = [0],
  pub readonly clues: List<Clue> = [],  // for each field that's settled
}
  claim @scene_starts.first() == 0
  claim every j in 0..@scene_starts.size {
    every i in 0..j { @scene_starts[i] < @scene_starts[j] }
  }
  claim every start in @scene_starts { 0 <= start <= @clues.size }

// Whether a cut has been found between two fields, which may be in either order.
pub spec fn Survey.separates(self, field: Int, other: Int) -> Bool {
  any start in @scene_starts { min(field, other) < start <= max(field, other) }
}

pub fn Survey.new(size: Dimensions, noise: u8) -> Survey {
  Survey { field_pixels: size.pixels() / 2, least_comb: least_comb_for(size), noise }
}

// The field whose measure `add` expects.
pub fn Survey.next_field(self) -> Int { @measures.size + 1 }

// The first and last fields of a clip have none, since each lacks a neighbor.
fn Survey.measure_of(self, field: Int) -> read Measure? { @measures.get(field - 1) }

// For a field that's known to be between two others.
fn Survey.inner_measure(self, field: Int) -> read Measure {
  @measure_of(field) else panic("the field has been measured")
}

fn Survey.add(edit self, measured: Measure) {
  claim @next_field() == (old self).next_field() + 1
  claim @clues.size > @next_field() - fields_to_settle

  @measures.push(measured)
  @settle_until(@next_field() + 1 - fields_to_settle)
}

pub fn Survey.add_all(edit self, measures: [Measure]) {
  claim @next_field() == (old self).next_field() + measures.size
  claim if not measures.is_empty() { @clues.size > @next_field() - fields_to_settle }
  claim @clues.size >= (old @clues).size

  for measured in measures { @add(measured) }
}

// Settles the last fields of a clip that has `fields` in all.
pub fn Survey.finish(edit self, fields: Int) {
  claim @clues.size >= fields and @clues.size >= (old @clues).size
  claim @next_field() == (old self).next_field()

  @settle_until(fields)
}

// If no later cut is known yet, the scene ends with the last field that's settled.
pub fn Survey.scene_of(self, field: Int) -> Scene {
  require 0 <= field < @clues.size

  claim result.has(field)
  claim every other in 0..@clues.size { result.has(other) == not @separates(field, other) }
  claim 0 <= result.first and result.end <= @clues.size

  next = @scene_starts.partition_point(start => start <= field)
  Scene { first: @scene_starts[next - 1], end: @scene_starts.get(next) else @clues.size }
}

fn Survey.settle_until(edit self, end: Int) {
  claim @clues.size == max((old @clues).size, end) and @measures == old @measures

  for field in @clues.size..end {
    is_first = @scene_starts.last() == field
    is_last = @is_cut_before(field + 1)
    if is_last { @scene_starts.push(field + 1) }
    @clues.push(if is_first or is_last { :calm } else { @clue(field) })
  }
}

// The first test that applies gives the clue, so the strongest evidence comes first.
fn Survey.clue(self, field: Int) -> Clue {
  own = @measure_of(field) else return :calm  // The clip ends with this field.

  // Combing shows the pairing itself. All the rest is inferred from motion.
  if own.combs(@least_comb) { return @comb_clue(own) }

  // A field that's out of place is between two that are the same, so it would pass for a repeat.
  if @is_out_of_place(field) { return :torn }

  // A repeat is judged against its neighbors. On a noisy tape, its own change could pass for
  // motion.
  if @is_repeat(field) { return :repeat }

  @motion_clue(field)
}

// A scroll or the wrong field order can make the wrong neighbor comb less. Neither matters if the
// field is torn anyway.
fn Survey.comb_clue(self, measured: Measure) -> Clue {
  clue = clue_from_combing(measured.comb_balance())
  if clue is :torn { return :torn }
  if measured.is_scrolling { return :differ }
  if measured.comb_if_swapped >= @least_comb { :torn } else { clue }
}

table clue_from_combing(balance: Balance) -> Clue {
  :fits(:earlier)  => :fits_earlier
  :fits(:later)    => :fits_later
  :leans(:earlier) => :leans_earlier
  :leans(:later)   => :leans_later
  :torn            => :torn
}

// The clue of a field that doesn't comb and isn't a repeat. A hint comes first, as only that says
// which neighbor fits. The rest go from the largest motion to the least, since a change in the
// whole picture would pass for something small, and something small for faint motion.
fn Survey.motion_clue(self, field: Int) -> Clue {
  moves = @moves_beyond_noise(field)
  if moves and @hint(field) is some(hint) { return hint }
  if @inner_measure(field).change > @noise * @field_pixels { return :differ }
  if moves { return :stirs }
  if @moves_faintly(field) { :differ } else { :calm }
}

// A field's teeth only count where its neighbors differ, so it shows none between two that are the
// same. But if one of those combs with it, so does the other. The wrong field order does that, by
// putting a field in the middle of another picture.
fn Survey.is_out_of_place(self, field: Int) -> Bool {
  comb_to_beat = out_of_place_ratio * @inner_measure(field).motion
  if @clues[field - 1] is :fits_earlier and @inner_measure(field - 1).comb_later > comb_to_beat {
    return true
  }

  // The next field isn't settled yet, so its clue is worked out here. It has none before a cut.
  next = @measure_of(field + 1) else return false
  next.combs(@least_comb)
    and @comb_clue(next) is :fits_later
    and next.comb_earlier > comb_to_beat
    and not @is_cut_before(field + 2)
}

// What the seams before and after a field say.
fn Survey.hint(self, field: Int) -> Clue? {
  (earlier, later) = (@inner_measure(field).seam, @measure_of(field + 1)?.seam else 0)
  if earlier == 0 and later == 0 { none } else { clue_from_seams(weigh(earlier, later)) }
}

table clue_from_seams(balance: Balance) -> Clue {
  :fits(:earlier) or :leans(:earlier) => :hints_earlier
  :fits(:later) or :leans(:later)     => :hints_later
  :torn                               => :hints_neither
}

fn Survey.is_repeat(self, field: Int) -> Bool {
  own = @inner_measure(field)
  if max(own.comb_earlier, own.comb_later) >= @least_comb { return false }
  if @measure_of(field - 1) is none and @measure_of(field + 1) is none { return false }

  @is_clean_repeat(field) or @is_noisy_repeat(field)
}

// A repeat changes far less than its neighbors, and next to nothing moves in it.
fn Survey.is_clean_repeat(self, field: Int) -> Bool {
  own = @inner_measure(field)
  @all_neighbors(field, other => {
    changes_far_more(other, own) and other.motion + least_motion > repeat_motion_ratio * own.motion
  })
}

// The tape's noise can swamp the change that something small makes, so then the motion alone has to
// do. That has to last for three fields on one side, since a faint shot between the jumps of two
// edits would pass for a noisy repeat.
fn Survey.is_noisy_repeat(self, field: Int) -> Bool {
  own = @inner_measure(field)
  @all_neighbors(field, other => moves_far_more(other, own))
    and [field - 3, field + 1].any(start => {
      every at in start..start + 3 {
        @measure_of(at) is some(other) and moves_far_more(other, own)
      }
    })
}

fn changes_far_more(other: Measure, repeat: Measure) -> Bool {
  other.change > repeat_change_ratio * repeat.change
}

fn moves_far_more(other: Measure, repeat: Measure) -> Bool {
  other.broad_motion() >= repeat_motion_ratio * repeat.motion + least_motion
}

// Leaves out a neighbor that has no measure.
fn Survey.all_neighbors(self, field: Int, holds: fn(Measure) -> Bool) -> Bool {
  [field - 1, field + 1].all(at => if @measure_of(at) is some(other) { holds(other) } else { true })
}

// The calmest field around shows how much motion the tape's noise makes.
fn Survey.moves_beyond_noise(self, field: Int) -> Bool {
  motion = @inner_measure(field).broad_motion()
  motion >= least_motion and @any_in_reach(field, (_, other) => {
    motion >= small_motion_ratio * other.broad_motion() + least_motion
  })
}

// A repeat shows how much the tape's own noise changes a field. Far more than that is motion, even
// below the noise level, if it lasts all the way from the repeat, as a burst of noise doesn't. One
// that's next to the field doesn't count, since a speck in a single field of a still looks like a
// repeat between two changes.
fn Survey.moves_faintly(self, field: Int) -> Bool {
  own = @inner_measure(field)
  own.is_mostly_below_noise() and @any_in_reach(field, (at, repeat) => {
    changes_far_more(own, repeat)
      and (at - field).abs() > 1
      and @is_repeat(at)
      and (every between in min(field, at) + 1..max(field, at) {
        changes_far_more(@inner_measure(between), repeat) or @is_repeat(between)
      })
  })
}

// Whether any field near the one that's being settled is wanted, of those that were measured within
// its scene.
//
// The cut that ends the scene hasn't been found yet, so it's only looked for once there's a match.
// The first match decides: the fields are tried in order, so if it's past the end of the scene, so
// is every later one.
fn Survey.any_in_reach(self, field: Int, is_wanted: fn(Int, Measure) -> Bool) -> Bool {
  scene_start = @scene_starts[@scene_starts.size - 1]
  for at in max(field - repeat_reach, scene_start + 1)..=field + repeat_reach {
    if @measure_of(at) is some(measured) and is_wanted(at, measured) {
      return not (any start in field + 1..=at + 1 { @is_cut_before(start) })
    }
  }

  false
}

fn Survey.change(self, field: Int) -> Int? { @measure_of(field)?.change }

// The larger change of two fields in a row. One alone could be a repeat, with no change at all.
fn Survey.pace(self, field: Int) -> Int? { max(try @change(field), try @change(field + 1)) }

// Two fields are measured across a cut, one on each side, so both must show a jump. It's compared
// with the calmer of the two scenes, so that fast action in the other doesn't hide it.
fn Survey.is_cut_before(self, field: Int) -> Bool {
  jump = lesser(@change(field - 1), @change(field)) else return false
  pace = lesser(@pace(field - 3), @pace(field + 1)) else return false
  jump >= cut_ratio * pace + least_cut * @field_pixels
}

// The smaller of those that there are.
fn lesser(a: Int?, b: Int?) -> Int? {
  if a is some(first) and b is some(second) { min(first, second) } else { a else b }
}
