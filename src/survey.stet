// Works out from the fields' measures where the cuts are.
import ./measure { Measure }
import ./video { Dimensions, Scene }

// What's concluded about a field is settled once this many later fields have been read.
pub const fields_to_settle = 3

// A cut changes the average pixel by at least this many gray levels.
const least_cut = 8

pub type Survey {
  field_pixels: Size,
  measures: List<Measure> = [],  // from field 1 on, since field 0 has none before it
  scene_starts: List<Int> = [0],
  pub readonly fields_settled: Size = 0,
}

pub fn Survey.new(size: Dimensions) -> Survey { Survey { field_pixels: size.pixels() / 2 } }

// The field whose measure `add` expects.
pub fn Survey.next_field(self) -> Int { @measures.size + 1 }

pub fn Survey.add(edit self, measured: Measure) {
  @measures.push(measured)
  @settle_until(@next_field() + 1 - fields_to_settle)
}

// Settles the last fields of a clip that has `fields` in all.
pub fn Survey.finish(edit self, fields: Int) { @settle_until(fields) }

// If no later cut is known yet, the scene ends with the last field that's settled.
pub fn Survey.scene_of(self, field: Int) -> Scene {
  require 0 <= field < @fields_settled

  next = @scene_starts.partition_point(start => start <= field)
  Scene { first: @scene_starts[next - 1], end: @scene_starts.get(next) else @fields_settled }
}

fn Survey.settle_until(edit self, end: Int) {
  while @fields_settled < end {
    if @fields_settled > 0 and @is_cut_before(@fields_settled) {
      @scene_starts.push(@fields_settled)
    }

    @fields_settled += 1
  }
}

// The first and last fields of a clip have no measure.
fn Survey.change(self, field: Int) -> Int? { @measures.get(field - 1)?.change }

// The larger change of two fields in a row. One alone could be a repeat, with no change at all.
fn Survey.pace(self, field: Int) -> Int? { max(try @change(field), try @change(field + 1)) }

// Two fields are measured across a cut, one on each side, so both must show a jump. It's compared
// with the calmer of the two scenes, so that fast action in the other doesn't hide it.
fn Survey.is_cut_before(self, field: Int) -> Bool {
  jump = lesser(@change(field - 1), @change(field)) else return false
  pace = lesser(@pace(field - 3), @pace(field + 1)) else return false
  jump >= 2 * pace + least_cut * @field_pixels
}

// The smaller of those that there are.
fn lesser(a: Int?, b: Int?) -> Int? {
  if a is some(first) and b is some(second) { min(first, second) } else { a else b }
}
