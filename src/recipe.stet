// Which fields go into an output frame. Each frame keeps the lines of its own first field, and its
// recipe says where the other lines come from.
import ./cadence { Pattern }
import ./video { Scene }

pub type Recipe =
  | weave(partner: Int)  // from another field of the same film picture
  | rebuild(Sources)  // from a neighboring field where it's still, and interpolated where it moves
  | interpolate  // all interpolated, as the scene is too short to show what's still

pub data Sources {
  filler: Int,   // gives the missing lines where they're still
  witness: Int,  // has those lines too, and shows where they move
  before: Int,   // this and the next have the frame's own lines, and show where those move
  after: Int,
}

// Whether the recipe reads a field, even just to compare, besides the frame's own.
pub spec fn names(recipe: Recipe, field: Int) -> Bool {
  match recipe {
    :weave(partner) => field == partner
    :rebuild(sources) => field == sources.filler
      or field == sources.witness
      or field == sources.before
      or field == sources.after
    :interpolate => false
  }
}

spec fn stays_in(recipe: Recipe, scene: Scene) -> Bool {
  every field: Int {
    if names(recipe, field) { scene.first <= field < scene.end }
  }
}

pub fn choose(field: Int, pattern: Pattern?, scene: Scene) -> Recipe {
  require scene.has(field), scene.first >= 0

  claim stays_in(result, scene)

  // A field is only woven under a pattern, and with a neighbor from the same picture.
  claim if result is :weave(partner) {
    pattern is some(found) and (partner - field).abs() == 1 and found.joins(field, partner)
  }

  // It always is if the scene has such a neighbor, as it does unless a cut is next to the field.
  claim if pattern is some(found) {
    every other in [field - 1, field + 1] {
      if scene.has(other) and found.joins(field, other) { result is :weave(_) }
    }
  }

  claim if pattern is not none and scene.first < field < scene.end - 1 { result is :weave(_) }

  // Away from a cut, a rebuilt field is compared with the two fields on each side of it.
  claim if result is :rebuild(sources) and scene.has(field - 2) and scene.has(field + 2) {
    sources
      == Sources { filler: field + 1, witness: field - 1, before: field - 2, after: field + 2 }
  }

  if pattern?.partner(field, scene) is some(partner) and scene.has(partner) {
    :weave(partner)
  } else {
    for_lone_field(field, scene)
  }
}

// The recipe for a field that has no partner. Where the scene lacks a field to compare with, one
// is compared with itself, which shows no motion.
fn for_lone_field(field: Int, scene: Scene) -> Recipe {
  require scene.has(field), scene.first >= 0

  claim stays_in(result, scene)
  claim (result is :interpolate) == (scene.end - scene.first <= 2)

  // A still area comes out as it went in, unless a cut runs through the frame.
  claim if result is :rebuild(sources) and field + 1 < scene.end { sources.filler == field + 1 }

  if scene.end - scene.first <= 2 { return :interpolate }

  side = if scene.has(field + 1) { 1 } else { -1 }
  filler = field + side
  witness = first_in(scene, field - side, first_in(scene, filler + 2 * side, filler))
  before = first_in(scene, field - 2, field)
  after = first_in(scene, field + 2, field)
  :rebuild(Sources { filler, witness, before, after })
}

fn first_in(scene: Scene, wanted: Int, otherwise: Int) -> Int {
  if scene.has(wanted) { wanted } else { otherwise }
}
