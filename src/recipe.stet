// Which fields go into an output frame. Each frame keeps the lines of its own first field, and its
// recipe says where the other lines come from.
import ./cadence { Pattern }
import ./video { Scene }

pub type Recipe =
  | weave(partner: Int)  // from another field of the same film picture
  | rebuild(Sources)  // from a neighboring field where it's still, and interpolated where it moves
  | interpolate  // all interpolated, as the scene is too short to show what's still

pub data Sources {
  filler: Int,   // gives the missing lines where they're still
  witness: Int,  // has those lines too, and shows where they move
  before: Int,   // this and the next have the frame's own lines, and show where those move
  after: Int,
}

// Whether the recipe reads a field, even just to compare, besides the frame's own.
pub spec fn names(recipe: Recipe, field: Int) -> Bool {
  match recipe {
    :weave(partner) => field == partner
    :rebuild(sources) => field == sources.filler
      or field == sources.witness
      or field == sources.before
      or field == sources.after
    :interpolate => false
  }
}

spec fn stays_in(recipe: Recipe, scene: Scene) -> Bool {
  every field: Int {
    if names(recipe, field) { scene.first <= field < scene.end }
  }
}

// A field is only woven under a pattern, and with a neighbor from the same picture. It always is if
// the scene has such a neighbor, as it does unless a cut is next to the field.
pub spec fn follows(recipe: Recipe, field: Int, pattern: Pattern?, scene: Scene) -> Bool {
  found = pattern else return recipe is not :weave(_)
  if recipe is :weave(partner) {
    (partner - field).abs() == 1 and found.joins(field, partner)
  } else {
    every other in [field - 1, field + 1] { not (scene.has(other) and found.joins(field, other)) }
  }
}

// A field that isn't woven is compared with the nearest fields that its scene has, so that what's
// still is kept and what moves is seen. A still area comes out as it went in, unless a cut runs
// through the frame.
pub spec fn looks_for_motion(recipe: Recipe, field: Int, scene: Scene) -> Bool {
  match recipe {
    :weave(_) => true
    :interpolate => scene.end - scene.first <= 2
    :rebuild(Sources { filler, witness, before, after }) => scene.end - scene.first > 2
      and filler == (if scene.has(field + 1) { field + 1 } else { field - 1 })
      and before == (if scene.has(field - 2) { field - 2 } else { field })
      and after == (if scene.has(field + 2) { field + 2 } else { field })
      and if scene.has(filler - 2) {
        witness == filler - 2
      } else {
        witness == filler + 2 or not scene.has(filler + 2)
      }
  }
}

pub fn choose(field: Int, pattern: Pattern?, scene: Scene) -> Recipe {
  require scene.has(field), scene.first >= 0

  claim stays_in(result, scene)
  claim follows(result, field, pattern, scene) and looks_for_motion(result, field, scene)
  claim if pattern is not none and scene.first < field < scene.end - 1 { result is :weave(_) }

  if pattern?.partner(field, scene) is some(partner) and scene.has(partner) {
    :weave(partner)
  } else {
    for_lone_field(field, scene)
  }
}

// The recipe for a field that has no partner. Where the scene lacks a field to compare with, one
// is compared with itself, which shows no motion.
fn for_lone_field(field: Int, scene: Scene) -> Recipe {
  require scene.has(field), scene.first >= 0

  claim stays_in(result, scene)
  claim result is not :weave(_) and looks_for_motion(result, field, scene)

  if scene.end - scene.first <= 2 { return :interpolate }

  side = if scene.has(field + 1) { 1 } else { -1 }
  filler = field + side
  witness = first_in(scene, field - side, first_in(scene, filler + 2 * side, filler))
  before = first_in(scene, field - 2, field)
  after = first_in(scene, field + 2, field)
  :rebuild(Sources { filler, witness, before, after })
}

fn first_in(scene: Scene, wanted: Int, otherwise: Int) -> Int {
  if scene.has(wanted) { wanted } else { otherwise }
}
