// Decides how each frame in turn is drawn, and whether it's dropped as a repeat.
import ./cadence { Pattern }
import ./recipe { Recipe }
import ./survey { Survey }
import ./tracker { Tracker }

pub data Decision {
  frame: Int,
  scene_start: Int,
  pattern: Pattern?,
  recipe: Recipe,
  is_dropped: Bool,
}

// Whether the frames are woven from the same picture under one pattern.
spec fn show_one_picture(earlier: Decision, later: Decision) -> Bool {
  later.pattern is some(pattern)
    and earlier.pattern == pattern
    and earlier.recipe is :weave(_)
    and later.recipe is :weave(_)
    and later.scene_start <= 2 * earlier.frame
    and pattern.joins(2 * earlier.frame, 2 * later.frame)
}

pub type Decider {
  pub readonly next_frame: Int = 0,
  drops_repeats: Bool,
  tracker: Tracker = Tracker.new(),
  last: Decision? = none,
}
  claim @next_frame == if @last is some(last) { last.frame + 1 } else { 0 }
  claim if @last is some(last) and last.is_dropped {
    last.pattern is some(pattern) and pattern.joins(2 * last.frame, 2 * last.frame - 2)
  }

pub fn Decider.new(drops_repeats: Bool) -> Decider { Decider { drops_repeats } }

pub fn Decider.decide_next(edit self, survey: Survey) -> Decision {
  claim @last == result and @drops_repeats == old @drops_repeats
  claim result.frame == old @next_frame

  // The recipe names no field from the other side of a detected cut.
  claim every other: Int {
    if recipe.names(result.recipe, other) {
      0 <= other < survey.clues.size and not survey.separates(2 * result.frame, other)
    }
  }

  // It's the recipe that the logged pattern and the whole of the frame's scene call for.
  claim recipe.follows(
    result.recipe,
    2 * result.frame,
    result.pattern,
    survey.scene_of(2 * result.frame),
  )
  claim recipe.looks_for_motion(result.recipe, 2 * result.frame, survey.scene_of(2 * result.frame))

  // No picture is lost: a frame is only dropped if the one before it is kept, and shows its
  // picture.
  claim if result.is_dropped {
    @drops_repeats
      and old @last is some(before)
      and not before.is_dropped
      and show_one_picture(before, result)
  }

  // Nor is a picture shown twice, if repeats are dropped.
  claim if @drops_repeats and old @last is some(before) and show_one_picture(before, result) {
    result.is_dropped
  }

  frame = @next_frame
  field = 2 * frame
  scene = survey.scene_of(field)
  pattern = @tracker.pattern_at(survey.clues, field, scene)

  // A frame is only a repeat if the one before it was woven from the same picture.
  is_repeat = pattern is some(current)
    and current.repeats_frame(field)
    and scene.has(field - 2)
    and @last is some(before)
    and before.pattern == pattern
    and before.recipe is :weave(_)

  decision = Decision {
    frame,
    scene_start: scene.first,
    pattern,
    recipe: recipe.choose(field, pattern, scene),
    is_dropped: is_repeat and @drops_repeats,
  }

  @last = decision
  @next_frame += 1
  decision
}
