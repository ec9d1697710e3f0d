// Repairs a stream of frames, holding only those near the one that's being written.
import ./cadence { Pattern, Tracker, fields_ahead }
import ./journal { Decision, Journal }
import ./measure { measure }
import ./recipe
import ./render { render }
import ./survey { Survey, fields_to_settle }
import ./video { Format }
import ./window { Window }

// How many frames are needed on each side of the one that's being written. A recipe reaches back
// three fields, and a pattern depends on clues far ahead.
const frames_behind = 2
const frames_ahead = (fields_ahead + fields_to_settle) / 2

pub data Settings { format: Format, noise: u8, drops_repeats: Bool = false }

pub type Repairer {
  settings: Settings,
  window: Window,
  survey: Survey,
  tracker: Tracker = Tracker.new(),
  pub readonly journal: Journal = Journal.new(),
  last_pattern: Pattern? = none,
  frames_done: Int = 0,
  output: List<u8> = [],
}

pub fn Repairer.new(settings: Settings) -> Repairer {
  Repairer {
    settings,
    window: Window.new(settings.format, frames_behind + 1 + frames_ahead),
    survey: Survey.new(settings.format.size),
  }
}

// Takes the next frame, and passes any frames that are now ready to `write`.
pub fn Repairer.add<E>(edit self, frame: [u8], write: fn([u8]) fails E) {
  @window.add(frame)
  for field in @survey.next_field()..@window.fields_read() - 1 {
    @survey.add(measure(@window, field, @settings.noise))
  }

  @write_until(@window.frames_read - frames_ahead, write)
}

// Writes the frames that were waiting for more input.
pub fn Repairer.finish<E>(edit self, write: fn([u8]) fails E) {
  @survey.finish(@window.fields_read())
  @write_until(@window.frames_read, write)
}

fn Repairer.decide(edit self, frame: Int) -> Decision {
  field = 2 * frame
  scene = @survey.scene_of(field)
  pattern = @tracker.pattern_at(@survey.clues, field, scene)

  // A frame is only a repeat if the one before it was woven from the same picture.
  is_repeat = pattern is some(current)
    and current.repeats_frame(field)
    and scene.has(field - 2)
    and pattern == @last_pattern
  @last_pattern = pattern

  Decision {
    frame,
    scene_start: scene.first,
    pattern,
    recipe: recipe.choose(field, pattern, scene),
    is_dropped: is_repeat and @settings.drops_repeats,
  }
}

fn Repairer.write_until<E>(edit self, end: Int, write: fn([u8]) fails E) {
  while @frames_done < end {
    decision = @decide(@frames_done)
    @journal.add(decision)
    @frames_done += 1
    if decision.is_dropped { continue }

    @output.grow_to(@settings.format.size.pixels(), 0)
    render(@window, 2 * decision.frame, decision.recipe, @settings.noise, edit @output)
    write(@output)
  }
}
