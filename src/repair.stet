// Repairs a stream of frames, holding only those near the one that's being written.
import parallel
import ./cadence { Pattern, Tracker, fields_ahead }
import ./journal { Decision, Journal }
import ./measure { measure }
import ./recipe
import ./render { render }
import ./survey { Survey, fields_to_settle }
import ./video { Format }
import ./window { Window }

// How many frames are needed on each side of the one that's being written. A recipe reaches back
// three fields, and a pattern depends on clues far ahead.
const frames_behind = 2
const frames_ahead = (fields_ahead + fields_to_settle) / 2

// This many frames are measured or drawn at once, on all cores. It doesn't affect the output.
const batch_frames = 16

pub data Settings { format: Format, noise: u8, drops_repeats: Bool = false }

pub type Repairer {
  settings: Settings,
  window: Window,
  survey: Survey,
  tracker: Tracker = Tracker.new(),
  pub readonly journal: Journal = Journal.new(),
  last_pattern: Pattern? = none,
  frames_done: Int = 0,
  output: List<u8> = [],
}

pub fn Repairer.new(settings: Settings) -> Repairer {
  Repairer {
    settings,
    window: Window.new(settings.format, frames_behind + batch_frames + frames_ahead),
    survey: Survey.new(settings.format.size),
  }
}

// Takes the next frame. Whenever a batch of frames is ready, it's passed to `write` in one piece.
pub fn Repairer.add<E>(edit self, frame: [u8], write: fn([u8]) fails E) {
  @window.add(frame)
  if @window.frames_read % batch_frames == 0 {
    @measure_new_fields()
    @write_until(@window.frames_read - frames_ahead, write)
  }
}

// Writes the frames that were waiting for more input.
pub fn Repairer.finish<E>(edit self, write: fn([u8]) fails E) {
  @measure_new_fields()
  @survey.finish(@window.fields_read())
  @write_until(@window.frames_read, write)
}

// The newest field has to wait for the one after it.
fn Repairer.measure_new_fields(edit self) {
  first = @survey.next_field()
  count = max(@window.fields_read() - 1 - first, 0)
  measures = parallel.filled_by(count, n => measure(@window, first + n, @settings.noise))
  for measured in measures { @survey.add(measured) }
}

fn Repairer.decide(edit self, frame: Int) -> Decision {
  field = 2 * frame
  scene = @survey.scene_of(field)
  pattern = @tracker.pattern_at(@survey.clues, field, scene)

  // A frame is only a repeat if the one before it was woven from the same picture.
  is_repeat = pattern is some(current)
    and current.repeats_frame(field)
    and scene.has(field - 2)
    and pattern == @last_pattern
  @last_pattern = pattern

  Decision {
    frame,
    scene_start: scene.first,
    pattern,
    recipe: recipe.choose(field, pattern, scene),
    is_dropped: is_repeat and @settings.drops_repeats,
  }
}

fn Repairer.write_until<E>(edit self, end: Int, write: fn([u8]) fails E) {
  var to_draw = List<Decision>()
  for frame in @frames_done..end {
    decision = @decide(frame)
    @journal.add(decision)
    if not decision.is_dropped { to_draw.push(decision) }
    @frames_done += 1
  }

  pixels = @settings.format.size.pixels()
  for batch in to_draw.chunks(batch_frames) {
    @output.grow_to(batch.size * pixels, 0)
    edit frames = @output[..batch.size * pixels]
    draw(@window, batch, @settings.noise, edit frames)
    write(frames)
  }
}

fn draw(window: Window, batch: [Decision], noise: u8, edit frames: [u8]) {
  pixels = window.format.size.pixels()
  frames.parallel_chunks(pixels, (start, edit frame) => {
    decision = batch[start / pixels]
    render(window, 2 * decision.frame, decision.recipe, noise, edit frame)
  })
}
