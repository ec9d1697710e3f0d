// Repairs a stream of frames, holding only those near the one that's being written.
import ./recipe
import ./render { render }
import ./video { Format, Scene }
import ./window { Window }

// How many frames a recipe can reach on each side of its own.
const frames_behind = 1
const frames_ahead = 1

pub data Settings { format: Format, noise: u8 }

pub type Repairer {
  settings: Settings,
  window: Window,
  frames_done: Int = 0,
  output: List<u8> = [],
}

pub fn Repairer.new(settings: Settings) -> Repairer {
  Repairer { settings, window: Window.new(settings.format, frames_behind + 1 + frames_ahead) }
}

// Takes the next frame, and passes any frames that are now ready to `write`.
pub fn Repairer.add<E>(edit self, frame: [u8], write: fn([u8]) fails E) {
  @window.add(frame)
  @write_until(@window.frames_read - frames_ahead, write)
}

// Writes the frames that were waiting for more input.
pub fn Repairer.finish<E>(edit self, write: fn([u8]) fails E) {
  @write_until(@window.frames_read, write)
}

fn Repairer.write_until<E>(edit self, end: Int, write: fn([u8]) fails E) {
  while @frames_done < end {
    field = 2 * @frames_done
    how = recipe.for_lone_field(field, Scene { first: 0, end: @window.fields_read() })
    @output.grow_to(@settings.format.size.pixels(), 0)
    render(@window, field, how, @settings.noise, edit @output)
    write(@output)
    @frames_done += 1
  }
}
