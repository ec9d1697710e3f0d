// Draws an output frame from its recipe.
import ./fill { Change, Surroundings }
import ./recipe { Recipe, Sources }
import ./window { Window }

pub fn render(window: Window, field: Int, how: Recipe, noise: u8, edit frame: [u8]) {
  require frame.size == window.format.size.pixels()

  size = window.format.size
  for y in 0..size.height {
    edit out = frame[y * size.width..][..size.width]
    if y % 2 == window.format.first_line(field) {
      out.copy_from(window.field(field).line(y))
      continue
    }

    // The top and bottom lines have one neighbor, which stands for both.
    above = if y > 0 { y - 1 } else { y + 1 }
    below = if y + 1 < size.height { y + 1 } else { y - 1 }
    match how {
      :weave(partner) => out.copy_from(window.field(partner).line(y))
      :interpolate =>
        fill.interpolate(window.field(field).line(above), window.field(field).line(below), edit out)
      :rebuild(sources) => {
        line = change(window, y, sources.filler, sources.witness)
        around = Surroundings {
          above_before: change(window, above, field, sources.before),
          above_after: change(window, above, field, sources.after),
          below_before: change(window, below, field, sources.before),
          below_after: change(window, below, field, sources.after),
        }

        fill.interpolate(window.field(field).line(above), window.field(field).line(below), edit out)
        fill.restore_still(line, around, noise, edit out)
      }
    }
  }
}

fn change(window: Window, y: Int, from: Int, to: Int) -> Change {
  Change { from: window.field(from).line(y), to: window.field(to).line(y) }
}
