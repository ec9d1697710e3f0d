// Draws an output frame from its recipe.
import ./fill { Neighbor, Surroundings, Tolerance, fill_line }
import ./recipe { Recipe, Sources }
import ./window { Field, Window }

pub fn render(window: Window, field: Int, how: Recipe, noise: u8, edit frame: [u8]) {
  require frame.size == window.format.size.pixels()

  // It reads no fields but its own and the recipe's. A Field only gives out its own lines.
  claim before Window.field(_, wanted) { wanted == field or recipe.names(how, wanted) }
  claim never uses Window.block
  claim never uses Window.release_before

  match how {
    :weave(partner) => weave(window.field(field), window.field(partner), edit frame)
    :rebuild(sources) => rebuild(window, field, sources, Tolerance { noise }, edit frame)
    :interpolate => interpolate(window.field(field), edit frame)
  }
}

// Copies the lines that `own` has, and calls `draw_line` for each of the others.
inline fn around_field(own: Field, edit frame: [u8], draw_line: fn(Int, edit [u8])) {
  for y in 0..own.size.height {
    edit out = frame[y * own.size.width..][..own.size.width]
    if y % 2 == own.first_line { out.copy_from(own.line(y)) } else { draw_line(y, edit out) }
  }
}

// The lines above and below. The top and bottom lines have one neighbor, which stands for both.
fn neighbors(y: Int, height: Int) -> (Int, Int) {
  (if y > 0 { y - 1 } else { y + 1 }, if y + 1 < height { y + 1 } else { y - 1 })
}

fn weave(own: Field, partner: Field, edit frame: [u8]) {
  around_field(own, edit frame, (y, edit out) => out.copy_from(partner.line(y)))
}

fn rebuild(window: Window, field: Int, sources: Sources, tolerance: Tolerance, edit frame: [u8]) {
  own = window.field(field)
  (before, after) = (window.field(sources.before), window.field(sources.after))
  (filler, witness) = (window.field(sources.filler), window.field(sources.witness))
  around_field(own, edit frame, (y, edit out) => {
    (up, down) = neighbors(y, own.size.height)
    around = Surroundings {
      above: Neighbor { now: own.line(up), before: before.line(up), after: after.line(up) },
      below: Neighbor { now: own.line(down), before: before.line(down), after: after.line(down) },
      captured: filler.line(y),
      witness: witness.line(y),
    }

    fill_line(around, tolerance, edit out)
  })
}

fn interpolate(own: Field, edit frame: [u8]) {
  around_field(own, edit frame, (y, edit out) => {
    (up, down) = neighbors(y, own.size.height)
    fill.interpolate(own.line(up), own.line(down), edit out)
  })
}
