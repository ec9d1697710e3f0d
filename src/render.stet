// Draws an output frame from its recipe.
import ./fill { Neighbor, Surroundings, Tolerance, fill_line }
import ./recipe { Recipe, Sources }
import ./window { Field, Window }

// The lines that a missing line `y` lies between.
spec fn line_above(y: Int) -> Int { (y - 1).abs() }
spec fn line_below(y: Int, height: Int) -> Int { height - 1 - (height - 2 - y).abs() }

spec fn change(window: Window, field: Int, other: Int, x: Int, y: Int) -> Int {
  (Int(window.pixel(field, x, y)) - window.pixel(other, x, y)).abs()
}

// The most that a missing pixel, or one above or below it, changes.
spec fn motion(window: Window, field: Int, sources: Sources, x: Int, y: Int) -> Int {
  (up, down) = (line_above(y), line_below(y, window.format.size.height))
  upper =
    max(change(window, field, sources.before, x, up), change(window, field, sources.after, x, up))
  lower = max(
    change(window, field, sources.before, x, down),
    change(window, field, sources.after, x, down),
  )
  max(change(window, sources.filler, sources.witness, x, y), max(upper, lower))
}

// What one pixel of an output frame has to be, in terms of the input.
spec fn is_right(
  window: Window,
  field: Int,
  how: Recipe,
  noise: u8,
  x: Int,
  y: Int,
  pixel: u8,
) -> Bool {
  if (y + field) % 2 == Int(window.format.order is :bottom) {
    return pixel == window.pixel(field, x, y)
  }

  above = window.pixel(field, x, line_above(y))
  below = window.pixel(field, x, line_below(y, window.format.size.height))
  (low, high) = (min(above, below), max(above, below))
  match how {
    :weave(partner) => pixel == window.pixel(partner, x, y)
    :interpolate => low <= pixel <= high
    :rebuild(sources) => {
      captured = window.pixel(sources.filler, x, y)
      leeway = 2 * (motion(window, field, sources, x, y) - noise)
      if leeway <= 0 {
        pixel == captured
      } else {
        min(Int(low), captured + leeway) <= pixel <= max(Int(high), captured - leeway)
      }
    }
  }
}

pub spec fn is_drawn(window: Window, field: Int, how: Recipe, noise: u8, frame: [u8]) -> Bool {
  is_drawn_above(window.format.size.height, window, field, how, noise, frame)
}

spec fn is_drawn_above(
  end: Int,
  window: Window,
  field: Int,
  how: Recipe,
  noise: u8,
  frame: [u8],
) -> Bool {
  width = window.format.size.width
  every y in 0..end {
    every x in 0..width {
      frame.get(y * width + x) is some(pixel) and is_right(window, field, how, noise, x, y, pixel)
    }
  }
}

pub fn render(window: Window, field: Int, how: Recipe, noise: u8, edit frame: [u8]) {
  require frame.size == window.format.size.pixels()

  claim is_drawn(window, field, how, noise, frame)

  // It reads no fields but its own and the recipe's. A Field only gives out its own lines.
  claim before Window.field(_, wanted) { wanted == field or recipe.names(how, wanted) }
  claim never uses Window.block
  claim never uses Window.release_before

  match how {
    :weave(partner) => weave(window, field, partner, edit frame)
    :rebuild(sources) => rebuild(window, field, sources, noise, edit frame)
    :interpolate => interpolate(window, field, edit frame)
  }
}

// The lines above and below. The top and bottom lines have one neighbor, which stands for both.
fn neighbors(y: Int, height: Int) -> (Int, Int) {
  (if y > 0 { y - 1 } else { y + 1 }, if y + 1 < height { y + 1 } else { y - 1 })
}

fn weave(window: Window, field: Int, partner: Int, edit frame: [u8]) {
  require frame.size == window.format.size.pixels()

  claim is_drawn(window, field, :weave(partner), 0, frame)

  (own, other) = (window.field(field), window.field(partner))
  for y in 0..own.size.height {
    invariant is_drawn_above(y, window, field, :weave(partner), 0, frame)

    edit out = frame[y * own.size.width..][..own.size.width]
    out.copy_from(if y % 2 == own.first_line { own.line(y) } else { other.line(y) })
  }
}

fn rebuild(window: Window, field: Int, sources: Sources, noise: u8, edit frame: [u8]) {
  require frame.size == window.format.size.pixels()

  claim is_drawn(window, field, :rebuild(sources), noise, frame)

  own = window.field(field)
  (before, after) = (window.field(sources.before), window.field(sources.after))
  (filler, witness) = (window.field(sources.filler), window.field(sources.witness))
  for y in 0..own.size.height {
    invariant is_drawn_above(y, window, field, :rebuild(sources), noise, frame)

    edit out = frame[y * own.size.width..][..own.size.width]
    if y % 2 == own.first_line {
      out.copy_from(own.line(y))
      continue
    }

    (up, down) = neighbors(y, own.size.height)
    around = Surroundings {
      above: Neighbor { now: own.line(up), before: before.line(up), after: after.line(up) },
      below: Neighbor { now: own.line(down), before: before.line(down), after: after.line(down) },
      captured: filler.line(y),
      witness: witness.line(y),
    }

    fill_line(around, Tolerance { noise }, edit out)
    prove every x in 0..out.size {
      is_right(window, field, :rebuild(sources), noise, x, y, out[x])
    }
  }
}

fn interpolate(window: Window, field: Int, edit frame: [u8]) {
  require frame.size == window.format.size.pixels()

  claim is_drawn(window, field, :interpolate, 0, frame)

  own = window.field(field)
  for y in 0..own.size.height {
    invariant is_drawn_above(y, window, field, :interpolate, 0, frame)

    edit out = frame[y * own.size.width..][..own.size.width]
    if y % 2 == own.first_line {
      out.copy_from(own.line(y))
      continue
    }

    (up, down) = neighbors(y, own.size.height)
    fill.interpolate(own.line(up), own.line(down), edit out)
  }
}
