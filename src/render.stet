// Draws an output frame from its recipe, one plane at a time.
import ./fill { Neighbor, Surroundings, Tolerance, fill_line }
import ./recipe { Recipe, Sources }
import ./video { Plane }
import ./window { Field, Window }

// The lines that a missing line `y` lies between.
spec fn line_above(y: Int) -> Int { (y - 1).abs() }
spec fn line_below(y: Int, height: Int) -> Int { height - 1 - (height - 2 - y).abs() }

spec fn change(window: Window, plane: Plane, field: Int, other: Int, x: Int, y: Int) -> Int {
  (Int(window.pixel(plane, field, x, y)) - window.pixel(plane, other, x, y)).abs()
}

// The most that a missing pixel, or one above or below it, changes.
spec fn motion(window: Window, plane: Plane, field: Int, sources: Sources, x: Int, y: Int) -> Int {
  (up, down) = (line_above(y), line_below(y, plane.size.height))
  upper = max(
    change(window, plane, field, sources.before, x, up),
    change(window, plane, field, sources.after, x, up),
  )
  lower = max(
    change(window, plane, field, sources.before, x, down),
    change(window, plane, field, sources.after, x, down),
  )
  max(change(window, plane, sources.filler, sources.witness, x, y), max(upper, lower))
}

// What one pixel of an output frame has to be, in terms of the input.
spec fn is_right(
  window: Window,
  plane: Plane,
  field: Int,
  how: Recipe,
  noise: u8,
  x: Int,
  y: Int,
  pixel: u8,
) -> Bool {
  if (y + field) % 2 == Int(window.format.order is :bottom) {
    return pixel == window.pixel(plane, field, x, y)
  }

  above = window.pixel(plane, field, x, line_above(y))
  below = window.pixel(plane, field, x, line_below(y, plane.size.height))
  (low, high) = (min(above, below), max(above, below))
  match how {
    :weave(partner) => pixel == window.pixel(plane, partner, x, y)
    :interpolate => low <= pixel <= high
    :rebuild(sources) => {
      captured = window.pixel(plane, sources.filler, x, y)
      leeway = 2 * (motion(window, plane, field, sources, x, y) - noise)
      if leeway <= 0 {
        pixel == captured
      } else {
        min(Int(low), captured + leeway) <= pixel <= max(Int(high), captured - leeway)
      }
    }
  }
}

spec fn is_plane_drawn(
  window: Window,
  plane: Plane,
  field: Int,
  how: Recipe,
  noise: u8,
  pixels: [u8],
) -> Bool {
  is_drawn_above(plane.size.height, window, plane, field, how, noise, pixels)
}

spec fn is_drawn_above(
  end: Int,
  window: Window,
  plane: Plane,
  field: Int,
  how: Recipe,
  noise: u8,
  pixels: [u8],
) -> Bool {
  width = plane.size.width
  every y in 0..end {
    every x in 0..width {
      pixels.get(y * width + x) is some(pixel)
        and is_right(window, plane, field, how, noise, x, y, pixel)
    }
  }
}

// Every plane follows the one recipe.
pub spec fn is_drawn(window: Window, field: Int, how: Recipe, noise: u8, frame: [u8]) -> Bool {
  every plane in window.format.planes() {
    plane.end() <= frame.size
      and is_plane_drawn(window, plane, field, how, noise, frame[plane.start..plane.end()])
  }
}

pub fn render(window: Window, field: Int, how: Recipe, noise: u8, edit frame: [u8]) {
  require frame.size == window.format.frame_bytes()

  claim is_drawn(window, field, how, noise, frame)

  // It reads no fields but its own and the recipe's. A Field only gives out its own lines.
  claim before Window.field(_, _, wanted) { wanted == field or recipe.names(how, wanted) }
  claim never uses Window.block
  claim never uses Window.release_before

  for plane in window.format.planes() {
    render_plane(window, plane, field, how, noise, edit frame[plane.start..plane.end()])
  }
}

fn render_plane(
  window: Window,
  plane: Plane,
  field: Int,
  how: Recipe,
  noise: u8,
  edit pixels: [u8],
) {
  require pixels.size == plane.size.pixels()

  claim is_plane_drawn(window, plane, field, how, noise, pixels)

  match how {
    :weave(partner) => weave(window, plane, field, partner, edit pixels)
    :rebuild(sources) => rebuild(window, plane, field, sources, noise, edit pixels)
    :interpolate => interpolate(window, plane, field, edit pixels)
  }
}

// The lines above and below. The top and bottom lines have one neighbor, which stands for both.
fn neighbors(y: Int, height: Int) -> (Int, Int) {
  (if y > 0 { y - 1 } else { y + 1 }, if y + 1 < height { y + 1 } else { y - 1 })
}

fn weave(window: Window, plane: Plane, field: Int, partner: Int, edit pixels: [u8]) {
  require pixels.size == plane.size.pixels()

  claim is_plane_drawn(window, plane, field, :weave(partner), 0, pixels)

  (own, other) = (window.field(plane, field), window.field(plane, partner))
  for y in 0..own.size.height {
    invariant is_drawn_above(y, window, plane, field, :weave(partner), 0, pixels)

    edit out = pixels[y * own.size.width..][..own.size.width]
    out.copy_from(if y % 2 == own.first_line { own.line(y) } else { other.line(y) })
  }
}

fn rebuild(
  window: Window,
  plane: Plane,
  field: Int,
  sources: Sources,
  noise: u8,
  edit pixels: [u8],
) {
  require pixels.size == plane.size.pixels()

  claim is_plane_drawn(window, plane, field, :rebuild(sources), noise, pixels)

  own = window.field(plane, field)
  (before, after) = (window.field(plane, sources.before), window.field(plane, sources.after))
  (filler, witness) = (window.field(plane, sources.filler), window.field(plane, sources.witness))
  for y in 0..own.size.height {
    invariant is_drawn_above(y, window, plane, field, :rebuild(sources), noise, pixels)

    edit out = pixels[y * own.size.width..][..own.size.width]
    if y % 2 == own.first_line {
      out.copy_from(own.line(y))
      continue
    }

    (up, down) = neighbors(y, own.size.height)
    around = Surroundings {
      above: Neighbor { now: own.line(up), before: before.line(up), after: after.line(up) },
      below: Neighbor { now: own.line(down), before: before.line(down), after: after.line(down) },
      captured: filler.line(y),
      witness: witness.line(y),
    }

    fill_line(around, Tolerance { noise }, edit out)
    prove every x in 0..out.size {
      is_right(window, plane, field, :rebuild(sources), noise, x, y, out[x])
    }
  }
}

fn interpolate(window: Window, plane: Plane, field: Int, edit pixels: [u8]) {
  require pixels.size == plane.size.pixels()

  claim is_plane_drawn(window, plane, field, :interpolate, 0, pixels)

  own = window.field(plane, field)
  for y in 0..own.size.height {
    invariant is_drawn_above(y, window, plane, field, :interpolate, 0, pixels)

    edit out = pixels[y * own.size.width..][..own.size.width]
    if y % 2 == own.first_line {
      out.copy_from(own.line(y))
      continue
    }

    (up, down) = neighbors(y, own.size.height)
    fill.interpolate(own.line(up), own.line(down), edit out)
  }
}
