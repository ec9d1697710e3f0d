// The plain version, which the program has to match byte for byte. It holds the whole clip, works
// a pixel at a time in exact arithmetic, and shares no code with the program.

pub data Clip { bytes: [u8], width: Int, height: Int, is_top_first: Bool, noise: Int }

fn Clip.fields(self) -> Int { @bytes.size / (@width * @height) * 2 }

fn Clip.has_line(self, field: Int, y: Int) -> Bool {
  (y + field) % 2 == if @is_top_first { 0 } else { 1 }
}

fn Clip.pixel(self, field: Int, x: Int, y: Int) -> Int {
  require @has_line(field, y)

  @bytes[(field / 2 * @height + y) * @width + x]
}

fn Clip.lines_around(self, y: Int) -> (Int, Int) {
  if y == 0 { (1, 1) } else if y == @height - 1 { (y - 1, y - 1) } else { (y - 1, y + 1) }
}

fn mean(a: Int, b: Int) -> Int { (a + b + 1) / 2 }

fn Clip.interpolated(self, field: Int, x: Int, y: Int) -> Int {
  (up, down) = @lines_around(y)
  above = @pixel(field, x, up)
  below = @pixel(field, x, down)
  if x < 3 or x >= @width - 3 { return mean(above, below) }

  var best = 0, least = 1000
  for slope in [0, -1, 1, -2, 2] {
    left = (@pixel(field, x + slope - 1, up) - @pixel(field, x - slope - 1, down)).abs()
    middle = (@pixel(field, x + slope, up) - @pixel(field, x - slope, down)).abs()
    right = (@pixel(field, x + slope + 1, up) - @pixel(field, x - slope + 1, down)).abs()
    mismatch = mean(mean(left, right), middle) + 4 * slope.abs()
    if mismatch < least { (best, least) = (slope, mismatch) }
  }

  value = mean(@pixel(field, x + best, up), @pixel(field, x - best, down))
  value.clamp(min(above, below), max(above, below))
}

// The scene is the fields from `first` to `last`.
fn Clip.rebuilt(self, field: Int, first: Int, last: Int, x: Int, y: Int) -> Int {
  guess = @interpolated(field, x, y)
  if last - first < 2 { return guess }

  filler = if field < last { field + 1 } else { field - 1 }
  witness = if field == first { field + 3 } else if field == last { field - 3 } else { field - 1 }
  captured = @pixel(filler, x, y)
  var motion = if first <= witness <= last { (captured - @pixel(witness, x, y)).abs() } else { 0 }

  (up, down) = @lines_around(y)
  for other in [field - 2, field + 2] {
    if other < first or other > last { continue }
    for line in [up, down] {
      motion = max(motion, (@pixel(field, x, line) - @pixel(other, x, line)).abs())
    }
  }

  leeway = 2 * max(motion - @noise, 0)
  guess.clamp(captured - leeway, captured + leeway)
}

// How much the fields on either side of this one differ. The clip's first and last have none.
fn Clip.change(self, field: Int) -> Int? {
  if field == 0 or field == @fields() - 1 { return none }

  var total = 0
  for y in 0..@height {
    if @has_line(field, y) { continue }
    for x in 0..@width {
      total += (@pixel(field - 1, x, y) - @pixel(field + 1, x, y)).abs()
    }
  }

  total
}

// The changes of those of `fields` that have one.
fn known(changes: [Int?], fields: [Int]) -> List<Int> {
  fields.filter_map(field => if 0 <= field < changes.size { changes[field] } else { none })
}

fn Clip.is_cut_before(self, changes: [Int?], field: Int) -> Bool {
  across = known(changes, [field - 1, field])
  sides = [known(changes, [field - 3, field - 2]), known(changes, [field + 1, field + 2])]
  least = 8 * (@width * @height / 2)
  across.size > 0 and sides.any(side => {
    side.size == 2 and across.all(jump => side.all(pace => jump >= 2 * pace + least))
  })
}

// The first and last field of each scene.
fn Clip.scenes(self) -> List<(Int, Int)> {
  changes = List.filled_by(@fields(), field => @change(field))
  var scenes = List<(Int, Int)>(), first = 0
  for field in 0..@fields() {
    if field == @fields() - 1 or @is_cut_before(changes, field + 1) {
      scenes.push((first, field))
      first = field + 1
    }
  }

  scenes
}

fn Clip.draw(self, field: Int, missing: fn(Int, Int) -> Int) -> List<u8> {
  var frame = List<u8>()
  for y in 0..@height {
    for x in 0..@width {
      frame.push(u8(if @has_line(field, y) { @pixel(field, x, y) } else { missing(x, y) }))
    }
  }

  frame
}

pub fn repair(clip: Clip) -> List<u8> {
  var out = List<u8>()
  for (first, last) in clip.scenes() {
    for field in first..=last {
      if field % 2 == 1 { continue }
      out.append(clip.draw(field, (x, y) => clip.rebuilt(field, first, last, x, y)))
    }
  }

  out
}
