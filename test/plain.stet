// The plain version, whose frames, log and times the program has to match byte for byte. It holds
// the whole clip, works a pixel at a time in exact arithmetic, and shares no code with the program.

pub data Clip {
  bytes: [u8],
  width: Int,
  height: Int,
  is_top_first: Bool,
  noise: Int,
  drops_repeats: Bool,
}

// One color plane of each frame in turn.
pub data Color { bytes: List<u8>, width: Int, height: Int }

fn Clip.fields(self) -> Int { @bytes.size / (@width * @height) * 2 }

fn Clip.has_line(self, field: Int, y: Int) -> Bool {
  (y + field) % 2 == if @is_top_first { 0 } else { 1 }
}

fn Clip.pixel(self, field: Int, x: Int, y: Int) -> Int {
  require @has_line(field, y)

  @bytes[(field / 2 * @height + y) * @width + x]
}

fn Clip.lines_around(self, y: Int) -> (Int, Int) {
  if y == 0 { (1, 1) } else if y == @height - 1 { (y - 1, y - 1) } else { (y - 1, y + 1) }
}

fn mean(a: Int, b: Int) -> Int { (a + b + 1) / 2 }

fn Clip.interpolated(self, field: Int, x: Int, y: Int) -> Int {
  (up, down) = @lines_around(y)
  above = @pixel(field, x, up)
  below = @pixel(field, x, down)
  if x < 3 or x >= @width - 3 { return mean(above, below) }

  var best = 0, least = 1000
  for slope in [0, -1, 1, -2, 2] {
    left = (@pixel(field, x + slope - 1, up) - @pixel(field, x - slope - 1, down)).abs()
    middle = (@pixel(field, x + slope, up) - @pixel(field, x - slope, down)).abs()
    right = (@pixel(field, x + slope + 1, up) - @pixel(field, x - slope + 1, down)).abs()
    mismatch = mean(mean(left, right), middle) + 4 * slope.abs()
    if mismatch < least { (best, least) = (slope, mismatch) }
  }

  value = mean(@pixel(field, x + best, up), @pixel(field, x - best, down))
  value.clamp(min(above, below), max(above, below))
}

// The scene is the fields from `first` to `last`.
fn Clip.rebuilt(self, field: Int, first: Int, last: Int, x: Int, y: Int) -> Int {
  guess = @interpolated(field, x, y)
  if last - first < 2 { return guess }

  filler = if field < last { field + 1 } else { field - 1 }
  witness = if field == first { field + 3 } else if field == last { field - 3 } else { field - 1 }
  captured = @pixel(filler, x, y)
  var motion = if first <= witness <= last { (captured - @pixel(witness, x, y)).abs() } else { 0 }

  (up, down) = @lines_around(y)
  for other in [field - 2, field + 2] {
    if other < first or other > last { continue }
    for line in [up, down] {
      motion = max(motion, (@pixel(field, x, line) - @pixel(other, x, line)).abs())
    }
  }

  leeway = 2 * max(motion - @noise, 0)
  guess.clamp(captured - leeway, captured + leeway)
}

// How much the fields on either side of this one differ. The clip's first and last have none.
fn Clip.change(self, field: Int) -> Int? {
  if field == 0 or field == @fields() - 1 { return none }

  var total = 0
  for y in 0..@height {
    if @has_line(field, y) { continue }
    for x in 0..@width {
      total += (@pixel(field - 1, x, y) - @pixel(field + 1, x, y)).abs()
    }
  }

  total
}

// The changes of those of `fields` that have one.
fn known(changes: [Int?], fields: [Int]) -> List<Int> {
  fields.filter_map(field => if 0 <= field < changes.size { changes[field] } else { none })
}

fn Clip.is_cut_before(self, changes: [Int?], field: Int) -> Bool {
  across = known(changes, [field - 1, field])
  sides = [known(changes, [field - 3, field - 2]), known(changes, [field + 1, field + 2])]
  least = 8 * (@width * @height / 2)
  across.size > 0 and sides.any(side => {
    side.size == 2 and across.all(jump => side.all(pace => jump >= 2 * pace + least))
  })
}

// The first and last field of each scene.
fn Clip.scenes(self, changes: [Int?]) -> List<(Int, Int)> {
  var scenes = List<(Int, Int)>(), first = 0
  for field in 0..@fields() {
    if field == @fields() - 1 or @is_cut_before(changes, field + 1) {
      scenes.push((first, field))
      first = field + 1
    }
  }

  scenes
}

// With two fields woven together, the least of the three steps down a column from line `y`, if they
// go up and down by turns. Otherwise it's 0 or less.
fn Clip.zigzag(self, field: Int, other: Int, x: Int, y: Int) -> Int {
  var woven = [0; 4]
  for n in 0..4 {
    woven[n] = @pixel(if @has_line(field, y + n) { field } else { other }, x, y + n)
  }

  [a, b, c, d] = woven
  max(min(b - a, min(b - c, d - c)), min(a - b, min(c - b, c - d)))
}

// The stripes that `field` would have if it were woven with `other`, counted only where that
// differs from `rival`.
fn Clip.combing(self, field: Int, other: Int, rival: Int) -> Int {
  var total = 0
  for y in 1..@height - 3 {
    if @has_line(field, y) { continue }
    for x in 0..@width {
      var motion = 255
      for line in [y, y + 2] {
        motion = min(motion, (@pixel(other, x, line) - @pixel(rival, x, line)).abs())
      }

      if motion <= @noise { continue }

      depth = max(@zigzag(field, other, x, y - 1), @zigzag(field, other, x, y))
      total += max(min(depth - @noise / 2, motion - @noise), 0)
    }
  }

  total
}

// How far the inner lines of `other` are from the lines of `field` that are `step` below them.
fn Clip.distance(self, other: Int, field: Int, step: Int) -> Int {
  var total = 0
  for y in 1..@height - 1 {
    if @has_line(field, y) { continue }
    for x in 0..@width {
      total += (@pixel(other, x, y) - @pixel(field, x, y + step)).abs()
    }
  }

  total
}

// Whether `other` copies the lines of `field`, while the opposite neighbor lies between them.
fn Clip.is_scrolling(self, field: Int, other: Int) -> Bool {
  to_other = [-1, 1].map(step => @distance(other, field, step)).sorted()
  to_opposite = [-1, 1].map(step => @distance(2 * field - other, field, step)).sorted()
  to_other[1] > 2 * to_other[0]
    and to_opposite[1] <= 2 * to_opposite[0]
    and 4 * to_opposite[1] <= 5 * to_other[1]
}

// How far a pixel of `field` is outside the range of those above and below it in `other`.
fn Clip.stands_out(self, field: Int, other: Int, x: Int, y: Int) -> Int {
  level = @pixel(field, x, y)
  (above, below) = (@pixel(other, x, y - 1), @pixel(other, x, y + 1))
  (level - level.clamp(min(above, below), max(above, below))).abs()
}

// How much more the pixels of `field` and the one before it stand out when those two are woven than
// when either is woven with its other neighbor.
fn Clip.seam(self, field: Int) -> Int {
  var total = 0
  for y in 1..@height - 1 {
    (own, other) = if @has_line(field, y) { (field, field - 1) } else { (field - 1, field) }
    for x in 0..@width {
      if @stands_out(own, other, x, y) <= @noise { continue }

      otherwise =
        max(@stands_out(own, 2 * own - other, x, y), @stands_out(2 * other - own, other, x, y))
      total += max(@stands_out(own, other, x, y) - otherwise - @noise, 0)
    }
  }

  total
}

// How much nearer `other` is to the lines of `field` below it than to those above it.
fn Clip.sag(self, other: Int, field: Int) -> Int {
  @distance(other, field, -1) - @distance(other, field, 1)
}

// All that's added up over a field that has another on each side of it.
data Sums { change: Int, motion: Int, broad_motion: Int, earlier: Int, later: Int }

fn Clip.sums(self, field: Int) -> Sums? {
  change = try @change(field)
  var motions = List.filled(@height, 0)
  for y in 0..@height {
    if @has_line(field, y) { continue }
    for x in 0..@width {
      motions[y] += max((@pixel(field - 1, x, y) - @pixel(field + 1, x, y)).abs() - @noise, 0)
    }
  }

  Sums {
    change,
    motion: motions.sum(),
    broad_motion: motions.sorted()[..@height - 1].sum(),
    earlier: @combing(field, field - 1, field + 1),
    later: @combing(field, field + 1, field - 1),
  }
}

fn of(sums: [Sums?], field: Int) -> Sums { sums[field] else panic("it's between two fields") }

fn Clip.floor(self) -> Int { @width * @height / 2 / 256 + 16 }

fn Clip.is_combed(self, own: Sums) -> Bool {
  [own.earlier, own.later].any(teeth => teeth >= @floor() and 16 * teeth >= own.motion)
}

fn Clip.is_repeat(self, sums: [Sums?], field: Int) -> Bool {
  own = of(sums, field)
  around = [field - 1, field + 1].filter_map(other => sums[other])
  if own.earlier >= @floor() or own.later >= @floor() or around.is_empty() { return false }

  moving = [-3, -2, -1, 1, 2, 3].map(step => {
    0 <= field + step < sums.size
      and sums[field + step] is some(other)
      and other.broad_motion >= 16 * own.motion + 32
  })

  lasts = not moving[..3].has(false) or not moving[3..].has(false)
  (lasts and around.all(other => other.broad_motion >= 16 * own.motion + 32))
    or around.all(other => other.motion > 16 * own.motion - 32 and other.change > 4 * own.change)
}

type Clue =
  | nothing
  | repeat
  | goes_with(other: Int, is_clear: Bool)
  | goes_with_just_one
  | goes_with_neither
  | stirs
  | hint(other: Int?)

fn Clip.combed_clue(self, own: Sums, field: Int) -> Clue {
  (fewer, more) = (min(own.earlier, own.later), max(own.earlier, own.later))
  if more < 2 * fewer { return :goes_with_neither }

  other = if own.earlier < own.later { field - 1 } else { field + 1 }
  if @is_scrolling(field, other) { return :goes_with_just_one }

  // A whole frame has to look whole in the other field order too.
  if field >= 3 and other / 2 == field / 2 and other < field {
    in_frame = @combing(field, other, field - 3)
    if in_frame >= @floor() and 2 * in_frame > @combing(field, field - 3, other) {
      return :goes_with_neither
    }
  }

  :goes_with(other, more >= 4 * fewer)
}

// Whether one neighbor clearly doesn't go with this field, and the other is much the same as it.
fn Clip.is_out_of_place(self, sums: [Sums?], field: Int, first: Int, last: Int) -> Bool {
  [field - 1, field + 1].any(other => {
    if other == first or other == last { return false }
    neighbor = of(sums, other)
    @is_combed(neighbor)
      and @combed_clue(neighbor, other) == :goes_with(2 * other - field, true)
      and max(neighbor.earlier, neighbor.later) > 4 * of(sums, field).motion
  })
}

fn Clip.hint(self, sums: [Sums?], field: Int) -> Clue? {
  seams = [field, field + 1].map(at => {
    own = sums[at] else return 0
    if at < 2 or own.motion < 32 or @is_combed(own) { return 0 }

    seam = @seam(at)
    tilt = (@sag(at - 1, at) - @sag(at + 1, at)).abs()
    if seam < 32 or 16 * seam < own.motion or seam < tilt { 0 } else { seam }
  })

  (fewer, more) = (min(seams[0], seams[1]), max(seams[0], seams[1]))
  if more == 0 { return none }
  if more < 2 * fewer { return :hint(none) }
  :hint(if seams[0] < seams[1] { field - 1 } else { field + 1 })
}

// The clue of a field between `first` and `last`, which are the ends of its scene.
fn Clip.clue(self, sums: [Sums?], field: Int, first: Int, last: Int) -> Clue {
  own = of(sums, field)
  if @is_combed(own) { return @combed_clue(own, field) }
  if @is_out_of_place(sums, field, first, last) { return :goes_with_neither }
  if @is_repeat(sums, field) { return :repeat }

  start = max(field - 25, first + 1)
  nearby = List.filled_by(min(field + 26, last) - start, n => start + n)
  moves = nearby.any(at => own.broad_motion >= 2 * of(sums, at).broad_motion + 32)
  if moves and @hint(sums, field) is some(hint) { return hint }
  if own.change > @noise * (@width * @height / 2) { return :goes_with_just_one }
  if moves { return :stirs }
  if 2 * own.motion >= own.change { return :nothing }

  // A field isn't still if there's a repeat 2 to 25 fields away, and all of the fields up to there,
  // but for repeats, have changed far more than it.
  for at in nearby.filter(other => (other - field).abs() >= 2 and @is_repeat(sums, other)) {
    span = List.filled_by((at - field).abs() + 1, n => min(at, field) + n)
    others = span.filter(other => not @is_repeat(sums, other))
    if others.all(other => of(sums, other).change > 4 * of(sums, at).change) {
      return :goes_with_just_one
    }
  }

  :nothing
}

// How many fields each picture of a cycle lasts.
const cadences: List<List<Int>> = [[2], [3, 2], [2, 3, 3, 2], [3, 2, 2, 2, 2, 2, 2, 2, 2, 2, 2, 2]]

// A pattern, laid over as much of one scene as can be seen from some field.
data Trial { lengths: [Int], phase: Int, clues: [Clue], first: Int, last: Int }

// The first and last field of the picture that `field` belongs to.
fn Trial.picture(self, field: Int) -> (Int, Int) {
  var start = field - (field + @phase) % @lengths.sum()
  for length in @lengths {
    if field < start + length { return (start, start + length - 1) }
    start += length
  }

  panic("a cycle's pictures cover all of its fields")
}

fn Trial.is_middle(self, field: Int) -> Bool {
  (start, end) = @picture(field)
  start < field < end
}

fn Trial.is_vouched_for(self, field: Int) -> Bool {
  if @lengths.sum() is not 5 | 10 { return false }

  var before = field, after = field
  while before >= @first and not @is_middle(before) { before -= 1 }
  while after <= @last and not @is_middle(after) { after += 1 }
  seen = [before, after].filter(at => @first <= at <= @last).map(at => @clues[at])
  seen.has(:repeat) and seen.all(clue => clue is :repeat | :nothing)
}

fn Trial.near(self, field: Int, reach: Int) -> [Clue] {
  @clues[max(field - reach, @first)..min(field + reach, @last) + 1]
}

fn Trial.pairs(self, field: Int, other: Int?) -> Bool {
  not @is_middle(field) and other is some(at) and @picture(at) == @picture(field)
}

fn Trial.is_outvoted(self, field: Int) -> Bool {
  var votes = List<Bool>()
  for at in max(field - 24, @first)..=min(field + 24, @last) {
    if at == field { continue }
    match @clues[at] {
      :goes_with(other, true) => votes.push(@pairs(at, other))
      :hint(other) => votes.push(@pairs(at, other))
      :goes_with_neither => votes.push(false)
      else => {}
    }
  }

  5 * votes.count(vote => not vote) <= votes.size
}

// None if the field contradicts the pattern.
fn Trial.points(self, field: Int) -> Int? {
  (start, end) = @picture(field)
  is_middle = start < field < end
  match @clues[field] {
    :nothing => 0
    :repeat if is_middle => 2
    :repeat => if @near(field, 2).count(clue => clue is :goes_with_just_one) == 4 {
      none
    } else {
      0
    }
    :goes_with(other, is_clear) => {
      if not is_clear and not is_middle and @is_vouched_for(field) { return 0 }

      fits = not is_middle and start <= other <= end
      leans = @near(field, 4).count(clue => clue is :goes_with(_, false))
      if fits and leans < 9 { Int(is_clear) } else { none }
    }
    :goes_with_just_one | :stirs => if is_middle { none } else { 0 }
    :hint(other) => {
      if is_middle { return none }
      if @pairs(field, other) { return 1 }
      if @is_vouched_for(field) or @is_outvoted(field) { 0 } else { none }
    }
    :goes_with_neither => if @is_vouched_for(field) { 0 } else { none }
  }
}

fn Trial.partner(self, field: Int) -> Int {
  (start, end) = @picture(field)
  if field == end or (field > start and field == @last) { field - 1 } else { field + 1 }
}

fn Trial.score(self, field: Int) -> Int {
  for needed in [field, @partner(field)] {
    if @first <= needed <= @last and @points(needed) is none { return 0 }
  }

  var score = 0
  for (start, step) in [(field, 1), (field - 1, -1)] {
    var at = start
    while @first <= at <= @last and @points(at) is some(points) {
      score += points
      at += step
    }

    if @first <= at <= @last and @near(at, 24).any(clue => clue is :stirs | :hint(_)) {
      score -= 16
    }
  }

  score
}

fn best_trial(clues: [Clue], field: Int, first: Int, last: Int) -> Trial? {
  var best: Trial? = none, best_score = 7
  for lengths in cadences {
    for phase in 0..lengths.sum() {
      trial = Trial { lengths, phase, clues, first, last: min(last, field + 100) }
      score = trial.score(field)
      if score > best_score { (best, best_score) = (trial, score) }
    }
  }

  best
}

fn Clip.draw(self, field: Int, missing: fn(Int, Int) -> Int) -> List<u8> {
  var frame = List<u8>()
  for y in 0..@height {
    for x in 0..@width {
      frame.push(u8(if @has_line(field, y) { @pixel(field, x, y) } else { missing(x, y) }))
    }
  }

  frame
}

// The letters of the pictures from `field` on, for two frames or until the pattern repeats.
fn Trial.letters(self, field: Int) -> Text {
  var frames = List<Text>(), letters = Map<(Int, Int), Char>()
  while frames.size < 2 or 2 * frames.size % @lengths.sum() != 0 {
    [first, second] = [0, 1].map(half => {
      picture = @picture(field + 2 * frames.size + half)
      letters.get_or_insert(picture, Char('A' + u8(letters.size)))
    }) else panic("a frame has two fields")

    frames.push("{first}{second}")
  }

  frames.join(" ")
}

// What was done with one frame. It has a trial only if it was woven.
data Entry { frame: Int, how: Str, trial: Trial?, is_dropped: Bool }

fn counted(count: Int, noun: Str) -> Text {
  if count == 1 { "1 {noun}" } else { "{count} {noun}s" }
}

fn dropped(entries: [Entry]) -> Text {
  count = entries.count(entry => entry.is_dropped)
  if count == 0 { "" } else { ", {counted(count, "repeat")} dropped" }
}

fn stretch_line(entries: [Entry]) -> Text {
  first = entries[0]
  last = entries[entries.size - 1]
  var line = "  frame {first.frame}: {first.how}"
  if entries.size > 1 { line = "  frames {first.frame}-{last.frame}: {first.how}" }
  if first.trial is some(trial) {
    title = match trial.lengths.sum() {
      2 => "2:2"
      5 => "3:2"
      10 => "2:3:3:2"
      else => "24-in-25"
    }

    line.add(", {title} pattern {trial.letters(2 * first.frame)}")
  }

  "{line}{dropped(entries)}\n"
}

// The lines of the log for a scene that starts with field `first`.
fn scene_log(number: Int, first: Int, entries: [Entry]) -> Text {
  place = if first % 2 == 0 { "before" } else { "between the fields of" }
  var log = "scene {number}, cut {place} frame {first / 2}\n"
  if first == 0 { log = "scene {number}, from the start\n" }

  stretches = entries.chunks_by(entry => (entry.how, entry.trial?.lengths, entry.trial?.phase))
  for stretch in stretches { log.add(stretch_line(stretch)) }
  log
}

// Returns the output and the log. The clip is the brightness, and decides everything. In the
// output, each frame's colors follow its brightness.
pub fn repair(clip: Clip, colors: [Color] = []) -> (List<u8>, Text) {
  var planes: List<Clip> = [clip]
  for color in colors {
    planes.push(Clip { ..clip, bytes: color.bytes, width: color.width, height: color.height })
  }

  changes = List.filled_by(clip.fields(), field => clip.change(field))
  sums = List.filled_by(clip.fields(), field => clip.sums(field))
  var clues = List<Clue>()
  for (first, last) in clip.scenes(changes) {
    for field in first..=last {
      clues.push(if first < field < last { clip.clue(sums, field, first, last) } else { :nothing })
    }
  }

  var out = List<u8>(), log = "", entries = List<Entry>(), scenes = 0
  for (first, last) in clip.scenes(changes) {
    var previous: Trial? = none
    for field in first..=last {
      if field % 2 == 1 { continue }
      trial = best_trial(clues, field, first, last)
      is_dropped = clip.drops_repeats
        and trial is some(now)
        and previous is some(before)
        and (now.lengths, now.phase) == (before.lengths, before.phase)
        and now.picture(field) == now.picture(field - 2)
      previous = trial

      frame = field / 2
      if trial?.partner(field) is some(partner) and first <= partner <= last {
        entries.push(Entry { frame, how: "re-paired", trial, is_dropped })
        if not is_dropped {
          for plane in planes {
            out.append(plane.draw(field, (x, y) => plane.pixel(partner, x, y)))
          }
        }
      } else {
        how = if trial is none {
          "rebuilt, no pattern"
        } else {
          "rebuilt, the other half of the picture was cut off"
        }

        entries.push(Entry { frame, how, trial: none, is_dropped: false })
        for plane in planes {
          out.append(plane.draw(field, (x, y) => plane.rebuilt(field, first, last, x, y)))
        }
      }
    }

    // A scene that's just a frame's second field isn't shown, and isn't logged.
    in_scene = entries[(first + 1) / 2..]
    if in_scene.is_empty() { continue }
    scenes += 1
    log.add(scene_log(scenes, first, in_scene))
  }

  woven = entries.count(entry => entry.trial is not none)
  log.add("{counted(entries.size, "frame")} read: {woven} re-paired, ")
  log.add("{entries.size - woven} rebuilt{dropped(entries)}\n")
  (out, log)
}

// The times of the frames that a log tells of, if `n` input frames last `d` seconds.
pub fn times(log: Str, n: Int, d: Int) -> Text {
  var text = "# timestamp format v2\n"
  for line in log.lines() {
    (span, some(how)) = line.cut(':') else continue
    if not span.starts_with("  frame") { continue }

    ends = span.split_in(ascii_set(" -")).filter_map(word => word.to_int())
    covered = ends[ends.size - 1] - ends[0] + 1

    // The only plain number after the colon is the count of repeats that were dropped.
    written = covered - how.words().filter_map(word => word.to_int()).sum()
    for k in 0..written {
      above = i128(ends[0] * written + k * covered) * d * 1_000_000
      below = i128(written) * n
      digits = "{(2 * above + below) / (2 * below)}".pad_start(4, '0')
      text.add("{digits[..digits.size - 3]}.{digits[digits.size - 3..]}\n")
    }
  }

  text
}
