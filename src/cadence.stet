// Recognizes the repeating patterns in which film pictures are spread over fields.
//
// Every pattern is tried at once. A pattern's score at a field is the sum of the clues that agree
// with it, in both directions, as far as a cut or a clue that contradicts it, less what that
// costs.
import ./survey { Clue }
import ./video { Scene }

// How many later fields count toward a score. Earlier ones count without limit, so a pattern that's
// established lasts through any pause.
pub const fields_ahead = 100

// A pattern is established by this score, which takes about five frames of motion.
const established = 8

// A lean contradicts every pattern if this many fields on each side of it lean too.
const lean_reach = 4

// What something small shows is weighed with the clues of this many fields on each side.
const hint_reach = 24

// A cycle has a character for each field, and each picture is in brackets: `(` is its first field,
// `)` is its last, and `=` is one between them. On a tie, the earlier row wins.
//
// Where `repeats_vouch`, the repeated fields are close enough together to show by themselves that
// the pictures between them are whole.
pub table Cadence | title: Str | cycle: Str                  | repeats_vouch: Bool {
  even            | "2:2"      | "()"                        | false
  ntsc            | "3:2"      | "(=)()"                     | true
  advanced        | "2:3:3:2"  | "()(=)(=)()"                | true
  euro            | "24-in-25" | "(=)()()()()()()()()()()()" | false
}

// A field's place in its picture.
pub type Role = first | middle | last

// A cadence, and the place in its cycle that field 0 would have.
pub data Pattern { cadence: Cadence, phase: u8 }

const patterns: List<Pattern> = Cadence.all.flat_map(cadence => {
  List.filled_by(cadence.cycle.size, phase => Pattern { cadence, phase: u8(phase) })
})

// Which film picture a field is from. It's worked out from each cadence's name, and not from its
// cycle, so that a slip in the table can't be proved.
pub spec fn Pattern.picture(self, field: Int) -> Int {
  n = field + @phase
  match @cadence {
    :even => n.floor_div(2)
    :ntsc => 2 * n.floor_div(5) + if n.floor_mod(5) < 3 { 0 } else { 1 }
    :advanced => 4 * n.floor_div(10) + (n.floor_mod(10) + 1) / 3
    :euro => 12 * n.floor_div(25) + max(n.floor_mod(25) - 1, 0) / 2
  }
}

pub spec fn Pattern.joins(self, field: Int, other: Int) -> Bool {
  @picture(field) == @picture(other)
}

pub fn Pattern.role(self, field: Int) -> Role {
  require field >= 0

  claim (result is :first) == not @joins(field, field - 1)
  claim (result is :last) == not @joins(field, field + 1)

  match @cadence.cycle[(field + @phase) % @cadence.cycle.size] {
    '(' => :first
    ')' => :last
    else => :middle
  }
}

// The field that completes this one's picture, which may be outside the scene.
pub fn Pattern.partner(self, field: Int, scene: Scene) -> Int {
  claim (result - field).abs() == 1 and @joins(field, result)

  match @role(field) {
    :first => field + 1
    :middle => if scene.has(field + 1) { field + 1 } else { field - 1 }
    :last => field - 1
  }
}

// Whether a frame that starts with this field shows the same picture as the frame before it.
pub fn Pattern.repeats_frame(self, field: Int) -> Bool {
  claim result == (field >= 2 and @joins(field, field - 2))

  field >= 2 and @role(field - 1) is :middle
}

// The frames from field `start` until the pattern repeats, and at least two of them. Each field has
// its picture's letter, as in "AA BB BC CD DD".
pub fn Pattern.letters(self, start: Int) -> Text {
  cycle = @cadence.cycle.size
  var text = "", letter: u8 = 'A'
  for n in 0..if cycle % 2 == 0 { max(cycle, 4) } else { 2 * cycle } {
    if n > 0 and n % 2 == 0 { text.push(' ') }
    text.add("{Char(letter)}")
    if @role(start + n) is :last { letter += 1 }
  }

  text
}

type Fit = agrees(points: Int) | doubtful | contradicts

table fit(role: Role, clue: Clue) -> Fit {
  :middle | :repeat                         => :agrees(2)
  _       | :repeat                         => :doubtful
  _       | :calm                           => :agrees(0)
  :middle | _                               => :contradicts
  :first  | :fits_later or :hints_later     => :agrees(1)
  :last   | :fits_earlier or :hints_earlier => :agrees(1)
  _       | :fits_earlier or :fits_later    => :contradicts
  _       | :differ or :stirs               => :agrees(0)
  _       | _                               => :doubtful
}

// Returns none if the field contradicts the pattern.
fn Pattern.points(self, clues: [Clue], field: Int, scene: Scene) -> Int? {
  if clues[field] is :calm { return 0 }  // Most are, and the role takes a division to find.

  match fit(@role(field), clues[field]) {
    :agrees(points) => points
    :doubtful => if @is_excused(clues, field, scene) { 0 } else { none }
    :contradicts => none
  }
}

// Whether the fields around a doubtful one let the pattern go on.
fn Pattern.is_excused(self, clues: [Clue], field: Int, scene: Scene) -> Bool {
  match clues[field] {
    :repeat => not is_amid_scroll(clues, field, scene)
    :leans_earlier | :leans_later => {
      is_toward_partner = (clues[field] is :leans_later) == (@role(field) is :first)
      (is_toward_partner and not is_amid_leans(clues, field, scene))
        or @is_vouched_for(clues, field, scene)
    }
    :torn => @is_vouched_for(clues, field, scene)
    else => @is_vouched_for(clues, field, scene) or @is_outvoted(clues, field, scene)
  }
}

// A thin line that comes and goes can give a wrong hint. It's overruled unless over a fifth of the
// other clues to the pairing near it are against the pattern too.
fn Pattern.is_outvoted(self, clues: [Clue], field: Int, scene: Scene) -> Bool {
  var agreeing = 0, against = 0
  nearby = near(field, scene)
  for at in nearby.first..nearby.end {
    is_vote = clues[at].is_hint() or clues[at] is :fits_earlier | :fits_later | :torn
    if at == field or not is_vote { continue }
    if fit(@role(at), clues[at]) is :agrees(_) { agreeing += 1 } else { against += 1 }
  }

  agreeing >= 4 * against
}

// Something small, such as a mouth, can keep time with a pattern by chance for a second or so, and
// looks like a repeat when it turns back. So near it, a pattern that breaks off has more to prove.
fn cost_of_contradiction(clues: [Clue], field: Int, scene: Scene) -> Int {
  nearby = near(field, scene)
  is_small = clues[nearby.first..nearby.end].any(clue => clue is :stirs or clue.is_hint())
  if is_small { 2 * established } else { 0 }
}

fn near(field: Int, scene: Scene) -> Scene {
  Scene { first: max(field - hint_reach, scene.first), end: min(field + hint_reach + 1, scene.end) }
}

// Film leans now and then. Video can lean by turns for as long as it moves, just as 2:2 would.
fn is_amid_leans(clues: [Clue], field: Int, scene: Scene) -> Bool {
  every at in field - lean_reach..=field + lean_reach {
    scene.has(at) and clues[at] is :leans_earlier | :leans_later
  }
}

// A scroll has nothing but its repeats to show that the pattern has changed. Nor has faint motion.
fn is_amid_scroll(clues: [Clue], field: Int, scene: Scene) -> Bool {
  [field - 2, field - 1, field + 1, field + 2].all(at => scene.has(at) and clues[at] is :differ)
}

// Very fine detail looks striped however it's paired, and in a tilt it can lean either way. It's
// still film if the nearest middle field on one side is a repeat, and the one on the other side is
// no evidence against that.
fn Pattern.is_vouched_for(self, clues: [Clue], field: Int, scene: Scene) -> Bool {
  claim if result { @cadence.repeats_vouch }

  if not @cadence.repeats_vouch { return false }

  before = @nearest_middle(clues, field, -1, scene)
  after = @nearest_middle(clues, field, 1, scene)
  (before is :repeat and after is :repeat | :calm) or (before is :calm and after is :repeat)
}

fn Pattern.nearest_middle(self, clues: [Clue], field: Int, step: Int, scene: Scene) -> Clue {
  for distance in 1..@cadence.cycle.size {
    at = field + step * distance
    if not scene.has(at) { break }
    if @role(at) is :middle { return clues[at] }
  }

  :calm
}

fn Pattern.score_from(self, clues: [Clue], start: Int, scene: Scene) -> Int {
  var score = 0
  for field in start..scene.end {
    score += @points(clues, field, scene)
      else return score - cost_of_contradiction(clues, field, scene)
  }

  score
}

fn Pattern.allows(self, clues: [Clue], field: Int, scene: Scene) -> Bool {
  not scene.has(field) or @points(clues, field, scene) is not none
}

// Keeps each pattern's score over the fields that have passed.
pub type Tracker { scores: List<Int> = List.filled(patterns.size, 0), fields_passed: Int = 0 }

pub fn Tracker.new() -> Tracker { Tracker {} }

// The best established pattern that neither `field` nor its partner contradicts. Fields have to be
// asked about in order.
pub fn Tracker.pattern_at(edit self, clues: [Clue], field: Int, scene: Scene) -> Pattern? {
  require @fields_passed <= field, scene.has(field), 0 <= scene.first, scene.end <= clues.size

  // Two fields are never paired if either one was measured to go with its other neighbor. Only
  // close repeats can overrule a lean.
  claim if result is some(pattern) {
    partner = pattern.partner(field, scene)
    if scene.has(partner) {
      (first, second) = (clues[min(field, partner)], clues[max(field, partner)])
      first is not :fits_earlier
        and second is not :fits_later
        and if first is :leans_earlier or second is :leans_later { pattern.cadence.repeats_vouch }
    }
  }

  // A frame only counts as a repeat if its first field was measured to be like the last frame's.
  claim if result is some(pattern) and pattern.joins(field, field - 2) and scene.has(field - 2) {
    clues[field - 1] is :repeat | :calm
  }

  in_view = Scene { first: scene.first, end: min(scene.end, field + fields_ahead + 1) }
  @pass_until(clues, field, in_view)

  var best: Pattern? = none, to_beat = established - 1
  for index, pattern in patterns {
    if not pattern.allows(clues, field, in_view) { continue }
    if not pattern.allows(clues, pattern.partner(field, in_view), in_view) { continue }

    score = @scores[index] + pattern.score_from(clues, field, in_view)
    if score > to_beat { (best, to_beat) = (pattern, score) }
  }

  best
}

fn Tracker.pass_until(edit self, clues: [Clue], end: Int, scene: Scene) {
  if @fields_passed <= scene.first {
    @scores.fill(0)
    @fields_passed = scene.first
  }

  for field in @fields_passed..end {
    cost = cost_of_contradiction(clues, field, scene)
    for index, edit score in @scores {
      score = if patterns[index].points(clues, field, scene) is some(n) { score + n } else { -cost }
    }
  }

  @fields_passed = end
}
