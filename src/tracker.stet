// Finds the pattern that the clues of a scene establish.
//
// Every pattern is tried at once. A pattern's score at a field is the sum of the clues that agree
// with it, in both directions, as far as a cut or a clue that contradicts it, less what that
// costs.
import ./cadence { Pattern, Role, patterns }
import ./survey { Clue }
import ./video { Scene }

// How many later fields count toward a score. Earlier ones count without limit, so a pattern that's
// established lasts through any pause.
pub const fields_ahead = 100

// A pattern is established by this score, which takes about five frames of motion.
const established = 8

// Even a lean the right way needs repeats to vouch for it, if this many fields on each side lean.
const lean_reach = 4

// A wrong hint is put to the vote of this many fields on each side. It's overruled if
// `votes_to_overrule` agree with the pattern for each one that doesn't.
const vote_reach = 24
const votes_to_overrule = 4

// Something small, such as a mouth, can keep time with a pattern by chance for a second or so, and
// looks like a repeat when it turns back. So within this many fields of it, a pattern that breaks
// off has more to prove.
const small_motion_reach = 24
const cost_near_small_motion = 2 * established

// The clues that may be looked at, which are those of the fields from `first` up to `end`. They're
// all in one scene.
data View { clues: [Clue], first: Int, end: Int }

fn View.has(self, field: Int) -> Bool { @first <= field < @end }

fn View.around(self, field: Int, reach: Int) -> View {
  View { clues: @clues, first: max(field - reach, @first), end: min(field + reach + 1, @end) }
}

// What a clue does to a pattern. A doubt contradicts it too, unless the fields around excuse it.
type Fit = agrees(points: Int) | doubtful(Doubt) | contradicts

type Doubt =
  | stray_repeat   // a repeat where none is due
  | right_lean     // a lean toward the field's partner
  | wrong_stripes  // a lean away from it, or a torn field
  | wrong_hint     // a hint that isn't toward it

table fit(role: Role, clue: Clue) -> Fit {
  _       | :calm                                   => :agrees(0)
  :middle | :repeat                                 => :agrees(2)
  :middle | _                                       => :contradicts
  _       | :repeat                                 => :doubtful(:stray_repeat)
  _       | :differ or :stirs                       => :agrees(0)
  :first  | :fits_later or :hints_later             => :agrees(1)
  :last   | :fits_earlier or :hints_earlier         => :agrees(1)
  :first  | :leans_later                            => :doubtful(:right_lean)
  :last   | :leans_earlier                          => :doubtful(:right_lean)
  _       | :fits_earlier or :fits_later            => :contradicts
  _       | :leans_earlier or :leans_later or :torn => :doubtful(:wrong_stripes)
  _       | :hints_earlier or :hints_later          => :doubtful(:wrong_hint)
  _       | :hints_neither                          => :doubtful(:wrong_hint)
}

fn View.excuses(self, doubt: Doubt, pattern: Pattern, field: Int) -> Bool {
  match doubt {
    :stray_repeat => not @is_amid_scroll(field)
    :right_lean => not @is_amid_leans(field) or @is_vouched_for(pattern, field)
    :wrong_stripes => @is_vouched_for(pattern, field)
    :wrong_hint => @is_vouched_for(pattern, field) or @is_outvoted(pattern, field)
  }
}

// Whether a clue has a say on a wrong hint near it. It's for a pattern if it `agrees` with it.
table has_vote(clue: Clue) -> Bool {
  :fits_earlier or :fits_later or :torn            => true
  :hints_earlier or :hints_later or :hints_neither => true
  :leans_earlier or :leans_later                   => false
  :calm or :repeat or :differ or :stirs            => false
}

// Whether a clue makes a contradiction near it cost more.
fn shows_small_motion(clue: Clue) -> Bool {
  clue is :stirs | :hints_earlier | :hints_later | :hints_neither
}

// Returns none if the field contradicts the pattern. It's in the innermost loop, where a call would
// double the time that scoring takes.
inline fn View.points(self, pattern: Pattern, field: Int) -> Int? {
  if @clues[field] is :calm { return 0 }  // Most are, and the role takes a division to find.

  match fit(pattern.role(field), @clues[field]) {
    :agrees(points) => points
    :doubtful(doubt) => if @excuses(doubt, pattern, field) { 0 } else { none }
    :contradicts => none
  }
}

// A scroll has nothing but its repeats to show that the pattern has changed. Nor has faint motion.
fn View.is_amid_scroll(self, field: Int) -> Bool {
  [field - 2, field - 1, field + 1, field + 2].all(at => @has(at) and @clues[at] is :differ)
}

// Film leans now and then. Video can lean by turns for as long as it moves, just as 2:2 would.
fn View.is_amid_leans(self, field: Int) -> Bool {
  every at in field - lean_reach..=field + lean_reach {
    @has(at) and @clues[at] is :leans_earlier | :leans_later
  }
}

// Very fine detail looks striped however it's paired, and in a tilt it can lean either way. It's
// still film if the nearest middle field on one side is a repeat, and the one on the other side is
// no evidence against that.
fn View.is_vouched_for(self, pattern: Pattern, field: Int) -> Bool {
  claim if result { pattern.cadence.repeats_vouch }

  if not pattern.cadence.repeats_vouch { return false }

  before = @nearest_middle(pattern, field, -1)
  after = @nearest_middle(pattern, field, 1)
  (before is :repeat and after is :repeat | :calm) or (before is :calm and after is :repeat)
}

fn View.nearest_middle(self, pattern: Pattern, field: Int, step: Int) -> Clue {
  for distance in 1..pattern.cadence.cycle.size {
    at = field + step * distance
    if not @has(at) { break }
    if pattern.role(at) is :middle { return @clues[at] }
  }

  :calm
}

// A thin line that comes and goes can give a wrong hint.
fn View.is_outvoted(self, pattern: Pattern, field: Int) -> Bool {
  var agreeing = 0, against = 0
  voters = @around(field, vote_reach)
  for at in voters.first..voters.end {
    if at == field or not has_vote(@clues[at]) { continue }
    if fit(pattern.role(at), @clues[at]) is :agrees(_) { agreeing += 1 } else { against += 1 }
  }

  agreeing >= votes_to_overrule * against
}

fn View.cost_of_contradiction(self, field: Int) -> Int {
  near = @around(field, small_motion_reach)
  if @clues[near.first..near.end].any(shows_small_motion) { cost_near_small_motion } else { 0 }
}

fn View.score_from(self, pattern: Pattern, start: Int) -> Int {
  var score = 0
  for field in start..@end {
    score += @points(pattern, field) else return score - @cost_of_contradiction(field)
  }

  score
}

fn View.allows(self, pattern: Pattern, field: Int) -> Bool {
  not @has(field) or @points(pattern, field) is not none
}

// Keeps each pattern's score over the fields that have passed.
pub type Tracker { scores: List<Int> = List.filled(patterns.size, 0), fields_passed: Int = 0 }

pub fn Tracker.new() -> Tracker { Tracker {} }

// The best established pattern that neither `field` nor its partner contradicts. Fields have to be
// asked about in order.
pub fn Tracker.pattern_at(edit self, clues: [Clue], field: Int, scene: Scene) -> Pattern? {
  require @fields_passed <= field, scene.has(field), 0 <= scene.first, scene.end <= clues.size

  // Two fields are never paired if either one was measured to go with its other neighbor. Only
  // close repeats can overrule a lean.
  claim if result is some(pattern) {
    partner = pattern.partner(field, scene)
    if scene.has(partner) {
      (first, second) = (clues[min(field, partner)], clues[max(field, partner)])
      first is not :fits_earlier
        and second is not :fits_later
        and if first is :leans_earlier or second is :leans_later { pattern.cadence.repeats_vouch }
    }
  }

  // A frame only counts as a repeat if its first field was measured to be like the last frame's.
  claim if result is some(pattern) and pattern.joins(field, field - 2) and scene.has(field - 2) {
    clues[field - 1] is :repeat | :calm
  }

  view = View { clues, first: scene.first, end: min(scene.end, field + fields_ahead + 1) }
  @pass_until(field, view)

  var best: Pattern? = none, to_beat = established - 1
  for index, pattern in patterns {
    if not view.allows(pattern, field) { continue }
    if not view.allows(pattern, pattern.partner(field, scene)) { continue }

    score = @scores[index] + view.score_from(pattern, field)
    if score > to_beat { (best, to_beat) = (pattern, score) }
  }

  best
}

fn Tracker.pass_until(edit self, end: Int, view: View) {
  if @fields_passed <= view.first {
    @scores.fill(0)
    @fields_passed = view.first
  }

  for field in @fields_passed..end {
    cost = view.cost_of_contradiction(field)
    for index, edit score in @scores {
      score = if view.points(patterns[index], field) is some(n) { score + n } else { -cost }
    }
  }

  @fields_passed = end
}
