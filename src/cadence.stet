// The repeating patterns in which film pictures are spread over fields.
import ./video { Scene }

// A cycle has a character for each field, and each picture is in brackets: `(` is its first field,
// `)` is its last, and `=` is one between them. On a tie, the earlier row wins.
//
// Where `repeats_vouch`, the repeated fields are close enough together to show by themselves that
// the pictures between them are whole.
pub table Cadence | title: Str | cycle: Str                  | repeats_vouch: Bool {
  even            | "2:2"      | "()"                        | false
  ntsc            | "3:2"      | "(=)()"                     | true
  advanced        | "2:3:3:2"  | "()(=)(=)()"                | true
  euro            | "24-in-25" | "(=)()()()()()()()()()()()" | false
}

// A field's place in its picture.
pub type Role = first | middle | last

// A cadence, and the place in its cycle that field 0 would have.
pub data Pattern { cadence: Cadence, phase: u8 }

pub const patterns: List<Pattern> = Cadence.all.flat_map(cadence => {
  List.filled_by(cadence.cycle.size, phase => Pattern { cadence, phase: u8(phase) })
})

// Which film picture a field is from. It's worked out from each cadence's name, and not from its
// cycle, so that a slip in the table can't be proved.
pub spec fn Pattern.picture(self, field: Int) -> Int {
  n = field + @phase
  match @cadence {
    :even => n.floor_div(2)
    :ntsc => 2 * n.floor_div(5) + if n.floor_mod(5) < 3 { 0 } else { 1 }
    :advanced => 4 * n.floor_div(10) + (n.floor_mod(10) + 1) / 3
    :euro => 12 * n.floor_div(25) + max(n.floor_mod(25) - 1, 0) / 2
  }
}

pub spec fn Pattern.joins(self, field: Int, other: Int) -> Bool {
  @picture(field) == @picture(other)
}

pub fn Pattern.role(self, field: Int) -> Role {
  require field >= 0

  claim (result is :first) == not @joins(field, field - 1)
  claim (result is :last) == not @joins(field, field + 1)

  match @cadence.cycle[(field + @phase) % @cadence.cycle.size] {
    '(' => :first
    ')' => :last
    else => :middle
  }
}

// The field that completes this one's picture, which may be outside the scene.
pub fn Pattern.partner(self, field: Int, scene: Scene) -> Int {
  claim (result - field).abs() == 1 and @joins(field, result)

  match @role(field) {
    :first => field + 1
    :middle => if scene.has(field + 1) { field + 1 } else { field - 1 }
    :last => field - 1
  }
}

// Whether a frame that starts with this field shows the same picture as the frame before it.
pub fn Pattern.repeats_frame(self, field: Int) -> Bool {
  claim result == (field >= 2 and @joins(field, field - 2))

  field >= 2 and @role(field - 1) is :middle
}

// The frames from field `start` until the pattern repeats, and at least two of them. Each field has
// its picture's letter, as in "AA BB BC CD DD".
pub fn Pattern.letters(self, start: Int) -> Text {
  cycle = @cadence.cycle.size
  var text = "", letter: u8 = 'A'
  for n in 0..if cycle % 2 == 0 { max(cycle, 4) } else { 2 * cycle } {
    if n > 0 and n % 2 == 0 { text.push(' ') }
    text.add("{Char(letter)}")
    if @role(start + n) is :last { letter += 1 }
  }

  text
}
