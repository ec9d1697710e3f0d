table clue_for(symbol: u8) -> Clue {
  '>'  => :fits_later
  '<'  => :fits_earlier
  '}'  => :leans_later
  '{'  => :leans_earlier
  '='  => :repeat
  '^'  => :differ
  '~'  => :stirs
  'e'  => :hints_earlier
  'l'  => :hints_later
  'n'  => :hints_neither
  'x'  => :torn
  else => :calm
}

// The role that each field of one scene is given, or `?` where no pattern is established.
fn roles(symbols: Str) -> Text {
  clues = symbols.bytes.map(clue_for)
  var tracker = Tracker.new(), found = ""
  for field in 0..clues.size {
    pattern = tracker.pattern_at(clues, field, Scene { first: 0, end: clues.size })
    found.add(match pattern?.role(field) {
      some(:first) => "("
      some(:middle) => "="
      some(:last) => ")"
      none => "?"
    })
  }

  found
}

test "a pattern needs a score of 8, and then covers its calm fields too" {
  expect roles(".<><><><.") == "?????????"
  expect roles(".<><><><>.") == "()()()()()"
  expect roles(".><><><><.") == ")()()()()("
  expect roles("...<>=<><>=<...") == "=)()(=)()(=)()("
}

test "stripes that fit no pattern end it, and another can start" {
  expect roles("><><><><xxxx><><><><") == "()()()()????()()()()"
  expect roles("><><><><<><><><><") == "()()()()?()()()()"
  expect roles("><><><><>x") == "()()()()??"
}

test "a lean can keep a pattern going or end it, but can't establish it" {
  expect roles(`}{}{}{}{}{}{`) == "????????????"
  expect roles(`><><><><}{}{{}`) == "()()()()()()??"
}

test "nine leans in a row end a pattern" {
  expect roles(`><><><><}{}{}{}{><`) == "()()()()()()()()()"
  expect roles(`><><><><}{}{}{}{}{`) == "()()()()()()??????"
}

test "a scroll keeps a pattern going, unless it comes in place of a repeat" {
  expect roles("><><><><^^^^^^") == "()()()()()()()"
  expect roles("^=^^^^=^^^^=^^^^=^^^^^^^^") == "(=)()(=)()(=)()(=)()?????"
}

test "something small that moves keeps a pattern going, unless it comes in place of a repeat" {
  expect roles("~=~~~".repeat(12) + "~~~~~") == "(=)()".repeat(12) + "?????"
}

test "near something small, a pattern that's contradicted needs 16 more for each end" {
  expect roles("le".repeat(4)) == "()".repeat(4)
  expect roles("le".repeat(11) + "xx") == "?".repeat(24)
  expect roles("le".repeat(12) + "xx") == "()".repeat(12) + "??"
  expect roles("xx" + "le".repeat(19) + "xx") == "?".repeat(42)
  expect roles("xx" + "le".repeat(20) + "xx") == "??" + "()".repeat(20) + "??"
}

test "a mouth that turns back doesn't end a pattern, or start another" {
  expect roles("><".repeat(5) + "~~~=" + "~".repeat(30)) == "()".repeat(22)
}

test "a wrong hint is outvoted, but a run of them ends a pattern" {
  before = "><".repeat(15)
  expect roles(before + "elnn" + before) == "()".repeat(32)
  expect roles(before + "n".repeat(10)) == "()".repeat(15) + "?".repeat(10)
}

test "within a scroll, a repeat where none is due ends a pattern" {
  expect roles("><><><><^^=^^^^=^^") == "()()()()()????????"
  expect roles("><><><><..=.......") == "()()()()()()()()()"
}

test "repeats vouch for torn fields only while they keep coming" {
  expect roles("x=xxxx=xxxx=xxxx=xxx") == "(=)()(=)()(=)()(=)()"
  expect roles("x=xxxx=xxxx=xxxx=xxxxxxxx") == "(=)()(=)()(=)()(?????????"
}

test "repeats vouch for a lean the wrong way, but not for a field that fits the wrong way" {
  expect roles(`{={}{{={}{{={}{{={}{`) == "(=)()(=)()(=)()(=)()"
  expect roles("x=xxxx=xxxx=xxxx=x<xx=xxxx=xxxx=xxxx=xxx")
    == "(=)()(=)()(=)()(=)??(=)()(=)()(=)()(=)()"
}

test "a pattern lasts through any pause, and is seen 100 fields before it's established" {
  expect roles("><".repeat(4) + ".".repeat(300)) == "()".repeat(154)
  expect roles(".".repeat(300) + "><".repeat(4)) == "?".repeat(207) + ")" + "()".repeat(50)
}

test "a score doesn't carry over a cut" {
  clues = ("><".repeat(8) + "....").bytes.map(clue_for)
  var tracker = Tracker.new()
  expect tracker.pattern_at(clues, 14, Scene { first: 0, end: 16 }) is not none
  expect tracker.pattern_at(clues, 16, Scene { first: 16, end: 20 }) is none
}
