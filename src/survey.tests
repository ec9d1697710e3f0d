// Where scenes start, given the mean change of each field but the first and the last.
fn starts(changes: [Int]) -> List<Int> {
  var survey = Survey.new(Dimensions { width: 10, height: 20 }, noise: 6)
  for change in changes { survey.add(Measure { change: 100 * change }) }
  survey.finish(changes.size + 2)
  survey.scene_starts
}

test "a cut is found between frames, inside a frame, and at either end of the clip" {
  expect starts([1, 1, 40, 40, 1, 1]) == [0, 4]
  expect starts([1, 1, 1, 40, 40, 1, 1, 1]) == [0, 5]
  expect starts([40, 1, 1, 1]) == [0, 1]
  expect starts([1, 1, 1, 40]) == [0, 5]
}

test "a cut is found beside fast action, or beside another cut" {
  expect starts([1, 1, 40, 40, 30, 30, 30, 30]) == [0, 4]
  expect starts([30, 30, 30, 30, 40, 40, 1, 1]) == [0, 6]
  expect starts([1, 1, 40, 40, 40, 40, 1, 1]) == [0, 4, 6]
}

test "fast action, repeated fields and small changes aren't cuts" {
  expect starts([40, 40, 40, 40, 40, 40]) == [0]
  expect starts([40, 40, 0, 40, 40, 40, 40, 0, 40, 40]) == [0]
  expect starts([0, 0, 7, 7, 0, 0]) == [0]
  expect starts([0, 0, 8, 8, 0, 0]) == [0, 4]
}

// The clue of a field whose neighbors each changed by 400. It has 1,024 pixels.
fn clue_of(change: Int, comb_earlier: Int, comb_later: Int) -> Clue {
  var survey = Survey.new(Dimensions { width: 64, height: 32 }, noise: 6)
  survey.add(Measure { change: 400 })
  survey.add(Measure { change, comb_earlier, comb_later })
  survey.add(Measure { change: 400 })
  survey.finish(5)
  survey.clues[2]
}

test clue_of {
  99, 0, 0    => :repeat
  100, 0, 0   => :calm
  400, 19, 19 => :calm
  6144, 0, 0  => :calm
  6145, 0, 0  => :differ
  400, 5, 20  => :fits_earlier
  400, 20, 5  => :fits_later
  400, 6, 20  => :leans_earlier
  400, 20, 6  => :leans_later
  400, 10, 20 => :leans_earlier
  400, 20, 10 => :leans_later
  400, 11, 20 => :torn
  0, 20, 11   => :torn
}

test "what's measured across a cut is no clue" {
  var survey = Survey.new(Dimensions { width: 10, height: 20 }, noise: 6)
  for change in [1, 1, 40, 40, 1, 1] {
    survey.add(Measure { change: 100 * change, comb_later: 99 })
  }

  survey.finish(8)
  expect survey.clues.map(clue => clue is :calm)
    == [true, false, false, true, true, false, false, true]
}

// The clues of the fields that have these changes, none of which combs or passes the noise level.
fn faint_clues(changes: [Int]) -> Text {
  var survey = Survey.new(Dimensions { width: 64, height: 32 }, noise: 6)
  for change in changes { survey.add(Measure { change }) }
  survey.finish(changes.size + 2)
  survey.clues[1..=changes.size]
    .map(clue => match clue {
      :repeat => "="
      :differ => "^"
      else => "."
    })
    .join("")
}

test "a faint change is motion if a repeat within 25 fields changed far less" {
  moving = "^".repeat(24)
  expect faint_clues(List.filled(27, 41) + [10] + List.filled(27, 41)) == "..{moving}.=.{moving}.."
  expect faint_clues([41, 10, 41, 41, 41, 41, 10, 41]) == "^=^^^^=^"
}

test "the tape's noise in a pause, a burst of it and a speck in one field aren't faint motion" {
  expect faint_clues([900, 10, 900, 40, 40, 40, 40, 40]) == ".=......"
  expect faint_clues([900, 0, 900, 0, 0, 40, 40, 40, 40, 0, 0]) == ".=........."
  expect faint_clues([0, 0, 0, 900, 0, 900, 0, 0, 0]) == "....=...."
}

test "a repeat says nothing of the noise across a cut" {
  expect faint_clues([41, 41, 41, 9000, 9000, 41, 0, 41, 9000, 9000, 41, 41, 41]) == "......=......"
}

// The clues of fields that have this much motion on `lines` lines, under noise that swamps it.
fn noisy_clues(motions: [Int], lines: Int = 4) -> List<Clue> {
  var survey = Survey.new(Dimensions { width: 720, height: 576 }, noise: 6)
  for motion in motions {
    survey.add(Measure { change: 180_000 + motion, motion, busiest_line: motion / lines })
  }

  survey.finish(motions.size + 2)
  copy survey.clues[1..=motions.size]
}

test "something small shows its motion and its repeats through the tape's noise" {
  expect noisy_clues([300, 0, 300, 300, 300]) == [:stirs, :repeat, :stirs, :stirs, :stirs]
  expect noisy_clues([300, 300, 0, 300, 300]) == [:stirs, :stirs, :calm, :stirs, :stirs]
  expect noisy_clues([0, 40, 0, 40, 0]) == [:calm; 5]
}

test "noise beyond the noise level isn't something that moves, nor is a dropout" {
  expect noisy_clues([5000, 5600, 4700, 5200]) == [:calm; 4]
  expect noisy_clues([0, 900, 0, 900, 0], lines: 1) == [:calm; 5]
}

test "stripes are no clue if they're under a sixteenth of the motion" {
  for (comb_later, expected) in [(499, Clue.differ), (500, Clue.fits_earlier)] {
    var survey = Survey.new(Dimensions { width: 64, height: 32 }, noise: 6)
    survey.add(Measure { change: 14_000, motion: 8000, comb_later })
    survey.finish(3)
    expect survey.clues[1] == expected
  }
}

test "between two fields that are the same, a field fits neither if one of them combs with it" {
  moving = Measure { change: 4000, motion: 3000, busiest_line: 200 }
  (with_earlier, with_later) =
    (Measure { ..moving, comb_earlier: 900 }, Measure { ..moving, comb_later: 900 })
  for (before, after, expected) in [
    (with_earlier, with_later, Clue.repeat),
    (with_later, with_later, Clue.torn),
    (with_earlier, with_earlier, Clue.torn),
  ] {
    var survey = Survey.new(Dimensions { width: 64, height: 32 }, noise: 6)
    survey.add_all([before, Measure { change: 0 }, after])
    survey.finish(5)
    expect survey.clues[2] == expected
  }
}
