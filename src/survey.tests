// Where scenes start, given the mean change of each field but the first and the last.
fn starts(changes: [Int]) -> List<Int> {
  var survey = Survey.new(Dimensions { width: 10, height: 20 })
  for change in changes { survey.add(Measure { change: 100 * change }) }
  survey.finish(changes.size + 2)
  survey.scene_starts
}

test "a cut is found between frames, inside a frame, and at either end of the clip" {
  expect starts([1, 1, 40, 40, 1, 1]) == [0, 4]
  expect starts([1, 1, 1, 40, 40, 1, 1, 1]) == [0, 5]
  expect starts([40, 1, 1, 1]) == [0, 1]
  expect starts([1, 1, 1, 40]) == [0, 5]
}

test "a cut is found beside fast action, or beside another cut" {
  expect starts([1, 1, 40, 40, 30, 30, 30, 30]) == [0, 4]
  expect starts([30, 30, 30, 30, 40, 40, 1, 1]) == [0, 6]
  expect starts([1, 1, 40, 40, 40, 40, 1, 1]) == [0, 4, 6]
}

test "fast action, repeated fields and small changes aren't cuts" {
  expect starts([40, 40, 40, 40, 40, 40]) == [0]
  expect starts([40, 40, 0, 40, 40, 40, 40, 0, 40, 40]) == [0]
  expect starts([0, 0, 7, 7, 0, 0]) == [0]
  expect starts([0, 0, 8, 8, 0, 0]) == [0, 4]
}
