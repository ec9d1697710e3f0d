fn interpolated(above: [u8], below: [u8]) -> List<u8> {
  var out = List.filled(above.size, u8(0))
  interpolate(above, below, edit out)
  out
}

// A line of 80 pixels that turns from dark to bright at `edge`.
fn step_at(edge: Int) -> List<u8> {
  List.filled_by(80, x => if x < edge { u8(20) } else { 220 })
}

test "a slanting edge stays sharp, and goes halfway between the lines" {
  slope = each(-2, -1, 0, 1, 2)
  edge = each(8, 35, 72)
  expect interpolated(step_at(edge - slope), step_at(edge + slope)) == step_at(edge)
}

test "a line that's too short for a slope gets the mean" {
  expect interpolated([0], [255]) == [128]
  expect interpolated([0, 10, 20, 30, 40, 50], [2, 2, 2, 2, 2, 2]) == [1, 6, 11, 16, 21, 26]
}

// Restores one pixel that was captured as 100 and interpolated as 200, with a noise level of 6.
// Of the five lines that are watched, only the one numbered `moving` changes.
fn restored(moving: Int, amount: u8) -> u8 {
  captured: List<u8> = [100]
  now: List<u8> = [200]
  witness: List<u8> = [if moving == 0 { 100 + amount } else { 100 }]
  others: List<List<u8>> = List.filled_by(5, i => [if i == moving { 200 - amount } else { 200 }])
  around = Surroundings {
    above: Neighbor { now, before: others[1], after: others[2] },
    below: Neighbor { now, before: others[3], after: others[4] },
    captured,
    witness,
  }

  var out: List<u8> = [0]
  fill_line(around, Tolerance { noise: 6 }, edit out)
  out[0]
}

test "motion in any nearby line moves a pixel gradually from captured to interpolated" {
  moving = each(0..5)
  expect restored(moving, 6) == 100
  expect restored(moving, 7) == 102
  expect restored(moving, 30) == 148
  expect restored(moving, 155) == 200
}
