import ./video { Dimensions, Format }

// Measures field 1 of a clip that's one pixel wide and seven high. It has the odd lines, and the
// fields before and after it have the even ones.
fn measured(own: [u8; 3], earlier: [u8; 4], later: [u8; 4]) -> Measure {
  var window = Window.new(Format { size: Dimensions { width: 1, height: 7 }, order: :top }, 1)
  for even in [earlier, later] {
    window.add([even[0], own[0], even[1], own[1], even[2], own[2], even[3]])
  }

  measure(window, 1, 6, least_comb: 1)
}

test "stripes are counted against the field that makes them, bright or dark" {
  other = each(u8(50), 150)
  moved = Measure { change: 200, motion: 176, busiest_line: 44 }
  expect measured([100; 3], [other; 4], [100; 4]) == Measure { ..moved, comb_earlier: 44 }
  expect measured([100; 3], [100; 4], [other; 4]) == Measure { ..moved, comb_later: 44 }
}

test "still stripes, one thin line, a slope and grain aren't combing" {
  expect measured([100; 3], [200; 4], [200; 4]) == Measure { change: 0 }
  expect measured([100; 3], [100, 200, 100, 100], [100; 4])
    == Measure { change: 100, motion: 94, busiest_line: 94 }
  expect measured([20, 60, 100], [0, 30, 70, 0], [0, 50, 90, 0])
    == Measure { change: 40, motion: 28, busiest_line: 14 }
  expect measured([100; 3], [106; 4], [100; 4]) == Measure { change: 24 }
}

test "faint teeth count where the motion is more than grain" {
  expect measured([100; 3], [106; 4], [94; 4])
    == Measure { change: 48, motion: 24, busiest_line: 6, comb_earlier: 3, comb_later: 3 }
}

test "a copy of this field's lines is only suspect if the other neighbor lies between them" {
  own: [u8; 3] = [20, 90, 40]
  expect measured(own, [0, 20, 90, 40], [0, 110, 110, 0]).is_scrolling
  expect measured(own, [0, 110, 110, 0], [20, 90, 40, 0]).is_scrolling
  expect not measured(own, [0, 20, 90, 40], [200; 4]).is_scrolling
  expect not measured(own, [0, 50, 60, 0], [0, 110, 110, 0]).is_scrolling
}

// The seam between the middle two of four pictures in a column, each of which has its dark lines.
fn seam_of(pictures: [Str; 4]) -> Int {
  var window = Window.new(Format { size: Dimensions { width: 1, height: 7 }, order: :top }, 1)
  for frame in 0..2 {
    window.add(List.filled_by(7, y => if pictures[2 * frame + y % 2][y] == '#' {
      u8(60)
    } else {
      120
    }))
  }

  measure(window, 2, 6, least_comb: 1000).seam
}

test "an edge that moves by two lines leaves a seam, but a thin line or a dropout doesn't" {
  expect seam_of(["....###", "....###", "..#####", "..#####"]) == 2 * 54
  expect seam_of(["...#...", "...#...", "..###..", "..###.."]) == 0
  expect seam_of([".......", ".......", "..#....", "......."]) == 0
}
