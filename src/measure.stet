// Measures each field against the fields just before and after it, which both have the lines that
// it lacks.
import ./pixels { gap }
import ./window { Window }

// A sum of gray levels over one field.
pub type Amount = Int where 0 <= it <= 1 << 40

pub data Measure {
  change: Amount,  // how much the field after differs from the field before
}

pub fn measure(window: Window, field: Int) -> Measure {
  var change = 0
  for y in window.format.first_line(field + 1)..window.format.size.height by 2 {
    change += difference(window.line(field - 1, y), window.line(field + 1, y))
  }

  Measure { change }
}

simd fn difference(earlier: [u8], later: [u8]) -> u32 {
  require earlier.size <= 65_535, later.size == earlier.size

  var total: u32 = 0
  for x in 0..earlier.size { total += u32(gap(earlier[x], later[x])) }
  total
}

expect difference([0, 255, 7], [255, 0, 9]) == 512
