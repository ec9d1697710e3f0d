// Stills and video, whose frames are rebuilt, and the cuts between them.
import /test/footage { film, interlace, with_grain }
import ./repair { shown, size, usual, wrong_pixels }
import ./video { Order }

test "a still picture comes out untouched" {
  fields = film(:backdrop, 1, each(4, 12), size)
  expect shown(fields, usual(each(Order.all))) == fields[..fields.size / 2]
}

test "a still picture with grain up to the noise level comes out untouched" {
  fields = with_grain(film(:backdrop, 1, 12, size), 6)
  expect shown(fields).flat_map(frame => frame) == interlace(fields, usual().format)
}

test "beside something that moves, still areas keep every detail" {
  fields = film(:ball, 1, 20, size)
  lower_half = size.pixels() / 2 + size.width
  for n, frame in shown(fields, usual(each(Order.all))) {
    expect frame[lower_half..] == fields[2 * n][lower_half..]
  }
}

test "moving video loses its stripes" {
  settings = usual(each(Order.all))
  fields = film(:pan, 1, 20, size)
  combed = interlace(fields, settings.format).chunks(size.pixels()).map(frame => copy frame)
  for n, frame in shown(fields, settings) {
    expect wrong_pixels(combed[n], fields[2 * n]) > 400
    expect wrong_pixels(frame, fields[2 * n]) == 0
  }
}

test "each side of a cut comes out the same, whatever is on the other side" {
  cut = each(1, 2, 3, 12, 13)
  settings = usual(each(Order.all))
  opening = film(:ball, 1, cut, size)
  ending = film(:ball, 2, 24 - cut, size)
  frames = shown(opening + ending, settings)
  split = cut.ceil_div(2)
  expect shown(opening + film(:backdrop, 3, 24 - cut, size), settings)[..split] == frames[..split]
  expect shown(film(:backdrop, 3, cut, size) + ending, settings)[split..] == frames[split..]
}

test "still pictures keep every detail right up to a cut, even one inside a frame" {
  cut = each(3, 4, 5, 6, 7, 8, 9)
  fields = film(:backdrop, 1, cut, size) + film(:backdrop, 2, 12 - cut, size)
  expect shown(fields) == List.filled_by(6, n => fields[2 * n])
}
