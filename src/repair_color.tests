// The color planes, which follow the brightness's fields but have motion of their own.
import /test/footage { Look, Transfer, color_film, interlace }
import ./repair { Settings, first_pictures, shown, size, wrong_pixels }
import ./video { Dimensions, Format, Order }

// Its color planes have an odd number of lines, so each begins and ends with the top field.
fn in_color(order: Order = :top) -> Settings {
  color_size = Dimensions { width: 24, height: 13 }
  Settings { format: Format { size, order, color_size }, noise: 6 }
}

test "clean color film comes back exactly in every plane, with or without its repeats" {
  settings = in_color(each(Order.all))
  pictures = color_film(:ball, :snow, 1, 24, settings.format)
  fields = each(Transfer.even, Transfer.ntsc, Transfer.advanced, Transfer.euro).spread(pictures)
  expect shown(fields, settings) == first_pictures(fields)
  expect shown(fields[1..], settings)[1..] == first_pictures(fields[1..])[1..]
  expect shown(fields, Settings { ..settings, drops_repeats: true }) == pictures
}

test "color that moves over still brightness loses its stripes" {
  settings = in_color(each(Order.all))
  fields = color_film(:backdrop, :pan, 1, 20, settings.format)
  combed = interlace(fields, settings.format).chunks(fields[0].size).map(frame => copy frame)
  for n, frame in shown(fields, settings) {
    expect wrong_pixels(combed[n], fields[2 * n]) > 200
    expect wrong_pixels(frame, fields[2 * n]) == 0
    expect frame[..size.pixels()] == fields[2 * n][..size.pixels()]
  }
}

test "still color keeps its detail under brightness that moves" {
  settings = in_color(each(Order.all))
  fields = color_film(:pan, :backdrop, 1, 20, settings.format)
  for frame in shown(fields, settings) {
    expect frame[size.pixels()..] == fields[0][size.pixels()..]
  }
}

test "no color crosses a cut, in film or in video" {
  settings = in_color(each(Order.all))
  transfer = each(Transfer.video, Transfer.ntsc)
  cut = each(20..25)
  [opening, other_opening, ending, other_ending] = [
    (1, Look.pan),
    (1, Look.snow),
    (2, Look.pan),
    (2, Look.snow),
  ].map(
    ((shot, color_look)) => transfer.spread(
      color_film(:ball, color_look, shot, 44, settings.format)
    )
  ) else panic("there are four shots")

  frames = shown(opening[..cut] + ending[cut..44], settings)
  split = cut.ceil_div(2)
  expect shown(opening[..cut] + other_ending[cut..44], settings)[..split] == frames[..split]
  expect shown(other_opening[..cut] + ending[cut..44], settings)[split..] == frames[split..]
}
