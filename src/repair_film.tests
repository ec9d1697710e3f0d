// Finding the pattern in one shot of film, and dropping its repeats.
import /test/footage { Look, Transfer, add_hiss, film, interlace, with_grain }
import ./repair { Settings, first_pictures, log_of, repaired, shown, size, usual }
import ./video { Dimensions, Format, Order }

test "film is recovered exactly, in every cadence and phase" {
  transfer = each(Transfer.even, Transfer.ntsc, Transfer.advanced, Transfer.euro)
  settings = usual(each(Order.all))
  tape = transfer.spread(film(each(Look.ball, Look.pan), 1, 30, size))
  for phase in 0..transfer.fields_in_cycle() {
    fields = tape[phase..][..36]
    frames = shown(fields, settings)

    // The clip may begin with half of a picture, which can't be recovered.
    first = if fields[0] == fields[1] { 0 } else { 1 }
    expect frames[first..] == first_pictures(fields)[first..]
  }
}

test "grainy film is recovered exactly, even through a long pause" {
  moving = film(:ball, 1, 16, size)
  pictures = with_grain(moving[..8] + List.filled(70, moving[8]) + moving[8..], 6)
  fields = each(Transfer.even, Transfer.ntsc).spread(pictures)[1..]
  expect shown(fields)[1..] == first_pictures(fields)[1..]
}

test "repeated fields alone recover pictures that are all fine detail" {
  fields = each(Transfer.ntsc, Transfer.advanced).spread(film(:snow, 1, 16, size))
  expect shown(fields) == first_pictures(fields)
}

test "repeated fields alone recover pictures that change by less than the noise level" {
  fields = Transfer.ntsc.spread(film(:haze, 1, 16, size))
  expect shown(fields) == first_pictures(fields)
}

// 3:2 expects each of its repeats too, and four more between them.
test "faint 24-in-25 isn't taken for 3:2" {
  pictures = film(:haze, 1, 72, size)
  expect shown(Transfer.euro.spread(pictures), Settings { ..usual(), drops_repeats: true })
    == pictures
}

// Here a field is a copy of the next picture's, so the wrong pair is the one with no stripes.
test "film that rises by one line in each picture isn't paired wrongly" {
  pictures = film(:scroll, 1, 16, size)
  with_repeats = Transfer.ntsc.spread(pictures)
  expect shown(with_repeats) == first_pictures(with_repeats)

  // Without repeats there's no telling, and rebuilding is nearer the truth than doubled lines.
  without = interlace(Transfer.even.spread(pictures), usual().format)
  expect log_of(without).ends_with(" 0 re-paired, 16 rebuilt\n")
}

// Only the box's top and bottom edges are combed, in bands that are four lines high.
test "a box that falls straight down is told apart in video and in film" {
  tall = Settings {
    format: Format { size: Dimensions { width: 16, height: 80 }, order: :top },
    noise: 6,
  }

  start = each(2, 3)
  pictures = List.filled_by(14, time => List.filled_by(16 * 80, i => {
    if 0 <= i / 16 - start - 4 * time < 16 { u8(220) } else { 30 }
  }))

  expect log_of(interlace(pictures, tall.format), tall).ends_with(" 0 re-paired, 7 rebuilt\n")
  expect shown(Transfer.even.spread(pictures), tall) == pictures
}

test "whole frames come out untouched, whichever order is given" {
  pictures = film(each(Look.ball, Look.pan), 1, 15, size)
  clip = interlace(Transfer.even.spread(pictures), usual().format)
  expect repaired(clip, usual(each(Order.all))) == pictures
}

test "with the wrong field order, combed frames don't pass for whole ones" {
  transfer = each(Transfer.video, Transfer.even)
  fields = transfer.spread(film(each(Look.ball, Look.pan), 1, 21, size))[1..21]
  clip = interlace(fields, Format { size, order: :bottom })
  expect log_of(clip).ends_with(" 0 re-paired, 10 rebuilt\n")
}

test "with repeats dropped, the output is the film itself" {
  pictures = film(each(Look.ball, Look.pan), 1, 48, size)
  transfer = each(Transfer.even, Transfer.ntsc, Transfer.advanced, Transfer.euro)
  settings = Settings { ..usual(each(Order.all)), drops_repeats: true }
  expect shown(transfer.spread(pictures), settings) == pictures
}

test "a pause in the film keeps its length when repeats are dropped" {
  moving = film(:ball, 1, 16, size)
  pictures = moving[..8] + List.filled(80, moving[8]) + moving[8..]
  expect shown(Transfer.ntsc.spread(pictures), Settings { ..usual(), drops_repeats: true })
    == pictures
}

// A compressed source has a still exactly as it was, except where it starts the picture afresh.
test "a pause whose noise comes in bursts keeps its length when repeats are dropped" {
  moving = film(:ball, 1, 16, size)
  pictures = moving[..8] + List.filled(80, moving[8]) + moving[8..]
  var fields = Transfer.ntsc.spread(pictures)
  for at in each(24..34)..210 by 24 {
    for edit field in fields[at..at + 2] { add_hiss(edit field, 2) }
  }

  expect shown(fields, Settings { ..usual(), drops_repeats: true }).size == pictures.size
}
