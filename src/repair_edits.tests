// Film that's cut or edited, and then drawn reels of it against their true pictures.
import /test/footage {
  Look, Shot, Transfer, film, interlace, largest_gap, read_log, splice_gray, with_grain,
}
import ./repair { Settings, first_pictures, log_of, run_eagerly, shown, size, usual, wrong_pixels }
import ./video { Order }

test "each scene has its own pattern, or none" {
  before = Transfer.ntsc.spread(film(:ball, 1, each(10, 11), size))
  video = film(:pan, 2, 15, size)
  after = Transfer.even.spread(film(:ball, 3, 10, size))
  fields = before + video + after
  for n, frame in shown(fields) {
    if before.size <= 2 * n < before.size + video.size {
      expect wrong_pixels(frame, fields[2 * n]) == 0
    } else {
      expect frame == fields[2 * n]
    }
  }
}

test "film that's cut in the middle of a picture takes nothing from the other scene" {
  tape = each(Transfer.even, Transfer.ntsc).spread(film(:ball, 1, 20, size))
  other = Transfer.ntsc.spread(film(:backdrop, 2, 20, size))
  blank = List.filled(size.pixels(), u8(0))
  cut = each(20..25)
  split = cut.ceil_div(2)
  expect shown(tape[..cut] + other[cut..])[..split]
    == shown(tape[..cut] + List.filled(9, blank))[..split]
  expect shown(other[..cut] + tape[cut..])[split..]
    == shown(List.filled(cut, blank) + tape[cut..])[split..]
}

test "a picture that a cut has left with two of its three fields isn't dropped" {
  pictures = film(:ball, 2, 12, size)
  fields = film(:pan, 1, 17, size) + Transfer.ntsc.spread(pictures)[3..]
  expect shown(fields, Settings { ..usual(), drops_repeats: true })[9..] == pictures[1..]
}

test "an edit that breaks the pattern without a cut loses no whole picture" {
  tape = each(Transfer.even, Transfer.ntsc).spread(film(:pan, 1, 24, size))
  at = each(20..25)
  fields = tape[..at] + tape[at + 1..]
  for n, frame in shown(fields) {
    is_whole = fields[2 * n + 1] == fields[2 * n] or fields[2 * n - 1] == fields[2 * n]
    expect if is_whole { frame == fields[2 * n] } else { wrong_pixels(frame, fields[2 * n]) == 0 }
  }
}

// This pan's lines come in pairs, so as video its fields lean by turns.
test "film that turns into video without a cut doesn't leave the video striped" {
  pictures = film(:pan, 11, 30, size)
  tape = each(Transfer.even, Transfer.ntsc).spread(pictures[..each(10, 11)])
  fields = tape + pictures[each(11, 12)..]
  for n, frame in shown(fields, usual(each(Order.all))) {
    if 2 * n > tape.size + 4 { expect wrong_pixels(frame, fields[2 * n]) == 0 }
  }
}

test "3:2 doesn't spread over the faint film on the other side of an edit" {
  pictures = film(:haze, 1, 80, size)
  fields = Transfer.even.spread(pictures[..30])
    + Transfer.ntsc.spread(pictures[30..50])
    + Transfer.even.spread(pictures[50..])
  log = log_of(interlace(fields, usual().format), Settings { ..usual(), drops_repeats: true })
  expect not log.contains("cut ")
  expect log.ends_with(", 5 repeats dropped\n")
}

// The grain takes a few pixels over the noise level, though too few to show something that moves.
test "3:2 doesn't spread over an edit in grainy faint film, where it would drop a picture" {
  shots = [3, 4, 2].map(pictures => Shot {
    look: :haze,
    transfer: :ntsc,
    pictures,
    skipped_fields: 0,
    is_new_place: false,
  })

  (fields, _) = splice_gray(shots, 215, 4, size)
  log = log_of(interlace(fields, usual().format), Settings { ..usual(), drops_repeats: true })
  expect log.contains("frames 0-3: rebuilt") and log.ends_with(", 1 repeat dropped\n")
}

test "two faint shots of three fields don't establish a pattern, and lose no picture" {
  pictures = film(:haze, 0, 7, size)
  fields = [1, 2, 2, 5, 6, 6, 0, 0, 1, 1, 2, 2, 3, 3].map(n => pictures[n])
  expect shown(fields, Settings { ..usual(each(Order.all)), drops_repeats: true }).size == 7
}

// The scroll hides the edit, which isn't found as a cut.
test "a pattern doesn't outlast an edit in film that rises by one line in each picture" {
  before = Transfer.ntsc.spread(film(:scroll, 1, 24, size))
  fields = before + Transfer.advanced.spread(film(:scroll, 1, 24, size))[8..]
  expect not log_of(interlace(fields, usual().format)).contains("cut ")

  settled = before.size / 2 + 2
  expect shown(fields)[settled..] == first_pictures(fields)[settled..]
}

// Neither edit is found as a cut, and the last shot has a repeat just where 24-in-25 expects one.
test "24-in-25 doesn't go on through another pattern's repeats in a scroll" {
  shots = [
    Transfer.ntsc.spread(film(:scroll, 230, 24, size))[5..],
    Transfer.euro.spread(film(:scroll, 231, 29, size)),
    Transfer.advanced.spread(film(:scroll, 231, 14, size))[3..],
  ]

  fields = shots.flat_map(shot => shot)
  settled = (shots[0].size + shots[1].size) / 2 + 2
  expect shown(fields)[settled..] == first_pictures(fields)[settled..]
}

// Both neighbors are then copies of each field, so neither makes stripes, as with rolling titles.
test "video that rises by a line in each field loses no frame to the film's pattern before it" {
  pictures = film(:scroll, 1, 60, size)
  tape = each(Transfer.ntsc, Transfer.advanced).spread(pictures[..20])
  log = log_of(interlace(tape + pictures[20..], usual().format), Settings {
    ..usual(),
    drops_repeats: true,
  })

  expect not log.contains("cut ")
  expect log.contains("-44: rebuilt, no pattern\n")
  expect log.ends_with(", 5 repeats dropped\n")
}

// Grain up to the usual noise level.
type Grain = u8 where it <= 6

// Video isn't told from film if pairing its fields makes no stripes above the noise level. Then a
// frame can be off by this much.
fn faint_video_slack(look: Look, transfer: Transfer, grain: Grain) -> Int {
  if look is :haze and transfer is :video { usual().noise + grain } else { 0 }
}

// Long enough for four of 24-in-25's repeats, which establish it if nothing else does.
test "unedited film is only re-paired in its own pattern, whatever it shows" (
  look: Look,
  transfer: Transfer,
  skipped_fields: u8,
  place: u8,
  grain: Grain,
  order: Order,
) {
  tape = transfer.spread(with_grain(film(look, place, 72, size), grain))
  fields = tape[skipped_fields % 25..]
  (output, log) = run_eagerly(interlace(fields, usual(order).format), usual(order))
  for frame in read_log(log).re_paired {
    expect largest_gap(output[frame * size.pixels()..][..size.pixels()], fields[2 * frame])
      <= faint_video_slack(look, transfer, grain)
  }
}

// README.md's limits say what can't be decided beside an edit that isn't found as a cut: the fields
// this near to it, and all of a scroll that has no repeats close together.
const edit_reach = 10

test "a frame is its true picture if it's logged as re-paired, and clean film always is" (
  drawn_shots: (Shot, Shot, Shot),
  place: u8,
  grain: Grain,
  order: Order,
) {
  shots = [drawn_shots.0, drawn_shots.1, drawn_shots.2]
  (fields, spans) = splice_gray(shots, place, grain, size)
  (output, log) = run_eagerly(interlace(fields, usual(order).format), usual(order))
  logged = read_log(log)
  hidden_edits = spans[1..].map(span => span.0).filter(start => not logged.cuts.has(start))

  for n, shot in shots {
    (start, end) = spans[n]
    has_hidden_end = hidden_edits.has(start) or hidden_edits.has(end)
    if has_hidden_end and shot.look is :scroll and shot.transfer is :video | :even | :euro {
      continue
    }

    // Nor does a still show its pattern, but then a frame can only have the next picture's grain.
    // Nor does faint film without such repeats, whose pictures differ by less than the noise level.
    slack = if has_hidden_end and shot.look is :backdrop {
      grain
    } else if has_hidden_end and shot.look is :haze and shot.transfer is :even | :euro {
      usual().noise + grain
    } else {
      faint_video_slack(shot.look, shot.transfer, grain)
    }

    is_clean = shot.look is :ball | :pan and shot.transfer is not :video and end - start >= 20
    for frame in start.ceil_div(2)..min(end.ceil_div(2), fields.size / 2) {
      field = 2 * frame
      if hidden_edits.any(at => at - edit_reach <= field < at + edit_reach) { continue }
      if is_clean and start < field < end - 1 { expect logged.re_paired.has(frame) }
      if logged.re_paired.has(frame) {
        expect largest_gap(output[frame * size.pixels()..][..size.pixels()], fields[field]) <= slack
      }
    }
  }
}

test "dropping repeats loses no picture, however the footage is edited" (
  drawn_shots: (Shot, Shot, Shot),
  place: u8,
  grain: Grain,
  order: Order,
) {
  shots = [drawn_shots.0, drawn_shots.1, drawn_shots.2]
  (fields, spans) = splice_gray(shots, place, grain, size)
  all = shown(fields, usual(order))
  kept = shown(fields, Settings { ..usual(order), drops_repeats: true })
  var matched = 0
  for n, frame in all {
    if kept.get(matched) == frame {
      matched += 1
    } else {
      // Two pictures of a still differ only in their grain. And a faint shot of three fields
      // looks just like one picture with the tape's noise on it.
      index = spans.count(span => span.1 <= 2 * n)
      is_doubtful = shots[index].look is :haze and spans[index].1 - spans[index].0 == 3
      noise = if is_doubtful { usual().noise } else { 0 }
      expect n > 0 and largest_gap(frame, all[n - 1]) <= grain + noise
    }
  }

  expect matched == kept.size
}
