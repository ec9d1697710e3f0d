// Runs a Repairer without threads.
import sim
import /test/footage {
  Cartoon, Look, Mouth, Picture, Shot, Texture, Transfer, add_hiss, by_plain_version, cartoon,
  color_film, dialogue, film, interlace, largest_gap, read_log, slow_tilt, splice, splice_gray,
  split_planes, with_grain,
}
import ./video { Dimensions, Order }

pub const size = Dimensions { width: 48, height: 24 }

pub fn usual(order: Order = :top) -> Settings {
  Settings { format: Format { size, order }, noise: 6 }
}

type Step = read(Pass) | start_job | finish_job(Int) | write

fn Repairer.blocks_held(self) -> Int {
  drawn = @outputs.count((_, output) => output is :drawn(_))
  @window.blocks_held() + @second_window.blocks_held() + drawn + @spare.size
}

// However long the film is: the 65 frames that a decision looks ahead, and a few blocks for each
// step.
fn most_blocks_held(layout: Layout) -> Int {
  ahead = if layout.reads_twice { 0 } else { 65.ceil_div(layout.block_frames) }
  ahead + 3 * layout.slack + 5
}

// Stands in for the threads. Of the steps that could come next, `pick` chooses one by its position.
// Returns the output and the log.
fn run(clip: [u8], settings: Settings, layout: Layout, pick: fn(Int) -> Int) -> (List<u8>, Text) {
  block_bytes = layout.block_frames * settings.format.frame_bytes()
  var repairer = Repairer.new(settings, layout)
  var jobs = List<Job>()
  var output = List<u8>()
  var at = [0, 0]
  while not repairer.is_done() {
    expect repairer.blocks_held() <= most_blocks_held(layout)

    var steps: List<Step> = List.filled_by(jobs.size, n => Step.finish_job(n))
    if repairer.next_output() is not none { steps.push(:write) }
    if repairer.has_work() { steps.push(:start_job) }
    for pass in Pass.all {
      if repairer.wants_input(pass) { steps.push(:read(pass)) }
    }

    match steps[pick(steps.size)] {
      :read(pass) => {
        var frames = repairer.buffer()
        frames.clear()
        frames.extend(clip[at[Int(pass)]..].first_items(block_bytes))
        at[Int(pass)] += frames.size
        repairer.add_input(pass, frames)
      }
      :start_job => if repairer.next_job() is some(started) { jobs.push(started) }
      :finish_job(n) => repairer.finish_job(jobs.remove(n).run())
      :write => {
        if repairer.next_output() is some(frames) { output.extend(frames.value) }
        repairer.finish_writing()
      }
    }
  }

  (output, repairer.log().text())
}

// Decides on each frame as early as it can, with the least of the input read.
pub fn run_eagerly(clip: [u8], settings: Settings) -> (List<u8>, Text) {
  run(clip, settings, Layout { block_frames: 1, slack: 1 }, _ => 0)
}

pub fn repaired(clip: [u8], settings: Settings) -> List<Picture> {
  run_eagerly(clip, settings).0.chunks(settings.format.frame_bytes()).map(frame => copy frame)
}

pub fn log_of(clip: [u8], settings: Settings = usual()) -> Text { run_eagerly(clip, settings).1 }

// Interlaces one picture for each field, and repairs the result.
pub fn shown(fields: [Picture], settings: Settings = usual()) -> List<Picture> {
  repaired(interlace(fields, settings.format), settings)
}

fn plainly_repaired(bytes: [u8], settings: Settings) -> (List<u8>, Text) {
  by_plain_version(bytes, settings.format, settings.noise, settings.drops_repeats)
}

// The number of pixels that are far from what the camera saw.
pub fn wrong_pixels(frame: [u8], truth: [u8]) -> Int {
  List.filled_by(frame.size, i => (Int(frame[i]) - truth[i]).abs()).count(error => error > 8)
}

// What the output should be: for each frame, the picture that its first field was taken from.
pub fn first_pictures(fields: [Picture]) -> List<Picture> {
  List.filled_by(fields.size / 2, n => fields[2 * n])
}

test "film that's cut in the middle of a picture takes nothing from the other scene" {
  tape = each(Transfer.even, Transfer.ntsc).spread(film(:ball, 1, 20, size))
  other = Transfer.ntsc.spread(film(:backdrop, 2, 20, size))
  blank = List.filled(size.pixels(), u8(0))
  cut = each(20..25)
  split = cut.ceil_div(2)
  expect shown(tape[..cut] + other[cut..])[..split]
    == shown(tape[..cut] + List.filled(9, blank))[..split]
  expect shown(other[..cut] + tape[cut..])[split..]
    == shown(List.filled(cut, blank) + tape[cut..])[split..]
}

test "a picture that a cut has left with two of its three fields isn't dropped" {
  pictures = film(:ball, 2, 12, size)
  fields = film(:pan, 1, 17, size) + Transfer.ntsc.spread(pictures)[3..]
  expect shown(fields, Settings { ..usual(), drops_repeats: true })[9..] == pictures[1..]
}

test "3:2 doesn't spread over the faint film on the other side of an edit" {
  pictures = film(:haze, 1, 80, size)
  fields = Transfer.even.spread(pictures[..30])
    + Transfer.ntsc.spread(pictures[30..50])
    + Transfer.even.spread(pictures[50..])
  log = log_of(interlace(fields, usual().format), Settings { ..usual(), drops_repeats: true })
  expect not log.contains("cut ")
  expect log.ends_with(", 5 repeats dropped\n")
}

// The grain takes a few pixels over the noise level, though too few to show something that moves.
test "3:2 doesn't spread over an edit in grainy faint film, where it would drop a picture" {
  shots = [3, 4, 2].map(pictures => Shot {
    look: :haze,
    transfer: :ntsc,
    pictures,
    skipped_fields: 0,
    is_new_place: false,
  })

  (fields, _) = splice_gray(shots, 215, 4, size)
  log = log_of(interlace(fields, usual().format), Settings { ..usual(), drops_repeats: true })
  expect log.contains("frames 0-3: rebuilt") and log.ends_with(", 1 repeat dropped\n")
}

test "two faint shots of three fields don't establish a pattern, and lose no picture" {
  pictures = film(:haze, 0, 7, size)
  fields = [1, 2, 2, 5, 6, 6, 0, 0, 1, 1, 2, 2, 3, 3].map(n => pictures[n])
  expect shown(fields, Settings { ..usual(each(Order.all)), drops_repeats: true }).size == 7
}

// The scroll hides the edit, which isn't found as a cut.
test "a pattern doesn't outlast an edit in film that rises by one line in each picture" {
  before = Transfer.ntsc.spread(film(:scroll, 1, 24, size))
  fields = before + Transfer.advanced.spread(film(:scroll, 1, 24, size))[8..]
  expect not log_of(interlace(fields, usual().format)).contains("cut ")

  settled = before.size / 2 + 2
  expect shown(fields)[settled..] == first_pictures(fields)[settled..]
}

// Neither edit is found as a cut, and the last shot has a repeat just where 24-in-25 expects one.
test "24-in-25 doesn't go on through another pattern's repeats in a scroll" {
  shots = [
    Transfer.ntsc.spread(film(:scroll, 230, 24, size))[5..],
    Transfer.euro.spread(film(:scroll, 231, 29, size)),
    Transfer.advanced.spread(film(:scroll, 231, 14, size))[3..],
  ]

  fields = shots.flat_map(shot => shot)
  settled = (shots[0].size + shots[1].size) / 2 + 2
  expect shown(fields)[settled..] == first_pictures(fields)[settled..]
}

// Both neighbors are then copies of each field, so neither makes stripes, as with rolling titles.
test "video that rises by a line in each field loses no frame to the film's pattern before it" {
  pictures = film(:scroll, 1, 60, size)
  tape = each(Transfer.ntsc, Transfer.advanced).spread(pictures[..20])
  log = log_of(interlace(tape + pictures[20..], usual().format), Settings {
    ..usual(),
    drops_repeats: true,
  })

  expect not log.contains("cut ")
  expect log.contains("-44: rebuilt, no pattern\n")
  expect log.ends_with(", 5 repeats dropped\n")
}

// This pan's lines come in pairs, so as video its fields lean by turns.
test "film that turns into video without a cut doesn't leave the video striped" {
  pictures = film(:pan, 11, 30, size)
  tape = each(Transfer.even, Transfer.ntsc).spread(pictures[..each(10, 11)])
  fields = tape + pictures[each(11, 12)..]
  for n, frame in shown(fields, usual(each(Order.all))) {
    if 2 * n > tape.size + 4 { expect wrong_pixels(frame, fields[2 * n]) == 0 }
  }
}

test "each scene has its own pattern, or none" {
  before = Transfer.ntsc.spread(film(:ball, 1, each(10, 11), size))
  video = film(:pan, 2, 15, size)
  after = Transfer.even.spread(film(:ball, 3, 10, size))
  fields = before + video + after
  for n, frame in shown(fields) {
    if before.size <= 2 * n < before.size + video.size {
      expect wrong_pixels(frame, fields[2 * n]) == 0
    } else {
      expect frame == fields[2 * n]
    }
  }
}

test "an edit that breaks the pattern without a cut loses no whole picture" {
  tape = each(Transfer.even, Transfer.ntsc).spread(film(:pan, 1, 24, size))
  at = each(20..25)
  fields = tape[..at] + tape[at + 1..]
  for n, frame in shown(fields) {
    is_whole = fields[2 * n + 1] == fields[2 * n] or fields[2 * n - 1] == fields[2 * n]
    expect if is_whole { frame == fields[2 * n] } else { wrong_pixels(frame, fields[2 * n]) == 0 }
  }
}

type SmallWidth = Int where 1 <= it <= 80
type SmallHeight = Int where 2 <= it <= 9

test "any bytes come out as the plain version has them" (
  width: SmallWidth,
  height: SmallHeight,
  order: Order,
  noise: u8,
  levels: List<u8>,
  frames: u8,
) {
  format = Format { size: Dimensions { width, height }, order }
  settings = Settings { format, noise }
  palette = levels + [0, 255]
  clip = List.filled_by(frames % 8 * width * height, i => palette[i * i / 7 % palette.size])
  expect run_eagerly(clip, settings) == plainly_repaired(clip, settings)
}

test "edited footage comes out as the plain version has it" (
  shots: (Shot, Shot, Shot),
  order: Order,
  noise: u8,
  drops_repeats: Bool,
  true_order: Order,
) {
  format = Format { size: Dimensions { width: 16, height: 12 }, order }
  (fields, _) = splice_gray([shots.0, shots.1, shots.2], 0, 0, format.size)
  clip = interlace(fields, Format { ..format, order: true_order })
  settings = Settings { format, noise: noise % 16, drops_repeats }
  expect run_eagerly(clip, settings) == plainly_repaired(clip, settings)
}

// Grain up to the usual noise level.
type Grain = u8 where it <= 6

type Subject = talk | cartoon | tilt

test "dialogue, cartoons and tilts on a noisy tape come out as the plain version has them" (
  subject: Subject,
  variety: u8,
  transfer: Transfer,
  skipped_fields: u8,
  hiss: u8,
  true_order: Order,
) {
  format = Format { size: Dimensions { width: 32, height: 24 }, order: :top }
  pictures = match subject {
    :talk => dialogue(Mouth { speed: 0.4 + F64(variety) / 256.0 }, variety % 12, 40, format.size)
    :cartoon => cartoon(Cartoon { hold: 2 + variety % 3 }, 40, format.size)
    :tilt => {
      texture = Texture { ..Texture.random(variety, 50, format.size), row_lines: 1 + variety % 3 }
      slow_tilt(texture, 12, variety, 40, format.size)
    }
  }

  fields = transfer.spread(pictures)[skipped_fields % 25..]
  var clip = interlace(fields, Format { ..format, order: true_order })
  add_hiss(edit clip, hiss % 10)
  settings = Settings { format, noise: 6, drops_repeats: true }
  expect run_eagerly(clip, settings) == plainly_repaired(clip, settings)
}

// Video isn't told from film if pairing its fields makes no stripes above the noise level. Then a
// frame can be off by this much.
fn faint_video_slack(look: Look, transfer: Transfer, grain: Grain) -> Int {
  if look is :haze and transfer is :video { usual().noise + grain } else { 0 }
}

// NOTES.md says what can't be decided beside an edit that isn't found as a cut: the fields this
// near to it, and all of a scroll that has no repeats close together.
const edit_reach = 10

test "a frame is its true picture if it's logged as re-paired, and clean film always is" (
  drawn_shots: (Shot, Shot, Shot),
  place: u8,
  grain: Grain,
  order: Order,
) {
  shots = [drawn_shots.0, drawn_shots.1, drawn_shots.2]
  (fields, spans) = splice_gray(shots, place, grain, size)
  (output, log) = run_eagerly(interlace(fields, usual(order).format), usual(order))
  logged = read_log(log)
  hidden_edits = spans[1..].map(span => span.0).filter(start => not logged.cuts.has(start))

  for n, shot in shots {
    (start, end) = spans[n]
    has_hidden_end = hidden_edits.has(start) or hidden_edits.has(end)
    if has_hidden_end and shot.look is :scroll and shot.transfer is :video | :even | :euro {
      continue
    }

    // Nor does a still show its pattern, but then a frame can only have the next picture's grain.
    // Nor does faint film without such repeats, whose pictures differ by less than the noise level.
    slack = if has_hidden_end and shot.look is :backdrop {
      grain
    } else if has_hidden_end and shot.look is :haze and shot.transfer is :even | :euro {
      usual().noise + grain
    } else {
      faint_video_slack(shot.look, shot.transfer, grain)
    }

    is_clean = shot.look is :ball | :pan and shot.transfer is not :video and end - start >= 20
    for frame in start.ceil_div(2)..min(end.ceil_div(2), fields.size / 2) {
      field = 2 * frame
      if hidden_edits.any(at => at - edit_reach <= field < at + edit_reach) { continue }
      if is_clean and start < field < end - 1 { expect logged.re_paired.has(frame) }
      if logged.re_paired.has(frame) {
        expect largest_gap(output[frame * size.pixels()..][..size.pixels()], fields[field]) <= slack
      }
    }
  }
}

// Long enough for four of 24-in-25's repeats, which establish it if nothing else does.
test "unedited film is only re-paired in its own pattern, whatever it shows" (
  look: Look,
  transfer: Transfer,
  skipped_fields: u8,
  place: u8,
  grain: Grain,
  order: Order,
) {
  tape = transfer.spread(with_grain(film(look, place, 72, size), grain))
  fields = tape[skipped_fields % 25..]
  (output, log) = run_eagerly(interlace(fields, usual(order).format), usual(order))
  for frame in read_log(log).re_paired {
    expect largest_gap(output[frame * size.pixels()..][..size.pixels()], fields[2 * frame])
      <= faint_video_slack(look, transfer, grain)
  }
}

test "dropping repeats loses no picture, however the footage is edited" (
  drawn_shots: (Shot, Shot, Shot),
  place: u8,
  grain: Grain,
  order: Order,
) {
  shots = [drawn_shots.0, drawn_shots.1, drawn_shots.2]
  (fields, spans) = splice_gray(shots, place, grain, size)
  all = shown(fields, usual(order))
  kept = shown(fields, Settings { ..usual(order), drops_repeats: true })
  var matched = 0
  for n, frame in all {
    if kept.get(matched) == frame {
      matched += 1
    } else {
      // Two pictures of a still differ only in their grain. And a faint shot of three fields
      // looks just like one picture with the tape's noise on it.
      index = spans.count(span => span.1 <= 2 * n)
      is_doubtful = shots[index].look is :haze and spans[index].1 - spans[index].0 == 3
      noise = if is_doubtful { usual().noise } else { 0 }
      expect n > 0 and largest_gap(frame, all[n - 1]) <= grain + noise
    }
  }

  expect matched == kept.size
}

// Wherever the batches fall, a decision has to see exactly as far ahead as the plain version's.
test "a pattern that starts late is picked up at the plain version's frame" {
  format = Format { size: Dimensions { width: 16, height: 12 }, order: :top }
  backdrop = film(:backdrop, 1, 1, format.size)[0]
  grainy = List.filled_by(each(52..69), n => backdrop.map(level => level + u8(n % 2)))
  fields = Transfer.even.spread(grainy + film(:ball, 1, 24, format.size))[1..]
  clip = interlace(fields, format)
  settings = Settings { format, noise: 6 }
  expect run_eagerly(clip, settings) == plainly_repaired(clip, settings)
}

test "however the steps interleave, they never stall, and give the same output and log" (
  block_frames: u8,
  slack: u8,
  reads_twice: Bool,
  drops_repeats: Bool,
) {
  format = Format { size: Dimensions { width: 16, height: 12 }, order: :top }
  fields = Transfer.even.spread(film(:pan, 1, 25, format.size))
    + film(:ball, 2, 15, format.size)
    + Transfer.ntsc.spread(film(:pan, 3, 52, format.size))
  clip = interlace(fields[..fields.size - Sim.below(fields.size + 1)], format)
  settings = Settings { format, noise: 6, drops_repeats }
  layout = Layout { block_frames: 1 + block_frames % 70, slack: 1 + slack % 5, reads_twice }
  expect run(clip, settings, layout, count => Sim.below(count)) == run_eagerly(clip, settings)
}

// Its color planes have an odd number of lines, so each begins and ends with the top field.
fn in_color(order: Order = :top) -> Settings {
  color_size = Dimensions { width: 24, height: 13 }
  Settings { format: Format { size, order, color_size }, noise: 6 }
}

test "clean color film comes back exactly in every plane, with or without its repeats" {
  settings = in_color(each(Order.all))
  pictures = color_film(:ball, :snow, 1, 24, settings.format)
  fields = each(Transfer.even, Transfer.ntsc, Transfer.advanced, Transfer.euro).spread(pictures)
  expect shown(fields, settings) == first_pictures(fields)
  expect shown(fields[1..], settings)[1..] == first_pictures(fields[1..])[1..]
  expect shown(fields, Settings { ..settings, drops_repeats: true }) == pictures
}

test "color that moves over still brightness loses its stripes" {
  settings = in_color(each(Order.all))
  fields = color_film(:backdrop, :pan, 1, 20, settings.format)
  combed = interlace(fields, settings.format).chunks(fields[0].size).map(frame => copy frame)
  for n, frame in shown(fields, settings) {
    expect wrong_pixels(combed[n], fields[2 * n]) > 200
    expect wrong_pixels(frame, fields[2 * n]) == 0
    expect frame[..size.pixels()] == fields[2 * n][..size.pixels()]
  }
}

test "still color keeps its detail under brightness that moves" {
  settings = in_color(each(Order.all))
  fields = color_film(:pan, :backdrop, 1, 20, settings.format)
  for frame in shown(fields, settings) {
    expect frame[size.pixels()..] == fields[0][size.pixels()..]
  }
}

test "no color crosses a cut, in film or in video" {
  settings = in_color(each(Order.all))
  transfer = each(Transfer.video, Transfer.ntsc)
  cut = each(20..25)
  [opening, other_opening, ending, other_ending] = [
    (1, Look.pan),
    (1, Look.snow),
    (2, Look.pan),
    (2, Look.snow),
  ].map(
    ((shot, color_look)) => transfer.spread(
      color_film(:ball, color_look, shot, 44, settings.format)
    )
  ) else panic("there are four shots")

  frames = shown(opening[..cut] + ending[cut..44], settings)
  split = cut.ceil_div(2)
  expect shown(opening[..cut] + other_ending[cut..44], settings)[..split] == frames[..split]
  expect shown(other_opening[..cut] + ending[cut..44], settings)[split..] == frames[split..]
}

test "edited color footage comes out as the plain version has it, and its brightness as gray does" (
  drawn_shots: (Shot, Shot, Shot),
  drawn_color_looks: (Look, Look, Look),
  color_width: SmallWidth,
  color_height: SmallHeight,
  order: Order,
  noise: u8,
  drops_repeats: Bool,
  block_frames: u8,
  reads_twice: Bool,
) {
  gray = Format { size: Dimensions { width: 16, height: 12 }, order }
  format = Format { ..gray, color_size: Dimensions { width: color_width, height: color_height } }
  shots = [drawn_shots.0, drawn_shots.1, drawn_shots.2]
  color_looks = [drawn_color_looks.0, drawn_color_looks.1, drawn_color_looks.2]
  (fields, _) = splice(shots, 0, (n, place) => {
    color_film(shots[n].look, color_looks[n], place, shots[n].pictures, format)
  })

  clip = interlace(fields, format)
  settings = Settings { format, noise: noise % 16, drops_repeats }
  layout = Layout { block_frames: 1 + block_frames % 9, slack: 2, reads_twice }
  (output, log) = run(clip, settings, layout, count => Sim.below(count))
  expect (output, log) == plainly_repaired(clip, settings)
  expect (split_planes(output, format)[0], log)
    == run_eagerly(split_planes(clip, format)[0], Settings { ..settings, format: gray })
}

// `run` counts the blocks that are held at each step.
test "a long color film holds no more frames than a short one may" {
  format = Format {
    size: Dimensions { width: 16, height: 12 },
    order: :top,
    color_size: Dimensions { width: 8, height: 6 },
  }

  fields = Transfer.ntsc.spread(color_film(:pan, :ball, 1, 200, format))
    + color_film(:ball, :pan, 2, 500, format)
  layout = Layout { block_frames: each(1, 5), slack: 2, reads_twice: each(false, true) }
  reads_first = each(false, true)
  settings = Settings { format, noise: 6, drops_repeats: true }
  (_, log) = run(interlace(fields, format), settings, layout, count => if reads_first {
    count - 1
  } else {
    0
  })

  expect log.contains("\n500 frames read")
}
