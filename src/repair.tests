// Runs a Repairer without threads. These tests cover the order of its steps, and that it matches
// the plain version. The other repair_*.tests files cover the pictures, and share the helpers here.
import sim
import /test/footage {
  Cartoon, Look, Mouth, Picture, Shot, Texture, Transfer, add_hiss, by_plain_version, cartoon,
  color_film, dialogue, film, interlace, slow_tilt, splice, splice_gray, split_planes,
}
import ./video { Dimensions, Order }

pub const size = Dimensions { width: 48, height: 24 }

pub fn usual(order: Order = :top) -> Settings {
  Settings { format: Format { size, order }, noise: 6 }
}

type Step = read(Pass) | start_job | finish_job(Int) | write

fn Repairer.blocks_held(self) -> Int {
  drawn = @outputs.count((_, output) => output is :drawn(_))
  @window.blocks_held() + @second_window.blocks_held() + drawn + @spare.size
}

// However long the film is: the 65 frames that a decision looks ahead, and a few blocks for each
// step.
fn most_blocks_held(layout: Layout) -> Int {
  ahead = if layout.reads_twice { 0 } else { 65.ceil_div(layout.block_frames) }
  ahead + 3 * layout.slack + 5
}

// Stands in for the threads. Of the steps that could come next, `pick` chooses one by its position.
// Returns the output and the log.
fn run(clip: [u8], settings: Settings, layout: Layout, pick: fn(Int) -> Int) -> (List<u8>, Text) {
  block_bytes = layout.block_frames * settings.format.frame_bytes()
  var repairer = Repairer.new(settings, layout)
  var jobs = List<Job>()
  var output = List<u8>()
  var at = [0, 0]
  while not repairer.is_done() {
    expect repairer.blocks_held() <= most_blocks_held(layout)

    var steps: List<Step> = List.filled_by(jobs.size, n => Step.finish_job(n))
    if repairer.next_output() is not none { steps.push(:write) }
    if repairer.has_work() { steps.push(:start_job) }
    for pass in Pass.all {
      if repairer.wants_input(pass) { steps.push(:read(pass)) }
    }

    match steps[pick(steps.size)] {
      :read(pass) => {
        var frames = repairer.buffer()
        frames.clear()
        frames.extend(clip[at[Int(pass)]..].first_items(block_bytes))
        at[Int(pass)] += frames.size
        repairer.add_input(pass, frames)
      }
      :start_job => if repairer.next_job() is some(started) { jobs.push(started) }
      :finish_job(n) => repairer.finish_job(jobs.remove(n).run())
      :write => {
        if repairer.next_output() is some(frames) { output.extend(frames.value) }
        repairer.finish_writing()
      }
    }
  }

  (output, repairer.log().text())
}

// Decides on each frame as early as it can, with the least of the input read.
pub fn run_eagerly(clip: [u8], settings: Settings) -> (List<u8>, Text) {
  run(clip, settings, Layout { block_frames: 1, slack: 1 }, _ => 0)
}

pub fn repaired(clip: [u8], settings: Settings) -> List<Picture> {
  run_eagerly(clip, settings).0.chunks(settings.format.frame_bytes()).map(frame => copy frame)
}

pub fn log_of(clip: [u8], settings: Settings = usual()) -> Text { run_eagerly(clip, settings).1 }

// Interlaces one picture for each field, and repairs the result.
pub fn shown(fields: [Picture], settings: Settings = usual()) -> List<Picture> {
  repaired(interlace(fields, settings.format), settings)
}

// What the output should be: for each frame, the picture that its first field was taken from.
pub fn first_pictures(fields: [Picture]) -> List<Picture> {
  List.filled_by(fields.size / 2, n => fields[2 * n])
}

// The number of pixels that are far from what the camera saw.
pub fn wrong_pixels(frame: [u8], truth: [u8]) -> Int {
  List.filled_by(frame.size, i => (Int(frame[i]) - truth[i]).abs()).count(error => error > 8)
}

test "however the steps interleave, they never stall, and give the same output and log" (
  block_frames: u8,
  slack: u8,
  reads_twice: Bool,
  drops_repeats: Bool,
) {
  format = Format { size: Dimensions { width: 16, height: 12 }, order: :top }
  fields = Transfer.even.spread(film(:pan, 1, 25, format.size))
    + film(:ball, 2, 15, format.size)
    + Transfer.ntsc.spread(film(:pan, 3, 52, format.size))
  clip = interlace(fields[..fields.size - Sim.below(fields.size + 1)], format)
  settings = Settings { format, noise: 6, drops_repeats }
  layout = Layout { block_frames: 1 + block_frames % 70, slack: 1 + slack % 5, reads_twice }
  expect run(clip, settings, layout, count => Sim.below(count)) == run_eagerly(clip, settings)
}

// `run` counts the blocks that are held at each step.
test "a long color film holds no more frames than a short one may" {
  format = Format {
    size: Dimensions { width: 16, height: 12 },
    order: :top,
    color_size: Dimensions { width: 8, height: 6 },
  }

  fields = Transfer.ntsc.spread(color_film(:pan, :ball, 1, 200, format))
    + color_film(:ball, :pan, 2, 500, format)
  layout = Layout { block_frames: each(1, 5), slack: 2, reads_twice: each(false, true) }
  reads_first = each(false, true)
  settings = Settings { format, noise: 6, drops_repeats: true }
  (_, log) = run(interlace(fields, format), settings, layout, count => if reads_first {
    count - 1
  } else {
    0
  })

  expect log.contains("\n500 frames read")
}

fn plainly_repaired(bytes: [u8], settings: Settings) -> (List<u8>, Text) {
  by_plain_version(bytes, settings.format, settings.noise, settings.drops_repeats)
}

type SmallWidth = Int where 1 <= it <= 80
type SmallHeight = Int where 2 <= it <= 9

test "any bytes come out as the plain version has them" (
  width: SmallWidth,
  height: SmallHeight,
  order: Order,
  noise: u8,
  levels: List<u8>,
  frames: u8,
) {
  format = Format { size: Dimensions { width, height }, order }
  settings = Settings { format, noise }
  palette = levels + [0, 255]
  clip = List.filled_by(frames % 8 * width * height, i => palette[i * i / 7 % palette.size])
  expect run_eagerly(clip, settings) == plainly_repaired(clip, settings)
}

test "edited footage comes out as the plain version has it" (
  shots: (Shot, Shot, Shot),
  order: Order,
  noise: u8,
  drops_repeats: Bool,
  true_order: Order,
) {
  format = Format { size: Dimensions { width: 16, height: 12 }, order }
  (fields, _) = splice_gray([shots.0, shots.1, shots.2], 0, 0, format.size)
  clip = interlace(fields, Format { ..format, order: true_order })
  settings = Settings { format, noise: noise % 16, drops_repeats }
  expect run_eagerly(clip, settings) == plainly_repaired(clip, settings)
}

type Subject = talk | cartoon | tilt

test "dialogue, cartoons and tilts on a noisy tape come out as the plain version has them" (
  subject: Subject,
  variety: u8,
  transfer: Transfer,
  skipped_fields: u8,
  hiss: u8,
  true_order: Order,
) {
  format = Format { size: Dimensions { width: 32, height: 24 }, order: :top }
  pictures = match subject {
    :talk => dialogue(Mouth { speed: 0.4 + F64(variety) / 256.0 }, variety % 12, 40, format.size)
    :cartoon => cartoon(Cartoon { hold: 2 + variety % 3 }, 40, format.size)
    :tilt => {
      texture = Texture { ..Texture.random(variety, 50, format.size), row_lines: 1 + variety % 3 }
      slow_tilt(texture, 12, variety, 40, format.size)
    }
  }

  fields = transfer.spread(pictures)[skipped_fields % 25..]
  var clip = interlace(fields, Format { ..format, order: true_order })
  add_hiss(edit clip, hiss % 10)
  settings = Settings { format, noise: 6, drops_repeats: true }
  expect run_eagerly(clip, settings) == plainly_repaired(clip, settings)
}

// Wherever the batches fall, a decision has to see exactly as far ahead as the plain version's.
test "a pattern that starts late is picked up at the plain version's frame" {
  format = Format { size: Dimensions { width: 16, height: 12 }, order: :top }
  backdrop = film(:backdrop, 1, 1, format.size)[0]
  grainy = List.filled_by(each(52..69), n => backdrop.map(level => level + u8(n % 2)))
  fields = Transfer.even.spread(grainy + film(:ball, 1, 24, format.size))[1..]
  clip = interlace(fields, format)
  settings = Settings { format, noise: 6 }
  expect run_eagerly(clip, settings) == plainly_repaired(clip, settings)
}

test "edited color footage comes out as the plain version has it, and its brightness as gray does" (
  drawn_shots: (Shot, Shot, Shot),
  drawn_color_looks: (Look, Look, Look),
  color_width: SmallWidth,
  color_height: SmallHeight,
  order: Order,
  noise: u8,
  drops_repeats: Bool,
  block_frames: u8,
  reads_twice: Bool,
) {
  gray = Format { size: Dimensions { width: 16, height: 12 }, order }
  format = Format { ..gray, color_size: Dimensions { width: color_width, height: color_height } }
  shots = [drawn_shots.0, drawn_shots.1, drawn_shots.2]
  color_looks = [drawn_color_looks.0, drawn_color_looks.1, drawn_color_looks.2]
  (fields, _) = splice(shots, 0, (n, place) => {
    color_film(shots[n].look, color_looks[n], place, shots[n].pictures, format)
  })

  clip = interlace(fields, format)
  settings = Settings { format, noise: noise % 16, drops_repeats }
  layout = Layout { block_frames: 1 + block_frames % 9, slack: 2, reads_twice }
  (output, log) = run(clip, settings, layout, count => Sim.below(count))
  expect (output, log) == plainly_repaired(clip, settings)
  expect (split_planes(output, format)[0], log)
    == run_eagerly(split_planes(clip, format)[0], Settings { ..settings, format: gray })
}
