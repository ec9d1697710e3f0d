// Runs the built program on reels that are one shot each, and compares what it writes with the
// pictures that they were made from. They're large, since what's hard to see is something small in
// a large frame.
import error
import exec
import io
import random
import /src/video { Dimensions, Format, Order }
import ./footage {
  Cartoon, Mouth, Picture, Texture, Transfer, add_hiss, bars, cartoon, dialogue, film, interlace,
  largest_gap, read_log, slow_tilt,
}

// Whatever is demanded, dropping repeats may lose no picture, and no frame may be striped
// unless it has fine detail.
type Demand =
  | exact    // each frame is re-paired from its own picture, which comes once without repeats
  | unmixed  // each is, or else it's rebuilt

data Reel {
  name: Text,
  size: Dimensions,
  pictures: List<Picture>,
  transfer: Transfer,
  cycle_start: Int = 0,  // as for `Transfer.numbers`
  skipped_fields: Int = 0,
  order: Order = :top,
  given_order: Order = :top,
  hiss: u8 = 0,                   // the depth of the tape's noise
  has_fine_detail: Bool = false,  // so that, once rebuilt, it has pixels that only seem to be still
  demand: Demand,
}

// The number of each field's picture.
fn Reel.numbers(self) -> List<Int> {
  copy @transfer.numbers(@pictures.size, @cycle_start)[@skipped_fields..]
}

// Whether a wrong pixel stands out from those above and below it by over 12 levels.
fn Reel.is_striped(self, frame: [u8], truth: [u8]) -> Bool {
  any at in @size.width..frame.size - @size.width {
    (above, below) = (Int(frame[at - @size.width]), Int(frame[at + @size.width]))
    (Int(frame[at]) - truth[at]).abs() > @hiss
      and not (min(above, below) - 12 <= frame[at] <= max(above, below) + 12)
  }
}

fn Reel.tape(self) -> List<u8> {
  var tape = interlace(@numbers().map(n => @pictures[n]), Format { size: @size, order: @order })
  add_hiss(edit tape, @hiss)
  tape
}

// The number of the picture that each frame should show. It's that of the field which the program
// takes to be first.
fn Reel.shown(self) -> List<Int> {
  numbers = @numbers()
  List.filled_by(numbers.size / 2, frame => numbers[2 * frame + Int(@given_order != @order)])
}

// What the program makes of a tape.
data Repair {
  all: List<u8>,        // the frames
  kept: List<u8>,       // the frames with --drop-repeats
  re_paired: Set<Int>,  // those of `all` that the log says are
}

fn repair(program: Setting, tape: [u8], frame_size: Dimensions, given_order: Order) -> Repair {
  io.save("in", tape, durable: false)

  size = exec.any_argument("{frame_size}")
  order = exec.any_argument(given_order.name)
  _ = exec.output("{program} in all --log log --size {size} --order {order}", timeout: 2m)
  _ = exec.output(
    "{program} in kept --log /dev/null --size {size} --order {order} --drop-repeats",
    timeout: 2m,
  )

  Repair {
    all: io.read("all"),
    kept: io.read("kept"),
    re_paired: read_log(io.read_text("log")).re_paired,
  }
}

// Returns the first thing that's wrong with a frame.
fn Reel.frame_fault(self, repaired: Repair) -> Text? {
  bytes = @size.pixels()
  numbers = @numbers()
  starts_with_half = numbers[0] != numbers[1]
  for n, number in @shown() {
    (frame, truth) = (repaired.all[n * bytes..][..bytes], @pictures[number])
    if repaired.re_paired.has(n) {
      if largest_gap(frame, truth) > @hiss { return "frame {n} mixes two pictures" }
    } else if @demand is :exact and not (n == 0 and starts_with_half) {
      return "frame {n} is rebuilt"
    }

    if not @has_fine_detail and @is_striped(frame, truth) { return "frame {n} is striped" }
  }

  none
}

// Returns the first thing that's wrong with which frames are dropped.
fn Reel.drop_fault(self, repaired: Repair) -> Text? {
  bytes = @size.pixels()
  shown = @shown()
  var matched = 0
  for n, number in shown {
    if repaired.kept[matched * bytes..].starts_with(repaired.all[n * bytes..][..bytes]) {
      matched += 1
    } else if n == 0 or @pictures[number] != @pictures[shown[n - 1]] {
      return "picture {number} is dropped"
    }
  }

  pictures = Set.of(shown).size
  if matched < pictures or (@demand is :exact and matched > pictures) {
    return "{matched} frames are written for {pictures} pictures"
  }

  none
}

fn Reel.check(self, program: Setting, edit faults: List<Text>) {
  repaired = repair(program, @tape(), @size, @given_order)
  if (@frame_fault(repaired) else @drop_fault(repaired)) is some(fault) {
    faults.push("{@name}: {fault}")
  }
}

const pal = Dimensions { width: 720, height: 576 }
const ntsc = Dimensions { width: 720, height: 480 }

// Reels that once came out wrong. Each comment says how.
fn each_known_reel<E>(check: fn(Reel) fails E) {
  // The noise hid the small block's motion, so the large block's pauses were taken for the repeats.
  // That striped the small block and lost pictures.
  check(Reel {
    name: "noisy 3:2 cartoon",
    size: ntsc,
    pictures: cartoon(Cartoon {}, 60, ntsc),
    transfer: :ntsc,
    hiss: 2,
    demand: :exact,
  })

  // The noise hid the repeats, so it was taken for 2:2, and the mouth was striped half of the time.
  check(Reel {
    name: "noisy 24-in-25 dialogue",
    size: pal,
    pictures: dialogue(Mouth {}, 8, 96, pal),
    transfer: :euro,
    hiss: 2,
    demand: :exact,
  })

  // A mouth looks like a repeat when it turns back. Parts of the 2:2 film and of the video were
  // taken for 24-in-25, and the 3:2 film kept losing its pattern.
  talk = Reel {
    name: "2:2 dialogue",
    size: pal,
    pictures: dialogue(Mouth {}, 10, 100, pal),
    transfer: :even,
    demand: :exact,
  }

  check(talk)
  check(Reel { ..talk, name: "3:2 dialogue", transfer: :ntsc, cycle_start: 1 })
  check(Reel {
    name: "video dialogue",
    size: pal,
    pictures: dialogue(Mouth {}, 0, 200, pal),
    transfer: :video,
    demand: :unmixed,
  })

  // In a tilt of under a line a picture, the wrong pair can comb less, and so it was chosen.
  texture = Texture.random(3, 50, ntsc)
  for (name, speed, transfer, demand) in [
    ("3:2 tilt by 3/4 of a line", 75, Transfer.ntsc, Demand.exact),
    ("3:2 tilt by half a line", 50, Transfer.ntsc, Demand.exact),
    ("2:2 tilt by half a line", 50, Transfer.even, Demand.unmixed),
  ] {
    check(Reel {
      name,
      size: ntsc,
      pictures: slow_tilt(texture, 16, speed, 60, ntsc),
      transfer,
      cycle_start: 1,
      has_fine_detail: true,
      demand,
    })
  }

  // With --order forgotten, it passed for clean 2:2, and every fifth frame stayed combed.
  pan = Reel {
    name: "bottom-first 2:3:3:2 pan, taken as top-first",
    size: pal,
    pictures: List.filled_by(48, time => bars(time, pal)),
    transfer: :advanced,
    order: :bottom,
    demand: :unmixed,
  }

  check(pan)
  check(Reel { ..pan, name: "bottom-first 2:3:3:2 pan", given_order: :bottom, demand: :exact })
}

const cif = Dimensions { width: 352, height: 288 }
const film_transfers: List<Transfer> = [:even, :ntsc, :advanced, :euro]

// Puts film on a tape whose noise is up to the noise level, in any pattern and phase.
fn any_transfer(edit rng: random.Rng, name: Str, pictures: [Picture], demand: Demand) -> Reel {
  Reel {
    name,
    size: cif,
    pictures,
    transfer: film_transfers[rng.below(film_transfers.size)],
    skipped_fields: rng.below(25),
    hiss: u8(2 * rng.below(4)),
    demand,
  }
}

// A reel of each kind.
fn each_drawn_reel<E>(seed: Int, check: fn(Reel) fails E) {
  var rng = random.new(seed)
  drawing = Cartoon {
    hold: 2 + rng.below(3),
    small_side: 5 + rng.below(8),
    small_level: u8(125 + rng.below(75)),
  }

  check(any_transfer(edit rng, "cartoon {seed}", cartoon(drawing, 60, cif), :exact))

  // Only close repeats can show that the pattern goes on, and noise can hide them.
  texture = Texture {
    ..Texture.random(seed, 35 + rng.below(35), cif),
    row_lines: [1, 2, 2, 3][rng.below(4)],
  }

  speed = [25, 50, 75, 15 + rng.below(135)][rng.below(4)] * [1, -1][rng.below(2)]
  var tilt = any_transfer(edit rng, "tilt {seed}", slow_tilt(texture, 16, speed, 50, cif), :unmixed)
  if tilt.hiss == 0 and tilt.transfer is :ntsc | :advanced { tilt.demand = :exact }
  check(Reel { ..tilt, has_fine_detail: true })

  is_ball = rng.below(2) == 0
  pictures = if is_ball {
    film(:ball, seed, 40, cif)
  } else {
    List.filled_by(40, time => bars(time, cif))
  }

  slip = any_transfer(edit rng, "wrong order {seed}", pictures, :unmixed)
  order = rng.below(2)
  check(Reel {
    ..slip,
    order: Order.all[order],
    given_order: Order.all[1 - order],
    has_fine_detail: is_ball,
  })

  mouth = Mouth {
    half_width: 8 + rng.below(18),
    darkness: u8(25 + rng.below(65)),
    speed: 0.4 + 0.9 * rng.float(),
    phase: 6.0 * rng.float(),
  }

  talk = any_transfer(edit rng, "film dialogue {seed}", dialogue(mouth, 22, 80, cif), :exact)
  check(talk)
  check(Reel {
    ..talk,
    name: "video dialogue {seed}",
    pictures: dialogue(mouth, 0, 150, cif),
    transfer: :video,
    demand: :unmixed,
  })
}

fn main() {
  program = Env.get("PROGRAM") else fail error.other("PROGRAM isn't set")
  var faults = List<Text>()
  each_known_reel(reel => reel.check(program, edit faults))
  for seed in 0..60 {
    each_drawn_reel(seed, reel => reel.check(program, edit faults))
  }

  for fault in faults { Console.print(fault) }
  if not faults.is_empty() { fail error.other("{faults.size} reels came out wrong") }
}
