// Runs the built program on reels that are one shot each, and compares what it writes with the
// pictures that they were made from. They're large, since what's hard to see is something small in
// a large frame.
import error
import exec
import io
import random
import /src/video { Dimensions, Format, Order }
import ./footage {
  Cartoon, Mouth, Picture, Texture, Transfer, add_hiss, bars, cartoon, dialogue, film, interlace,
  largest_gap, read_log, slow_tilt,
}

// Whatever is demanded, dropping repeats may lose no picture, and no frame may be striped
// unless it has fine detail.
type Demand =
  | exact    // each frame is re-paired from its own picture, which comes once without repeats
  | unmixed  // each is, or else it's rebuilt

data Reel {
  name: Text,
  size: Dimensions,
  pictures: List<Picture>,
  transfer: Transfer,
  cycle_start: Int = 0,  // as for `Transfer.numbers`
  skipped_fields: Int = 0,
  order: Order = :top,
  given_order: Order = :top,
  hiss: u8 = 0,                   // the depth of the tape's noise
  has_fine_detail: Bool = false,  // so that, once rebuilt, it has pixels that only seem to be still
  demand: Demand,
}

// The number of each field's picture.
fn Reel.numbers(self) -> List<Int> {
  copy @transfer.numbers(@pictures.size, @cycle_start)[@skipped_fields..]
}

// Whether a wrong pixel stands out from those above and below it by over 12 levels.
fn Reel.is_striped(self, frame: [u8], truth: [u8]) -> Bool {
  any at in @size.width..frame.size - @size.width {
    (above, below) = (Int(frame[at - @size.width]), Int(frame[at + @size.width]))
    (Int(frame[at]) - truth[at]).abs() > @hiss
      and not (min(above, below) - 12 <= frame[at] <= max(above, below) + 12)
  }
}

// Returns the first thing that's wrong with the reel's repair.
fn Reel.fault(self, program: Setting) -> Text? {
  numbers = @numbers()
  var tape = interlace(numbers.map(n => @pictures[n]), Format { size: @size, order: @order })
  add_hiss(edit tape, @hiss)
  io.save("in", tape, durable: false)

  size = exec.any_argument("{@size}")
  order = exec.any_argument(@given_order.name)
  _ = exec.output("{program} in all --log log --size {size} --order {order}", timeout: 2m)
  _ = exec.output(
    "{program} in kept --log /dev/null --size {size} --order {order} --drop-repeats",
    timeout: 2m,
  )
  (all, kept) = (io.read("all"), io.read("kept"))
  re_paired = read_log(io.read_text("log")).re_paired

  bytes = @size.pixels()
  shown =
    List.filled_by(numbers.size / 2, frame => numbers[2 * frame + Int(@given_order != @order)])
  var matched = 0
  for n, number in shown {
    (frame, truth) = (all[n * bytes..][..bytes], @pictures[number])
    if re_paired.has(n) {
      if largest_gap(frame, truth) > @hiss { return "frame {n} mixes two pictures" }
    } else if @demand is :exact and (n > 0 or numbers[0] == numbers[1]) {
      return "frame {n} is rebuilt"
    }

    if not @has_fine_detail and @is_striped(frame, truth) { return "frame {n} is striped" }
    if kept[matched * bytes..].starts_with(frame) {
      matched += 1
    } else if n == 0 or truth != @pictures[shown[n - 1]] {
      return "picture {number} is dropped"
    }
  }

  pictures = Set.of(shown).size
  if matched < pictures or (@demand is :exact and matched > pictures) {
    return "{matched} frames are written for {pictures} pictures"
  }

  none
}

const pal = Dimensions { width: 720, height: 576 }
const ntsc = Dimensions { width: 720, height: 480 }

// The reels that showed bugs, by their names in REVIEWS.md.
fn each_known_reel<E>(check: fn(Reel) fails E) {
  check(Reel {
    name: "cartoon",
    size: ntsc,
    pictures: cartoon(Cartoon {}, 60, ntsc),
    transfer: :ntsc,
    hiss: 2,
    demand: :exact,
  })

  check(Reel {
    name: "talk25",
    size: pal,
    pictures: dialogue(Mouth {}, 8, 96, pal),
    transfer: :euro,
    hiss: 2,
    demand: :exact,
  })

  talk = dialogue(Mouth {}, 10, 100, pal)
  check(Reel { name: "talk22", size: pal, pictures: talk, transfer: :even, demand: :exact })
  check(Reel {
    name: "talk32",
    size: pal,
    pictures: talk,
    transfer: :ntsc,
    cycle_start: 1,
    demand: :exact,
  })

  check(Reel {
    name: "talkvideo",
    size: pal,
    pictures: dialogue(Mouth {}, 0, 200, pal),
    transfer: :video,
    demand: :unmixed,
  })

  texture = Texture.random(3, 50, ntsc)
  for (name, speed, transfer, demand) in [
    ("tilt32", 75, Transfer.ntsc, Demand.exact),
    ("slow32", 50, Transfer.ntsc, Demand.exact),
    ("tilt22", 50, Transfer.even, Demand.unmixed),
  ] {
    check(Reel {
      name,
      size: ntsc,
      pictures: slow_tilt(texture, 16, speed, 60, ntsc),
      transfer,
      cycle_start: 1,
      has_fine_detail: true,
      demand,
    })
  }

  pictures = List.filled_by(48, time => bars(time, pal))
  bottom = Reel {
    name: "bottom",
    size: pal,
    pictures,
    transfer: :advanced,
    order: :bottom,
    demand: :unmixed,
  }

  check(bottom)
  check(Reel { ..bottom, given_order: :bottom, demand: :exact })
}

const cif = Dimensions { width: 352, height: 288 }
const film_transfers: List<Transfer> = [:even, :ntsc, :advanced, :euro]

// Puts film on a tape whose noise is up to the noise level, in any pattern and phase.
fn any_transfer(edit rng: random.Rng, name: Str, pictures: [Picture], demand: Demand) -> Reel {
  Reel {
    name,
    size: cif,
    pictures,
    transfer: film_transfers[rng.below(film_transfers.size)],
    skipped_fields: rng.below(25),
    hiss: u8(2 * rng.below(4)),
    demand,
  }
}

// A reel of each kind.
fn each_drawn_reel<E>(seed: Int, check: fn(Reel) fails E) {
  var rng = random.new(seed)
  drawing = Cartoon {
    hold: 2 + rng.below(3),
    small_side: 5 + rng.below(8),
    small_level: u8(125 + rng.below(75)),
  }

  check(any_transfer(edit rng, "cartoon {seed}", cartoon(drawing, 60, cif), :exact))

  // Only close repeats can show that the pattern goes on, and noise can hide them.
  texture = Texture {
    ..Texture.random(seed, 35 + rng.below(35), cif),
    row_lines: [1, 2, 2, 3][rng.below(4)],
  }

  speed = [25, 50, 75, 15 + rng.below(135)][rng.below(4)] * [1, -1][rng.below(2)]
  var tilt = any_transfer(edit rng, "tilt {seed}", slow_tilt(texture, 16, speed, 50, cif), :unmixed)
  if tilt.hiss == 0 and tilt.transfer is :ntsc | :advanced { tilt.demand = :exact }
  check(Reel { ..tilt, has_fine_detail: true })

  is_ball = rng.below(2) == 0
  pictures = if is_ball {
    film(:ball, seed, 40, cif)
  } else {
    List.filled_by(40, time => bars(time, cif))
  }

  slip = any_transfer(edit rng, "wrong order {seed}", pictures, :unmixed)
  order = rng.below(2)
  check(Reel {
    ..slip,
    order: Order.all[order],
    given_order: Order.all[1 - order],
    has_fine_detail: is_ball,
  })

  mouth = Mouth {
    half_width: 8 + rng.below(18),
    darkness: u8(25 + rng.below(65)),
    speed: 0.4 + 0.9 * rng.float(),
    phase: 6.0 * rng.float(),
  }

  talk = any_transfer(edit rng, "film dialogue {seed}", dialogue(mouth, 22, 80, cif), :exact)
  check(talk)
  check(Reel {
    ..talk,
    name: "video dialogue {seed}",
    pictures: dialogue(mouth, 0, 150, cif),
    transfer: :video,
    demand: :unmixed,
  })
}

fn Reel.check(self, program: Setting, edit faults: List<Text>) {
  if @fault(program) is some(fault) { faults.push("{@name}: {fault}") }
}

fn main() {
  program = Env.get("PROGRAM") else fail error.other("PROGRAM isn't set")
  var faults = List<Text>()
  each_known_reel(reel => reel.check(program, edit faults))
  for seed in 0..60 {
    each_drawn_reel(seed, reel => reel.check(program, edit faults))
  }

  for fault in faults { Console.print(fault) }
  if not faults.is_empty() { fail error.other("{faults.size} reels came out wrong") }
}
