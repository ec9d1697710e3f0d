// Runs the built program, with its real vector instructions and threads, on an edited reel at
// broadcast sizes, and compares what it writes with the plain version's frames and log.
import error
import exec
import io
import /src/video { Dimensions, Format }
import ./footage { Picture, Transfer, film, interlace }
import ./plain

// Every look and transfer, with cuts between frames and inside them. It's longer than the program
// reads ahead.
fn reel(format: Format) -> List<u8> {
  size = format.size
  var fields: List<Picture> = Transfer.ntsc.spread(film(:ball, 1, 14, size))
  fields.extend(film(:pan, 2, 17, size))
  fields.extend(Transfer.even.spread(film(:pan, 3, 9, size))[1..])
  fields.extend(film(:snow, 4, 7, size))
  fields.extend(Transfer.euro.spread(film(:ball, 5, 14, size)))
  fields.extend(film(:ball, 6, 15, size))
  fields.extend(Transfer.advanced.spread(film(:tilt, 7, 12, size)))
  fields.extend(film(:backdrop, 8, 10, size))
  fields.extend(Transfer.ntsc.spread(film(:haze, 11, 10, size)))
  interlace(fields, format)
}

fn compare(program: Setting, format: Format, noise: Int, drops_repeats: Bool) {
  bytes = reel(format)
  io.save("in", bytes, durable: false)

  size = exec.any_argument("{format.size}")
  order = exec.any_argument(format.order.name)
  command: Command = if drops_repeats {
    "{program} in out --log log --size {size} --order {order} --noise {noise} --drop-repeats"
  } else {
    "{program} in out --log log --size {size} --order {order} --noise {noise}"
  }

  _ = exec.output(command, timeout: 2m)

  (frames, log) = plain.repair(plain.Clip {
    bytes,
    width: format.size.width,
    height: format.size.height,
    is_top_first: format.order is :top,
    noise,
    drops_repeats,
  })

  if io.read("out") != frames { fail error.other("the output differs at {format.size}") }
  if io.read_text("log") != log { fail error.other("the log differs at {format.size}") }
}

fn main() {
  program = Env.get("PROGRAM") else fail error.other("PROGRAM isn't set")
  compare(program, Format { size: Dimensions { width: 720, height: 576 }, order: :top }, 6, false)
  compare(program, Format { size: Dimensions { width: 353, height: 241 }, order: :bottom }, 2, true)

  // A file whose frames are over 512 KiB is read twice.
  compare(program, Format { size: Dimensions { width: 960, height: 547 }, order: :bottom }, 6, true)

  // These widths put the last pixels on each side of where a vector ends.
  narrow: List<Int> = [1, 6, 7, 19, 20, 21, 22, 23, 31, 32, 33, 34, 35, 37, 38, 39]
  wide: List<Int> = [63, 64, 65, 67, 68, 69, 70, 71, 128, 130, 131]
  for width in narrow + wide {
    compare(program, Format { size: Dimensions { width, height: 16 }, order: :top }, 6, false)
  }
}
