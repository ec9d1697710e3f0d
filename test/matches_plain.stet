// Runs the built program, with its real vector instructions and threads, on an edited reel at
// broadcast sizes, and compares what it writes with the plain version's frames, log and times.
import error
import exec
import io
import /src/video { Dimensions, Format }
import ./footage { Picture, Transfer, by_plain_version, color_film, interlace, to_stream }
import ./plain

// Every look and transfer, with cuts between frames and inside them. It's longer than the program
// reads ahead.
fn reel(format: Format) -> List<u8> {
  var fields: List<Picture> = Transfer.ntsc.spread(color_film(:ball, :pan, 1, 14, format))
  fields.extend(color_film(:pan, :backdrop, 2, 17, format))
  fields.extend(Transfer.even.spread(color_film(:pan, :ball, 3, 9, format))[1..])
  fields.extend(color_film(:snow, :scroll, 4, 7, format))
  fields.extend(Transfer.euro.spread(color_film(:ball, :haze, 5, 14, format)))
  fields.extend(color_film(:ball, :snow, 6, 15, format))
  fields.extend(Transfer.advanced.spread(color_film(:scroll, :snow, 7, 12, format)))
  fields.extend(color_film(:backdrop, :ball, 8, 10, format))
  fields.extend(Transfer.ntsc.spread(color_film(:haze, :pan, 11, 10, format)))
  interlace(fields, format)
}

fn compare(program: Setting, format: Format, noise: Int, drops_repeats: Bool) {
  bytes = reel(format)
  io.save("in", bytes, durable: false)

  size = exec.any_argument("{format.size}")
  order = exec.any_argument(format.order.name)
  command: Command = if drops_repeats {
    "{program} in out --log log --size {size} --order {order} --noise {noise} --drop-repeats"
  } else {
    "{program} in out --log log --size {size} --order {order} --noise {noise}"
  }

  (frames, log) = by_plain_version(bytes, format, noise, drops_repeats)
  check_run(command, format, frames, log)
}

// `layout` is the value of the C tag, and `color_size` is what that means at this size.
fn compare_stream(program: Setting, size: Dimensions, layout: Str, color_size: Dimensions) {
  format = Format { size, order: :bottom, color_size }
  bytes = reel(format)
  tags = "W{size.width} H{size.height} C{layout}"
  stream = to_stream("{tags} Ib F30000:1001", bytes, format, n => if n % 3 == 0 {
    "FRAME"
  } else {
    "FRAME X{n}"
  })

  io.save("in", stream, durable: false)

  (frames, log) = by_plain_version(bytes, format, 6, drops_repeats: true)
  output = to_stream("{tags} Ip F0:0", frames, format, _ => "FRAME")
  check_run("{program} in out --log log --drop-repeats --times times", format, output, log)
  if io.read_text("times") != plain.times(log, 30_000, 1001) {
    fail error.other("the times differ at {size}")
  }
}

fn check_run(command: Command, format: Format, output: [u8], log: Str) {
  _ = exec.output(command, timeout: 2m)

  planes = format.planes().map(plane => "{plane.size}").join(", ")
  if io.read("out") != output { fail error.other("the output differs at {planes}") }
  if io.read_text("log") != log { fail error.other("the log differs at {planes}") }
}

fn main() {
  program = Env.get("PROGRAM") else fail error.other("PROGRAM isn't set")
  compare(program, Format { size: Dimensions { width: 720, height: 576 }, order: :top }, 6, false)
  compare(program, Format { size: Dimensions { width: 353, height: 241 }, order: :bottom }, 2, true)

  // A file whose frames are over 512 KiB is read twice.
  compare(program, Format { size: Dimensions { width: 960, height: 547 }, order: :bottom }, 6, true)

  // These widths put the last pixels on each side of where a vector ends.
  narrow: List<Int> = [1, 6, 7, 19, 20, 21, 22, 23, 31, 32, 33, 34, 35, 37, 38, 39]
  wide: List<Int> = [63, 64, 65, 67, 68, 69, 70, 71, 128, 130, 131]
  for width in narrow + wide {
    compare(program, Format { size: Dimensions { width, height: 16 }, order: :top }, 6, false)
  }

  // The first of these streams is read twice, and the last has frames that are written together.
  compare_stream(program, Dimensions { width: 720, height: 576 }, "420mpeg2", Dimensions {
    width: 360,
    height: 288,
  })

  compare_stream(program, Dimensions { width: 353, height: 241 }, "422", Dimensions {
    width: 177,
    height: 241,
  })

  compare_stream(program, Dimensions { width: 131, height: 49 }, "411", Dimensions {
    width: 33,
    height: 49,
  })
}
