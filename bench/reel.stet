// reel WIDTH HEIGHT FRAMES [color] > FILE
//
// Prints a reel to time the program on: textured pictures with film grain and tape noise, cut every
// two to ten seconds. Half of the scenes are film, and half are video. It's raw gray, or with
// `color` a YUV4MPEG2 stream in 4:2:0.
import error
import io
import random

type Action = pan | walk | talk

// The digits say how many fields each picture in turn lasts.
const transfers: List<Text> = ["2", "1", "23", "1"]

// A picture that's larger than a frame, so that the camera can pan over it.
data Texture { width: Int, levels: List<u8> }

// Random levels from 0 to 255 on a grid, with even slopes between them.
fn hills(grid: [u8], cell: Int, x: Int, y: Int) -> Int {
  at = (y / cell * 1021 + x / cell) % (grid.size - 1022)
  (across, down) = (x % cell, y % cell)
  top = grid[at] * (cell - across) + grid[at + 1] * across
  bottom = grid[at + 1021] * (cell - across) + grid[at + 1022] * across
  (top * (cell - down) + bottom * down) / (cell * cell)
}

fn Texture.new(edit rng: random.Rng, width: Int, height: Int) -> Texture {
  grid = List.filled_by(1 << 16, _ => u8(rng.below(256)))
  levels = List.filled_by(width * height, i => {
    (x, y) = (i % width, i / width)
    u8(hills(grid, 61, x, y) / 2 + hills(grid, 13, x, y) / 4 + hills(grid, 3, x, y) / 10)
  })

  Texture { width, levels }
}

// Goes from 0 up to `top` and back down, again and again.
fn bounce(n: Int, top: Int) -> Int { top - (n % (2 * top) - top).abs() }

data Shot { action: Action, left: Int, top: Int, speed: Int }

fn Shot.draw_line(self, texture: Texture, time: Int, y: Int, height: Int, edit line: [u8]) {
  left = if @action is :pan { bounce(@left + @speed * time, line.size) } else { @left }
  line.copy_from(texture.levels[(@top + y) * texture.width + left..][..line.size])

  // Someone crosses the picture, or a mouth moves in the middle of it.
  (start, size) = match @action {
    :walk if y > height / 4 => (bounce(@speed * time, line.size * 3 / 4), line.size / 4)
    :talk if (y - height / 2).abs() < height / 16 =>
      (line.size / 2 + bounce(time, 5), line.size / 8)
    else => (0, 0)
  }

  line[start..][..size].copy_from(texture.levels[y * texture.width..][..size])
}

fn brighten(edit line: [u8], amounts: [u8]) {
  require amounts.size >= line.size

  for x in 0..line.size { line[x] = line[x].saturating_add(amounts[x]) }
}

// Half-size color planes that move as the brightness does. Each line stays in its own field.
fn colors_of(frame: [u8], width: Int, height: Int) -> List<u8> {
  var colors = List<u8>()
  for is_inverted in [false, true] {
    for y in 0..height.ceil_div(2) {
      line = frame[(2 * y - y % 2) * width..][..width]
      for x in 0..width by 2 {
        colors.push(if is_inverted { 191 - line[x] / 2 } else { 64 + line[x] / 2 })
      }
    }
  }

  colors
}

fn main() {
  [width, height, frames] = Env.args().filter_map(arg => arg.to_int())
    else fail error.other("usage: reel WIDTH HEIGHT FRAMES [color]")

  is_color = Env.args().any(arg => arg == "color")
  if is_color {
    io.write_stdout("YUV4MPEG2 W{width} H{height} F25:1 It C420mpeg2\n")
  }

  var rng = random.new(1)
  texture = Texture.new(edit rng, 2 * width, 2 * height)
  grain = List.filled_by((1 << 20) + width, _ => u8(rng.below(5) + rng.below(5)))
  hiss = List.filled_by((1 << 20) + width, _ => u8(rng.below(3)))

  var frame = List.filled(width * height, u8(0)), field = 0, scenes = 0
  while field < 2 * frames {
    lengths = transfers[scenes % transfers.size]
    shot = Shot {
      action: Action.all[scenes % 3],
      left: rng.below(width),
      top: rng.below(height),
      speed: 2 + rng.below(4),
    }

    end = min(field + 100 + rng.below(400), 2 * frames)
    var time = 0
    while field < end {
      grain_at = List.filled_by(height, _ => rng.below(1 << 20))
      for _ in 0..min(Int(lengths[time % lengths.size] - '0'), end - field) {
        for y in field % 2..height by 2 {
          edit line = frame[y * width..][..width]
          shot.draw_line(texture, time, y, height, edit line)
          brighten(edit line, grain[grain_at[y]..])
          brighten(edit line, hiss[rng.below(1 << 20)..])
        }

        if field % 2 == 1 {
          io.write_stdout(
            if is_color {
              concat(["FRAME\n", frame, colors_of(frame, width, height)])
            } else {
              copy frame
            }
          )
        }

        field += 1
      }

      time += 1
    }

    scenes += 1
  }
}
