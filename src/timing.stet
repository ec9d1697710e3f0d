// When each frame that's written starts.

type RatePart = Int where 1 <= it <= 2_147_483_647

// This many input frames last this many seconds.
pub data Rate { frames: RatePart, seconds: RatePart }

pub Rate is Shown {
  fn text(self) -> Text { "{@frames}:{@seconds}" }
}

pub Rate is FromText {
  misfit = "must be N:D, each a whole number from 1 to 2147483647"

  fn read(text: Str) -> Rate? { parse_rate(text) }
}

pub fn parse_rate(text: Str) -> Rate? {
  (frames, some(seconds)) = text.cut(':') else return none
  Rate { frames: try parse_part(frames), seconds: try parse_part(seconds) }
}

fn parse_part(text: Str) -> RatePart? { RatePart.of(try text.parse_digits(10)) }

// The input frames on one line of the log, and how many of them are written.
pub data Span { first_frame: Size, frames: Size, written: Size }

// When the span's `n`th written frame starts, to the nearest microsecond. Each time is worked out
// afresh, so no error builds up.
fn Span.start_micros(self, n: Int, rate: Rate) -> i128 {
  require 0 <= n < @written

  ticks = i128(@first_frame) * @written + i128(n) * @frames  // An input frame has `written` ticks.
  ticks.mul_div(1_000_000 * rate.seconds, i128(@written) * rate.frames, :half_up)
    else panic("2^57 frames of 2^51 microseconds fit in an i128")
}

// The times are passed on in pieces of about this size, so a long film's aren't all held.
const piece_bytes = 64 << 10

// Writes a heading, and then each written frame's start in milliseconds.
pub fn write_times<E>(spans: [Span], rate: Rate, add: fn([u8]) fails E) {
  var piece = "# timestamp format v2\n"
  for span in spans {
    for n in 0..span.written {
      if piece.size >= piece_bytes {
        add(piece)
        piece.clear()
      }

      micros = span.start_micros(n, rate)
      piece.add("{micros / 1000}.{Int(micros % 1000).zero_pad(3)}\n")
    }
  }

  add(piece)
}
