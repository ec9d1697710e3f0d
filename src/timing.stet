// When each frame that's written starts.
import ./cadence { Pattern }

type RatePart = Int where 1 <= it <= 2_147_483_647

// This many input frames last this many seconds.
pub data Rate { frames: RatePart, seconds: RatePart }

pub Rate is Shown {
  fn text(self) -> Text { "{@frames}:{@seconds}" }
}

pub Rate is FromText {
  misfit = "must be N:D, each a whole number from 1 to 2147483647"

  fn read(text: Str) -> Rate? { parse_rate(text) }
}

pub fn parse_rate(text: Str) -> Rate? {
  (frames, some(seconds)) = text.cut(':') else return none
  Rate { frames: try parse_part(frames), seconds: try parse_part(seconds) }
}

fn parse_part(text: Str) -> RatePart? { RatePart.of(try text.parse_digits(10)) }

// The input frames on one line of the log, and how many of them are written.
pub data Span { first_frame: Size, frames: Size, written: Size }

pub fn Span.end(self) -> Int { @first_frame + @frames }

pub fn Span.dropped(self) -> Int { @frames - @written }

// When the span's `n`th written frame starts, in input frames, times `written` to make it whole.
spec fn Span.exact_start(self, n: Int) -> Int { @first_frame * @written + n * @frames }

// When the span's `n`th written frame starts, to the nearest microsecond. Each time is worked out
// afresh, so no error builds up.
fn Span.start_micros(self, n: Int, rate: Rate) -> i128 {
  require 0 <= n < @written

  // It's less than half a microsecond early, or at most half of one late.
  spec scale = @written * rate.frames
  claim -scale < 2 * (result * scale - @exact_start(n) * rate.seconds * 1_000_000) <= scale
  claim never panics

  // The whole frames are taken out first, so that the products fit however long the film is.
  offset = i128(n) * @frames
  (whole, part) = (@first_frame + offset / @written, offset % @written)
  half_micros = 2_000_000 * rate.seconds
  halves = whole * half_micros + part * half_micros / @written
  (halves + rate.frames) / (2 * rate.frames)
}

// A later frame never has an earlier time, in one span or from one span to another.
pub proof fn never_goes_backward(a: Span, m: Int, b: Span, n: Int, rate: Rate) {
  require 0 <= m < a.written, 0 <= n < b.written
  require (a == b and m <= n) or a.first_frame + a.frames <= b.first_frame

  claim a.start_micros(m, rate) <= b.start_micros(n, rate)

  prove a.exact_start(m) * b.written <= b.exact_start(n) * a.written
}

// If nothing is dropped, each frame keeps its time.
pub proof fn keeps_time(span: Span, n: Int) {
  require span.written == span.frames

  claim span.exact_start(n) == (span.first_frame + n) * span.written
}

// If one frame is written for each of a pattern's pictures, it starts less than an input frame from
// the first that shows that picture.
pub proof fn stays_in_step(span: Span, pattern: Pattern, frame: Int) {
  spec first_picture = pattern.picture(2 * span.first_frame)
  spec last_frame = span.first_frame + span.frames - 1

  require span.written == pattern.picture(2 * last_frame) - first_picture + 1
  require span.first_frame <= frame <= last_frame
  require frame == span.first_frame or not pattern.joins(2 * frame, 2 * frame - 2)

  spec n = pattern.picture(2 * frame) - first_picture
  claim 0 <= n < span.written
  claim (span.exact_start(n) - frame * span.written).abs() < span.written

  // A pattern's repeats come at even steps, with this many frames kept between them.
  spec kept = if pattern.cadence is :euro { 24 } else { 4 }
  spec dropped = frame - span.first_frame - n
  spec all_dropped = span.frames - span.written
  if pattern.cadence is not :even and n > 0 {
    prove is_share(dropped, n, kept)
    prove is_share(all_dropped - dropped, span.written - n, kept)
    even_drops_stay_close(kept, n, dropped, span.written, all_dropped)
  }
}

// Whether about one frame is dropped for every `kept` that are written.
spec fn is_share(dropped: Int, written: Int, kept: Int) -> Bool {
  -kept <= kept * dropped - written < kept
}

// `dropped` of `all_dropped` frames come before the `n`th that's written.
proof fn even_drops_stay_close(kept: Int, n: Int, dropped: Int, written: Int, all_dropped: Int) {
  require 0 < n < written
  require is_share(dropped, n, kept), is_share(all_dropped - dropped, written - n, kept)

  claim (n * all_dropped - dropped * written).abs() < written

  // The error is a weighted mean of those before and after that frame.
  spec (before, after) = (kept * dropped - n, kept * (all_dropped - dropped) - (written - n))
  prove kept * (n * all_dropped - dropped * written) == n * after - (written - n) * before
  prove -n * kept <= n * after < n * kept
  prove -(written - n) * kept <= (written - n) * before < (written - n) * kept
}

// The times are passed on in pieces of about this size, so a long film's aren't all held.
const piece_bytes = 64 << 10

// Writes a heading, and then each written frame's start in milliseconds.
pub fn write_times<E>(spans: [Span], rate: Rate, add: fn([u8]) fails E) {
  var piece = "# timestamp format v2\n"
  for span in spans {
    for n in 0..span.written {
      if piece.size >= piece_bytes {
        add(piece)
        piece.clear()
      }

      micros = span.start_micros(n, rate)
      piece.add("{micros / 1000}.{Int(micros % 1000).zero_pad(3)}\n")
    }
  }

  add(piece)
}
