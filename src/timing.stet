// When each frame that's written starts.

type RatePart = Int where 1 <= it <= 2_147_483_647

// This many input frames last this many seconds.
pub data Rate { frames: RatePart, seconds: RatePart }

pub Rate is Shown {
  fn text(self) -> Text { "{@frames}:{@seconds}" }
}

pub Rate is FromText {
  misfit = "must be N:D, each a whole number from 1 to 2147483647"

  fn read(text: Str) -> Rate? { parse_rate(text) }
}

pub fn parse_rate(text: Str) -> Rate? {
  (frames, some(seconds)) = text.cut(':') else return none
  Rate { frames: try parse_part(frames), seconds: try parse_part(seconds) }
}

fn parse_part(text: Str) -> RatePart? { RatePart.of(try text.parse_digits(10)) }
