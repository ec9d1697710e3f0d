test parse_rate {
  "30000:1001"             => Rate { frames: 30_000, seconds: 1001 }
  "1:1"                    => Rate { frames: 1, seconds: 1 }
  "025:01"                 => Rate { frames: 25, seconds: 1 }
  "2147483647:2147483647"  => Rate { frames: 2_147_483_647, seconds: 2_147_483_647 }
  "2147483648:1"           => none
  "1:2147483648"           => none
  "18446744073709551641:1" => none
  "0:1"                    => none
  "25:0"                   => none
  "25"                     => none
  "25:"                    => none
  ":1"                     => none
  "25:1:1"                 => none
  "25/1"                   => none
  "29.97:1"                => none
  "+25:1"                  => none
  "-25:-1"                 => none
  "25: 1"                  => none
  ""                       => none
}

fn times_of(spans: [Span], rate: Str) -> List<Text> {
  var bytes = List<u8>()
  write_times(spans, parse_rate(rate) else panic("a bad rate"), piece => bytes.extend(piece))
  text = bytes.utf8_lossy()
  expect text.starts_with("# timestamp format v2\n") and text.ends_with("\n")
  text.lines()[1..].map(line => copy line)
}

fn undropped(first_frame: Size, frames: Size) -> Span {
  Span { first_frame, frames, written: frames }
}

test "a span's frames share its time evenly, and the next span starts on time" {
  film = Span { first_frame: 2, frames: 5, written: 4 }
  expect times_of([undropped(0, 2), film, undropped(7, 1)], "25:1")
    == ["0.000", "40.000", "80.000", "130.000", "180.000", "230.000", "280.000"]
  expect times_of([], "25:1").is_empty()
}

test "a time is rounded once, to the nearest, with halves up" {
  expect times_of([undropped(0, 6)], "2000000:1")
    == ["0.000", "0.001", "0.001", "0.002", "0.002", "0.003"]
  expect times_of([undropped(1, 1)], "2000001:1") == ["0.000"]
  expect times_of([undropped(1_999_999, 1)], "2000000:1") == ["1000.000"]
  expect times_of([Span { first_frame: 0, frames: 5, written: 4 }], "2500000:1")
    == ["0.000", "0.001", "0.001", "0.002"]
}

test "times stay exact in the longest films, at the slowest and fastest rates" {
  expect times_of([undropped(30_000_000_000, 2)], "30000:1001")
    == ["1001000000000.000", "1001000000033.367"]
  expect times_of([undropped(1 << 56, 1)], "1:2147483647") == ["154742504838614940324462592000.000"]
  expect times_of([undropped(1 << 56, 1)], "2147483647:1") == ["33554432015.625"]

  longest = Span { first_frame: 1 << 55, frames: 5 << 52, written: 4 << 52 }
  slowest = Rate { frames: 1, seconds: 2_147_483_647 }
  expect longest.start_micros(longest.written - 4, slowest)
    == i128((13 << 52) - 5) * 2_147_483_647_000_000
}

test "a long list is passed on in pieces, with no line lost between them" {
  spans = [undropped(0, 20_000), undropped(20_000, 10_000)]
  expect times_of(spans, "1000:1") == List.filled_by(30_000, n => "{n}.000")
  write_times(spans, Rate { frames: 1, seconds: 1 }, piece => { expect piece.size < 66_000 })
}
