// Reads whole frames from a file or a pipe, straight into the memory where they'll stay.
import io
import ./video { Dimensions }

pub type BadInput = partial_frame(extra_bytes: Int) | unreadable(io.Error)

// A buffer grows by at most this much before any of it is filled, in case --size is far too large.
const most_growth = 64 << 20

pub type Source {
  file: io.File?,            // none for standard input, unless that's a file
  pub readonly size: Size?,  // none for a pipe or a device
  frame_size: Dimensions,
}

// Opens standard input if there's no path.
pub fn Source.open(path: Path?, frame_size: Dimensions) -> Source {
  file = open_file(path) catch e { fail BadInput.unreadable(e) }
  size = true_size(file) catch e { fail BadInput.unreadable(e) }

  // A file's size shows a wrong --size at once. A pipe only shows it at its end.
  if size is some(bytes) { check_whole_frames(bytes, frame_size) }
  Source { file, size, frame_size }
}

fn open_file(path: Path?) -> io.File? {
  if path is some(named) { io.open(named) } else { io.open_stdin() }
}

// Some files, as in /proc and /sys, give their size as 0 or as more than they hold. Those are read
// to their end, as a pipe is.
fn true_size(file: io.File?) -> Size? {
  opened = try file
  size = try opened.reader().size()
  if size > 0 and opened.read_exact(size - 1, 1) is not none { size } else { none }
}

fn check_whole_frames(bytes: Int, frame_size: Dimensions) {
  extra_bytes = bytes % frame_size.pixels()
  if extra_bytes != 0 { fail BadInput.partial_frame(extra_bytes) }
}

// Replaces the buffer's contents with `count` frames from frame `first` on, or with fewer at the
// end of the input, and returns how many. A pipe has to be read in order.
pub fn Source.read_frames(self, first: Int, count: Int, edit buffer: List<u8>) -> Int {
  start = first * @frame_size.pixels()
  var wanted = count * @frame_size.pixels(), filled = 0
  if @size is some(bytes) { wanted = min(wanted, bytes - start) }

  while filled < wanted {
    end = min(wanted, filled + most_growth)
    if buffer.is_empty() { buffer = List.filled(end, u8(0)) } else { buffer.grow_to(end, 0) }
    got = @read_some(start + filled, edit buffer[filled..end]) catch e {
      fail BadInput.unreadable(e)
    }

    if got == 0 { break }
    filled += got
  }

  check_whole_frames(filled, @frame_size)
  buffer.truncate(filled)
  filled / @frame_size.pixels()
}

// Returns the number of bytes read, which is 0 at the end of a pipe.
fn Source.read_some(self, at: Int, edit into: [u8]) -> Int {
  file = @file else return read_stdin(edit into)
  got = file.read_at(at, edit into)
  if got == 0 and @size is not none { fail file.error(:busy) }  // The file has become shorter.
  got
}

fn read_stdin(edit into: [u8]) -> Int {
  path = "standard input"
  match Stdin.read_into(edit into) {
    :ok(got) => got
    :closed => 0
    :failed(reason) => fail io.Error { path, reason }
    :canceled | :timed_out => fail io.Error { path, reason: :canceled }
    :malformed => fail io.Error { path, reason: :other }
  }
}
