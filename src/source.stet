// Reads whole frames from a file or a pipe, straight into the memory where they'll stay. The lines
// of a stream are left out.
import io
import ./stream { BadFrame, BadHeader, Header, frame_line_fault, most_line_bytes }
import ./video { Dimensions, Format }

pub type BadInput =
  | partial_frame(frame_size: Dimensions, extra_bytes: Int)  // of raw gray
  | bad_header(BadHeader)
  | bad_frame(number: Int, BadFrame)  // of a stream
  | shortened                         // while it was being read
  | unreadable(io.Error)

// A buffer grows by at most this much before any of it is filled, in case a frame's size is far too
// large.
const most_growth = 64 << 20

// This much is read to find the end of a line. What comes after the line has to be copied, but
// small frames then don't need a system call each.
const read_ahead_bytes = 64 << 10

data Input {
  file: io.File?,  // none for standard input, unless that's a file
  size: Size?,     // none for a pipe or a device
}

// How far one reading of the input has got.
pub type Cursor {
  next_frame: Int = 0,  // of a stream
  bytes_read: Int = 0,
  ahead: List<u8> = [],  // the bytes that came with the last line
  ahead_used: Size = 0,
}

pub type Source {
  pub readonly format: Format,
  pub readonly header: Header?,  // none for raw gray
  pub readonly start: Cursor,    // at the first frame
  input: Input,
}

// Opens standard input if there's no path. The input is a stream, unless it's given a size.
pub fn Source.open(path: Path?, raw_size: Dimensions?) -> Source {
  file = open_file(path) catch e { fail BadInput.unreadable(e) }
  size = true_size(file) catch e { fail BadInput.unreadable(e) }
  input = Input { file, size }
  var start = Cursor {}
  if raw_size is some(frame_size) {
    // A file's size shows a wrong --size at once. A pipe only shows it at its end.
    if size is some(bytes) { check_whole_frames(bytes, frame_size) }
    return Source { format: Format { size: frame_size, order: :top }, header: none, start, input }
  }

  line = input.read_line(edit start)
  header = Header.parse(line) catch e { fail BadInput.bad_header(e) }
  Source { format: header.format, header, start, input }
}

pub fn Source.can_be_read_twice(self) -> Bool { @input.size is not none }

fn open_file(path: Path?) -> io.File? {
  if path is some(named) { io.open(named) } else { io.open_stdin() }
}

// Some files, as in /proc and /sys, give their size as 0 or as more than they hold. Those are read
// to their end, as a pipe is.
fn true_size(file: io.File?) -> Size? {
  opened = try file
  size = try opened.reader().size()
  if size > 0 and opened.read_exact(size - 1, 1) is not none { size } else { none }
}

fn check_whole_frames(bytes: Int, frame_size: Dimensions) {
  extra_bytes = bytes % frame_size.pixels()
  if extra_bytes != 0 { fail BadInput.partial_frame(frame_size, extra_bytes) }
}

// Replaces the buffer's contents with the next `count` frames, or with fewer at the end of the
// input, and returns how many.
pub fn Source.read_frames(self, edit cursor: Cursor, count: Int, edit buffer: List<u8>) -> Int {
  frame_bytes = @format.frame_bytes()
  var filled = 0
  if @header is none {
    filled = @input.fill(edit cursor, edit buffer, 0, count * frame_bytes)
    check_whole_frames(filled, @format.size)
  } else {
    while filled < count * frame_bytes {
      line = @input.read_line(edit cursor)
      if line.is_empty() { break }
      if frame_line_fault(line) is some(fault) { fail BadInput.bad_frame(cursor.next_frame, fault) }

      end = filled + frame_bytes
      filled = @input.fill(edit cursor, edit buffer, filled, end)
      if filled < end { fail BadInput.bad_frame(cursor.next_frame, :cut_short) }
      cursor.next_frame += 1
    }
  }

  buffer.truncate(filled)
  filled / frame_bytes
}

// Fills the buffer from `start` up to `wanted`, or until the input ends. Returns where it stopped.
fn Input.fill(self, edit cursor: Cursor, edit buffer: List<u8>, start: Int, wanted: Int) -> Int {
  early = cursor.ahead[cursor.ahead_used..].first_items(wanted - start)
  buffer.grow_to(start + early.size, 0)
  buffer[start..][..early.size].copy_from(early)
  var filled = start + early.size
  cursor.ahead_used += early.size

  last = filled + @most_to_read(cursor, wanted - filled)
  while filled < last {
    end = min(last, filled + most_growth)
    if buffer.is_empty() { buffer = List.filled(end, u8(0)) } else { buffer.grow_to(end, 0) }
    got = @read_next(edit cursor.bytes_read, edit buffer[filled..end])
    if got == 0 { break }
    filled += got
  }

  filled
}

// Returns the input up to and including the next newline. It stops without one at the end of the
// input, or at `most_line_bytes`.
fn Input.read_line(self, edit cursor: Cursor) -> List<u8> {
  var line = List<u8>()
  while line.size < most_line_bytes and not line.ends_with("\n") {
    if cursor.ahead_used == cursor.ahead.size { @read_ahead(edit cursor) }
    rest = cursor.ahead[cursor.ahead_used..].first_items(most_line_bytes - line.size)
    if rest.is_empty() { break }
    piece = rest.first_items(rest.find_or_end('\n') + 1)
    line.extend(piece)
    cursor.ahead_used += piece.size
  }

  line
}

fn Input.read_ahead(self, edit cursor: Cursor) {
  wanted = @most_to_read(cursor, read_ahead_bytes)
  if wanted == 0 { return }

  cursor.ahead.grow_to(wanted, 0)
  got = @read_next(edit cursor.bytes_read, edit cursor.ahead[..wanted])
  cursor.ahead.truncate(got)
  cursor.ahead_used = 0
}

// A file is only read up to the size that it had at the start.
fn Input.most_to_read(self, cursor: Cursor, wanted: Int) -> Int {
  if @size is some(bytes) { min(wanted, bytes - cursor.bytes_read) } else { wanted }
}

// Returns the number of bytes read, which is 0 at the end of a pipe.
fn Input.read_next(self, edit at: Int, edit into: [u8]) -> Int {
  got = @read_some(at, edit into) catch e { fail BadInput.unreadable(e) }
  if got == 0 and @size is not none { fail BadInput.shortened }
  at += got
  got
}

fn Input.read_some(self, at: Int, edit into: [u8]) -> Int {
  file = @file else return read_stdin(edit into)
  file.read_at(at, edit into)
}

fn read_stdin(edit into: [u8]) -> Int {
  path = "standard input"
  match Stdin.read_into(edit into) {
    :ok(got) => got
    :closed => 0
    :failed(reason) => fail io.Error { path, reason }
    :canceled | :timed_out => fail io.Error { path, reason: :canceled }
    :malformed => fail io.Error { path, reason: :other }
  }
}
