// A run of the input's frames. Windows share their frames, so a part is cheap to give to a thread.
import ./video { Dimensions, Format, Plane }

// Frames in a row that are read, worked on and written together.
pub type Block = Frozen<List<u8>>

pub type Window {
  pub readonly format: Format,
  pub readonly frames_read: Size = 0,
  pub readonly block_frames: Size,  // in each block but the clip's last, which may have fewer
  first_block: Size = 0,
  blocks: List<Block> = [],
} where block_frames > 0

pub fn Window.new(format: Format, block_frames: Size) -> Window { Window { format, block_frames } }

pub fn Window.blocks_read(self) -> Int { @first_block + @blocks.size }

pub fn Window.blocks_held(self) -> Int { @blocks.size }

pub fn Window.fields_read(self) -> Int { 2 * @frames_read }

pub fn Window.add(edit self, take frames: List<u8>) {
  require @frames_read == @blocks_read() * @block_frames
  require frames.size % @format.frame_bytes() == 0
  require 0 < frames.size / @format.frame_bytes() <= @block_frames

  @frames_read += frames.size / @format.frame_bytes()
  @blocks.push(Frozen.of(frames))
}

// Lets go of the blocks that end before `frame`, and adds them to `spare`.
pub fn Window.release_before(edit self, frame: Int, edit spare: List<Block>) {
  claim @blocks_read() == (old self).blocks_read() and @frames_read == old @frames_read
  claim @format == old @format and @block_frames == old @block_frames

  while @first_block < frame / @block_frames {
    spare.push(@blocks.remove(0))
    @first_block += 1
  }
}

// A window that has the frames from `first` up to `end`, or as many of them as have been read.
pub fn Window.part(self, first: Int, end: Int) -> Window {
  claim result.format == @format
  claim every field in 2 * max(first, 0)..2 * min(end, @frames_read) {
    every plane: Plane, x: Int, y: Int {
      result.pixel(plane, field, x, y) == @pixel(plane, field, x, y)
    }
  }

  first_block = max(first, 0) / @block_frames
  frames_read = min(end, @frames_read)
  end_block = frames_read.ceil_div(@block_frames)
  blocks = copy @blocks[first_block - @first_block..end_block - @first_block]
  Window { format: @format, frames_read, block_frames: @block_frames, first_block, blocks }
}

pub fn Window.block(self, index: Int) -> Block { @blocks[index - @first_block] }

// The level at a place in one plane of the frame that holds a field.
pub spec fn Window.pixel(self, plane: Plane, field: Int, x: Int, y: Int) -> u8 {
  block = @blocks.get(field / 2 / @block_frames - @first_block) else return 0
  start = field / 2 % @block_frames * @format.frame_bytes() + plane.start
  block.value.get(start + y * plane.size.width + x) else 0
}

pub fn Window.field(self, plane: Plane, field: Int) -> Field {
  require field >= 0, @first_block * @block_frames <= field / 2 < @frames_read
  require plane.end() <= @format.frame_bytes()

  claim result.size == plane.size and result.first_line == @format.first_line(field)
  claim every y in 0..plane.size.height {
    every x in 0..plane.size.width { result.pixel(x, y) == @pixel(plane, field, x, y) }
  }

  frame = field / 2
  start = frame % @block_frames * @format.frame_bytes() + plane.start
  Field {
    size: plane.size,
    first_line: @format.first_line(field),
    pixels: @blocks[frame / @block_frames - @first_block].value[start..][..plane.size.pixels()],
  }
}

// Every second line of one plane of a frame.
pub type Field { pub readonly size: Dimensions, pub readonly first_line: Int, pixels: [u8] }

pub spec fn Field.pixel(self, x: Int, y: Int) -> u8 { @pixels.get(y * @size.width + x) else 0 }

// Line `y` of the picture. Code that names one field can't be given the other's line.
pub inline fn Field.line(self, y: Int) -> [u8] {
  require 0 <= y < @size.height, y % 2 == @first_line

  claim result.size == @size.width
  claim every x in 0..@size.width { result[x] == @pixel(x, y) }

  @pixels[y * @size.width..][..@size.width]
}
