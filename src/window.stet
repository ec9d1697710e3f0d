// The latest frames of the input. Each new frame takes over the memory of the oldest.
import ./video { Format }

pub type Window {
  pub readonly format: Format,
  pub readonly frames_read: Size = 0,
  capacity: Size,
  slots: List<List<u8>> = [],
} where capacity > 0

pub fn Window.new(format: Format, capacity: Size) -> Window { Window { format, capacity } }

pub fn Window.add(edit self, frame: [u8]) {
  require frame.size == @format.size.pixels()

  if @slots.size < @capacity {
    @slots.push(copy frame)
  } else {
    @slots[@frames_read % @capacity].copy_from(frame)
  }

  @frames_read += 1
}

pub fn Window.fields_read(self) -> Int { 2 * @frames_read }

// Line `y` of the picture, as `field` captured it. This is the only way to reach a pixel, so code
// that names one field can't be given another's line, or one that has left the window.
pub fn Window.line(self, field: Int, y: Int) -> [u8] {
  require field >= 0, @frames_read - @capacity <= field / 2 < @frames_read
  require 0 <= y < @format.size.height, y % 2 == @format.first_line(field)

  width = @format.size.width
  @slots[field / 2 % @capacity][y * width..][..width]
}
