// Pictures are kept as planes: a byte for each pixel, row by row. A color picture has one plane for
// each channel, so that a vector holds the same channel of many pixels.

// PNG allows no longer side.
pub type Side = Int where 1 <= it < 1 << 31

pub data Sheet { width: Side, height: Side }

pub Sheet is Shown {
  fn text(self) -> Text { "{@width} x {@height}" }
}

pub fn Sheet.area(self) -> Int { @width * @height }

// Red, green and blue, in sRGB.
pub type Color = [u8; 3]
pub type Channel = Int where 0 <= it < 3

pub data Picture { sheet: Sheet, channels: [List<u8>; 3] }

pub fn Picture.color_at(self, pixel: Int) -> Color {
  [@channels[0][pixel], @channels[1][pixel], @channels[2][pixel]]
}

// A rectangle that may reach past the edges of its sheet.
pub data Window { sheet: Sheet, left: Int, top: Int, width: Size, height: Size }

// Visits the part of each row that's on the sheet, with where it starts in the window, where it
// starts on the sheet, and its size.
pub fn Window.each_row(self, visit: fn(Int, Int, Int)) {
  left = max(@left, 0)
  size = min(@left + @width, @sheet.width) - left
  if size <= 0 { return }
  for y in max(@top, 0)..min(@top + @height, @sheet.height) {
    visit((y - @top) * @width + left - @left, y * @sheet.width + left, size)
  }
}

// Copies the window out of one of the sheet's planes, with 0 for whatever is off the sheet.
pub fn Window.cut(self, plane: [u8]) -> List<u8> {
  var part = List.filled(@width * @height, u8(0))
  @each_row((to, from, size) => part[to..to + size].copy_from(plane[from..from + size]))
  part
}
