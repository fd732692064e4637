// Pictures are kept as planes: a byte for each pixel, row by row. A color picture has one plane for
// each channel, so that a vector holds the same channel of many pixels.

// PNG allows no longer side.
pub type Side = Int where 1 <= it < 1 << 31

pub data Sheet { width: Side, height: Side }

pub Sheet is Shown {
  fn text(self) -> Text { "{@width} x {@height}" }
}

pub fn Sheet.area(self) -> Int { @width * @height }

// Red, green and blue, in sRGB.
pub type Color = [u8; 3]
pub type Channel = Int where 0 <= it < 3

pub data Picture { sheet: Sheet, channels: [List<u8>; 3] }

pub fn Picture.color_at(self, pixel: Int) -> Color {
  [@channels[0][pixel], @channels[1][pixel], @channels[2][pixel]]
}

// Returns some rows, with each pixel's three channels side by side.
pub fn Picture.samples(self, top: Size, row_count: Size) -> List<u8> {
  var samples = List.filled(3 * row_count * @sheet.width, u8(0))
  for channel, plane in @channels {
    for pixel, value in plane[top * @sheet.width..][..row_count * @sheet.width] {
      samples[3 * pixel + channel] = value
    }
  }

  samples
}
