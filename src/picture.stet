// Pictures are kept as planes: a byte for each pixel, row by row. A color picture has one plane for
// each channel, so that a vector holds the same channel of many pixels.

// PNG allows no longer side.
pub type Side = Int where 1 <= it < 1 << 31

pub data Sheet { width: Side, height: Side }

pub Sheet is Shown {
  fn text(self) -> Text { "{@width} x {@height}" }
}

pub fn Sheet.area(self) -> Int { @width * @height }

// Red, green and blue, in sRGB.
pub type Color = [u8; 3]
pub type Channel = Int where 0 <= it < 3

pub data Picture { sheet: Sheet, channels: [List<u8>; 3] }

pub fn Picture.color_at(self, pixel: Int) -> Color {
  [@channels[0][pixel], @channels[1][pixel], @channels[2][pixel]]
}

pub spec fn Picture.level(self, channel: Channel, pixel: Int) -> u8 {
  @channels[channel].get(pixel) else 0
}

pub spec fn Picture.color(self, x: Int, y: Int) -> Color {
  pixel = y * @sheet.width + x
  [@level(0, pixel), @level(1, pixel), @level(2, pixel)]
}

pub spec fn Picture.has_samples(self, top: Int, row_count: Int, samples: [u8]) -> Bool {
  every pixel in 0..row_count * @sheet.width {
    every channel in 0..3 {
      samples.get(3 * pixel + channel) == @level(channel, top * @sheet.width + pixel)
    }
  }
}

// Returns some rows, with each pixel's three channels side by side.
pub fn Picture.samples(self, top: Size, row_count: Size) -> List<u8> {
  claim @has_samples(top, row_count, result)

  (first, count) = (top * @sheet.width, row_count * @sheet.width)
  var samples = List.filled(3 * count, u8(0))
  for pixel in 0..count {
    for channel in 0..3 {
      samples[3 * pixel + channel] = @channels[channel][first + pixel]
    }
  }

  samples
}
