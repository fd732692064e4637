// Lays inks over paper. Coverage and opacity are in 255ths.
import ./picture { Channel, Color, Picture, Sheet }

// How many pixels get all their inks at a time, which keeps them in the processor's cache.
const band_size = 16 * 1024

pub data Ink { color: Color, opacity: u8 }

// `coverage` is a plane that says how open the stencil is. A soft edge has values between 0
// and 255.
pub data Stencil { ink: Ink, coverage: List<u8> }

// Elsewhere, a stencil is known by its position in `stencils`.
pub data Print { sheet: Sheet, paper: Color, stencils: List<Stencil> }

// The plain version of one channel of one pixel, after one more ink.
pub spec fn plainly_inked(under: Int, color: Int, opacity: Int, coverage: Int) -> Int {
  share = (coverage * opacity + 127) / 255
  (under * (255 - share) + color * share + 127) / 255
}

// The plain version of one channel of one pixel of a proof.
spec fn Print.plain_value(self, order: [Size], channel: Channel, pixel: Int) -> Int {
  last = order.last() else return @paper[channel]
  under = @plain_value(order[..order.size - 1], channel, pixel)
  stencil = @stencils.get(last) else return under
  coverage = stencil.coverage.get(pixel) else return under
  plainly_inked(under, stencil.ink.color[channel], stencil.ink.opacity, coverage)
}

spec fn Print.is_uninked(self, pixel: Int) -> Bool {
  every stencil in @stencils { stencil.coverage.get(pixel) == 0 }
}

// Divides by 255 and rounds to the nearest, without leaving a 16-bit lane.
inline fn from_255ths(amount: u16) -> u8 {
  require amount <= 255 * 255
  claim result == (amount + 127) / 255

  u8((u32(amount + 128) * 257) >> 16)
}

// Returns the value that's `share` 255ths of the way from `under` to `over`.
pub inline fn mix(under: u8, over: u8, share: u8) -> u8 {
  claim result == (Int(under) * (255 - share) + Int(over) * share + 127) / 255

  from_255ths(u16(under) * (255 - u16(share)) + u16(over) * u16(share))
}

// Returns how much an ink hides of the pixel beneath it.
pub inline fn hiding(opacity: u8, coverage: u8) -> u8 { from_255ths(u16(coverage) * u16(opacity)) }

// Returns one channel of a pixel after an ink has been laid on it.
pub inline fn inked(under: u8, color: u8, opacity: u8, coverage: u8) -> u8 {
  claim result == plainly_inked(under, color, opacity, coverage)
  claim if coverage == 0 { result == under }

  mix(under, color, hiding(opacity, coverage))
}

// Lays one channel of an ink on one channel of some pixels.
simd fn lay(edit values: [u8], color: u8, opacity: u8, coverage: [u8]) {
  require coverage.size == values.size
  claim every i in 0..values.size {
    values[i] == plainly_inked((old values)[i], color, opacity, coverage[i])
  }

  for i in 0..values.size { values[i] = inked(values[i], color, opacity, coverage[i]) }
}

// Fills `band` with one channel of the proof's pixels from `start` on.
fn Print.proof_band(self, order: [Size], channel: Channel, start: Int, edit band: [u8]) {
  claim every i in 0..band.size { band[i] == @plain_value(order, channel, start + i) }
  claim every i in 0..band.size {
    if @is_uninked(start + i) { band[i] == @paper[channel] }
  }

  band.fill(@paper[channel])
  for index in order {
    Stencil { ink, coverage } = @stencils[index]
    lay(edit band, ink.color[channel], ink.opacity, coverage[start..start + band.size])
  }
}

fn Print.proof_channel(self, order: [Size], channel: Channel) -> List<u8> {
  claim result.size == @sheet.area()
  claim every pixel, value in result { value == @plain_value(order, channel, pixel) }
  claim every pixel, value in result {
    if @is_uninked(pixel) { value == @paper[channel] }
  }

  var plane = List.filled(@sheet.area(), u8(0))
  plane.parallel_chunks(
    band_size,
    (start, edit band) => @proof_band(order, channel, start, edit band),
  )
  plane
}

// Shows how the sheet looks once the stencils in `order` have been printed.
pub fn Print.proof(self, order: [Size]) -> Picture {
  claim every channel in 0..3 { result.channels[channel].size == @sheet.area() }

  // A proof matches the plain version.
  claim every channel in 0..3 {
    every pixel, value in result.channels[channel] { value == @plain_value(order, channel, pixel) }
  }

  // Uninked pixels keep the exact paper color.
  claim every channel in 0..3 {
    every pixel, value in result.channels[channel] {
      if @is_uninked(pixel) { value == @paper[channel] }
    }
  }

  Picture {
    sheet: @sheet,
    channels: [@proof_channel(order, 0), @proof_channel(order, 1), @proof_channel(order, 2)],
  }
}
