// Lays inks over paper. Coverage and opacity are in 255ths.
import ./picture { Color, Picture, Sheet }

// How many pixels get all their inks at a time, which keeps them in the processor's cache.
const band_size = 16 * 1024

pub data Ink { color: Color, opacity: u8 }

// `coverage` is a plane that says how open the stencil is. A soft edge has values between 0
// and 255.
pub data Stencil { ink: Ink, coverage: List<u8> }

// Elsewhere, a stencil is known by its position in `stencils`.
pub data Print { sheet: Sheet, paper: Color, stencils: List<Stencil> }

// Divides by 255 and rounds to the nearest, without leaving a 16-bit lane.
inline fn from_255ths(amount: u16) -> u8 {
  require amount <= 255 * 255

  u8((u32(amount + 128) * 257) >> 16)
}

// Returns the value that's `share` 255ths of the way from `under` to `over`.
pub inline fn mix(under: u8, over: u8, share: u8) -> u8 {
  from_255ths(u16(under) * u16(255 - share) + u16(over) * u16(share))
}

// Returns one channel of a pixel after an ink has been laid on it.
pub inline fn inked(under: u8, color: u8, opacity: u8, coverage: u8) -> u8 {
  mix(under, color, from_255ths(u16(coverage) * u16(opacity)))
}

// Lays one channel of an ink on one channel of some pixels.
simd fn lay(edit values: [u8], color: u8, opacity: u8, coverage: [u8]) {
  require coverage.size == values.size

  for i in 0..values.size { values[i] = inked(values[i], color, opacity, coverage[i]) }
}

fn Print.proof_channel(self, order: [Size], channel: Size) -> List<u8> {
  var plane = List.filled(@sheet.area(), @paper[channel])
  plane.parallel_chunks(band_size, (start, edit band) => {
    for index in order {
      Stencil { ink, coverage } = @stencils[index]
      lay(edit band, ink.color[channel], ink.opacity, coverage[start..start + band.size])
    }
  })

  plane
}

// Shows how the sheet looks once the stencils in `order` have been printed.
pub fn Print.proof(self, order: [Size]) -> Picture {
  Picture {
    sheet: @sheet,
    channels: [@proof_channel(order, 0), @proof_channel(order, 1), @proof_channel(order, 2)],
  }
}
