// Lays inks over paper. Coverage and opacity are in 255ths.
import ./picture { Channel, Color }

pub data Ink { color: Color, opacity: u8 }

// The plain version of one channel of one pixel, after one more ink.
pub spec fn plainly_inked(under: Int, color: Int, opacity: Int, coverage: Int) -> Int {
  share = (coverage * opacity + 127) / 255
  (under * (255 - share) + color * share + 127) / 255
}

// One ink on one pixel.
pub spec data Dab { ink: Ink, coverage: u8 }

pub spec fn Dab.over(self, under: Color) -> Color {
  opaque

  claim every channel in 0..3 {
    result[channel] == plainly_inked(under[channel], @ink.color[channel], @ink.opacity, @coverage)
  }

  claim if @coverage == 0 { result == under }

  [@level(under, 0), @level(under, 1), @level(under, 2)]
}

spec fn Dab.level(self, under: Color, channel: Channel) -> u8 {
  claim result == plainly_inked(under[channel], @ink.color[channel], @ink.opacity, @coverage)

  u8(plainly_inked(under[channel], @ink.color[channel], @ink.opacity, @coverage))
}

// The plain version of one pixel, after some inks have been laid on it in turn.
pub spec fn plainly_laid(under: Color, dabs: [Dab]) -> Color {
  claim if every dab in dabs { dab.coverage == 0 } { result == under }

  last = dabs.last() else return under
  last.over(plainly_laid(under, dabs[..dabs.size - 1]))
}

// A byte in a 16-bit lane, where it has room to be multiplied.
pub type Level = u16 where it <= 255

// Divides by 255 and rounds to the nearest, without leaving a 16-bit lane.
inline fn from_255ths(amount: u16) -> Level {
  require amount <= 255 * 255
  claim result == (amount + 127) / 255

  u16((u32(amount + 128) * 257) >> 16)
}

// Returns the value that's `share` 255ths of the way from `under` to `over`.
pub inline fn mix_levels(under: Level, over: Level, share: Level) -> Level {
  claim result == (Int(under) * (255 - share) + Int(over) * share + 127) / 255

  from_255ths(under * (255 - share) + over * share)
}

pub inline fn mix(under: u8, over: u8, share: u8) -> u8 { u8(mix_levels(under, over, share)) }

// Returns how much an ink hides of the pixel beneath it.
pub inline fn hiding(opacity: u8, coverage: u8) -> Level {
  from_255ths(u16(coverage) * u16(opacity))
}

// Returns one channel of a pixel after an ink has been laid on it.
pub inline fn inked(under: Level, color: u8, opacity: u8, coverage: u8) -> Level {
  claim result == plainly_inked(under, color, opacity, coverage)
  claim if coverage == 0 { result == under }

  mix_levels(under, color, hiding(opacity, coverage))
}
