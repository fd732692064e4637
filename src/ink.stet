// Lays inks over paper. Coverage and opacity are in 255ths.
import ./picture { Color }

pub data Ink { color: Color, opacity: u8 }

// The plain version of one channel of one pixel, after one more ink.
pub spec fn plainly_inked(under: Int, color: Int, opacity: Int, coverage: Int) -> Int {
  share = (coverage * opacity + 127) / 255
  (under * (255 - share) + color * share + 127) / 255
}

// A byte in a 16-bit lane, where it has room to be multiplied.
pub type Level = u16 where it <= 255

// Divides by 255 and rounds to the nearest, without leaving a 16-bit lane.
inline fn from_255ths(amount: u16) -> Level {
  require amount <= 255 * 255
  claim result == (amount + 127) / 255

  u16((u32(amount + 128) * 257) >> 16)
}

// Returns the value that's `share` 255ths of the way from `under` to `over`.
pub inline fn mix_levels(under: Level, over: Level, share: Level) -> Level {
  claim result == (Int(under) * (255 - share) + Int(over) * share + 127) / 255

  from_255ths(under * (255 - share) + over * share)
}

pub inline fn mix(under: u8, over: u8, share: u8) -> u8 { u8(mix_levels(under, over, share)) }

// Returns how much an ink hides of the pixel beneath it.
pub inline fn hiding(opacity: u8, coverage: u8) -> Level {
  from_255ths(u16(coverage) * u16(opacity))
}

// Returns one channel of a pixel after an ink has been laid on it.
pub inline fn inked(under: Level, color: u8, opacity: u8, coverage: u8) -> Level {
  claim result == plainly_inked(under, color, opacity, coverage)
  claim if coverage == 0 { result == under }

  mix_levels(under, color, hiding(opacity, coverage))
}
