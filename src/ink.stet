// Lays inks over paper. Coverage and opacity are in 255ths.
import ./picture { Color }

pub data Ink { color: Color, opacity: u8 }

// The plain version of one channel of one pixel, after one more ink.
pub spec fn plainly_inked(under: Int, color: Int, opacity: Int, coverage: Int) -> Int {
  share = (coverage * opacity + 127) / 255
  (under * (255 - share) + color * share + 127) / 255
}

// Divides by 255 and rounds to the nearest, without leaving a 16-bit lane.
inline fn from_255ths(amount: u16) -> u8 {
  require amount <= 255 * 255
  claim result == (amount + 127) / 255

  u8((u32(amount + 128) * 257) >> 16)
}

// Returns the value that's `share` 255ths of the way from `under` to `over`.
pub inline fn mix(under: u8, over: u8, share: u8) -> u8 {
  claim result == (Int(under) * (255 - share) + Int(over) * share + 127) / 255

  from_255ths(u16(under) * (255 - u16(share)) + u16(over) * u16(share))
}

// Returns how much an ink hides of the pixel beneath it.
pub inline fn hiding(opacity: u8, coverage: u8) -> u8 { from_255ths(u16(coverage) * u16(opacity)) }

// Returns one channel of a pixel after an ink has been laid on it.
pub inline fn inked(under: u8, color: u8, opacity: u8, coverage: u8) -> u8 {
  claim result == plainly_inked(under, color, opacity, coverage)
  claim if coverage == 0 { result == under }

  mix(under, color, hiding(opacity, coverage))
}
