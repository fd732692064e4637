// Turns decoded files into what a print is made of.
import masks
import ./bands { Cell, Strip, cell_size, group_cells }
import ./ink { Level }
import ./picture { Color, Picture, Sheet }
import ./png { Decoded }

// The gray levels at which a scan shows no ink and solid ink. Either may be the lighter.
pub data Levels { blank: u8, solid: u8 } where blank != solid

fn Levels.coverage_of(self, gray: u8) -> u8 {
  // A scanner's noise beyond the blank level never prints.
  claim if @solid < @blank <= gray or gray <= @blank < @solid { result == 0 }

  span = Int(@solid) - @blank
  progress = ((Int(gray) - @blank) * span.sign()).clamp(0, span.abs())
  u8((progress * 255 + span.abs() / 2) / span.abs())
}

// Levels in the form that vectors need. A gray that's been flipped rises from `blank` to `solid`,
// and `scale` divides by the span between them, in 24 fractional bits.
type Ramp { flip: u8, blank: u8, solid: u8, scale: u32 }

fn Ramp.new(levels: Levels) -> Ramp {
  flip = if levels.solid < levels.blank { u8(255) } else { 0 }
  (blank, solid) = (levels.blank ^ flip, levels.solid ^ flip)
  Ramp { flip, blank, solid, scale: (u32(1) << 24).ceil_div(solid - blank) }
}

inline fn Ramp.coverage_of(self, gray: u8) -> u8 {
  span = @solid -% @blank
  progress = min((gray ^ @flip).saturating_sub(@blank), span)
  u8((u32(u16(progress) * 255 + u16(span / 2)) *% @scale) >> 24)
}

// Returns whether any of 256 pixels has some ink, and whether any shows some paper.
inline fn Ramp.look_at(self, grays: [u8]) -> (Bool, Bool) {
  var least = [u8(255); 64], most = [u8(0); 64]
  for part in 0..4 {
    for k in 0..64 {
      gray = grays[64 * part + k] ^ @flip
      (least[k], most[k]) = (min(least[k], gray), max(most[k], gray))
    }
  }

  (masks.bitmask_x64(k => most[k] > @blank) != 0, masks.bitmask_x64(k => least[k] < @solid) != 0)
}

inline fn Ramp.add_group(self, grays: [u8], edit strip: Strip) {
  require grays.size <= group_cells * cell_size

  // The last cell of a row may be short, and is padded with blank pixels.
  whole = grays.size / cell_size
  var last = [@blank ^ @flip; cell_size]
  last[..grays.size % cell_size].copy_from(grays[whole * cell_size..])

  var inked = bands.first_bits(grays.size.ceil_div(cell_size)) & ~bands.first_bits(whole)
  var unfilled = inked
  for first in 0..whole by 8 {
    // Eight cells in a row are usually all blank or all solid.
    if first + 8 <= whole {
      (has_ink, has_paper) = @look_at(grays[first * cell_size..][..8 * cell_size])
      if not has_paper { inked |= u64(255) <<% first }
      if not (has_ink & has_paper) { continue }
    }

    for bit in first..min(first + 8, whole) {
      cell = grays[bit * cell_size..][..cell_size]
      inked |= u64(Int(masks.bitmask_x32(k => cell[k] ^ @flip > @blank) != 0)) << bit
      unfilled |= u64(Int(masks.bitmask_x32(k => cell[k] ^ @flip < @solid) != 0)) << bit
    }
  }

  strip.add_group(inked, inked & unfilled, bit => {
    var cell: Cell = last
    if bit < whole { cell.copy_from(grays[bit * cell_size..][..cell_size]) }
    for k in 0..cell_size { cell[k] = @coverage_of(cell[k]) }
    cell
  })
}

// Packs the rows of one band of a gray scan, which are `stride` apart.
pub simd fn to_strip(grays: [u8], stride: Size, band: Sheet, levels: Levels) -> Strip {
  ramp = Ramp(levels)
  var strip = Strip(band.height * bands.groups_per_row(band))
  for y in 0..band.height {
    for group in grays[y * stride..][..band.width].chunks(group_cells * cell_size) {
      ramp.add_group(group, edit strip)
    }
  }

  strip.cells.shrink_to_fit()
  strip
}

// Packs a plane of coverage into a strip for each band.
pub fn to_strips(sheet: Sheet, coverage: [u8]) -> List<Strip> {
  coverage.chunks(bands.band_rows * sheet.width).map(rows => {
    band = Sheet { ..sheet, height: rows.size / sheet.width }
    to_strip(rows, sheet.width, band, Levels { blank: 0, solid: 255 })
  })
}

// Uses the weights of ITU-R BT.601, which leave a gray as it is.
pub inline fn gray_of(red: Level, green: Level, blue: Level) -> Level {
  (77 * red + 150 * green + 29 * blue + 128) >> 8
}

pub simd fn to_gray(red: [u8], green: [u8], blue: [u8]) -> List<u8> {
  require green.size == red.size, blue.size == red.size

  var gray = List.filled(red.size, u8(0))
  for i in 0..red.size { gray[i] = u8(gray_of(red[i], green[i], blue[i])) }
  gray
}

// A scan has no ink where it's transparent.
pub fn to_coverage(scan: Decoded, levels: Levels) -> List<u8> {
  var plane = if scan.colors is [red, green, blue] {
    to_gray(red, green, blue)
  } else {
    copy scan.colors[0]
  }

  coverages = List.filled_by(256, gray => levels.coverage_of(u8(gray)))
  for edit value in plane { value = coverages[value] }
  if scan.alpha is some(alpha) {
    for pixel, edit value in plane { value = ink.mix(0, value, alpha[pixel]) }
  }

  plane
}

// A drawing shows the paper where it's transparent.
pub fn to_drawing(scan: Decoded, paper: Color) -> Picture {
  var drawing = Picture { sheet: scan.sheet, channels: [[], [], []] }
  for channel, edit plane in drawing.channels {
    plane = scan.colors[if scan.colors.size == 1 { 0 } else { channel }]
    if scan.alpha is some(alpha) {
      for pixel, edit value in plane { value = ink.mix(paper[channel], value, alpha[pixel]) }
    }
  }

  drawing
}
