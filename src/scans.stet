// Turns decoded files into what a print is made of.
import masks { Lane64 }
import ./bands { Cell, Strip, cell_size, group_cells, group_size, has_bit }
import ./ink { Level }
import ./margins { Margin }
import ./picture { Color, Picture, Sheet }
import ./png { Decoded }

// The gray levels at which a scan shows no ink and solid ink. Either may be the lighter.
pub data Levels { blank: u8, solid: u8 } where blank != solid

// The plain version: how far a gray is on the way from blank to solid, to the nearest 255th.
pub spec fn Levels.plain_coverage(self, gray: u8) -> Int {
  if @blank < @solid {
    share_of(gray - @blank, @solid - @blank)
  } else {
    share_of(@blank - gray, @blank - @solid)
  }
}

spec fn share_of(progress: Int, span: Int) -> Int {
  if progress <= 0 {
    0
  } else if progress >= span {
    255
  } else {
    (progress * 255 + span / 2) / span
  }
}

fn Levels.coverage_of(self, gray: u8) -> u8 {
  claim result == @plain_coverage(gray)

  // A scanner's noise beyond the blank level never prints.
  claim if @solid < @blank <= gray or gray <= @blank < @solid { result == 0 }

  span = Int(@solid) - @blank
  progress = ((Int(gray) - @blank) * span.sign()).clamp(0, span.abs())
  u8((progress * 255 + span.abs() / 2) / span.abs())
}

// Levels in the form that vectors need. A gray that's been flipped rises from `blank` to `solid`,
// and `scale` divides by the span between them, in 24 fractional bits.
type Ramp { flip: u8, blank: u8, solid: u8, scale: u32 }
  claim @blank < @solid and @scale == (1 << 24).ceil_div(@solid - @blank)

spec fn Ramp.plain_coverage(self, gray: u8) -> Int {
  share_of((gray ^ @flip) - @blank, @solid - @blank)
}

fn Ramp.new(levels: Levels) -> Ramp {
  claim every gray: u8 { result.plain_coverage(gray) == levels.plain_coverage(gray) }

  flip = if levels.solid < levels.blank { u8(255) } else { 0 }
  (blank, solid) = (levels.blank ^ flip, levels.solid ^ flip)
  Ramp { flip, blank, solid, scale: (u32(1) << 24).ceil_div(solid - blank) }
}

inline fn Ramp.coverage_of(self, gray: u8) -> u8 {
  claim result == @plain_coverage(gray)

  span = @solid -% @blank
  progress = min((gray ^ @flip).saturating_sub(@blank), span)
  proof scale_divides(progress * 255 + span / 2, span, @scale)
  u8((u32(u16(progress) * 255 + u16(span / 2)) *% @scale) >> 24)
}

proof fn scale_divides(amount: Int, span: Int, scale: Int) {
  require 1 <= span <= 255, 0 <= amount < 256 * span, amount <= 255 * span + 127
  require scale == (1 << 24).ceil_div(span)
  claim 0 <= amount * scale < 1 << 32 and amount * scale / (1 << 24) == amount / span

  cases span
}

// Returns whether any of 256 pixels has some ink, and whether any shows some paper.
inline fn Ramp.look_at(self, grays: [u8]) -> (Bool, Bool) {
  require grays.size == 256
  claim result.0 or every gray in grays { gray ^ @flip <= @blank }
  claim result.1 or every gray in grays { gray ^ @flip >= @solid }

  var least = [u8(255); 64], most = [u8(0); 64]
  for part in 0..4 {
    invariant every at in 0..64 * part { least[at % 64] <= grays[at] ^ @flip <= most[at % 64] }

    for k in 0..64 {
      gray = grays[64 * part + k] ^ @flip
      (least[k], most[k]) = (min(least[k], gray), max(most[k], gray))
    }
  }

  (masks.bitmask_x64(k => most[k] > @blank) != 0, masks.bitmask_x64(k => least[k] < @solid) != 0)
}

// Whether two masks are right about a whole cell: it's blank unless it's `inked`, and otherwise
// solid unless it's `unfilled`.
spec fn Ramp.is_sorted(self, grays: [u8], inked: u64, unfilled: u64, bit: Lane64) -> Bool {
  every at in bit * cell_size..min((bit + 1) * cell_size, grays.size) {
    if not has_bit(inked, bit) {
      grays[at] ^ @flip <= @blank
    } else {
      has_bit(unfilled, bit) or grays[at] ^ @flip >= @solid
    }
  }
}

// Returns those masks. A short cell at the end of a row is in both.
inline fn Ramp.sort_cells(self, grays: [u8]) -> (u64, u64) {
  require grays.size <= group_size
  claim every j in 0..grays.size / cell_size { @is_sorted(grays, result.0, result.1, j) }
  claim every j in grays.size / cell_size..64 {
    has_bit(result.0, j) == (j * cell_size < grays.size)
      and has_bit(result.1, j) == (j * cell_size < grays.size)
  }

  whole = grays.size / cell_size
  var inked = bands.first_bits(grays.size.ceil_div(cell_size)) & ~bands.first_bits(whole)
  var unfilled = inked
  spec short = inked
  for first in 0..whole by 8 {
    invariant every j in min(first, whole)..64 {
      has_bit(inked, j) == has_bit(short, j) and has_bit(unfilled, j) == has_bit(short, j)
    }

    // Eight cells in a row are usually all blank or all solid.
    if first + 8 <= whole {
      (has_ink, has_paper) = @look_at(grays[first * cell_size..][..8 * cell_size])
      if not has_paper { inked = with_eight(inked, first) }
      if not (has_ink & has_paper) { continue }
    }

    for bit in first..min(first + 8, whole) {
      invariant every j in 0..bit { @is_sorted(grays, inked, unfilled, j) }

      (has_ink, has_paper) = @look_at_cell(grays[bit * cell_size..][..cell_size])
      (inked, unfilled) =
        (bands.with_bit(inked, bit, has_ink), bands.with_bit(unfilled, bit, has_paper))
    }
  }

  (inked, unfilled)
}

inline fn with_eight(mask: u64, first: Lane64) -> u64 {
  claim every j in 0..64 {
    has_bit(result, j) == (has_bit(mask, j) or first <= j < first + 8)
  }

  mask | (u64(255) <<% first)
}

inline fn Ramp.look_at_cell(self, grays: [u8]) -> (Bool, Bool) {
  require grays.size == cell_size
  claim result.0 or every gray in grays { gray ^ @flip <= @blank }
  claim result.1 or every gray in grays { gray ^ @flip >= @solid }

  (
    masks.bitmask_x32(k => grays[k] ^ @flip > @blank) != 0,
    masks.bitmask_x32(k => grays[k] ^ @flip < @solid) != 0,
  )
}

// The coverage of a stretch of grays, which is blank past its end.
spec fn Ramp.coverage_at(self, grays: [u8], at: Int) -> Int {
  if 0 <= at < grays.size { @plain_coverage(grays[at]) } else { 0 }
}

// The last cell of a row may be short, and is padded with blank pixels.
inline fn Ramp.cell(self, grays: [u8], bit: Lane64) -> Cell {
  claim every k in 0..cell_size { result[k] == @coverage_at(grays, bit * cell_size + k) }

  var cell = [@blank ^ @flip; cell_size]
  start = min(bit * cell_size, grays.size)
  if start + cell_size <= grays.size {
    cell.copy_from(grays[start..start + cell_size])
  } else {
    cell[..grays.size - start].copy_from(grays[start..])
  }

  var coverage = [u8(0); cell_size]
  for k in 0..cell_size { coverage[k] = @coverage_of(cell[k]) }
  coverage
}

inline fn Ramp.add_group(self, grays: [u8], edit strip: Strip) {
  require grays.size <= group_size
  proved require bands.x_of(strip.width, strip.groups.size, 0, grays.size) <= strip.width
  claim strip.width == old strip.width and strip.groups.size == old strip.groups.size + 1
  claim every number in 0..strip.groups.size {
    every bit in 0..group_cells {
      every k in 0..cell_size {
        strip.pixel(number, bit, k)
          == if number < old strip.groups.size {
            (old strip).pixel(number, bit, k)
          } else {
            @coverage_at(grays, bit * cell_size + k)
          }
      }
    }
  }

  (inked, unfilled) = @sort_cells(grays)
  strip.add_group(inked, inked & unfilled, bit => @cell(grays, bit))
}

// Packs the rows of one band of a gray scan, which are `stride` apart.
pub simd fn to_strip(grays: [u8], stride: Size, band: Sheet, levels: Levels) -> Strip {
  claim result.fits(band)

  // What's stored is the scan's coverage, pixel for pixel.
  claim every y in 0..band.height {
    every x in 0..band.width {
      grays.get(y * stride + x) is some(gray)
        and result.coverage(x, y) == levels.plain_coverage(gray)
    }
  }

  (ramp, per_row) = (Ramp(levels), bands.groups_per_row(band))
  var strip = Strip(band.width, band.height * per_row)
  for y in 0..band.height {
    ramp.add_row(grays[y * stride..][..band.width], y, edit strip)
  }

  strip.shrink_to_fit()
  strip
}

inline fn Ramp.add_row(self, grays: [u8], y: Size, edit strip: Strip) {
  spec per_row = grays.size.ceil_div(group_size)
  proved require strip.width == grays.size and strip.groups.size == y * per_row
  claim strip.width == grays.size and strip.groups.size == (y + 1) * per_row
  claim every x, gray in grays { strip.coverage(x, y) == @plain_coverage(gray) }
  claim every row in 0..y {
    every x in 0..grays.size { strip.coverage(x, row) == (old strip).coverage(x, row) }
  }

  for across in 0..grays.size.ceil_div(group_size) {
    invariant strip.width == grays.size and strip.groups.size == y * per_row + across
    invariant every x in 0..min(across * group_size, grays.size) {
      strip.coverage(x, y) == @plain_coverage(grays[x])
    }

    @add_group(grays[across * group_size..].first_items(group_size), edit strip)
  }
}

// Packs a plane of coverage into a strip for each band.
pub fn to_strips(sheet: Sheet, coverage: [u8]) -> List<Strip> {
  require coverage.size == sheet.area()
  claim result.size == bands.band_count(sheet)
  claim every band, strip in result {
    every y in 0..bands.row_count(sheet, band) {
      every x in 0..sheet.width {
        coverage.get((band * bands.band_rows + y) * sheet.width + x) == strip.coverage(x, y)
      }
    }
  }

  List.filled_by(bands.band_count(sheet), band => {
    rows = coverage[band * bands.band_rows * sheet.width..]
    to_strip(rows, sheet.width, bands.band_of(sheet, band), Levels { blank: 0, solid: 255 })
  })
}

// Uses the weights of ITU-R BT.601, which leave a gray as it is.
pub inline fn gray_of(red: Level, green: Level, blue: Level) -> Level {
  (77 * red + 150 * green + 29 * blue + 128) >> 8
}

pub simd fn to_gray(red: [u8], green: [u8], blue: [u8]) -> List<u8> {
  require green.size == red.size, blue.size == red.size
  claim result.size == red.size
  claim every i in 0..red.size { result[i] == gray_of(red[i], green[i], blue[i]) }

  var gray = List.filled(red.size, u8(0))
  for i in 0..red.size { gray[i] = u8(gray_of(red[i], green[i], blue[i])) }
  gray
}

fn grays_of(scan: Decoded) -> List<u8> {
  if scan.colors is [red, green, blue] { to_gray(red, green, blue) } else { copy scan.colors[0] }
}

// A scan has no ink where it's transparent, or in the margin.
pub fn to_coverage(scan: Decoded, levels: Levels, margin: Margin) -> List<u8> {
  require scan.colors[0].size == scan.sheet.area()
  claim result.size == grays_of(scan).size
  claim every pixel, gray in grays_of(scan) {
    solid = levels.plain_coverage(gray)
    result[pixel]
      == if margin.has(scan.sheet, pixel % scan.sheet.width, pixel / scan.sheet.width) {
        0
      } else {
        (solid * (scan.alpha?.get(pixel) else 255) + 127) / 255
      }
  }

  var plane = grays_of(scan)
  coverages = List.filled_by(256, gray => levels.coverage_of(u8(gray)))
  for edit value in plane { value = coverages[value] }
  if scan.alpha is some(alpha) {
    for pixel, edit value in plane { value = ink.mix(0, value, alpha[pixel]) }
  }

  margin.erase(scan.sheet, edit plane, scan.sheet.width, [0])
  plane
}

// A drawing shows the paper where it's transparent, and in the margin.
pub fn to_drawing(scan: Decoded, paper: Color, margin: Margin) -> Picture {
  claim result.sheet == scan.sheet
  claim every y in 0..scan.sheet.height {
    every x in 0..scan.sheet.width {
      if margin.has(scan.sheet, x, y) { result.color(x, y) == paper }
    }
  }

  var drawing = Picture { sheet: scan.sheet, channels: [[], [], []] }
  for channel, edit plane in drawing.channels {
    plane = scan.colors[if scan.colors.size == 1 { 0 } else { channel }]
    if scan.alpha is some(alpha) {
      for pixel, edit value in plane { value = ink.mix(paper[channel], value, alpha[pixel]) }
    }

    margin.erase(scan.sheet, edit plane, scan.sheet.width, [paper[channel]])
  }

  drawing
}
