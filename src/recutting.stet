// Cuts the suggested overlaps into a copy of a print, as far as they don't show too much.
part proofs/recutting

import masks { Lane32, Lane64 }
import ./bands { Band, Cell, Colors, Mark, Marks, Print, Strip, cell_size, group_cells, has_bit }
import ./gaps { Gaps, Overlap }
import ./ink
import ./job { Job }
import ./picture { Color, Sheet, Side }
import ./scenes { Painter, Scene, dabs_with }
import ./sequence { Rules, is_order_of }

// No channel of any pixel may end up further than `limit` from the original's proof in this order.
type Terms { original: read Print, order: [Size], limit: u8 }

pub spec fn is_close(color: Color, other: Color, limit: Int) -> Bool {
  every channel in 0..3 { -limit <= color[channel] - other[channel] <= limit }
}

// The plain version: whether a stencil may become solid at a pixel.
spec fn Terms.allow(self, print: Print, stencil: Size, x: Int, y: Int) -> Bool {
  color = ink.plainly_laid(print.paper, dabs_with(print, @order, stencil, 255, x, y))
  not @original.is_bare(x, y) and is_close(color, @original.plain_color(@order, x, y), @limit)
}

spec fn is_like(print: Print, original: Print) -> Bool {
  print.sheet == original.sheet
    and print.paper == original.paper
    and print.inks == original.inks
    and print.bands.size == original.bands.size
}

// Whether each stencil is as it was, apart from solid ink where it may grow.
pub spec fn only_adds_ink(print: Print, original: Print, is_fixed: [Bool]) -> Bool {
  every y in 0..original.sheet.height {
    every x in 0..original.sheet.width {
      every stencil in 0..original.inks.size {
        print.coverage(stencil, x, y) == original.coverage(stencil, x, y)
          or (print.coverage(stencil, x, y) == 255
            and is_fixed.get(stencil) == false
            and not original.is_bare(x, y))
      }
    }
  }
}

pub spec fn prints_close(print: Print, original: Print, order: [Size], limit: Int) -> Bool {
  every y in 0..original.sheet.height {
    every x in 0..original.sheet.width {
      is_close(print.plain_color(order, x, y), original.plain_color(order, x, y), limit)
    }
  }
}

inline fn are_close(colors: Colors, others: Colors, limit: u8) -> u32 {
  claim every k in 0..cell_size {
    has_bit(result, k) == is_close(bands.color_at(colors, k), bands.color_at(others, k), limit)
  }

  var most = [u8(0); cell_size]
  for channel in 0..3 {
    (cell, other) = (colors[channel], others[channel])
    for k in 0..cell_size {
      most[k] = max(most[k], max(cell[k], other[k]) - min(cell[k], other[k]))
    }
  }

  masks.bitmask_x32(k => most[k] <= limit)
}

spec fn has_ink(band: [Strip], number: Int, bit: Lane64, k: Lane32) -> Bool {
  any strip in band { strip.pixel(number, bit, k) != 0 }
}

// Returns the pixels of a cell that some stencil inks.
inline fn inked_in(band: Band, number: Size, bit: Lane64) -> u32 {
  claim every k in 0..cell_size { has_bit(result, k) == has_ink(band, number, bit, k) }

  var pixels = u32(0)
  for strip in band {
    pixels |= bands.inked_pixels(strip.groups[number].cell(strip.cells, bit))
  }

  pixels
}

// Returns the cells of one group, with some pixels of each made solid.
inline fn filled(strip: Strip, number: Size, pixels: [u32; group_cells]) -> [Cell; group_cells] {
  claim every bit in 0..group_cells {
    every k in 0..cell_size {
      result[bit][k] == if has_bit(pixels[bit], k) { 255 } else { strip.pixel(number, bit, k) }
    }
  }

  var cells = [[u8(0); cell_size]; group_cells]
  for next in 0..group_cells {
    cells[next] = filled_cell(strip.groups[number].cell(strip.cells, next), pixels[next])
  }

  cells
}

inline fn filled_cell(cell: Cell, pixels: u32) -> Cell {
  claim every k in 0..cell_size {
    result[k] == if has_bit(pixels, k) { 255 } else { cell[k] }
  }

  var more = [u8(0); cell_size]
  for k in 0..cell_size {
    more[k] = if (pixels >> k) & 1 != 0 { 255 } else { cell[k] }
  }

  more
}

// One band of the `originals` and their `best` proof, and of a `trial` of some suggested pixels.
type Comparison { originals: read Band, best: Scene, trial: Scene, limit: u8 }

spec fn Comparison.passes(self, suggested: Strip, number: Int, bit: Lane64, k: Lane32) -> Bool {
  opaque

  suggested.pixel(number, bit, k) != 0
    and has_ink(@originals, number, bit, k)
    and is_close(@trial.pixel(number, bit, k), @best.pixel(number, bit, k), @limit)
}

// Returns the suggested pixels that pass, in each cell of a group.
inline fn Comparison.passing(self, suggested: Strip, number: Size) -> [u32; group_cells] {
  claim every bit in 0..group_cells {
    every k in 0..cell_size {
      has_bit(result[bit], k) == @passes(suggested, number, bit, k)
    }
  }

  var pixels = [u32(0); group_cells]
  cells = suggested.groups[number].inked
  if cells == 0 { return pixels }
  var before = Painter(@best), after = Painter(@trial)
  before.move_to(number, cells)
  after.move_to(number, cells)
  for next in 0..group_cells {
    invariant every bit in 0..group_cells {
      every k in 0..cell_size {
        has_bit(pixels[bit], k) == (bit < next and @passes(suggested, number, bit, k))
      }
    }

    if not has_bit(cells, next) { continue }
    pixels[next] = bands.inked_pixels(suggested.cell(number * group_cells + next))
      & inked_in(@originals, number, next)
      & are_close(after.colors(next), before.colors(next), @limit)
  }

  pixels
}

// Whether a strip's first groups are solid at the pixels that pass, and elsewhere like another's.
spec fn Comparison.has_filled(
  self,
  strip: Strip,
  own: Strip,
  suggested: Strip,
  count: Int,
) -> Bool {
  strip.width == own.width and strip.groups.size == count and every number in 0..count {
    every bit in 0..group_cells {
      every k in 0..cell_size {
        strip.pixel(number, bit, k)
          == if @passes(suggested, number, bit, k) { 255 } else { own.pixel(number, bit, k) }
      }
    }
  }
}

simd fn Comparison.fill(self, own: Strip, suggested: Strip) -> Strip {
  proved require suggested.width == own.width
  claim @has_filled(result, own, suggested, own.groups.size)

  var strip = Strip(own.width, own.groups.size)
  for number, group in own.groups {
    invariant @has_filled(strip, own, suggested, number)

    cells = filled(own, number, @passing(suggested, number))
    strip.add_group(group.solid(), group.stored | suggested.groups[number].inked, bit => cells[bit])
  }

  strip.shrink_to_fit()
  strip
}

// Returns one band of a stencil, made solid at those of the suggested pixels that the terms allow.
fn Terms.extended(self, print: Print, stencil: Size, band: Size, suggested: Marks) -> Strip {
  spec sheet = print.sheet
  spec top = band * bands.band_rows
  require band < print.bands.size, stencil < print.inks.size
  proved require is_like(print, @original) and is_order_of(@order, print.inks.size)
  claim result.fits(bands.band_of(sheet, band))
  claim every y in 0..bands.row_count(sheet, band) {
    every x in 0..sheet.width {
      result.coverage(x, y)
        == if suggested.has(sheet, x, top + y) and @allow(print, stencil, x, top + y) {
          255
        } else {
          print.coverage(stencil, x, top + y)
        }
    }
  }

  // The suggestions are solid, so at each of them the trial shows how the print would look.
  solid = suggested.strip(print.sheet, band)
  comparison = Comparison {
    originals: @original.bands[band],
    best: scenes.of_proof(@original, @order, band),
    trial: scenes.of_proof_with(print, @order, band, stencil, solid),
    limit: @limit,
  }

  strip = comparison.fill(print.bands[band][stencil], solid)
  prove every y in 0..bands.row_count(sheet, band) {
    every x in 0..sheet.width {
      strip.coverage(x, y)
        == if suggested.has(sheet, x, top + y) and @allow(print, stencil, x, top + y) {
          255
        } else {
          print.coverage(stencil, x, top + y)
        }
    }
  } by {
    number = y * sheet.width.ceil_div(bands.group_size) + x / bands.group_size
    (bit, k) = (x % bands.group_size / cell_size, x % cell_size)
    prove 0 <= number < strip.groups.size
    prove has_ink(comparison.originals, number, bit, k) == not @original.is_bare(x, top + y)
    prove comparison.passes(solid, number, bit, k)
      == (suggested.has(sheet, x, top + y) and @allow(print, stencil, x, top + y))
  }

  strip
}

// Lists the pixels at which two strips of one band differ. Places count through the whole sheet.
fn changes_in(sheet: Sheet, band: Size, before: Strip, after: Strip) -> List<Mark> {
  top = bands.place_of(sheet, band * bands.band_rows, 0)
  var marks = List<Mark>()
  for number, cells in before.differences(after) {
    bands.each_bit(cells, bit => {
      place = number * group_cells + bit
      (cell, other) = (before.cell(place), after.cell(place))
      pixels = masks.bitmask_x32(k => cell[k] != other[k])
      if pixels != 0 { marks.push(Mark { place: top + place, pixels }) }
    })
  }

  marks
}

// Whether just the suggested pixels that the terms allow have become solid, in so many bands.
spec fn Terms.has_extended(
  self,
  print: Print,
  before: Print,
  stencil: Size,
  suggested: Marks,
  count: Int,
) -> Bool {
  every y in 0..print.sheet.height {
    every x in 0..print.sheet.width {
      every other in 0..print.inks.size {
        print.coverage(other, x, y)
          == if other == stencil
              and y / bands.band_rows < count
              and suggested.has(print.sheet, x, y)
              and @allow(before, stencil, x, y) {
                255
              } else {
                before.coverage(other, x, y)
              }
      }
    }
  }
}

// Returns the pixels that were added.
fn Terms.extend(self, edit print: Print, stencil: Size, suggested: Marks) -> List<Mark> {
  spec sheet = @original.sheet
  require suggested.bands.size == print.bands.size
  proved require is_like(print, @original)
    and is_order_of(@order, print.inks.size)
    and stencil < print.inks.size
  claim is_like(print, @original)
  claim @has_extended(print, old print, stencil, suggested, print.bands.size)

  var added = List<Mark>()
  for band, marks in suggested.bands {
    invariant @has_extended(print, old print, stencil, suggested, band)

    if marks.is_empty() { continue }
    strip = @extended(print, stencil, band, suggested)
    added.append(changes_in(print.sheet, band, print.bands[band][stencil], strip))
    spec before = print
    print.replace(stencil, band, strip)
    prove every y in band * bands.band_rows..min((band + 1) * bands.band_rows, sheet.height) {
      every x in 0..sheet.width {
        @allow(before, stencil, x, y) == @allow(old print, stencil, x, y)
      }
    } by {
      same_dabs(before, old print, @order, stencil, x, y)
    }
  }

  added
}

// Returns the recut print, given the original's overlaps. The lists have an item for each stencil.
fn Terms.recut(self, slip: Side, take overlaps: List<Overlap>, is_fixed: [Bool]) -> Print {
  proved require is_order_of(@order, @original.inks.size)
  claim is_like(result, @original) and only_adds_ink(result, @original, is_fixed)
  claim prints_close(result, @original, @order, @limit)

  var print = copy @original
  loop {
    invariant is_like(print, @original) and only_adds_ink(print, @original, is_fixed)
    invariant prints_close(print, @original, @order, @limit)

    var added = List<Mark>()
    for stencil in @order {
      if not is_fixed[stencil] {
        spec before = print
        added.append(@extend(edit print, stencil, overlaps[stencil].marks))
        proof does_no_harm(self, print, before, stencil, overlaps[stencil].marks, is_fixed)
      }
    }

    if added.is_empty() { return print }

    // More than a slip away from those, the next round could only suggest and refuse the same
    // pixels.
    overlaps = gaps.overlaps_near(print, @order, slip, Marks.of(print.sheet, added))
  }
}

// Returns the job with its stencils recut for an order, which is the only one that it permits.
pub fn recut_job(original: Job, order: [Size], found: Gaps, is_fixed: [Bool], limit: u8) -> Job {
  proved require is_order_of(order, original.print.inks.size)
  claim is_like(result.print, original.print)

  // Recutting only adds ink, and never to a fixed stencil or where no stencil had any.
  claim only_adds_ink(result.print, original.print, is_fixed)

  // No channel of any pixel changes by more than the limit.
  claim prints_close(result.print, original.print, order, limit)

  terms = Terms { original: original.print, order, limit }
  print = terms.recut(original.slip, found.overlaps, is_fixed)
  rules = Rules(order.size, [copy order]) catch _ { panic("an order doesn't contradict itself") }
  Job {
    names: original.names,
    resolutions: original.resolutions,
    print,
    rules,
    slip: original.slip,
    contrast: original.contrast,
  }
}

// Returns the pixels at which a stencil has changed.
pub fn additions(original: Print, recut: Print, stencil: Size) -> Marks {
  var marks = List<Mark>()
  for band, strips in original.bands {
    marks.append(changes_in(original.sheet, band, strips[stencil], recut.bands[band][stencil]))
  }

  Marks.of(original.sheet, marks)
}
