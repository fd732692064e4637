// Cuts the suggested overlaps into a copy of a print, as far as they don't show too much.
import masks { Lane64 }
import ./bands { Band, Cell, Colors, Mark, Marks, Print, Strip, cell_size, group_cells }
import ./gaps { Gaps, Overlap }
import ./job { Job }
import ./picture { Sheet, Side }
import ./scenes { Layer, Painter, Scene }
import ./sequence { Rules, is_order_of }

// No channel of any pixel may end up further than `limit` from the original's proof in this order.
type Terms { original: read Print, order: [Size], limit: u8 }

inline fn are_close(colors: Colors, others: Colors, limit: u8) -> u32 {
  var most = [u8(0); cell_size]
  for channel in 0..3 {
    (cell, other) = (colors[channel], others[channel])
    for k in 0..cell_size {
      most[k] = max(most[k], max(cell[k], other[k]) - min(cell[k], other[k]))
    }
  }

  masks.bitmask_x32(k => most[k] <= limit)
}

// Returns the pixels of a cell that some stencil inks.
inline fn inked_in(band: Band, number: Size, bit: Lane64) -> u32 {
  var pixels = u32(0)
  for strip in band {
    pixels |= bands.inked_pixels(strip.groups[number].cell(strip.cells, bit))
  }

  pixels
}

inline fn filled(cell: Cell, pixels: u32) -> Cell {
  var more = [u8(0); cell_size]
  for k in 0..cell_size {
    more[k] = if (pixels >> k) & 1 != 0 { 255 } else { cell[k] }
  }

  more
}

// Shows one band of a proof, with another strip in place of a stencil's own.
fn scene_with(print: Print, order: [Size], band: Size, stencil: Size, strip: Strip) -> Scene {
  position = order.find(stencil) else panic("an order has every stencil")
  var scene = scenes.of_proof(print, order, band)
  scene.layers[position] = Layer { ink: print.inks[stencil], strip }
  scene
}

// Returns one band of a stencil, made solid at those of the suggested pixels that the terms allow.
simd fn Terms.extended(self, print: Print, stencil: Size, band: Size, suggested: Strip) -> Strip {
  (own, originals) = (print.bands[band][stencil], @original.bands[band])
  proof_scene = scenes.of_proof(@original, @order, band)

  // The suggestions are solid, so at each of them this shows how the print would look.
  trial_scene = scene_with(print, @order, band, stencil, suggested)
  var before = Painter(proof_scene), after = Painter(trial_scene)
  var strip = Strip(own.width, own.groups.size)
  for number, group in own.groups {
    wanted = suggested.groups[number]
    if wanted.inked != 0 {
      before.move_to(number, wanted.inked)
      after.move_to(number, wanted.inked)
    }

    strip.add_group(group.solid(), group.stored | wanted.inked, bit => {
      cell = group.cell(own.cells, bit)
      if not bands.has_bit(wanted.inked, bit) { return cell }
      allowed =
        inked_in(originals, number, bit) & are_close(after.colors(bit), before.colors(bit), @limit)
      filled(cell, bands.inked_pixels(wanted.cell(suggested.cells, bit)) & allowed)
    })
  }

  strip.shrink_to_fit()
  strip
}

// Lists the pixels at which two strips of one band differ. Places count through the whole sheet.
fn changes_in(sheet: Sheet, band: Size, before: Strip, after: Strip) -> List<Mark> {
  top = bands.place_of(sheet, band * bands.band_rows, 0)
  var marks = List<Mark>()
  for number, cells in before.differences(after) {
    bands.each_bit(cells, bit => {
      place = number * group_cells + bit
      (cell, other) = (before.cell(place), after.cell(place))
      pixels = masks.bitmask_x32(k => cell[k] != other[k])
      if pixels != 0 { marks.push(Mark { place: top + place, pixels }) }
    })
  }

  marks
}

// Returns the pixels that were added.
fn Terms.extend(self, edit print: Print, stencil: Size, suggested: Marks) -> List<Mark> {
  var added = List<Mark>()
  for band, marks in suggested.bands {
    if marks.is_empty() { continue }
    strip = @extended(print, stencil, band, suggested.strip(print.sheet, band))
    added.append(changes_in(print.sheet, band, print.bands[band][stencil], strip))
    print.replace(stencil, band, strip)
  }

  added
}

// Returns the recut print, given the original's overlaps. The lists have an item for each stencil.
fn Terms.recut(self, slip: Side, take overlaps: List<Overlap>, is_fixed: [Bool]) -> Print {
  proved require is_order_of(@order, @original.inks.size)

  var print = copy @original
  loop {
    var added = List<Mark>()
    for stencil in @order {
      if not is_fixed[stencil] {
        added.append(@extend(edit print, stencil, overlaps[stencil].marks))
      }
    }

    if added.is_empty() { return print }

    // More than a slip away from those, the next round could only suggest and refuse the same
    // pixels.
    overlaps = gaps.overlaps_near(print, @order, slip, Marks.of(print.sheet, added))
  }
}

// Returns the job with its stencils recut for an order, which is the only one that it permits.
pub fn recut_job(original: Job, order: [Size], found: Gaps, is_fixed: [Bool], limit: u8) -> Job {
  proved require is_order_of(order, original.print.inks.size)

  terms = Terms { original: original.print, order, limit }
  print = terms.recut(original.slip, found.overlaps, is_fixed)
  rules = Rules(order.size, [copy order]) catch _ { panic("an order doesn't contradict itself") }
  Job { names: original.names, print, rules, slip: original.slip, contrast: original.contrast }
}

// Returns the pixels at which a stencil has changed.
pub fn additions(original: Print, recut: Print, stencil: Size) -> Marks {
  var marks = List<Mark>()
  for band, strips in original.bands {
    marks.append(changes_in(original.sheet, band, strips[stencil], recut.bands[band][stencil]))
  }

  Marks.of(original.sheet, marks)
}
