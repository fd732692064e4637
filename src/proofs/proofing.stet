// Why a proof only has to be drawn where its masks say that it differs from the best one.
part of proofing

// Whether some rows are one band of the plain version of a proof.
spec fn shows_band(rows: [List<Color>], print: Print, order: [Size], band: Int) -> Bool {
  rows.size == min(band_rows, print.sheet.height - band * band_rows) and every y, row in rows {
    row.size == print.sheet.width
      and every x, color in row { color == print.plain_color(order, x, band * band_rows + y) }
  }
}

// Whether an encoder has written the bands before this one, and can copy from a template.
spec fn is_at(encoder: Encoder, template: Template, band: Int) -> Bool {
  encoder.sheet == template.sheet
    and identical(encoder.code, template.code)
    and encoder.band == band
    and encoder.rows.size == min(band * band_rows, encoder.sheet.height)
}

// Whether the masks have each cell that two strips both ink, and the one after it.
spec fn has_shared(cells: [u64], one: bands.Strip, other: bands.Strip) -> Bool {
  every number in 0..min(cells.size, min(one.groups.size, other.groups.size)) {
    every bit in 0..group_cells {
      if has_bit(one.groups[number].inked, bit) and has_bit(other.groups[number].inked, bit) {
        has_bit(cells[number], bit) and (bit == group_cells - 1 or has_bit(cells[number], bit + 1))
      }
    }
  }
}

spec fn has_change(changed: [u64], width: Int, x: Int, y: Int) -> Bool {
  has_pixel(changed, width, x, y)
    and ((x + 1) % bands.group_size == 0 or has_pixel(changed, width, x + 1, y))
}

proof fn shared_is_changed(cells: [u64], one: bands.Strip, other: bands.Strip, x: Int, y: Int) {
  require has_shared(cells, one, other), one.width == other.width, cells.size == one.groups.size
  claim one.coverage(x, y) == 0 or other.coverage(x, y) == 0 or has_change(cells, one.width, x, y)
}

proof fn reordered_are_enough(
  print: Print,
  band: Size,
  order: [Size],
  other: [Size],
  changed: [u64],
  rows: [List<Color>],
  others: [List<Color>],
) {
  (width, count) = (print.sheet.width, print.inks.size)

  require band < print.bands.size, is_order_of(order, count), is_order_of(other, count)
  require shows_band(rows, print, order, band), shows_band(others, print, other, band)
  require changed.size == rows.size * width.ceil_div(bands.group_size)
  require every a in 0..count {
    every b in 0..count {
      if comes_before(order, a, b) and comes_before(other, b, a) {
        has_shared(changed, print.bands[band][a], print.bands[band][b])
      }
    }
  }

  claim has_changes(changed, bands.band_of(print.sheet, band), rows, others)

  prove every y in 0..rows.size {
    every x in 0..width {
      if not has_change(changed, width, x, y) { rows[y][x] == others[y][x] }
    }
  } by {
    prove every a in 0..count {
      every b in 0..count {
        if comes_before(order, a, b) and comes_before(other, b, a) {
          print.coverage(a, x, band * band_rows + y) == 0
            or print.coverage(b, x, band * band_rows + y) == 0
        }
      }
    } by {
      shared_is_changed(changed, print.bands[band][a], print.bands[band][b], x, y)
    }

    layering.same_color(print, order, other, x, band * band_rows + y)
  }
}

spec fn is_moved(moved: bands.Strip, print: Print, stencil: Size, slip: Slip, band: Int) -> Bool {
  moved.width == print.sheet.width
    and every y in 0..min(band_rows, print.sheet.height - band * band_rows) {
      every x in 0..print.sheet.width {
        moved.coverage(x, y)
          == print.coverage(stencil, x - slip.right, band * band_rows + y - slip.down)
      }
    }
}

// A scene that has the moved strip in the stencil's place shows the plain version of the slip.
proof fn shows_slip(
  scene: Scene,
  print: Print,
  order: [Size],
  stencil: Size,
  slip: Slip,
  band: Size,
  moved: bands.Strip,
) {
  (width, top) = (print.sheet.width, band * band_rows)

  require band < print.bands.size, is_moved(moved, print, stencil, slip, band)
  require every y in 0..bands.row_count(print.sheet, band) {
    every x in 0..width {
      scene.color(width, x, y) == ink.plainly_laid(
        print.paper,
        scenes.dabs_with(print, order, stencil, moved.coverage(x, y), x, top + y),
      )
    }
  }

  claim every y in 0..bands.row_count(print.sheet, band) {
    every x in 0..width {
      scene.color(width, x, y) == slipped_color(print, order, stencil, slip, x, top + y)
    }
  }

  prove every y in 0..bands.row_count(print.sheet, band) {
    every x in 0..width {
      scenes.dabs_with(print, order, stencil, moved.coverage(x, y), x, top + y)
        == slipped_dabs(print, order, stencil, slip, x, top + y)
    }
  }
}

proof fn difference_is_changed(cells: [u64], one: bands.Strip, other: bands.Strip, x: Int, y: Int) {
  require one.has_differences(other, cells), one.width == other.width
  claim one.coverage(x, y) == other.coverage(x, y) or has_change(cells, one.width, x, y)
}

proof fn differences_are_enough(
  print: Print,
  band: Size,
  order: [Size],
  stencil: Size,
  slip: Slip,
  moved: bands.Strip,
  changed: [u64],
  rows: [List<Color>],
  others: [List<Color>],
) {
  width = print.sheet.width

  require band < print.bands.size,
    stencil < print.inks.size,
    is_moved(moved, print, stencil, slip, band)
  require moved.has_differences(print.bands[band][stencil], changed)
  require shows_band(others, print, order, band), rows.size == others.size
  require every y, row in rows {
    row.size == width and every x, color in row {
      color == slipped_color(print, order, stencil, slip, x, band * band_rows + y)
    }
  }

  claim has_changes(changed, bands.band_of(print.sheet, band), rows, others)

  prove every y in 0..rows.size {
    every x in 0..width {
      if not has_change(changed, width, x, y) { rows[y][x] == others[y][x] }
    }
  } by {
    difference_is_changed(changed, moved, print.bands[band][stencil], x, y)
    prove slipped_dabs(print, order, stencil, slip, x, band * band_rows + y)
      == order.map(each => print.dab(each, x, band * band_rows + y))
  }
}
