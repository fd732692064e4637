import random
import ./samples

test "bands hold every pixel, and nothing off the sheet" (seed: u32) {
  var rng = random.new(seed)
  sheet = samples.any_sheet(edit rng)
  plain = samples.any_blocky_print(edit rng, sheet, 2)
  print = samples.banded(plain)
  for y in -1..=sheet.height {
    row = print.row(1, y)
    for column in -1..=sheet.width.ceil_div(cell_size) {
      cell = row.cell(column)
      for k, value in cell {
        x = column * cell_size + k
        is_on_sheet = 0 <= x < sheet.width and 0 <= y < sheet.height
        expect value
          == if is_on_sheet { plain.stencils[1].coverage[y * sheet.width + x] } else { 0 }
      }

      before = if column % group_cells == 0 { cell[0] } else { row.cell(column - 1)[cell_size - 1] }
      bit = rng.below(64)
      (inked, stored) = row.masks_from(column - bit)
      expect has_bit(inked, bit) == (cell != [0; cell_size])
      expect has_bit(stored, bit) == (cell != [before; cell_size] or 0 < before < 255)
    }
  }

  var is_shared = false
  for pixel, value in plain.stencils[0].coverage {
    if value != 0 and plain.stencils[1].coverage[pixel] != 0 { is_shared = true }
  }

  expect print.overlap(0, 1) == is_shared
}

test "marks become a stencil" {
  marks = Marks { bands: [[Mark { place: 1, pixels: 5 }, Mark { place: 66, pixels: 1 << 31 }]] }
  strip = marks.strip(Sheet { width: 96, height: 2 }, 0)
  expect marks.count() == 3
  expect [0, 1, 2, 65, 66].map(place => inked_pixels(strip.cell(place))) == [0, 5, 0, 0, 1 << 31]
}
