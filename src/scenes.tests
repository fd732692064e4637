import random
import ./bands { group_cells }
import ./plain
import ./samples

test "a proof matches the plain version, drawing only where it changes" (seed: u32) {
  var rng = random.new(seed)
  sheet = samples.any_sheet(edit rng)
  print = samples.any_blocky_print(edit rng, sheet, rng.below(6))
  order = samples.any_order(edit rng, print.stencils.size)
  packed = samples.banded(print)
  var colors: Colors = [[0; cell_size]; 3]
  for y in 0..sheet.height {
    scene = of_proof(packed, order, y / bands.band_rows)
    for left in 0..sheet.width by cell_size {
      place = bands.place_of(sheet, y % bands.band_rows, left / cell_size)
      if bands.has_bit(scene.changes(place / group_cells), place % group_cells) {
        var painter = Painter(scene)
        painter.move_to(place / group_cells, u64(1) << (place % group_cells))
        colors = painter.colors(place % group_cells)
      } else {
        for edit cell in colors { cell = [cell[cell_size - 1]; cell_size] }
      }

      for k in 0..min(cell_size, sheet.width - left) {
        expect [colors[0][k], colors[1][k], colors[2][k]]
          == plain.color_at(print, order, y * sheet.width + left + k)
      }
    }
  }
}
