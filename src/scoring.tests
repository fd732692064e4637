import random
import ./picture { Sheet }
import ./plain
import ./samples

fn cell_of(plane: [u8], index: Int) -> Cell {
  var cell = [u8(0); cell_size]
  cell.copy_from(plane.chunk(index, cell_size))
  cell
}

test "the errors of some orders match the plain version, over several batches" (seed: u32) {
  var rng = random.new(seed)
  (cell_count, count) = (1 + rng.below(batch_size + 3), 1 + rng.below(4))
  sheet = Sheet { width: cell_count * cell_size, height: 1 }
  print = samples.any_print(edit rng, sheet, count)
  drawing = samples.any_picture(edit rng, sheet)
  var coverage = List<Cell>(), wanted = List<Colors>()
  for stencil in print.stencils {
    for index in 0..cell_count { coverage.push(cell_of(stencil.coverage, index)) }
  }

  for index in 0..cell_count {
    [red, green, blue] = drawing.channels
    wanted.push([cell_of(red, index), cell_of(green, index), cell_of(blue, index)])
  }

  orders = Set.of(List.filled_by(4, _ => samples.any_order(edit rng, count))).keys()
  (tree, leaves) = Tree.of(count, orders)
  var errors = List.filled(tree.nodes.size, 0)
  palette = Palette { paper: print.paper, inks: print.stencils.map(stencil => stencil.ink) }
  Scorer { palette, tree }.add_cells(coverage, wanted, proof_only([]), edit errors)
  for index, order in orders {
    expect errors[leaves[index]] == plain.error(print, drawing, order)
  }
}
