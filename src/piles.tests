import random
import ./picture { Sheet }
import ./samples

fn expect_sorted(seed: u32, sheet: Sheet) {
  var rng = random.new(seed)
  print = samples.any_print(edit rng, sheet, 3)
  piles = find(print)
  expect Set.of(piles.map(pile => pile.stencils)).size == piles.size

  var visits = List.filled(sheet.area(), 0)
  for pile in piles {
    expect pile.stencils.is_sorted() and not pile.runs.is_empty()
    for run in pile.runs {
      for pixel in run.start..run.end {
        visits[pixel] += 1
        for index, stencil in print.stencils {
          expect pile.stencils.has(index) == (stencil.coverage[pixel] != 0)
        }
      }
    }
  }

  expect visits.all(count => count == 1)
}

test "each pixel is in one pile, that of its stencils" (seed: u32, width: u8) {
  expect_sorted(seed, Sheet { width: 1 + width % 40, height: 3 })
}

test "no pixel is lost at the end of a block" {
  expect_sorted(1, Sheet { width: block_size + each(-1, 0, 1), height: each(1, 3) })
}
