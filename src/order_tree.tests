import random
import ./ink { Ink, Stencil }
import ./picture { Sheet }
import ./plain
import ./samples

fn expect_plain_errors(print: Print, drawing: Picture) {
  rules = Rules(print.stencils.size, [[2, 0]])
  for pile in piles.find(print) {
    tree = OrderTree(print, drawing, rules, pile)
    var errors = List<Int>()
    for order in plain.permitted_orders(print.stencils.size, [[2, 0]]) {
      var node = root, error = 0
      for stencil in order {
        if pile.stencils.has(stencil) { node = tree.after(node, stencil) }
      }

      for run in pile.runs {
        for pixel in run.start..run.end { error += plain.error_at(print, drawing, order, pixel) }
      }

      expect tree.least_error(node) == error
      errors.push(error)
    }

    expect tree.least_error(root) == errors.min()
  }
}

test "each order's error matches the plain version" (seed: u32) {
  var rng = random.new(seed)
  sheet = Sheet { width: 1 + rng.below(60), height: 1 }
  print = samples.any_print(edit rng, sheet, 3 + rng.below(2))
  expect_plain_errors(print, samples.any_picture(edit rng, sheet))
}

test "the errors of a pile's batches are added up" {
  var rng = random.new(1)
  sheet = Sheet { width: batch_size + 7, height: 3 }
  var print = samples.any_print(edit rng, sheet, 3)
  for edit stencil in print.stencils {
    for edit value in stencil.coverage { value = u8(rng.below(256)) }
  }

  expect_plain_errors(print, samples.any_picture(edit rng, sheet))
}

test "an error can be too large for 32 bits" {
  sheet = Sheet { width: 300, height: 300 }
  full = List.filled(sheet.area(), u8(255))
  black = Stencil { ink: Ink { color: [0, 0, 0], opacity: 255 }, coverage: full }
  print = Print { sheet, paper: [255, 255, 255], stencils: [black] }
  white = Picture { sheet, channels: [full, full, full] }
  tree = OrderTree(print, white, Rules(1, []), piles.find(print)[0])
  expect tree.least_error(root) == 300 * 300 * 3 * 255 * 255
}
