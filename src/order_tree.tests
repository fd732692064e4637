import random
import ./ink { Ink }
import ./omissions { default_contrast }
import ./picture { Picture, Sheet }
import ./plain { Stencil }
import ./samples

// Returns a tree's bound before each stencil of an order is printed, and after the last.
fn bounds_along(tree: OrderTree, pile: Pile, order: [Size]) -> List<Int> {
  var rises = List.filled(order.size, 0), row = root
  var bounds: List<Int> = [tree.start(edit rises)]
  for step, stencil in order {
    bounds.push(bounds[step] + rises[stencil])
    if pile.stencils.find(stencil) is some(member) {
      tree.follow(proof_only(order[..step]), member, edit row, edit rises)
    }
  }

  bounds
}

fn expect_plain_errors(print: plain.Print, drawing: Picture) {
  (count, banded) = (print.stencils.size, samples.banded(print))
  orders = plain.permitted_orders(count, [[2, 0]])
  var totals = List.filled(orders.size, 0)
  for pile in piles.survey_of(banded, drawing, default_contrast).piles {
    tree = OrderTree(banded, Rules(count, [[2, 0]]), pile)
    bounds = orders.map(order => bounds_along(tree, pile, order))
    untabled = OrderTree(banded, Rules(count, [[2, 0]]), pile, widest: 0)
    expect bounds == orders.map(order => bounds_along(untabled, pile, order))
    for index, along in bounds {
      expect along.is_sorted()
      totals[index] += along[count]
    }

    expect bounds[0][0] == bounds.map(along => along[count]).min()
  }

  expect totals == orders.map(order => plain.error(print, drawing, order))
}

test "each order's error matches the plain version" (seed: u32) {
  var rng = random.new(seed)
  sheet = Sheet { width: 1 + rng.below(60), height: 1 }
  print = samples.any_print(edit rng, sheet, 3 + rng.below(3))
  expect_plain_errors(print, samples.any_picture(edit rng, sheet))
}

test "the errors of a pile's batches are added up" {
  var rng = random.new(1)
  sheet = Sheet { width: 1031, height: 3 }
  var print = samples.any_print(edit rng, sheet, 3)
  for edit stencil in print.stencils {
    for edit value in stencil.coverage { value = u8(rng.below(256)) }
  }

  expect_plain_errors(print, samples.any_picture(edit rng, sheet))
}

test "an error can be too large for 32 bits" {
  sheet = Sheet { width: 2048, height: 44 }
  (full, coverage) = (List.filled(sheet.area(), u8(255)), each(254, 255))
  black = Stencil {
    ink: Ink { color: [0, 0, 0], opacity: 255 },
    coverage: List.filled(sheet.area(), u8(coverage)),
  }

  print = samples.banded(plain.Print { sheet, paper: [255, 255, 255], stencils: [black] })
  white = Picture { sheet, channels: [full, full, full] }
  pile = piles.survey_of(print, white, default_contrast).piles[0]
  tree = OrderTree(print, Rules(1, []), pile)
  expect bounds_along(tree, pile, [0])[0] == sheet.area() * 3 * coverage * coverage
}
