import random
import ./ink { Ink }
import ./omissions { default_contrast }
import ./picture { Picture, Sheet }
import ./plain { Stencil }
import ./samples

fn best_of(
  print: plain.Print,
  drawing: Picture,
  sequences: [List<Size>],
  count: Size,
  budget: Int = first_budget,
) -> List<Proposal> {
  (banded, rules) = (samples.banded(print), Rules(print.stencils.size, sequences))
  best_orders(banded, rules, piles.survey_of(banded, drawing, default_contrast), count, budget)
}

test "the search agrees with proofing every permitted order" (seed: u32) {
  var rng = random.new(seed)
  sheet = Sheet { width: 1 + rng.below(30), height: 1 }
  print = samples.any_print(edit rng, sheet, 1 + rng.below(5))
  drawing = samples.any_picture(edit rng, sheet)
  sequences = samples.any_sequences(edit rng, print.stencils.size)
  expected = plain.ranking(print, drawing, sequences)
  if expected.is_empty() {
    expect best_of(print, drawing, sequences, 1) fails sequence.Contradiction { .. }
    return
  }

  for count in [1, 3, 200] {
    found = best_of(print, drawing, sequences, count)
    expect found.map(proposal => (proposal.error, proposal.order)) == expected.first_items(count)
  }
}

test "it agrees on deep piles, however soon they get trees" (seed: u32) {
  var rng = random.new(seed)
  sheet = Sheet { width: 1 + rng.below(2), height: 1 + rng.below(8) }
  var print = samples.any_print(edit rng, sheet, 5 + rng.below(2))
  for edit stencil in print.stencils {
    for edit value in stencil.coverage { value = [0, 255, 255, u8(rng.below(256))][rng.below(4)] }
  }

  drawing = if rng.below(2) == 0 {
    samples.any_picture(edit rng, sheet)
  } else {
    print.proof(samples.any_order(edit rng, print.stencils.size))
  }

  expected = plain.ranking(print, drawing, [[3, 1]])
  for budget in [1, 12, first_budget] {
    found = best_of(print, drawing, [[3, 1]], 3, budget)
    expect found.map(proposal => (proposal.error, proposal.order)) == expected.first_items(3)
  }
}

test "a drawing that's a proof is matched exactly" (seed: u32) {
  var rng = random.new(seed)
  print = samples.any_print(edit rng, Sheet { width: 40, height: 1 }, 7)
  drawing = print.proof(samples.any_order(edit rng, 7))
  best = best_of(print, drawing, [], 1)[0]
  expect best.error == 0 and print.proof(best.order) == drawing
}

// Returns a print of one row, which has as many stencils as pixels.
fn row_print(size: Size, is_inked: fn(Int, Int) -> Bool) -> plain.Print {
  stencils = List.filled_by(size, stencil => Stencil {
    ink: Ink { color: [u8(stencil), 0, 0], opacity: 200 },
    coverage: List.filled_by(size, pixel => if is_inked(stencil, pixel) { u8(255) } else { 0 }),
  })

  plain.Print { sheet: Sheet { width: size, height: 1 }, paper: [255, 255, 255], stencils }
}

test "many stencils that never overlap have one order" {
  print = row_print(70, (stencil, pixel) => stencil == pixel)
  found = best_of(print, print.proof([]), [], 3)
  expect found.size == 1 and found[0].order.size == 70 and found[0].order.is_sorted()
}

test "many stencils in a required sequence have one order" {
  print = row_print(70, (_, _) => true)
  backward: List<Size> = List.filled_by(70, i => 69 - i)
  found = best_of(print, print.proof([]), [backward], 3)
  expect found.size == 1 and found[0].order == backward
}

test "a mark on every stencil is scored without trying all of its orders" {
  var print = row_print(16, (stencil, pixel) => 0 <= stencil - pixel <= 1)
  print.sheet = Sheet { width: 1, height: 16 }
  for index, edit stencil in print.stencils {
    stencil.ink.color[1] = u8(index % 2 * 200)
    stencil.coverage[15] = 255
  }

  backward: List<Size> = List.filled_by(16, i => 15 - i)
  expect best_of(print, print.proof(backward), [], 1) == [Proposal { order: backward, error: 0 }]
}

test "forty colors that only overlap a key stencil are ordered at once" {
  print = row_print(41, (stencil, pixel) => stencil == pixel or stencil == 40)
  listed: List<Size> = List.filled_by(41, i => i)
  key_last: List<List<Size>> = List.filled_by(40, color => [color, 40])
  found = best_of(print, print.proof(listed), each([], key_last), 3)
  expect found[0] == Proposal { order: listed, error: 0 }
}

// Returns pairs of stencils, with the one that `order` prints first on the left. Most pairs have
// one of a few stencils that, like a ground or a key, meet many others.
fn any_pairs(edit rng: random.Rng, order: [Size]) -> List<List<Size>> {
  hubs = List.filled_by(1 + rng.below(3), _ => rng.below(order.size))
  var pairs = List<List<Size>>()
  for later in 0..order.size {
    for earlier in 0..later {
      is_paired = if hubs.has(earlier) or hubs.has(later) {
        rng.below(4) != 0
      } else {
        rng.below(4 * order.size) == 0
      }

      if is_paired { pairs.push([order[earlier], order[later]]) }
    }
  }

  pairs
}

// There's nothing to weigh up in such a print, however it's listed. The runners-up each reverse a
// pair or two, so there's time to follow an order to its end for every pair.
test "if the drawing or the sequences settle each overlap, the search takes few steps" (seed: u32) {
  var rng = random.new(seed)
  count = 20 + rng.below(21)
  order = samples.any_order(edit rng, count)
  pairs = any_pairs(edit rng, order)
  sequenced_share = rng.below(3)
  sequences = pairs.filter(_ => rng.below(2) < sequenced_share)

  // Each pair overlaps in a row of its own.
  stencils = List.filled_by(count, stencil => Stencil {
    ink: Ink { color: samples.any_color(edit rng), opacity: 200 },
    coverage: pairs.map(pair => if pair.has(stencil) { u8(255) } else { 0 }),
  })

  sheet = Sheet { width: 1, height: pairs.size }
  print = plain.Print { sheet, paper: samples.paper, stencils }
  (banded, rules) = (samples.banded(print), Rules(count, sequences))
  survey = piles.survey_of(banded, print.proof(order), default_contrast)
  var forest = Forest(banded, rules), waiting = deferred_of(banded, survey)
  forest.add_trees(edit waiting, 0)
  expect forest.search(3, none, count.pow(3)) is some(found) and found.proposals[0].error == 0
}
