import random
import ./picture { Sheet }
import ./ink { Ink }
import ./plain { Stencil }
import ./samples

fn recut_of(print: plain.Print, order: [Size], slip: Side, fixed: [Bool], limit: u8) -> Print {
  original = samples.banded(print)
  Terms { original, order, limit }.recut(slip, gaps.find(original, order, slip).overlaps, fixed)
}

// Returns the pixels that red and blue gain in one row of the strip, and the gap pixels left.
fn recut_row(print: plain.Print, limit: u8, is_red_fixed: Bool = false) -> (List<List<Int>>, Int) {
  recut = recut_of(print, [0, 1], 2, [is_red_fixed, false], limit)
  gains = List.filled_by(2, stencil => {
    samples.marked(additions(samples.banded(print), recut, stencil), 40).filter(pixel => pixel < 40)
  })

  (gains, gaps.find(recut, [0, 1], 2).marks.count())
}

test "an overlap is cut just when it shows by no more than the limit" {
  print = samples.red_and_blue(19, 20, 39)
  expect recut_row(print, 51) == ([[20, 21], []], 0)
  expect recut_row(print, 50) == ([[], []], 40)
}

test "a fixed stencil isn't extended, and no other is in its place" {
  expect recut_row(samples.red_and_blue(19, 20, 39), 255, is_red_fixed: true) == ([[], []], 40)
}

test "an overlap stops at the far side of a thin line, and doesn't fill a bare one" {
  var thin = samples.red_and_blue(19, 20, 20)
  thin.stencils[1].ink.opacity = 255
  expect recut_row(thin, each(0, 255)) == ([[20], []], 0)
  expect recut_row(samples.red_and_blue(18, 21, 39), 255) == ([[], []], 0)
}

fn expect_plain_recut(edit rng: random.Rng, print: plain.Print, slip: Side) {
  order = samples.any_order(edit rng, print.stencils.size)
  fixed = order.map(_ => rng.below(5) == 0)
  limit = samples.any_limit(edit rng)
  (recut, expected) =
    (recut_of(print, order, slip, fixed, limit), plain.recut(print, order, slip, fixed, limit))
  expect recut == samples.banded(expected)
  for stencil in order {
    (before, after) = (print.stencils[stencil].coverage, expected.stencils[stencil].coverage)
    expect samples.marked(additions(samples.banded(print), recut, stencil), print.sheet.width)
      == List.filled_by(before.size, pixel => pixel).filter(pixel => before[pixel] != after[pixel])
  }
}

test "a recut matches the plain version" (seed: u32) {
  var rng = random.new(seed)
  sheet = Sheet { width: 1 + rng.below(12), height: 1 + rng.below(6) }
  print = samples.any_print(edit rng, sheet, 1 + seed % 5)
  expect_plain_recut(edit rng, print, 1 + seed % 3)
}

test "it matches it across cells, groups and bands" (seed: u32) {
  var rng = random.new(seed)
  (width, height) = [(2100, 1), (3, 70), (130, 2)][rng.below(3)]
  print = samples.any_print_with_seam(edit rng, Sheet { width, height }, 3)
  expect_plain_recut(edit rng, print, 1 + seed % 2)
}

test "at 255, with no stencil fixed, no gap is left" (seed: u32) {
  var rng = random.new(seed)
  (sheet, count, slip) = (samples.any_sheet(edit rng), 2 + rng.below(5), 1 + rng.below(4))
  (print, order) = (samples.any_print(edit rng, sheet, count), samples.any_order(edit rng, count))
  recut = recut_of(print, order, slip, List.filled(count, false), 255)
  expect gaps.find(recut, order, slip).marks.count() == 0
}

test "an overlap that gains a pixel in each round goes on through cells and bands" {
  sheet = each(Sheet { width: 200, height: 1 }, Sheet { width: 1, height: 200 })
  start = each(0, 199)
  ink = Ink { color: [0, 0, 0], opacity: 255 }

  // The first stencil has one pixel, among the alternating tints of two that are fixed.
  stencils = [
    Stencil { ink, coverage: List.filled_by(200, at => if at == start { u8(255) } else { 0 }) },
    Stencil { ink, coverage: List.filled_by(200, at => u8(at % 2 * 200)) },
    Stencil { ink, coverage: List.filled_by(200, at => u8((at + 1) % 2 * 200)) },
  ]

  var print = plain.Print { sheet, paper: samples.paper, stencils }
  recut = recut_of(print, [0, 1, 2], 1, [false, true, true], 255)
  print.stencils[0].coverage = List.filled(200, 255)
  expect recut == samples.banded(print)
}
