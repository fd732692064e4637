import random
import ./plain
import ./samples

test "two inks, worked by hand" {
  red = Stencil { ink: Ink { color: [200, 0, 0], opacity: 255 }, coverage: [0, 255, 255, 51] }
  blue = Stencil { ink: Ink { color: [0, 0, 100], opacity: 153 }, coverage: [0, 0, 255, 0] }
  sheet = Sheet { width: 4, height: 1 }
  print = Print { sheet, paper: [250, 240, 220], stencils: [red, blue] }
  red_first = print.proof([0, 1])
  expect red_first.color_at(0) == [250, 240, 220]
  expect red_first.color_at(1) == [200, 0, 0]
  expect red_first.color_at(2) == [80, 0, 60]      // The blue hides three fifths of the red.
  expect red_first.color_at(3) == [240, 192, 176]  // A soft edge has a fifth of the red.
  expect print.proof([1, 0]).color_at(2) == [200, 0, 0]
}

fn expect_plain_proof(seed: u32, sheet: Sheet, stencil_count: Size) {
  var rng = random.new(seed)
  print = samples.any_print(edit rng, sheet, stencil_count)
  order = samples.any_order(edit rng, stencil_count)
  picture = print.proof(order)
  for pixel in 0..sheet.area() {
    expect picture.color_at(pixel) == plain.color_at(print, order, pixel)
    if print.stencils.all(stencil => stencil.coverage[pixel] == 0) {
      expect picture.color_at(pixel) == print.paper
    }
  }
}

test "a proof matches the plain version" (seed: u32, width: u8, stencil_count: u8) {
  expect_plain_proof(seed, Sheet { width: 1 + width % 70, height: 2 }, stencil_count % 6)
}

test "a proof of more than one band matches the plain version" {
  expect_plain_proof(1, Sheet { width: band_size + each(-1, 0, 1, 45), height: 1 }, 3)
}
