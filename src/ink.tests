import random
import ./bands { band_rows, cell_size }
import ./picture { Picture, Sheet }
import ./plain { Print, Stencil }
import ./samples
import ./scenes

// The sheet has to be one group wide.
fn proof(print: Print, order: [Size]) -> Picture {
  banded = samples.banded(print)
  var image = Picture { sheet: print.sheet, channels: [[], [], []] }
  for y in 0..print.sheet.height {
    scene = scenes.of_proof(banded, order, y / band_rows)
    var painter = scenes.Painter(scene)
    painter.move_to(y % band_rows, ~0)
    for x in 0..print.sheet.width by cell_size {
      for channel, cell in painter.colors(x / cell_size) {
        image.channels[channel].extend(cell.first_items(print.sheet.width - x))
      }
    }
  }

  image
}

test "two inks, worked by hand" {
  red = Stencil { ink: Ink { color: [200, 0, 0], opacity: 255 }, coverage: [0, 255, 255, 51] }
  blue = Stencil { ink: Ink { color: [0, 0, 100], opacity: 153 }, coverage: [0, 0, 255, 0] }
  sheet = Sheet { width: 4, height: 1 }
  print = Print { sheet, paper: [250, 240, 220], stencils: [red, blue] }
  red_first = proof(print, [0, 1])
  expect red_first.color_at(0) == [250, 240, 220]
  expect red_first.color_at(1) == [200, 0, 0]
  expect red_first.color_at(2) == [80, 0, 60]      // The blue hides three fifths of the red.
  expect red_first.color_at(3) == [240, 192, 176]  // A soft edge has a fifth of the red.
  expect proof(print, [1, 0]).color_at(2) == [200, 0, 0]
}

fn expect_plain_proof(seed: u32, sheet: Sheet, stencil_count: Size) {
  var rng = random.new(seed)
  print = samples.any_print(edit rng, sheet, stencil_count)
  order = samples.any_order(edit rng, stencil_count)
  picture = proof(print, order)
  for pixel in 0..sheet.area() {
    expect picture.color_at(pixel) == plain.color_at(print, order, pixel)
    if print.stencils.all(stencil => stencil.coverage[pixel] == 0) {
      expect picture.color_at(pixel) == print.paper
    }
  }
}

test "a proof matches the plain version" (seed: u32, width: u8, stencil_count: u8) {
  expect_plain_proof(seed, Sheet { width: 1 + width % 70, height: 2 }, stencil_count % 6)
}

test "a proof of more than one band matches the plain version" {
  expect_plain_proof(1, Sheet { width: 250, height: band_rows + each(-1, 0, 1, 45) }, 3)
}
