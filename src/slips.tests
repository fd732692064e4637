import random
import ./ink { Ink }
import ./plain
import ./samples
import ./scans

test "each slip within the distance is listed once, after the one that leads to it" {
  (distance, count) = each((1, 4), (2, 12), (3, 28), (5, 80))
  slips = up_to(distance, Sheet { width: 9, height: 9 })
  expect slips.size == count and Set.of(slips).size == count

  var way: List<Slip> = [Slip { right: 0, down: 0 }]
  for slip in slips {
    way.truncate(slip.steps())
    expect way.last() == slip.step_back()
    way.push(slip)
  }
}

test "a stencil is never moved right off the sheet" {
  expect up_to(1_000_000, Sheet { width: 2, height: 1 }).map(slip => "{slip}")
    == ["1 left", "1 right"]
  expect up_to(2, Sheet { width: 1, height: 1 }).is_empty()
}

fn Slip.move(self, sheet: Sheet, coverage: [u8]) -> List<u8> {
  blank = Ink { color: samples.paper, opacity: 0 }
  print = bands.Print(sheet, samples.paper, [blank], [scans.to_strips(sheet, coverage)])
  strip = @moved(print, 0, 0)
  List.filled_by(
    sheet.area(),
    pixel => strip.cell(pixel / sheet.width * group_cells)[pixel % sheet.width],
  )
}

test "a stencil that has slipped leaves no ink where it came from" {
  sheet = Sheet { width: 3, height: 2 }
  expect Slip { right: 1, down: 0 }.move(sheet, [1, 2, 3, 4, 5, 6]) == [0, 1, 2, 0, 4, 5]
  expect Slip { right: -1, down: 1 }.move(sheet, [1, 2, 3, 4, 5, 6]) == [0, 0, 0, 2, 3, 0]
  expect Slip { right: 0, down: -1 }.move(sheet, [1, 2, 3, 4, 5, 6]) == [4, 5, 6, 0, 0, 0]
}

expect "{Slip { right: 2, down: -1 }}" == "2 right, 1 up"

test "a stencil moves across cells, groups and bands" (seed: u32) {
  var rng = random.new(seed)
  sheet = samples.any_sheet(edit rng)
  dense = samples.any_blocky_print(edit rng, sheet, 1)
  slip = Slip { right: rng.below(141) - 70, down: rng.below(7) - 3 }
  expected = plain.moved(dense, 0, slip.right, slip.down)
  print = samples.banded(dense)
  for band, strip in scans.to_strips(sheet, expected) { expect slip.moved(print, 0, band) == strip }
}
