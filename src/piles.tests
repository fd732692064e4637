import random
import ./bands { Marks }
import ./crowding
import ./picture { Sheet }
import ./plain
import ./samples

fn total_error(print: Print, all_piles: [Pile], order: [Size]) -> Int {
  expect Set.of(all_piles.map(pile => pile.stencils)).size == all_piles.size
  all_piles.sum(pile => {
    expect pile.stencils.is_sorted()
    members: List<Size> = order.filter_map(stencil => pile.stencils.find(stencil))
    (tree, leaves) = Tree.of(members.size, [members])
    pile.errors(print, tree)[leaves[0]]
  })
}

fn expect_sorted(print: plain.Print, edit rng: random.Rng) {
  drawing = samples.any_picture(edit rng, print.sheet)
  order = samples.any_order(edit rng, print.stencils.size)
  (banded, error) = (samples.banded(print), plain.error(print, drawing, order))
  contrast = samples.any_contrast(edit rng)
  survey = survey_of(banded, drawing, contrast)
  expect total_error(banded, survey.piles, order) == error

  var deep = List<read Pile>()
  for pile in survey.piles {
    if not pile.is_shallow() { deep.push(pile) }
  }

  (shallow, sorted) = (survey.piles.filter(pile => pile.is_shallow()), sort_pixels(banded, deep))
  expect total_error(banded, shallow, order) + total_error(banded, sorted.piles, order) == error

  var inking = List<List<Size>>(), omitted = List<Int>()
  for pixel in 0..print.sheet.area() {
    inking.push(order.sorted().filter(index => print.stencils[index].coverage[pixel] != 0))
    if plain.is_omitted(print, drawing, pixel, contrast) { omitted.push(pixel) }
  }

  // A cell that runs off the sheet has bare pixels, even if the print has none.
  expect sorted.piles.all(pile => pile.stencils.is_empty() or inking.has(pile.stencils))
  expect samples.marked(Marks.of(print.sheet, survey.omissions), print.sheet.width) == omitted

  // Three stencils have six orders.
  crowd = crowding.find(banded, Rules.none_for(order.size), 5)
  expect crowd.map(found => (found.y * print.sheet.width + found.x, found.stencil_count))
    == inking.find_where(stencils => stencils.size >= 3).map(pixel => (pixel, inking[pixel].size))
}

test "each pixel counts once, in a pile that has its stencils" (seed: u32, width: u8) {
  var rng = random.new(seed)
  sheet = Sheet { width: 1 + width % 40, height: 3 }
  expect_sorted(samples.any_print(edit rng, sheet, 3 + rng.below(4)), edit rng)
}

test "so it does among solid cells, and at the ends of groups and bands" (seed: u32) {
  var rng = random.new(seed)
  sheet = samples.any_sheet(edit rng)
  expect_sorted(samples.any_blocky_print(edit rng, sheet, 1 + rng.below(12)), edit rng)
}
