import random
import ./piles
import ./plain
import ./samples
import ./search

// Returns the stencils that a print's report says may hide gaps. They're printed in their own
// order.
fn named_as_hiding(print: plain.Print) -> List<Size> {
  order: List<Size> = List.filled_by(print.stencils.size, stencil => stencil)
  job = samples.job_of(print, [order])
  survey = piles.survey_of(job.print, print.proof([]), job.contrast)
  proofs = Proofs(job, survey, search.best_orders(job.print, job.rules, survey, 1))
  text = Report(job, proofs, gaps.find(job.print, order, job.slip)).describe()
  names = text.cut_text("nearly all of the print: ").1 else return []
  names.lines()[0].split_text(", ").map(name => name.to_int() else panic("{name} isn't a stencil"))
}

fn any_kind_of_print(edit rng: random.Rng, stencil_count: Size) -> plain.Print {
  sheet = samples.any_sheet(edit rng)
  if rng.below(2) == 0 { return samples.any_print(edit rng, sheet, stencil_count) }
  samples.any_blocky_print(edit rng, sheet, stencil_count)
}

test "no ground or varnish over the whole sheet goes unnamed, however faint its ink" (seed: u32) {
  var rng = random.new(seed)
  var print = any_kind_of_print(edit rng, 3 + rng.below(2))
  for edit stencil in print.stencils { stencil.ink.opacity = u8(1 + rng.below(1 << rng.below(8))) }
  coat = rng.below(print.stencils.size)
  print.stencils[coat].coverage.fill(255)
  expect named_as_hiding(print).has(coat)
}

test "the stencils that may hide gaps are those that the plain version names" (seed: u32) {
  var rng = random.new(seed)
  var print = any_kind_of_print(edit rng, 2 + rng.below(4))

  // One stencil is close to both limits: three quarters of a pixel, and nine tenths of the print.
  (coat, level) = (rng.below(print.stencils.size), [u8(191), 192, 255, 255][rng.below(4)])
  covered = List
    .filled_by(print.sheet.area(), pixel => pixel)
    .filter(pixel => print.stencils.any(one => one.ink.opacity != 0 and one.coverage[pixel] >= 192))
  print.stencils[coat].coverage.fill(0)
  for pixel in covered.first_items(covered.size * 9 / 10 + rng.below(2)) {
    print.stencils[coat].coverage[pixel] = level
  }

  expect named_as_hiding(print) == plain.coats(print)
}
