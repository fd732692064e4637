import random
import ./plain
import ./png
import ./samples

test "the files of other orders and of slips match the plain version" (seed: u32) {
  var rng = random.new(seed)
  sheet = samples.any_sheet(edit rng)
  var print = samples.any_blocky_print(edit rng, sheet, 4)
  loaded = samples.job_of(print)
  drawing = samples.any_picture(edit rng, sheet)
  survey = piles.survey_of(loaded.print, drawing, loaded.contrast)
  proofs = Proofs(loaded, survey, search.best_orders(loaded.print, loaded.rules, survey, 2))
  for rank, proposal in proofs.proposals {
    var file = List<u8>()
    _ = proofs.write(rank, bytes => file.extend(bytes))
    expect png.decode(file).colors == print.proof(proposal.order).channels[..]
  }

  slip = Slip { right: [-32, 32, rng.below(81) - 40][rng.below(3)], down: rng.below(3) - 1 }
  print.stencils[1].coverage = plain.moved(print, 1, slip.right, slip.down)
  var slipped = List<u8>()
  _ = proofs.write_slip(1, slip, bytes => slipped.extend(bytes))
  expect png.decode(slipped).colors == print.proof(proofs.best_order()).channels[..]
}
