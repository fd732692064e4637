import random
import ./plain
import ./samples

test "a stencil's file has what was added, and keeps the margin's ink" (seed: u32) {
  var rng = random.new(seed)
  sheet = samples.any_sheet(edit rng)
  scanned = samples.any_blocky_print(edit rng, sheet, 2)
  var recut = copy scanned, drawing = samples.any_picture(edit rng, sheet)
  plain.erase(edit recut, edit drawing, samples.any_margin(edit rng, sheet))
  var expected = scanned.stencils[1].coverage.map(coverage => 255 - coverage)
  for _ in 0..20 {
    pixel = rng.below(sheet.area())
    (recut.stencils[1].coverage[pixel], expected[pixel]) = (255, 0)
  }

  resolution: Resolution? = each(none, samples.at_300_dpi)
  file = encode(samples.banded(recut), samples.banded(scanned), 1, resolution)
  expect png.read_header(file[16..29])
    == png.Header { sheet, depth: 8, color_type: :gray, is_interlaced: false }
  expect png.decode(file) == png.Decoded { sheet, colors: [expected], alpha: none, resolution }
}
