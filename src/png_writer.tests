import random
import ./plain
import ./samples

test "a picture reads back the same, and a template makes no difference to its file" (seed: u32) {
  var rng = random.new(seed)
  sheet = samples.any_sheet(edit rng)
  var print = samples.any_blocky_print(edit rng, sheet, 4)
  print.stencils[3].ink = print.stencils[1].ink  // The one takes the place of the other.
  packed = samples.banded(print)
  var originals = List<Scene>()
  for band in 0..packed.bands.size { originals.push(scenes.of_proof(packed, [0, 1, 2], band)) }
  template = Template(sheet, originals)

  var whole = List<u8>(), spliced = List<u8>()
  var one = Encoder(sheet, template.code, bytes => whole.extend(bytes))
  var other = Encoder(sheet, template.code, bytes => spliced.extend(bytes))
  for band, strips in packed.bands {
    scene = scenes.of_proof(packed, [0, 3, 2], band)
    one.add_band(scene, bytes => whole.extend(bytes))
    changed = strips[1].differences(strips[3])
    other.add_changed_band(template, scene, changed, bytes => spliced.extend(bytes))
  }

  expect spliced == whole
  decoded = png.decode(whole)
  expect decoded.sheet == sheet and decoded.alpha is none
  for pixel in 0..sheet.area() {
    expect decoded.colors.map(plane => plane[pixel]) == plain.color_at(print, [0, 3, 2], pixel)
  }
}
