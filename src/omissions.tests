import random
import ./ink { Ink }
import ./picture { Color, Picture, Sheet }
import ./piles
import ./plain { Stencil }
import ./gaps
import ./samples

// Returns an ink that's at least halfway across the scale from the paper, in some channel.
fn any_bold_ink(edit rng: random.Rng, paper: Color) -> Ink {
  var color = samples.any_color(edit rng)
  channel = rng.below(3)
  color[channel] = if paper[channel] < 128 { 255 } else { 0 }
  Ink { color, opacity: 255 }
}

// Returns a row in which two inks should meet in the middle. Each falls short of it by so many
// quarters of a pixel, and fades out over `blur` pixels.
fn seam(paper: Color, inks: [Ink; 2], shortfalls: [Int; 2], blur: Int) -> plain.Print {
  stencils = List.filled_by(2, side => Stencil {
    ink: inks[side],
    coverage: List.filled_by(64, x => {
      inside = (if side == 0 { 126 - 4 * x } else { 4 * x - 126 }) - shortfalls[side]
      u8((255 * (inside + 2 * blur) / (4 * blur)).clamp(0, 255))
    }),
  })

  plain.Print { sheet: Sheet { width: 64, height: 1 }, paper, stencils }
}

fn omitted(
  print: plain.Print,
  drawing: Picture,
  contrast: Contrast = default_contrast,
) -> List<bands.Mark> {
  piles.survey_of(samples.banded(print), drawing, contrast).omissions
}

test "two bold inks that should meet, but don't overlap, never pass as sound" (seed: u32) {
  var rng = random.new(seed)
  paper = samples.any_color(edit rng)
  inks = [any_bold_ink(edit rng, paper), any_bold_ink(edit rng, paper)]
  drawing = seam(paper, inks, [0, 0], 1).proof([0, 1])
  (blur, first) = (1 + rng.below(6), rng.below(16))
  for second in 0..32 {
    print = seam(paper, inks, [first, second], blur)

    // A slip that's shorter than the blur may hardly show.
    opened = gaps.find(samples.banded(print), [0, 1], blur + 1).marks
    expect opened.count() > 0 or not omitted(print, drawing).is_empty()
  }
}

test "a print that matches its drawing omits nothing, however faint its shading" (seed: u32) {
  var rng = random.new(seed)
  var print = samples.any_print(edit rng, Sheet { width: 40, height: 3 }, 1 + rng.below(6))
  fading = u8(1 + rng.below(8))
  for edit stencil in print.stencils {
    for edit value in stencil.coverage { value /= fading }
  }

  drawing = print.proof(samples.any_order(edit rng, print.stencils.size))
  expect omitted(print, drawing).is_empty()
}

test "an ink is pale by what a solid layer does to the paper" {
  white: Color = [255, 255, 255]
  rose: Color = [255, 215, 226]
  expect is_pale(Ink { color: rose, opacity: 255 }, white, 41)
  expect not is_pale(Ink { color: rose, opacity: 255 }, white, 40)
  expect is_pale(Ink { color: white, opacity: 255 }, white, 1)
  expect is_pale(Ink { color: [0, 0, 0], opacity: 63 }, white, 64)
  expect not is_pale(Ink { color: [0, 0, 0], opacity: 64 }, white, 64)
  expect not is_pale(Ink { color: rose, opacity: 0 }, white, 64)
}

test "a bare seam in an ink is marked, or else the ink is called pale" (seed: u32) {
  var rng = random.new(seed)
  paper = samples.any_color(edit rng)
  inks = [Ink { color: samples.any_color(edit rng), opacity: u8(1 + rng.below(255)) }; 2]
  (print, drawing) = (seam(paper, inks, [4, 4], 1), seam(paper, inks, [0, 0], 1).proof([0, 1]))
  for contrast in 1..=255 {
    expect omitted(print, drawing, contrast).is_empty() == is_pale(inks[0], paper, contrast)
  }
}
