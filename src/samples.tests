// Generated prints, for the tests of several modules.
import random
import ./ink { Ink, Print, Stencil }
import ./picture { Color, Picture, Sheet }

pub fn any_color(edit rng: random.Rng) -> Color {
  [u8(rng.below(256)), u8(rng.below(256)), u8(rng.below(256))]
}

// Returns stretches of bare, solid and shaded pixels.
pub fn any_plane(edit rng: random.Rng, sheet: Sheet) -> List<u8> {
  var plane = List<u8>()
  bare_odds = 1 + rng.below(12)
  while plane.size < sheet.area() {
    kind = rng.below(3 + bare_odds)
    for _ in 0..=rng.below(6) {
      plane.push(if kind == 0 { u8(rng.below(256)) } else if kind < 3 { 255 } else { 0 })
    }
  }

  plane.truncate(sheet.area())
  plane
}

pub fn any_picture(edit rng: random.Rng, sheet: Sheet) -> Picture {
  red = any_plane(edit rng, sheet)
  green = any_plane(edit rng, sheet)
  Picture { sheet, channels: [red, green, any_plane(edit rng, sheet)] }
}

pub fn any_print(edit rng: random.Rng, sheet: Sheet, stencil_count: Size) -> Print {
  var stencils = List<Stencil>()
  for _ in 0..stencil_count {
    opacity = match rng.below(8) {
      0 => 0
      1 | 2 => 255
      else => rng.below(256)
    }

    ink = Ink { color: any_color(edit rng), opacity: u8(opacity) }
    stencils.push(Stencil { ink, coverage: any_plane(edit rng, sheet) })
  }

  Print { sheet, paper: any_color(edit rng), stencils }
}

pub fn any_order(edit rng: random.Rng, stencil_count: Size) -> List<Size> {
  var order: List<Size> = List.filled_by(stencil_count, i => i)
  rng.shuffle(edit order)
  order
}

// These may contradict each other.
pub fn any_sequences(edit rng: random.Rng, stencil_count: Size) -> List<List<Size>> {
  var sequences = List<List<Size>>()
  for _ in 0..rng.below(4) {
    var sequence = any_order(edit rng, stencil_count)
    sequence.truncate(2 + rng.below(2))
    sequences.push(sequence)
  }

  sequences
}
