// The plain version: slow and obvious answers, which call none of the program's functions.
import ./ink { Print }
import ./picture { Color }

pub fn color_at(print: Print, order: [Size], pixel: Int) -> Color {
  var color = print.paper
  for index in order {
    stencil = print.stencils[index]
    share = (F64(stencil.coverage[pixel]) * F64(stencil.ink.opacity) / 255.0).round() / 255.0
    for channel in 0..3 {
      mixed = F64(color[channel]) * (1.0 - share) + F64(stencil.ink.color[channel]) * share
      color[channel] = u8(mixed.round().to_int() else panic("a mix of two bytes is a byte"))
    }
  }

  color
}
