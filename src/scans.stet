// Turns decoded files into what a print is made of.
import ./ink
import ./picture { Color, Picture }
import ./png { Decoded }

// The gray levels at which a scan shows no ink and solid ink. Either may be the lighter.
pub data Levels { blank: u8, solid: u8 } where blank != solid

fn Levels.coverage_of(self, gray: u8) -> u8 {
  // A scanner's noise beyond the blank level never prints.
  claim if @solid < @blank <= gray or gray <= @blank < @solid { result == 0 }

  span = Int(@solid) - @blank
  progress = ((Int(gray) - @blank) * span.sign()).clamp(0, span.abs())
  u8((progress * 255 + span.abs() / 2) / span.abs())
}

// Uses the weights of ITU-R BT.601, which leave a gray as it is.
pub simd fn to_gray(red: [u8], green: [u8], blue: [u8]) -> List<u8> {
  require green.size == red.size, blue.size == red.size

  var gray = List.filled(red.size, u8(0))
  for i in 0..red.size {
    gray[i] = u8((77 * u16(red[i]) + 150 * u16(green[i]) + 29 * u16(blue[i]) + 128) >> 8)
  }

  gray
}

// A scan has no ink where it's transparent.
pub fn to_coverage(scan: Decoded, levels: Levels) -> List<u8> {
  var plane = if scan.colors is [red, green, blue] {
    to_gray(red, green, blue)
  } else {
    copy scan.colors[0]
  }

  coverages = List.filled_by(256, gray => levels.coverage_of(u8(gray)))
  for edit value in plane { value = coverages[value] }
  if scan.alpha is some(alpha) {
    for pixel, edit value in plane { value = ink.mix(0, value, alpha[pixel]) }
  }

  plane
}

// A drawing shows the paper where it's transparent.
pub fn to_drawing(scan: Decoded, paper: Color) -> Picture {
  var drawing = Picture { sheet: scan.sheet, channels: [[], [], []] }
  for channel, edit plane in drawing.channels {
    plane = scan.colors[if scan.colors.size == 1 { 0 } else { channel }]
    if scan.alpha is some(alpha) {
      for pixel, edit value in plane { value = ink.mix(paper[channel], value, alpha[pixel]) }
    }
  }

  drawing
}
