// Draws the pictures that mark gaps and overlaps, in color on a pale gray background.
import ./ink
import ./picture { Color, Picture, Sheet }
import ./scans

pub const red: Color = [230, 0, 40]
pub const blue: Color = [0, 90, 230]

fn gray_picture(sheet: Sheet, take plane: List<u8>) -> Picture {
  Picture { sheet, channels: [plane, plane, plane] }
}

// Spreads a plane's values over the range between two grays.
simd fn rescale(edit plane: [u8], for_least: u8, for_most: u8) {
  for edit value in plane { value = ink.mix(for_least, for_most, value) }
}

simd fn mark_channel(edit plane: [u8], marks: [u8], value: u8) {
  require marks.size == plane.size

  for i in 0..plane.size {
    plane[i] = if marks[i] != 0 { value } else { plane[i] }
  }
}

fn mark(edit map: Picture, marks: [u8], color: Color) {
  for channel, edit plane in map.channels { mark_channel(edit plane, marks, color[channel]) }
}

pub fn of_gaps(printed: Picture, gaps: [u8], omissions: [u8]) -> Picture {
  var gray = scans.to_gray(printed.channels[0], printed.channels[1], printed.channels[2])
  rescale(edit gray, 150, 255)
  var map = gray_picture(printed.sheet, gray)
  mark(edit map, gaps, red)
  mark(edit map, omissions, blue)
  map
}

pub fn of_overlap(sheet: Sheet, coverage: [u8], overlap: [u8]) -> Picture {
  var gray = copy coverage
  rescale(edit gray, 255, 170)
  var map = gray_picture(sheet, gray)
  mark(edit map, overlap, red)
  map
}
