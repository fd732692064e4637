// Finds what's in the drawing but on no stencil. Two stencils that fall just short of each other
// leave a line of paper that no slip is blamed for, and only the drawing can say that it's a gap.
import masks
import ./bands { Band, Colors, Print, cell_size }

// The drawing's own paper, and a scanner's noise, differ from the print's paper by less than this.
const least_contrast = 64

// Returns those pixels of one cell, given the drawing's colors there.
pub inline fn in_cell(print: Print, band: Band, place: Size, wanted: Colors) -> u32 {
  var contrast = [u8(0); cell_size]
  for channel in 0..3 {
    (paper, cell) = (print.paper[channel], wanted[channel])
    for k in 0..cell_size {
      contrast[k] = max(contrast[k], max(cell[k], paper) - min(cell[k], paper))
    }
  }

  var pixels = masks.bitmask_x32(k => contrast[k] >= least_contrast)
  for stencil, strip in band {
    if pixels == 0 { break }
    if print.inks[stencil].opacity != 0 { pixels &= ~bands.inked_pixels(strip.cell(place)) }
  }

  pixels
}
