// Finds what's in the drawing but barely on any stencil. Two stencils that fall just short of each
// other leave a line of paper that no slip is blamed for, and only the drawing can say that it's a
// gap. Their soft edges may still put a trace of ink on it.
import masks
import ./bands { Band, Colors, Print, cell_size }
import ./ink { Ink }
import ./picture { Color }
import ./seams { least_loss }

// How much the drawing has to differ from the paper, in some channel, to count as colored.
pub type Contrast = Int where 1 <= it <= 255

// The drawing's own paper, and a scanner's noise, usually differ by less than this.
pub const default_contrast: Contrast = 64

inline fn apart(first: u8, second: u8) -> u8 { max(first, second) - min(first, second) }

// Returns the most that a solid layer of an ink changes any channel of the paper.
inline fn strength_of(of: Ink, paper: Color) -> u8 {
  var most = u8(0)
  for channel in 0..3 { most = max(most, apart(of.color[channel], paper[channel])) }

  ink.mix(0, most, of.opacity)
}

// Whether an ink shows too little for a bare seam in it to be marked.
pub fn is_pale(of: Ink, paper: Color, contrast: Contrast) -> Bool {
  claim result
    == (of.opacity != 0 and every channel in 0..3 {
      solid = ink.plainly_inked(paper[channel], of.color[channel], of.opacity, 255)
      (solid - paper[channel]).abs() < contrast
    })

  of.opacity != 0 and strength_of(of, paper) < contrast
}

// Returns those pixels of one cell, given the drawing's colors there. They have too little ink for
// a slip to open a gap, and much less than the drawing calls for.
pub inline fn in_cell(
  print: Print,
  band: Band,
  place: Size,
  wanted: Colors,
  contrast: Contrast,
) -> u32 {
  var lacking = [u8(0); cell_size], covered = [u8(0); cell_size]
  for channel in 0..3 {
    (paper, cell) = (print.paper[channel], wanted[channel])
    for k in 0..cell_size { lacking[k] = max(lacking[k], apart(cell[k], paper)) }
  }

  var pixels = masks.bitmask_x32(k => lacking[k] >= u8(contrast))
  for stencil, strip in band {
    if pixels == 0 { break }
    (of, cell) = (print.inks[stencil], strip.cell(place))
    if of.opacity == 0 or bands.inked_pixels(cell) == 0 { continue }
    strength = strength_of(of, print.paper)
    for k in 0..cell_size {
      covered[k] = ink.mix(covered[k], 255, cell[k])
      lacking[k] = lacking[k].saturating_sub(ink.mix(0, strength, cell[k]))
    }

    pixels = masks.bitmask_x32(k => (covered[k] < least_loss) & (lacking[k] >= u8(contrast)))
  }

  pixels
}
