// Finds what's in the drawing but on no stencil. Two stencils that fall just short of each other
// leave a line of paper that no slip is blamed for, and only the drawing can say that it's a gap.
import ./bands { Mark, Marks, cell_size }
import ./ink { Print }
import ./picture { Color, Picture }
import ./piles { Pile }

// The drawing's own paper, and a scanner's noise, differ from the print's paper by less than this.
const least_contrast = 64

fn stands_out(color: Color, paper: Color) -> Bool {
  [0, 1, 2].any(channel => (Int(color[channel]) - paper[channel]).abs() >= least_contrast)
}

pub fn find(print: Print, drawing: Picture, all_piles: [Pile]) -> Marks {
  var marks = List<Mark>()
  for pile in all_piles {
    if pile.stencils.any(stencil => print.stencils[stencil].ink.opacity > 0) { continue }
    for run in pile.runs {
      for pixel in run.start..run.end {
        if not stands_out(drawing.color_at(pixel), print.paper) { continue }
        (x, y) = (pixel % print.sheet.width, pixel / print.sheet.width)
        place = bands.place_of(print.sheet, y, x / cell_size)
        marks.push(Mark { place, pixels: u32(1) << (x % cell_size) })
      }
    }
  }

  Marks.of(print.sheet, marks)
}
