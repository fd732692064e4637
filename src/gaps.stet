// Finds where slips would open gaps in a print, and which stencils should grow to close them.
import parallel
import ./ink { Print }
import ./picture { Side, Window }
import ./seams { Seam, tile_side }
import ./slips { Slip }

// `marks` is a plane that's 1 where a stencil needs more overlap, or is empty if it needs none.
// `under` has the later stencils that the overlap would lie beneath.
pub data Overlap { marks: List<u8> = [], under: Set<Size> = Set() }

pub data WorstSlip { slip: Slip, gap_count: Int }

// `marks` is a plane that's 1 where some slip opens a gap. The lists have an item for each stencil.
pub data Gaps { marks: List<u8>, overlaps: List<Overlap>, worst_slips: List<WorstSlip?> }

simd fn add_row(edit marks: [u8], more: [u8]) {
  require more.size == marks.size

  for i in 0..marks.size { marks[i] |= more[i] }
}

fn add_marks(edit plane: [u8], window: Window, marks: [u8]) {
  window.each_row((from, to, size) => add_row(edit plane[to..to + size], marks[from..from + size]))
}

// Whichever of the two stencils is printed first should grow, since the other will hide the
// overlap.
fn Gaps.add(edit self, order: [Size], seam: Seam) {
  add_marks(edit @marks, seam.window, seam.gaps)
  is_moving_first =
    order.first_where(stencil => stencil == seam.moving or stencil == seam.neighbor) == seam.moving
  edit overlap = @overlaps[if is_moving_first { seam.moving } else { seam.neighbor }]
  overlap.under.add(if is_moving_first { seam.neighbor } else { seam.moving })
  overlap.marks.grow_to(seam.window.sheet.area(), 0)
  add_marks(
    edit overlap.marks,
    seam.window,
    if is_moving_first { seam.sources[..] } else { seam.gaps[..] },
  )
}

// Moves each stencil in turn by every slip of up to `distance` pixels.
pub fn find(print: Print, order: [Size], distance: Side) -> Gaps {
  all_slips = slips.up_to(distance, print.sheet)
  var gap_counts = List.filled(print.stencils.size, List.filled(all_slips.size, 0))
  var gaps = Gaps {
    marks: List.filled(print.sheet.area(), u8(0)),
    overlaps: List.filled(print.stencils.size, Overlap {}),
    worst_slips: [],
  }

  for top in 0..print.sheet.height by tile_side {
    tiles = parallel.filled_by(print.sheet.width.ceil_div(tile_side), column => {
      seams.in_tile(print, order, all_slips, column * tile_side, top)
    })

    for found in tiles {
      for seam in found {
        gaps.add(order, seam)
        for at, count in seam.gap_counts { gap_counts[seam.moving][at] += count }
      }
    }
  }

  gaps.worst_slips = gap_counts.map(counts => worst_of(all_slips, counts))
  gaps
}

fn worst_of(all_slips: [Slip], gap_counts: [Int]) -> WorstSlip? {
  at = try gap_counts.find_max_by(count => count)
  if gap_counts[at] == 0 { return none }
  WorstSlip { slip: all_slips[at], gap_count: gap_counts[at] }
}
