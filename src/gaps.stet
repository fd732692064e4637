// Finds where slips would open gaps in a print, and which stencils should grow to close them.
import parallel
import ./bands { Mark, Marks, Print, group_cells }
import ./picture { Side }
import ./seams { Openings, Tile, Trials }
import ./slips { Slip }

// The tiles are shared among threads in about this many parts.
const part_count = 64

// Where a stencil needs more overlap. `under` has the later stencils that it would lie beneath.
pub data Overlap { marks: Marks, under: Set<Size> }

pub data WorstSlip { slip: Slip, gap_count: Int }

// `marks` is where some slip opens a gap. The lists have an item for each stencil.
pub data Gaps { marks: Marks, overlaps: List<Overlap>, worst_slips: List<WorstSlip?> }

// The cells of a group that are in at least one of some masks, and in at least two.
type Tally { once: u64 = 0, twice: u64 = 0 }

fn Tally.add(edit self, mask: u64) { (@once, @twice) = (@once | mask, @twice | (@once & mask)) }
fn Tally.apart_from(self, mask: u64) -> u64 { @twice | (@once & ~mask) }

// Whether a row's masks have any cell that's within `margin` of a column.
fn has_near(row: [u64], column: Size, margin: Size) -> Bool {
  for near in max(column - margin, 0)..min(column + margin + 1, row.size * group_cells) {
    if bands.has_bit(row[near / group_cells], near % group_cells) { return true }
  }

  false
}

// Returns the tiles of one band where slips might open gaps. A gap can only be where no other
// stencil is solid, and near a source, where another has ink and this one isn't solid. Masks show
// that few cells are like that.
fn tiles_in(print: Print, visible: [Size], trials: Trials, band: Size) -> List<Tile> {
  (top, per_row, margin) =
    (band * bands.band_rows, bands.groups_per_row(print.sheet), trials.margin())
  bottom = top + bands.row_count(print.sheet, band)
  (first, end) = (max(top - trials.down, 0), min(bottom + trials.down, print.sheet.height))
  var inked = List.filled((end - first) * per_row, Tally {}), solid = copy inked
  var present = List.filled(print.inks.size, List.filled(per_row, u64(0)))
  for stencil in visible {
    for y in first..end {
      for across, group in print.row(stencil, y).groups {
        inked[(y - first) * per_row + across].add(group.inked)
        solid[(y - first) * per_row + across].add(group.solid())
        present[stencil][across] |= group.inked
      }
    }
  }

  var tiles = List<Tile>()
  for moving in visible {
    var sources = List.filled(per_row, u64(0)), columns = copy sources, at_risk = List<u64>()
    for y in first..end {
      for across, group in print.row(moving, y).groups {
        at = (y - first) * per_row + across
        sources[across] |= inked[at].apart_from(group.inked) & ~group.solid()
        at_risk.push(group.inked & ~solid[at].apart_from(group.solid()))
        if top <= y < bottom { columns[across] |= at_risk[at] }
      }
    }

    for column in 0..per_row * group_cells {
      if not has_near(columns, column, 0) or not has_near(sources, column, margin) { continue }
      var from = top, to = bottom
      while not has_near(at_risk.chunk(from - first, per_row), column, 0) { from += 1 }
      while not has_near(at_risk.chunk(to - 1 - first, per_row), column, 0) { to -= 1 }
      layers = visible.filter(stencil => has_near(present[stencil], column, margin))
      tiles.push(Tile { moving, layers, column, top: from, rows: to - from })
    }
  }

  tiles
}

fn overlap_of(print: Print, found: [List<Openings>], stencil: Size) -> Overlap {
  var marks = List<Mark>(), under = Set<Size>()
  for part in found {
    for openings in part {
      for growth in openings.growths {
        if growth.stencil != stencil { continue }
        marks.extend(growth.marks)
        under.add(growth.under)
      }
    }
  }

  Overlap { marks: Marks.of(print.sheet, marks), under }
}

fn worst_of(all_slips: [Slip], found: [List<Openings>], stencil: Size) -> WorstSlip? {
  var gap_counts = List.filled(all_slips.size, 0)
  for part in found {
    for at, count in part[stencil].gap_counts { gap_counts[at] += count }
  }

  at = try gap_counts.find_max_by(count => count)
  if gap_counts[at] == 0 { return none }
  WorstSlip { slip: all_slips[at], gap_count: gap_counts[at] }
}

// Moves each stencil in turn by every slip of up to `distance` pixels.
pub fn find(print: Print, order: [Size], distance: Side) -> Gaps {
  all_slips = slips.up_to(distance, print.sheet)
  trials = Trials(all_slips)
  visible = order.filter(stencil => print.inks[stencil].opacity != 0)
  tiles =
    parallel.filled_by(print.bands.size, band => tiles_in(print, visible, trials, band)).flatten()

  found = parallel.map(tiles.chunks(1 + tiles.size / part_count).list(), part => {
    var openings = List.filled(print.inks.size, Openings {})
    for tile in part { openings[tile.moving].add_tile(print, trials, tile) }
    openings
  })

  var marks = List<Mark>()
  for part in found {
    for openings in part { marks.extend(openings.gaps) }
  }

  Gaps {
    marks: Marks.of(print.sheet, marks),
    overlaps: parallel.filled_by(print.inks.size, stencil => overlap_of(print, found, stencil)),
    worst_slips: List.filled_by(print.inks.size, stencil => worst_of(all_slips, found, stencil)),
  }
}
