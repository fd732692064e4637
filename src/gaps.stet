// Finds where slips would open gaps in a print, and which stencils should grow to close them.
part proofs/gaps

import masks { Lane64 }
import parallel
import ./bands { Group, Mark, Marks, Print, cell_size, group_cells, has_bit }
import ./gap_rule
import ./picture { Side }
import ./seams { Openings, Tile, Trials }
import ./sequence { is_order_of }
import ./slips { Slip }

// The tiles are shared among threads in about this many parts.
const part_count = 64

// Where a stencil needs more overlap. `under` has the later stencils that it would lie beneath.
pub data Overlap { marks: Marks, under: Set<Size> }

pub data WorstSlip { slip: Slip, gap_count: Int }

// `marks` is where some slip opens a gap. The lists have an item for each stencil.
pub data Gaps { marks: Marks, overlaps: List<Overlap>, worst_slips: List<WorstSlip?> }

// The cells of a group that are in at least one of some masks, and in at least two.
type Tally { once: u64 = 0, twice: u64 = 0 }

inline fn Tally.add(edit self, mask: u64) {
  claim every bit in 0..group_cells {
    has_bit(@once, bit) == (has_bit(old @once, bit) or has_bit(mask, bit))
      and has_bit(@twice, bit)
        == (has_bit(old @twice, bit) or (has_bit(old @once, bit) and has_bit(mask, bit)))
  }

  (@once, @twice) = (@once | mask, @twice | (@once & mask))
}

// Returns the cells that are in some other mask than this one.
inline fn Tally.apart_from(self, mask: u64) -> u64 {
  claim every bit in 0..group_cells {
    has_bit(result, bit)
      == (has_bit(@twice, bit) or (has_bit(@once, bit) and not has_bit(mask, bit)))
  }

  @twice | (@once & ~mask)
}

// A gap can only be `at_risk`, where a stencil has ink and no other is solid, and near one of its
// `sources`, where another has ink and it isn't solid. Masks show that few cells are like that.
type Prospect { inked: u64 = 0, sources: u64 = 0, at_risk: u64 = 0 }

inline fn Prospect.add(edit self, more: Prospect) {
  claim @includes(old self) and @includes(more)

  @inked |= more.inked
  @sources |= more.sources
  @at_risk |= more.at_risk
}

// Sets each stencil's prospect in one group of one row.
inline fn look_at(print: Print, y: Size, across: Size, edit prospects: [Prospect]) {
  require y < print.sheet.height, prospects.size == print.inks.size
  claim every stencil, prospect in prospects { prospect.has_row(print, stencil, y, across) }

  band = print.bands[y / bands.band_rows]
  number = y % bands.band_rows * bands.groups_per_row(print.sheet) + across
  var inked = Tally {}, solid = Tally {}
  for stencil in 0..print.inks.size {
    invariant inked.counts(print, y, across, stencil, false)
      and solid.counts(print, y, across, stencil, true)

    group = visible_group(print, band, stencil, number)
    inked.add(group.inked)
    solid.add(group.solid())
  }

  for stencil in 0..print.inks.size {
    invariant every done in 0..stencil { prospects[done].has_row(print, done, y, across) }

    group = visible_group(print, band, stencil, number)
    prospects[stencil] = Prospect {
      inked: group.inked,
      sources: inked.apart_from(group.inked) & ~group.solid(),
      at_risk: group.inked & ~solid.apart_from(group.solid()),
    }

    prove prospects[stencil].has_row(print, stencil, y, across)
  }
}

// An ink with no opacity is as good as blank.
inline fn visible_group(print: Print, band: bands.Band, stencil: Size, number: Size) -> Group {
  if print.inks[stencil].opacity == 0 {
    Group { inked: 0, stored: 0, first: 0 }
  } else {
    band[stencil].groups[number]
  }
}

// Each stencil's prospects in the same group of several rows: in `all` the rows that are near a
// band, and in each of the band's own `rows`.
type Lane { all: List<Prospect>, rows: List<List<u64>> }

fn Lane.new(print: Print, reach: Reach, across: Size) -> Lane {
  claim result.is_of(print, reach, across)

  count = print.inks.size
  var all = List.filled(count, Prospect {})
  var prospects = copy all
  var rows = List.filled(count, List<u64>())
  for edit own in rows { own.reserve_exact(reach.bottom - reach.top) }
  for y in reach.first..reach.end {
    look_at(print, y, across, edit prospects)
    for next, prospect in prospects {
      invariant every stencil in 0..count {
        has_rows(
          all[stencil],
          rows[stencil],
          print,
          reach,
          stencil,
          across,
          y + Int(stencil < next),
        )
      }

      spec (before, risks) = (all[next], rows[next])
      all[next].add(prospect)
      if reach.top <= y < reach.bottom { rows[next].push(prospect.at_risk) }
      proof one_more_row(
        before,
        risks,
        all[next],
        rows[next],
        prospect,
        print,
        reach,
        next,
        across,
        y,
      )
    }
  }

  Lane { all, rows }
}

// A band's rows are from `top` up to `bottom`, and their sources' from `first` up to `end`.
type Reach { first: Size, top: Size, bottom: Size, end: Size } where first <= top <= bottom <= end

// Returns whether a stencil may have ink within `side_cells` cells of a column, and whether it may
// have a source there.
fn look_near(lanes: [Lane], stencil: Size, column: Size, side_cells: Size) -> (Bool, Bool) {
  claim every near in column - side_cells..column + side_cells + 1 {
    (result.0 or not has_cell(lanes, stencil, near, false))
      and (result.1 or not has_cell(lanes, stencil, near, true))
  }

  var has_ink = false, has_source = false
  for next in max(column - side_cells, 0)..min(column + side_cells + 1, lanes.size * group_cells) {
    prospect = lanes[next / group_cells].all[stencil]
    has_ink |= has_bit(prospect.inked, next % group_cells)
    has_source |= has_bit(prospect.sources, next % group_cells)
  }

  (has_ink, has_source)
}

// Returns the rows of one column of a band where a stencil's slips might open gaps.
fn tile_at(
  print: Print,
  order: [Size],
  trials: Trials,
  reach: Reach,
  lanes: [Lane],
  moving: Size,
  column: Size,
) -> Tile? {
  proved require are_lanes(lanes, print, reach)
    and reach.suits(print, trials)
    and is_order_of(order, print.inks.size)
  proved require moving < print.inks.size and column < lanes.size * group_cells
  claim if result is some(tile) { tile.is_of(print, order, trials) and tile.moving == moving }
  claim every y in reach.top..reach.bottom {
    every x in column * cell_size..(column + 1) * cell_size {
      if trials.open(print, order, moving, x, y) { result is some(tile) and tile.has(x, y) }
    }
  }

  (lane, bit, side_cells) = (lanes[column / group_cells], column % group_cells, trials.side_cells())
  prove every y in reach.top..reach.bottom {
    every x in column * cell_size..(column + 1) * cell_size {
      every slip in trials.slips {
        if gap_rule.is_gap(print, order, moving, slip, x, y) {
          is_prospect(lanes, trials, reach, moving, column, y)
        }
      }
    }
  } by {
    gap_is_prospect(print, order, trials, reach, lanes, moving, slip, x, y)
  }

  if not has_bit(lane.all[moving].at_risk, bit)
      or not look_near(lanes, moving, column, side_cells).1 {
    return none
  }

  from = try lane.rows[moving].find_where(at_risk => has_bit(at_risk, bit))
  last = try lane.rows[moving].find_last_where(at_risk => has_bit(at_risk, bit))
  is_near = List.filled_by(print.inks.size, stencil => {
    print.inks[stencil].opacity != 0
      and (stencil == moving or look_near(lanes, stencil, column, side_cells).0)
  })

  if not is_near[moving] {
    prove every y in reach.top..reach.bottom {
      every x in column * cell_size..(column + 1) * cell_size {
        every slip in trials.slips { not gap_rule.is_gap(print, order, moving, slip, x, y) }
      }
    } by {
      gap_rule.is_between_inks(print, order, moving, slip, x, y)
    }

    return none
  }

  layers = order.filter(stencil => is_near.get(stencil) == true)
  tile = Tile { moving, layers, column, top: reach.top + from, rows: last + 1 - from }
  proof has_its_layers(print, order, trials, reach, lanes, is_near, tile)
  tile
}

// Returns the tiles of one band where slips might open gaps.
fn tiles_in(print: Print, order: [Size], trials: Trials, band: Size) -> List<Tile> {
  spec top = band * bands.band_rows
  require band < print.bands.size
  proved require is_order_of(order, print.inks.size)
  claim are_tiles(result, print, order, trials)
  claim covers_rows(result, print, order, trials, top, top + bands.band_rows)

  reach = reach_of(print, trials, band)
  lanes = List.filled_by(bands.groups_per_row(print.sheet), across => Lane(print, reach, across))
  var tiles = List<Tile>()
  for done, moving in order {
    // The stencils so far have tiles wherever their slips could open a gap.
    invariant every earlier in order[..done] {
      covers(tiles, print, order, trials, earlier, reach.top, reach.bottom, print.sheet.width)
    }

    spec before = tiles
    for column in 0..lanes.size * group_cells {
      invariant are_tiles(tiles, print, order, trials) and before.is_prefix_of(tiles)
      invariant covers(
        tiles,
        print,
        order,
        trials,
        moving,
        reach.top,
        reach.bottom,
        column * cell_size,
      )

      if tile_at(print, order, trials, reach, lanes, moving, column) is some(tile) {
        tiles.push(tile)
      }
    }
  }

  tiles
}

fn reach_of(print: Print, trials: Trials, band: Size) -> Reach {
  top = band * bands.band_rows
  bottom = top + bands.row_count(print.sheet, band)
  Reach {
    first: max(top - trials.down, 0),
    top,
    bottom,
    end: min(bottom + trials.down, print.sheet.height),
  }
}

fn all_tiles(print: Print, order: [Size], trials: Trials) -> List<Tile> {
  require print.is_whole()
  proved require is_order_of(order, print.inks.size)
  claim are_tiles(result, print, order, trials)
    and covers_rows(result, print, order, trials, 0, print.sheet.height)

  by_band = parallel.filled_by(print.bands.size, band => tiles_in(print, order, trials, band))
  var tiles = List<Tile>()
  for band, more in take by_band {
    // The tiles so far cover every row above this band.
    invariant are_tiles(tiles, print, order, trials)
      and covers_rows(tiles, print, order, trials, 0, band * bands.band_rows)

    // Each band's tiles take up where the last one's left off.
    proof covers_more(
      tiles,
      more,
      print,
      order,
      trials,
      band * bands.band_rows,
      (band + 1) * bands.band_rows,
    )
    tiles.append(more)
  }

  tiles
}

// What's found in some of the tiles. `openings` has an item for each stencil.
type Part { gaps: List<Mark>, openings: List<Openings> }

fn try_tiles(print: Print, order: [Size], trials: Trials, tiles: [Tile]) -> Part {
  proved require are_tiles(tiles, print, order, trials)
  claim are_gaps_of(result.gaps, tiles, print, order, trials)

  var gaps = List<Mark>(), openings = List.filled(print.inks.size, Openings {})
  for done, tile in tiles {
    invariant are_gaps_of(gaps, tiles[..done], print, order, trials)

    openings[tile.moving].add_tile(print, proof_only(order), trials, tile, edit gaps)
  }

  Part { gaps, openings }
}

fn overlap_of(print: Print, found: [Part], stencil: Size) -> Overlap {
  var marks = List<Mark>(), under = Set<Size>()
  for part in found {
    for openings in part.openings {
      for growth in openings.growths {
        if growth.stencil != stencil { continue }
        marks.extend(growth.marks)
        under.add(growth.under)
      }
    }
  }

  Overlap { marks: Marks.of(print.sheet, marks), under }
}

fn worst_of(all_slips: [Slip], found: [Part], stencil: Size) -> WorstSlip? {
  var gap_counts = List.filled(all_slips.size, 0)
  for part in found {
    for at, count in part.openings[stencil].gap_counts { gap_counts[at] += count }
  }

  at = try gap_counts.find_max_by(count => count)
  if gap_counts[at] == 0 { return none }
  WorstSlip { slip: all_slips[at], gap_count: gap_counts[at] }
}

// Moves each stencil in turn by every slip of up to `distance` pixels.
pub fn find(print: Print, order: [Size], distance: Side) -> Gaps {
  spec sheet = print.sheet
  proved require is_order_of(order, print.inks.size)

  // A pixel is marked if some slip would open a gap there, and only then.
  claim every y in 0..sheet.height {
    every x in 0..sheet.width {
      result.marks.has(sheet, x, y) == gap_rule.can_open(print, order, distance, x, y)
    }
  }

  // Paper that the artist left bare is never marked.
  claim every y in 0..sheet.height {
    every x in 0..sheet.width {
      if print.is_bare(x, y) { not result.marks.has(sheet, x, y) }
    }
  }

  trials = Trials(slips.up_to(distance, print.sheet))
  tiles = all_tiles(print, order, trials)
  size = 1 + tiles.size / part_count
  found = parallel.filled_by(tiles.size.ceil_div(size), part => {
    try_tiles(print, order, trials, tiles[part * size..min(part * size + size, tiles.size)])
  })

  var marks = List<Mark>()
  for done, part in found {
    invariant are_gaps_of(marks, tiles[..min(done * size, tiles.size)], print, order, trials)

    spec (start, end) = (done * size, min(done * size + size, tiles.size))
    proof more_gaps(marks, part.gaps, tiles[..start], tiles[start..end], print, order, trials)
    marks.extend(part.gaps)
  }

  prove every y in 0..sheet.height {
    every x in 0..sheet.width {
      bands.has_pixel(marks, sheet, x, y) == gap_rule.can_open(print, order, distance, x, y)
        and not (print.is_bare(x, y) and gap_rule.can_open(print, order, distance, x, y))
    }
  } by {
    finds_all(tiles, print, order, trials, distance, x, y)
  }

  Gaps {
    marks: Marks.of(print.sheet, marks),
    overlaps: parallel.filled_by(print.inks.size, stencil => overlap_of(print, found, stencil)),
    worst_slips: List.filled_by(print.inks.size, stencil => worst_of(trials.slips, found, stencil)),
  }
}

// Returns the tiles of one band that come within twice a slip of some pixels, and perhaps others.
fn tiles_near(
  print: Print,
  order: [Size],
  trials: Trials,
  band: Size,
  pixels: Marks,
) -> List<Tile> {
  require band < print.bands.size
  proved require is_order_of(order, print.inks.size)
  claim are_tiles(result, print, order, trials)

  (down, across) =
    ((2 * trials.down).ceil_div(bands.band_rows), (2 * trials.across).ceil_div(cell_size))
  per_row = bands.place_of(print.sheet, 1, 0)
  var is_marked = List.filled(per_row, false)
  for marks in pixels.bands[max(band - down, 0)..min(band + down + 1, pixels.bands.size)] {
    for mark in marks { is_marked[mark.place % per_row] = true }
  }

  if not is_marked.has(true) { return [] }
  tiles_in(print, order, trials, band).filter(tile => {
    is_marked[max(tile.column - across, 0)..min(tile.column + across + 1, per_row)].has(true)
  })
}

// Returns part of the overlaps that `find` would, including all within a slip of some pixels.
pub fn overlaps_near(print: Print, order: [Size], distance: Side, pixels: Marks) -> List<Overlap> {
  proved require is_order_of(order, print.inks.size)

  trials = Trials(slips.up_to(distance, print.sheet))
  found = parallel.filled_by(print.bands.size, band => {
    try_tiles(print, order, trials, tiles_near(print, order, trials, band, pixels))
  })

  parallel.filled_by(print.inks.size, stencil => overlap_of(print, found, stencil))
}
