// Why the tiles that are left out have no gaps.
part of gaps

// Whether a visible stencil's masks say that it inks a cell, or if `is_solid`, that it fills it.
spec fn is_flagged(
  print: Print,
  stencil: Int,
  y: Int,
  across: Int,
  bit: Lane64,
  is_solid: Bool,
) -> Bool {
  if not (0 <= y < print.sheet.height and print.bands.size > 0 and 0 <= stencil < print.inks.size) {
    return false
  }

  number = y % bands.band_rows * print.sheet.width.ceil_div(bands.group_size) + across
  print.inks[stencil].opacity != 0
    and print.bands[y / bands.band_rows][stencil].groups.get(number) is some(group)
    and has_bit(group.inked, bit)
    and not (is_solid and has_bit(group.stored, bit))
}

proof fn flags_are_true(print: Print, stencil: Int, x: Int, y: Int) {
  require 0 <= x < print.sheet.width

  (across, bit) = (x / bands.group_size, x % bands.group_size / cell_size)
  claim is_flagged(print, stencil, y, across, bit, false)
    or gap_rule.visible(print, stencil, x, y) == 0
  claim if is_flagged(print, stencil, y, across, bit, true) {
    gap_rule.visible(print, stencil, x, y) == 255
  }
}

// Whether a tally is of the first `count` stencils' masks.
spec fn Tally.counts(self, print: Print, y: Int, across: Int, count: Int, is_solid: Bool) -> Bool {
  every bit in 0..group_cells {
    has_bit(@once, bit) == (any a in 0..count { is_flagged(print, a, y, across, bit, is_solid) })
      and has_bit(@twice, bit) == any b in 0..count {
        is_flagged(print, b, y, across, bit, is_solid)
          and any a in 0..b { is_flagged(print, a, y, across, bit, is_solid) }
      }
  }
}

spec fn has_other(
  print: Print,
  stencil: Int,
  y: Int,
  across: Int,
  bit: Lane64,
  is_solid: Bool,
) -> Bool {
  any other in 0..print.inks.size {
    other != stencil and is_flagged(print, other, y, across, bit, is_solid)
  }
}

spec fn is_at_risk(print: Print, stencil: Int, y: Int, across: Int, bit: Lane64) -> Bool {
  is_flagged(print, stencil, y, across, bit, false)
    and not has_other(print, stencil, y, across, bit, true)
}

spec fn is_source(print: Print, stencil: Int, y: Int, across: Int, bit: Lane64) -> Bool {
  has_other(print, stencil, y, across, bit, false)
    and not is_flagged(print, stencil, y, across, bit, true)
}

// Whether it has all the cells that it should of one row.
spec fn Prospect.has_row(self, print: Print, stencil: Int, y: Int, across: Int) -> Bool {
  every bit in 0..group_cells {
    (has_bit(@inked, bit) or not is_flagged(print, stencil, y, across, bit, false))
      and (has_bit(@sources, bit) or not is_source(print, stencil, y, across, bit))
      and (has_bit(@at_risk, bit) or not is_at_risk(print, stencil, y, across, bit))
  }
}

spec fn Prospect.includes(self, other: Prospect) -> Bool {
  every bit in 0..group_cells {
    (has_bit(@inked, bit) or not has_bit(other.inked, bit))
      and (has_bit(@sources, bit) or not has_bit(other.sources, bit))
      and (has_bit(@at_risk, bit) or not has_bit(other.at_risk, bit))
  }
}

// Whether one stencil's part of a lane has the rows up to `end`.
spec fn has_rows(
  all: Prospect,
  rows: [u64],
  print: Print,
  reach: Reach,
  stencil: Int,
  across: Int,
  end: Int,
) -> Bool {
  opaque

  rows.size == max(min(end, reach.bottom) - reach.top, 0)
    and (every y in reach.first..end { all.has_row(print, stencil, y, across) })
    and every row, at_risk in rows {
      every bit in 0..group_cells {
        has_bit(at_risk, bit) or not is_at_risk(print, stencil, reach.top + row, across, bit)
      }
    }
}

proof fn one_more_row(
  before: Prospect,
  earlier_rows: [u64],
  all: Prospect,
  rows: [u64],
  prospect: Prospect,
  print: Print,
  reach: Reach,
  stencil: Int,
  across: Int,
  y: Int,
) {
  require has_rows(before, earlier_rows, print, reach, stencil, across, y),
    prospect.has_row(print, stencil, y, across)
  require all.includes(before), all.includes(prospect)
  require rows
    == if reach.top <= y < reach.bottom { earlier_rows + [prospect.at_risk] } else { earlier_rows }
  claim has_rows(all, rows, print, reach, stencil, across, y + 1)
}

spec fn Lane.is_of(self, print: Print, reach: Reach, across: Int) -> Bool {
  @all.size == print.inks.size and @rows.size == @all.size and every stencil in 0..@all.size {
    @rows[stencil].size == reach.bottom - reach.top
      and has_rows(@all[stencil], @rows[stencil], print, reach, stencil, across, reach.end)
  }
}

spec fn are_lanes(lanes: [Lane], print: Print, reach: Reach) -> Bool {
  lanes.size == print.sheet.width.ceil_div(bands.group_size)
    and every across, lane in lanes { lane.is_of(print, reach, across) }
}

spec fn Reach.suits(self, print: Print, trials: Trials) -> Bool {
  @bottom <= print.sheet.height
    and @first == max(@top - trials.down, 0)
    and @end == min(@bottom + trials.down, print.sheet.height)
}

// Whether a column is among a stencil's sources, or else among the cells that it inks.
spec fn has_cell(lanes: [Lane], stencil: Int, column: Int, is_source: Bool) -> Bool {
  column >= 0
    and lanes.get(column / group_cells) is some(lane)
    and lane.all.get(stencil) is some(prospect)
    and has_bit(if is_source { prospect.sources } else { prospect.inked }, column % group_cells)
}

spec fn is_prospect(
  lanes: [Lane],
  trials: Trials,
  reach: Reach,
  moving: Int,
  column: Size,
  y: Int,
) -> Bool {
  side_cells = trials.across.ceil_div(cell_size)
  lanes.get(column / group_cells) is some(lane)
    and lane.all.get(moving) is some(all)
    and lane.rows.get(moving) is some(rows)
    and has_bit(all.at_risk, column % group_cells)
    and rows.get(y - reach.top) is some(at_risk)
    and has_bit(at_risk, column % group_cells)
    and any near in column - side_cells..column + side_cells + 1 {
      has_cell(lanes, moving, near, true)
    }
}

proof fn gap_is_prospect(
  print: Print,
  order: [Size],
  trials: Trials,
  reach: Reach,
  lanes: [Lane],
  moving: Size,
  slip: Slip,
  x: Size,
  y: Int,
) {
  require are_lanes(lanes, print, reach),
    reach.suits(print, trials),
    is_order_of(order, print.inks.size)
  require moving < print.inks.size, reach.top <= y < reach.bottom, trials.slips.has(slip)
  require gap_rule.is_gap(print, order, moving, slip, x, y)
  claim is_prospect(lanes, trials, reach, moving, x / cell_size, y)

  gap_rule.is_between_inks(print, order, moving, slip, x, y)
  (across, bit) = (x / bands.group_size, x % bands.group_size / cell_size)
  flags_are_true(print, moving, x, y)
  prove every other in 0..print.inks.size {
    other == moving or not is_flagged(print, other, y, across, bit, true)
  } by {
    flags_are_true(print, other, x, y)
    prove order.has(other)
  }

  prove is_at_risk(print, moving, y, across, bit)
  unfold has_rows(
    lanes[across].all[moving],
    lanes[across].rows[moving],
    print,
    reach,
    moving,
    across,
    reach.end,
  )
  prove lanes[across].all[moving].has_row(print, moving, y, across)
    and has_bit(lanes[across].rows[moving][y - reach.top], bit)
  source_is_near(print, order, reach, lanes, moving, x - slip.right, y - slip.down)
}

proof fn source_is_near(
  print: Print,
  order: [Size],
  reach: Reach,
  lanes: [Lane],
  moving: Size,
  x: Int,
  y: Int,
) {
  require are_lanes(lanes, print, reach),
    moving < print.inks.size,
    gap_rule.has_other(print, order, moving, x, y)
  require gap_rule.visible(print, moving, x, y) != 255, reach.first <= y < reach.end
  claim x >= 0 and has_cell(lanes, moving, x / cell_size, true)

  if order.first_where(other => other != moving and gap_rule.visible(print, other, x, y) != 0)
      is some(other) {
    across = x / bands.group_size
    flags_are_true(print, other, x, y)
    prove is_source(print, moving, y, across, x % bands.group_size / cell_size)
  }
}

proof fn ink_is_near(print: Print, reach: Reach, lanes: [Lane], stencil: Int, x: Int, y: Int) {
  require are_lanes(lanes, print, reach),
    gap_rule.visible(print, stencil, x, y) != 0,
    reach.first <= y < reach.end
  claim x >= 0 and has_cell(lanes, stencil, x / cell_size, false)
}

proof fn has_its_layers(
  print: Print,
  order: [Size],
  trials: Trials,
  reach: Reach,
  lanes: [Lane],
  is_near: [Bool],
  tile: Tile,
) {
  side_cells = trials.across.ceil_div(cell_size)

  require are_lanes(lanes, print, reach),
    reach.suits(print, trials),
    is_order_of(order, print.inks.size)
  require reach.top <= tile.top,
    tile.top + tile.rows <= reach.bottom,
    tile.column < lanes.size * group_cells
  require is_near.size == print.inks.size, is_near.get(tile.moving) == true
  require tile.layers == order.filter(stencil => is_near.get(stencil) == true)
  require every stencil, flag in is_near {
    if flag {
      print.inks[stencil].opacity != 0
    } else {
      print.inks[stencil].opacity == 0
        or every near in tile.column - side_cells..tile.column + side_cells + 1 {
          not has_cell(lanes, stencil, near, false)
        }
    }
  }

  claim tile.is_of(print, order, trials)

  prove every y in tile.top - trials.down..tile.top + tile.rows + trials.down {
    every x in (tile.column - side_cells) * cell_size..(tile.column + side_cells + 1) * cell_size {
      gap_rule.joint(print, tile.layers, none, x, y) == gap_rule.joint(print, order, none, x, y)
        and gap_rule.joint(print, tile.layers, tile.moving, x, y)
          == gap_rule.joint(print, order, tile.moving, x, y)
    }
  } by {
    prove every stencil in order {
      if gap_rule.visible(print, stencil, x, y) != 0 { is_near.get(stencil) == true }
    } by {
      ink_is_near(print, reach, lanes, stencil, x, y)
    }

    gap_rule.only_inks_count(print, order, is_near, none, x, y)
    gap_rule.only_inks_count(print, order, is_near, tile.moving, x, y)
  }
}

spec fn are_tiles(tiles: [Tile], print: Print, order: [Size], trials: Trials) -> Bool {
  every tile in tiles { order.has(tile.moving) and tile.is_of(print, order, trials) }
}

// Whether some tile has each gap that a stencil opens in some rows, to the left of `end`.
spec fn covers(
  tiles: [Tile],
  print: Print,
  order: [Size],
  trials: Trials,
  moving: Size,
  top: Int,
  bottom: Int,
  end: Int,
) -> Bool {
  every y in top..min(bottom, print.sheet.height) {
    every x in 0..min(end, print.sheet.width) {
      if trials.open(print, order, moving, x, y) {
        any tile in tiles { tile.moving == moving and tile.has(x, y) }
      }
    }
  }
}

spec fn covers_rows(
  tiles: [Tile],
  print: Print,
  order: [Size],
  trials: Trials,
  top: Int,
  bottom: Int,
) -> Bool {
  every moving in order {
    covers(tiles, print, order, trials, moving, top, bottom, print.sheet.width)
  }
}

proof fn covers_more(
  tiles: [Tile],
  more: [Tile],
  print: Print,
  order: [Size],
  trials: Trials,
  middle: Int,
  bottom: Int,
) {
  require covers_rows(tiles, print, order, trials, 0, middle),
    covers_rows(more, print, order, trials, middle, bottom)
  claim covers_rows(tiles + more, print, order, trials, 0, bottom)
}

spec fn is_found(
  tiles: [Tile],
  print: Print,
  order: [Size],
  trials: Trials,
  x: Int,
  y: Int,
) -> Bool {
  any tile in tiles {
    tile.has(x, y) and trials.open(print, order, tile.moving, x, y)
  }
}

// Whether some marks are just the gaps in some tiles.
spec fn are_gaps_of(
  marks: [Mark],
  tiles: [Tile],
  print: Print,
  order: [Size],
  trials: Trials,
) -> Bool {
  every y in 0..print.sheet.height {
    every x in 0..print.sheet.width {
      bands.has_pixel(marks, print.sheet, x, y) == is_found(tiles, print, order, trials, x, y)
    }
  }
}

proof fn more_gaps(
  marks: [Mark],
  more: [Mark],
  tiles: [Tile],
  others: [Tile],
  print: Print,
  order: [Size],
  trials: Trials,
) {
  require are_gaps_of(marks, tiles, print, order, trials),
    are_gaps_of(more, others, print, order, trials)
  claim are_gaps_of(marks + more, tiles + others, print, order, trials)
}

proof fn finds_all(
  tiles: [Tile],
  print: Print,
  order: [Size],
  trials: Trials,
  distance: Int,
  x: Int,
  y: Int,
) {
  require is_order_of(order, print.inks.size),
    0 <= x < print.sheet.width,
    0 <= y < print.sheet.height
  require are_tiles(tiles, print, order, trials),
    covers_rows(tiles, print, order, trials, 0, print.sheet.height)
  require every slip in trials.slips { slip.is_within(distance) }
  require every slip: Slip {
    if slip.is_within(distance) and slip.stays_on(print.sheet) and slip.length() > 0 {
      trials.slips.has(slip)
    }
  }

  claim is_found(tiles, print, order, trials, x, y)
    == gap_rule.can_open(print, order, distance, x, y)
  claim if print.is_bare(x, y) { not gap_rule.can_open(print, order, distance, x, y) }

  prove every moving in order {
    every slip: Slip {
      if slip.length() > 0
          and slip.is_within(distance)
          and gap_rule.is_gap(print, order, moving, slip, x, y) {
        trials.open(print, order, moving, x, y) and not print.is_bare(x, y)
      }
    }
  } by {
    gap_rule.is_between_inks(print, order, moving, slip, x, y)
  }
}
