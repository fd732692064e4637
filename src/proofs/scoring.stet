// Why the vector code's sums are the plain version's errors.
part of scoring

pub proof fn one_more(palette: Palette, coverage: [u8], order: [Size]) {
  require order.size > 0
  claim palette.color(coverage, order) == palette.dab(coverage, order[order.size - 1])
    .over(palette.color(coverage, order[..order.size - 1]))
}

pub spec fn is_narrow(colors: WideColors) -> Bool {
  every channel in 0..3 {
    every k in 0..cell_size { colors[channel][k] <= 255 }
  }
}

pub spec fn narrowed(colors: WideColors, k: Int) -> Color {
  if not (0 <= k < cell_size) { return [0, 0, 0] }
  [u8.wrap(colors[0][k]), u8.wrap(colors[1][k]), u8.wrap(colors[2][k])]
}

pub spec fn distance_at(colors: WideColors, wanted: Colors, k: Int) -> Int {
  if 0 <= k < cell_size { distance(narrowed(colors, k), bands.color_at(wanted, k)) } else { 0 }
}

pub spec fn cell_distance(colors: WideColors, wanted: Colors) -> Int {
  opaque

  range_list(0, cell_size).sum(k => distance_at(colors, wanted, k))
}

proof fn by_pairs(colors: WideColors, wanted: Colors, before: Squares, sums: Squares) {
  require is_narrow(colors)
  require every k in 0..cell_size / 2 {
    sums[k] == before[k] + squares_at(colors, wanted, 2 * k) + squares_at(colors, wanted, 2 * k + 1)
  }

  claim sums.sum() == before.sum() + cell_distance(colors, wanted)

  prove every k in 0..cell_size {
    squares_at(colors, wanted, k) == distance_at(colors, wanted, k)
  } by {
    unfold distance(narrowed(colors, k), bands.color_at(wanted, k))
  }

  prove every n in 0..cell_size / 2 + 1 {
    sums[..n].sum()
      == before[..n].sum() + range_list(0, 2 * n).sum(k => distance_at(colors, wanted, k))
  }

  unfold cell_distance(colors, wanted)
}

spec fn squares_at(colors: WideColors, wanted: Colors, k: Lane32) -> Int {
  square(colors[0][k] - wanted[0][k])
    + square(colors[1][k] - wanted[1][k])
    + square(colors[2][k] - wanted[2][k])
}

spec fn Blend.has_dab(self, k: Lane32, dab: Dab) -> Bool {
  share = (dab.coverage * dab.ink.opacity + 127) / 255
  @kept[k] == 255 - share
    and every channel in 0..3 { @added[channel][k] == dab.ink.color[channel] * share + 128 }
}

spec fn Blend.lays(self, under: WideColors, out: WideColors) -> Bool {
  every channel in 0..3 {
    every k in 0..cell_size {
      out[channel][k] == mixed(under[channel][k], @kept[k], @added[channel][k])
    }
  }
}

// A share is at most 255, so a mix of two levels can't wrap.
proof fn mixes(under: u8, color: u8, share: u8, kept: u16, added: u16) {
  require kept == 255 - share, added == color * share + 128
  claim mixed(under, kept, added) == (under * (255 - share) + color * share + 127) / 255

  prove 0 <= under * kept <= 255 * kept and 0 <= color * share <= 255 * share
}

spec fn Palette.has_blend(self, blend: Blend, member: Int, spots: [Spot]) -> Bool {
  spots.size == cell_size
    and every k in 0..cell_size { blend.has_dab(k, @dab(spots[k].coverage, member)) }
}

// Whether some colors are those of a cell's spots, after the members in `path`.
spec fn Palette.has_colors(self, colors: WideColors, path: [Size], spots: [Spot]) -> Bool {
  spots.size == cell_size and every k in 0..cell_size {
    every channel in 0..3 {
      colors[channel][k] == @color(spots[k].coverage, path)[channel]
    }
  }
}

spec fn Scorer.has_blends(self, blends: Blends, member: Int, cells: [List<Spot>]) -> Bool {
  cells.size <= batch_size
    and every cell, spots in cells { @palette.has_blend(blends[cell], member, spots) }
}

spec fn Scorer.has_layer(self, layer: Layer, path: [Size], cells: [List<Spot>]) -> Bool {
  cells.size <= batch_size
    and every cell, spots in cells { @palette.has_colors(layer[cell], path, spots) }
}

proof fn laid(
  palette: Palette,
  blend: Blend,
  under: WideColors,
  out: WideColors,
  spots: [Spot],
  path: [Size],
) {
  require path.size > 0,
    blend.lays(under, out),
    palette.has_blend(blend, path[path.size - 1], spots)
  require palette.has_colors(under, path[..path.size - 1], spots)
  claim palette.has_colors(out, path, spots)

  // The 16-bit lanes give the plain color, since nothing in them wraps.
  prove every k in 0..cell_size {
    every channel in 0..3 {
      out[channel][k] == palette.color(spots[k].coverage, path)[channel]
    }
  } by {
    // The path's last ink is mixed over the color of those before it.
    dab = palette.dab(spots[k].coverage, path[path.size - 1])
    one_more(palette, spots[k].coverage, path)
    mixes(
      palette.color(spots[k].coverage, path[..path.size - 1])[channel],
      dab.ink.color[channel],
      u8((dab.coverage * dab.ink.opacity + 127) / 255),
      blend.kept[k],
      blend.added[channel][k],
    )
  }
}

proof fn distance_of_spots(
  palette: Palette,
  colors: WideColors,
  wanted: Colors,
  spots: [Spot],
  path: [Size],
) {
  require palette.has_colors(colors, path, spots), are_wanted(spots, wanted)
  claim is_narrow(colors) and cell_distance(colors, wanted) == palette.error(spots, path)

  prove every k in 0..cell_size {
    narrowed(colors, k) == palette.color(spots[k].coverage, path)
  }
}

pub spec fn Scorer.leaf_error(self, cells: [List<Spot>], path: [Size]) -> Int {
  if path.size == @tree.width { @palette.cells_error(cells, path) } else { 0 }
}

// Whether some cells' error has been added at each leaf.
pub spec fn Scorer.has_added(self, cells: [List<Spot>], before: [Int], errors: [Int]) -> Bool {
  before.size == @tree.nodes.size
    and errors.size == before.size
    and every at, path in @tree.paths { errors[at] == before[at] + @leaf_error(cells, path) }
}

proof fn lanes_add_up(before: Lanes, lanes: Lanes, wanted: Colors, color: Color) {
  black = [[u16(0); cell_size]; 3]

  require lanes.cell_count == before.cell_count + 1
  require lanes.squares.sum() == before.squares.sum() + cell_distance(black, wanted)
  require every channel in 0..3 {
    every k in 0..cell_size {
      lanes.sums[channel][k] == before.sums[channel][k] + wanted[channel][k]
    }
  }

  claim lanes.plain_error(color) == before.plain_error(color) + flat_distance(color, wanted)

  lane_sums(before.sums[0], wanted[0], lanes.sums[0])
  lane_sums(before.sums[1], wanted[1], lanes.sums[1])
  lane_sums(before.sums[2], wanted[2], lanes.sums[2])
  by_sums(wanted, color, cell_size)
}

proof fn lane_sums(before: [u16], more: [u8], sums: [u16]) {
  require before.size == sums.size,
    more.size == sums.size,
    every k, sum in sums { sum == before[k] + more[k] }
  claim sums.sum() == before.sum() + more.sum()
}

// The distances of some pixels from one color follow from their sums and their squares.
proof fn by_sums(wanted: Colors, color: Color, count: Int) {
  require 0 <= count <= cell_size
  claim range_list(0, count).sum(k => distance(color, wanted_in(wanted, k)))
    == range_list(0, count).sum(k => distance_at([[0; cell_size]; 3], wanted, k)) + parts(
      count,
      wanted[0][..count].sum(),
      wanted[1][..count].sum(),
      wanted[2][..count].sum(),
      color,
    )

  if count > 0 {
    by_sums(wanted, color, count - 1)
    last = wanted_in(wanted, count - 1)
    prove every channel in 0..3 {
      wanted[channel][..count].sum() == wanted[channel][..count - 1].sum() + last[channel]
    }

    one_pixel(color, last)
    prove narrowed([[0; cell_size]; 3], count - 1) == [0, 0, 0]
  }
}

proof fn one_pixel(color: Color, wanted: Color) {
  claim distance(color, wanted)
    == distance([0, 0, 0], wanted) + parts(1, wanted[0], wanted[1], wanted[2], color)
}
