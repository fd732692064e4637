// What a pile's parts stand for, and why scoring them adds up to its error.
part of piles

spec fn palette_of(print: Print, stencils: [Size]) -> Palette {
  Palette { paper: print.paper, inks: stencils.map(stencil => print.dab(stencil, 0, 0).ink) }
}

spec fn scored_error(scored: [Int], width: Int, members: [Size]) -> Int {
  all = shallow_trees.get(width) else return 0
  scored.get(all.tree.reach(members)) else 0
}

spec fn pixel_in(band: [bands.Strip], stencil: Int, place: Size, k: Int) -> u8 {
  if 0 <= stencil < band.size and 0 <= k < cell_size {
    band[stencil].pixel(place / group_cells, place % group_cells, k)
  } else {
    0
  }
}

// The pixels of one cell of a band.
spec fn spots_at(band: [bands.Strip], stencils: [Size], place: Size, wanted: Colors) -> [Spot] {
  range_list(0, cell_size).map(k => Spot {
    coverage: stencils.map(stencil => pixel_in(band, stencil, place, k)),
    wanted: scoring.wanted_in(wanted, k),
  })
}

spec fn Patch.cells(self, band: [bands.Strip], stencils: [Size]) -> [List<Spot>] {
  opaque

  claim result.size == @places.size
  claim every cell, spots in result {
    spots == spots_at(band, stencils, @places[cell], @wanted[cell])
  }

  range_list(0, @places.size).map(cell => spots_at(band, stencils, @places[cell], @wanted[cell]))
}

spec fn Patch.cells_in(self, print: Print, stencils: [Size]) -> [List<Spot>] {
  if @band < print.bands.size { @cells(print.bands[@band], stencils) } else { [] }
}

spec fn Patch.error(self, print: Print, stencils: [Size], members: [Size]) -> Int {
  claim result >= 0

  palette_of(print, stencils).cells_error(@cells_in(print, stencils), members)
}

// A pixel's bytes in a pile's `pixels`.
spec fn spelling(spot: Spot) -> [u8] { spot.coverage + spot.wanted }

spec fn are_spelled(spots: [Spot], count: Int, pixels: [u8]) -> Bool {
  pixels == spots.flat_map(spot => spelling(spot))
    and every spot in spots { spot.coverage.size == count }
}

proof fn spelled_size(spots: [Spot], count: Size, pixels: [u8]) {
  require are_spelled(spots, count, pixels)
  decreases spots.size
  claim pixels.size == spots.size * (count + 3)

  if spots.size > 0 {
    earlier = spots[..spots.size - 1]
    spelled_size(earlier, count, earlier.flat_map(spot => spelling(spot)))
  }
}

proof fn spelled_at(spots: [Spot], count: Size, pixels: [u8], index: Int, offset: Int) {
  require are_spelled(spots, count, pixels), 0 <= index < spots.size, 0 <= offset < count + 3
  claim pixels.get(index * (count + 3) + offset) == spelling(spots[index])[offset]

  earlier = spots[..index].flat_map(spot => spelling(spot))
  spelled_size(spots[..index], count, earlier)
}

spec fn spot_of(members: [Size], coverage: [Cell], wanted: Colors, k: Lane32) -> Spot {
  Spot {
    coverage: members.map(member => if member < coverage.size { coverage[member][k] } else { 0 }),
    wanted: bands.color_at(wanted, k),
  }
}

spec fn bare_spot(count: Size, paper: Color) -> Spot {
  Spot { coverage: range_list(0, count).map(_ => u8(0)), wanted: paper }
}

// Some spots in cells, with bare paper to fill the last.
spec fn in_cells(spots: [Spot], count: Size, paper: Color) -> [List<Spot>] {
  opaque

  claim result.size == spots.size.ceil_div(cell_size)
  claim every cell, own in result {
    own.size == cell_size and every k, spot in own {
      spot == (spots.get(cell * cell_size + k) else bare_spot(count, paper))
    }
  }

  range_list(0, spots.size.ceil_div(cell_size)).map(cell => {
    range_list(0, cell_size).map(k => spots.get(cell * cell_size + k) else bare_spot(count, paper))
  })
}

proof fn stays_bare(palette: Palette, count: Size, order: [Size]) {
  claim palette.color(bare_spot(count, palette.paper).coverage, order) == palette.paper
}

proof fn padding_is_free(palette: Palette, spots: [Spot], count: Size, order: [Size]) {
  cells = in_cells(spots, count, palette.paper)
  claim palette.cells_error(cells, order) == palette.error(spots, order)

  stays_bare(palette, count, order)
  prove every n in 0..cells.size + 1 {
    palette.cells_error(cells[..n], order)
      == palette.error(spots[..min(n * cell_size, spots.size)], order)
  } by {
    if n > 0 {
      (start, end) = ((n - 1) * cell_size, min(n * cell_size, spots.size))
      padding = cells[n - 1][end - start..]
      prove cells[n - 1] == spots[start..end] + padding
        and spots[..end] == spots[..start] + spots[start..end]
      sum_bounds(
        padding,
        spot => scoring.distance(palette.color(spot.coverage, order), spot.wanted),
        0,
        0,
      )
    }
  }
}

spec fn Pile.run_start(self, piece: Int) -> Int {
  min(max(piece - @patches.size, 0) * piece_size, @spots.size)
}

spec fn Pile.piece(self, print: Print, piece: Int) -> [List<Spot>] {
  if @patches.get(piece) is some(patch) { return patch.cells_in(print, @stencils) }
  [@spots[@run_start(piece)..@run_start(piece + 1)]]
}

// The error of the pieces before this one.
spec fn Pile.error_before(self, print: Print, piece: Int, members: [Size]) -> Int {
  opaque

  claim if piece == 0 { result == 0 }

  @patches[..max(min(piece, @patches.size), 0)].sum(patch => patch.error(print, @stencils, members))
    + palette_of(print, @stencils).error(@spots[..@run_start(piece)], members)
}

proof fn one_more_piece(pile: Pile, print: Print, piece: Size, members: [Size]) {
  claim pile.error_before(print, piece + 1, members)
    == pile.error_before(print, piece, members)
      + palette_of(print, pile.stencils).cells_error(pile.piece(print, piece), members)

  (start, end) = (pile.run_start(piece), pile.run_start(piece + 1))
  prove pile.spots[..end] == pile.spots[..start] + pile.spots[start..end]
}

proof fn all_pieces(pile: Pile, print: Print, members: [Size]) {
  pieces = pile.patches.size + pile.spots.size.ceil_div(piece_size)
  claim pile.error(print, members)
    == pile.error_before(print, pieces, members)
      + pile.flat.plain_error(palette_of(print, pile.stencils).solid_color(members))
      + scored_error(pile.scored, pile.stencils.size, members)
}
