// Compares some pixels with the drawing, in many orders of the stencils that ink them. The orders
// form a tree, so that those which begin alike share the work of laying their first inks.
//
// An order's error is the sum of its squared differences from the drawing, over all channels.
part proofs/scoring

import masks { Lane32 }
import ./bands { Cell, Colors, cell_size }
import ./ink { Dab, Ink }
import ./picture { Color }
import ./trees { Node, Tree }

// This many cells go through the whole tree together, and stay in the cache.
const batch_size = 8

// The plain version of one pixel's error.
pub spec fn distance(color: Color, wanted: Color) -> Int {
  opaque

  claim 0 <= result <= 3 * 255 * 255

  square(color[0] - wanted[0]) + square(color[1] - wanted[1]) + square(color[2] - wanted[2])
}

pub spec fn square(n: Int) -> Int {
  claim result >= 0 and if -255 <= n <= 255 { result <= 255 * 255 }

  n * n
}

// The paper, and the ink of each member of a tree.
pub data Palette { paper: Color, inks: List<Ink> }

// A pixel's coverage by each member, and the drawing's color there.
pub spec data Spot { coverage: List<u8>, wanted: Color }

pub spec fn Palette.dab(self, coverage: [u8], member: Int) -> Dab {
  Dab {
    ink: @inks.get(member) else Ink { color: @paper, opacity: 0 },
    coverage: coverage.get(member) else 0,
  }
}

pub spec fn Palette.color(self, coverage: [u8], order: [Size]) -> Color {
  last = order.last() else return @paper
  @dab(coverage, last).over(@color(coverage, order[..order.size - 1]))
}

pub spec fn Palette.error(self, spots: [Spot], order: [Size]) -> Int {
  claim result >= 0

  spots.sum(spot => distance(@color(spot.coverage, order), spot.wanted))
}

// The same, for the spots of each of some cells.
pub spec fn Palette.cells_error(self, cells: [List<Spot>], order: [Size]) -> Int {
  claim result >= 0

  cells.sum(spots => @error(spots, order))
}

// The color of a pixel that's solid in all the members.
pub spec fn Palette.solid_color(self, order: [Size]) -> Color {
  @color(@inks.map(_ => u8(255)), order)
}

// All that matters of the drawing, at pixels that are solid in each of their stencils.
pub data Flat { pixels: Int = 0, sums: [Int; 3] = [0; 3], squares: Int = 0 }

// Their error, if they're all printed in one color.
pub spec fn Flat.plain_error(self, color: Color) -> Int {
  opaque

  @squares + parts(@pixels, @sums[0], @sums[1], @sums[2], color)
}

spec fn parts(pixels: Int, red: Int, green: Int, blue: Int, color: Color) -> Int {
  (pixels * color[0] - 2 * red) * color[0]
    + (pixels * color[1] - 2 * green) * color[1]
    + (pixels * color[2] - 2 * blue) * color[2]
}

// Whether it could be the sums of some pixels, as far as the search's bounds go.
pub spec fn Flat.is_possible(self) -> Bool {
  every color: Color { @plain_error(color) >= 0 }
}

pub inline fn Flat.of_pixel(wanted: Color) -> Flat {
  claim every color: Color { result.plain_error(color) == distance(color, wanted) }

  (red, green, blue) = (Int(wanted[0]), Int(wanted[1]), Int(wanted[2]))
  Flat { pixels: 1, sums: [red, green, blue], squares: red * red + green * green + blue * blue }
}

pub fn Flat.is_empty(self) -> Bool {
  claim if result {
    every color: Color { @plain_error(color) == 0 }
  }

  self == Flat {}
}

pub fn Flat.add(edit self, more: Flat) {
  claim every color: Color {
    @plain_error(color) == (old self).plain_error(color) + more.plain_error(color)
  }

  @pixels += more.pixels
  @squares += more.squares
  for channel in 0..3 { @sums[channel] += more.sums[channel] }
}

fn Flat.error(self, color: Color) -> Int {
  claim result == @plain_error(color)

  var error = @squares
  for channel, value in color { error += (@pixels * value - 2 * @sums[channel]) * value }
  error
}

// A tree, with its members' inks. Its methods add to the leaves' items in a list of `errors`.
pub data Scorer { palette: Palette, tree: read Tree } where palette.inks.size == tree.width

pub fn Scorer.add_flat(self, flat: Flat, edit errors: [Int]) {
  require errors.size == @tree.nodes.size
  claim every at, path in @tree.paths {
    errors[at]
      == (old errors)[at]
        + if path.size == @tree.width { flat.plain_error(@palette.solid_color(path)) } else { 0 }
  }

  if flat.is_empty() { return }
  var colors = List.filled(1 + @tree.width, @palette.paper)
  for at, Node { member, depth, .. } in @tree.nodes {
    invariant colors.size == 1 + @tree.width and colors[0] == @palette.paper
    invariant at == 0 or every d in 0..@tree.paths[at - 1].size + 1 {
      colors[d] == @palette.solid_color(@tree.paths[at - 1][..d])
    }

    if depth > 0 {
      colors[depth] = solid_over(@palette.inks[member], colors[depth - 1])
    }

    if depth == @tree.width { errors[at] += flat.error(colors[depth]) }
  }
}

fn solid_over(of: Ink, under: Color) -> Color {
  claim result == Dab { ink: of, coverage: 255 }.over(under)

  var color = under
  for channel in 0..3 {
    color[channel] = ink.mix(under[channel], of.color[channel], of.opacity)
  }

  color
}

type Wide = [u16; cell_size]

// A cell's colors, with room to be multiplied.
pub type WideColors = [Wide; 3]

// What `ink.mix` would multiply a cell's colors by, and then add to them, before it divides.
type Blend { kept: Wide, added: WideColors }

inline fn Blend.set(edit self, of: Ink, coverage: Cell) {
  claim every k in 0..cell_size { @has_dab(k, Dab { ink: of, coverage: coverage[k] }) }

  var shares = [u16(0); cell_size]
  for k in 0..cell_size { shares[k] = ink.hiding(of.opacity, coverage[k]) }
  for k in 0..cell_size { @kept[k] = 255 -% shares[k] }
  for channel in 0..3 {
    for k in 0..cell_size {
      @added[channel][k] = (u16(of.color[channel]) *% shares[k]) +% 128
    }
  }
}

inline fn mixed(under: u16, kept: u16, added: u16) -> u16 {
  u16((u32((under *% kept) +% added) * 257) >> 16)
}

inline fn Blend.lay(self, under: WideColors, edit out: WideColors) {
  claim @lays(under, out)

  for channel in 0..3 {
    var levels = [u16(0); cell_size]
    for k in 0..cell_size {
      levels[k] = mixed(under[channel][k], @kept[k], @added[channel][k])
    }

    out[channel] = levels
  }
}

inline fn Blend.over(self, under: WideColors) -> WideColors {
  claim @lays(under, result)

  var colors = [[u16(0); cell_size]; 3]
  @lay(under, edit colors)
  colors
}

// Each lane adds up the squares of two pixels.
pub type Squares = [i32; cell_size / 2]

pub spec fn are_small(sums: Squares, cell_count: Int) -> Bool {
  every sum in sums { 0 <= sum <= cell_count * 6 * 255 * 255 }
}

// Adds one cell's error, given that `sums` has that of no more than 64.
inline fn add_squares(colors: WideColors, wanted: Colors, _cell_count: Size, edit sums: Squares) {
  proved require is_narrow(colors) and are_small(sums, _cell_count) and _cell_count <= 64
  claim are_small(sums, _cell_count + 1)
  claim sums.sum() == (old sums).sum() + cell_distance(colors, wanted)

  for channel in 0..3 { add_channel(colors[channel], wanted[channel], edit sums) }
  proof by_pairs(colors, wanted, old sums, sums)
}

inline fn add_channel(levels: Wide, wanted: Cell, edit sums: Squares) {
  proved require (every level in levels { level <= 255 }) and are_small(sums, 100)
  claim every k in 0..cell_size / 2 {
    sums[k]
      == (old sums)[k]
        + square(levels[2 * k] - wanted[2 * k])
        + square(levels[2 * k + 1] - wanted[2 * k + 1])
  }

  var apart = [i16(0); cell_size]
  for k in 0..cell_size { apart[k] = i16.wrap(levels[k]) -% i16(wanted[k]) }
  for k in 0..cell_size / 2 {
    sums[k] = with_squares(sums[k], apart[2 * k], apart[2 * k + 1])
  }
}

inline fn with_squares(sum: i32, even: i16, odd: i16) -> i32 {
  claim if 0 <= sum <= 1 << 30 and -255 <= even <= 255 and -255 <= odd <= 255 {
    result == sum + square(even) + square(odd)
  }

  sum +% (i32(even) * i32(even) +% i32(odd) * i32(odd))
}

inline fn total_of(sums: Squares) -> i32 {
  proved require are_small(sums, 100)
  claim result == sums.sum()

  var total: i32 = 0
  for k, sum in sums {
    invariant total == sums[..k].sum() and 0 <= total <= k * 600 * 255 * 255

    total = total +% sum
  }

  total
}

// A flat in the making, from the cells of one group, which are too few to wrap its lanes.
pub type Lanes { pub readonly cell_count: Size, sums: WideColors, squares: Squares }
  claim @cell_count <= 64 and are_small(@squares, @cell_count)
  claim every channel in 0..3 {
    every k in 0..cell_size { @sums[channel][k] <= 255 * @cell_count }
  }

pub spec fn Lanes.plain_error(self, color: Color) -> Int {
  opaque

  @squares.sum()
    + parts(@cell_count * cell_size, @sums[0].sum(), @sums[1].sum(), @sums[2].sum(), color)
}

// The error of a cell that's all printed in one color.
pub spec fn flat_distance(color: Color, wanted: Colors) -> Int {
  opaque

  claim result >= 0

  range_list(0, cell_size).sum(k => distance(color, wanted_in(wanted, k)))
}

pub spec fn wanted_in(wanted: Colors, k: Int) -> Color {
  if 0 <= k < cell_size { bands.color_at(wanted, k) } else { [0, 0, 0] }
}

pub inline fn Lanes.new() -> Lanes {
  claim result.cell_count == 0 and every color: Color { result.plain_error(color) == 0 }

  Lanes { cell_count: 0, sums: [[0; cell_size]; 3], squares: [0; cell_size / 2] }
}

pub inline fn Lanes.add(edit self, wanted: Colors) {
  proved require @cell_count < 64
  claim @cell_count == old @cell_count + 1
  claim every color: Color {
    @plain_error(color) == (old self).plain_error(color) + flat_distance(color, wanted)
  }

  add_squares([[0; cell_size]; 3], wanted, @cell_count, edit @squares)
  @sums = [plus(@sums[0], wanted[0]), plus(@sums[1], wanted[1]), plus(@sums[2], wanted[2])]

  @cell_count += 1
  prove every color: Color {
    @plain_error(color) == (old self).plain_error(color) + flat_distance(color, wanted)
  } by {
    lanes_add_up(old self, self, wanted, color)
  }
}

inline fn plus(sums: Wide, more: Cell) -> Wide {
  proved require every sum in sums { sum <= 64 * 255 }
  claim every k in 0..cell_size { result[k] == sums[k] + more[k] }

  var added = [u16(0); cell_size]
  for k in 0..cell_size { added[k] = sums[k] +% u16(more[k]) }
  added
}

pub inline fn Lanes.flat(self) -> Flat {
  claim every color: Color { result.plain_error(color) == @plain_error(color) }

  Flat {
    pixels: @cell_count * cell_size,
    sums: [lane_total(@sums[0]), lane_total(@sums[1]), lane_total(@sums[2])],
    squares: total_of(@squares),
  }
}

inline fn lane_total(sums: Wide) -> u32 {
  claim result == sums.sum()

  var total = u32(0)
  for k, sum in sums {
    invariant total == sums[..k].sum() and total <= k * 65_535

    total = total +% u32(sum)
  }

  total
}

// For each cell of a batch, one member's blend, or the colors after some number of inks.
type Blends = [Blend; batch_size]
type Layer = [WideColors; batch_size]

// The spots of some cells, for proofs only.
pub type Spots = ProofOnly<List<List<Spot>>>

// Whether `coverage` has each member's cells in turn, for the drawing's cells in `wanted`.
pub spec fn are_packed(
  cells: [List<Spot>],
  count: Int,
  coverage: [Cell],
  wanted: [Colors],
) -> Bool {
  cells.size == wanted.size
    and (every cell, spots in cells { are_wanted(spots, wanted[cell]) })
    and every member in 0..count { has_member(cells, member, cells.size, coverage) }
}

// Whether it has one member's, for the first `count` cells.
pub spec fn has_member(cells: [List<Spot>], member: Int, count: Int, coverage: [Cell]) -> Bool {
  every cell in 0..min(count, cells.size) {
    coverage.get(member * cells.size + cell) is some(own) and are_covered(cells[cell], member, own)
  }
}

pub spec fn are_wanted(spots: [Spot], wanted: Colors) -> Bool {
  spots.size == cell_size
    and every k in 0..cell_size { spots[k].wanted == bands.color_at(wanted, k) }
}

pub spec fn are_covered(spots: [Spot], member: Int, coverage: Cell) -> Bool {
  spots.size == cell_size
    and every k in 0..cell_size { spots[k].coverage.get(member) == coverage[k] }
}

pub simd fn Scorer.add_cells(
  self,
  coverage: [Cell],
  wanted: [Colors],
  cells: Spots,
  edit errors: [Int],
) {
  require @tree.width > 0, errors.size == @tree.nodes.size
  proved require are_packed(cells, @tree.width, coverage, wanted)
  claim @has_added(cells, old errors, errors)

  count = @tree.width
  blank = Blend { kept: [0; cell_size], added: [[0; cell_size]; 3] }
  var blends = List.filled(count, [blank; batch_size])

  // The cells as they are after no inks, one ink and so on, along the path to the current node.
  [red, green, blue] = @palette.paper
  bare: WideColors = [[red; cell_size], [green; cell_size], [blue; cell_size]]
  var layers = List.filled(max(count - 1, 1), [bare; batch_size])
  for first in 0..wanted.size by batch_size {
    invariant blends.size == count
      and layers.size == max(count - 1, 1)
      and layers[0] == [bare; batch_size]

    end = min(first + batch_size, wanted.size)
    batch: Spots = proof_only(cells[first..end])
    for member in 0..count {
      own = coverage[member * wanted.size..][first..end]
      @set_blends(member, own, batch, edit blends[member])
    }

    @add_batch(blends, wanted[first..end], batch, edit layers, edit errors)
  }
}

inline fn Scorer.set_blends(
  self,
  member: Size,
  coverage: [Cell],
  cells: Spots,
  edit blends: Blends,
) {
  require member < @palette.inks.size, coverage.size <= batch_size
  proved require cells.size == coverage.size
    and every cell, spots in cells { are_covered(spots, member, coverage[cell]) }
  claim @has_blends(blends, member, cells)

  for cell, own in coverage { blends[cell].set(@palette.inks[member], own) }
}

inline fn Scorer.add_batch(
  self,
  blends: [Blends],
  wanted: [Colors],
  cells: Spots,
  edit layers: [Layer],
  edit errors: [Int],
) {
  spec count = @tree.width
  require wanted.size <= batch_size, @tree.width > 0, blends.size == @tree.width
  require layers.size == max(@tree.width - 1, 1), errors.size == @tree.nodes.size
  proved require cells.size == wanted.size
    and every cell, spots in cells { are_wanted(spots, wanted[cell]) }
  proved require every member, own in blends { @has_blends(own, member, cells) }
  proved require @has_layer(layers[0], [], cells)
  claim layers[0] == (old layers)[0] and @has_added(cells, old errors, errors)

  // A leaf's last two inks are laid together, so the first of them is only noted.
  var noted: Size = 0
  for at in 1..@tree.nodes.size {
    spec way = @tree.paths[at - 1]

    invariant layers[0] == (old layers)[0]
    invariant every d in 0..min(way.size + 1, layers.size) {
      @has_layer(layers[d], way[..d], cells)
    }

    invariant count < 2 or way.size < count - 1 or noted == way[count - 2]

    proof trees.goes_on(@tree, at)
    Node { member, depth, .. } = @tree.nodes[at]
    path: Order = proof_only(@tree.paths[at])
    if depth < @tree.width - 1 {
      @lay(
        blends[member],
        layers[Int(depth) - 1],
        wanted.size,
        path,
        cells,
        edit layers[Int(depth)],
      )
    } else if depth < @tree.width {
      noted = member
    } else if depth == 1 {
      errors[at] += @final_error(
        false,
        blends[member],
        blends[member],
        layers[0],
        wanted,
        path,
        cells,
      )
    } else {
      under = layers[Int(depth) - 2]
      errors[at] += @final_error(true, blends[noted], blends[member], under, wanted, path, cells)
    }
  }
}

type Order = ProofOnly<List<Size>>

// Lays the last ink of a path.
inline fn Scorer.lay(
  self,
  blends: Blends,
  under: Layer,
  count: Size,
  path: Order,
  cells: Spots,
  edit out: Layer,
) {
  require count <= batch_size
  proved require cells.size == count and path.size > 0
  proved require @has_blends(blends, path[path.size - 1], cells)
    and @has_layer(under, path[..path.size - 1], cells)
  claim @has_layer(out, path, cells)

  for cell in 0..count {
    blends[cell].lay(under[cell], edit out[cell])
    proof laid(@palette, blends[cell], under[cell], out[cell], cells[cell], path)
  }
}

// Lays an order's last ink, or its last two, and compares the result with the drawing without
// storing it.
inline fn Scorer.final_error(
  self,
  has_two: Bool,
  first: Blends,
  last: Blends,
  under: Layer,
  wanted: [Colors],
  path: Order,
  cells: Spots,
) -> i32 {
  spec laid_before = path.size - 1 - Int(has_two)
  require wanted.size <= batch_size
  proved require cells.size == wanted.size
    and every cell, spots in cells { are_wanted(spots, wanted[cell]) }
  proved require laid_before >= 0 and @has_layer(under, path[..laid_before], cells)
  proved require @has_blends(first, path[laid_before], cells)
    and @has_blends(last, path[path.size - 1], cells)
  claim result == @palette.cells_error(cells, path)

  var sums = [i32(0); cell_size / 2]
  for cell in 0..wanted.size {
    // The lanes add up to the plain error so far, and are too small to wrap.
    invariant are_small(sums, cell) and sums.sum() == @palette.cells_error(cells[..cell], path)

    beneath = if has_two { first[cell].over(under[cell]) } else { under[cell] }
    proof if has_two {
      laid(@palette, first[cell], under[cell], beneath, cells[cell], path[..path.size - 1])
    }

    colors = last[cell].over(beneath)
    proof laid(@palette, last[cell], beneath, colors, cells[cell], path)
    proof distance_of_spots(@palette, colors, wanted[cell], cells[cell], path)
    add_squares(colors, wanted[cell], cell, edit sums)
  }

  total_of(sums)
}
