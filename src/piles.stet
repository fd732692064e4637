// Sorts a print's cells by the stencils that ink them. A cell's colors depend only on the order of
// those, which are usually just a few of all the stencils.
//
// This is the only look at the drawing, and little of it has to be kept. Cells that are solid in
// all their stencils are summed, and those that have few stencils are scored at once in every
// order.
part proofs/piles

import masks { Lane32, Lane64 }
import parallel
import ./bands { Band, Cell, Colors, Mark, Print, cell_size, group_cells }
import ./omissions
import ./picture { Color, Picture }
import ./scoring { Flat, Palette, Scorer, Spot, Spots }
import ./sequence { Rules }
import ./trees { Node, Tree, root }

// A pile of no more stencils than this is *shallow*.
const shallow_size = 4

// A tree that has every order of its members, whatever the rules say.
type Unruled { tree: Tree }
  claim @tree.is_indexed()
  claim every order: List<Size> {
    if sequence.is_order_of(order, @tree.width) { @tree.has(order) }
  }

fn Unruled.new(width: Size) -> Unruled {
  tree = Tree.of_all(Rules.none_for(width))
  prove every order: List<Size> {
    if sequence.is_order_of(order, width) { tree.has(order) }
  } by {
    sequence.beginnings(Rules.none_for(width), order)
  }

  Unruled { tree }
}

const shallow_trees: List<Unruled> = List.filled_by(shallow_size + 1, size => Unruled(size))

// This many cells are gathered at a time to be scored.
const gather_size = 64

// Some cells of one band, with the drawing's colors for each.
type Patch { band: Size, places: List<Size>, wanted: List<Colors> }
  claim @wanted.size == @places.size

// Pixels that are inked by no stencils but these, which are listed in rising order.
pub type Pile {
  pub readonly stencils: List<Size>,
  flat: Flat = Flat {},
  scored: List<Int> = [],     // If it's shallow, the other cells' errors in its tree of all orders.
  patches: List<Patch> = [],  // Otherwise, those cells.
  pixels: List<u8> = [],      // After `sort_pixels`, each pixel's coverages and wanted color.
  spots: ProofOnly<List<Spot>> = proof_only([]),
}
  claim are_spelled(@spots, @stencils.size, @pixels)

pub fn Pile.is_shallow(self) -> Bool { @stencils.size <= shallow_size }

// What a pile holds of the error, if its members are printed in some order.
pub spec fn Pile.error(self, print: Print, members: [Size]) -> Int {
  opaque

  palette = palette_of(print, @stencils)
  @flat.plain_error(palette.solid_color(members))
    + scored_error(@scored, @stencils.size, members)
    + @patches.sum(patch => patch.error(print, @stencils, members))
    + palette.error(@spots, members)
}

fn Pile.add(edit self, take more: Pile) {
  proved require more.stencils == @stencils
  claim @stencils == old @stencils

  @flat.add(more.flat)
  @scored.grow_to(more.scored.size, 0)
  add_each(edit @scored, more.scored)
  @spots = proof_only(@spots + more.spots)
  @pixels.append(take more.pixels)
  @patches.append(take more.patches)
}

fn Pile.scorer(self, print: Print, tree: Tree) -> Scorer {
  from tree
  claim result.palette == palette_of(print, @stencils) and identical(result.tree, tree)

  inks = @stencils.map(stencil => print.inks[stencil])
  Scorer { palette: Palette { paper: print.paper, inks }, tree }
}

simd fn score_patch(
  scorer: Scorer,
  stencils: [Size],
  band: Band,
  patch: Patch,
  edit errors: [Int],
) {
  require stencils.size == scorer.tree.width
  claim scorer.has_added(patch.cells(band, stencils), old errors, errors)

  cells: Spots = proof_only(patch.cells(band, stencils))
  var coverage = List.filled(stencils.size * patch.places.size, [u8(0); cell_size])
  for member, stencil in stencils {
    invariant coverage.size == stencils.size * cells.size
    invariant every done in 0..member { scoring.has_member(cells, done, cells.size, coverage) }

    strip = band[stencil]
    for cell, place in patch.places {
      invariant coverage.size == stencils.size * cells.size
      invariant every done in 0..member { scoring.has_member(cells, done, cells.size, coverage) }
      invariant scoring.has_member(cells, member, cell, coverage)

      coverage[member * patch.places.size + cell] = strip.cell(place)
    }
  }

  scorer.add_cells(coverage, patch.wanted, cells, edit errors)
}

// Scores the pixels from `first` up to `end`. The last cell's padding is uninked in the print and
// bare in the drawing, so it adds no error.
fn Pile.score_pixels(self, scorer: Scorer, first: Size, end: Size, edit errors: [Int]) {
  require @stencils.size == scorer.tree.width, first <= end
  proved require end <= @spots.size
  claim scorer.has_added([@spots[first..end]], old errors, errors)

  (count, cell_count) = (@stencils.size, (end - first).ceil_div(cell_size))
  cells: Spots = proof_only(in_cells(@spots[first..end], count, scorer.palette.paper))
  var coverage = List<Cell>(), wanted = List<Colors>()
  for member in 0..count {
    invariant coverage.size == member * cell_count
    invariant every done in 0..member { scoring.has_member(cells, done, cell_count, coverage) }

    for cell in 0..cell_count {
      invariant coverage.size == member * cell_count + cell
      invariant every done in 0..member { scoring.has_member(cells, done, cell_count, coverage) }
      invariant scoring.has_member(cells, member, cell, coverage)

      coverage.push(@bytes_at(first + cell * cell_size, end, member, 0))
    }
  }

  for cell in 0..cell_count {
    invariant wanted.size == cell
    invariant every done, colors in wanted { scoring.are_wanted(cells[done], colors) }

    (start, paper) = (first + cell * cell_size, scorer.palette.paper)
    wanted.push([
      @bytes_at(start, end, count, paper[0]),
      @bytes_at(start, end, count + 1, paper[1]),
      @bytes_at(start, end, count + 2, paper[2]),
    ])
  }

  scorer.add_cells(coverage, wanted, cells, edit errors)
  prove every path in scorer.tree.paths {
    scorer.palette.cells_error(cells, path)
      == scorer.palette.cells_error([@spots[first..end]], path)
  } by {
    padding_is_free(scorer.palette, @spots[first..end], count, path)
  }
}

// Returns one byte of each of a cell's worth of pixels, with `padding` for those from `end` on.
inline fn Pile.bytes_at(self, first: Size, end: Size, offset: Size, padding: u8) -> Cell {
  proved require end <= @spots.size and offset < @stencils.size + 3
  claim every k in 0..cell_size {
    result[k] == if first + k < end { spelling(@spots[first + k])[offset] } else { padding }
  }

  var cell = [padding; cell_size]
  for k in 0..min(end - first, cell_size) {
    invariant every j in 0..cell_size {
      cell[j] == if j < k { spelling(@spots[first + j])[offset] } else { padding }
    }

    proof spelled_at(@spots, @stencils.size, @pixels, first + k, offset)
    cell[k] = @pixels[(first + k) * (@stencils.size + 3) + offset]
  }

  cell
}

// Its work is cut into *pieces*, which are its patches and then runs of this many pixels.
const piece_size = gather_size * cell_size

// Returns the error of some pieces at each leaf.
fn Pile.score_pieces(self, print: Print, scorer: Scorer, first: Size, end: Size) -> List<Int> {
  proved require first <= end <= @patches.size + @spots.size.ceil_div(piece_size)
  proved require scorer.palette == palette_of(print, @stencils)
  claim result.size == scorer.tree.nodes.size
  claim every at, path in scorer.tree.paths {
    if path.size == scorer.tree.width {
      result[at] == @error_before(print, end, path) - @error_before(print, first, path)
    }
  }

  proof spelled_size(@spots, @stencils.size, @pixels)
  var errors = List.filled(scorer.tree.nodes.size, 0)
  for piece in first..end {
    invariant errors.size == scorer.tree.nodes.size
    invariant every at, path in scorer.tree.paths {
      if path.size == scorer.tree.width {
        errors[at] == @error_before(print, piece, path) - @error_before(print, first, path)
      }
    }

    if @patches.get(piece) is some(patch) {
      score_patch(scorer, @stencils, print.bands[patch.band], patch, edit errors)
    } else {
      start = (piece - @patches.size) * piece_size
      @score_pixels(scorer, start, min(start + piece_size, @pixel_count()), edit errors)
    }

    prove every path in scorer.tree.paths {
      @error_before(print, piece + 1, path)
        == @error_before(print, piece, path)
          + scorer.palette.cells_error(@piece(print, piece), path)
    } by {
      one_more_piece(self, print, piece, path)
    }
  }

  errors
}

fn Pile.pixel_count(self) -> Size {
  claim result == @spots.size

  proof spelled_size(@spots, @stencils.size, @pixels)
  @pixels.size / (@stencils.size + 3)
}

// Returns where one of some nearly equal parts starts.
fn share(total: Size, part: Size, part_count: Size) -> Size {
  require part <= part_count, part_count > 0
  claim result == part * total / part_count and result <= total

  part * total / part_count
}

// Returns the pile's error at each leaf of a tree of its stencils' orders.
pub fn Pile.errors(self, print: Print, tree: Tree) -> List<Int> {
  claim result.size == tree.nodes.size
  claim every at, path in tree.paths {
    if path.size == tree.width { result[at] == @error(print, path) }
  }

  scorer = @scorer(print, tree)
  runs = @pixel_count().ceil_div(piece_size)
  cell_count = @patches.sum(patch => patch.places.size) + gather_size * runs
  pieces = @patches.size + runs
  part_count = if cell_count > 100_000 / tree.nodes.size { min(pieces, 8) } else { 1 }
  var errors = List.filled(tree.nodes.size, 0)
  parts = parallel.filled_by(part_count, part => {
    @score_pieces(
      print,
      scorer,
      share(pieces, part, part_count),
      share(pieces, part + 1, part_count),
    )
  })

  for part, more in parts {
    invariant errors.size == tree.nodes.size
    invariant every at, path in tree.paths {
      if path.size == tree.width {
        errors[at] == @error_before(print, part * pieces / part_count, path)
      }
    }

    add_each(edit errors, more)
  }

  prove every at, path in tree.paths {
    if path.size == tree.width { errors[at] == @error_before(print, pieces, path) }
  }

  scorer.add_flat(@flat, edit errors)
  @add_scored(tree, edit errors)
  prove every at, path in tree.paths {
    if path.size == tree.width { errors[at] == @error(print, path) }
  } by {
    all_pieces(self, print, path)
  }

  errors
}

fn add_each(edit errors: [Int], more: [Int]) {
  require more.size <= errors.size
  claim every at, error in errors { error == (old errors)[at] + (more.get(at) else 0) }

  for at, error in more { errors[at] += error }
}

// Adds what was scored in the tree of all orders to the same orders in another tree.
fn Pile.add_scored(self, tree: Tree, edit errors: [Int]) {
  require errors.size == tree.nodes.size
  claim every at, path in tree.paths {
    if path.size == tree.width {
      errors[at] == (old errors)[at] + scored_error(@scored, @stencils.size, path)
    }
  }

  if @scored.is_empty() { return }
  all = shallow_trees[@stencils.size].tree
  var reached = [root; shallow_size + 1]
  for at, Node { member, depth, .. } in tree.nodes {
    invariant reached[0] == root
    invariant at == 0 or every d in 0..tree.paths[at - 1].size + 1 {
      reached.get(d) is some(node) and node == all.reach(tree.paths[at - 1][..d])
    }

    invariant every done, path in tree.paths {
      if path.size == tree.width {
        errors[done]
          == (old errors)[done]
            + if done < at { scored_error(@scored, @stencils.size, path) } else { 0 }
      }
    }

    if depth > 0 {
      proof trees.goes_on(tree, at)
      reached[depth] = all.child(reached[depth - 1], member) else panic("that tree has every order")
    }

    if depth == tree.width { errors[at] += @scored[reached[depth]] }
  }
}

// Numbers the sets of stencils that have been met, with 0 for the empty one.
type Sets { stencil_count: Size, members: List<List<Size>>, larger: List<Size> }

fn Sets.new(stencil_count: Size) -> Sets {
  Sets { stencil_count, members: [[]], larger: List.filled(stencil_count, 0) }
}

// Returns the number of a set with one more stencil, which has to be later than all that it has.
inline fn Sets.adding(edit self, set: Size, stencil: Size) -> Size {
  at = set * @stencil_count + stencil
  if @larger[at] == 0 {
    @larger[at] = @members.size
    @members.push(@members[set] + [stencil])
    @larger.grow_by(@stencil_count, 0)
  }

  @larger[at]
}

// Returns a cell of one of the drawing's rows, with bare paper past the edge of the sheet.
inline fn wanted_at(row: [u8], column: Size, paper: Color) -> Colors {
  var colors = bands.plain_colors(paper)
  rest = row[3 * cell_size * column..]
  if rest.size < 3 * cell_size { return last_wanted(rest, paper) }
  var samples = [u8(0); 3 * cell_size]
  samples.copy_from(rest[..3 * cell_size])
  for channel in 0..3 {
    for k in 0..cell_size { colors[channel][k] = samples[3 * k + channel] }
  }

  colors
}

fn last_wanted(samples: [u8], paper: Color) -> Colors {
  var colors = bands.plain_colors(paper)
  for at, sample in samples { colors[at % 3][at / 3] = sample }
  colors
}

// Sums some cells of one group, which are too few to wrap its lanes.
inline fn flat_of(row: [u8], first: Size, end: Size, paper: Color) -> Flat {
  var sums = [[u16(0); cell_size]; 3], squares = [i32(0); cell_size / 2]
  for column in first..end {
    wanted = wanted_at(row, column, paper)
    scoring.add_squares([[0; cell_size]; 3], wanted, column - first, edit squares)
    for channel in 0..3 {
      for k in 0..cell_size {
        sums[channel][k] = sums[channel][k] +% u16(wanted[channel][k])
      }
    }
  }

  var totals = [u32(0); 3], total_squares: i32 = 0
  for channel in 0..3 {
    for k in 0..cell_size { totals[channel] = totals[channel] +% u32(sums[channel][k]) }
  }

  for k in 0..cell_size / 2 { total_squares = total_squares +% squares[k] }
  Flat {
    pixels: (end - first) * cell_size,
    sums: [totals[0], totals[1], totals[2]],
    squares: total_squares,
  }
}

// What's been learned from some of the drawing's bands. Its marks count through the whole sheet.
pub type Survey {
  pub readonly piles: List<Pile>,
  pub readonly omissions: List<Mark>,
  positions: Map<List<Size>, Size>,
}
  claim every stencils, position in @positions {
    @piles.get(position) is some(pile) and pile.stencils == stencils
  }

pub fn Survey.new() -> Survey { Survey { piles: [], omissions: [], positions: Map() } }

fn Survey.add_pile(edit self, take pile: Pile) {
  position = @positions.get_or_insert(pile.stencils, @piles.size)
  if position == @piles.size { @piles.push(pile) } else { @piles[position].add(pile) }
}

pub fn Survey.add(edit self, take more: Survey) {
  @omissions.extend(more.omissions)
  for pile in take more.piles { @add_pile(pile) }
}

// The cells of one band that have the same stencils. Those that aren't flat are listed by place.
type Found { flat: Flat = Flat {}, places: List<Size> = [] }

// One band of the drawing, as rows of red, green and blue samples that start `stride` apart.
pub data Drawing { samples: [u8], stride: Size }

inline fn Drawing.row(self, print: Print, y: Size) -> [u8] {
  from self

  @samples[y * @stride..][..3 * print.sheet.width]
}

// Adds band `number`, which needn't be in the print yet.
pub simd fn Survey.add_band(edit self, print: Print, number: Size, band: Band, drawing: Drawing) {
  (per_row, columns) = (bands.groups_per_row(print.sheet), print.sheet.width.ceil_div(cell_size))
  first_place = bands.place_of(print.sheet, number * bands.band_rows, 0)
  var sets = Sets(band.size), found = List<Found>()
  for group in 0..bands.group_count(print.sheet, number) {
    (row, left) = (drawing.row(print, group / per_row), group % per_row * group_cells)
    on_sheet = bands.first_bits(columns - left)

    // A run of cells starts wherever some stencil does, or stops.
    var starts = u64(1), stored = u64(0), hidden = u64(0)
    for stencil, strip in band {
      own = strip.groups[group]
      starts |= own.inked ^ (own.inked <<% 1)
      stored |= own.stored & own.inked
      if print.inks[stencil].opacity != 0 { hidden |= own.solid() }
    }

    starts = (starts | (stored ^ (stored <<% 1))) & on_sheet
    var set_at: [Size; group_cells] = [0; group_cells]
    for stencil, strip in band {
      bands.each_bit(starts & strip.groups[group].inked, bit => {
        set_at[bit] = sets.adding(set_at[bit], stencil)
      })
    }

    found.grow_to(sets.members.size, Found {})
    bands.each_bit(starts, first => {
      end = ((starts | ~on_sheet) & ~bands.first_bits(first + 1)).trailing_zeros()
      edit same = found[set_at[first]]
      if bands.has_bit(stored, first) {
        for bit in first..end { same.places.push(group * group_cells + bit) }
      } else {
        same.flat.add(flat_of(row, left + first, left + end, print.paper))
      }
    })

    bands.each_bit(on_sheet & ~hidden, bit => {
      place = group * group_cells + bit
      pixels = omissions.in_cell(print, band, place, wanted_at(row, left + bit, print.paper))
      if pixels != 0 { @omissions.push(Mark { place: first_place + place, pixels }) }
    })
  }

  for set, Found { flat, places } in found {
    if flat.is_empty() and places.is_empty() { continue }
    var pile = Pile { stencils: sets.members[set], flat }
    for some_places in places.chunks(gather_size) {
      pile.add_patch(print, band, Patch(print, number, some_places, drawing))
    }

    @add_pile(pile)
  }
}

simd fn Patch.new(print: Print, band: Size, places: [Size], drawing: Drawing) -> Patch {
  per_row = bands.place_of(print.sheet, 1, 0)
  var wanted = List.filled(places.size, [[u8(0); cell_size]; 3])
  for cell, place in places {
    wanted[cell] = wanted_at(drawing.row(print, place / per_row), place % per_row, print.paper)
  }

  Patch { band, places, wanted }
}

fn Pile.add_patch(edit self, print: Print, band: Band, take patch: Patch) {
  all = shallow_trees.get(@stencils.size) else return @patches.push(patch)
  @scored.grow_to(all.tree.nodes.size, 0)
  score_patch(@scorer(print, all.tree), @stencils, band, patch, edit @scored)
}

// Adds pixel `k` of a cell, for which `coverage` has each of a deeper pile's members.
inline fn Pile.add_pixel(edit self, members: [Size], coverage: [Cell], wanted: Colors, k: Lane32) {
  require members.size == @stencils.size
  claim @stencils == old @stencils

  color = [wanted[0][k], wanted[1][k], wanted[2][k]]
  if members.is_empty() { return @flat.add(Flat.of_pixel(color)) }
  spec spot = spot_of(members, coverage, wanted, k)
  for done, member in members {
    invariant @pixels == old @pixels + spot.coverage[..done]

    @pixels.push(coverage[member][k])
  }

  @pixels.extend(color)
  @spots = proof_only(@spots + [spot])
}

// Sorts the pixels of a deep pile's patches into piles of their own.
simd fn Survey.add_pixels(edit self, print: Print, stencils: [Size], patches: [Patch]) {
  var sets = Sets(stencils.size), found = List<Pile>(), coverage = List<Cell>()
  for patch in patches {
    for cell, place in patch.places {
      var set_at: [Size; cell_size] = [0; cell_size]
      coverage.clear()
      for member, stencil in stencils {
        coverage.push(print.bands[patch.band][stencil].cell(place))
        bands.each_bit(bands.inked_pixels(coverage[member]), k => {
          set_at[k] = sets.adding(set_at[k], member)
        })
      }

      for members in sets.members[found.size..] {
        found.push(Pile { stencils: members.map(member => stencils[member]) })
      }

      for k, set in set_at {
        found[set].add_pixel(sets.members[set], coverage, patch.wanted[cell], k)
      }
    }
  }

  for pile in take found {
    if not (pile.pixels.is_empty() and pile.flat.is_empty()) { @add_pile(pile) }
  }
}

// Sorts the deep piles again, so that each pixel is inked by all the stencils of its pile. That
// takes longer than sorting cells, but where there's hatching or grain, the piles have far fewer
// orders.
pub fn sort_pixels(print: Print, deep: [read Pile]) -> Survey {
  var flats = Survey(), jobs = List<([Size], [Patch])>()
  for pile in deep {
    if not pile.flat.is_empty() {
      flats.add_pile(Pile { stencils: pile.stencils, flat: pile.flat })
    }

    for patches in pile.patches.chunks(64) { jobs.push((pile.stencils, patches)) }
  }

  var sorted = parallel.fold(
    jobs.size,
    32,
    Survey(),
    (edit part, job) => part.add_pixels(print, jobs[job].0, jobs[job].1),
    (edit whole, take part) => whole.add(part),
  )

  sorted.add(flats)
  sorted
}

// Surveys a drawing that's all in memory.
pub fn survey_of(print: Print, drawing: Picture) -> Survey {
  width = print.sheet.width
  parallel.fold(
    print.bands.size,
    16,
    Survey(),
    (edit part, band) => {
      samples = drawing.samples(band * bands.band_rows, bands.row_count(print.sheet, band))
      part.add_band(print, band, print.bands[band], Drawing { samples, stride: 3 * width })
    },
    (edit whole, take part) => whole.add(part),
  )
}
