// Sorts a print's cells by the stencils that ink them. A cell's colors depend only on the order of
// those, which are usually just a few of all the stencils.
//
// This is the only look at the drawing, and little of it has to be kept. Cells that are solid in
// all their stencils are summed, and those that have few stencils are scored at once in every
// order.
part proofs/piles, proofs/surveys

import masks { Lane32, Lane64 }
import parallel
import ./bands { Band, Cell, Colors, Mark, Print, cell_size, group_cells, has_bit }
import ./layering
import ./omissions { Contrast }
import ./picture { Color, Picture }
import ./scoring { Flat, Palette, Scorer, Spot, Spots }
import ./sequence { Rules, among, are_rising, is_order_of }
import ./trees { Node, Tree, root }

// A pile of no more stencils than this is *shallow*.
const shallow_size = 4

// A tree that has every order of its members, whatever the rules say.
type Unruled { tree: Tree }
  claim @tree.is_indexed()
  claim every order: List<Size> {
    if is_order_of(order, @tree.width) { @tree.has(order) }
  }

fn Unruled.new(width: Size) -> Unruled {
  tree = Tree.of_all(Rules.none_for(width))
  prove every order: List<Size> {
    if is_order_of(order, width) { tree.has(order) }
  } by {
    sequence.beginnings(Rules.none_for(width), order)
  }

  Unruled { tree }
}

const shallow_trees: List<Unruled> = List.filled_by(shallow_size + 1, size => Unruled(size))

// This many cells are gathered at a time to be scored.
const gather_size = 64

// Some cells of one band, with the drawing's colors for each.
type Patch { band: Size, places: List<Size>, wanted: List<Colors> }
  claim @wanted.size == @places.size

// Pixels that are inked by no stencils but these, which are listed in rising order. A pile doesn't
// know how many stencils its print has, so its claim bounds their numbers only by the largest Size.
pub type Pile {
  pub readonly stencils: List<Size>,
  flat: Flat = Flat {},
  scored: List<Int> = [],     // If it's shallow, the other cells' errors in its tree of all orders.
  patches: List<Patch> = [],  // Otherwise, those cells.
  pixels: List<u8> = [],      // After `sort_pixels`, each pixel's coverages and wanted color.
  spots: ProofOnly<List<Spot>> = proof_only([]),
}
  claim are_spelled(@spots, @stencils.size, @pixels) and are_rising(@stencils, Size.largest())
  claim @flat.is_possible() and every error in @scored { error >= 0 }

pub fn Pile.is_shallow(self) -> Bool { @stencils.size <= shallow_size }

// What a pile holds of the error, if its members are printed in some order.
pub spec fn Pile.error(self, print: Print, members: [Size]) -> Int {
  opaque

  claim result >= 0

  palette = palette_of(print, @stencils)
  @flat.plain_error(palette.solid_color(members))
    + scored_error(@scored, @stencils.size, members)
    + @patches.sum(patch => patch.error(print, @stencils, members))
    + palette.error(@spots, members)
}

// An order of all of a print's stencils.
pub spec data Trial { print: Print, order: List<Size> }

pub spec fn Pile.error_in(self, trial: Trial) -> Int {
  claim result >= 0

  @error(trial.print, among(trial.order, @stencils))
}

fn Pile.new(take stencils: List<Size>) -> Pile {
  proved require are_rising(stencils, Size.largest())
  claim result.stencils == stencils and every trial: Trial { result.error_in(trial) == 0 }

  Pile { stencils }
}

fn Pile.is_empty(self) -> Bool {
  claim if result {
    every trial: Trial { @error_in(trial) == 0 }
  }

  @flat.is_empty() and @scored.is_empty() and @patches.is_empty() and @pixel_count() == 0
}

inline fn Pile.add_flat(edit self, flat: Flat) {
  proved require flat.is_possible()
  claim @stencils == old @stencils
  claim every trial: Trial {
    @error_in(trial) == (old self).error_in(trial) + flat.plain_error(trial.solid_color(@stencils))
  }

  @flat.add(flat)
}

fn Pile.add(edit self, take more: Pile) {
  proved require more.stencils == @stencils
  claim @stencils == old @stencils
  claim every trial: Trial {
    @error_in(trial) == (old self).error_in(trial) + more.error_in(trial)
  }

  @flat.add(more.flat)
  @scored.grow_to(more.scored.size, 0)
  add_each(edit @scored, more.scored)
  @spots = proof_only(@spots + more.spots)
  @pixels.append(take more.pixels)
  @patches.append(take more.patches)
}

fn Pile.scorer(self, print: Print, tree: Tree) -> Scorer {
  from tree
  claim result.palette == palette_of(print, @stencils) and identical(result.tree, tree)

  inks = @stencils.map(stencil => print.inks[stencil])
  Scorer { palette: Palette { paper: print.paper, inks }, tree }
}

simd fn score_patch(
  scorer: Scorer,
  stencils: [Size],
  band: Band,
  patch: Patch,
  edit errors: [Int],
) {
  require stencils.size == scorer.tree.width
  claim scorer.has_added(patch.cells(band, stencils), old errors, errors)

  cells: Spots = proof_only(patch.cells(band, stencils))
  var coverage = List.filled(stencils.size * patch.places.size, [u8(0); cell_size])
  for member, stencil in stencils {
    strip = band[stencil]
    for cell, place in patch.places {
      invariant scoring.has_member(cells, member, cell, coverage)

      coverage[member * patch.places.size + cell] = strip.cell(place)
    }
  }

  scorer.add_cells(coverage, patch.wanted, cells, edit errors)
}

// Scores the pixels from `first` up to `end`. The last cell's padding is uninked in the print and
// bare in the drawing, so it adds no error.
fn Pile.score_pixels(self, scorer: Scorer, first: Size, end: Size, edit errors: [Int]) {
  require @stencils.size == scorer.tree.width, first <= end
  proved require end <= @spots.size
  claim scorer.has_added([@spots[first..end]], old errors, errors)

  (count, cell_count) = (@stencils.size, (end - first).ceil_div(cell_size))
  cells: Spots = proof_only(in_cells(@spots[first..end], count, scorer.palette.paper))
  var coverage = List<Cell>(), wanted = List<Colors>()
  for member in 0..count {
    invariant coverage.size == member * cell_count

    for cell in 0..cell_count {
      invariant every done in 0..member { scoring.has_member(cells, done, cell_count, coverage) }
      invariant scoring.has_member(cells, member, cell, coverage)

      coverage.push(@bytes_at(first + cell * cell_size, end, member, 0))
    }
  }

  for cell in 0..cell_count {
    invariant wanted.size == cell
    invariant every done, colors in wanted { scoring.are_wanted(cells[done], colors) }

    (start, paper) = (first + cell * cell_size, scorer.palette.paper)
    wanted.push([
      @bytes_at(start, end, count, paper[0]),
      @bytes_at(start, end, count + 1, paper[1]),
      @bytes_at(start, end, count + 2, paper[2]),
    ])
  }

  scorer.add_cells(coverage, wanted, cells, edit errors)
  prove every path in scorer.tree.paths {
    scorer.palette.cells_error(cells, path)
      == scorer.palette.cells_error([@spots[first..end]], path)
  } by {
    padding_is_free(scorer.palette, @spots[first..end], count, path)
  }
}

// Returns one byte of each of a cell's worth of pixels, with `padding` for those from `end` on.
inline fn Pile.bytes_at(self, first: Size, end: Size, offset: Size, padding: u8) -> Cell {
  proved require end <= @spots.size and offset < @stencils.size + 3
  claim every k in 0..cell_size {
    result[k] == if first + k < end { spelling(@spots[first + k])[offset] } else { padding }
  }

  var cell = [padding; cell_size]
  for k in 0..min(end - first, cell_size) {
    proof spelled_at(@spots, @stencils.size, @pixels, first + k, offset)
    cell[k] = @pixels[(first + k) * (@stencils.size + 3) + offset]
  }

  cell
}

// Its work is cut into *pieces*, which are its patches and then runs of this many pixels.
const piece_size = gather_size * cell_size

// Returns the error of some pieces at each leaf.
fn Pile.score_pieces(self, print: Print, scorer: Scorer, first: Size, end: Size) -> List<Int> {
  proved require first <= end <= @patches.size + @spots.size.ceil_div(piece_size)
  proved require scorer.palette == palette_of(print, @stencils)
  claim result.size == scorer.tree.nodes.size
  claim every at, path in scorer.tree.paths {
    if path.size == scorer.tree.width {
      result[at] == @error_before(print, end, path) - @error_before(print, first, path)
    }
  }

  var errors = List.filled(scorer.tree.nodes.size, 0)
  for piece in first..end {
    if @patches.get(piece) is some(patch) {
      score_patch(scorer, @stencils, print.bands[patch.band], patch, edit errors)
    } else {
      start = (piece - @patches.size) * piece_size
      @score_pixels(scorer, start, min(start + piece_size, @pixel_count()), edit errors)
    }

    prove every path in scorer.tree.paths {
      @error_before(print, piece + 1, path)
        == @error_before(print, piece, path)
          + scorer.palette.cells_error(@piece(print, piece), path)
    } by {
      one_more_piece(self, print, piece, path)
    }
  }

  errors
}

fn Pile.pixel_count(self) -> Size {
  claim result == @spots.size

  proof spelled_size(@spots, @stencils.size, @pixels)
  @pixels.size / (@stencils.size + 3)
}

// Scoring a pile lays each of its cells at each node of a tree. Up to about this many of those
// steps aren't worth sharing among threads.
const most_unshared_steps = 100_000

// Each part has an error for every node, to be added up at the end, so there are only a few parts.
const most_parts = 8

// Returns where one of some nearly equal parts starts.
fn share(total: Size, part: Size, part_count: Size) -> Size {
  require part <= part_count, part_count > 0
  claim result == part * total / part_count and result <= total

  part * total / part_count
}

// Returns the pile's error at each leaf of a tree of its stencils' orders.
pub fn Pile.errors(self, print: Print, tree: Tree) -> List<Int> {
  claim result.size == tree.nodes.size
  claim every at, path in tree.paths {
    if path.size == tree.width { result[at] == @error(print, path) }
  }

  scorer = @scorer(print, tree)
  runs = @pixel_count().ceil_div(piece_size)
  cell_count = @patches.sum(patch => patch.places.size) + gather_size * runs
  pieces = @patches.size + runs
  is_shared = cell_count > most_unshared_steps / tree.nodes.size
  part_count = if is_shared { min(pieces, most_parts) } else { 1 }
  var errors = List.filled(tree.nodes.size, 0)
  parts = parallel.filled_by(part_count, part => {
    @score_pieces(
      print,
      scorer,
      share(pieces, part, part_count),
      share(pieces, part + 1, part_count),
    )
  })

  for part, more in parts {
    invariant every at, path in tree.paths {
      if path.size == tree.width {
        errors[at] == @error_before(print, part * pieces / part_count, path)
      }
    }

    add_each(edit errors, more)
  }

  scorer.add_flat(@flat, edit errors)
  @add_scored(tree, edit errors)
  prove every at, path in tree.paths {
    if path.size == tree.width { errors[at] == @error(print, path) }
  } by {
    all_pieces(self, print, path)
  }

  errors
}

fn add_each(edit errors: [Int], more: [Int]) {
  require more.size <= errors.size
  claim every at, error in errors { error == (old errors)[at] + (more.get(at) else 0) }

  for at, error in more { errors[at] += error }
}

// Adds what was scored in the tree of all orders to the same orders in another tree.
fn Pile.add_scored(self, tree: Tree, edit errors: [Int]) {
  require errors.size == tree.nodes.size
  claim every at, path in tree.paths {
    if path.size == tree.width {
      errors[at] == (old errors)[at] + scored_error(@scored, @stencils.size, path)
    }
  }

  if @scored.is_empty() { return }
  all = shallow_trees[@stencils.size].tree
  var reached = [root; shallow_size + 1]
  for at, Node { member, depth, .. } in tree.nodes {
    invariant reached[0] == root
    invariant at == 0 or every d in 0..tree.paths[at - 1].size + 1 {
      reached.get(d) is some(node) and node == all.reach(tree.paths[at - 1][..d])
    }

    if depth > 0 {
      reached[depth] = all.child(reached[depth - 1], member) else panic("that tree has every order")
    }

    if depth == tree.width { errors[at] += @scored[reached[depth]] }
  }
}

// Numbers the sets of stencils that have been met, with 0 for the empty one.
type Sets { stencil_count: Size, members: List<List<Size>>, larger: List<Size> }
  claim @members.size > 0
    and @members[0].is_empty()
    and @larger.size == @members.size * @stencil_count
  claim every set in @members { are_rising(set, @stencil_count) }
  claim every at, set in @larger {
    set == 0
      or (@stencil_count > 0
        and @members.get(at / @stencil_count) is some(smaller)
        and @members.get(set) == smaller + [Size(at % @stencil_count)])
  }

fn Sets.new(stencil_count: Size) -> Sets {
  claim result.stencil_count == stencil_count

  Sets { stencil_count, members: [[]], larger: List.filled(stencil_count, 0) }
}

// Returns the number of a set with one more stencil, which has to be later than all that it has.
inline fn Sets.adding(edit self, set: Size, stencil: Size) -> Size {
  proved require set < @members.size
    and stencil < @stencil_count
    and are_rising(@members[set], stencil)
  claim @has_grown_from(old self) and @members.get(result) == @members[set] + [stencil]

  at = set * @stencil_count + stencil
  if @larger[at] == 0 {
    @larger[at] = @members.size
    @members.push(@members[set] + [stencil])
    @larger.grow_by(@stencil_count, 0)
  }

  @larger[at]
}

// Adds a stencil to those of some sets that are in a mask.
inline fn Sets.add_to(edit self, edit set_at: [Size], stencil: Size, mask: u64) {
  proved require stencil < @stencil_count and set_at.size <= 64
  proved require every set in set_at { set < @members.size and are_rising(@members[set], stencil) }
  claim @has_grown_from(old self)
  claim every j, set in set_at { @is_with(set, (old set_at)[j], stencil, has_bit(mask, j)) }

  var rest = mask
  spec var next = 0
  while rest != 0 {
    invariant every j in 0..64 { has_bit(rest, j) == (j >= next and has_bit(mask, j)) }
    invariant every j, set in set_at {
      @is_with(set, (old set_at)[j], stencil, j < next and has_bit(mask, j))
    }

    bit = masks.first_set_bit(rest)
    rest = masks.clear_first_set_bit(rest)
    set_at[bit] = @adding(set_at[bit], stencil)
    spec next = bit + 1
  }
}

// Returns a cell of some of the drawing's samples, with bare paper past their end.
inline fn wanted_at(samples: [u8], bit: Size, paper: Color) -> Colors {
  claim every k in 0..cell_size {
    bands.color_at(result, k) == sample_color(samples, bit * cell_size + k, paper)
  }

  rest = samples[3 * cell_size * bit..]
  if rest.size < 3 * cell_size { return last_wanted(rest, paper) }
  var colors = bands.plain_colors(paper), whole = [u8(0); 3 * cell_size]
  whole.copy_from(rest[..3 * cell_size])
  for channel in 0..3 {
    for k in 0..cell_size { colors[channel][k] = whole[3 * k + channel] }
  }

  colors
}

fn last_wanted(samples: [u8], paper: Color) -> Colors {
  require samples.size < 3 * cell_size
  claim every k in 0..cell_size { bands.color_at(result, k) == sample_color(samples, k, paper) }

  var colors = bands.plain_colors(paper)
  for next in 0..samples.size / 3 {
    (colors[0][next], colors[1][next], colors[2][next]) =
      (samples[3 * next], samples[3 * next + 1], samples[3 * next + 2])
  }

  colors
}

// Sums some cells of one group.
inline fn flat_of(samples: [u8], first: Size, end: Size, paper: Color) -> Flat {
  require first <= end <= group_cells
  claim result.is_possible()
  claim every color: Color {
    result.plain_error(color) == run_error(color, samples, first, end, paper)
  }

  var lanes = scoring.Lanes()
  for bit in first..end {
    invariant every color: Color {
      lanes.plain_error(color) == run_error(color, samples, first, bit, paper)
    }

    wanted = wanted_at(samples, bit, paper)
    lanes.add(wanted)
    prove every color: Color {
      run_error(color, samples, first, bit + 1, paper)
        == run_error(color, samples, first, bit, paper) + scoring.flat_distance(color, wanted)
    } by {
      longer_run(color, samples, first, bit, paper, wanted)
    }
  }

  lanes.flat()
}

// What's been learned from some of the drawing's bands. Its marks count through the whole sheet.
pub type Survey {
  pub readonly piles: List<Pile>,
  pub readonly omissions: List<Mark>,
  positions: Map<List<Size>, Size>,
}
  claim every stencils, position in @positions {
    @piles.get(position) is some(pile) and pile.stencils == stencils
  }

pub spec fn Survey.error(self, trial: Trial) -> Int { @piles.sum(pile => pile.error_in(trial)) }

pub fn Survey.new() -> Survey {
  claim result.piles.is_empty()

  Survey { piles: [], omissions: [], positions: Map() }
}

fn Survey.add_pile(edit self, take pile: Pile) {
  claim every trial: Trial {
    @error(trial) == (old self).error(trial) + pile.error_in(trial)
  }

  if pile.is_empty() { return }
  position = @positions.get_or_insert(pile.stencils, @piles.size)
  if position == @piles.size { @piles.push(pile) } else { @piles[position].add(pile) }
}

fn Survey.add_piles(edit self, take more: List<Pile>) {
  claim every trial: Trial {
    @error(trial) == (old self).error(trial) + more.sum(pile => pile.error_in(trial))
  }

  for pile in take more { @add_pile(pile) }
}

pub fn Survey.add(edit self, take more: Survey) {
  claim every trial: Trial { @error(trial) == (old self).error(trial) + more.error(trial) }

  @omissions.extend(more.omissions)
  @add_piles(take more.piles)
}

// The cells of one band that have the same stencils. Those that aren't flat are listed by place.
type Found { pile: Pile, places: List<Size> = [] }

// One band of the drawing, as rows of red, green and blue samples that start `stride` apart.
pub data Drawing { samples: [u8], stride: Size }

pub spec fn Drawing.color(self, x: Int, y: Int) -> Color {
  at = y * @stride + 3 * x
  [@samples.get(at) else 0, @samples.get(at + 1) else 0, @samples.get(at + 2) else 0]
}

// The plain version of the error in one band.
pub spec fn Trial.band_error(self, number: Int, drawing: Drawing) -> Int {
  top = number * bands.band_rows
  range_list(0, min(bands.band_rows, @print.sheet.height - top))
    .sum(y => @row_error(top, y, drawing))
}

pub spec fn Trial.row_error(self, top: Int, y: Int, drawing: Drawing) -> Int {
  range_list(0, @print.sheet.width).sum(x => {
    scoring.distance(@print.plain_color(@order, x, top + y), drawing.color(x, y))
  })
}

// Whether it's an order of a print that's like this one, and has this band.
pub spec fn Trial.is_with(self, print: Print, number: Int, band: Band) -> Bool {
  @print.sheet == print.sheet
    and @print.paper == print.paper
    and @print.inks == print.inks
    and 0 <= number < @print.bands.size
    and identical(@print.bands[number], band)
    and is_order_of(@order, print.inks.size)
}

// One band of a print, which needn't be in the print yet, beside the same band of the drawing.
type Look { print: read Print, number: Size, band: read Band, drawing: Drawing }

// Returns the drawing's samples from the start of a group to the end of its row.
inline fn Look.samples(self, group: Size) -> [u8] {
  from self
  claim @has_samples(group, result)

  per_row = bands.groups_per_row(@print.sheet)
  row = @drawing.samples[group / per_row * @drawing.stride..][..3 * @print.sheet.width]
  row[3 * (group % per_row * bands.group_size)..]
}

// Returns a group's cells that some stencil stores, and those where a run of like cells starts. A
// run starts wherever some stencil does, or stops.
inline fn runs_in(band: Band, group: Size) -> (u64, u64) {
  claim are_runs(band, group, result.0, result.1)

  var stored = u64(0), starts = u64(1)
  for done, strip in band {
    invariant has_bit(starts, 0)
      and every earlier in band[..done] { has_runs(earlier, group, stored, starts) }

    own = strip.groups[group]
    starts = with_changes(starts, own.inked)
    stored |= own.stored & own.inked
  }

  (stored, with_changes(starts, stored))
}

// Adds each bit at which another mask changes.
inline fn with_changes(starts: u64, mask: u64) -> u64 {
  claim every j in 0..64 {
    has_bit(result, j)
      == (has_bit(starts, j) or has_bit(mask, j) != (j > 0 and has_bit(mask, j - 1)))
  }

  starts | (mask ^ (mask <<% 1))
}

// Returns the set of the stencils that ink each of some cells of a group.
inline fn Sets.of_cells(edit self, band: Band, group: Size, cells: u64) -> [Size; group_cells] {
  proved require @stencil_count == band.size
  claim @has_grown_from(old self)
  claim every j, set in result { @is_of_cell(set, band, group, j, has_bit(cells, j)) }

  var set_at: [Size; group_cells] = [0; group_cells]
  for stencil, strip in band {
    invariant every j, set in set_at {
      @is_of_cell(set, band[..stencil], group, j, has_bit(cells, j))
    }

    @add_to(edit set_at, stencil, cells & strip.groups[group].inked)
  }

  set_at
}

// Adds a run of cells that are inked by just its stencils.
inline fn Found.add_run(
  edit self,
  look: Look,
  samples: [u8],
  group: Size,
  first: Size,
  end: Size,
  is_stored: Bool,
) {
  require first <= end <= group_cells
  proved require look.has_samples(group, samples) and @is_sound(look)
  proved require every bit in first..end {
    look.is_like(group * group_cells + bit, @pile.stencils, not is_stored)
  }

  claim @pile.stencils == old @pile.stencils and @is_sound(look)
  claim every trial: Trial {
    if look.suits(trial) {
      @error(look, trial)
        == (old self).error(look, trial)
          + look.error_between(trial, group * group_cells + first, group * group_cells + end)
    }
  }

  if is_stored {
    for bit in first..end { @places.push(group * group_cells + bit) }

    return
  }

  @pile.add_flat(flat_of(samples, first, end, look.print.paper))
  prove every trial: Trial {
    if look.suits(trial) {
      run_error(trial.solid_color(@pile.stencils), samples, first, end, look.print.paper)
        == look.error_between(trial, group * group_cells + first, group * group_cells + end)
    }
  } by {
    solid_run(look, trial, @pile.stencils, samples, group, first, end)
  }
}

// Sorts the cells of one group by their stencils.
inline fn Look.sort_group(
  self,
  group: Size,
  samples: [u8],
  columns: Size,
  edit sets: Sets,
  edit found: List<Found>,
) {
  spec left = group * group_cells
  require 0 < columns <= group_cells
  proved require @has_samples(group, samples) and @has_found(sets, found) and @has_group(group)
  proved require columns == group_cells
    or bands.x_of(@print.sheet.width, group, columns, 0) >= @print.sheet.width
  claim @has_found(sets, found)
  claim every trial: Trial {
    if @suits(trial) {
      @found_error(found, trial)
        == @found_error(old found, trial) + @error_between(trial, left, left + group_cells)
    }
  }

  (stored, starts) = runs_in(@band, group)
  on_sheet = bands.first_bits(columns)
  set_at = sets.of_cells(@band, group, starts & on_sheet)
  add_found(sets, edit found, self)
  var first = 0
  while first < columns {
    invariant 0 <= first <= columns
      and (first == columns or has_bit(starts, first))
      and @has_found(sets, found)
    invariant every trial: Trial {
      if @suits(trial) {
        @found_error(found, trial)
          == @found_error(old found, trial) + @error_between(trial, left, left + first)
      }
    }

    end = run_end(starts, first, columns)
    proof run_is_alike(self, sets, set_at[first], group, stored, starts, first, end)
    found[set_at[first]].add_run(self, samples, group, first, end, has_bit(stored, first))

    first = end
  }

  prove every trial: Trial {
    if @suits(trial) {
      @error_between(trial, left, left + group_cells) == @error_between(trial, left, left + columns)
    }
  } by {
    nothing_off_sheet(self, trial, group, columns)
  }
}

// Returns where the next run starts.
inline fn run_end(starts: u64, first: Lane64, columns: Size) -> Size {
  require first < columns <= group_cells
  claim first < result <= columns and (result == columns or has_bit(starts, result))
  claim every j in first + 1..result { not has_bit(starts, j) }

  min(masks.first_set_bit(starts & ~bands.first_bits(first + 1)), columns)
}

// Makes room for any sets that are new.
inline fn add_found(sets: Sets, edit found: List<Found>, _look: Look) {
  proved require _look.has_found(sets, found)
  claim _look.has_found(sets, found) and found.size == sets.members.size
  claim every trial: Trial {
    _look.found_error(found, trial) == _look.found_error(old found, trial)
  }

  while found.size < sets.members.size {
    found.push(Found { pile: Pile(sets.members[found.size]) })
  }
}

// Adds a mark for each cell of a group that has pixels which are in the drawing but barely inked.
inline fn Look.find_omissions(
  self,
  group: Size,
  samples: [u8],
  columns: Size,
  contrast: Contrast,
  edit marks: List<Mark>,
) {
  var hidden = u64(0)
  for stencil, strip in @band {
    if @print.inks[stencil].opacity != 0 { hidden |= strip.groups[group].solid() }
  }

  first_place = bands.place_of(@print.sheet, @number * bands.band_rows, 0)
  bands.each_bit(bands.first_bits(columns) & ~hidden, bit => {
    place = group * group_cells + bit
    wanted = wanted_at(samples, bit, @print.paper)
    pixels = omissions.in_cell(@print, @band, place, wanted, contrast)
    if pixels != 0 { marks.push(Mark { place: first_place + place, pixels }) }
  })
}

// Adds band `number`, which needn't be in the print yet.
pub simd fn Survey.add_band(
  edit self,
  print: Print,
  number: Size,
  band: Band,
  drawing: Drawing,
  contrast: Contrast,
) {
  require bands.is_band(band, print.sheet, print.inks.size, number)

  // Each of the band's pixels counts once, with its plain error, in every order.
  claim every trial: Trial {
    if trial.is_with(print, number, band) {
      @error(trial) == (old self).error(trial) + trial.band_error(number, drawing)
    }
  }

  look = Look { print, number, band, drawing }
  (per_row, row_cells) = (bands.groups_per_row(print.sheet), print.sheet.width.ceil_div(cell_size))
  group_count = bands.group_count(print.sheet, number)
  var sets = Sets(band.size), found = List<Found>()
  for group in 0..group_count {
    invariant every trial: Trial {
      if look.suits(trial) {
        look.found_error(found, trial) == look.error_between(trial, 0, group * group_cells)
      }
    }

    samples = look.samples(group)
    columns = min(row_cells - group % per_row * group_cells, group_cells)
    look.sort_group(group, samples, columns, edit sets, edit found)
    look.find_omissions(group, samples, columns, contrast, edit @omissions)
    prove every trial: Trial {
      look.error_between(trial, 0, (group + 1) * group_cells)
        == look.error_between(trial, 0, group * group_cells)
          + look.error_between(trial, group * group_cells, (group + 1) * group_cells)
    }
  }

  spec all_found = found
  for done, same in take found {
    invariant every trial: Trial {
      if look.suits(trial) {
        @error(trial) == (old self).error(trial) + look.found_error(all_found[..done], trial)
      }
    }

    @add_pile(look.pile_of(same))
  }

  prove every trial: Trial {
    if look.suits(trial) {
      look.error_between(trial, 0, group_count * group_cells) == trial.band_error(number, drawing)
    }
  } by {
    by_rows(look, trial, min(bands.band_rows, print.sheet.height - number * bands.band_rows))
  }
}

fn Look.pile_of(self, take found: Found) -> Pile {
  proved require found.is_sound(self)
  claim every trial: Trial {
    if @suits(trial) { result.error_in(trial) == found.error(self, trial) }
  }

  spec whole = found
  var pile = take found.pile
  places = take found.places
  for first in 0..places.size by gather_size {
    invariant pile.stencils == whole.pile.stencils

    end = min(first + gather_size, places.size)
    patch = @patch_of(places[first..end])
    prove every trial: Trial {
      if @suits(trial) {
        patch.error(trial.print, pile.stencils, among(trial.order, pile.stencils))
          == @places_error(trial, places[first..end])
      }
    } by {
      patch_is_plain(self, trial, pile.stencils, patch)
    }

    pile.add_patch(self, patch)
  }

  pile
}

simd fn Look.patch_of(self, places: [Size]) -> Patch {
  claim result.band == @number and result.places == places
  claim every cell, place in places { @has_wanted(place, result.wanted[cell]) }

  var wanted = List.filled(places.size, [[u8(0); cell_size]; 3])
  for cell, place in places {
    wanted[cell] = wanted_at(@samples(place / group_cells), place % group_cells, @print.paper)
  }

  Patch { band: @number, places, wanted }
}

fn Pile.add_patch(edit self, look: Look, take patch: Patch) {
  proved require patch.band == look.number and are_rising(@stencils, look.band.size)
  claim @stencils == old @stencils
  claim every trial: Trial {
    if look.suits(trial) {
      @error_in(trial)
        == (old self).error_in(trial)
          + patch.error(trial.print, @stencils, among(trial.order, @stencils))
    }
  }

  all = shallow_trees.get(@stencils.size) else return @patches.push(patch)
  scorer = @scorer(look.print, all.tree)
  @scored.grow_to(all.tree.nodes.size, 0)
  score_patch(scorer, @stencils, look.band, patch, edit @scored)
  prove every trial: Trial {
    if look.suits(trial) {
      members = among(trial.order, @stencils)
      palette_of(trial.print, @stencils) == scorer.palette
        and all.tree.has(members)
        and members.size == all.tree.width
    }
  } by {
    sequence.among_is_order(trial.order, @stencils, look.band.size)
  }
}

// Adds pixel `k` of a cell, for which `coverage` has each of a deeper pile's members.
inline fn Pile.add_pixel(edit self, members: [Size], coverage: [Cell], wanted: Colors, k: Lane32) {
  spec spot = spot_of(members, coverage, wanted, k)
  require members.size == @stencils.size
  claim @stencils == old @stencils
  claim every trial: Trial {
    @error_in(trial) == (old self).error_in(trial) + trial.spots_error(@stencils, [spot])
  }

  color = [wanted[0][k], wanted[1][k], wanted[2][k]]
  if members.is_empty() { return @add_flat(Flat.of_pixel(color)) }
  for member in members { @pixels.push(coverage[member][k]) }

  @pixels.extend(color)
  @spots = proof_only(@spots + [spot])
}

// Returns the set of the members that ink each pixel of a cell.
inline fn Sets.of_pixels(edit self, coverage: [Cell]) -> [Size; cell_size] {
  proved require @stencil_count == coverage.size
  claim @has_grown_from(old self) and every k, set in result { @is_of_pixel(set, coverage, k) }

  var set_at: [Size; cell_size] = [0; cell_size]
  for member, cell in coverage {
    invariant @has_grown_from(old self)
      and every k, set in set_at { @is_of_pixel(set, coverage[..member], k) }

    @add_to(edit set_at, member, bands.inked_pixels(cell))
  }

  set_at
}

// A deep pile's pixels, in a pile for each set of its members.
type Sorter { stencils: List<Size>, sets: Sets, piles: List<Pile> = [] }
  claim are_rising(@stencils, Size.largest()) and @sets.stencil_count == @stencils.size
  claim @piles.size <= @sets.members.size
  claim every set, pile in @piles { pile.stencils == picked(@stencils, @sets.members[set]) }

spec fn Sorter.error(self, trial: Trial) -> Int { @piles.sum(pile => pile.error_in(trial)) }

inline fn Sorter.add_cell(
  edit self,
  coverage: [Cell],
  wanted: Colors,
  _spots: ProofOnly<List<Spot>>,
) {
  proved require coverage.size == @stencils.size and scoring.are_wanted(_spots, wanted)
  proved require every member, cell in coverage { scoring.are_covered(_spots, member, cell) }
  claim @stencils == old @stencils
  claim every trial: Trial {
    @error(trial) == (old self).error(trial) + trial.spots_error(@stencils, _spots)
  }

  set_at = @sets.of_pixels(coverage)
  while @piles.size < @sets.members.size {
    invariant @piles.size <= @sets.members.size
    invariant every set, pile in @piles { pile.stencils == picked(@stencils, @sets.members[set]) }
    invariant every trial: Trial { @error(trial) == (old self).error(trial) }

    @piles.push(pile_of_some(@stencils, @sets.members[@piles.size]))
  }

  for k, set in set_at {
    invariant @piles.size == @sets.members.size
    invariant every own, pile in @piles { pile.stencils == picked(@stencils, @sets.members[own]) }
    invariant every trial: Trial {
      @error(trial) == (old self).error(trial) + trial.spots_error(@stencils, _spots[..k])
    }

    @piles[set].add_pixel(@sets.members[set], coverage, wanted, k)
    prove every trial: Trial {
      trial.spots_error(@stencils, _spots[..k + 1])
        == trial.spots_error(@stencils, _spots[..k]) + trial.spots_error(@piles[set].stencils, [
          spot_of(@sets.members[set], coverage, wanted, k),
        ])
    } by {
      only_members(
        trial.print,
        @stencils,
        @sets.members[set],
        _spots[k].coverage,
        spot_of(@sets.members[set], coverage, wanted, k).coverage,
        trial.order,
      )
    }
  }
}

fn pile_of_some(stencils: [Size], members: [Size]) -> Pile {
  proved require are_rising(stencils, Size.largest()) and are_rising(members, stencils.size)
  claim result.stencils == picked(stencils, members)
    and every trial: Trial { result.error_in(trial) == 0 }

  Pile(members.map(member => stencils[member]))
}

simd fn Sorter.add_patch(edit self, print: Print, patch: Patch) {
  claim @stencils == old @stencils
  claim every trial: Trial {
    if identical(trial.print, print) {
      @error(trial) == (old self).error(trial) + trial.patches_error(@stencils, [patch])
    }
  }

  band = print.bands[patch.band]
  cells: Spots = proof_only(patch.cells(band, @stencils))
  var coverage = List.filled(@stencils.size, [u8(0); cell_size])
  for cell, place in patch.places {
    invariant @stencils == old @stencils and coverage.size == @stencils.size
    invariant every trial: Trial {
      @error(trial)
        == (old self).error(trial) + palette_of(trial.print, @stencils)
          .cells_error(cells[..cell], among(trial.order, @stencils))
    }

    for member, stencil in @stencils {
      invariant coverage.size == @stencils.size
      invariant every done in 0..member { scoring.are_covered(cells[cell], done, coverage[done]) }

      coverage[member] = band[stencil].cell(place)
    }

    @add_cell(coverage, patch.wanted[cell], proof_only(cells[cell]))
  }
}

// Sorts the pixels of some of a deep pile's patches into piles of their own.
fn Survey.add_pixels(edit self, print: Print, pile: Pile, first: Size, end: Size) {
  require first <= end <= pile.patches.size
  claim every trial: Trial {
    if identical(trial.print, print) {
      @error(trial)
        == (old self).error(trial) + trial.patches_error(pile.stencils, pile.patches[first..end])
    }
  }

  var sorter = Sorter { stencils: pile.stencils, sets: Sets(pile.stencils.size) }
  for next in first..end {
    invariant every trial: Trial {
      if identical(trial.print, print) {
        sorter.error(trial) == trial.patches_error(pile.stencils, pile.patches[first..next])
      }
    }

    sorter.add_patch(print, pile.patches[next])
  }

  @add_piles(take sorter.piles)
}

// Some patches of one of the deep piles.
type Batch { pile: read Pile, first: Size, end: Size }
  claim @first <= @end <= @pile.patches.size

spec fn Batch.error(self, trial: Trial) -> Int {
  trial.patches_error(@pile.stencils, @pile.patches[@first..@end])
}

fn sort_batches(print: Print, batches: [Batch]) -> Survey {
  claim every trial: Trial {
    if identical(trial.print, print) {
      result.error(trial) == batches.sum(batch => batch.error(trial))
    }
  }

  var survey = Survey()
  for done, batch in batches {
    invariant every trial: Trial {
      if identical(trial.print, print) {
        survey.error(trial) == batches[..done].sum(earlier => earlier.error(trial))
      }
    }

    survey.add_pixels(print, batch.pile, batch.first, batch.end)
  }

  survey
}

fn Survey.of_all(take parts: List<Survey>) -> Survey {
  claim every trial: Trial { result.error(trial) == parts.sum(part => part.error(trial)) }

  var whole = Survey()
  for part in take parts { whole.add(part) }

  whole
}

const batch_patches = 64
const sorting_parts = 32

// Sorts the deep piles again, so that each pixel is inked by all the stencils of its pile. That
// takes longer than sorting cells, but where there's hatching or grain, the piles have far fewer
// orders.
pub fn sort_pixels(print: Print, deep: [read Pile]) -> Survey {
  require every pile in deep { pile.scored.is_empty() and pile.pixels.is_empty() }
  claim every trial: Trial {
    if identical(trial.print, print) {
      result.error(trial) == deep.sum(pile => pile.error_in(trial))
    }
  }

  var flats = Survey(), batches = List<Batch>()
  for done, pile in deep {
    invariant every trial: Trial {
      flats.error(trial) + batches.sum(batch => batch.error(trial))
        == deep[..done].sum(earlier => earlier.error_in(trial))
    }

    var flat = Pile(pile.stencils)
    flat.add_flat(pile.flat)
    flats.add_pile(flat)
    spec before = batches
    for first in 0..pile.patches.size by batch_patches {
      invariant every trial: Trial {
        batches.sum(batch => batch.error(trial))
          == before.sum(batch => batch.error(trial))
            + trial.patches_error(pile.stencils, pile.patches[..min(first, pile.patches.size)])
      }

      end = min(first + batch_patches, pile.patches.size)
      prove pile.patches[..end] == pile.patches[..first] + pile.patches[first..end]
      batches.push(Batch { pile, first, end })
    }

    prove every trial: Trial {
      pile.error_in(trial)
        == pile.flat.plain_error(trial.solid_color(pile.stencils))
          + trial.patches_error(pile.stencils, pile.patches)
    } by {
      unfold pile.error(trial.print, among(trial.order, pile.stencils))
    }
  }

  parts = parallel.filled_by(sorting_parts, part => {
    sort_batches(
      print,
      batches[
        share(batches.size, part, sorting_parts)..share(batches.size, part + 1, sorting_parts)
      ],
    )
  })

  prove every trial: Trial {
    if identical(trial.print, print) {
      parts.sum(part => part.error(trial)) == batches.sum(batch => batch.error(trial))
    }
  } by {
    all_batches(trial, parts, batches, sorting_parts)
  }

  var sorted = Survey.of_all(parts)
  sorted.add(flats)
  sorted
}

// The plain version of an order's error.
pub spec fn plain_error(print: Print, drawing: Picture, order: [Size]) -> Int {
  opaque

  range_list(0, print.sheet.height).sum(y => plain_row_error(print, drawing, order, y))
}

pub spec fn plain_row_error(print: Print, drawing: Picture, order: [Size], y: Int) -> Int {
  range_list(0, print.sheet.width)
    .sum(x => scoring.distance(print.plain_color(order, x, y), drawing.color(x, y)))
}

// Whether the survey's piles add up to the plain error, in every order.
pub spec fn Survey.is_of(self, print: Print, drawing: Picture) -> Bool {
  every trial: Trial {
    if identical(trial.print, print) and is_order_of(trial.order, print.inks.size) {
      @error(trial) == plain_error(print, drawing, trial.order)
    }
  }
}

fn survey_of_band(print: Print, drawing: Picture, band: Size, contrast: Contrast) -> Survey {
  require band < print.bands.size, drawing.sheet == print.sheet
  claim every trial: Trial {
    if identical(trial.print, print) and is_order_of(trial.order, print.inks.size) {
      result.error(trial)
        == rows_error(trial, drawing, band * bands.band_rows, (band + 1) * bands.band_rows)
    }
  }

  samples = drawing.samples(band * bands.band_rows, bands.row_count(print.sheet, band))
  rows = Drawing { samples, stride: 3 * print.sheet.width }
  var survey = Survey()
  survey.add_band(print, band, print.bands[band], rows, contrast)
  prove every trial: Trial {
    if identical(trial.print, print) {
      trial.band_error(band, rows)
        == rows_error(trial, drawing, band * bands.band_rows, (band + 1) * bands.band_rows)
    }
  } by {
    same_rows(trial, drawing, band, rows)
  }

  survey
}

// Surveys a drawing that's all in memory.
pub fn survey_of(print: Print, drawing: Picture, contrast: Contrast) -> Survey {
  require print.is_whole(), drawing.sheet == print.sheet
  claim result.is_of(print, drawing)

  parts =
    parallel.filled_by(print.bands.size, band => survey_of_band(print, drawing, band, contrast))
  prove every trial: Trial {
    if identical(trial.print, print) and is_order_of(trial.order, print.inks.size) {
      parts.sum(part => part.error(trial)) == plain_error(print, drawing, trial.order)
    }
  } by {
    all_bands(trial, drawing, parts, parts.size)
  }

  Survey.of_all(parts)
}
