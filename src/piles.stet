// Sorts a print's cells by the stencils that ink them. A cell's colors depend only on the order of
// those, which are usually just a few of all the stencils.
//
// This is the only look at the drawing, and little of it has to be kept. Cells that are solid in
// all their stencils are summed, and those that have few stencils are scored at once in every
// order.
import parallel
import ./bands { Band, Cell, Colors, Mark, Print, cell_size, group_cells }
import ./omissions
import ./picture { Color, Picture }
import ./scoring { Flat, Scorer }
import ./sequence { Rules }
import ./trees { Node, Tree, root }

// A pile of no more stencils than this is *shallow*.
const shallow_size = 4

// A tree that has every order of its members, whatever the rules say.
type Unruled { tree: Tree }
  claim @tree.is_indexed()
  claim every order: List<Size> {
    if sequence.is_order_of(order, @tree.width) { @tree.has(order) }
  }

fn Unruled.new(width: Size) -> Unruled {
  tree = Tree.of_all(Rules.none_for(width))
  prove every order: List<Size> {
    if sequence.is_order_of(order, width) { tree.has(order) }
  } by {
    sequence.beginnings(Rules.none_for(width), order)
  }

  Unruled { tree }
}

const shallow_trees: List<Unruled> = List.filled_by(shallow_size + 1, size => Unruled(size))

// This many cells are gathered at a time to be scored.
const gather_size = 64

// Some cells of one band, with the drawing's colors for each.
type Patch { band: Size, places: List<Size>, wanted: List<Colors> }

// Pixels that are inked by no stencils but these, which are listed in rising order.
pub type Pile {
  pub readonly stencils: List<Size>,
  flat: Flat = Flat {},
  scored: List<Int> = [],     // If it's shallow, the other cells' errors in its tree of all orders.
  patches: List<Patch> = [],  // Otherwise, those cells.
  pixels: List<u8> = [],      // After `sort_pixels`, each pixel's coverages and wanted color.
}

pub fn Pile.is_shallow(self) -> Bool { @stencils.size <= shallow_size }

fn Pile.add(edit self, take more: Pile) {
  @flat.add(more.flat)
  @scored.grow_to(more.scored.size, 0)
  for at, error in more.scored { @scored[at] += error }
  @pixels.append(take more.pixels)
  @patches.append(take more.patches)
}

fn Pile.scorer(self, print: Print, tree: Tree) -> Scorer {
  from tree

  Scorer { paper: print.paper, inks: @stencils.map(stencil => print.inks[stencil]), tree }
}

simd fn score_patch(
  scorer: Scorer,
  stencils: [Size],
  band: Band,
  patch: Patch,
  edit errors: [Int],
) {
  var coverage = List.filled(patch.places.size * stencils.size, [u8(0); cell_size])
  for member, stencil in stencils {
    strip = band[stencil]
    for cell, place in patch.places { coverage[cell * stencils.size + member] = strip.cell(place) }
  }

  scorer.add_cells(coverage, patch.wanted, edit errors)
}

// The last cell's padding is uninked in the print and bare in the drawing, so it adds no error.
fn score_pixels(scorer: Scorer, pixels: [u8], edit errors: [Int]) {
  count = scorer.inks.size
  cell_count = (pixels.size / (count + 3)).ceil_div(cell_size)
  var coverage = List.filled(cell_count * count, [u8(0); cell_size])
  var wanted = List.filled(cell_count, bands.plain_colors(scorer.paper))
  for index in 0..pixels.size / (count + 3) {
    (pixel, cell, k) = (pixels.chunk(index, count + 3), index / cell_size, index % cell_size)
    for member in 0..count { coverage[cell * count + member][k] = pixel[member] }
    for channel in 0..3 { wanted[cell][channel][k] = pixel[count + channel] }
  }

  scorer.add_cells(coverage, wanted, edit errors)
}

// Returns the pile's error at each leaf of a tree of its stencils' orders, and 0 at other nodes.
pub fn Pile.errors(self, print: Print, tree: Tree) -> List<Int> {
  (scorer, nodes) = (@scorer(print, tree), tree.nodes)
  pieces = @pixels.chunks(gather_size * cell_size * (@stencils.size + 3)).list()
  cell_count = @patches.sum(patch => patch.places.size) + gather_size * pieces.size
  var errors = parallel.fold(
    @patches.size + pieces.size,
    if cell_count > 100_000 / nodes.size { 8 } else { 1 },
    List.filled(nodes.size, 0),
    (edit sums, index) => {
      if @patches.get(index) is some(patch) {
        score_patch(scorer, @stencils, print.bands[patch.band], patch, edit sums)
      } else {
        score_pixels(scorer, pieces[index - @patches.size], edit sums)
      }
    },
    (edit sums, take part) => {
      for at, error in part { sums[at] += error }
    },
  )

  scorer.add_flat(@flat, edit errors)
  if @scored.is_empty() { return errors }

  all = shallow_trees[@stencils.size].tree
  var path = [root; shallow_size + 1]
  for at in 1..nodes.size {
    Node { member, depth, .. } = nodes[at]
    path[depth] = all.child(path[depth - 1], member) else panic("that tree has every order")
    errors[at] += @scored[path[depth]]
  }

  errors
}

// Numbers the sets of stencils that have been met, with 0 for the empty one.
type Sets { stencil_count: Size, members: List<List<Size>>, larger: List<Size> }

fn Sets.new(stencil_count: Size) -> Sets {
  Sets { stencil_count, members: [[]], larger: List.filled(stencil_count, 0) }
}

// Returns the number of a set with one more stencil, which has to be later than all that it has.
inline fn Sets.adding(edit self, set: Size, stencil: Size) -> Size {
  at = set * @stencil_count + stencil
  if @larger[at] == 0 {
    @larger[at] = @members.size
    @members.push(@members[set] + [stencil])
    @larger.grow_by(@stencil_count, 0)
  }

  @larger[at]
}

// Returns a cell of one of the drawing's rows, with bare paper past the edge of the sheet.
inline fn wanted_at(row: [u8], column: Size, paper: Color) -> Colors {
  var colors = bands.plain_colors(paper)
  rest = row[3 * cell_size * column..]
  if rest.size < 3 * cell_size { return last_wanted(rest, paper) }
  var samples = [u8(0); 3 * cell_size]
  samples.copy_from(rest[..3 * cell_size])
  for channel in 0..3 {
    for k in 0..cell_size { colors[channel][k] = samples[3 * k + channel] }
  }

  colors
}

fn last_wanted(samples: [u8], paper: Color) -> Colors {
  var colors = bands.plain_colors(paper)
  for at, sample in samples { colors[at % 3][at / 3] = sample }
  colors
}

// Sums some cells of one group, which are too few to wrap its lanes.
inline fn flat_of(row: [u8], first: Size, end: Size, paper: Color) -> Flat {
  var sums = [[u16(0); cell_size]; 3], squares = [i32(0); cell_size / 2]
  for column in first..end {
    wanted = wanted_at(row, column, paper)
    scoring.add_squares([[0; cell_size]; 3], wanted, edit squares)
    for channel in 0..3 {
      for k in 0..cell_size {
        sums[channel][k] = sums[channel][k] +% u16(wanted[channel][k])
      }
    }
  }

  var totals = [u32(0); 3], total_squares: i32 = 0
  for channel in 0..3 {
    for k in 0..cell_size { totals[channel] = totals[channel] +% u32(sums[channel][k]) }
  }

  for k in 0..cell_size / 2 { total_squares = total_squares +% squares[k] }
  Flat {
    pixels: (end - first) * cell_size,
    sums: [totals[0], totals[1], totals[2]],
    squares: total_squares,
  }
}

fn flat_of_pixels(samples: [u8]) -> Flat {
  var flat = Flat { pixels: samples.size / 3 }
  for at, sample in samples {
    flat.sums[at % 3] += sample
    flat.squares += Int(sample) * sample
  }

  flat
}

// What's been learned from some of the drawing's bands. Its marks count through the whole sheet.
pub type Survey {
  pub readonly piles: List<Pile>,
  pub readonly omissions: List<Mark>,
  positions: Map<List<Size>, Size>,
}

pub fn Survey.new() -> Survey { Survey { piles: [], omissions: [], positions: Map() } }

fn Survey.add_pile(edit self, take pile: Pile) {
  position = @positions.get_or_insert(pile.stencils, @piles.size)
  if position == @piles.size { @piles.push(pile) } else { @piles[position].add(pile) }
}

pub fn Survey.add(edit self, take more: Survey) {
  @omissions.extend(more.omissions)
  for pile in take more.piles { @add_pile(pile) }
}

// The cells of one band that have the same stencils. Those that aren't flat are listed by place.
type Found { flat: Flat = Flat {}, places: List<Size> = [] }

// One band of the drawing, as rows of red, green and blue samples that start `stride` apart.
pub data Drawing { samples: [u8], stride: Size }

inline fn Drawing.row(self, print: Print, y: Size) -> [u8] {
  from self

  @samples[y * @stride..][..3 * print.sheet.width]
}

// Adds band `number`, which needn't be in the print yet.
pub simd fn Survey.add_band(edit self, print: Print, number: Size, band: Band, drawing: Drawing) {
  (per_row, columns) = (bands.groups_per_row(print.sheet), print.sheet.width.ceil_div(cell_size))
  first_place = bands.place_of(print.sheet, number * bands.band_rows, 0)
  var sets = Sets(band.size), found = List<Found>()
  for group in 0..bands.group_count(print.sheet, number) {
    (row, left) = (drawing.row(print, group / per_row), group % per_row * group_cells)
    on_sheet = bands.first_bits(columns - left)

    // A run of cells starts wherever some stencil does, or stops.
    var starts = u64(1), stored = u64(0), hidden = u64(0)
    for stencil, strip in band {
      own = strip.groups[group]
      starts |= own.inked ^ (own.inked <<% 1)
      stored |= own.stored & own.inked
      if print.inks[stencil].opacity != 0 { hidden |= own.solid() }
    }

    starts = (starts | (stored ^ (stored <<% 1))) & on_sheet
    var set_at: [Size; group_cells] = [0; group_cells]
    for stencil, strip in band {
      bands.each_bit(starts & strip.groups[group].inked, bit => {
        set_at[bit] = sets.adding(set_at[bit], stencil)
      })
    }

    found.grow_to(sets.members.size, Found {})
    bands.each_bit(starts, first => {
      end = ((starts | ~on_sheet) & ~bands.first_bits(first + 1)).trailing_zeros()
      edit same = found[set_at[first]]
      if bands.has_bit(stored, first) {
        for bit in first..end { same.places.push(group * group_cells + bit) }
      } else {
        same.flat.add(flat_of(row, left + first, left + end, print.paper))
      }
    })

    bands.each_bit(on_sheet & ~hidden, bit => {
      place = group * group_cells + bit
      pixels = omissions.in_cell(print, band, place, wanted_at(row, left + bit, print.paper))
      if pixels != 0 { @omissions.push(Mark { place: first_place + place, pixels }) }
    })
  }

  for set, Found { flat, places } in found {
    if flat.pixels == 0 and places.is_empty() { continue }
    var pile = Pile { stencils: sets.members[set], flat }
    for some_places in places.chunks(gather_size) {
      pile.add_patch(print, band, Patch(print, number, some_places, drawing))
    }

    @add_pile(pile)
  }
}

simd fn Patch.new(print: Print, band: Size, places: [Size], drawing: Drawing) -> Patch {
  per_row = bands.place_of(print.sheet, 1, 0)
  var wanted = List.filled(places.size, [[u8(0); cell_size]; 3])
  for cell, place in places {
    wanted[cell] = wanted_at(drawing.row(print, place / per_row), place % per_row, print.paper)
  }

  Patch { band, places, wanted }
}

fn Pile.add_patch(edit self, print: Print, band: Band, take patch: Patch) {
  all = shallow_trees.get(@stencils.size) else return @patches.push(patch)
  @scored.grow_to(all.tree.nodes.size, 0)
  score_patch(@scorer(print, all.tree), @stencils, band, patch, edit @scored)
}

// Sorts the pixels of a deep pile's patches into piles of their own.
simd fn Survey.add_pixels(edit self, print: Print, stencils: [Size], patches: [Patch]) {
  var sets = Sets(stencils.size), found = List<List<u8>>(), coverage = List<Cell>()
  for patch in patches {
    for cell, place in patch.places {
      var set_at: [Size; cell_size] = [0; cell_size]
      coverage.clear()
      for member, stencil in stencils {
        coverage.push(print.bands[patch.band][stencil].cell(place))
        bands.each_bit(bands.inked_pixels(coverage[member]), k => {
          set_at[k] = sets.adding(set_at[k], member)
        })
      }

      found.grow_to(sets.members.size, [])
      for k, set in set_at {
        edit pixels = found[set]
        for member in sets.members[set] { pixels.push(coverage[member][k]) }
        for channel in patch.wanted[cell] { pixels.push(channel[k]) }
      }
    }
  }

  for set, pixels in take found {
    if pixels.is_empty() { continue }
    inking = sets.members[set].map(member => stencils[member])
    if set == 0 {
      @add_pile(Pile { stencils: inking, flat: flat_of_pixels(pixels) })
    } else {
      @add_pile(Pile { stencils: inking, pixels })
    }
  }
}

// Sorts the deep piles again, so that each pixel is inked by all the stencils of its pile. That
// takes longer than sorting cells, but where there's hatching or grain, the piles have far fewer
// orders.
pub fn sort_pixels(print: Print, deep: [read Pile]) -> Survey {
  var flats = Survey(), jobs = List<([Size], [Patch])>()
  for pile in deep {
    if pile.flat.pixels > 0 {
      flats.add_pile(Pile { stencils: pile.stencils, flat: pile.flat })
    }

    for patches in pile.patches.chunks(64) { jobs.push((pile.stencils, patches)) }
  }

  var sorted = parallel.fold(
    jobs.size,
    32,
    Survey(),
    (edit part, job) => part.add_pixels(print, jobs[job].0, jobs[job].1),
    (edit whole, take part) => whole.add(part),
  )

  sorted.add(flats)
  sorted
}

// Surveys a drawing that's all in memory.
pub fn survey_of(print: Print, drawing: Picture) -> Survey {
  width = print.sheet.width
  parallel.fold(
    print.bands.size,
    16,
    Survey(),
    (edit part, band) => {
      samples = drawing.samples(band * bands.band_rows, bands.row_count(print.sheet, band))
      part.add_band(print, band, print.bands[band], Drawing { samples, stride: 3 * width })
    },
    (edit whole, take part) => whole.add(part),
  )
}
