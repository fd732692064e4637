// Tries every slip of one stencil on one tile of a print, which is some rows of a column of cells.
// gap_rule says what a gap is.
part proofs/seams

import masks { Lane32 }
import cpu/simd512
import ./bands { Cell, Mark, Print, cell_size, has_bit }
import ./gap_rule { is_gap }
import ./ink
import ./picture { Sheet }
import ./slips { Slip }

// A gap is the loss of more than a quarter of solid coverage. Where two inks fade into bare paper
// together, either can add up to a quarter, so such an edge isn't taken for a seam.
pub const least_loss = 65

// How far a slip's source is from its pixel in a window's planes, and how many steps it takes.
type Move { offset: i32, steps: u32 }

// Some slips, and the furthest that they go in pixels.
pub type Trials {
  pub readonly slips: List<Slip>,
  pub readonly across: Size,
  pub readonly down: Size,
  moves: List<Move>,
}
  claim slips.is_walk(@slips) and @moves.size == @slips.size
  claim every at, slip in @slips {
    -@across <= slip.right <= @across
      and -@down <= slip.down <= @down
      and @moves[at].steps == slip.length()
      and @moves[at].offset == -slip.down * width_for(@across) - slip.right
  }

spec fn width_for(across: Size) -> Int { (1 + 2 * across.ceil_div(cell_size)) * cell_size }

pub fn Trials.new(take tried: List<Slip>) -> Trials {
  proved require slips.is_walk(tried)
  claim result.slips == tried

  var across: Size = 0, down: Size = 0
  for done, slip in tried {
    invariant every earlier in tried[..done] {
      -across <= earlier.right <= across and -down <= earlier.down <= down
    }

    (across, down) = (max(across, slip.right.abs()), max(down, slip.down.abs()))
  }

  width = (1 + 2 * across.ceil_div(cell_size)) * cell_size
  moves = tried.map(slip => Move {
    offset: i32(-slip.down * width - slip.right),
    steps: u32(slip.steps()),
  })

  Trials { slips: tried, across, down, moves }
}

// A tile's window also has its pixels' sources, in this many cells on each side.
pub fn Trials.side_cells(self) -> Size { @across.ceil_div(cell_size) }

fn Trials.width(self) -> Size { (1 + 2 * @side_cells()) * cell_size }

// `layers` has the visible stencils that may ink its window, in the order that they're printed.
pub data Tile { moving: Size, layers: List<Size>, column: Size, top: Size, rows: Size }

// Whether its layers do in its window just what all the stencils in `order` would.
pub spec fn Tile.is_of(self, print: Print, order: [Size], trials: Trials) -> Bool {
  side_cells = trials.across.ceil_div(cell_size)
  @column < bands.row_cells(print.sheet)
    and @layers.has(@moving)
    and (every stencil in @layers { print.inks.get(stencil) is some(of) and of.opacity != 0 })
    and every y in @top - trials.down..@top + @rows + trials.down {
      every x in (@column - side_cells) * cell_size..(@column + side_cells + 1) * cell_size {
        gap_rule.joint(print, @layers, none, x, y) == gap_rule.joint(print, order, none, x, y)
          and gap_rule.joint(print, @layers, @moving, x, y)
            == gap_rule.joint(print, order, @moving, x, y)
      }
    }
}

pub spec fn Tile.has(self, x: Int, y: Int) -> Bool {
  x / cell_size == @column and @top <= y < @top + @rows
}

// Whether one of the slips opens a gap at a pixel.
pub spec fn Trials.open(self, print: Print, order: [Size], moving: Size, x: Int, y: Int) -> Bool {
  any slip in @slips { is_gap(print, order, moving, slip, x, y) }
}

// Where one stencil should grow. The marks' places count through the whole sheet.
pub data Growth { stencil: Size, under: Size, marks: List<Mark> }

// What one stencil's slips call for. `gap_counts` has a number of pixels for each slip.
pub data Openings { growths: List<Growth> = [], gap_counts: List<Int> = [] }

// A bit for each pixel of a window.
type Bits = List<u8>

fn no_bits(pixel_count: Size) -> Bits { List.filled(pixel_count / 8 + 8, u8(0)) }

inline fn bits_from(bits: [u8], pixel: Size) -> u32 {
  u32.wrap(bits.load_le64(pixel / 8) >> (pixel % 8))
}

inline fn set_bits(edit bits: [u8], pixel: Size, mask: u32) {
  bits.store_le64(pixel / 8, bits.load_le64(pixel / 8) | (u64(mask) << (pixel % 8)))
}

// A gap counts toward the other stencil that has the most coverage at its source. `claimed` has the
// sources where that's this stencil, and `gaps` the pixels that they open.
type Neighbor { stencil: Size, claimed: Bits, gaps: Bits }

// A byte for each pixel of a window, row by row. `claimed` has a mask for each cell, of where the
// moving stencil has so little of the total that it can be a source.
type Planes {
  own: List<u8> = [],
  others: List<u8> = [],  // The other stencils' joint coverage.
  total: List<u8> = [],
  claimed: List<u32> = [],
}

type Neighbors { sources: Bits, earlier: List<Neighbor> = [], later: List<Neighbor> = [] }

// What a window is of, for proofs only.
type Setting = ProofOnly<Frame>

inline fn joint(first: Cell, second: Cell) -> Cell {
  claim every k in 0..cell_size { result[k] == gap_rule.joined(first[k], second[k]) }

  var both = [u8(0); cell_size]
  for k in 0..cell_size { both[k] = ink.mix(first[k], 255, second[k]) }
  both
}

// Returns the pixels at which having only `part` of the total would be a gap.
inline fn where_short(total: Cell, part: Cell) -> u32 {
  claim every k in 0..cell_size { has_bit(result, k) == (total[k] - part[k] >= least_loss) }

  masks.bitmask_x32(k => total[k].saturating_sub(part[k]) >= least_loss)
}

inline fn cell_from(plane: [u8], pixel: Size) -> Cell {
  claim pixel + cell_size <= plane.size
    and every k in 0..cell_size { result[k] == plane[pixel + k] }

  var cell = [u8(0); cell_size]
  cell.copy_from(plane[pixel..pixel + cell_size])
  cell
}

// One cell of a window. `most` is the most coverage that any one of the others has.
type Mixed { own: Cell, others: Cell, total: Cell, most: Cell }

inline fn mixed_at(_print: Print, tile: Tile, rows: [bands.Row], column: Int, _y: Int) -> Mixed {
  proved require are_rows(rows, _print, tile.layers, _y) and tile.layers.has(tile.moving)
  claim every k in 0..cell_size {
    x = column * cell_size + k
    result.own[k] == gap_rule.visible(_print, tile.moving, x, _y)
      and result.total[k] == gap_rule.joint(_print, tile.layers, none, x, _y)
      and result.others[k] == gap_rule.joint(_print, tile.layers, tile.moving, x, _y)
  }

  blank = [u8(0); cell_size]
  var own = blank, others = blank, total = blank, most = blank
  for layer, stencil in tile.layers {
    invariant every k in 0..cell_size {
      x = column * cell_size + k
      (own[k] == gap_rule.visible(_print, tile.moving, x, _y)
          or not tile.layers[..layer].has(tile.moving))
        and total[k] == gap_rule.joint(_print, tile.layers[..layer], none, x, _y)
        and others[k] == gap_rule.joint(_print, tile.layers[..layer], tile.moving, x, _y)
    }

    cell = rows[layer].cell(column)
    total = joint(total, cell)
    if stencil == tile.moving {
      own = cell
    } else {
      others = joint(others, cell)
      for k in 0..cell_size { most[k] = max(most[k], cell[k]) }
    }
  }

  Mixed { own, others, total, most }
}

// Adds the next cell, and returns its mask.
inline fn Planes.add(edit self, _frame: Setting, cell: Mixed) -> u32 {
  proved require @are_of(_frame) and every k in 0..cell_size {
    _frame.has(@total.size + k, cell.own[k], cell.others[k], cell.total[k])
  }

  claim @are_of(_frame) and @total.size == old @total.size + cell_size

  claimed = where_short(cell.total, cell.own)
  @own.extend(cell.own)
  @others.extend(cell.others)
  @total.extend(cell.total)
  @claimed.push(claimed)
  claimed
}

// Of two neighbors with the same coverage, the one on top comes first and claims the pixel.
inline fn share_out(
  sources: u32,
  most: Cell,
  tile: Tile,
  rows: [bands.Row],
  column: Int,
  at: Size,
  edit claims: [Bits],
) {
  var unclaimed = sources
  for layer, row in reverse rows {
    if tile.layers[layer] == tile.moving { continue }
    cell = row.cell(column)
    claimed = unclaimed & masks.bitmask_x32(k => cell[k] == most[k])
    claims[layer].store_le32(at / 8, claimed)
    unclaimed ^= claimed
  }
}

// Returns a tile's window, and sets the sources that each layer claims.
simd fn Planes.new(
  print: Print,
  trials: Trials,
  tile: Tile,
  frame: Setting,
  edit claims: [Bits],
) -> Planes {
  proved require frame.is_for(print, trials, tile)
  claim result.are_of(frame) and result.total.size == frame.height * frame.width

  simd512.enable()
  (width, height) = (trials.width(), tile.rows + 2 * trials.down)
  var planes = Planes {}, rows = List<bands.Row>()
  planes.own.reserve_exact(width * height)
  planes.others.reserve_exact(width * height)
  planes.total.reserve_exact(width * height)
  planes.claimed.reserve_exact(width * height / cell_size)
  for row in 0..height {
    invariant planes.are_of(frame) and planes.total.size == row * width

    y = tile.top - trials.down + row
    rows.clear()
    for done, stencil in tile.layers {
      invariant are_rows(rows, print, tile.layers[..done], y)

      rows.push(print.row(stencil, y))
    }

    for across in 0..1 + 2 * trials.side_cells() {
      invariant planes.are_of(frame) and planes.total.size == row * width + across * cell_size

      (column, at) = (tile.column - trials.side_cells() + across, planes.total.size)
      cell = mixed_at(print, tile, rows, column, y)

      sources = planes.add(frame, cell)
      if sources != 0 {
        share_out(sources, cell.most, tile, rows, column, at, edit claims)
      }
    }
  }

  planes
}

fn Neighbors.new(tile: Tile, take claims: List<Bits>, clear: Bits) -> Neighbors {
  moving = tile.layers.find(tile.moving) else panic("a stencil inks its own tiles")
  var neighbors = Neighbors { sources: clear }
  for layer, claimed in take claims {
    if claimed == clear { continue }
    edit side = if layer < moving { neighbors.earlier } else { neighbors.later }
    side.push(Neighbor { stencil: tile.layers[layer], claimed, gaps: clear })
  }

  neighbors
}

inline fn lesser(first: Cell, second: Cell) -> Cell {
  claim every k in 0..cell_size { result[k] == min(first[k], second[k]) }

  var least = [u8(0); cell_size]
  for k in 0..cell_size { least[k] = min(first[k], second[k]) }
  least
}

// Fills `gaps` with the pixels that each slip opens in the tile's cell at `first`, which is in row
// `_y` of the sheet. `least` is for the least total coverage so far, at each step on the way to the
// current slip.
simd fn Planes.try_slips(
  self,
  trials: Trials,
  first: Size,
  _frame: Setting,
  _y: Int,
  edit least: [Cell],
  edit gaps: [u32],
) {
  require gaps.size == trials.moves.size, @own.size == @total.size
  proved require @are_of(_frame) and _frame.is_row(trials, first, _y)
  claim every at, slip in trials.slips { _frame.has_gaps(gaps[at], slip, _y) }

  simd512.enable()
  (own, total, others) = (@own[..], @total[..], cell_from(@others, first))
  least[0] = cell_from(total, first)
  proof read_at(self, _frame, trials, first, _y, Slip { right: 0, down: 0 })
  for index, Move { offset, steps } in trials.moves {
    spec before = slips.latest(trials.slips[..index])

    invariant _frame.has_way(least, before, _y)

    source: Size = first + offset
    (there, moved) = (cell_from(total, source), cell_from(own, source))
    intended = lesser(least[Int(steps) - 1], there)
    printed = joint(moved, others)
    spec earlier = least
    least[steps] = intended
    gaps[index] = where_short(intended, printed)
    proof read_at(self, _frame, trials, first, _y, trials.slips[index])
    proof one_more_step(_frame, earlier, least, before, trials.slips[index], _y)
    prove _frame.has_gaps(gaps[index], trials.slips[index], _y) by {
      by_least(_frame, gaps[index], intended, printed, trials.slips[index], _y)
    }
  }
}

// Marks those gaps for the earlier neighbors, and their sources for the later ones.
simd fn Neighbors.mark(edit self, moves: [Move], first: Size, gaps: [u32]) {
  require gaps.size == moves.size

  for edit neighbor in @earlier {
    var pixels = u32(0)
    for index, move in moves {
      pixels |= gaps[index] & bits_from(neighbor.claimed, first + move.offset)
    }

    set_bits(edit neighbor.gaps, first, pixels)
  }

  if @later.is_empty() { return }
  edit sources = @sources[..]
  for index, move in moves {
    if gaps[index] != 0 { set_bits(edit sources, first + move.offset, gaps[index]) }
  }
}

// Lists the window's pixels that are in both of two sets.
fn Tile.marks(self, print: Print, trials: Trials, bits: [u8], others: [u8]) -> List<Mark> {
  var marks = List<Mark>()
  for y in 0..@rows + 2 * trials.down {
    for x in 0..trials.width() by cell_size {
      at = (y * trials.width() + x) / 8
      pixels = bits.load_le32(at) & others.load_le32(at)
      if pixels == 0 { continue }
      (row, column) = (@top - trials.down + y, @column - trials.side_cells() + x / cell_size)
      marks.push(Mark { place: bands.place_of(print.sheet, row, column), pixels })
    }
  }

  marks
}

// Returns the `claimed` bits of the pixels from any one on, as far as the window goes.
inline fn Planes.claimed_from(self, pixel: Size) -> u32 {
  claim every k in 0..cell_size { has_bit(result, k) == @is_claimed(pixel + k) }

  (low, high) = (@claimed[pixel / cell_size], @claimed.get(pixel / cell_size + 1) else 0)
  bits_between(low, high, pixel % cell_size)
}

inline fn bits_between(low: u32, high: u32, shift: Lane32) -> u32 {
  claim every k in 0..cell_size {
    has_bit(result, k)
      == if k + shift < 32 { has_bit(low, k + shift) } else { has_bit(high, k + shift - 32) }
  }

  u32.wrap((u64(low) | (u64(high) << 32)) >> shift)
}

// Returns the pixels of the cell at `first` that could slip sideways from a source.
inline fn Planes.in_reach(self, first: Size, across: Size) -> u32 {
  claim every k in 0..cell_size {
    has_bit(result, k)
      or every at in first + k - across..first + k + across + 1 { not @is_claimed(at) }
  }

  var pixels = u32(0)
  for start in first - across..first + across + 1 {
    invariant every k in 0..cell_size {
      has_bit(pixels, k) or every at in first + k - across..start + k { not @is_claimed(at) }
    }

    pixels |= @claimed_from(start)
  }

  pixels
}

inline fn union_of(all: [u32]) -> u32 {
  claim every k in 0..cell_size {
    has_bit(result, k) == any mask in all { has_bit(mask, k) }
  }

  var pixels = u32(0)
  for mask in all { pixels |= mask }

  pixels
}

// Returns the pixels that some slip opens in one of the tile's rows, and if there are any, fills
// `opened` with those of each slip. `in_reach` has an item for each of the window's rows.
inline fn Planes.gaps_in(
  self,
  trials: Trials,
  row: Size,
  y: Int,
  in_reach: [u32],
  frame: Setting,
  edit least: [Cell],
  edit opened: [u32],
) -> u32 {
  proved require y == frame.top + trials.down + row
  proved require @are_of(frame) and frame.suits(trials) and row + 2 * trials.down < frame.height
  proved require @total.size == frame.height * frame.width and @has_reach(in_reach, frame, trials)
  claim every k in 0..cell_size {
    has_bit(result, k) == frame.is_opened(trials, frame.x + k, y)
  }

  first = (trials.down + row) * trials.width() + trials.side_cells() * cell_size
  at_risk = where_short(cell_from(@total, first), cell_from(@others, first))
  nearby = in_reach[row..row + 2 * trials.down + 1]
  if union_of(nearby) & at_risk == 0 {
    prove every slip in trials.slips {
      every k in 0..cell_size { not frame.is_gap(slip, frame.x + k, y) }
    } by {
      is_in_reach(self, frame, trials, in_reach, row, slip, k)
    }

    return 0
  }

  @try_slips(trials, first, frame, y, edit least, edit opened)
  union_of(opened)
}

// Adds a tile's gaps to a list, and the rest of what its slips open to its stencil's openings.
pub simd fn Openings.add_tile(
  edit self,
  print: Print,
  _order: ProofOnly<List<Size>>,
  trials: Trials,
  tile: Tile,
  edit gaps: List<Mark>,
) {
  spec sheet = print.sheet
  proved require tile.is_of(print, _order, trials)
  claim every y in 0..sheet.height {
    every x in 0..sheet.width {
      bands.has_pixel(gaps, sheet, x, y)
        == (bands.has_pixel(old gaps, sheet, x, y)
          or (tile.has(x, y) and trials.open(print, _order, tile.moving, x, y)))
    }
  }

  (width, height) = (trials.width(), tile.rows + 2 * trials.down)
  frame: Setting = proof_only(frame_for(print, _order, trials, tile))
  clear = no_bits(width * height)
  var claims = List.filled(tile.layers.size, clear)
  planes = Planes(print, trials, tile, frame, edit claims)
  var window = Neighbors(tile, claims, clear)
  in_reach = List.filled_by(
    height,
    row => planes.in_reach(row * width + trials.side_cells() * cell_size, trials.across),
  )
  @gap_counts.grow_to(trials.moves.size, 0)
  var least = List.filled(1 + max(trials.across, trials.down), [u8(0); cell_size])
  var opened = List.filled(trials.moves.size, u32(0))
  for row in 0..tile.rows {
    invariant every y in 0..sheet.height {
      every x in 0..sheet.width {
        bands.has_pixel(gaps, sheet, x, y)
          == (bands.has_pixel(old gaps, sheet, x, y)
            or (tile.has(x, y)
              and y < tile.top + row
              and trials.open(print, _order, tile.moving, x, y)))
      }
    }

    pixels = planes.gaps_in(trials, row, tile.top + row, in_reach, frame, edit least, edit opened)
    add_mark(edit gaps, print.sheet, tile.column, tile.top + row, pixels)
    if pixels == 0 { continue }
    for index, edit count in @gap_counts { count += opened[index].count_ones() }
    window.mark(trials.moves, (trials.down + row) * width + trials.side_cells() * cell_size, opened)
  }

  @add_growths(print, trials, tile, window)
}

inline fn add_mark(edit marks: List<Mark>, sheet: Sheet, column: Size, row: Size, pixels: u32) {
  proved require column < bands.row_cells(sheet)
  claim every y in 0..sheet.height {
    every x in 0..sheet.width {
      bands.has_pixel(marks, sheet, x, y)
        == (bands.has_pixel(old marks, sheet, x, y)
          or (y == row and x / cell_size == column and has_bit(pixels, x % cell_size)))
    }
  }

  if pixels == 0 { return }
  mark = Mark { place: bands.place_of(sheet, row, column), pixels }
  marks.push(mark)
}

fn Openings.add_growths(edit self, print: Print, trials: Trials, tile: Tile, window: Neighbors) {
  // Whichever of two stencils is printed first should grow, since the other will hide the overlap.
  for Neighbor { stencil, gaps, .. } in window.earlier {
    marks = tile.marks(print, trials, gaps, gaps)
    if not marks.is_empty() { @growths.push(Growth { stencil, under: tile.moving, marks }) }
  }

  for Neighbor { stencil, claimed, .. } in window.later {
    marks = tile.marks(print, trials, claimed, window.sources)
    if not marks.is_empty() {
      @growths.push(Growth { stencil: tile.moving, under: stencil, marks })
    }
  }
}
