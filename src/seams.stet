// Tries every slip of one stencil on one tile of a print, which is some rows of a column of cells.
//
// A slip puts on each pixel the part of the stencil that belongs on another, its source. That opens
// a gap if the pixel is left with much less ink than there should be anywhere from it to its
// source. So an edge against bare paper merely moves, while an edge against another ink comes
// apart.
import masks
import cpu/simd512
import ./bands { Cell, Mark, Print, cell_size }
import ./ink
import ./slips { Slip }

// A gap is the loss of more than a quarter of solid coverage. Where two inks fade into bare paper
// together, either can add up to a quarter, so such an edge isn't taken for a seam.
const least_loss = 65

// How far a slip's source is from its pixel in a window's planes, and how many steps it takes.
type Move { offset: i32, steps: u32 }

// Some slips, and the furthest that they go in pixels.
pub type Trials { moves: List<Move>, across: Size, pub readonly down: Size }

pub fn Trials.new(slips: [Slip]) -> Trials {
  var trials = Trials { moves: [], across: 0, down: 0 }
  for slip in slips {
    trials.across = max(trials.across, slip.right.abs())
    trials.down = max(trials.down, slip.down.abs())
  }

  trials.moves = slips.map(slip => Move {
    offset: i32(-slip.down * trials.width() - slip.right),
    steps: u32(slip.steps()),
  })

  trials
}

// A tile's window also has its pixels' sources, in this many cells on each side.
pub fn Trials.margin(self) -> Size { @across.ceil_div(cell_size) }

fn Trials.width(self) -> Size { (1 + 2 * @margin()) * cell_size }

// `layers` has the visible stencils that may ink its window, in the order that they're printed.
pub data Tile { moving: Size, layers: List<Size>, column: Size, top: Size, rows: Size }

// Where one stencil should grow. The marks' places count through the whole sheet.
pub data Growth { stencil: Size, under: Size, marks: List<Mark> }

// What one stencil's slips open. `gap_counts` has a number of pixels for each slip.
pub data Openings { gaps: List<Mark> = [], growths: List<Growth> = [], gap_counts: List<Int> = [] }

// A bit for each pixel of a window.
type Bits = List<u8>

fn no_bits(pixel_count: Size) -> Bits { List.filled(pixel_count / 8 + 8, u8(0)) }

inline fn bits_from(bits: [u8], pixel: Size) -> u32 {
  u32.wrap(bits.load_le64(pixel / 8) >> (pixel % 8))
}

inline fn set_bits(edit bits: [u8], pixel: Size, mask: u32) {
  bits.store_le64(pixel / 8, bits.load_le64(pixel / 8) | (u64(mask) << (pixel % 8)))
}

// A gap counts toward the other stencil that has the most coverage at its source. `claimed` has the
// sources where that's this stencil, and `gaps` the pixels that they open.
type Neighbor { stencil: Size, claimed: Bits, gaps: Bits }

type Window {
  own: List<u8>,
  others: List<u8>,  // The other stencils' joint coverage.
  total: List<u8>,
  claimed: Bits,  // Where the moving stencil has so little of the total that it can be a source.
  sources: Bits,
  earlier: List<Neighbor> = [],
  later: List<Neighbor> = [],
}

// As in a proof, a soft edge covers its share of whatever paper is still bare.
inline fn joint(first: u8, second: u8) -> u8 { ink.mix(first, 255, second) }

// Returns the pixels at which having only `part` of the total would be a gap.
inline fn where_short(total: Cell, part: Cell) -> u32 {
  masks.bitmask_x32(k => total[k].saturating_sub(part[k]) >= least_loss)
}

inline fn cell_from(plane: [u8], pixel: Size) -> Cell {
  var cell = [u8(0); cell_size]
  cell.copy_from(plane[pixel..pixel + cell_size])
  cell
}

simd fn Window.new(print: Print, trials: Trials, tile: Tile) -> Window {
  simd512.enable()
  (width, height) = (trials.width(), tile.rows + 2 * trials.down)
  (blank, clear) = (List.filled(width * height, u8(0)), no_bits(width * height))
  var window = Window { own: blank, others: blank, total: blank, claimed: clear, sources: clear }
  var claims = List.filled(tile.layers.size, clear), rows = List<bands.Row>()
  moving = tile.layers.find(tile.moving) else panic("a stencil inks its own tiles")
  for y in 0..height {
    rows.clear()
    for stencil in tile.layers { rows.push(print.row(stencil, tile.top - trials.down + y)) }
    for x in 0..width by cell_size {
      (column, at) = (tile.column - trials.margin() + x / cell_size, y * width + x)
      var total = [u8(0); cell_size], others = [u8(0); cell_size], most = [u8(0); cell_size]
      for layer, row in rows {
        cell = row.cell(column)
        for k in 0..cell_size { total[k] = joint(total[k], cell[k]) }
        if layer == moving { continue }
        for k in 0..cell_size { others[k] = joint(others[k], cell[k]) }
        for k in 0..cell_size { most[k] = max(most[k], cell[k]) }
      }

      own = rows[moving].cell(column)
      window.own[at..at + cell_size].copy_from(own)
      window.others[at..at + cell_size].copy_from(others)
      window.total[at..at + cell_size].copy_from(total)

      // Of two neighbors with the same coverage, the one on top comes first and claims the pixel.
      var unclaimed = where_short(total, own)
      if unclaimed == 0 { continue }
      window.claimed.store_le32(at / 8, unclaimed)
      for layer, row in reverse rows {
        if layer == moving { continue }
        cell = row.cell(column)
        claimed = unclaimed & masks.bitmask_x32(k => cell[k] == most[k])
        claims[layer].store_le32(at / 8, claimed)
        unclaimed ^= claimed
      }
    }
  }

  for layer, claimed in take claims {
    if claimed == clear { continue }
    edit side = if layer < moving { window.earlier } else { window.later }
    side.push(Neighbor { stencil: tile.layers[layer], claimed, gaps: clear })
  }

  window
}

// Fills `gaps` with the pixels of the cell at `first` that each slip opens. `least` is for the
// least total coverage so far, at each step on the way to the current slip.
simd fn Window.try_slips(self, moves: [Move], first: Size, edit least: [Cell], edit gaps: [u32]) {
  require gaps.size == moves.size, @own.size == @total.size

  simd512.enable()
  (own, total, others) = (@own[..], @total[..], cell_from(@others, first))
  least[0] = cell_from(total, first)
  for index, Move { offset, steps } in moves {
    source: Size = first + offset
    (there, moved) = (cell_from(total, source), cell_from(own, source))
    var intended = copy least[Int(steps) - 1], printed = [u8(0); cell_size]
    for k in 0..cell_size { intended[k] = min(intended[k], there[k]) }
    for k in 0..cell_size { printed[k] = joint(moved[k], others[k]) }
    least[steps] = intended
    gaps[index] = where_short(intended, printed)
  }
}

// Marks those gaps for the earlier neighbors, and their sources for the later ones.
simd fn Window.mark(edit self, moves: [Move], first: Size, gaps: [u32]) {
  require gaps.size == moves.size

  for edit neighbor in @earlier {
    var pixels = u32(0)
    for index, move in moves {
      pixels |= gaps[index] & bits_from(neighbor.claimed, first + move.offset)
    }

    set_bits(edit neighbor.gaps, first, pixels)
  }

  if @later.is_empty() { return }
  edit sources = @sources[..]
  for index, move in moves {
    if gaps[index] != 0 { set_bits(edit sources, first + move.offset, gaps[index]) }
  }
}

// Lists the window's pixels that are in both of two sets.
fn Tile.marks(self, print: Print, trials: Trials, bits: [u8], others: [u8]) -> List<Mark> {
  var marks = List<Mark>()
  for y in 0..@rows + 2 * trials.down {
    for x in 0..trials.width() by cell_size {
      at = (y * trials.width() + x) / 8
      pixels = bits.load_le32(at) & others.load_le32(at)
      if pixels == 0 { continue }
      (row, column) = (@top - trials.down + y, @column - trials.margin() + x / cell_size)
      marks.push(Mark { place: bands.place_of(print.sheet, row, column), pixels })
    }
  }

  marks
}

pub simd fn Openings.add_tile(edit self, print: Print, trials: Trials, tile: Tile) {
  var window = Window(print, trials, tile)
  if window.earlier.is_empty() and window.later.is_empty() { return }

  // For each of the window's rows, the tile's pixels that could slip sideways from a source in it.
  (width, left) = (trials.width(), trials.margin() * cell_size)
  var in_reach = List.filled(tile.rows + 2 * trials.down, u32(0))
  for y, edit pixels in in_reach {
    for x in left - trials.across..=left + trials.across {
      pixels |= bits_from(window.claimed, y * width + x)
    }
  }

  @gap_counts.grow_to(trials.moves.size, 0)
  var least = List.filled(1 + max(trials.across, trials.down), [u8(0); cell_size])
  var opened = List.filled(trials.moves.size, u32(0))
  for y in 0..tile.rows {
    first = (trials.down + y) * width + left
    at_risk = where_short(cell_from(window.total, first), cell_from(window.others, first))
    if in_reach[y..y + 2 * trials.down + 1].all(pixels => pixels & at_risk == 0) { continue }
    window.try_slips(trials.moves, first, edit least, edit opened)
    var pixels = u32(0)
    for mask in opened { pixels |= mask }
    if pixels == 0 { continue }

    for index, edit count in @gap_counts { count += opened[index].count_ones() }
    window.mark(trials.moves, first, opened)
    @gaps.push(Mark { place: bands.place_of(print.sheet, tile.top + y, tile.column), pixels })
  }

  // Whichever of two stencils is printed first should grow, since the other will hide the overlap.
  for Neighbor { stencil, gaps, .. } in window.earlier {
    marks = tile.marks(print, trials, gaps, gaps)
    if not marks.is_empty() { @growths.push(Growth { stencil, under: tile.moving, marks }) }
  }

  for Neighbor { stencil, claimed, .. } in window.later {
    marks = tile.marks(print, trials, claimed, window.sources)
    if not marks.is_empty() {
      @growths.push(Growth { stencil: tile.moving, under: stencil, marks })
    }
  }
}
