// Tries every slip of every stencil on one tile of a print.
//
// A slip puts on each pixel the part of the stencil that belongs on another, its source. That opens
// a gap if the pixel is left with much less ink than there should be anywhere from it to its
// source. So an edge against bare paper merely moves, while an edge against another ink comes
// apart.
import ./ink { Print }
import ./picture { Window }
import ./slips { Slip }

pub const tile_side = 64

// A gap is the loss of more than a quarter of solid coverage. Where two inks fade into bare paper
// together, either can add up to a quarter, so such an edge isn't taken for a seam.
const least_loss = 65

// The gaps that open when `moving` slips away from `neighbor`, which is the other stencil with the
// most coverage at their sources. Its planes are the size of the window, and hold 0 or 1.
pub data Seam {
  moving: Size,
  neighbor: Size,
  window: Window,
  gaps: List<u8>,
  sources: List<u8>,
  gap_counts: List<Int>,  // How many pixels each slip opens.
}

// What one stencil's slips are judged against. Each plane is the size of the window.
type Surroundings {
  own: [u8],
  others: List<u8>,  // The other stencils' joint coverage.
  total: [u8],
  claimed: List<u8>,  // This is 0 except at the sources that count toward the current neighbor.
}

// As in a proof, a soft edge covers its share of whatever paper is still bare.
inline fn joint(first: u8, second: u8) -> u8 { ink.mix(first, 255, second) }

simd fn add_coverage(edit sum: [u8], coverage: [u8]) {
  require coverage.size == sum.size

  for i in 0..sum.size { sum[i] = joint(sum[i], coverage[i]) }
}

simd fn keep_larger(edit most: [u8], coverage: [u8]) {
  require coverage.size == most.size

  for i in 0..most.size { most[i] = max(most[i], coverage[i]) }
}

simd fn is_blank(plane: [u8]) -> Bool {
  var bits = u8(0)
  for value in plane { bits |= value }
  bits == 0
}

// Returns `total` where having only `part` of it would be a gap, and 0 elsewhere.
simd fn where_short(total: [u8], part: [u8]) -> List<u8> {
  require part.size == total.size

  var kept = copy total
  for i in 0..kept.size {
    kept[i] = if kept[i].saturating_sub(part[i]) >= least_loss { kept[i] } else { 0 }
  }

  kept
}

// Takes out of `unclaimed` the pixels at which `coverage` is the most, and returns them.
simd fn claim_sources(edit unclaimed: [u8], coverage: [u8], most: [u8]) -> List<u8> {
  require coverage.size == unclaimed.size, most.size == unclaimed.size

  var claimed = copy unclaimed
  for i in 0..claimed.size {
    claimed[i] = if coverage[i] == most[i] { claimed[i] } else { 0 }
    unclaimed[i] ^= claimed[i]
  }

  claimed
}

// Tries one slip on the pixels from `first` on, whose sources are those from `source` on, and
// counts its gaps. `least_before` has the least total coverage on the way to each source, and
// `least` gets the same with the source included.
simd fn Surroundings.try_slip(
  self,
  first: Size,
  source: Size,
  least_before: [u8],
  edit least: [u8],
  edit seam: Seam,
) -> Int {
  require least_before.size == least.size

  size = least.size
  (total, own) = (@total[source..source + size], @own[source..source + size])
  (others, claimed) = (@others[first..first + size], @claimed[source..source + size])
  edit gaps = seam.gaps[first..first + size]
  edit sources = seam.sources[source..source + size]

  var count = 0
  for i in 0..size {
    least[i] = min(least_before[i], total[i])
    loss = least[i].saturating_sub(joint(others[i], own[i]))
    is_gap = if (loss >= least_loss) & (claimed[i] != 0) { u8(1) } else { 0 }
    gaps[i] |= is_gap
    sources[i] |= is_gap
    count += is_gap
  }

  count
}

// A square of the sheet, in a window that also has the sources of its pixels.
type Tile { window: Window, margin_across: Size, margin_down: Size }

// The vector loops take the tile as one stretch of the window, from its first pixel to its last.
fn Tile.first(self) -> Size { @margin_down * @window.width + @margin_across }

// Returns that stretch of a plane, with 0 for the margins between its rows.
fn Tile.stretch_of(self, plane: [u8]) -> List<u8> {
  var stretch = List.filled((tile_side - 1) * @window.width + tile_side, u8(0))
  for at in 0..stretch.size by @window.width {
    stretch[at..at + tile_side].copy_from(plane[@first() + at..][..tile_side])
  }

  stretch
}

// `at_risk` is a stretch of the total coverage, which may be 0 wherever no slip can open a gap.
fn Tile.try_slips(self, around: Surroundings, at_risk: [u8], slips: [Slip], edit seam: Seam) {
  // This has a stretch for each step on the way to the current slip.
  var least = copy at_risk
  size = at_risk.size
  for slip in slips {
    top = slip.steps() * size
    least.grow_to(top + size, 0)
    source = @first() - slip.down * @window.width - slip.right
    count = around.try_slip(
      @first(),
      source,
      least[top - size..top],
      edit least[top..top + size],
      edit seam,
    )
    seam.gap_counts.push(count)
  }
}

// Returns the seams that come apart in the tile whose first pixel is at `left` and `top`.
pub fn in_tile(print: Print, order: [Size], slips: [Slip], left: Int, top: Int) -> List<Seam> {
  var across = 0, down = 0
  for slip in slips {
    (across, down) = (max(across, slip.right.abs()), max(down, slip.down.abs()))
  }

  (width, height) = (tile_side + 2 * across, tile_side + 2 * down)
  window = Window { sheet: print.sheet, left: left - across, top: top - down, width, height }
  tile = Tile { window, margin_across: across, margin_down: down }
  blank = List.filled(width * height, u8(0))

  var layers = List<(Size, List<u8>)>(), total = copy blank
  for stencil in order {
    coverage = window.cut(print.stencils[stencil].coverage)
    if print.stencils[stencil].ink.opacity == 0 or is_blank(coverage) { continue }
    add_coverage(edit total, coverage)
    layers.push((stencil, coverage))
  }

  var found = List<Seam>()
  for (moving, own) in layers {
    var around = Surroundings { own, others: blank, total, claimed: [] }, most = copy blank
    for (other, coverage) in layers {
      if other == moving { continue }
      add_coverage(edit around.others, coverage)
      keep_larger(edit most, coverage)
    }

    at_risk = tile.stretch_of(where_short(total, around.others))
    if is_blank(at_risk) { continue }

    // Of two neighbors with the same coverage, the one on top comes first and claims the pixel.
    var unclaimed = where_short(total, own)
    for (neighbor, coverage) in reverse layers {
      if neighbor == moving { continue }
      around.claimed = claim_sources(edit unclaimed, coverage, most)
      if is_blank(around.claimed) { continue }
      var seam = Seam { moving, neighbor, window, gaps: blank, sources: blank, gap_counts: [] }
      tile.try_slips(around, at_risk, slips, edit seam)
      if not is_blank(seam.gaps) { found.push(seam) }
    }
  }

  found
}
