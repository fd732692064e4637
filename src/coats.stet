// Finds a print's *coats*, which are stencils that cover nearly all of it, as a ground or a varnish
// does. Gaps go by coverage, so a coat closes every seam between the others.
import masks
import parallel
import ./bands { Band, Print, cell_size }

// With fewer, a coat has no seam between two others to hide.
const fewest_stencils = 3

// A stencil *covers* a pixel where it has at least this, which is more than three quarters.
const least_coverage: u8 = 192

// The pixels of one band that any of some stencils covers, and those that each does.
type Counts { joint: Int, own: List<Int> }

simd fn counts_in(band: Band, stencils: [Size]) -> Counts {
  var counts = Counts { joint: 0, own: List.filled(stencils.size, 0) }
  for number in 0..band[0].groups.size {
    var solid = u64(0), stored = u64(0), covered = [u32(0); bands.group_cells]
    for at, stencil in stencils {
      strip = band[stencil]
      group = strip.groups[number]
      var own = cell_size * group.solid().count_ones()
      bands.each_bit(group.stored, bit => {
        cell = group.cell(strip.cells, bit)
        pixels = masks.bitmask_x32(k => cell[k] >= least_coverage)
        own += pixels.count_ones()
        covered[bit] |= pixels
      })

      counts.own[at] += own
      (solid, stored) = (solid | group.solid(), stored | group.stored)
    }

    counts.joint += cell_size * solid.count_ones()
    bands.each_bit(stored & ~solid, bit => { counts.joint += covered[bit].count_ones() })
  }

  counts
}

// Lists the stencils that cover at least nine tenths of what any does, in the job's own order.
pub fn find(print: Print) -> List<Size> {
  var shown = List<Size>()
  for stencil, of in print.inks {
    if of.opacity != 0 { shown.push(stencil) }
  }

  if shown.size < fewest_stencils { return [] }
  by_band = parallel.map(print.bands, band => counts_in(band, shown))
  joint = by_band.sum(counts => counts.joint)
  var found = List<Size>()
  for at, stencil in shown {
    own = by_band.sum(counts => counts.own[at])
    if joint > 0 and 10 * own >= 9 * joint { found.push(stencil) }
  }

  found
}
