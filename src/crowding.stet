// Finds a pixel whose stencils can be printed in very many orders.
import ./bands { Print, cell_size, group_cells }
import ./sequence { Rules }

pub data Crowd { x: Int, y: Int, stencil_count: Size }

// Returns the bits that are set in `at_least.size - 1` or more of `count` masks.
inline fn common_bits(count: Size, edit at_least: [u64], mask_of: fn(Size) -> u64) -> u64 {
  at_least.fill(0)
  at_least[0] = ~u64(0)
  for index in 0..count {
    // A bit that's been missing too often can't catch up.
    mask = mask_of(index)
    for times in reverse max(at_least.size - count + index, 1)..min(index + 2, at_least.size) {
      at_least[times] |= at_least[times - 1] & mask
    }
  }

  at_least[at_least.size - 1]
}

// Returns the first pixel whose stencils have more than `limit` permitted orders.
pub fn find(print: Print, rules: Rules, limit: Size) -> Crowd? {
  var fewest = 0
  while not Rules.none_for(fewest).permit_more_than(limit) { fewest += 1 }
  if print.inks.size < fewest { return none }

  per_row = bands.place_of(print.sheet, 1, 0)
  var at_least = List.filled(fewest + 1, u64(0)), seen = Set<List<Size>>()
  for number, band in print.bands {
    for group in 0..bands.group_count(print.sheet, number) {
      cells = common_bits(band.size, edit at_least, stencil => band[stencil].groups[group].inked)
      for bit in 0..cells.bit_width() {
        if not bands.has_bit(cells, bit) { continue }
        place = group * group_cells + bit
        inked = band.map(strip => u64(bands.inked_pixels(strip.cell(place))))

        // Only a pixel where some stencil starts or stops can have a new set of them.
        var changes = u64(1)
        for mask in inked { changes |= mask ^ (mask << 1) }
        pixels = changes & common_bits(band.size, edit at_least, stencil => inked[stencil])
        for k in 0..cell_size {
          if not bands.has_bit(pixels, k) { continue }
          var stencils = List<Size>()
          for stencil, mask in inked {
            if bands.has_bit(mask, k) { stencils.push(stencil) }
          }

          if seen.add(stencils) and rules.among(stencils).permit_more_than(limit) {
            (x, y) = (place % per_row * cell_size + k, number * bands.band_rows + place / per_row)
            return Crowd { x, y, stencil_count: stencils.size }
          }
        }
      }
    }
  }

  none
}
