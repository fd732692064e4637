// Lemmas about masks and groups.
part of bands

// A bit that's added above all the others has the last rank, and leaves theirs as they were.
pub proof fn ranks_after(mask: u64, bit: Lane64, is_set: Bool) {
  require every j in bit..64 { not has_bit(mask, j) }
  claim with_bit(mask, bit, is_set).count_ones() == mask.count_ones() + Int(is_set)
  claim rank(with_bit(mask, bit, is_set), bit) == mask.count_ones()
  claim every j in 0..bit { rank(with_bit(mask, bit, is_set), j) == rank(mask, j) } by {
    prove with_bit(mask, bit, is_set) & bits_below(j) == mask & bits_below(j) by bits
    unfold rank(mask, j)
    unfold rank(with_bit(mask, bit, is_set), j)
  }
}

// The cells between two edges are all alike, so they needn't be stored.
proof fn flat_between(group: Group, cells: [Cell], solid: u64, mixed: u64, from: Int, to: Int) {
  require 0 <= from <= to <= 64
  require every j in from..to {
    not is_edge(solid, mixed, j)
      and not has_bit(group.stored, j)
      and has_bit(group.inked, j) == has_bit(solid, j)
  }

  require from == 0
    or has_bit(mixed, from - 1)
    or group.pixel(cells, from - 1, cell_size - 1) == flat(solid, from - 1)
  claim every j in from..to { group.is_sound_at(cells, j) }
  claim every j in from..to {
    not has_bit(mixed, j) and every k in 0..cell_size { group.pixel(cells, j, k) == flat(solid, j) }
  }
}

// Groups are numbered row by row.
pub proof fn in_row(row: Int, across: Int, per_row: Int) {
  require 0 <= row, 0 <= across < per_row
  claim (row * per_row + across) % per_row == across and (row * per_row + across) / per_row == row
}

// A group's pixel is the coverage at its place, even past the edge of the sheet.
pub proof fn pixel_in_row(strip: Strip, row: Int, across: Int, bit: Lane64, k: Lane32) {
  per_row = strip.width.ceil_div(group_size)

  require 0 <= row, 0 <= across < per_row

  claim strip.pixel(row * per_row + across, bit, k)
    == strip.coverage(across * group_size + bit * cell_size + k, row)

  in_row(row, across, per_row)
}
