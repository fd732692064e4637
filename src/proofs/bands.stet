// Lemmas about masks and groups.
part of bands

// A bit that's added above all the others has the last rank, and leaves theirs as they were.
pub proof fn ranks_after(mask: u64, bit: Lane64, is_set: Bool) {
  require every j in bit..64 { not has_bit(mask, j) }
  claim with_bit(mask, bit, is_set).count_ones() == mask.count_ones() + Int(is_set)
  claim rank(with_bit(mask, bit, is_set), bit) == mask.count_ones()
  claim every j in 0..bit { rank(with_bit(mask, bit, is_set), j) == rank(mask, j) } by {
    prove with_bit(mask, bit, is_set) & bits_below(j) == mask & bits_below(j) by bits
  }
}

// The cells between two edges are all alike, so they needn't be stored.
proof fn flat_between(group: Group, cells: [Cell], solid: u64, mixed: u64, from: Int, to: Int) {
  require 0 <= from <= to <= 64
  require every j in from..to {
    not is_edge(solid, mixed, j)
      and not has_bit(group.stored, j)
      and has_bit(group.inked, j) == has_bit(solid, j)
  }

  require from == 0
    or has_bit(mixed, from - 1)
    or group.pixel(cells, from - 1, cell_size - 1) == flat(solid, from - 1)
  claim every j in from..to { group.is_sound_at(cells, j) }
  claim every j in from..to {
    not has_bit(mixed, j) and every k in 0..cell_size { group.pixel(cells, j, k) == flat(solid, j) }
  }
}

// Groups are numbered row by row.
pub proof fn in_row(row: Int, across: Int, per_row: Int) {
  require 0 <= row, 0 <= across < per_row
  claim (row * per_row + across) % per_row == across and (row * per_row + across) / per_row == row
}

// Whether a band's marks are just those of some loose ones that are in its places.
spec fn are_gathered(marks: [Mark], loose: [Mark], first: Int, count: Int) -> Bool {
  are_rising(marks)
    and (every mark in marks {
      any other in loose { other.place == first + mark.place }
    })
    and every place in 0..count {
      every k in 0..cell_size {
        has_mark(marks, place, k) == has_mark(loose, first + place, k)
      }
    }
}

proof fn joins_last(
  before: [Mark],
  marks: [Mark],
  loose: [Mark],
  mark: Mark,
  first: Int,
  count: Int,
) {
  last = before.size - 1

  require last >= 0, are_rising(before), first + before[last].place == mark.place
  require marks
    == before[..last] + [Mark { ..before[last], pixels: before[last].pixels | mark.pixels }]
  require every at in 0..last {
    any other in loose { other.place == first + before[at].place }
  }

  require every place in 0..count {
    every k in 0..cell_size {
      has_mark(before, place, k) == has_mark(loose, first + place, k)
    }
  }

  claim are_gathered(marks, loose + [mark], first, count)
}

proof fn gathered_pixel(marks: [Mark], loose: [Mark], sheet: Sheet, x: Size, y: Size) {
  per_band = band_rows * row_cells(sheet)

  require x < sheet.width, are_gathered(marks, loose, y / band_rows * per_band, per_band)

  claim has_pixel(marks, sheet, x, y % band_rows) == has_pixel(loose, sheet, x, y)
}

// Whether the marks from `next` on are just those that aren't in a group before this one.
spec fn splits_at(marks: [Mark], next: Int, number: Int) -> Bool {
  0 <= next <= marks.size
    and every at, mark in marks { (at < next) == (mark.place < number * group_cells) }
}

spec fn shows_marks(strip: Strip, marks: [Mark], number: Int) -> Bool {
  every bit in 0..group_cells {
    every k in 0..cell_size {
      x_of(strip.width, number, bit, k) >= strip.width
        or strip.pixel(number, bit, k)
          == if has_mark(marks, number * group_cells + bit, k) { 255 } else { 0 }
    }
  }
}

proof fn shown_pixel(strip: Strip, marks: [Mark], sheet: Sheet, rows: Int, x: Size, y: Size) {
  per_row = sheet.width.ceil_div(group_size)

  require strip.width == sheet.width, x < sheet.width, y < rows
  require every number in 0..rows * per_row { shows_marks(strip, marks, number) }

  claim strip.coverage(x, y) == if has_pixel(marks, sheet, x, y) { 255 } else { 0 }
}
