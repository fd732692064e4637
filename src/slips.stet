// Small placement errors.
import masks { Lane64 }
import ./bands { Cell, Row, Strip, cell_size, group_cells, group_size, has_bit }
import ./picture { Sheet, Side }

// How far a stencil has moved, in pixels.
pub data Slip { right: Int, down: Int }

pub Slip is Shown {
  fn text(self) -> Text {
    var parts = List<Text>()
    if @right != 0 {
      parts.push("{@right.abs()} {if @right > 0 { "right" } else { "left" }}")
    }

    if @down != 0 {
      parts.push("{@down.abs()} {if @down > 0 { "down" } else { "up" }}")
    }

    parts.join(", ")
  }
}

pub fn Slip.steps(self) -> Int {
  claim result == @length()

  max(@right.abs(), @down.abs())
}

pub spec fn Slip.length(self) -> Int { max(max(@right, -@right), max(@down, -@down)) }

// A slip is reached a pixel at a time, first diagonally and then straight on. This is how far it
// has got after some steps.
pub spec fn Slip.after(self, steps: Int) -> Slip {
  if steps <= 0 { return Slip { right: 0, down: 0 } }
  Slip { right: max(min(@right, steps), -steps), down: max(min(@down, steps), -steps) }
}

pub spec fn Slip.is_within(self, distance: Int) -> Bool {
  @right * @right + @down * @down <= distance * distance
}

// Whether it leaves some of a stencil on the sheet.
pub spec fn Slip.stays_on(self, sheet: Sheet) -> Bool {
  -sheet.width < @right < sheet.width and -sheet.height < @down < sheet.height
}

fn Slip.step_back(self) -> Slip {
  claim result == @after(@length() - 1)

  Slip {
    right: if @right.abs() == @steps() { @right - @right.sign() } else { @right },
    down: if @down.abs() == @steps() { @down - @down.sign() } else { @down },
  }
}

// The last of some slips, or none at all.
pub spec fn latest(slips: [Slip]) -> Slip { slips.last() else Slip { right: 0, down: 0 } }

// Whether the slips come depth first, so that each goes a step on from somewhere on the way to the
// one before it.
pub spec fn is_walk(slips: [Slip]) -> Bool {
  every at, slip in slips {
    before = if at == 0 { Slip { right: 0, down: 0 } } else { slips[at - 1] }
    0 < slip.length() <= before.length() + 1
      and slip.after(slip.length() - 1) == before.after(slip.length() - 1)
  }
}

// Whether a slip is one to try, and goes on from another.
spec fn is_beyond(slip: Slip, from: Slip, distance: Int, sheet: Sheet) -> Bool {
  slip.is_within(distance)
    and slip.stays_on(sheet)
    and slip.length() > from.length()
    and slip.after(from.length()) == from
}

proof fn nearer_on_the_way(slip: Slip, steps: Int, distance: Int) {
  require slip.is_within(distance)
  claim slip.after(steps).is_within(distance)
}

// Which of the nine pixels around one slip another goes through, row by row.
spec fn way_of(slip: Slip, from: Slip) -> Int {
  next = slip.after(from.length() + 1)
  3 * (next.down - from.down + 1) + next.right - from.right + 1
}

fn add_onward(edit slips: List<Slip>, from: Slip, distance: Side, sheet: Sheet) {
  proved require is_walk(slips) and latest(slips) == from
  claim is_walk(slips) and (old slips).is_prefix_of(slips)
  claim latest(slips).length() >= from.length() and latest(slips).after(from.length()) == from
  claim every at in old slips.size..slips.size { slips[at].is_within(distance) }
  claim every slip: Slip {
    if is_beyond(slip, from, distance, sheet) { slips.has(slip) }
  }

  for way in 0..9 {
    invariant latest(slips).length() >= from.length() and latest(slips).after(from.length()) == from
    invariant every at in old slips.size..slips.size { slips[at].is_within(distance) }
    invariant every slip: Slip {
      if is_beyond(slip, from, distance, sheet) and way_of(slip, from) < way { slips.has(slip) }
    }

    (right, down) = (from.right + way % 3 - 1, from.down + way / 3 - 1)
    next = Slip { right, down }
    prove every slip: Slip {
      if is_beyond(slip, from, distance, sheet) and way_of(slip, from) == way {
        is_beyond(next, from, distance, sheet)
          and next.length() == from.length() + 1
          and (slip == next or is_beyond(slip, next, distance, sheet))
      }
    } by {
      nearer_on_the_way(slip, from.length() + 1, distance)
    }

    is_near = right * right + down * down <= distance * distance
    is_on_sheet = right.abs() < sheet.width and down.abs() < sheet.height
    if next != from and next.step_back() == from and is_near and is_on_sheet {
      slips.push(next)
      add_onward(edit slips, next, distance, sheet)
    }
  }
}

// Lists every slip of up to `distance` that leaves some of a stencil on the sheet.
pub fn up_to(distance: Side, sheet: Sheet) -> List<Slip> {
  claim is_walk(result) and every slip in result { slip.is_within(distance) }
  claim every slip: Slip {
    if slip.is_within(distance) and slip.stays_on(sheet) and slip.length() > 0 { result.has(slip) }
  }

  var slips = List<Slip>()
  add_onward(edit slips, Slip { right: 0, down: 0 }, distance, sheet)
  slips
}

// Returns one band of a stencil after the slip.
pub simd fn Slip.moved(self, print: bands.Print, stencil: Size, band: Size) -> Strip {
  spec top = band * bands.band_rows
  require band < bands.band_count(print.sheet)
  claim result.fits(bands.band_of(print.sheet, band))

  // Each pixel has the coverage that belongs one slip back, and none if that's off the sheet.
  claim every y in 0..bands.row_count(print.sheet, band) {
    every x in 0..print.sheet.width {
      result.coverage(x, y) == print.coverage(stencil, x - @right, top + y - @down)
    }
  }

  (width, rows) = (print.sheet.width, bands.row_count(print.sheet, band))
  per_row = bands.groups_per_row(print.sheet)
  var strip = Strip(width, rows * per_row)
  for y in 0..rows {
    add_moved_row(edit strip, y, print.row(stencil, band * bands.band_rows + y - @down), -@right)
  }

  strip
}

spec fn pixel_of(row: Row, x: Int) -> u8 {
  row.pixel(x.floor_div(cell_size), x.floor_mod(cell_size))
}

// Adds row `y`, whose first pixel is the one that a row has at `start`.
inline fn add_moved_row(edit strip: Strip, y: Size, row: Row, start: Int) {
  spec width = old strip.width
  spec per_row = width.ceil_div(group_size)
  proved require strip.groups.size == y * strip.width.ceil_div(group_size)
  claim strip.width == width and strip.groups.size == (y + 1) * per_row
  claim every x in 0..width { strip.coverage(x, y) == pixel_of(row, start + x) }
  claim every done in 0..y {
    every x in 0..width { strip.coverage(x, done) == (old strip).coverage(x, done) }
  }

  for across in 0..strip.width.ceil_div(group_size) {
    invariant strip.width == width and strip.groups.size == y * per_row + across
    invariant every x in 0..min(across * group_size, width) {
      strip.coverage(x, y) == pixel_of(row, start + x)
    }

    left = across * group_size
    add_moved_group(edit strip, row, start + left, strip.width - left)
  }
}

// Adds a group that has `room` pixels of a row, from `start` on.
inline fn add_moved_group(edit strip: Strip, row: Row, start: Int, room: Size) {
  proved require bands.x_of(strip.width, strip.groups.size, 0, room) == strip.width
  claim strip.width == old strip.width and strip.groups.size == old strip.groups.size + 1
  claim every number in 0..strip.groups.size {
    every bit in 0..group_cells {
      every k in 0..cell_size {
        strip.pixel(number, bit, k)
          == if number < old strip.groups.size {
            (old strip).pixel(number, bit, k)
          } else if bit * cell_size + k < room {
            pixel_of(row, start + bit * cell_size + k)
          } else {
            0
          }
      }
    }
  }

  (solid, mixed) = moved_masks(row, start, room)
  strip.add_group(solid, mixed, bit => {
    bands.cut_to(moved_cell(row, start, bit), room - bit * cell_size)
  })
}

// Returns which of that group's cells are surely solid, and which aren't surely solid or blank.
inline fn moved_masks(row: Row, start: Int, room: Size) -> (u64, u64) {
  claim every bit in 0..group_cells {
    every k in 0..cell_size {
      has_bit(result.1, bit)
        or bands.flat(result.0, bit)
          == if bit * cell_size + k < room { pixel_of(row, start + bit * cell_size + k) } else { 0 }
    }
  }

  (left_inked, left_stored) = row.masks_from(start.floor_div(cell_size))
  (right_inked, right_stored) = row.masks_from(start.floor_div(cell_size) + 1)
  whole = bands.first_bits(room / cell_size)
  solid = left_inked & right_inked & ~(left_stored | right_stored) & whole
  (solid, (left_inked | right_inked) & ~solid & bands.first_bits(room.ceil_div(cell_size)))
}

// A cell comes from two that are side by side, without the first `skipped` pixels.
inline fn moved_cell(row: Row, start: Int, bit: Lane64) -> Cell {
  claim every k in 0..cell_size { result[k] == pixel_of(row, start + bit * cell_size + k) }

  (column, skipped) = (start.floor_div(cell_size) + bit, start.floor_mod(cell_size))
  var pair = [u8(0); 2 * cell_size], cell = [u8(0); cell_size]
  pair[..cell_size].copy_from(row.cell(column))
  pair[cell_size..].copy_from(row.cell(column + 1))
  cell.copy_from(pair[skipped..skipped + cell_size])
  cell
}
