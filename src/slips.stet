// Small placement errors.
import masks { Lane64 }
import ./bands { Cell, Row, Strip, cell_size, group_cells, group_size, has_bit }
import ./picture { Sheet, Side }

// How far a stencil has moved, in pixels.
pub data Slip { right: Int, down: Int }

pub Slip is Shown {
  fn text(self) -> Text {
    var parts = List<Text>()
    if @right != 0 {
      parts.push("{@right.abs()} {if @right > 0 { "right" } else { "left" }}")
    }

    if @down != 0 {
      parts.push("{@down.abs()} {if @down > 0 { "down" } else { "up" }}")
    }

    parts.join(", ")
  }
}

pub fn Slip.steps(self) -> Int { max(@right.abs(), @down.abs()) }

// A slip is reached a pixel at a time, first diagonally and then straight on.
fn Slip.step_back(self) -> Slip {
  Slip {
    right: if @right.abs() == @steps() { @right - @right.sign() } else { @right },
    down: if @down.abs() == @steps() { @down - @down.sign() } else { @down },
  }
}

fn add_onward(edit slips: List<Slip>, from: Slip, distance: Side, sheet: Sheet) {
  for down in from.down - 1..=from.down + 1 {
    for right in from.right - 1..=from.right + 1 {
      slip = Slip { right, down }
      is_near = right * right + down * down <= distance * distance
      is_on_sheet = right.abs() < sheet.width and down.abs() < sheet.height
      if slip != from and slip.step_back() == from and is_near and is_on_sheet {
        slips.push(slip)
        add_onward(edit slips, slip, distance, sheet)
      }
    }
  }
}

// Lists every slip of up to `distance` that leaves some of a stencil on the sheet. They come depth
// first, so each is reached by way of the latest one that has a step fewer.
pub fn up_to(distance: Side, sheet: Sheet) -> List<Slip> {
  var slips = List<Slip>()
  add_onward(edit slips, Slip { right: 0, down: 0 }, distance, sheet)
  slips
}

// Returns one band of a stencil after the slip.
pub simd fn Slip.moved(self, print: bands.Print, stencil: Size, band: Size) -> Strip {
  spec top = band * bands.band_rows
  require band < bands.band_count(print.sheet)
  claim result.fits(bands.band_of(print.sheet, band))

  // Each pixel has the coverage that belongs one slip back, and none if that's off the sheet.
  claim every y in 0..bands.row_count(print.sheet, band) {
    every x in 0..print.sheet.width {
      result.coverage(x, y) == print.coverage(stencil, x - @right, top + y - @down)
    }
  }

  (width, rows) = (print.sheet.width, bands.row_count(print.sheet, band))
  per_row = bands.groups_per_row(print.sheet)
  var strip = Strip(width, rows * per_row)
  for y in 0..rows {
    invariant strip.width == width and strip.groups.size == y * per_row
    invariant every done in 0..y {
      every x in 0..width {
        strip.coverage(x, done) == print.coverage(stencil, x - @right, top + done - @down)
      }
    }

    add_moved_row(edit strip, y, print.row(stencil, band * bands.band_rows + y - @down), -@right)
  }

  strip
}

spec fn pixel_of(row: Row, x: Int) -> u8 {
  row.pixel(x.floor_div(cell_size), x.floor_mod(cell_size))
}

// Adds row `y`, whose first pixel is the one that a row has at `start`.
inline fn add_moved_row(edit strip: Strip, y: Size, row: Row, start: Int) {
  spec width = old strip.width
  spec per_row = width.ceil_div(group_size)
  proved require strip.groups.size == y * strip.width.ceil_div(group_size)
  claim strip.width == width and strip.groups.size == (y + 1) * per_row
  claim every x in 0..width { strip.coverage(x, y) == pixel_of(row, start + x) }
  claim every done in 0..y {
    every x in 0..width { strip.coverage(x, done) == (old strip).coverage(x, done) }
  }

  for across in 0..strip.width.ceil_div(group_size) {
    invariant strip.width == width and strip.groups.size == y * per_row + across
    invariant every x in 0..min(across * group_size, width) {
      strip.coverage(x, y) == pixel_of(row, start + x)
    }

    invariant every done in 0..y {
      every x in 0..width { strip.coverage(x, done) == (old strip).coverage(x, done) }
    }

    proof bands.in_row(y, across, per_row)
    left = across * group_size
    add_moved_group(edit strip, row, start + left, strip.width - left)
  }
}

// Adds a group that has `room` pixels of a row, from `start` on.
inline fn add_moved_group(edit strip: Strip, row: Row, start: Int, room: Size) {
  proved require bands.x_of(strip.width, strip.groups.size, 0, room) == strip.width
  claim strip.width == old strip.width and strip.groups.size == old strip.groups.size + 1
  claim every number in 0..strip.groups.size {
    every bit in 0..group_cells {
      every k in 0..cell_size {
        strip.pixel(number, bit, k)
          == if number < old strip.groups.size {
            (old strip).pixel(number, bit, k)
          } else if bit * cell_size + k < room {
            pixel_of(row, start + bit * cell_size + k)
          } else {
            0
          }
      }
    }
  }

  (solid, mixed) = moved_masks(row, start, room)
  strip.add_group(solid, mixed, bit => {
    bands.cut_to(moved_cell(row, start, bit), room - bit * cell_size)
  })
}

// Returns which of that group's cells are surely solid, and which aren't surely solid or blank.
inline fn moved_masks(row: Row, start: Int, room: Size) -> (u64, u64) {
  claim every bit in 0..group_cells {
    every k in 0..cell_size {
      has_bit(result.1, bit)
        or bands.flat(result.0, bit)
          == if bit * cell_size + k < room { pixel_of(row, start + bit * cell_size + k) } else { 0 }
    }
  }

  (left_inked, left_stored) = row.masks_from(start.floor_div(cell_size))
  (right_inked, right_stored) = row.masks_from(start.floor_div(cell_size) + 1)
  whole = bands.first_bits(room / cell_size)
  solid = left_inked & right_inked & ~(left_stored | right_stored) & whole
  (solid, (left_inked | right_inked) & ~solid & bands.first_bits(room.ceil_div(cell_size)))
}

// A cell comes from two that are side by side, without the first `skipped` pixels.
inline fn moved_cell(row: Row, start: Int, bit: Lane64) -> Cell {
  claim every k in 0..cell_size { result[k] == pixel_of(row, start + bit * cell_size + k) }

  (column, skipped) = (start.floor_div(cell_size) + bit, start.floor_mod(cell_size))
  var pair = [u8(0); 2 * cell_size], cell = [u8(0); cell_size]
  pair[..cell_size].copy_from(row.cell(column))
  pair[cell_size..].copy_from(row.cell(column + 1))
  cell.copy_from(pair[skipped..skipped + cell_size])
  cell
}
