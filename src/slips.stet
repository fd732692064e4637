// Small placement errors.
import ./bands { Strip, cell_size, group_cells }
import ./picture { Sheet, Side }

// How far a stencil has moved, in pixels.
pub data Slip { right: Int, down: Int }

pub Slip is Shown {
  fn text(self) -> Text {
    var parts = List<Text>()
    if @right != 0 {
      parts.push("{@right.abs()} {if @right > 0 { "right" } else { "left" }}")
    }

    if @down != 0 {
      parts.push("{@down.abs()} {if @down > 0 { "down" } else { "up" }}")
    }

    parts.join(", ")
  }
}

pub fn Slip.steps(self) -> Int { max(@right.abs(), @down.abs()) }

// A slip is reached a pixel at a time, first diagonally and then straight on.
fn Slip.step_back(self) -> Slip {
  Slip {
    right: if @right.abs() == @steps() { @right - @right.sign() } else { @right },
    down: if @down.abs() == @steps() { @down - @down.sign() } else { @down },
  }
}

fn add_onward(edit slips: List<Slip>, from: Slip, distance: Side, sheet: Sheet) {
  for down in from.down - 1..=from.down + 1 {
    for right in from.right - 1..=from.right + 1 {
      slip = Slip { right, down }
      is_near = right * right + down * down <= distance * distance
      is_on_sheet = right.abs() < sheet.width and down.abs() < sheet.height
      if slip != from and slip.step_back() == from and is_near and is_on_sheet {
        slips.push(slip)
        add_onward(edit slips, slip, distance, sheet)
      }
    }
  }
}

// Lists every slip of up to `distance` that leaves some of a stencil on the sheet. They come depth
// first, so each is reached by way of the latest one that has a step fewer.
pub fn up_to(distance: Side, sheet: Sheet) -> List<Slip> {
  var slips = List<Slip>()
  add_onward(edit slips, Slip { right: 0, down: 0 }, distance, sheet)
  slips
}

// Returns one band of a stencil after the slip.
pub simd fn Slip.moved(self, print: bands.Print, stencil: Size, band: Size) -> Strip {
  sheet = print.sheet
  (rows, columns) = (bands.row_count(sheet, band), sheet.width.ceil_div(cell_size))

  // A cell comes from two that are side by side, without the first `skipped` pixels.
  (offset, skipped) = ((-@right).floor_div(cell_size), (-@right).floor_mod(cell_size))
  var strip = Strip(rows * bands.groups_per_row(sheet)), pair = [u8(0); 2 * cell_size]
  for y in 0..rows {
    row = print.row(stencil, band * bands.band_rows + y - @down)
    for first in 0..columns by group_cells {
      (left_inked, left_stored) = row.masks_from(first + offset)
      (right_inked, right_stored) = row.masks_from(first + offset + 1)
      whole = bands.first_bits(sheet.width / cell_size - first)
      solid = left_inked & right_inked & ~(left_stored | right_stored) & whole
      mixed = (left_inked | right_inked) & ~solid & bands.first_bits(columns - first)
      strip.add_group(solid, mixed, bit => {
        pair[..cell_size].copy_from(row.cell(first + bit + offset))
        pair[cell_size..].copy_from(row.cell(first + bit + offset + 1))
        width = u8(min(sheet.width - (first + bit) * cell_size, cell_size))
        var cell = [u8(0); cell_size]
        cell.copy_from(pair[skipped..skipped + cell_size])
        for k in 0..cell_size {
          cell[k] = if u8(k) < width { cell[k] } else { 0 }
        }

        cell
      })
    }
  }

  strip
}
