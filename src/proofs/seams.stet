// Why a tile's masks are just its gaps.
part of seams

// A window starts at `left` and `top` on the sheet, and its tile at `x`.
spec data Frame {
  print: Print,
  order: List<Size>,
  moving: Size,
  left: Int,
  top: Int,
  width: Int,
  height: Int,
  x: Int,
}

spec fn frame_for(print: Print, order: [Size], trials: Trials, tile: Tile) -> Frame {
  Frame {
    print,
    order,
    moving: tile.moving,
    left: (tile.column - trials.across.ceil_div(cell_size)) * cell_size,
    top: tile.top - trials.down,
    width: width_for(trials.across),
    height: tile.rows + 2 * trials.down,
    x: tile.column * cell_size,
  }
}

spec fn Frame.is_for(self, print: Print, trials: Trials, tile: Tile) -> Bool {
  identical(self, frame_for(print, @order, trials, tile)) and tile.is_of(print, @order, trials)
}

spec fn Frame.suits(self, trials: Trials) -> Bool {
  @width == width_for(trials.across) and @x == @left + trials.across.ceil_div(cell_size) * cell_size
}

// Whether the tile's cell in row `y` of the sheet is at `first` in the window.
spec fn Frame.is_row(self, trials: Trials, first: Int, y: Int) -> Bool {
  @suits(trials) and y - @top >= trials.down and first == (y - @top) * @width + @x - @left
}

spec fn Frame.total(self, x: Int, y: Int) -> u8 { gap_rule.joint(@print, @order, none, x, y) }

spec fn Frame.has_at(self, x: Int, y: Int, own: u8, others: u8, total: u8) -> Bool {
  own == gap_rule.visible(@print, @moving, x, y)
    and others == gap_rule.joint(@print, @order, @moving, x, y)
    and total == @total(x, y)
}

// Whether these are the bytes for a pixel of the window.
spec fn Frame.has(self, at: Int, own: u8, others: u8, total: u8) -> Bool {
  @width > 0 and @has_at(@left + at % @width, @top + at / @width, own, others, total)
}

spec fn Planes.is_claimed(self, at: Int) -> Bool {
  at >= 0 and @claimed.get(at / cell_size) is some(mask) and has_bit(mask, at % cell_size)
}

spec fn Planes.are_of(self, frame: Frame) -> Bool {
  @own.size == @total.size
    and @others.size == @total.size
    and @claimed.size * cell_size == @total.size
    and every at in 0..@total.size {
      frame.has(at, @own[at], @others[at], @total[at])
        and @is_claimed(at) == (@total[at] - @own[at] >= least_loss)
    }
}

spec fn are_rows(rows: [bands.Row], print: Print, layers: [Size], y: Int) -> Bool {
  rows.size == layers.size and every layer, row in rows {
    every column: Int {
      every k in 0..cell_size {
        row.pixel(column, k) == gap_rule.visible(print, layers[layer], column * cell_size + k, y)
      }
    }
  }
}

// A slip's source is that far back in the planes.
proof fn read_at(planes: Planes, frame: Frame, trials: Trials, first: Int, y: Int, slip: Slip) {
  source = first - slip.down * frame.width - slip.right

  require planes.are_of(frame),
    frame.is_row(trials, first, y),
    source + cell_size <= planes.total.size
  require -trials.across <= slip.right <= trials.across, slip.down <= trials.down

  claim source >= 0 and every k in 0..cell_size {
    at = source + k
    frame.has_at(
      frame.x + k - slip.right,
      y - slip.down,
      planes.own[at],
      planes.others[at],
      planes.total[at],
    )
  }
}

spec fn Frame.is_gap(self, slip: Slip, x: Int, y: Int) -> Bool {
  is_gap(@print, @order, @moving, slip, x, y)
}

spec fn Frame.is_opened(self, trials: Trials, x: Int, y: Int) -> Bool {
  trials.open(@print, @order, @moving, x, y)
}

spec fn Frame.has_gaps(self, mask: u32, slip: Slip, y: Int) -> Bool {
  every k in 0..cell_size { has_bit(mask, k) == @is_gap(slip, @x + k, y) }
}

// The least total coverage in so many steps back toward a pixel's source.
spec fn Frame.least(self, slip: Slip, steps: Int, x: Int, y: Int) -> u8 {
  here = gap_rule.intended(@print, @order, slip, steps, x, y)
  if steps <= 0 { here } else { min(here, @least(slip, steps - 1, x, y)) }
}

spec fn Frame.has_way(self, least: [Cell], slip: Slip, y: Int) -> Bool {
  slip.length() < least.size and every steps in 0..slip.length() + 1 {
    every k in 0..cell_size { least[steps][k] == @least(slip, steps, @x + k, y) }
  }
}

// Two slips that have got to the same place came the same way.
proof fn same_way(frame: Frame, slip: Slip, other: Slip, shared: Int, steps: Int, x: Int, y: Int) {
  require 0 <= steps <= shared, slip.after(shared) == other.after(shared)
  decreases steps
  claim frame.least(slip, steps, x, y) == frame.least(other, steps, x, y)

  if steps > 0 { same_way(frame, slip, other, shared, steps - 1, x, y) }
}

proof fn one_more_step(
  frame: Frame,
  earlier: [Cell],
  least: [Cell],
  before: Slip,
  slip: Slip,
  y: Int,
) {
  last = slip.length()

  require frame.has_way(earlier, before, y), 0 < last <= before.length() + 1, last < least.size
  require slip.after(last - 1) == before.after(last - 1),
    every steps in 0..last { least[steps] == earlier[steps] }
  require every k in 0..cell_size {
    least[last][k]
      == min(earlier[last - 1][k], frame.total(frame.x + k - slip.right, y - slip.down))
  }

  claim frame.has_way(least, slip, y)

  prove every steps in 0..last {
    every k in 0..cell_size { least[steps][k] == frame.least(slip, steps, frame.x + k, y) }
  } by {
    same_way(frame, slip, before, last - 1, steps, frame.x + k, y)
  }
}

proof fn least_of_all(frame: Frame, slip: Slip, count: Int, x: Int, y: Int, level: Int) {
  require count >= 0
  decreases count
  claim (frame.least(slip, count, x, y) > level) == every steps in 0..count + 1 {
    gap_rule.intended(frame.print, frame.order, slip, steps, x, y) > level
  }

  if count > 0 { least_of_all(frame, slip, count - 1, x, y, level) }
}

proof fn by_least(frame: Frame, mask: u32, least: Cell, printed: Cell, slip: Slip, y: Int) {
  require every k in 0..cell_size {
    least[k] == frame.least(slip, slip.length(), frame.x + k, y)
      and printed[k]
        == gap_rule.printed(frame.print, frame.order, frame.moving, slip, frame.x + k, y)
      and has_bit(mask, k) == (least[k] - printed[k] >= least_loss)
  }

  claim every k in 0..cell_size { has_bit(mask, k) == frame.is_gap(slip, frame.x + k, y) } by {
    least_of_all(frame, slip, slip.length(), frame.x + k, y, printed[k] + 64)
  }
}

// Whether each row's mask has the tile's pixels that are beside a source in that row.
spec fn Planes.has_reach(self, in_reach: [u32], frame: Frame, trials: Trials) -> Bool {
  in_reach.size == frame.height and every row, mask in in_reach {
    every k in 0..cell_size {
      middle = row * frame.width + frame.x - frame.left + k
      has_bit(mask, k)
        or every at in middle - trials.across..middle + trials.across + 1 { not @is_claimed(at) }
    }
  }
}

// A gap's pixel is at risk, and within reach of its source.
proof fn is_in_reach(
  planes: Planes,
  frame: Frame,
  trials: Trials,
  in_reach: [u32],
  row: Size,
  slip: Slip,
  k: Lane32,
) {
  y = frame.top + trials.down + row
  first = (trials.down + row) * frame.width + frame.x - frame.left

  require planes.are_of(frame), frame.suits(trials), planes.has_reach(in_reach, frame, trials)
  require row + 2 * trials.down < frame.height, planes.total.size == frame.height * frame.width
  require trials.slips.has(slip), frame.is_gap(slip, frame.x + k, y)

  claim first + k < planes.total.size
    and planes.total[first + k] - planes.others[first + k] >= least_loss
  claim has_bit(in_reach[row..row + 2 * trials.down + 1][trials.down - slip.down], k)

  gap_rule.both_ends(frame.print, frame.order, frame.moving, slip, frame.x + k, y)
  read_at(planes, frame, trials, first, y, Slip { right: 0, down: 0 })
  read_at(planes, frame, trials, first, y, slip)
}
