// Why the cells that an encoder copies or passes over are right.
part of png_writer

// Whether the cell at `x` only changes from `first` up to `end`, and ends in this color.
spec fn is_busy(row: [Color], x: Int, first: Int, end: Int, color: Color) -> Bool {
  0 <= first < end <= cell_size
    and x + end <= row.size
    and pens.repeats(row, x, x + first)
    and pens.repeats(row, x + end, x + cell_size)
    and (x + cell_size > row.size or color == pens.color_at(row, x + cell_size - 1))
}

// Whether a listed cell says where a pen's bits for the cell at `x` are, counting from `bit`.
spec fn CodedCell.lists(self, bit: Int, stops: [Stop], row: [Color], y: Int, x: Int) -> Bool {
  is_busy(row, x, @first, @end, @color)
    and stops.has(Stop { y, x: x + @first, bit: bit + @start })
    and stops.has(Stop { y, x: x + @end, bit: bit + @start + @size })
}

// Whether the first `count` cells of the group at `left` are each listed, or else only repeat.
spec fn CodedGroup.lists(
  self,
  count: Int,
  cells: [CodedCell],
  stops: [Stop],
  row: [Color],
  y: Int,
  left: Int,
) -> Bool {
  every bit in 0..min(count, group_cells) {
    x = left + bit * cell_size
    if has_bit(@busy, bit) {
      cells.get(@first + bands.rank(@busy, bit)) is some(cell)
        and cell.lists(@bit, stops, row, y, x)
    } else {
      pens.repeats(row, x, x + cell_size)
    }
  }
}

// The same, of the group that a pen is on, which lists no later cells yet.
spec fn CodedGroup.lists_up_to(
  self,
  count: Int,
  cells: [CodedCell],
  trail: Trail,
  left: Int,
) -> Bool {
  @lists(count, cells, trail.stops, trail.row, trail.rows.size, left)
    and cells.size == @first + @busy.count_ones()
    and every bit in max(count, 0)..group_cells { not has_bit(@busy, bit) }
}

proof fn lists_one_more(
  group: CodedGroup,
  cells: [CodedCell],
  before: Trail,
  trail: Trail,
  left: Int,
  bit: Lane64,
  cell: CodedCell,
) {
  require group.lists_up_to(bit, cells, before, left), trail.goes_on_from(before)
  require cell.lists(group.bit, trail.stops, trail.row, trail.rows.size, left + bit * cell_size)

  longer = CodedGroup { ..group, busy: bands.with_bit(group.busy, bit, true) }
  claim longer.lists_up_to(bit + 1, cells + [cell], trail, left)

  bands.ranks_after(group.busy, bit, true)
}

spec fn are_listed(
  groups: [CodedGroup],
  cells: [CodedCell],
  stops: [Stop],
  rows: [List<Color>],
  width: Side,
) -> Bool {
  per_row = width.ceil_div(group_size)
  every number, group in groups {
    rows.get(number / per_row) is some(row)
      and group.lists(
        group_cells,
        cells,
        stops,
        row,
        number / per_row,
        number % per_row * group_size,
      )
  }
}

proof fn still_listed(
  groups: [CodedGroup],
  cells: [CodedCell],
  stops: [Stop],
  more_cells: [CodedCell],
  more_stops: [Stop],
  rows: [List<Color>],
  width: Side,
) {
  require are_listed(groups, cells, stops, rows, width)
  require cells.is_prefix_of(more_cells), stops.is_prefix_of(more_stops)
  claim are_listed(groups, more_cells, more_stops, rows, width)
}

// Whether a template's band lists all of its groups.
spec fn CodedBand.lists(self, band: Sheet) -> Bool {
  @groups.size == band.height * band.width.ceil_div(group_size)
    and @trail.rows.size == band.height
    and (every row in @trail.rows { row.size == band.width })
    and are_listed(@groups, @cells, @trail.stops, @trail.rows, band.width)
}

// Whether the pixel at `x` needn't be drawn, since it's as in the base, or has none and repeats.
spec fn CodedBand.stands_for(self, row: [Color], x: Int, y: Int) -> Bool {
  if not @is_listed { return pens.color_at(row, x) == pens.color_at(row, x - 1) }
  other = @trail.rows.get(y) else return false
  pens.color_at(row, x) == pens.color_at(other, x)
    and pens.color_at(row, x - 1) == pens.color_at(other, x - 1)
}

// Whether it's enough to draw the cells in some masks.
spec fn is_enough(drawn: [u64], rows: [List<Color>], base: CodedBand) -> Bool {
  every y, row in rows {
    every x in 0..row.size {
      has_pixel(drawn, row.size, x, y) or base.stands_for(row, x, y)
    }
  }
}

proof fn carried_is_enough(
  changed: [u64],
  drawn: [u64],
  band: Sheet,
  rows: [List<Color>],
  base: CodedBand,
) {
  require base.is_listed, has_changes(changed, band, rows, base.trail.rows)
  require every row in rows { row.size == band.width }
  require drawn.size == changed.size, changed.size == band.height * band.width.ceil_div(group_size)
  require every number, mask in drawn {
    every bit in 0..64 {
      has_bit(mask, bit)
        == (has_bit(changed[number], bit)
          or (bit == 0 and number > 0 and has_bit(changed[number - 1], 63)))
    }
  }

  claim is_enough(drawn, rows, base)
}

spec fn Task.x_of(self, bit: Int) -> Int { @left + bit * cell_size }

spec fn Task.is_copied(self, bit: Lane64) -> Bool {
  has_bit(@source.busy, bit) and not has_bit(@drawn, bit)
}

// Whether a task is what its comment says, for the row that a pen is on.
spec fn Task.is_sound(self, trail: Trail) -> Bool {
  (row, y) = (trail.row, trail.rows.size)
  row.size == @width
    and (every bit in 0..group_cells { @x_of(bit) < @width or not has_bit(@drawn, bit) })
    and (every x in @left..min(@left + group_size, @width) {
      has_bit(@drawn, (x - @left) / cell_size) or @base.stands_for(row, x, y)
    })
    and if @base.is_listed {
      not @is_listed
        and @base.trail.rows.get(y) is some(other)
        and other.size == @width
        and @source.lists(group_cells, @base.cells, @base.trail.stops, other, y, @left)
    } else {
      @source.busy == 0
    }
}

proof fn task_is_sound(
  task: Task,
  drawn: [u64],
  band: Sheet,
  rows: [List<Color>],
  trail: Trail,
  across: Int,
) {
  (y, per_row, base) = (trail.rows.size, band.width.ceil_div(group_size), task.base)
  number = y * per_row + across

  require y < rows.size,
    rows.size == band.height,
    trail.row == rows[y],
    trail.row.size == band.width
  require 0 <= across < per_row, task.left == across * group_size, task.width == band.width
  require is_enough(drawn, rows, base), number < drawn.size
  require every bit in 0..group_cells {
    has_bit(task.drawn, bit) == (has_bit(drawn[number], bit) and task.x_of(bit) < band.width)
  }

  require if base.is_listed {
    base.lists(band)
      and not task.is_listed
      and task.source == (base.groups.get(number) else CodedGroup {})
  } else {
    task.source.busy == 0
  }

  claim task.is_sound(trail)
}

// Whether a painter is ready to draw the task's cells of a row.
spec fn Task.is_painted(self, painter: Painter, row: [Color]) -> Bool {
  every bit in 0..group_cells {
    every k in 0..cell_size {
      if has_bit(@drawn, bit) and @x_of(bit) + k < @width {
        painter.pixel(bit, k) == pens.color_at(row, @x_of(bit) + k)
      }
    }
  }
}

proof fn task_is_painted(task: Task, painter: Painter, band: Sheet, y: Int, across: Size) {
  number = y * band.width.ceil_div(group_size) + across

  require 0 <= y < band.height, task.left == across * group_size, task.width == band.width
  require every bit in 0..group_cells {
    every k in 0..cell_size {
      if has_bit(task.drawn, bit) { painter.pixel(bit, k) == painter.scene.pixel(number, bit, k) }
    }
  }

  claim task.is_painted(painter, painter.scene.rows(band)[y])
}

// Cells that are neither drawn nor copied only repeat.
proof fn idle_between(task: Task, pen: Pen, from: Int, to: Int) {
  require task.is_sound(pen.trail), 0 <= from <= to <= group_cells, pen.is_at(task.x_of(from))
  require every bit in from..to {
    not has_bit(task.drawn, bit) and not has_bit(task.source.busy, bit)
  }

  claim pen.is_at(task.x_of(to))
  claim every bit in from..to {
    pens.repeats(pen.trail.row, task.x_of(bit), task.x_of(bit + 1))
  }

  pens.passes(pen, task.x_of(from), task.x_of(to))
}

// A run of cells that aren't drawn is as in the base, and so is the pixel before it.
proof fn same_between(task: Task, trail: Trail, low: Lane64, high: Lane64) {
  require task.is_sound(trail), low <= high, has_bit(task.source.busy, low)
  require every bit in low..high + 1 { not has_bit(task.drawn, bit) }
  claim task.base.trail.rows.get(trail.rows.size) is some(other)
    and every x in task.x_of(low) - 1..task.x_of(high + 1) {
      pens.color_at(trail.row, x) == pens.color_at(other, x)
    }
}
