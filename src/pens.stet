// Writes the pixels of a picture from left to right, each as its difference from the one before.
//
// A pen knows, for proofs only, which colors its row has to have, and nothing can be written with
// it unless that's proved to be just what comes next. So the three methods that reach the DEFLATE
// writer are where the proofs about pictures stop.
import masks { Lane32 }
import ./bands { Colors, cell_size, has_bit }
import ./deflate { Code, Writer }
import ./picture { Color }

pub const left_filter = 1

// A row is black before its start, as PNG has it.
pub spec fn color_at(row: [Color], x: Int) -> Color { row.get(x) else [0, 0, 0] }

// Whether the pixels from `from` up to `to` all repeat the one before them, as far as the row goes.
pub spec fn repeats(row: [Color], from: Int, to: Int) -> Bool {
  every x in from..min(to, row.size) { color_at(row, x) == color_at(row, x - 1) }
}

// `busy` has the pixels that aren't zero, and `color` is that of the cell's last pixel.
pub data Differences { channels: Colors, busy: u32, color: Color }

// Whether they're those of the cell at `x` in a row.
pub spec fn Differences.are_of(self, row: [Color], x: Int) -> Bool {
  (x + cell_size > row.size or @color == color_at(row, x + cell_size - 1))
    and every k in 0..cell_size {
      (here, before) = (color_at(row, x + k), color_at(row, x + k - 1))
      has_bit(@busy, k) == (x + k < row.size and here != before)
        and (x + k >= row.size or every c in 0..3 { @channels[c][k] == here[c] -% before[c] })
    }
}

spec fn color_before(colors: Colors, before: Color, k: Lane32) -> Color {
  if k == 0 { before } else { bands.color_at(colors, k - 1) }
}

// Only the first `width` pixels are on the sheet.
pub inline fn Differences.new(colors: Colors, before: Color, width: Size) -> Differences {
  claim result.color == bands.color_at(colors, cell_size - 1)
  claim every c in 0..3 {
    every k in 0..cell_size {
      result.channels[c][k]
        == if k < width { colors[c][k] -% color_before(colors, before, k)[c] } else { 0 }
    }
  }

  claim every k in 0..cell_size {
    has_bit(result.busy, k)
      == (k < width and bands.color_at(colors, k) != color_before(colors, before, k))
  }

  channels = [
    differences_of(colors[0], before[0], width),
    differences_of(colors[1], before[1], width),
    differences_of(colors[2], before[2], width),
  ]

  Differences {
    busy: busy_pixels(channels),
    color: [colors[0][cell_size - 1], colors[1][cell_size - 1], colors[2][cell_size - 1]],
    channels,
  }
}

inline fn differences_of(levels: bands.Cell, before: u8, width: Size) -> bands.Cell {
  claim every k in 0..cell_size {
    result[k]
      == if k >= width {
        0
      } else {
        levels[k] -% if k == 0 { before } else { levels[k - 1] }
      }
  }

  var left = [u8(0); cell_size], differences = [u8(0); cell_size]
  count = u8(min(width, cell_size))
  for k in 0..cell_size {
    left[k] = if k == 0 { 0 } else { levels[k - 1] }
  }

  for k in 0..cell_size {
    left[k] |= if k == 0 { before } else { 0 }
  }

  for k in 0..cell_size {
    differences[k] = if u8(k) < count { levels[k] -% left[k] } else { 0 }
  }

  differences
}

inline fn busy_pixels(channels: Colors) -> u32 {
  claim every k in 0..cell_size {
    has_bit(result, k) == (channels[0][k] != 0 or channels[1][k] != 0 or channels[2][k] != 0)
  }

  masks.bitmask_x32(k => channels[0][k] | channels[1][k] | channels[2][k] != 0)
}

// Returns the first busy pixel, and the one after the last.
pub inline fn Differences.span(self) -> (Size, Size) {
  require @busy != 0
  claim result.0 < result.1 <= cell_size and has_bit(@busy, result.1 - 1)
  claim every k in 0..cell_size { result.0 <= k < result.1 or not has_bit(@busy, k) }

  (@busy.trailing_zeros(), @busy.bit_width())
}

// A pen had written up to `x` in row `y` when its writer was at this bit.
pub spec data Stop { y: Int, x: Int, bit: Int }

// The rows that a pen has finished, the one that it's on, and the places where it has been.
pub spec data Trail { rows: List<List<Color>> = [], row: List<Color> = [], stops: List<Stop> = [] }

// Whether it's further on in the same row.
pub spec fn Trail.goes_on_from(self, earlier: Trail) -> Bool {
  @rows == earlier.rows and @row == earlier.row and earlier.stops.is_prefix_of(@stops)
}

// The pixels from `written` on have all had this color so far.
pub type Pen {
  pub readonly writer: Writer,
  pub readonly written: Size = 0,
  pub readonly color: Color = [0, 0, 0],
  pub readonly trail: ProofOnly<Trail> = proof_only(Trail {}),
}

pub inline fn Pen.new(writer: Writer) -> Pen {
  claim result.trail.rows.is_empty()

  Pen { writer }
}

// Whether it could go on with the pixel at `x`.
pub spec fn Pen.is_at(self, x: Int) -> Bool {
  row = @trail.row
  @written <= min(x, row.size)
    and repeats(row, @written, x)
    and (x > row.size or @color == color_at(row, x - 1))
}

// A pen needn't do anything about pixels that repeat.
pub proof fn passes(pen: Pen, from: Int, to: Int) {
  require from <= to, pen.is_at(from), repeats(pen.trail.row, from, to)
  claim pen.is_at(to)

  if to <= pen.trail.row.size {
    prove every x in from..to + 1 { color_at(pen.trail.row, x - 1) == pen.color }
  }
}

pub inline fn Pen.start_row(edit self, code: Code, row: ProofOnly<List<Color>>, edit out: [u8]) {
  claim @is_at(0) and @trail.goes_on_from(Trail { ..old @trail, row })

  @writer.put(edit out, code.literal(left_filter))
  (@written, @color) = (0, [0, 0, 0])
  @trail = proof_only(Trail { ..@trail, row })
}

pub inline fn Pen.end_row(edit self, code: Code, width: Size, edit out: [u8]) {
  proved require width == @trail.row.size
    and @written <= width
    and repeats(@trail.row, @written, width)
  claim @trail.rows == old @trail.rows + [old @trail.row]
  claim (old @trail.stops).is_prefix_of(@trail.stops)

  @put_run(code, width, edit out)
  @trail = proof_only(Trail { ..@trail, rows: @trail.rows + [@trail.row] })
}

inline fn Pen.stop_at(edit self, x: Size) {
  claim @written == x and @color == old @color and @writer == old @writer
  claim @trail.goes_on_from(old @trail) and @has_stopped(x, @writer.bit())

  @written = x
  @trail = proof_only(
    Trail {
      ..@trail,
      stops: @trail.stops + [Stop { y: @trail.rows.size, x, bit: 8 * @writer.at + @writer.count }],
    }
  )
}

pub spec fn Pen.has_stopped(self, x: Int, bit: Int) -> Bool {
  @trail.stops.has(Stop { y: @trail.rows.size, x, bit })
}

// Writes zeros, up to the pixel at `x`.
pub inline fn Pen.put_run(edit self, code: Code, x: Size, edit out: [u8]) {
  proved require @written <= x <= @trail.row.size and repeats(@trail.row, @written, x)
  claim @written == x and @trail.goes_on_from(old @trail) and @has_stopped(x, @writer.bit())

  code.put_run(x - @written, edit @writer, edit out)
  @stop_at(x)
}

// Writes the pixels from `first` up to `end` of a cell, and takes on its color.
pub inline fn Pen.put_pixels(
  edit self,
  code: Code,
  cell: Differences,
  first: Size,
  end: Size,
  edit out: [u8],
) {
  spec x = old @written - first
  proved require cell.are_of(@trail.row, @written - first)
    and @written + end - first <= @trail.row.size
  claim @written == x + end and @color == cell.color
  claim @trail.goes_on_from(old @trail) and @has_stopped(x + end, @writer.bit())

  code.put_pixels(cell.channels, first, end, edit @writer, edit out)
  @color = cell.color
  @stop_at(@written + end - first)
}

// The bits from `start` up to `end` of another pen's buffer, which take it up to the pixel at `x`.
pub data Stretch { bytes: [u8], start: Size, end: Size, x: Size, color: Color }

// Copies what another pen wrote for the same pixels.
pub inline fn Pen.put_copy(edit self, stretch: Stretch, other: ProofOnly<Trail>, edit out: [u8]) {
  spec y = old @trail.rows.size
  proved require y < other.rows.size and @written <= stretch.x <= @trail.row.size
  proved require other.stops.has(Stop { y, x: @written, bit: stretch.start })
  proved require other.stops.has(Stop { y, x: stretch.x, bit: stretch.end })
  proved require every x in @written - 1..stretch.x {
    color_at(@trail.row, x) == color_at(other.rows[y], x)
  }

  claim @written == stretch.x and @color == stretch.color and @trail.goes_on_from(old @trail)

  @writer.copy_bits(edit out, stretch.bytes, stretch.start, stretch.end)
  @color = stretch.color
  @stop_at(stretch.x)
}

// Returns the differences of the cell at `x`, which comes next.
pub inline fn Pen.look_at(self, colors: Colors, x: Size, width: Size) -> Differences {
  proved require @is_at(x) and x < width and width == @trail.row.size
  proved require every k in 0..min(cell_size, width - x) {
    bands.color_at(colors, k) == color_at(@trail.row, x + k)
  }

  claim result.are_of(@trail.row, x)

  Differences(colors, @color, width - x)
}
