// Keeps a print small enough to work on quickly. Nearly all of a stencil is blank or solid, so only
// the pixels around its edges are stored.
//
// The sheet is cut into bands of rows, each row into groups of 64 cells, and a cell is 32 pixels.
// A mask has a bit for each cell of a group, or for each pixel of a cell, with the leftmost lowest.
part proofs/bands

import masks { Lane32, Lane64 }
import ./ink { Dab, Ink }
import ./picture { Color, Sheet, Side }
import ./png_stream

pub const band_rows = png_stream.rows_at_once
pub const group_cells = 64
pub const cell_size = 32
pub const group_size = group_cells * cell_size

// A cell's coverage, or one channel of its colors. Coverage is 0 past the edge of the sheet.
pub type Cell = [u8; cell_size]
pub type Colors = [Cell; 3]

pub spec fn color_at(colors: Colors, k: Lane32) -> Color {
  [colors[0][k], colors[1][k], colors[2][k]]
}

pub inline fn plain_colors(color: Color) -> Colors {
  [[color[0]; cell_size], [color[1]; cell_size], [color[2]; cell_size]]
}

pub fn band_count(sheet: Sheet) -> Size { sheet.height.ceil_div(band_rows) }

pub fn row_count(sheet: Sheet, band: Int) -> Size {
  min(band_rows, sheet.height - band * band_rows)
}

// The part of a sheet that's in one band.
pub fn band_of(sheet: Sheet, band: Int) -> Sheet {
  Sheet { ..sheet, height: row_count(sheet, band) }
}

pub fn groups_per_row(sheet: Sheet) -> Size { sheet.width.ceil_div(group_size) }

pub fn group_count(sheet: Sheet, band: Int) -> Size {
  row_count(sheet, band) * groups_per_row(sheet)
}

// A cell's *place* counts through the groups of its band.
pub fn place_of(sheet: Sheet, row: Int, column: Int) -> Size {
  row * groups_per_row(sheet) * group_cells + column
}

pub inline fn has_bit(mask: u64, bit: Lane64) -> Bool { (mask >> bit) & 1 != 0 }
pub inline fn bits_below(bit: Lane64) -> u64 { (u64(1) << bit) - 1 }

// Returns a mask of the first `count` bits, or of as many as there are.
pub inline fn first_bits(count: Int) -> u64 {
  claim every j in 0..64 { has_bit(result, j) == (j < count) }

  if count >= 64 { ~u64(0) } else { bits_below(max(count, 0)) }
}

pub inline fn each_bit(mask: u64, visit: fn(Lane64)) {
  var rest = mask
  while rest != 0 {
    visit(masks.first_set_bit(rest))
    rest = masks.clear_first_set_bit(rest)
  }
}

pub inline fn inked_pixels(cell: Cell) -> u32 {
  claim every k in 0..cell_size { has_bit(result, k) == (cell[k] != 0) }

  masks.bitmask_x32(k => cell[k] != 0)
}

inline fn is_all(cell: Cell, value: u8) -> Bool {
  claim result == every k in 0..cell_size { cell[k] == value }

  masks.bitmask_x32(k => cell[k] != value) == 0
}

// The cells that have any ink, and those that are stored, from `first` on. Any other is all blank
// or all solid, and so is the pixel before it, unless that's in another group.
pub data Group { inked: u64, stored: u64, first: Size }

// One pixel of a group.
pub spec fn Group.pixel(self, cells: [Cell], bit: Lane64, k: Lane32) -> u8 {
  if not has_bit(@stored, bit) { return flat(@inked, bit) }
  position = @first + rank(@stored, bit)
  if position < cells.size { cells[position][k] } else { 0 }
}

pub spec fn flat(solid: u64, bit: Lane64) -> u8 {
  if has_bit(solid, bit) { 255 } else { 0 }
}

// How many of a mask's bits come before this one.
pub spec fn rank(mask: u64, bit: Lane64) -> Int {
  opaque

  claim 0 <= result <= 64

  (mask & bits_below(bit)).count_ones()
}

// Whether a group's masks tell the truth about one of its cells.
pub spec fn Group.is_sound_at(self, cells: [Cell], bit: Lane64) -> Bool {
  if has_bit(@stored, bit) {
    @first + rank(@stored, bit) < cells.size
      and (has_bit(@inked, bit) or every k in 0..cell_size { @pixel(cells, bit, k) == 0 })
  } else {
    bit == 0 or @pixel(cells, bit - 1, cell_size - 1) == flat(@inked, bit)
  }
}

pub spec fn Group.is_sound(self, cells: [Cell]) -> Bool {
  every bit in 0..group_cells { @is_sound_at(cells, bit) }
}

pub spec fn starts_flat(cells: [Cell]) -> Bool {
  cells.size >= 2 and every k in 0..cell_size { cells[0][k] == 0 and cells[1][k] == 255 }
}

// One stencil's coverage of one band. Its first two cells are a blank one and a solid one.
pub type Strip {
  pub readonly width: Side,
  pub readonly groups: List<Group>,
  pub readonly cells: List<Cell>,
}
  claim starts_flat(@cells)
  claim every group in @groups { group.is_sound(@cells) }
  claim every number, group in @groups {
    every bit in 0..group_cells {
      every k in 0..cell_size {
        x_of(@width, number, bit, k) < @width or group.pixel(@cells, bit, k) == 0
      }
    }
  }

// How far a pixel of a group is from the left edge of the sheet.
pub spec fn x_of(width: Side, number: Int, bit: Int, k: Int) -> Int {
  number % width.ceil_div(group_size) * group_size + bit * cell_size + k
}

// One pixel of one of its groups, or 0 if it has no such group.
pub spec fn Strip.pixel(self, number: Int, bit: Lane64, k: Lane32) -> u8 {
  if 0 <= number < @groups.size { @groups[number].pixel(@cells, bit, k) } else { 0 }
}

// The coverage at `x` in one of its rows.
pub spec fn Strip.coverage(self, x: Int, row: Int) -> u8 {
  if not (0 <= x < @width) { return 0 }
  number = row * @width.ceil_div(group_size) + x / group_size
  @pixel(number, x % group_size / cell_size, x % cell_size)
}

// Whether it has all the groups of a band of this size.
pub fn Strip.fits(self, band: Sheet) -> Bool {
  @width == band.width and @groups.size == band.height * groups_per_row(band)
}

pub fn Strip.new(width: Side, capacity: Size) -> Strip {
  claim result.width == width and result.groups.is_empty()

  var strip = Strip { width, groups: [], cells: [[0; cell_size], [255; cell_size]] }
  strip.groups.reserve_exact(capacity)
  strip
}

pub fn Strip.shrink_to_fit(edit self) {
  claim identical(self, old self)

  @cells.shrink_to_fit()
}

// Adds a group whose cells are `solid`, or `mixed` and given by `cell_at`, or else blank.
pub inline fn Strip.add_group(edit self, solid: u64, mixed: u64, cell_at: fn(Lane64) -> Cell) {
  proved require every bit in 0..group_cells {
    every k in 0..cell_size {
      x_of(@width, @groups.size, bit, k) < @width
        or (if has_bit(mixed, bit) { cell_at(bit)[k] } else { flat(solid, bit) }) == 0
    }
  }

  claim @width == old @width and @groups.size == old @groups.size + 1
  claim every number in 0..@groups.size {
    every bit in 0..group_cells {
      every k in 0..cell_size {
        @pixel(number, bit, k)
          == if number < old @groups.size {
            (old self).pixel(number, bit, k)
          } else if has_bit(mixed, bit) {
            cell_at(bit)[k]
          } else {
            flat(solid, bit)
          }
      }
    }
  }

  group = pack(edit @cells, solid, mixed, cell_at)
  @groups.push(group)
}

// Returns such a group, and adds the cells that it has to store.
inline fn pack(
  edit cells: List<Cell>,
  solid: u64,
  mixed: u64,
  cell_at: fn(Lane64) -> Cell,
) -> Group {
  proved require starts_flat(cells)
  claim (old cells).is_prefix_of(cells) and result.is_sound(cells)
  claim every bit in 0..group_cells {
    every k in 0..cell_size {
      result.pixel(cells, bit, k)
        == if has_bit(mixed, bit) { cell_at(bit)[k] } else { flat(solid, bit) }
    }
  }

  var group = Group { inked: solid & ~mixed, stored: 0, first: cells.size }
  var next = 0, before = u8(0)  // The latest cell to be visited ends in this pixel.
  var rest = edges_of(solid, mixed)
  while rest != 0 {
    invariant cells.size == group.first + group.stored.count_ones()
    invariant every j in 0..64 { has_bit(rest, j) == (j >= next and is_edge(solid, mixed, j)) }
    invariant every j in next..64 {
      not has_bit(group.stored, j)
        and has_bit(group.inked, j) == (has_bit(solid, j) and not has_bit(mixed, j))
    }

    invariant next == 0 or before == group.pixel(cells, next - 1, cell_size - 1)
    invariant every j in 0..next { group.is_sound_at(cells, j) }
    invariant every j in 0..next {
      every k in 0..cell_size {
        group.pixel(cells, j, k) == if has_bit(mixed, j) { cell_at(j)[k] } else { flat(solid, j) }
      }
    }

    bit = masks.first_set_bit(rest)
    proof flat_between(group, cells, solid, mixed, next, bit)
    rest = masks.clear_first_set_bit(rest)
    cell = if has_bit(mixed, bit) { cell_at(bit) } else { cells[Int(has_bit(solid, bit))] }
    if bit == 0 {
      before = cell[0]
    } else if bit != next {
      before = if has_bit(solid, bit - 1) { 255 } else { 0 }
    }

    group.add_cell(edit cells, bit, cell, before)
    (next, before) = (bit + 1, cell[cell_size - 1])
  }

  proof flat_between(group, cells, solid, mixed, next, 64)
  group
}

// Whether a cell is mixed, or may differ from the pixel before it.
spec fn is_edge(solid: u64, mixed: u64, bit: Lane64) -> Bool {
  has_bit(mixed, bit)
    or (bit > 0 and (has_bit(mixed, bit - 1) or has_bit(solid, bit) != has_bit(solid, bit - 1)))
}

inline fn edges_of(solid: u64, mixed: u64) -> u64 {
  claim every j in 0..64 { has_bit(result, j) == is_edge(solid, mixed, j) }

  mixed | (mixed <<% 1) | ((solid ^ (solid <<% 1)) & ~1)
}

// Gives a group the cell at `bit`, which comes after the pixel `before` and any that it stores.
inline fn Group.add_cell(edit self, edit cells: List<Cell>, bit: Lane64, cell: Cell, before: u8) {
  proved require cells.size == @first + @stored.count_ones()
  proved require every j in bit..64 { not has_bit(@stored, j) }
  proved require if has_bit(@inked, bit) { cell[0] != 0 }
  proved require bit == 0 or before == @pixel(cells, bit - 1, cell_size - 1)
  proved require every j in 0..bit { @is_sound_at(cells, j) }
  claim (old cells).is_prefix_of(cells) and cells.size == @first + @stored.count_ones()
  claim every j in bit + 1..64 {
    not has_bit(@stored, j) and has_bit(@inked, j) == has_bit(old @inked, j)
  }

  claim every j in 0..bit + 1 { @is_sound_at(cells, j) }
  claim every j in 0..bit + 1 {
    every k in 0..cell_size {
      @pixel(cells, j, k) == if j == bit { cell[k] } else { (old self).pixel(old cells, j, k) }
    }
  }

  is_inked = not is_all(cell, 0)
  level = if is_inked { u8(255) } else { 0 }
  is_stored = (before != level) | (not is_all(cell, level))
  proof ranks_after(@stored, bit, is_stored)
  @inked = with_bit(@inked, bit, is_inked)
  @stored = with_bit(@stored, bit, is_stored)
  if is_stored { cells.push(cell) }
}

pub inline fn with_bit(mask: u64, bit: Lane64, is_set: Bool) -> u64 {
  claim every j in 0..64 {
    has_bit(result, j) == (has_bit(mask, j) or (is_set and j == bit))
  }

  mask | (u64(Int(is_set)) << bit)
}

pub inline fn Group.solid(self) -> u64 {
  claim every bit in 0..group_cells {
    has_bit(result, bit) == (has_bit(@inked, bit) and not has_bit(@stored, bit))
  }

  @inked & ~@stored
}

pub inline fn Group.position_of(self, bit: Lane64) -> Int {
  position = @first + (@stored & bits_below(bit)).count_ones()
  if has_bit(@stored, bit) { position } else { Int(has_bit(@inked, bit)) }
}

pub inline fn Group.cell(self, cells: [Cell], bit: Lane64) -> Cell {
  proved require starts_flat(cells)
  claim every k in 0..cell_size { result[k] == @pixel(cells, bit, k) }

  cells[@position_of(bit)]
}

pub inline fn Strip.cell(self, place: Size) -> Cell {
  claim every k in 0..cell_size {
    result[k] == @pixel(place / group_cells, place % group_cells, k)
  }

  @groups[place / group_cells].cell(@cells, place % group_cells)
}

// Asks for some cells of a group from memory, so that they're at hand a little later.
pub inline fn Strip.prefetch(self, number: Size, mask: u64) {
  @groups.prefetch(number + 6)
  group = @groups[number]
  if group.stored & mask == 0 { return }
  first = group.position_of(masks.first_set_bit(group.stored & mask))
  for position in first..=group.position_of((group.stored & mask).bit_width() - 1) + 1 by 2 {
    @cells.prefetch(position)
  }
}

// Whether there's a mask for each group, with the cells in which two strips may differ. It also has
// the cell after each such pixel, unless that starts a group.
pub spec fn Strip.has_differences(self, other: Strip, cells: [u64]) -> Bool {
  other.groups.size == @groups.size and cells.size == @groups.size and every number, mask in cells {
    every bit in 0..group_cells {
      has_bit(mask, bit)
        or ((every k in 0..cell_size { @pixel(number, bit, k) == other.pixel(number, bit, k) })
          and (bit == 0
            or @pixel(number, bit - 1, cell_size - 1)
              == other.pixel(number, bit - 1, cell_size - 1)))
    }
  }
}

pub fn Strip.differences(self, other: Strip) -> List<u64> {
  require other.groups.size == @groups.size
  claim @has_differences(other, result)

  List.filled_by(@groups.size, number => {
    (own, others) = (@groups[number], other.groups[number])
    own.stored | others.stored | (own.inked ^ others.inked)
  })
}

// A band has a strip for each stencil.
pub type Band = List<Strip>

// Elsewhere, a stencil is known by its position in `inks` and in each band. While a print is being
// read, it has no bands.
pub type Print {
  pub readonly sheet: Sheet,
  pub readonly paper: Color,
  pub readonly inks: List<Ink>,
  pub readonly bands: List<Band>,
}
  claim @bands.size == 0 or @bands.size == band_count(@sheet)
  claim every number, band in @bands { is_band(band, @sheet, @inks.size, number) }

pub fn is_band(band: Band, sheet: Sheet, stencil_count: Size, number: Size) -> Bool {
  number < band_count(sheet)
    and band.size == stencil_count
    and band.all(strip => strip.fits(band_of(sheet, number)))
}

// A stencil's coverage at any pixel, which is 0 off the sheet. Claims know a print only by this.
pub spec fn Print.coverage(self, stencil: Int, x: Int, y: Int) -> u8 {
  is_there = 0 <= y < @sheet.height and @bands.size > 0 and 0 <= stencil < @inks.size
  if is_there { @bands[y / band_rows][stencil].coverage(x, y % band_rows) } else { 0 }
}

pub fn Print.is_whole(self) -> Bool { not @bands.is_empty() }

// Whether no stencil has any ink at a pixel.
pub spec fn Print.is_bare(self, x: Int, y: Int) -> Bool {
  every stencil in 0..@inks.size { @coverage(stencil, x, y) == 0 }
}

pub spec fn Print.dab(self, stencil: Int, x: Int, y: Int) -> Dab {
  of = @inks.get(stencil) else Ink { color: @paper, opacity: 0 }
  Dab { ink: of, coverage: @coverage(stencil, x, y) }
}

// The plain version of one pixel of a proof.
pub spec fn Print.plain_color(self, order: [Size], x: Int, y: Int) -> Color {
  ink.plainly_laid(@paper, order.map(stencil => @dab(stencil, x, y)))
}

pub fn Print.of_bands(
  sheet: Sheet,
  paper: Color,
  take inks: List<Ink>,
  take bands: List<Band>,
) -> Print {
  require bands.size == 0 or bands.size == band_count(sheet)
  require every number, band in bands { is_band(band, sheet, inks.size, number) }

  Print { sheet, paper, inks, bands }
}

// `strips` has a list for each stencil.
pub fn Print.new(
  sheet: Sheet,
  paper: Color,
  take inks: List<Ink>,
  take strips: List<List<Strip>>,
) -> Print {
  require strips.size == inks.size, every stencil in strips { stencil.size == band_count(sheet) }
  claim result.sheet == sheet and result.paper == paper and result.inks == inks
  claim every stencil, own in strips {
    every band, strip in own { identical(result.bands[band][stencil], strip) }
  }

  var bands = List.filled(band_count(sheet), Band())
  for stencil, own in take strips {
    invariant every number, band in bands {
      band.size == stencil
        and every at, strip in band { identical(strip, (old strips)[at][number]) }
    }

    for next, strip in take own {
      invariant every number, band in bands {
        band.size == stencil + Int(number < next)
          and every at, kept in band { identical(kept, (old strips)[at][number]) }
      }

      bands[next].push(strip)
    }
  }

  Print.of_bands(sheet, paper, inks, bands)
}

pub fn Print.replace(edit self, stencil: Size, band: Size, take strip: Strip) {
  require stencil < @inks.size, band < @bands.size, strip.fits(band_of(@sheet, band))
  claim @sheet == old @sheet
    and @paper == old @paper
    and @inks == old @inks
    and @bands.size == old @bands.size
  claim every y in 0..@sheet.height {
    every x in 0..@sheet.width {
      every other in 0..@inks.size {
        @coverage(other, x, y)
          == if other == stencil and y / band_rows == band {
            strip.coverage(x, y % band_rows)
          } else {
            (old self).coverage(other, x, y)
          }
      }
    }
  }

  @bands[band][stencil] = strip
}

// One row of a stencil, which is blank wherever it's off the sheet.
pub type Row { pub readonly groups: [Group], cells: [Cell] }
  claim starts_flat(@cells) and every group in @groups { group.is_sound(@cells) }

pub spec fn Row.pixel(self, column: Int, k: Lane32) -> u8 {
  if not (0 <= column < @groups.size * group_cells) { return 0 }
  @groups[column / group_cells].pixel(@cells, column % group_cells, k)
}

pub inline fn Print.row(self, stencil: Size, y: Int) -> Row {
  claim every column: Int {
    every k in 0..cell_size {
      result.pixel(column, k) == @coverage(stencil, column * cell_size + k, y)
    }
  }

  if y < 0 or y >= @sheet.height { return Row { groups: [], cells: @bands[0][stencil].cells } }
  @bands[y / band_rows][stencil].row(y % band_rows)
}

inline fn Strip.row(self, y: Size) -> Row {
  claim every column: Int {
    every k in 0..cell_size {
      result.pixel(column, k) == @coverage(column * cell_size + k, y)
    }
  }

  per_row = Int(@width).ceil_div(group_size)
  row = Row { groups: @groups.chunk(y, per_row), cells: @cells }
  prove every column: Int {
    every k in 0..cell_size { row.pixel(column, k) == @coverage(column * cell_size + k, y) }
  }

  row
}

pub inline fn Row.group(self, number: Int) -> Group {
  @groups.get(number) else Group { inked: 0, stored: 0, first: 0 }
}

pub inline fn Row.cell(self, column: Int) -> Cell {
  claim every k in 0..cell_size { result[k] == @pixel(column, k) }

  @group(column >> 6).cell(@cells, column & 63)
}

// Whether a cell's bits in `inked` and `stored` tell the truth about its pixels.
pub spec fn Row.is_like(self, column: Int, is_inked: Bool, is_stored: Bool) -> Bool {
  every k in 0..cell_size {
    if not is_inked { @pixel(column, k) == 0 } else { is_stored or @pixel(column, k) == 255 }
  }
}

// Returns the masks `inked` and `stored` of the 64 cells from any column on.
pub inline fn Row.masks_from(self, column: Int) -> (u64, u64) {
  claim every j in 0..64 {
    @is_like(column + j, has_bit(result.0, j), has_bit(result.1, j))
  }

  (left, right, shift) = (@group(column >> 6), @group((column >> 6) + 1), column & 63)
  (joined(left.inked, right.inked, shift), joined(left.stored, right.stored, shift))
}

inline fn joined(left: u64, right: u64, shift: Lane64) -> u64 {
  claim every j in 0..64 {
    has_bit(result, j)
      == if j + shift < 64 { has_bit(left, j + shift) } else { has_bit(right, j + shift - 64) }
  }

  (left >> shift) | ((right <<% 1) <<% (63 - shift))
}

// Whether no pixel is inked by both of two stencils.
pub spec fn Print.are_apart(self, first: Int, second: Int) -> Bool {
  every y in 0..@sheet.height {
    every x in 0..@sheet.width { @coverage(first, x, y) == 0 or @coverage(second, x, y) == 0 }
  }
}

pub simd fn Print.overlap(self, first: Size, second: Size) -> Bool {
  claim result or @are_apart(first, second)

  for done, band in @bands {
    invariant every earlier in @bands[..done] {
      max(first, second) < earlier.size and every number in 0..earlier[first].groups.size {
        earlier[first].is_apart_from(earlier[second], number, group_cells)
      }
    }

    (one, other) = (band[first], band[second])
    for number in 0..one.groups.size {
      invariant every earlier in 0..number { one.is_apart_from(other, earlier, group_cells) }

      if one.overlaps(other, number) { return true }
    }
  }

  false
}

// The same, for the first `count` cells of one group.
spec fn Strip.is_apart_from(self, other: Strip, number: Int, count: Int) -> Bool {
  every bit in 0..min(count, group_cells) {
    every k in 0..cell_size {
      @pixel(number, bit, k) == 0 or other.pixel(number, bit, k) == 0
    }
  }
}

inline fn Strip.overlaps(self, other: Strip, number: Size) -> Bool {
  claim result or @is_apart_from(other, number, group_cells)

  (own, others) = (@groups[number], other.groups[number])
  var rest = own.inked & others.inked
  while rest != 0 {
    invariant every bit in 0..group_cells {
      has_bit(rest, bit) or every k in 0..cell_size {
        @pixel(number, bit, k) == 0 or other.pixel(number, bit, k) == 0
      }
    }

    next = masks.first_set_bit(rest)
    rest = masks.clear_first_set_bit(rest)
    if inked_pixels(own.cell(@cells, next)) & inked_pixels(others.cell(other.cells, next)) != 0 {
      return true
    }
  }

  false
}

// Some pixels of the cell at a place. A band's marks are listed by rising place.
pub data Mark { place: Size, pixels: u32 }

pub spec fn has_mark(marks: [Mark], place: Int, k: Lane32) -> Bool {
  any mark in marks { mark.place == place and has_bit(mark.pixels, k) }
}

pub spec fn row_cells(sheet: Sheet) -> Int {
  claim result >= group_cells

  sheet.width.ceil_div(group_size) * group_cells
}

// Whether marks whose places count from row 0 have a pixel.
pub spec fn has_pixel(marks: [Mark], sheet: Sheet, x: Size, y: Int) -> Bool {
  has_mark(marks, y * row_cells(sheet) + x / cell_size, x % cell_size)
}

spec fn are_rising(marks: [Mark]) -> Bool {
  every j, later in marks {
    every i in 0..j { marks[i].place < later.place }
  }
}

// Some of a sheet's pixels, as the marks in each of its bands.
pub type Marks { pub readonly bands: List<List<Mark>> }
  claim every marks in @bands { are_rising(marks) }

pub spec fn Marks.has(self, sheet: Sheet, x: Size, y: Size) -> Bool {
  @bands.get(y / band_rows) is some(marks) and has_pixel(marks, sheet, x, y % band_rows)
}

// Gathers marks whose places count through the whole sheet. They may overlap, and be in any order.
pub fn Marks.of(sheet: Sheet, take loose: List<Mark>) -> Marks {
  claim every y in 0..sheet.height {
    every x in 0..sheet.width { result.has(sheet, x, y) == has_pixel(loose, sheet, x, y) }
  }

  loose.sort_by_int(mark => mark.place)
  var bands = List.filled(band_count(sheet), List<Mark>())
  per_band = place_of(sheet, band_rows, 0)
  for done, mark in loose {
    invariant bands.size == band_count(sheet) and every band, marks in bands {
      are_gathered(marks, loose[..done], band * per_band, per_band)
    }

    band = mark.place / per_band
    gather(edit bands[band], proof_only(loose[..done]), mark, band * per_band, per_band)
    prove loose[..done + 1] == loose[..done] + [mark]
  }

  marks = Marks { bands }
  prove every y in 0..sheet.height {
    every x in 0..sheet.width { marks.has(sheet, x, y) == has_pixel(loose, sheet, x, y) }
  } by {
    gathered_pixel(marks.bands[y / band_rows], loose, sheet, x, y)
  }

  marks
}

// Adds a mark to those of the band that has so many places from `first` on.
inline fn gather(
  edit marks: List<Mark>,
  _earlier: ProofOnly<List<Mark>>,
  mark: Mark,
  first: Size,
  _count: Size,
) {
  proved require are_gathered(marks, _earlier, first, _count)
    and first <= mark.place < first + _count
  proved require every other in _earlier { other.place <= mark.place }
  claim are_gathered(marks, _earlier + [mark], first, _count)

  if marks.last()?.place != mark.place - first {
    marks.push(Mark { place: mark.place - first, pixels: 0 })
  }

  spec before = marks

  marks[marks.size - 1].pixels |= mark.pixels
  proof joins_last(before, marks, _earlier, mark, first, _count)
}

pub fn Marks.count(self) -> Int {
  @bands.sum(marks => marks.sum(mark => mark.pixels.count_ones()))
}

// Returns a stencil for one band, which is open at the marks.
pub simd fn Marks.strip(self, sheet: Sheet, band: Size) -> Strip {
  require band < @bands.size, band < band_count(sheet)
  claim result.width == sheet.width
  claim every y in 0..row_count(sheet, band) {
    every x in 0..sheet.width {
      result.coverage(x, y) == if @has(sheet, x, band * band_rows + y) { 255 } else { 0 }
    }
  }

  (count, marks) = (group_count(sheet, band), @bands[band])
  var strip = Strip(sheet.width, count), pixels = [u32(0); group_cells], next: Size = 0
  for number in 0..count {
    invariant strip.width == sheet.width
      and strip.groups.size == number
      and splits_at(marks, next, number)
    invariant every done in 0..number { shows_marks(strip, marks, done) }

    marked = read_marks(marks, number, edit next, edit pixels)
    room: Size = sheet.width - number % groups_per_row(sheet) * group_size
    strip.add_group(0, marked, bit => cut_to(open_at(pixels[bit]), room - bit * cell_size))
  }

  prove every y in 0..row_count(sheet, band) {
    every x in 0..sheet.width {
      strip.coverage(x, y) == if has_pixel(marks, sheet, x, y) { 255 } else { 0 }
    }
  } by {
    shown_pixel(strip, marks, sheet, row_count(sheet, band), x, y)
  }

  strip
}

// Returns a group's cells that have marks, from `next` on, and stores their pixels.
inline fn read_marks(
  marks: [Mark],
  number: Size,
  edit next: Size,
  edit pixels: [u32; group_cells],
) -> u64 {
  proved require are_rising(marks) and splits_at(marks, next, number)
  claim splits_at(marks, next, number + 1)
  claim every bit in 0..group_cells {
    every k in 0..cell_size {
      has_mark(marks, number * group_cells + bit, k)
        == (has_bit(result, bit) and has_bit(pixels[bit], k))
    }
  }

  var marked = u64(0)
  while marks.get(next) is some(mark) and mark.place / group_cells == number {
    marked = with_bit(marked, mark.place % group_cells, true)
    pixels[mark.place % group_cells] = mark.pixels
    next += 1
  }

  marked
}

inline fn open_at(pixels: u32) -> Cell {
  claim every k in 0..cell_size { result[k] == flat(pixels, k) }

  var cell = [u8(0); cell_size]
  for k in 0..cell_size {
    cell[k] = if (pixels >> k) & 1 != 0 { 255 } else { 0 }
  }

  cell
}

// Blanks all but the first `width` pixels of a cell.
pub inline fn cut_to(cell: Cell, width: Int) -> Cell {
  claim every k in 0..cell_size {
    result[k] == if k < width { cell[k] } else { 0 }
  }

  count = u8(width.clamp(0, cell_size))
  var kept = [u8(0); cell_size]
  for k in 0..cell_size {
    kept[k] = if u8(k) < count { cell[k] } else { 0 }
  }

  kept
}
