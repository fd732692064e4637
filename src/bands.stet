// Keeps a print small enough to work on quickly. Nearly all of a stencil is blank or solid, so only
// the pixels around its edges are stored.
//
// The sheet is cut into bands of rows, each row into groups of 64 cells, and a cell is 32 pixels.
// A mask has a bit for each cell of a group, or for each pixel of a cell, with the leftmost lowest.
import masks { Lane64 }
import ./ink { Ink }
import ./picture { Color, Sheet }
import ./png_stream

pub const band_rows = png_stream.rows_at_once
pub const group_cells = 64
pub const cell_size = 32

// A cell's coverage, or one channel of its colors. Coverage is 0 past the edge of the sheet.
pub type Cell = [u8; cell_size]
pub type Colors = [Cell; 3]

pub inline fn plain_colors(color: Color) -> Colors {
  [[color[0]; cell_size], [color[1]; cell_size], [color[2]; cell_size]]
}

pub fn band_count(sheet: Sheet) -> Size { sheet.height.ceil_div(band_rows) }

pub fn row_count(sheet: Sheet, band: Int) -> Size {
  min(band_rows, sheet.height - band * band_rows)
}

pub fn groups_per_row(sheet: Sheet) -> Size { sheet.width.ceil_div(group_cells * cell_size) }

pub fn group_count(sheet: Sheet, band: Int) -> Size {
  row_count(sheet, band) * groups_per_row(sheet)
}

// A cell's *place* counts through the groups of its band.
pub fn place_of(sheet: Sheet, row: Int, column: Int) -> Size {
  row * groups_per_row(sheet) * group_cells + column
}

pub inline fn has_bit(mask: u64, bit: Lane64) -> Bool { (mask >> bit) & 1 != 0 }
pub inline fn bits_below(bit: Lane64) -> u64 { (u64(1) << bit) - 1 }

// Returns a mask of the first `count` bits, or of as many as there are.
pub inline fn first_bits(count: Int) -> u64 {
  if count >= 64 { ~u64(0) } else { bits_below(max(count, 0)) }
}

pub inline fn each_bit(mask: u64, visit: fn(Lane64)) {
  var rest = mask
  while rest != 0 {
    visit(masks.first_set_bit(rest))
    rest = masks.clear_first_set_bit(rest)
  }
}

pub inline fn inked_pixels(cell: Cell) -> u32 { masks.bitmask_x32(k => cell[k] != 0) }

// The cells that have any ink, and those that are stored, from `first` on. Any other is all blank
// or all solid, and so is the pixel before it, unless that's in another group.
pub data Group { inked: u64, stored: u64, first: Size }

// One stencil's coverage of one band. Its first two cells are a blank one and a solid one.
pub data Strip { groups: List<Group>, cells: List<Cell> }

pub fn Strip.new(capacity: Size) -> Strip {
  var strip = Strip { groups: [], cells: [[0; cell_size], [255; cell_size]] }
  strip.groups.reserve_exact(capacity)
  strip
}

// Adds a group whose cells are `solid`, or `mixed` and given by `cell_at`, or else blank.
pub inline fn Strip.add_group(edit self, solid: u64, mixed: u64, cell_at: fn(Lane64) -> Cell) {
  var group = Group { inked: solid & ~mixed, stored: 0, first: @cells.size }
  var next = 0, before = u8(0)  // The latest cell to be visited ends in this pixel.
  each_bit(mixed | (mixed <<% 1) | ((solid ^ (solid <<% 1)) & ~1), bit => {
    cell = if has_bit(mixed, bit) { cell_at(bit) } else { @cells[Int(has_bit(solid, bit))] }
    if bit == 0 {
      before = cell[0]
    } else if bit != next {
      before = if has_bit(solid, bit - 1) { 255 } else { 0 }
    }

    is_inked = inked_pixels(cell) != 0
    flat = if is_inked { u8(255) } else { 0 }
    is_stored = (before != flat) | (masks.bitmask_x32(k => cell[k] != flat) != 0)
    group.inked |= u64(Int(is_inked)) << bit
    group.stored |= u64(Int(is_stored)) << bit
    (next, before) = (bit + 1, cell[cell_size - 1])
    if is_stored { @cells.push(cell) }
  })

  @groups.push(group)
}

pub inline fn Group.solid(self) -> u64 { @inked & ~@stored }

pub inline fn Group.position_of(self, bit: Lane64) -> Int {
  position = @first + (@stored & bits_below(bit)).count_ones()
  if has_bit(@stored, bit) { position } else { Int(has_bit(@inked, bit)) }
}

pub inline fn Strip.cell(self, place: Size) -> Cell {
  @cells[@groups[place / group_cells].position_of(place % group_cells)]
}

// Asks for some cells of a group from memory, so that they're at hand a little later.
pub inline fn Strip.prefetch(self, number: Size, mask: u64) {
  @groups.prefetch(number + 6)
  group = @groups[number]
  if group.stored & mask == 0 { return }
  first = group.position_of(masks.first_set_bit(group.stored & mask))
  for position in first..=group.position_of((group.stored & mask).bit_width() - 1) + 1 by 2 {
    @cells.prefetch(position)
  }
}

// Returns a mask for each group, of the cells in which two strips may differ. It also has the cell
// after each such pixel, unless that starts a group.
pub fn Strip.differences(self, other: Strip) -> List<u64> {
  List.filled_by(@groups.size, number => {
    (own, others) = (@groups[number], other.groups[number])
    own.stored | others.stored | (own.inked ^ others.inked)
  })
}

// A band has a strip for each stencil.
pub type Band = List<Strip>

// Elsewhere, a stencil is known by its position in `inks` and in each band.
pub data Print { sheet: Sheet, paper: Color, inks: List<Ink>, bands: List<Band> }

// `strips` has a list for each stencil.
pub fn Print.new(
  sheet: Sheet,
  paper: Color,
  take inks: List<Ink>,
  take strips: List<List<Strip>>,
) -> Print {
  var print = Print { sheet, paper, inks, bands: List.filled(band_count(sheet), Band()) }
  for stencil in take strips {
    for band, strip in take stencil { print.bands[band].push(strip) }
  }

  print
}

// One row of a stencil, which is blank wherever it's off the sheet.
pub data Row { groups: [Group], cells: [Cell] }

pub inline fn Print.row(self, stencil: Size, y: Int) -> Row {
  if y < 0 or y >= @sheet.height { return Row { groups: [], cells: @bands[0][stencil].cells } }
  strip = @bands[y / band_rows][stencil]
  Row { groups: strip.groups.chunk(y % band_rows, groups_per_row(@sheet)), cells: strip.cells }
}

pub inline fn Row.group(self, number: Int) -> Group {
  @groups.get(number) else Group { inked: 0, stored: 0, first: 0 }
}

pub inline fn Row.cell(self, column: Int) -> Cell {
  @cells[@group(column >> 6).position_of(column & 63)]
}

// Returns the masks `inked` and `stored` of the 64 cells from any column on.
pub inline fn Row.masks_from(self, column: Int) -> (u64, u64) {
  (left, right, shift) = (@group(column >> 6), @group((column >> 6) + 1), column & 63)
  (
    (left.inked >> shift) | ((right.inked <<% 1) <<% (63 - shift)),
    (left.stored >> shift) | ((right.stored <<% 1) <<% (63 - shift)),
  )
}

// Whether some pixel is inked by both of two stencils.
pub simd fn Print.overlap(self, first: Size, second: Size) -> Bool {
  for band in @bands {
    (one, other) = (band[first], band[second])
    for number, group in one.groups {
      var shared = u32(0)
      each_bit(group.inked & other.groups[number].inked, bit => {
        place = number * group_cells + bit
        shared |= inked_pixels(one.cell(place)) & inked_pixels(other.cell(place))
      })

      if shared != 0 { return true }
    }
  }

  false
}

// Some pixels of the cell at a place. A band's marks are listed by rising place.
pub data Mark { place: Size, pixels: u32 }

// Some of a sheet's pixels, as the marks in each of its bands.
pub data Marks { bands: List<List<Mark>> }

// Gathers marks whose places count through the whole sheet. They may overlap, and be in any order.
pub fn Marks.of(sheet: Sheet, take loose: List<Mark>) -> Marks {
  loose.sort_by_int(mark => mark.place)
  var marks = Marks { bands: List.filled(band_count(sheet), List<Mark>()) }
  per_band = place_of(sheet, band_rows, 0)
  for Mark { place, pixels } in loose {
    edit band = marks.bands[place / per_band]
    if band.last()?.place != place % per_band {
      band.push(Mark { place: place % per_band, pixels })
    }

    band[band.size - 1].pixels |= pixels
  }

  marks
}

pub fn Marks.count(self) -> Int {
  @bands.sum(marks => marks.sum(mark => mark.pixels.count_ones()))
}

// Returns a stencil for one band, which is open at the marks.
pub simd fn Marks.strip(self, sheet: Sheet, band: Size) -> Strip {
  count = group_count(sheet, band)
  var strip = Strip(count)
  var rest = @bands[band][..]
  for number in 0..count {
    var marked = u64(0)
    listed = rest
    while rest.first() is some(mark) and mark.place / group_cells == number {
      marked |= u64(1) << (mark.place % group_cells)
      rest = rest[1..]
    }

    strip.add_group(0, marked, bit => {
      pixels = listed[(marked & bits_below(bit)).count_ones()].pixels
      var cell = [u8(0); cell_size]
      for k in 0..cell_size {
        cell[k] = if (pixels >> k) & 1 != 0 { 255 } else { 0 }
      }

      cell
    })
  }

  strip
}
