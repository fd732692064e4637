// Why a survey counts each pixel once, with its plain error.
part of piles

spec fn Trial.solid_color(self, stencils: [Size]) -> Color {
  require stencils.size <= Size.max_items()

  palette_of(@print, stencils).solid_color(among(@order, stencils))
}

// A pixel's color depends only on the order of the stencils that ink it.
proof fn only_those(print: Print, stencils: [Size], coverage: [u8], order: [Size], x: Int, y: Int) {
  require coverage.size == stencils.size, stencils.size <= Size.max_items()
  require every member, stencil in stencils { coverage[member] == print.coverage(stencil, x, y) }
  require every stencil in 0..print.inks.size {
    stencils.has(stencil) or print.coverage(stencil, x, y) == 0
  }

  claim palette_of(print, stencils).color(coverage, among(order, stencils))
    == print.plain_color(order, x, y)

  if order.size > 0 {
    only_those(print, stencils, coverage, order[..order.size - 1], x, y)
    layering.one_more(print, order, x, y)
  }
}

spec fn Sets.has_grown_from(self, earlier: Sets) -> Bool {
  @stencil_count == earlier.stencil_count and earlier.members.is_prefix_of(@members)
}

// Whether a set is a smaller one with a stencil, if that's added, and otherwise the same.
spec fn Sets.is_with(self, set: Size, smaller: Size, stencil: Size, is_added: Bool) -> Bool {
  smaller < @members.size
    and if is_added { @members.get(set) == @members[smaller] + [stencil] } else { set == smaller }
}

spec fn inks(strip: bands.Strip, group: Size, bit: Lane64) -> Bool {
  group < strip.groups.size and has_bit(strip.groups[group].inked, bit)
}

// Whether a set has just the stencils that ink a cell, if it's wanted.
spec fn Sets.is_of_cell(
  self,
  set: Size,
  band: [bands.Strip],
  group: Size,
  bit: Lane64,
  is_wanted: Bool,
) -> Bool {
  set < @members.size and are_rising(@members[set], band.size) and every stencil, strip in band {
    @members[set].has(stencil) == (is_wanted and inks(strip, group, bit))
  }
}

spec fn sample_color(samples: [u8], x: Int, paper: Color) -> Color {
  if 0 <= x and 3 * x + 2 < samples.size {
    [samples[3 * x], samples[3 * x + 1], samples[3 * x + 2]]
  } else {
    paper
  }
}

// The error of some cells of samples that are all printed in one color.
spec fn run_error(color: Color, samples: [u8], first: Int, end: Int, paper: Color) -> Int {
  claim result >= 0

  range_list(first, end).sum(bit => sample_error(color, samples, bit, paper))
}

spec fn sample_error(color: Color, samples: [u8], bit: Int, paper: Color) -> Int {
  opaque

  claim result >= 0

  range_list(0, cell_size)
    .sum(k => scoring.distance(color, sample_color(samples, bit * cell_size + k, paper)))
}

proof fn longer_run(
  color: Color,
  samples: [u8],
  first: Int,
  bit: Int,
  paper: Color,
  wanted: Colors,
) {
  require first <= bit
  require every k in 0..cell_size {
    bands.color_at(wanted, k) == sample_color(samples, bit * cell_size + k, paper)
  }

  claim run_error(color, samples, first, bit + 1, paper)
    == run_error(color, samples, first, bit, paper) + scoring.flat_distance(color, wanted)

  unfold sample_error(color, samples, bit, paper)
  unfold scoring.flat_distance(color, wanted)
}

spec fn Look.suits(self, trial: Trial) -> Bool { trial.is_with(@print, @number, @band) }

spec fn Look.per_row(self) -> Int {
  claim result > 0

  @print.sheet.width.ceil_div(bands.group_size)
}

spec fn Look.has_group(self, group: Int) -> Bool {
  0 <= group < min(bands.band_rows, @print.sheet.height - @number * bands.band_rows) * @per_row()
}

// Where a cell starts in its row, and that row in the band.
spec fn Look.x_of(self, place: Int) -> Int {
  bands.x_of(@print.sheet.width, place / group_cells, place % group_cells, 0)
}

spec fn Look.y_of(self, place: Int) -> Int { place / group_cells / @per_row() }

// The drawing's color at a pixel, or bare paper past the edge of the sheet.
spec fn Look.wanted(self, x: Int, y: Int) -> Color {
  if x < @print.sheet.width { @drawing.color(x, y) } else { @print.paper }
}

spec fn Look.pixel_error(self, trial: Trial, x: Int, y: Int) -> Int {
  scoring.distance(
    trial.print.plain_color(trial.order, x, @number * bands.band_rows + y),
    @wanted(x, y),
  )
}

spec fn Look.cell_error(self, trial: Trial, place: Int) -> Int {
  opaque

  range_list(0, cell_size).sum(k => @pixel_error(trial, @x_of(place) + k, @y_of(place)))
}

spec fn Look.places_error(self, trial: Trial, places: [Int]) -> Int {
  places.sum(place => @cell_error(trial, place))
}

spec fn Look.error_between(self, trial: Trial, first: Int, end: Int) -> Int {
  @places_error(trial, range_list(first, end))
}

proof fn splits(look: Look, trial: Trial, first: Int, middle: Int, end: Int) {
  require first <= middle <= end
  claim look.error_between(trial, first, end)
    == look.error_between(trial, first, middle) + look.error_between(trial, middle, end)
}

spec fn Look.has_samples(self, group: Size, samples: [u8]) -> Bool {
  left = @x_of(group * group_cells)
  every x in 0..bands.group_size {
    sample_color(samples, x, @print.paper) == @wanted(left + x, group / @per_row())
  }
}

spec fn Look.has_wanted(self, place: Size, wanted: Colors) -> Bool {
  every k in 0..cell_size {
    bands.color_at(wanted, k) == @wanted(@x_of(place) + k, @y_of(place))
  }
}

// Whether no other stencils ink a cell, and if it's flat, whether these are all solid there.
// Its place has to fit in a Size.
spec fn Look.is_like(self, place: Int, stencils: [Size], is_flat: Bool) -> Bool {
  0 <= place < Size.largest()
    and @has_group(place / group_cells)
    and every stencil in 0..@band.size {
      every k in 0..cell_size {
        pixel = pixel_in(@band, stencil, place, k)
        if stencils.has(stencil) { not is_flat or pixel == 255 } else { pixel == 0 }
      }
    }
}

spec fn Found.is_sound(self, look: Look) -> Bool {
  are_rising(@pile.stencils, look.band.size)
    and every place in @places { look.is_like(place, @pile.stencils, false) }
}

spec fn Found.error(self, look: Look, trial: Trial) -> Int {
  @pile.error_in(trial) + look.places_error(trial, @places)
}

spec fn Look.has_found(self, sets: Sets, found: [Found]) -> Bool {
  sets.stencil_count == @band.size
    and found.size <= sets.members.size
    and every set, same in found {
      same.pile.stencils == sets.members[set] and same.is_sound(self)
    }
}

spec fn Look.found_error(self, found: [Found], trial: Trial) -> Int {
  found.sum(same => same.error(self, trial))
}

// Whether a strip's cells are inked alike between one start and the next, and solid unless stored.
spec fn has_runs(strip: bands.Strip, group: Size, stored: u64, starts: u64) -> Bool {
  group < strip.groups.size and every j in 0..64 {
    (j == 0 or has_bit(starts, j) or inks(strip, group, j) == inks(strip, group, j - 1))
      and (has_bit(stored, j)
        or not (inks(strip, group, j) and has_bit(strip.groups[group].stored, j)))
  }
}

spec fn are_runs(band: Band, group: Size, stored: u64, starts: u64) -> Bool {
  has_bit(starts, 0)
    and (every strip in band { has_runs(strip, group, stored, starts) })
    and every j in 1..64 {
      has_bit(starts, j) or has_bit(stored, j) == has_bit(stored, j - 1)
    }
}

proof fn run_is_alike(
  look: Look,
  sets: Sets,
  set: Size,
  group: Size,
  stored: u64,
  starts: u64,
  first: Lane64,
  end: Int,
) {
  require are_runs(look.band, group, stored, starts),
    sets.is_of_cell(set, look.band, group, first, true)
  require first < end <= 64, every j in first + 1..end { not has_bit(starts, j) }
  require look.has_group(group)
  claim every bit in first..end {
    look.is_like(group * group_cells + bit, sets.members[set], not has_bit(stored, first))
  }

  prove every bit in first..end {
    has_bit(stored, bit) == has_bit(stored, first)
      and every strip in look.band { inks(strip, group, bit) == inks(strip, group, first) }
  }
}

// A band's pixels are the print's.
proof fn pixel_is_coverage(look: Look, trial: Trial, place: Size, k: Lane32) {
  require look.suits(trial), look.has_group(place / group_cells)

  y = look.number * bands.band_rows + look.y_of(place)
  claim every stencil in 0..look.band.size {
    pixel_in(look.band, stencil, place, k) == trial.print.coverage(stencil, look.x_of(place) + k, y)
  }
}

proof fn spot_is_plain(
  look: Look,
  trial: Trial,
  stencils: [Size],
  place: Size,
  k: Lane32,
  coverage: [u8],
) {
  require look.suits(trial),
    look.is_like(place, stencils, false),
    are_rising(stencils, look.band.size)
  require stencils.size <= Size.max_items(),
    coverage == stencils.map(stencil => pixel_in(look.band, stencil, place, k))

  (x, y) = (look.x_of(place) + k, look.number * bands.band_rows + look.y_of(place))
  claim palette_of(trial.print, stencils).color(coverage, among(trial.order, stencils))
    == trial.print.plain_color(trial.order, x, y)

  pixel_is_coverage(look, trial, place, k)
  only_those(trial.print, stencils, coverage, trial.order, x, y)
}

proof fn solid_cell(
  look: Look,
  trial: Trial,
  stencils: [Size],
  samples: [u8],
  group: Size,
  bit: Lane64,
) {
  place = group * group_cells + bit

  require look.suits(trial), look.has_samples(group, samples), look.is_like(place, stencils, true)
  require are_rising(stencils, look.band.size), stencils.size <= Size.max_items()

  claim sample_error(trial.solid_color(stencils), samples, bit, look.print.paper)
    == look.cell_error(trial, place)

  prove every k in 0..cell_size {
    scoring.distance(
      trial.solid_color(stencils),
      sample_color(samples, bit * cell_size + k, look.print.paper),
    ) == look.pixel_error(trial, look.x_of(place) + k, look.y_of(place))
  } by {
    spot_is_plain(
      look,
      trial,
      stencils,
      place,
      k,
      palette_of(trial.print, stencils).inks.map(_ => u8(255)),
    )
  }
}

proof fn solid_run(
  look: Look,
  trial: Trial,
  stencils: [Size],
  samples: [u8],
  group: Size,
  first: Size,
  end: Size,
) {
  require look.suits(trial), look.has_samples(group, samples), first <= end <= group_cells
  require are_rising(stencils, look.band.size), stencils.size <= Size.max_items()
  require every bit in first..end { look.is_like(group * group_cells + bit, stencils, true) }
  decreases end
  claim run_error(trial.solid_color(stencils), samples, first, end, look.print.paper)
    == look.error_between(trial, group * group_cells + first, group * group_cells + end)

  if first < end {
    solid_run(look, trial, stencils, samples, group, first, end - 1)
    solid_cell(look, trial, stencils, samples, group, end - 1)
  }
}

proof fn cell_is_plain(look: Look, trial: Trial, stencils: [Size], place: Size, wanted: Colors) {
  require look.suits(trial), look.has_wanted(place, wanted), look.is_like(place, stencils, false)
  require are_rising(stencils, look.band.size), stencils.size <= Size.max_items()

  (palette, members) = (palette_of(trial.print, stencils), among(trial.order, stencils))
  spots = spots_at(look.band, stencils, place, wanted)
  claim palette.error(spots, members) == look.cell_error(trial, place)

  prove every k in 0..cell_size {
    scoring.distance(palette.color(spots[k].coverage, members), spots[k].wanted)
      == look.pixel_error(trial, look.x_of(place) + k, look.y_of(place))
  } by {
    spot_is_plain(look, trial, stencils, place, k, spots[k].coverage)
  }
}

proof fn patch_is_plain(look: Look, trial: Trial, stencils: [Size], patch: Patch) {
  require look.suits(trial),
    patch.band == look.number,
    are_rising(stencils, look.band.size),
    stencils.size <= Size.max_items()
  require every cell, place in patch.places {
    look.has_wanted(place, patch.wanted[cell]) and look.is_like(place, stencils, false)
  }

  (palette, members) = (palette_of(trial.print, stencils), among(trial.order, stencils))
  claim patch.error(trial.print, stencils, members) == look.places_error(trial, patch.places)

  cells = patch.cells_in(trial.print, stencils)
  prove every cell, place in patch.places {
    palette.error(cells[cell], members) == look.cell_error(trial, place)
  } by {
    cell_is_plain(look, trial, stencils, place, patch.wanted[cell])
  }
}

proof fn bare_off_sheet(look: Look, trial: Trial, first: Int, end: Int, y: Int) {
  require look.suits(trial), first >= look.print.sheet.width
  claim range_list(first, end).sum(x => look.pixel_error(trial, x, y)) == 0

  prove every x in first..end { look.pixel_error(trial, x, y) == 0 }
}

// Some cells at the start of a group are a stretch of one row.
proof fn by_pixels(look: Look, trial: Trial, group: Int, columns: Int) {
  require 0 <= group, 0 <= columns <= group_cells

  (left, y) = (group % look.per_row() * bands.group_size, group / look.per_row())
  claim look.error_between(trial, group * group_cells, group * group_cells + columns)
    == range_list(left, left + columns * cell_size).sum(x => look.pixel_error(trial, x, y))

  if columns > 0 {
    by_pixels(look, trial, group, columns - 1)
    place = group * group_cells + columns - 1
    start = left + (columns - 1) * cell_size
    prove look.x_of(place) == start and look.y_of(place) == y
    shifted(look, trial, start, y, cell_size)
    unfold look.cell_error(trial, place)
  }
}

proof fn shifted(look: Look, trial: Trial, start: Int, y: Int, count: Size) {
  claim range_list(0, count).sum(k => look.pixel_error(trial, start + k, y))
    == range_list(start, start + count).sum(x => look.pixel_error(trial, x, y))
}

proof fn nothing_off_sheet(look: Look, trial: Trial, group: Size, columns: Size) {
  require look.suits(trial), columns <= group_cells
  require columns == group_cells
    or bands.x_of(look.print.sheet.width, group, columns, 0) >= look.print.sheet.width

  first = group * group_cells
  claim look.error_between(trial, first, first + group_cells)
    == look.error_between(trial, first, first + columns)

  if columns < group_cells {
    left = group % look.per_row() * bands.group_size
    by_pixels(look, trial, group, columns)
    by_pixels(look, trial, group, group_cells)
    bare_off_sheet(
      look,
      trial,
      left + columns * cell_size,
      left + bands.group_size,
      group / look.per_row(),
    )
  }
}

proof fn by_groups(look: Look, trial: Trial, y: Size, count: Int) {
  require 0 <= count <= look.per_row()

  first = y * look.per_row()
  claim look.error_between(trial, first * group_cells, (first + count) * group_cells)
    == range_list(0, count * bands.group_size).sum(x => look.pixel_error(trial, x, y))

  if count > 0 {
    by_groups(look, trial, y, count - 1)
    bands.in_row(y, count - 1, look.per_row())
    by_pixels(look, trial, first + count - 1, group_cells)
    splits(
      look,
      trial,
      first * group_cells,
      (first + count - 1) * group_cells,
      (first + count) * group_cells,
    )
  }
}

proof fn by_rows(look: Look, trial: Trial, count: Size) {
  require look.suits(trial)

  (top, width) = (look.number * bands.band_rows, look.print.sheet.width)
  claim look.error_between(trial, 0, count * look.per_row() * group_cells)
    == range_list(0, count).sum(y => trial.row_error(top, y, look.drawing))

  if count > 0 {
    by_rows(look, trial, count - 1)
    by_groups(look, trial, count - 1, look.per_row())
    bare_off_sheet(look, trial, width, look.per_row() * bands.group_size, count - 1)
    prove range_list(0, width).sum(x => look.pixel_error(trial, x, count - 1))
      == trial.row_error(top, count - 1, look.drawing)
    splits(
      look,
      trial,
      0,
      (count - 1) * look.per_row() * group_cells,
      count * look.per_row() * group_cells,
    )
  }
}

spec fn Trial.spots_error(self, stencils: [Size], spots: [Spot]) -> Int {
  require stencils.size <= Size.max_items()

  palette_of(@print, stencils).error(spots, among(@order, stencils))
}

spec fn Trial.patches_error(self, stencils: [Size], patches: [Patch]) -> Int {
  require stencils.size <= Size.max_items()

  patches.sum(patch => patch.error(@print, stencils, among(@order, stencils)))
}

spec fn picked(stencils: [Size], members: [Size]) -> [Size] {
  members.map(member => stencils.get(member) else 0)
}

// Whether a set has all the members that ink a pixel.
spec fn Sets.is_of_pixel(self, set: Size, coverage: [Cell], k: Lane32) -> Bool {
  set < @members.size
    and are_rising(@members[set], coverage.size)
    and every member, cell in coverage { cell[k] == 0 or @members[set].has(member) }
}

// A pixel has the same color in a pile of just the members that ink it.
proof fn only_members(
  print: Print,
  stencils: [Size],
  members: [Size],
  coverage: [u8],
  own: [u8],
  order: [Size],
) {
  require are_rising(stencils, Size.largest()),
    are_rising(members, stencils.size),
    own.size == members.size
  require stencils.size <= Size.max_items(), members.size <= Size.max_items()
  require every at, member in members { coverage.get(member) == own[at] }
  require every member in 0..stencils.size { members.has(member) or coverage.get(member) == 0 }

  inking = picked(stencils, members)
  claim palette_of(print, inking).color(own, among(order, inking))
    == palette_of(print, stencils).color(coverage, among(order, stencils))

  if order.last() is some(last) {
    earlier = order[..order.size - 1]
    only_members(print, stencils, members, coverage, own, earlier)
    (member, at) = (sequence.turn_of(stencils, last), sequence.turn_of(inking, last))
    if member < stencils.size {
      scoring.one_more(palette_of(print, stencils), coverage, among(order, stencils))
    }

    if at < members.size {
      scoring.one_more(palette_of(print, inking), own, among(order, inking))
    }
  }
}

proof fn all_batches(trial: Trial, parts: [Survey], batches: [Batch], count: Int) {
  require parts.size == sorting_parts, 0 <= count <= sorting_parts
  require every at, part in parts {
    (first, end) = (at * batches.size / sorting_parts, (at + 1) * batches.size / sorting_parts)
    part.error(trial) == batches[first..end].sum(batch => batch.error(trial))
  }

  claim parts[..count].sum(part => part.error(trial))
    == batches[..count * batches.size / sorting_parts].sum(batch => batch.error(trial))

  if count > 0 { all_batches(trial, parts, batches, count - 1) }
}

// The plain error of some rows, as far as the sheet goes.
spec fn rows_error(trial: Trial, drawing: Picture, top: Int, bottom: Int) -> Int {
  range_list(top, min(bottom, trial.print.sheet.height))
    .sum(y => plain_row_error(trial.print, drawing, trial.order, y))
}

proof fn same_rows(trial: Trial, drawing: Picture, band: Size, rows: Drawing) {
  (top, width) = (band * bands.band_rows, trial.print.sheet.width)
  count = min(bands.band_rows, trial.print.sheet.height - top)

  require count > 0, rows.stride == 3 * width, drawing.sheet.width == width
  require drawing.has_samples(top, count, rows.samples)

  claim trial.band_error(band, rows) == rows_error(trial, drawing, top, top + bands.band_rows)

  prove every y in 0..count {
    trial.row_error(top, y, rows) == plain_row_error(trial.print, drawing, trial.order, top + y)
  } by {
    prove every x in 0..width { rows.color(x, y) == drawing.color(x, top + y) }
  }
}

proof fn all_bands(trial: Trial, drawing: Picture, parts: [Survey], count: Int) {
  require 0 <= count <= parts.size, (parts.size - 1) * bands.band_rows < trial.print.sheet.height
  require every band, part in parts {
    part.error(trial)
      == rows_error(trial, drawing, band * bands.band_rows, (band + 1) * bands.band_rows)
  }

  claim parts[..count].sum(part => part.error(trial))
    == rows_error(trial, drawing, 0, count * bands.band_rows)

  if count > 0 { all_bands(trial, drawing, parts, count - 1) }
}

pub proof fn same_error(print: Print, drawing: Picture, order: [Size], other: [Size]) {
  require layering.print_alike(print, order, other)
  claim plain_error(print, drawing, order) == plain_error(print, drawing, other)
}
