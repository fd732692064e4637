// Writes 8-bit RGB files, with each pixel stored as its difference from the one to its left.
//
// Most of a report's pictures are nearly the same. So one is encoded as a *template*, and the
// others copy its bits for all but the cells that they change. A cell is *busy* if some pixel in it
// differs from the one to its left.
part proofs/png_writer

import crc
import masks { Lane64 }
import parallel
import cpu/simd512
import ./adler { Adler, Sums }
import ./bands { Colors, cell_size, group_cells, group_size, has_bit }
import ./deflate { Code, Writer }
import ./pens { Differences, Pen, Stop, Stretch, Trail }
import ./picture { Color, Sheet, Side }
import ./png
import ./scenes { Painter, Scene }

const chunk_size = 16 * 1024

// A chunk's size and kind come before its contents.
const chunk_head = 8

inline fn sums_of(channels: Colors) -> Sums {
  var totals = [i16(0); cell_size], later = [i16(0); cell_size]
  for k in 0..cell_size {
    totals[k] = i16(channels[0][k]) + i16(channels[1][k]) + i16(channels[2][k])
    later[k] = i16(channels[1][k]) + 2 * i16(channels[2][k])
  }

  // So few bytes can't wrap these.
  var plain: i32 = 0, weighted: i32 = 0
  for k in 0..cell_size { plain = plain +% i32(totals[k]) }
  for k in 0..cell_size {
    weighted = weighted +% (i32(totals[k]) * i32(3 * k) + i32(later[k]))
  }

  Sums { plain, weighted }
}

// A busy cell's literals are for its pixels from `first` up to `end`. They're `size` bits, and
// `start` counts from its group's first bit.
type CodedCell {
  start: u32,
  size: u16,
  plain: u16,
  weighted: u16,
  first: u8,
  end: u8,
  color: Color,
}

// Its busy cells are listed from `first` on.
type CodedGroup { busy: u64 = 0, first: Size = 0, bit: Size = 0 }

inline fn CodedGroup.position_of(self, bit: Lane64) -> Int {
  claim result == @first + bands.rank(@busy, bit)

  @first + (@busy & bands.bits_below(bit)).count_ones()
}

// Only a template's bands list their groups and cells. The trail is that of the latest band.
type CodedBand {
  bytes: List<u8> = [],
  writer: Writer = Writer {},
  sums: Sums = Sums {},
  is_listed: Bool = false,
  groups: List<CodedGroup> = [],
  cells: List<CodedCell> = [],
  trail: ProofOnly<Trail> = proof_only(Trail {}),
}

inline fn CodedBand.prefetch(self, number: Size) {
  [group, next, ..] = @groups.slice(number, @groups.size) else return
  for position in group.first..next.first by 4 { @cells.prefetch(position) }
  for at in group.bit / 8..next.bit / 8 by 64 { @bytes.prefetch(at) }
}

// One group of a row, which starts at `left`. The cells that it doesn't draw are as they are in the
// `base`, where the group is `source`, or else they only repeat the pixel before them.
type Task {
  code: read Code,
  base: read CodedBand,
  source: CodedGroup,
  left: Size,
  width: Side,
  drawn: u64,
  is_listed: Bool,
}

// Copies the source's cells from `low` to `high`, which are both busy.
inline fn Task.copy_cells(self, low: Lane64, high: Lane64, edit pen: Pen, edit out: [u8]) {
  proved require @is_sound(pen.trail) and pen.is_at(@x_of(low))
  proved require low <= high and has_bit(@source.busy, low) and has_bit(@source.busy, high)
  proved require every bit in low..high + 1 { not has_bit(@drawn, bit) }
  claim pen.is_at(@x_of(high + 1)) and pen.trail.goes_on_from(old pen.trail)

  proof same_between(self, pen.trail, low, high)
  (head, tail) = (@base.cells[@source.position_of(low)], @base.cells[@source.position_of(high)])
  pen.put_run(@code, @left + low * cell_size + head.first, edit out)
  stretch = Stretch {
    bytes: @base.bytes,
    start: @source.bit + head.start,
    end: @source.bit + tail.start + tail.size,
    x: @left + high * cell_size + tail.end,
    color: tail.color,
  }

  pen.put_copy(stretch, @base.trail, edit out)
}

// Writes a busy cell, and returns the bit at which its literals start.
inline fn put_cell(code: Code, x: Size, cell: Differences, edit pen: Pen, edit out: [u8]) -> Size {
  proved require pen.is_at(x) and cell.are_of(pen.trail.row, x)
  require cell.busy != 0
  claim pen.is_at(x + cell_size) and pen.trail.goes_on_from(old pen.trail)
  claim is_busy(pen.trail.row, x, cell.span().0, cell.span().1, cell.color)
  claim pen.has_stopped(x + cell.span().0, result)
    and pen.has_stopped(x + cell.span().1, pen.writer.bit())

  (first, end) = cell.span()
  pen.put_run(code, x + first, edit out)
  start = pen.writer.bit()
  pen.put_pixels(code, cell, first, end, edit out)
  start
}

// Draws one cell, and brings the group's sums and its listing up to date.
inline fn Task.draw_cell(
  self,
  bit: Lane64,
  colors: Colors,
  edit pen: Pen,
  edit out: [u8],
  edit sums: Sums,
  edit group: CodedGroup,
  edit cells: List<CodedCell>,
) {
  proved require pen.is_at(@x_of(bit)) and @x_of(bit) < @width and @width == pen.trail.row.size
  proved require every k in 0..min(cell_size, @width - @x_of(bit)) {
    bands.color_at(colors, k) == pens.color_at(pen.trail.row, @x_of(bit) + k)
  }

  proved require if @is_listed { group.lists_up_to(bit, cells, pen.trail, @left) }
  claim pen.is_at(@x_of(bit + 1)) and pen.trail.goes_on_from(old pen.trail)
  claim if @is_listed { group.lists_up_to(bit + 1, cells, pen.trail, @left) }
  claim (old cells).is_prefix_of(cells)

  (x, offset) = (@left + bit * cell_size, 3 * bit * cell_size)
  if has_bit(@source.busy, bit) {
    replaced = @base.cells[@source.position_of(bit)]
    sums.plain -= replaced.plain
    sums.weighted -= offset * replaced.plain + replaced.weighted
  }

  cell = pen.look_at(colors, x, @width)
  if cell.busy == 0 {
    proof pens.passes(pen, x, x + cell_size)
    return
  }

  Sums { plain, weighted } = sums_of(cell.channels)
  sums.plain += plain
  sums.weighted += offset * plain + weighted
  spec before = pen.trail
  start = put_cell(@code, x, cell, edit pen, edit out)
  if not @is_listed { return }

  (first, end) = cell.span()
  coded = CodedCell {
    start: u32(start - group.bit),
    size: u16(pen.writer.bit() - start),
    plain: u16(plain),
    weighted: u16(weighted % adler.modulus),
    first: u8(first),
    end: u8(end),
    color: cell.color,
  }

  proof lists_one_more(group, cells, before, pen.trail, @left, bit, coded)
  group.busy = bands.with_bit(group.busy, bit, true)
  cells.push(coded)
}

// Returns those of `to_copy` that come before all of `to_draw`.
inline fn before_first(to_copy: u64, to_draw: u64) -> u64 {
  claim every j in 0..64 {
    has_bit(result, j) == (has_bit(to_copy, j) and j < masks.first_set_bit(to_draw))
  }

  to_copy & ~to_draw & (to_draw -% 1)
}

inline fn last_set_bit(mask: u64) -> Lane64 {
  require mask != 0
  claim has_bit(mask, result) and every j in result + 1..64 { not has_bit(mask, j) }

  mask.bit_width() - 1
}

// Writes the group, and returns its listing and what it adds to the base's sums.
inline fn Task.encode(
  self,
  painter: Painter,
  edit pen: Pen,
  edit out: [u8],
  edit cells: List<CodedCell>,
) -> (CodedGroup, Sums) {
  proved require @is_sound(pen.trail) and pen.is_at(@left) and @is_painted(painter, pen.trail.row)
  claim pen.is_at(@left + group_size) and pen.trail.goes_on_from(old pen.trail)
  claim if @is_listed { result.0.lists_up_to(group_cells, cells, pen.trail, @left) }
  claim (old cells).is_prefix_of(cells)

  var to_draw = @drawn, to_copy = @source.busy & ~@drawn, sums = Sums {}
  var group = CodedGroup { first: cells.size, bit: pen.writer.bit() }
  spec var next = 0
  loop {
    invariant 0 <= next <= group_cells and pen.is_at(@x_of(next))
    invariant pen.trail.goes_on_from(old pen.trail) and (old cells).is_prefix_of(cells)
    invariant if @is_listed { group.lists_up_to(next, cells, pen.trail, @left) }
    invariant every j in 0..64 { has_bit(to_draw, j) == (j >= next and has_bit(@drawn, j)) }
    invariant every j in 0..64 { has_bit(to_copy, j) == (j >= next and @is_copied(j)) }

    copied = before_first(to_copy, to_draw)
    if copied != 0 {
      (low, high) = (masks.first_set_bit(copied), last_set_bit(copied))
      proof idle_between(self, pen, next, low)
      @copy_cells(low, high, edit pen, edit out)
      to_copy &= ~copied
      spec next = high + 1
    }

    bit = masks.first_set_bit(to_draw)
    proof idle_between(self, pen, next, bit)
    if to_draw == 0 { break }
    to_draw = masks.clear_first_set_bit(to_draw)
    @draw_cell(bit, painter.colors(bit), edit pen, edit out, edit sums, edit group, edit cells)
    spec next = bit + 1
  }

  (group, sums)
}

// Adds a band's bits, and replaces the sums with its own. It draws the cells that are in `drawn`,
// which has a mask for each group, and copies the rest from `base`, if it has them.
simd fn CodedBand.encode(
  edit self,
  code: Code,
  band: Sheet,
  scene: Scene,
  drawn: [u64],
  base: CodedBand,
) {
  proved require is_enough(drawn, scene.rows(band), base)
  proved require if base.is_listed {
    base.lists(band) and not @is_listed
  } else {
    base.groups.is_empty()
  }

  proved require @groups.is_empty()
  claim @trail.rows == scene.rows(band)
  claim @is_listed == old @is_listed
  claim if @is_listed { @lists(band) } else { @groups.is_empty() }

  simd512.enable()
  (width, per_row) = (band.width, bands.groups_per_row(band))
  var pen = Pen(@writer), painter = Painter(scene)
  spec rows = scene.rows(band)
  @sums = base.sums
  for y in 0..band.height {
    invariant pen.trail.rows == rows[..y] and identical(painter.scene, scene)

    @bytes.grow_to(pen.writer.at + 6 * width + deflate.spare_bytes, 0)
    edit out = @bytes[..]
    pen.start_row(code, proof_only(rows[y]), edit out)
    if not base.is_listed {
      @sums.add(y * (1 + 3 * width), Sums { plain: pens.left_filter })
    }

    for across in 0..per_row {
      invariant @groups.size == if @is_listed { y * per_row + across } else { 0 }
      invariant are_listed(@groups, @cells, pen.trail.stops, rows, width)

      (number, left) = (y * per_row + across, across * group_size)
      if drawn.get(number + 2) is some(later) {
        for layer in scene.layers { layer.strip.prefetch(number + 2, later) }
        base.prefetch(number + 2)
      }

      task = Task {
        code,
        base,
        source: base.groups.get(number) else CodedGroup {},
        left,
        width,
        drawn: drawn[number] & bands.first_bits((width - left).ceil_div(cell_size)),
        is_listed: @is_listed,
      }

      if task.drawn != 0 { painter.move_to(number, task.drawn) }
      proof task_is_sound(task, drawn, band, rows, pen.trail, across)
      proof task_is_painted(task, painter, band, y, across)
      spec (cells, stops) = (@cells, pen.trail.stops)
      (group, sums) = task.encode(painter, edit pen, edit out, edit @cells)
      proof still_listed(@groups, cells, stops, @cells, pen.trail.stops, rows, width)
      proof bands.in_row(y, across, per_row)
      @sums.add(y * (1 + 3 * width) + 1 + 3 * left, sums)
      if @is_listed { @groups.push(group) }
    }

    pen.end_row(code, width, edit out)
  }

  (@writer, @trail) = (pen.writer, pen.trail)
}

fn all_changes(band: Sheet, scene: Scene) -> List<u64> {
  claim is_enough(result, scene.rows(band), CodedBand {})

  changes =
    List.filled_by(band.height * bands.groups_per_row(band), number => scene.changes(number))
  changes
}

// Counts the symbols in the middle row of a band, so that a code can be fitted to a picture.
pub simd fn sample(sheet: Sheet, band: Size, scene: Scene, edit tally: deflate.Tally) {
  var written = 0, color: Color = [0, 0, 0], changes = u64(0), painter = Painter(scene)
  for x in 0..sheet.width by cell_size {
    place = bands.place_of(sheet, bands.row_count(sheet, band) / 2, x / cell_size)
    if place % group_cells == 0 {
      changes = scene.changes(place / group_cells)
      painter.move_to(place / group_cells, changes)
    }

    if not bands.has_bit(changes, place % group_cells) { continue }
    cell = Differences(painter.colors(place % group_cells), color, sheet.width - x)
    color = cell.color
    if cell.busy == 0 { continue }
    (first, end) = cell.span()
    tally.add_run(x + first - written)
    for channel in cell.channels {
      for byte in channel[first..end] { tally.add_byte(byte) }
    }

    written = x + end
  }

  tally.add_run(sheet.width - written)
}

pub type Template { pub readonly sheet: Sheet, pub readonly code: Code, bands: List<CodedBand> }
  claim @bands.size == bands.band_count(@sheet)
  claim every band, coded in @bands { coded.is_listed and coded.lists(bands.band_of(@sheet, band)) }

// The pixels of one of its bands.
pub spec fn Template.rows(self, band: Int) -> [List<Color>] {
  if 0 <= band < @bands.size { @bands[band].trail.rows } else { [] }
}

pub fn Template.new(sheet: Sheet, band_scenes: [Scene]) -> Template {
  require band_scenes.size == bands.band_count(sheet)
  claim result.sheet == sheet
  claim every band, scene in band_scenes {
    result.rows(band) == scene.rows(bands.band_of(sheet, band))
  }

  var tally = deflate.Tally()
  for band, scene in band_scenes { sample(sheet, band, scene, edit tally) }
  code = Code(tally)
  coded_bands = parallel.filled_by(band_scenes.size, band => {
    listed_band(code, bands.band_of(sheet, band), band_scenes[band])
  })

  Template { sheet, code, bands: coded_bands }
}

fn listed_band(code: Code, band: Sheet, scene: Scene) -> CodedBand {
  claim result.is_listed and result.lists(band) and result.trail.rows == scene.rows(band)

  var coded = CodedBand { is_listed: true }
  coded.encode(code, band, scene, all_changes(band, scene), CodedBand {})
  coded.bytes.truncate(coded.writer.at + 24)
  coded.bytes.shrink_to_fit()
  coded.cells.shrink_to_fit()
  coded
}

// Encodes a file a band at a time, from the top. Each method passes any finished bytes to `add`.
// `rows` has the pixels that it has written.
pub type Encoder {
  pub readonly sheet: Sheet,
  pub readonly code: read Code,
  pub readonly band: Size,
  pub readonly rows: ProofOnly<List<List<Color>>> = proof_only([]),
  chunk: CodedBand,
  checksum: Adler,
}
  claim not @chunk.is_listed and @chunk.groups.is_empty()

// Whether it has gone on from an earlier state by writing a scene as its next band.
pub spec fn Encoder.has_added(self, earlier: Encoder, scene: Scene) -> Bool {
  require earlier.band < bands.band_count(earlier.sheet)

  @sheet == earlier.sheet
    and identical(@code, earlier.code)
    and @band == earlier.band + 1
    and @rows == earlier.rows + scene.rows(bands.band_of(@sheet, earlier.band))
}

pub fn Encoder.new<E>(
  sheet: Sheet,
  code: Code,
  add: fn([u8]) fails E,
  resolution: png.Resolution? = none,
) -> Encoder {
  claim if succeeds {
    result.sheet == sheet
      and identical(result.code, code)
      and result.band == 0
      and result.rows.is_empty()
  }

  add(png.file_start(sheet, :rgb, resolution))

  // The last two bytes are zlib's header.
  var chunk = CodedBand { bytes: concat([[0; 4], "IDAT", [0x78, 1]]) }
  chunk.writer.at = chunk.bytes.size
  chunk.bytes.grow_by(deflate.header_size + 16, 0)
  code.start(edit chunk.writer, edit chunk.bytes)
  Encoder { sheet, code, chunk, band: 0, checksum: Adler {} }
}

fn Encoder.flush<E>(edit self, add: fn([u8]) fails E) {
  end = replace(edit @chunk.writer.at, chunk_head)
  edit bytes = @chunk.bytes
  bytes.store_be32(0, u32(end - chunk_head))
  bytes.store_be32(end, crc.crc32(0, bytes[4..end]))
  add(bytes[..end + 4])
}

fn Encoder.end_band<E>(edit self, add: fn([u8]) fails E) {
  @checksum.add_sums(bands.row_count(@sheet, @band) * (1 + 3 * @sheet.width), @chunk.sums)
  @band += 1
  @rows = proof_only(@rows + @chunk.trail.rows)
  if @band < bands.band_count(@sheet) {
    if @chunk.writer.at >= chunk_size { @flush(add) }
    return
  }

  @chunk.writer.put(edit @chunk.bytes, @code.ending)
  end = @chunk.writer.bit().ceil_div(8)
  @chunk.bytes.store_be32(end, @checksum.value())
  @chunk.writer.at = end + 4
  @flush(add)

  var ending = List<u8>()
  png.add_chunk(edit ending, "IEND", [])
  add(ending)
}

pub fn Encoder.add_band<E>(edit self, scene: Scene, add: fn([u8]) fails E) {
  require @band < bands.band_count(@sheet)
  claim if succeeds { @has_added(old self, scene) }

  band = bands.band_of(@sheet, @band)
  @chunk.encode(@code, band, scene, all_changes(band, scene), CodedBand {})
  @end_band(add)
}

// Whether a group's mask has the cell of some pixel.
pub spec fn has_pixel(cells: [u64], width: Int, x: Int, y: Int) -> Bool {
  x >= 0
    and cells.get(y * width.ceil_div(group_size) + x / group_size) is some(mask)
    and has_bit(mask, x % group_size / cell_size)
}

// Whether the masks have the cell of each pixel at which two bands differ, and that of the next
// pixel, unless it starts a group.
pub spec fn has_changes(
  changed: [u64],
  band: Sheet,
  rows: [List<Color>],
  others: [List<Color>],
) -> Bool {
  rows.size == band.height and others.size == band.height and every y in 0..band.height {
    every x in 0..band.width {
      pens.color_at(rows[y], x) == pens.color_at(others[y], x)
        or (has_pixel(changed, band.width, x, y)
          and ((x + 1) % group_size == 0 or has_pixel(changed, band.width, x + 1, y)))
    }
  }
}

// A group's first difference depends on the group before it.
fn carry_on(edit changed: [u64]) {
  claim every number, mask in changed {
    every bit in 0..64 {
      has_bit(mask, bit)
        == (has_bit((old changed)[number], bit)
          or (bit == 0 and number > 0 and has_bit((old changed)[number - 1], 63)))
    }
  }

  for number in reverse 1..changed.size {
    changed[number] = bands.with_bit(changed[number], 0, has_bit(changed[number - 1], 63))
  }
}

// Adds a band that's the same as the template's, apart from some cells.
pub fn Encoder.add_changed_band<E>(
  edit self,
  template: Template,
  scene: Scene,
  take changed: List<u64>,
  add: fn([u8]) fails E,
) {
  require @band < bands.band_count(@sheet), changed.size == bands.group_count(@sheet, @band)
  proved require @sheet == template.sheet and identical(@code, template.code)
  proved require has_changes(
    changed,
    bands.band_of(@sheet, @band),
    scene.rows(bands.band_of(@sheet, @band)),
    template.rows(@band),
  )

  claim if succeeds { @has_added(old self, scene) }

  band = bands.band_of(@sheet, @band)
  spec uncarried = changed
  carry_on(edit changed)
  proof carried_is_enough(uncarried, changed, band, scene.rows(band), template.bands[@band])
  @chunk.encode(@code, band, scene, changed, template.bands[@band])
  @end_band(add)
}
