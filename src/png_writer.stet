// Writes 8-bit RGB files, with each pixel stored as its difference from the one to its left.
//
// Most of a report's pictures are nearly the same. So one is encoded as a *template*, and the
// others copy its bits for all but the cells that they change. A cell is *busy* if some pixel in it
// differs from the one to its left.
import crc
import masks
import parallel
import cpu/simd512
import ./adler { Adler, Sums }
import ./bands { Colors, cell_size, group_cells }
import ./deflate { Code, Writer }
import ./picture { Color, Sheet }
import ./png
import ./scenes { Scene }

const left_filter = 1
const chunk_size = 16 * 1024

// A chunk's size and kind come before its contents.
const chunk_head = 8

// `busy` has the pixels that aren't zero, and `color` is that of the cell's last pixel.
type Differences { channels: Colors, busy: u32, color: Color }

// Only the first `width` pixels are on the sheet.
inline fn Differences.new(colors: Colors, before: Color, width: Int) -> Differences {
  var channels: Colors = [[0; cell_size]; 3]
  count = u8(min(width, cell_size))
  for channel in 0..3 {
    var left = [u8(0); cell_size]
    for k in 0..cell_size {
      left[k] = if k == 0 { 0 } else { colors[channel][k - 1] }
    }

    for k in 0..cell_size {
      left[k] |= if k == 0 { before[channel] } else { 0 }
    }

    for k in 0..cell_size {
      channels[channel][k] = if u8(k) < count { colors[channel][k] -% left[k] } else { 0 }
    }
  }

  Differences {
    busy: masks.bitmask_x32(k => channels[0][k] | channels[1][k] | channels[2][k] != 0),
    color: [colors[0][cell_size - 1], colors[1][cell_size - 1], colors[2][cell_size - 1]],
    channels,
  }
}

inline fn sums_of(channels: Colors) -> Sums {
  var totals = [i16(0); cell_size], later = [i16(0); cell_size]
  for k in 0..cell_size {
    totals[k] = i16(channels[0][k]) + i16(channels[1][k]) + i16(channels[2][k])
    later[k] = i16(channels[1][k]) + 2 * i16(channels[2][k])
  }

  // So few bytes can't wrap these.
  var plain: i32 = 0, weighted: i32 = 0
  for k in 0..cell_size { plain = plain +% i32(totals[k]) }
  for k in 0..cell_size {
    weighted = weighted +% (i32(totals[k]) * i32(3 * k) + i32(later[k]))
  }

  Sums { plain, weighted }
}

// A busy cell's literals are for its pixels from `first` up to `end`. They're `size` bits, and
// `start` counts from its group's first bit.
type CodedCell {
  start: u32,
  size: u16,
  plain: u16,
  weighted: u16,
  first: u8,
  end: u8,
  color: Color,
}

// Its busy cells are listed from `first` on.
type CodedGroup { busy: u64 = 0, first: Size = 0, bit: Size = 0 }

inline fn CodedGroup.position_of(self, bit: Int) -> Int {
  @first + (@busy & bands.bits_below(bit)).count_ones()
}

// Only a template's bands list their groups and cells.
type CodedBand {
  bytes: List<u8> = [],
  writer: Writer = Writer {},
  sums: Sums = Sums {},
  is_listed: Bool = false,
  groups: List<CodedGroup> = [],
  cells: List<CodedCell> = [],
}

inline fn CodedBand.prefetch(self, number: Size) {
  [group, next, ..] = @groups.slice(number, @groups.size) else return
  for position in group.first..next.first by 4 { @cells.prefetch(position) }
  for at in group.bit / 8..next.bit / 8 by 64 { @bytes.prefetch(at) }
}

// Adds a band's bits, and replaces the sums with its own. It draws the cells that are in `drawn`,
// which has a mask for each group, and copies the rest from `base`, if it has them.
simd fn CodedBand.encode(
  edit self,
  code: Code,
  sheet: Sheet,
  scene: Scene,
  drawn: [u64],
  base: CodedBand,
) {
  simd512.enable()
  (width, per_row) = (sheet.width, bands.groups_per_row(sheet))
  var writer = @writer, painter = scenes.Painter(scene)
  @sums = base.sums
  for row in 0..drawn.size / per_row {
    @bytes.grow_to(writer.at + 6 * width + deflate.spare_bytes, 0)
    edit out = @bytes[..]
    writer.put(edit out, code.literal(left_filter))
    if not base.is_listed {
      @sums.add(row * (1 + 3 * width), Sums { plain: left_filter })
    }

    // The pixels from `written` on have all had this color so far.
    var written = 0, color: Color = [0, 0, 0]
    for across in 0..per_row {
      (number, left) = (row * per_row + across, across * group_cells * cell_size)
      if drawn.get(number + 2) is some(later) {
        for layer in scene.layers { layer.strip.prefetch(number + 2, later) }
        base.prefetch(number + 2)
      }

      source = base.groups.get(number) else CodedGroup {}
      var to_draw = drawn[number] & bands.first_bits((width - left).ceil_div(cell_size))
      var to_copy = source.busy & ~to_draw, sums = Sums {}
      var group = CodedGroup { first: @cells.size, bit: writer.bit() }
      if to_draw != 0 { painter.move_to(number, to_draw) }
      loop {
        copied = to_copy & ~to_draw & (to_draw -% 1)
        if copied != 0 {
          (low, high) = (masks.first_set_bit(copied), copied.bit_width() - 1)
          (head, tail) = (base.cells[source.position_of(low)], base.cells[source.position_of(high)])
          code.put_run(left + low * cell_size + head.first - written, edit writer, edit out)
          (start, end) = (source.bit + head.start, source.bit + tail.start + tail.size)
          writer.copy_bits(edit out, base.bytes, start, end)
          (written, color) = (left + high * cell_size + tail.end, tail.color)
          to_copy ^= copied
        }

        if to_draw == 0 { break }
        bit = masks.first_set_bit(to_draw)
        to_draw = masks.clear_first_set_bit(to_draw)
        (x, offset) = (left + bit * cell_size, 3 * bit * cell_size)
        if bands.has_bit(source.busy, bit) {
          replaced = base.cells[source.position_of(bit)]
          sums.plain -= replaced.plain
          sums.weighted -= offset * replaced.plain + replaced.weighted
        }

        cell = Differences(painter.colors(bit), color, width - x)
        color = cell.color
        if cell.busy == 0 { continue }

        Sums { plain, weighted } = sums_of(cell.channels)
        sums.plain += plain
        sums.weighted += offset * plain + weighted
        (first, end) = (cell.busy.trailing_zeros(), cell.busy.bit_width())
        code.put_run(x + first - written, edit writer, edit out)
        start = writer.bit()
        code.put_pixels(cell.channels, first, end, edit writer, edit out)
        written = x + end
        if not @is_listed { continue }

        group.busy |= u64(1) << bit
        @cells.push(CodedCell {
          start: u32(start - group.bit),
          size: u16(writer.bit() - start),
          plain: u16(plain),
          weighted: u16(weighted % adler.modulus),
          first: u8(first),
          end: u8(end),
          color,
        })
      }

      @sums.add(row * (1 + 3 * width) + 1 + 3 * left, sums)
      if @is_listed { @groups.push(group) }
    }

    code.put_run(width - written, edit writer, edit out)
  }

  @writer = writer
}

fn all_changes(sheet: Sheet, band: Size, scene: Scene) -> List<u64> {
  List.filled_by(bands.group_count(sheet, band), number => scene.changes(number))
}

// Counts the symbols in the middle row of a band, so that a code can be fitted to a picture.
pub simd fn sample(sheet: Sheet, band: Size, scene: Scene, edit tally: deflate.Tally) {
  var written = 0, color: Color = [0, 0, 0], changes = u64(0), painter = scenes.Painter(scene)
  for x in 0..sheet.width by cell_size {
    place = bands.place_of(sheet, bands.row_count(sheet, band) / 2, x / cell_size)
    if place % group_cells == 0 {
      changes = scene.changes(place / group_cells)
      painter.move_to(place / group_cells, changes)
    }

    if not bands.has_bit(changes, place % group_cells) { continue }
    cell = Differences(painter.colors(place % group_cells), color, sheet.width - x)
    color = cell.color
    if cell.busy == 0 { continue }
    (first, end) = (cell.busy.trailing_zeros(), cell.busy.bit_width())
    tally.add_run(x + first - written)
    for channel in cell.channels {
      for byte in channel[first..end] { tally.add_byte(byte) }
    }

    written = x + end
  }

  tally.add_run(sheet.width - written)
}

pub type Template { pub readonly code: Code, bands: List<CodedBand> }

pub fn Template.new(sheet: Sheet, band_scenes: [Scene]) -> Template {
  var tally = deflate.Tally()
  for band, scene in band_scenes { sample(sheet, band, scene, edit tally) }
  code = Code(tally)
  coded_bands = parallel.filled_by(band_scenes.size, band => {
    scene = band_scenes[band]
    var coded = CodedBand { is_listed: true }
    coded.encode(code, sheet, scene, all_changes(sheet, band, scene), CodedBand {})
    coded.bytes.truncate(coded.writer.at + 24)
    coded.bytes.shrink_to_fit()
    coded.cells.shrink_to_fit()
    coded
  })

  Template { code, bands: coded_bands }
}

// Encodes a file a band at a time, from the top. Each method passes any finished bytes to `add`.
pub type Encoder { sheet: Sheet, code: read Code, chunk: CodedBand, band: Size, checksum: Adler }

pub fn Encoder.new<E>(sheet: Sheet, code: Code, add: fn([u8]) fails E) -> Encoder {
  var start = copy png.signature[..], header = List<u8>()
  header.put_be32(u32(sheet.width))
  header.put_be32(u32(sheet.height))
  header.extend([8, 2, 0, 0, 0])  // This means 8-bit RGB, not interlaced.
  png.add_chunk(edit start, "IHDR", header)
  add(start)

  // The last two bytes are zlib's header.
  var chunk = CodedBand { bytes: concat([[0; 4], "IDAT", [0x78, 1]]) }
  chunk.writer.at = chunk.bytes.size
  chunk.bytes.grow_by(deflate.header_size + 16, 0)
  code.start(edit chunk.writer, edit chunk.bytes)
  Encoder { sheet, code, chunk, band: 0, checksum: Adler {} }
}

fn Encoder.flush<E>(edit self, add: fn([u8]) fails E) {
  end = replace(edit @chunk.writer.at, chunk_head)
  edit bytes = @chunk.bytes
  bytes.store_be32(0, u32(end - chunk_head))
  bytes.store_be32(end, crc.crc32(0, bytes[4..end]))
  add(bytes[..end + 4])
}

fn Encoder.end_band<E>(edit self, add: fn([u8]) fails E) {
  @checksum.add_sums(bands.row_count(@sheet, @band) * (1 + 3 * @sheet.width), @chunk.sums)
  @band += 1
  if @band < bands.band_count(@sheet) {
    if @chunk.writer.at >= chunk_size { @flush(add) }
    return
  }

  @chunk.writer.put(edit @chunk.bytes, @code.ending)
  end = @chunk.writer.bit().ceil_div(8)
  @chunk.bytes.store_be32(end, @checksum.value())
  @chunk.writer.at = end + 4
  @flush(add)

  var ending = List<u8>()
  png.add_chunk(edit ending, "IEND", [])
  add(ending)
}

pub fn Encoder.add_band<E>(edit self, scene: Scene, add: fn([u8]) fails E) {
  @chunk.encode(@code, @sheet, scene, all_changes(@sheet, @band, scene), CodedBand {})
  @end_band(add)
}

// Adds a band that's the same as the template's, apart from the cells in each group's mask, which
// also has any cell of the group that follows a changed pixel. The encoder has to have the
// template's code.
pub fn Encoder.add_changed_band<E>(
  edit self,
  template: Template,
  scene: Scene,
  take changed: List<u64>,
  add: fn([u8]) fails E,
) {
  // A group's first difference depends on the group before it.
  var carry = u64(0)
  for edit mask in changed { (mask, carry) = (mask | carry, mask >> 63) }
  @chunk.encode(@code, @sheet, scene, changed, template.bands[@band])
  @end_band(add)
}
