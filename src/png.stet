// Reads any PNG file whole. Apart from its resolution, chunks that don't hold pixels are ignored,
// and so are color profiles.
import crc
import gzip
import ./picture { Sheet, Side }

pub const signature: [u8; 8] = [0x89, 'P', 'N', 'G', '\r', '\n', 0x1a, '\n']

pub table Damage | message: Str {
  not_png        | "it isn't a PNG file"
  truncated      | "the file is cut short"
  bad_checksum   | "the file is damaged, since a checksum is wrong"
  bad_header     | "its header is invalid"
  bad_palette    | "its palette or its transparent color is invalid"
  bad_pixels     | "its pixels are damaged"
}

// A pHYs chunk: the pixels per unit across and down, and then the unit.
pub type Resolution = [u8; 9]

// `colors` has one plane if the file is gray, and otherwise three. An opaque file has no `alpha`.
pub data Decoded {
  sheet: Sheet,
  colors: List<List<u8>>,
  alpha: List<u8>?,
  resolution: Resolution? = none,
}

pub table ColorType | code: u8 | samples: Int | least_depth: Int | most_depth: Int {
  gray              | 0        | 1            | 1                | 16
  rgb               | 2        | 3            | 8                | 16
  palette           | 3        | 1            | 1                | 8
  gray_alpha        | 4        | 2            | 8                | 16
  rgb_alpha         | 6        | 4            | 8                | 16
}

pub data Header { sheet: Sheet, depth: Int, color_type: ColorType, is_interlaced: Bool }

// Returns the contents of each kind of chunk, with those of one kind joined together.
fn read_chunks(file: [u8]) -> Map<List<u8>, List<u8>> {
  var rest = file.strip_prefix(signature) else fail Damage.not_png
  var chunks = Map<List<u8>, List<u8>>()
  while not chunks.has("IEND".bytes) {
    end = 8 + Int(rest.be32(0) else fail Damage.truncated)
    checksum = rest.be32(end) else fail Damage.truncated
    if crc.crc32(0, rest[4..end]) != checksum { fail Damage.bad_checksum }
    chunks.get_or_insert(rest[4..8], []).extend(rest[8..end])
    rest = rest[end + 4..]
  }

  chunks
}

pub fn read_header(bytes: [u8]) -> Header? {
  [depth, code, 0, 0, interlacing] = bytes.slice(8, bytes.size) else return none
  sheet = Sheet { width: try Side.of(try bytes.be32(0)), height: try Side.of(try bytes.be32(4)) }
  color_type = try ColorType.all.first_where(known => known.code == code)
  is_valid_depth =
    depth.is_power_of_two() and color_type.least_depth <= depth <= color_type.most_depth
  if not is_valid_depth or interlacing > 1 { return none }
  Header { sheet, depth, color_type, is_interlaced: interlacing == 1 }
}

// The pixels of one pass form a grid, with this first pixel and these steps.
type Pass { left: Int, top: Int, across: Int, down: Int, columns: Int, rows: Int }

const interlaced_grids: List<[Int; 4]> = [
  [0, 0, 8, 8],
  [4, 0, 8, 8],
  [0, 4, 4, 8],
  [2, 0, 4, 4],
  [0, 2, 2, 4],
  [1, 0, 2, 2],
  [0, 1, 1, 2],
]

fn Header.passes(self) -> List<Pass> {
  grids: List<[Int; 4]> = if @is_interlaced { interlaced_grids } else { [[0, 0, 1, 1]] }
  var passes = List<Pass>()
  for [left, top, across, down] in grids {
    if left >= @sheet.width or top >= @sheet.height { continue }
    columns = (@sheet.width - left).ceil_div(across)
    passes.push(Pass {
      left,
      top,
      across,
      down,
      columns,
      rows: (@sheet.height - top).ceil_div(down),
    })
  }

  passes
}

pub fn Header.bytes_for(self, pixels: Int) -> Int {
  (pixels * @color_type.samples * @depth).ceil_div(8)
}

// Memory grows with the pixels that are really there, and not with the size that the header states.
fn decompress(header: Header, packed: [u8]) -> List<u8> {
  var size = i128(0)
  for pass in header.passes() {
    size += i128(pass.rows) * (1 + header.bytes_for(pass.columns))
  }

  var unpacker = gzip.Decompressor.new(:zlib, Size.of(size) else fail Damage.bad_pixels)
  var input: List<u8>? = copy packed, rows = List<u8>()
  {
    while unpacker.next(() => input.take()) is some(piece) { rows.extend(piece) }
  } catch _ {
    fail Damage.bad_pixels
  }

  if rows.size != size { fail Damage.bad_pixels }
  rows
}

inline fn paeth(left: u8, above: u8, corner: u8) -> u8 {
  guess = Int(left) + above - corner
  (to_left, to_above, to_corner) =
    ((guess - left).abs(), (guess - above).abs(), (guess - corner).abs())
  other = if to_above <= to_corner { above } else { corner }
  if to_left <= min(to_above, to_corner) { left } else { other }
}

// `step` is the distance to the same byte of the pixel on the left.
simd fn unfilter(filter: u8, step: Size, above: [u8], edit row: [u8]) {
  require above.size == row.size, 0 < step <= row.size

  match filter {
    0 => {}
    1 => for i in step..row.size { row[i] = row[i] +% row[i - step] }
    2 => for i in 0..row.size { row[i] = row[i] +% above[i] }
    3 => {
      for i in 0..step { row[i] = row[i] +% above[i] / 2 }
      for i in step..row.size { row[i] = row[i] +% u8((u16(row[i - step]) + above[i]) / 2) }
    }
    4 => {
      for i in 0..step { row[i] = row[i] +% above[i] }
      for i in step..row.size {
        row[i] = row[i] +% paeth(row[i - step], above[i], above[i - step])
      }
    }
    else => fail Damage.bad_pixels
  }
}

inline fn sample_at(row: [u8], depth: Int, index: Int) -> u16 {
  if depth == 8 { return row[index] }
  if depth == 16 { return row.load_be16(2 * index) }
  bit = index * depth
  (u16(row[bit / 8]) >> (8 - depth - bit % 8)) & ((u16(1) << depth) - 1)
}

// Returns a plane for each of a pixel's samples, and an alpha plane if `clear` is a color.
fn read_planes(header: Header, edit rows: [u8], clear: [u8]?) -> List<List<u8>> {
  Header { sheet, depth, color_type, .. } = header
  count = color_type.samples
  if clear is some(color) and (count % 2 == 0 or color.size != 2 * count) {
    fail Damage.bad_palette
  }

  top_value = (1 << depth) - 1
  to_byte = List.filled_by(top_value + 1, value => {
    if color_type is :palette { u8(value) } else { u8((value * 255 + top_value / 2) / top_value) }
  })

  var planes = List.filled_by(count + Int(clear is not none), _ => List.filled(sheet.area(), u8(0)))
  var at = 0
  for pass in header.passes() {
    var above = List.filled(header.bytes_for(pass.columns), u8(0))
    for y in pass.top..sheet.height by pass.down {
      filter = rows[at]
      edit row = rows[at + 1..at + 1 + above.size]
      unfilter(filter, header.bytes_for(1), above, edit row)
      above.copy_from(row)
      at += 1 + row.size

      first = y * sheet.width + pass.left
      for index in 0..count {
        edit plane = planes[index][first..]
        for x in 0..pass.columns {
          plane[x * pass.across] = to_byte[sample_at(row, depth, x * count + index)]
        }

        clear_value = sample_at(clear else continue, 16, index)
        for x in 0..pass.columns {
          if sample_at(row, depth, x * count + index) != clear_value {
            planes[count][first + x * pass.across] = 255
          }
        }
      }
    }
  }

  planes
}

fn look_up(indexes: [u8], palette: [u8], alphas: [u8]?) -> List<List<u8>> {
  if palette.size % 3 != 0 or indexes.any(index => index >= palette.size / 3) {
    fail Damage.bad_palette
  }

  var planes = List.filled_by(3, channel => indexes.map(index => palette[3 * Int(index) + channel]))

  // Entries past the end of the list of alphas are opaque.
  if alphas is some(listed) {
    planes.push(indexes.map(index => listed.get(index) else 255))
  }

  planes
}

// Several pHYs chunks are read as one, joined together.
pub fn read_resolution(chunk: [u8]) -> Resolution? {
  var resolution: Resolution = [0; 9]
  resolution.copy_from(try chunk.slice(0, resolution.size))
  resolution
}

// Samples of any depth are scaled to 8 bits.
pub fn decode(file: [u8]) -> Decoded fails Damage {
  chunks = read_chunks(file)
  header = read_header(chunks.get("IHDR".bytes) else fail :bad_header) else fail :bad_header
  var rows = decompress(header, chunks.get("IDAT".bytes) else fail :bad_pixels)
  transparency = chunks.get("tRNS".bytes)
  var planes = if header.color_type is :palette {
    palette = chunks.get("PLTE".bytes) else fail :bad_palette
    look_up(read_planes(header, edit rows, none)[0], palette, transparency)
  } else {
    read_planes(header, edit rows, transparency)
  }

  alpha = if planes.size % 2 == 0 { planes.pop() } else { none }
  resolution = if chunks.get("pHYs".bytes) is some(chunk) { read_resolution(chunk) } else { none }
  Decoded { sheet: header.sheet, colors: planes, alpha, resolution }
}

pub fn add_chunk(edit file: List<u8>, kind: Str, contents: [u8]) {
  file.put_be32(u32(contents.size))
  file.extend(kind)
  file.extend(contents)
  file.put_be32(crc.crc32(crc.crc32(0, kind), contents))
}

// Returns all that comes before the pixels, in a file of 8-bit samples that isn't interlaced.
pub fn file_start(sheet: Sheet, color_type: ColorType, resolution: Resolution?) -> List<u8> {
  var start = copy signature[..], header = List<u8>()
  header.put_be32(u32(sheet.width))
  header.put_be32(u32(sheet.height))
  header.extend([8, color_type.code, 0, 0, 0])
  add_chunk(edit start, "IHDR", header)
  if resolution is some(chunk) { add_chunk(edit start, "pHYs", chunk) }
  start
}
