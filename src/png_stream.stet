// Reads a PNG file a few rows at a time, which is much quicker than `png.decode` and takes little
// memory. It only takes what scanners write: gray or color samples of 8 or 16 bits, with no
// palette, transparent color or interlacing. It leaves any other file to `png.decode`, even a
// damaged one, so that just one reader decides what's valid and says what's wrong.
import crc
import io
import ./adler { Adler }
import ./inflate { Inflater, window_size }
import ./picture { Sheet }
import ./png { Decoded, Header, Resolution }
import ./wavefront { RowSize, slack }

// One lane has the row above those that are read.
pub const rows_at_once = wavefront.lanes - 1

const read_size = 32 * 1024

// DEFLATE can't unpack a byte to more than this many.
const most_expansion = 1032

pub data Unusual {}

// The chunk that's being read. Its next byte is at `at`, and it has `left` more.
type Chunks {
  file: io.File,
  kind: List<u8>,
  at: Size,
  left: Size,
  checksum: u32,
  physical: List<u8> = [],  // The contents of the pHYs chunks so far, until they give a resolution.
}

// `head` has the size and the kind of the chunk whose contents are next.
fn Chunks.begin(edit self, head: [u8]) {
  (@left, @kind) = (head.load_be32(0), copy head[4..])
  @checksum = crc.crc32(0, @kind)
}

fn Chunks.new(take file: io.File) -> Chunks {
  start = file.read_exact(0, 16) else fail Unusual {}
  var chunks = Chunks { file, kind: [], at: 16, left: 0, checksum: 0 }
  chunks.begin(start.strip_prefix(png.signature) else fail Unusual {})
  chunks
}

// Reads more of the chunk and returns how much, using twelve more bytes of the buffer than that.
// At the chunk's end it moves on to the next, or after IEND to one that has no kind.
fn Chunks.read(edit self, edit buffer: [u8]) -> Size {
  size = min(@left, buffer.size - 12)
  is_last = @kind == "IEND".bytes
  wanted = size + if is_last { 4 } else { 12 }
  if @file.read_at(@at, edit buffer[..wanted]) < wanted { fail Unusual {} }
  @checksum = crc.crc32(@checksum, buffer[..size])
  if @kind == "pHYs".bytes and png.read_resolution(@physical) is none {
    @physical.extend(buffer[..size])
  }

  @at += size
  @left -= size
  if @left > 0 { return size }

  if buffer.load_be32(size) != @checksum { fail Unusual {} }
  @at += 12
  if is_last { @kind.clear() } else { @begin(buffer[size + 4..size + 12]) }
  size
}

// Checks and passes over chunks that make no difference to the pixels.
fn Chunks.skip_to(edit self, kind: Str, edit buffer: [u8]) {
  while @kind != kind.bytes {
    if ["", "IHDR", "IDAT", "tRNS"].any(other => @kind == other.bytes) { fail Unusual {} }
    _ = @read(edit buffer)
  }
}

pub type Stream {
  pub readonly header: Header,
  chunks: Chunks,
  inflater: Box<Inflater>,
  input: List<u8>,
  input_size: Size = 0,
  bit: Size = 0,           // How much of the input has been used.
  history: List<u8> = [],  // The latest unpacked bytes, which matches may repeat.
  unread: Size = 0,        // How many of those are part of the next rows.
  checksum: Adler = Adler {},
  last_row: List<u8>,
  rows_left: Size,
}

pub fn Stream.new(take file: io.File) -> Stream {
  most_bytes = i128(file.size()) * most_expansion
  var chunks = Chunks(file), input = List.filled(read_size + 2 * inflate.lookahead, u8(0))
  if chunks.kind != "IHDR".bytes { fail Unusual {} }
  header_size = chunks.read(edit input)
  header = png.read_header(input[..header_size]) else fail Unusual {}
  row_size = RowSize.of(header.bytes_for(header.sheet.width)) else fail Unusual {}
  if header.is_interlaced or header.color_type is :palette or header.depth < 8 { fail Unusual {} }

  // The buffer of rows mustn't be far larger than the pixels that are really there.
  rows_left = header.sheet.height
  if i128(row_size) * max(rows_left, rows_at_once) > most_bytes { fail Unusual {} }

  chunks.skip_to("IDAT", edit input)
  last_row = List.filled(row_size, u8(0))
  var stream = Stream { header, chunks, inflater: Box.of(Inflater()), input, last_row, rows_left }
  stream.refill()

  // This is zlib's header for DEFLATE with a full window and no dictionary.
  method = stream.input.load_be16(0)
  if method & 0xff20 != 0x7800 or method % 31 != 0 { fail Unusual {} }
  stream.bit = 16
  stream
}

// Ask once the last row has been read, since the chunk may come after the pixels.
pub fn Stream.resolution(self) -> Resolution? { png.read_resolution(@chunks.physical) }

fn Stream.has_more_input(self) -> Bool { @chunks.kind == "IDAT".bytes }

// Reads on until there's enough input for the inflater, or the file has no more.
fn Stream.refill(edit self) {
  if @bit > 8 * @input_size { fail Unusual {} }
  while @has_more_input() and @input_size - @bit / 8 < inflate.lookahead {
    @input_size -= @bit / 8
    @input.copy_items(@bit / 8, 0, @input_size)
    @bit %= 8
    @input_size += @chunks.read(edit @input[@input_size..][..read_size + 12])
  }
}

// Unpacks until `end` reaches `goal`, or the data ends.
fn Stream.unpack(edit self, edit out: [u8], edit end: Size, goal: Size) {
  while end < goal and not @inflater.is_finished() {
    @refill()
    padded = @input_size + if @has_more_input() { 0 } else { inflate.lookahead }
    @inflater.run(@input[..padded], edit @bit, edit out, edit end, goal) catch _ { fail Unusual {} }
  }
}

// Checks that the data ends with the last row, at `goal`, and checks the rest of the file.
fn Stream.finish(edit self, edit out: [u8], edit end: Size, goal: Size) {
  @unpack(edit out, edit end, goal + 1)
  @refill()
  rest = @input[@bit.ceil_div(8)..@input_size]
  if end != goal or rest != @checksum.value().be_bytes() { fail Unusual {} }
  @chunks.skip_to("", edit @input)
}

// Some rows of a file, from `start` in the buffer. The header's height is their number.
pub data Rows { header: Header, buffer: List<u8>, start: Size, stride: Size }

pub fn Rows.row(self, y: Int) -> [u8] { @buffer[@start + y * @stride..][..@stride - 1] }

// Reads the next `rows_at_once` rows, or as many as are left. Any old buffer can be reused.
pub fn Stream.read(edit self, take buffer: List<u8>) -> Rows {
  (count, stride) = (min(@rows_left, rows_at_once), 1 + @last_row.size)
  start = max(window_size, slack + stride)
  buffer.grow_to(start + rows_at_once * stride + inflate.overshoot + 1, 0)

  kept = @history.size - @unread
  goal = kept + count * stride
  edit out = buffer[start - kept..]
  var end: Size = @history.size
  out[..end].copy_from(@history)
  @unpack(edit out, edit end, goal)
  if end < goal { fail Unusual {} }
  @checksum.add(out[kept..goal])
  @history.clear()
  @history.extend(out[max(goal - window_size, 0)..end])
  @unread = end - goal
  @rows_left -= count
  if @rows_left == 0 { @finish(edit out, edit end, goal) }

  var filters = [u8(0); wavefront.lanes]
  for y in 0..count { filters[1 + y] = buffer[start + y * stride] }
  if filters.any(filter => filter > 4) { fail Unusual {} }
  buffer[start - @last_row.size..start].copy_from(@last_row)
  step = @header.bytes_for(1)
  wavefront.unfilter(edit buffer[start - stride - slack..], @last_row.size, step, filters)

  @last_row.copy_from(buffer[..start + count * stride].last_items(stride - 1))
  header = Header { ..@header, sheet: Sheet { ..@header.sheet, height: count } }
  Rows { header, buffer, start: start + 1, stride }
}

simd fn copy_samples(row: [u8], depth: Int, count: Size, index: Size, edit out: [u8]) {
  if depth == 16 {
    for x in 0..out.size {
      out[x] = u8((u32(row.load_be16(2 * (x * count + index))) + 128) / 257)
    }
  } else {
    for x in 0..out.size { out[x] = row[x * count + index] }
  }
}

// Returns what `png.decode` would for a file of just these rows, with no resolution.
pub fn Rows.decoded(self) -> Decoded {
  Header { sheet, depth, color_type, .. } = @header
  var planes = List.filled_by(color_type.samples, index => {
    var plane = List.filled(sheet.area(), u8(0))
    for y in 0..sheet.height {
      copy_samples(@row(y), depth, color_type.samples, index, edit plane.chunk(y, sheet.width))
    }

    plane
  })

  alpha = if planes.size % 2 == 0 { planes.pop() } else { none }
  Decoded { sheet, colors: planes, alpha }
}
