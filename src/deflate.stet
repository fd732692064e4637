// Writes DEFLATE data for filtered pixels, as literals and runs of zeros in one block. No match
// reaches out of its run, so a stretch of bits means the same in any stream that has the same code.
import masks
import ./huffman { end_of_block, length_spans, longest_code, longest_match }

const symbol_count = 286

// The longest match is a whole number of pixels.
const long_run = longest_match / 3

// A writer takes at most this many bits at a time, since it may be holding seven more.
const most_bits = 56

pub const spare_bytes = 320

pub data Bits { value: u64, size: Int where 0 <= it <= most_bits }

inline fn Bits.then(self, more: Bits) -> Bits {
  Bits { value: @value | (more.value <<% @size), size: @size + more.size }
}

// A position in a buffer, which needs `spare_bytes` after it, and the bits of its unfinished byte.
pub data Writer { at: Size = 0, pending: u64 = 0, count: Int where 0 <= it < 8 = 0 }

pub inline fn Writer.bit(self) -> Int { 8 * @at + @count }

pub inline fn Writer.put(edit self, edit out: [u8], bits: Bits) {
  (pending, count) = (@pending | (bits.value <<% @count), @count + bits.size)
  out.store_le64(@at, pending)
  @at += count / 8
  @pending = pending >> (count & 56)
  @count = count % 8
}

inline fn add_earlier(edit sums: [u16; 16], distance: Int) {
  var earlier = [u16(0); 16]
  for k in 0..16 {
    earlier[k] = if k < distance { 0 } else { sums[k - distance] }
  }

  for k in 0..16 { sums[k] = sums[k] +% earlier[k] }
}

// Does what sixteen calls of `put` would, but works out where each value goes with vectors.
inline fn Writer.put_sixteen(edit self, edit out: [u8], values: [u64; 16], sizes: [u16; 16]) {
  var ends = copy sizes, starts = [u16(0); 16], shifted = [u64(0); 16]
  add_earlier(edit ends, 1)
  add_earlier(edit ends, 2)
  add_earlier(edit ends, 4)
  add_earlier(edit ends, 8)
  for k in 0..16 { ends[k] = ends[k] +% u16(@count) }
  for k in 0..16 { starts[k] = ends[k] -% sizes[k] }
  for k in 0..16 { shifted[k] = values[k] <<% (starts[k] % 8) }

  var offsets = [u16(0); 16], finished = [u16(0); 16], pending = @pending
  for k in 0..16 { offsets[k] = starts[k] / 8 }
  for k in 0..16 { finished[k] = (starts[k] % 8 +% sizes[k]) & 56 }
  edit bytes = out[@at..][..256 + 8]
  for k in 0..16 {
    pending |= shifted[k]
    bytes.store_le64(offsets[k] & 255, pending)  // Sixteen values fill at most 113 bytes.
    pending >>= finished[k] & 63
  }

  (@at, @pending, @count) = (@at + ends[15] / 8, pending, ends[15] % 8)
}

// Copies the bits from `start` up to `end` of another writer's buffer.
pub inline fn Writer.copy_bits(edit self, edit out: [u8], from: [u8], start: Size, end: Size) {
  // This fills up the unfinished byte, and then the rest go a whole word at a time.
  head = min(end - start, 8 - @count)
  @put(edit out, Bits { value: bits_at(from, start, head), size: head })
  if head == end - start { return }

  (shift, size) = ((start + head) % 8, end - start - head)
  words = size / 64 + 1
  source = from[(start + head) / 8..][..8 * words + 8]
  edit target = out[@at..][..8 * words]
  for word in 0..words {
    (low, high) = (source.load_le64(8 * word), source.load_le64(8 * word + 8))
    target.store_le64(8 * word, (low >> shift) | ((high <<% 1) <<% (63 - shift)))
  }

  @at += size / 8
  @count = size % 8
  @pending = bits_at(from, end - @count, @count)
}

inline fn bits_at(bytes: [u8], start: Size, size: Int) -> u64 {
  (bytes.load_le64(start / 8) >> (start % 8)) & ((u64(1) << size) - 1)
}

// Returns the size of each symbol's word in a Huffman code for these weights.
fn word_sizes(weights: [Int]) -> List<u8> {
  // The leaves are sorted, and the nodes that join them come out in order too.
  symbols = weights.sorted_indexes((a, b) => a < b)
  var nodes = symbols.map(symbol => weights[symbol]), leaf = 0, joined = weights.size
  var parents = List.filled(2 * weights.size - 2, 0)
  while nodes.size <= parents.size {
    var sum = 0
    for _ in 0..2 {
      is_leaf = leaf < weights.size and (joined == nodes.size or nodes[leaf] <= nodes[joined])
      edit least = if is_leaf { leaf } else { joined }
      sum += nodes[least]
      parents[least] = nodes.size
      least += 1
    }

    nodes.push(sum)
  }

  var depths = List.filled(nodes.size, u8(0)), sizes = List.filled(weights.size, u8(0))
  for node, parent in reverse parents { depths[node] = depths[parent] + 1 }
  for node, symbol in symbols { sizes[symbol] = depths[node] }
  if sizes.all(size => size <= longest_code) { return sizes }
  word_sizes(weights.map(weight => weight.ceil_div(2)))
}

// Returns the position in `length_spans` of the one that has a match's length.
fn span_for(length: Int) -> Int {
  length_spans.partition_point(span => span.base <= length) - 1
}

// How often each symbol came up in a sample. The sample may miss some, so each starts at 1.
pub type Tally { counts: [Int; symbol_count] }

pub fn Tally.new() -> Tally { Tally { counts: [1; symbol_count] } }

pub fn Tally.add_byte(edit self, byte: u8) { @counts[byte] += 1 }

pub fn Tally.add_run(edit self, pixels: Size) {
  if pixels < 2 {
    @counts[0] += 3 * pixels
    return
  }

  @counts[0] += 1
  @counts[end_of_block + 1 + span_for(3 * ((pixels - 1) % long_run + 1))] += 1
  @counts[symbol_count - 1] += pixels / long_run
}

type WordSize = u8 where it <= longest_code

// The words for -32 to 31, in tables that are small enough for a vector to look up.
type Near { low: [u8; 64], high: [u8; 64], sizes: [u8; 64] }

pub type Code {
  sizes: List<u8>,
  pub readonly ending: Bits,
  literal_bits: [u16; 256],
  literal_sizes: [WordSize; 256],
  near: Near,
  short_runs: [Bits; long_run + 1],  // A run of each number of pixels, which starts with a literal.
  long_runs: List<Bits>,             // Each number of the longest match that a writer can take.
}

pub fn Code.new(tally: Tally) -> Code {
  sizes = word_sizes(tally.counts)
  (words, _) = huffman.words_for(sizes) else panic("a Huffman code leaves no bits unused")
  nothing = Bits { value: 0, size: 0 }
  var bits = [nothing; symbol_count]
  for word in words {
    bits[word.symbol] = Bits { value: word.bits, size: word.size }
  }

  var code = Code {
    sizes,
    ending: bits[end_of_block],
    literal_bits: [0; 256],
    literal_sizes: [0; 256],
    near: Near { low: [0; 64], high: [0; 64], sizes: [0; 64] },
    short_runs: [nothing; long_run + 1],
    long_runs: [nothing],
  }

  for byte in 0..256 {
    (code.literal_bits[byte], code.literal_sizes[byte]) =
      (u16(bits[byte].value), u8(bits[byte].size))
  }

  for index in 0..64 {
    Bits { value, size } = bits[u8.wrap(index - 32)]
    (code.near.low[index], code.near.high[index]) = (u8.wrap(value), u8(value >> 8))
    code.near.sizes[index] = u8(size)
  }

  one_back = Bits { value: 0, size: 1 }
  code.short_runs[1] = bits[0].then(bits[0]).then(bits[0])
  for pixels in 2..=long_run {
    span = span_for(3 * pixels - 1)
    huffman.Span { base, extra } = length_spans[span]
    length =
      bits[end_of_block + 1 + span].then(Bits { value: u64(3 * pixels - 1 - base), size: extra })
    code.short_runs[pixels] = bits[0].then(length).then(one_back)
  }

  longest = bits[symbol_count - 1].then(one_back)
  for count in 0..most_bits / longest.size {
    code.long_runs.push(code.long_runs[count].then(longest))
  }

  code
}

// A block's header takes no more bytes than this.
pub const header_size = 160

// Starts the stream's only block. Its header gives each size in four bits, and two distances.
pub fn Code.start(self, edit writer: Writer, edit out: [u8]) {
  for (value, size) in [(1, 1), (2, 2), (symbol_count - 257, 5), (1, 5), (15, 4)] {
    writer.put(edit out, Bits { value: u64(value), size })
  }

  for symbol in huffman.header_order {
    writer.put(edit out, Bits { value: if symbol <= longest_code { 4 } else { 0 }, size: 3 })
  }

  for size in @sizes + [1, 1] {
    writer.put(edit out, Bits { value: size.reverse_bits() >> 4, size: 4 })
  }
}

pub inline fn Code.literal(self, byte: u8) -> Bits {
  Bits { value: @literal_bits[byte], size: @literal_sizes[byte] }
}

pub inline fn Code.pixel(self, red: u8, green: u8, blue: u8) -> Bits {
  @literal(red).then(@literal(green)).then(@literal(blue))
}

// Writes some of 32 pixels. If their words are short, as in a soft edge, vectors join them in
// pairs.
pub inline fn Code.put_pixels(
  self,
  channels: [[u8; 32]; 3],
  first: Size,
  end: Size,
  edit writer: Writer,
  edit out: [u8],
) {
  require first <= end <= 32

  var values = [u32(0); 32], sizes = [u8(0); 32], spread = [u8(0); 32]
  for channel in 0..3 {
    var index = [u8(0); 32], words = [u16(0); 32]
    for k in 0..32 { index[k] = channels[channel][k] +% 32 }
    for k in 0..32 { spread[k] |= index[k] }
    for k in 0..32 {
      words[k] = u16(@near.low[index[k] & 63]) | (u16(@near.high[index[k] & 63]) << 8)
    }

    for k in 0..32 { values[k] |= u32(words[k]) <<% (sizes[k] & 31) }
    for k in 0..32 { sizes[k] = sizes[k] +% @near.sizes[index[k] & 63] }
  }

  if masks.bitmask_x32(k => (spread[k] > 63) | (sizes[k] > most_bits / 2)) != 0 {
    [red, green, blue] = channels
    for k in first..end { writer.put(edit out, @pixel(red[k], green[k], blue[k])) }
    return
  }

  for k in 0..32 {
    sizes[k] = if u8(k) -% u8(first) < u8(end - first) { sizes[k] } else { 0 }
  }

  for k in 0..32 {
    values[k] = if sizes[k] == 0 { 0 } else { values[k] }
  }

  var pairs = [u64(0); 16], pair_sizes = [u16(0); 16], first_sizes = [u16(0); 16]
  for k in 0..16 { first_sizes[k] = sizes[2 * k] }
  for k in 0..16 { pair_sizes[k] = first_sizes[k] +% u16(sizes[2 * k + 1]) }
  for k in 0..16 {
    pairs[k] = u64(values[2 * k]) | (u64(values[2 * k + 1]) << (first_sizes[k] & 31))
  }

  writer.put_sixteen(edit out, pairs, pair_sizes)
}

// Writes so many pixels of zeros.
pub inline fn Code.put_run(self, pixels: Size, edit writer: Writer, edit out: [u8]) {
  if pixels <= long_run { return writer.put(edit out, @short_runs[pixels]) }
  var long_count = (pixels - 1) / long_run
  writer.put(edit out, @short_runs[pixels - long_count * long_run])
  loop {
    count = min(long_count, @long_runs.size - 1)
    writer.put(edit out, @long_runs[count])
    long_count -= count
    if long_count == 0 { return }
  }
}
