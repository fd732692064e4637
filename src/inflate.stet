// Unpacks DEFLATE data a piece at a time, between buffers that the caller owns.
//
// A scanner's grain packs into short matches and literals in no pattern, so a branch between the
// two would often be mispredicted. Here one lookup gives a *step*, which is up to two literals and
// then a match that may be empty, and every step runs the same instructions.
import ./huffman { Starts, Word, distance_spans, end_of_block, length_spans, longest_code }

// No match reaches further back than this.
pub const window_size = 32_768

// `run` may write this far past its goal.
pub const overshoot = 320

// No block's header is longer than this.
pub const lookahead = 640

pub data Damaged {}

// Reads the bits of some bytes, lowest first. `at` counts bits.
type Bits { bytes: [u8], at: Size }

inline fn Bits.peek(self) -> u64 {
  if @at / 8 + 8 > @bytes.size { fail Damaged {} }
  @bytes.load_le64(@at / 8) >> (@at % 8)
}

inline fn Bits.read(edit self, count: u8) -> Int {
  value = @peek() & ((u64(1) << count) - 1)
  @at += count
  Int(value)
}

const quick_bits = 9

// `words` has the shortest first, and `starts` says where those of each size begin. `quick` has the
// position of the word that some bits begin with, or else of the first that they could.
type Code { words: List<Word>, starts: Starts, quick: [u16; 1 << quick_bits] }

fn Code.new(sizes: [u8]) -> Code {
  (words, starts) = huffman.words_for(sizes) else fail Damaged {}
  var quick = [u16(0); 1 << quick_bits]
  for size in 1..=quick_bits {
    quick.copy_items(0, 1 << (size - 1), 1 << (size - 1))
    for position in starts[size]..starts[size + 1] { quick[words[position].bits] = position }
  }

  for position in reverse starts[quick_bits + 1]..starts[longest_code + 1] {
    quick[words[position].bits % (1 << quick_bits)] = position
  }

  Code { words, starts, quick }
}

fn Code.of_size(self, size: Int) -> [Word] { @words[@starts[size]..@starts[size + 1]] }

inline fn Code.read(self, edit bits: Bits) -> Int {
  next = u16.wrap(bits.peek())
  var word = @words.get(@quick[next % (1 << quick_bits)]) else fail Damaged {}
  if word.size > quick_bits or @words.size == 1 { word = @find(next, word.size) }
  bits.at += word.size
  word.symbol
}

// Read from their first bits, the words of one size are consecutive numbers.
fn Code.find(self, next: u16, least_size: Int) -> Word {
  for size in least_size..=longest_code {
    words = @of_size(size)
    first = words.first() else continue
    rank = (Int(next.reverse_bits()) - first.bits.reverse_bits()) >> (16 - size)
    return words.get(rank) else continue
  }

  fail Damaged {}
}

const step_bits = 11
const longest_step = 16
const last_step_symbol = 267  // Its lengths are 15 and 16.

type BitCount = u8 where it < 32

// The bits from `extra_at` up to `size` are added to `distance`.
type Step {
  size: BitCount,
  extra_at: BitCount,
  literal_count: u8 where it <= 2,
  length: u8 where it <= longest_step,
  distance: u16,
  literals: u16,
}

// This overlaps itself, which sends it to the slow path.
const no_step = Step { size: 0, extra_at: 0, literal_count: 0, length: 1, distance: 0, literals: 0 }

// It copies nothing, but from far enough back that it doesn't wait for the latest stores.
const empty_step = Step { ..no_step, length: 0, distance: 512 }

type Steps = [Step; 1 << step_bits]

// Fills the table a bit at a time. A step replaces any shorter one that it begins with.
fn fill_steps(edit steps: Steps, symbols: Code, distances: Code) {
  // The steps that have room for another literal, with their bits, and where each size begins.
  var open: List<(u16, Step)> = [(0, empty_step)], starts = [0; step_bits + 2]
  open.reserve(1024)
  lengths = symbols.words[..symbols.starts[step_bits]].filter(
    word => end_of_block < word.symbol <= last_step_symbol
  )
  steps[0] = no_step
  for size in 1..=step_bits {
    starts[size] = open.size
    steps.copy_items(0, 1 << (size - 1), 1 << (size - 1))
    for word in lengths {
      length = length_spans[word.symbol - end_of_block - 1]
      used = word.size + length.extra
      if used >= size { continue }
      for far in distances.of_size(size - used) {
        distance = distance_spans.get(far.symbol) else continue
        for more in 0..u16(1) << length.extra {
          bits = word.bits | (more << word.size) | (far.bits << used)
          steps[bits] = Step {
            ..empty_step,
            size: u8(size) + distance.extra,
            extra_at: u8(size),
            length: u8(length.base + more),
            distance: distance.base,
          }

          open.push((bits, steps[bits]))
        }
      }
    }

    for word in symbols.words[..symbols.starts[size + 1]] {
      if word.symbol >= end_of_block { continue }
      for at in starts[size - word.size]..starts[size - word.size + 1] {
        (later_bits, later) = open[at]
        bits = word.bits | (later_bits << word.size)
        step = Step {
          ..later,
          size: later.size + word.size,
          extra_at: u8(size),
          literal_count: later.literal_count + 1,
          literals: (later.literals << 8) | word.symbol,
        }

        steps[bits] = step
        if later.literal_count == 0 { open.push((bits, step)) }
      }
    }
  }
}

// Takes steps until one needs the slow path or a buffer is near its end, and returns the new `end`.
simd fn take_steps(steps: Steps, edit from: Bits, edit out: [u8], start: Size) -> Size {
  input = from.bytes
  var at: Size = from.at / 8, end = start
  if at + 8 > input.size { return end }
  var bits = input.load_le64(at) >> (from.at % 8), count = u64(56 - from.at % 8)
  at += 7
  (last_at, last_end) = (input.size - 8, out.size - 64)
  while at <= last_at and end <= last_end {
    // A refill leaves 64 good bits, which is enough for two steps and the lookup after them.
    first = steps[Int(bits % (1 << step_bits))]
    bits |= input.load_le64(at) <<% Int(count & 63)
    at += Int((~count & 63) / 8)
    count |= 56
    if not take_step(first, edit bits, edit count, edit out, edit end) { break }
    second = steps[Int(bits % (1 << step_bits))]
    if not take_step(second, edit bits, edit count, edit out, edit end) { break }
  }

  from.at = 8 * at - Int(count)
  end
}

// Returns false, and does nothing, if the match overlaps itself or starts before `out` does.
inline fn take_step(
  step: Step,
  edit bits: u64,
  edit count: u64,
  edit out: [u8],
  edit end: Size,
) -> Bool {
  distance = Int(step.distance) + Int((bits & ((u64(1) << step.size) - 1)) >> step.extra_at)
  to = end + step.literal_count
  from = to - distance
  if distance < step.length or from < 0 { return false }
  bits >>= step.size
  count = count -% u64(step.size)
  out.store_le16(end, step.literals)
  copy_short(edit out, from, to)
  end = to + step.length
  true
}

inline fn copy_short(edit out: [u8], from: Size, to: Size) {
  var copied = [u8(0); longest_step]
  copied.copy_from(out[from..from + longest_step])
  out[to..to + longest_step].copy_from(copied)
}

type Codes { symbols: Code, distances: Code }

fn fixed_codes() -> Codes {
  sizes = List.filled_by(288, symbol => match symbol {
    144..=255 => u8(9)
    256..=279 => 7
    else => 8
  })

  Codes { symbols: Code(sizes), distances: Code([5; 32]) }
}

fn read_codes(edit bits: Bits) -> Codes {
  symbol_count = 257 + bits.read(5)
  distance_count = 1 + bits.read(5)
  if symbol_count > 286 or distance_count > 30 { fail Damaged {} }
  var header_sizes = [u8(0); 19]
  listed = 4 + bits.read(4)
  for symbol in huffman.header_order[..listed] { header_sizes[symbol] = u8(bits.read(3)) }
  header = Code(header_sizes)
  if header.words.size < 2 { fail Damaged {} }

  var sizes = List<u8>()
  sizes.reserve(symbol_count + distance_count)
  while sizes.size < symbol_count + distance_count {
    symbol = header.read(edit bits)
    match symbol {
      16 => sizes.grow_by(3 + bits.read(2), sizes.last() else fail Damaged {})
      17 => sizes.grow_by(3 + bits.read(3), 0)
      18 => sizes.grow_by(11 + bits.read(7), 0)
      else => sizes.push(u8(symbol))
    }
  }

  if sizes.size > symbol_count + distance_count or sizes[end_of_block] == 0 { fail Damaged {} }
  Codes { symbols: Code(sizes[..symbol_count]), distances: Code(sizes[symbol_count..]) }
}

// The slow path. It unpacks one symbol, and returns false if that ends the block.
inline fn Codes.unpack(self, edit bits: Bits, edit out: [u8], edit end: Size) -> Bool {
  symbol = @symbols.read(edit bits)
  if symbol == end_of_block { return false }
  if symbol < end_of_block {
    out[end] = u8(symbol)
    end += 1
    return true
  }

  long = length_spans.get(symbol - end_of_block - 1) else fail Damaged {}
  goal = end + long.base + bits.read(long.extra)
  far = distance_spans.get(@distances.read(edit bits)) else fail Damaged {}
  from = end - far.base - bits.read(far.extra)
  if from < 0 { fail Damaged {} }
  if goal - end <= min(end - from, longest_step) {
    copy_short(edit out, from, end)
    end = goal
  }

  while end < goal {
    size = min(end - from, goal - end)
    out.copy_items(from, end, size)
    end += size
  }

  true
}

// Unpacks until `end` reaches `goal` or the input runs low, and returns false if the block ends
// first.
simd fn Codes.unpack_to(
  self,
  steps: Steps,
  edit from: Bits,
  edit out: [u8],
  edit end: Size,
  goal: Size,
) -> Bool {
  input = from.bytes
  while end < goal and from.at / 8 + lookahead <= input.size {
    // This leaves enough input for the slow path.
    var bits = Bits { bytes: input[..input.size - 32], at: from.at }
    var at = take_steps(steps, edit bits, edit out[..goal], end)
    bits.bytes = input
    has_more = @unpack(edit bits, edit out, edit at)
    (from.at, end) = (bits.at, at)
    if not has_more { return false }
  }

  true
}

type Block = ended | stored(left: Size) | coded(Codes)

pub type Inflater { block: Block, is_last_block: Bool, steps: Steps }

pub fn Inflater.new() -> Inflater {
  Inflater { block: :ended, is_last_block: false, steps: [no_step; 1 << step_bits] }
}

pub fn Inflater.is_finished(self) -> Bool { @is_last_block and @block is :ended }

fn Inflater.start_block(edit self, edit bits: Bits) {
  @is_last_block = bits.read(1) == 1
  kind = bits.read(2)
  if kind == 3 { fail Damaged {} }
  if kind == 0 {
    bits.at = bits.at.round_up(8)
    size = bits.read(16)
    if size + bits.read(16) != 0xffff { fail Damaged {} }
    @block = :stored(size)
    return
  }

  codes = if kind == 1 { fixed_codes() } else { read_codes(edit bits) }
  fill_steps(edit @steps, codes.symbols, codes.distances)
  @block = :coded(codes)
}

// Unpacks `input` from its bit `bit` on, to `out` from `end` on, and advances both. It stops when
// `end` reaches `goal`, the data ends, or less than `lookahead` of the input is left. So the last
// input needs that much padding.
pub fn Inflater.run(
  edit self,
  input: [u8],
  edit bit: Size,
  edit out: [u8],
  edit end: Size,
  goal: Size,
) {
  require goal + overshoot <= out.size

  var bits = Bits { bytes: input, at: bit }
  while end < goal and bits.at / 8 + lookahead <= input.size and not @is_finished() {
    match @block {
      :ended => @start_block(edit bits)
      :stored(left) => {
        size = min(left, min(goal - end, input.size - bits.at / 8))
        out[end..end + size].copy_from(input[bits.at / 8..][..size])
        end += size
        bits.at += 8 * size
        @block = if size == left { :ended } else { :stored(left - size) }
      }
      :coded(codes) => {
        if not codes.unpack_to(@steps, edit bits, edit out, edit end, goal) { @block = :ended }
      }
    }
  }

  bit = bits.at
}
