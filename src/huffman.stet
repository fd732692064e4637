// What reading and writing DEFLATE (RFC 1951) have in common.

pub const longest_code = 15
pub const end_of_block = 256
pub const longest_match = 258

// A block's header gives the sizes of its own code's words in this order.
pub const header_order: [u8; 19] = [
  16, 17, 18, 0, 8, 7, 9, 6, 10, 5, 11, 4, 12, 3, 13, 2, 14, 1, 15,
]

// A symbol stands for `base` plus the number in the `extra` bits after it.
pub data Span { base: u16, extra: u8 }

fn span_of(symbol: Int, per_size: Int, least: Int) -> Span {
  extra = max(symbol / per_size - 1, 0)
  Span { base: u16(least + ((symbol - extra * per_size) << extra)), extra: u8(extra) }
}

// These are for the symbols after `end_of_block`.
pub const length_spans: List<Span> =
  List.filled_by(28, symbol => span_of(symbol, 4, 3)) + [Span { base: longest_match, extra: 0 }]

pub const distance_spans: List<Span> = List.filled_by(30, symbol => span_of(symbol, 2, 1))

// A symbol and its word in a prefix code, with the word's first bit lowest.
pub data Word { symbol: u16, bits: u16, size: u8 }

// Where the words of each size begin in a list.
pub type Starts = [u16; longest_code + 2]

// Returns a code's words, shortest first, given the size of each symbol's, or 0 if it has none.
// Every string of bits has to mean just one thing, unless there's at most one word, of one bit.
pub fn words_for(sizes: [u8]) -> (List<Word>, Starts)? {
  var starts = [u16(0); longest_code + 2], space = 0
  for size in sizes {
    if size != 0 { starts[size + 1] += 1 }
  }

  for size in 1..=longest_code {
    space += Int(starts[size + 1]) << (longest_code - size)
    starts[size + 1] += starts[size]
  }

  count = Int(starts[longest_code + 1])
  if space != min(count, 2) << (longest_code - 1) { return none }

  var words = List.filled(count, Word { symbol: 0, bits: 0, size: 0 }), next = copy starts
  for symbol, size in sizes {
    if size == 0 { continue }
    words[next[size]] = Word { symbol: u16(symbol), bits: 0, size }
    next[size] += 1
  }

  var used = 0
  for edit word in words {
    word.bits = u16(used).reverse_bits()
    used += 1 << (16 - word.size)
  }

  (words, starts)
}
