// Adler-32, the checksum that ends a zlib stream.

pub const modulus = 65_521

// Sixteen rows of 32 bytes can't overflow 16-bit lanes, and 64 KB can't overflow 32-bit ones.
const block_size = 16 * 32
const stretch_size = 65_536

pub data Adler { low: Int = 1, high: Int = 0 }

pub fn Adler.value(self) -> u32 { u32(@high * 65_536 + @low) }

pub simd fn Adler.add(edit self, bytes: [u8]) {
  for stretch in bytes.chunks(stretch_size) {
    var sums = [u32(0); 32], weighted = [u32(0); 32], at: Size = 0
    while at + block_size <= stretch.size {
      var block_sums = [u16(0); 32], block_weighted = [u16(0); 32]
      block = stretch[at..at + block_size]
      for row in 0..16 {
        for k in 0..32 {
          block_sums[k] = block_sums[k] +% u16(block[32 * row + k])
          block_weighted[k] = block_weighted[k] +% block_sums[k]
        }
      }

      for k in 0..32 {
        weighted[k] = weighted[k] +% (sums[k] *% 16) +% u32(block_weighted[k])
        sums[k] = sums[k] +% u32(block_sums[k])
      }

      at += block_size
    }

    var low = @low, high = @high + @low * at
    for k in 0..32 {
      low += sums[k]
      high += 32 * Int(weighted[k]) - k * sums[k]
    }

    for byte in stretch[at..] {
      low += byte
      high += low
    }

    (@low, @high) = (low % modulus, high % modulus)
  }
}

// The sum of some bytes, and of each byte times its position. Either may be off by the modulus.
pub data Sums { plain: Int = 0, weighted: Int = 0 }

// Adds the sums of a part that starts at `offset`.
pub inline fn Sums.add(edit self, offset: Size, part: Sums) {
  @plain = (@plain + part.plain) % modulus
  @weighted = (@weighted + offset % modulus * part.plain + part.weighted) % modulus
}

// Adds `size` bytes that have these sums.
pub fn Adler.add_sums(edit self, size: Size, sums: Sums) {
  @low = (@low + sums.plain).floor_mod(modulus)
  @high = (@high + size % modulus * @low - sums.weighted).floor_mod(modulus)
}
