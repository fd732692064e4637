import random
import ./samples

// Returns what Stet's own library packs, without zlib's header and checksum.
fn packed(bytes: [u8]) -> List<u8> {
  stream = samples.packed(bytes)
  copy stream[2..stream.size - 4]
}

// Unpacks at most about `limit` bytes, with `piece` more bytes of input and of room in each run.
fn unpacked(stream: [u8], limit: Size, piece: Size) -> List<u8> {
  input = concat([stream, List.filled(lookahead, u8(0))])
  var inflater = Inflater(), out = List.filled(limit + overshoot, u8(0))
  var bit: Size = 0, end: Size = 0
  for offered in piece..max(limit, input.size) + piece by piece {
    inflater.run(input.first_items(offered), edit bit, edit out, edit end, min(offered, limit))
  }

  if not inflater.is_finished() or bit.ceil_div(8) != stream.size { fail Damaged {} }
  copy out[..end]
}

// Returns grain with a few rare bytes, runs and repeats in it.
fn any_bytes(edit rng: random.Rng, size: Size) -> List<u8> {
  var bytes: List<u8> = [7]
  spread = 1 << rng.below(9)
  while bytes.size < size {
    match rng.below(200) {
      0 => {
        distance = 1 + rng.below(min(bytes.size, 1 << rng.below(16)))
        for _ in 0..rng.below(1 << rng.below(10)) { bytes.push(bytes[bytes.size - distance]) }
      }
      1 | 2 => bytes.push(u8(rng.below(256)))
      else => bytes.push(u8(rng.below(spread)))
    }
  }

  bytes
}

test "what the library packs is unpacked, in pieces of any size" (seed: u32) {
  var rng = random.new(seed)
  bytes = any_bytes(edit rng, rng.below(1 << rng.below(14)))
  expect unpacked(packed(bytes), bytes.size + 1, 1 + rng.below(3000)) == bytes
}

test "several blocks are unpacked, including stored ones" {
  var rng = random.new(1)
  noise = List.filled_by(150_000, _ => u8(rng.below(256)))
  bytes = noise + any_bytes(edit rng, 100_000)
  expect unpacked(packed(bytes), bytes.size + 1, 10_000) == bytes
}

test "a changed stream is refused, or else the library reads it the same way" (seed: u32) {
  var rng = random.new(seed)
  var stream = packed(any_bytes(edit rng, rng.below(2000)))
  stream[rng.below(min(stream.size, 1 << rng.below(12)))] ^= u8(1) << rng.below(8)
  bytes = unpacked(stream, 10_000, 10_000) catch _ { return }
  samples.expect_unpacks(stream, bytes)
}

test "a match can't start before the data, and a stored block's sizes have to agree" {
  expect unpacked([0x03, 0x02, 0x00], 100, 1000) fails Damaged {}
  expect unpacked([1, 1, 0, 0xfe, 0xff, 9], 100, 1000) == [9]
  expect unpacked([1, 1, 0, 0xff, 0xff, 9], 100, 1000) fails Damaged {}
}
