import random

fn expect_plain_sum(bytes: [u8], cut: Size) {
  var low = 1, high = 0, sum = Adler {}
  for byte in bytes {
    low = (low + byte) % 65_521
    high = (high + low) % 65_521
  }

  sum.add(bytes[..cut])
  sum.add(bytes[cut..])
  expect sum.value() == high * 65_536 + low
}

test "the sum matches the plain one, wherever its bytes are cut" (seed: u32) {
  var rng = random.new(seed)
  bytes = List.filled_by(rng.below(3000), _ => u8(rng.below(256)))
  expect_plain_sum(bytes, rng.below(bytes.size + 1))
}

test "the largest bytes overflow no lane" {
  expect_plain_sum(List.filled(2 * stretch_size + 700, 255), 1)
}
