import random
import ./samples

test "the library unpacks pixels, runs and copies of their bits" (seed: u32) {
  var rng = random.new(seed), tally = Tally()
  for edit count in tally.counts { count += rng.below(1 << rng.below(1 + seed % 40)) }
  code = Code(tally)
  var out = List.filled(50_000, u8(0)), writer = Writer {}, expected = List<u8>()
  code.start(edit writer, edit out)
  expect writer.at < header_size

  // Where each piece starts, in bits and in unpacked bytes.
  var starts = List<(Int, Int)>()
  for _ in 0..30 {
    starts.push((writer.bit(), expected.size))
    if rng.below(2) == 0 {
      var channels = [[u8(0); 32]; 3]
      spread = [1, 32, 33, 128][rng.below(4)]
      for edit channel in channels {
        for edit byte in channel { byte = u8.wrap(rng.below(2 * spread) - spread) }
      }

      ends = [rng.below(33), rng.below(33)].sorted()
      code.put_pixels(channels, ends[0], ends[1], edit writer, edit out)
      for k in ends[0]..ends[1] { expected.extend(channels.map(channel => channel[k])) }
    } else {
      pixels = long_run * rng.below(1 << rng.below(5)) + rng.below(1 << rng.below(8))
      code.put_run(pixels, edit writer, edit out)
      expected.grow_by(3 * pixels, 0)
    }
  }

  (bits, bytes) = (copy out, copy expected)
  for _ in 0..5 {
    ends = [0, 1].map(_ => starts[rng.below(starts.size)]).sorted()
    writer.copy_bits(edit out, bits, ends[0].0, ends[1].0)
    expected.extend(bytes[ends[0].1..ends[1].1])
  }

  writer.put(edit out, code.ending)
  samples.expect_unpacks(out[..writer.bit().ceil_div(8)], expected)
}
