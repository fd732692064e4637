import random
import ./samples

test "the library unpacks pixels, runs and copies of their bits" (seed: u32) {
  var rng = random.new(seed), tally = Tally()
  for edit count in tally.counts { count += rng.below(1 << rng.below(1 + seed % 40)) }
  code = Code(tally)
  var out = List.filled(10_000, u8(0)), writer = Writer {}, expected = List<u8>()
  code.start(edit writer, edit out)
  expect writer.at < header_size

  // Where each piece starts, in bits and in unpacked bytes.
  var starts = List<(Int, Int)>()
  for _ in 0..30 {
    starts.push((writer.bit(), expected.size))
    if rng.below(2) == 0 {
      color = samples.any_color(edit rng)
      writer.put(edit out, code.pixel(color[0], color[1], color[2]))
      expected.extend(color)
    } else {
      pixels = long_run * rng.below(1 << rng.below(5)) + rng.below(1 << rng.below(8))
      code.put_run(pixels, edit writer, edit out)
      expected.grow_by(3 * pixels, 0)
    }
  }

  (bits, bytes) = (copy out, copy expected)
  for _ in 0..5 {
    ends = [0, 1].map(_ => starts[rng.below(starts.size)]).sorted()
    writer.copy_bits(edit out, bits, ends[0].0, ends[1].0)
    expected.extend(bytes[ends[0].1..ends[1].1])
  }

  writer.put(edit out, code.ending)
  samples.expect_unpacks(out[..writer.bit().ceil_div(8)], expected)
}
