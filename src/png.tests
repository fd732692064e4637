import random
import ./samples

// These were written by another encoder, test/png/make.py, which has the same formula.
const files = embed "../test/png/"
const gray_file: [u8] = embed "../test/png/0-8-0.png"

fn stored_samples(pixel: Int, count: Int, depth: Int) -> List<Int> {
  (x, y) = (pixel % 11, pixel / 11)
  List.filled_by(count, index => (x * x * 4099 + y * 9173 + index * 20_011) % (1 << depth))
}

// Returns a pixel's colors, and then its alpha.
fn expected_pixel(pixel: Int, code: Int, depth: Int) -> List<u8> {
  count = [1, 0, 3, 1, 2, 0, 4][code]
  stored = stored_samples(pixel, count, depth)
  if code == 3 {
    return [u8(stored[0]), u8(255 - stored[0]), 7, if stored[0] == 0 { 9 } else { 255 }]
  }

  var values = stored.map(value => {
    u8((F64(value) * 255.0 / F64((1 << depth) - 1)).round().to_int() else panic("it's a byte"))
  })

  if code < 4 {
    values.push(if stored == stored_samples(0, count, depth) { 0 } else { 255 })
  }

  values
}

test "every color type, depth and filter is read, interlaced or not" {
  var files_read = 0
  for (name, bytes) in files {
    stem = name.strip_suffix(".png") else continue
    numbers = stem.split('-').filter_map(part => part.to_int())
    decoded = decode(bytes)
    expect decoded.sheet == Sheet { width: 11, height: 9 }
    alpha = decoded.alpha else panic("each of the files has transparency")
    for pixel in 0..99 {
      expect decoded.colors.map(plane => plane[pixel]) + [alpha[pixel]]
        == expected_pixel(pixel, numbers[0], numbers[1])
    }

    files_read += 1
  }

  expect files_read == 12
}

test "a file that's cut short or changed anywhere is refused" {
  for at in 0..gray_file.size {
    expect decode(gray_file[..at]) fails :not_png | :truncated
    var changed = copy gray_file
    changed[at] ^= 4
    expect decode(changed) fails :not_png | :truncated | :bad_checksum
  }
}

test "a picture that's written reads back the same" (seed: u32) {
  var rng = random.new(seed)
  sheet = Sheet { width: 1 + rng.below(50), height: 1 + rng.below(4) }
  image = samples.any_picture(edit rng, sheet)
  expect decode(samples.encode(image))
    == Decoded { sheet, colors: copy image.channels[..], alpha: none }
}

// Returns a square picture's file, whose checksums are right whatever else is wrong.
fn forged(side: u32, depth: u8, code: u8, rows: [u8], extra: [(Str, List<u8>)] = []) -> List<u8> {
  chunks = extra.list() + [("IDAT", samples.packed(rows))]
  samples.png_file(side, side, depth, code, chunks)
}

test "a file that breaks the format's rules is refused" {
  expect decode(forged(1, 8, 0, [0, 77])).colors == [[77]]
  expect decode(forged(0, 8, 0, [])) fails :bad_header
  expect decode(forged(1, each(0, 3, 32), 0, [0, 0])) fails :bad_header
  expect decode(forged(1, 8, 5, [0, 0])) fails :bad_header
  expect decode(forged(1, 8, 0, [5, 0])) fails :bad_pixels
  expect decode(forged(1, 8, 0, [0])) fails :bad_pixels
  expect decode(forged(1, 8, 0, [0, 0, 0])) fails :bad_pixels
  expect decode(forged(each(1_000_000, 0x7fff_ffff), 16, 6, [0, 0])) fails :bad_pixels
  expect decode(forged(1, 8, 3, [0, 0])) fails :bad_palette
  expect decode(forged(1, 8, 3, [0, 1], [("PLTE", [1, 2, 3])])) fails :bad_palette
  expect decode(forged(1, 8, 0, [0, 1], [("tRNS", [1])])) fails :bad_palette
}

test "a file's resolution is its first, and one that's cut short is ignored" {
  (whole, other) = (copy samples.at_300_dpi[..], List.filled(9, u8(1)))
  (given, expected): (List<List<u8>>, Resolution?) = each(
    ([], none),
    ([whole], samples.at_300_dpi),
    ([whole, other], samples.at_300_dpi),
    ([copy whole[..8]], none),
  )

  var chunks: List<(Str, List<u8>)> = given.map(contents => ("pHYs", contents))
  chunks.push(("IDAT", samples.packed([0, 0])))
  expect decode(samples.png_file(1, 1, 8, 0, chunks)).resolution == expected
}
