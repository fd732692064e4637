import random
import system { FakeDisk }
import ./samples

with Fs, Disk, FileInfo, FileControl = FakeDisk.new()

fn streamed(file: [u8]) -> Decoded {
  io.save("scan.png", file)
  var stream = Stream(io.open("scan.png"))
  var rows = stream.read([])
  var whole = rows.decoded()
  for _ in rows_at_once..stream.header.sheet.height by rows_at_once {
    rows = stream.read(take rows.buffer)
    more = rows.decoded()
    for index, edit plane in whole.colors { plane.extend(more.colors[index]) }
    if edit whole.alpha is some(alpha) { alpha.extend(more.alpha else []) }
  }

  Decoded { ..whole, sheet: stream.header.sheet, resolution: stream.resolution() }
}

test "a scanner's file streams to what the whole reader gives" (seed: u32) {
  var rng = random.new(seed)
  sheet = Sheet { width: 32 + rng.below(9), height: 1 + rng.below(2 * rows_at_once + 2) }
  file = samples.any_scan(edit rng, sheet, [u8(8), 16][rng.below(2)], u8(2 * rng.below(4)))
  expect streamed(file) == png.decode(file)
}

test "so does one that's larger than the buffers" {
  var rng = random.new(1)
  file = samples.any_scan(edit rng, Sheet { width: 700, height: 2 * rows_at_once }, 8, 2)
  expect file.size > read_size and streamed(file) == png.decode(file)
}

test "so does its resolution, wherever that is in the file" {
  pixels = ("IDAT", samples.packed(List.filled(66, u8(1))))
  resolution = ("pHYs", copy samples.at_300_dpi[..])
  other = ("pHYs", List.filled(9, u8(1)))
  for chunks in [[resolution, pixels, other], [pixels, resolution, other]] {
    file = samples.png_file(32, 2, 8, 0, chunks)
    expect streamed(file).resolution == samples.at_300_dpi and streamed(file) == png.decode(file)
  }
}

test "a file that's cut short or changed anywhere is left to the whole reader" {
  pixels = samples.packed(List.filled(66, u8(1)))
  file = samples.png_file(32, 2, 8, 0, [("tEXt", [1]), ("IDAT", pixels), ("tIME", [2])])
  expect streamed(file) == png.decode(file)
  for at in 0..file.size {
    expect streamed(file[..at]) fails Unusual {}
    var changed = copy file
    changed[at] ^= 4
    expect streamed(changed) fails Unusual {}
  }
}

test "so is one with right checksums on its chunks, but more or less than plain pixels" {
  pixels = samples.packed(List.filled(66, u8(1)))
  cases: List<List<(Str, List<u8>)>> = [
    [],
    [("IDAT", [])],
    [("IDAT", pixels), ("tRNS", [0, 1])],
    [("IDAT", pixels), ("tEXt", []), ("IDAT", [0])],
    [("IDAT", pixels + [0])],
    [("IDAT", copy pixels[..pixels.size - 1])],
    [("IDAT", concat([pixels[..pixels.size - 1], [0]]))],
    [("IDAT", samples.packed(List.filled(65, u8(1))))],
    [("IDAT", samples.packed(List.filled(67, u8(1))))],
    [("IDAT", samples.packed(List.filled(66, u8(5))))],
  ]

  for chunks in cases {
    expect streamed(samples.png_file(32, 2, 8, 0, chunks)) fails Unusual {}
  }

  expect streamed(samples.png_file(0x7fff_ffff, 2, 16, 6, [("IDAT", pixels)])) fails Unusual {}
}
