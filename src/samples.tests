// Prints and jobs for the tests of several modules.
import gzip
import random
import ./adler
import ./bands { Marks }
import ./ink { Ink }
import ./job { Job }
import ./margins { Margin }
import ./omissions { Contrast }
import ./picture { Color, Picture, Sheet }
import ./plain { Print, Stencil }
import ./png
import ./scans
import ./sequence { Rules }

pub fn any_color(edit rng: random.Rng) -> Color {
  [u8(rng.below(256)), u8(rng.below(256)), u8(rng.below(256))]
}

// Returns stretches of bare, solid and shaded pixels.
pub fn any_plane(edit rng: random.Rng, sheet: Sheet) -> List<u8> {
  var plane = List<u8>()
  bare_odds = 1 + rng.below(12)
  while plane.size < sheet.area() {
    kind = rng.below(3 + bare_odds)
    for _ in 0..=rng.below(6) {
      plane.push(if kind == 0 { u8(rng.below(256)) } else if kind < 3 { 255 } else { 0 })
    }
  }

  plane.truncate(sheet.area())
  plane
}

pub fn any_picture(edit rng: random.Rng, sheet: Sheet) -> Picture {
  red = any_plane(edit rng, sheet)
  green = any_plane(edit rng, sheet)
  Picture { sheet, channels: [red, green, any_plane(edit rng, sheet)] }
}

pub fn any_print(edit rng: random.Rng, sheet: Sheet, stencil_count: Size) -> Print {
  var stencils = List<Stencil>()
  for _ in 0..stencil_count {
    opacity = match rng.below(8) {
      0 => 0
      1 | 2 => 255
      else => rng.below(256)
    }

    ink = Ink { color: any_color(edit rng), opacity: u8(opacity) }
    stencils.push(Stencil { ink, coverage: any_plane(edit rng, sheet) })
  }

  Print { sheet, paper: any_color(edit rng), stencils }
}

// Returns a small sheet, which often has several groups in a row, or several bands.
pub fn any_sheet(edit rng: random.Rng) -> Sheet {
  match rng.below(4) {
    0 => Sheet { width: 2040 + rng.below(50), height: 1 + rng.below(2) }
    1 => Sheet { width: 1 + rng.below(40), height: 60 + rng.below(10) }
    else => Sheet { width: 1 + rng.below(300), height: 1 + rng.below(6) }
  }
}

// Returns a margin that leaves some of the sheet, which may be anywhere.
pub fn any_margin(edit rng: random.Rng, sheet: Sheet) -> Margin {
  xs = [0, 1].map(_ => rng.below(sheet.width)).sorted()
  ys = [0, 1].map(_ => rng.below(sheet.height)).sorted()
  Margin {
    top: ys[0],
    right: sheet.width - 1 - xs[1],
    bottom: sheet.height - 1 - ys[1],
    left: xs[0],
  }
}

pub fn any_contrast(edit rng: random.Rng) -> Contrast {
  [1, 64, 255, 1 + rng.below(255), 1 + rng.below(64)][rng.below(5)]
}

pub fn any_limit(edit rng: random.Rng) -> u8 {
  u8([0, 255, rng.below(256), rng.below(64)][rng.below(4)])
}

// A strip of white paper, with opaque red up to one column, and translucent blue between two
// others.
pub fn red_and_blue(red_last: Int, blue_first: Int, blue_last: Int) -> Print {
  sheet = Sheet { width: 40, height: 10 }
  stencils = [
    (Ink { color: [255, 0, 0], opacity: 255 }, 0, red_last),
    (Ink { color: [0, 0, 255], opacity: 204 }, blue_first, blue_last),
  ].map(((ink, first, last)) => Stencil {
    ink,
    coverage: List.filled_by(sheet.area(), pixel => {
      if first <= pixel % sheet.width <= last { u8(255) } else { 0 }
    }),
  })

  Print { sheet, paper: [255, 255, 255], stencils }
}

// Returns a print of a few rectangles, so that whole cells are blank, solid or shaded.
pub fn any_blocky_print(edit rng: random.Rng, sheet: Sheet, stencil_count: Size) -> Print {
  var print = any_print(edit rng, Sheet { width: 1, height: 1 }, stencil_count)
  print.sheet = sheet
  for edit stencil in print.stencils {
    stencil.coverage = List.filled(sheet.area(), 0)
    for _ in 0..rng.below(5) {
      grid = if rng.below(2) == 0 { 32 } else { 1 }
      xs = [0, 1]
        .map(_ => min(rng.below(sheet.width * 5 / 4 + 1).round_down(grid), sheet.width))
        .sorted()
      ys = [0, 1].map(_ => min(rng.below(sheet.height * 5 / 4), sheet.height - 1)).sorted()
      is_shaded = rng.below(4) == 0
      for y in ys[0]..=ys[1] {
        for x in xs[0]..xs[1] {
          stencil.coverage[y * sheet.width + x] = if is_shaded { u8(rng.below(256)) } else { 255 }
        }
      }
    }
  }

  print
}

// Returns a blocky print whose first two stencils are fields. They meet at or near the end of a
// band if the sheet is tall, and otherwise of a cell, which may also end a group.
pub fn any_print_with_seam(edit rng: random.Rng, sheet: Sheet, stencil_count: Size) -> Print {
  Sheet { width, height } = sheet
  var print = any_blocky_print(edit rng, sheet, stencil_count)
  edge = if height > width { width * 63 } else { width.round_down(32) - 32 }
  seam = edge + 3 * (rng.below(3) - 1)
  for pixel in 0..width * height {
    print.stencils[0].coverage[pixel] = if pixel < seam { 255 } else { 0 }
    print.stencils[1].coverage[pixel] = if pixel < seam { 0 } else { 255 }
  }

  print
}

// Returns the program's own form of a plain print.
pub fn banded(print: Print) -> bands.Print {
  strips = print.stencils.map(stencil => scans.to_strips(print.sheet, stencil.coverage))
  bands.Print(print.sheet, print.paper, print.stencils.map(stencil => stencil.ink), strips)
}

// Returns a job whose stencils are named by their numbers, from 0.
pub fn job_of(print: Print, sequences: [List<Size>] = []) -> Job {
  count = print.stencils.size
  Job {
    names: List.filled_by(count, stencil => "{stencil}"),
    resolutions: List.filled(count, none),
    print: banded(print),
    rules: Rules(count, sequences),
    slip: 1,
    contrast: omissions.default_contrast,
  }
}

// Lists the marked pixels of a sheet.
pub fn marked(marks: Marks, width: Int) -> List<Int> {
  var pixels = List<Int>()
  per_row = width.ceil_div(2048) * 64
  for band, listed in marks.bands {
    for mark in listed {
      first = (band * 63 + mark.place / per_row) * width + mark.place % per_row * 32
      for k in 0..32 {
        if (mark.pixels >> k) & 1 != 0 { pixels.push(first + k) }
      }
    }
  }

  pixels
}

pub fn any_order(edit rng: random.Rng, stencil_count: Size) -> List<Size> {
  var order: List<Size> = List.filled_by(stencil_count, i => i)
  rng.shuffle(edit order)
  order
}

// These may contradict each other.
pub fn any_sequences(edit rng: random.Rng, stencil_count: Size) -> List<List<Size>> {
  var sequences = List<List<Size>>()
  for _ in 0..rng.below(4) {
    var sequence = any_order(edit rng, stencil_count)
    sequence.truncate(2 + rng.below(2))
    sequences.push(sequence)
  }

  sequences
}

// Returns the zlib stream that Stet's own library makes.
pub fn packed(bytes: [u8]) -> List<u8> {
  var stream = List<u8>()
  gzip.Compressor.new(:zlib).compress_to(piece => stream.extend(piece), add => add(bytes))
  stream
}

// Checks that Stet's own library unpacks some DEFLATE data to these bytes.
pub fn expect_unpacks(stream: [u8], bytes: [u8]) {
  var checksum = adler.Adler {}, unpacker = gzip.Decompressor.new(:zlib, bytes.size)
  checksum.add(bytes)
  var input: List<u8>? = concat([[0x78, 1], stream, checksum.value().be_bytes()])
  var expected = List<u8>()
  while unpacker.next(() => input.take()) is some(piece) { expected.extend(piece) }
  expect bytes == expected
}

// Returns a file whose chunks have the right checksums, whatever else is wrong.
pub fn png_file(
  width: Int,
  height: Int,
  depth: u8,
  code: u8,
  chunks: [(Str, List<u8>)],
) -> List<u8> {
  var file = copy png.signature[..]
  sides = concat([u32(width).be_bytes(), u32(height).be_bytes()])
  png.add_chunk(edit file, "IHDR", sides + [depth, code, 0, 0, 0])
  for (kind, contents) in chunks { png.add_chunk(edit file, kind, contents) }
  png.add_chunk(edit file, "IEND", [])
  file
}

// Returns a file of grain, with any filters and with chunks of any size.
pub fn any_scan(edit rng: random.Rng, sheet: Sheet, depth: u8, code: u8) -> List<u8> {
  stride = 1 + sheet.width * [1, 0, 3, 0, 2, 0, 4][code] * depth / 8
  pixels = packed(List.filled_by(sheet.height * stride, _ => u8(rng.below(5))))
  chunk_size = 1 + pixels.size / (1 << rng.below(6))
  png_file(
    sheet.width,
    sheet.height,
    depth,
    code,
    pixels.chunks(chunk_size).map(piece => ("IDAT", copy piece)),
  )
}

pub fn encode(image: Picture) -> List<u8> {
  var rows = List<u8>()
  for y in 0..image.sheet.height { rows.extend(concat([[0], image.samples(y, 1)])) }
  png_file(image.sheet.width, image.sheet.height, 8, 2, [("IDAT", packed(rows))])
}

pub fn row_picture(colors: [Color]) -> Picture {
  Picture {
    sheet: Sheet { width: colors.size, height: 1 },
    channels: [
      colors.map(color => color[0]),
      colors.map(color => color[1]),
      colors.map(color => color[2]),
    ],
  }
}

// Returns the scan of a stencil that's open at each #, and so many eighths open at a digit.
pub fn row_scan(pattern: Str) -> List<u8> {
  grays = pattern.bytes.map(mark => match mark {
    '#' => u8(0)
    '.' => 255
    else => 255 - (mark - '0') * 32
  })

  encode(row_picture(grays.map(gray => [gray; 3])))
}

pub const at_300_dpi: png.Resolution = [0, 0, 0x2e, 0x23, 0, 0, 0x2e, 0x23, 1]

pub const paper: Color = [0xfa, 0xf0, 0xdc]
pub const sky: Color = [0, 0x80, 0xff]
pub const sun: Color = [0xff, 0, 0]
pub const hill: Color = [0, 0x60, 0]

pub const job_json = """
  \{
    "paper": "#faf0dc",
    "drawing": "drawing.png",
    "stencils": [
      \{"name": "sun", "scan": "sun.png", "color": "#FF0000", "opacity": 1},
      \{"name": "sky", "scan": "sky.png", "color": "#0080ff", "opacity": 1.0, "blank": 240},
      \{"name": "hill", "scan": "scans/hill.png", "color": "#006000", "opacity": 1.00, "solid": 9}
    ],
    "sequences": [["sky", "hill"]]
  }
  """

// Puts more fields, such as `"slip": 3, "contrast": 7`, into the text of a job.json.
pub fn with_fields(text: Str, fields: Str) -> Text {
  if fields.is_empty() { text } else { text.replace(`"paper"`, fields + `, "paper"`) }
}

// A job of one row. The sun is drawn over the sky, and the sky only just meets the hill.
pub fn job_files() -> List<(Text, List<u8>)> {
  [
    ("job/job.json", copy job_json.bytes),
    ("job/drawing.png", encode(row_picture([paper, sky, sun, sky, sky, hill, hill, paper]))),
    ("job/sun.png", row_scan("..#.....")),
    ("job/sky.png", row_scan(".####...")),
    ("job/scans/hill.png", row_scan(".....##.")),
  ]
}
