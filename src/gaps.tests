import random
import ./ink { Ink }
import ./picture { Sheet }
import ./plain { Stencil }
import ./samples

// Each pattern is one row of a stencil, in which # is solid and a digit is so many eighths.
fn row_print(patterns: [Str]) -> plain.Print {
  stencils = patterns.map(pattern => Stencil {
    ink: Ink { color: [0, 0, 0], opacity: 255 },
    coverage: pattern.bytes.map(mark => match mark {
      '#' => u8(255)
      '.' => 0
      else => (mark - '0') * 32
    }),
  })

  plain.Print {
    sheet: Sheet { width: patterns[0].size, height: 1 },
    paper: samples.paper,
    stencils,
  }
}

fn find_in(print: plain.Print, order: [Size], distance: Side) -> Gaps {
  find(samples.banded(print), order, distance)
}

fn marked(marks: Marks, width: Side = 32) -> List<Int> { samples.marked(marks, width) }

test "where two inks only meet, the first should grow under the second" {
  print = row_print([".####.....", ".....####."])
  found = find_in(print, [0, 1], 2)
  expect marked(found.marks) == [3, 4, 5, 6]
  expect marked(found.overlaps[0].marks) == [5, 6] and found.overlaps[0].under.keys() == [1]
  expect marked(found.overlaps[1].marks).is_empty() and found.overlaps[1].under.is_empty()
  expect found.worst_slips[0] == WorstSlip { slip: Slip { right: -2, down: 0 }, gap_count: 2 }
  expect marked(find_in(print, [1, 0], 2).overlaps[1].marks) == [3, 4]
}

test "only the overlap that's missing is asked for" {
  print = row_print(["######....", "....######"])
  expect marked(find_in(print, [0, 1], 2).marks).is_empty()
  expect marked(find_in(print, [0, 1], 3).overlaps[0].marks) == [6]
}

test "a line of paper that the artist left is no gap" {
  expect marked(find_in(row_print(["####.....", ".....####"]), [0, 1], 3).marks).is_empty()
}

test "a blurred seam opens, but a slow fade doesn't" {
  expect marked(find_in(row_print(["###5...", "...3###"]), [0, 1], 1).marks) == [3, 4]

  // A slip of one pixel takes the middle of this one from three quarters covered to half.
  even = row_print(["###4...", "...4###"])
  expect marked(find_in(even, [0, 1], 1).marks).is_empty()
  expect marked(find_in(even, [0, 1], 2).marks) == [2, 4]

  expect marked(find_in(row_print(["#7654321.", ".1234567#"]), [0, 1], 1).marks).is_empty()
}

test "two inks that fade into bare paper at the same place are no seam" {
  expect marked(find_in(row_print(["###4...", "...4..."]), [0, 1], 2).marks).is_empty()
}

fn expect_plain_gaps(seed: u32, sheet: Sheet, stencil_count: Size, distance: Side) {
  var rng = random.new(seed)
  print = samples.any_print(edit rng, sheet, stencil_count)
  expect_plain_gaps_in(print, samples.any_order(edit rng, stencil_count), distance)
}

fn expect_plain_gaps_in(print: plain.Print, order: [Size], distance: Side) {
  sheet = print.sheet
  found = find_in(print, order, distance)
  expected = plain.gaps(print, order, distance)
  expect Set.of(marked(found.marks, sheet.width)) == Set.of(expected.map(gap => gap.pixel))
  for stencil in order {
    closing = expected.filter(gap => gap.growing == stencil)
    expect Set.of(marked(found.overlaps[stencil].marks, sheet.width))
      == Set.of(closing.map(gap => gap.grow_at))
    expect found.overlaps[stencil].under == Set.of(closing.map(gap => gap.under))

    var counts = Map<Slip, Int>()
    for gap in expected {
      if gap.moving == stencil { counts.increment(Slip { right: gap.right, down: gap.down }) }
    }

    expect found.worst_slips[stencil]?.gap_count == counts.values().max()
    if found.worst_slips[stencil] is some(worst) {
      expect counts.get(worst.slip) == worst.gap_count
    }
  }
}

test "gaps and overlaps match the plain version" (seed: u32, width: u8, height: u8) {
  expect_plain_gaps(
    seed,
    Sheet { width: 1 + width % 12, height: 1 + height % 6 },
    2 + seed % 4,
    1 + seed % 3,
  )
}

test "they match it where tiles meet" {
  expect_plain_gaps(1, Sheet { width: 67, height: 66 }, 3, 2)
}

test "they match it where fields meet at or near the end of a cell, a group or a band" (seed: u32) {
  var rng = random.new(seed)
  (width, height, distance) = [(2100, 1, 2), (3, 70, 3), (130, 1, 40), (128, 4, 2)][rng.below(4)]
  print = samples.any_print_with_seam(edit rng, Sheet { width, height }, 4)
  expect_plain_gaps_in(print, samples.any_order(edit rng, 4), distance)
}

test "cutting the overlaps closes every gap between hard edges, and doesn't show" (seed: u32) {
  var rng = random.new(seed)
  var print = samples.any_print(edit rng, Sheet { width: 12, height: 8 }, 4)
  for edit stencil in print.stencils {
    stencil.ink.opacity = 255
    for edit value in stencil.coverage {
      value = if value == 0 { 0 } else { 255 }
    }
  }

  order = samples.any_order(edit rng, 4)
  var recut = copy print
  for stencil, overlap in find_in(print, order, 2).overlaps {
    for pixel in marked(overlap.marks, 12) { recut.stencils[stencil].coverage[pixel] = 255 }
  }

  expect marked(find_in(recut, order, 2).marks).is_empty()
  expect recut.proof(order) == print.proof(order)
}

test "a search near a pixel finds all the overlaps within a slip of it, and no false ones" (
  seed: u32,
) {
  var rng = random.new(seed)
  (width, height, distance) = [(140, 3, 3), (200, 1, 20), (3, 140, 3), (1, 200, 40)][rng.below(4)]
  sheet = Sheet { width, height }
  (print, order) =
    (samples.banded(samples.any_print(edit rng, sheet, 3)), samples.any_order(edit rng, 3))
  (x, y) = (rng.below(width), rng.below(height))
  mark = Mark { place: bands.place_of(sheet, y, x / 32), pixels: u32(1) << (x % 32) }
  near = overlaps_near(print, order, distance, Marks.of(sheet, [mark]))
  for stencil, overlap in find(print, order, distance).overlaps {
    (all, found) = (marked(overlap.marks, width), Set.of(marked(near[stencil].marks, width)))
    expect Set.of(all).has_all(found)
    for pixel in all {
      expect found.has(pixel)
        or max((pixel % width - x).abs(), (pixel / width - y).abs()) > distance
    }
  }
}
