import random
import ./ink { Ink, Stencil }
import ./picture { Sheet }
import ./plain
import ./samples

// Each pattern is one row of a stencil, in which # is solid and a digit is so many eighths.
fn row_print(patterns: [Str]) -> Print {
  stencils = patterns.map(pattern => Stencil {
    ink: Ink { color: [0, 0, 0], opacity: 255 },
    coverage: pattern.bytes.map(mark => match mark {
      '#' => u8(255)
      '.' => 0
      else => (mark - '0') * 32
    }),
  })

  Print { sheet: Sheet { width: patterns[0].size, height: 1 }, paper: samples.paper, stencils }
}

fn marked(plane: [u8]) -> List<Int> {
  List.filled_by(plane.size, pixel => pixel).filter(pixel => plane[pixel] != 0)
}

test "where two inks only meet, the first should grow under the second" {
  print = row_print([".####.....", ".....####."])
  found = find(print, [0, 1], 2)
  expect marked(found.marks) == [3, 4, 5, 6]
  expect marked(found.overlaps[0].marks) == [5, 6] and found.overlaps[0].under.keys() == [1]
  expect found.overlaps[1] == Overlap {}
  expect found.worst_slips[0] == WorstSlip { slip: Slip { right: -2, down: 0 }, gap_count: 2 }
  expect marked(find(print, [1, 0], 2).overlaps[1].marks) == [3, 4]
}

test "only the overlap that's missing is asked for" {
  print = row_print(["######....", "....######"])
  expect marked(find(print, [0, 1], 2).marks).is_empty()
  expect marked(find(print, [0, 1], 3).overlaps[0].marks) == [6]
}

test "a line of paper that the artist left is no gap" {
  expect marked(find(row_print(["####.....", ".....####"]), [0, 1], 3).marks).is_empty()
}

test "a blurred seam opens, but a slow fade doesn't" {
  expect marked(find(row_print(["###5...", "...3###"]), [0, 1], 1).marks) == [3, 4]

  // A slip of one pixel takes the middle of this one from three quarters covered to half.
  even = row_print(["###4...", "...4###"])
  expect marked(find(even, [0, 1], 1).marks).is_empty()
  expect marked(find(even, [0, 1], 2).marks) == [2, 4]

  expect marked(find(row_print(["#7654321.", ".1234567#"]), [0, 1], 1).marks).is_empty()
}

test "two inks that fade into bare paper at the same place are no seam" {
  expect marked(find(row_print(["###4...", "...4..."]), [0, 1], 2).marks).is_empty()
}

fn expect_plain_gaps(seed: u32, sheet: Sheet, stencil_count: Size, distance: Side) {
  var rng = random.new(seed)
  print = samples.any_print(edit rng, sheet, stencil_count)
  order = samples.any_order(edit rng, stencil_count)
  found = find(print, order, distance)
  expected = plain.gaps(print, order, distance)
  expect Set.of(marked(found.marks)) == Set.of(expected.map(gap => gap.pixel))
  for stencil in order {
    closing = expected.filter(gap => gap.growing == stencil)
    expect Set.of(marked(found.overlaps[stencil].marks)) == Set.of(closing.map(gap => gap.grow_at))
    expect found.overlaps[stencil].under == Set.of(closing.map(gap => gap.under))

    var counts = Map<Slip, Int>()
    for gap in expected {
      if gap.moving == stencil { counts.increment(Slip { right: gap.right, down: gap.down }) }
    }

    expect found.worst_slips[stencil]?.gap_count == counts.values().max()
    if found.worst_slips[stencil] is some(worst) {
      expect counts.get(worst.slip) == worst.gap_count
    }
  }
}

test "gaps and overlaps match the plain version" (seed: u32, width: u8, height: u8) {
  expect_plain_gaps(
    seed,
    Sheet { width: 1 + width % 12, height: 1 + height % 6 },
    2 + seed % 4,
    1 + seed % 3,
  )
}

test "they match it where tiles meet" {
  expect_plain_gaps(1, Sheet { width: tile_side + 3, height: tile_side + 2 }, 3, 2)
}

test "cutting the overlaps closes every gap between hard edges, and doesn't show" (seed: u32) {
  var rng = random.new(seed)
  var print = samples.any_print(edit rng, Sheet { width: 12, height: 8 }, 4)
  for edit stencil in print.stencils {
    stencil.ink.opacity = 255
    for edit value in stencil.coverage {
      value = if value == 0 { 0 } else { 255 }
    }
  }

  order = samples.any_order(edit rng, 4)
  var recut = copy print
  for stencil, overlap in find(print, order, 2).overlaps {
    for pixel in marked(overlap.marks) { recut.stencils[stencil].coverage[pixel] = 255 }
  }

  expect marked(find(recut, order, 2).marks).is_empty()
  expect recut.proof(order) == print.proof(order)
}
