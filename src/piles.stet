// Sorts a print's pixels by the stencils that ink them. A pixel's color depends only on the order
// of those, which are usually just a few of all the stencils.
import parallel
import ./ink { Print }

// The pixels are sorted a block at a time, so no run is longer than this.
pub const block_size = 1024

// Neighboring pixels, from `start` up to `end` in a plane.
pub data Run { start: Size, end: Size }

// All the pixels that are inked by exactly these stencils, which are listed in rising order.
pub data Pile { stencils: List<Size>, runs: List<Run> }

type RunsByStencils = Map<List<Size>, List<Run>>

// Marks each pixel that's inked while the next is not, or the other way round.
simd fn mark_ends(edit ends: [u8], coverage: [u8]) {
  require ends.size == coverage.size

  for i in 1..coverage.size {
    ends[i - 1] |= if (coverage[i - 1] == 0) != (coverage[i] == 0) { 1 } else { 0 }
  }
}

fn sort_block(print: Print, start: Size, edit found: RunsByStencils) {
  size = min(block_size, print.sheet.area() - start)
  var ends = [u8(0); block_size]
  for stencil in print.stencils {
    mark_ends(edit ends[..size], stencil.coverage[start..start + size])
  }

  ends[size - 1] = 1

  var at = 0, inking = List<Size>()
  while ends[at..size].find(1) is some(distance) {
    inking.clear()
    for index, stencil in print.stencils {
      if stencil.coverage[start + at] != 0 { inking.push(index) }
    }

    found.get_or_insert(inking, []).push(Run { start: start + at, end: start + at + distance + 1 })
    at += distance + 1
  }
}

// Every pixel is in exactly one of the piles. Bare paper is in the one with no stencils.
pub fn find(print: Print) -> List<Pile> {
  found = parallel.fold(
    print.sheet.area().ceil_div(block_size),
    16,
    RunsByStencils(),
    (edit part, block) => sort_block(print, block * block_size, edit part),
    (edit whole, take part) => {
      for stencils, runs in part { whole.get_or_insert(stencils, []).extend(runs) }
    },
  )

  var piles = List<Pile>()
  for stencils, runs in take found { piles.push(Pile { stencils, runs }) }
  piles
}
