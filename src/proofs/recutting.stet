// Why extending a stencil on its terms keeps the rules of a recut.
part of recutting

// Stencils that have the same coverage at a pixel print it alike.
proof fn same_dabs(print: Print, other: Print, order: [Size], stencil: Size, x: Int, y: Int) {
  require is_like(print, other)
  require every next in 0..print.inks.size {
    next == stencil or print.coverage(next, x, y) == other.coverage(next, x, y)
  }

  claim dabs_with(print, order, stencil, 255, x, y) == dabs_with(other, order, stencil, 255, x, y)
  claim order.map(next => print.dab(next, x, y))
    == dabs_with(other, order, stencil, print.coverage(stencil, x, y), x, y)
  claim order.map(next => other.dab(next, x, y))
    == dabs_with(other, order, stencil, other.coverage(stencil, x, y), x, y)
}

proof fn does_no_harm(
  terms: Terms,
  print: Print,
  before: Print,
  stencil: Size,
  suggested: Marks,
  is_fixed: [Bool],
) {
  (original, order, limit) = (terms.original, terms.order, terms.limit)

  require is_like(print, original),
    is_like(before, original),
    is_fixed.get(stencil) == false,
    stencil < print.inks.size
  require terms.has_extended(print, before, stencil, suggested, print.bands.size)
  require only_adds_ink(before, original, is_fixed), prints_close(before, original, order, limit)

  claim only_adds_ink(print, original, is_fixed) and prints_close(print, original, order, limit)

  prove every y in 0..original.sheet.height {
    every x in 0..original.sheet.width {
      is_close(print.plain_color(order, x, y), original.plain_color(order, x, y), limit)
    }
  } by {
    same_dabs(print, before, order, stencil, x, y)
  }
}
