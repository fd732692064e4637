// When two orders print the same. Only claims use this module.
import ./bands { Print }
import ./sequence { comes_before, is_order_of, turn_of }

// Whether two orders give every pixel the same color.
pub spec fn print_alike(print: Print, order: [Size], other: [Size]) -> Bool {
  every y in 0..print.sheet.height {
    every x in 0..print.sheet.width {
      print.plain_color(order, x, y) == print.plain_color(other, x, y)
    }
  }
}

// Whether no two stencils that both ink a pixel come one way round in one order, and the other way
// round in the other.
pub spec fn layer_alike(print: Print, order: [Size], other: [Size], x: Int, y: Int) -> Bool {
  every a in 0..print.inks.size {
    every b in 0..print.inks.size {
      if comes_before(order, a, b) and comes_before(other, b, a) {
        print.coverage(a, x, y) == 0 or print.coverage(b, x, y) == 0
      }
    }
  }
}

pub proof fn same_color(print: Print, order: [Size], other: [Size], x: Int, y: Int) {
  require is_order_of(order, print.inks.size), is_order_of(other, print.inks.size)
  require layer_alike(print, order, other, x, y)
  claim print.plain_color(order, x, y) == print.plain_color(other, x, y)

  sequence.turns_are_positions(order, print.inks.size)
  same_so_far(print, order, other, x, y, order.size, other.size)
}

// It's the same after any two beginnings that have the same inks.
proof fn same_so_far(print: Print, order: [Size], other: [Size], x: Int, y: Int, i: Int, j: Int) {
  require 0 <= i <= order.size, 0 <= j <= other.size, layer_alike(print, order, other, x, y)
  require every at, stencil in order { turn_of(order, stencil) == at }
  require every at, stencil in other { turn_of(other, stencil) == at }
  require every stencil in 0..print.inks.size {
    print.coverage(stencil, x, y) == 0
      or (turn_of(order, stencil) < i) == (turn_of(other, stencil) < j)
  }

  decreases i + j
  claim print.plain_color(order[..i], x, y) == print.plain_color(other[..j], x, y)

  if i > 0 { one_more(print, order[..i], x, y) }
  if i > 0 and print.coverage(order[i - 1], x, y) == 0 {
    same_so_far(print, order, other, x, y, i - 1, j)
  } else if j > 0 and print.coverage(other[j - 1], x, y) == 0 {
    same_so_far(print, order, other, x, y, i, j - 1)
  } else if i > 0 or j > 0 {
    same_so_far(print, order, other, x, y, i - 1, j - 1)
  }
}

pub proof fn one_more(print: Print, order: [Size], x: Int, y: Int) {
  require order.size > 0

  (earlier, last) = (order[..order.size - 1], print.dab(order[order.size - 1], x, y))
  claim print.plain_color(order, x, y) == last.over(print.plain_color(earlier, x, y))

  dabs = earlier.map(stencil => print.dab(stencil, x, y))
  prove order.map(stencil => print.dab(stencil, x, y)) == dabs + [last]
}
