// The plain version of what a gap is. Only claims use this module.
//
// A slip puts on each pixel the part of the stencil that belongs on another, its source. That opens
// a gap if the pixel is left with much less ink than there should be anywhere from it to its
// source. So an edge against bare paper merely moves, while an edge against another ink comes
// apart.
import ./bands { Print }
import ./slips { Slip }

// An ink with no opacity neither opens a gap nor closes one.
pub spec fn visible(print: Print, stencil: Int, x: Int, y: Int) -> u8 {
  if print.inks.get(stencil) is some(of) and of.opacity != 0 {
    print.coverage(stencil, x, y)
  } else {
    0
  }
}

// As in a proof, a soft edge covers its share of whatever paper is still bare.
pub spec fn joined(first: u8, second: u8) -> u8 {
  opaque

  claim result == (first * (255 - second) + 255 * second + 127) / 255
  claim result >= first and result >= second
  claim if first == 0 { result == second }
  claim if second == 0 { result == first }

  u8((first * (255 - second) + 255 * second + 127) / 255)
}

// The joint coverage of the stencils in `order`, apart from any that's `left_out`.
pub spec fn joint(print: Print, order: [Size], left_out: Size?, x: Int, y: Int) -> u8 {
  last = order.last() else return 0
  under = joint(print, order[..order.size - 1], left_out, x, y)
  if left_out == last { under } else { joined(under, visible(print, last, x, y)) }
}

// How much of a pixel is covered once one stencil has slipped.
pub spec fn printed(print: Print, order: [Size], moving: Size, slip: Slip, x: Int, y: Int) -> u8 {
  joined(visible(print, moving, x - slip.right, y - slip.down), joint(print, order, moving, x, y))
}

// How much should be covered, some steps back toward a pixel's source.
pub spec fn intended(print: Print, order: [Size], slip: Slip, steps: Int, x: Int, y: Int) -> u8 {
  joint(print, order, none, x - slip.after(steps).right, y - slip.after(steps).down)
}

// A gap is the loss of more than a quarter of solid coverage.
pub spec fn is_gap(print: Print, order: [Size], moving: Size, slip: Slip, x: Int, y: Int) -> Bool {
  opaque

  every steps in 0..slip.length() + 1 {
    intended(print, order, slip, steps, x, y) - printed(print, order, moving, slip, x, y) > 64
  }
}

// Whether some stencil opens a gap at a pixel, by some slip of up to `distance`.
pub spec fn can_open(print: Print, order: [Size], distance: Int, x: Int, y: Int) -> Bool {
  any moving in order {
    any slip: Slip {
      slip.length() > 0 and slip.is_within(distance) and is_gap(print, order, moving, slip, x, y)
    }
  }
}

// Whether a stencil other than this one inks a pixel.
pub spec fn has_other(print: Print, order: [Size], moving: Size, x: Int, y: Int) -> Bool {
  any other in order { other != moving and visible(print, other, x, y) != 0 }
}

// A gap is between two inks: the moving one should be on the pixel, and another on its source.
pub proof fn is_between_inks(
  print: Print,
  order: [Size],
  moving: Size,
  slip: Slip,
  x: Int,
  y: Int,
) {
  require is_gap(print, order, moving, slip, x, y), order.count_of(moving) <= 1

  (source_x, source_y) = (x - slip.right, y - slip.down)
  claim visible(print, moving, x, y) != 0 and has_other(print, order, moving, source_x, source_y)

  // Nor is either of the two pixels filled in.
  claim visible(print, moving, source_x, source_y) != 255
  claim every other in order { other == moving or visible(print, other, x, y) != 255 }
  claim slip.stays_on(print.sheet)

  both_ends(print, order, moving, slip, x, y)
  without_one(print, order, moving, x, y)
  without_one(print, order, moving, source_x, source_y)
}

pub proof fn both_ends(print: Print, order: [Size], moving: Size, slip: Slip, x: Int, y: Int) {
  require is_gap(print, order, moving, slip, x, y)

  least = printed(print, order, moving, slip, x, y) + 64
  claim joint(print, order, none, x, y) > least
    and joint(print, order, none, x - slip.right, y - slip.down) > least

  prove intended(print, order, slip, 0, x, y) > least
    and intended(print, order, slip, slip.length(), x, y) > least
}

proof fn without_one(print: Print, order: [Size], moving: Size, x: Int, y: Int) {
  require order.count_of(moving) <= 1

  (all, others, own) = (
    joint(print, order, none, x, y),
    joint(print, order, moving, x, y),
    visible(print, moving, x, y),
  )
  claim every other in order { other == moving or others >= visible(print, other, x, y) }
  claim if own == 0 { all == others }
  claim has_other(print, order, moving, x, y)
    or (others == 0 and all == if order.has(moving) { own } else { 0 })

  if order.last() is some(last) { without_one(print, order[..order.size - 1], moving, x, y) }
}

// Leaving out stencils that don't ink a pixel makes no difference to it.
pub proof fn only_inks_count(
  print: Print,
  order: [Size],
  kept: [Bool],
  left_out: Size?,
  x: Int,
  y: Int,
) {
  require every stencil in order {
    kept.get(stencil) == true or visible(print, stencil, x, y) == 0
  }

  claim joint(print, order.filter(stencil => kept.get(stencil) == true), left_out, x, y)
    == joint(print, order, left_out, x, y)

  if order.last() is some(last) {
    earlier = order[..order.size - 1]
    only_inks_count(print, earlier, kept, left_out, x, y)
  }
}
