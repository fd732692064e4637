import random

fn plain_guess(filter: u8, left: Int, above: Int, corner: Int) -> Int {
  paeth = [left, above, corner].min_by(near => (left + above - corner - near).abs()) else 0
  [0, left, above, (left + above) / 2, paeth][filter]
}

test "rows with any filters are restored, and nothing around them changes" (seed: u32) {
  var rng = random.new(seed)
  (size, step) = (32 + rng.below(1 << rng.below(9)), max(1, rng.below(12) - 3))
  spread = 2 << rng.below(8)
  clear = List.filled_by(lanes * (size + 1) + 2 * slack, _ => u8.wrap(250 + rng.below(spread)))
  var rows = copy clear, filters = [u8(0); lanes]
  for y, edit filter in filters {
    filter = u8(rng.below(5))
    for x in 0..size {
      at = slack + y * (size + 1) + 1 + x
      left = if x < step { 0 } else { clear[at - step] }
      above = if y == 0 { 0 } else { clear[at - size - 1] }
      corner = if x < step or y == 0 { 0 } else { clear[at - size - 1 - step] }
      rows[at] = u8.wrap(clear[at] - plain_guess(filter, left, above, corner))
    }
  }

  unfilter(edit rows, size, step, filters)
  expect rows == clear
}
