// Why it's enough to try the first of the orders that swaps of independent neighbors connect.
part of search

spec fn can_swap(print: Print, rules: Rules, a: Size, b: Size) -> Bool {
  not rules.must_precede(a, b)
    and not rules.must_precede(b, a)
    and print.are_apart(a, b)
    and print.are_apart(b, a)
}

spec fn are_swappable(is_independent: [List<Bool>], print: Print, rules: Rules) -> Bool {
  is_independent.size == print.inks.size and every a, row in is_independent {
    row.size == print.inks.size and every b, flag in row {
      if flag { can_swap(print, rules, a, b) }
    }
  }
}

// Whether no stencil in an order could be moved back past a later one.
spec fn is_first(is_independent: [List<Bool>], order: [Size]) -> Bool {
  every at, stencil in order { not is_passed_over(is_independent, order[..at], stencil) }
}

// Adds a stencil to an order, and moves it back for as long as it's passed over.
spec fn moved_back(is_independent: [List<Bool>], order: [Size], stencil: Size) -> [Size] {
  claim result.size == order.size + 1

  if order.size == 0 or not is_passed_over(is_independent, order, stencil) {
    return order + [stencil]
  }

  moved_back(is_independent, order[..order.size - 1], stencil) + [order[order.size - 1]]
}

proof fn moves_to_first(is_independent: [List<Bool>], order: [Size], stencil: Size) {
  require is_first(is_independent, order),
    stencil < is_independent.size,
    every other in order { other < is_independent.size }

  moved = moved_back(is_independent, order, stencil)
  claim is_first(is_independent, moved)
  claim every other in 0..is_independent.size {
    if is_passed_over(is_independent, moved, other) {
      is_passed_over(is_independent, order, other)
        or (other < stencil and not is_passed_over(is_independent, order, stencil))
    }
  }

  if order.size > 0 and is_passed_over(is_independent, order, stencil) {
    moves_to_first(is_independent, order[..order.size - 1], stencil)
  }
}

spec fn have_the_same(order: [Size], other: [Size], count: Int) -> Bool {
  every stencil in 0..count { order.has(stencil) == other.has(stencil) }
}

proof fn moves_within_rules(forest: Forest, order: [Size], stencil: Size) {
  (is_independent, rules) = (forest.is_independent, forest.rules)

  require rules.begin_with(order), rules.may_follow(order, stencil)

  moved = moved_back(is_independent, order, stencil)
  claim rules.begin_with(moved) and have_the_same(moved, order + [stencil], rules.earlier.size)

  if order.size > 0 and is_passed_over(is_independent, order, stencil) {
    (earlier, last) = (order[..order.size - 1], order[order.size - 1])
    prove order == earlier + [last]
    sequence.begins_one_more(rules, earlier, last)
    moves_within_rules(forest, earlier, stencil)
    sequence.begins_one_more(rules, moved_back(is_independent, earlier, stencil), last)
  }
}

proof fn moves_unseen(forest: Forest, order: [Size], stencil: Size, x: Int, y: Int) {
  (is_independent, print) = (forest.is_independent, forest.print)

  require 0 <= x < print.sheet.width, 0 <= y < print.sheet.height

  moved = moved_back(is_independent, order, stencil)
  claim print.plain_color(moved, x, y)
    == print.dab(stencil, x, y).over(print.plain_color(order, x, y))

  layering.one_more(print, moved, x, y)
  if order.size > 0 and is_passed_over(is_independent, order, stencil) {
    (earlier, last) = (order[..order.size - 1], order[order.size - 1])
    prove can_swap(print, forest.rules, last, stencil)
    moves_unseen(forest, earlier, stencil, x, y)
  }
}

// The first of the orders that are connected to this one.
spec fn first_like(is_independent: [List<Bool>], order: [Size]) -> [Size] {
  claim result.size == order.size

  last = order.last() else return []
  moved_back(is_independent, first_like(is_independent, order[..order.size - 1]), last)
}

proof fn first_is_alike(forest: Forest, order: [Size]) {
  (is_independent, rules, print) = (forest.is_independent, forest.rules, forest.print)

  require rules.begin_with(order)

  first = first_like(is_independent, order)
  claim is_first(is_independent, first)
    and rules.begin_with(first)
    and have_the_same(first, order, rules.earlier.size)
  claim layering.print_alike(print, first, order)

  if order.last() is some(last) {
    earlier = order[..order.size - 1]
    first_is_alike(forest, earlier)
    moves_within_rules(forest, first_like(is_independent, earlier), last)
    moves_to_first(is_independent, first_like(is_independent, earlier), last)
    prove every y in 0..print.sheet.height {
      every x in 0..print.sheet.width {
        print.plain_color(first, x, y) == print.plain_color(order, x, y)
      }
    } by {
      moves_unseen(forest, first_like(is_independent, earlier), last, x, y)
      layering.one_more(print, order, x, y)
    }
  }
}

// Whether the search would come to an order, if nothing ruled it out.
spec fn Forest.is_tried(self, order: [Size]) -> Bool {
  order.size == @rules.earlier.size and @rules.permit(order) and is_first(@is_independent, order)
}

// Every permitted order prints just as one that's tried does.
proof fn first_is_tried(forest: Forest, order: [Size]) {
  require forest.rules.permit(order)

  first = first_like(forest.is_independent, order)
  claim forest.is_tried(first) and layering.print_alike(forest.print, first, order)

  sequence.beginnings(forest.rules, order)
  first_is_alike(forest, order)
  sequence.beginnings(forest.rules, first)
}

spec fn Forest.goes_on(self, start: [Size], order: [Size]) -> Bool {
  @is_tried(order) and start.is_prefix_of(order)
}

spec fn Forest.may_choose(self, start: [Size], stencil: Int) -> Bool {
  @rules.may_follow(start, stencil) and not is_passed_over(@is_independent, start, stencil)
}

spec fn Forest.goes_on_by_choice(self, start: [Size], order: [Size]) -> Bool {
  order == start or (order.get(start.size) is some(next) and @may_choose(start, next))
}

proof fn next_is_choice(forest: Forest, start: [Size], order: [Size]) {
  require forest.goes_on(start, order)
  claim forest.goes_on_by_choice(start, order)

  sequence.beginnings(forest.rules, order)
}

spec fn toll_in(trees: [OrderTree], first: Int, second: Int) -> Int {
  trees.sum(tree => tree.toll(first, second))
}

spec fn Forest.is_floor(self, floor: Int?, first: Size, second: Size) -> Bool {
  if floor is some(error) {
    error == @bound([]) + toll_in(@trees, first, second)
  } else {
    @rules.must_precede(second, first)
  }
}

spec fn Forest.are_floors_after(self, floors: [Int?], first: Size) -> Bool {
  floors.size == @rules.earlier.size
    and every second, floor in floors { @is_floor(floor, first, second) }
}

spec fn Forest.has_floors(self, floors: [List<Int?>]) -> Bool {
  floors.size == @rules.earlier.size
    and every first, row in floors { @are_floors_after(row, first) }
}

proof fn pays_tolls(trees: [OrderTree], rules: Rules, order: [Size], first: Size, second: Size) {
  require rules.begin_with(order + [first]), not (order + [first]).has(second)
  require every tree in trees { identical(tree.rules(), rules) }
  decreases trees.size
  claim trees.sum(tree => tree.bound([])) + toll_in(trees, first, second)
    <= trees.sum(tree => tree.bound(order + [first]))

  if trees.last() is some(last) {
    pays_tolls(trees[..trees.size - 1], rules, order, first, second)
    order_tree.pays_toll(last, order, first, second)
  }
}

// Whether no order on the list could have a pair with this floor, after this beginning.
spec fn is_too_high(floor: Int?, best: Shortlist, start: [Size]) -> Bool {
  if floor is some(error) { best.shuts_out(error, start) } else { true }
}

spec fn is_stuck(
  floors: [List<Int?>],
  left: [Size],
  is_waiting: [Bool],
  best: Shortlist,
  start: [Size],
) -> Bool {
  every first in left {
    is_waiting.get(first) == true or any second in left {
      second != first
        and floors.get(first) is some(row)
        and second < row.size
        and is_too_high(row[second], best, start)
    }
  }
}

// Whether what's left is yet to be placed, and a stencil only waits if it was passed over and is
// independent of all that have been played since.
spec fn Forest.is_playing_out(self, start: [Size], left: [Size], is_waiting: [Bool]) -> Bool {
  is_waiting.size == @rules.earlier.size
    and (every stencil in left { stencil < is_waiting.size and not start.has(stencil) })
    and every stencil, flag in is_waiting {
      if flag {
        is_passed_over(@is_independent, start, stencil) and every other in 0..is_waiting.size {
          start.has(other) or left.has(other) or are_independent(@is_independent, other, stencil)
        }
      }
    }
}

// Of the stencils that are left, the one that an order has first isn't waiting. So if it isn't free
// either, the list shuts that order out.
proof fn one_is_free(
  forest: Forest,
  floors: [List<Int?>],
  left: [Size],
  is_waiting: [Bool],
  best: Shortlist,
  start: [Size],
  order: [Size],
) {
  require forest.goes_on(start, order), forest.has_floors(floors), left.size > 0
  require forest.is_playing_out(start, left, is_waiting)
  require is_stuck(floors, left, is_waiting, best, start)
  claim best.shuts_out(forest.bound(order), order)

  sequence.beginnings(forest.rules, order)
  prove order.has(left[0])
  at = order.find_where(stencil => left.has(stencil)) else 0
  first = order[at]
  prove left.has(first) and start.size <= at
  if is_waiting[first] { could_come_first(forest, order, start.size, at, first) }

  prove every second in left {
    if second != first and is_too_high(floors[first][second], best, start) {
      best.shuts_out(forest.bound(order), order)
    }
  } by {
    meets_floor(forest, floors[first][second], best, start, order, at, second)
  }
}

// An order is shut out if it has one stencil before another, and their floor is too high.
proof fn meets_floor(
  forest: Forest,
  floor: Int?,
  best: Shortlist,
  start: [Size],
  order: [Size],
  at: Size,
  second: Size,
) {
  require forest.rules.begin_with(order), start.is_prefix_of(order), at < order.size
  require not order[..at + 1].has(second)
  require forest.is_floor(floor, order[at], second), is_too_high(floor, best, start)
  claim best.shuts_out(forest.bound(order), order)

  prove order[..at + 1] == order[..at] + [order[at]]

  pays_tolls(forest.trees, forest.rules, order[..at], order[at], second)
  never_falls(forest, order, at + 1)
}

// A stencil that's a choice after some that it's independent of was a choice before them too.
proof fn could_come_first(forest: Forest, order: [Size], from: Int, to: Int, stencil: Size) {
  require 0 <= from <= to <= order.size, forest.may_choose(order[..to], stencil)
  require every at in from..to { are_independent(forest.is_independent, order[at], stencil) }
  decreases to
  claim forest.may_choose(order[..from], stencil)

  if from < to { could_come_first(forest, order, from, to - 1, stencil) }
}
