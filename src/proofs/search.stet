// Why the search's positions are right.
part of search

// Whether these are all the trees that a stencil is in, each once, with its member.
spec fn are_trees_of(listed: [(Size, Size)], trees: [OrderTree], stencil: Int) -> Bool {
  (every j, (index, member) in listed {
    index < trees.size
      and trees[index].stencils.get(member) == stencil
      and every i in 0..j { listed[i].0 < index }
  })
    and every index, tree in trees {
      if tree.stencils.has(stencil) {
        any entry in listed { entry.0 == index }
      }
    }
}

// Whether placing a stencil next would only repeat an earlier order, since it could be moved back
// past a later one.
spec fn is_passed_over(is_independent: [List<Bool>], order: [Size], stencil: Int) -> Bool {
  last = order.last() else return false
  are_independent(is_independent, last, stencil)
    and (stencil < last or is_passed_over(is_independent, order[..order.size - 1], stencil))
}

spec fn are_independent(is_independent: [List<Bool>], a: Int, b: Int) -> Bool {
  is_independent.get(a) is some(row) and row.get(b) == true
}

spec fn rise_in(trees: [OrderTree], order: [Size], stencil: Int) -> Int {
  trees.sum(tree => tree.rise(order, stencil))
}

// Whether a position is what follows from the beginning of an order.
spec fn Overlaps.is_after(self, position: Position, order: [Size]) -> Bool {
  position.least_error == @bound(order)
    and position.reached.size == @trees.size
    and position.rises.size == @trees_of.size
    and position.is_passed_over.size == @trees_of.size
    and (every index, tree in @trees { tree.is_at(position.reached[index], order) })
    and (every stencil, rise in position.rises { rise == rise_in(@trees, order, stencil) })
    and every stencil, flag in position.is_passed_over {
      flag == is_passed_over(@is_independent, order, stencil)
    }
}

// Each stencil adds its rise to the bound, and that's never negative.
proof fn steps(trees: [OrderTree], rules: Rules, order: [Size], stencil: Size) {
  require rules.begin_with(order + [stencil]),
    every tree in trees { identical(tree.rules(), rules) }
  decreases trees.size
  claim rise_in(trees, order, stencil) >= 0
  claim trees.sum(tree => tree.bound(order + [stencil]))
    == trees.sum(tree => tree.bound(order)) + rise_in(trees, order, stencil)

  if trees.last() is some(last) {
    steps(trees[..trees.size - 1], rules, order, stencil)
    order_tree.steps(last, order, stencil)
  }
}

proof fn rises_by(overlaps: Overlaps, position: Position, order: [Size], stencil: Size) {
  require overlaps.is_after(position, order), overlaps.rules.begin_with(order + [stencil])
  claim position.rises.get(stencil) == overlaps.bound(order + [stencil]) - position.least_error

  sequence.begins_one_more(overlaps.rules, order, stencil)
  steps(overlaps.trees, overlaps.rules, order, stencil)
}

// Whether the first `count` trees have gone on by a stencil, and the others are yet to.
spec fn Overlaps.has_moved(
  self,
  reached: [Size],
  rises: [Int],
  order: [Size],
  stencil: Size,
  count: Int,
) -> Bool {
  0 <= count <= @trees.size
    and reached.size == @trees.size
    and rises.size == @trees_of.size
    and (every index, tree in @trees {
      tree.is_at(reached[index], if index < count { order + [stencil] } else { order })
    })
    and every other, rise in rises {
      rise
        == rise_in(@trees[..count], order + [stencil], other)
          + rise_in(@trees[count..], order, other)
    }
}

proof fn moves_one(
  overlaps: Overlaps,
  earlier: [Size],
  earlier_rises: [Int],
  reached: [Size],
  rises: [Int],
  order: [Size],
  stencil: Size,
  index: Size,
) {
  require index < overlaps.trees.size,
    overlaps.has_moved(earlier, earlier_rises, order, stencil, index)
  require reached.size == earlier.size,
    every other, at in reached { other == index or at == earlier[other] }
  require overlaps.trees[index].is_at(reached[index], order + [stencil]),
    rises.size == earlier_rises.size
  require every other, rise in rises {
    tree = overlaps.trees[index]
    rise == earlier_rises[other] + tree.rise(order + [stencil], other) - tree.rise(order, other)
  }

  claim overlaps.has_moved(reached, rises, order, stencil, index + 1)

  prove overlaps.trees[..index + 1] == overlaps.trees[..index] + [overlaps.trees[index]]
  prove overlaps.trees[index..] == [overlaps.trees[index]] + overlaps.trees[index + 1..]
}

// The trees that a stencil isn't in needn't do anything.
proof fn moves_past(
  overlaps: Overlaps,
  reached: [Size],
  rises: [Int],
  order: [Size],
  stencil: Size,
  from: Int,
  to: Int,
) {
  require overlaps.has_moved(reached, rises, order, stencil, from),
    from <= to <= overlaps.trees.size
  require overlaps.rules.begin_with(order + [stencil])
  require every index in from..to { not overlaps.trees[index].stencils.has(stencil) }
  decreases to - from
  claim overlaps.has_moved(reached, rises, order, stencil, to)

  if from < to {
    order_tree.passes(overlaps.trees[from], reached[from], order, stencil)
    moves_one(overlaps, reached, rises, reached, rises, order, stencil, from)
    moves_past(overlaps, reached, rises, order, stencil, from + 1, to)
  }
}
