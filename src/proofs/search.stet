// Why the search's positions are right, and why it rules out no order that belongs on its list.
part of search

// Whether these are all the trees that a stencil is in, each once, with its member.
spec fn are_trees_of(listed: [(Size, Size)], trees: [OrderTree], stencil: Int) -> Bool {
  (every j, (index, member) in listed {
    index < trees.size
      and trees[index].stencils.get(member) == stencil
      and every i in 0..j { listed[i].0 < index }
  })
    and every index, tree in trees {
      if tree.stencils.has(stencil) {
        any entry in listed { entry.0 == index }
      }
    }
}

// Whether placing a stencil next would only repeat an earlier order, since it could be moved back
// past a later one.
spec fn is_passed_over(is_independent: [List<Bool>], order: [Size], stencil: Int) -> Bool {
  last = order.last() else return false
  are_independent(is_independent, last, stencil)
    and (stencil < last or is_passed_over(is_independent, order[..order.size - 1], stencil))
}

spec fn are_independent(is_independent: [List<Bool>], a: Int, b: Int) -> Bool {
  is_independent.get(a) is some(row) and row.get(b) == true
}

spec fn rise_in(trees: [OrderTree], order: [Size], stencil: Int) -> Int {
  trees.sum(tree => tree.rise(order, stencil))
}

// Whether a position is what follows from the beginning of an order.
spec fn Forest.is_after(self, position: Position, order: [Size]) -> Bool {
  position.least_error == @bound(order)
    and position.reached.size == @trees.size
    and position.rises.size == @trees_of.size
    and position.is_passed_over.size == @trees_of.size
    and (every index, tree in @trees { tree.is_at(position.reached[index], order) })
    and (every stencil, rise in position.rises { rise == rise_in(@trees, order, stencil) })
    and every stencil, flag in position.is_passed_over {
      flag == is_passed_over(@is_independent, order, stencil)
    }
}

// Each stencil adds its rise to the bound, and that's never negative.
proof fn steps(trees: [OrderTree], rules: Rules, order: [Size], stencil: Size) {
  require rules.begin_with(order + [stencil]),
    every tree in trees { identical(tree.rules(), rules) }
  decreases trees.size
  claim rise_in(trees, order, stencil) >= 0
  claim trees.sum(tree => tree.bound(order + [stencil]))
    == trees.sum(tree => tree.bound(order)) + rise_in(trees, order, stencil)

  if trees.last() is some(last) {
    steps(trees[..trees.size - 1], rules, order, stencil)
    order_tree.steps(last, order, stencil)
  }
}

proof fn rises_by(forest: Forest, position: Position, order: [Size], stencil: Size) {
  require forest.is_after(position, order), forest.rules.begin_with(order + [stencil])
  claim position.rises.get(stencil) == forest.bound(order + [stencil]) - position.least_error

  sequence.begins_one_more(forest.rules, order, stencil)
  steps(forest.trees, forest.rules, order, stencil)
}

// Whether the first `count` trees have gone on by a stencil, and the others are yet to.
spec fn Forest.has_moved(
  self,
  reached: [Size],
  rises: [Int],
  order: [Size],
  stencil: Size,
  count: Int,
) -> Bool {
  0 <= count <= @trees.size
    and reached.size == @trees.size
    and rises.size == @trees_of.size
    and (every index, tree in @trees {
      tree.is_at(reached[index], if index < count { order + [stencil] } else { order })
    })
    and every other, rise in rises {
      rise
        == rise_in(@trees[..count], order + [stencil], other)
          + rise_in(@trees[count..], order, other)
    }
}

proof fn moves_one(
  forest: Forest,
  earlier: [Size],
  earlier_rises: [Int],
  reached: [Size],
  rises: [Int],
  order: [Size],
  stencil: Size,
  index: Size,
) {
  require index < forest.trees.size, forest.has_moved(earlier, earlier_rises, order, stencil, index)
  require reached.size == earlier.size,
    every other, at in reached { other == index or at == earlier[other] }
  require forest.trees[index].is_at(reached[index], order + [stencil]),
    rises.size == earlier_rises.size
  require every other, rise in rises {
    tree = forest.trees[index]
    rise == earlier_rises[other] + tree.rise(order + [stencil], other) - tree.rise(order, other)
  }

  claim forest.has_moved(reached, rises, order, stencil, index + 1)

  prove forest.trees[..index + 1] == forest.trees[..index] + [forest.trees[index]]
}

// The trees that a stencil isn't in needn't do anything.
proof fn moves_past(
  forest: Forest,
  reached: [Size],
  rises: [Int],
  order: [Size],
  stencil: Size,
  from: Int,
  to: Int,
) {
  require forest.has_moved(reached, rises, order, stencil, from), from <= to <= forest.trees.size
  require forest.rules.begin_with(order + [stencil])
  require every index in from..to { not forest.trees[index].stencils.has(stencil) }
  decreases to - from
  claim forest.has_moved(reached, rises, order, stencil, to)

  if from < to {
    moves_one(forest, reached, rises, reached, rises, order, stencil, from)
    moves_past(forest, reached, rises, order, stencil, from + 1, to)
  }
}

spec fn are_of(waiting: [Deferred], print: Print) -> Bool {
  every next in waiting { identical(next.print, print) }
}

spec fn is_tree_for(tree: OrderTree, rules: Rules, next: Deferred) -> Bool {
  identical(tree.rules(), rules) and every order: List<Size> {
    if rules.permit(order) { tree.bound(order) == next.error(order) }
  }
}

spec fn is_choice(position: Position, draft: Draft, stencil: Int) -> Bool {
  position.is_passed_over.get(stencil) == false and draft.rules.may_follow(draft.order, stencil)
}

spec fn is_ahead(proposal: Proposal, error: Int, order: [Size]) -> Bool {
  proposal.error < error or (proposal.error == error and proposal.order[..] < order)
}

spec fn is_behind(bar: Proposal?, error: Int, order: [Size]) -> Bool {
  bar is some(best) and is_ahead(best, error, order)
}

// Whether it's full of proposals that have no more error than this.
spec fn Shortlist.is_full_at(self, error: Int) -> Bool {
  @bar is none and @proposals.size == @capacity and @proposals[@capacity - 1].error <= error
}

spec fn Shortlist.shuts_out(self, error: Int, order: [Size]) -> Bool {
  is_behind(@bar, error, order) or @is_full_at(error)
}

// Whether an order is on the list, or needn't be.
spec fn Shortlist.covers(self, error: Int, order: [Size]) -> Bool {
  @shuts_out(error, order) or any kept in @proposals { kept.order == order and kept.error == error }
}

spec fn Shortlist.improves_on(self, earlier: Shortlist) -> Bool {
  @capacity == earlier.capacity
    and @bar == earlier.bar
    and (every kept in earlier.proposals { @proposals.has(kept) or @is_full_at(kept.error) })
    and (@bar is not none
      or earlier.proposals.size < @capacity
      or @is_full_at(earlier.proposals[@capacity - 1].error))
}

spec fn Forest.has_scored(self, proposals: [Proposal]) -> Bool {
  every proposal in proposals {
    @is_tried(proposal.order) and proposal.error == @bound(proposal.order)
  }
}

// Whether a list covers all the orders that go on from `start` with one of some stencils.
spec fn Forest.has_covered(self, best: Shortlist, start: [Size], stencils: [Size]) -> Bool {
  every order: List<Size> {
    if @goes_on(start, order) and order.size > start.size and stencils.has(order[start.size]) {
      best.covers(@bound(order), order)
    }
  }
}

proof fn places_choice(
  forest: Forest,
  position: Position,
  draft: Draft,
  start: [Size],
  stencil: Size,
) {
  require identical(draft.rules, forest.rules),
    draft.order == start + [stencil],
    forest.is_after(position, start)
  require is_first(forest.is_independent, start), position.is_passed_over.get(stencil) == false
  claim forest.rules.begin_with(draft.order) and is_first(forest.is_independent, draft.order)
  claim forest.bound(draft.order) == position.least_error + position.rises[stencil]

  sequence.draft_begins(draft)
  rises_by(forest, position, start, stencil)
}

// A beginning's bound is no more than that of any way to finish it.
proof fn never_falls(forest: Forest, order: [Size], size: Int) {
  require forest.rules.begin_with(order), 0 <= size <= order.size
  decreases order.size - size
  claim forest.bound(order[..size]) <= forest.bound(order)

  if size < order.size {
    never_falls(forest, order, size + 1)
    prove order[..size + 1] == order[..size] + [order[size]]
    steps(forest.trees, forest.rules, order[..size], order[size])
  }
}

proof fn rules_out(forest: Forest, best: Shortlist, start: [Size]) {
  require best.shuts_out(forest.bound(start), start)
  claim every order: List<Size> {
    if forest.goes_on(start, order) { best.covers(forest.bound(order), order) }
  } by {
    sequence.beginnings(forest.rules, order)
    never_falls(forest, order, start.size)
  }
}

proof fn covers_one_more(
  forest: Forest,
  earlier: Shortlist,
  best: Shortlist,
  start: [Size],
  stencils: [Size],
  stencil: Size,
) {
  require forest.has_covered(earlier, start, stencils), best.improves_on(earlier)
  require every order: List<Size> {
    if forest.goes_on(start + [stencil], order) { best.covers(forest.bound(order), order) }
  }

  claim forest.has_covered(best, start, stencils + [stencil])
}

spec fn are_orders(proposals: [Proposal]) -> Bool {
  every proposal in proposals { is_order_of(proposal.order, proposal.order.size) }
}

spec fn settled_error(proposal: Proposal, waiting: [Deferred]) -> Int {
  proposal.error + total(waiting, proposal.order)
}

// Whether the entries have the first `count` piles' errors, and are all the proposals that may yet
// clear the bar.
spec fn are_left(
  left: [Entry],
  proposals: [Proposal],
  waiting: [Deferred],
  count: Int,
  bar: Proposal?,
) -> Bool {
  0 <= count <= waiting.size
    and (every entry in left {
      proposals.get(entry.index) is some(proposal)
        and entry.error == settled_error(proposal, waiting[..count])
        and (count == 0 or not is_behind(bar, entry.error, proposal.order))
    })
    and every index, proposal in proposals {
      is_behind(bar, settled_error(proposal, waiting), proposal.order)
        or any entry in left { entry.index == index }
    }
}

proof fn still_left(
  earlier: [Entry],
  added: [Entry],
  left: [Entry],
  proposals: [Proposal],
  waiting: [Deferred],
  piles: [Deferred],
  start: Int,
  end: Int,
  bar: Proposal?,
) {
  require are_left(earlier, proposals, waiting, start, bar), start <= end <= waiting.size
  require deferred.are_same(piles, waiting[start..end]), added.size == earlier.size
  require every at, entry in added {
    entry.index == earlier[at].index
      and entry.error == earlier[at].error + total(piles, proposals[entry.index].order)
  }

  require every entry in left {
    added.has(entry) and not is_behind(bar, entry.error, proposals[entry.index].order)
  }

  require every entry in added {
    left.has(entry) or is_behind(bar, entry.error, proposals[entry.index].order)
  }

  claim are_left(left, proposals, waiting, end, bar)

  prove every entry in added {
    proposal = proposals[entry.index]
    entry.error == settled_error(proposal, waiting[..end])
      and entry.error <= settled_error(proposal, waiting)
  } by {
    deferred.same_total(piles, waiting[start..end], proposals[entry.index].order)
  }
}

spec fn is_best_of(best: Shortlist, entries: [Entry], proposals: [Proposal]) -> Bool {
  (every entry in entries {
    proposals.get(entry.index) is some(proposal) and best.covers(entry.error, proposal.order)
  })
    and every kept in best.proposals {
      any entry in entries {
        kept.error == entry.error and proposals.get(entry.index)?.order == kept.order
      }
    }
}

// Whether a list has the best of some proposals that clear the bar, by their whole errors.
spec fn is_settled(
  best: Shortlist,
  proposals: [Proposal],
  waiting: [Deferred],
  bar: Proposal?,
) -> Bool {
  (every proposal in proposals {
    error = settled_error(proposal, waiting)
    best.covers(error, proposal.order) or is_behind(bar, error, proposal.order)
  })
    and every kept in best.proposals {
      not is_behind(bar, kept.error, kept.order) and any proposal in proposals {
        kept.order == proposal.order and kept.error == settled_error(proposal, waiting)
      }
    }
}

spec fn Forest.are_exact(self, found: [Proposal], waiting: [Deferred]) -> Bool {
  every proposal in found {
    @is_tried(proposal.order) and proposal.error == @error(waiting, proposal.order)
  }
}

// Whether an order is among some proposals, or is no better than the last.
spec fn accounts_for(found: [Proposal], error: Int, order: [Size]) -> Bool {
  found.size > 0
    and (found[found.size - 1].error <= error or any proposal in found { proposal.order == order })
}

spec fn Forest.are_best(self, found: [Proposal], waiting: [Deferred], count: Int) -> Bool {
  found.size > 0
    and is_ranking(found, count)
    and @are_exact(found, waiting)
    and every order: List<Size> {
      if @is_tried(order) { accounts_for(found, @error(waiting, order), order) }
    }
}

spec fn Forest.has_searched(self, found: Shortlist) -> Bool {
  @has_scored(found.proposals) and every order: List<Size> {
    if @is_tried(order) { found.covers(@bound(order), order) }
  }
}

// There's always an order to try, so a list that covers them all isn't empty.
proof fn has_best(forest: Forest, best: Shortlist, waiting: [Deferred]) {
  require best.bar is none, forest.are_exact(best.proposals, waiting)
  require every order: List<Size> {
    if forest.is_tried(order) { best.covers(forest.error(waiting, order), order) }
  }

  claim forest.are_best(best.proposals, waiting, best.capacity)

  first_is_tried(forest, forest.rules.any_order())
}

// A search that doesn't fill its list has found all the orders.
proof fn has_few(forest: Forest, likely: Shortlist, best: Shortlist, waiting: [Deferred]) {
  require forest.has_searched(likely), likely.bar is none, likely.proposals.size < likely.capacity
  require best.bar is none, is_settled(best, likely.proposals, waiting, none)
  claim forest.are_best(best.proposals, waiting, best.capacity)

  has_best(forest, best, waiting)
}

// The bar is an order that's tried, and doesn't beat itself, so some order clears it.
proof fn clears_bar(
  forest: Forest,
  rivals: Shortlist,
  best: Shortlist,
  unsettled: [Deferred],
  waiting: [Deferred],
  bar: Proposal,
) {
  require forest.has_searched(rivals), rivals.bar == bar, forest.are_exact([bar], waiting)
  require best.bar is none, is_settled(best, rivals.proposals, unsettled, bar)
  require every order: List<Size> { total(unsettled, order) == total(waiting, order) }
  claim forest.are_best(best.proposals, waiting, best.capacity)

  prove every order: List<Size> {
    error = forest.error(waiting, order)
    if forest.is_tried(order) { best.covers(error, order) or is_ahead(bar, error, order) }
  }
}

spec fn Forest.are_best_by(self, found: [Proposal], survey: Survey, count: Int) -> Bool {
  found.size > 0
    and is_ranking(found, count)
    and (every proposal in found {
      @rules.permit(proposal.order)
        and proposal.error == survey.error(Trial { print: @print, order: proposal.order })
    })
    and every order: List<Size> {
      if @is_tried(order) {
        accounts_for(found, survey.error(Trial { print: @print, order }), order)
      }
    }
}

spec fn is_no_better(found: [Proposal], print: Print, drawing: Picture, order: [Size]) -> Bool {
  error = plain_error(print, drawing, order)
  found.size > 0
    and found[0].error <= error
    and (found[found.size - 1].error <= error
      or any proposal in found { layering.print_alike(print, proposal.order, order) })
}

proof fn none_is_better(
  forest: Forest,
  survey: Survey,
  found: [Proposal],
  count: Int,
  drawing: Picture,
  order: [Size],
) {
  require forest.are_best_by(found, survey, count),
    survey.is_of(forest.print, drawing),
    forest.rules.permit(order)
  claim is_no_better(found, forest.print, drawing, order)

  first = first_like(forest.is_independent, order)
  first_is_tried(forest, order)
  piles.same_error(forest.print, drawing, first, order)
}
