// Why the search's positions are right, and why it rules out no order that belongs on its list.
part of search

// Whether these are all the trees that a stencil is in, each once, with its member.
spec fn are_trees_of(listed: [(Size, Size)], trees: [OrderTree], stencil: Int) -> Bool {
  (every j, (index, member) in listed {
    index < trees.size
      and trees[index].stencils.get(member) == stencil
      and every i in 0..j { listed[i].0 < index }
  })
    and every index, tree in trees {
      if tree.stencils.has(stencil) {
        any entry in listed { entry.0 == index }
      }
    }
}

// Whether placing a stencil next would only repeat an earlier order, since it could be moved back
// past a later one.
spec fn is_passed_over(is_independent: [List<Bool>], order: [Size], stencil: Int) -> Bool {
  last = order.last() else return false
  are_independent(is_independent, last, stencil)
    and (stencil < last or is_passed_over(is_independent, order[..order.size - 1], stencil))
}

spec fn are_independent(is_independent: [List<Bool>], a: Int, b: Int) -> Bool {
  is_independent.get(a) is some(row) and row.get(b) == true
}

spec fn rise_in(trees: [OrderTree], order: [Size], stencil: Int) -> Int {
  trees.sum(tree => tree.rise(order, stencil))
}

// Whether a position is what follows from the beginning of an order.
spec fn Overlaps.is_after(self, position: Position, order: [Size]) -> Bool {
  position.least_error == @bound(order)
    and position.reached.size == @trees.size
    and position.rises.size == @trees_of.size
    and position.is_passed_over.size == @trees_of.size
    and (every index, tree in @trees { tree.is_at(position.reached[index], order) })
    and (every stencil, rise in position.rises { rise == rise_in(@trees, order, stencil) })
    and every stencil, flag in position.is_passed_over {
      flag == is_passed_over(@is_independent, order, stencil)
    }
}

// Each stencil adds its rise to the bound, and that's never negative.
proof fn steps(trees: [OrderTree], rules: Rules, order: [Size], stencil: Size) {
  require rules.begin_with(order + [stencil]),
    every tree in trees { identical(tree.rules(), rules) }
  decreases trees.size
  claim rise_in(trees, order, stencil) >= 0
  claim trees.sum(tree => tree.bound(order + [stencil]))
    == trees.sum(tree => tree.bound(order)) + rise_in(trees, order, stencil)

  if trees.last() is some(last) {
    steps(trees[..trees.size - 1], rules, order, stencil)
    order_tree.steps(last, order, stencil)
  }
}

proof fn rises_by(overlaps: Overlaps, position: Position, order: [Size], stencil: Size) {
  require overlaps.is_after(position, order), overlaps.rules.begin_with(order + [stencil])
  claim position.rises.get(stencil) == overlaps.bound(order + [stencil]) - position.least_error

  sequence.begins_one_more(overlaps.rules, order, stencil)
  steps(overlaps.trees, overlaps.rules, order, stencil)
}

// Whether the first `count` trees have gone on by a stencil, and the others are yet to.
spec fn Overlaps.has_moved(
  self,
  reached: [Size],
  rises: [Int],
  order: [Size],
  stencil: Size,
  count: Int,
) -> Bool {
  0 <= count <= @trees.size
    and reached.size == @trees.size
    and rises.size == @trees_of.size
    and (every index, tree in @trees {
      tree.is_at(reached[index], if index < count { order + [stencil] } else { order })
    })
    and every other, rise in rises {
      rise
        == rise_in(@trees[..count], order + [stencil], other)
          + rise_in(@trees[count..], order, other)
    }
}

proof fn moves_one(
  overlaps: Overlaps,
  earlier: [Size],
  earlier_rises: [Int],
  reached: [Size],
  rises: [Int],
  order: [Size],
  stencil: Size,
  index: Size,
) {
  require index < overlaps.trees.size,
    overlaps.has_moved(earlier, earlier_rises, order, stencil, index)
  require reached.size == earlier.size,
    every other, at in reached { other == index or at == earlier[other] }
  require overlaps.trees[index].is_at(reached[index], order + [stencil]),
    rises.size == earlier_rises.size
  require every other, rise in rises {
    tree = overlaps.trees[index]
    rise == earlier_rises[other] + tree.rise(order + [stencil], other) - tree.rise(order, other)
  }

  claim overlaps.has_moved(reached, rises, order, stencil, index + 1)

  prove overlaps.trees[..index + 1] == overlaps.trees[..index] + [overlaps.trees[index]]
}

// The trees that a stencil isn't in needn't do anything.
proof fn moves_past(
  overlaps: Overlaps,
  reached: [Size],
  rises: [Int],
  order: [Size],
  stencil: Size,
  from: Int,
  to: Int,
) {
  require overlaps.has_moved(reached, rises, order, stencil, from),
    from <= to <= overlaps.trees.size
  require overlaps.rules.begin_with(order + [stencil])
  require every index in from..to { not overlaps.trees[index].stencils.has(stencil) }
  decreases to - from
  claim overlaps.has_moved(reached, rises, order, stencil, to)

  if from < to {
    moves_one(overlaps, reached, rises, reached, rises, order, stencil, from)
    moves_past(overlaps, reached, rises, order, stencil, from + 1, to)
  }
}

spec fn are_of(waiting: [Deferred], print: Print) -> Bool {
  every next in waiting { identical(next.print, print) }
}

spec fn is_tree_for(tree: OrderTree, rules: Rules, next: Deferred) -> Bool {
  identical(tree.rules(), rules) and every order: List<Size> {
    if rules.permit(order) { tree.bound(order) == next.error(order) }
  }
}

spec fn is_choice(position: Position, draft: Draft, stencil: Int) -> Bool {
  position.is_passed_over.get(stencil) == false and draft.rules.may_follow(draft.order, stencil)
}

spec fn is_ahead(proposal: Proposal, error: Int, order: [Size]) -> Bool {
  proposal.error < error or (proposal.error == error and proposal.order[..] < order)
}

spec fn is_behind(bar: Proposal?, error: Int, order: [Size]) -> Bool {
  bar is some(best) and is_ahead(best, error, order)
}

// Whether it's full of proposals that have no more error than this.
spec fn Shortlist.is_full_at(self, error: Int) -> Bool {
  @bar is none and @proposals.size == @capacity and @proposals[@capacity - 1].error <= error
}

spec fn Shortlist.shuts_out(self, error: Int, order: [Size]) -> Bool {
  is_behind(@bar, error, order) or @is_full_at(error)
}

// Whether an order is on the list, or needn't be.
spec fn Shortlist.covers(self, error: Int, order: [Size]) -> Bool {
  @shuts_out(error, order) or any kept in @proposals { kept.order == order and kept.error == error }
}

spec fn Shortlist.improves_on(self, earlier: Shortlist) -> Bool {
  @capacity == earlier.capacity
    and @bar == earlier.bar
    and (every kept in earlier.proposals { @proposals.has(kept) or @is_full_at(kept.error) })
    and (@bar is not none
      or earlier.proposals.size < @capacity
      or @is_full_at(earlier.proposals[@capacity - 1].error))
}

spec fn Overlaps.has_scored(self, proposals: [Proposal]) -> Bool {
  every proposal in proposals {
    @is_tried(proposal.order) and proposal.error == @bound(proposal.order)
  }
}

// Whether a list covers all the orders that go on from `start` with one of some stencils.
spec fn Overlaps.has_covered(self, best: Shortlist, start: [Size], stencils: [Size]) -> Bool {
  every order: List<Size> {
    if @goes_on(start, order) and order.size > start.size and stencils.has(order[start.size]) {
      best.covers(@bound(order), order)
    }
  }
}

proof fn places_choice(
  overlaps: Overlaps,
  position: Position,
  draft: Draft,
  start: [Size],
  stencil: Size,
) {
  require identical(draft.rules, overlaps.rules),
    draft.order == start + [stencil],
    overlaps.is_after(position, start)
  require is_first(overlaps.is_independent, start), position.is_passed_over.get(stencil) == false
  claim overlaps.rules.begin_with(draft.order) and is_first(overlaps.is_independent, draft.order)
  claim overlaps.bound(draft.order) == position.least_error + position.rises[stencil]

  sequence.draft_begins(draft)
  rises_by(overlaps, position, start, stencil)
}

// A beginning's bound is no more than that of any way to finish it.
proof fn never_falls(overlaps: Overlaps, order: [Size], size: Int) {
  require overlaps.rules.begin_with(order), 0 <= size <= order.size
  decreases order.size - size
  claim overlaps.bound(order[..size]) <= overlaps.bound(order)

  if size < order.size {
    never_falls(overlaps, order, size + 1)
    prove order[..size + 1] == order[..size] + [order[size]]
    steps(overlaps.trees, overlaps.rules, order[..size], order[size])
  }
}

proof fn rules_out(overlaps: Overlaps, best: Shortlist, start: [Size]) {
  require best.shuts_out(overlaps.bound(start), start)
  claim every order: List<Size> {
    if overlaps.goes_on(start, order) { best.covers(overlaps.bound(order), order) }
  } by {
    sequence.beginnings(overlaps.rules, order)
    never_falls(overlaps, order, start.size)
  }
}

proof fn covers_one_more(
  overlaps: Overlaps,
  earlier: Shortlist,
  best: Shortlist,
  start: [Size],
  stencils: [Size],
  stencil: Size,
) {
  require overlaps.has_covered(earlier, start, stencils), best.improves_on(earlier)
  require every order: List<Size> {
    if overlaps.goes_on(start + [stencil], order) { best.covers(overlaps.bound(order), order) }
  }

  claim overlaps.has_covered(best, start, stencils + [stencil])
}

spec fn are_orders(proposals: [Proposal]) -> Bool {
  every proposal in proposals { is_order_of(proposal.order, proposal.order.size) }
}

spec fn settled_error(proposal: Proposal, waiting: [Deferred]) -> Int {
  proposal.error + total(waiting, proposal.order)
}

// Whether the entries have the first `count` piles' errors, and are all the proposals that may yet
// clear the bar.
spec fn are_left(
  left: [Entry],
  proposals: [Proposal],
  waiting: [Deferred],
  count: Int,
  bar: Proposal?,
) -> Bool {
  0 <= count <= waiting.size
    and (every entry in left {
      proposals.get(entry.index) is some(proposal)
        and entry.error == settled_error(proposal, waiting[..count])
        and (count == 0 or not is_behind(bar, entry.error, proposal.order))
    })
    and every index, proposal in proposals {
      is_behind(bar, settled_error(proposal, waiting), proposal.order)
        or any entry in left { entry.index == index }
    }
}

proof fn still_left(
  earlier: [Entry],
  added: [Entry],
  left: [Entry],
  proposals: [Proposal],
  waiting: [Deferred],
  piles: [Deferred],
  start: Int,
  end: Int,
  bar: Proposal?,
) {
  require are_left(earlier, proposals, waiting, start, bar), start <= end <= waiting.size
  require deferred.are_same(piles, waiting[start..end]), added.size == earlier.size
  require every at, entry in added {
    entry.index == earlier[at].index
      and entry.error == earlier[at].error + total(piles, proposals[entry.index].order)
  }

  require every entry in left {
    added.has(entry) and not is_behind(bar, entry.error, proposals[entry.index].order)
  }

  require every entry in added {
    left.has(entry) or is_behind(bar, entry.error, proposals[entry.index].order)
  }

  claim are_left(left, proposals, waiting, end, bar)

  prove every entry in added {
    proposal = proposals[entry.index]
    entry.error == settled_error(proposal, waiting[..end])
      and entry.error <= settled_error(proposal, waiting)
  } by {
    deferred.same_total(piles, waiting[start..end], proposals[entry.index].order)
  }
}

spec fn is_best_of(best: Shortlist, entries: [Entry], proposals: [Proposal]) -> Bool {
  (every entry in entries {
    proposals.get(entry.index) is some(proposal) and best.covers(entry.error, proposal.order)
  })
    and every kept in best.proposals {
      any entry in entries {
        kept.error == entry.error and proposals.get(entry.index)?.order == kept.order
      }
    }
}

// Whether a list has the best of some proposals that clear the bar, by their whole errors.
spec fn is_settled(
  best: Shortlist,
  proposals: [Proposal],
  waiting: [Deferred],
  bar: Proposal?,
) -> Bool {
  (every proposal in proposals {
    error = settled_error(proposal, waiting)
    best.covers(error, proposal.order) or is_behind(bar, error, proposal.order)
  })
    and every kept in best.proposals {
      not is_behind(bar, kept.error, kept.order) and any proposal in proposals {
        kept.order == proposal.order and kept.error == settled_error(proposal, waiting)
      }
    }
}

spec fn Overlaps.are_exact(self, found: [Proposal], waiting: [Deferred]) -> Bool {
  every proposal in found {
    @is_tried(proposal.order) and proposal.error == @error(waiting, proposal.order)
  }
}

// Whether an order is among some proposals, or is no better than the last.
spec fn accounts_for(found: [Proposal], error: Int, order: [Size]) -> Bool {
  found.size > 0
    and (found[found.size - 1].error <= error or any proposal in found { proposal.order == order })
}

spec fn Overlaps.are_best(self, found: [Proposal], waiting: [Deferred], count: Int) -> Bool {
  found.size > 0
    and is_ranking(found, count)
    and @are_exact(found, waiting)
    and every order: List<Size> {
      if @is_tried(order) { accounts_for(found, @error(waiting, order), order) }
    }
}

spec fn Overlaps.has_searched(self, found: Shortlist) -> Bool {
  @has_scored(found.proposals) and every order: List<Size> {
    if @is_tried(order) { found.covers(@bound(order), order) }
  }
}

// There's always an order to try, so a list that covers them all isn't empty.
proof fn has_best(overlaps: Overlaps, best: Shortlist, waiting: [Deferred]) {
  require best.bar is none, overlaps.are_exact(best.proposals, waiting)
  require every order: List<Size> {
    if overlaps.is_tried(order) { best.covers(overlaps.error(waiting, order), order) }
  }

  claim overlaps.are_best(best.proposals, waiting, best.capacity)

  first_is_tried(overlaps, overlaps.rules.any_order())
}

proof fn scores_all(
  overlaps: Overlaps,
  found: Shortlist,
  best: Shortlist,
  waiting: [Deferred],
  bar: Proposal?,
) {
  require overlaps.has_scored(found.proposals), is_settled(best, found.proposals, waiting, bar)
  claim overlaps.are_exact(best.proposals, waiting)
}

// A search that doesn't fill its list has found all the orders.
proof fn has_few(overlaps: Overlaps, likely: Shortlist, best: Shortlist, waiting: [Deferred]) {
  require overlaps.has_searched(likely), likely.bar is none, likely.proposals.size < likely.capacity
  require best.bar is none, is_settled(best, likely.proposals, waiting, none)
  claim overlaps.are_best(best.proposals, waiting, best.capacity)

  scores_all(overlaps, likely, best, waiting, none)
  has_best(overlaps, best, waiting)
}

// The bar is an order that's tried, and doesn't beat itself, so some order clears it.
proof fn clears_bar(
  overlaps: Overlaps,
  rivals: Shortlist,
  best: Shortlist,
  unsettled: [Deferred],
  waiting: [Deferred],
  bar: Proposal,
) {
  require overlaps.has_searched(rivals), rivals.bar == bar, overlaps.are_exact([bar], waiting)
  require best.bar is none, is_settled(best, rivals.proposals, unsettled, bar)
  require every order: List<Size> { total(unsettled, order) == total(waiting, order) }
  claim overlaps.are_best(best.proposals, waiting, best.capacity)

  prove every order: List<Size> {
    error = overlaps.error(waiting, order)
    if overlaps.is_tried(order) { best.covers(error, order) or is_ahead(bar, error, order) }
  }
}

spec fn Overlaps.are_best_by(self, found: [Proposal], survey: Survey, count: Int) -> Bool {
  found.size > 0
    and is_ranking(found, count)
    and (every proposal in found {
      @rules.permit(proposal.order)
        and proposal.error == survey.error(Trial { print: @print, order: proposal.order })
    })
    and every order: List<Size> {
      if @is_tried(order) {
        accounts_for(found, survey.error(Trial { print: @print, order }), order)
      }
    }
}

spec fn is_no_better(found: [Proposal], print: Print, drawing: Picture, order: [Size]) -> Bool {
  error = plain_error(print, drawing, order)
  found.size > 0
    and found[0].error <= error
    and (found[found.size - 1].error <= error
      or any proposal in found { layering.print_alike(print, proposal.order, order) })
}

proof fn none_is_better(
  overlaps: Overlaps,
  survey: Survey,
  found: [Proposal],
  count: Int,
  drawing: Picture,
  order: [Size],
) {
  require overlaps.are_best_by(found, survey, count),
    survey.is_of(overlaps.print, drawing),
    overlaps.rules.permit(order)
  claim is_no_better(found, overlaps.print, drawing, order)

  first = first_like(overlaps.is_independent, order)
  first_is_tried(overlaps, order)
  piles.same_error(overlaps.print, drawing, first, order)
}
