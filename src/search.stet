// Finds the permitted orders that come closest to the drawing, by branch and bound. An order's
// error is the sum of its piles' errors, so the search only reads their trees and never a pixel.
//
// Deep piles have few of the pixels but nearly all of the orders, so at first they get no trees. No
// error is negative, so the other piles still give a bound. The deep ones are then scored in just
// the orders that it can't rule out. If there are too many of those, more piles get trees.
//
// Two stencils are independent if they share no pixel and no rule. Swapping independent neighbors
// can't change a print, so of the orders that such swaps connect, only the first is tried.
part proofs/search

import parallel
import ./bands { Print }
import ./deferred { Deferred }
import ./order_tree { OrderTree }
import ./piles { Pile, Survey, Trial }
import ./sequence { Draft, Rules }
import ./trees { root }

// The first search may take this many steps, which is about what the next piles' trees would cost.
const first_budget = 4096
const largest_budget = 256 * 1024

pub data Proposal { order: List<Size>, error: Int }

type Overlaps {
  print: read Print,
  rules: read Rules,
  trees: List<OrderTree>,
  trees_of: List<List<(Size, Size)>>,  // The trees that each stencil is in, and as which member.
  is_independent: List<List<Bool>>,
}
  claim @rules.earlier.size == @print.inks.size and @trees_of.size == @print.inks.size
  claim every tree in @trees { identical(tree.rules(), @rules) }
  claim every stencil, listed in @trees_of { are_trees_of(listed, @trees, stencil) }
  claim @is_independent.size == @print.inks.size
    and every row in @is_independent { row.size == @print.inks.size }

// The least error that the trees' piles can have, once the beginning of an order has been printed.
spec fn Overlaps.bound(self, order: [Size]) -> Int { @trees.sum(tree => tree.bound(order)) }

// What follows from the stencils that a draft has placed so far.
type Position {
  reached: List<Size>,         // Where the draft has got to in each tree.
  least_error: Int,            // No way of finishing the draft has less.
  rises: List<Int>,            // What each stencil would add to that, if it were placed next.
  is_passed_over: List<Bool>,  // Placing one of these next would only repeat an earlier order.
}

fn Overlaps.new(print: Print, rules: Rules) -> Overlaps {
  require rules.stencil_count() == print.inks.size
  claim identical(result.print, print)
    and identical(result.rules, rules)
    and result.trees.is_empty()

  count = rules.stencil_count()
  of_earlier = parallel.filled_by(count, a => List.filled_by(a, b => {
    not rules.must_precede(a, b) and not rules.must_precede(b, a) and not print.overlap(a, b)
  }))

  is_independent = List.filled_by(count, a => {
    List.filled_by(count, b => a != b and of_earlier[max(a, b)][min(a, b)])
  })

  Overlaps {
    print,
    rules,
    trees: [],
    trees_of: List.filled(count, List<(Size, Size)>()),
    is_independent,
  }
}

// Gives a tree to each waiting pile that has at most so many orders.
fn Overlaps.add_trees(edit self, edit waiting: List<Deferred>, most_orders: Size) {
  claim identical(@print, old @print) and identical(@rules, old @rules)

  // Trees of one size are quicker to follow together.
  waiting.sort_by(next => next.pile.stencils.size)
  var trees =
    parallel.filled_by(waiting.size, at => tree_for(@print, @rules, waiting[at].pile, most_orders))
  while trees.pop() is some(tree) {
    @add_tree(tree else continue)
    waiting.swap_remove(trees.size)
  }
}

fn tree_for(print: Print, rules: Rules, pile: Pile, most_orders: Size) -> OrderTree? {
  claim if result is some(tree) { identical(tree.rules(), rules) }

  if not pile.is_shallow() and rules.among(pile.stencils).permit_more_than(most_orders) {
    return none
  }

  OrderTree(print, rules, pile)
}

fn Overlaps.add_tree(edit self, take tree: OrderTree) {
  proved require identical(tree.rules(), @rules)
  claim identical(self, Overlaps { ..old self, trees: old @trees + [tree], trees_of: @trees_of })

  proof order_tree.has_rising_stencils(tree)
  for member, stencil in tree.stencils {
    invariant @trees_of.size == old @trees_of.size and every other, listed in @trees_of {
      own = sequence.turn_of(tree.stencils, other)
      listed == (old @trees_of)[other] + if own < member { [(@trees.size, own)] } else { [] }
    }

    @trees_of[stencil].push((@trees.size, member))
  }

  @trees.push(tree)
}

fn Overlaps.start(self) -> Position {
  claim @is_after(result, [])

  var position = Position {
    reached: List.filled(@trees.size, root),
    least_error: 0,
    rises: List.filled(@trees_of.size, 0),
    is_passed_over: List.filled(@trees_of.size, false),
  }

  for done, tree in @trees {
    invariant position.least_error == @trees[..done].sum(earlier => earlier.bound([]))
    invariant every earlier in @trees[..done] { earlier.is_at(root, []) }
    invariant position.rises.size == @trees_of.size and every stencil, rise in position.rises {
      rise == @trees[..done].sum(earlier => earlier.rise([], stencil))
    }

    position.least_error += tree.start(edit position.rises)
  }

  position
}

// Returns the position after one more stencil than those in `order`.
fn Overlaps.after(self, before: Position, order: ProofOnly<List<Size>>, stencil: Size) -> Position {
  proved require @is_after(before, order) and @rules.begin_with(order + [stencil])
  claim @is_after(result, order + [stencil])

  proof rises_by(self, before, order, stencil)
  var position = copy before
  position.least_error += before.rises[stencil]
  listed = @trees_of[stencil]
  spec var moved = 0
  for done, (index, member) in listed {
    invariant 0 <= moved <= @trees.size
      and moved == if done == 0 { 0 } else { listed[done - 1].0 + 1 }
    invariant @has_moved(position.reached, position.rises, order, stencil, moved)

    proof moves_past(self, position.reached, position.rises, order, stencil, moved, index)
    spec earlier = position
    @trees[index].follow(order, member, edit position.reached[index], edit position.rises)
    proof moves_one(
      self, earlier.reached, earlier.rises, position.reached, position.rises, order, stencil, index,
    )
    spec moved = index + 1
  }

  proof moves_past(self, position.reached, position.rises, order, stencil, moved, @trees.size)
  for other, edit is_passed_over in position.is_passed_over {
    is_passed_over = @is_independent[stencil][other] and (is_passed_over or other < stencil)
  }

  prove (order + [stencil])[..order.size] == order
  position
}

// A stencil that was passed over has to wait for one that it isn't independent of. So a draft is a
// dead end unless all that's left to place is linked to one of its `choices`.
fn Overlaps.is_dead_end(self, draft: Draft, choices: [Size]) -> Bool {
  var is_reached = copy draft.is_placed, pending = copy choices
  while pending.pop() is some(stencil) {
    if replace(edit is_reached[stencil], true) { continue }
    for other, is_independent in @is_independent[stencil] {
      if not is_independent and not is_reached[other] { pending.push(other) }
    }
  }

  is_reached.has(false)
}

// With a `bar`, it collects all the proposals that the bar doesn't beat. Otherwise it has the best
// so far, with the best first. A search stops early if it uses up the `budget` of steps.
type Shortlist { proposals: List<Proposal> = [], capacity: Int, bar: Proposal? = none, budget: Int }

// Of two orders with the same error, the one that's closer to the job's own listing wins.
fn Proposal.beats(self, error: Int, order: [Size]) -> Bool { (@error, @order[..]) < (error, order) }

// Whether an order that has this beginning, and at least this error, could get on the list.
fn Shortlist.has_room_for(self, error: Int, order: [Size]) -> Bool {
  if @bar is some(bar) { return not bar.beats(error, order) }
  @proposals.size < @capacity or not @proposals[@capacity - 1].beats(error, order)
}

fn Shortlist.add(edit self, take proposal: Proposal) {
  claim every kept in @proposals { kept == proposal or (old @proposals).has(kept) }

  if @bar is not none { return @proposals.push(proposal) }
  rank = @proposals.partition_point(other => other.beats(proposal.error, proposal.order))
  @proposals.insert(rank, proposal)
  @proposals.truncate(@capacity)
}

fn Overlaps.explore(self, position: Position, edit draft: Draft, edit best: Shortlist) {
  proved require identical(draft.rules, @rules) and @is_after(position, draft.order)
  proved require every proposal in best.proposals { draft.rules.permit(proposal.order) }
  claim every proposal in best.proposals { draft.rules.permit(proposal.order) }
  claim identical(draft.rules, old draft.rules) and draft.order == old draft.order

  best.budget -= 1
  if draft.is_complete() {
    return best.add(Proposal { order: draft.order, error: position.least_error })
  }

  var choices = List<Size>()
  for stencil, is_passed_over in position.is_passed_over {
    if not is_passed_over and draft.can_place(stencil) { choices.push(stencil) }
  }

  if @is_dead_end(draft, choices) { return }

  // The most promising go first, so that good orders are found early and rule out many others.
  choices.sort_by(stencil => position.rises[stencil])
  order: ProofOnly<List<Size>> = proof_only(draft.order)
  for stencil in choices {
    // allow(slow-guard): checking one stencil's rules costs less than its position will.
    draft.place(stencil)
    proof sequence.draft_begins(draft)
    least_error = position.least_error + position.rises[stencil]
    if best.budget > 0 and best.has_room_for(least_error, draft.order) {
      @explore(@after(position, order, stencil), edit draft, edit best)
    }

    draft.undo()
  }
}

// Returns a shortlist by the trees' errors alone, unless that takes too many steps.
fn Overlaps.search(self, count: Int, take bar: Proposal?, budget: Int) -> List<Proposal>? {
  claim if result is some(found) {
    every proposal in found { @rules.permit(proposal.order) }
  }

  var draft = Draft(@rules), best = Shortlist { capacity: count, bar, budget }
  @explore(@start(), edit draft, edit best)
  if best.budget > 0 { best.proposals } else { none }
}

// Adds the waiting piles' errors to some proposals, and returns the best `count`. The deepest piles
// come last, when few proposals are left that the bar doesn't beat.
fn settle(
  print: Print,
  edit waiting: [Deferred],
  proposals: [Proposal],
  count: Int,
  bar: Proposal?,
) -> List<Proposal> {
  claim every kept in result { proposals.any(proposal => proposal.order == kept.order) }

  var errors = proposals.map(proposal => proposal.error)
  var left = List.filled_by(proposals.size, index => index), start = 0
  waiting.sort_by(next => next.pile.stencils.size)
  while start < waiting.size {
    depth = waiting[start].pile.stencils.size
    end = waiting.partition_point(next => next.pile.stencils.size <= depth)
    var orders = List<[Size]>()
    for index in left { orders.push(proposals[index].order) }
    for at, error in deferred.errors_of(edit waiting[start..end], print, orders) {
      errors[left[at]] += error
    }

    if bar is some(best) {
      left.retain(index => not best.beats(errors[index], proposals[index].order))
    }

    start = end
  }

  var best = Shortlist { capacity: count, budget: 0 }
  for index in left {
    best.add(Proposal { order: proposals[index].order, error: errors[index] })
  }

  best.proposals
}

// Returns the best orders over all the piles, unless that takes too many steps.
fn Overlaps.attempt(self, edit waiting: [Deferred], count: Int, budget: Int) -> List<Proposal>? {
  claim if result is some(found) {
    every proposal in found { @rules.permit(proposal.order) }
  }

  if waiting.is_empty() { return @search(count, none, Int.max_value()) }
  guesses = settle(@print, edit waiting, try @search(count, none, budget), count, none)
  bar = guesses.get(count - 1) else return guesses
  settle(@print, edit waiting, try @search(count, bar, budget), count, bar)
}

// Returns up to `count` orders, with the closest to the drawing first. They're the same for any
// `budget`, which only says how soon more piles get trees.
pub fn best_orders(
  print: Print,
  rules: Rules,
  survey: Survey,
  count: Int,
  budget: Int = first_budget,
) -> List<Proposal> {
  require count > 0
  claim every proposal in result { rules.permit(proposal.order) }

  var overlaps = Overlaps(print, rules), shallow = List<Deferred>(), deep = List<Deferred>()
  for pile in survey.piles {
    if pile.is_shallow() { shallow.push(Deferred { pile }) } else { deep.push(Deferred { pile }) }
  }

  var most_orders = 24, steps = budget
  overlaps.add_trees(edit shallow, most_orders)
  if overlaps.attempt(edit deep, count, steps) is some(found) { return found }

  (most_orders, steps) = (120, 4 * steps)
  overlaps.add_trees(edit deep, most_orders)
  if overlaps.attempt(edit deep, count, steps) is some(found) { return found }

  var left = List<read Pile>()
  for next in deep { left.push(next.pile) }
  sorted = piles.sort_pixels(print, left)
  var waiting = List<Deferred>()
  for pile in sorted.piles { waiting.push(Deferred { pile }) }
  loop {
    before = (overlaps.trees.size, steps)
    (most_orders, steps) = (6 * most_orders, min(4 * steps, largest_budget))
    overlaps.add_trees(edit waiting, most_orders)
    if (overlaps.trees.size, steps) == before { continue }
    if overlaps.attempt(edit waiting, count, steps) is some(found) { return found }
  }
}
