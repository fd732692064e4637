// Finds the permitted orders that come closest to the drawing, by branch and bound. An order's
// error is the sum of its piles' errors, so the search only reads their trees and never a pixel.
//
// Deep piles have few of the pixels but nearly all of the orders, so at first they get no trees. No
// error is negative, so the other piles still give a bound. The deep ones are then scored in just
// the orders that it can't rule out. If there are too many of those, more piles get trees.
//
// Two stencils are independent if they share no pixel and no rule. Swapping independent neighbors
// can't change a print, so of the orders that such swaps connect, only the first is tried.
import parallel
import ./bands { Print }
import ./deferred { Deferred }
import ./order_tree { OrderTree }
import ./piles { Pile, Survey }
import ./sequence { Draft, Rules }
import ./trees { root }

// The first search may take this many steps, which is about what the next piles' trees would cost.
const first_budget = 4096
const largest_budget = 256 * 1024

pub data Proposal { order: List<Size>, error: Int }

type Overlaps {
  trees: List<OrderTree>,
  trees_of: List<List<(Size, Size)>>,  // The trees that each stencil is in, and as which member.
  is_independent: List<List<Bool>>,
}

// What follows from the stencils that a draft has placed so far.
type Position {
  reached: List<Size>,         // Where the draft has got to in each tree.
  least_error: Int,            // No way of finishing the draft has less.
  rises: List<Int>,            // What each stencil would add to that, if it were placed next.
  is_passed_over: List<Bool>,  // Placing one of these next would only repeat an earlier order.
}

fn Overlaps.new(print: Print, rules: Rules) -> Overlaps {
  count = rules.stencil_count()
  of_earlier = parallel.filled_by(count, a => List.filled_by(a, b => {
    not rules.must_precede(a, b) and not rules.must_precede(b, a) and not print.overlap(a, b)
  }))

  is_independent = List.filled_by(count, a => {
    List.filled_by(count, b => a != b and of_earlier[max(a, b)][min(a, b)])
  })

  Overlaps { trees: [], trees_of: List.filled(count, List<(Size, Size)>()), is_independent }
}

// Gives a tree to each waiting pile that has at most so many orders.
fn Overlaps.add_trees(
  edit self,
  print: Print,
  rules: Rules,
  edit waiting: List<Deferred>,
  most_orders: Size,
) {
  // Trees of one size are quicker to follow together.
  waiting.sort_by(next => next.pile.stencils.size)
  var trees = parallel.map(waiting, next => {
    is_deep =
      not next.pile.is_shallow() and rules.among(next.pile.stencils).permit_more_than(most_orders)
    if is_deep { none } else { some(OrderTree(print, rules, next.pile)) }
  })

  while trees.pop() is some(tree) {
    @add_tree(waiting[trees.size].pile, tree else continue)
    waiting.swap_remove(trees.size)
  }
}

fn Overlaps.add_tree(edit self, pile: Pile, take tree: OrderTree) {
  for member, stencil in pile.stencils { @trees_of[stencil].push((@trees.size, member)) }
  @trees.push(tree)
}

fn Overlaps.start(self) -> Position {
  var position = Position {
    reached: List.filled(@trees.size, root),
    least_error: 0,
    rises: List.filled(@trees_of.size, 0),
    is_passed_over: List.filled(@trees_of.size, false),
  }

  for tree in @trees { position.least_error += tree.start(edit position.rises) }
  position
}

fn Overlaps.after(self, before: Position, stencil: Size) -> Position {
  var position = copy before
  position.least_error += before.rises[stencil]
  for (index, member) in @trees_of[stencil] {
    @trees[index].follow(member, edit position.reached[index], edit position.rises)
  }

  for other, edit is_passed_over in position.is_passed_over {
    is_passed_over = @is_independent[stencil][other] and (is_passed_over or other < stencil)
  }

  position
}

// A stencil that was passed over has to wait for one that it isn't independent of. So a draft is a
// dead end unless all that's left to place is linked to one of its `choices`.
fn Overlaps.is_dead_end(self, draft: Draft, choices: [Size]) -> Bool {
  var is_reached = copy draft.is_placed, pending = copy choices
  while pending.pop() is some(stencil) {
    if replace(edit is_reached[stencil], true) { continue }
    for other, is_independent in @is_independent[stencil] {
      if not is_independent and not is_reached[other] { pending.push(other) }
    }
  }

  is_reached.has(false)
}

// With a `bar`, it collects all the proposals that the bar doesn't beat. Otherwise it has the best
// so far, with the best first. A search stops early if it uses up the `budget` of steps.
type Shortlist { proposals: List<Proposal> = [], capacity: Int, bar: Proposal? = none, budget: Int }

// Of two orders with the same error, the one that's closer to the job's own listing wins.
fn Proposal.beats(self, error: Int, order: [Size]) -> Bool { (@error, @order[..]) < (error, order) }

// Whether an order that has this beginning, and at least this error, could get on the list.
fn Shortlist.has_room_for(self, error: Int, order: [Size]) -> Bool {
  if @bar is some(bar) { return not bar.beats(error, order) }
  @proposals.size < @capacity or not @proposals[@capacity - 1].beats(error, order)
}

fn Shortlist.add(edit self, take proposal: Proposal) {
  claim every kept in @proposals { kept == proposal or (old @proposals).has(kept) }

  if @bar is not none { return @proposals.push(proposal) }
  rank = @proposals.partition_point(other => other.beats(proposal.error, proposal.order))
  @proposals.insert(rank, proposal)
  @proposals.truncate(@capacity)
}

fn Overlaps.explore(self, position: Position, edit draft: Draft, edit best: Shortlist) {
  proved require every proposal in best.proposals { draft.rules.permit(proposal.order) }
  claim every proposal in best.proposals { draft.rules.permit(proposal.order) }
  claim identical(draft.rules, old draft.rules)

  best.budget -= 1
  if draft.is_complete() {
    return best.add(Proposal { order: draft.order, error: position.least_error })
  }

  var choices = List<Size>()
  for stencil, is_passed_over in position.is_passed_over {
    if not is_passed_over and draft.can_place(stencil) { choices.push(stencil) }
  }

  if @is_dead_end(draft, choices) { return }

  // The most promising go first, so that good orders are found early and rule out many others.
  choices.sort_by(stencil => position.rises[stencil])
  for stencil in choices {
    // allow(slow-guard): checking one stencil's rules costs less than its position will.
    draft.place(stencil)
    least_error = position.least_error + position.rises[stencil]
    if best.budget > 0 and best.has_room_for(least_error, draft.order) {
      @explore(@after(position, stencil), edit draft, edit best)
    }

    draft.undo()
  }
}

// Returns a shortlist by the trees' errors alone, unless that takes too many steps.
fn Overlaps.search(
  self,
  rules: Rules,
  count: Int,
  take bar: Proposal?,
  budget: Int,
) -> List<Proposal>? {
  claim if result is some(found) {
    every proposal in found { rules.permit(proposal.order) }
  }

  var draft = Draft(rules), best = Shortlist { capacity: count, bar, budget }
  @explore(@start(), edit draft, edit best)
  if best.budget > 0 { best.proposals } else { none }
}

// Adds the waiting piles' errors to some proposals, and returns the best `count`. The deepest piles
// come last, when few proposals are left that the bar doesn't beat.
fn settle(
  print: Print,
  edit waiting: [Deferred],
  proposals: [Proposal],
  count: Int,
  bar: Proposal?,
) -> List<Proposal> {
  claim every kept in result { proposals.any(proposal => proposal.order == kept.order) }

  var errors = proposals.map(proposal => proposal.error)
  var left = List.filled_by(proposals.size, index => index), start = 0
  waiting.sort_by(next => next.pile.stencils.size)
  while start < waiting.size {
    depth = waiting[start].pile.stencils.size
    end = waiting.partition_point(next => next.pile.stencils.size <= depth)
    var orders = List<[Size]>()
    for index in left { orders.push(proposals[index].order) }
    for at, error in deferred.errors_of(edit waiting[start..end], print, orders) {
      errors[left[at]] += error
    }

    if bar is some(best) {
      left.retain(index => not best.beats(errors[index], proposals[index].order))
    }

    start = end
  }

  var best = Shortlist { capacity: count, budget: 0 }
  for index in left {
    best.add(Proposal { order: proposals[index].order, error: errors[index] })
  }

  best.proposals
}

// Returns the best orders over all the piles, unless that takes too many steps.
fn Overlaps.attempt(
  self,
  print: Print,
  rules: Rules,
  edit waiting: [Deferred],
  count: Int,
  budget: Int,
) -> List<Proposal>? {
  claim if result is some(found) {
    every proposal in found { rules.permit(proposal.order) }
  }

  if waiting.is_empty() { return @search(rules, count, none, Int.max_value()) }
  guesses = settle(print, edit waiting, try @search(rules, count, none, budget), count, none)
  bar = guesses.get(count - 1) else return guesses
  settle(print, edit waiting, try @search(rules, count, bar, budget), count, bar)
}

// Returns up to `count` orders, with the closest to the drawing first. They're the same for any
// `budget`, which only says how soon more piles get trees.
pub fn best_orders(
  print: Print,
  rules: Rules,
  survey: Survey,
  count: Int,
  budget: Int = first_budget,
) -> List<Proposal> {
  require count > 0
  claim every proposal in result { rules.permit(proposal.order) }

  var overlaps = Overlaps(print, rules), shallow = List<Deferred>(), deep = List<Deferred>()
  for pile in survey.piles {
    if pile.is_shallow() { shallow.push(Deferred { pile }) } else { deep.push(Deferred { pile }) }
  }

  var most_orders = 24, steps = budget
  overlaps.add_trees(print, rules, edit shallow, most_orders)
  if overlaps.attempt(print, rules, edit deep, count, steps) is some(found) { return found }

  (most_orders, steps) = (120, 4 * steps)
  overlaps.add_trees(print, rules, edit deep, most_orders)
  if overlaps.attempt(print, rules, edit deep, count, steps) is some(found) { return found }

  var left = List<read Pile>()
  for next in deep { left.push(next.pile) }
  sorted = piles.sort_pixels(print, left)
  var waiting = List<Deferred>()
  for pile in sorted.piles { waiting.push(Deferred { pile }) }
  loop {
    before = (overlaps.trees.size, steps)
    (most_orders, steps) = (6 * most_orders, min(4 * steps, largest_budget))
    overlaps.add_trees(print, rules, edit waiting, most_orders)
    if (overlaps.trees.size, steps) == before { continue }
    if overlaps.attempt(print, rules, edit waiting, count, steps) is some(found) { return found }
  }
}
