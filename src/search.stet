// Finds the permitted orders that come closest to the drawing, by branch and bound. An order's
// error is the sum of its piles' errors, so the search only reads their trees and never a pixel.
//
// Deep piles have few of the pixels but nearly all of the orders, so at first they get no trees. No
// error is negative, so the other piles still give a bound. The deep ones are then scored in just
// the orders that it can't rule out. If there are too many of those, more piles get trees.
//
// Two stencils are independent if they share no pixel and no rule. Swapping independent neighbors
// can't change a print, so of the orders that such swaps connect, only the first is tried.
part proofs/search, proofs/swaps

import parallel
import ./bands { Print }
import ./deferred { Deferred, total }
import ./order_tree { OrderTree }
import ./layering
import ./picture { Picture }
import ./piles { Pile, Survey, Trial, plain_error }
import ./sequence { Draft, Rules, is_order_of }
import ./trees { root }

// The first search may take this many steps, which is about what the next piles' trees would cost.
const first_budget = 4096

// Each later one may take this many times the last one's steps, up to the largest budget.
const budget_growth = 4
const largest_budget = 256 * 1024

// The first deep piles to get trees have at most as many orders as five stencils do, which is one
// more than a shallow pile has.
const first_most_orders = 120

// A sixth stencil multiplies the orders by this, and a later one by more. So each attempt gives
// trees to piles that are about one stencil deeper. Like the budgets, these change only the speed.
const order_growth = 6

pub data Proposal { order: List<Size>, error: Int }

// The trees of the piles that have one so far, and all else that a search through them needs.
type Forest {
  print: read Print,
  rules: read Rules,
  trees: List<OrderTree>,
  trees_of: List<List<(Size, Size)>>,  // The trees that each stencil is in, and as which member.
  is_independent: List<List<Bool>>,
}
  claim @rules.earlier.size == @print.inks.size and @trees_of.size == @print.inks.size
  claim every tree in @trees { identical(tree.rules(), @rules) }
  claim every stencil, listed in @trees_of { are_trees_of(listed, @trees, stencil) }
  claim are_swappable(@is_independent, @print, @rules)

// The least error that the trees' piles can have, once the beginning of an order has been printed.
spec fn Forest.bound(self, order: [Size]) -> Int { @trees.sum(tree => tree.bound(order)) }

// What follows from the stencils that a draft has placed so far.
type Position {
  reached: List<Size>,         // Where the draft has got to in each tree.
  least_error: Int,            // No way of finishing the draft has less.
  rises: List<Int>,            // What each stencil would add to that, if it were placed next.
  is_passed_over: List<Bool>,  // Placing one of these next would only repeat an earlier order.
}

fn Forest.new(print: Print, rules: Rules) -> Forest {
  require rules.stencil_count() == print.inks.size
  claim identical(result.print, print)
    and identical(result.rules, rules)
    and result.trees.is_empty()

  count = rules.stencil_count()
  of_earlier = parallel.filled_by(count, a => independent_of_earlier(print, rules, a))
  is_independent = List.filled_by(count, a => {
    List.filled_by(count, b => a != b and of_earlier[max(a, b)][min(a, b)])
  })

  trees_of = List.filled(count, List<(Size, Size)>())
  Forest { print, rules, trees: [], trees_of, is_independent }
}

fn independent_of_earlier(print: Print, rules: Rules, a: Size) -> List<Bool> {
  claim result.size == a and every b, is_independent in result {
    if is_independent { can_swap(print, rules, a, b) }
  }

  List.filled_by(
    a,
    b => not rules.must_precede(a, b) and not rules.must_precede(b, a) and not print.overlap(a, b),
  )
}

// An order's error, over the piles that have trees and those that are waiting.
spec fn Forest.error(self, waiting: [Deferred], order: [Size]) -> Int {
  @bound(order) + total(waiting, order)
}

// Gives a tree to each waiting pile that's shallow, or has at most so many orders.
fn Forest.add_trees(edit self, edit waiting: List<Deferred>, most_orders: Size) {
  from constants
  proved require are_of(waiting, @print)
  claim identical(@print, old @print) and identical(@rules, old @rules) and are_of(waiting, @print)
  claim every order: List<Size> {
    if @rules.permit(order) {
      @error(waiting, order) == (old self).error(old waiting, order)
    }
  }

  // Trees of one size are quicker to follow together.
  sort_by_depth(edit waiting, @print)
  var trees = parallel.filled_by(waiting.size, at => tree_for(@rules, waiting[at], most_orders))
  var left = List<Deferred>()
  while waiting.pop() is some(next) {
    invariant identical(@print, old @print) and identical(@rules, old @rules)
    invariant trees.size == waiting.size and are_of(waiting, @print) and are_of(left, @print)
    invariant every at, made in trees {
      if made is some(tree) { is_tree_for(tree, @rules, waiting[at]) }
    }

    invariant every order: List<Size> {
      if @rules.permit(order) {
        @error(waiting, order) + total(left, order) == (old self).error(old waiting, order)
      }
    }

    made = trees.pop() else panic("each pile has been tried")
    prove every order: List<Size> {
      if @rules.permit(order) {
        @error(waiting, order) + next.error(order) + total(left, order)
          == (old self).error(old waiting, order)
      }
    }

    if take made is some(tree) {
      prove is_tree_for(tree, @rules, next)
      @add_tree(tree)
    } else {
      left.push(next)
    }
  }

  waiting = left
}

fn sort_by_depth(edit waiting: [Deferred], _print: Print) {
  proved require are_of(waiting, _print)
  claim are_of(waiting, _print)
    and every order: List<Size> { total(waiting, order) == total(old waiting, order) }

  waiting.sort_by(next => next.pile.stencils.size)
}

fn tree_for(rules: Rules, next: Deferred, most_orders: Size) -> OrderTree? {
  claim if result is some(tree) { is_tree_for(tree, rules, next) }

  is_deep = not next.pile.is_shallow()
    and (most_orders == 0 or rules.among(next.pile.stencils).permit_more_than(most_orders))
  if is_deep { none } else { OrderTree(next.print, rules, next.pile) }
}

fn Forest.add_tree(edit self, take tree: OrderTree) {
  proved require identical(tree.rules(), @rules)
  claim identical(self, Forest { ..old self, trees: old @trees + [tree], trees_of: @trees_of })
  claim every order: List<Size> { @bound(order) == (old self).bound(order) + tree.bound(order) }

  proof order_tree.has_rising_stencils(tree)
  for member, stencil in tree.stencils {
    invariant @trees_of.size == old @trees_of.size and every other, listed in @trees_of {
      own = sequence.turn_of(tree.stencils, other)
      listed == (old @trees_of)[other] + if own < member { [(@trees.size, own)] } else { [] }
    }

    @trees_of[stencil].push((@trees.size, member))
  }

  @trees.push(tree)
}

fn Forest.start(self) -> Position {
  claim @is_after(result, [])

  var position = Position {
    reached: List.filled(@trees.size, root),
    least_error: 0,
    rises: List.filled(@trees_of.size, 0),
    is_passed_over: List.filled(@trees_of.size, false),
  }

  for done, tree in @trees {
    invariant position.least_error == @trees[..done].sum(earlier => earlier.bound([]))
    invariant every earlier in @trees[..done] { earlier.is_at(root, []) }
    invariant position.rises.size == @trees_of.size and every stencil, rise in position.rises {
      rise == @trees[..done].sum(earlier => earlier.rise([], stencil))
    }

    position.least_error += tree.start(edit position.rises)
  }

  position
}

// Returns the position after one more stencil than those in `order`.
fn Forest.after(self, before: Position, order: ProofOnly<List<Size>>, stencil: Size) -> Position {
  proved require @is_after(before, order) and @rules.begin_with(order + [stencil])
  claim @is_after(result, order + [stencil])

  proof rises_by(self, before, order, stencil)
  var position = copy before
  position.least_error += before.rises[stencil]
  listed = @trees_of[stencil]
  spec var moved = 0
  for done, (index, member) in listed {
    invariant 0 <= moved <= @trees.size
      and moved == if done == 0 { 0 } else { listed[done - 1].0 + 1 }

    proof moves_past(self, position.reached, position.rises, order, stencil, moved, index)
    spec earlier = position
    @trees[index].follow(order, member, edit position.reached[index], edit position.rises)
    proof moves_one(
      self, earlier.reached, earlier.rises, position.reached, position.rises, order, stencil, index,
    )
    spec moved = index + 1
  }

  proof moves_past(self, position.reached, position.rises, order, stencil, moved, @trees.size)
  for other, edit is_passed_over in position.is_passed_over {
    is_passed_over = @is_independent[stencil][other] and (is_passed_over or other < stencil)
  }

  position
}

// Returns the stencils that are worth placing next.
fn choices_at(position: Position, draft: Draft) -> List<Size> {
  claim every stencil in result { is_choice(position, draft, stencil) }
  claim every stencil in 0..position.is_passed_over.size {
    if is_choice(position, draft, stencil) { result.has(stencil) }
  }

  var choices = List<Size>()
  for stencil, is_passed_over in position.is_passed_over {
    invariant every earlier in 0..stencil {
      if is_choice(position, draft, earlier) { choices.has(earlier) }
    }

    if not is_passed_over and draft.can_place(stencil) { choices.push(stencil) }
  }

  // The most promising go first, so that good orders are found early and rule out many others.
  choices.sort_by(stencil => position.rises[stencil])
  choices
}

// No order that has one stencil anywhere before another has less error than their *floor*. They
// have none if the rules don't allow it.
type Floors = List<List<Int?>>

fn Forest.floors(self, least_error: Int) -> Floors {
  proved require least_error == @bound([])
  claim @has_floors(result)

  var floors = Floors()
  for first in 0..@trees_of.size {
    invariant floors.size == first and every done, row in floors { @are_floors_after(row, done) }

    floors.push(@floors_after(first, least_error))
  }

  floors
}

fn Forest.floors_after(self, first: Size, least_error: Int) -> List<Int?> {
  proved require least_error == @bound([])
  claim @are_floors_after(result, first)

  var tolls = List.filled(@trees_of.size, 0)
  for done, tree in @trees {
    invariant tolls.size == @trees_of.size
      and every second, toll in tolls { toll == toll_in(@trees[..done], first, second) }

    tree.add_tolls(first, edit tolls)
  }

  List.filled_by(tolls.size, second => {
    if @rules.must_precede(second, first) { none } else { least_error + tolls[second] }
  })
}

// A stencil that was passed over has to wait for one that it isn't independent of, and that may be
// barred from coming first. So this plays out the rest of a draft, heeding only what each pair
// calls for. If even that gets stuck, the draft is a dead end.
fn Forest.is_dead_end(
  self,
  floors: Floors,
  position: Position,
  draft: Draft,
  best: Shortlist,
) -> Bool {
  proved require identical(draft.rules, @rules) and @is_after(position, draft.order)
  proved require @has_floors(floors)
  claim if result {
    every order: List<Size> {
      if @goes_on(draft.order, order) { best.shuts_out(@bound(order), order) }
    }
  }

  var left = List<Size>(), is_waiting = copy position.is_passed_over
  for stencil, is_placed in draft.is_placed {
    invariant every other: Size {
      left.has(other) == (other < stencil and not draft.order.has(other))
    }

    if not is_placed { left.push(stencil) }
  }

  while not left.is_empty() {
    // A stencil that's still waiting is independent of all that have been played.
    invariant @is_playing_out(draft.order, left, is_waiting)

    at = first_free(floors, left, is_waiting, best, draft.order) else {
      prove every order: List<Size> {
        if @goes_on(draft.order, order) { best.shuts_out(@bound(order), order) }
      } by {
        one_is_free(self, floors, left, is_waiting, best, draft.order, order)
      }

      return true
    }

    is_independent = @is_independent[left.remove(at)]
    for other, edit flag in is_waiting { flag &= is_independent[other] }
  }

  false
}

// Finds a stencil that isn't waiting, and that an order on the list may have before all that's
// left.
inline fn first_free(
  floors: Floors,
  left: [Size],
  is_waiting: [Bool],
  best: Shortlist,
  start: [Size],
) -> Size? {
  claim if result is some(at) {
    at < left.size
  } else {
    is_stuck(floors, left, is_waiting, best, start)
  }

  for at, first in left {
    if is_waiting[first] { continue }
    row = floors[first]
    is_free = left.all(second => {
      second == first or (row[second] is some(floor) and best.has_room_for(floor, start))
    })

    if is_free { return at }
  }

  none
}

// With a `bar`, it collects all the proposals that the bar doesn't beat. Otherwise it has the best
// so far, with the best first.
type Shortlist { proposals: List<Proposal> = [], capacity: Int, bar: Proposal? = none }
  claim @capacity > 0 and (@bar is not none or is_ranking(@proposals, @capacity))

// Whether there are at most `count` proposals, with the closest to the drawing first.
pub spec fn is_ranking(proposals: [Proposal], count: Int) -> Bool {
  proposals.size <= count and every j, later in proposals {
    every i in 0..j { proposals[i].error <= later.error }
  }
}

// Of two orders with the same error, the one that's closer to the job's own listing wins.
fn Proposal.beats(self, error: Int, order: [Size]) -> Bool {
  claim result == is_ahead(self, error, order)

  @error < error or (@error == error and @order[..] < order)
}

// Whether an order that has this beginning, and at least this error, could get on the list.
fn Shortlist.has_room_for(self, error: Int, order: [Size]) -> Bool {
  claim result or @shuts_out(error, order)

  if @bar is some(bar) { return not bar.beats(error, order) }
  @proposals.size < @capacity or not @proposals[@capacity - 1].beats(error, order)
}

fn Shortlist.add(edit self, take proposal: Proposal) {
  claim @improves_on(old self) and @covers(proposal.error, proposal.order)
  claim every kept in @proposals { kept == proposal or (old @proposals).has(kept) }

  if @bar is not none { return @proposals.push(proposal) }
  rank = @proposals.partition_point(other => other.beats(proposal.error, proposal.order))
  @proposals.insert(rank, proposal)
  @proposals.truncate(@capacity)
}

// A search stops early if it uses up its `budget` of steps.
fn Forest.explore(
  self,
  floors: Floors,
  position: Position,
  edit draft: Draft,
  edit best: Shortlist,
  edit budget: Int,
) {
  proved require identical(draft.rules, @rules) and @is_after(position, draft.order)
  proved require is_first(@is_independent, draft.order) and @has_scored(best.proposals)
  proved require @has_floors(floors)
  claim identical(draft.rules, old draft.rules) and draft.order == old draft.order
  claim @has_scored(best.proposals) and best.improves_on(old best) and budget < old budget
  claim every order: List<Size> {
    if budget > 0 and @goes_on(draft.order, order) { best.covers(@bound(order), order) }
  }

  budget -= 1
  start: ProofOnly<List<Size>> = proof_only(draft.order)
  prove every order: List<Size> {
    if @goes_on(start, order) { @goes_on_by_choice(start, order) }
  } by {
    next_is_choice(self, start, order)
  }

  if draft.is_complete() {
    proof sequence.beginnings(@rules, start)
    return best.add(Proposal { order: draft.order, error: position.least_error })
  }

  if @is_dead_end(floors, position, draft, best) { return }
  choices = choices_at(position, draft)
  for done, stencil in choices {
    invariant identical(draft.rules, @rules) and draft.order == start
    invariant budget <= 0 or @has_covered(best, start, choices[..done])

    // allow(slow-guard): checking one stencil's rules costs less than its position will.
    draft.place(stencil)
    proof places_choice(self, position, draft, start, stencil)
    spec before = best
    least_error = position.least_error + position.rises[stencil]
    if budget > 0 and best.has_room_for(least_error, draft.order) {
      @explore(floors, @after(position, start, stencil), edit draft, edit best, edit budget)
    } else {
      proof if budget > 0 { rules_out(self, best, draft.order) }
    }

    proof if budget > 0 {
      covers_one_more(self, before, best, start, choices[..done], stencil)
    }

    draft.undo()
  }
}

// Returns a shortlist by the trees' errors alone, unless that takes too many steps.
fn Forest.search(self, count: Int, take bar: Proposal?, budget: Int) -> Shortlist? {
  require count > 0
  claim if result is some(found) {
    found.capacity == count
      and found.bar == bar
      and @has_scored(found.proposals)
      and every order: List<Size> {
        if @is_tried(order) { found.covers(@bound(order), order) }
      }
  }

  var draft = Draft(@rules), best = Shortlist { capacity: count, bar }, steps = budget
  start = @start()
  @explore(@floors(start.least_error), start, edit draft, edit best, edit steps)
  if steps > 0 { best } else { none }
}

// Adds some piles' errors to those of the proposals that are `left`.
fn add_errors(edit piles: [Deferred], proposals: [Proposal], edit left: [Entry]) {
  proved require are_orders(proposals) and every entry in left { entry.index < proposals.size }
  claim deferred.are_same(piles, old piles)
  claim every at, entry in left {
    entry.index == (old left)[at].index
      and entry.error == (old left)[at].error + total(old piles, proposals[entry.index].order)
  }

  var orders = List<[Size]>()
  for done, entry in left {
    invariant orders.size == done
      and every at, order in orders { order == proposals[left[at].index].order }

    orders.push(proposals[entry.index].order)
  }

  errors = deferred.errors_of(edit piles, orders)
  for at, edit entry in left { entry.error += errors[at] }
}

// One of some proposals, with its error so far.
type Entry { index: Size, error: Int }

// Adds the waiting piles' errors to some proposals, and returns the best `count`. The deepest piles
// come last, when few proposals are left that the bar doesn't beat.
fn settle(
  print: Print,
  edit waiting: [Deferred],
  proposals: [Proposal],
  count: Int,
  bar: Proposal?,
) -> Shortlist {
  require count > 0
  proved require are_orders(proposals) and are_of(waiting, print) and waiting.size > 0
  claim are_of(waiting, print)
    and every order: List<Size> { total(waiting, order) == total(old waiting, order) }
  claim result.capacity == count
    and result.bar is none
    and is_settled(result, proposals, old waiting, bar)

  sort_by_depth(edit waiting, print)
  spec sorted = waiting
  var left = List.filled_by(proposals.size, index => Entry { index, error: proposals[index].error })
  var start: Size = 0
  while start < waiting.size {
    depth = waiting[start].pile.stencils.size
    end = start + waiting[start..].partition_point(next => next.pile.stencils.size <= depth)
    spec (earlier, piles) = (left, waiting[start..end])
    add_errors(edit waiting[start..end], proposals, edit left)
    spec added = left
    left.retain(entry => not is_barred(bar, entry.error, proposals[entry.index].order))
    proof still_left(earlier, added, left, proposals, sorted, piles, start, end, bar)
    start = end
  }

  best = shortlist_of(left, proposals, count)
  best
}

fn is_barred(bar: Proposal?, error: Int, order: [Size]) -> Bool {
  claim result == is_behind(bar, error, order)

  bar is some(best) and best.beats(error, order)
}

fn shortlist_of(entries: [Entry], proposals: [Proposal], count: Int) -> Shortlist {
  require count > 0
  proved require every entry in entries { entry.index < proposals.size }
  claim result.capacity == count and result.bar is none and is_best_of(result, entries, proposals)

  var best = Shortlist { capacity: count }
  for entry in entries {
    best.add(Proposal { order: proposals[entry.index].order, error: entry.error })
  }

  best
}

// Returns the best orders over all the piles, unless that takes too many steps.
fn Forest.attempt(self, edit waiting: [Deferred], count: Int, budget: Int) -> List<Proposal>? {
  require count > 0
  proved require are_of(waiting, @print)
  claim are_of(waiting, @print)
    and every order: List<Size> { total(waiting, order) == total(old waiting, order) }
  claim if result is some(found) { @are_best(found, old waiting, count) }

  if waiting.is_empty() {
    exact = try @search(count, none, Int.max_value())
    proof has_best(self, exact, waiting)
    return exact.proposals
  }

  likely = try @search(count, none, budget)
  guesses = settle(@print, edit waiting, likely.proposals, count, none)
  if likely.proposals.size < count {
    // No order was left out, so there are no rivals to look for.
    proof has_few(self, likely, guesses, old waiting)
    return guesses.proposals
  }

  bar = guesses.proposals.last() else panic("some guess is best")
  rivals = try @search(count, bar, budget)
  spec unsettled = waiting
  best = settle(@print, edit waiting, rivals.proposals, count, bar)
  proof clears_bar(self, rivals, best, unsettled, old waiting, bar)
  best.proposals
}

fn deferred_of(print: Print, survey: Survey) -> List<Deferred> {
  claim are_of(result, print)
    and every order: List<Size> { total(result, order) == survey.error(Trial { print, order }) }

  var waiting = List<Deferred>()
  for done, pile in survey.piles {
    invariant are_of(waiting, print) and every order: List<Size> {
      total(waiting, order)
        == survey.piles[..done].sum(earlier => earlier.error_in(Trial { print, order }))
    }

    waiting.push(Deferred(print, pile))
  }

  waiting
}

fn sort_pixels(print: Print, deep: [Deferred]) -> Survey {
  proved require are_of(deep, print)
  claim every order: List<Size> { result.error(Trial { print, order }) == total(deep, order) }

  var left = List<read Pile>()
  for done, next in deep {
    invariant every order: List<Size> {
      left.sum(pile => pile.error_in(Trial { print, order })) == total(deep[..done], order)
    }

    left.push(next.pile)
  }

  piles.sort_pixels(print, left)
}

// Returns up to `count` orders, with the closest to the drawing first. They're the same for any
// `budget`, which only says how soon more piles get trees.
pub fn best_orders(
  print: Print,
  rules: Rules,
  survey: Survey,
  count: Int,
  budget: Int = first_budget,
) -> List<Proposal> {
  require count > 0
  claim result.size > 0 and is_ranking(result, count)

  // Each order uses each stencil exactly once, and respects the required sequences.
  claim every proposal in result { rules.permit(proposal.order) }

  // A proposal's error is that of its proof.
  claim every drawing: Picture {
    if survey.is_of(print, drawing) {
      every proposal in result {
        proposal.error == plain_error(print, drawing, proposal.order)
      }
    }
  }

  // No permitted order is closer to the drawing than the first.
  claim every drawing: Picture {
    every order: List<Size> {
      if survey.is_of(print, drawing) and rules.permit(order) {
        result[0].error <= plain_error(print, drawing, order)
      }
    }
  }

  // One that's closer than the last prints just as some proposal does.
  claim every drawing: Picture {
    every order: List<Size> {
      if survey.is_of(print, drawing) and rules.permit(order) {
        result[result.size - 1].error <= plain_error(print, drawing, order)
          or any proposal in result { layering.print_alike(print, proposal.order, order) }
      }
    }
  }

  var forest = Forest(print, rules)
  found = forest.find_best(survey, count, budget)
  prove every drawing: Picture {
    every order: List<Size> {
      if survey.is_of(print, drawing) and rules.permit(order) {
        is_no_better(found, print, drawing, order)
      }
    }
  } by {
    none_is_better(forest, survey, found, count, drawing, order)
  }

  found
}

// Gives trees to more and more piles, until an attempt succeeds.
fn Forest.find_best(edit self, survey: Survey, count: Int, budget: Int) -> List<Proposal> {
  require count > 0
  proved require @trees.is_empty()
  claim identical(@print, old @print)
    and identical(@rules, old @rules)
    and @are_best_by(result, survey, count)

  print = @print
  var deep = deferred_of(print, survey), steps = budget
  @add_trees(edit deep, 0)
  if @attempt(edit deep, count, steps) is some(found) { return found }

  var most_orders = first_most_orders
  steps *= budget_growth
  @add_trees(edit deep, most_orders)
  if @attempt(edit deep, count, steps) is some(found) { return found }

  sorted = sort_pixels(print, deep)
  var waiting = deferred_of(print, sorted)
  loop {
    invariant every order: List<Size> {
      if @rules.permit(order) {
        @error(waiting, order) == survey.error(Trial { print, order })
      }
    }

    before = (@trees.size, steps)
    (most_orders, steps) = (order_growth * most_orders, min(budget_growth * steps, largest_budget))
    @add_trees(edit waiting, most_orders)
    if (@trees.size, steps) == before { continue }
    if @attempt(edit waiting, count, steps) is some(found) { return found }
  }
}
