// Scores piles that have too many orders to try them all, in just the orders that are asked for.
import parallel
import ./bands { Print }
import ./piles { Pile, Trial }
import ./sequence { among, are_rising, is_order_of, turn_of }
import ./trees { Tree }

// The piles are shared among threads in at most this many parts.
const part_count = 32

// `known` has the errors of some orders of the pile's members.
pub type Deferred {
  pub readonly print: read Print,
  pub readonly pile: read Pile,
  known: Map<List<Size>, Int> = Map(),
}
  claim are_rising(@pile.stencils, @print.inks.size)
  claim every members, error in @known { error == @pile.error(@print, members) }

pub fn Deferred.new(print: Print, pile: Pile) -> Deferred {
  require every stencil in pile.stencils { stencil < print.inks.size }
  claim identical(result.print, print) and identical(result.pile, pile)

  Deferred { print, pile }
}

pub spec fn Deferred.error(self, order: [Size]) -> Int {
  claim result >= 0

  @pile.error_in(Trial { print: @print, order })
}

// The sum of some piles' errors in one order.
pub spec fn total(piles: [Deferred], order: [Size]) -> Int {
  claim result >= 0

  piles.sum(next => next.error(order))
}

// Whether they stand for the same piles, whatever they've learned since.
pub spec fn are_same(piles: [Deferred], others: [Deferred]) -> Bool {
  piles.size == others.size and every at, next in piles {
    identical(next.print, others[at].print) and identical(next.pile, others[at].pile)
  }
}

pub proof fn same_total(piles: [Deferred], others: [Deferred], order: [Size]) {
  require are_same(piles, others)
  claim total(piles, order) == total(others, order)
}

// An order of all the stencils, and when each of them is printed in it.
type Turns { order: ProofOnly<List<Size>>, of: List<Size> }
  claim is_order_of(@order, @of.size)
    and every stencil, turn in @of { turn == turn_of(@order, stencil) }

fn Turns.new(order: [Size]) -> Turns {
  proved require is_order_of(order, order.size)
  claim result.order == order and result.of.size == order.size

  Turns { order: proof_only(order), of: sequence.turns_in(order) }
}

// Puts a pile's members in the order that they're printed, and returns whether any moved.
fn Turns.arrange(self, stencils: [Size], edit members: List<Size>) -> Bool {
  proved require are_rising(stencils, @of.size) and is_order_of(members, stencils.size)
  claim members == among(@order, stencils) and is_order_of(members, stencils.size)
  claim result or members == old members

  has_moved = not members.is_sorted_by(member => @of[stencils[member]])
  if has_moved { members.sort_by(member => @of[stencils[member]]) }
  proof sequence.sorted_is_among(@order, @of.size, stencils, members)
  has_moved
}

// Scores any of some orders of its members that it doesn't know yet.
fn Deferred.learn(edit self, orders: [List<Size>]) {
  claim identical(@print, old @print) and identical(@pile, old @pile)

  var new = Set<List<Size>>()
  for order in orders {
    if not @known.has(order) { new.add(order) }
  }

  if new.is_empty() { return }
  unknown = new.keys().sorted()
  (tree, leaves) = Tree.of(@pile.stencils.size, unknown)
  errors = @pile.errors(@print, tree)
  for index, order in unknown { @known[order] = errors[leaves[index]] }
}

fn Deferred.error_of(self, members: [Size]) -> Int {
  claim result == @pile.error(@print, members)

  @known.get(members) else panic("each run's order has been scored")
}

fn Deferred.add_errors(edit self, all_turns: [Turns], edit totals: [Int]) {
  require totals.size == all_turns.size,
    every turns in all_turns { turns.of.size == @print.inks.size }
  claim identical(@print, old @print) and identical(@pile, old @pile)
  claim every index, turns in all_turns {
    totals[index] == (old totals)[index] + @error(turns.order)
  }

  // Orders that are listed together mostly agree about a pile, so they're taken in runs.
  var members = sequence.first_order(@pile.stencils.size)
  var runs = List<List<Size>>()
  var run_of = List<Size>()
  for index, turns in all_turns {
    invariant is_order_of(members, @pile.stencils.size) and (index == 0 or runs.last() == members)
    invariant run_of.size == index
    invariant every done, run in run_of {
      runs.get(run) == among(all_turns[done].order, @pile.stencils)
    }

    has_moved = turns.arrange(@pile.stencils, edit members)
    if has_moved or index == 0 { runs.push(members) }
    run_of.push(runs.size - 1)
  }

  @learn(runs)
  errors = runs.map(order => @error_of(order))
  for index, edit sum in totals { sum += errors[run_of[index]] }
}

fn totals_of(edit piles: [Deferred], all_turns: [Turns]) -> List<Int> {
  claim are_same(piles, old piles) and result.size == all_turns.size
  claim every index, turns in all_turns { result[index] == total(old piles, turns.order) }

  var totals = List.filled(all_turns.size, 0)
  for next in 0..piles.size { piles[next].add_errors(all_turns, edit totals) }

  totals
}

// Returns the sum of some piles' errors, in each of some orders of all the stencils.
pub fn errors_of(edit piles: [Deferred], orders: [[Size]]) -> List<Int> {
  proved require every order in orders { is_order_of(order, order.size) }
  claim are_same(piles, old piles) and result.size == orders.size
  claim every index, order in orders { result[index] == total(old piles, order) }

  all_turns = orders.map(order => Turns(order))
  size = max(piles.size.ceil_div(part_count), 1)
  var parts = List.filled(piles.size.ceil_div(size), List<Int>())
  parallel.each_index(parts.size, part => {
    invariant every done in 0..part {
      are_totals(parts[done], part_of(old piles, size, done), all_turns)
    }

    parts[part] = totals_of(edit piles.chunk_up_to(part, size), all_turns)
  })

  var totals = List.filled(orders.size, 0)
  for part, more in parts {
    invariant are_totals(totals, (old piles)[..min(part * size, piles.size)], all_turns)

    for index, edit sum in totals { sum += more[index] }
  }

  totals
}

spec fn part_of(piles: [Deferred], size: Size, part: Size) -> [Deferred] {
  piles[min(part * size, piles.size)..min(part * size + size, piles.size)]
}

spec fn are_totals(totals: [Int], piles: [Deferred], all_turns: [Turns]) -> Bool {
  totals.size == all_turns.size
    and every index, turns in all_turns { totals[index] == total(piles, turns.order) }
}
