// Finds the permitted orders that come closest to the drawing, by branch and bound. An order's
// error is the sum of its piles' errors, so the search only reads their trees and never a pixel.
//
// Two stencils are independent if they share no pixel and no rule. Swapping independent neighbors
// can't change a print, so of the orders that such swaps connect, only the first is tried.
import parallel
import ./ink { Print }
import ./order_tree { OrderTree }
import ./picture { Picture }
import ./piles { Pile }
import ./sequence { Draft, Rules }

pub data Proposal { order: List<Size>, error: Int }

type Overlaps {
  trees: List<OrderTree>,
  trees_of: List<List<Size>>,  // For each stencil, the trees that it's in.
  is_independent: List<List<Bool>>,
}

// What follows from the stencils that a draft has placed so far.
type Position {
  nodes: List<Size>,           // Where the draft has got to in each tree.
  least_error: Int,            // No way of finishing the draft has less.
  is_passed_over: List<Bool>,  // Placing one of these next would only repeat an earlier order.
}

fn Overlaps.new(take trees: List<OrderTree>, rules: Rules) -> Overlaps {
  count = rules.stencil_count()
  var trees_of = List.filled(count, List<Size>())
  var is_independent = List.filled_by(count, a => {
    List.filled_by(
      count,
      b => a != b and not rules.must_precede(a, b) and not rules.must_precede(b, a),
    )
  })

  for index, tree in trees {
    for a in tree.stencils {
      trees_of[a].push(index)
      for b in tree.stencils { is_independent[a][b] = false }
    }
  }

  Overlaps { trees, trees_of, is_independent }
}

fn Overlaps.start(self) -> Position {
  Position {
    nodes: List.filled(@trees.size, order_tree.root),
    least_error: @trees.sum(tree => tree.least_error(order_tree.root)),
    is_passed_over: List.filled(@trees_of.size, false),
  }
}

fn Overlaps.after(self, before: Position, stencil: Size) -> Position {
  var position = copy before
  for index in @trees_of[stencil] {
    tree = @trees[index]
    node = tree.after(before.nodes[index], stencil)
    position.least_error += tree.least_error(node) - tree.least_error(before.nodes[index])
    position.nodes[index] = node
  }

  for other, edit is_passed_over in position.is_passed_over {
    is_passed_over = @is_independent[stencil][other] and (is_passed_over or other < stencil)
  }

  position
}

// A stencil that was passed over has to wait for one that it isn't independent of. So a draft is a
// dead end unless all that's left to place is linked to one of its `choices`.
fn Overlaps.is_dead_end(self, draft: Draft, choices: [Size]) -> Bool {
  var is_reached = copy draft.is_placed, pending = copy choices
  while pending.pop() is some(stencil) {
    if replace(edit is_reached[stencil], true) { continue }
    for other, is_independent in @is_independent[stencil] {
      if not is_independent and not is_reached[other] { pending.push(other) }
    }
  }

  is_reached.has(false)
}

// The best proposals so far, with the best first.
type Shortlist { proposals: List<Proposal>, capacity: Int }

// Of two orders with the same error, the one that's closer to the job's own listing wins.
fn Proposal.beats(self, error: Int, order: [Size]) -> Bool { (@error, @order[..]) < (error, order) }

// Whether an order that has this beginning, and at least this error, could get on the list.
fn Shortlist.has_room_for(self, error: Int, order: [Size]) -> Bool {
  @proposals.size < @capacity or not @proposals[@capacity - 1].beats(error, order)
}

fn Shortlist.add(edit self, take proposal: Proposal) {
  claim every kept in @proposals { kept == proposal or (old @proposals).has(kept) }

  rank = @proposals.partition_point(other => other.beats(proposal.error, proposal.order))
  @proposals.insert(rank, proposal)
  @proposals.truncate(@capacity)
}

fn Overlaps.explore(self, position: Position, edit draft: Draft, edit best: Shortlist) {
  proved require every proposal in best.proposals { draft.rules.permit(proposal.order) }
  claim every proposal in best.proposals { draft.rules.permit(proposal.order) }
  claim identical(draft.rules, old draft.rules)

  if draft.is_complete() {
    return best.add(Proposal { order: draft.order, error: position.least_error })
  }

  var choices = List<Size>()
  for stencil, is_passed_over in position.is_passed_over {
    if not is_passed_over and draft.can_place(stencil) { choices.push(stencil) }
  }

  if @is_dead_end(draft, choices) { return }

  // The most promising go first, so that good orders are found early and rule out many others.
  var branches = choices.map(stencil => (stencil, @after(position, stencil)))
  branches.sort_by(branch => branch.1.least_error)
  for (stencil, next) in branches {
    // allow(slow-guard): checking one stencil's rules costs less than its position did.
    draft.place(stencil)
    if best.has_room_for(next.least_error, draft.order) { @explore(next, edit draft, edit best) }
    draft.undo()
  }
}

// Returns up to `count` orders, with the closest to the drawing first.
pub fn best_orders(
  print: Print,
  drawing: Picture,
  rules: Rules,
  all_piles: [Pile],
  count: Int,
) -> List<Proposal> {
  require count > 0
  claim every proposal in result { rules.permit(proposal.order) }

  trees = parallel.map(all_piles, pile => OrderTree(print, drawing, rules, pile))
  overlaps = Overlaps(trees, rules)
  var draft = Draft(rules), best = Shortlist { proposals: [], capacity: count }
  overlaps.explore(overlaps.start(), edit draft, edit best)
  best.proposals
}
