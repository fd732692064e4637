// Scores piles that have too many orders to try them all, in just the orders that are asked for.
import parallel
import ./bands { Print }
import ./piles { Pile }
import ./trees { Tree }

// The piles are shared among threads in this many parts.
const part_count = 32

// `known` has the errors of some orders of the pile's members.
pub data Deferred { pile: read Pile, known: Map<List<Size>, Int> = Map() }

// `turns` says, for each order of all the stencils, when each of them is printed.
fn Deferred.add_errors(edit self, print: Print, turns: [List<Size>], edit totals: [Int]) {
  // Orders that are listed together mostly agree about a pile, so they're taken in runs.
  stencils = @pile.stencils
  var runs = List<(Size, List<Size>)>(), members: List<Size> = List.filled_by(stencils.size, i => i)
  for index, turn in turns {
    if index > 0 and members.is_sorted_by(member => turn[stencils[member]]) { continue }
    members.sort_by(member => turn[stencils[member]])
    runs.push((index, members))
  }

  var unknown = List<List<Size>>()
  for (_, order) in runs {
    if @known.has(order) { continue }
    @known[order] = 0
    unknown.push(order)
  }

  if not unknown.is_empty() {
    unknown.sort()
    (tree, leaves) = Tree.of(stencils.size, unknown)
    errors = @pile.errors(print, tree)
    for index, order in unknown { @known[order] = errors[leaves[index]] }
  }

  var end = totals.size
  for (start, order) in reverse runs {
    error = @known.get(order) else panic("each run's order has been scored")
    for edit total in totals[start..end] { total += error }
    end = start
  }
}

// Returns the sum of some piles' errors, in each of some orders of all the stencils.
pub fn errors_of(edit piles: [Deferred], print: Print, orders: [[Size]]) -> List<Int> {
  turns = orders.map(order => {
    var turn: List<Size> = List.filled(order.size, 0)
    for position, stencil in order { turn[stencil] = position }
    turn
  })

  count = piles.size.clamp(1, part_count)
  bounds = List.filled_by(count + 1, part => part * piles.size / count)
  parts = parallel.map_parts(edit piles, bounds, (_, edit part) => {
    var totals = List.filled(turns.size, 0)
    for edit deferred in part { deferred.add_errors(print, turns, edit totals) }
    totals
  })

  List.filled_by(turns.size, index => parts.sum(totals => totals[index]))
}
