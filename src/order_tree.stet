// Bounds a pile's error, given the beginning of an order.
part proofs/order_tree

import ./bands { Print }
import ./piles { Pile, Trial }
import ./sequence { Rules, among, are_rising, turn_of }
import ./trees { Node, Tree, is_child, root }

// A table is quicker to follow than nodes are, but for more stencils it takes far more memory.
const widest_table = 5

// A table has a row for each beginning of an order, with an item for each member that could come
// next.
type Row {
  rises: [Int; widest_table],  // How much it would raise the least error that's still possible.
  next: [u8; widest_table],    // The row that it would lead to.
}

// This row is for all beginnings that leave nothing to choose, so its rises are 0.
const finished = 1

// With nodes, each has the least error of the orders that pass through it.
type Orders = tabled(List<Row>) | nodes(Tree, least_errors: List<Int>)

// Every permitted order of a pile's stencils. The beginning of one is a row or a node, and is
// `root` before anything is printed.
pub type OrderTree {
  pub readonly stencils: List<Size>,
  least_error: Int,
  floors: List<List<Int>>,  // What `floors_before` returns for each member.
  orders: Orders,
  model: ProofOnly<Model>,
}
  claim @model.is_sound(@stencils) and @least_error == @model.errors[root]
  claim @floors.size == @stencils.size
    and every later, floors in @floors { are_floors(floors, @model.tree, @model.errors, later) }
  claim match @orders {
    :tabled(rows) => is_table(rows, @model.row_nodes, @model.tree, @model.errors)
    :nodes(tree, errors) => identical(tree, @model.tree) and errors == @model.errors
  }

pub spec fn OrderTree.rules(self) -> Rules { @model.rules }

// The least error that the pile can have, once the beginning of an order has been printed.
pub spec fn OrderTree.bound(self, order: [Size]) -> Int {
  opaque

  @model.errors[@node(order)]
}

// What a stencil would add to that, if it came next.
pub spec fn OrderTree.rise(self, order: [Size], stencil: Int) -> Int {
  opaque

  rise_of(@model.tree, @model.errors, @node(order), turn_of(@stencils, stencil))
}

// The least that's added to the bound by printing one stencil anywhere before another.
pub spec fn OrderTree.toll(self, first: Int, second: Int) -> Int {
  opaque

  (member, later) = (turn_of(@stencils, first), turn_of(@stencils, second))
  if max(member, later) < @stencils.size { @floors[later][member] - @least_error } else { 0 }
}

// Whether a row or a node stands for the beginning of an order.
pub spec fn OrderTree.is_at(self, at: Size, order: [Size]) -> Bool {
  opaque

  if @orders is :tabled(_) {
    is_row(@model.row_nodes, @model.tree, at, @node(order))
  } else {
    at == @node(order)
  }
}

// Gives each node the least of its children's errors.
fn pass_errors_up(tree: Tree, edit errors: [Int]) {
  proved require tree.is_indexed() and errors.size == tree.nodes.size
  claim every at in 0..errors.size { is_least(tree, old errors, errors, at) }

  for parent in reverse 0..tree.nodes.size {
    invariant every at in 0..parent { errors[at] == (old errors)[at] }

    // A node that's done has the least error of any leaf beneath it.
    invariant every at in parent..errors.size { is_least(tree, old errors, errors, at) }

    if parent + 1 == tree.nodes[parent].end { continue }
    errors[parent] = errors[best_child(tree, errors, parent)]
  }
}

fn best_child(tree: Tree, errors: [Int], parent: Size) -> Size {
  proved require tree.is_indexed() and errors.size == tree.nodes.size
  proved require parent < errors.size and parent + 1 != tree.nodes[parent].end
  claim is_child(tree.nodes, parent, result)
  claim every at in 0..errors.size {
    if is_child(tree.nodes, parent, at) { errors[result] <= errors[at] }
  }

  var best = parent + 1, child = parent + 1
  while child < tree.nodes[parent].end {
    invariant tree.is_next_child(parent, child) and is_child(tree.nodes, parent, best)

    // No child so far has less error than the best.
    invariant every at in 0..child {
      if is_child(tree.nodes, parent, at) { errors[best] <= errors[at] }
    }

    if errors[child] < errors[best] { best = child }
    child = tree.nodes[child].end
  }

  best
}

// Returns the least error that's possible with each member somewhere before this one. A member that
// can't come before it gets the worst error of all.
fn floors_before(tree: Tree, errors: [Int], later: Size) -> List<Int> {
  proved require tree.is_indexed() and errors.size == tree.nodes.size
  claim are_floors(result, tree, errors, later)

  worst = errors.max() else panic("a tree has a root")
  var floors = List.filled(tree.width, worst), at: Size = root + 1
  while at < tree.nodes.size {
    // The only nodes that are skipped already have `later` on their paths.
    invariant at > root and has_floors(floors, tree, errors, later, at)

    Node { member, end, .. } = tree.nodes[at]
    if member == later {
      proof trees.below_have_member(tree, at)
      at = end
    } else {
      floors[member] = min(floors[member], errors[at])
      at += 1
    }
  }

  floors
}

// Returns a table's rows, and the node that each stands for.
fn table_of(tree: Tree, errors: [Int]) -> (List<Row>, List<Size?>) {
  require tree.width <= widest_table
  proved require tree.is_indexed() and errors.size == tree.nodes.size
  claim is_table(result.0, result.1, tree, errors)

  var rows = List<Row>(), row_nodes: List<Size?> = [root, none]
  while rows.size < row_nodes.size {
    var row = Row { rises: [0; widest_table], next: [finished; widest_table] }
    if row_nodes[rows.size] is some(parent) { row.fill(tree, errors, parent, edit row_nodes) }
    rows.push(row)
  }

  rows.shrink_to_fit()
  (rows, row_nodes)
}

// Fills in a node's row, and lists those of its children that need rows too.
fn Row.fill(edit self, tree: Tree, errors: [Int], take parent: Size, edit row_nodes: List<Size?>) {
  require tree.width <= widest_table
  proved require tree.is_indexed() and errors.size == tree.nodes.size and starts_table(row_nodes)
  proved require every member in 0..widest_table {
    @rises[member] == 0 and @next[member] == finished
  }

  claim (old row_nodes).is_prefix_of(row_nodes)
    and @is_of(parent, tree.width, row_nodes, tree, errors)

  for member in 0..tree.width {
    child = tree.child(parent, member) else continue
    @rises[member] = errors[child] - errors[parent]
    if tree.nodes[child].depth < tree.width - 1 {
      @next[member] = u8(row_nodes.size)
      row_nodes.push(child)
    }
  }
}

pub fn OrderTree.new(
  print: Print,
  rules: Rules,
  pile: Pile,
  widest: Size = widest_table,
) -> OrderTree {
  require every stencil in pile.stencils { stencil < rules.stencil_count() }
  claim result.stencils == pile.stencils and identical(result.rules(), rules)

  // Once a whole order has been printed, the bound is the pile's error in that order.
  claim every trial: Trial {
    if identical(trial.print, print) and rules.permit(trial.order) {
      result.bound(trial.order) == pile.error_in(trial)
    }
  }

  own_rules = rules.among(pile.stencils)
  spec ruled = own_rules
  tree = Tree.of_all(own_rules)
  var errors = pile.errors(print, tree)
  spec scored = errors
  pass_errors_up(tree, edit errors)
  proof is_sound(rules, ruled, pile.stencils, tree, scored, errors)
  prove every trial: Trial {
    if identical(trial.print, print) and rules.permit(trial.order) {
      errors[tree.reach(among(trial.order, pile.stencils))] == pile.error_in(trial)
    }
  } by {
    ends_at_leaf(rules, pile.stencils, tree, scored, errors, trial.order)
  }

  (stencils, least_error) = (pile.stencils, errors[root])
  floors = List.filled_by(tree.width, later => floors_before(tree, errors, later))
  if tree.width > widest {
    model: ProofOnly<Model> = proof_only(Model { rules, tree, errors, row_nodes: [] })
    return OrderTree { stencils, least_error, floors, orders: :nodes(tree, errors), model }
  }

  (rows, _row_nodes) = table_of(tree, errors)
  model: ProofOnly<Model> = proof_only(Model { rules, tree, errors, row_nodes: _row_nodes })
  OrderTree { stencils, least_error, floors, orders: :tabled(rows), model }
}

// Adds what each child of a node would raise its error by, times `sign`, to its stencil's rise.
fn add_rises(
  stencils: [Size],
  tree: Tree,
  errors: [Int],
  parent: Size,
  sign: Int,
  edit rises: [Int],
) {
  proved require tree.is_indexed() and errors.size == tree.nodes.size and parent < errors.size
  proved require are_rising(stencils, rises.size)
    and stencils.size == tree.width
    and (sign == 1 or sign == -1)
  claim every stencil, rise in rises {
    rise == (old rises)[stencil] + sign * rise_of(tree, errors, parent, turn_of(stencils, stencil))
  }

  var child = parent + 1
  while child < tree.nodes[parent].end {
    invariant every stencil, rise in rises {
      member = turn_of(stencils, stencil)
      rise
        == (old rises)[stencil]
          + if tree.child_of(parent, member) < child {
            sign * rise_of(tree, errors, parent, member)
          } else {
            0
          }
    }

    proof trees.next_child(tree, parent, child)
    rises[stencils[tree.nodes[child].member]] += sign * (errors[child] - errors[parent])
    child = tree.nodes[child].end
  }
}

// Does the same for the step from one row to another.
inline fn add_row(
  stencils: [Size],
  before: [Int; widest_table],
  after: [Int; widest_table],
  edit rises: [Int],
) {
  require stencils.size <= widest_table
  proved require are_rising(stencils, rises.size)
  claim every stencil, rise in rises {
    member = turn_of(stencils, stencil)
    rise
      == (old rises)[stencil]
        + if member < stencils.size { after[member] - before[member] } else { 0 }
  }

  for next, own in stencils { rises[own] += after[next] - before[next] }
}

// Returns the least error of all, and adds to `rises` what each stencil would add if it came first.
pub fn OrderTree.start(self, edit rises: [Int]) -> Int {
  proved require rises.size == @rules().earlier.size
  claim result == @bound([]) and @is_at(root, [])
  claim every stencil, rise in rises { rise == (old rises)[stencil] + @rise([], stencil) }

  match @orders {
    :tabled(rows) => add_row(@stencils, [0; widest_table], rows[root].rises, edit rises)
    :nodes(tree, errors) => add_rises(@stencils, tree, errors, root, 1, edit rises)
  }

  @least_error
}

// Adds to each stencil's item the toll for printing `first` before it.
pub fn OrderTree.add_tolls(self, first: Size, edit tolls: [Int]) {
  proved require tolls.size == @rules().earlier.size
  claim every second, toll in tolls { toll == (old tolls)[second] + @toll(first, second) }

  member = @stencils.find(first) else return
  for later, stencil in @stencils {
    invariant every second, toll in tolls {
      is_done = turn_of(@stencils, second) < later
      toll == (old tolls)[second] + if is_done { @toll(first, second) } else { 0 }
    }

    tolls[stencil] += @floors[later][member] - @least_error
  }
}

// Moves on by printing a member after those in `_order`, and keeps `rises` up to date.
pub inline fn OrderTree.follow(
  self,
  _order: ProofOnly<List<Size>>,
  member: Size,
  edit at: Size,
  edit rises: [Int],
) {
  spec longer = _order + [@stencils[member]]
  require member < @stencils.size
  proved require rises.size == @rules().earlier.size
    and @is_at(at, _order)
    and @rules().begin_with(longer)
  claim @is_at(at, longer)
  claim every stencil, rise in rises {
    rise == (old rises)[stencil] + @rise(longer, stencil) - @rise(_order, stencil)
  }

  proof goes_down(self, _order, @stencils[member])
  match @orders {
    :tabled(rows) => {
      proof row_has_rises(self, rows, at, _order)
      before = rows[at]
      at = before.next[member]
      proof row_has_rises(self, rows, at, longer)
      add_row(@stencils, before.rises, rows[at].rises, edit rises)
    }
    :nodes(tree, errors) => {
      add_rises(@stencils, tree, errors, at, -1, edit rises)
      at = tree.child(at, member) else panic("the rules permit this member")
      add_rises(@stencils, tree, errors, at, 1, edit rises)
    }
  }
}
