// Why a tree's bound never falls along an order, and ends at the pile's error.
part of order_tree

// What a tree was made from. A table's rows stand for the nodes in `row_nodes`.
spec data Model { rules: Rules, tree: Tree, errors: List<Int>, row_nodes: List<Size?> }

spec fn Model.is_sound(self, stencils: [Size]) -> Bool {
  stencils.size <= Size.max_items()
    and are_rising(stencils, @rules.earlier.size)
    and @tree.width == stencils.size
    and @tree.is_indexed()
    and @errors.size == @tree.nodes.size
    and has_all(@rules, stencils, @tree)
    and only_rises(@tree, @errors)
}

spec fn has_all(rules: Rules, stencils: [Size], tree: Tree) -> Bool {
  require stencils.size <= Size.max_items()

  every order: List<Size> {
    if rules.begin_with(order) { tree.has(among(order, stencils)) }
  }
}

// No child has less error than its parent, and an order's last ink adds none.
spec fn only_rises(tree: Tree, errors: [Int]) -> Bool {
  errors.size == tree.nodes.size and every parent in 0..errors.size {
    every at in 0..errors.size {
      if is_child(tree.nodes, parent, at) {
        errors[parent] <= errors[at]
          and (tree.nodes[at].depth < tree.width or errors[parent] == errors[at])
      }
    }
  }
}

spec fn OrderTree.node(self, order: [Size]) -> Int { @model.tree.reach(among(order, @stencils)) }

spec fn rise_of(tree: Tree, errors: [Int], parent: Int, member: Int) -> Int {
  child = tree.child_of(parent, member)
  if child == root or errors.size != tree.nodes.size { 0 } else { errors[child] - errors[parent] }
}

// Whether a node has its best child's error, or if it has no children, the one that it had before.
spec fn is_least(tree: Tree, before: [Int], errors: [Int], parent: Size) -> Bool {
  require before.size == tree.nodes.size, errors.size == before.size, parent < errors.size

  if tree.nodes[parent].end == parent + 1 { return errors[parent] == before[parent] }
  (every at in 0..errors.size {
    if is_child(tree.nodes, parent, at) { errors[parent] <= errors[at] }
  })
    and any at in 0..errors.size {
      is_child(tree.nodes, parent, at) and errors[parent] == errors[at]
    }
}

// Whether no node up to `end` that's without a `later` member has less than its own member's floor.
spec fn has_floors(floors: [Int], tree: Tree, errors: [Int], later: Int, end: Int) -> Bool {
  floors.size == tree.width
    and errors.size == tree.nodes.size
    and every at in 1..min(end, tree.nodes.size) {
      tree.paths[at].has(later) or floors[tree.nodes[at].member] <= errors[at]
    }
}

spec fn are_floors(floors: [Int], tree: Tree, errors: [Int], later: Int) -> Bool {
  has_floors(floors, tree, errors, later, tree.nodes.size)
}

spec fn starts_table(row_nodes: [Size?]) -> Bool {
  row_nodes.size >= 2 and row_nodes[root] == root and row_nodes[finished] is none
}

spec fn is_row(row_nodes: [Size?], tree: Tree, at: Int, node: Int) -> Bool {
  0 <= at < row_nodes.size and 0 <= node < tree.nodes.size and match row_nodes[at] {
    some(own) => own == node
    none => tree.nodes[node].depth >= tree.width - 1
  }
}

// Whether a row is right about the first `count` members.
spec fn Row.is_of(
  self,
  node: Size?,
  count: Int,
  row_nodes: [Size?],
  tree: Tree,
  errors: [Int],
) -> Bool {
  every member in 0..min(count, widest_table) {
    if node is some(parent) {
      child = tree.child_of(parent, member)
      @rises[member] == rise_of(tree, errors, parent, member)
        and (child == root or is_row(row_nodes, tree, @next[member], child))
    } else {
      @rises[member] == 0 and @next[member] == finished
    }
  }
}

spec fn is_table(rows: [Row], row_nodes: [Size?], tree: Tree, errors: [Int]) -> Bool {
  tree.width <= widest_table
    and rows.size == row_nodes.size
    and starts_table(row_nodes)
    and every at, row in rows {
      row.is_of(row_nodes[at], tree.width, row_nodes, tree, errors)
    }
}

proof fn is_sound(
  rules: Rules,
  own: Rules,
  stencils: [Size],
  tree: Tree,
  before: [Int],
  errors: [Int],
) {
  require stencils.size <= Size.max_items(),
    are_rising(stencils, rules.earlier.size),
    own.are_among(rules, stencils)
  require tree.width == stencils.size,
    tree.is_indexed(),
    every path in tree.paths { own.begin_with(path) }
  require every order: List<Size> {
    if own.begin_with(order) { tree.has(order) }
  }

  require before.size == tree.nodes.size, errors.size == before.size
  require every at in 0..errors.size { is_least(tree, before, errors, at) }
  claim has_all(rules, stencils, tree) and only_rises(tree, errors)

  prove every order: List<Size> {
    if rules.begin_with(order) { tree.has(among(order, stencils)) }
  } by {
    sequence.among_begins(rules, own, order, stencils)
    sequence.beginnings(own, among(order, stencils))
  }

  prove every parent in 0..errors.size {
    every at in 0..errors.size {
      if is_child(tree.nodes, parent, at) and tree.nodes[at].depth == tree.width {
        errors[parent] == errors[at]
      }
    }
  } by {
    prove every other in 0..errors.size {
      if is_child(tree.nodes, parent, other) { other == at }
    } by {
      only_child(own, tree, parent, at, other)
    }
  }
}

// There's only one member that can come last.
proof fn only_child(rules: Rules, tree: Tree, parent: Int, at: Int, other: Int) {
  require tree.is_indexed(),
    tree.width == rules.earlier.size,
    every path in tree.paths { rules.begin_with(path) }
  require is_child(tree.nodes, parent, at),
    is_child(tree.nodes, parent, other),
    tree.nodes[at].depth == tree.width
  claim other == at

  trees.child_path(tree, parent, at)
  trees.child_path(tree, parent, other)
  sequence.beginnings(rules, tree.paths[at])
  sequence.begins_one_more(rules, tree.paths[parent], tree.nodes[other].member)
  prove tree.paths[at].has(tree.nodes[other].member)
}

proof fn ends_at_leaf(
  rules: Rules,
  stencils: [Size],
  tree: Tree,
  before: [Int],
  errors: [Int],
  order: [Size],
) {
  require stencils.size <= Size.max_items(),
    are_rising(stencils, rules.earlier.size),
    rules.permit(order)
  require tree.width == stencils.size, tree.is_indexed(), has_all(rules, stencils, tree)
  require before.size == tree.nodes.size, errors.size == before.size
  require every at in 0..errors.size { is_least(tree, before, errors, at) }

  leaf = tree.reach(among(order, stencils))
  claim errors[leaf] == before[leaf]
    and tree.paths[leaf] == among(order, stencils)
    and tree.paths[leaf].size == tree.width

  sequence.beginnings(rules, order)
  sequence.among_is_order(order, stencils, rules.earlier.size)
}

proof fn goes_down(tree: OrderTree, order: [Size], stencil: Size) {
  require tree.rules().begin_with(order + [stencil])

  member = turn_of(tree.stencils, stencil)
  claim if member < tree.stencils.size {
    tree.node(order + [stencil]) == tree.model.tree.child_of(tree.node(order), member)
      and tree.node(order + [stencil]) != root
  } else {
    tree.node(order + [stencil]) == tree.node(order)
  }

  sequence.beginnings(tree.rules(), order + [stencil])
}

proof fn row_has_rises(tree: OrderTree, rows: [Row], at: Size, order: [Size]) {
  require tree.orders is :tabled(own) and own == rows, tree.is_at(at, order)
  claim at < rows.size and every stencil in 0..tree.rules().earlier.size {
    member = turn_of(tree.stencils, stencil)
    tree.rise(order, stencil)
      == if member < tree.stencils.size { rows[at].rises[member] } else { 0 }
  }
}

// Each stencil adds its rise to the bound, and that's never negative.
pub proof fn steps(tree: OrderTree, order: [Size], stencil: Size) {
  require tree.rules().begin_with(order + [stencil])
  claim tree.rise(order, stencil) >= 0
    and tree.bound(order + [stencil]) == tree.bound(order) + tree.rise(order, stencil)

  goes_down(tree, order, stencil)
}

proof fn has_path(tree: OrderTree, order: [Size]) {
  require tree.rules().begin_with(order)
  claim tree.model.tree.paths[tree.node(order)] == among(order, tree.stencils)

  sequence.beginnings(tree.rules(), order)
}

proof fn starts_at_least(tree: OrderTree) { claim tree.bound([]) == tree.least_error }

proof fn only_grows(tree: OrderTree, order: [Size]) {
  require tree.rules().begin_with(order)
  claim tree.bound([]) <= tree.bound(order)

  if order.last() is some(last) {
    earlier = order[..order.size - 1]
    only_grows(tree, earlier)
  }
}

// The bound has risen by the toll once one stencil has been printed, and another is still to come.
pub proof fn pays_toll(tree: OrderTree, order: [Size], first: Size, second: Size) {
  longer = order + [first]

  require tree.rules().begin_with(longer), not longer.has(second)

  claim tree.bound([]) + tree.toll(first, second) <= tree.bound(longer)

  only_grows(tree, longer)
  (member, later) = (turn_of(tree.stencils, first), turn_of(tree.stencils, second))
  if max(member, later) < tree.stencils.size {
    at = tree.node(longer)
    sequence.among_counts(longer, tree.stencils, tree.rules().earlier.size)
    prove among(longer, tree.stencils).count_of(later) == 0
    has_path(tree, longer)
    prove not tree.model.tree.paths[at].has(later)
    prove tree.floors[later][member] <= tree.model.errors[at]
    starts_at_least(tree)
  }
}

// A stencil that isn't in the pile makes no difference to it.
pub proof fn passes(tree: OrderTree, at: Size, order: [Size], stencil: Size) {
  require tree.rules().begin_with(order + [stencil]),
    not tree.stencils.has(stencil),
    tree.is_at(at, order)
  claim tree.is_at(at, order + [stencil])
  claim every other in 0..tree.rules().earlier.size {
    tree.rise(order + [stencil], other) == tree.rise(order, other)
  }
}

pub proof fn has_rising_stencils(tree: OrderTree) {
  claim are_rising(tree.stencils, tree.rules().earlier.size)
}
