// Bounds a pile's error, given the beginning of an order.
import ./bands { Print }
import ./piles { Pile }
import ./sequence { Rules }
import ./trees { Node, Tree, root }

// A table is quicker to follow than nodes are, but for more stencils it takes far more memory.
const widest_table = 5

// It has a row for each beginning of an order, and a column for each member that could come next.
// The last row is for all beginnings that leave nothing to choose, so its rises are 0.
type Table {
  rises: List<Int>,  // How much that member would raise the least error that's still possible.
  next: List<u8>,    // The row that it would lead to.
}

// With nodes, each has the least error of the orders that pass through it.
type Orders = tabled(Table) | nodes(Tree, least_errors: List<Int>)

// Every permitted order of a pile's stencils. The beginning of one is a row or a node, and is
// `root` before anything is printed.
pub type OrderTree { stencils: List<Size>, least_error: Int, orders: Orders }
  claim if @orders is :nodes(tree, _) { tree.is_indexed() }

// Gives each node the least of its children's errors.
fn pass_errors_up(nodes: [Node], edit errors: [Int]) {
  for parent, node in reverse nodes {
    var child = parent + 1
    if child < node.end { errors[parent] = errors[child] }
    while child < node.end {
      errors[parent] = min(errors[parent], errors[child])
      child = nodes[child].end
    }
  }
}

fn Table.new(width: Size, nodes: [Node], least_errors: [Int]) -> Table {
  last_row = nodes.count(node => node.depth == 0 or node.depth < width - 1)
  size = width * (last_row + 1)
  var made = Table { rises: List.filled(size, 0), next: List.filled(size, u8(last_row)) }

  // These are the nodes on the way to the current one, with their rows.
  var path = List.filled(width, (root, root)), row_count = 1
  for at, Node { member, depth, .. } in nodes {
    if depth == 0 or depth == width { continue }
    (parent, row) = path[depth - 1]
    made.rises[row * width + member] = least_errors[at] - least_errors[parent]
    if depth == width - 1 { continue }
    made.next[row * width + member] = u8(row_count)
    path[depth] = (at, row_count)
    row_count += 1
  }

  made
}

pub fn OrderTree.new(
  print: Print,
  rules: Rules,
  pile: Pile,
  widest: Size = widest_table,
) -> OrderTree {
  tree = Tree.of_all(rules.among(pile.stencils))
  var errors = pile.errors(print, tree)
  pass_errors_up(tree.nodes, edit errors)
  (width, least_error) = (pile.stencils.size, errors[root])
  orders: Orders = if width <= widest {
    :tabled(Table(width, tree.nodes, errors))
  } else {
    :nodes(tree, errors)
  }

  OrderTree { stencils: pile.stencils, least_error, orders }
}

// Adds what each child of a node would raise its error by, times `sign`, to its stencil's rise.
fn add_rises(
  stencils: [Size],
  nodes: [Node],
  errors: [Int],
  parent: Size,
  sign: Int,
  edit rises: [Int],
) {
  var child = parent + 1
  while child < nodes[parent].end {
    rises[stencils[nodes[child].member]] += sign * (errors[child] - errors[parent])
    child = nodes[child].end
  }
}

// Returns the least error of all, and adds to `rises` what each stencil would add if it came first.
pub fn OrderTree.start(self, edit rises: [Int]) -> Int {
  match @orders {
    :tabled(rows) => for member, stencil in @stencils { rises[stencil] += rows.rises[member] }
    :nodes(tree, errors) => add_rises(@stencils, tree.nodes, errors, root, 1, edit rises)
  }

  @least_error
}

// Moves on by printing a member, which the rules have to permit, and keeps `rises` up to date.
pub inline fn OrderTree.follow(self, member: Size, edit at: Size, edit rises: [Int]) {
  match @orders {
    :tabled(rows) => {
      before = rows.rises.chunk(at, @stencils.size)
      at = rows.next[at * @stencils.size + member]
      after = rows.rises.chunk(at, @stencils.size)
      for other, stencil in @stencils { rises[stencil] += after[other] - before[other] }
    }
    :nodes(tree, errors) => {
      add_rises(@stencils, tree.nodes, errors, at, -1, edit rises)
      at = tree.child(at, member) else panic("the rules permit this member")
      add_rises(@stencils, tree.nodes, errors, at, 1, edit rises)
    }
  }
}
