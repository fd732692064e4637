// Bounds a pile's error, given the beginning of an order.
import ./bands { Print }
import ./piles { Pile }
import ./scoring { Node, root }
import ./sequence { Rules }

// Every permitted order of a pile's stencils, as a table. It has a row for each beginning of an
// order, and a column for each member that could be printed next.
pub type OrderTree {
  stencils: List<Size>,
  least_error: Int,
  rises: List<Int>,  // How much that member would raise the least error that's still possible.
  next: List<u32>,   // The row that it would lead to.
}

// Row 0 is for all beginnings that leave nothing to choose, so its rises are 0 and it leads to
// itself.
pub const first_row: u32 = 1

// Gives each node the least of its children's errors.
fn pass_errors_up(nodes: [Node], edit errors: [Int]) {
  for parent, node in reverse nodes {
    var child = parent + 1
    if child < node.end { errors[parent] = errors[child] }
    while child < node.end {
      errors[parent] = min(errors[parent], errors[child])
      child = nodes[child].end
    }
  }
}

pub fn OrderTree.new(print: Print, rules: Rules, pile: Pile) -> OrderTree {
  nodes = scoring.tree_of_all(rules.among(pile.stencils))
  var errors = pile.errors(print, nodes)
  pass_errors_up(nodes, edit errors)

  count = pile.stencils.size
  size = count * (1 + nodes.count(node => node.depth == 0 or node.depth < count - 1))
  var tree = OrderTree {
    stencils: pile.stencils,
    least_error: errors[root],
    rises: List.filled(size, 0),
    next: List.filled(size, u32(0)),
  }

  // These are the nodes on the way to the current one, with their rows.
  var path = List.filled(count, (root, first_row)), last_row = first_row
  for at, Node { member, depth, .. } in nodes {
    if depth == 0 or depth == count { continue }
    (parent, row) = path[depth - 1]
    tree.rises[Int(row) * count + member] = errors[at] - errors[parent]
    if depth == count - 1 { continue }
    last_row += 1
    tree.next[Int(row) * count + member] = last_row
    path[depth] = (at, last_row)
  }

  tree
}

// Returns the least error of all, and adds to `rises` what each stencil would add if it came first.
pub fn OrderTree.start(self, edit rises: [Int]) -> Int {
  for member, rise in @rises.chunk(first_row, @stencils.size) { rises[@stencils[member]] += rise }
  @least_error
}

// Moves on by printing a member, which the rules have to permit, and keeps `rises` up to date.
pub inline fn OrderTree.follow(self, member: Size, edit row: u32, edit rises: [Int]) {
  before = @rises.chunk(row, @stencils.size)
  row = @next[Int(row) * @stencils.size + member]
  after = @rises.chunk(row, @stencils.size)
  for other, stencil in @stencils { rises[stencil] += after[other] - before[other] }
}
