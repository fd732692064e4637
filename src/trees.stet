// Orders of a few stencils, as a tree, so that those which begin alike can share work. The stencils
// are its *members*, and are numbered from 0.
part proofs/trees

import ./sequence { Draft, Rules }

// One ink that's laid on its parent's result. Nodes are stored depth first, so a node's descendants
// are those after it and before `end`, which is only set in a tree of all the permitted orders.
pub data Node { member: u32, depth: u32, end: Size }

// The node that stands for bare paper.
pub const root: Size = 0

// For each node, the members that are laid on the way to it.
pub type Paths = ProofOnly<List<List<Size>>>

// A node whose depth is the number of members is a *leaf*, and stands for a whole order.
pub type Tree {
  pub readonly width: Size,
  pub readonly nodes: List<Node>,
  pub readonly paths: Paths,
}
  claim is_walk(@width, @nodes, @paths)

// Whether each node goes on from one on the way to the node before it.
pub spec fn is_walk(width: Int, nodes: [Node], paths: [List<Size>]) -> Bool {
  paths.size == nodes.size
    and nodes.size > 0
    and nodes[0].depth == 0
    and (every at, node in nodes { paths[at].size == node.depth and node.depth <= width })
    and every at in 1..nodes.size {
      Node { member, depth, .. } = nodes[at]
      member < width
        and 0 < depth <= nodes[at - 1].depth + 1
        and paths[at] == paths[at - 1][..depth - 1] + [Size(member)]
    }
}

pub spec fn is_child(nodes: [Node], parent: Int, at: Int) -> Bool {
  0 <= parent < at < nodes.size
    and at < nodes[parent].end
    and nodes[at].depth == nodes[parent].depth + 1
}

// Whether a node's `end` is right, and its children come in the order of their members.
pub spec fn is_closed(nodes: [Node], parent: Size) -> Bool {
  require parent < nodes.size

  Node { depth, end, .. } = nodes[parent]
  parent < end <= nodes.size
    and (end == nodes.size or nodes[end].depth <= depth)
    and (every at in parent + 1..end { nodes[at].depth > depth })
    and every later in parent + 1..end {
      every at in parent + 1..later {
        if nodes[at].depth == depth + 1 and nodes[later].depth == depth + 1 {
          nodes[at].member < nodes[later].member
        }
      }
    }
}

// Whether an order can be followed down from the root.
pub spec fn Tree.is_indexed(self) -> Bool {
  every at in 0..@nodes.size { is_closed(@nodes, at) }
}

// The node that's reached by laying `member` next, or the root if there's none.
pub spec fn Tree.child_of(self, parent: Int, member: Int) -> Int {
  opaque

  claim result == root or (is_child(@nodes, parent, result) and @nodes[result].member == member)
  claim every at in 0..@nodes.size {
    if is_child(@nodes, parent, at) and @nodes[at].member == member { root < result <= at }
  }

  range_list(0, @nodes.size)
      .find_where(at => is_child(@nodes, parent, at) and @nodes[at].member == member)
    else root
}

// The node at which the beginning of an order ends.
pub spec fn Tree.reach(self, order: [Size]) -> Int {
  claim 0 <= result < @nodes.size

  last = order.last() else return root
  @child_of(@reach(order[..order.size - 1]), last)
}

pub spec fn Tree.has(self, order: [Size]) -> Bool { @paths[@reach(order)] == order }

// Adds all the ways to finish a draft, below the last node.
fn grow(edit nodes: List<Node>, edit paths: Paths, edit draft: Draft) {
  spec top = old nodes.size - 1
  spec width = old draft.rules.earlier.size
  proved require is_walk(draft.rules.earlier.size, nodes, paths)
    and paths[nodes.size - 1] == draft.order
  claim identical(draft.rules, old draft.rules) and draft.order == old draft.order
  claim is_walk(width, nodes, paths) and (old paths).is_prefix_of(paths)
  claim (old nodes)[..top].is_prefix_of(nodes)
  claim nodes[top] == Node { ..(old nodes)[top], end: nodes.size }
  claim every at in top..nodes.size { is_grown(draft.rules, nodes, paths, at) }
  claim draft.order.is_prefix_of(paths[nodes.size - 1])

  parent = nodes.size - 1
  for member in 0..draft.rules.stencil_count() {
    invariant identical(draft.rules, old draft.rules) and draft.order == old draft.order
    invariant is_walk(width, nodes, paths) and (old paths).is_prefix_of(paths)
    invariant (old nodes).is_prefix_of(nodes) and draft.order.is_prefix_of(paths[nodes.size - 1])
    invariant is_growing(draft.rules, nodes, paths, parent, member)

    if not draft.can_place(member) { continue }
    spec before = nodes
    spec earlier_paths = paths
    draft.place(member)
    proof sequence.draft_begins(draft)
    nodes.push(Node { member: u32(member), depth: u32(draft.order.size), end: 0 })
    paths = proof_only(paths + [draft.order])
    grow(edit nodes, edit paths, edit draft)
    draft.undo()
    proof grew_a_child(draft.rules, before, earlier_paths, nodes, paths, parent, member)
  }

  proof sequence.draft_begins(draft)
  proof closes(draft.rules, nodes, paths, parent)
  nodes[parent].end = nodes.size
}

pub fn Tree.of_all(take rules: Rules) -> Tree {
  claim result.width == rules.earlier.size and result.is_indexed()
  claim every path in result.paths { rules.begin_with(path) }
  claim every order: List<Size> {
    if rules.begin_with(order) { result.has(order) }
  }

  var nodes: List<Node> = [Node { member: 0, depth: 0, end: 0 }], paths: Paths = proof_only([[]])
  var draft = Draft(rules)
  grow(edit nodes, edit paths, edit draft)
  nodes.shrink_to_fit()
  tree = Tree { width: draft.rules.stencil_count(), nodes, paths }
  prove every order: List<Size> {
    if draft.rules.begin_with(order) { tree.has(order) }
  } by {
    has_beginning(tree, draft.rules, order)
  }

  tree
}

// Returns a tree of some orders, and the leaf of each. Sorting them makes it smaller.
pub fn Tree.of(width: Size, orders: [List<Size>]) -> (Tree, List<Size>) {
  require every order in orders {
    order.size == width and every member in order { member < width }
  }

  claim result.0.width == width and result.1.size == orders.size
  claim every index, leaf in result.1 { result.0.paths.get(leaf) == orders[index] }

  var nodes: List<Node> = [Node { member: 0, depth: 0, end: 0 }], paths: Paths = proof_only([[]])
  var leaves = List<Size>()
  for index, order in orders {
    invariant is_walk(width, nodes, paths) and leaves.size == index
    invariant index == 0 or paths[paths.size - 1] == orders[index - 1]

    shared = if index == 0 { 0 } else { order.common_prefix(orders[index - 1]).size }
    for depth in shared..order.size {
      invariant is_walk(width, nodes, paths) and order[..depth].is_prefix_of(paths[paths.size - 1])
      invariant every done, leaf in leaves { paths.get(leaf) == orders[done] }

      nodes.push(Node { member: u32(order[depth]), depth: u32(depth + 1), end: 0 })
      paths = proof_only(paths + [order[..depth + 1]])
    }

    leaves.push(nodes.size - 1)
  }

  (Tree { width, nodes, paths }, leaves)
}

// Returns the node that's reached by laying `member` next, if the tree has that order.
pub fn Tree.child(self, parent: Size, member: Size) -> Size? {
  require parent < @nodes.size
  proved require @is_indexed()
  claim result != root and (result else root) == @child_of(parent, member)

  var at = parent + 1
  while at < @nodes[parent].end {
    invariant @is_next_child(parent, at)
    invariant not (root < @child_of(parent, member) < at)

    if @nodes[at].member == member { return at }
    at = @nodes[at].end
  }

  none
}

// Whether a loop over a node's children has got to one of them, or to their end.
pub spec fn Tree.is_next_child(self, parent: Size, at: Int) -> Bool {
  parent < @nodes.size and (at == @nodes[parent].end or is_child(@nodes, parent, at))
}
