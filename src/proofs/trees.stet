// Why a tree has all the orders that it should, and how a loop finds a node's children.
part of trees

// Whether a node is closed, and has a child for each member that may come next.
spec fn is_grown(rules: Rules, nodes: [Node], paths: [List<Size>], parent: Int) -> Bool {
  0 <= parent < nodes.size
    and paths.size == nodes.size
    and is_closed(nodes, parent)
    and rules.begin_with(paths[parent])
    and every member in 0..rules.earlier.size {
      if rules.may_follow(paths[parent], member) {
        has_member(nodes, parent, nodes[parent].end, member)
      }
    }
}

spec fn has_member(nodes: [Node], parent: Size, end: Int, member: Int) -> Bool {
  any at in parent + 1..min(end, nodes.size) {
    nodes[at].depth == nodes[parent].depth + 1 and nodes[at].member == member
  }
}

// Whether all that comes after a node is its grown children, for the first `count` members.
spec fn is_growing(
  rules: Rules,
  nodes: [Node],
  paths: [List<Size>],
  parent: Size,
  count: Int,
) -> Bool {
  parent < nodes.size
    and paths.size == nodes.size
    and (every at in parent + 1..nodes.size {
      nodes[at].depth > nodes[parent].depth
        and is_grown(rules, nodes, paths, at)
        and (nodes[at].depth > nodes[parent].depth + 1 or nodes[at].member < count)
    })
    and (every later in parent + 1..nodes.size {
      every at in parent + 1..later {
        if nodes[at].depth == nodes[parent].depth + 1
            and nodes[later].depth == nodes[parent].depth + 1 {
          nodes[at].member < nodes[later].member
        }
      }
    })
    and every member in 0..count {
      if rules.may_follow(paths[parent], member) { has_member(nodes, parent, nodes.size, member) }
    }
}

proof fn grew_a_child(
  rules: Rules,
  before: [Node],
  earlier_paths: [List<Size>],
  nodes: [Node],
  paths: [List<Size>],
  parent: Size,
  member: Size,
) {
  require is_growing(rules, before, earlier_paths, parent, member)
  require before.is_prefix_of(nodes), earlier_paths.is_prefix_of(paths), before.size < nodes.size
  require nodes[before.size].member == member, nodes[before.size].depth == before[parent].depth + 1
  require nodes[before.size].end == nodes.size
  require every at in before.size..nodes.size { is_grown(rules, nodes, paths, at) }
  claim is_growing(rules, nodes, paths, parent, member + 1)
}

proof fn closes(rules: Rules, nodes: [Node], paths: [List<Size>], parent: Size) {
  require is_growing(rules, nodes, paths, parent, rules.earlier.size),
    rules.begin_with(paths[parent])
  require nodes.size <= Size.max_items()  // A proof's lists can be longer than `end` could count.

  closed = nodes.with_item_at(parent, Node { ..nodes[parent], end: nodes.size })
  claim every at in parent..nodes.size { is_grown(rules, closed, paths, at) }
}

// A child's path goes on from its parent's, and it's the only child that has its member.
pub proof fn child_path(tree: Tree, parent: Int, at: Int) {
  require tree.is_indexed(), is_child(tree.nodes, parent, at)
  claim tree.paths[at] == tree.paths[parent] + [Size(tree.nodes[at].member)]
  claim tree.child_of(parent, tree.nodes[at].member) == at

  below_path(tree, parent, at - 1)
}

proof fn below_path(tree: Tree, parent: Size, at: Int) {
  require parent <= at < tree.nodes.size
  require every between in parent + 1..at + 1 {
    tree.nodes[between].depth > tree.nodes[parent].depth
  }

  decreases at
  claim tree.paths[parent].is_prefix_of(tree.paths[at])

  if at > parent { below_path(tree, parent, at - 1) }
}

// A node's member is on the path to all that's below it.
pub proof fn below_have_member(tree: Tree, parent: Size) {
  require tree.is_indexed(), root < parent < tree.nodes.size

  (member, end) = (tree.nodes[parent].member, tree.nodes[parent].end)
  claim parent < end <= tree.nodes.size
  claim every at in parent..end { tree.paths[at].has(member) } by { below_path(tree, parent, at) }
}

// A child's `end` is the next child, if there is one.
pub proof fn next_child(tree: Tree, parent: Size, at: Int) {
  require tree.is_indexed(), is_child(tree.nodes, parent, at)
  claim tree.nodes[at].end > at and tree.is_next_child(parent, tree.nodes[at].end)
  claim every between in at + 1..tree.nodes[at].end { not is_child(tree.nodes, parent, between) }
  claim tree.child_of(parent, tree.nodes[at].member) == at
}

pub proof fn reach_one_more(tree: Tree, order: [Size], member: Size) {
  require tree.is_indexed()

  next = tree.child_of(tree.reach(order), member)
  claim tree.reach(order + [member]) == next
  claim if tree.has(order) { tree.has(order + [member]) == (next != root) }

  if next != root { child_path(tree, tree.reach(order), next) }
}

proof fn has_beginning(tree: Tree, rules: Rules, order: [Size]) {
  require every at in 0..tree.nodes.size { is_grown(rules, tree.nodes, tree.paths, at) }
  require rules.begin_with(order)
  claim tree.has(order)

  if order.last() is some(last) {
    start = order[..order.size - 1]
    prove order == start + [last]
    has_beginning(tree, rules, start)
    reach_one_more(tree, start, last)
  }
}

// A node's path is that of the node before it, as far as its parent.
pub proof fn goes_on(tree: Tree, at: Int) {
  require 0 < at < tree.nodes.size

  (path, before) = (tree.paths[at], tree.paths[at - 1])
  claim 0 < path.size <= before.size + 1 and path[path.size - 1] == tree.nodes[at].member
  claim every depth in 0..path.size { path[..depth] == before[..depth] }
}
