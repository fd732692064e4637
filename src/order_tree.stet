// Bounds a pile's error, given the beginning of an order.
import ./bands { Print }
import ./piles { Pile }
import ./scoring { Node, root }
import ./sequence { Rules }

// Printing `stencil` next raises the least error that's still possible by `rise`. The branches that
// can follow it are the `count` from `first` on.
type Branch { stencil: u32, count: u32, first: Size, rise: Int }

// Every permitted order of a pile's stencils. The first branch stands for bare paper.
pub type OrderTree { branches: List<Branch> }

// Gives each node the least of its children's errors.
fn pass_errors_up(nodes: [Node], edit errors: [Int]) {
  for parent, node in reverse nodes {
    var child = parent + 1
    if child < node.end { errors[parent] = errors[child] }
    while child < node.end {
      errors[parent] = min(errors[parent], errors[child])
      child = nodes[child].end
    }
  }
}

pub fn OrderTree.new(print: Print, rules: Rules, pile: Pile) -> OrderTree {
  nodes = scoring.tree_of_all(rules.among(pile.stencils))
  var errors = pile.errors(print, nodes)
  pass_errors_up(nodes, edit errors)

  // Until a branch has been visited, its `first` is its node.
  var branches: List<Branch> = [Branch { stencil: 0, count: 0, first: root, rise: errors[root] }]
  branches.reserve_exact(nodes.size - 1)
  for at in 0..nodes.size {
    parent = replace(edit branches[at].first, branches.size)
    var child = parent + 1
    while child < nodes[parent].end {
      stencil = u32(pile.stencils[nodes[child].member])
      branches.push(Branch {
        stencil,
        count: 0,
        first: child,
        rise: errors[child] - errors[parent],
      })

      branches[at].count += 1
      child = nodes[child].end
    }
  }

  OrderTree { branches }
}

inline fn OrderTree.after(self, branch: Size) -> [Branch] {
  @branches[@branches[branch].first..][..@branches[branch].count]
}

// Returns the least error of all, and adds to `rises` what each stencil would add if it came first.
pub fn OrderTree.start(self, edit rises: [Int]) -> Int {
  for next in @after(root) { rises[next.stencil] += next.rise }
  @branches[root].rise
}

// Moves on by printing `stencil`, which the rules have to permit, and keeps `rises` up to date.
pub inline fn OrderTree.follow(self, stencil: Size, edit branch: Size, edit rises: [Int]) {
  var taken = -1
  for at, next in @after(branch) {
    rises[next.stencil] -= next.rise
    taken += (at + 1) * Int(next.stencil == stencil)
  }

  if taken < 0 {
    panic("a pile's tree has every permitted order of its stencils")
  }

  branch = @branches[branch].first + taken
  for next in @after(branch) { rises[next.stencil] += next.rise }
}
