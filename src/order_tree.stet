// Compares one pile with the drawing, in every permitted order of its stencils. The orders form a
// tree, so that those which begin alike share the work of laying their first inks.
//
// An order's error is the sum of its squared differences from the drawing, over all channels.
import parallel
import ./ink { Print }
import ./picture { Picture }
import ./piles { Pile, Run }
import ./sequence { Draft, Rules }

// About this many pixels go through the whole tree together, so that they stay in the cache.
const batch_size = 1024

// A batch is padded to a multiple of this, so that no pixels are left over for scalar code.
const vector_step = 32

// One ink that's laid on its parent's result. `member` is a position among the pile's stencils.
// Nodes are stored depth first, so a node's descendants are those after it and before `end`.
type Node { member: u32, depth: u32, end: Size }

// `least_errors` has, for each node, the least error of the orders that pass through it.
pub type OrderTree { pub readonly stencils: List<Size>, nodes: List<Node>, least_errors: List<Int> }

// The node that stands for bare paper.
pub const root: Size = 0

fn grow(edit nodes: List<Node>, edit draft: Draft) {
  parent = nodes.size - 1
  for member in 0..draft.rules.stencil_count() {
    if not draft.can_place(member) { continue }
    draft.place(member)
    nodes.push(Node { member: u32(member), depth: u32(draft.order.size), end: 0 })
    grow(edit nodes, edit draft)
    draft.undo()
  }

  nodes[parent].end = nodes.size
}

fn split_into_batches(runs: [Run]) -> List<[Run]> {
  var batches = List<[Run]>(), first = 0, pixel_count = 0
  for at, run in runs {
    pixel_count += run.end - run.start
    if pixel_count >= batch_size or at == runs.size - 1 {
      batches.push(runs[first..at + 1])
      (first, pixel_count) = (at + 1, 0)
    }
  }

  batches
}

fn gather(plane: [u8], runs: [Run], padding: u8) -> List<u8> {
  var values = List<u8>()
  for run in runs { values.extend(plane[run.start..run.end]) }
  values.grow_to(values.size.round_up(vector_step), padding)
  values
}

simd fn scale_by_opacity(edit coverage: [u8], opacity: u8) {
  for edit value in coverage { value = ink.hiding(opacity, value) }
}

simd fn lay(under: [u8], color: u8, hiding: [u8], edit out: [u8]) {
  require hiding.size == under.size, out.size == under.size

  for i in 0..under.size { out[i] = ink.mix(under[i], color, hiding[i]) }
}

// Lays an order's last ink and compares the result with the drawing, without storing it.
simd fn final_error(under: [u8], color: u8, hiding: [u8], wanted: [u8]) -> i32 {
  require hiding.size == under.size, wanted.size == under.size, under.size <= 1 << 15

  var error: i32 = 0
  for i in 0..under.size {
    difference = i16(ink.mix(under[i], color, hiding[i])) - i16(wanted[i])
    error = error +% i32(difference) * i32(difference)  // So few squares can't wrap.
  }

  error
}

// Adds the errors of some pixels to those of the leaves.
fn OrderTree.score_batch(self, print: Print, drawing: Picture, runs: [Run], edit errors: [Int]) {
  // The padding is uninked in the print and bare in the drawing, so it adds no error.
  hiding = @stencils.map(index => {
    var values = gather(print.stencils[index].coverage, runs, 0)
    scale_by_opacity(edit values, print.stencils[index].ink.opacity)
    values
  })

  for channel in 0..3 {
    wanted = gather(drawing.channels[channel], runs, print.paper[channel])
    colors = @stencils.map(index => print.stencils[index].ink.color[channel])
    size = wanted.size

    // The pixels as they are after no inks, one ink and so on, along the path to the current node.
    var layers = List.filled(size * max(@stencils.size, 1), print.paper[channel])
    if @stencils.is_empty() {
      errors[root] += final_error(layers, 0, List.filled(size, 0), wanted)
    }

    for at in 1..@nodes.size {
      Node { member, depth, .. } = @nodes[at]
      top = Int(depth) * size
      if depth == @stencils.size {
        errors[at] += final_error(layers[top - size..top], colors[member], hiding[member], wanted)
      } else {
        lay(layers[top - size..top], colors[member], hiding[member], edit layers[top..top + size])
      }
    }
  }
}

// Gives each node the least of its children's errors.
fn pass_errors_up(nodes: [Node], edit errors: [Int]) {
  for parent, node in reverse nodes {
    var child = parent + 1
    if child < node.end { errors[parent] = errors[child] }
    while child < node.end {
      errors[parent] = min(errors[parent], errors[child])
      child = nodes[child].end
    }
  }
}

pub fn OrderTree.new(print: Print, drawing: Picture, rules: Rules, pile: Pile) -> OrderTree {
  var nodes: List<Node> = [Node { member: 0, depth: 0, end: 0 }]
  var draft = Draft(rules.among(pile.stencils))
  grow(edit nodes, edit draft)

  var tree = OrderTree { stencils: pile.stencils, nodes, least_errors: [] }
  batches = split_into_batches(pile.runs)
  tree.least_errors = parallel.fold(
    batches.size,
    min(batches.size, 8),
    List.filled(tree.nodes.size, 0),
    (edit errors, batch) => tree.score_batch(print, drawing, batches[batch], edit errors),
    (edit errors, take part) => {
      for at, error in part { errors[at] += error }
    },
  )

  pass_errors_up(tree.nodes, edit tree.least_errors)
  tree
}

pub fn OrderTree.least_error(self, node: Size) -> Int { @least_errors[node] }

// Returns the node that's reached by printing `stencil` next, which the rules have to permit.
pub fn OrderTree.after(self, node: Size, stencil: Size) -> Size {
  var child = node + 1
  while child < @nodes[node].end {
    if @stencils[@nodes[child].member] == stencil { return child }
    child = @nodes[child].end
  }

  panic("a pile's tree has every permitted order of its stencils")
}
