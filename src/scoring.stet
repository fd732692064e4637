// Compares some pixels with the drawing, in many orders of the stencils that ink them. The orders
// form a tree, so that those which begin alike share the work of laying their first inks.
//
// An order's error is the sum of its squared differences from the drawing, over all channels.
import ./bands { Cell, Colors, cell_size }
import ./ink { Ink }
import ./picture { Color }
import ./trees { Node, Tree }

// This many cells go through the whole tree together, and stay in the cache.
const batch_size = 8

// All that matters of the drawing, at pixels that are solid in each of their stencils.
pub data Flat { pixels: Int = 0, sums: [Int; 3] = [0; 3], squares: Int = 0 }

pub fn Flat.add(edit self, more: Flat) {
  @pixels += more.pixels
  @squares += more.squares
  for channel in 0..3 { @sums[channel] += more.sums[channel] }
}

fn Flat.error(self, color: Color) -> Int {
  var error = @squares
  for channel, value in color { error += (@pixels * value - 2 * @sums[channel]) * value }
  error
}

// A tree, with its members' inks. Its methods add to the leaves' items in a list of `errors`.
pub data Scorer { paper: Color, inks: List<Ink>, tree: read Tree }

pub fn Scorer.add_flat(self, flat: Flat, edit errors: [Int]) {
  if flat.pixels == 0 { return }
  var colors = List.filled(1 + @inks.size, @paper)
  for at, Node { member, depth, .. } in @tree.nodes {
    if depth > 0 {
      (Ink { color, opacity }, under) = (@inks[member], colors[depth - 1])
      for channel in 0..3 {
        colors[depth][channel] = ink.mix(under[channel], color[channel], opacity)
      }
    }

    if depth == @inks.size { errors[at] += flat.error(colors[depth]) }
  }
}

type Wide = [u16; cell_size]

// What `ink.mix` would multiply a cell's colors by, and then add to them, before it divides.
type Coat { kept: Wide, added: [Wide; 3] }

inline fn Coat.set(edit self, of: Ink, coverage: Cell) {
  var shares = [u16(0); cell_size]
  for k in 0..cell_size { shares[k] = ink.hiding(of.opacity, coverage[k]) }
  for k in 0..cell_size { @kept[k] = 255 -% shares[k] }
  for channel in 0..3 {
    for k in 0..cell_size {
      @added[channel][k] = (u16(of.color[channel]) *% shares[k]) +% 128
    }
  }
}

// A share is at most 255, so a mix of two levels can't wrap.
inline fn Coat.lay(self, under: [Wide; 3], edit out: [Wide; 3]) {
  for channel in 0..3 {
    var mixed = [u16(0); cell_size]
    for k in 0..cell_size {
      mixed[k] = u16((u32((under[channel][k] *% @kept[k]) +% @added[channel][k]) * 257) >> 16)
    }

    out[channel] = mixed
  }
}

// A batch has too few squares for these sums to wrap.
pub inline fn add_squares(colors: [Wide; 3], wanted: Colors, edit sums: [i32; cell_size / 2]) {
  for channel in 0..3 {
    var apart = [i16(0); cell_size]
    for k in 0..cell_size {
      apart[k] = i16.wrap(colors[channel][k]) -% i16(wanted[channel][k])
    }

    for k in 0..cell_size / 2 {
      (even, odd) = (i32(apart[2 * k]), i32(apart[2 * k + 1]))
      sums[k] = sums[k] +% (even * even +% odd * odd)
    }
  }
}

// `coverage` has a cell for each member, for each of the drawing's cells in `wanted`.
pub simd fn Scorer.add_cells(self, coverage: [Cell], wanted: [Colors], edit errors: [Int]) {
  require @inks.size > 0, coverage.size == wanted.size * @inks.size

  (count, most) = (@inks.size, min(wanted.size, batch_size))
  var coats = List.filled(count * most, Coat { kept: [0; cell_size], added: [[0; cell_size]; 3] })

  // The cells as they are after no inks, one ink and so on, along the path to the current node.
  var layers = List.filled(count * most, [[u16(0); cell_size]; 3])
  for edit bare in layers[..most] {
    for channel in 0..3 { bare[channel] = [@paper[channel]; cell_size] }
  }

  for first in 0..wanted.size by batch_size {
    batch = wanted[first..].first_items(batch_size)
    for member, of in @inks {
      for cell in 0..batch.size {
        coats[member * most + cell].set(of, coverage[(first + cell) * count + member])
      }
    }

    for at, Node { member, depth, .. } in @tree.nodes {
      if depth == count { continue }
      (laid, top) = (coats[Int(member) * most..][..batch.size], Int(depth) * most)
      if depth == count - 1 {
        // Such a node has one child, so the two inks are laid together.
        last = coats[Int(@tree.nodes[at + 1].member) * most..][..batch.size]
        errors[at + 1] += if depth == 0 {
          final_error(last, batch, cell => layers[cell])
        } else {
          under = layers[top - most..][..batch.size]
          final_error(last, batch, cell => laid[cell].over(under[cell]))
        }
      } else if depth > 0 {
        lay(laid, layers[top - most..top][..batch.size], edit layers[top..][..batch.size])
      }
    }
  }
}

inline fn Coat.over(self, under: [Wide; 3]) -> [Wide; 3] {
  var colors = [[u16(0); cell_size]; 3]
  @lay(under, edit colors)
  colors
}

inline fn lay(coats: [Coat], under: [[Wide; 3]], edit out: [[Wide; 3]]) {
  for cell, coat in coats { coat.lay(under[cell], edit out[cell]) }
}

// Lays an order's last ink and compares the result with the drawing, without storing it.
inline fn final_error(coats: [Coat], wanted: [Colors], under: fn(Size) -> [Wide; 3]) -> i32 {
  var sums = [i32(0); cell_size / 2], error: i32 = 0
  for cell, coat in coats { add_squares(coat.over(under(cell)), wanted[cell], edit sums) }
  for sum in sums { error = error +% sum }
  error
}
