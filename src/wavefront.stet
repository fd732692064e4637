// Undoes PNG's filters on many rows at once.
//
// A byte depends on the one to its left, so a vector can't take neighbors in a row. Instead each
// lane takes a row of its own, and keeps a little behind the lane that has the row above.

pub const lanes = 64

// How many bytes each lane is behind the one before. With one, it would have to wait for that lane.
const lag = 2

// The rows need this many bytes before and after them, which are left as they are.
pub const slack = lag * lanes + 16

// In shorter rows, the blocks of two lanes would overlap.
pub type RowSize = Int where 32 <= it < 1 << 40

// The size of a pixel in bytes.
pub type Step = Int where 1 <= it <= 8

type Column = [u8; lanes]
type Block = [Column; 16]
type Pitch = Int where 0 <= it < 1 << 40

inline fn interleave(block: Block) -> Block {
  var out = [[u8(0); lanes]; 16]
  for i in 0..16 {
    for k in 0..lanes {
      from = k / 16 * 16 + i % 2 * 8 + k % 16 / 2
      out[i][k] = if k % 2 == 0 { block[i / 2][from] } else { block[i / 2 + 8][from] }
    }
  }

  out
}

// Transposes each square of 16 lanes.
inline fn transpose(block: Block) -> Block { interleave(interleave(interleave(interleave(block)))) }

// Returns sixteen columns, whose lanes are `pitch` apart in `bytes`.
inline fn load_block(bytes: [u8], pitch: Pitch) -> Block {
  var block = [[u8(0); lanes]; 16]
  for i in 0..16 {
    var parts = [[u8(0); 16]; 4]
    for part in 0..4 {
      at = (16 * part + i) * pitch
      for k in 0..16 { parts[part][k] = bytes[at + k] }
    }

    [a, b, c, d] = parts
    for k in 0..lanes {
      j = k % 16
      block[i][k] = if k < 16 { a[j] } else if k < 32 { b[j] } else if k < 48 { c[j] } else { d[j] }
    }
  }

  transpose(block)
}

inline fn store_block(columns: Block, edit bytes: [u8], pitch: Pitch) {
  block = transpose(columns)
  for i in 0..16 {
    for part in 0..4 {
      at = (16 * part + i) * pitch
      var piece = [u8(0); 16]
      for k in 0..16 { piece[k] = block[i][16 * part + k] }
      bytes[at..at + 16].copy_from(piece)
    }
  }
}

// Paeth's predictor is written so that it stays in an 8-bit lane, and is chosen last, since it
// takes the longest to work out.
inline fn unfiltered(byte: u8, filter: u8, left: u8, above: u8, corner: u8) -> u8 {
  (low, high) = (min(left, above), max(left, above))
  (over_low, under_high) = (corner.saturating_sub(low), high.saturating_sub(corner))
  is_high = (filter == 4) & (under_high.saturating_sub(over_low) >= over_low)
  is_low = (filter == 4) & (over_low.saturating_sub(under_high) >= under_high)
  var value = if filter == 2 { byte +% above } else { byte }
  value = if filter == 4 { byte +% corner } else { value }
  value = if filter == 1 { byte +% left } else { value }
  value = if filter == 3 { byte +% u8((u16(left) + u16(above)) / 2) } else { value }
  value = if is_high { byte +% high } else { value }
  if is_low { byte +% low } else { value }
}

inline fn sweep(edit rows: [u8], size: RowSize, step: Step, filters: Column) {
  // These have the latest sixteen columns, and the bytes above them.
  var columns = [[u8(0); lanes]; 16], aboves = [[u8(0); lanes]; 16], delays = [u8(0); lanes]
  for k in 0..lanes { delays[k] = u8(lag * k) }
  pitch = size + 1 - lag
  for x in 0..size + lag * (lanes - 1) by 16 {
    edit bytes = rows[slack + 1 + x..][..(lanes - 1) * pitch + 16]
    var block = load_block(bytes, pitch)
    is_inside = lag * lanes <= x <= size - 16
    for t in 0..16 {
      (left, corner) = (columns[(t - step) & 15], aboves[(t - step) & 15])
      earlier = columns[(t - lag) & 15]
      var above = [u8(0); lanes], column = [u8(0); lanes]
      for k in 0..lanes {
        above[k] = if k == 0 { 0 } else { earlier[k - 1] }
      }

      for k in 0..lanes {
        column[k] = unfiltered(block[t][k], filters[k], left[k], above[k], corner[k])
      }

      if is_inside {
        block[t] = column
      } else {
        // A lane changes nothing before it reaches its row, or after it has left it.
        (least, most) = (u8((x + t - size + 1).clamp(0, 255)), u8(min(x + t, 255)))
        for k in 0..lanes {
          is_in_row = (least <= delays[k]) & (delays[k] <= most)
          block[t][k] = if is_in_row { column[k] } else { block[t][k] }
          column[k] = if is_in_row { column[k] } else { 0 }
        }
      }

      (columns[t], aboves[t]) = (column, above)
    }

    store_block(block, edit bytes, pitch)
  }
}

// After its slack, `rows` has a row of `size` bytes for each lane, each with one byte before it.
// There are zeros above the first.
pub simd fn unfilter(edit rows: [u8], size: RowSize, step: Step, filters: [u8; lanes]) {
  require rows.size >= lanes * (size + 1) + 2 * slack

  // With a constant step, the latest column stays in a register.
  if step == 1 { sweep(edit rows, size, 1, filters) } else { sweep(edit rows, size, step, filters) }
}
