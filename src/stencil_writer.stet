// Writes a recut stencil as an 8-bit gray file, in which black prints.
import gzip
import ./bands { Print, cell_size }
import ./png { Resolution }

const no_filter: u8 = 0
const chunk_size = 64 * 1024

// Only the `scanned` print has the margin's ink, and the `recut` one has at least as much
// elsewhere.
simd fn grays_in(recut: Print, scanned: Print, stencil: Size, y: Size) -> List<u8> {
  claim result.size == recut.sheet.width
  claim every x, gray in result {
    gray == 255 - max(recut.coverage(stencil, x, y), scanned.coverage(stencil, x, y))
  }

  (row, scanned_row) = (recut.row(stencil, y), scanned.row(stencil, y))
  var grays = List<u8>()
  for column in 0..recut.sheet.width.ceil_div(cell_size) {
    (cell, scanned_cell) = (row.cell(column), scanned_row.cell(column))
    var cell_grays = [u8(0); cell_size]
    for k in 0..cell_size { cell_grays[k] = 255 - max(cell[k], scanned_cell[k]) }
    grays.extend(cell_grays)
  }

  grays.truncate(recut.sheet.width)
  grays
}

pub fn encode(recut: Print, scanned: Print, stencil: Size, resolution: Resolution?) -> List<u8> {
  var packed = List<u8>()
  gzip.Compressor.new(:zlib).compress_to(
    piece => packed.extend(piece),
    add => {
      for y in 0..recut.sheet.height {
        add([no_filter])
        add(grays_in(recut, scanned, stencil, y))
      }
    },
  )

  var file = png.file_start(recut.sheet, :gray, resolution)
  for piece in packed.chunks(chunk_size) { png.add_chunk(edit file, "IDAT", piece) }
  png.add_chunk(edit file, "IEND", [])
  file
}
