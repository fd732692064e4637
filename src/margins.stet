// The edges of a sheet that the printer tapes over, and that are erased as a job is read.
import json { Json }
import ./bands
import ./picture { Sheet }

pub type Depth = Int where it >= 0, "must be 0 or more"

pub data Margin is Json { top: Depth = 0, right: Depth = 0, bottom: Depth = 0, left: Depth = 0 }

// The plain version: whether a pixel of a sheet is in the margin.
pub spec fn Margin.has(self, sheet: Sheet, x: Int, y: Int) -> Bool {
  x < @left or x >= sheet.width - @right or y < @top or y >= sheet.height - @bottom
}

pub fn Margin.leaves_no_pixel(self, sheet: Sheet) -> Bool {
  claim if result {
    every y in 0..sheet.height {
      every x in 0..sheet.width { @has(sheet, x, y) }
    }
  }

  // Otherwise, this pixel is left.
  claim result or (@left < sheet.width and @top < sheet.height and not @has(sheet, @left, @top))

  @left >= sheet.width - @right or @top >= sheet.height - @bottom
}

// Returns the margin of one band, taken as a sheet of its own.
pub fn Margin.of_band(self, sheet: Sheet, band: Size) -> Margin {
  require band < bands.band_count(sheet)
  claim every y in 0..bands.row_count(sheet, band) {
    every x in 0..sheet.width {
      result.has(bands.band_of(sheet, band), x, y) == @has(sheet, x, band * bands.band_rows + y)
    }
  }

  rows_above = band * bands.band_rows
  rows_below = sheet.height - rows_above - bands.row_count(sheet, band)
  Margin { ..self, top: max(@top - rows_above, 0), bottom: max(@bottom - rows_below, 0) }
}

// Sets each pixel of the margin to `blank`. A pixel has `n` samples, and rows start `stride` apart.
pub fn Margin.erase<n>(self, sheet: Sheet, edit samples: [u8], stride: Size, blank: [u8; n]) {
  require n * sheet.width <= stride
  claim every y in 0..sheet.height {
    every at in 0..n * sheet.width {
      samples.get(y * stride + at)
        == if @has(sheet, at / n, y) { blank[at % n] } else { (old samples).get(y * stride + at) }
    }
  }

  for y in 0..sheet.height {
    edit row = samples[y * stride..][..n * sheet.width]
    if y < @top or y >= sheet.height - @bottom {
      fill(edit row, blank)
    } else {
      fill(edit row[..n * min(@left, sheet.width)], blank)
      fill(edit row[n * max(sheet.width - @right, 0)..], blank)
    }
  }
}

inline fn fill<n>(edit samples: [u8], pixel: [u8; n]) {
  for at, edit sample in samples { sample = pixel[at % n] }
}
