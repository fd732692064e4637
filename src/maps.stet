// The pictures that mark gaps and overlaps, in color on a pale gray background.
import ./bands { Strip }
import ./ink { Dab, Ink }
import ./picture { Color, Side }
import ./scenes { Layer, Scene }

pub const red: Color = [230, 0, 40]
pub const blue: Color = [0, 90, 230]

fn opaque(color: Color, strip: Strip) -> Layer { Layer { ink: Ink { color, opacity: 255 }, strip } }

// The plain version of one pixel of the map of gaps.
pub spec fn gap_color(printed: Color, is_gap: Bool, is_omitted: Bool) -> Color {
  // It's red at a gap and nowhere else.
  claim (result == red) == (is_gap and not is_omitted)

  if is_omitted { blue } else if is_gap { red } else { scenes.plainly_faded(printed) }
}

// Whether a strip is open at a pixel, or closed, and nothing in between.
pub spec fn is_cut(strip: Strip, width: Side, x: Int, y: Int) -> Bool {
  strip.width == width and (strip.coverage(x, y) == 0 or strip.coverage(x, y) == 255)
}

pub fn of_gaps(take printed: Scene, gaps: Strip, omissions: Strip) -> Scene {
  spec width = gaps.width
  proved require not printed.is_faded and printed.marks.is_empty()
  claim every y in 0..bands.band_rows {
    every x in 0..width {
      if is_cut(gaps, width, x, y) and is_cut(omissions, width, x, y) {
        result.color(width, x, y) == gap_color(
          printed.color(width, x, y),
          gaps.coverage(x, y) != 0,
          omissions.coverage(x, y) != 0,
        )
      }
    }
  }

  spec plain = printed
  map = Scene { ..printed, is_faded: true, marks: [opaque(red, gaps), opaque(blue, omissions)] }
  prove every y in 0..bands.band_rows {
    every x in 0..width {
      if is_cut(gaps, width, x, y) and is_cut(omissions, width, x, y) {
        map.color(width, x, y) == gap_color(
          plain.color(width, x, y),
          gaps.coverage(x, y) != 0,
          omissions.coverage(x, y) != 0,
        )
      }
    }
  } by {
    number = y * width.ceil_div(bands.group_size) + x / bands.group_size
    (bit, k) = (x % bands.group_size / bands.cell_size, x % bands.cell_size)
    marks = scenes.dabs_of(map.marks, number, bit, k)
    two_marks(scenes.plainly_faded(plain.pixel(number, bit, k)), marks)
    unfold map.pixel(number, bit, k)
  }

  map
}

proof fn two_marks(under: Color, marks: [Dab]) {
  require marks.size == 2,
    every mark in marks {
      mark.ink.opacity == 255 and (mark.coverage == 0 or mark.coverage == 255)
    }

  claim ink.plainly_laid(under, marks)
    == if marks[1].coverage != 0 {
      marks[1].ink.color
    } else if marks[0].coverage != 0 {
      marks[0].ink.color
    } else {
      under
    }
}

pub fn of_overlap(coverage: Strip, overlap: Strip) -> Scene {
  Scene { paper: [255; 3], layers: [opaque([170; 3], coverage)], marks: [opaque(red, overlap)] }
}
