import ./picture { Sheet }

const full_range = Levels { blank: 255, solid: 0 }

fn row_of(take colors: List<List<u8>>, take alpha: List<u8>? = none) -> Decoded {
  Decoded { sheet: Sheet { width: colors[0].size, height: 1 }, colors, alpha }
}

test "grays between the two levels are soft edges" {
  scan = row_of([[0, 20, 70, 220, 255]])
  expect to_coverage(scan, full_range, Margin {}) == [255, 235, 185, 35, 0]
  expect to_coverage(scan, Levels { blank: 220, solid: 20 }, Margin {}) == [255, 255, 191, 0, 0]
  expect to_coverage(scan, Levels { blank: 20, solid: 220 }, Margin {}) == [0, 0, 64, 255, 255]
}

test "a color scan is read by its brightness" {
  scan = row_of([[255, 90, 255], [255, 90, 0], [255, 90, 0]])
  expect to_coverage(scan, full_range, Margin {}) == [0, 165, 178]
}

test "what's transparent is uninked in a stencil, and paper in a drawing" {
  scan = row_of([[0, 0, 0]], [0, 51, 255])
  expect to_coverage(scan, full_range, Margin {}) == [0, 51, 255]
  drawing = to_drawing(scan, [250, 240, 220], Margin {})
  expect drawing.color_at(0) == [250, 240, 220]
  expect drawing.color_at(1) == [200, 192, 176]
  expect drawing.color_at(2) == [0, 0, 0]
}

test "so is the margin, whatever the scan and its levels say" {
  (scan, margin) = (row_of([[0, 51, 255]]), Margin { left: 1, right: 1 })
  expect to_coverage(scan, full_range, margin) == [0, 204, 0]
  expect to_coverage(scan, Levels { blank: 0, solid: 255 }, margin) == [0, 51, 0]
  drawing = to_drawing(scan, [250, 240, 220], margin)
  expect drawing.channels == [[250, 51, 250], [240, 51, 240], [220, 51, 220]]
}

test "a strip has the plain coverage of every gray, for every span between the levels" {
  grays = List.filled_by(256, gray => u8(gray))
  for span in 1..=255 {
    (low, high) = (u8((255 - span) / 2), u8((255 + span) / 2))
    for levels in [Levels { blank: low, solid: high }, Levels { blank: high, solid: low }] {
      strip = to_strip(grays, 256, Sheet { width: 256, height: 1 }, levels)
      for gray in 0..256 {
        share = F64(255 * (gray - levels.blank)) / F64(Int(levels.solid) - levels.blank)
        expect strip.cell(gray / cell_size)[gray % cell_size]
          == share.round().to_int_clamped(0, 255)
      }
    }
  }
}
