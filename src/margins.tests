const sheet = Sheet { width: 4, height: 3 }

// Returns three rows of four pixels, with a slash between them, once the margin is erased to dots.
fn erased(margin: Margin) -> Text {
  var samples = copy "abcd/efgh/ijkl".bytes
  margin.erase(sheet, edit samples, 5, ['.'])
  samples.utf8_lossy()
}

test "each side is erased to its own depth" {
  expect erased(Margin {}) == "abcd/efgh/ijkl"
  expect erased(Margin { top: 1, right: 2 }) == "..../ef../ij.."
  expect erased(Margin { bottom: 2, left: 1 }) == ".bcd/..../...."
}

test "a pixel of several samples is erased whole" {
  var samples = copy "aaabbbcccddd".bytes
  Margin { left: 1, right: 2 }.erase(Sheet { width: 4, height: 1 }, edit samples, 12, [
    'R', 'G', 'B',
  ])
  expect samples == "RGBbbbRGBRGB".bytes
}

test "a margin leaves no pixel once two sides meet, however deep they are" {
  expect not Margin { top: 1, right: 2, bottom: 1, left: 1 }.leaves_no_pixel(sheet)
  most = Int.max_value()
  margin = each(
    Margin { left: 2, right: 2 },
    Margin { top: 1, bottom: 2 },
    Margin { left: most, right: most },
    Margin { top: most, bottom: most },
  )

  expect margin.leaves_no_pixel(sheet)
  expect erased(margin) == "..../..../...."
}

test "the top and the bottom reach as far into each band as they should" {
  tall = Sheet { width: 4, height: 2 * bands.band_rows + 10 }
  margin = Margin { top: bands.band_rows + 1, bottom: 12, left: 1 }
  expect margin.of_band(tall, 0) == Margin { top: bands.band_rows + 1, left: 1 }
  expect margin.of_band(tall, 1) == Margin { top: 1, bottom: 2, left: 1 }
  expect margin.of_band(tall, 2) == Margin { bottom: 12, left: 1 }
}
