// The plain version: slow and obvious answers, which call none of the program's functions.
import ./ink { Ink }
import ./margins { Margin }
import ./picture { Color, Picture, Sheet }

// `coverage` has a byte for each pixel, row by row.
pub data Stencil { ink: Ink, coverage: List<u8> }
pub data Print { sheet: Sheet, paper: Color, stencils: List<Stencil> }

pub fn color_at(print: Print, order: [Size], pixel: Int) -> Color {
  var color = print.paper
  for index in order {
    stencil = print.stencils[index]
    share = (F64(stencil.coverage[pixel]) * F64(stencil.ink.opacity) / 255.0).round() / 255.0
    for channel in 0..3 {
      mixed = F64(color[channel]) * (1.0 - share) + F64(stencil.ink.color[channel]) * share
      color[channel] = u8(mixed.round().to_int() else panic("a mix of two bytes is a byte"))
    }
  }

  color
}

pub fn Print.proof(self, order: [Size]) -> Picture {
  var picture = Picture { sheet: @sheet, channels: [[], [], []] }
  for pixel in 0..@sheet.width * @sheet.height {
    for channel, value in color_at(self, order, pixel) { picture.channels[channel].push(value) }
  }

  picture
}

// Erases a margin by hand, from every stencil and the drawing.
pub fn erase(edit print: Print, edit drawing: Picture, margin: Margin) {
  Sheet { width, height } = print.sheet
  for pixel in 0..width * height {
    (x, y) = (pixel % width, pixel / width)
    is_kept = margin.left <= x < width - margin.right and margin.top <= y < height - margin.bottom
    if is_kept { continue }
    for edit stencil in print.stencils { stencil.coverage[pixel] = 0 }
    for channel in 0..3 { drawing.channels[channel][pixel] = print.paper[channel] }
  }
}

// Returns a stencil's coverage after a slip.
pub fn moved(print: Print, index: Size, right: Int, down: Int) -> List<u8> {
  sheet = print.sheet
  List.filled_by(sheet.area(), pixel => {
    (x, y) = (pixel % sheet.width - right, pixel / sheet.width - down)
    is_on_sheet = 0 <= x < sheet.width and 0 <= y < sheet.height
    if is_on_sheet { print.stencils[index].coverage[y * sheet.width + x] } else { 0 }
  })
}

pub fn error_at(print: Print, drawing: Picture, order: [Size], pixel: Int) -> Int {
  color = color_at(print, order, pixel)
  [0, 1, 2].sum(channel => (Int(color[channel]) - drawing.channels[channel][pixel]).pow(2))
}

pub fn error(print: Print, drawing: Picture, order: [Size]) -> Int {
  var sum = 0
  for pixel in 0..drawing.channels[0].size { sum += error_at(print, drawing, order, pixel) }
  sum
}

fn all_orders(stencil_count: Size) -> List<List<Size>> {
  if stencil_count == 0 { return [[]] }
  var orders = List<List<Size>>()
  for shorter in all_orders(stencil_count - 1) {
    for at in 0..stencil_count {
      var order = copy shorter
      order.insert(at, stencil_count - 1)
      orders.push(order)
    }
  }

  orders
}

pub fn permitted_orders(stencil_count: Size, sequences: [List<Size>]) -> List<List<Size>> {
  all_orders(stencil_count).sorted().filter(order => {
    sequences.all(sequence => order.filter(stencil => sequence.has(stencil)) == sequence)
  })
}

// Returns the stencils of `order` that ink each pixel.
fn layering(print: Print, order: [Size]) -> List<List<Size>> {
  List.filled_by(print.sheet.width * print.sheet.height, pixel => {
    order.filter(index => print.stencils[index].coverage[pixel] != 0)
  })
}

// Proofs every permitted order in full, and returns each with its error, best first. It leaves out
// an order that layers every pixel just as an earlier one does.
pub fn ranking(print: Print, drawing: Picture, sequences: [List<Size>]) -> List<(Int, List<Size>)> {
  var ranked = List<(Int, List<Size>)>(), seen = List<List<List<Size>>>()
  for order in permitted_orders(print.stencils.size, sequences) {
    layers = layering(print, order)
    if seen.has(layers) { continue }
    ranked.push((error(print, drawing, order), order))
    seen.push(layers)
  }

  ranked.sorted()
}

// One pixel that one slip opens, and the stencil that should grow at `grow_at` to close it.
pub data Gap {
  moving: Size,
  right: Int,
  down: Int,
  pixel: Int,
  growing: Size,
  grow_at: Int,
  under: Size,
}

fn visible_coverage(print: Print, index: Size, x: Int, y: Int) -> Int {
  is_on_sheet = 0 <= x < print.sheet.width and 0 <= y < print.sheet.height
  if not is_on_sheet or print.stencils[index].ink.opacity == 0 { return 0 }
  print.stencils[index].coverage[y * print.sheet.width + x]
}

fn joint_coverage(coverages: [Int]) -> Int {
  var bare = 255
  for coverage in coverages { bare = (bare * (255 - coverage) + 127) / 255 }
  255 - bare
}

// Whether the drawing colors a pixel much more than the little ink that's on it could.
pub fn is_omitted(print: Print, drawing: Picture, pixel: Int, contrast: Int) -> Bool {
  (x, y) = (pixel % print.sheet.width, pixel / print.sheet.width)
  coverages = List.filled_by(print.stencils.size, index => visible_coverage(print, index, x, y))
  var lacking = contrast_of([0, 1, 2].map(channel => drawing.channels[channel][pixel]), print.paper)
  for index, stencil in print.stencils {
    strength = (contrast_of(stencil.ink.color, print.paper) * stencil.ink.opacity + 127) / 255
    lacking -= (strength * coverages[index] + 127) / 255
  }

  joint_coverage(coverages) <= 64 and lacking >= contrast
}

fn contrast_of(color: [u8], paper: Color) -> Int {
  [0, 1, 2].map(channel => (Int(color[channel]) - paper[channel]).abs()).max() else 0
}

fn gap_at(print: Print, order: [Size], moving: Size, right: Int, down: Int, pixel: Int) -> Gap? {
  (x, y) = (pixel % print.sheet.width, pixel / print.sheet.width)
  others = order.filter(index => index != moving)
  unmoved = others.map(index => visible_coverage(print, index, x, y))
  printed = joint_coverage(unmoved + [visible_coverage(print, moving, x - right, y - down)])

  for step in 0..=max(right.abs(), down.abs()) {
    (way_x, way_y) = (x - right.clamp(-step, step), y - down.clamp(-step, step))
    intended = joint_coverage(order.map(index => visible_coverage(print, index, way_x, way_y)))
    if intended - printed <= 64 { return none }
  }

  var neighbor = others[0]
  for index in others {
    coverage = visible_coverage(print, index, x - right, y - down)
    if coverage >= visible_coverage(print, neighbor, x - right, y - down) { neighbor = index }
  }

  pair = order.filter(index => index == moving or index == neighbor)
  grow_at = if pair[0] == moving { pixel - down * print.sheet.width - right } else { pixel }
  Gap { moving, right, down, pixel, growing: pair[0], grow_at, under: pair[1] }
}

pub fn gaps(print: Print, order: [Size], distance: Int) -> List<Gap> {
  var found = List<Gap>()
  for moving in order {
    for right in -distance..=distance {
      for down in -distance..=distance {
        if right * right + down * down > distance * distance { continue }
        for pixel, coverage in print.stencils[moving].coverage {
          if coverage > 0 and gap_at(print, order, moving, right, down, pixel) is some(gap) {
            found.push(gap)
          }
        }
      }
    }
  }

  found
}

// Cuts the overlaps in rounds, a pixel at a time, and takes back each that shows too much.
pub fn recut(original: Print, order: [Size], distance: Int, fixed: [Bool], limit: Int) -> Print {
  var print = copy original
  loop {
    before = copy print
    found = gaps(before, order, distance)
    for index in order {
      for gap in found {
        if gap.growing != index or fixed[index] { continue }
        had = replace(edit print.stencils[index].coverage[gap.grow_at], 255)
        if change_at(original, print, order, gap.grow_at) > limit {
          print.stencils[index].coverage[gap.grow_at] = had
        }
      }
    }

    if print == before { return print }
  }
}

// The most that two prints' proofs differ in any channel of a pixel.
pub fn change_at(print: Print, other: Print, order: [Size], pixel: Int) -> Int {
  contrast_of(color_at(print, order, pixel), color_at(other, order, pixel))
}

// The stencils that cover nearly all of the print, among three or more that show.
pub fn coats(print: Print) -> List<Size> {
  all: List<Size> = List.filled_by(print.stencils.size, index => index)
  shown = all.filter(index => print.stencils[index].ink.opacity != 0)
  covered = List
    .filled_by(print.sheet.width * print.sheet.height, pixel => pixel)
    .filter(pixel => shown.any(index => print.stencils[index].coverage[pixel] >= 192))
  if shown.size < 3 or covered.is_empty() { return [] }
  shown.filter(index => {
    own = covered.count(pixel => print.stencils[index].coverage[pixel] >= 192)
    F64(own) / F64(covered.size) >= 0.9
  })
}
