// Draws a picture a cell at a time, so that only the cells where it changes need to be drawn.
import masks { Lane32, Lane64 }
import ./bands { Colors, Print, Strip, cell_size, group_cells, group_size, has_bit }
import ./ink { Dab, Ink, Level }
import ./picture { Color, Sheet, Side }
import ./scans
import ./sequence { is_order_of }

// One stencil's ink, on one band.
pub data Layer { ink: Ink, strip: read Strip }

// One band of a picture. A map may fade its layers to pale grays, and has marks on top of them.
pub data Scene {
  paper: Color,
  layers: List<Layer>,
  is_faded: Bool = false,
  marks: List<Layer> = [],
}

pub spec fn dabs_of(layers: [Layer], number: Int, bit: Lane64, k: Lane32) -> [Dab] {
  layers.map(layer => Dab { ink: layer.ink, coverage: layer.strip.pixel(number, bit, k) })
}

pub spec fn plainly_faded(color: Color) -> Color {
  [ink.mix(150, 255, u8(scans.gray_of(color[0], color[1], color[2]))); 3]
}

pub spec fn Scene.mix(self, layers: [Dab], marks: [Dab]) -> Color {
  printed = ink.plainly_laid(@paper, layers)
  ink.plainly_laid(if @is_faded { plainly_faded(printed) } else { printed }, marks)
}

// The plain version of one pixel of one group.
pub spec fn Scene.pixel(self, number: Int, bit: Lane64, k: Lane32) -> Color {
  opaque

  @mix(dabs_of(@layers, number, bit, k), dabs_of(@marks, number, bit, k))
}

// The same, for the pixel at `x` in one of the band's rows.
pub spec fn Scene.color(self, width: Side, x: Int, row: Int) -> Color {
  require 0 <= x

  number = row * width.ceil_div(group_size) + x / group_size
  @pixel(number, x % group_size / cell_size, x % cell_size)
}

// All of its pixels, row by row.
pub spec fn Scene.rows(self, band: Sheet) -> [List<Color>] {
  opaque

  claim result.size == band.height
  claim every y, row in result {
    row.size == band.width and every x, color in row { color == @color(band.width, x, y) }
  }

  range_list(0, band.height).map(y => range_list(0, band.width).map(x => @color(band.width, x, y)))
}

type Levels = [[Level; cell_size]; 3]

spec fn color_in(colors: Levels, k: Lane32) -> Color {
  [u8(colors[0][k]), u8(colors[1][k]), u8(colors[2][k])]
}

// A layer's part in one group.
type LayerPart { ink: Ink, group: bands.Group, cells: [bands.Cell] }
  claim bands.starts_flat(@cells) and @group.is_sound(@cells)

spec fn LayerPart.dab(self, bit: Lane64, k: Lane32) -> Dab {
  Dab { ink: @ink, coverage: @group.pixel(@cells, bit, k) }
}

spec fn dabs_in(parts: [LayerPart], bit: Lane64, k: Lane32) -> [Dab] {
  parts.map(part => part.dab(bit, k))
}

inline fn LayerPart.lay(self, bit: Lane64, edit colors: Levels) {
  claim every k in 0..cell_size {
    color_in(colors, k) == @dab(bit, k).over(color_in(old colors, k))
  }

  if not has_bit(@group.inked, bit) { return }
  coverage = @group.cell(@cells, bit)
  for channel in 0..3 {
    for k in 0..cell_size {
      colors[channel][k] =
        ink.inked(colors[channel][k], @ink.color[channel], @ink.opacity, coverage[k])
    }
  }

  prove every channel in 0..3 {
    every k in 0..cell_size {
      colors[channel][k] == @dab(bit, k).over(color_in(old colors, k))[channel]
    }
  }
}

inline fn lay_all(parts: [LayerPart], bit: Lane64, edit colors: Levels) {
  claim every k in 0..cell_size {
    color_in(colors, k) == ink.plainly_laid(color_in(old colors, k), dabs_in(parts, bit, k))
  }

  for done, part in parts {
    invariant every k in 0..cell_size {
      color_in(colors, k)
        == ink.plainly_laid(color_in(old colors, k), dabs_in(parts[..done], bit, k))
    }

    part.lay(bit, edit colors)
  }
}

inline fn fade(colors: Levels) -> Levels {
  claim every k in 0..cell_size { color_in(result, k) == plainly_faded(color_in(colors, k)) }

  var faded: [Level; cell_size] = [0; cell_size]
  for k in 0..cell_size {
    faded[k] = ink.mix_levels(150, 255, scans.gray_of(colors[0][k], colors[1][k], colors[2][k]))
  }

  [faded, faded, faded]
}

// Whether some parts do to one pixel, whatever its color, just what the layers do.
spec fn lays_like(
  parts: [LayerPart],
  layers: [Layer],
  number: Int,
  bit: Lane64,
  k: Lane32,
) -> Bool {
  every under: Color {
    ink.plainly_laid(under, dabs_in(parts, bit, k))
      == ink.plainly_laid(under, dabs_of(layers, number, bit, k))
  }
}

// Keeps just the layers that ink some cell of a group that's in a mask.
inline fn gather(edit parts: List<LayerPart>, layers: [Layer], number: Size, mask: u64) {
  from layers
  claim every bit in 0..group_cells {
    every k in 0..cell_size {
      if has_bit(mask, bit) { lays_like(parts, layers, number, bit, k) }
    }
  }

  parts.clear()
  for done, layer in layers {
    invariant every bit in 0..group_cells {
      every k in 0..cell_size {
        if has_bit(mask, bit) { lays_like(parts, layers[..done], number, bit, k) }
      }
    }

    spec before = parts
    group = layer.strip.groups[number]
    if group.inked & mask != 0 {
      parts.push(LayerPart { ink: layer.ink, group, cells: layer.strip.cells })
    }

    prove every bit in 0..group_cells {
      every k in 0..cell_size {
        if has_bit(mask, bit) { lays_like(parts, layers[..done + 1], number, bit, k) }
      }
    } by {
      one_more_layer(before, parts, layers[..done + 1], number, bit, k)
    }
  }
}

// A layer that doesn't ink a pixel needs no part.
proof fn one_more_layer(
  before: [LayerPart],
  parts: [LayerPart],
  layers: [Layer],
  number: Int,
  bit: Lane64,
  k: Lane32,
) {
  require layers.size > 0, lays_like(before, layers[..layers.size - 1], number, bit, k)

  dab = dabs_of(layers, number, bit, k)[layers.size - 1]

  require dabs_in(parts, bit, k) == dabs_in(before, bit, k) + [dab]
    or (dab.coverage == 0 and dabs_in(parts, bit, k) == dabs_in(before, bit, k))

  claim lays_like(parts, layers, number, bit, k)
}

// Draws the cells of a scene, one group after another.
pub type Painter { pub readonly scene: read Scene, layers: List<LayerPart>, marks: List<LayerPart> }

pub fn Painter.new(scene: Scene) -> Painter {
  claim identical(result.scene, scene)

  Painter { scene, layers: [], marks: [] }
}

// What it would draw now.
pub spec fn Painter.pixel(self, bit: Lane64, k: Lane32) -> Color {
  opaque

  @scene.mix(dabs_in(@layers, bit, k), dabs_in(@marks, bit, k))
}

// Gets ready to draw the cells of a group that are in a mask.
pub inline fn Painter.move_to(edit self, number: Size, mask: u64) {
  claim identical(@scene, old @scene)
  claim every bit in 0..group_cells {
    every k in 0..cell_size {
      if has_bit(mask, bit) { @pixel(bit, k) == @scene.pixel(number, bit, k) }
    }
  }

  gather(edit @layers, @scene.layers, number, mask)
  gather(edit @marks, @scene.marks, number, mask)
}

pub inline fn Painter.colors(self, bit: Lane64) -> Colors {
  claim every k in 0..cell_size { bands.color_at(result, k) == @pixel(bit, k) }

  paper = @scene.paper
  var colors: Levels = [[paper[0]; cell_size], [paper[1]; cell_size], [paper[2]; cell_size]]
  lay_all(@layers, bit, edit colors)
  if @scene.is_faded { colors = fade(colors) }
  lay_all(@marks, bit, edit colors)
  to_bytes(colors)
}

inline fn to_bytes(colors: Levels) -> Colors {
  claim every k in 0..cell_size { bands.color_at(result, k) == color_in(colors, k) }

  var bytes: Colors = [[0; cell_size]; 3]
  for channel in 0..3 {
    for k in 0..cell_size { bytes[channel][k] = u8(colors[channel][k]) }
  }

  bytes
}

inline fn changes_in(layers: [Layer], number: Size) -> u64 {
  claim every bit in 1..group_cells {
    every k in 0..cell_size {
      has_bit(result, bit)
        or dabs_of(layers, number, bit, k) == dabs_of(layers, number, bit - 1, cell_size - 1)
    }
  }

  var changes = u64(0)
  for done, layer in layers {
    invariant every earlier in layers[..done] {
      number < earlier.strip.groups.size and every bit in 0..group_cells {
        has_bit(changes, bit) or not has_bit(earlier.strip.groups[number].stored, bit)
      }
    }

    changes |= layer.strip.groups[number].stored
  }

  changes
}

// Returns the cells of a group that have to be drawn. The rest only repeat the pixel before them.
pub inline fn Scene.changes(self, number: Size) -> u64 {
  claim every bit in 0..group_cells {
    every k in 0..cell_size {
      has_bit(result, bit)
        or (bit > 0 and @pixel(number, bit, k) == @pixel(number, bit - 1, cell_size - 1))
    }
  }

  1 | changes_in(@layers, number) | changes_in(@marks, number)
}

// Shows one band of the sheet once the stencils in `order` have been printed.
pub fn of_proof(print: Print, order: [Size], band: Size) -> Scene {
  require band < print.bands.size
  claim result.paper == print.paper and not result.is_faded and result.marks.is_empty()
  claim result.layers.size == order.size
  claim every at, stencil in order {
    stencil < print.inks.size and result.layers[at].is_of(print, stencil, band)
  }

  claim every y in 0..bands.row_count(print.sheet, band) {
    every x in 0..print.sheet.width {
      result.color(print.sheet.width, x, y)
        == print.plain_color(order, x, band * bands.band_rows + y)
    }
  }

  var layers = List<Layer>()
  for done, stencil in order {
    invariant layers.size == done
    invariant every at, layer in layers {
      order[at] < print.inks.size and layer.is_of(print, order[at], band)
    }

    layers.push(Layer { ink: print.inks[stencil], strip: print.bands[band][stencil] })
  }

  scene = Scene { paper: print.paper, layers }
  prove every y in 0..bands.row_count(print.sheet, band) {
    every x in 0..print.sheet.width {
      scene.color(print.sheet.width, x, y)
        == print.plain_color(order, x, band * bands.band_rows + y)
    }
  } by {
    color_by_dabs(
      scene,
      print.sheet.width,
      x,
      y,
      order.map(stencil => print.dab(stencil, x, band * bands.band_rows + y)),
    )
  }

  scene
}

// The inks on one pixel, if a stencil had some other coverage there.
pub spec fn dabs_with(
  print: Print,
  order: [Size],
  stencil: Size,
  coverage: u8,
  x: Int,
  y: Int,
) -> [Dab] {
  order.map(next => {
    if next == stencil { Dab { ..print.dab(next, x, y), coverage } } else { print.dab(next, x, y) }
  })
}

// The same as `of_proof`, with another strip in place of a stencil's own.
pub fn of_proof_with(
  print: Print,
  order: [Size],
  band: Size,
  stencil: Size,
  strip: Strip,
) -> Scene {
  require band < print.bands.size
  proved require is_order_of(order, print.inks.size) and strip.width == print.sheet.width
  claim every y in 0..bands.row_count(print.sheet, band) {
    every x in 0..print.sheet.width {
      result.color(print.sheet.width, x, y) == ink.plainly_laid(
        print.paper,
        dabs_with(print, order, stencil, strip.coverage(x, y), x, band * bands.band_rows + y),
      )
    }
  }

  position = order.find(stencil) else panic("an order has every stencil")
  var scene = of_proof(print, order, band)
  scene.layers[position] = Layer { ink: print.inks[stencil], strip }
  prove every y in 0..bands.row_count(print.sheet, band) {
    every x in 0..print.sheet.width {
      scene.color(print.sheet.width, x, y) == ink.plainly_laid(
        print.paper,
        dabs_with(print, order, stencil, strip.coverage(x, y), x, band * bands.band_rows + y),
      )
    }
  } by {
    color_by_dabs(
      scene,
      print.sheet.width,
      x,
      y,
      dabs_with(print, order, stencil, strip.coverage(x, y), x, band * bands.band_rows + y),
    )
  }

  scene
}

pub spec fn Layer.is_of(self, print: Print, stencil: Size, band: Size) -> Bool {
  require band < print.bands.size, stencil < print.inks.size

  @ink == print.inks[stencil] and identical(@strip, print.bands[band][stencil])
}

// A proof's pixel is what its layers' coverage there makes it.
proof fn color_by_dabs(scene: Scene, width: Side, x: Int, row: Int, dabs: [Dab]) {
  require 0 <= x < width, not scene.is_faded, scene.marks.is_empty(), dabs.size == scene.layers.size
  require every at, layer in scene.layers {
    layer.strip.width == width
      and dabs[at] == Dab { ink: layer.ink, coverage: layer.strip.coverage(x, row) }
  }

  claim scene.color(width, x, row) == ink.plainly_laid(scene.paper, dabs)

  number = row * width.ceil_div(group_size) + x / group_size
  prove dabs == dabs_of(scene.layers, number, x % group_size / cell_size, x % cell_size)
}
