// Draws a picture a cell at a time, so that only the cells where it changes need to be drawn.
import masks { Lane64 }
import ./bands { Colors, Strip, cell_size }
import ./ink { Ink, Level }
import ./picture { Channel, Color }
import ./scans

// One stencil's ink, on one band.
pub data Layer { ink: Ink, strip: read Strip }

// A pixel's position in its cell.
type Pixel = Int where 0 <= it < cell_size

type Levels = [[Level; cell_size]; 3]

// A layer's part in one group.
type Coat { ink: Ink, group: bands.Group, cells: [bands.Cell] }

inline fn Coat.inks(self, bit: Lane64) -> Bool { bands.has_bit(@group.inked, bit) }
inline fn Coat.cell(self, bit: Lane64) -> bands.Cell { @cells[@group.position_of(bit)] }

spec fn Coat.coverage(self, bit: Lane64, pixel: Pixel) -> Int {
  cell = @cells.get(@group.position_of(bit)) else return 0
  if @inks(bit) { cell[pixel] } else { 0 }
}

// The plain version of one channel of one pixel of a proof.
spec fn plain_value(
  paper: Color,
  coats: [Coat],
  bit: Lane64,
  channel: Channel,
  pixel: Pixel,
) -> Int {
  last = coats.last() else return paper[channel]
  under = plain_value(paper, coats[..coats.size - 1], bit, channel, pixel)
  ink.plainly_inked(under, last.ink.color[channel], last.ink.opacity, last.coverage(bit, pixel))
}

spec fn is_uninked(coats: [Coat], bit: Lane64, pixel: Pixel) -> Bool {
  every coat in coats { coat.coverage(bit, pixel) == 0 }
}

inline fn Coat.lay(self, bit: Lane64, edit colors: Levels) {
  claim every channel in 0..3 {
    every k in 0..cell_size {
      colors[channel][k] == ink.plainly_inked(
        (old colors)[channel][k],
        @ink.color[channel],
        @ink.opacity,
        @coverage(bit, k),
      )
    }
  }

  if not @inks(bit) { return }
  coverage = @cell(bit)
  for channel in 0..3 {
    for k in 0..cell_size {
      colors[channel][k] =
        ink.inked(colors[channel][k], @ink.color[channel], @ink.opacity, coverage[k])
    }
  }
}

// Shows how a cell looks once the coats have been printed.
inline fn proof(paper: Color, coats: [Coat], bit: Lane64) -> Levels {
  // A proof matches the plain version.
  claim every channel in 0..3 {
    every k in 0..cell_size {
      result[channel][k] == plain_value(paper, coats, bit, channel, k)
    }
  }

  // Uninked pixels keep the exact paper color.
  claim every channel in 0..3 {
    every k in 0..cell_size {
      if is_uninked(coats, bit, k) { result[channel][k] == paper[channel] }
    }
  }

  var colors: Levels = [[paper[0]; cell_size], [paper[1]; cell_size], [paper[2]; cell_size]]
  for coat in coats { coat.lay(bit, edit colors) }
  colors
}

// One band of a picture. A map may fade its layers to pale grays, and has marks on top of them.
pub data Scene {
  paper: Color,
  layers: List<Layer>,
  is_faded: Bool = false,
  marks: List<Layer> = [],
}

// Draws the cells of a scene, one group after another.
pub type Painter { scene: read Scene, layers: List<Coat>, marks: List<Coat> }

pub fn Painter.new(scene: Scene) -> Painter { Painter { scene, layers: [], marks: [] } }

// Gets ready to draw the cells of a group that are in a mask.
pub inline fn Painter.move_to(edit self, number: Size, mask: u64) {
  @layers.clear()
  @marks.clear()
  for layer in @scene.layers {
    group = layer.strip.groups[number]
    if group.inked & mask != 0 {
      @layers.push(Coat { ink: layer.ink, group, cells: layer.strip.cells })
    }
  }

  for mark in @scene.marks {
    group = mark.strip.groups[number]
    if group.inked & mask != 0 {
      @marks.push(Coat { ink: mark.ink, group, cells: mark.strip.cells })
    }
  }
}

pub inline fn Painter.colors(self, bit: Lane64) -> Colors {
  var colors = proof(@scene.paper, @layers, bit)
  if @scene.is_faded {
    var faded: [Level; cell_size] = [0; cell_size]
    for k in 0..cell_size {
      faded[k] = ink.mix_levels(150, 255, scans.gray_of(colors[0][k], colors[1][k], colors[2][k]))
    }

    colors = [faded, faded, faded]
  }

  for mark in @marks { mark.lay(bit, edit colors) }
  var bytes: Colors = [[0; cell_size]; 3]
  for channel in 0..3 {
    for k in 0..cell_size { bytes[channel][k] = u8(colors[channel][k]) }
  }

  bytes
}

inline fn changes_in(layers: [Layer], number: Size) -> u64 {
  var changes = u64(0)
  for layer in layers { changes |= layer.strip.groups[number].stored }
  changes
}

// Returns the cells of a group that have to be drawn. The rest only repeat the pixel before them.
pub inline fn Scene.changes(self, number: Size) -> u64 {
  1 | changes_in(@layers, number) | changes_in(@marks, number)
}

// Shows one band of the sheet once the stencils in `order` have been printed.
pub fn of_proof(print: bands.Print, order: [Size], band: Size) -> Scene {
  var layers = List<Layer>()
  for stencil in order {
    layers.push(Layer { ink: print.inks[stencil], strip: print.bands[band][stencil] })
  }

  Scene { paper: print.paper, layers }
}
