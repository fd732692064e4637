// Draws a picture a cell at a time, so that only the cells where it changes need to be drawn.
import ./bands { Colors, Strip, cell_size, group_cells }
import ./ink { Ink }
import ./picture { Channel, Color }
import ./scans

// One stencil's ink, on one band.
pub data Layer { ink: Ink, strip: read Strip }

// A pixel's position in its cell.
type Pixel = Int where 0 <= it < cell_size

inline fn Layer.inks(self, place: Size) -> Bool {
  bands.has_bit(@strip.groups[place / group_cells].inked, place % group_cells)
}

spec fn Layer.coverage(self, place: Size, pixel: Pixel) -> Int {
  if @inks(place) { @strip.cell(place)[pixel] } else { 0 }
}

// The plain version of one channel of one pixel of a proof.
spec fn plain_value(
  paper: Color,
  layers: [Layer],
  place: Size,
  channel: Channel,
  pixel: Pixel,
) -> Int {
  last = layers.last() else return paper[channel]
  under = plain_value(paper, layers[..layers.size - 1], place, channel, pixel)
  ink.plainly_inked(under, last.ink.color[channel], last.ink.opacity, last.coverage(place, pixel))
}

inline fn Layer.lay(self, place: Size, edit colors: Colors) {
  if not @inks(place) { return }
  coverage = @strip.cell(place)
  for channel in 0..3 {
    for k in 0..cell_size {
      colors[channel][k] =
        ink.inked(colors[channel][k], @ink.color[channel], @ink.opacity, coverage[k])
    }
  }
}

// Shows how a cell looks once the layers have been printed.
inline fn proof(paper: Color, layers: [Layer], place: Size) -> Colors {
  var colors = bands.plain_colors(paper)
  for layer in layers { layer.lay(place, edit colors) }
  colors
}

// One band of a picture. A map may fade its layers to pale grays, and has marks on top of them.
pub data Scene {
  paper: Color,
  layers: List<Layer>,
  is_faded: Bool = false,
  marks: List<Layer> = [],
}

pub inline fn Scene.colors(self, place: Size) -> Colors {
  var colors = proof(@paper, @layers, place)
  if @is_faded {
    var faded = [u8(0); cell_size]
    for k in 0..cell_size {
      faded[k] = ink.mix(150, 255, scans.gray_of(colors[0][k], colors[1][k], colors[2][k]))
    }

    colors = [faded, faded, faded]
  }

  for mark in @marks { mark.lay(place, edit colors) }
  colors
}

inline fn changes_in(layers: [Layer], number: Size) -> u64 {
  var changes = u64(0)
  for layer in layers {
    bands.Group { inked, soft, .. } = layer.strip.groups[number]
    changes |= soft | (soft <<% 1) | (inked ^ (inked <<% 1))
  }

  changes
}

// Returns the cells of a group that have to be drawn. The rest only repeat the pixel before them.
pub inline fn Scene.changes(self, number: Size) -> u64 {
  1 | changes_in(@layers, number) | changes_in(@marks, number)
}

// Shows one band of the sheet once the stencils in `order` have been printed.
pub fn of_proof(print: bands.Print, order: [Size], band: Size) -> Scene {
  var layers = List<Layer>()
  for stencil in order {
    layers.push(Layer { ink: print.inks[stencil], strip: print.bands[band][stencil] })
  }

  Scene { paper: print.paper, layers }
}
