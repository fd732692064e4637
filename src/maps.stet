// The pictures that mark gaps and overlaps, in color on a pale gray background.
import ./bands { Strip }
import ./ink { Ink }
import ./picture { Color }
import ./scenes { Layer, Scene }

pub const red: Color = [230, 0, 40]
pub const blue: Color = [0, 90, 230]

fn opaque(color: Color, strip: Strip) -> Layer { Layer { ink: Ink { color, opacity: 255 }, strip } }

pub fn of_gaps(take printed: Scene, gaps: Strip, omissions: Strip) -> Scene {
  Scene { ..printed, is_faded: true, marks: [opaque(red, gaps), opaque(blue, omissions)] }
}

pub fn of_overlap(coverage: Strip, overlap: Strip) -> Scene {
  Scene { paper: [255; 3], layers: [opaque([170; 3], coverage)], marks: [opaque(red, overlap)] }
}
