// Reads all of a job's pictures side by side, a band at a time, so that none is ever whole in
// memory.
//
// A file can only be unpacked in order, so the cores pass the files around. Each takes whichever is
// furthest behind, and the drawing as soon as every stencil has reached its next band.
import cores
import io
import ./bands { Band, Print, Strip }
import ./ink { Ink }
import ./margins { Margin }
import ./omissions { Contrast }
import ./picture { Color }
import ./piles { Drawing, Survey }
import ./png { Resolution }
import ./png_stream { Rows, Stream, Unusual }
import ./scans { Levels }

// All that a job keeps of its pictures, whether they're streamed or read whole. The survey is all
// that matters of the drawing, and each stencil has its scan's resolution.
pub data Pictures { print: Print, survey: Survey, resolutions: List<Resolution?> }

// A file, and the next band to be read from it. The drawing has no `stencil`.
type Reader { stream: Stream, stencil: Size?, band: Size = 0 }

// To survey a band of the drawing, a core borrows the stencils' `strips`.
type Turn { reader: Reader, strips: Band }

type Agenda {
  stencil_count: Size,
  band_count: Size,
  waiting: List<Reader> = [],
  bands: List<Band> = [],
  missing: List<Size> = [],  // How many strips each band still lacks.
  survey: Survey,
  resolutions: List<Resolution?>,
}

locked port Desk = Agenda { next, put_back, put_strip, put_band, abandon, finish }

// Returns none if every file that could be read is with another core, which will carry on with it.
fn Agenda.next(edit self) -> Turn? {
  at = try @waiting.find_min_by(reader => {
    if reader.stencil is not none {
      (1, reader.band)
    } else {
      (if @is_ready(reader.band) { 0 } else { 2 }, 0)
    }
  })

  band = @waiting[at].band
  if @waiting[at].stencil is not none { return Turn { reader: @waiting.remove(at), strips: [] } }
  if not @is_ready(band) { return none }
  Turn { reader: @waiting.remove(at), strips: @bands[band].take() }
}

fn Agenda.is_ready(self, band: Size) -> Bool { @missing.get(band) == 0 }

fn Agenda.put_back(edit self, take reader: Reader) {
  reader.band += 1
  if reader.band < @band_count {
    @waiting.push(reader)
  } else if reader.stencil is some(stencil) {
    @resolutions[stencil] = reader.stream.resolution()
  }
}

fn Agenda.put_strip(edit self, band: Size, stencil: Size, take strip: Strip) {
  if band == @bands.size {
    @bands.push(List.filled(@stencil_count, Strip(1, 0)))
    @missing.push(@stencil_count)
  }

  @bands[band][stencil] = strip
  @missing[band] -= 1
}

fn Agenda.put_band(edit self, band: Size, take strips: Band, take survey: Survey) {
  @bands[band] = strips
  @survey.add(survey)
}

fn Agenda.abandon(edit self) { (@waiting, @band_count) = ([], 0) }

// Gives the bands to a print that has none yet.
fn Agenda.finish(edit self, print: Print) -> Pictures {
  Pictures {
    print: Print.of_bands(print.sheet, print.paper, print.inks, @bands.take()),
    survey: replace(edit @survey, Survey()),
    resolutions: @resolutions.take(),
  }
}

// The margin is that of the rows' own band, here and in `survey_rows`.
fn strip_of(edit rows: Rows, levels: Levels, margin: Margin) -> Strip {
  claim every y in 0..old rows.header.sheet.height {
    every x in 0..old rows.header.sheet.width {
      if margin.has(old rows.header.sheet, x, y) { result.coverage(x, y) == 0 }
    }
  }

  sheet = rows.header.sheet
  if rows.header.bytes_for(1) == 1 {
    margin.erase(sheet, edit rows.buffer[rows.start..], rows.stride, [levels.blank])
    return scans.to_strip(rows.buffer[rows.start..], rows.stride, sheet, levels)
  }

  scans.to_strips(sheet, scans.to_coverage(rows.decoded(), levels, margin))[0]
}

fn survey_rows(
  edit rows: Rows,
  print: Print,
  band: Size,
  strips: Band,
  margin: Margin,
  contrast: Contrast,
  edit survey: Survey,
) {
  sheet = rows.header.sheet
  if rows.header.bytes_for(1) == 3 {
    margin.erase(sheet, edit rows.buffer[rows.start..], rows.stride, print.paper)
    drawing = Drawing { samples: rows.buffer[rows.start..], stride: rows.stride }
    return survey.add_band(print, band, strips, drawing, contrast)
  }

  samples = scans.to_drawing(rows.decoded(), print.paper, margin).samples(0, sheet.height)
  survey.add_band(print, band, strips, Drawing { samples, stride: 3 * print.sheet.width }, contrast)
}

// The print has no bands yet.
fn take_turns(print: Print, levels: [Levels], margin: Margin, contrast: Contrast) {
  var buffer = List<u8>()
  while Desk.next() is some(turn) {
    var reader = take turn.reader
    (stencil, band) = (reader.stencil, reader.band)
    band_margin = margin.of_band(print.sheet, band)
    var rows = reader.stream.read(buffer)
    if stencil is some(index) {
      Desk.put_strip(band, index, strip_of(edit rows, levels[index], band_margin))
      Desk.put_back(reader)
    } else {
      Desk.put_back(reader)
      var survey = Survey()
      survey_rows(edit rows, print, band, turn.strips, band_margin, contrast, edit survey)
      Desk.put_band(band, take turn.strips, survey)
    }

    buffer = take rows.buffer
  }
}

fn open(path: Path) -> Stream {
  // A named pipe couldn't be read a second time, if it turned out to be unusual.
  if io.stat(path)?.kind != :file { fail Unusual {} }
  Stream(io.open(path))
}

pub data Scan { path: Path, ink: Ink, levels: Levels }

// It fails unless every file can be streamed, and they're all the same size.
pub fn load(
  paper: Color,
  drawing: Path,
  stencils: [Scan],
  margin: Margin,
  contrast: Contrast,
  core_count: Int,
) -> Pictures {
  var waiting: List<Reader> = [Reader { stream: open(drawing), stencil: none }]
  for stencil, scan in stencils { waiting.push(Reader { stream: open(scan.path), stencil }) }
  sheet = waiting[0].stream.header.sheet
  if waiting.any(reader => reader.stream.header.sheet != sheet) { fail Unusual {} }

  print = Print.of_bands(sheet, paper, stencils.map(scan => scan.ink), [])
  levels = stencils.map(scan => scan.levels)
  agenda = Agenda {
    stencil_count: stencils.size,
    band_count: bands.band_count(sheet),
    waiting,
    survey: Survey(),
    resolutions: List.filled(stencils.size, none),
  }

  with Desk = take agenda {
    cores.each(min(core_count, stencils.size + 1), _ => {
      take_turns(print, levels, margin, contrast) catch _ {
        Desk.abandon()
        fail Unusual {}
      }
    })

    Desk.finish(print)
  }
}
