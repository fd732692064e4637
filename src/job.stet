// Reads a job's folder, which has job.json and the pictures that it names.
import cores
import io
import json { Json }
import ./bands { Print }
import ./ink { Ink }
import ./margins { Margin }
import ./omissions { Contrast }
import ./picture { Color, Picture, Sheet, Side }
import ./piles { Survey }
import ./png { Decoded, Resolution }
import ./scans { Levels }
import ./sequence { Rules }
import ./streaming

// `names` and `resolutions` have an item for each of the print's stencils. `slip` is the largest
// placement error.
pub data Job {
  names: List<Text>,
  resolutions: List<Resolution?>,
  print: Print,
  rules: Rules,
  slip: Side,
  contrast: Contrast,
  files: List<Path> = [],  // All that it was read from, if it wasn't made in memory.
}

// The number keeps two names apart on a disk that ignores case.
pub fn Job.file_stem(self, stencil: Size) -> Text { "{stencil + 1}-{@names[stencil]}" }

pub data Invalid { message: Text }

fn parse_color(text: Str) -> Color? {
  digits = try text.strip_prefix("#")
  if digits.size != 6 { return none }
  rgb = try digits.parse_digits(16)
  [u8.wrap(rgb >> 16), u8.wrap(rgb >> 8), u8.wrap(rgb)]
}

// A name is printed in the report, and is part of the names of files.
fn is_name(text: Str) -> Bool {
  not text.is_blank() and not text.chars.any(c => c is '/' | '\\' or c.is_unsafe_to_print())
}

type HexColor = Text where parse_color(it) is not none, "must be a color such as #1f3a5c"
type Name = Text where is_name(it), "can't be blank, or have a slash or a control character"

// A file's name can have 255 bytes, and a result's adds more to its stencil's.
type ShortName = Name where it.size <= 200, "can't be longer than 200 bytes of UTF-8"

type Opacity = F64 where 0.0 <= it <= 1.0, "must be from 0 to 1"

data StencilEntry {
  name: ShortName,
  scan: Text,
  color: HexColor,
  opacity: Opacity,
  blank: u8 = 255,
  solid: u8 = 0,
  fixed: Bool = false,
} where blank != solid, "blank and solid must differ"

data JobFile is Json {
  paper: HexColor,
  drawing: Text,
  stencils: List<StencilEntry>,
  sequences: List<List<Name>> = [],
  slip: Side = 2,
  margin: Margin = Margin {},
  contrast: Contrast = omissions.default_contrast,
}

fn color_of(text: HexColor) -> Color { parse_color(text) else panic("a HexColor is a color") }

fn JobFile.names(self) -> List<Text> {
  if @stencils.is_empty() { fail Invalid { message: "job.json: there are no stencils" } }
  var names = List<Text>()
  for entry in @stencils {
    if names.has(entry.name) {
      fail Invalid { message: "job.json: two stencils are named {entry.name}" }
    }

    names.push(entry.name)
  }

  names
}

fn JobFile.rules(self, names: [Text]) -> Rules {
  sequences: List<List<Size>> = @sequences.map(listed => listed.map(name => {
    names.find(name)
      else fail Invalid { message: "job.json: a sequence names {name}, which isn't a stencil" }
  }))

  Rules(names.size, sequences) catch e {
    fail Invalid { message: "job.json: the sequences put {names[e.stencil]} before itself" }
  }
}

fn path_of(folder: Path, name: Str) -> Path {
  folder.resolve_inside(name) catch _ {
    fail Invalid { message: "job.json: {json.quote(name)} isn't inside the job's folder" }
  }
}

fn decode(name: Str, file: [u8]) -> Decoded {
  png.decode(file) catch png.Damage(damage) { fail Invalid { message: "{name}: {damage.message}" } }
}

fn read_scan(folder: Path, name: Str) -> Decoded { decode(name, io.read(path_of(folder, name))) }

fn StencilEntry.ink(self) -> Ink {
  opacity = (@opacity * 255.0).round().to_int() else panic("an Opacity is from 0 to 1")
  Ink { color: color_of(@color), opacity: u8(opacity) }
}

fn StencilEntry.levels(self) -> Levels { Levels { blank: @blank, solid: @solid } }

fn StencilEntry.read(self, folder: Path, sheet: Sheet) -> Decoded {
  scan = read_scan(folder, @scan)
  if scan.sheet != sheet {
    fail Invalid { message: "{@scan}: it's {scan.sheet} pixels, but the drawing is {sheet}" }
  }

  scan
}

fn StencilEntry.strips(self, scan: Decoded, margin: Margin) -> List<bands.Strip> {
  scans.to_strips(scan.sheet, scans.to_coverage(scan, @levels(), margin))
}

fn JobFile.print_of(self, sheet: Sheet, take strips: List<List<bands.Strip>>) -> Print {
  Print(sheet, color_of(@paper), @stencils.map(entry => entry.ink()), strips)
}

// This is the slow way, which takes any PNG files and says what's wrong with them.
fn JobFile.read_whole(self, folder: Path) -> (Print, Survey, List<Resolution?>) {
  drawing = scans.to_drawing(read_scan(folder, @drawing), color_of(@paper), @margin)
  sheet = drawing.sheet
  stencils = cores.map(@stencils, entry => {
    scan = entry.read(folder, sheet)
    (entry.strips(scan, @margin), scan.resolution)
  })

  resolutions = stencils.map(stencil => stencil.1)
  var strips = List<List<bands.Strip>>()
  for (own, _) in take stencils { strips.push(own) }
  print = @print_of(sheet, strips)
  survey = piles.survey_of(print, drawing, @contrast)
  (print, survey, resolutions)
}

fn JobFile.stream(self, folder: Path) -> (Print, Survey, List<Resolution?>) {
  stencils = @stencils.map(entry => streaming.Scan {
    path: path_of(folder, entry.scan),
    ink: entry.ink(),
    levels: entry.levels(),
  })

  streaming.load(
    color_of(@paper),
    path_of(folder, @drawing),
    stencils,
    @margin,
    @contrast,
    cores.count(),
  )
}

fn JobFile.read(folder: Path) -> JobFile {
  json.decode_strict<JobFile>(io.read("{folder}/job.json")) catch json.Error(e) {
    fail Invalid { message: "job.json: {e}" }
  }
}

fn JobFile.files(self, folder: Path) -> List<Path> {
  var files: List<Path> = ["{folder}/job.json", path_of(folder, @drawing)]
  for entry in @stencils { files.push(path_of(folder, entry.scan)) }
  files
}

fn JobFile.job_of(
  self,
  folder: Path,
  take names: List<Text>,
  take resolutions: List<Resolution?>,
  take rules: Rules,
  take print: Print,
) -> Job {
  if @margin.leaves_no_pixel(print.sheet) {
    fail Invalid { message: "job.json: the margin leaves none of the {print.sheet} pixels" }
  }

  Job { names, resolutions, print, rules, slip: @slip, contrast: @contrast, files: @files(folder) }
}

// Returns the job, and all that matters of its drawing.
pub fn load(folder: Path) -> (Job, Survey) {
  file = JobFile.read(folder)
  names = file.names()
  rules = file.rules(names)
  (print, survey, resolutions) = file.stream(folder) catch _ { file.read_whole(folder) }
  (file.job_of(folder, names, resolutions, rules, print), survey)
}

// What a recut needs of a job's files. The `scanned` print still has its ink in the margin.
pub type Sources {
  file: JobFile,
  pub readonly drawing_file: List<u8>,
  pub readonly drawing: Picture,
  pub readonly scanned: Print,
}

// Like `load`, but slower. It reads each file just once, so the sources always agree with the job.
pub fn load_with_sources(folder: Path) -> (Job, Survey, Sources) {
  file = JobFile.read(folder)
  names = file.names()
  rules = file.rules(names)
  drawing_file = io.read(path_of(folder, file.drawing))
  drawing = scans.to_drawing(decode(file.drawing, drawing_file), color_of(file.paper), file.margin)
  stencils = cores.map(file.stencils, entry => {
    scan = entry.read(folder, drawing.sheet)
    (entry.strips(scan, file.margin), entry.strips(scan, Margin {}), scan.resolution)
  })

  print = file.print_of(drawing.sheet, stencils.map(stencil => stencil.0))
  scanned = file.print_of(drawing.sheet, stencils.map(stencil => stencil.1))
  resolutions = stencils.map(stencil => stencil.2)
  job = file.job_of(folder, names, resolutions, rules, print)
  survey = piles.survey_of(job.print, drawing, job.contrast)
  (job, survey, Sources { file, drawing_file, drawing, scanned })
}

pub fn Sources.fixed(self) -> List<Bool> { @file.stencils.map(entry => entry.fixed) }

// Returns job.json for a copy that has these pictures, default levels and just one permitted order.
pub fn Sources.job_json(self, drawing: Str, scan_names: [Text], order: [Size]) -> Text {
  stencils = List.filled_by(@file.stencils.size, stencil => {
    StencilEntry { name, color, opacity, fixed, .. } = @file.stencils[stencil]
    StencilEntry { name, scan: scan_names[stencil], color, opacity, fixed }
  })

  sequence = order.map(stencil => stencils[stencil].name)
  json.pretty(json.encode(JobFile { ..@file, drawing, stencils, sequences: [sequence] })) + "\n"
}
