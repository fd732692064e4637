// Reads a job's folder, which has job.json and the pictures that it names.
//
// `load` streams the pictures if it can, and otherwise reads them whole. `load_with_sources` always
// reads them whole, since a recut needs more of them than the job keeps.
import cores
import io
import json { Json }
import ./bands { Print, Strip }
import ./ink { Ink }
import ./margins { Margin }
import ./omissions { Contrast }
import ./picture { Color, Picture, Sheet, Side }
import ./piles { Survey }
import ./png { Decoded, Resolution }
import ./scans { Levels }
import ./sequence { Rules }
import ./streaming { Pictures }

// `names` and `resolutions` have an item for each of the print's stencils. `slip` is the largest
// placement error.
pub data Job {
  names: List<Text>,
  resolutions: List<Resolution?>,
  print: Print,
  rules: Rules,
  slip: Side,
  contrast: Contrast,
  files: List<Path> = [],  // All that it was read from, if it wasn't made in memory.
}

// The number keeps two names apart on a disk that ignores case.
pub fn Job.file_stem(self, stencil: Size) -> Text { "{stencil + 1}-{@names[stencil]}" }

pub data Invalid { message: Text }

fn parse_color(text: Str) -> Color? {
  digits = try text.strip_prefix("#")
  if digits.size != 6 { return none }
  rgb = try digits.parse_digits(16)
  [u8.wrap(rgb >> 16), u8.wrap(rgb >> 8), u8.wrap(rgb)]
}

// A name is printed in the report, and is part of the names of files.
fn is_name(text: Str) -> Bool {
  not text.is_blank() and not text.chars.any(c => c is '/' | '\\' or c.is_unsafe_to_print())
}

type HexColor = Text where parse_color(it) is not none, "must be a color such as #1f3a5c"
type Name = Text where is_name(it), "can't be blank, or have a slash or a control character"

// A file's name can have 255 bytes, and a result's adds more to its stencil's.
type ShortName = Name where it.size <= 200, "can't be longer than 200 bytes of UTF-8"

type Opacity = F64 where 0.0 <= it <= 1.0, "must be from 0 to 1"

data StencilEntry {
  name: ShortName,
  scan: Text,
  color: HexColor,
  opacity: Opacity,
  blank: u8 = 255,
  solid: u8 = 0,
  fixed: Bool = false,
} where blank != solid, "blank and solid must differ"

data JobFile is Json {
  paper: HexColor,
  drawing: Text,
  stencils: List<StencilEntry>,
  sequences: List<List<Name>> = [],
  slip: Side = 2,
  margin: Margin = Margin {},
  contrast: Contrast = omissions.default_contrast,
}

fn color_of(text: HexColor) -> Color { parse_color(text) else panic("a HexColor is a color") }

fn JobFile.names(self) -> List<Text> {
  if @stencils.is_empty() { fail Invalid { message: "job.json: there are no stencils" } }
  var names = List<Text>()
  for entry in @stencils {
    if names.has(entry.name) {
      fail Invalid { message: "job.json: two stencils are named {entry.name}" }
    }

    names.push(entry.name)
  }

  names
}

fn JobFile.rules(self, names: [Text]) -> Rules {
  sequences: List<List<Size>> = @sequences.map(listed => listed.map(name => {
    names.find(name)
      else fail Invalid { message: "job.json: a sequence names {name}, which isn't a stencil" }
  }))

  Rules(names.size, sequences) catch e {
    fail Invalid { message: "job.json: the sequences put {names[e.stencil]} before itself" }
  }
}

fn StencilEntry.ink(self) -> Ink {
  opacity = (@opacity * 255.0).round().to_int() else panic("an Opacity is from 0 to 1")
  Ink { color: color_of(@color), opacity: u8(opacity) }
}

fn StencilEntry.levels(self) -> Levels { Levels { blank: @blank, solid: @solid } }

fn StencilEntry.strips(self, scan: Decoded, margin: Margin) -> List<Strip> {
  scans.to_strips(scan.sheet, scans.to_coverage(scan, @levels(), margin))
}

fn decode(name: Str, file: [u8]) -> Decoded {
  png.decode(file) catch png.Damage(damage) { fail Invalid { message: "{name}: {damage.message}" } }
}

// A job whose job.json has been read and checked, but none of its pictures.
type Plan { folder: Path, file: JobFile, names: List<Text>, rules: Rules }

fn Plan.read(folder: Path) -> Plan {
  file = json.decode_strict<JobFile>(io.read("{folder}/job.json")) catch json.Error(e) {
    fail Invalid { message: "job.json: {e}" }
  }

  names = file.names()
  rules = file.rules(names)
  Plan { folder, file, names, rules }
}

fn Plan.path_of(self, name: Str) -> Path {
  @folder.resolve_inside(name) catch _ {
    fail Invalid { message: "job.json: {json.quote(name)} isn't inside the job's folder" }
  }
}

fn Plan.files(self) -> List<Path> {
  var files: List<Path> = ["{@folder}/job.json", @path_of(@file.drawing)]
  for entry in @file.stencils { files.push(@path_of(entry.scan)) }
  files
}

// This is the quick way, which takes only the usual kinds of PNG file.
fn Plan.stream(self) -> Pictures {
  stencils = @file.stencils.map(entry => streaming.Scan {
    path: @path_of(entry.scan),
    ink: entry.ink(),
    levels: entry.levels(),
  })

  streaming.load(
    color_of(@file.paper),
    @path_of(@file.drawing),
    stencils,
    @file.margin,
    @file.contrast,
    cores.count(),
  )
}

// This is the slow way, which takes any PNG files and says what's wrong with them.
fn Plan.read_whole(self) -> Pictures {
  drawing = @drawing_in(@read_file(@file.drawing))
  @pictures_of(drawing, @read_scans(drawing.sheet, keeps_unerased: false))
}

fn Plan.read_file(self, name: Str) -> List<u8> { io.read(@path_of(name)) }

fn Plan.drawing_in(self, drawing_file: [u8]) -> Picture {
  scans.to_drawing(decode(@file.drawing, drawing_file), color_of(@file.paper), @file.margin)
}

// The `unerased` strips still have their ink in the margin. Only a recut asks for them.
type WholeScan { strips: List<Strip>, unerased: List<Strip>, resolution: Resolution? }

fn Plan.read_scans(self, sheet: Sheet, keeps_unerased: Bool) -> List<WholeScan> {
  cores.map(@file.stencils, entry => {
    scan = decode(entry.scan, @read_file(entry.scan))
    if scan.sheet != sheet {
      fail Invalid { message: "{entry.scan}: it's {scan.sheet} pixels, but the drawing is {sheet}" }
    }

    WholeScan {
      strips: entry.strips(scan, @file.margin),
      unerased: if keeps_unerased { entry.strips(scan, Margin {}) } else { [] },
      resolution: scan.resolution,
    }
  })
}

fn Plan.print_of(self, sheet: Sheet, take strips: List<List<Strip>>) -> Print {
  Print(sheet, color_of(@file.paper), @file.stencils.map(entry => entry.ink()), strips)
}

fn Plan.pictures_of(self, drawing: Picture, take whole_scans: List<WholeScan>) -> Pictures {
  resolutions = whole_scans.map(scan => scan.resolution)
  var strips = List<List<Strip>>()
  for scan in take whole_scans { strips.push(take scan.strips) }
  print = @print_of(drawing.sheet, strips)
  survey = piles.survey_of(print, drawing, @file.contrast)
  Pictures { print, survey, resolutions }
}

fn Plan.job_of(self, take pictures: Pictures) -> (Job, Survey) {
  Pictures { print, survey, resolutions } = take pictures
  if @file.margin.leaves_no_pixel(print.sheet) {
    fail Invalid { message: "job.json: the margin leaves none of the {print.sheet} pixels" }
  }

  job = Job {
    names: @names,
    resolutions,
    print,
    rules: @rules,
    slip: @file.slip,
    contrast: @file.contrast,
    files: @files(),
  }

  (job, survey)
}

// Returns the job, and all that matters of its drawing.
pub fn load(folder: Path) -> (Job, Survey) {
  plan = Plan.read(folder)
  pictures = plan.stream() catch _ { plan.read_whole() }
  plan.job_of(pictures)
}

// What a recut needs of a job's files. The `scanned` print still has its ink in the margin.
pub type Sources {
  file: JobFile,
  pub readonly drawing_file: List<u8>,
  pub readonly drawing: Picture,
  pub readonly scanned: Print,
}

// Like `load`, but slower. It reads each file just once, so the sources always agree with the job.
pub fn load_with_sources(folder: Path) -> (Job, Survey, Sources) {
  plan = Plan.read(folder)
  drawing_file = plan.read_file(plan.file.drawing)
  drawing = plan.drawing_in(drawing_file)
  whole_scans = plan.read_scans(drawing.sheet, keeps_unerased: true)
  scanned = plan.print_of(drawing.sheet, whole_scans.map(scan => scan.unerased))
  (job, survey) = plan.job_of(plan.pictures_of(drawing, whole_scans))
  (job, survey, Sources { file: plan.file, drawing_file, drawing, scanned })
}

pub fn Sources.fixed(self) -> List<Bool> { @file.stencils.map(entry => entry.fixed) }

// Returns job.json for a copy that has these pictures, default levels and just one permitted order.
pub fn Sources.job_json(self, drawing: Str, scan_names: [Text], order: [Size]) -> Text {
  stencils = List.filled_by(@file.stencils.size, stencil => {
    StencilEntry { name, color, opacity, fixed, .. } = @file.stencils[stencil]
    StencilEntry { name, scan: scan_names[stencil], color, opacity, fixed }
  })

  sequence = order.map(stencil => stencils[stencil].name)
  json.pretty(json.encode(JobFile { ..@file, drawing, stencils, sequences: [sequence] })) + "\n"
}
