// Reads a job's folder, which has job.json and the pictures that it names.
import cores
import io
import json { Json }
import ./bands { Print }
import ./ink { Ink }
import ./margins { Margin }
import ./omissions { Contrast }
import ./picture { Color, Sheet, Side }
import ./piles { Survey }
import ./png
import ./scans { Levels }
import ./sequence { Rules }
import ./streaming

// `names` has a name for each of the print's stencils. `slip` is the largest placement error.
pub data Job { names: List<Text>, print: Print, rules: Rules, slip: Side, contrast: Contrast }

pub data Invalid { message: Text }

fn parse_color(text: Str) -> Color? {
  digits = try text.strip_prefix("#")
  if digits.size != 6 { return none }
  rgb = try digits.parse_digits(16)
  [u8.wrap(rgb >> 16), u8.wrap(rgb >> 8), u8.wrap(rgb)]
}

// A name is printed in the report, and is part of the names of files.
fn is_name(text: Str) -> Bool {
  not text.is_blank() and not text.chars.any(c => c is '/' | '\\' or c.is_unsafe_to_print())
}

type HexColor = Text where parse_color(it) is not none, "must be a color such as #1f3a5c"
type Name = Text where is_name(it), "can't be blank, or have a slash or a control character"
type Opacity = F64 where 0.0 <= it <= 1.0, "must be from 0 to 1"

data StencilEntry {
  name: Name,
  scan: Text,
  color: HexColor,
  opacity: Opacity,
  blank: u8 = 255,
  solid: u8 = 0,
} where blank != solid, "blank and solid must differ"

data JobFile is Json {
  paper: HexColor,
  drawing: Text,
  stencils: List<StencilEntry>,
  sequences: List<List<Name>> = [],
  slip: Side = 2,
  margin: Margin = Margin {},
  contrast: Contrast = omissions.default_contrast,
}

fn color_of(text: HexColor) -> Color { parse_color(text) else panic("a HexColor is a color") }

fn JobFile.names(self) -> List<Text> {
  if @stencils.is_empty() { fail Invalid { message: "job.json: there are no stencils" } }
  var names = List<Text>()
  for entry in @stencils {
    if names.has(entry.name) {
      fail Invalid { message: "job.json: two stencils are named {entry.name}" }
    }

    names.push(entry.name)
  }

  names
}

fn JobFile.rules(self, names: [Text]) -> Rules {
  sequences: List<List<Size>> = @sequences.map(listed => listed.map(name => {
    names.find(name)
      else fail Invalid { message: "job.json: a sequence names {name}, which isn't a stencil" }
  }))

  Rules(names.size, sequences) catch e {
    fail Invalid { message: "job.json: the sequences put {names[e.stencil]} before itself" }
  }
}

fn path_of(folder: Path, name: Str) -> Path {
  folder.resolve_inside(name) catch _ {
    fail Invalid { message: "job.json: {json.quote(name)} isn't inside the job's folder" }
  }
}

fn read_scan(folder: Path, name: Str) -> png.Decoded {
  png.decode(io.read(path_of(folder, name))) catch png.Damage(damage) {
    fail Invalid { message: "{name}: {damage.message}" }
  }
}

fn StencilEntry.ink(self) -> Ink {
  opacity = (@opacity * 255.0).round().to_int() else panic("an Opacity is from 0 to 1")
  Ink { color: color_of(@color), opacity: u8(opacity) }
}

fn StencilEntry.levels(self) -> Levels { Levels { blank: @blank, solid: @solid } }

fn StencilEntry.load(self, folder: Path, sheet: Sheet, margin: Margin) -> List<bands.Strip> {
  scan = read_scan(folder, @scan)
  if scan.sheet != sheet {
    fail Invalid { message: "{@scan}: it's {scan.sheet} pixels, but the drawing is {sheet}" }
  }

  scans.to_strips(sheet, scans.to_coverage(scan, @levels(), margin))
}

// This is the slow way, which takes any PNG files and says what's wrong with them.
fn JobFile.read_whole(self, folder: Path) -> (Print, Survey) {
  paper = color_of(@paper)
  drawing = scans.to_drawing(read_scan(folder, @drawing), paper, @margin)
  sheet = drawing.sheet
  strips = cores.map(@stencils, entry => entry.load(folder, sheet, @margin))
  print = Print(sheet, paper, @stencils.map(entry => entry.ink()), strips)
  survey = piles.survey_of(print, drawing, @contrast)
  (print, survey)
}

fn JobFile.stream(self, folder: Path) -> (Print, Survey) {
  stencils = @stencils.map(entry => streaming.Scan {
    path: path_of(folder, entry.scan),
    ink: entry.ink(),
    levels: entry.levels(),
  })

  streaming.load(
    color_of(@paper),
    path_of(folder, @drawing),
    stencils,
    @margin,
    @contrast,
    cores.count(),
  )
}

// Returns the job, and all that matters of its drawing.
pub fn load(folder: Path) -> (Job, Survey) {
  file = json.decode_strict<JobFile>(io.read("{folder}/job.json")) catch json.Error(e) {
    fail Invalid { message: "job.json: {e}" }
  }

  names = file.names()
  rules = file.rules(names)
  (print, survey) = file.stream(folder) catch _ { file.read_whole(folder) }
  if file.margin.leaves_no_pixel(print.sheet) {
    fail Invalid { message: "job.json: the margin leaves none of the {print.sheet} pixels" }
  }

  (Job { names, print, rules, slip: file.slip, contrast: file.contrast }, survey)
}
