// What the tests of the whole command share: jobs to run, and ways to read their results.
import codec
import json
import server/scenarios { CommandResult, read_file_bytes, run_command }
import ../main
import ../margins { Margin }
import ../picture { Color, Picture, Sheet }
import ../plain
import ../png
import ../samples

// Runs a scene on a machine that has the command, and no files.
pub fn with_machine(scene: fn()) { scenarios.run(main.main, autostart: false, scene) }

// Runs a scene on a machine that has the sample job, and checks that it leaves the job as it was.
pub fn with_job(scene: fn()) {
  with_machine(() => {
    for (name, contents) in samples.job_files() { scenarios.write_file(name, contents) }
    scene()
    for (name, contents) in samples.job_files() { expect read_file_bytes(name) == contents }
  })
}

pub const sample_report = """
  Closest to the drawing (0 is an exact match, and 255 is black against white):
  Proof        Difference  Order, first ink to last
  proof-1.png        0.00  sky, sun, hill
  proof-2.png       78.11  sun, sky, hill

  In the best order, slips of up to 2 pixels open gaps (red in gaps.png):
  Stencil  Worst slip  Gap pixels  Proof
  sky      2 left               2  slip-2-sky.png
  hill     2 right              2  slip-3-hill.png

  These stencils need more overlap (red in their maps):
  Stencil  Extend under  Pixels  Map
  sky      hill               2  overlap-2-sky.png

  """

pub const hidden_gaps =
  "Gaps may be hidden by these stencils, which cover nearly all of the print: "

// Once the sky has been extended under the hill, it covers all of the sample print.
pub const recut_sample_ending = "slips of up to 2 pixels open no gaps.\n\n{hidden_gaps}sky\n"

// Runs a copy of the sample job into out/, with one file replaced or added.
pub fn run_with_file(name: Str, contents: [u8], options: Str = "") -> CommandResult {
  for (path, file) in samples.job_files() { scenarios.write_file("new-{path}", file) }
  scenarios.write_file("new-job/{name}", contents)
  run_command("new-job out {options}")
}

pub fn run_with_sky(pattern: Str) -> CommandResult {
  run_with_file("sky.png", samples.row_scan(pattern))
}

pub fn run_with_fields(fields: Str) -> CommandResult {
  run_with_file("job.json", samples.with_fields(samples.job_json, fields))
}

fn hex_of(color: Color) -> Text { "#{codec.hex(color)}" }

// Black prints. A file with a palette makes the command read all of them whole.
pub fn scan_of(sheet: Sheet, coverage: [u8], has_palette: Bool = false) -> List<u8> {
  var rows = List<u8>()
  for at, value in coverage {
    if at % sheet.width == 0 { rows.push(0) }
    rows.push(255 - value)
  }

  var chunks: List<(Str, List<u8>)> = [("IDAT", samples.packed(rows))]
  if has_palette {
    chunks.insert(0, ("PLTE", List.filled_by(3 * 256, at => u8(at / 3))))
  }

  samples.png_file(sheet.width, sheet.height, 8, if has_palette { 3 } else { 0 }, chunks)
}

// job.json leaves out a margin or a contrast that's none.
pub data Settings {
  sequence: List<Size> = [0, 1],
  slip: Int = 1,
  margin: Margin? = none,
  contrast: Int? = none,
  fixed: Size? = none,
  has_palette: Bool = false,
}

// Writes job/, whose stencils are named s0, s1 and so on.
pub fn write_job(print: plain.Print, drawing: Picture, settings: Settings) {
  var entries = List<Text>()
  for index, plain.Stencil { ink, coverage } in print.stencils {
    scenarios.write_file("job/{index}.png", scan_of(print.sheet, coverage, settings.has_palette))
    entries.push("""
      \{"name": "s{index}", "scan": "{index}.png", "color": "{hex_of(ink.color)}",
        "opacity": {F64(ink.opacity) / 255.0}, "fixed": {settings.fixed == index}}
      """)
  }

  var fields: List<Text> = ["\"slip\": {settings.slip}"]
  if settings.margin is some(margin) { fields.push("\"margin\": {json.encode(margin)}") }
  if settings.contrast is some(contrast) { fields.push("\"contrast\": {contrast}") }
  sequence = settings.sequence.map(index => "s{index}")
  scenarios.write_file("job/drawing.png", samples.encode(drawing))
  scenarios.write_file(
    "job/job.json",
    """
      \{"paper": "{hex_of(print.paper)}", "drawing": "drawing.png", {fields.join(", ")},
        "stencils": [{entries.join(", ")}], "sequences": [{json.encode(sequence)}]}
      """,
  )
}

const pale_job = """
  \{"paper": "#f7f1e3", "drawing": "drawing.png", "stencils": [
    \{"name": "rose", "scan": "rose.png", "color": "#f3c9c6", "opacity": 1},
    \{"name": "mist", "scan": "mist.png", "color": "#c5dde8", "opacity": 1}]}
  """

// Runs a job whose two pale inks meet in the drawing, but leave two columns bare. Returns the
// report.
pub fn run_pale_job(fields: Str) -> Text {
  sheet = Sheet { width: 40, height: 10 }
  columns = List.filled_by(sheet.area(), pixel => pixel % sheet.width)
  rose: Color = [0xf3, 0xc9, 0xc6]
  mist: Color = [0xc5, 0xdd, 0xe8]
  drawing = Picture {
    ..samples.row_picture(columns.map(x => if x < 20 { rose } else { mist })),
    sheet,
  }

  scenarios.write_file("job/drawing.png", samples.encode(drawing))
  for (name, first, last) in [("rose", 0, 18), ("mist", 21, 39)] {
    coverage = columns.map(x => if first <= x <= last { u8(255) } else { 0 })
    scenarios.write_file("job/{name}.png", scan_of(sheet, coverage))
  }

  scenarios.write_file("job/job.json", samples.with_fields(pale_job, fields))
  run_command("job out").stdout
}

// Runs the job into a folder, and returns its report with the pixels of each picture that's named.
pub fn results_in(out: Str) -> (Text, Map<Text, List<Color>>) {
  result = run_command("job {out}")
  expect result.exit_code == 0 and result.stderr == ""
  var pictures = Map<Text, List<Color>>()
  for name in result.stdout.words().filter(word => word.ends_with(".png")) + ["gaps.png"] {
    pictures[name] = colors_in("{out}/{name}")
  }

  (result.stdout, pictures)
}

// Returns every file below a folder, by its path there.
pub fn files_in(folder: Str) -> Map<Text, List<u8>> {
  scenarios.main_host().edit_disk(disk => {
    var files = Map<Text, List<u8>>()
    for path, contents in disk.files {
      if path.strip_prefix("{folder}/") is some(name) { files[name] = contents }
    }

    files
  })
}

pub fn decoded(name: Str) -> png.Decoded {
  png.decode(read_file_bytes(name) else panic("{name} is missing"))
}

pub fn colors_in(name: Str) -> List<Color> {
  planes = decoded(name).colors
  List.filled_by(planes[0].size, pixel => [planes[0][pixel], planes[1][pixel], planes[2][pixel]])
}

pub fn pixels_of(name: Str, color: Color) -> Set<Int> {
  colors = colors_in(name)
  Set.of(List.filled_by(colors.size, pixel => pixel).filter(pixel => colors[pixel] == color))
}

pub fn expect_proof(name: Str, print: plain.Print, order: [Size]) {
  expect colors_in(name)
    == List.filled_by(print.sheet.area(), at => plain.color_at(print, order, at))
}
