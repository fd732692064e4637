// These tests run the real main on a simulated machine.
import random
import server/scenarios { CommandResult, read_file, read_file_bytes, run_command }
import ./ink { Ink }
import ./maps { blue, red }
import ./margins { Margin }
import ./picture { Sheet }
import ./plain
import ./png
import ./samples { hill, paper, sky, sun }
import ./command/helpers {
  Settings, colors_in, decoded, expect_proof, files_in, hidden_gaps, pixels_of, recut_sample_ending,
  results_in, run_pale_job, run_with_fields, run_with_file, run_with_sky, sample_report, scan_of,
  with_job, with_machine, write_job,
}

test "the orders are ranked and proofed" with scenarios {
  with_job(() => {
    expect run_command("job out") == CommandResult { stdout: sample_report }
    expect read_file("out/report.txt") == sample_report
    expect colors_in("out/proof-1.png") == [paper, sky, sun, sky, sky, hill, hill, paper]
    expect colors_in("out/proof-2.png") == [paper, sky, sky, sky, sky, hill, hill, paper]
    expect read_file_bytes("out/proof-3.png") is none
  })
}

test "the worst slips are proofed, and the gaps and overlaps are marked" with scenarios {
  with_job(() => {
    expect run_command("job out").exit_code == 0
    expect colors_in("out/slip-2-sky.png") == [sky, sky, sun, paper, paper, hill, hill, paper]
    expect colors_in("out/slip-3-hill.png") == [paper, sky, sun, sky, sky, paper, paper, hill]
    expect colors_in("out/gaps.png").map(color => Int(color == red)) == [0, 0, 0, 1, 1, 1, 1, 0]
    (white, gray) = ([u8(255); 3], [u8(170); 3])
    expect colors_in("out/overlap-2-sky.png") == [white, gray, gray, gray, gray, red, red, white]
    expect read_file_bytes("out/overlap-3-hill.png") is none
  })
}

test "a stencil that falls short of its neighbor is found by the drawing" with scenarios {
  with_job(() => {
    printed = run_with_sky(".###....").stdout
    expect printed.ends_with(
      "\nThere's little or no ink on 1 pixel that the drawing colors (blue in gaps.png).\n"
    )
    expect colors_in("out/gaps.png").map(color => Int(color == blue)) == [0, 0, 0, 0, 1, 0, 0, 0]
  })
}

test "so is one whose soft edge leaves a trace of ink in the line between them" with scenarios {
  with_job(() => {
    expect run_with_sky(".###1...").stdout.ends_with("(blue in gaps.png).\n")
    expect colors_in("out/gaps.png").map(color => Int(color == blue)) == [0, 0, 0, 0, 1, 0, 0, 0]
  })
}

test "a stencil that's recut as suggested leaves no gaps" with scenarios {
  with_job(() => {
    expect run_with_sky(".######.").stdout.ends_with(recut_sample_ending)
    expect not colors_in("out/gaps.png").has(red)
    expect read_file_bytes("out/overlap-2-sky.png") is none
  })
}

test "a missing job and a wrong command line have their own exit codes" with scenarios {
  with_job(() => {
    expect run_command("nowhere out") == CommandResult {
      exit_code: 1,
      stderr: "inkorder: nowhere/job.json: no such file or folder\n",
    }

    expect run_command("job").exit_code == 2
    expect run_command("job out -n 0").exit_code == 2
  })
}

// Its drawing is no picture, so each mistake in job.json has to be found before that's read.
const sketched_job = """
  \{"paper": "#f7f1e3", "drawing": "drawing.png", "stencils": [
    \{"name": "rose", "scan": "rose.png", "color": "#f3c9c6", "opacity": 1},
    \{"name": "mist", "scan": "mist.png", "color": "#f3c9c6", "opacity": 1},
    \{"name": "key", "scan": "key.png", "color": "#f3c9c6", "opacity": 1}]}
  """

test "an unusable job is refused in the same words with or without a recut" with scenarios {
  options = each("", "--recut 32")
  (from, to, message) = each(
    (`"key"`, `"rose"`, "job.json: two stencils are named rose"),
    (
      `"paper"`,
      `"sequences": [["rose", "sea"]], "paper"`,
      "job.json: a sequence names sea, which isn't a stencil",
    ),
    (
      `"paper"`,
      `"sequences": [["mist", "key"], ["key", "mist"]], "paper"`,
      "job.json: the sequences put mist before itself",
    ),
    (
      `"rose.png"`,
      `"rose.png", "blank": 128, "solid": 128`,
      `job.json: "stencils[0]": blank and solid must differ`,
    ),
    ("drawing.png", "../drawing.png", `job.json: "../drawing.png" isn't inside the job's folder`),
    ("drawing.png", "drawing.png", "drawing.png: it isn't a PNG file"),
  )

  with_machine(() => {
    scenarios.write_file("job/job.json", sketched_job.replace(from, to))
    for name in ["drawing.png", "job/drawing.png"] { scenarios.write_file(name, "A sketch.") }
    expect run_command("job out {options}")
      == CommandResult { exit_code: 1, stderr: "inkorder: {message}\n" }
    expect run_command("job out --proofs 0") == CommandResult {
      exit_code: 2,
      stderr: "inkorder: --proofs must be at least 1 (see --help)\n",
    }

    expect not scenarios.main_host().run_function(() => io.exists("out"))
  })
}

fn expect_plain_orders(print: plain.Print, ranking: [(Int, List<Size>)], report: Str) {
  for rank, (error, order) in ranking.first_items(3) {
    expect_proof("out/proof-{rank + 1}.png", print, order)
    difference = (F64(error) / F64(3 * print.sheet.area())).sqrt().to_fixed(2)
    names = order.map(index => "s{index}").join(", ")
    expect report.lines()[2 + rank].ends_with(" {difference}  {names}")
  }

  expect read_file_bytes("out/proof-{min(ranking.size, 3) + 1}.png") is none
}

fn expect_plain_gaps(print: plain.Print, order: [Size]) {
  gaps = plain.gaps(print, order, 1)
  expect pixels_of("out/gaps.png", red) == Set.of(gaps.map(gap => gap.pixel))
  for index in order {
    (map, grown) =
      ("out/overlap-{index + 1}-s{index}.png", gaps.filter(gap => gap.growing == index))
    if grown.is_empty() {
      expect read_file_bytes(map) is none
    } else {
      expect pixels_of(map, red) == Set.of(grown.map(gap => gap.grow_at))
    }
  }
}

// The proofs stop at either end of the command: at reading a job, and at what goes in which file.
test "a job's results match the plain version, from its files to theirs" (seed: u32)
    with scenarios {
  var rng = random.new(seed)
  sheet = Sheet { width: 33, height: 64 }  // It's wide enough to be streamed, in two bands.
  has_palette = each(false, true)
  (print, drawing) = (samples.any_print(edit rng, sheet, 3), samples.any_picture(edit rng, sheet))
  sequence = samples.any_order(edit rng, 3).filter(index => index != seed % 3)
  ranking = plain.ranking(print, drawing, [sequence])
  with_machine(() => {
    write_job(print, drawing, Settings { sequence, has_palette })
    result = run_command("job out")
    expect result.exit_code == 0 and result.stderr == ""
    expect_plain_orders(print, ranking, result.stdout)
    expect_plain_gaps(print, ranking[0].1)
  })
}

test "a margin gives the same results as erasing it by hand" (seed: u32) with scenarios {
  var rng = random.new(seed)
  sheet = Sheet { width: 33, height: 66 }
  has_palette = each(false, true)
  var print = samples.any_print(edit rng, sheet, 3), drawing = samples.any_picture(edit rng, sheet)
  margin = samples.any_margin(edit rng, sheet)
  with_machine(() => {
    write_job(print, drawing, Settings { margin, has_palette })
    taped = results_in("taped")
    plain.erase(edit print, edit drawing, margin)
    write_job(print, drawing, Settings { has_palette })
    expect taped == results_in("erased")
  })
}

test "a slip may carry ink into the margin" with scenarios {
  with_job(() => {
    expect run_with_fields(`"margin": {"left": 2, "right": 2}`).exit_code == 0
    expect colors_in("out/proof-1.png") == [paper, paper, sun, sky, sky, hill, paper, paper]
    expect colors_in("out/slip-2-sky.png") == [paper, sky, sun, sky, paper, hill, paper, paper]
  })
}

test "a margin that leaves no pixel is refused, and nothing is written" with scenarios {
  with_job(() => {
    expect run_with_fields(`"margin": {"left": 4, "right": 4}`) == CommandResult {
      exit_code: 1,
      stderr: "inkorder: job.json: the margin leaves none of the 8 x 1 pixels\n",
    }

    expect read_file_bytes("out/proof-1.png") is none
  })
}

test "the contrast changes only what's blue, and as the plain version says" (seed: u32)
    with scenarios {
  var rng = random.new(seed)
  sheet = Sheet { width: 33, height: 64 }
  has_palette = each(false, true)
  (print, drawing) = (samples.any_print(edit rng, sheet, 3), samples.any_picture(edit rng, sheet))
  contrast = samples.any_contrast(edit rng)
  omitted = List
    .filled_by(sheet.area(), pixel => pixel)
    .filter(pixel => plain.is_omitted(print, drawing, pixel, contrast))
  with_machine(() => {
    write_job(print, drawing, Settings { has_palette })
    (usual_report, usual_pictures) = results_in("usual")
    write_job(print, drawing, Settings { contrast, has_palette })
    (report, pictures) = results_in("chosen")
    expect tables_in(report) == tables_in(usual_report)
    expect pictures.all((name, colors) => name == "gaps.png" or usual_pictures.get(name) == colors)
    expect pixels_of("chosen/gaps.png", blue) == Set.of(omitted)
  })
}

// Returns the parts of a report that are about orders, slips and overlaps.
fn tables_in(report: Str) -> List<Str> {
  report.split_text("\n\n")
    .filter(part => not part.starts_with("There's little") and not part.starts_with("Bare seams"))
    .map(part => part.trim())
}

test "a lower contrast marks the seam between pale inks" with scenarios {
  (fields, blue_count) = each(("", 0), (`"contrast": 41`, 10), (`"contrast": 40`, 20))
  with_machine(() => {
    expect run_pale_job(fields).contains("open no gaps.\n")
    expect pixels_of("out/gaps.png", blue).size == blue_count
  })
}

test "the report ends by naming the inks that are pale at the job's contrast" with scenarios {
  warning = `Bare seams may go unmarked in these pale inks (try a lower "contrast")`
  (fields, ending) = each(
    ("", "open no gaps.\n\n{warning}: rose, mist\n"),
    (`"contrast": 41`, "(blue in gaps.png).\n\n{warning}: rose\n"),
    (`"contrast": 40`, "(blue in gaps.png).\n"),
  )

  with_machine(() => { expect run_pale_job(fields).ends_with(ending) })
}

test "pale inks are in job.json's order, and not the printing order" with scenarios {
  with_job(() => {
    expect run_with_fields(`"contrast": 255`).stdout
      == sample_report
        + "\nBare seams may go unmarked in these pale inks (try a lower \"contrast\"): sun, sky, hill\n"
  })
}

test "a recut's limit is a whole number from 0 to 255" with scenarios {
  limit = each("256", "-1", "2.5", "x", "")
  with_job(() => {
    result = run_command("job out --recut {limit}")
    expect result.exit_code == 2 and result.stderr.contains("recut")
    expect read_file_bytes("out/proof-1.png") is none
  })
}

test "a recut is saved as a job that the command can run" with scenarios {
  with_job(() => {
    expect run_command("job out --recut 0").exit_code == 0
    expect decoded("out/recut/1-sun.png").colors == [[255, 255, 0, 255, 255, 255, 255, 255]]
    expect decoded("out/recut/2-sky.png").colors == [[255, 0, 0, 0, 0, 0, 0, 255]]
    expect decoded("out/recut/3-hill.png").colors == [[255, 255, 255, 255, 255, 0, 0, 255]]
    expect read_file_bytes("out/recut/drawing.png") == read_file_bytes("job/drawing.png")
    expect run_command("out/recut again").stdout.ends_with(
      "proof-1.png        0.00  sky, sun, hill\n\nIn the best order, {recut_sample_ending}"
    )
  })
}

test "a fixed stencil affects nothing but recutting" with scenarios {
  with_job(() => {
    expect run_with_file("job.json", samples.job_json.replace("240", `240, "fixed": true`))
      == CommandResult { stdout: sample_report }
    expect read_file("out/recut/job.json") is none
  })
}

// Recuts a strip whose drawing is its exact proof, and returns the report's lines on that.
fn recut_strip(print: plain.Print, limit: Int, fixed: Size? = none) -> Text {
  write_job(print, print.proof([0, 1]), Settings { slip: 2, fixed })
  report = run_command("job out --recut {limit}").stdout
  heading =
    "\n\nRecut for the best order, changing no pixel by more than {limit} (recut-proof.png):\n"
  expect read_file("out/report.txt") == report
  report.cut_text(heading).1 else panic("there's no recut in {report}")
}

test "a recut's report says what was added, and its map shows where" with scenarios {
  with_machine(() => {
    expect recut_strip(samples.red_and_blue(19, 20, 39), limit: 51) == """
      Stencil  Pixels added  Map
      s0                 20  cut-1-s0.png
      Gap pixels: 40 before, 0 after (red in recut-gaps.png).
      Difference: 0.00 before, 9.31 after.

      """
    expect colors_in("out/cut-1-s0.png") == List.filled_by(400, pixel => {
      if pixel % 40 < 20 { [u8(170); 3] } else if pixel % 40 < 22 { red } else { [255; 3] }
    })

    expect read_file_bytes("out/cut-2-s1.png") is none
  })
}

test "a recut that adds nothing says so, and the rest is still written" with scenarios {
  (limit, fixed): (Int, Size?) = each((50, none), (255, 0))
  with_machine(() => {
    print = samples.red_and_blue(19, 20, 39)
    expect recut_strip(print, limit, fixed) == """
      Nothing was added.
      Gap pixels: 40 before, 40 after (red in recut-gaps.png).
      Difference: 0.00 before, 0.00 after.

      """
    expect colors_in("out/recut-proof.png") == colors_in("out/proof-1.png")
    expect colors_in("out/recut-gaps.png") == colors_in("out/gaps.png")
    for index, stencil in print.stencils {
      name = "{index + 1}-s{index}.png"
      expect decoded("out/recut/{name}").colors == [stencil.coverage.map(value => 255 - value)]
      expect read_file_bytes("out/cut-{name}") is none
    }
  })
}

test "an overlap under a thin opaque line doesn't show" with scenarios {
  limit = each(0, 255)
  var print = samples.red_and_blue(19, 20, 20)
  print.stencils[1].ink.opacity = 255
  with_machine(() => {
    expect recut_strip(print, limit).contains(" 10  cut-1-s0.png\nGap pixels: 30 before, 0 after")
    expect colors_in("out/recut-proof.png") == colors_in("out/proof-1.png")
  })
}

test "a line of bare paper is left bare" with scenarios {
  with_machine(() => {
    expect recut_strip(samples.red_and_blue(18, 21, 39), limit: 255)
      .starts_with("Nothing was added.\nGap pixels: 0 before, 0 after")
  })
}

test "a blue seam isn't filled, and the recut is reported before it and pale inks" with scenarios {
  with_machine(() => {
    usual = run_pale_job(`"contrast": 41`)
    expect run_command("job recut --recut 255").stdout == usual.replace(
      "There's little",
      """
        Recut for the best order, changing no pixel by more than 255 (recut-proof.png):
        Nothing was added.
        Gap pixels: 0 before, 0 after (red in recut-gaps.png).
        Difference: 6.70 before, 6.70 after.

        There's little
        """,
    )
    expect pixels_of("recut/recut-gaps.png", blue).size == 10
  })
}

test "a recut stencil and its maps keep the scan's resolution" with scenarios {
  with_job(() => {
    pixels = samples.packed([0, 255, 0, 0, 0, 0, 255, 255, 255])
    scan = samples.png_file(8, 1, 8, 0, [("pHYs", copy samples.at_300_dpi[..]), ("IDAT", pixels)])
    expect run_with_file("sky.png", scan, "--recut 0").exit_code == 0
    expect decoded("out/recut/2-sky.png").resolution == samples.at_300_dpi
    expect decoded("out/cut-2-sky.png").resolution == samples.at_300_dpi
    expect decoded("out/recut/1-sun.png").resolution is none
    expect decoded("out/overlap-2-sky.png").resolution == samples.at_300_dpi
  })
}

// Adds a chunk to a file that `scan_of` made, either before its pixels or after them.
fn with_chunk(file: [u8], kind: Str, contents: [u8], is_late: Bool) -> List<u8> {
  at = if is_late { file.size - 12 } else { 33 }
  var start = copy file[..at]
  png.add_chunk(edit start, kind, contents)
  concat([start, file[at..]])
}

test "every picture to cut from has its own scan's resolution, however the job is read" (seed: u32)
    with scenarios {
  set_time_limit(120s)
  var rng = random.new(seed)
  (has_palette, options) = each((false, ""), (true, ""), (false, "--recut 255"))
  sheet = Sheet { width: 33, height: [4, 64][rng.below(2)] }
  print = samples.any_print(edit rng, sheet, 3)
  with_machine(() => {
    write_job(print, print.proof([0, 1, 2]), Settings { has_palette })
    for index, stencil in print.stencils {
      var file = scan_of(sheet, stencil.coverage, has_palette)
      for _ in 0..rng.below(3) {
        contents = List.filled_by([9, 9, 9, 4, 12][rng.below(5)], _ => u8(rng.below(256)))
        file = with_chunk(file, "pHYs", contents, rng.below(3) == 0)
      }

      scenarios.write_file("job/{index}.png", file)
    }

    expect run_command("job out {options}").exit_code == 0
    for name, file in files_in("out") {
      for index in 0..3 {
        if not name.ends_with("-s{index}.png") or name.starts_with("slip-") { continue }
        expect png.decode(file).resolution == decoded("job/{index}.png").resolution
      }
    }
  })
}

// Checks the rules of a recut from the files alone, with no model of how it's made.
fn expect_harmless_recut(scanned: plain.Print, print: plain.Print, fixed: Size, limit: u8) {
  for index, stencil in scanned.stencils {
    for pixel, gray in decoded("out/recut/{index + 1}-s{index}.png").colors[0] {
      may_grow = index != fixed and print.stencils.any(other => other.coverage[pixel] != 0)
      expect gray == 255 - stencil.coverage[pixel] or (may_grow and gray == 0)
    }
  }

  best = colors_in("out/proof-1.png")
  for pixel, color in colors_in("out/recut-proof.png") {
    expect [0, 1, 2].all(channel => (Int(color[channel]) - best[pixel][channel]).abs() <= limit)
  }
}

test "a recut keeps its rules, and the command makes the same of recut/" (seed: u32)
    with scenarios {
  set_time_limit(120s)
  var rng = random.new(seed)
  sheet = Sheet { width: 33, height: 66 }
  (scanned, drawing) = (samples.any_print(edit rng, sheet, 3), samples.any_picture(edit rng, sheet))
  margin = if seed % 2 == 0 { samples.any_margin(edit rng, sheet) } else { Margin { left: 1 } }
  (limit, fixed, contrast) =
    (samples.any_limit(edit rng), rng.below(6), samples.any_contrast(edit rng))
  var print = copy scanned, erased = copy drawing
  plain.erase(edit print, edit erased, margin)
  with_machine(() => {
    write_job(scanned, drawing, Settings { slip: 1 + seed % 3, margin, contrast, fixed })
    (usual_report, usual_pictures) = results_in("usual")
    parts =
      run_command("job out --recut {limit}").stdout.split_text("\n\n").map(part => part.trim())
    expect parts.filter(part => not part.starts_with("Recut")).join("\n\n") == usual_report.trim()
    expect usual_pictures.all((name, colors) => colors_in("out/{name}") == colors)
    expect_harmless_recut(scanned, print, fixed, limit)

    again = run_command("out/recut again").stdout
    expect colors_in("again/proof-1.png") == colors_in("out/recut-proof.png")
    expect colors_in("again/gaps.png") == colors_in("out/recut-gaps.png")
    expect read_file_bytes("again/proof-2.png") is none
    difference = again.lines()[2].words().get(1) else panic("there's no proof in {again}")
    expect parts.any(part => part.ends_with(" before, {difference} after."))
  })
}

test "a recut matches the plain version whatever the contrast, and its maps leave out the margin" (
  seed: u32,
) with scenarios {
  set_time_limit(120s)
  var rng = random.new(seed)
  sheet = Sheet { width: 12, height: 8 }
  var print = samples.any_print(edit rng, sheet, 3), drawing = samples.any_picture(edit rng, sheet)
  (limit, fixed, contrast) =
    (samples.any_limit(edit rng), rng.below(6), samples.any_contrast(edit rng))
  margin = Margin { top: 1, right: 2 }
  with_machine(() => {
    write_job(print, drawing, Settings { slip: 2, margin, contrast, fixed })
    expect run_command("job out --recut {limit}").exit_code == 0
    plain.erase(edit print, edit drawing, margin)
    order = plain.ranking(print, drawing, [[0, 1]])[0].1
    recut = plain.recut(print, order, 2, [0, 1, 2].map(index => index == fixed), limit)
    expect_proof("out/recut-proof.png", recut, order)
    for index, plain.Stencil { coverage, .. } in print.stencils {
      (map, cut) = ("out/cut-{index + 1}-s{index}.png", recut.stencils[index].coverage)
      if cut == coverage {
        expect read_file_bytes(map) is none
      } else {
        for pixel, color in colors_in(map) {
          expect color
            == if cut[pixel] != coverage[pixel] {
              red
            } else {
              [u8(255 - (Int(coverage[pixel]) + 1) / 3); 3]
            }
        }
      }
    }
  })
}

// Runs a job of 10 by 10 pixels, in opaque inks. Each stencil has one coverage on some columns.
fn report_on_columns(stencils: [(Int, Int, u8)], margin: Margin? = none) -> Text {
  sheet = Sheet { width: 10, height: 10 }
  print = plain.Print {
    sheet,
    paper: [255; 3],
    stencils: stencils.map(((first, end, coverage)) => plain.Stencil {
      ink: Ink { color: [0; 3], opacity: 255 },
      coverage: List.filled_by(sheet.area(), at => if first <= at % 10 < end {
        coverage
      } else {
        0
      }),
    }),
  }

  write_job(print, print.proof([0, 1]), Settings { margin })
  result = run_command("job out")
  expect result.exit_code == 0
  result.stdout
}

test "a stencil is named if it covers nine tenths of the print by over three quarters"
    with scenarios {
  (columns, coverage, margin, is_named): (Int, u8, Margin?, Bool) = each(
    (9, 192, none, true),
    (9, 191, none, false),
    (8, 255, none, false),
    (9, 192, Margin { left: 1 }, false),
  )

  with_machine(() => {
    report = report_on_columns([(0, 5, 255), (5, 10, 255), (0, columns, coverage)], margin)
    expect report.cut_text("\n\n{hidden_gaps}").1 == if is_named { "s2\n" } else { none }
  })
}

test "two stencils alone hide no gaps" with scenarios {
  with_machine(() => {
    expect not report_on_columns([(0, 10, 255), (0, 10, 255)]).contains(hidden_gaps)
  })
}

test "the caution is about the original stencils, though a recut one covers everything"
    with scenarios {
  with_job(() => {
    expect run_command("job out --recut 0").stdout.starts_with("{sample_report}\nRecut for")
  })
}
