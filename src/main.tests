// These tests run the real main on a simulated machine.
import random
import server/scenarios { CommandResult, read_file, read_file_bytes, run_command }
import ./ink { Ink }
import ./maps { blue, red }
import ./margins { Margin }
import ./picture { Sheet }
import ./plain
import ./samples { hill, paper, sky, sun }
import ./command/helpers {
  Settings, colors_in, expect_proof, hidden_gaps, pixels_of, recut_sample_ending, results_in,
  run_pale_job, run_with_fields, run_with_sky, sample_report, with_job, with_machine, write_job,
}

test "the orders are ranked and proofed" with scenarios {
  with_job(() => {
    expect run_command("job out") == CommandResult { stdout: sample_report }
    expect read_file("out/report.txt") == sample_report
    expect colors_in("out/proof-1.png") == [paper, sky, sun, sky, sky, hill, hill, paper]
    expect colors_in("out/proof-2.png") == [paper, sky, sky, sky, sky, hill, hill, paper]
    expect read_file_bytes("out/proof-3.png") is none
  })
}

test "the worst slips are proofed, and the gaps and overlaps are marked" with scenarios {
  with_job(() => {
    expect run_command("job out").exit_code == 0
    expect colors_in("out/slip-2-sky.png") == [sky, sky, sun, paper, paper, hill, hill, paper]
    expect colors_in("out/slip-3-hill.png") == [paper, sky, sun, sky, sky, paper, paper, hill]
    expect colors_in("out/gaps.png").map(color => Int(color == red)) == [0, 0, 0, 1, 1, 1, 1, 0]
    (white, gray) = ([u8(255); 3], [u8(170); 3])
    expect colors_in("out/overlap-2-sky.png") == [white, gray, gray, gray, gray, red, red, white]
    expect read_file_bytes("out/overlap-3-hill.png") is none
  })
}

test "a stencil that falls short of its neighbor is found by the drawing" with scenarios {
  with_job(() => {
    printed = run_with_sky(".###....").stdout
    expect printed.ends_with(
      "\nThere's little or no ink on 1 pixel that the drawing colors (blue in gaps.png).\n"
    )
    expect colors_in("out/gaps.png").map(color => Int(color == blue)) == [0, 0, 0, 0, 1, 0, 0, 0]
  })
}

test "so is one whose soft edge leaves a trace of ink in the line between them" with scenarios {
  with_job(() => {
    expect run_with_sky(".###1...").stdout.ends_with("(blue in gaps.png).\n")
    expect colors_in("out/gaps.png").map(color => Int(color == blue)) == [0, 0, 0, 0, 1, 0, 0, 0]
  })
}

test "a stencil that's recut as suggested leaves no gaps" with scenarios {
  with_job(() => {
    expect run_with_sky(".######.").stdout.ends_with(recut_sample_ending)
    expect not colors_in("out/gaps.png").has(red)
    expect read_file_bytes("out/overlap-2-sky.png") is none
  })
}

test "a missing job and a wrong command line have their own exit codes" with scenarios {
  with_job(() => {
    expect run_command("nowhere out") == CommandResult {
      exit_code: 1,
      stderr: "inkorder: nowhere/job.json: no such file or folder\n",
    }

    expect run_command("job").exit_code == 2
    expect run_command("job out -n 0").exit_code == 2
  })
}

// Its drawing is no picture, so each mistake in job.json has to be found before that's read.
const sketched_job = """
  \{"paper": "#f7f1e3", "drawing": "drawing.png", "stencils": [
    \{"name": "rose", "scan": "rose.png", "color": "#f3c9c6", "opacity": 1},
    \{"name": "mist", "scan": "mist.png", "color": "#f3c9c6", "opacity": 1},
    \{"name": "key", "scan": "key.png", "color": "#f3c9c6", "opacity": 1}]}
  """

test "an unusable job is refused in the same words with or without a recut" with scenarios {
  options = each("", "--recut 32")
  (from, to, message) = each(
    (`"key"`, `"rose"`, "job.json: two stencils are named rose"),
    (
      `"paper"`,
      `"sequences": [["rose", "sea"]], "paper"`,
      "job.json: a sequence names sea, which isn't a stencil",
    ),
    (
      `"paper"`,
      `"sequences": [["mist", "key"], ["key", "mist"]], "paper"`,
      "job.json: the sequences put mist before itself",
    ),
    (
      `"rose.png"`,
      `"rose.png", "blank": 128, "solid": 128`,
      `job.json: "stencils[0]": blank and solid must differ`,
    ),
    ("drawing.png", "../drawing.png", `job.json: "../drawing.png" isn't inside the job's folder`),
    ("drawing.png", "drawing.png", "drawing.png: it isn't a PNG file"),
  )

  with_machine(() => {
    scenarios.write_file("job/job.json", sketched_job.replace(from, to))
    for name in ["drawing.png", "job/drawing.png"] { scenarios.write_file(name, "A sketch.") }
    expect run_command("job out {options}")
      == CommandResult { exit_code: 1, stderr: "inkorder: {message}\n" }
    expect run_command("job out --proofs 0") == CommandResult {
      exit_code: 2,
      stderr: "inkorder: --proofs must be at least 1 (see --help)\n",
    }

    expect not scenarios.main_host().run_function(() => io.exists("out"))
  })
}

fn expect_plain_orders(print: plain.Print, ranking: [(Int, List<Size>)], report: Str) {
  for rank, (error, order) in ranking.first_items(3) {
    expect_proof("out/proof-{rank + 1}.png", print, order)
    difference = (F64(error) / F64(3 * print.sheet.area())).sqrt().to_fixed(2)
    names = order.map(index => "s{index}").join(", ")
    expect report.lines()[2 + rank].ends_with(" {difference}  {names}")
  }

  expect read_file_bytes("out/proof-{min(ranking.size, 3) + 1}.png") is none
}

fn expect_plain_gaps(print: plain.Print, order: [Size]) {
  gaps = plain.gaps(print, order, 1)
  expect pixels_of("out/gaps.png", red) == Set.of(gaps.map(gap => gap.pixel))
  for index in order {
    (map, grown) =
      ("out/overlap-{index + 1}-s{index}.png", gaps.filter(gap => gap.growing == index))
    if grown.is_empty() {
      expect read_file_bytes(map) is none
    } else {
      expect pixels_of(map, red) == Set.of(grown.map(gap => gap.grow_at))
    }
  }
}

// The proofs stop at either end of the command: at reading a job, and at what goes in which file.
test "a job's results match the plain version, from its files to theirs" (seed: u32)
    with scenarios {
  var rng = random.new(seed)
  sheet = Sheet { width: 33, height: 64 }  // It's wide enough to be streamed, in two bands.
  has_palette = each(false, true)
  (print, drawing) = (samples.any_print(edit rng, sheet, 3), samples.any_picture(edit rng, sheet))
  sequence = samples.any_order(edit rng, 3).filter(index => index != seed % 3)
  ranking = plain.ranking(print, drawing, [sequence])
  with_machine(() => {
    write_job(print, drawing, Settings { sequence, has_palette })
    result = run_command("job out")
    expect result.exit_code == 0 and result.stderr == ""
    expect_plain_orders(print, ranking, result.stdout)
    expect_plain_gaps(print, ranking[0].1)
  })
}

test "a margin gives the same results as erasing it by hand" (seed: u32) with scenarios {
  var rng = random.new(seed)
  sheet = Sheet { width: 33, height: 66 }
  has_palette = each(false, true)
  var print = samples.any_print(edit rng, sheet, 3), drawing = samples.any_picture(edit rng, sheet)
  margin = samples.any_margin(edit rng, sheet)
  with_machine(() => {
    write_job(print, drawing, Settings { margin, has_palette })
    taped = results_in("taped")
    plain.erase(edit print, edit drawing, margin)
    write_job(print, drawing, Settings { has_palette })
    expect taped == results_in("erased")
  })
}

test "a slip may carry ink into the margin" with scenarios {
  with_job(() => {
    expect run_with_fields(`"margin": {"left": 2, "right": 2}`).exit_code == 0
    expect colors_in("out/proof-1.png") == [paper, paper, sun, sky, sky, hill, paper, paper]
    expect colors_in("out/slip-2-sky.png") == [paper, sky, sun, sky, paper, hill, paper, paper]
  })
}

test "a margin that leaves no pixel is refused, and nothing is written" with scenarios {
  with_job(() => {
    expect run_with_fields(`"margin": {"left": 4, "right": 4}`) == CommandResult {
      exit_code: 1,
      stderr: "inkorder: job.json: the margin leaves none of the 8 x 1 pixels\n",
    }

    expect read_file_bytes("out/proof-1.png") is none
  })
}

test "the contrast changes only what's blue, and as the plain version says" (seed: u32)
    with scenarios {
  var rng = random.new(seed)
  sheet = Sheet { width: 33, height: 64 }
  has_palette = each(false, true)
  (print, drawing) = (samples.any_print(edit rng, sheet, 3), samples.any_picture(edit rng, sheet))
  contrast = samples.any_contrast(edit rng)
  omitted = List
    .filled_by(sheet.area(), pixel => pixel)
    .filter(pixel => plain.is_omitted(print, drawing, pixel, contrast))
  with_machine(() => {
    write_job(print, drawing, Settings { has_palette })
    (usual_report, usual_pictures) = results_in("usual")
    write_job(print, drawing, Settings { contrast, has_palette })
    (report, pictures) = results_in("chosen")
    expect tables_in(report) == tables_in(usual_report)
    expect pictures.all((name, colors) => name == "gaps.png" or usual_pictures.get(name) == colors)
    expect pixels_of("chosen/gaps.png", blue) == Set.of(omitted)
  })
}

// Returns the parts of a report that are about orders, slips and overlaps.
fn tables_in(report: Str) -> List<Str> {
  report.split_text("\n\n")
    .filter(part => not part.starts_with("There's little") and not part.starts_with("Bare seams"))
    .map(part => part.trim())
}

test "a lower contrast marks the seam between pale inks" with scenarios {
  (fields, blue_count) = each(("", 0), (`"contrast": 41`, 10), (`"contrast": 40`, 20))
  with_machine(() => {
    expect run_pale_job(fields).contains("open no gaps.\n")
    expect pixels_of("out/gaps.png", blue).size == blue_count
  })
}

test "the report ends by naming the inks that are pale at the job's contrast" with scenarios {
  warning = `Bare seams may go unmarked in these pale inks (try a lower "contrast")`
  (fields, ending) = each(
    ("", "open no gaps.\n\n{warning}: rose, mist\n"),
    (`"contrast": 41`, "(blue in gaps.png).\n\n{warning}: rose\n"),
    (`"contrast": 40`, "(blue in gaps.png).\n"),
  )

  with_machine(() => { expect run_pale_job(fields).ends_with(ending) })
}

test "pale inks are in job.json's order, and not the printing order" with scenarios {
  with_job(() => {
    expect run_with_fields(`"contrast": 255`).stdout
      == sample_report
        + "\nBare seams may go unmarked in these pale inks (try a lower \"contrast\"): sun, sky, hill\n"
  })
}

test "a recut's limit is a whole number from 0 to 255" with scenarios {
  limit = each("256", "-1", "2.5", "x", "")
  with_job(() => {
    result = run_command("job out --recut {limit}")
    expect result.exit_code == 2 and result.stderr.contains("recut")
    expect read_file_bytes("out/proof-1.png") is none
  })
}

// Runs a job of 10 by 10 pixels, in opaque inks. Each stencil has one coverage on some columns.
fn report_on_columns(stencils: [(Int, Int, u8)], margin: Margin? = none) -> Text {
  sheet = Sheet { width: 10, height: 10 }
  print = plain.Print {
    sheet,
    paper: [255; 3],
    stencils: stencils.map(((first, end, coverage)) => plain.Stencil {
      ink: Ink { color: [0; 3], opacity: 255 },
      coverage: List.filled_by(sheet.area(), at => if first <= at % 10 < end {
        coverage
      } else {
        0
      }),
    }),
  }

  write_job(print, print.proof([0, 1]), Settings { margin })
  result = run_command("job out")
  expect result.exit_code == 0
  result.stdout
}

test "a stencil is named if it covers nine tenths of the print by over three quarters"
    with scenarios {
  (columns, coverage, margin, is_named): (Int, u8, Margin?, Bool) = each(
    (9, 192, none, true),
    (9, 191, none, false),
    (8, 255, none, false),
    (9, 192, Margin { left: 1 }, false),
  )

  with_machine(() => {
    report = report_on_columns([(0, 5, 255), (5, 10, 255), (0, columns, coverage)], margin)
    expect report.cut_text("\n\n{hidden_gaps}").1 == if is_named { "s2\n" } else { none }
  })
}

test "two stencils alone hide no gaps" with scenarios {
  with_machine(() => {
    expect not report_on_columns([(0, 10, 255), (0, 10, 255)]).contains(hidden_gaps)
  })
}

test "the caution is about the original stencils, though a recut one covers everything"
    with scenarios {
  with_job(() => {
    expect run_command("job out --recut 0").stdout.starts_with("{sample_report}\nRecut for")
  })
}
