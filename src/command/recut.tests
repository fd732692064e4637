// What `--recut` reports and saves.
import random
import server/scenarios { CommandResult, read_file, read_file_bytes, run_command }
import ../maps { blue, red }
import ../margins { Margin }
import ../picture { Sheet }
import ../plain
import ../samples
import ./helpers {
  Settings, colors_in, decoded, expect_proof, pixels_of, recut_sample_ending, results_in,
  run_pale_job, run_with_file, sample_report, with_job, with_machine, write_job,
}

// Recuts a strip whose drawing is its exact proof, and returns the report's lines on that.
fn recut_strip(print: plain.Print, limit: Int, fixed: Size? = none) -> Text {
  write_job(print, print.proof([0, 1]), Settings { slip: 2, fixed })
  report = run_command("job out --recut {limit}").stdout
  heading =
    "\n\nRecut for the best order, changing no pixel by more than {limit} (recut-proof.png):\n"
  expect read_file("out/report.txt") == report
  report.cut_text(heading).1 else panic("there's no recut in {report}")
}

// Checks the rules of a recut from the files alone, with no model of how it's made.
fn expect_harmless_recut(scanned: plain.Print, print: plain.Print, fixed: Size, limit: u8) {
  for index, stencil in scanned.stencils {
    for pixel, gray in decoded("out/recut/{index + 1}-s{index}.png").colors[0] {
      may_grow = index != fixed and print.stencils.any(other => other.coverage[pixel] != 0)
      expect gray == 255 - stencil.coverage[pixel] or (may_grow and gray == 0)
    }
  }

  best = colors_in("out/proof-1.png")
  for pixel, color in colors_in("out/recut-proof.png") {
    expect [0, 1, 2].all(channel => (Int(color[channel]) - best[pixel][channel]).abs() <= limit)
  }
}

test "a recut is saved as a job that the command can run" with scenarios {
  with_job(() => {
    expect run_command("job out --recut 0").exit_code == 0
    expect decoded("out/recut/1-sun.png").colors == [[255, 255, 0, 255, 255, 255, 255, 255]]
    expect decoded("out/recut/2-sky.png").colors == [[255, 0, 0, 0, 0, 0, 0, 255]]
    expect decoded("out/recut/3-hill.png").colors == [[255, 255, 255, 255, 255, 0, 0, 255]]
    expect read_file_bytes("out/recut/drawing.png") == read_file_bytes("job/drawing.png")
    expect run_command("out/recut again").stdout.ends_with(
      "proof-1.png        0.00  sky, sun, hill\n\nIn the best order, {recut_sample_ending}"
    )
  })
}

test "a fixed stencil affects nothing but recutting" with scenarios {
  with_job(() => {
    expect run_with_file("job.json", samples.job_json.replace("240", `240, "fixed": true`))
      == CommandResult { stdout: sample_report }
    expect read_file("out/recut/job.json") is none
  })
}

test "a recut's report says what was added, and its map shows where" with scenarios {
  with_machine(() => {
    expect recut_strip(samples.red_and_blue(19, 20, 39), limit: 51) == """
      Stencil  Pixels added  Map
      s0                 20  cut-1-s0.png
      Gap pixels: 40 before, 0 after (red in recut-gaps.png).
      Difference: 0.00 before, 9.31 after.

      """
    expect colors_in("out/cut-1-s0.png") == List.filled_by(400, pixel => {
      if pixel % 40 < 20 { [u8(170); 3] } else if pixel % 40 < 22 { red } else { [255; 3] }
    })

    expect read_file_bytes("out/cut-2-s1.png") is none
  })
}

test "a recut that adds nothing says so, and the rest is still written" with scenarios {
  (limit, fixed): (Int, Size?) = each((50, none), (255, 0))
  with_machine(() => {
    print = samples.red_and_blue(19, 20, 39)
    expect recut_strip(print, limit, fixed) == """
      Nothing was added.
      Gap pixels: 40 before, 40 after (red in recut-gaps.png).
      Difference: 0.00 before, 0.00 after.

      """
    expect colors_in("out/recut-proof.png") == colors_in("out/proof-1.png")
    expect colors_in("out/recut-gaps.png") == colors_in("out/gaps.png")
    for index, stencil in print.stencils {
      name = "{index + 1}-s{index}.png"
      expect decoded("out/recut/{name}").colors == [stencil.coverage.map(value => 255 - value)]
      expect read_file_bytes("out/cut-{name}") is none
    }
  })
}

test "an overlap under a thin opaque line doesn't show" with scenarios {
  limit = each(0, 255)
  var print = samples.red_and_blue(19, 20, 20)
  print.stencils[1].ink.opacity = 255
  with_machine(() => {
    expect recut_strip(print, limit).contains(" 10  cut-1-s0.png\nGap pixels: 30 before, 0 after")
    expect colors_in("out/recut-proof.png") == colors_in("out/proof-1.png")
  })
}

test "a line of bare paper is left bare" with scenarios {
  with_machine(() => {
    expect recut_strip(samples.red_and_blue(18, 21, 39), limit: 255)
      .starts_with("Nothing was added.\nGap pixels: 0 before, 0 after")
  })
}

test "a blue seam isn't filled, and the recut is reported before it and pale inks" with scenarios {
  with_machine(() => {
    usual = run_pale_job(`"contrast": 41`)
    expect run_command("job recut --recut 255").stdout == usual.replace(
      "There's little",
      """
        Recut for the best order, changing no pixel by more than 255 (recut-proof.png):
        Nothing was added.
        Gap pixels: 0 before, 0 after (red in recut-gaps.png).
        Difference: 6.70 before, 6.70 after.

        There's little
        """,
    )
    expect pixels_of("recut/recut-gaps.png", blue).size == 10
  })
}

test "a recut keeps its rules, and the command makes the same of recut/" (seed: u32)
    with scenarios {
  set_time_limit(120s)
  var rng = random.new(seed)
  sheet = Sheet { width: 33, height: 66 }
  (scanned, drawing) = (samples.any_print(edit rng, sheet, 3), samples.any_picture(edit rng, sheet))
  margin = if seed % 2 == 0 { samples.any_margin(edit rng, sheet) } else { Margin { left: 1 } }
  (limit, fixed, contrast) =
    (samples.any_limit(edit rng), rng.below(6), samples.any_contrast(edit rng))
  var print = copy scanned, erased = copy drawing
  plain.erase(edit print, edit erased, margin)
  with_machine(() => {
    write_job(scanned, drawing, Settings { slip: 1 + seed % 3, margin, contrast, fixed })
    (usual_report, usual_pictures) = results_in("usual")
    parts =
      run_command("job out --recut {limit}").stdout.split_text("\n\n").map(part => part.trim())
    expect parts.filter(part => not part.starts_with("Recut")).join("\n\n") == usual_report.trim()
    expect usual_pictures.all((name, colors) => colors_in("out/{name}") == colors)
    expect_harmless_recut(scanned, print, fixed, limit)

    again = run_command("out/recut again").stdout
    expect colors_in("again/proof-1.png") == colors_in("out/recut-proof.png")
    expect colors_in("again/gaps.png") == colors_in("out/recut-gaps.png")
    expect read_file_bytes("again/proof-2.png") is none
    difference = again.lines()[2].words().get(1) else panic("there's no proof in {again}")
    expect parts.any(part => part.ends_with(" before, {difference} after."))
  })
}

test "a recut matches the plain version whatever the contrast, and its maps leave out the margin" (
  seed: u32,
) with scenarios {
  set_time_limit(120s)
  var rng = random.new(seed)
  sheet = Sheet { width: 12, height: 8 }
  var print = samples.any_print(edit rng, sheet, 3), drawing = samples.any_picture(edit rng, sheet)
  (limit, fixed, contrast) =
    (samples.any_limit(edit rng), rng.below(6), samples.any_contrast(edit rng))
  margin = Margin { top: 1, right: 2 }
  with_machine(() => {
    write_job(print, drawing, Settings { slip: 2, margin, contrast, fixed })
    expect run_command("job out --recut {limit}").exit_code == 0
    plain.erase(edit print, edit drawing, margin)
    order = plain.ranking(print, drawing, [[0, 1]])[0].1
    recut = plain.recut(print, order, 2, [0, 1, 2].map(index => index == fixed), limit)
    expect_proof("out/recut-proof.png", recut, order)
    for index, plain.Stencil { coverage, .. } in print.stencils {
      (map, cut) = ("out/cut-{index + 1}-s{index}.png", recut.stencils[index].coverage)
      if cut == coverage {
        expect read_file_bytes(map) is none
      } else {
        for pixel, color in colors_in(map) {
          expect color
            == if cut[pixel] != coverage[pixel] {
              red
            } else {
              [u8(255 - (Int(coverage[pixel]) + 1) / 3); 3]
            }
        }
      }
    }
  })
}
