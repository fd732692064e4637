// The blue marks where stencils fall short, and the pale inks in which they may be missed.
import random
import server/scenarios
import ../maps { blue }
import ../picture { Sheet }
import ../plain
import ../samples
import ./helpers {
  Settings, colors_in, pixels_of, results_in, run_pale_job, run_with_fields, run_with_sky,
  sample_report, with_job, with_machine, write_job,
}

// Returns the parts of a report that are about orders, slips and overlaps.
fn tables_in(report: Str) -> List<Str> {
  report.split_text("\n\n")
    .filter(part => not part.starts_with("There's little") and not part.starts_with("Bare seams"))
    .map(part => part.trim())
}

test "a stencil that falls short of its neighbor is found by the drawing" with scenarios {
  with_job(() => {
    printed = run_with_sky(".###....").stdout
    expect printed.ends_with(
      "\nThere's little or no ink on 1 pixel that the drawing colors (blue in gaps.png).\n"
    )
    expect colors_in("out/gaps.png").map(color => Int(color == blue)) == [0, 0, 0, 0, 1, 0, 0, 0]
  })
}

test "so is one whose soft edge leaves a trace of ink in the line between them" with scenarios {
  with_job(() => {
    expect run_with_sky(".###1...").stdout.ends_with("(blue in gaps.png).\n")
    expect colors_in("out/gaps.png").map(color => Int(color == blue)) == [0, 0, 0, 0, 1, 0, 0, 0]
  })
}

test "the contrast changes only what's blue, and as the plain version says" (seed: u32)
    with scenarios {
  var rng = random.new(seed)
  sheet = Sheet { width: 33, height: 64 }
  has_palette = each(false, true)
  (print, drawing) = (samples.any_print(edit rng, sheet, 3), samples.any_picture(edit rng, sheet))
  contrast = samples.any_contrast(edit rng)
  omitted = List
    .filled_by(sheet.area(), pixel => pixel)
    .filter(pixel => plain.is_omitted(print, drawing, pixel, contrast))
  with_machine(() => {
    write_job(print, drawing, Settings { has_palette })
    (usual_report, usual_pictures) = results_in("usual")
    write_job(print, drawing, Settings { contrast, has_palette })
    (report, pictures) = results_in("chosen")
    expect tables_in(report) == tables_in(usual_report)
    expect pictures.all((name, colors) => name == "gaps.png" or usual_pictures.get(name) == colors)
    expect pixels_of("chosen/gaps.png", blue) == Set.of(omitted)
  })
}

test "a lower contrast marks the seam between pale inks" with scenarios {
  (fields, blue_count) = each(("", 0), (`"contrast": 41`, 10), (`"contrast": 40`, 20))
  with_machine(() => {
    expect run_pale_job(fields).contains("open no gaps.\n")
    expect pixels_of("out/gaps.png", blue).size == blue_count
  })
}

test "the report ends by naming the inks that are pale at the job's contrast" with scenarios {
  warning = `Bare seams may go unmarked in these pale inks (try a lower "contrast")`
  (fields, ending) = each(
    ("", "open no gaps.\n\n{warning}: rose, mist\n"),
    (`"contrast": 41`, "(blue in gaps.png).\n\n{warning}: rose\n"),
    (`"contrast": 40`, "(blue in gaps.png).\n"),
  )

  with_machine(() => { expect run_pale_job(fields).ends_with(ending) })
}

test "pale inks are in job.json's order, and not the printing order" with scenarios {
  with_job(() => {
    expect run_with_fields(`"contrast": 255`).stdout
      == sample_report
        + "\nBare seams may go unmarked in these pale inks (try a lower \"contrast\"): sun, sky, hill\n"
  })
}
