import random
import system { FakeDisk }
import ./picture { Sheet }
import ./png
import ./samples
import ./search
import ./sequence { Rules }

with Fs, Disk, FileInfo, FileControl = FakeDisk.new()

// It isn't the default, so a reader that ignored it would be caught.
const contrast: Contrast = 200

// Saves three scans and a drawing, and returns the scans with what the whole reader makes of it
// all.
fn any_job(edit rng: random.Rng, sheet: Sheet, margin: Margin) -> (List<Scan>, Print, Survey) {
  files = List.filled_by(4, _ => {
    samples.any_scan(edit rng, sheet, [u8(8), 8, 16][rng.below(3)], u8(2 * (rng.below(6) % 4)))
  })

  for index, file in files { io.save("./{index}.png", file) }
  stencils = List.filled_by(3, index => Scan {
    path: "./{index}.png",
    ink: Ink { color: samples.any_color(edit rng), opacity: 200 },
    levels: Levels { blank: u8(2 * rng.below(128)), solid: u8(2 * rng.below(128) + 1) },
  })

  strips = List.filled_by(3, index => {
    scans.to_strips(
      sheet,
      scans.to_coverage(png.decode(files[index]), stencils[index].levels, margin),
    )
  })

  print = Print(sheet, samples.paper, stencils.map(scan => scan.ink), strips)
  drawing = scans.to_drawing(png.decode(files[3]), samples.paper, margin)
  (stencils, print, piles.survey_of(print, drawing, contrast))
}

fn expect_same(streamed: Pictures, print: Print, survey: Survey) {
  expect streamed.print == print
  expect streamed.survey.omissions.sorted_by(mark => mark.place) == survey.omissions
  rules = Rules.none_for(3)
  expect search.best_orders(print, rules, streamed.survey, 6)
    == search.best_orders(print, rules, survey, 6)
}

test "streaming a job gives what reading it whole does" (seed: u32) {
  var rng = random.new(seed)
  sheet = Sheet { width: 32 + rng.below(4), height: 1 + rng.below(70) }
  margin = each(Margin {}, samples.any_margin(edit rng, sheet))
  (stencils, print, survey) = any_job(edit rng, sheet, margin)
  expect_same(
    load(samples.paper, "./3.png", stencils, margin, contrast, 1 + rng.below(4)),
    print,
    survey,
  )
}

test "it does in whatever order the cores take their turns" {
  var rng = random.new(1)
  (sheet, margin) = (Sheet { width: 32, height: bands.band_rows + 1 }, Margin { top: 1, right: 2 })
  (stencils, print, survey) = any_job(edit rng, sheet, margin)
  simulate(() => {
    // The disk may fail.
    streamed = load(samples.paper, "./3.png", stencils, margin, contrast, 3) catch _ { return }
    expect_same(streamed, print, survey)
  })
}

test "damage at the end of one file fails them all" {
  var rng = random.new(1)
  (stencils, _, _) = any_job(edit rng, Sheet { width: 32, height: bands.band_rows + 1 }, Margin {})
  path: Path = "./{each(0..4)}.png"
  file = io.read(path)
  io.save(path, file[..file.size - 1])
  expect load(samples.paper, "./3.png", stencils, Margin {}, contrast, 3) fails Unusual {}
}
