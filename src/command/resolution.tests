// A picture that's cut from has to print at the size of its scan.
import random
import server/scenarios { run_command }
import ../picture { Sheet }
import ../png
import ../samples
import ./helpers {
  Settings, decoded, files_in, run_with_file, scan_of, with_job, with_machine, write_job,
}

// Adds a chunk to a file that `scan_of` made, either before its pixels or after them.
fn with_chunk(file: [u8], kind: Str, contents: [u8], is_late: Bool) -> List<u8> {
  at = if is_late { file.size - 12 } else { 33 }
  var start = copy file[..at]
  png.add_chunk(edit start, kind, contents)
  concat([start, file[at..]])
}

test "a recut stencil and its maps keep the scan's resolution" with scenarios {
  with_job(() => {
    pixels = samples.packed([0, 255, 0, 0, 0, 0, 255, 255, 255])
    scan = samples.png_file(8, 1, 8, 0, [("pHYs", copy samples.at_300_dpi[..]), ("IDAT", pixels)])
    expect run_with_file("sky.png", scan, "--recut 0").exit_code == 0
    expect decoded("out/recut/2-sky.png").resolution == samples.at_300_dpi
    expect decoded("out/cut-2-sky.png").resolution == samples.at_300_dpi
    expect decoded("out/recut/1-sun.png").resolution is none
    expect decoded("out/overlap-2-sky.png").resolution == samples.at_300_dpi
  })
}

test "every picture to cut from has its own scan's resolution, however the job is read" (seed: u32)
    with scenarios {
  set_time_limit(120s)
  var rng = random.new(seed)
  (has_palette, options) = each((false, ""), (true, ""), (false, "--recut 255"))
  sheet = Sheet { width: 33, height: [4, 64][rng.below(2)] }
  print = samples.any_print(edit rng, sheet, 3)
  with_machine(() => {
    write_job(print, print.proof([0, 1, 2]), Settings { has_palette })
    for index, stencil in print.stencils {
      var file = scan_of(sheet, stencil.coverage, has_palette)
      for _ in 0..rng.below(3) {
        contents = List.filled_by([9, 9, 9, 4, 12][rng.below(5)], _ => u8(rng.below(256)))
        file = with_chunk(file, "pHYs", contents, rng.below(3) == 0)
      }

      scenarios.write_file("job/{index}.png", file)
    }

    expect run_command("job out {options}").exit_code == 0
    for name, file in files_in("out") {
      for index in 0..3 {
        if not name.ends_with("-s{index}.png") or name.starts_with("slip-") { continue }
        expect png.decode(file).resolution == decoded("job/{index}.png").resolution
      }
    }
  })
}
