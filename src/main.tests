// These tests run the real main on a simulated machine, for a job's orders, proofs and gaps. Those
// of the command's other features are in command/.
import random
import server/scenarios { CommandResult, read_file, read_file_bytes, run_command }
import ./maps { red }
import ./picture { Sheet }
import ./plain
import ./samples { hill, paper, sky, sun }
import ./command/helpers {
  Settings, colors_in, expect_proof, pixels_of, recut_sample_ending, run_with_sky, sample_report,
  with_job, with_machine, write_job,
}

fn expect_plain_orders(print: plain.Print, ranking: [(Int, List<Size>)], report: Str) {
  for rank, (error, order) in ranking.first_items(3) {
    expect_proof("out/proof-{rank + 1}.png", print, order)
    difference = (F64(error) / F64(3 * print.sheet.area())).sqrt().to_fixed(2)
    names = order.map(index => "s{index}").join(", ")
    expect report.lines()[2 + rank].ends_with(" {difference}  {names}")
  }

  expect read_file_bytes("out/proof-{min(ranking.size, 3) + 1}.png") is none
}

fn expect_plain_gaps(print: plain.Print, order: [Size]) {
  gaps = plain.gaps(print, order, 1)
  expect pixels_of("out/gaps.png", red) == Set.of(gaps.map(gap => gap.pixel))
  for index in order {
    (map, grown) =
      ("out/overlap-{index + 1}-s{index}.png", gaps.filter(gap => gap.growing == index))
    if grown.is_empty() {
      expect read_file_bytes(map) is none
    } else {
      expect pixels_of(map, red) == Set.of(grown.map(gap => gap.grow_at))
    }
  }
}

test "the orders are ranked and proofed" with scenarios {
  with_job(() => {
    expect run_command("job out") == CommandResult { stdout: sample_report }
    expect read_file("out/report.txt") == sample_report
    expect colors_in("out/proof-1.png") == [paper, sky, sun, sky, sky, hill, hill, paper]
    expect colors_in("out/proof-2.png") == [paper, sky, sky, sky, sky, hill, hill, paper]
    expect read_file_bytes("out/proof-3.png") is none
  })
}

test "the worst slips are proofed, and the gaps and overlaps are marked" with scenarios {
  with_job(() => {
    expect run_command("job out").exit_code == 0
    expect colors_in("out/slip-2-sky.png") == [sky, sky, sun, paper, paper, hill, hill, paper]
    expect colors_in("out/slip-3-hill.png") == [paper, sky, sun, sky, sky, paper, paper, hill]
    expect colors_in("out/gaps.png").map(color => Int(color == red)) == [0, 0, 0, 1, 1, 1, 1, 0]
    (white, gray) = ([u8(255); 3], [u8(170); 3])
    expect colors_in("out/overlap-2-sky.png") == [white, gray, gray, gray, gray, red, red, white]
    expect read_file_bytes("out/overlap-3-hill.png") is none
  })
}

test "a stencil that's recut as suggested leaves no gaps" with scenarios {
  with_job(() => {
    expect run_with_sky(".######.").stdout.ends_with(recut_sample_ending)
    expect not colors_in("out/gaps.png").has(red)
    expect read_file_bytes("out/overlap-2-sky.png") is none
  })
}

// The proofs stop at either end of the command: at reading a job, and at what goes in which file.
test "a job's results match the plain version, from its files to theirs" (seed: u32)
    with scenarios {
  var rng = random.new(seed)
  sheet = Sheet { width: 33, height: 64 }  // It's wide enough to be streamed, in two bands.
  has_palette = each(false, true)
  (print, drawing) = (samples.any_print(edit rng, sheet, 3), samples.any_picture(edit rng, sheet))
  sequence = samples.any_order(edit rng, 3).filter(index => index != seed % 3)
  ranking = plain.ranking(print, drawing, [sequence])
  with_machine(() => {
    write_job(print, drawing, Settings { sequence, has_palette })
    result = run_command("job out")
    expect result.exit_code == 0 and result.stderr == ""
    expect_plain_orders(print, ranking, result.stdout)
    expect_plain_gaps(print, ranking[0].1)
  })
}
