// A job's margin, from job.json to the pictures.
import random
import server/scenarios { CommandResult, read_file_bytes }
import ../picture { Sheet }
import ../plain
import ../samples { hill, paper, sky, sun }
import ./helpers {
  Settings, colors_in, results_in, run_with_fields, with_job, with_machine, write_job,
}

test "a margin gives the same results as erasing it by hand" (seed: u32) with scenarios {
  var rng = random.new(seed)
  sheet = Sheet { width: 33, height: 66 }
  has_palette = each(false, true)
  var print = samples.any_print(edit rng, sheet, 3), drawing = samples.any_picture(edit rng, sheet)
  margin = samples.any_margin(edit rng, sheet)
  with_machine(() => {
    write_job(print, drawing, Settings { margin, has_palette })
    taped = results_in("taped")
    plain.erase(edit print, edit drawing, margin)
    write_job(print, drawing, Settings { has_palette })
    expect taped == results_in("erased")
  })
}

test "a slip may carry ink into the margin" with scenarios {
  with_job(() => {
    expect run_with_fields(`"margin": {"left": 2, "right": 2}`).exit_code == 0
    expect colors_in("out/proof-1.png") == [paper, paper, sun, sky, sky, hill, paper, paper]
    expect colors_in("out/slip-2-sky.png") == [paper, sky, sun, sky, paper, hill, paper, paper]
  })
}

test "a margin that leaves no pixel is refused, and nothing is written" with scenarios {
  with_job(() => {
    expect run_with_fields(`"margin": {"left": 4, "right": 4}`) == CommandResult {
      exit_code: 1,
      stderr: "inkorder: job.json: the margin leaves none of the 8 x 1 pixels\n",
    }

    expect read_file_bytes("out/proof-1.png") is none
  })
}
