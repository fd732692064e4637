// Jobs and command lines that can't be used.
import io
import server/scenarios { CommandResult, read_file_bytes, run_command }
import ./helpers { with_job, with_machine }

// Its drawing is no picture, so each mistake in job.json has to be found before that's read.
const sketched_job = """
  \{"paper": "#f7f1e3", "drawing": "drawing.png", "stencils": [
    \{"name": "rose", "scan": "rose.png", "color": "#f3c9c6", "opacity": 1},
    \{"name": "mist", "scan": "mist.png", "color": "#f3c9c6", "opacity": 1},
    \{"name": "key", "scan": "key.png", "color": "#f3c9c6", "opacity": 1}]}
  """

test "a missing job and a wrong command line have their own exit codes" with scenarios {
  with_job(() => {
    expect run_command("nowhere out") == CommandResult {
      exit_code: 1,
      stderr: "inkorder: nowhere/job.json: no such file or folder\n",
    }

    expect run_command("job").exit_code == 2
    expect run_command("job out -n 0").exit_code == 2
  })
}

test "a recut's limit is a whole number from 0 to 255" with scenarios {
  limit = each("256", "-1", "2.5", "x", "")
  with_job(() => {
    result = run_command("job out --recut {limit}")
    expect result.exit_code == 2 and result.stderr.contains("recut")
    expect read_file_bytes("out/proof-1.png") is none
  })
}

test "an unusable job is refused in the same words with or without a recut" with scenarios {
  options = each("", "--recut 32")
  (from, to, message) = each(
    (`"key"`, `"rose"`, "job.json: two stencils are named rose"),
    (
      `"paper"`,
      `"sequences": [["rose", "sea"]], "paper"`,
      "job.json: a sequence names sea, which isn't a stencil",
    ),
    (
      `"paper"`,
      `"sequences": [["mist", "key"], ["key", "mist"]], "paper"`,
      "job.json: the sequences put mist before itself",
    ),
    (
      `"rose.png"`,
      `"rose.png", "blank": 128, "solid": 128`,
      `job.json: "stencils[0]": blank and solid must differ`,
    ),
    ("drawing.png", "../drawing.png", `job.json: "../drawing.png" isn't inside the job's folder`),
    ("drawing.png", "drawing.png", "drawing.png: it isn't a PNG file"),
  )

  with_machine(() => {
    scenarios.write_file("job/job.json", sketched_job.replace(from, to))
    for name in ["drawing.png", "job/drawing.png"] { scenarios.write_file(name, "A sketch.") }
    expect run_command("job out {options}")
      == CommandResult { exit_code: 1, stderr: "inkorder: {message}\n" }
    expect run_command("job out --proofs 0") == CommandResult {
      exit_code: 2,
      stderr: "inkorder: --proofs must be at least 1 (see --help)\n",
    }

    expect not scenarios.main_host().run_function(() => io.exists("out"))
  })
}
