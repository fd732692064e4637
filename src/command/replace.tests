// What `--replace` removes, and what it has to leave whatever goes wrong.
import file_details
import io
import json
import random
import server/scenarios { CommandResult, read_file, run_command }
import ../samples
import ./helpers { files_in, run_with_file, sample_report, with_job }

const choose_another = "--replace would remove this file of the job, so choose another folder"

type NameLength = Int where 1 <= it <= 300

// Runs a scene in which out/ holds a recut of the sample job.
fn with_earlier_results(scene: fn()) {
  with_job(() => {
    expect run_command("job out --recut 0").exit_code == 0
    scene()
  })
}

// A save that's cut off may leave its hidden draft behind.
fn without_drafts(take files: Map<Text, List<u8>>) -> Map<Text, List<u8>> {
  files.retain((name, _) => not name.ends_with(".saving~"))
  files
}

test "replacing leaves just what a new folder would get, and the printer's own files"
    with scenarios {
  options = each("", "-n 1", "--recut 255")
  with_earlier_results(() => {
    usual = run_command("job new {options}")
    for name in ["notes.txt", "proof-final.png", "old/proof-1.png", "recut/notes.txt"] {
      for folder in ["new", "out"] { scenarios.write_file("{folder}/{name}", name) }
    }

    scenarios.write_file("out/cut-9-gone.png", "from another job")
    expect run_command("job out --replace {options}") == usual
    expect files_in("out") == files_in("new")
  })
}

test "replacing does nothing in a new or empty folder" with scenarios {
  is_there = each(false, true)
  with_job(() => {
    if is_there {
      scenarios.main_host().run_function(() => io.make_folders("out"))
    }

    expect run_command("--replace job out --recut 0") == run_command("job new --recut 0")
    expect files_in("out") == files_in("new")
  })
}

test "a wrong command line or an unusable job leaves the earlier results" with scenarios {
  (damaged, contents, options, exit_code): (Str, Text, Str, Int) = each(
    ("unused", "", "--recut 256", 2),
    ("unused", "", "--replace=yes", 2),
    ("job.json", "\{", "", 1),
    ("job.json", samples.with_fields(samples.job_json, `"contrast": 0`), "", 1),
    ("job.json", samples.with_fields(samples.job_json, `"margin": {"top": 1}`), "", 1),
    ("job.json", samples.job_json.replace("drawing.png", "missing.png"), "", 1),
    ("scans/hill.png", "no picture", "", 1),
    ("scans/hill.png", "no picture", "--recut 0", 1),
  )

  with_earlier_results(() => {
    before = files_in("out")
    expect run_with_file(damaged, contents, "--replace {options}").exit_code == exit_code
    expect files_in("out") == before
  })
}

test "whatever a stencil is called, the run either saves it all or leaves the earlier results" (
  length: NameLength,
  seed: u32,
) with scenarios {
  set_time_limit(120s)
  var rng = random.new(seed)
  letters = ["s", "-", "é", "海", "🌊"].first_items(1 + rng.below(5))
  var name = ""
  while name.size < length { name.add(letters[rng.below(letters.size)]) }
  with_earlier_results(() => {
    before = files_in("out")
    result = run_with_file(
      "job.json",
      samples.job_json.replace(`"sky"`, json.quote(name)),
      "--replace --recut 0",
    )
    if name.size <= 200 {
      expect result.exit_code == 0
      expect files_in("out").keys().sorted()
        == before.keys().map(file => file.replace("sky", name)).sorted()
    } else {
      expect files_in("out") == before
      expect result.exit_code == 1
    }
  })
}

test "a folder or a file that's in a result's way is named, and stays" with scenarios {
  (kept, named) = each(
    ("proof-1.png/notes.txt", "proof-1.png"),
    ("cut-2-sky.png/notes.txt", "cut-2-sky.png"),
    ("report.txt/notes.txt", "report.txt"),
    ("recut/job.json/notes.txt", "recut/job.json"),
    ("recut", "recut"),
  )

  with_job(() => {
    scenarios.write_file("out/{kept}", "mine")
    expect run_command("job out --replace --recut 0")
      == CommandResult { exit_code: 1, stderr: "inkorder: out/{named}: it already exists\n" }
    expect read_file("out/{kept}") == "mine" and read_file("out/report.txt") is none
  })
}

test "so is a link, and nothing is written through it" with scenarios {
  (name, to_folder) = (each("gaps.png", "report.txt", "recut"), each(false, true))
  with_job(() => {
    scenarios.write_file("out/mine/drawing.png", "mine")
    scenarios.main_host().run_function(() => {
      file_details.make_symlink(if to_folder { "mine" } else { "mine/new" }, "out/{name}")
    })

    expect run_command("job out --replace --recut 0")
      == CommandResult { exit_code: 1, stderr: "inkorder: out/{name}: it already exists\n" }
    expect files_in("out/mine").keys() == ["drawing.png"]
    expect read_file("out/mine/drawing.png") == "mine"
  })
}

test "a recut can't be replaced by its own results" with scenarios {
  options = each("", "--recut 0")
  with_earlier_results(() => {
    before = files_in("out")
    expect run_command("out/recut out --replace {options}")
      == CommandResult { exit_code: 1, stderr: "inkorder: out/recut/1-sun.png: {choose_another}\n" }

    expect files_in("out") == before
  })
}

test "nor can any one file of a job that has a result's name" with scenarios {
  (folder, picture, renamed, named) = each(
    ("out", "sky.png", "cut-2-sky.png", "cut-2-sky.png"),
    ("out", "scans/hill.png", "recut/3-hill.png", "recut/3-hill.png"),
    ("out", "drawing.png", "proof-7.png", "proof-7.png"),
    ("out/recut", "drawing.png", "art.png", "recut/job.json"),
  )

  with_job(() => {
    for name, file in files_in("job") {
      scenarios.write_file("{folder}/{name.replace(picture, renamed)}", file)
    }

    scenarios.write_file("{folder}/job.json", samples.job_json.replace(picture, renamed))
    before = files_in("out")
    expect run_command("{folder} out --replace")
      == CommandResult { exit_code: 1, stderr: "inkorder: out/{named}: {choose_another}\n" }
    expect files_in("out") == before
  })
}

test "otherwise the results can be replaced in the job's own folder" with scenarios {
  with_job(() => {
    expect run_command("job job --replace --recut 0").exit_code == 0
    expect run_command("job job --replace") == CommandResult { stdout: sample_report }
    expect files_in("job/recut").is_empty()
  })
}

test "runs that replace at once leave one whole run" with scenarios {
  with_earlier_results(() => {
    scenarios.check_concurrent("job out --replace -n 1", "job out --replace --recut 255")
  })
}

test "a run that replaces doesn't take files from an ordinary one that's under way" with scenarios {
  with_job(() => {
    expect run_command("job whole -n 1").exit_code == 0
    usual = scenarios.start_command("job out --recut 0")
    scenarios.wait(1ms * each(0..40))
    expect run_command("job out --replace -n 1").exit_code == 0
    expect usual.wait_for_exit(1m) is 0 | 1
    expect files_in("out") == files_in("whole")
  })
}

test "whatever fails while replacing, a folder with a report holds one whole run" with scenarios {
  set_time_limit(120s)
  with_earlier_results(() => {
    expect run_command("job new -n 1").exit_code == 0
    for folder in ["new", "out"] { scenarios.write_file("{folder}/recut/notes.txt", "mine") }
    (before, after) = (files_in("out"), files_in("new"))
    result = simulate(() => run_command("job out --replace -n 1"))
    scenarios.power_loss()

    left = without_drafts(files_in("out"))
    expect read_file("out/recut/notes.txt") == "mine"
    if left.has("report.txt") { expect left == before or left == after }
    if result.exit_code == 0 { expect left == after }

    expect run_command("job out --replace -n 1").exit_code == 0
    expect without_drafts(files_in("out")) == after
  })
}
