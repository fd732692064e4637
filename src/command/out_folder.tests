// Where the results can go, and what's left if the folder is shared or the disk fills up.
import server/scenarios { CommandResult, read_file, read_file_bytes, run_command }
import ./helpers { recut_sample_ending, sample_report, with_job }

test "the results can go in a new folder inside the job's, with fewer proofs" with scenarios {
  with_job(() => {
    expect run_command("job job/out -n 1").exit_code == 0
    expect read_file_bytes("job/out/proof-1.png") is not none
    expect read_file_bytes("job/out/proof-2.png") is none
  })
}

test "the results are never put among the stencils, or among older results" with scenarios {
  out = each("job", "job/scans", ".", "old")
  with_job(() => {
    expect run_command("job old").exit_code == 0
    expect run_command("job {out}") == CommandResult {
      exit_code: 1,
      stderr: "inkorder: {out}: the results need a new or empty folder, or --replace\n",
    }
  })
}

test "of two runs into one folder at once, just one succeeds" with scenarios {
  with_job(() => {
    first = scenarios.start_command("job out")
    second = scenarios.start_command("job out")
    expect [first.wait_for_exit(1m), second.wait_for_exit(1m)] is [0, 1] | [1, 0]
    expect read_file("out/report.txt") == sample_report
  })
}

test "of two recuts into one folder at once, just one succeeds" with scenarios {
  with_job(() => {
    first = scenarios.start_command("job out --recut 0")
    second = scenarios.start_command("job out --recut 0")
    expect [first.wait_for_exit(1m), second.wait_for_exit(1m)] is [0, 1] | [1, 0]
    expect run_command("out/recut again").stdout.ends_with(recut_sample_ending)
  })
}

test "a disk that can't lock a folder can still be used" with scenarios {
  with_job(() => {
    scenarios.main_host().edit_disk(disk => disk.has_flock = false)
    expect run_command("job out") == CommandResult { stdout: sample_report }
    expect run_command("job out --replace") == CommandResult { stdout: sample_report }
  })
}

test "a full disk is reported, and leaves no report" with scenarios {
  with_job(() => {
    scenarios.main_host().edit_disk(disk => disk.free_bytes = 100)
    result = run_command("job out")
    expect result.exit_code == 1 and result.stdout == ""
    expect read_file("out/report.txt") is none
  })
}

test "a disk that fills up during a recut leaves no report" with scenarios {
  with_job(() => {
    var room = 1000
    loop {
      scenarios.main_host().edit_disk(disk => disk.free_bytes = room)
      result = run_command("job out-{room} --recut 0")
      if result.exit_code == 0 { break }
      expect result.exit_code == 1 and read_file("out-{room}/report.txt") is none
      room += 250
    }

    expect room > 1000 and read_file_bytes("out-{room}/cut-2-sky.png") is not none
  })
}
