import file_details
import system { FakeDisk }

with Fs, Disk, FileInfo, FileControl = FakeDisk.new()

// Adds these files to the folder, and returns the results that are then found there.
fn found_among(paths: [Str]) -> List<Text> {
  for path in paths { Fs.files["out/{path}"] = [] }
  find(io.Folder.open_to_read("out"))
}

test "every kind of result is found, with any number and any name" {
  path = each(
    "report.txt",
    "gaps.png",
    "recut-proof.png",
    "recut-gaps.png",
    "proof-1.png",
    "proof-00.png",
    "proof-123456789012345678901234567890.png",
    "slip-4-sea.png",
    "overlap-12-deep-sea.png",
    "cut-0--.png",
    "cut-1- .png",
    "slip-1-a.png.png",
    "slip-1-été.png",
    "slip-1-a\\b\nc.png",
    "recut/job.json",
    "recut/drawing.png",
    "recut/4-sea.png",
    "recut/10-2-.png",
  )

  expect found_among([path]) == [path]
}

test "a name that's only like a result's isn't one" {
  path = each(
    "notes.txt",
    "Report.txt",
    "report.txt.png",
    "old-report.txt",
    "gaps",
    "gaps.PNG",
    "gaps-1.png",
    ".png",
    "proof.png",
    "proof-.png",
    "proof-final.png",
    "proof-1a.png",
    "proof--1.png",
    "proof-+1.png",
    "proof-٣.png",
    "proof-1-sea.png",
    "proof-1.png.bak",
    "my-proof-1.png",
    "slip-1.png",
    "slip-1-.png",
    "slip--sea.png",
    "overlap-x-sea.png",
    "cut-1-sea.jpg",
    "recut-1-sea.png",
    "recut-proof-1.png",
    "recut",
    "recut/notes.txt",
    "recut/4.png",
    "recut/4-.png",
    "recut/-sea.png",
    "recut/sea.png",
    "recut/drawing.png.png",
  )

  expect found_among([path]).is_empty()
}

test "nor is a result's name in the wrong place, or on a folder" {
  path = each(
    "job.json",
    "drawing.png",
    "4-sea.png",
    "recut/report.txt",
    "recut/proof-1.png",
    "old/proof-1.png",
    "recut/recut/job.json",
    "recut-2/job.json",
    "proof-1.png/proof-1.png",
    "recut/4-sea.png/notes.txt",
  )

  expect found_among([path]).is_empty()
}

test "a link isn't a result, and isn't followed" {
  Fs.files["out/kept/job.json"] = []
  file_details.make_symlink("kept", "out/recut")
  file_details.make_symlink("kept/job.json", "out/proof-1.png")
  expect found_among(["gaps.png"]) == ["gaps.png"]
}

test "recut/ goes too, unless something stays in it" {
  (others, is_left): (List<Text>, Bool) = each(([], false), (["out/recut/notes.txt"], true))
  for path in others + ["out/report.txt", "out/gaps.png", "out/recut/1-a.png"] {
    Fs.files[path] = []
  }

  remove("out", [])
  expect Fs.files.keys() == others
  expect io.exists("out/recut") == is_left
}

test "empty folders stay, and so does a file named recut" {
  Fs.files["out/recut"] = []
  io.make_folders("out/report.txt")
  io.make_folders("out/proof-1.png")
  remove("out", [])
  expect io.list_names("out") == ["proof-1.png", "recut", "report.txt"]
}

test "nothing is removed if a file of the job would be, however it's reached" {
  Fs.ignores_case = true
  for path in ["out/report.txt", "out/recut/1-a.png"] { Fs.files[path] = [] }
  file_details.make_symlink("out/recut", "job")
  file_details.make_symlink("out/recut/1-a.png", "scan.png")
  file = ["out/recut/1-a.png", "out/../out/RECUT/1-A.png", "job/1-a.png", "scan.png"][each(0..4)]
  expect remove("out", [system.any_path(file)]) fails PartOfJob { path: "out/recut/1-a.png" }
  expect Fs.files.has("out/report.txt") and Fs.files.has("out/recut/1-a.png")
}

test "a result can go if the job has a hard link to it under another name" {
  io.make_folders("out")
  io.save("out/gaps.png", "pixels")
  file_details.make_hard_link("out/gaps.png", "out/scan.png")
  expect remove("out", ["out/gaps.png"]) fails PartOfJob { .. }
  remove("out", ["out/scan.png"])
  expect io.list_names("out") == ["scan.png"] and io.read_text("out/scan.png") == "pixels"
}
