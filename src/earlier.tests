import file_details
import system { FakeDisk }

with Fs, Disk, FileInfo, FileControl = FakeDisk.new()

// Adds these files to the folder, and returns the results that are then found there.
fn found_among(paths: [Str]) -> List<Text> {
  for path in paths { Fs.files["out/{path}"] = [] }
  find(io.Folder.open_to_read("out"))
}

test "every kind of result is found, with any number and any name" {
  path = each(
    "report.txt",
    "gaps.png",
    "recut-proof.png",
    "recut-gaps.png",
    "proof-1.png",
    "proof-00.png",
    "proof-123456789012345678901234567890.png",
    "slip-4-sea.png",
    "overlap-12-deep-sea.png",
    "cut-0--.png",
    "cut-1- .png",
    "slip-1-a.png.png",
    "slip-1-été.png",
    "slip-1-a\\b\nc.png",
    "recut/job.json",
    "recut/drawing.png",
    "recut/4-sea.png",
    "recut/10-2-.png",
  )

  expect found_among([path]) == [path]
}

test "a name that's only like a result's isn't one" {
  path = each(
    "notes.txt",
    "Report.txt",
    "report.txt.png",
    "old-report.txt",
    "gaps",
    "gaps.PNG",
    "gaps-1.png",
    ".png",
    "proof.png",
    "proof-.png",
    "proof-final.png",
    "proof-1a.png",
    "proof--1.png",
    "proof-+1.png",
    "proof-٣.png",
    "proof-1-sea.png",
    "proof-1.png.bak",
    "my-proof-1.png",
    "slip-1.png",
    "slip-1-.png",
    "slip--sea.png",
    "overlap-x-sea.png",
    "cut-1-sea.jpg",
    "recut-1-sea.png",
    "recut-proof-1.png",
    "recut",
    "recut/notes.txt",
    "recut/4.png",
    "recut/4-.png",
    "recut/-sea.png",
    "recut/sea.png",
    "recut/drawing.png.png",
  )

  expect found_among([path]).is_empty()
}

test "nor is a result's name in the wrong place, or on a folder" {
  path = each(
    "job.json",
    "drawing.png",
    "4-sea.png",
    "recut/report.txt",
    "recut/proof-1.png",
    "old/proof-1.png",
    "recut/recut/job.json",
    "recut-2/job.json",
    "proof-1.png/proof-1.png",
    "recut/4-sea.png/notes.txt",
  )

  expect found_among([path]).is_empty()
}

test "a link isn't a result, and isn't followed" {
  Fs.files["out/kept/job.json"] = []
  file_details.make_symlink("kept", "out/recut")
  file_details.make_symlink("kept/job.json", "out/proof-1.png")
  expect found_among(["gaps.png"]) == ["gaps.png"]
}
