// The results that an earlier run left in a folder, which `--replace` removes.
import file_details
import io
import system

pub const report_name = "report.txt"
pub const recut_folder = "recut"

// These spell out the names of results for the claims, apart from the code that recognizes them.
spec fn are_digits(name: [u8], from: Int, to: Int) -> Bool {
  0 <= from < to <= name.size and every at in from..to { '0' <= name[at] <= '9' }
}

// PREFIX, then K.png
spec fn is_numbered(name: [u8], prefix: [u8]) -> Bool {
  name.starts_with(prefix)
    and name.ends_with(".png")
    and are_digits(name, prefix.size, name.size - 4)
}

// PREFIX, then K-NAME.png
spec fn is_named(name: [u8], prefix: [u8]) -> Bool {
  name.starts_with(prefix)
    and name.ends_with(".png")
    and any dash in 0..name.size - 5 { name[dash] == '-' and are_digits(name, prefix.size, dash) }
}

spec fn is_listed(name: Str) -> Bool {
  name == "report.txt"
    or name == "gaps.png"
    or name == "recut-proof.png"
    or name == "recut-gaps.png"
    or is_numbered(name, "proof-")
    or is_named(name, "slip-")
    or is_named(name, "overlap-")
    or is_named(name, "cut-")
}

spec fn is_listed_in_recut(name: Str) -> Bool {
  name == "job.json" or name == "drawing.png" or is_named(name, "")
}

spec fn is_listed_path(path: Str) -> Bool {
  is_listed(path) or (path.strip_prefix("recut/") is some(name) and is_listed_in_recut(name))
}

fn is_number(text: Str) -> Bool {
  not text.is_empty() and text.bytes.all(byte => byte.is_digit())
}

// Returns true for K-NAME, which is what `Job.file_stem` makes.
fn is_stencil_stem(stem: Str) -> Bool {
  (number, some(name)) = stem.cut('-') else return false
  is_number(number) and not name.is_empty()
}

// Returns true if a result in the folder itself can have this name.
fn is_result(name: Str) -> Bool {
  claim result == is_listed(name)

  stem = name.strip_suffix(".png") else return name == report_name
  (kind, some(rest)) = stem.cut('-') else return stem == "gaps"
  match kind {
    "proof" => is_number(rest)
    "slip" | "overlap" | "cut" => is_stencil_stem(rest)
    "recut" => rest == "proof" or rest == "gaps"
    else => false
  }
}

// The same, for a name in recut/.
fn is_recut_result(name: Str) -> Bool {
  claim result == is_listed_in_recut(name)

  stem = name.strip_suffix(".png") else return name == "job.json"
  stem == "drawing" or is_stencil_stem(stem)
}

// The command never makes a link, so one can't be a result, and what it leads to isn't the
// command's.
fn kind_of(out: io.Folder, path: Str) -> system.FileKind? { out.stat(path)?.kind }

// Returns the paths of the results, relative to their folder.
fn find(out: io.Folder) -> List<Text> {
  claim if succeeds {
    every path in result { is_listed_path(path) }
  }

  var paths = out.list_names().filter(is_result)
  if kind_of(out, recut_folder) == :folder {
    for name in out.list_names(recut_folder) {
      invariant every path in paths { is_listed_path(path) }

      if is_recut_result(name) { paths.push("{recut_folder}/{name}") }
    }
  }

  paths.filter(path => kind_of(out, path) == :file)
}

// A result that the job is read from, as when the job is the folder's own recut/.
pub data PartOfJob { path: Text }

// Fails if removing these results would take away one of the job's files, however its path is
// spelled.
fn check_apart(out: Path, results: [Text], job_files: [Path]) {
  files =
    job_files.filter_map(file => file_details.metadata(file, true).map(found => (file, found)))
  for name in results {
    path = out.inside(name) else panic("a result is inside its folder")
    result = io.stat(path) else continue
    for (file, found) in files {
      if (found.device, found.inode) != (result.device, result.inode) { continue }

      // A hard link that's elsewhere outlasts the result.
      if found.links == 1 or io.is_within(file, path) { fail PartOfJob { path: "{path}" } }
    }
  }
}

// Fails if `remove` would refuse, so that a run can find out before its slow work.
pub fn check_removable(out: Path, job_files: [Path]) {
  check_apart(out, find(io.Folder.open_to_read(out)), job_files)
}

// Removes all of the results, or none if the job's own files are among them.
pub fn remove(out: Path, job_files: [Path]) {
  claim before io.Folder.remove(_, path, _) { is_listed_path(path) }
  claim before io.Folder.remove_folder_if_empty(_, path, _) { path == "recut" }
  claim before io.Folder.remove(_, path, _) {
    any check_apart(_, checked, _) returned _ { checked.has(path) }
  }

  folder = io.Folder.open_to_edit(out)
  results = find(folder)
  check_apart(out, results, job_files)

  // Even after a power cut, the old report can't outlast a picture, nor an old picture the new
  // report.
  if results.has(report_name) { folder.remove(report_name, durable: false) }
  folder.sync()
  for path in results {
    if path != report_name { folder.remove(path, durable: false) }
  }

  if kind_of(folder, recut_folder) == :folder {
    folder.sync(recut_folder)
    _ = folder.remove_folder_if_empty(recut_folder, durable: false)
  }

  folder.sync()
}
