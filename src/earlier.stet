// The results that an earlier run left in a folder, which `--replace` removes.
import file_details
import io
import system

pub const report_name = "report.txt"
pub const recut_folder = "recut"

fn is_number(text: Str) -> Bool {
  not text.is_empty() and text.bytes.all(byte => byte.is_digit())
}

// Returns true for K-NAME, which is what `Job.file_stem` makes.
fn is_stencil_stem(stem: Str) -> Bool {
  (number, some(name)) = stem.cut('-') else return false
  is_number(number) and not name.is_empty()
}

// Returns true if a result in the folder itself can have this name.
fn is_result(name: Str) -> Bool {
  stem = name.strip_suffix(".png") else return name == report_name
  (kind, some(rest)) = stem.cut('-') else return stem == "gaps"
  match kind {
    "proof" => is_number(rest)
    "slip" | "overlap" | "cut" => is_stencil_stem(rest)
    "recut" => rest == "proof" or rest == "gaps"
    else => false
  }
}

// The same, for a name in recut/.
fn is_recut_result(name: Str) -> Bool {
  stem = name.strip_suffix(".png") else return name == "job.json"
  stem == "drawing" or is_stencil_stem(stem)
}

// The command never makes a link, so one can't be a result, and what it leads to isn't the
// command's.
fn kind_of(out: io.Folder, path: Str) -> system.FileKind? { out.stat(path)?.kind }

// Returns the paths of the results, relative to their folder.
fn find(out: io.Folder) -> List<Text> {
  var paths = out.list_names().filter(is_result)
  if kind_of(out, recut_folder) == :folder {
    for name in out.list_names(recut_folder) {
      if is_recut_result(name) { paths.push("{recut_folder}/{name}") }
    }
  }

  paths.filter(path => kind_of(out, path) == :file)
}

// A result that the job is read from, as when the job is the folder's own recut/.
pub data PartOfJob { path: Text }

// Fails if removing these results would take away one of the job's files, however its path is
// spelled.
fn check_apart(out: Path, results: [Text], job_files: [Path]) {
  files =
    job_files.filter_map(file => file_details.metadata(file, true).map(found => (file, found)))
  for name in results {
    path = out.inside(name) else panic("a result is inside its folder")
    result = io.stat(path) else continue
    for (file, found) in files {
      if (found.device, found.inode) != (result.device, result.inode) { continue }

      // A hard link that's elsewhere outlasts the result.
      if found.links == 1 or io.is_within(file, path) { fail PartOfJob { path: "{path}" } }
    }
  }
}

// Removes all of the results, or none if the job's own files are among them.
pub fn remove(out: Path, job_files: [Path]) {
  folder = io.Folder.open_to_edit(out)
  results = find(folder)
  check_apart(out, results, job_files)

  // Even after a power cut, the old report can't outlast a picture, nor an old picture the new
  // report.
  if results.has(report_name) { folder.remove(report_name, durable: false) }
  folder.sync()
  for path in results {
    if path != report_name { folder.remove(path, durable: false) }
  }

  if kind_of(folder, recut_folder) == :folder {
    folder.sync(recut_folder)
    _ = folder.remove_folder_if_empty(recut_folder, durable: false)
  }

  folder.sync()
}
