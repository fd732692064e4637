// The results that an earlier run left in a folder, which `--replace` removes.
import io
import system

pub const report_name = "report.txt"
pub const recut_folder = "recut"

fn is_number(text: Str) -> Bool {
  not text.is_empty() and text.bytes.all(byte => byte.is_digit())
}

// Returns true for K-NAME, which is what `Job.file_stem` makes.
fn is_stencil_stem(stem: Str) -> Bool {
  (number, some(name)) = stem.cut('-') else return false
  is_number(number) and not name.is_empty()
}

// Returns true if a result in the folder itself can have this name.
fn is_result(name: Str) -> Bool {
  stem = name.strip_suffix(".png") else return name == report_name
  (kind, some(rest)) = stem.cut('-') else return stem == "gaps"
  match kind {
    "proof" => is_number(rest)
    "slip" | "overlap" | "cut" => is_stencil_stem(rest)
    "recut" => rest == "proof" or rest == "gaps"
    else => false
  }
}

// The same, for a name in recut/.
fn is_recut_result(name: Str) -> Bool {
  stem = name.strip_suffix(".png") else return name == "job.json"
  stem == "drawing" or is_stencil_stem(stem)
}

// The command never makes a link, so one can't be a result, and what it leads to isn't the
// command's.
fn kind_of(out: io.Folder, path: Str) -> system.FileKind? { out.stat(path)?.kind }

// Returns the paths of the results, relative to their folder.
pub fn find(out: io.Folder) -> List<Text> {
  var paths = out.list_names().filter(is_result)
  if kind_of(out, recut_folder) == :folder {
    for name in out.list_names(recut_folder) {
      if is_recut_result(name) { paths.push("{recut_folder}/{name}") }
    }
  }

  paths.filter(path => kind_of(out, path) == :file)
}
