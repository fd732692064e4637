// Saves results in their folder, several at a time, and only ever as new files.
import cores
import file_changes { SaveOptions }
import io
import tasks
import ./job { Job, Sources }
import ./report { Illustrated }
import ./stencil_writer

// A core goes on to other pictures while up to this many are being synced.
const saves_per_core = 8

// More would only wait for the disk, and might open more files than the system allows.
const most_saving_cores = 8

// Every run holds this while it saves, or one that replaces could remove half of another's results.
pub fn wait_for_turn(out: Path) -> io.Lock? {
  io.Folder.open_to_edit(out).lock() catch io.Error { reason: :unsupported, .. } { none }
}

// This is `io.save_new`, for a file that's never all in memory.
pub fn save_picture(out: Path, name: Str, fill: fn(fn([u8]) fails io.Error) fails io.Error) {
  folder = io.Folder.open_to_edit(out)
  as_new = SaveOptions { mode: 0o666, overwrite: :nothing }
  file_changes.save_many((edit batch) => batch.stage(folder, name, as_new, fill))
}

type Numbers { left: List<Int> }

fn Numbers.next(edit self) -> Int? { @left.pop() }

locked port Unsaved = Numbers { next }

// Calls `save` with each number below `count`, from 0 up, on several cores.
fn save_each(count: Size, save: concurrent fn(Int) fails io.Error) {
  with Unsaved = Numbers { left: List.filled_by(count, at => at).reversed() } {
    cores.each(min(count, min(cores.count(), most_saving_cores)), _ => {
      _ = tasks.map_index(saves_per_core, _ => {
        while Unsaved.next() is some(at) { save(at) }
      })
    })
  }
}

pub fn save_figures<R: Illustrated>(out: Path, results: R, figures: [R.Figure]) {
  save_each(figures.size, at => {
    save_picture(out, results.file_name(figures[at]), add => results.write(figures[at], add))
  })
}

// Saves a recut job as a folder that the command can run.
pub fn save_job(recut: Job, order: [Size], sources: Sources, folder: Path) {
  // A link would put the stencils in some other folder.
  if io.stat_no_follow(folder) is some(found) and found.kind != :folder {
    fail io.error(folder, :exists)
  }

  io.make_folders(folder)
  scans = List.filled_by(recut.names.size, stencil => "{recut.file_stem(stencil)}.png")
  save_each(scans.size, stencil => {
    file = stencil_writer.encode(recut.print, sources.scanned, stencil, recut.resolutions[stencil])
    io.save_new("{folder}/{scans[stencil]}", file)
  })

  drawing = "drawing.png"
  io.save_new("{folder}/{drawing}", sources.drawing_file)
  io.save_new("{folder}/job.json", sources.job_json(drawing, scans, order))
}
