import cli
import file_changes { SaveBatch }
import io
import system
import tasks
import ./alarm
import ./earlier
import ./gaps
import ./job { Job, Sources }
import ./piles { Survey }
import ./proofing { Proofs }
import ./recut_report { RecutReport }
import ./recutting
import ./report { Report }
import ./saving
import ./search { Proposal }
import ./warnings

// No file can be altered, since the only way that anything is written is as a new file.
claim never uses files except [
  files.read,
  io.make_folders,
  io.save_new,
  io.Folder.open_to_edit,
  file_changes.save_many,
  SaveBatch.stage,
  io.Folder.remove,
  io.Folder.remove_folder_if_empty,
  io.Folder.sync,
  io.Folder.lock,
]

claim before SaveBatch.stage(_, _, _, options, _) { options.overwrite is :nothing }

// Only `earlier.remove` removes anything, and only when asked to, for a job that could be used.
claim never uses io.Folder.remove except [earlier.remove]
claim never uses io.Folder.remove_folder_if_empty except [earlier.remove]

claim before earlier.remove(_, _) {
  any cli.read<Options>(_, _, _, _, _) returned options { options.replace }
}

claim before earlier.remove(_, _) { job.load returned _ or job.load_with_sources returned _ }

// A run that ends before its orders are found removes nothing, however it ends.
claim before earlier.remove(_, _) { search.best_orders returned _ }

// Orders are only compared with the alarm set. A recut has just one, so there's none to compare.
claim never uses search.best_orders except [compare_orders, save_recut]

type ProofCount = Int where it >= 1

// Proofs a stencil print in different ink orders. JOB is a folder with job.json and the scans. The
// results go in OUT, a new or empty folder unless you pass --replace.
data Options {
  job_folder: cli.File,
  out_folder: cli.File,
  proofs: ProofCount = 3,  // how many of the best orders to proof
  recut: u8?,              // recut the stencils, changing no pixel by more than N, from 0 to 255
  replace: Bool,           // remove the earlier results in OUT first, and leave all else there
}

Options is cli.Cli {
  job_folder as "JOB", out_folder as "OUT", proofs as "-n --proofs", recut as "--recut N"
}

data NotEmpty {}

// What `--recut` asks for, with all that it needs of the job's files.
type RecutRequest { limit: u8, sources: Sources }

// The order of these steps is what keeps a printer's earlier results safe.
fn run(options: Options) {
  // Whatever can refuse the run, or take long, comes before anything is removed.
  out = options.out_folder.path()
  if not options.replace { check_empty(out) }
  (loaded, survey, recut_request) = read_job(options)
  io.make_folders(out)
  _turn = saving.wait_for_turn(out)
  if options.replace { earlier.check_removable(out, loaded.files) }
  proposals = compare_orders(loaded, survey, options.proofs)
  proofs = Proofs(loaded, survey, proposals)

  if options.replace { earlier.remove(out, loaded.files) }

  results = save_proofs_and_maps(loaded, proofs, out)
  text = match recut_request {
    some(request) => save_recut(results, request, out)
    none => results.describe()
  }

  // This comes last, so a folder that has the report has everything.
  io.save_new("{out}/{earlier.report_name}", text)
  io.with_stdout(add => add(text))
}

fn check_empty(out: Path) {
  if io.exists(out) and not io.list_names(out).is_empty() { fail NotEmpty {} }
}

fn read_job(options: Options) -> (Job, Survey, RecutRequest?) {
  folder = options.job_folder.path()
  if options.recut is some(limit) {
    (loaded, survey, sources) = job.load_with_sources(folder)
    (loaded, survey, RecutRequest { limit, sources })
  } else {
    (loaded, survey) = job.load(folder)
    (loaded, survey, none)
  }
}

// Looking for a crowded spot can be slow too, so that counts toward the time.
fn compare_orders(loaded: Job, survey: Survey, count: Int) -> List<Proposal> {
  claim proofing.starts_with_best(result, loaded, survey)
  claim every proposal in result { loaded.rules.permit(proposal.order) }

  alarm.warn_if_slow(
    warnings.patience,
    warnings.slow,
    () => warnings.crowded(loaded, survey),
    () => search.best_orders(loaded.print, loaded.rules, survey, count),
  )
}

// The gaps are found while the best proof is being saved, so this returns the report on them.
fn save_proofs_and_maps(loaded: Job, proofs: Proofs, out: Path) -> Report {
  proved require identical(proofs.print, loaded.print)

  // One file is saved before any other, so that of two runs into one folder, just one goes on.
  (_, found) = tasks.all(
    () => saving.save_picture(out, proofing.file_name(0), add => _ = proofs.write(0, add)),
    () => gaps.find(loaded.print, proofs.best_order(), loaded.slip),
  )

  results = Report(loaded, proofs, found)
  saving.save_figures(out, results, results.later_figures())
  results
}

// Recuts the stencils, and saves them with their pictures. Returns the whole run's report.
fn save_recut(before: Report, request: RecutRequest, out: Path) -> Text {
  RecutRequest { limit, sources } = request
  recut = recutting.recut_job(before.job, before.best_order(), before.gaps, sources.fixed(), limit)
  saving.save_job(recut, before.best_order(), sources, "{out}/{earlier.recut_folder}")

  // These are the steps that the command would take if it were run on that folder.
  survey = piles.survey_of(recut.print, sources.drawing, recut.contrast)
  only_order = search.best_orders(recut.print, recut.rules, survey, 1)
  proofs = Proofs(recut, survey, only_order)
  after = Report(recut, proofs, gaps.find(recut.print, proofs.best_order(), recut.slip))
  results = RecutReport(before, after, limit)
  saving.save_figures(out, results, results.figures())
  results.describe()
}

fn main() -> u8 {
  options = cli.read<Options>("inkorder") catch e { return cli.report(e) }
  run(options) catch e {
    message = match e {
      NotEmpty(_) =>
        "{options.out_folder.text()}: the results need a new or empty folder, or --replace"
      earlier.PartOfJob(clash) =>
        "{clash.path}: --replace would remove this file of the job, so choose another folder"
      job.Invalid(invalid) => invalid.message
      io.Error(error) => "{error.unquoted()}"
    }

    return io.report(1, "inkorder: {system.unquoted_line(message)}")
  }

  0
}
