import cli
import io
import system
import ./job
import ./piles
import ./report { Report }

// No stencil can be altered, since the only way that anything is written is as a new file.
claim never uses files except [files.read, io.make_folders, io.save_new]

// Nine stencils that overlap have fewer orders than this, and ten have more.
const many_orders = 1_000_000

type ProofCount = Int where it >= 1

// Proofs a stencil print in different ink orders. JOB is a folder with job.json and the scans. The
// results go in OUT, a new or empty folder.
data Options {
  job_folder: cli.File,
  out_folder: cli.File,
  proofs: ProofCount = 3,  // how many of the best orders to proof
}

Options is cli.Cli {
  job_folder as "JOB", out_folder as "OUT", proofs as "-n --proofs"
}

data NotEmpty {}

fn run(options: Options) {
  out = options.out_folder.path()
  if io.exists(out) and not io.list_names(out).is_empty() { fail NotEmpty {} }
  loaded = job.load(options.job_folder.path())
  io.make_folders(out)

  all_piles = piles.find(loaded.print)
  if report.crowding_warning(loaded, all_piles, many_orders) is some(warning) {
    io.print_error("inkorder: warning: {warning}")
  }

  results = Report(loaded, all_piles, options.proofs)
  for picture in results.pictures { io.save_new("{out}/{picture.name}", picture.contents) }

  // This comes last, so a folder that has the report has everything.
  io.save_new("{out}/report.txt", results.text)
  io.with_stdout(add => add(results.text))
}

fn main() -> u8 {
  options = cli.read<Options>("inkorder") catch e { return cli.report(e) }
  run(options) catch e {
    message = match e {
      NotEmpty(_) => "{options.out_folder.text()}: the results need a new or empty folder"
      job.Invalid(invalid) => invalid.message
      io.Error(error) => "{error.unquoted()}"
    }

    return io.report(1, "inkorder: {system.unquoted_line(message)}")
  }

  0
}
