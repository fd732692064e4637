import ./ink { Ink }
import ./picture { Sheet }
import ./plain { Stencil }
import ./samples

// Three stencils that all have a registration mark at the same place.
fn marked_job(sequences: [List<Size>]) -> (Job, Survey) {
  stencil = Stencil { ink: Ink { color: [0, 0, 0], opacity: 255 }, coverage: [0, 0, 0, 0, 0, 255] }
  stencils = List.filled(3, stencil)
  print = plain.Print { sheet: Sheet { width: 3, height: 2 }, paper: [255, 255, 255], stencils }
  job = samples.job_of(print, sequences)
  (job, piles.survey_of(job.print, print.proof([]), job.contrast))
}

test "a place with too many orders is named, unless the sequences rule enough of them out" {
  (free, survey) = marked_job([])
  warning = crowded(free, survey, 5) else ""
  expect warning.starts_with("3 stencils overlap at x=2, y=1 in over 5 permitted orders, so")
  expect warning.contains("set a margin to leave out registration marks")

  (sequenced, _) = marked_job([[0, 1]])
  expect crowded(sequenced, survey, 5) is none
}
