import ./ink { Ink }
import ./picture { Sheet }
import ./piles
import ./plain { Stencil }
import ./samples
import ./sequence { Rules }

// Three stencils that all have a registration mark at the same place.
fn marked_job(sequences: [List<Size>]) -> Job {
  stencil = Stencil { ink: Ink { color: [0, 0, 0], opacity: 255 }, coverage: [0, 0, 0, 0, 0, 255] }
  stencils = List.filled(3, stencil)
  print = plain.Print { sheet: Sheet { width: 3, height: 2 }, paper: [255, 255, 255], stencils }
  Job {
    names: ["a", "b", "c"],
    survey: piles.Survey(),
    print: samples.banded(print),
    rules: Rules(3, sequences),
    slip: 1,
  }
}

test "a place with too many orders is named, unless the sequences rule enough of them out" {
  free = marked_job([])
  warning = crowding_warning(free, 5) else ""
  expect warning.starts_with("3 stencils overlap at x=2, y=1 in over 5 permitted orders, so")

  sequenced = marked_job([[0, 1]])
  expect crowding_warning(sequenced, 5) is none
}
