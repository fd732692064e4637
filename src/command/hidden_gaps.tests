// The caution about stencils that cover nearly all of the print.
import server/scenarios { run_command }
import ../ink { Ink }
import ../margins { Margin }
import ../picture { Sheet }
import ../plain
import ./helpers { Settings, hidden_gaps, sample_report, with_job, with_machine, write_job }

// Runs a job of 10 by 10 pixels, in opaque inks. Each stencil has one coverage on some columns.
fn report_on_columns(stencils: [(Int, Int, u8)], margin: Margin? = none) -> Text {
  sheet = Sheet { width: 10, height: 10 }
  print = plain.Print {
    sheet,
    paper: [255; 3],
    stencils: stencils.map(((first, end, coverage)) => plain.Stencil {
      ink: Ink { color: [0; 3], opacity: 255 },
      coverage: List.filled_by(sheet.area(), at => if first <= at % 10 < end {
        coverage
      } else {
        0
      }),
    }),
  }

  write_job(print, print.proof([0, 1]), Settings { margin })
  result = run_command("job out")
  expect result.exit_code == 0
  result.stdout
}

test "a stencil is named if it covers nine tenths of the print by over three quarters"
    with scenarios {
  (columns, coverage, margin, is_named): (Int, u8, Margin?, Bool) = each(
    (9, 192, none, true),
    (9, 191, none, false),
    (8, 255, none, false),
    (9, 192, Margin { left: 1 }, false),
  )

  with_machine(() => {
    report = report_on_columns([(0, 5, 255), (5, 10, 255), (0, columns, coverage)], margin)
    expect report.cut_text("\n\n{hidden_gaps}").1 == if is_named { "s2\n" } else { none }
  })
}

test "two stencils alone hide no gaps" with scenarios {
  with_machine(() => {
    expect not report_on_columns([(0, 10, 255), (0, 10, 255)]).contains(hidden_gaps)
  })
}

test "the caution is about the original stencils, though a recut one covers everything"
    with scenarios {
  with_job(() => {
    expect run_command("job out --recut 0").stdout.starts_with("{sample_report}\nRecut for")
  })
}
