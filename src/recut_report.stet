// Works out all that the command has to say about a recut, in words and in pictures.
import parallel
import unicode
import ./bands { Marks }
import ./recutting
import ./report { Illustrated, Report }

// `before` and `after` are about the job and its recut. Each stencil has its `additions`.
pub type RecutReport { before: read Report, after: read Report, limit: u8, additions: List<Marks> }

pub type Figure = proof | gaps | cut(stencil: Size)

pub fn RecutReport.new(before: Report, after: Report, limit: u8) -> RecutReport {
  (original, recut) = (before.job.print, after.job.print)
  additions =
    parallel.filled_by(original.inks.size, stencil => recutting.additions(original, recut, stencil))
  RecutReport { before, after, limit, additions }
}

// Lists the stencils that grew, in printing order.
fn RecutReport.grown(self) -> List<Size> {
  @before.best_order().filter(stencil => @additions[stencil].count() > 0)
}

pub fn RecutReport.figures(self) -> List<Figure> {
  var figures: List<Figure> = [:gaps, :proof]
  for stencil in @grown() { figures.push(:cut(stencil)) }
  figures
}

pub RecutReport is Illustrated {
  fn file_name(self, figure: Figure) -> Text {
    match figure {
      :proof => "recut-proof.png"
      :gaps => "recut-gaps.png"
      :cut(stencil) => "cut-{@before.job.file_stem(stencil)}.png"
    }
  }

  fn write<E>(self, figure: Figure, add: fn([u8]) fails E) {
    match figure {
      :proof => @after.write(:proof(0), add)
      :gaps => @after.write(:gaps, add)
      :cut(stencil) => _ = @before.write_map(:stencil(stencil, @additions[stencil]), add)
    }
  }
}

fn RecutReport.describe_additions(self) -> Text {
  grown = @grown()
  if grown.is_empty() { return "Nothing was added.\n" }
  var rows: List<List<Text>> = [["Stencil", "Pixels added", "Map"]]
  for stencil in grown {
    rows.push([
      @before.job.names[stencil],
      @additions[stencil].count().with_commas(),
      @file_name(:cut(stencil)),
    ])
  }

  unicode.format_table(rows, [:left, :right])
}

fn RecutReport.describe_recut(self) -> Text {
  "Recut for the best order, changing no pixel by more than {@limit} ({@file_name(:proof)}):\n"
    + @describe_additions()
    + "Gap pixels: {@before.gap_count().with_commas()} before,"
    + " {@after.gap_count().with_commas()} after (red in {@file_name(:gaps)}).\n"
    + "Difference: {@before.difference(0)} before, {@after.difference(0)} after.\n"
}

// Returns the original job's report, with a section on the recut.
pub fn RecutReport.describe(self) -> Text {
  (@before.opening_sections() + [@describe_recut()] + @before.closing_sections()).join("\n")
}
