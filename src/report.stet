// Works out all that the command has to say about a job, in words and in pictures.
import parallel
import unicode
import ./gaps { Gaps, Overlap, WorstSlip }
import ./job { Job }
import ./maps
import ./omissions
import ./picture { Picture }
import ./piles { Pile }
import ./png
import ./search { Proposal }
import ./slips { Slip }

pub data Output { name: Text, contents: List<u8> }
pub data Report { text: Text, pictures: List<Output> }

type Findings { job: read Job, proposals: List<Proposal>, gaps: Gaps, omissions: List<u8> }

// The pictures that a report can have.
type Figure = proof(rank: Int) | gaps | slip(stencil: Size, slip: Slip) | overlap(stencil: Size)

fn Findings.best_order(self) -> [Size] { @proposals[0].order }

// The number keeps two names apart on a disk that ignores case.
fn Findings.file_stem(self, stencil: Size) -> Text { "{stencil + 1}-{@job.names[stencil]}" }

fn Findings.file_name(self, figure: Figure) -> Text {
  match figure {
    :proof(rank) => "proof-{rank + 1}.png"
    :gaps => "gaps.png"
    :slip(stencil, _) => "slip-{@file_stem(stencil)}.png"
    :overlap(stencil) => "overlap-{@file_stem(stencil)}.png"
  }
}

fn Findings.figures(self) -> List<Figure> {
  var figures = List.filled_by(@proposals.size, rank => Figure.proof(rank))
  figures.push(:gaps)
  for stencil in @best_order() {
    if @gaps.worst_slips[stencil] is some(worst) { figures.push(:slip(stencil, worst.slip)) }
    if not @gaps.overlaps[stencil].marks.is_empty() { figures.push(:overlap(stencil)) }
  }

  figures
}

fn Findings.draw(self, figure: Figure) -> Picture {
  print = @job.print
  match figure {
    :proof(rank) => print.proof(@proposals[rank].order)
    :gaps => maps.of_gaps(print.proof(@best_order()), @gaps.marks, @omissions)
    :slip(stencil, slip) => {
      var slipped = copy print
      slipped.stencils[stencil].coverage = slip.move(print.sheet, print.stencils[stencil].coverage)
      slipped.proof(@best_order())
    }
    :overlap(stencil) =>
      maps.of_overlap(print.sheet, print.stencils[stencil].coverage, @gaps.overlaps[stencil].marks)
  }
}

fn Findings.names_of(self, stencils: [Size]) -> Text {
  stencils.map(stencil => @job.names[stencil]).join(", ")
}

fn Findings.describe_orders(self) -> Text {
  var rows: List<List<Text>> = [["Proof", "Difference", "Order, first ink to last"]]
  for rank, proposal in @proposals {
    root_mean_square = (F64(proposal.error) / F64(3 * @job.print.sheet.area())).sqrt()
    rows.push([@file_name(:proof(rank)), root_mean_square.to_fixed(2), @names_of(proposal.order)])
  }

  "Closest to the drawing (0 is an exact match, and 255 is black against white):\n"
    + unicode.format_table(rows, [:left, :right])
}

fn Findings.describe_slips(self) -> Text {
  var rows: List<List<Text>> = [["Stencil", "Worst slip", "Gap pixels", "Proof"]]
  for stencil in @best_order() {
    WorstSlip { slip, gap_count } = @gaps.worst_slips[stencil] else continue
    rows.push([
      @job.names[stencil],
      "{slip}",
      gap_count.with_commas(),
      @file_name(:slip(stencil, slip)),
    ])
  }

  unicode.format_table(rows, [:left, :left, :right])
}

fn Findings.describe_overlaps(self) -> Text {
  var rows: List<List<Text>> = [["Stencil", "Extend under", "Pixels", "Map"]]
  for stencil in @best_order() {
    Overlap { marks, under } = @gaps.overlaps[stencil]
    if marks.is_empty() { continue }
    rows.push([
      @job.names[stencil],
      @names_of(@best_order().filter(later => under.has(later))),
      marks.count(mark => mark != 0).with_commas(),
      @file_name(:overlap(stencil)),
    ])
  }

  unicode.format_table(rows, [:left, :left, :right])
}

fn Findings.describe_gaps(self) -> Text {
  trial = "In the best order, slips of up to {@job.slip.with_noun("pixel", "pixels")}"
  if not @gaps.marks.has(1) { return "{trial} open no gaps.\n" }
  "{trial} open gaps (red in {@file_name(:gaps)}):\n{@describe_slips()}\n"
    + "These stencils need more overlap (red in their maps):\n{@describe_overlaps()}"
}

fn Findings.describe_omissions(self) -> Text? {
  count = @omissions.count(mark => mark != 0)
  if count == 0 { return none }
  "No stencil inks {count.with_noun("pixel", "pixels")} that the drawing colors"
    + " (blue in {@file_name(:gaps)}).\n"
}

fn Findings.describe(self) -> Text {
  var sections: List<Text> = [@describe_orders(), @describe_gaps()]
  if @describe_omissions() is some(section) { sections.push(section) }
  sections.join("\n")
}

pub fn Report.new(job: Job, all_piles: [Pile], proof_count: Int) -> Report {
  proposals = search.best_orders(job.print, job.drawing, job.rules, all_piles, proof_count)
  best = proposals.first() else panic("rules with no contradiction permit some order")
  findings = Findings {
    job,
    gaps: gaps.find(job.print, best.order, job.slip),
    omissions: omissions.find(job.print, job.drawing, all_piles),
    proposals,
  }

  pictures = parallel.map(findings.figures(), figure => Output {
    name: findings.file_name(figure),
    contents: png.encode(findings.draw(figure)),
  })

  Report { text: findings.describe(), pictures }
}

// Warns if the stencils that ink some pixel can be printed in more than `limit` orders, since each
// of those takes time and memory.
pub fn crowding_warning(job: Job, all_piles: [Pile], limit: Size) -> Text? {
  pile = try all_piles.first_where(pile => job.rules.among(pile.stencils).permit_more_than(limit))
  (pixel, width) = (pile.runs[0].start, job.print.sheet.width)
  "{pile.stencils.size} stencils overlap at x={pixel % width}, y={pixel / width}"
    + " in over {limit.with_commas()} permitted orders,"
    + " so this may be very slow or run out of memory."
    + " It helps to add sequences, erase registration marks, or adjust a noisy scan's blank level."
}
