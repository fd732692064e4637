// Works out all that the command has to say about a job, in words and in pictures.
import unicode
import ./bands { Marks, Print }
import ./coats
import ./deflate
import ./gaps { Gaps, Overlap, WorstSlip }
import ./job { Job }
import ./maps
import ./omissions
import ./picture { Color }
import ./png_writer { Encoder }
import ./proofing { Proofs, Written }
import ./scenes { Scene }
import ./slips { Slip }

// A report of any kind that has pictures.
pub trait Illustrated {
  type Figure
  file_name(self, figure: Self.Figure) -> Text

  // Passes a figure's PNG file to `add`, a piece at a time.
  write<E>(self, figure: Self.Figure, add: fn([u8]) fails E) fails E
}

pub type Report {
  pub readonly job: read Job,
  print: read Print,
  proofs: read Proofs,
  pub readonly gaps: Gaps,
}
  claim identical(@proofs.print, @job.print)

// The pictures that a report can have.
pub type Figure = proof(rank: Int) | gaps | slip(stencil: Size, slip: Slip) | overlap(stencil: Size)

pub fn Report.best_order(self) -> [Size] { @proofs.best_order() }

pub Report is Illustrated {
  fn file_name(self, figure: Figure) -> Text {
    match figure {
      :proof(rank) => proofing.file_name(rank)
      :gaps => "gaps.png"
      :slip(stencil, _) => "slip-{@job.file_stem(stencil)}.png"
      :overlap(stencil) => "overlap-{@job.file_stem(stencil)}.png"
    }
  }

  fn write<E>(self, figure: Figure, add: fn([u8]) fails E) {
    match figure {
      :proof(rank) => _ = @proofs.write(rank, add)
      :gaps => _ = @write_map(:gaps, add)
      :slip(stencil, slip) => _ = @proofs.write_slip(stencil, slip, add)
      :overlap(stencil) => _ = @write_map(:stencil(stencil, @gaps.overlaps[stencil].marks), add)
    }
  }
}

// Lists all but the best proof. The slowest to draw comes first, and then the largest, to
// keep both the cores and the disk busy.
pub fn Report.later_figures(self) -> List<Figure> {
  var figures: List<Figure> = [:gaps]
  for rank in 1..@proofs.proposals.size { figures.push(:proof(rank)) }
  for stencil in @best_order() {
    if @gaps.worst_slips[stencil] is some(worst) { figures.push(:slip(stencil, worst.slip)) }
  }

  for stencil in reverse @best_order() {
    if not @gaps.overlaps[stencil].under.is_empty() { figures.push(:overlap(stencil)) }
  }

  figures
}

spec fn Report.gap_color(self, x: Size, y: Size) -> Color {
  sheet = @print.sheet
  printed = @print.plain_color(@proofs.proposals[0].order, x, y)
  maps.gap_color(printed, @gaps.marks.has(sheet, x, y), @proofs.omissions.has(sheet, x, y))
}

// A map shows either the gaps in the best proof, or one stencil with some pixels in red.
pub type Subject = gaps | stencil(stencil: Size, marks: read Marks)

// A scene borrows the strips of its marks, so it's passed to `show` while they last.
inline fn Report.show_map<E>(self, subject: Subject, band: Size, show: fn(Scene) fails E) {
  match subject {
    :gaps => {
      (opened, omitted) =
        (@gaps.marks.strip(@print.sheet, band), @proofs.omissions.strip(@print.sheet, band))
      show(maps.of_gaps(scenes.of_proof(@print, @best_order(), band), opened, omitted))
    }
    :stencil(stencil, marks) =>
      show(maps.of_overlap(@print.bands[band][stencil], marks.strip(@print.sheet, band)))
  }
}

// It goes over the map twice: to choose a code for the file, and then to write it.
pub fn Report.write_map<E>(self, subject: Subject, add: fn([u8]) fails E) -> Written {
  spec sheet = @print.sheet
  require @print.is_whole()

  // The map shows the gaps that were found, and no others.
  claim if succeeds and subject is :gaps {
    result.size == sheet.height and every y, row in result {
      row.size == sheet.width and every x, color in row { color == @gap_color(x, y) }
    }
  }

  var tally = deflate.Tally()
  for band in 0..@print.bands.size {
    @show_map(subject, band, map => png_writer.sample(@print.sheet, band, map, edit tally))
  }

  // A stencil's map prints at the same size as its scan.
  resolution = if subject is :stencil(stencil, _) { @job.resolutions[stencil] } else { none }
  code = deflate.Code(tally)
  var encoder = Encoder(@print.sheet, code, add, resolution)
  for band in 0..@print.bands.size {
    invariant encoder.sheet == sheet
      and encoder.band == band
      and encoder.rows.size == min(band * bands.band_rows, sheet.height)

    @show_map(subject, band, map => {
      prove if subject is :gaps {
        every y in 0..bands.row_count(sheet, band) {
          every x in 0..sheet.width {
            map.color(sheet.width, x, y) == @gap_color(x, band * bands.band_rows + y)
          }
        }
      }

      encoder.add_band(map, add)
    })
  }

  encoder.rows
}

fn Report.names_of(self, stencils: [Size]) -> Text {
  stencils.map(stencil => @job.names[stencil]).join(", ")
}

// Returns how far a proof is from the drawing, as a root mean square.
pub fn Report.difference(self, rank: Int) -> Text {
  (F64(@proofs.proposals[rank].error) / F64(3 * @print.sheet.area())).sqrt().to_fixed(2)
}

pub fn Report.gap_count(self) -> Int { @gaps.marks.count() }

fn Report.describe_orders(self) -> Text {
  var rows: List<List<Text>> = [["Proof", "Difference", "Order, first ink to last"]]
  for rank, proposal in @proofs.proposals {
    rows.push([@file_name(:proof(rank)), @difference(rank), @names_of(proposal.order)])
  }

  "Closest to the drawing (0 is an exact match, and 255 is black against white):\n"
    + unicode.format_table(rows, [:left, :right])
}

fn Report.describe_slips(self) -> Text {
  var rows: List<List<Text>> = [["Stencil", "Worst slip", "Gap pixels", "Proof"]]
  for stencil in @best_order() {
    WorstSlip { slip, gap_count } = @gaps.worst_slips[stencil] else continue
    rows.push([
      @job.names[stencil],
      "{slip}",
      gap_count.with_commas(),
      @file_name(:slip(stencil, slip)),
    ])
  }

  unicode.format_table(rows, [:left, :left, :right])
}

fn Report.describe_overlaps(self) -> Text {
  var rows: List<List<Text>> = [["Stencil", "Extend under", "Pixels", "Map"]]
  for stencil in @best_order() {
    Overlap { marks, under } = @gaps.overlaps[stencil]
    if under.is_empty() { continue }
    rows.push([
      @job.names[stencil],
      @names_of(@best_order().filter(later => under.has(later))),
      marks.count().with_commas(),
      @file_name(:overlap(stencil)),
    ])
  }

  unicode.format_table(rows, [:left, :left, :right])
}

fn Report.describe_gaps(self) -> Text {
  trial = "In the best order, slips of up to {@job.slip.with_noun("pixel", "pixels")}"
  if @gap_count() == 0 { return "{trial} open no gaps.\n" }
  "{trial} open gaps (red in {@file_name(:gaps)}):\n{@describe_slips()}\n"
    + "These stencils need more overlap (red in their maps):\n{@describe_overlaps()}"
}

fn Report.describe_coats(self) -> Text? {
  found = coats.find(@print)
  if found.is_empty() { return none }
  "Gaps may be hidden by these stencils, which cover nearly all of the print: {@names_of(found)}\n"
}

fn Report.describe_omissions(self) -> Text? {
  count = @proofs.omissions.count()
  if count == 0 { return none }
  "There's little or no ink on {count.with_noun("pixel", "pixels")} that the drawing colors"
    + " (blue in {@file_name(:gaps)}).\n"
}

fn Report.describe_pale_inks(self) -> Text? {
  var pale = List<Size>()
  for stencil, of in @print.inks {
    if omissions.is_pale(of, @print.paper, @job.contrast) { pale.push(stencil) }
  }

  if pale.is_empty() { return none }
  "Bare seams may go unmarked in these pale inks (try a lower \"contrast\"): {@names_of(pale)}\n"
}

// The sections on the orders, and on the gaps that slips would open.
pub fn Report.opening_sections(self) -> List<Text> {
  var sections: List<Text> = [@describe_orders(), @describe_gaps()]
  if @describe_coats() is some(section) { sections.push(section) }
  sections
}

// Those on seams that are bare before anything slips.
pub fn Report.closing_sections(self) -> List<Text> {
  var sections = List<Text>()
  if @describe_omissions() is some(section) { sections.push(section) }
  if @describe_pale_inks() is some(section) { sections.push(section) }
  sections
}

pub fn Report.describe(self) -> Text { (@opening_sections() + @closing_sections()).join("\n") }

pub fn Report.new(job: Job, proofs: Proofs, take found: Gaps) -> Report {
  proved require identical(proofs.print, job.print)

  Report { job, print: job.print, proofs, gaps: found }
}
