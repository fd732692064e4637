// Writes the proofs of a job's best orders.
part proofs/proofing

import ./bands { Band, Marks, Print, band_rows, group_cells, has_bit }
import ./ink
import ./job { Job }
import ./layering
import ./pens
import ./picture { Color, Picture, Sheet }
import ./piles { Survey, plain_error }
import ./png_writer { Encoder, Template, has_changes, has_pixel }
import ./scenes { Scene }
import ./search { Proposal }
import ./sequence { comes_before, is_order_of }
import ./slips { Slip }

// The template is the proof of the best order.
pub type Proofs {
  pub readonly print: read Print,
  pub readonly proposals: List<Proposal>,
  pub readonly omissions: Marks,
  template: Template,
}
  claim @print.is_whole() and @template.sheet == @print.sheet and @proposals.size > 0
  claim every proposal in @proposals { is_order_of(proposal.order, @print.inks.size) }
  claim every band in 0..@print.bands.size {
    shows_band(@template.rows(band), @print, @proposals[0].order, band)
  }

// Whether each proposal has its true error, and no permitted order is closer than the first.
pub spec fn starts_with_best(proposals: [Proposal], job: Job, survey: Survey) -> Bool {
  proposals.size > 0 and every drawing: Picture {
    if survey.is_of(job.print, drawing) {
      (every proposal in proposals {
        proposal.error == plain_error(job.print, drawing, proposal.order)
      })
        and every order: List<Size> {
          if job.rules.permit(order) {
            proposals[0].error <= plain_error(job.print, drawing, order)
          }
        }
    }
  }
}

// Returns just the omissions. The survey's memory is then free for the pictures.
fn omissions_in(take survey: Survey, sheet: Sheet) -> Marks { Marks.of(sheet, survey.omissions) }

pub fn Proofs.new(job: Job, take survey: Survey, take proposals: List<Proposal>) -> Proofs {
  require job.print.is_whole(), job.rules.stencil_count() == job.print.inks.size
  proved require every proposal in proposals { job.rules.permit(proposal.order) }
  proved require starts_with_best(proposals, job, survey)
  claim identical(result.print, job.print)
  claim every proposal in result.proposals { job.rules.permit(proposal.order) }
  claim starts_with_best(result.proposals, job, old survey)

  print = job.print
  omissions = omissions_in(survey, print.sheet)
  best = proposals.first() else panic("rules with no contradiction permit some order")
  Proofs { print, template: template_of(print, best.order), proposals, omissions }
}

fn template_of(print: Print, order: [Size]) -> Template {
  claim result.sheet == print.sheet
  claim every band in 0..print.bands.size { shows_band(result.rows(band), print, order, band) }

  var band_scenes = List<Scene>()
  for band in 0..print.bands.size {
    invariant band_scenes.size == band
    invariant every done, scene in band_scenes {
      shows_band(scene.rows(bands.band_of(print.sheet, done)), print, order, done)
    }

    band_scenes.push(scenes.of_proof(print, order, band))
  }

  Template(print.sheet, band_scenes)
}

pub fn Proofs.best_order(self) -> [Size] { @proposals[0].order }

pub fn file_name(rank: Int) -> Text { "proof-{rank + 1}.png" }

// Returns a mask for each group of a band, of the cells where two orders layer the inks
// differently, and of those after them.
fn reordered_cells(band: Band, group_count: Size, order: [Size], other: [Size]) -> List<u64> {
  proved require is_order_of(order, band.size) and is_order_of(other, band.size)
  claim result.size == group_count
  claim every a in 0..band.size {
    every b in 0..band.size {
      if comes_before(order, a, b) and comes_before(other, b, a) {
        has_shared(result, band[a], band[b])
      }
    }
  }

  proof sequence.turns_are_positions(order, band.size)
  proof sequence.turns_are_positions(other, band.size)
  var cells = List.filled(group_count, u64(0))
  turns = sequence.turns_in(other)
  for position, later in order {
    for at, earlier in order[..position] {
      invariant every j in 0..position + 1 {
        every i in 0..if j < position { j } else { at } {
          turns[order[i]] < turns[order[j]] or has_shared(cells, band[order[i]], band[order[j]])
        }
      }

      if turns[earlier] >= turns[later] { add_shared(edit cells, band[earlier], band[later]) }
    }
  }

  cells
}

fn add_shared(edit cells: [u64], one: bands.Strip, other: bands.Strip) {
  claim has_shared(cells, one, other)
  claim every number, mask in cells {
    every bit in 0..group_cells { has_bit(mask, bit) or not has_bit((old cells)[number], bit) }
  }

  for number, edit mask in cells {
    mask = with_next(mask, one.groups[number].inked & other.groups[number].inked)
  }
}

// Adds some cells to a mask, and the one after each.
inline fn with_next(mask: u64, cells: u64) -> u64 {
  claim every bit in 0..group_cells {
    has_bit(result, bit)
      == (has_bit(mask, bit) or has_bit(cells, bit) or (bit > 0 and has_bit(cells, bit - 1)))
  }

  mask | cells | (cells <<% 1)
}

// The pixels that a file was written with, row by row. They're only there for claims.
pub type Written = ProofOnly<List<List<Color>>>

pub fn Proofs.write<E>(self, rank: Int, add: fn([u8]) fails E) -> Written {
  require 0 <= rank < @proposals.size
  spec sheet = @print.sheet
  spec proposed = @proposals[rank].order
  claim if succeeds {
    result.size == sheet.height and every row in result { row.size == sheet.width }
  }

  // A proof matches the plain version, from edge to edge.
  claim if succeeds {
    every y, row in result {
      every x, color in row { color == @print.plain_color(proposed, x, y) }
    }
  }

  // Uninked pixels keep the exact paper color.
  claim if succeeds {
    every y, row in result {
      every x, color in row {
        if @print.is_bare(x, y) { color == @print.paper }
      }
    }
  }

  order = @proposals[rank].order
  var encoder = Encoder(@print.sheet, @template.code, add)
  for band, strips in @print.bands {
    invariant is_at(encoder, @template, band)
    invariant every y, row in encoder.rows {
      row.size == sheet.width and every x, color in row { color == @print.plain_color(order, x, y) }
    }

    scene = scenes.of_proof(@print, order, band)
    changed = reordered_cells(strips, bands.group_count(@print.sheet, band), order, @best_order())
    proof reordered_are_enough(
      @print,
      band,
      order,
      @proposals[0].order,
      changed,
      scene.rows(bands.band_of(sheet, band)),
      @template.rows(band),
    )
    encoder.add_changed_band(@template, scene, changed, add)
  }

  encoder.rows
}

// The plain version of one pixel of a proof in which one stencil has slipped.
pub spec fn slipped_color(
  print: Print,
  order: [Size],
  moved: Size,
  slip: Slip,
  x: Int,
  y: Int,
) -> Color {
  ink.plainly_laid(print.paper, slipped_dabs(print, order, moved, slip, x, y))
}

pub spec fn slipped_dabs(
  print: Print,
  order: [Size],
  moved: Size,
  slip: Slip,
  x: Int,
  y: Int,
) -> [ink.Dab] {
  order.map(stencil => {
    if stencil == moved {
      print.dab(stencil, x - slip.right, y - slip.down)
    } else {
      print.dab(stencil, x, y)
    }
  })
}

pub fn Proofs.write_slip<E>(self, stencil: Size, slip: Slip, add: fn([u8]) fails E) -> Written {
  spec sheet = @print.sheet
  spec best = @proposals[0].order
  claim if succeeds {
    result.size == sheet.height and every row in result { row.size == sheet.width }
  }

  // So does the proof of a slip.
  claim if succeeds {
    every y, row in result {
      every x, color in row { color == slipped_color(@print, best, stencil, slip, x, y) }
    }
  }

  var encoder = Encoder(@print.sheet, @template.code, add)
  for band, strips in @print.bands {
    invariant is_at(encoder, @template, band)
    invariant every y, row in encoder.rows {
      row.size == sheet.width
        and every x, color in row { color == slipped_color(@print, best, stencil, slip, x, y) }
    }

    moved = slip.moved(@print, stencil, band)
    scene = scenes.of_proof_with(@print, @best_order(), band, stencil, moved)
    proof shows_slip(scene, @print, best, stencil, slip, band, moved)
    changed = moved.differences(strips[stencil])
    proof differences_are_enough(
      @print,
      band,
      best,
      stencil,
      slip,
      moved,
      changed,
      scene.rows(bands.band_of(sheet, band)),
      @template.rows(band),
    )
    encoder.add_changed_band(@template, scene, changed, add)
  }

  encoder.rows
}
