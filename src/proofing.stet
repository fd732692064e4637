// Finds a job's best orders, and writes their proofs.
import ./bands { Marks, Print }
import ./job { Job }
import ./piles { Survey }
import ./png_writer { Encoder, Template }
import ./scenes { Layer, Scene }
import ./search { Proposal }
import ./slips { Slip }

// The template is the proof of the best order.
pub type Proofs {
  print: read Print,
  pub readonly proposals: List<Proposal>,
  pub readonly omissions: Marks,
  template: Template,
}

// Returns the best orders and the omissions. The survey's memory is then free for the pictures.
fn conclude(job: Job, take survey: Survey, count: Int) -> (List<Proposal>, Marks) {
  proposals = search.best_orders(job.print, job.rules, survey, count)
  (proposals, Marks.of(job.print.sheet, survey.omissions))
}

pub fn Proofs.new(job: Job, take survey: Survey, proof_count: Int) -> Proofs {
  print = job.print
  (proposals, omissions) = conclude(job, survey, proof_count)
  best = proposals.first() else panic("rules with no contradiction permit some order")
  var best_scenes = List<Scene>()
  for band in 0..print.bands.size { best_scenes.push(scenes.of_proof(print, best.order, band)) }
  Proofs { print, template: Template(print.sheet, best_scenes), proposals, omissions }
}

pub fn Proofs.best_order(self) -> [Size] { @proposals[0].order }

pub fn file_name(rank: Int) -> Text { "proof-{rank + 1}.png" }

// Returns a mask for each group of a band, of the cells where two orders layer the inks
// differently.
fn reordered_cells(band: bands.Band, order: [Size], other: [Size]) -> List<u64> {
  var cells = List.filled(band[0].groups.size, u64(0)), positions = List.filled(band.size, 0)
  for position, stencil in other { positions[stencil] = position }
  for position, later in order {
    for earlier in order[..position] {
      if positions[earlier] < positions[later] { continue }
      for number, edit mask in cells {
        both = band[earlier].groups[number].inked & band[later].groups[number].inked
        mask |= both | (both <<% 1)
      }
    }
  }

  cells
}

pub fn Proofs.write<E>(self, rank: Int, add: fn([u8]) fails E) {
  order = @proposals[rank].order
  var encoder = Encoder(@print.sheet, @template.code, add)
  for band, strips in @print.bands {
    changed = reordered_cells(strips, order, @best_order())
    encoder.add_changed_band(@template, scenes.of_proof(@print, order, band), changed, add)
  }
}

pub fn Proofs.write_slip<E>(self, stencil: Size, slip: Slip, add: fn([u8]) fails E) {
  position = @best_order().find(stencil) else panic("an order has every stencil")
  var encoder = Encoder(@print.sheet, @template.code, add)
  for band, strips in @print.bands {
    moved = slip.moved(@print, stencil, band)
    var scene = scenes.of_proof(@print, @best_order(), band)
    scene.layers[position] = Layer { ink: @print.inks[stencil], strip: moved }
    encoder.add_changed_band(@template, scene, moved.differences(strips[stencil]), add)
  }
}
