// Works out all that the command has to say about a job, in words and in pictures.
import parallel
import unicode
import ./job { Job }
import ./piles { Pile }
import ./png
import ./search { Proposal }

pub data Output { name: Text, contents: List<u8> }
pub data Report { text: Text, pictures: List<Output> }

fn proof_name(rank: Int) -> Text { "proof-{rank + 1}.png" }

fn describe_orders(job: Job, proposals: [Proposal]) -> Text {
  var rows: List<List<Text>> = [["Proof", "Difference", "Order, first ink to last"]]
  for rank, proposal in proposals {
    root_mean_square = (F64(proposal.error) / F64(3 * job.print.sheet.area())).sqrt()
    order = proposal.order.map(stencil => job.names[stencil]).join(", ")
    rows.push([proof_name(rank), root_mean_square.to_fixed(2), order])
  }

  "Closest to the drawing (0 is an exact match, and 255 is black against white):\n"
    + unicode.format_table(rows, [:left, :right])
}

pub fn Report.new(job: Job, all_piles: [Pile], proof_count: Size) -> Report {
  proposals = search.best_orders(job.print, job.drawing, job.rules, all_piles, proof_count)
  proofs = parallel.filled_by(proposals.size, rank => Output {
    name: proof_name(rank),
    contents: png.encode(job.print.proof(proposals[rank].order)),
  })

  Report { text: describe_orders(job, proposals), pictures: proofs }
}
