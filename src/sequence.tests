import random
import ./plain
import ./samples

fn completions(edit draft: Draft) -> List<List<Size>> {
  if draft.is_complete() { return [draft.order] }
  var orders = List<List<Size>>()
  for stencil in 0..draft.rules.stencil_count() {
    if not draft.can_place(stencil) { continue }
    draft.place(stencil)
    orders.append(completions(edit draft))
    draft.undo()
  }

  orders
}

test "drafts reach exactly the permitted orders" (seed: u32) {
  var rng = random.new(seed)
  stencil_count = 1 + rng.below(5)
  sequences = samples.any_sequences(edit rng, stencil_count)
  expected = plain.permitted_orders(stencil_count, sequences)
  if expected.is_empty() {
    expect Rules(stencil_count, sequences) fails Contradiction { .. }
  } else {
    var draft = Draft(Rules(stencil_count, sequences))
    expect completions(edit draft) == expected
  }
}

test "sequences that lead in a circle are refused" {
  expect Rules(2, [[1, 1]]) fails Contradiction { stencil: 1 }
  expect Rules(4, [[0, 1, 2], [2, 3], [3, 1]]) fails Contradiction { stencil: 1 }
}

test "a rule still holds when the stencil that linked its ends is left out" {
  var draft = Draft(Rules(4, [[3, 2], [2, 0]]).among([0, 3]))
  expect completions(edit draft) == [[1, 0]]
}

test "orders are counted only as far as the limit" {
  expect Rules(4, [[0, 1]]).permit_more_than(11)
  expect not Rules(4, [[0, 1]]).permit_more_than(12)
  expect Rules(30, []).permit_more_than(100)
}
