// Which printing orders are permitted.

// For each stencil, `earlier` has all that must be printed before it, even if only by way of
// others.
pub type Rules { pub readonly earlier: List<Set<Size>> }

// The sequences require this stencil to be printed before itself.
pub data Contradiction { stencil: Size }

// Each sequence lists stencils that have to come in that order, perhaps with others between them.
pub fn Rules.new(stencil_count: Size, sequences: [List<Size>]) -> Rules {
  claim if succeeds { result.stencil_count() == stencil_count }
  claim if succeeds {
    every sequence in sequences {
      every step in 1..sequence.size { result.must_precede(sequence[step - 1], sequence[step]) }
    }
  }

  var earlier = List.filled(stencil_count, Set<Size>())
  for sequence in sequences {
    for step in 1..sequence.size { earlier[sequence[step]].add(sequence[step - 1]) }
  }

  for middle in 0..stencil_count {
    inherited = copy earlier[middle]
    for edit before in earlier {
      if before.has(middle) { before.add_all(inherited) }
    }
  }

  for stencil, before in earlier {
    if before.has(stencil) { fail Contradiction { stencil } }
  }

  Rules { earlier }
}

pub fn Rules.none_for(stencil_count: Size) -> Rules {
  Rules { earlier: List.filled(stencil_count, Set<Size>()) }
}

pub fn Rules.stencil_count(self) -> Size { @earlier.size }

pub fn Rules.must_precede(self, first: Size, second: Size) -> Bool {
  second < @earlier.size and @earlier[second].has(first)
}

// Returns the rules for just these stencils, which it numbers by their positions in `stencils`.
pub fn Rules.among(self, stencils: [Size]) -> Rules {
  var earlier = List.filled(stencils.size, Set<Size>())
  for position, second in stencils {
    for other, first in stencils {
      if @must_precede(first, second) { earlier[position].add(other) }
    }
  }

  Rules { earlier }
}

spec fn Rules.are_kept_by(self, order: [Size]) -> Bool {
  every at, stencil in order {
    stencil < @earlier.size and every before in @earlier[stencil] { order[..at].has(before) }
  }
}

// Whether `order` uses each stencil exactly once, and after all that have to come before it.
pub spec fn Rules.permit(self, order: [Size]) -> Bool {
  @are_kept_by(order) and every stencil in 0..@earlier.size { order.count_of(stencil) == 1 }
}

// The beginning of a permitted order.
pub type Draft {
  pub readonly rules: Rules,
  pub readonly order: List<Size>,
  pub readonly is_placed: List<Bool>,
}
  claim @is_placed.size == @rules.earlier.size
  claim every stencil, is_placed in @is_placed { @order.count_of(stencil) == Int(is_placed) }
  claim @rules.are_kept_by(@order)

pub fn Draft.new(take rules: Rules) -> Draft {
  Draft { is_placed: List.filled(rules.stencil_count(), false), order: [], rules }
}

pub fn Draft.is_complete(self) -> Bool {
  claim result == @rules.permit(@order)

  @is_placed.all(is_placed => is_placed)
}

pub fn Draft.can_place(self, stencil: Size) -> Bool {
  not @is_placed[stencil] and @rules.earlier[stencil].all(before => @is_placed[before])
}

pub fn Draft.place(edit self, stencil: Size) {
  require @can_place(stencil)

  @order.push(stencil)
  @is_placed[stencil] = true
}

// Takes back the stencil that was placed last.
pub fn Draft.undo(edit self) {
  stencil = @order.pop() else panic("nothing has been placed")
  @is_placed[stencil] = false
}

// Counts the ways to finish the draft, but stops once there are more than `limit`.
fn Draft.count_orders(edit self, limit: Int) -> Int {
  if @is_complete() { return 1 }
  var count = 0
  for stencil in 0..@rules.stencil_count() {
    if count > limit { break }
    if not @can_place(stencil) { continue }
    @place(stencil)
    count += @count_orders(limit - count)
    @undo()
  }

  count
}

pub fn Rules.permit_more_than(self, limit: Size) -> Bool {
  // A stencil that no rule names can go anywhere among those that are left, so it only multiplies
  // their orders.
  var named = List<Size>(), left = @stencil_count(), most = limit
  for stencil, before in @earlier {
    if before.is_empty() and not @earlier.any(others => others.has(stencil)) {
      most /= left
      left -= 1
    } else {
      named.push(stencil)
    }
  }

  var draft = Draft(@among(named))
  draft.count_orders(most) > most
}
