// Which printing orders are permitted.
part proofs/sequence

// For each stencil, `earlier` has all that must be printed before it, even if only by way of
// others.
pub type Rules { pub readonly earlier: List<Set<Size>> }
  claim is_closed(@earlier, @earlier.size)
  claim every stencil, before in @earlier { not before.has(stencil) }
  claim every before in @earlier {
    every stencil in before { stencil < @earlier.size }
  }

// Whether each stencil has inherited the rules of those before it, among the first `count`.
spec fn is_closed(earlier: [Set<Size>], count: Int) -> Bool {
  every before in earlier {
    every middle in 0..min(count, earlier.size) {
      if before.has(middle) {
        every first in earlier[middle] { before.has(first) }
      }
    }
  }
}

// The sequences require this stencil to be printed before itself.
pub data Contradiction { stencil: Size }

// Whether `order` has `first` somewhere before the first `second`.
pub spec fn comes_before(order: [Size], first: Int, second: Int) -> Bool {
  turn_of(order, first) < turn_of(order, second)
}

// When a stencil is first printed, or the order's size if it never is.
pub spec fn turn_of(order: [Size], stencil: Int) -> Int {
  claim 0 <= result <= order.size
  claim result == order.size or order[result] == stencil
  claim every at in 0..result { order[at] != stencil }

  order.find_where(other => other == stencil) else order.size
}

// Whether `order` uses each of so many stencils exactly once, and no others.
pub spec fn is_order_of(order: [Size], count: Int) -> Bool {
  (every stencil in order { stencil < count })
    and every stencil in 0..count { order.count_of(stencil) == 1 }
}

// Returns so many stencils, in the order that they're listed.
pub fn first_order(count: Size) -> List<Size> {
  claim is_order_of(result, count)

  var order = List<Size>()
  for stencil in 0..count { order.push(stencil) }

  order
}

// Returns when each stencil is printed, in an order of them all.
pub fn turns_in(order: [Size]) -> List<Size> {
  proved require is_order_of(order, order.size)
  claim result.size == order.size
    and every stencil, turn in result { turn == turn_of(order, stencil) }

  proof turns_are_positions(order, order.size)
  var turns: List<Size> = List.filled(order.size, 0)
  for position, stencil in order {
    invariant turns.size == order.size and every at in 0..position { turns[order[at]] == at }

    turns[stencil] = position
  }

  turns
}

// The printer's own rule, which is all that `Rules` may stand for.
pub spec fn follows(order: [Size], sequences: [List<Size>]) -> Bool {
  every sequence in sequences {
    every step in 1..sequence.size { comes_before(order, sequence[step - 1], sequence[step]) }
  }
}

spec fn agrees(order: [Size], earlier: [Set<Size>]) -> Bool {
  every second, before in earlier {
    every first in before { comes_before(order, first, second) }
  }
}

spec fn has_steps(earlier: [Set<Size>], sequence: [Size]) -> Bool {
  every step in 1..sequence.size {
    sequence[step] < earlier.size and earlier[sequence[step]].has(sequence[step - 1])
  }
}

// Each sequence lists stencils that have to come in that order, perhaps with others between them.
pub fn Rules.new(stencil_count: Size, sequences: [List<Size>]) -> Rules {
  require every sequence in sequences {
    every stencil in sequence { stencil < stencil_count }
  }

  claim if succeeds { result.stencil_count() == stencil_count }
  claim if succeeds {
    every sequence in sequences {
      every step in 1..sequence.size { result.must_precede(sequence[step - 1], sequence[step]) }
    }
  }

  // It permits just the orders that follow the sequences, so it adds no rule of its own.
  claim if succeeds {
    every order: List<Size> {
      result.permit(order) == (is_order_of(order, stencil_count) and follows(order, sequences))
    }
  }

  // It refuses only sequences that no order can follow.
  claim if fails {
    every order: List<Size> { not follows(order, sequences) }
  }

  var earlier = List.filled(stencil_count, Set<Size>())
  for done, sequence in sequences {
    invariant every listed in sequences[..done] { has_steps(earlier, listed) }
    invariant every order: List<Size> {
      if follows(order, sequences) { agrees(order, earlier) }
    }

    for step in 1..sequence.size {
      invariant every listed in sequences[..done] { has_steps(earlier, listed) }
      invariant every at in 1..step { earlier[sequence[at]].has(sequence[at - 1]) }
      invariant every order: List<Size> {
        if follows(order, sequences) { agrees(order, earlier) }
      }

      earlier[sequence[step]].add(sequence[step - 1])
    }
  }

  for middle in 0..stencil_count {
    invariant is_closed(earlier, middle)
    invariant every listed in sequences { has_steps(earlier, listed) }
    invariant every order: List<Size> {
      if follows(order, sequences) { agrees(order, earlier) }
    }

    inherit(edit earlier, middle)
  }

  for stencil, before in earlier {
    if before.has(stencil) { fail Contradiction { stencil } }
  }

  rules = Rules { earlier }
  prove every order: List<Size> {
    rules.permit(order) == (is_order_of(order, stencil_count) and agrees(order, rules.earlier))
  } by {
    permit_by_turns(rules, order)
  }

  rules
}

// Passes a stencil's rules on to all that have to come after it.
fn inherit(edit earlier: [Set<Size>], middle: Size) {
  require middle < earlier.size
  claim every second, before in earlier {
    every first: Size {
      before.has(first)
        == ((old earlier)[second].has(first)
          or ((old earlier)[second].has(middle) and (old earlier)[middle].has(first)))
    }
  }

  inherited = copy earlier[middle]
  for edit before in earlier {
    if before.has(middle) { before.add_all(inherited) }
  }
}

pub fn Rules.none_for(stencil_count: Size) -> Rules {
  Rules { earlier: List.filled(stencil_count, Set<Size>()) }
}

pub fn Rules.stencil_count(self) -> Size { @earlier.size }

pub fn Rules.must_precede(self, first: Size, second: Size) -> Bool {
  second < @earlier.size and @earlier[second].has(first)
}

// Whether some stencils are listed in rising order, and are all below `count`.
pub spec fn are_rising(stencils: [Size], count: Int) -> Bool {
  every j, later in stencils {
    later < count and every i in 0..j { stencils[i] < later }
  }
}

// What an order does with just these stencils, which it numbers by their positions in `stencils`.
//
// A proof's lists can be any length, but a position has to fit in a Size. So this, and each proof
// that uses it, asks for a list that a program could hold. That's no limit on a job.
pub spec fn among(order: [Size], stencils: [Size]) -> [Size] {
  require stencils.size <= Size.max_items()
  claim every member in result { member < stencils.size }

  last = order.last() else return []
  before = among(order[..order.size - 1], stencils)
  member = turn_of(stencils, last)
  if member < stencils.size { before + [Size(member)] } else { before }
}

pub spec fn Rules.are_among(self, all: Rules, stencils: [Size]) -> Bool {
  @earlier.size == stencils.size and every a, first in stencils {
    every b, second in stencils { @must_precede(a, b) == all.must_precede(first, second) }
  }
}

// Returns the rules for just these stencils, which it numbers by their positions in `stencils`.
pub fn Rules.among(self, stencils: [Size]) -> Rules {
  // It keeps every rule between two of them, and adds none.
  claim result.are_among(self, stencils)

  var earlier = List.filled(stencils.size, Set<Size>())
  for position, second in stencils {
    invariant every b, before in earlier {
      every a: Size {
        before.has(a)
          == (b < position and a < stencils.size and @must_precede(stencils[a], stencils[b]))
      }
    }

    earlier[position] = @earlier_among(stencils, second)
  }

  Rules { earlier }
}

fn Rules.earlier_among(self, stencils: [Size], second: Size) -> Set<Size> {
  claim every a: Size {
    result.has(a) == (a < stencils.size and @must_precede(stencils[a], second))
  }

  var before = Set<Size>()
  for position, first in stencils {
    if @must_precede(first, second) { before.add(position) }
  }

  before
}

spec fn Rules.are_kept_by(self, order: [Size]) -> Bool {
  every at, stencil in order {
    stencil < @earlier.size and every before in @earlier[stencil] { order[..at].has(before) }
  }
}

// Whether `order` uses each stencil exactly once, and after all that have to come before it.
pub spec fn Rules.permit(self, order: [Size]) -> Bool {
  @are_kept_by(order) and every stencil in 0..@earlier.size { order.count_of(stencil) == 1 }
}

// Whether a stencil may be printed next, after those in `order`.
pub spec fn Rules.may_follow(self, order: [Size], stencil: Int) -> Bool {
  0 <= stencil < @earlier.size
    and not order.has(stencil)
    and every before in @earlier[stencil] { order.has(before) }
}

// Whether `order` is the beginning of a permitted one.
pub spec fn Rules.begin_with(self, order: [Size]) -> Bool {
  every at, stencil in order { @may_follow(order[..at], stencil) }
}

// The beginning of a permitted order.
pub type Draft {
  pub readonly rules: Rules,
  pub readonly order: List<Size>,
  pub readonly is_placed: List<Bool>,
}
  claim @is_placed.size == @rules.earlier.size
  claim every stencil, is_placed in @is_placed { @order.count_of(stencil) == Int(is_placed) }
  claim @rules.are_kept_by(@order)

pub fn Draft.new(take rules: Rules) -> Draft {
  Draft { is_placed: List.filled(rules.stencil_count(), false), order: [], rules }
}

pub fn Draft.is_complete(self) -> Bool {
  claim result == @rules.permit(@order)

  @is_placed.all(is_placed => is_placed)
}

pub fn Draft.can_place(self, stencil: Size) -> Bool {
  claim result == @rules.may_follow(@order, stencil)

  not @is_placed[stencil] and @rules.earlier[stencil].all(before => @is_placed[before])
}

pub fn Draft.place(edit self, stencil: Size) {
  require @can_place(stencil)

  @order.push(stencil)
  @is_placed[stencil] = true
}

// Takes back the stencil that was placed last.
pub fn Draft.undo(edit self) {
  stencil = @order.pop() else panic("nothing has been placed")
  @is_placed[stencil] = false
}

// Counts the ways to finish the draft, but stops once there are more than `limit`.
fn Draft.count_orders(edit self, limit: Int) -> Int {
  if @is_complete() { return 1 }
  var count = 0
  for stencil in 0..@rules.stencil_count() {
    if count > limit { break }
    if not @can_place(stencil) { continue }
    @place(stencil)
    count += @count_orders(limit - count)
    @undo()
  }

  count
}

pub fn Rules.permit_more_than(self, limit: Size) -> Bool {
  // A stencil that no rule names can go anywhere among those that are left, so it only multiplies
  // their orders.
  var named = List<Size>(), left = @stencil_count(), most = limit
  for stencil, before in @earlier {
    if before.is_empty() and not @earlier.any(others => others.has(stencil)) {
      most /= left
      left -= 1
    } else {
      named.push(stencil)
    }
  }

  var draft = Draft(@among(named))
  draft.count_orders(most) > most
}
