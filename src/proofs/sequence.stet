// Lemmas about orders, and why rules with no contradiction permit one.
part of sequence

pub proof fn permit_by_turns(rules: Rules, order: [Size]) {
  claim rules.permit(order)
    == (is_order_of(order, rules.earlier.size) and agrees(order, rules.earlier))
}

// Returns a stencil that could be placed next, by going back from one that hasn't been placed.
spec fn first_ready(rules: Rules, order: [Size], count: Int, waiting: Size) -> Size {
  require 0 <= count <= rules.earlier.size, waiting < rules.earlier.size, not order.has(waiting)
  claim result < rules.earlier.size and not order.has(result)
  claim every first in 0..count { order.has(first) or not rules.must_precede(first, result) }

  if count == 0 { return waiting }
  ready = first_ready(rules, order, count - 1, waiting)
  if rules.must_precede(count - 1, ready) and not order.has(count - 1) { count - 1 } else { ready }
}

// Returns the beginning of some permitted order.
spec fn some_order(rules: Rules, size: Int) -> [Size] {
  require 0 <= size <= rules.earlier.size
  claim result.size == size and rules.are_kept_by(result)
  claim every stencil in 0..rules.earlier.size { result.count_of(stencil) <= 1 }

  if size == 0 { return [] }
  start = some_order(rules, size - 1)
  proof has_all_if_long(start, rules.earlier.size)
  waiting = range_list(0, rules.earlier.size).find_where(stencil => not start.has(stencil)) else 0
  start + [first_ready(rules, start, rules.earlier.size, waiting)]
}

pub proof fn has_all_if_long(order: [Size], count: Size) {
  require every stencil in order { stencil < count }
  require every stencil in 0..count { order.count_of(stencil) <= 1 }
  claim order.size <= count
  claim (order.size == count) == every stencil in 0..count { order.has(stencil) }

  size_by_counts(order, count)
  sum_bounds(range_list(0, count), stencil => order.count_of(stencil), 0, 1)
  if every stencil in 0..count { order.has(stencil) } {
    sum_bounds(range_list(0, count), stencil => order.count_of(stencil), 1, 1)
  }
}

proof fn size_by_counts(order: [Size], count: Size) {
  claim range_list(0, count).sum(stencil => order.count_of(stencil))
    == order.count(stencil => stencil < count)
}

// Rules that were accepted permit some order.
pub spec fn Rules.any_order(self) -> [Size] {
  claim @permit(result) and result.size == @earlier.size

  proof has_all_if_long(some_order(self, @earlier.size), @earlier.size)

  some_order(self, @earlier.size)
}

// In an order of all the stencils, a stencil's turn is the only place where it's listed.
pub proof fn turns_are_positions(order: [Size], count: Size) {
  require is_order_of(order, count)
  claim order.size == count
  claim every at, stencil in order { turn_of(order, stencil) == at }
  claim every stencil in 0..count { turn_of(order, stencil) < count }

  has_all_if_long(order, count)
  prove every at, stencil in order { turn_of(order, stencil) == at } by { listed_once(order, at) }
}

pub proof fn listed_once(order: [Size], at: Int) {
  require 0 <= at < order.size, order.count_of(order[at]) <= 1
  claim turn_of(order, order[at]) == at
}

pub proof fn begins_one_more(rules: Rules, order: [Size], stencil: Size) {
  claim rules.begin_with(order + [stencil])
    == (rules.begin_with(order) and rules.may_follow(order, stencil))
}

// A beginning has no stencil twice, and is a permitted order once it has them all.
pub proof fn beginnings(rules: Rules, order: [Size]) {
  claim if rules.permit(order) { rules.begin_with(order) }
  claim if rules.begin_with(order) {
    order.size <= rules.earlier.size and rules.permit(order) == (order.size == rules.earlier.size)
  }

  if rules.permit(order) { turns_are_positions(order, rules.earlier.size) }

  if rules.begin_with(order) { has_all_if_long(order, rules.earlier.size) }
}

pub proof fn begins_once(rules: Rules, order: [Size]) {
  require rules.begin_with(order)
  claim every stencil in 0..rules.earlier.size { order.count_of(stencil) <= 1 }

  if order.last() is some(last) { begins_once(rules, order[..order.size - 1]) }
}

pub proof fn draft_begins(draft: Draft) {
  claim draft.rules.begin_with(draft.order) and draft.order.size <= draft.rules.earlier.size

  prove every at, stencil in draft.order { turn_of(draft.order, stencil) == at } by {
    listed_once(draft.order, at)
  }

  beginnings(draft.rules, draft.order)
}

pub proof fn among_counts(order: [Size], stencils: [Size], count: Int) {
  require are_rising(stencils, count), stencils.size <= Size.max_items()
  claim every member, stencil in stencils {
    among(order, stencils).count_of(member) == order.count_of(stencil)
  }

  if order.last() is some(last) { among_counts(order[..order.size - 1], stencils, count) }
}

pub proof fn among_is_order(order: [Size], stencils: [Size], count: Size) {
  require are_rising(stencils, count), stencils.size <= Size.max_items(), is_order_of(order, count)
  claim is_order_of(among(order, stencils), stencils.size)
    and among(order, stencils).size == stencils.size

  among_counts(order, stencils, count)
  turns_are_positions(among(order, stencils), stencils.size)
}

// What a permitted beginning does with some stencils is permitted by the rules among them.
pub proof fn among_begins(rules: Rules, own: Rules, order: [Size], stencils: [Size]) {
  require stencils.size <= Size.max_items(),
    are_rising(stencils, rules.earlier.size),
    own.are_among(rules, stencils)
  require rules.begin_with(order)
  claim own.begin_with(among(order, stencils))

  if order.last() is some(last) {
    earlier = order[..order.size - 1]
    among_begins(rules, own, earlier, stencils)
    member = turn_of(stencils, last)
    if member < stencils.size {
      among_counts(earlier, stencils, rules.earlier.size)
      prove every at, stencil in stencils {
        among(earlier, stencils).has(at) == earlier.has(stencil)
      }

      prove every before in own.earlier[member] { rules.must_precede(stencils[before], last) }
    }
  }
}

spec fn turn_at(order: [Size], stencils: [Size], member: Int) -> Int {
  turn_of(order, stencils.get(member) else 0)
}

// Members that are sorted by their stencils' turns are in the order's own order.
pub proof fn sorted_is_among(order: [Size], count: Size, stencils: [Size], members: [Size]) {
  require is_order_of(order, count),
    are_rising(stencils, count),
    is_order_of(members, stencils.size)
  require stencils.size <= Size.max_items()
  require every i in 1..members.size {
    turn_of(order, stencils[members[i - 1]]) <= turn_of(order, stencils[members[i]])
  }

  claim members == among(order, stencils)

  turns_are_positions(order, count)
  turns_are_positions(members, stencils.size)
  prove every i in 1..members.size {
    turn_at(order, stencils, members[i - 1]) < turn_at(order, stencils, members[i])
  }

  sorted_so_far(order, stencils, members, order.size, members.size)
}

proof fn sorted_so_far(order: [Size], stencils: [Size], members: [Size], end: Int, count: Int) {
  require stencils.size <= Size.max_items(),
    0 <= end <= order.size,
    0 <= count <= members.size,
    are_rising(stencils, order.size)
  require every at, stencil in order { turn_of(order, stencil) == at }
  require every member in 0..stencils.size { turn_of(members, member) < members.size }
  require every j, member in members {
    member < stencils.size
      and (j < count) == (turn_at(order, stencils, member) < end)
      and every i in 0..j {
        turn_at(order, stencils, members[i]) < turn_at(order, stencils, member)
      }
  }

  decreases end
  claim members[..count] == among(order[..end], stencils)

  if end > 0 {
    member = turn_of(stencils, order[end - 1])
    if member < stencils.size {
      sorted_so_far(order, stencils, members, end - 1, count - 1)
    } else {
      sorted_so_far(order, stencils, members, end - 1, count)
    }
  }
}
