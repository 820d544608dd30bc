// Lemmas for halve_groups.stet, and the definitions that only its proofs use.

part of halve_groups

// Whether each waiting state has just the items outside its groups, once those from `oldest` on get
// the `owed` ones. Its groups go from the next end to its own, and the last one's go from `first`.
spec fn are_waiting<Item, State: Copy>(
  states: [State],
  ends: [Int],
  first: Int,
  oldest: Int,
  owed: [Item],
  items: [Item],
  members: Sets,
  empty: State,
  add: fn(edit State, Item),
) -> Bool {
  ends.size <= states.size and every k, end in ends {
    identical(
      if k < oldest { states[k] } else { after_adding(states[k], owed, add) },
      state_without(members.between(ends.get(k + 1) else first, end), items, empty, add),
    )
  }
}

// Whether the ends fall from `count` to somewhere above `first`.
spec fn are_ends(ends: [Int], first: Int, count: Int) -> Bool {
  (ends.first() else first) == count
    and 0 <= first
    and every k, end in ends { (ends.get(k + 1) else first) < end <= count }
}

// After a cut, the states that were waiting are owed just the left side, and so is the right
// side's.
proof fn keep_waiting<Item, State: Copy>(
  before: [State],
  after: [State],
  ends: [Int],
  oldest: Int,
  first: Int,
  middle: Int,
  end: Int,
  items: [Item],
  members: Sets,
  empty: State,
  add: fn(edit State, Item),
) {
  require members.divide(items.size),
    0 <= first <= middle <= end <= members.count(),
    ignores_order(add)

  last = ends.size
  left = picked(items, members.between(first, middle))
  right = picked(items, members.between(middle, end))

  require 0 <= oldest <= last, before.size == last + 1, after.size == last + 2
  require are_waiting(
    before,
    ends,
    end,
    oldest,
    picked(items, members.between(first, end)),
    items,
    members,
    empty,
    add,
  )
  require identical(after[..oldest], before[..oldest]),
    have_added(after[oldest..last], before[oldest..last], right, add)
  require identical(after[last], state_without(members.between(first, end), items, empty, add))

  claim are_waiting(after, ends + [end], middle, oldest, left, items, members, empty, add)

  cut_in_two(first, middle, end, items, members, empty, add)
  prove every k in oldest..last {
    identical(after_adding(after[k], left, add), after_adding(before[k], left + right, add))
  } by {
    folding.add_later(before[k], [], left, right, add)
  }
}

// A state for the groups `first..end` becomes either side's by getting the other side's items.
proof fn cut_in_two<Item, State: Copy>(
  first: Int,
  middle: Int,
  end: Int,
  items: [Item],
  members: Sets,
  empty: State,
  add: fn(edit State, Item),
) {
  require members.divide(items.size),
    0 <= first <= middle <= end <= members.count(),
    ignores_order(add)

  both = members.between(first, end)
  left = members.between(first, middle)
  right = members.between(middle, end)
  claim identical(
    after_adding(state_without(both, items, empty, add), picked(items, right), add),
    state_without(left, items, empty, add),
  )
  claim identical(
    after_adding(state_without(both, items, empty, add), picked(items, left), add),
    state_without(right, items, empty, add),
  )
  claim identical(picked(items, both), picked(items, left) + picked(items, right))

  positions.once_means_no_repeats(members.slots(), items.size)
  positions.restore_all(both, 0, left.size, items, empty, add)
  positions.restore_all(both, left.size, both.size, items, empty, add)
}

proof fn add_twice<Item, State: Copy>(
  first: [State],
  second: [State],
  third: [State],
  items: [Item],
  split: Int,
  add: fn(edit State, Item),
) {
  require 0 <= split <= items.size
  require have_added(second, first, items[..split], add),
    have_added(third, second, items[split..], add)
  claim have_added(third, first, items, add)

  prove every state in first {
    identical(
      after_adding(state, items, add),
      after_adding(after_adding(state, items[..split], add), items[split..], add),
    )
  }
}
