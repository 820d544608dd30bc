// Folds the items that each group leaves, in any order.

part proofs/halve_groups

import ./folding { after_adding, ignores_order }
import ./positions { picked, state_without }
import ./rows { have_added }
import ./sets { Sets, are_answers }

// Returns the answer without each group, by repeated halving. Each half goes on from its own copy
// of the state, which gets the other half's items.
//
// Fetching an item often costs more than adding it. So a right half's state waits while the left
// half is worked through, and gets that half's items as they're fetched for it.
internal fn fold_any_order<Item, State: Copy, Answer: Copy + Owned, E>(
  items: [Item],
  members: Sets,
  empty: State,
  add: fn(edit State, Item) fails E,
  answer_for: fn(Size, take State) -> Answer fails E,
) -> List<Answer> fails E {
  proved require members.divide(items.size)
  claim if succeeds { result.size == members.count() }
  claim if succeeds and ignores_order(add) {
    are_answers(result, items, members, empty, add, answer_for)
  }

  if members.count() == 0 { return [] }
  proof positions.nothing_remains(items, members.between(0, members.count()))

  // The last state is for the groups from the next unanswered one to the last end, the one before
  // it is for those from there to the end before that, and so on.
  var states: List<State> = [empty], ends: List<Int> = [members.count()], without = List<Answer>()
  without.reserve_exact(members.count())
  while without.size < members.count() {
    invariant states.size == ends.size and ends.all(end => 0 < end <= members.count())

    // `are_ends` says this too, but a caller's check can't use that to remove a guard.
    invariant if ends.size > 0 {
      ends[0] == members.count()
    } else {
      without.size == members.count()
    }

    invariant are_ends(ends, without.size, members.count())
    invariant if ignores_order(add) {
      are_answers(without, items, members, empty, add, answer_for)
        and are_waiting(states, ends, without.size, ends.size, [], items, members, empty, add)
    }

    (first, oldest) = (without.size, states.size - 1)
    var end = ends.remove(ends.size - 1)
    while end - first > 1 {
      spec own = members.between(first, end)

      invariant states.size == ends.size + 1 and oldest <= ends.size
      invariant if ends.size > 0 { ends[0] == members.count() } else { end == members.count() }

      // This is for a caller's check too.
      invariant first < end <= members.count() and ends.all(other => 0 < other <= members.count())
      invariant are_ends(ends, end, members.count())
      invariant if ignores_order(add) {
        identical(states[ends.size], state_without(own, items, empty, add))
          and are_waiting(states, ends, end, oldest, picked(items, own), items, members, empty, add)
      }

      middle = cut(members.starts, first, end)
      spec before = states
      right = copy states[states.size - 1]
      add_to_each(edit states[oldest..], items, members, middle, end, add)
      states.insert(states.size - 1, right)
      proof if ignores_order(add) {
        cut_in_two(first, middle, end, items, members, empty, add)
        keep_waiting(before, states, ends, oldest, first, middle, end, items, members, empty, add)
      }

      ends.push(end)
      end = middle
    }

    without.push(answer_for(without.size, states.remove(states.size - 1)))
    add_to_each(edit states[oldest..], items, members, first, first + 1, add)
  }

  without
}

// About this many scattered items stay in the processor's cache.
const cached_items = 8192

// Where to cut the groups `from..to`. It goes by their items, so that a large group is added fewer
// times than a small one. The right side's items get fetched again, so unless they'll still be in
// the cache, that side gets only a quarter of them.
fn cut(starts: [Size], from: Size, to: Size) -> Size {
  require from + 1 < to < starts.size
  claim from < result < to

  size = starts[to] - starts[from]
  ideal = starts[to] - if size > cached_items { size / 4 } else { size / 2 }
  above = from + 1 + starts[from + 1..to - 1].partition_point(start => start < ideal)
  is_below_nearer = above > from + 1 and ideal - starts[above - 1] < starts[above] - ideal
  if is_below_nearer { above - 1 } else { above }
}

const batch_size = 64

// Adds the items of the groups `from..to` to each state.
simd fn add_to_each<Item, State: Copy, E>(
  edit states: [State],
  items: [Item],
  members: Sets,
  from: Int,
  to: Int,
  add: fn(edit State, Item) fails E,
) fails E {
  require 0 <= from <= to <= members.count()
  proved require members.are_valid(items.size)
  claim if succeeds {
    have_added(states, old states, picked(items, members.between(from, to)), add)
  }

  spec first = members.starts[from]
  var slot = members.starts[from]
  end = members.starts[to]
  while slot < end {
    next = min(slot + batch_size, end)
    spec before = states
    add_batch(edit states, items, members, slot, next, add)
    proof add_twice(
      old states,
      before,
      states,
      picked(items, members.slots()[first..next]),
      slot - first,
      add,
    )
    slot = next
  }
}

// Adds the items in the slots `from..to` to each state. It takes three states at a time, so that
// small ones stay in registers and their steps overlap.
inline fn add_batch<Item, State: Copy, E>(
  edit states: [State],
  items: [Item],
  members: Sets,
  from: Int,
  to: Int,
  add: fn(edit State, Item) fails E,
) fails E {
  proved require members.are_valid(items.size), 0 <= from <= to <= members.slots().size
  spec batch = picked(items, members.slots()[from..to])
  claim if succeeds { have_added(states, old states, batch, add) }

  spec before = states
  var k: Size = 0
  while k < states.size {
    invariant k <= states.size and identical(states[k..], before[k..])
    invariant have_added(states[..k], before[..k], batch, add)

    match states.size - k {
      1 => add_to_one(edit states[k], items, members, from, to, add)
      2 => add_to_two(edit states[k], edit states[k + 1], items, members, from, to, add)
      else => add_to_three(
        edit states[k],
        edit states[k + 1],
        edit states[k + 2],
        items,
        members,
        from,
        to,
        add,
      )
    }

    k = min(k + 3, states.size)
  }
}

inline fn add_to_one<Item, State: Copy, E>(
  edit a: State,
  items: [Item],
  members: Sets,
  from: Int,
  to: Int,
  add: fn(edit State, Item) fails E,
) fails E {
  proved require members.are_valid(items.size), 0 <= from <= to <= members.slots().size
  spec batch = picked(items, members.slots()[from..to])
  claim if succeeds { have_added([a], [old a], batch, add) }

  for slot in from..to {
    invariant have_added([a], [old a], batch[..slot - from], add)

    item = items[members.fetch(items, slot)]
    add(edit a, item)
  }
}

inline fn add_to_two<Item, State: Copy, E>(
  edit a: State,
  edit b: State,
  items: [Item],
  members: Sets,
  from: Int,
  to: Int,
  add: fn(edit State, Item) fails E,
) fails E {
  proved require members.are_valid(items.size), 0 <= from <= to <= members.slots().size
  spec batch = picked(items, members.slots()[from..to])
  claim if succeeds { have_added([a, b], [old a, old b], batch, add) }

  for slot in from..to {
    invariant have_added([a, b], [old a, old b], batch[..slot - from], add)

    item = items[members.fetch(items, slot)]
    add(edit a, item)
    add(edit b, item)
  }
}

inline fn add_to_three<Item, State: Copy, E>(
  edit a: State,
  edit b: State,
  edit c: State,
  items: [Item],
  members: Sets,
  from: Int,
  to: Int,
  add: fn(edit State, Item) fails E,
) fails E {
  proved require members.are_valid(items.size), 0 <= from <= to <= members.slots().size
  spec batch = picked(items, members.slots()[from..to])
  claim if succeeds { have_added([a, b, c], [old a, old b, old c], batch, add) }

  for slot in from..to {
    invariant have_added([a, b, c], [old a, old b, old c], batch[..slot - from], add)

    item = items[members.fetch(items, slot)]
    add(edit a, item)
    add(edit b, item)
    add(edit c, item)
  }
}
