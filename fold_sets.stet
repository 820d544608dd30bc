// Folds the items that each of some sets or groups leaves, in their original order.

part proofs/fold_sets

import ./folding { add_all, added, after_adding, is_answer }
import ./positions { remaining }
import ./rows
import ./sets { Sets, are_answers }

// Returns the answer without each set, adding the items in order. The sets are visited in the order
// that they start, so that one growing prefix serves them all.
internal fn fold_in_order<Item, State: Copy, Answer: Copy + Owned, E>(
  items: [Item],
  omitted: Sets,
  empty: State,
  add: fn(edit State, Item) fails E,
  answer_of: fn(take State) -> Answer fails E,
  overall: Answer,
) -> List<Answer> fails E {
  proved require omitted.are_valid(items.size)
  spec has_overall = is_answer(overall, after_adding(empty, items, add), answer_of)
  claim if succeeds { result.size == omitted.count() }
  claim if succeeds and has_overall {
    are_answers(result, items, omitted, empty, add, (_, made) => answer_of(made))
  }

  // An empty set starts nowhere, so it keeps the overall answer.
  proof positions.run_remains(items, [], 0, 0, items.size)
  var without = List.filled(omitted.count(), overall), prefix = Prefix { state: empty, size: 0 }
  order = by_start(omitted, items.size)
  wide_end = order.size - order.size % rows.wide
  narrow_end = order.size - order.size % rows.narrow
  fold_rows<rows.wide, Item, State, Answer, E>(
    edit without,
    edit prefix,
    items,
    omitted,
    order,
    add,
    answer_of,
    empty,
  )
  fold_rows<rows.narrow, Item, State, Answer, E>(
    edit without,
    edit prefix,
    items,
    omitted,
    order[wide_end..],
    add,
    answer_of,
    empty,
  )
  for next in narrow_end..order.size {
    invariant if has_overall {
      is_partway(without, prefix, order[next..], items, omitted, empty, add, answer_of)
    }

    (start, number) = order[next]
    prefix.extend_to(start, items, add, empty)
    var state = copy prefix.state
    add_from_start(edit state, items, omitted, number, add, empty)
    without[number] = answer_of(state)
  }

  without
}

// A state that has the first `size` items.
type Prefix<State: Copy> { state: State, size: Size }

// Here and in the helpers below, an `empty` at the end is only for the proof.
fn Prefix.extend_to<State: Copy, Item, E>(
  edit self,
  size: Size,
  items: [Item],
  add: fn(edit State, Item) fails E,
  empty: State,
) fails E {
  proved require @size <= size <= items.size
  claim if succeeds { @size == size }
  claim if succeeds and (old self).is_of(items, empty, add) { @is_of(items, empty, add) }

  add_all(edit @state, items[@size..size], add)
  @size = size
}

// Adds what a set leaves to a state that has the items before the set starts.
fn add_from_start<Item, State: Copy, E>(
  edit state: State,
  items: [Item],
  omitted: Sets,
  number: Size,
  add: fn(edit State, Item) fails E,
  empty: State,
) fails E {
  require number < omitted.count()
  spec set = omitted.set(number)
  proved require omitted.are_valid(items.size), set.size > 0
  spec had_prefix = identical(old state, after_adding(empty, items[..set[0]], add))
  claim if succeeds and had_prefix {
    identical(state, after_adding(empty, remaining(items, set), add))
  }

  first = omitted.starts[number]
  var from = omitted.member_in(first, 0, items.size)
  proof positions.run_remains(items, set, 0, 0, from)
  for slot in first..omitted.starts[number + 1] {
    invariant from == if slot == first { set[0] } else { set[slot - first - 1] + 1 }
    invariant if had_prefix {
      identical(state, after_adding(empty, remaining(items[..from], set), add))
    }

    at = omitted.member_in(slot, 0, items.size)
    proof positions.fold_gap(
      empty,
      items,
      set,
      0,
      slot - first,
      from,
      at,
      (before, item) => added(before, item, add),
    )
    if from < at { add_all(edit state, items[from..at], add) }
    from = at + 1
  }

  proof positions.fold_gap(
    empty,
    items,
    set,
    0,
    set.size,
    from,
    items.size,
    (before, item) => added(before, item, add),
  )
  add_all(edit state, items[from..], add)
}

// Fills in the answers for the sets in `order`, for as long as there are enough left to fill a row.
fn fold_rows<lanes, Item, State: Copy, Answer: Copy + Owned, E>(
  edit without: [Answer],
  edit prefix: Prefix<State>,
  items: [Item],
  omitted: Sets,
  order: [(Size, Size)],
  add: fn(edit State, Item) fails E,
  answer_of: fn(take State) -> Answer fails E,
  empty: State,
) fails E {
  require 0 < lanes <= rows.wide
  require without.size == omitted.count()
  require order.all(entry => entry.0 < items.size and entry.1 < omitted.count())
  proved require omitted.are_valid(items.size), is_by_start(order, omitted), prefix.precedes(order)
  spec left = order[order.size - order.size % lanes..]
  spec was_right = is_partway(old without, old prefix, order, items, omitted, empty, add, answer_of)
  claim if succeeds { prefix.precedes(left) }
  claim if succeeds and was_right {
    is_partway(without, prefix, left, items, omitted, empty, add, answer_of)
  }

  for number in 0..order.size / lanes {
    spec first = number * lanes

    invariant if was_right {
      is_partway(without, prefix, order[first..], items, omitted, empty, add, answer_of)
    }

    fold_row<lanes, Item, State, Answer, E>(
      edit without,
      edit prefix,
      items,
      omitted,
      order[number * lanes..],
      add,
      answer_of,
      empty,
    )
  }
}

// Fills in the answers for one row of sets from the front of `order`.
inline fn fold_row<lanes, Item, State: Copy, Answer: Copy + Owned, E>(
  edit without: [Answer],
  edit prefix: Prefix<State>,
  items: [Item],
  omitted: Sets,
  order: [(Size, Size)],
  add: fn(edit State, Item) fails E,
  answer_of: fn(take State) -> Answer fails E,
  empty: State,
) fails E {
  require 0 < lanes <= rows.wide, lanes <= order.size
  require without.size == omitted.count()
  require order[..lanes].all(entry => entry.0 < items.size and entry.1 < omitted.count())
  proved require omitted.are_valid(items.size), is_by_start(order, omitted), prefix.precedes(order)
  spec was_right = is_partway(old without, old prefix, order, items, omitted, empty, add, answer_of)
  claim if succeeds { prefix.precedes(order[lanes..]) }
  claim if succeeds and was_right {
    is_partway(without, prefix, order[lanes..], items, omitted, empty, add, answer_of)
  }

  chosen = order[..lanes]
  var row = List<State>()
  row.reserve_exact(lanes)
  for lane in 0..lanes {
    invariant if was_right {
      prefix.is_of(items, empty, add) and are_prefixes(row, chosen, items, empty, add)
    }

    prefix.extend_to(chosen[lane].0, items, add, empty)
    row.push(prefix.state)
  }

  skips = skips_of(chosen, omitted, items.size)
  spec started = row
  rows.add_unskipped<lanes, State, Item, E>(edit row, items[chosen[0].0..], skips, add)
  proof finish_row(started, row, chosen, skips, items, omitted, empty, add)
  for lane, state in take row {
    invariant if was_right {
      is_partway(without, prefix, order[lane..], items, omitted, empty, add, answer_of)
    }

    without[chosen[lane].1] = answer_of(state)
  }
}

// Returns a mask for each item from the first set's start on. A lane skips the items that its
// prefix already has, and those in its set.
inline fn skips_of(chosen: [(Size, Size)], omitted: Sets, size: Size) -> List<u32> {
  require 0 < chosen.size <= rows.wide
  proved require omitted.are_valid(size), is_by_start(chosen, omitted)
  claim result.size == size - chosen[0].0
  claim are_skips(result, chosen, omitted, chosen.size)

  start = chosen[0].0
  var skips = List.filled(size - start, u32(0))
  for lane in 1..chosen.size {
    invariant every at, skip in skips {
      every other in 0..chosen.size {
        has_bit32(skip, other) == (start + at < chosen[min(other, lane - 1)].0)
      }
    }

    skips[chosen[lane - 1].0 - start..chosen[lane].0 - start].fill(lanes_from(lane))
  }

  for lane, (_, number) in chosen {
    invariant are_skips(skips, chosen, omitted, lane)

    skip_set(edit skips, lane, omitted, number, start)
  }

  skips
}

inline fn lanes_from(first: Int) -> u32 {
  require 0 <= first < rows.wide
  claim every lane in 0..32 { has_bit32(result, lane) == (lane >= first) }

  u32.max_value() <<% first
}

inline fn skip_set(edit skips: [u32], lane: Int, omitted: Sets, number: Size, start: Size) {
  require 0 <= lane < rows.wide, number < omitted.count()
  spec set = omitted.set(number)
  proved require omitted.are_valid(start + skips.size), set.size > 0, start <= set[0]
  claim every k, skip in skips {
    every other in 0..rows.wide {
      has_bit32(skip, other)
        == (has_bit32((old skips)[k], other) or (other == lane and set.has(start + k)))
    }
  }

  (from, to) = (omitted.starts[number], omitted.starts[number + 1])
  spec before = skips
  for slot in from..to {
    invariant every k, skip in skips {
      every other in 0..rows.wide {
        has_bit32(skip, other)
          == (has_bit32(before[k], other) or (other == lane and set[..slot - from].has(start + k)))
      }
    }

    at = omitted.member_in(slot, start, start + skips.size)
    skips[at - start] |= u32(1) <<% lane
  }
}

// Lists the first position and the number of each set that isn't empty, in order of position.
fn by_start(omitted: Sets, size: Size) -> List<(Size, Size)> {
  proved require omitted.are_valid(size)
  claim result.all(entry => entry.0 < size and entry.1 < omitted.count())
  claim is_by_start(result, omitted)
  claim every number in 0..omitted.count() {
    omitted.set(number).size == 0 or is_listed(number, result)
  }

  var firsts = List<(Size, Size)>()
  for number in 0..omitted.count() {
    invariant every done in 0..number { omitted.set(done).size == 0 or is_listed(done, firsts) }

    slot = omitted.starts[number]
    if slot < omitted.starts[number + 1] { firsts.push((omitted.member_in(slot, 0, size), number)) }
  }

  firsts.sorted()
}
