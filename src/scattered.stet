// Puts together the items that each of some sets leaves.

part proofs/scattered

import ./folding { add_all, always_returns, folded, is_associative }
import ./positions { remaining, remaining_from }
import ./rows
import ./runs { Runs }
import ./sets { Sets }

// Returns the join of all the values, and the join without each set.
pub fn combine<Value: Copy + Owned, E>(
  values: [Value],
  omitted: Sets,
  empty: Value,
  join: fn(Value, Value) -> Value fails E,
) -> (Value, List<Value>) fails E {
  proved require omitted.are_valid(values.size)
  claim if succeeds { result.1.size == omitted.count() }
  claim if succeeds and is_associative(join) {
    are_joins(result.0, result.1, values, omitted, empty, join)
  }

  var sweep = Sweep.new(omitted.count(), empty)
  while sweep.done < values.size {
    invariant sweep.done <= values.size and sweep.without.size == omitted.count()
    invariant if is_associative(join) {
      are_joins(sweep.overall, sweep.without, values[..sweep.done], omitted, empty, join)
    }

    decreases values.size - sweep.done

    chunk = values[sweep.done..].first_items(chunk_size(omitted))
    proof fold_by_chunks(empty, values[..sweep.done], chunk, omitted, join)
    sweep.join_chunk(chunk, omitted, empty, join)
  }

  (sweep.overall, sweep.without)
}

// Like `combine`, but only one chunk's values are made at a time.
pub fn combine_by<Item, Value: Copy + Owned, E>(
  items: [Item],
  omitted: Sets,
  value_of: fn(Item) -> Value fails E,
  empty: Value,
  join: fn(Value, Value) -> Value fails E,
) -> (Value, List<Value>) fails E {
  proved require omitted.are_valid(items.size)
  claim if succeeds { result.1.size == omitted.count() }
  claim if succeeds and is_associative(join) {
    always_returns(value_of, items)
      and are_joins(result.0, result.1, items.map(value_of), omitted, empty, join)
  }

  var sweep = Sweep.new(omitted.count(), empty)
  while sweep.done < items.size {
    invariant sweep.done <= items.size and sweep.without.size == omitted.count()
    invariant always_returns(value_of, items[..sweep.done])
    invariant if is_associative(join) {
      are_joins(
        sweep.overall,
        sweep.without,
        items[..sweep.done].map(value_of),
        omitted,
        empty,
        join,
      )
    }

    decreases items.size - sweep.done

    chunk = items[sweep.done..].first_items(chunk_size(omitted)).map(value_of)
    proof fold_by_chunks(empty, items[..sweep.done].map(value_of), chunk, omitted, join)
    sweep.join_chunk(chunk, omitted, empty, join)
  }

  (sweep.overall, sweep.without)
}

// Each chunk costs an extra run for each set, so it has many items for each. But it doesn't grow
// with the list, or the tables of values such as Texts could be far larger than the results.
fn chunk_size(omitted: Sets) -> Int { max(16 * omitted.count(), 1024) }

// The results for the first `done` items.
type Sweep<Value: Copy + Owned> {
  done: Size,
  overall: Value,
  without: List<Value>,
  tables: Runs<Value>,
}

fn Sweep.new(count: Size, empty: Value) -> Sweep<Value> {
  Sweep { done: 0, overall: empty, without: List.filled(count, empty), tables: Runs.new() }
}

fn Sweep.join_chunk<Value: Copy + Owned, E>(
  edit self,
  values: [Value],
  omitted: Sets,
  empty: Value,
  join: fn(Value, Value) -> Value fails E,
) fails E {
  proved require omitted.are_in_order(),
    @without.size == omitted.count(),
    @done + values.size <= 1 << 56
  claim if succeeds {
    @done == old @done + values.size and @without.size == omitted.count()
  }

  claim if succeeds and is_associative(join) {
    identical(@overall, folded(old @overall, values, join))
      and have_chunk(@without, old @without, values, old @done, omitted, join)
  }

  @tables.rebuild(values, empty, join)
  @tables.join_onto(edit @overall, values, 0, values.size, join)
  join_gaps(edit @without, omitted, @done, values, @tables, join)
  @done += values.size
}

// Joins onto each set's total the runs that it leaves of one chunk, which begins at `start`.
simd fn join_gaps<Value: Copy + Owned, E>(
  edit without: [Value],
  omitted: Sets,
  start: Size,
  values: [Value],
  tables: Runs<Value>,
  join: fn(Value, Value) -> Value fails E,
) fails E {
  proved require omitted.are_in_order(), without.size == omitted.count(), tables.fit(values.size)
  spec was_right = is_associative(join) and tables.are_of(values, join)
  claim if succeeds and was_right {
    have_chunk(without, old without, values, start, omitted, join)
  }

  for number in 0..without.size {
    invariant identical(without[number..], (old without)[number..])
    invariant if was_right {
      have_chunk(without[..number], (old without)[..number], values, start, omitted, join)
    }

    join_gaps_of(edit without[number], omitted, number, start, values, tables, join)
  }
}

inline fn join_gaps_of<Value: Copy + Owned, E>(
  edit total: Value,
  omitted: Sets,
  number: Size,
  start: Size,
  values: [Value],
  tables: Runs<Value>,
  join: fn(Value, Value) -> Value fails E,
) fails E {
  proved require omitted.are_in_order(), number < omitted.count(), tables.fit(values.size)
  spec was_right = is_associative(join) and tables.are_of(values, join)
  spec set = omitted.set(number)
  claim if succeeds and was_right {
    identical(total, folded(old total, remaining_from(values, set, start), join))
  }

  var from: Size = 0
  (first, end) = (omitted.slot_from(number, start), omitted.slot_from(number, start + values.size))
  spec before = total
  omitted.each_member(first, end, (_slot, at) => {
    invariant first <= _slot <= end
      and from == if _slot == first { 0 } else { omitted.slots()[_slot - 1] - start + 1 }
    invariant from <= values.size
    invariant if was_right {
      identical(total, folded(before, remaining_from(values[..from], set, start), join))
    }

    proof positions.fold_gap(
      before,
      values,
      set,
      start,
      _slot - omitted.starts[number],
      from,
      at - start,
      join,
    )
    tables.join_onto(edit total, values, from, at - start, join)
    from = at - start + 1
  })

  proof positions.fold_gap(
    before,
    values,
    set,
    start,
    end - omitted.starts[number],
    from,
    values.size,
    join,
  )
  tables.join_onto(edit total, values, from, values.size, join)
}

// Returns the answer without each set, adding the items in order. The sets are visited in the order
// that they start, so that one growing prefix serves them all.
pub fn fold_in_order<Item, State: Copy, Answer: Copy + Owned, E>(
  items: [Item],
  omitted: Sets,
  empty: State,
  add: fn(edit State, Item) fails E,
  answer_of: fn(take State) -> Answer fails E,
  overall: Answer,
) -> List<Answer> fails E {
  // An empty set starts nowhere, so it keeps the overall answer.
  var without = List.filled(omitted.count(), overall), prefix = Prefix { state: empty, size: 0 }
  order = by_start(omitted)
  wide_end = order.size - order.size % rows.wide
  narrow_end = order.size - order.size % rows.narrow
  fold_rows<rows.wide, Item, State, Answer, E>(
    edit without,
    edit prefix,
    items,
    omitted,
    order[..wide_end],
    add,
    answer_of,
  )
  fold_rows<rows.narrow, Item, State, Answer, E>(
    edit without,
    edit prefix,
    items,
    omitted,
    order[wide_end..narrow_end],
    add,
    answer_of,
  )
  for (start, number) in order[narrow_end..] {
    prefix.extend_to(start, items, add)
    var state = copy prefix.state, from = start
    for slot in omitted.starts[number]..omitted.starts[number + 1] {
      at = omitted.member(slot)
      if from < at { add_all(edit state, items[from..at], add) }
      from = at + 1
    }

    add_all(edit state, items[from..], add)
    without[number] = answer_of(state)
  }

  without
}

// A state that has the first `size` items.
type Prefix<State: Copy> { state: State, size: Int }

fn Prefix.extend_to<State: Copy, Item, E>(
  edit self,
  size: Int,
  items: [Item],
  add: fn(edit State, Item) fails E,
) fails E {
  add_all(edit @state, items[@size..size], add)
  @size = size
}

// Fills in the answers for the sets in `order`, a row at a time.
fn fold_rows<lanes, Item, State: Copy, Answer: Copy + Owned, E>(
  edit without: [Answer],
  edit prefix: Prefix<State>,
  items: [Item],
  omitted: Sets,
  order: [(Int, Int)],
  add: fn(edit State, Item) fails E,
  answer_of: fn(take State) -> Answer fails E,
) fails E {
  require 0 < lanes <= rows.wide, order.size % lanes == 0

  for chosen in order.chunks(lanes) {
    start = chosen[0].0
    prefix.extend_to(start, items, add)
    var prefixes = [prefix.state; lanes]
    for lane in 1..lanes {
      prefix.extend_to(chosen[lane].0, items, add)
      prefixes[lane] = prefix.state
    }

    // A lane skips the items that its prefix already has, and those in its set.
    var skips = List.filled(items.size - start, u32(0))
    for lane in 1..lanes {
      skips[chosen[lane - 1].0 - start..chosen[lane].0 - start].fill(
        u32((1 << lanes) - (1 << lane))
      )
    }

    for lane, (_, number) in chosen {
      (from, to) = (omitted.starts[number], omitted.starts[number + 1])
      omitted.each_member(from, to, (_, at) => skips[at - start] |= u32(1) << lane)
    }

    row = rows.add_unskipped(prefixes, items[start..], skips, add)
    for lane, state in take row { without[chosen[lane].1] = answer_of(state) }
  }
}

// Lists the first position and the number of each set that isn't empty, in order of position.
fn by_start(omitted: Sets) -> List<(Int, Int)> {
  var firsts = List<(Int, Int)>()
  for number in 0..omitted.count() {
    slot = omitted.starts[number]
    if slot < omitted.starts[number + 1] { firsts.push((omitted.member(slot), number)) }
  }

  firsts.sorted()
}

// Returns the answer without each set, by repeated halving.
pub fn fold_any_order<Item, State: Copy, Answer: Copy + Owned, E>(
  items: [Item],
  omitted: Sets,
  empty: State,
  add: fn(edit State, Item) fails E,
  answer_of: fn(take State) -> Answer fails E,
) -> List<Answer> fails E {
  if omitted.count() == 0 { return [] }
  var without = List<Answer>(), marks = List.filled(items.size, false)
  everything = List.filled_by(items.size, at => at)
  halve(
    edit without,
    edit marks,
    items,
    omitted,
    omitted.count(),
    everything,
    empty,
    add,
    answer_of,
  )
  without
}

// Appends the answers for the next `count` sets. `state` has every item but the `missing` ones,
// which include all that these sets leave out. It adds those that none of them leaves out, and then
// each half goes on from its own copy.
fn halve<Item, State: Copy, Answer: Copy + Owned, E>(
  edit without: List<Answer>,
  edit marks: [Bool],
  items: [Item],
  omitted: Sets,
  count: Size,
  missing: [Int],
  take state: State,
  add: fn(edit State, Item) fails E,
  answer_of: fn(take State) -> Answer fails E,
) fails E {
  require count > 0
  decreases count

  // Other marks may be stale, since clearing them all for each half would take quadratic time.
  for at in missing { marks[at] = false }
  (from, to) = (omitted.starts[without.size], omitted.starts[without.size + count])
  omitted.each_member(from, to, (_, at) => marks[at] = true)

  var marked = List<Int>()
  for at in missing {
    if marks[at] { marked.push(at) } else { add(edit state, items[at]) }
  }

  if count == 1 {
    without.push(answer_of(state))
    return
  }

  halve(edit without, edit marks, items, omitted, count / 2, marked, state, add, answer_of)
  halve(edit without, edit marks, items, omitted, count - count / 2, marked, state, add, answer_of)
}

// Whether these are the join of all the values, and the join without each set.
pub spec fn are_joins<Value: Copy>(
  overall: Value,
  without: [Value],
  values: [Value],
  omitted: Sets,
  empty: Value,
  join: fn(Value, Value) -> Value,
) -> Bool {
  identical(overall, folded(empty, values, join))
    and without.size == omitted.count()
    and every number, value in without {
      identical(value, folded(empty, remaining(values, omitted.set(number)), join))
    }
}
