// Puts together the items that each of some sets leaves.

import ./folding { add_all }
import ./rows
import ./runs { Runs }
import ./sets { Sets }

// Returns the join of all the values, and the join without each set.
pub fn combine<Value: Copy + Owned, E>(
  values: [Value],
  omitted: Sets,
  empty: Value,
  join: fn(Value, Value) -> Value fails E,
) -> (Value, List<Value>) fails E {
  var sweep = Sweep.new(omitted.count(), empty)
  for chunk in values.chunks(chunk_size(omitted)) { sweep.join_chunk(chunk, omitted, empty, join) }
  (sweep.overall, sweep.without)
}

// Like `combine`, but only one chunk's values are made at a time.
pub fn combine_by<Item, Value: Copy + Owned, E>(
  items: [Item],
  omitted: Sets,
  value_of: fn(Item) -> Value fails E,
  empty: Value,
  join: fn(Value, Value) -> Value fails E,
) -> (Value, List<Value>) fails E {
  var sweep = Sweep.new(omitted.count(), empty)
  for chunk in items.chunks(chunk_size(omitted)) {
    sweep.join_chunk(chunk.map(value_of), omitted, empty, join)
  }

  (sweep.overall, sweep.without)
}

// Each chunk costs an extra run for each set, so it has many items for each. But it doesn't grow
// with the list, or the tables of values such as Texts could be far larger than the results.
fn chunk_size(omitted: Sets) -> Int { max(16 * omitted.count(), 1024) }

// The results for the first `done` items.
type Sweep<Value: Copy + Owned> {
  done: Size,
  overall: Value,
  without: List<Value>,
  tables: Runs<Value>,
}

fn Sweep.new(count: Size, empty: Value) -> Sweep<Value> {
  Sweep { done: 0, overall: empty, without: List.filled(count, empty), tables: Runs.new() }
}

fn Sweep.join_chunk<Value: Copy + Owned, E>(
  edit self,
  values: [Value],
  omitted: Sets,
  empty: Value,
  join: fn(Value, Value) -> Value fails E,
) fails E {
  @tables.rebuild(values, empty, join)
  @tables.join_onto(edit @overall, values, 0, values.size, join)
  join_gaps(edit @without, omitted, @done, values, @tables, join)
  @done += values.size
}

// Joins onto each set's total the runs that it leaves of one chunk, which begins at `start`.
simd fn join_gaps<Value: Copy + Owned, E>(
  edit without: [Value],
  omitted: Sets,
  start: Size,
  values: [Value],
  tables: Runs<Value>,
  join: fn(Value, Value) -> Value fails E,
) fails E {
  for number, edit total in without {
    var from: Size = 0
    (first, end) =
      (omitted.slot_from(number, start), omitted.slot_from(number, start + values.size))
    omitted.each_member(first, end, at => {
      tables.join_onto(edit total, values, from, at - start, join)
      from = at - start + 1
    })

    tables.join_onto(edit total, values, from, values.size, join)
  }
}

// Returns the answer without each set, adding the items in order. The sets are visited in the order
// that they start, so that one growing prefix serves them all.
pub fn fold_in_order<Item, State: Copy, Answer: Copy + Owned, E>(
  items: [Item],
  omitted: Sets,
  empty: State,
  add: fn(edit State, Item) fails E,
  answer_of: fn(take State) -> Answer fails E,
  overall: Answer,
) -> List<Answer> fails E {
  // An empty set starts nowhere, so it keeps the overall answer.
  var without = List.filled(omitted.count(), overall), prefix = Prefix { state: empty, size: 0 }
  order = by_start(omitted)
  wide_end = order.size - order.size % rows.wide
  narrow_end = order.size - order.size % rows.narrow
  fold_rows<rows.wide, Item, State, Answer, E>(
    edit without,
    edit prefix,
    items,
    omitted,
    order[..wide_end],
    add,
    answer_of,
  )
  fold_rows<rows.narrow, Item, State, Answer, E>(
    edit without,
    edit prefix,
    items,
    omitted,
    order[wide_end..narrow_end],
    add,
    answer_of,
  )
  for (start, number) in order[narrow_end..] {
    prefix.extend_to(start, items, add)
    var state = copy prefix.state, from = start
    for slot in omitted.starts[number]..omitted.starts[number + 1] {
      at = omitted.member(slot)
      if from < at { add_all(edit state, items[from..at], add) }
      from = at + 1
    }

    add_all(edit state, items[from..], add)
    without[number] = answer_of(state)
  }

  without
}

// A state that has the first `size` items.
type Prefix<State: Copy> { state: State, size: Int }

fn Prefix.extend_to<State: Copy, Item, E>(
  edit self,
  size: Int,
  items: [Item],
  add: fn(edit State, Item) fails E,
) fails E {
  add_all(edit @state, items[@size..size], add)
  @size = size
}

// Fills in the answers for the sets in `order`, a row at a time.
fn fold_rows<lanes, Item, State: Copy, Answer: Copy + Owned, E>(
  edit without: [Answer],
  edit prefix: Prefix<State>,
  items: [Item],
  omitted: Sets,
  order: [(Int, Int)],
  add: fn(edit State, Item) fails E,
  answer_of: fn(take State) -> Answer fails E,
) fails E {
  require 0 < lanes <= rows.wide, order.size % lanes == 0

  for chosen in order.chunks(lanes) {
    start = chosen[0].0
    prefix.extend_to(start, items, add)
    var prefixes = [prefix.state; lanes]
    for lane in 1..lanes {
      prefix.extend_to(chosen[lane].0, items, add)
      prefixes[lane] = prefix.state
    }

    // A lane skips the items that its prefix already has, and those in its set.
    var skips = List.filled(items.size - start, u32(0))
    for lane in 1..lanes {
      skips[chosen[lane - 1].0 - start..chosen[lane].0 - start].fill(
        u32((1 << lanes) - (1 << lane))
      )
    }

    for lane, (_, number) in chosen {
      (from, to) = (omitted.starts[number], omitted.starts[number + 1])
      omitted.each_member(from, to, at => skips[at - start] |= u32(1) << lane)
    }

    row = rows.add_unskipped(prefixes, items[start..], skips, add)
    for lane, state in take row { without[chosen[lane].1] = answer_of(state) }
  }
}

// Lists the first position and the number of each set that isn't empty, in order of position.
fn by_start(omitted: Sets) -> List<(Int, Int)> {
  var firsts = List<(Int, Int)>()
  for number in 0..omitted.count() {
    slot = omitted.starts[number]
    if slot < omitted.starts[number + 1] { firsts.push((omitted.member(slot), number)) }
  }

  firsts.sorted()
}

// Returns the answer without each set, by repeated halving.
pub fn fold_any_order<Item, State: Copy, Answer: Copy + Owned, E>(
  items: [Item],
  omitted: Sets,
  empty: State,
  add: fn(edit State, Item) fails E,
  answer_of: fn(take State) -> Answer fails E,
) -> List<Answer> fails E {
  if omitted.count() == 0 { return [] }
  var without = List<Answer>(), marks = List.filled(items.size, false)
  everything = List.filled_by(items.size, at => at)
  halve(
    edit without,
    edit marks,
    items,
    omitted,
    omitted.count(),
    everything,
    empty,
    add,
    answer_of,
  )
  without
}

// Appends the answers for the next `count` sets. `state` has every item but the `missing` ones,
// which include all that these sets leave out. It adds those that none of them leaves out, and then
// each half goes on from its own copy.
fn halve<Item, State: Copy, Answer: Copy + Owned, E>(
  edit without: List<Answer>,
  edit marks: [Bool],
  items: [Item],
  omitted: Sets,
  count: Size,
  missing: [Int],
  take state: State,
  add: fn(edit State, Item) fails E,
  answer_of: fn(take State) -> Answer fails E,
) fails E {
  require count > 0
  decreases count

  // Other marks may be stale, since clearing them all for each half would take quadratic time.
  for at in missing { marks[at] = false }
  (from, to) = (omitted.starts[without.size], omitted.starts[without.size + count])
  omitted.each_member(from, to, at => marks[at] = true)

  var marked = List<Int>()
  for at in missing {
    if marks[at] { marked.push(at) } else { add(edit state, items[at]) }
  }

  if count == 1 {
    without.push(answer_of(state))
    return
  }

  halve(edit without, edit marks, items, omitted, count / 2, marked, state, add, answer_of)
  halve(edit without, edit marks, items, omitted, count - count / 2, marked, state, add, answer_of)
}
