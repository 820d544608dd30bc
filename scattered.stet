// Puts together the items that each of some sets leaves.

part proofs/scattered

import ./folding {
  add_all, added, after_adding, always_returns, folded, ignores_order, is_answer, is_associative,
}
import ./positions { are_within, is_rising, remaining, remaining_from, state_without }
import ./rows
import ./runs { Runs }
import ./sets { Sets, are_answers }
import ./totals { are_joins }

// Returns the join of all the values, and the join without each set.
internal fn combine<Value: Copy + Owned, E>(
  values: [Value],
  omitted: Sets,
  empty: Value,
  join: fn(Value, Value) -> Value fails E,
) -> (Value, List<Value>) fails E {
  proved require omitted.are_valid(values.size)
  claim if succeeds { result.1.size == omitted.count() }
  claim if succeeds and is_associative(join) {
    are_joins(result.0, result.1, values, omitted, empty, join)
  }

  var sweep = Sweep<Value>.new(omitted.count())
  while sweep.done < values.size {
    invariant sweep.done <= values.size and sweep.without.size == omitted.count()
    invariant if is_associative(join) { sweep.is_of(values[..sweep.done], omitted, empty, join) }

    decreases values.size - sweep.done

    chunk = values[sweep.done..].first_items(chunk_size(omitted))
    proof totals.fold_by_chunks(empty, values[..sweep.done], chunk, omitted, join)
    sweep.join_chunk(chunk, omitted, empty, join)
  }

  (sweep.overall else empty, totals.finish(sweep.without, empty))
}

// Like `combine`, but only one chunk's values are made at a time.
internal fn combine_by<Item, Value: Copy + Owned, E>(
  items: [Item],
  omitted: Sets,
  value_of: fn(Item) -> Value fails E,
  empty: Value,
  join: fn(Value, Value) -> Value fails E,
) -> (Value, List<Value>) fails E {
  proved require omitted.are_valid(items.size)
  claim if succeeds { result.1.size == omitted.count() }
  claim if succeeds and is_associative(join) {
    always_returns(value_of, items)
      and are_joins(result.0, result.1, items.map(value_of), omitted, empty, join)
  }

  var sweep = Sweep<Value>.new(omitted.count())
  while sweep.done < items.size {
    invariant sweep.done <= items.size and sweep.without.size == omitted.count()
    invariant always_returns(value_of, items[..sweep.done])
    invariant if is_associative(join) {
      sweep.is_of(items[..sweep.done].map(value_of), omitted, empty, join)
    }

    decreases items.size - sweep.done

    chunk = items[sweep.done..].first_items(chunk_size(omitted)).map(value_of)
    proof totals.fold_by_chunks(empty, items[..sweep.done].map(value_of), chunk, omitted, join)
    sweep.join_chunk(chunk, omitted, empty, join)
  }

  (sweep.overall else empty, totals.finish(sweep.without, empty))
}

// Each chunk costs an extra run for each set, so it has many items for each. But it doesn't grow
// with the list, or the tables of values such as Texts could be far larger than the results.
inline fn chunk_size(omitted: Sets) -> Int { max(16 * omitted.count(), 1024) }

// The totals for the first `done` items.
type Sweep<Value: Copy + Owned> {
  done: Size,
  overall: Value?,
  without: List<Value?>,
  tables: Runs<Value>,
}

fn Sweep.new(count: Size) -> Sweep<Value> {
  Sweep { done: 0, overall: none, without: List<Value?>.filled(count, none), tables: Runs.new() }
}

fn Sweep.join_chunk<Value: Copy + Owned, E>(
  edit self,
  values: [Value],
  omitted: Sets,
  empty: Value,
  join: fn(Value, Value) -> Value fails E,
) fails E {
  require @without.size == omitted.count(), @done + values.size <= 1 << 56
  proved require omitted.are_in_order()
  claim if succeeds {
    @done == old @done + values.size and @without.size == omitted.count()
  }

  claim if succeeds and is_associative(join) {
    identical(@overall else empty, folded((old @overall) else empty, values, join))
      and totals.have_chunk(@without, old @without, values, old @done, omitted, empty, join)
  }

  @tables.rebuild(values, join)
  @tables.join_onto(edit @overall, values, 0, values.size, empty, join)
  join_gaps(edit @without, omitted, @done, values, @tables, empty, join)
  @done += values.size
}

// Joins onto each set's total the runs that it leaves of one chunk, which begins at `start`.
simd fn join_gaps<Value: Copy + Owned, E>(
  edit without: [Value?],
  omitted: Sets,
  start: Size,
  values: [Value],
  tables: Runs<Value>,
  empty: Value,
  join: fn(Value, Value) -> Value fails E,
) fails E {
  require without.size == omitted.count(), tables.fit(values.size), start + values.size <= 1 << 56
  proved require omitted.are_in_order()
  spec was_right = is_associative(join) and tables.are_of(values, join)
  claim if succeeds and was_right {
    totals.have_chunk(without, old without, values, start, omitted, empty, join)
  }

  for number in 0..without.size {
    join_gaps_of(edit without[number], omitted, number, start, values, tables, empty, join)
  }
}

inline fn join_gaps_of<Value: Copy + Owned, E>(
  edit total: Value?,
  omitted: Sets,
  number: Size,
  start: Size,
  values: [Value],
  tables: Runs<Value>,
  empty: Value,
  join: fn(Value, Value) -> Value fails E,
) fails E {
  require number < omitted.count(), tables.fit(values.size), start + values.size <= 1 << 56
  proved require omitted.are_in_order()
  spec was_right = is_associative(join) and tables.are_of(values, join)
  spec set = omitted.set(number)
  claim if succeeds and was_right {
    identical(
      total else empty,
      folded((old total) else empty, remaining_from(values, set, start), join),
    )
  }

  var from: Size = 0
  (first, end) = (omitted.slot_from(number, start), omitted.slot_from(number, start + values.size))
  spec before = total else empty
  for slot in first..end {
    invariant first <= slot <= end
      and from == if slot == first { 0 } else { omitted.slots()[slot - 1] - start + 1 }
    invariant if was_right {
      identical(total else empty, folded(before, remaining_from(values[..from], set, start), join))
    }

    at = omitted.member_in(slot, start, start + values.size)
    proof positions.fold_gap(
      before,
      values,
      set,
      start,
      slot - omitted.starts[number],
      from,
      at - start,
      join,
    )
    tables.join_onto(edit total, values, from, at - start, empty, join)
    from = at - start + 1
  }

  proof positions.fold_gap(
    before,
    values,
    set,
    start,
    end - omitted.starts[number],
    from,
    values.size,
    join,
  )
  tables.join_onto(edit total, values, from, values.size, empty, join)
}

// Returns the answer without each set, adding the items in order. The sets are visited in the order
// that they start, so that one growing prefix serves them all.
internal fn fold_in_order<Item, State: Copy, Answer: Copy + Owned, E>(
  items: [Item],
  omitted: Sets,
  empty: State,
  add: fn(edit State, Item) fails E,
  answer_of: fn(take State) -> Answer fails E,
  overall: Answer,
) -> List<Answer> fails E {
  proved require omitted.are_valid(items.size)
  spec has_overall = is_answer(overall, after_adding(empty, items, add), answer_of)
  claim if succeeds { result.size == omitted.count() }
  claim if succeeds and has_overall {
    are_answers(result, items, omitted, empty, add, (_, made) => answer_of(made))
  }

  // An empty set starts nowhere, so it keeps the overall answer.
  proof positions.run_remains(items, [], 0, 0, items.size)
  var without = List.filled(omitted.count(), overall), prefix = Prefix { state: empty, size: 0 }
  order = by_start(omitted, items.size)
  wide_end = order.size - order.size % rows.wide
  narrow_end = order.size - order.size % rows.narrow
  fold_rows<rows.wide, Item, State, Answer, E>(
    edit without,
    edit prefix,
    items,
    omitted,
    order,
    add,
    answer_of,
    empty,
  )
  fold_rows<rows.narrow, Item, State, Answer, E>(
    edit without,
    edit prefix,
    items,
    omitted,
    order[wide_end..],
    add,
    answer_of,
    empty,
  )
  for next in narrow_end..order.size {
    invariant if has_overall {
      is_partway(without, prefix, order[next..], items, omitted, empty, add, answer_of)
    }

    (start, number) = order[next]
    prefix.extend_to(start, items, add, empty)
    var state = copy prefix.state
    add_from_start(edit state, items, omitted, number, add, empty)
    without[number] = answer_of(state)
  }

  without
}

// A state that has the first `size` items.
type Prefix<State: Copy> { state: State, size: Size }

// Here and in the other helpers of the folds, an `empty` at the end is only for the proof.
fn Prefix.extend_to<State: Copy, Item, E>(
  edit self,
  size: Size,
  items: [Item],
  add: fn(edit State, Item) fails E,
  empty: State,
) fails E {
  proved require @size <= size <= items.size
  claim if succeeds { @size == size }
  claim if succeeds and (old self).is_of(items, empty, add) { @is_of(items, empty, add) }

  add_all(edit @state, items[@size..size], add)
  @size = size
}

// Adds what a set leaves to a state that has the items before the set starts.
fn add_from_start<Item, State: Copy, E>(
  edit state: State,
  items: [Item],
  omitted: Sets,
  number: Size,
  add: fn(edit State, Item) fails E,
  empty: State,
) fails E {
  require number < omitted.count()
  spec set = omitted.set(number)
  proved require omitted.are_valid(items.size), set.size > 0
  spec had_prefix = identical(old state, after_adding(empty, items[..set[0]], add))
  claim if succeeds and had_prefix {
    identical(state, after_adding(empty, remaining(items, set), add))
  }

  first = omitted.starts[number]
  var from = omitted.member_in(first, 0, items.size)
  proof positions.run_remains(items, set, 0, 0, from)
  for slot in first..omitted.starts[number + 1] {
    invariant from == if slot == first { set[0] } else { set[slot - first - 1] + 1 }
    invariant if had_prefix {
      identical(state, after_adding(empty, remaining(items[..from], set), add))
    }

    at = omitted.member_in(slot, 0, items.size)
    proof positions.fold_gap(
      empty,
      items,
      set,
      0,
      slot - first,
      from,
      at,
      (before, item) => added(before, item, add),
    )
    if from < at { add_all(edit state, items[from..at], add) }
    from = at + 1
  }

  proof positions.fold_gap(
    empty,
    items,
    set,
    0,
    set.size,
    from,
    items.size,
    (before, item) => added(before, item, add),
  )
  add_all(edit state, items[from..], add)
}

// Fills in the answers for the sets in `order`, for as long as there are enough left to fill a row.
fn fold_rows<lanes, Item, State: Copy, Answer: Copy + Owned, E>(
  edit without: [Answer],
  edit prefix: Prefix<State>,
  items: [Item],
  omitted: Sets,
  order: [(Size, Size)],
  add: fn(edit State, Item) fails E,
  answer_of: fn(take State) -> Answer fails E,
  empty: State,
) fails E {
  require 0 < lanes <= rows.wide
  require without.size == omitted.count()
  require order.all(entry => entry.0 < items.size and entry.1 < omitted.count())
  proved require omitted.are_valid(items.size), is_by_start(order, omitted), prefix.precedes(order)
  spec left = order[order.size - order.size % lanes..]
  spec was_right = is_partway(old without, old prefix, order, items, omitted, empty, add, answer_of)
  claim if succeeds { prefix.precedes(left) }
  claim if succeeds and was_right {
    is_partway(without, prefix, left, items, omitted, empty, add, answer_of)
  }

  for number in 0..order.size / lanes {
    spec first = number * lanes

    invariant if was_right {
      is_partway(without, prefix, order[first..], items, omitted, empty, add, answer_of)
    }

    fold_row<lanes, Item, State, Answer, E>(
      edit without,
      edit prefix,
      items,
      omitted,
      order[number * lanes..],
      add,
      answer_of,
      empty,
    )
  }
}

// Fills in the answers for one row of sets from the front of `order`.
inline fn fold_row<lanes, Item, State: Copy, Answer: Copy + Owned, E>(
  edit without: [Answer],
  edit prefix: Prefix<State>,
  items: [Item],
  omitted: Sets,
  order: [(Size, Size)],
  add: fn(edit State, Item) fails E,
  answer_of: fn(take State) -> Answer fails E,
  empty: State,
) fails E {
  require 0 < lanes <= rows.wide, lanes <= order.size
  require without.size == omitted.count()
  require order[..lanes].all(entry => entry.0 < items.size and entry.1 < omitted.count())
  proved require omitted.are_valid(items.size), is_by_start(order, omitted), prefix.precedes(order)
  spec was_right = is_partway(old without, old prefix, order, items, omitted, empty, add, answer_of)
  claim if succeeds { prefix.precedes(order[lanes..]) }
  claim if succeeds and was_right {
    is_partway(without, prefix, order[lanes..], items, omitted, empty, add, answer_of)
  }

  chosen = order[..lanes]
  var row = List<State>()
  row.reserve_exact(lanes)
  for lane in 0..lanes {
    invariant if was_right {
      prefix.is_of(items, empty, add) and are_prefixes(row, chosen, items, empty, add)
    }

    prefix.extend_to(chosen[lane].0, items, add, empty)
    row.push(prefix.state)
  }

  skips = skips_of(chosen, omitted, items.size)
  spec started = row
  rows.add_unskipped<lanes, State, Item, E>(edit row, items[chosen[0].0..], skips, add)
  proof finish_row(started, row, chosen, skips, items, omitted, empty, add)
  for lane, state in take row {
    invariant if was_right {
      is_partway(without, prefix, order[lane..], items, omitted, empty, add, answer_of)
    }

    without[chosen[lane].1] = answer_of(state)
  }
}

// Returns a mask for each item from the first set's start on. A lane skips the items that its
// prefix already has, and those in its set.
inline fn skips_of(chosen: [(Size, Size)], omitted: Sets, size: Size) -> List<u32> {
  require 0 < chosen.size <= rows.wide
  proved require omitted.are_valid(size), is_by_start(chosen, omitted)
  claim result.size == size - chosen[0].0
  claim are_skips(result, chosen, omitted, chosen.size)

  start = chosen[0].0
  var skips = List.filled(size - start, u32(0))
  for lane in 1..chosen.size {
    invariant every at, skip in skips {
      every other in 0..chosen.size {
        has_bit32(skip, other) == (start + at < chosen[min(other, lane - 1)].0)
      }
    }

    skips[chosen[lane - 1].0 - start..chosen[lane].0 - start].fill(lanes_from(lane))
  }

  for lane, (_, number) in chosen {
    invariant are_skips(skips, chosen, omitted, lane)

    skip_set(edit skips, lane, omitted, number, start)
  }

  skips
}

inline fn lanes_from(first: Int) -> u32 {
  require 0 <= first < rows.wide
  claim every lane in 0..32 { has_bit32(result, lane) == (lane >= first) }

  u32.max_value() <<% first
}

inline fn skip_set(edit skips: [u32], lane: Int, omitted: Sets, number: Size, start: Size) {
  require 0 <= lane < rows.wide, number < omitted.count()
  spec set = omitted.set(number)
  proved require omitted.are_valid(start + skips.size), set.size > 0, start <= set[0]
  claim every k, skip in skips {
    every other in 0..rows.wide {
      has_bit32(skip, other)
        == (has_bit32((old skips)[k], other) or (other == lane and set.has(start + k)))
    }
  }

  (from, to) = (omitted.starts[number], omitted.starts[number + 1])
  spec before = skips
  for slot in from..to {
    invariant every k, skip in skips {
      every other in 0..rows.wide {
        has_bit32(skip, other)
          == (has_bit32(before[k], other) or (other == lane and set[..slot - from].has(start + k)))
      }
    }

    at = omitted.member_in(slot, start, start + skips.size)
    skips[at - start] |= u32(1) <<% lane
  }
}

// Lists the first position and the number of each set that isn't empty, in order of position.
fn by_start(omitted: Sets, size: Size) -> List<(Size, Size)> {
  proved require omitted.are_valid(size)
  claim result.all(entry => entry.0 < size and entry.1 < omitted.count())
  claim is_by_start(result, omitted)
  claim every number in 0..omitted.count() {
    omitted.set(number).size == 0 or is_listed(number, result)
  }

  var firsts = List<(Size, Size)>()
  for number in 0..omitted.count() {
    invariant every done in 0..number { omitted.set(done).size == 0 or is_listed(done, firsts) }

    slot = omitted.starts[number]
    if slot < omitted.starts[number + 1] { firsts.push((omitted.member_in(slot, 0, size), number)) }
  }

  firsts.sorted()
}

// Returns the answer without each set, by repeated halving.
internal fn fold_any_order<Item, State: Copy, Answer: Copy + Owned, E>(
  items: [Item],
  omitted: Sets,
  empty: State,
  add: fn(edit State, Item) fails E,
  answer_for: fn(Size, take State) -> Answer fails E,
) -> List<Answer> fails E {
  proved require omitted.are_valid(items.size)
  claim if succeeds { result.size == omitted.count() }
  claim if succeeds and ignores_order(add) {
    are_answers(result, items, omitted, empty, add, answer_for)
  }

  if omitted.count() == 0 { return [] }
  var without = List<Answer>(), marks = List.filled(items.size, false)
  everything = List.filled_by(items.size, at => at)
  proof positions.nothing_remains(items, everything)
  halve(
    edit without,
    edit marks,
    items,
    omitted,
    omitted.count(),
    everything,
    empty,
    add,
    answer_for,
    empty,
  )
  without
}

// Appends the answers for the next `count` sets. `state` has every item but the `missing` ones,
// which include all that these sets leave out. It adds those that none of them leaves out, and then
// each half goes on from its own copy.
fn halve<Item, State: Copy, Answer: Copy + Owned, E>(
  edit without: List<Answer>,
  edit marks: [Bool],
  items: [Item],
  omitted: Sets,
  count: Size,
  missing: [Int],
  take state: State,
  add: fn(edit State, Item) fails E,
  answer_for: fn(Size, take State) -> Answer fails E,
  empty: State,
) fails E {
  require count > 0, without.size + count <= omitted.count(), marks.size == items.size
  require missing.all(at => 0 <= at < items.size)
  spec done = (old without).size
  proved require omitted.are_valid(items.size), is_rising(missing)
  proved require every at in omitted.between(done, done + count) { missing.has(at) }
  decreases count
  spec was_right = ignores_order(add)
    and identical(old state, state_without(missing, items, empty, add))
    and are_answers(old without, items, omitted, empty, add, answer_for)
  claim if succeeds { without.size == old without.size + count }
  claim if succeeds and was_right { are_answers(without, items, omitted, empty, add, answer_for) }

  mark_omitted(edit marks, missing, omitted, without.size, without.size + count)
  marked = add_unmarked(edit state, items, missing, marks, add, empty)
  if count == 1 {
    proof positions.same_members(items, marked, omitted.set(without.size))
    without.push(answer_for(without.size, state))
    return
  }

  half = count / 2
  halve(edit without, edit marks, items, omitted, half, marked, state, add, answer_for, empty)
  rest = count - half
  halve(edit without, edit marks, items, omitted, rest, marked, state, add, answer_for, empty)
}

// Makes the mark of each missing item say whether one of the sets `from..to` leaves it out. Other
// marks may be stale, since clearing them all for each half would take quadratic time.
inline fn mark_omitted(edit marks: [Bool], missing: [Int], omitted: Sets, from: Int, to: Int) {
  proved require omitted.are_valid(marks.size),
    are_within(missing, marks.size),
    0 <= from <= to <= omitted.count()
  claim every at in missing { marks[at] == omitted.between(from, to).has(at) }

  for at in missing { marks[at] = false }
  first = omitted.starts[from]
  for slot in first..omitted.starts[to] {
    invariant every at in missing { marks[at] == omitted.slots()[first..slot].has(at) }

    marks[omitted.member_in(slot, 0, marks.size)] = true
  }
}

// Adds the missing items that aren't marked, and returns the positions of those that are.
inline fn add_unmarked<State: Copy, Item, E>(
  edit state: State,
  items: [Item],
  missing: [Int],
  marks: [Bool],
  add: fn(edit State, Item) fails E,
  empty: State,
) -> List<Int> fails E {
  proved require is_rising(missing), are_within(missing, items.size), marks.size == items.size
  spec was_right =
    ignores_order(add) and identical(old state, state_without(missing, items, empty, add))
  claim if succeeds { are_marked(result, missing, marks) }
  claim if succeeds and was_right { identical(state, state_without(result, items, empty, add)) }

  var marked = List<Int>()
  for next, at in missing {
    invariant are_marked(marked, missing[..next], marks)
    invariant if was_right {
      identical(state, state_without(marked + missing[next..], items, empty, add))
    }

    if marks[at] {
      marked.push(at)
    } else {
      proof positions.restore(
        marked + missing[next..],
        marked + missing[next + 1..],
        at,
        items,
        empty,
        add,
      )
      add(edit state, items[at])
    }
  }

  marked
}
