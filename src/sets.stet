// Omissions that are scattered through the list. Each set lists the positions that it leaves out,
// in order. Sets may overlap, and a set may repeat a position.

import ./blocks
import ./folding { add_all }

// Returns the join of all the values, and the join without each set.
pub fn combine<Value: Copy + Owned, E>(
  values: [Value],
  sets: [List<Int>],
  empty: Value,
  join: fn(Value, Value) -> Value fails E,
) -> (Value, List<Value>) fails E {
  joined = blocks.build(values, join)
  var without = List<Value>()
  for set in sets {
    var total = copy empty, from = 0
    for omitted in set {
      joined.join_run(edit total, from, omitted, join)
      from = omitted + 1
    }

    joined.join_run(edit total, from, values.size, join)
    without.push(total)
  }

  var overall = copy empty
  joined.join_run(edit overall, 0, values.size, join)
  (overall, without)
}

// Returns the answer without each set, adding the items in order. The sets are visited in the order
// that they start, so that one growing prefix serves them all.
pub fn fold_in_order<Item, State: Copy, Answer: Copy + Owned, E>(
  items: [Item],
  sets: [List<Int>],
  empty: State,
  add: fn(edit State, Item) fails E,
  answer_of: fn(take State) -> Answer fails E,
  overall: Answer,
) -> List<Answer> fails E {
  var starting_at = List.filled(items.size, List<Int>())
  for number, set in sets {
    if set.first() is some(start) { starting_at[start].push(number) }
  }

  // An empty set starts nowhere, so it keeps the overall answer.
  var prefix = copy empty, without = List.filled(sets.size, overall)
  for start, item in items {
    for number in starting_at[start] {
      var state = copy prefix
      add_after_start(edit state, items, sets[number], add)
      without[number] = answer_of(state)
    }

    add(edit prefix, item)
  }

  without
}

// Adds the items that come after the set's first position and aren't in the set.
fn add_after_start<State: Copy, Item, E>(
  edit state: State,
  items: [Item],
  set: [Int],
  add: fn(edit State, Item) fails E,
) fails E {
  for at, omitted in set {
    run_end = if at + 1 < set.size { set[at + 1] } else { items.size }
    if omitted < run_end { add_all(edit state, items[omitted + 1..run_end], add) }
  }
}

// Returns the answer without each set, by repeated halving.
pub fn fold_any_order<Item, State: Copy, Answer: Copy + Owned, E>(
  items: [Item],
  sets: [List<Int>],
  empty: State,
  add: fn(edit State, Item) fails E,
  answer_of: fn(take State) -> Answer fails E,
) -> List<Answer> fails E {
  if sets.is_empty() { return [] }
  var without = List<Answer>(), marks = List.filled(items.size, false)
  everything = List.filled_by(items.size, at => at)
  halve(edit without, edit marks, items, sets, everything, empty, add, answer_of)
  without
}

// Appends the answers for `sets`. `state` has every item but the `missing` ones, which include all
// that these sets leave out. It adds those that none of them leaves out, and then each half goes on
// from its own copy.
fn halve<Item, State: Copy, Answer: Copy + Owned, E>(
  edit without: List<Answer>,
  edit marks: [Bool],
  items: [Item],
  sets: [List<Int>],
  missing: [Int],
  take state: State,
  add: fn(edit State, Item) fails E,
  answer_of: fn(take State) -> Answer fails E,
) fails E {
  require sets.size > 0
  decreases sets.size

  mark_omitted(edit marks, sets, missing)
  var still_missing = List<Int>()
  for at in missing {
    if marks[at] { still_missing.push(at) } else { add(edit state, items[at]) }
  }

  if sets.size == 1 {
    without.push(answer_of(state))
    return
  }

  middle = sets.size / 2
  halve(edit without, edit marks, items, sets[..middle], still_missing, state, add, answer_of)
  halve(edit without, edit marks, items, sets[middle..], still_missing, state, add, answer_of)
}

// Makes the mark of each of `positions` say whether some set leaves it out. Other marks may be
// stale, since clearing them all for each half would take quadratic time.
fn mark_omitted(edit marks: [Bool], sets: [List<Int>], positions: [Int]) {
  for at in positions { marks[at] = false }
  for set in sets {
    for at in set { marks[at] = true }
  }
}
