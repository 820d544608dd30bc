// Omissions that are scattered through the list. Each set lists the positions that it leaves out,
// in order. Sets may overlap, and a set may repeat a position.

import ./blocks
import ./folding { add_all, folded, is_associative }

pub spec fn is_valid(set: [Int], size: Int) -> Bool {
  (every at in set { 0 <= at < size }) and every later in 0..set.size {
    every earlier in 0..later { set[earlier] <= set[later] }
  }
}

// The items whose positions aren't in the set.
pub spec fn remaining<Item>(items: [Item], set: [Int]) -> [Item] {
  claim result.size <= items.size

  if items.size == 0 { return [] }
  last = items.size - 1
  before = remaining(items[..last], set)
  if set.has(last) { before } else { before + items[last..] }
}

// Returns the join of all the values, and the join without each set.
pub fn combine<Value: Copy + Owned, E>(
  values: [Value],
  sets: [List<Int>],
  empty: Value,
  join: fn(Value, Value) -> Value fails E,
) -> (Value, List<Value>) fails E {
  proved require every set in sets { is_valid(set, values.size) }
  claim if succeeds { result.1.size == sets.size }
  claim if succeeds and is_associative(join) {
    identical(result.0, folded(empty, values, join)) and every number, value in result.1 {
      identical(value, folded(empty, remaining(values, sets[number]), join))
    }
  }

  joined = blocks.build(values, join)
  var without = List<Value>()
  for number, set in sets {
    invariant without.size == number
    invariant if is_associative(join) {
      every done, value in without {
        identical(value, folded(empty, remaining(values, sets[done]), join))
      }
    }

    var total = copy empty, from = 0
    for at, omitted in set {
      invariant from == if at == 0 { 0 } else { set[at - 1] + 1 }
      invariant if is_associative(join) {
        identical(total, folded(empty, remaining(values[..from], set), join))
      }

      proof fold_gap(empty, values, set, at, join)
      joined.join_run(edit total, from, omitted, join)
      from = omitted + 1
    }

    proof fold_gap(empty, values, set, set.size, join)
    joined.join_run(edit total, from, values.size, join)
    without.push(total)
  }

  var overall = copy empty
  joined.join_run(edit overall, 0, values.size, join)
  (overall, without)
}

// Returns the answer without each set, adding the items in order. The sets are visited in the order
// that they start, so that one growing prefix serves them all.
pub fn fold_in_order<Item, State: Copy, Answer: Copy + Owned, E>(
  items: [Item],
  sets: [List<Int>],
  empty: State,
  add: fn(edit State, Item) fails E,
  answer_of: fn(take State) -> Answer fails E,
  overall: Answer,
) -> List<Answer> fails E {
  var starting_at = List.filled(items.size, List<Int>())
  for number, set in sets {
    if set.first() is some(start) { starting_at[start].push(number) }
  }

  // An empty set starts nowhere, so it keeps the overall answer.
  var prefix = copy empty, without = List.filled(sets.size, overall)
  for start, item in items {
    for number in starting_at[start] {
      var state = copy prefix
      add_after_start(edit state, items, sets[number], add)
      without[number] = answer_of(state)
    }

    add(edit prefix, item)
  }

  without
}

// Adds the items that come after the set's first position and aren't in the set.
fn add_after_start<State: Copy, Item, E>(
  edit state: State,
  items: [Item],
  set: [Int],
  add: fn(edit State, Item) fails E,
) fails E {
  for at, omitted in set {
    run_end = if at + 1 < set.size { set[at + 1] } else { items.size }
    if omitted < run_end { add_all(edit state, items[omitted + 1..run_end], add) }
  }
}

// Returns the answer without each set, by repeated halving.
pub fn fold_any_order<Item, State: Copy, Answer: Copy + Owned, E>(
  items: [Item],
  sets: [List<Int>],
  empty: State,
  add: fn(edit State, Item) fails E,
  answer_of: fn(take State) -> Answer fails E,
) -> List<Answer> fails E {
  if sets.is_empty() { return [] }
  var without = List<Answer>(), marks = List.filled(items.size, false)
  everything = List.filled_by(items.size, at => at)
  halve(edit without, edit marks, items, sets, everything, empty, add, answer_of)
  without
}

// Appends the answers for `sets`. `state` has every item but the `missing` ones, which include all
// that these sets leave out. It adds those that none of them leaves out, and then each half goes on
// from its own copy.
fn halve<Item, State: Copy, Answer: Copy + Owned, E>(
  edit without: List<Answer>,
  edit marks: [Bool],
  items: [Item],
  sets: [List<Int>],
  missing: [Int],
  take state: State,
  add: fn(edit State, Item) fails E,
  answer_of: fn(take State) -> Answer fails E,
) fails E {
  require sets.size > 0
  decreases sets.size

  mark_omitted(edit marks, sets, missing)
  var still_missing = List<Int>()
  for at in missing {
    if marks[at] { still_missing.push(at) } else { add(edit state, items[at]) }
  }

  if sets.size == 1 {
    without.push(answer_of(state))
    return
  }

  middle = sets.size / 2
  halve(edit without, edit marks, items, sets[..middle], still_missing, state, add, answer_of)
  halve(edit without, edit marks, items, sets[middle..], still_missing, state, add, answer_of)
}

// Makes the mark of each of `positions` say whether some set leaves it out. Other marks may be
// stale, since clearing them all for each half would take quadratic time.
fn mark_omitted(edit marks: [Bool], sets: [List<Int>], positions: [Int]) {
  for at in positions { marks[at] = false }
  for set in sets {
    for at in set { marks[at] = true }
  }
}

// A run that the set doesn't touch remains whole.
proof fn run_remains<Item>(items: [Item], set: [Int], from: Int, to: Int) {
  require 0 <= from <= to <= items.size, every at in set { at < from or to <= at }
  claim identical(remaining(items[..to], set), remaining(items[..from], set) + items[from..to])

  if from < to { run_remains(items, set, from, to - 1) }
}

// To get from one of a set's positions past the next, a fold takes just the run between them. Gap 0
// comes before the first position, and the last gap runs to the end of the list.
proof fn fold_gap<State: Copy, Item>(
  empty: State,
  items: [Item],
  set: [Int],
  gap: Int,
  step: fn(State, Item) -> State,
) {
  require is_valid(set, items.size), 0 <= gap <= set.size

  from = if gap == 0 { 0 } else { set[gap - 1] + 1 }
  to = if gap == set.size { items.size } else { set[gap] }
  claim identical(
    folded(empty, remaining(items[..min(to + 1, items.size)], set), step),
    folded(folded(empty, remaining(items[..from], set), step), items[min(from, to)..to], step),
  )

  if from <= to {
    run_remains(items, set, from, to)
    prove identical(remaining(items[..min(to + 1, items.size)], set), remaining(items[..to], set))
    folding.fold_in_parts(empty, remaining(items[..from], set), items[from..to], step)
  }
}
