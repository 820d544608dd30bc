// Omissions that are scattered through the list. Each set lists the positions that it leaves out,
// in order. Sets may overlap, and a set may repeat a position.

part proofs/sets

import ./blocks
import ./folding { add_all, added, after_adding, folded, ignores_order, is_answer, is_associative }

pub spec fn is_valid(set: [Int], size: Int) -> Bool {
  (every at in set { 0 <= at < size }) and every later in 0..set.size {
    every earlier in 0..later { set[earlier] <= set[later] }
  }
}

// The items whose positions aren't in the set.
pub spec fn remaining<Item>(items: [Item], set: [Int]) -> [Item] {
  claim result.size <= items.size

  if items.size == 0 { return [] }
  last = items.size - 1
  before = remaining(items[..last], set)
  if set.has(last) { before } else { before + items[last..] }
}

// Returns the join of all the values, and the join without each set.
pub fn combine<Value: Copy + Owned, E>(
  values: [Value],
  sets: [List<Int>],
  empty: Value,
  join: fn(Value, Value) -> Value fails E,
) -> (Value, List<Value>) fails E {
  proved require every set in sets { is_valid(set, values.size) }
  claim if succeeds { result.1.size == sets.size }
  claim if succeeds and is_associative(join) {
    identical(result.0, folded(empty, values, join)) and every number, value in result.1 {
      identical(value, folded(empty, remaining(values, sets[number]), join))
    }
  }

  joined = blocks.build(values, join)
  var without = List<Value>()
  for number, set in sets {
    invariant without.size == number

    var total = copy empty, from = 0
    for at, omitted in set {
      invariant from == if at == 0 { 0 } else { set[at - 1] + 1 }
      invariant if is_associative(join) {
        identical(total, folded(empty, remaining(values[..from], set), join))
      }

      proof fold_gap(empty, values, set, at, join)
      joined.join_run(edit total, from, omitted, join)
      from = omitted + 1
    }

    proof fold_gap(empty, values, set, set.size, join)
    joined.join_run(edit total, from, values.size, join)
    without.push(total)
  }

  var overall = copy empty
  joined.join_run(edit overall, 0, values.size, join)
  (overall, without)
}

// Returns the answer without each set, adding the items in order. The sets are visited in the order
// that they start, so that one growing prefix serves them all.
pub fn fold_in_order<Item, State: Copy, Answer: Copy + Owned, E>(
  items: [Item],
  sets: [List<Int>],
  empty: State,
  add: fn(edit State, Item) fails E,
  answer_of: fn(take State) -> Answer fails E,
  overall: Answer,
) -> List<Answer> fails E {
  proved require every set in sets { is_valid(set, items.size) }
  spec has_overall = is_answer(overall, after_adding(empty, items, add), answer_of)
  claim if succeeds { result.size == sets.size }
  claim if succeeds and has_overall { are_answers(result, items, sets, empty, add, answer_of) }

  starting_at = by_start(sets, items.size)

  // An empty set starts nowhere, so it keeps the overall answer.
  prove every set in sets {
    if set.size == 0 { identical(remaining(items, set), items) }
  } by {
    run_remains(items, set, 0, items.size)
  }

  var prefix = copy empty, without = List.filled(sets.size, overall)
  for start, item in items {
    invariant identical(prefix, after_adding(empty, items[..start], add))
    invariant if has_overall {
      are_answers_up_to(start, [], without, items, sets, empty, add, answer_of)
    }

    numbers = starting_at[start]
    for at, number in numbers {
      invariant if has_overall {
        are_answers_up_to(start, numbers[..at], without, items, sets, empty, add, answer_of)
      }

      var state = copy prefix
      proof run_remains(items, sets[number], 0, start)
      add_after_start(edit state, items, sets[number], add, proof_only(empty))
      without[number] = answer_of(state)
    }

    add(edit prefix, item)
  }

  without
}

// Lists, for each position, the numbers of the sets that start there.
fn by_start(sets: [List<Int>], size: Size) -> List<List<Int>> {
  claim result.size == size
  claim every start, numbers in result {
    every number in numbers { 0 <= number < sets.size and sets[number].first() == start }
  }

  claim every number, set in sets {
    if set.size > 0 { 0 <= set[0] < size and result[set[0]].has(number) }
  }

  var starting_at = List.filled(size, List<Int>())
  for number, set in sets {
    if set.first() is some(start) { starting_at[start].push(number) }
  }

  starting_at
}

// Adds the items that come after the set's first position and aren't in the set.
fn add_after_start<State: Copy, Item, E>(
  edit state: State,
  items: [Item],
  set: [Int],
  add: fn(edit State, Item) fails E,
  empty: ProofOnly<State>,
) fails E {
  proved require set.size > 0, is_valid(set, items.size)
  spec had_prefix = identical(old state, after_adding(empty, remaining(items[..set[0]], set), add))
  claim if succeeds and had_prefix {
    identical(state, after_adding(empty, remaining(items, set), add))
  }

  for at, omitted in set {
    spec done = if at < set.size { set[at] + 1 } else { items.size }

    invariant if had_prefix {
      identical(state, after_adding(empty, remaining(items[..done], set), add))
    }

    proof fold_gap(empty, items, set, at + 1, (before, item) => added(before, item, add))
    run_end = if at + 1 < set.size { set[at + 1] } else { items.size }
    if omitted < run_end { add_all(edit state, items[omitted + 1..run_end], add) }
  }
}

// Returns the answer without each set, by repeated halving.
pub fn fold_any_order<Item, State: Copy, Answer: Copy + Owned, E>(
  items: [Item],
  sets: [List<Int>],
  empty: State,
  add: fn(edit State, Item) fails E,
  answer_of: fn(take State) -> Answer fails E,
) -> List<Answer> fails E {
  proved require every set in sets { is_valid(set, items.size) }
  claim if succeeds { result.size == sets.size }
  claim if succeeds and ignores_order(add) {
    are_answers(result, items, sets, empty, add, answer_of)
  }

  if sets.is_empty() { return [] }
  var without = List<Answer>(), marks = List.filled(items.size, false)
  everything = List.filled_by(items.size, at => at)
  proof nothing_remains(items, everything)
  halve(edit without, edit marks, items, sets, everything, empty, add, answer_of, proof_only(empty))
  without
}

// Appends the answers for `sets`. `state` has every item but the `missing` ones, which include all
// that these sets leave out. It adds those that none of them leaves out, and then each half goes on
// from its own copy.
fn halve<Item, State: Copy, Answer: Copy + Owned, E>(
  edit without: List<Answer>,
  edit marks: [Bool],
  items: [Item],
  sets: [List<Int>],
  missing: [Int],
  take state: State,
  add: fn(edit State, Item) fails E,
  answer_of: fn(take State) -> Answer fails E,
  empty: ProofOnly<State>,
) fails E {
  require sets.size > 0
  proved require is_rising(missing), covers(missing, sets)
  decreases sets.size
  spec done = (old without).size
  spec was_right =
    ignores_order(add) and identical(old state, after_adding(empty, remaining(items, missing), add))
  claim if succeeds {
    without.size == done + sets.size and identical(without[..done], old without)
  }

  claim if succeeds and was_right {
    are_answers(without[done..], items, sets, empty, add, answer_of)
  }

  mark_omitted(edit marks, sets, missing)
  omitted = add_unmarked(edit state, items, missing, marks, add, empty)
  if sets.size == 1 {
    proof same_members(items, omitted, sets[0])
    without.push(answer_of(state))
    return
  }

  middle = sets.size / 2
  halve(edit without, edit marks, items, sets[..middle], omitted, state, add, answer_of, empty)
  halve(edit without, edit marks, items, sets[middle..], omitted, state, add, answer_of, empty)
}

// Makes the mark of each of `positions` say whether some set leaves it out. Other marks may be
// stale, since clearing them all for each half would take quadratic time.
fn mark_omitted(edit marks: [Bool], sets: [List<Int>], positions: [Int]) {
  claim every at in positions {
    0 <= at < marks.size and marks[at] == any set in sets { set.has(at) }
  }

  for at in positions { marks[at] = false }
  for number, set in sets {
    for member, omitted in set {
      invariant every at in positions {
        0 <= at < marks.size
          and marks[at] == (set[..member].has(at) or any done in 0..number { sets[done].has(at) })
      }

      marks[omitted] = true
    }
  }
}

// Adds the missing items that aren't marked, and returns the positions of those that are.
fn add_unmarked<State: Copy, Item, E>(
  edit state: State,
  items: [Item],
  missing: [Int],
  marks: [Bool],
  add: fn(edit State, Item) fails E,
  empty: ProofOnly<State>,
) -> List<Int> fails E {
  proved require is_rising(missing)
  spec was_right =
    ignores_order(add) and identical(old state, after_adding(empty, remaining(items, missing), add))
  claim if succeeds { is_rising(result) }
  claim if succeeds {
    every at in result { missing.has(at) and marks.get(at) == true }
  }

  claim if succeeds {
    every at in missing {
      if marks.get(at) == true { result.has(at) }
    }
  }

  claim if succeeds and was_right {
    identical(state, after_adding(empty, remaining(items, result), add))
  }

  var marked = List<Int>()
  for next, at in missing {
    invariant every kept in marked { missing[..next].has(kept) and marks.get(kept) == true }

    invariant if was_right {
      identical(state, after_adding(empty, remaining(items, marked + missing[next..]), add))
    }

    if marks[at] {
      marked.push(at)
    } else {
      prove not (marked + missing[next + 1..]).has(at)
      proof restore(empty, items, marked, at, missing[next + 1..], add)
      add(edit state, items[at])
    }
  }

  marked
}

// Whether these are the right answers for the first sets.
pub spec fn are_answers<Item, State: Copy, Answer>(
  answers: [Answer],
  items: [Item],
  sets: [List<Int>],
  empty: State,
  add: fn(edit State, Item),
  answer_of: fn(take State) -> Answer,
) -> Bool {
  answers.size <= sets.size and every number, answer in answers {
    is_answer(answer, after_adding(empty, remaining(items, sets[number]), add), answer_of)
  }
}
