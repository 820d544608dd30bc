// Omissions that slide along the list. There's one window for each position, which leaves out the
// items within `radius` places of it. What remains is a prefix and a suffix.

part proofs/windows

import ./folding { add_all, after_adding, folded, ignores_order, is_answer, is_associative }
import ./rows

// The items outside one window.
pub spec fn remaining<Item>(items: [Item], center: Int, radius: Int) -> [Item] {
  require 0 <= center < items.size, radius >= 0

  items[..max(center - radius, 0)] + items[min(center + radius + 1, items.size)..]
}

// Returns the join of all the values, and the join without each window.
internal fn combine<Value: Copy + Owned, E>(
  values: [Value],
  radius: Size,
  empty: Value,
  join: fn(Value, Value) -> Value fails E,
) -> (Value, List<Value>) fails E {
  claim if succeeds { result.1.size == values.size }
  claim if succeeds { identical(result.0, folded(empty, values, join)) }
  claim if succeeds and is_associative(join) {
    every center, value in result.1 {
      identical(value, folded(empty, remaining(values, center, radius), join))
    }
  }

  // Only the windows before this one have a suffix. Each prefix is kept just once, since all the
  // windows that reach the start of the list have the empty value as theirs, and it may be large.
  ending = max(values.size - radius - 1, 0)
  var prefix = copy empty, without = List<Value>()
  without.reserve_exact(values.size)
  for at, value in values[..ending] {
    invariant identical(prefix, folded(empty, values[..at], join))
    invariant without.size == at
    invariant every end, before in without { identical(before, folded(empty, values[..end], join)) }

    next = join(prefix, value)
    without.push(prefix)
    prefix = next
  }

  spec prefixes = without
  for center in ending..values.size {
    invariant without.size == center and identical(without[..ending], prefixes)
    invariant every done in ending..center {
      identical(without[done], folded(empty, values[..max(done - radius, 0)], join))
    }

    start = window_start(center, radius)
    without.push(if start < ending { without[start] } else { prefix })
  }

  for at in ending..values.size {
    invariant identical(prefix, folded(empty, values[..at], join))

    prefix = join(prefix, values[at])
  }

  join_suffixes(edit without[..ending], values, radius, join)
  prove every center, value in without {
    if is_associative(join) {
      identical(value, folded(empty, remaining(values, center, radius), join))
    }
  } by {
    folding.fold_in_parts(
      empty,
      values[..max(center - radius, 0)],
      values[min(center + radius + 1, values.size)..],
      join,
    )
  }

  (prefix, without)
}

// Makes the answer of each window that has a suffix. Until then, `without[center]` is the prefix
// that ends at that center, which no earlier window needs. A suffix starts from the last value and
// not from the empty one, which is already in the prefix.
fn join_suffixes<Value: Copy + Owned, E>(
  edit without: [Value],
  values: [Value],
  radius: Size,
  join: fn(Value, Value) -> Value fails E,
) fails E {
  require without.size == max(values.size - radius - 1, 0)
  claim if succeeds and is_associative(join) {
    every center, value in without {
      identical(
        value,
        folded((old without)[max(center - radius, 0)], values[center + radius + 1..], join),
      )
    }
  }

  if without.is_empty() { return }
  var suffix = copy values[values.size - 1]
  for center in reverse 0..without.size {
    invariant identical(without[..center], (old without)[..center])
    invariant if is_associative(join) and center > 0 {
      identical(suffix, folded(values[center + radius], values[center + radius + 1..], join))
    }

    invariant if is_associative(join) {
      every done in center..without.size {
        identical(
          without[done],
          folded((old without)[max(done - radius, 0)], values[done + radius + 1..], join),
        )
      }
    }

    start = window_start(center, radius)
    proof folding.regroup(without[start], values[center + radius + 1..], join)
    proof folding.regroup(values[center + radius], values[center + radius + 1..], join)
    without[center] = join(without[start], suffix)
    if center > 0 { suffix = join(values[center + radius], suffix) }
  }
}

// Returns the answer without each window, adding the items in order. Only prefixes are shared,
// since from its window on, each omission has a state that no other has.
internal fn fold_in_order<Item, State: Copy, Answer: Copy + Owned, E>(
  items: [Item],
  radius: Size,
  empty: State,
  add: fn(edit State, Item) fails E,
  answer_of: fn(take State) -> Answer fails E,
) -> List<Answer> fails E {
  claim if succeeds { result.size == items.size }
  claim if succeeds {
    are_answers(result, items, radius, empty, add, (_, made) => answer_of(made))
  }

  var prefix = copy empty, without = List<Answer>()
  without.reserve_exact(items.size)
  fold_rows<rows.wide, Item, State, Answer, E>(
    edit without,
    edit prefix,
    items,
    radius,
    add,
    answer_of,
    empty,
  )
  fold_rows<rows.narrow, Item, State, Answer, E>(
    edit without,
    edit prefix,
    items,
    radius,
    add,
    answer_of,
    empty,
  )
  fold_rows<1, Item, State, Answer, E>(
    edit without,
    edit prefix,
    items,
    radius,
    add,
    answer_of,
    empty,
  )
  without
}

// Appends the next answers, for as long as there are enough windows left to fill a row. `prefix`
// has the items before the next window. `empty` is only for the proof.
fn fold_rows<lanes, Item, State: Copy, Answer: Copy + Owned, E>(
  edit without: List<Answer>,
  edit prefix: State,
  items: [Item],
  radius: Size,
  add: fn(edit State, Item) fails E,
  answer_of: fn(take State) -> Answer fails E,
  empty: State,
) fails E {
  require lanes > 0, without.size <= items.size
  spec was_right = is_partway(old without, old prefix, items, radius, empty, add, answer_of)
  claim if succeeds { items.size - lanes < without.size <= items.size }
  claim if succeeds and was_right {
    is_partway(without, prefix, items, radius, empty, add, answer_of)
  }

  while without.size + lanes <= items.size {
    first = without.size

    // Each state is brought to the end of the row's last window, and then they go on together.
    together = window_end(first + lanes - 1, radius, items.size)
    var row = List<State>()
    row.reserve_exact(lanes)
    for lane in 0..lanes {
      invariant if was_right {
        identical(prefix, after_adding(empty, items[..max(first + lane - radius, 0)], add))
      }

      invariant if was_right {
        are_states(row, first, items[..together], radius, empty, add)
      }

      center = first + lane
      proof folding.add_in_parts(
        empty,
        items[..max(center - radius, 0)],
        items[window_end(center, radius, items.size)..together],
        add,
      )
      row.push(prefix)
      add_all(edit row[lane], items[window_end(center, radius, items.size)..together], add)
      if center >= radius { add(edit prefix, items[center - radius]) }
    }

    spec started = row
    rows.add_all<lanes, State, Item, E>(edit row, items[together..], add)
    proof finish_row(started, row, first, items, together, radius, empty, add)
    for lane, state in take row {
      invariant without.size == first + lane
      invariant if was_right {
        are_answers(without, items, radius, empty, add, (_, made) => answer_of(made))
      }

      without.push(answer_of(state))
    }
  }
}

// Returns the state with every item, and the answer without each window, by repeated halving.
internal fn fold_any_order<Item, State: Copy, Answer: Copy + Owned, E>(
  items: [Item],
  radius: Size,
  empty: State,
  add: fn(edit State, Item) fails E,
  answer_for: fn(Size, take State) -> Answer fails E,
) -> (State, List<Answer>) fails E {
  claim if succeeds { result.1.size == items.size }
  claim if succeeds { identical(result.0, after_adding(empty, items, add)) }

  claim if succeeds and ignores_order(add) {
    are_answers(result.1, items, radius, empty, add, answer_for)
  }

  // The rightmost half's state has just a prefix, so in the end it gives the overall answer too.
  var prefix = copy empty, without = List<Answer>(), from: Size = 0
  without.reserve_exact(items.size)
  while from < items.size {
    invariant without.size == from and from <= items.size
    invariant identical(prefix, after_adding(empty, items[..window_start(from, radius)], add))
    invariant if ignores_order(add) { are_answers(without, items, radius, empty, add, answer_for) }

    middle = max((from + items.size) / 2, from + 1)
    proof folding.add_in_parts(
      empty,
      items[..window_start(from, radius)],
      items[window_end(middle - 1, radius, items.size)..],
      add,
    )
    var left = copy prefix
    add_all(edit left, items[window_end(middle - 1, radius, items.size)..], add)
    halve(edit without, items, radius, from, middle, left, add, answer_for, empty)
    add_all(edit prefix, items[window_start(from, radius)..window_start(middle, radius)], add)
    from = middle
  }

  add_all(edit prefix, items[window_start(from, radius)..], add)
  (prefix, without)
}

// Appends the answers for the windows whose centers are `from..to`. `state` has just the items that
// none of them covers. Each half gets its own copy, and adds the items that only the other covers.
// `empty` is only for the proof. As a ProofOnly, it would break that proof for a List as the state.
fn halve<Item, State: Copy, Answer: Copy + Owned, E>(
  edit without: List<Answer>,
  items: [Item],
  radius: Size,
  from: Size,
  to: Size,
  take state: State,
  add: fn(edit State, Item) fails E,
  answer_for: fn(Size, take State) -> Answer fails E,
  empty: State,
) fails E {
  require from < to <= items.size
  decreases to - from
  spec uncovered =
    items[..window_start(from, radius)] + items[window_end(to - 1, radius, items.size)..]
  spec was_right = ignores_order(add)
    and identical(old state, after_adding(empty, uncovered, add))
    and (old without).size == from
    and are_answers(old without, items, radius, empty, add, answer_for)
  claim if succeeds { without.size == (old without).size + to - from }
  claim if succeeds and was_right { are_answers(without, items, radius, empty, add, answer_for) }

  if to - from == 1 {
    without.push(answer_for(without.size, state))
    return
  }

  middle = (from + to) / 2
  (start, right_start) = (window_start(from, radius), window_start(middle, radius))
  left_end = window_end(middle - 1, radius, items.size)
  end = window_end(to - 1, radius, items.size)

  proof folding.add_later(empty, items[..start], items[left_end..end], items[end..], add)
  var left = copy state
  add_all(edit left, items[left_end..end], add)
  halve(edit without, items, radius, from, middle, left, add, answer_for, empty)

  proof folding.add_later(empty, items[..start], items[start..right_start], items[end..], add)
  var right = state
  add_all(edit right, items[start..right_start], add)
  halve(edit without, items, radius, middle, to, right, add, answer_for, empty)
}

fn window_start(center: Size, radius: Size) -> Size { max(center - radius, 0) }

// The position just after a window.
fn window_end(center: Size, radius: Size, size: Size) -> Size { min(center + radius + 1, size) }

// Whether these are the right answers for the first windows. The prover can't yet follow an `every`
// that uses `add` if it's written in the claim itself.
pub spec fn are_answers<Item, State: Copy, Answer>(
  answers: [Answer],
  items: [Item],
  radius: Size,
  empty: State,
  add: fn(edit State, Item),
  answer_for: fn(Size, take State) -> Answer,
) -> Bool {
  answers.size <= min(items.size, 1 << 56) and every center, answer in answers {
    state = after_adding(empty, remaining(items, center, radius), add)
    is_answer(answer, state, made => answer_for(center, made))
  }
}
