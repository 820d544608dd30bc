// Folds the items that each of some sets leaves, in any order.

import ./folding { ignores_order }
import ./positions { are_within, is_rising, state_without }
import ./sets { Sets, are_answers }

// Returns the answer without each set, by repeated halving.
internal fn fold_any_order<Item, State: Copy, Answer: Copy + Owned, E>(
  items: [Item],
  omitted: Sets,
  empty: State,
  add: fn(edit State, Item) fails E,
  answer_for: fn(Size, take State) -> Answer fails E,
) -> List<Answer> fails E {
  proved require omitted.are_valid(items.size)
  claim if succeeds { result.size == omitted.count() }
  claim if succeeds and ignores_order(add) {
    are_answers(result, items, omitted, empty, add, answer_for)
  }

  if omitted.count() == 0 { return [] }
  var without = List<Answer>(), marks = List.filled(items.size, false)
  everything = List.filled_by(items.size, at => at)
  proof positions.nothing_remains(items, everything)
  halve(
    edit without,
    edit marks,
    items,
    omitted,
    omitted.count(),
    everything,
    empty,
    add,
    answer_for,
    empty,
  )
  without
}

// Appends the answers for the next `count` sets. `state` has every item but the `missing` ones,
// which include all that these sets leave out. It adds those that none of them leaves out, and then
// each half goes on from its own copy. Here and below, `empty` is only for the proof.
fn halve<Item, State: Copy, Answer: Copy + Owned, E>(
  edit without: List<Answer>,
  edit marks: [Bool],
  items: [Item],
  omitted: Sets,
  count: Size,
  missing: [Int],
  take state: State,
  add: fn(edit State, Item) fails E,
  answer_for: fn(Size, take State) -> Answer fails E,
  empty: State,
) fails E {
  require count > 0, without.size + count <= omitted.count(), marks.size == items.size
  require missing.all(at => 0 <= at < items.size)
  spec done = (old without).size
  proved require omitted.are_valid(items.size), is_rising(missing)
  proved require every at in omitted.between(done, done + count) { missing.has(at) }
  decreases count
  spec was_right = ignores_order(add)
    and identical(old state, state_without(missing, items, empty, add))
    and are_answers(old without, items, omitted, empty, add, answer_for)
  claim if succeeds { without.size == old without.size + count }
  claim if succeeds and was_right { are_answers(without, items, omitted, empty, add, answer_for) }

  mark_omitted(edit marks, missing, omitted, without.size, without.size + count)
  marked = add_unmarked(edit state, items, missing, marks, add, empty)
  if count == 1 {
    proof positions.same_members(items, marked, omitted.set(without.size))
    without.push(answer_for(without.size, state))
    return
  }

  half = count / 2
  halve(edit without, edit marks, items, omitted, half, marked, state, add, answer_for, empty)
  rest = count - half
  halve(edit without, edit marks, items, omitted, rest, marked, state, add, answer_for, empty)
}

// Makes the mark of each missing item say whether one of the sets `from..to` leaves it out. Other
// marks may be stale, since clearing them all for each half would take quadratic time.
inline fn mark_omitted(edit marks: [Bool], missing: [Int], omitted: Sets, from: Int, to: Int) {
  proved require omitted.are_valid(marks.size),
    are_within(missing, marks.size),
    0 <= from <= to <= omitted.count()
  claim every at in missing { marks[at] == omitted.between(from, to).has(at) }

  for at in missing { marks[at] = false }
  first = omitted.starts[from]
  for slot in first..omitted.starts[to] {
    invariant every at in missing { marks[at] == omitted.slots()[first..slot].has(at) }

    marks[omitted.member_in(slot, 0, marks.size)] = true
  }
}

// Adds the missing items that aren't marked, and returns the positions of those that are.
inline fn add_unmarked<State: Copy, Item, E>(
  edit state: State,
  items: [Item],
  missing: [Int],
  marks: [Bool],
  add: fn(edit State, Item) fails E,
  empty: State,
) -> List<Int> fails E {
  proved require is_rising(missing), are_within(missing, items.size), marks.size == items.size
  spec was_right =
    ignores_order(add) and identical(old state, state_without(missing, items, empty, add))
  claim if succeeds { are_marked(result, missing, marks) }
  claim if succeeds and was_right { identical(state, state_without(result, items, empty, add)) }

  var marked = List<Int>()
  for next, at in missing {
    invariant are_marked(marked, missing[..next], marks)
    invariant if was_right {
      identical(state, state_without(marked + missing[next..], items, empty, add))
    }

    if marks[at] {
      marked.push(at)
    } else {
      proof positions.restore(
        marked + missing[next..],
        marked + missing[next + 1..],
        at,
        items,
        empty,
        add,
      )
      add(edit state, items[at])
    }
  }

  marked
}

// Whether `kept` has just those of the positions that are marked, still in order.
spec fn are_marked(kept: [Int], given: [Int], marks: [Bool]) -> Bool {
  is_rising(kept)
    and (every at in kept { given.has(at) and marks.get(at) == true })
    and every at in given {
      if marks.get(at) == true { kept.has(at) }
    }
}
