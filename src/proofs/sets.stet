// Lemmas for sets.stet, and the definitions that only its helpers' proofs use.

part of sets

spec fn is_rising(positions: [Int]) -> Bool {
  every later in 0..positions.size {
    every earlier in 0..later { positions[earlier] < positions[later] }
  }
}

spec fn covers(positions: [Int], sets: [List<Int>]) -> Bool {
  every set in sets {
    every at in set { positions.has(at) }
  }
}

// Whether the answers are right for the sets that are empty, start before `start` or are `done`.
spec fn are_answers_up_to<Item, State: Copy, Answer>(
  start: Int,
  done: [Int],
  answers: [Answer],
  items: [Item],
  sets: [List<Int>],
  empty: State,
  add: fn(edit State, Item),
  answer_of: fn(take State) -> Answer,
) -> Bool {
  answers.size == sets.size and every number, set in sets {
    if set.size == 0 or set[0] < start or done.has(number) {
      is_answer(answers[number], after_adding(empty, remaining(items, set), add), answer_of)
    }
  }
}

// A run that the set doesn't touch remains whole.
proof fn run_remains<Item>(items: [Item], set: [Int], from: Int, to: Int) {
  require 0 <= from <= to <= items.size, every at in set { at < from or to <= at }
  claim identical(remaining(items[..to], set), remaining(items[..from], set) + items[from..to])

  if from < to { run_remains(items, set, from, to - 1) }
}

// To get from one of a set's positions past the next, a fold takes just the run between them. Gap 0
// comes before the first position, and the last gap runs to the end of the list.
proof fn fold_gap<State: Copy, Item>(
  empty: State,
  items: [Item],
  set: [Int],
  gap: Int,
  step: fn(State, Item) -> State,
) {
  require is_valid(set, items.size), 0 <= gap <= set.size

  from = if gap == 0 { 0 } else { set[gap - 1] + 1 }
  to = if gap == set.size { items.size } else { set[gap] }
  claim identical(
    folded(empty, remaining(items[..min(to + 1, items.size)], set), step),
    folded(folded(empty, remaining(items[..from], set), step), items[min(from, to)..to], step),
  )

  if from <= to {
    run_remains(items, set, from, to)
    folding.fold_in_parts(empty, remaining(items[..from], set), items[from..to], step)
  }
}

proof fn nothing_remains<Item>(items: [Item], set: [Int]) {
  require items.size <= set.size, every at in 0..items.size { set[at] == at }
  claim remaining(items, set).size == 0

  if items.size > 0 { nothing_remains(items[..items.size - 1], set) }
}

proof fn same_members<Item>(items: [Item], set: [Int], other: [Int]) {
  require every at in 0..items.size { set.has(at) == other.has(at) }
  claim identical(remaining(items, set), remaining(items, other))

  if items.size > 0 { same_members(items[..items.size - 1], set, other) }
}

// Taking a position out of the set is the same as adding its item at the end.
proof fn restore<State: Copy, Item>(
  empty: State,
  items: [Item],
  before: [Int],
  at: Int,
  after: [Int],
  add: fn(edit State, Item),
) {
  smaller = before + after
  larger = before + [at] + after
  claim if ignores_order(add) and 0 <= at < items.size and not smaller.has(at) {
    identical(
      after_adding(empty, remaining(items, smaller), add),
      after_adding(after_adding(empty, remaining(items, larger), add), items[at..at + 1], add),
    )
  }

  last = items.size - 1
  if 0 <= at < last { restore(empty, items[..last], before, at, after, add) }
}
