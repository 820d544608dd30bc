// Lemmas about the items that a set of positions leaves.

part of positions

// A run that the set doesn't touch remains whole.
pub proof fn run_remains<Item>(items: [Item], set: [Int], start: Int, from: Int, to: Int) {
  require 0 <= from <= to <= items.size, every at in set { at < start + from or start + to <= at }
  claim identical(
    remaining_from(items[..to], set, start),
    remaining_from(items[..from], set, start) + items[from..to],
  )

  if from < to { run_remains(items, set, start, from, to - 1) }
}

pub proof fn fold_run<State: Copy, Item>(
  empty: State,
  items: [Item],
  set: [Int],
  start: Int,
  from: Int,
  to: Int,
  step: fn(State, Item) -> State,
) {
  require 0 <= from <= to <= items.size, every at in set { at < start + from or start + to <= at }
  claim identical(
    folded(empty, remaining_from(items[..to], set, start), step),
    folded(folded(empty, remaining_from(items[..from], set, start), step), items[from..to], step),
  )

  run_remains(items, set, start, from, to)
  folding.fold_in_parts(empty, remaining_from(items[..from], set, start), items[from..to], step)
}

// To get from one of a set's positions past the next, which is `set[gap]`, a fold takes just the
// run `from..to` between them. If the position is repeated, `to` is just before `from`.
pub proof fn fold_gap<State: Copy, Item>(
  empty: State,
  items: [Item],
  set: [Int],
  start: Int,
  gap: Int,
  from: Int,
  to: Int,
  step: fn(State, Item) -> State,
) {
  require is_ascending(set),
    0 <= gap <= set.size,
    0 <= from <= items.size,
    max(from - 1, 0) <= to <= items.size
  require gap == 0 or set[gap - 1] < start + from, gap == set.size or start + to <= set[gap]
  require to == items.size or (gap < set.size and set[gap] == start + to)
  claim identical(
    folded(empty, remaining_from(items[..min(to + 1, items.size)], set, start), step),
    folded(
      folded(empty, remaining_from(items[..from], set, start), step),
      items[min(from, to)..to],
      step,
    ),
  )

  if from <= to { fold_run(empty, items, set, start, from, to, step) }
}

pub proof fn remains_in_parts<Item>(first: [Item], second: [Item], set: [Int]) {
  claim identical(
    remaining(first + second, set),
    remaining(first, set) + remaining_from(second, set, first.size),
  )

  if second.size > 0 { remains_in_parts(first, second[..second.size - 1], set) }
}

pub proof fn nothing_remains<Item>(items: [Item], set: [Int]) {
  require every at in 0..items.size { set.has(at) }
  claim remaining(items, set).size == 0

  if items.size > 0 { nothing_remains(items[..items.size - 1], set) }
}

pub proof fn same_members<Item>(items: [Item], set: [Int], other: [Int]) {
  require every at in 0..items.size { set.has(at) == other.has(at) }
  claim identical(remaining(items, set), remaining(items, other))

  if items.size > 0 { same_members(items[..items.size - 1], set, other) }
}

// Taking a position out of a set is the same as adding its item at the end.
pub proof fn restore<State: Copy, Item>(
  larger: [Int],
  smaller: [Int],
  at: Int,
  items: [Item],
  empty: State,
  add: fn(edit State, Item),
) {
  require 0 <= at < items.size, not smaller.has(at)
  require every other in 0..items.size { larger.has(other) == (other == at or smaller.has(other)) }
  claim if ignores_order(add) {
    identical(
      state_without(smaller, items, empty, add),
      after_adding(state_without(larger, items, empty, add), items[at..at + 1], add),
    )
  }

  last = items.size - 1
  if at < last { restore(larger, smaller, at, items[..last], empty, add) }
}

// The same, for a run of positions from the middle of a set.
pub proof fn restore_all<State: Copy, Item>(
  set: [Int],
  from: Int,
  to: Int,
  items: [Item],
  empty: State,
  add: fn(edit State, Item),
) {
  require 0 <= from <= to <= set.size, are_within(set, items.size), has_no_repeats(set)
  decreases to
  claim if ignores_order(add) {
    identical(
      state_without(set[..from] + set[to..], items, empty, add),
      after_adding(state_without(set, items, empty, add), picked(items, set[from..to]), add),
    )
  }

  if from < to {
    restore_all(set, from, to - 1, items, empty, add)
    restore(set[..from] + set[to - 1..], set[..from] + set[to..], set[to - 1], items, empty, add)
  }
}

pub proof fn once_means_no_repeats(positions: [Int], size: Int) {
  require has_each_once(positions, size)
  claim has_no_repeats(positions)

  prove every later in 0..positions.size { not positions[..later].has(positions[later]) } by {
    count_of_concat(positions[..later], positions[later..], positions[later])
  }
}
