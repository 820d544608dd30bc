// Lists of positions to leave out: the definitions that the claims about groups and sets are
// written in. None of this is compiled.

part proofs/positions

import ./folding { after_adding, folded, ignores_order }

// The items whose positions aren't in the set.
pub spec fn remaining<Item>(items: [Item], set: [Int]) -> [Item] { remaining_from(items, set, 0) }

// The same, for a part of a list, whose first item has the position `start`.
pub spec fn remaining_from<Item>(items: [Item], set: [Int], start: Int) -> [Item] {
  claim result.size <= items.size

  if items.size == 0 { return [] }
  last = items.size - 1
  before = remaining_from(items[..last], set, start)
  if set.has(start + last) { before } else { before + items[last..] }
}

// What `empty` becomes after the items outside a set are added, in their original order.
pub spec fn state_without<State: Copy, Item>(
  set: [Int],
  items: [Item],
  empty: State,
  add: fn(edit State, Item),
) -> State {
  after_adding(empty, remaining(items, set), add)
}

// The items at some positions.
pub spec fn picked<Item>(items: [Item], positions: [Int]) -> [Item] {
  require are_within(positions, items.size)
  claim result.size == positions.size
  claim every k, at in positions { identical(result[k], items[at]) }

  at = positions.last() else return []
  picked(items, positions[..positions.size - 1]) + items[at..at + 1]
}

pub spec fn has_no_repeats(positions: [Int]) -> Bool {
  every later in 0..positions.size {
    every earlier in 0..later { positions[earlier] != positions[later] }
  }
}

pub spec fn is_rising(numbers: [Int]) -> Bool {
  every later in 0..numbers.size {
    every earlier in 0..later { numbers[earlier] < numbers[later] }
  }
}

pub spec fn are_within(positions: [Int], size: Int) -> Bool {
  every at in positions { 0 <= at < size }
}

pub spec fn is_ascending(numbers: [Int]) -> Bool {
  every later in 0..numbers.size {
    every earlier in 0..later { numbers[earlier] <= numbers[later] }
  }
}

// Whether `set` has just the positions of `list`, in order.
pub spec fn is_sorting(set: [Int], list: [Int]) -> Bool {
  set.size == list.size
    and is_ascending(set)
    and (every at in set { list.has(at) })
    and every at in list { set.has(at) }
}

// Whether the list has each position of `0..size` just once, and no other.
pub spec fn has_each_once(positions: [Int], size: Int) -> Bool {
  are_within(positions, size) and every at in 0..size { positions.count_of(at) == 1 }
}
