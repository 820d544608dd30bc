// Adds items to several states side by side. A single fold has to wait for each step before the
// next, but a row's steps overlap, and become vector instructions if the states are numbers.
//
// A row is kept in a List, and edited there. A state may be a large array, so an array of states
// could overflow the stack.

import cpu/simd512
import ./folding { after_adding }

// Omissions are taken in wide rows, what's left of them in narrow ones, and the last few singly.
pub const wide = 32
pub const narrow = 4

// Adds the items, in order, to each state.
internal simd fn add_all<lanes, State: Copy, Item, E>(
  edit row: [State],
  items: [Item],
  add: fn(edit State, Item) fails E,
) fails E {
  require row.size == lanes
  claim if succeeds { have_added(row, old row, items, add) }

  simd512.enable()
  for item in items { add_to_row<lanes, State, Item, E>(edit row, item, add) }
}

// The same, but each item has a mask in `skips`, with a bit for each lane that doesn't get it.
internal simd fn add_unskipped<lanes, State: Copy, Item, E>(
  edit row: [State],
  items: [Item],
  skips: [u32],
  add: fn(edit State, Item) fails E,
) fails E {
  require skips.size == items.size, row.size == lanes, lanes <= wide
  claim if succeeds { have_added_unskipped(row, old row, items, skips, add) }

  simd512.enable()
  spec before = row
  for at, item in items {
    invariant have_added_unskipped(row, before, items[..at], skips, add)

    skip = skips[at]
    if skip == 0 {
      add_to_row<lanes, State, Item, E>(edit row, item, add)
    } else {
      for lane in 0..lanes {
        invariant have_added_unskipped(row[..lane], before[..lane], items[..at + 1], skips, add)

        if (skip >> lane) & 1 == 0 { add(edit row[lane], item) }
      }
    }
  }
}

inline fn add_to_row<lanes, State: Copy, Item, E>(
  edit row: [State],
  item: Item,
  add: fn(edit State, Item) fails E,
) fails E {
  require row.size == lanes
  claim if succeeds { have_added(row, old row, [item], add) }

  for lane in 0..lanes { add(edit row[lane], item) }
}

// Whether each state of a row is what the one `before` it becomes after the items are added.
pub spec fn have_added<State: Copy, Item>(
  row: [State],
  before: [State],
  items: [Item],
  add: fn(edit State, Item),
) -> Bool {
  row.size == before.size
    and every lane, state in row { identical(state, after_adding(before[lane], items, add)) }
}

pub spec fn have_added_unskipped<State: Copy, Item>(
  row: [State],
  before: [State],
  items: [Item],
  skips: [u32],
  add: fn(edit State, Item),
) -> Bool {
  row.size == before.size
    and row.size <= wide
    and items.size <= skips.size
    and every lane, state in row {
      identical(state, after_adding(before[lane], unskipped(items, skips, lane), add))
    }
}

// The items that one lane gets.
pub spec fn unskipped<Item>(items: [Item], skips: [u32], lane: Int) -> [Item] {
  require items.size <= skips.size, 0 <= lane < wide
  claim result.size <= items.size

  if items.size == 0 { return [] }
  last = items.size - 1
  before = unskipped(items[..last], skips, lane)
  if has_bit32(skips[last], lane) { before } else { before + items[last..] }
}
