// Adds items to several states side by side. A single fold has to wait for each step before the
// next, but a row's steps overlap, and become vector instructions if the states are numbers.

import cpu/simd512

// Omissions are taken in wide rows, what's left of them in narrow ones, and the last few singly.
pub const wide = 32
pub const narrow = 4

// Adds the items, in order, to each state.
pub simd fn add_all<lanes, State: Copy, Item, E>(
  take states: [State; lanes],
  items: [Item],
  add: fn(edit State, Item) fails E,
) -> [State; lanes] fails E {
  simd512.enable()
  var row = states
  for item in items {
    for lane in 0..lanes { add(edit row[lane], item) }
  }

  row
}

// The same, but each item has a mask in `skips`, with a bit for each lane that doesn't get it.
pub simd fn add_unskipped<lanes, State: Copy, Item, E>(
  take states: [State; lanes],
  items: [Item],
  skips: [u32],
  add: fn(edit State, Item) fails E,
) -> [State; lanes] fails E {
  require skips.size == items.size, lanes <= wide

  simd512.enable()
  var row = states
  for at, item in items {
    skip = skips[at]
    if skip == 0 {
      for lane in 0..lanes { add(edit row[lane], item) }
    } else {
      for lane in 0..lanes {
        if (skip >> lane) & 1 == 0 { add(edit row[lane], item) }
      }
    }
  }

  row
}
