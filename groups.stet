// Omissions that divide the items among them, so that each item is left out just once.

import ./folding { always_returns, gives }
import ./sets { Sets }

// `numbers` has the number of each item's group, unless there are too many groups for a u16.
pub data Groups<Label> { keys: List<Label>, members: Sets, numbers: Frozen<List<u16>>? }

// Returns the keys, in the order that they first appear, and their groups.
internal fn by_key<Item, Label: Key + Copy, E>(
  items: [Item],
  key_of: fn(Item) -> Label fails E,
) -> Groups<Label> fails E {
  claim if succeeds { result.keys.size == result.members.count() }
  claim if succeeds and result.numbers is some(numbers) { numbers.size == items.size }
  claim if succeeds { are_valid(result.members, result.numbers, items.size) }
  claim if succeeds {
    always_returns(key_of, items) and result.keys == distinct(items.map(key_of))
  }

  claim if succeeds {
    every number, key in result.keys {
      every at, item in items { result.members.set(number).has(at) == (key_of(item) == key) }
    }
  }

  var keys = Map<Label, ()>(), numbers = List<u16>()
  numbers.reserve_exact(items.size)
  number_items(edit numbers, edit keys, items, key_of, 1 << 16, u16, Int)
  if numbers.size == items.size {
    members = sets.of_numbers(numbers, n => n, keys.size)
    return Groups { keys: keys.keys(), members, numbers: Frozen.of(numbers) }
  }

  var wide = numbers.map(n => Size(n))
  wide.reserve_exact(items.size - wide.size)
  number_items(edit wide, edit keys, items, key_of, Int.max_value(), n => n, n => n)
  Groups { keys: keys.keys(), members: sets.of_numbers(wide, n => n, keys.size), numbers: none }
}

// Appends the group's number for each item that has none yet. Stops if there are `most` groups.
inline fn number_items<Item, Label: Key + Copy, Number: Plain, E>(
  edit numbers: List<Number>,
  edit keys: Map<Label, ()>,
  items: [Item],
  key_of: fn(Item) -> Label fails E,
  most: Int,
  narrow: fn(Int) -> Number,
  widen: fn(Number) -> Int,
) fails E {
  from items, key_of
  proved require keys.size < most, keys.size <= numbers.size <= items.size
  proved require every number in numbers { 0 <= widen(number) < keys.size }
  spec was_right = are_numbered(items, key_of, old keys, old numbers, widen)
  claim if succeeds {
    keys.size <= most and keys.size <= numbers.size <= items.size
  }

  claim if succeeds { numbers.size == items.size or keys.size == most }
  claim if succeeds {
    every number in numbers { 0 <= widen(number) < keys.size }
  }

  claim if succeeds and was_right { are_numbered(items, key_of, keys, numbers, widen) }

  for at in numbers.size..items.size {
    invariant numbers.size == at and keys.size < most and keys.size <= at
    invariant every number in numbers { 0 <= widen(number) < keys.size }
    invariant if was_right { are_numbered(items, key_of, keys, numbers, widen) }

    items.prefetch(at + 64)

    // A key that's only looked up isn't copied out of its item.
    key = key_of(items[at])
    if keys.position(key) is some(number) {
      numbers.push(narrow(number))
    } else {
      numbers.push(narrow(keys.position_or_insert(key, ())))
      if keys.size == most { return }

      // A small table is kept sparse, so that nearly every key is in the first place that is tried.
      if keys.size < 16_384 { keys.reserve(2 * keys.size) }
    }
  }
}

// Whether each of `size` items is in just one group, which is the one that `numbers` gives for it.
pub spec fn are_valid(members: Sets, numbers: Frozen<List<u16>>?, size: Int) -> Bool {
  members.divide(size)
    and if numbers is some(given) {
      given.size == size and members.count() <= 1 << 16 and members.go_by(given)
    } else {
      true
    }
}

// The keys without their repeats, in the order that they first appear.
pub spec fn distinct<Label: Exact + Equal>(keys: [Label]) -> [Label] {
  claim every key in keys { result.has(key) }
  claim every number, key in result { keys.has(key) and not result[..number].has(key) }

  if keys.size == 0 { return [] }
  last = keys.size - 1
  before = distinct(keys[..last])
  if before.has(keys[last]) { before } else { before + keys[last..] }
}

// Whether `found` has the keys of the items that have numbers, each at its items' number.
spec fn are_numbered<Item, Label: Key + Copy, Number>(
  items: [Item],
  key_of: fn(Item) -> Label,
  found: Map<Label, ()>,
  numbers: [Number],
  widen: fn(Number) -> Int,
) -> Bool {
  in_order = found.entry_list().map(entry => entry.key)
  numbers.size <= items.size
    and (every at, number in numbers {
      0 <= widen(number) < in_order.size and gives(key_of, items[at], in_order[widen(number)])
    })
    and in_order == distinct(items[..numbers.size].map(key_of))
}
