// Omissions that divide the items among them, so that each item is left out just once.

import ./sets { Sets }

// `numbers` has the number of each item's group, unless there are too many groups for a u16.
pub data Groups<Label> { keys: List<Label>, members: Sets, numbers: Frozen<List<u16>>? }

// Returns the keys, in the order that they first appear, and their groups.
pub fn by_key<Item, Label: Key + Copy, E>(
  items: [Item],
  key_of: fn(Item) -> Label fails E,
) -> Groups<Label> fails E {
  claim if succeeds { result.keys.size == result.members.count() }

  var keys = Map<Label, ()>(), numbers = List<u16>()
  numbers.reserve_exact(items.size)
  number_items(edit numbers, edit keys, items, key_of, 1 << 16, u16)
  if numbers.size == items.size {
    members = sets.of_numbers(numbers, Int, keys.size)
    return Groups { keys: keys.keys(), members, numbers: Frozen.of(numbers) }
  }

  var wide = numbers.map(Int)
  wide.reserve_exact(items.size - wide.size)
  number_items(edit wide, edit keys, items[numbers.size..], key_of, Int.max_value(), n => n)
  Groups { keys: keys.keys(), members: sets.of_numbers(wide, n => n, keys.size), numbers: none }
}

// Appends the number of each item's group. Stops if there are `most` groups.
inline fn number_items<Item, Label: Key + Copy, Number: Plain, E>(
  edit numbers: List<Number>,
  edit keys: Map<Label, ()>,
  items: [Item],
  key_of: fn(Item) -> Label fails E,
  most: Int,
  narrow: fn(Int) -> Number,
) fails E {
  from items, key_of

  for at, item in items {
    items.prefetch(at + 64)

    // A key that's only looked up isn't copied out of its item.
    key = key_of(item)
    if keys.position(key) is some(number) {
      numbers.push(narrow(number))
    } else {
      numbers.push(narrow(keys.position_or_insert(key, ())))
      if keys.size == most { return }

      // A small table is kept sparse, so that nearly every key is in the first place that is tried.
      if keys.size < 16_384 { keys.reserve(2 * keys.size) }
    }
  }
}

// Whether each of `size` items is in just one group, which is the one that `numbers` gives for it.
pub spec fn are_valid(members: Sets, numbers: Frozen<List<u16>>?, size: Int) -> Bool {
  count = members.count()
  members.are_valid(size) and members.starts[count] == size and match numbers {
    some(given) => given.size == size
      and count <= 1 << 16
      and every at, number in given { number < count and members.set(number).has(at) }
    none => every at in 0..size {
      any number in 0..count { members.set(number).has(at) }
    }
  }
}
