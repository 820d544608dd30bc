// The four ways to put the rest together. Each hands a shape to the module that suits it, and
// returns the overall answer and the answer without each omission.

import ./fold_sets
import ./folding { fold, folded, is_associative }
import ./halve_groups
import ./halve_sets
import ./join_groups
import ./join_sets
import ./shapes { Shape }
import ./windows

internal fn combine<Value: Copy + Owned, E>(
  items: [Value],
  shape: Shape,
  empty: Value,
  join: fn(Value, Value) -> Value fails E,
) -> (Value, List<Value>) fails E {
  require shape.fits(items.size, shape.count(items.size))
  proved require shape.is_valid(items.size)
  claim if succeeds { result.1.size == shape.count(items.size) }
  claim if succeeds and is_associative(join) {
    identical(result.0, folded(empty, items, join)) and every omission, value in result.1 {
      identical(value, folded(empty, shape.remaining(items, [omission]), join))
    }
  }

  proof shapes.remaining_singly(shape, items)
  match shape {
    :windows(radius) => windows.combine(items, radius, empty, join)
    :groups(members, some(numbers)) => {
      join_groups.combine(items, members, numbers, item => item, empty, join)
    }
    :groups(omitted, _) | :sets(omitted) =>
      join_sets.combine(items, omitted, item => item, items, empty, join)
  }
}

internal fn combine_by<Item, Value: Copy + Owned, E>(
  items: [Item],
  shape: Shape,
  value_of: fn(Item) -> Value fails E,
  empty: Value,
  join: fn(Value, Value) -> Value fails E,
) -> (Value, List<Value>) fails E {
  require shape.fits(items.size, shape.count(items.size))
  proved require shape.is_valid(items.size)
  claim if succeeds { result.1.size == shape.count(items.size) }

  match shape {
    :windows(radius) => windows.combine(items.map(value_of), radius, empty, join)
    :groups(members, some(numbers)) => {
      join_groups.combine(items, members, numbers, value_of, empty, join)
    }
    :groups(omitted, _) | :sets(omitted) =>
      join_sets.combine(items, omitted, value_of, none, empty, join)
  }
}

internal fn fold_in_order<Item, State: Copy, Answer: Copy + Owned, E>(
  items: [Item],
  shape: Shape,
  empty: State,
  add: fn(edit State, Item) fails E,
  answer_of: fn(take State) -> Answer fails E,
) -> (Answer, List<Answer>) fails E {
  proved require shape.is_valid(items.size)
  claim if succeeds { result.1.size == shape.count(items.size) }

  overall = answer_of(fold(items, empty, add))
  without = match shape {
    :windows(radius) => windows.fold_in_order(items, radius, empty, add, answer_of)
    :groups(omitted, _) | :sets(omitted) =>
      fold_sets.fold_in_order(items, omitted, empty, add, answer_of, overall)
  }

  (overall, without)
}

internal fn fold_any_order<Item, State: Copy, Answer: Copy + Owned, E>(
  items: [Item],
  shape: Shape,
  empty: State,
  add: fn(edit State, Item) fails E,
  answer_of: fn(take State) -> Answer fails E,
) -> (Answer, List<Answer>) fails E {
  proved require shape.is_valid(items.size)
  claim if succeeds { result.1.size == shape.count(items.size) }

  // Halving windows ends with the state that has every item, which saves a fold and a copy.
  if shape is :windows(radius) {
    (all, without) =
      windows.fold_any_order(items, radius, empty, add, (_, state) => answer_of(state))
    return (answer_of(all), without)
  }

  overall = answer_of(fold(items, empty, add))
  (overall, halve(items, shape, empty, add, (_, state) => answer_of(state)))
}

// `fold_any_order` without the overall answer. `answer_for` is told which omission it's answering.
internal fn halve<Item, State: Copy, Answer: Copy + Owned, E>(
  items: [Item],
  shape: Shape,
  empty: State,
  add: fn(edit State, Item) fails E,
  answer_for: fn(Size, take State) -> Answer fails E,
) -> List<Answer> fails E {
  proved require shape.is_valid(items.size)
  claim if succeeds { result.size == shape.count(items.size) }

  match shape {
    :windows(radius) => windows.fold_any_order(items, radius, empty, add, answer_for).1
    :groups(members, _) => halve_groups.fold_any_order(items, members, empty, add, answer_for)
    :sets(omitted) => halve_sets.fold_any_order(items, omitted, empty, add, answer_for)
  }
}
