// Lemmas about the items that are present while some omissions are out.

part of shapes

pub proof fn only_sets_leave_items_uncovered(shape: Shape, size: Size) {
  require shape.is_valid(size)
  claim shape is :sets(_)
    or every at in 0..size { shape.covers(range_list(0, shape.count(size)), at) }

  if shape is :groups(members, _) {
    prove every at in 0..size { shape.covers(range_list(0, members.count()), at) } by {
      some_group_has(shape, members, members.count(), at)
    }
  }
}

proof fn some_group_has(shape: Shape, members: Sets, count: Int, at: Int) {
  require members.are_in_order(), 0 <= count <= members.count()
  require every group in 0..count { shape.omits(group, at) == members.set(group).has(at) }
  claim if members.between(0, count).has(at) { shape.covers(range_list(0, count), at) }

  if count > 0 { some_group_has(shape, members, count - 1, at) }
}

pub proof fn all_remain<Item>(shape: Shape, items: [Item], out: [Int]) {
  claim if shape.all_omit_nothing(out) { identical(shape.remaining(items, out), items) }

  if items.size > 0 { all_remain(shape, items[..items.size - 1], out) }
}

// Ties `remaining` to the definition for one set of positions.
pub proof fn remaining_by_set<Item>(shape: Shape, items: [Item], out: [Int], set: [Int]) {
  require every at in 0..items.size { shape.covers(out, at) == set.has(at) }
  claim identical(shape.remaining(items, out), positions.remaining(items, set))

  if items.size > 0 { remaining_by_set(shape, items[..items.size - 1], out, set) }
}

pub proof fn remaining_by_positions<Item>(shape: Shape, items: [Item], out: [Int], present: [Int]) {
  require is_rising(present), positions.are_within(present, items.size)
  require every at in 0..items.size { present.has(at) != shape.covers(out, at) }
  claim identical(shape.remaining(items, out), picked(items, present))

  last = items.size - 1
  if last >= 0 {
    if shape.covers(out, last) {
      remaining_by_positions(shape, items[..last], out, present)
    } else {
      remaining_by_positions(shape, items[..last], out, present[..present.size - 1])
    }
  }
}

// If order doesn't matter, the items that come back can be added at the end.
pub proof fn add_returning<State: Copy, Item>(
  shape: Shape,
  returning: [Int],
  before: [Int],
  after: [Int],
  items: [Item],
  empty: State,
  add: fn(edit State, Item),
) {
  require shape.are_returning(returning, before, after, items.size)
  claim if ignores_order(add) {
    identical(
      after_adding(empty, shape.remaining(items, after), add),
      after_adding(
        after_adding(empty, shape.remaining(items, before), add),
        picked(items, returning),
        add,
      ),
    )
  }

  absent = covered(shape, after, items.size)
  remaining_by_set(shape, items, after, absent)
  remaining_by_set(shape, items, before, absent + returning)
  positions.restore_all(
    absent + returning,
    absent.size,
    absent.size + returning.size,
    items,
    empty,
    add,
  )
}

spec fn covered(shape: Shape, out: [Int], size: Int) -> [Int] {
  claim is_rising(result) and positions.are_within(result, size)
  claim every at in 0..size { result.has(at) == shape.covers(out, at) }

  if size <= 0 { return [] }
  before = covered(shape, out, size - 1)
  if shape.covers(out, size - 1) { before + [size - 1] } else { before }
}

pub proof fn groups_are_apart(shape: Shape, size: Size, first: Int, second: Int, at: Int) {
  require shape.is_valid(size), first < second
  claim if shape is :groups(_, _) { not (shape.omits(first, at) and shape.omits(second, at)) }

  if shape is :groups(members, _) { positions.once_means_no_repeats(members.slots(), size) }
}

// Ties `remaining` to the definitions that each shape's own module uses.
pub proof fn remaining_singly<Item>(shape: Shape, items: [Item]) {
  require items.size <= 1 << 56
  claim every omission in 0..shape.count(items.size) {
    identical(shape.remaining(items, [omission]), match shape {
      :windows(radius) => windows.remaining(items, omission, radius)
      :groups(omitted, _) | :sets(omitted) => positions.remaining(items, omitted.set(omission))
    })
  } by {
    remaining_of_prefix(shape, items, omission)
  }
}

proof fn remaining_of_prefix<Item>(shape: Shape, items: [Item], omission: Int) {
  require omission >= 0
  claim identical(shape.remaining(items, [omission]), match shape {
    :windows(radius) => items[..min(max(omission - radius, 0), items.size)]
      + items[min(omission + radius + 1, items.size)..]
    :groups(omitted, _) | :sets(omitted) => positions.remaining(items, omitted.set(omission))
  })

  if items.size > 0 {
    remaining_of_prefix(shape, items[..items.size - 1], omission)
  }
}
