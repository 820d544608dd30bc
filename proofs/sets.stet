// Lemmas for sets.stet, and the definitions that only its helpers' proofs use.

part of sets

spec fn total_size(lists: [List<Int>]) -> Int {
  claim result >= 0

  if lists.size == 0 {
    0
  } else {
    total_size(lists[..lists.size - 1]) + lists[lists.size - 1].size
  }
}

// Whether each start is the total size of the lists before it.
spec fn are_starts(starts: [Int], lists: [List<Int>]) -> Bool {
  starts.size == lists.size + 1
    and is_ascending(starts)
    and every number, start in starts { start == total_size(lists[..number]) }
}

// Whether the slots hold a sorting of each list, end to end.
spec fn are_sortings(slots: [Int], lists: [List<Int>]) -> Bool {
  claim if result { slots.size == total_size(lists) }

  if lists.size == 0 { return slots.size == 0 }
  last = lists.size - 1
  start = slots.size - lists[last].size
  start >= 0
    and is_sorting(slots[start..], lists[last])
    and are_sortings(slots[..start], lists[..last])
}

spec fn is_any_spoiled(members: [u32], bounds: [Int]) -> Bool {
  any start in bounds { members.get(start) == spoiled }
}

proof fn append_sortings(slots: [Int], start: Int, lists: [List<Int>], first: Int) {
  require 0 <= start <= slots.size, 0 <= first <= lists.size
  require are_sortings(slots[..start], lists[..first]), are_sortings(slots[start..], lists[first..])
  decreases lists.size
  claim are_sortings(slots, lists)

  last = lists.size - 1
  if first <= last {
    append_sortings(slots[..slots.size - lists[last].size], start, lists[..last], first)
  }
}

proof fn find_sorting(slots: [Int], lists: [List<Int>], number: Int) {
  require are_sortings(slots, lists), 0 <= number < lists.size

  from = total_size(lists[..number])
  to = total_size(lists[..number + 1])

  decreases lists.size

  claim from <= to <= slots.size and is_sorting(slots[from..to], lists[number])

  last = lists.size - 1
  if number < last {
    find_sorting(slots[..slots.size - lists[last].size], lists[..last], number)
  }
}

proof fn sorted_sets_are_valid(sets: Sets, lists: [List<Int>], size: Size) {
  require are_starts(sets.starts, lists), are_sortings(sets.slots(), lists)
  require every list in lists { are_within(list, size) }
  claim every number, list in lists { is_sorting(sets.set(number), list) } by {
    find_sorting(sets.slots(), lists, number)
  }

  claim sets.are_valid(size)

  sortings_are_within(sets.slots(), lists, size)
}

proof fn sortings_are_within(slots: [Int], lists: [List<Int>], size: Int) {
  require are_sortings(slots, lists), every list in lists { are_within(list, size) }
  decreases lists.size
  claim are_within(slots, size)

  last = lists.size - 1
  if last >= 0 {
    sortings_are_within(slots[..slots.size - lists[last].size], lists[..last], size)
  }
}

// A step of `sort_short` puts the list's last position just before the first that isn't below it.
proof fn lanes_insert(before: [u32], after: [u32], list: [Int], new: u32) {
  require 0 < list.size <= before.size, after.size == before.size, list[list.size - 1] == new

  count = list.size - 1

  require is_sorting(before[..count], list[..count])
  require every k in count..before.size { before[k] == u32.max_value() }
  require every k in 0..before.size {
    after[k] == min(before[k], if k == 0 { new } else { max(before[k - 1], new) })
  }

  claim is_sorting(after[..list.size], list)

  place = before[..count].find_where(position => position >= new) else count
  prove every k in place..count { after[k + 1] == before[k] and before[k] >= new }
}

// The positions that have one number, in order.
spec fn positions_with(numbers: [Int], number: Int) -> [Int] {
  claim are_within(result, numbers.size) and is_ascending(result)

  if numbers.size == 0 { return [] }
  last = numbers.size - 1
  before = positions_with(numbers[..last], number)
  if numbers[last] == number { before + [last] } else { before }
}

spec fn count_below(numbers: [Int], number: Int) -> Int {
  claim 0 <= result <= numbers.size

  if numbers.size == 0 { return 0 }
  count_below(numbers[..numbers.size - 1], number) + Int(numbers[numbers.size - 1] < number)
}

// Whether each set has room for just the positions with its number.
spec fn have_room(starts: [Int], numbers: [Int]) -> Bool {
  starts.size > 0
    and starts[0] == 0
    and starts[starts.size - 1] == numbers.size
    and is_ascending(starts)
    and every number in 0..starts.size - 1 {
      starts[number + 1] - starts[number] == positions_with(numbers, number).size
    }
}

proof fn count_one_more(numbers: [Int], number: Int) {
  claim count_below(numbers, number + 1)
    == count_below(numbers, number) + positions_with(numbers, number).size

  if numbers.size > 0 { count_one_more(numbers[..numbers.size - 1], number) }
}

// A set isn't full until all its positions have been dealt.
proof fn room_is_left(numbers: [Int], at: Int) {
  require 0 <= at < numbers.size
  claim positions_with(numbers[..at], numbers[at]).size < positions_with(numbers, numbers[at]).size

  if at < numbers.size - 1 { room_is_left(numbers[..numbers.size - 1], at) }
}

proof fn dealt_sets_divide(sets: Sets, numbers: [Int]) {
  require have_room(sets.starts, numbers), sets.slots().size == numbers.size
  require are_within(numbers, sets.starts.size - 1)
  require every number in 0..sets.starts.size - 1 {
    sets.set(number) == positions_with(numbers, number)
  }

  claim sets.divide(numbers.size) and sets.go_by(numbers)

  count = sets.starts.size - 1
  prove every at in 0..numbers.size { sets.slots().count_of(at) == 1 } by {
    count_in_first_sets(sets, numbers, count, at)
  }

  prove every at in sets.slots() { 0 <= at < numbers.size } by {
    count_in_first_sets(sets, numbers, count, at)
  }

  prove every number in 0..count {
    every at in 0..numbers.size { sets.set(number).has(at) == (numbers[at] == number) }
  } by {
    count_in_set(numbers, number, at)
  }
}

proof fn count_in_first_sets(sets: Sets, numbers: [Int], count: Int, at: Int) {
  require have_room(sets.starts, numbers),
    sets.slots().size == numbers.size,
    0 <= count < sets.starts.size
  require every number in 0..count { sets.set(number) == positions_with(numbers, number) }
  decreases count
  claim sets.slots()[..sets.starts[count]].count_of(at)
    == Int(0 <= at < numbers.size and 0 <= numbers[at] < count)

  if count > 0 {
    count_in_first_sets(sets, numbers, count - 1, at)
    count_in_set(numbers, count - 1, at)
  }
}

proof fn count_in_set(numbers: [Int], number: Int, at: Int) {
  claim positions_with(numbers, number).count_of(at)
    == Int(0 <= at < numbers.size and numbers[at] == number)

  if numbers.size > 0 { count_in_set(numbers[..numbers.size - 1], number, at) }
}
