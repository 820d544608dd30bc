// Omissions that are scattered through the list. Each set lists the positions that it leaves out,
// in order. Sets may overlap, and a set may repeat a position.

import parallel

// The sets' members lie end to end in one list, each in a slot. A set has the slots from its own
// start to the next one's, and there's one more start after the last set.
pub type Sets { pub readonly starts: List<Int>, members: Members } where starts.size > 0

// Positions take half the room, except in a list of more than four billion items.
type Members = narrow(List<u32>) | wide(List<Int>)

pub data Stray { set: Int, position: Int }

pub fn Sets.count(self) -> Size { @starts.size - 1 }

// The position that's in a slot.
pub inline fn Sets.member(self, slot: Int) -> Int {
  match @members {
    :narrow(members) => members[slot]
    :wide(members) => members[slot]
  }
}

// The first of a set's slots whose position is at least `at`, or the end of its slots.
pub inline fn Sets.slot_from(self, number: Int, at: Int) -> Int {
  (from, to) = (@starts[number], @starts[number + 1])
  if from == to or @member(from) >= at { return from }
  if @member(to - 1) < at { return to }
  from + match @members {
    :narrow(members) => members[from..to].partition_point(member => Int(member) < at)
    :wide(members) => members[from..to].partition_point(member => member < at)
  }
}

// Visits the positions in the slots `from..to`.
pub inline fn Sets.each_member<E>(self, from: Int, to: Int, visit: fn(Int) fails E) fails E {
  match @members {
    :narrow(members) => {
      for at in members[from..to] { visit(at) }
    }
    :wide(members) => {
      for at in members[from..to] { visit(at) }
    }
  }
}

// Visits the items whose positions are in the slots `from..to`. They're likely to be far apart, so
// it has the processor fetch each one ahead of time.
pub inline fn Sets.each_item<Item, E>(
  self,
  items: [Item],
  from: Int,
  to: Int,
  visit: fn(Item) fails E,
) fails E {
  match @members {
    :narrow(members) if to <= members.size - lookahead => {
      later = members[from + lookahead..to + lookahead]
      for k, at in members[from..to] {
        items.prefetch(later[k])
        visit(items[at])
      }
    }
    else => @each_member(from, to, at => visit(items[at]))
  }
}

const lookahead = 128

// Puts each position in the set that `numbers` gives for it. There are `count` sets.
pub fn of_numbers<Number>(numbers: [Number], widen: fn(Number) -> Int, count: Size) -> Sets {
  claim result.count() == count

  var starts = List.filled(count + 1, 0)
  for number in numbers { starts[widen(number) + 1] += 1 }
  for number in 0..count { starts[number + 1] += starts[number] }
  members: Members = if is_narrow(numbers.size) {
    :narrow(deal(numbers, widen, starts, u32))
  } else {
    :wide(deal(numbers, widen, starts, at => at))
  }

  Sets { starts, members }
}

fn deal<Number, Member: Plain>(
  numbers: [Number],
  widen: fn(Number) -> Int,
  take next_slots: List<Int>,
  member_of: fn(Int) -> Member,
) -> List<Member> {
  var members = List.filled(numbers.size, member_of(0))
  for at, number in numbers {
    edit slot = next_slots[widen(number)]
    members[slot] = member_of(at)
    slot += 1
    members.prefetch(slot + 16)
  }

  members
}

// Sorts each list of positions into a set. Fails with the first position that isn't in `0..size`.
pub fn of_lists(lists: [List<Int>], size: Size) -> Sets fails Stray {
  claim if succeeds { result.count() == lists.size }

  var starts = List.filled(lists.size + 1, 0), total = 0
  for number, list in lists {
    total += list.size
    starts[number + 1] = total
  }

  if not is_narrow(size) {
    var members = List<Int>()
    for number, list in lists {
      members.append(list.map(at => checked(at, number, size)).sorted())
    }

    return Sets { starts, members: :wide(members) }
  }

  // Each core sorts a batch of lists at a time.
  var members = List.filled(total, u32(0))
  batches = lists.size.ceil_div(batch_size)
  bounds = List.filled_by(batches + 1, batch => starts[min(batch * batch_size, lists.size)])
  parallel.parts(edit members, bounds, (batch, edit sorted) => {
    sort_batch(edit sorted, lists.chunk_up_to(batch, batch_size), batch * batch_size, size)
  })

  Sets { starts, members: :narrow(members) }
}

const batch_size = 1024

fn is_narrow(size: Size) -> Bool { size <= u32.max_value() }

inline fn checked(position: Int, set: Int, size: Size) -> Int fails Stray {
  if not (0 <= position < size) { fail Stray { set, position } }
  position
}

// Sorts each list into its own slots of `sorted`. `first` is the number of the first list.
simd fn sort_batch(edit sorted: [u32], lists: [List<Int>], first: Int, size: Size) fails Stray {
  var start = 0
  for number, list in lists {
    if lists.get(number + 8) is some(later) {
      later.prefetch(0)
      later.prefetch(later.size - 1)
    }

    if list.size <= 16 and start + 16 <= sorted.size {
      sort_short<16>(edit sorted[start..], list, first + number, size)
    } else if list.size <= 32 and start + 32 <= sorted.size {
      sort_short<32>(edit sorted[start..], list, first + number, size)
    } else {
      for slot, position in list {
        sorted[start + slot] = u32(checked(position, first + number, size))
      }

      sorted[start..start + list.size].sort()
    }

    start += list.size
  }
}

// An insertion sort with no branch to mispredict, since each lane of a vector works out by itself
// whether it keeps its position, takes the new one or takes its neighbor's. It writes all the
// lanes, so the lists after this one have to be sorted later.
inline fn sort_short<lanes>(edit sorted: [u32], list: [Int], set: Int, size: Size) fails Stray {
  require list.size <= lanes <= sorted.size

  var row = [u32.max_value(); lanes]
  for position in list {
    new = u32(checked(position, set, size))
    var below = [u32(0); lanes]
    for k in 0..lanes {
      below[k] = if k == 0 { 0 } else { row[k - 1] }
    }

    for k in 0..lanes { row[k] = min(row[k], max(below[k], new)) }
  }

  for k in 0..lanes { sorted[k] = row[k] }
}

// The claims are written in terms of these definitions, which are never compiled.

// Whether each set has its own slots, which hold positions in `0..size`, in order.
pub spec fn Sets.are_valid(self, size: Int) -> Bool {
  @starts[0] == 0 and every number in 0..@count() {
    @starts[number] <= @starts[number + 1] and every slot in @starts[number]..@starts[number + 1] {
      @in_slot(slot) is some(at)
        and 0 <= at < size
        and (slot == @starts[number] or (@in_slot(slot - 1) is some(before) and before <= at))
    }
  }
}

pub spec fn Sets.has(self, number: Int, at: Int) -> Bool {
  require 0 <= number < @count()

  any slot in @starts[number]..@starts[number + 1] { @in_slot(slot) == at }
}

spec fn Sets.in_slot(self, slot: Int) -> Int? {
  match @members {
    :narrow(members) => members.get(slot).map(Int)
    :wide(members) => members.get(slot)
  }
}
