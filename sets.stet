// Omissions that are scattered through the list. Each set lists the positions that it leaves out,
// in order. Sets may overlap, and a set may repeat a position.

part proofs/sets

import parallel
import ./folding
import ./positions { are_within, has_each_once, is_ascending, is_sorting }

// The sets' members lie end to end in one list, each in a slot. A set has the slots from its own
// start to the next one's, and there's one more start after the last set.
pub type Sets { pub readonly starts: List<Size>, members: Members } where starts.size > 0

// Positions take half the room, except in a list of more than four billion items.
type Members = narrow(List<u32>) | wide(List<Int>)

pub data Stray { set: Int, position: Int }

internal fn Sets.count(self) -> Size { @starts.size - 1 }

// The position that's in a slot, which the caller has proved to be in `from..to`. The one guard
// here stands in for those on everything that the position is used for.
internal inline fn Sets.member_in(self, slot: Int, from: Size, to: Size) -> Size {
  proved require 0 <= slot < @slots().size, from <= @slots()[slot] < to
  claim from <= result < to
  claim result == @slots()[slot]

  member = match @members {
    :narrow(members) => members.get(slot).map(Int)
    :wide(members) => members.get(slot)
  }

  if member is some(at) and from <= at < to { at } else { never }
}

const any_size = 1 << 56

// The first of a set's slots whose position is at least `at`, or the end of its slots.
internal inline fn Sets.slot_from(self, number: Size, at: Int) -> Size {
  require number < @count()
  proved require @are_in_order()
  claim @starts[number] <= result <= @starts[number + 1]
  claim every slot in @starts[number]..@starts[number + 1] {
    (@slots()[slot] < at) == (slot < result)
  }

  var from: Size = @starts[number], to: Size = @starts[number + 1]
  if from == to or @member_in(from, 0, any_size) >= at { return from }
  if @member_in(to - 1, 0, any_size) < at { return to }
  while from < to {
    invariant @starts[number] <= from <= to <= @starts[number + 1]
    invariant every slot in @starts[number]..from { @slots()[slot] < at }

    middle = (from + to) / 2
    if @member_in(middle, 0, any_size) < at { from = middle + 1 } else { to = middle }
  }

  from
}

// A slot's position, for a loop that reads each slot's item. They're likely to be far apart, so it
// has the processor fetch a later one ahead of time.
internal inline fn Sets.fetch<Item>(self, items: [Item], slot: Int) -> Size {
  if @members is :narrow(members) and members.get(slot + lookahead) is some(later) {
    items.prefetch(later)
  }

  @member_in(slot, 0, items.size)
}

const lookahead = 128

// Puts each position in the set that `numbers` gives for it. There are `count` sets.
internal fn of_numbers<Number>(numbers: [Number], widen: fn(Number) -> Size, count: Size) -> Sets {
  spec wide = numbers.map(widen)
  proved require are_within(wide, count), count <= numbers.size
  claim result.count() == count
  claim result.divide(numbers.size) and result.go_by(wide)

  starts = starts_by_counting(numbers, widen, count)
  members: Members = if is_narrow(numbers.size) {
    :narrow(deal(numbers, widen, starts, u32))
  } else {
    :wide(deal(numbers, widen, starts, at => at))
  }

  sets = Sets { starts, members }
  proof dealt_sets_divide(sets, wide)
  sets
}

fn starts_by_counting<Number>(
  numbers: [Number],
  widen: fn(Number) -> Size,
  count: Size,
) -> List<Size> {
  spec wide = numbers.map(widen)
  proved require are_within(wide, count), count <= numbers.size
  claim result.size == count + 1
  claim have_room(result, wide)

  var starts = List<Size>.filled(count + 1, 0)
  for at, number in numbers {
    invariant every next in 1..count + 1 {
      starts[next] == positions_with(wide[..at], next - 1).size
    }

    starts[widen(number) + 1] += 1
  }

  for number in 0..count {
    invariant starts[0] == 0
      and starts[number] == count_below(wide, number)
      and is_ascending(starts[..number + 1])
    invariant every next in 1..count + 1 {
      starts[next]
        == positions_with(wide, next - 1).size + if next <= number { starts[next - 1] } else { 0 }
    }

    proof count_one_more(wide, number)
    starts[number + 1] += starts[number]
  }

  starts
}

inline fn deal<Number, Member: Plain>(
  numbers: [Number],
  widen: fn(Number) -> Size,
  starts: [Int],
  member_of: fn(Int) -> Member,
) -> List<Member> {
  spec wide = numbers.map(widen)
  proved require have_room(starts, wide), are_within(wide, starts.size - 1)
  claim result.size == numbers.size
  claim every set in 0..starts.size - 1 {
    every slot in starts[set]..starts[set + 1] {
      identical(result[slot], member_of(positions_with(wide, set)[slot - starts[set]]))
    }
  }

  var members = List.filled(numbers.size, member_of(0)), next_slots = copy starts
  for at, number in numbers {
    invariant every set in 0..starts.size - 1 {
      next_slots[set] == starts[set] + positions_with(wide[..at], set).size
        and next_slots[set] <= starts[set + 1]
    }

    invariant every set in 0..starts.size - 1 {
      every full in starts[set]..next_slots[set] {
        identical(members[full], member_of(positions_with(wide[..at], set)[full - starts[set]]))
      }
    }

    proof room_is_left(wide, at)
    edit slot = next_slots[widen(number)]
    members[slot] = member_of(at)
    slot += 1
    members.prefetch(slot + 16)
  }

  members
}

// Sorts each list of positions into a set. Fails with the first position that isn't in `0..size`.
internal fn of_lists(lists: [List<Int>], size: Size) -> Sets fails Stray {
  claim succeeds == every list in lists { are_within(list, size) }
  claim if succeeds { result.count() == lists.size }
  claim if succeeds { result.are_valid(size) }
  claim if succeeds {
    every number, list in lists { is_sorting(result.set(number), list) }
  }

  starts = starts_of(lists)
  members: Members = if is_narrow(size) {
    :narrow(sort_narrow(lists, starts, size))
  } else {
    check_within(lists, size)
    :wide(sort_wide(lists))
  }

  sets = Sets { starts, members }
  proof sorted_sets_are_valid(sets, lists, size)
  sets
}

fn check_within(lists: [List<Int>], size: Size) fails Stray {
  claim succeeds == every list in lists { are_within(list, size) }

  for set, list in lists {
    if list.first_where(at => not 0 <= at < size) is some(position) { fail Stray { set, position } }
  }
}

fn starts_of(lists: [List<Int>]) -> List<Size> {
  claim result.size == lists.size + 1
  claim are_starts(result, lists)

  var starts = List<Size>.filled(lists.size + 1, 0), total: Size = 0
  for number, list in lists {
    total += list.size
    starts[number + 1] = total
  }

  starts
}

fn sort_wide(lists: [List<Int>]) -> List<Int> {
  claim are_sortings(result, lists)

  var members = List<Int>()
  for list in lists { members.append(list.sorted()) }

  members
}

// Each core sorts a batch of lists at a time.
fn sort_narrow(lists: [List<Int>], starts: [Size], size: Size) -> List<u32> fails Stray {
  require starts.size == lists.size + 1, is_narrow(size)
  proved require are_starts(starts, lists)
  claim succeeds == every list in lists { are_within(list, size) }
  claim if succeeds { are_sortings(result, lists) }

  var members = List.filled(starts[lists.size], u32(0))
  batches = lists.size.ceil_div(batch_size)
  bounds = List.filled_by(batches + 1, batch => starts[min(batch * batch_size, lists.size)])
  limit = u32(size)
  parallel.parts(edit members, bounds, (batch, edit sorted) => {
    spec done = min(batch * batch_size, lists.size)

    invariant is_any_spoiled(members[..starts[done]], bounds)
      or every list in lists[..done] { are_within(list, size) }
    invariant if every list in lists[..done] { are_within(list, size) } {
      are_sortings(members[..starts[done]], lists[..done])
    }

    spec earlier = members[..starts[done]]
    sort_batch(edit sorted, lists.chunk_up_to(batch, batch_size), limit) catch _ {
      sorted.fill(spoiled)
      return
    }

    proof if are_sortings(earlier, lists[..done]) {
      append_sortings(
        earlier + sorted,
        earlier.size,
        lists[..min(done + batch_size, lists.size)],
        done,
      )
    }
  })

  if bounds.any(start => members.get(start) == spoiled) { check_within(lists, size) }
  members
}

const batch_size = 1024

// A proof can't follow parallel passes that may fail, so a batch with a stray is filled with this.
const spoiled = u32.max_value()

fn is_narrow(size: Size) -> Bool { size <= u32.max_value() }

data Outside {}

inline fn narrowed(position: Int, size: u32) -> u32 fails Outside {
  if 0 <= position < size { u32(position) } else { fail Outside {} }
}

// Sorts each list into its own slots of `sorted`.
simd fn sort_batch(edit sorted: [u32], lists: [List<Int>], size: u32) fails Outside {
  proved require sorted.size == total_size(lists)
  claim succeeds == every list in lists { are_within(list, size) }
  claim if succeeds { are_sortings(sorted, lists) } else { sorted.size > 0 }

  var start = 0
  for number, list in lists {
    invariant are_sortings(sorted[..start], lists[..number])

    if lists.get(number + 8) is some(later) {
      later.prefetch(0)
      later.prefetch(later.size - 1)
    }

    if list.size <= 16 and start + 16 <= sorted.size {
      sort_short<16>(edit sorted[start..], list, size)
    } else if list.size <= 32 and start + 32 <= sorted.size {
      sort_short<32>(edit sorted[start..], list, size)
    } else {
      sort_long(edit sorted[start..start + list.size], list, size)
    }

    start += list.size
  }
}

inline fn sort_long(edit sorted: [u32], list: [Int], size: u32) fails Outside {
  require list.size == sorted.size
  claim succeeds == are_within(list, size)
  claim if succeeds { is_sorting(sorted, list) }

  for slot, position in list { sorted[slot] = narrowed(position, size) }

  sorted.sort()
}

// An insertion sort with no branch to mispredict, since each lane of a vector works out by itself
// whether it keeps its position, takes the new one or takes its neighbor's. It writes all the
// lanes, so the lists after this one have to be sorted later.
inline fn sort_short<lanes>(edit sorted: [u32], list: [Int], size: u32) fails Outside {
  require list.size <= lanes <= sorted.size
  claim succeeds == are_within(list, size)
  claim if succeeds { is_sorting(sorted[..list.size], list) }

  var row = [u32.max_value(); lanes]
  for count, position in list {
    // The first lanes have the positions so far, and the others have a value that's above them all.
    invariant are_within(list[..count], size)
      and is_sorting(row[..count], list[..count])
      and every k in count..lanes { row[k] == u32.max_value() }

    new = narrowed(position, size)
    spec before = row
    insert(edit row, new)
    proof lanes_insert(before, row, list[..count + 1], new)
  }

  for k in 0..lanes { sorted[k] = row[k] }
}

inline fn insert<lanes>(edit row: [u32; lanes], new: u32) {
  claim every k in 0..lanes {
    row[k] == min((old row)[k], if k == 0 { new } else { max((old row)[k - 1], new) })
  }

  var below = [u32(0); lanes]
  for k in 0..lanes {
    below[k] = if k == 0 { 0 } else { row[k - 1] }
  }

  for k in 0..lanes { row[k] = min(row[k], max(below[k], new)) }
}

// The claims are written in terms of these definitions, which are never compiled.

pub spec fn Sets.are_valid(self, size: Int) -> Bool {
  @are_in_order() and are_within(@slots(), size)
}

// Whether each set has its own slots, which hold its positions in order.
pub spec fn Sets.are_in_order(self) -> Bool {
  @starts[0] == 0
    and is_ascending(@starts)
    and are_within(@slots(), any_size)
    and @starts[@starts.size - 1] == @slots().size
    and every number in 0..@starts.size - 1 { is_ascending(@set(number)) }
}

// Whether each position of `0..size` is in just one set, and just once.
pub spec fn Sets.divide(self, size: Int) -> Bool {
  @are_valid(size) and has_each_once(@slots(), size)
}

// Whether each position is in the set that `numbers` gives for it, and in no other.
pub spec fn Sets.go_by(self, numbers: [Int]) -> Bool {
  are_within(numbers, @starts.size - 1) and every number in 0..@starts.size - 1 {
    every at in 0..numbers.size { @set(number).has(at) == (numbers[at] == number) }
  }
}

// The positions that a set leaves out, or none if there's no such set.
pub spec fn Sets.set(self, number: Int) -> [Int] {
  if not 0 <= number < @starts.size - 1 { return [] }
  (from, to) = (@starts[number], @starts[number + 1])
  if 0 <= from <= to <= @slots().size { @slots()[from..to] } else { [] }
}

// The positions that the sets `from..to` leave out.
pub spec fn Sets.between(self, from: Int, to: Int) -> [Int] {
  if not 0 <= from <= to < @starts.size { return [] }
  if 0 <= @starts[from] <= @starts[to] <= @slots().size {
    @slots()[@starts[from]..@starts[to]]
  } else {
    []
  }
}

// The position in each slot.
pub spec fn Sets.slots(self) -> [Int] {
  match @members {
    :narrow(members) => members
    :wide(members) => members
  }
}

// Whether these are the answers that plain folds give without each of the first sets.
pub spec fn are_answers<Item, State: Copy, Answer>(
  answers: [Answer],
  items: [Item],
  omitted: Sets,
  empty: State,
  add: fn(edit State, Item),
  answer_for: fn(Size, take State) -> Answer,
) -> Bool {
  answers.size <= omitted.count() and every number, answer in answers {
    state = positions.state_without(omitted.set(number), items, empty, add)
    folding.is_answer(answer, state, made => answer_for(number, made))
  }
}
