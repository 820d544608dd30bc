// Which positions each omission leaves out. Omissions are numbered in the order of their labels.

part proofs/shapes

import ./folding { after_adding, ignores_order }
import ./groups
import ./positions { is_rising, picked }
import ./sets { Sets }

// Groups are sets that divide the items among them. `numbers` is described in groups.stet.
pub type Shape =
  | windows(radius: Size)
  | groups(members: Frozen<Sets>, numbers: Frozen<List<u16>>?)
  | sets(Frozen<Sets>)

// Whether a shape makes `count` omissions of `size` items.
internal fn Shape.fits(self, size: Size, count: Size) -> Bool {
  match self {
    :windows(_) => count == size
    :groups(members, some(numbers)) => count == members.count() and numbers.size == size
    :groups(omitted, _) | :sets(omitted) => count == omitted.count()
  }
}

// The number of omissions that a shape makes of `size` items.
internal fn Shape.count(self, size: Size) -> Size {
  match self {
    :windows(_) => size
    :groups(omitted, _) | :sets(omitted) => omitted.count()
  }
}

// Whether an omission is a set with no positions. Any other leaves out an item.
internal fn Shape.is_empty_set(self, omission: Size, size: Size) -> Bool {
  require omission < @count(size)
  proved require @is_valid(size)
  claim result == @omits_nothing(omission)

  self is :sets(omitted) and omitted.starts[omission] == omitted.starts[omission + 1]
}

// The positions that an omission leaves out of `size` items, in order and without repeats.
internal fn Shape.positions(self, omission: Size, size: Size) -> List<Size> {
  require omission < @count(size)
  proved require @is_valid(size)
  claim result.all(at => at < size)
  claim is_rising(result)
  claim every at in 0..size { result.has(at) == @omits(omission, at) }

  match self {
    :windows(radius) => run_of(max(omission - radius, 0), min(omission + radius + 1, size))
    :groups(omitted, _) | :sets(omitted) => members_of(omitted, omission, size)
  }
}

// The positions `from..to`.
internal fn run_of(from: Size, to: Size) -> List<Size> {
  claim result.all(at => at < to)
  claim result == range_list(from, max(from, to))

  List<Size>.filled_by(max(to - from, 0), k => from + k)
}

fn members_of(omitted: Sets, number: Size, size: Size) -> List<Size> {
  require number < omitted.count()
  proved require omitted.are_valid(size)
  claim result.all(at => at < size)
  claim is_rising(result)
  claim every at in 0..size { result.has(at) == omitted.set(number).has(at) }

  var members = List<Size>()
  for slot in omitted.starts[number]..omitted.starts[number + 1] {
    spec seen = omitted.set(number)[..slot - omitted.starts[number]]

    invariant every other in 0..size { members.has(other) == seen.has(other) }

    at = omitted.member_in(slot, 0, size)
    if members.last() != at { members.push(at) }
  }

  members
}

// Whether an omission has to stay. `stays` may be empty if none does, so that it takes no room.
internal fn is_staying(stays: [Bool], omission: Int) -> Bool {
  0 <= omission < stays.size and stays[omission]
}

// Says which omissions a search can't leave out: those that the caller has said have to stay, and
// those that share an item with one of them.
internal fn Shape.hold_back(self, stays: [Bool], size: Size) -> List<Bool> {
  proved require @is_valid(size)
  claim result == @held(stays, size)

  if stays.is_empty() { return [] }
  match self {
    :windows(radius) if radius > 0 => held_windows(radius, stays, size)
    :sets(_) => @held_sets(stays, size)
    :windows(_) | :groups(_, _) => {
      proof nothing_is_shared(self, stays, size)
      List.filled_by(@count(size), omission => is_staying(stays, omission))
    }
  }
}

// Two windows share an item if either would cover the other's center at twice the radius.
fn held_windows(radius: Size, stays: [Bool], size: Size) -> List<Bool> {
  claim Shape.windows(radius).are_held(result, stays, size)

  swapped = others(stays, size)
  are_clear = outside_windows(min(2 * radius, size), swapped, size)
  prove every center in 0..size {
    are_clear[center] != Shape.windows(radius).is_held(stays, size, center)
  } by {
    windows_meet_halfway(radius, stays, swapped, size, center)
  }

  are_clear.map(is_clear => not is_clear)
}

fn Shape.held_sets(self, stays: [Bool], size: Size) -> List<Bool> {
  proved require @is_valid(size)
  claim @are_held(result, stays, size)

  are_free = @outside_sets(others(stays, @count(size)), size)
  var held = List<Bool>()
  for set in 0..@count(size) {
    invariant held.size == set
    invariant every done, is_held in held { is_held == @is_held(stays, size, done) }

    held.push(is_staying(stays, set) or @positions(set, size).any(at => not are_free[at]))
  }

  held
}

// Swaps the omissions that have to stay with those that don't.
fn others(stays: [Bool], count: Size) -> List<Bool> {
  claim every omission in 0..count {
    has_to_stay(result, omission) != has_to_stay(stays, omission)
  }

  List.filled_by(count, omission => not is_staying(stays, omission))
}

// The positions, in order, that are present while every omission that may go is out.
internal fn Shape.uncovered(self, stays: [Bool], size: Size) -> List<Size> {
  proved require @is_valid(size)
  claim result.all(at => at < size)
  claim is_rising(result)
  claim every at in 0..size { result.has(at) != @covers(may_go(stays, @count(size)), at) }

  proof only_sets_leave_items_uncovered(self, size)
  if self is not :sets(_) and not stays.has(true) { return [] }
  present = match self {
    :windows(radius) => outside_windows(radius, stays, size)
    :groups(_, _) | :sets(_) => @outside_sets(stays, size)
  }

  run_of(0, size).filter(at => present[at])
}

// Says of each item whether it's outside all the windows that may go. It visits an item just once,
// however many of them overlap there.
fn outside_windows(radius: Size, stays: [Bool], size: Size) -> List<Bool> {
  claim result.size == size
  claim every at in 0..size {
    result[at] != Shape.windows(radius).can_lose(stays, size, at)
  }

  var present = List.filled(size, true), end: Size = 0
  for center in 0..size {
    // This is why a window can begin where the last one ended.
    invariant every at in 0..end { at < center - radius or not present[at] }

    if is_staying(stays, center) { continue }
    start = max(center - radius, end)
    end = min(center + radius + 1, size)
    for at in start..end { present[at] = false }
  }

  present
}

fn Shape.outside_sets(self, stays: [Bool], size: Size) -> List<Bool> {
  proved require @is_valid(size)
  claim result.size == size
  claim every at in 0..size { result[at] != @can_lose(stays, @count(size), at) }

  var present = List.filled(size, true)
  for number in 0..@count(size) {
    if is_staying(stays, number) { continue }
    mark(edit present, @positions(number, size), false)
  }

  present
}

// Gives some positions the same mark.
internal fn mark<Mark: Plain>(edit marks: [Mark], changed: [Size], new: Mark) {
  require changed.all(at => at < marks.size)
  claim every at, now in marks {
    identical(now, if changed.has(at) { new } else { (old marks)[at] })
  }

  for at in changed { marks[at] = new }
}

// The claims are written in terms of these definitions, which are never compiled.

pub spec fn Shape.is_valid(self, size: Int) -> Bool {
  match self {
    :windows(_) => true
    :groups(members, numbers) => groups.are_valid(members, numbers, size)
    :sets(omitted) => omitted.are_valid(size)
  }
}

pub spec fn Shape.omits(self, omission: Int, at: Int) -> Bool {
  match self {
    :windows(radius) => omission - radius <= at <= omission + radius
    :groups(omitted, _) | :sets(omitted) => omitted.set(omission).has(at)
  }
}

pub spec fn Shape.omits_nothing(self, omission: Int) -> Bool {
  self is :sets(omitted) and omitted.set(omission).size == 0
}

pub spec fn Shape.all_omit_nothing(self, omissions: [Int]) -> Bool {
  opaque

  every omission in omissions { @omits_nothing(omission) }
}

pub spec fn has_to_stay(stays: [Bool], omission: Int) -> Bool { stays.get(omission) == true }

// Whether an omission that has to stay covers an item.
pub spec fn Shape.has_to_count(self, stays: [Bool], size: Size, at: Int) -> Bool {
  any omission in 0..@count(size) { has_to_stay(stays, omission) and @omits(omission, at) }
}

// Whether an omission has to stay, or shares an item with one that does.
pub spec fn Shape.is_held(self, stays: [Bool], size: Size, omission: Int) -> Bool {
  has_to_stay(stays, omission)
    or any at in 0..size { @omits(omission, at) and @has_to_count(stays, size, at) }
}

// The same, for each omission. Like `stays`, it's empty if the caller has said nothing.
pub spec fn Shape.held(self, stays: [Bool], size: Size) -> [Bool] {
  claim every omission in 0..@count(size) {
    has_to_stay(result, omission) == @is_held(stays, size, omission)
  }

  if stays.size == 0 { return [] }
  range_list(0, @count(size)).map(omission => @is_held(stays, size, omission))
}

// The omissions that don't have to stay, in order.
pub spec fn may_go(stays: [Bool], count: Size) -> [Int] {
  claim is_rising(result) and positions.are_within(result, count)
  claim every omission in 0..count { result.has(omission) != has_to_stay(stays, omission) }

  range_list(0, count).filter(omission => not has_to_stay(stays, omission))
}

// Whether an item is absent while some omissions are out.
pub spec fn Shape.covers(self, out: [Int], at: Int) -> Bool {
  any omission in out { @omits(omission, at) }
}

// Whether one of the first `count` omissions covers an item, and may go.
spec fn Shape.can_lose(self, stays: [Bool], count: Int, at: Int) -> Bool {
  any omission in 0..count { not has_to_stay(stays, omission) and @omits(omission, at) }
}

// The items that are present while some omissions are out, in their original order.
pub spec fn Shape.remaining<Item>(self, items: [Item], out: [Int]) -> [Item] {
  claim result.size <= items.size

  if items.size == 0 { return [] }
  last = items.size - 1
  before = @remaining(items[..last], out)
  if @covers(out, last) { before } else { before + items[last..] }
}

// Whether these are the positions, in order, that `before` covers and `after` doesn't, and `after`
// covers nothing new.
pub spec fn Shape.are_returning(
  self,
  returning: [Int],
  before: [Int],
  after: [Int],
  size: Int,
) -> Bool {
  is_rising(returning) and positions.are_within(returning, size) and every at in 0..size {
    if returning.has(at) {
      @covers(before, at) and not @covers(after, at)
    } else {
      @covers(before, at) == @covers(after, at)
    }
  }
}
