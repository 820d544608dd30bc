// Which positions each omission leaves out. Omissions are numbered in the order of their labels.

part proofs/shapes

import ./folding { after_adding, ignores_order }
import ./groups
import ./positions { is_rising, picked }
import ./sets { Sets }
import ./windows

// Groups are sets that divide the items among them. `numbers` is described in groups.stet.
pub type Shape =
  | windows(radius: Size)
  | groups(members: Frozen<Sets>, numbers: Frozen<List<u16>>?)
  | sets(Frozen<Sets>)

// Whether a shape makes `count` omissions of `size` items.
internal fn Shape.fits(self, size: Size, count: Size) -> Bool {
  match self {
    :windows(_) => count == size
    :groups(members, some(numbers)) => count == members.count() and numbers.size == size
    :groups(omitted, _) | :sets(omitted) => count == omitted.count()
  }
}

// The number of omissions that a shape makes of `size` items.
internal fn Shape.count(self, size: Size) -> Size {
  match self {
    :windows(_) => size
    :groups(omitted, _) | :sets(omitted) => omitted.count()
  }
}

// Whether an omission is a set with no positions. Any other leaves out an item.
internal fn Shape.is_empty_set(self, omission: Size, size: Size) -> Bool {
  require omission < @count(size)
  proved require @is_valid(size)
  claim result == @omits_nothing(omission)

  self is :sets(omitted) and omitted.starts[omission] == omitted.starts[omission + 1]
}

// The positions that an omission leaves out of `size` items, in order and without repeats.
internal fn Shape.positions(self, omission: Size, size: Size) -> List<Size> {
  require omission < @count(size)
  proved require @is_valid(size)
  claim result.all(at => at < size)
  claim is_rising(result)
  claim every at in 0..size { result.has(at) == @omits(omission, at) }

  match self {
    :windows(radius) => run_of(max(omission - radius, 0), min(omission + radius + 1, size))
    :groups(omitted, _) | :sets(omitted) => members_of(omitted, omission, size)
  }
}

// The positions `from..to`.
internal fn run_of(from: Size, to: Size) -> List<Size> {
  claim result.all(at => at < to)
  claim result == range_list(from, max(from, to))

  List<Size>.filled_by(max(to - from, 0), k => from + k)
}

fn members_of(omitted: Sets, number: Size, size: Size) -> List<Size> {
  require number < omitted.count()
  proved require omitted.are_valid(size)
  claim result.all(at => at < size)
  claim is_rising(result)
  claim every at in 0..size { result.has(at) == omitted.set(number).has(at) }

  var members = List<Size>()
  for slot in omitted.starts[number]..omitted.starts[number + 1] {
    spec seen = omitted.set(number)[..slot - omitted.starts[number]]

    invariant every other in 0..size { members.has(other) == seen.has(other) }

    at = omitted.member_in(slot, 0, size)
    if members.last() != at { members.push(at) }
  }

  members
}

// Says of each item whether any of the chosen omissions covers it.
internal fn Shape.covered_by(self, chosen: [Bool], size: Size) -> List<Bool> {
  proved require @is_valid(size)
  claim result.size == size
  claim every at in 0..size { result[at] == @chosen_cover(chosen, @count(size), at) }

  if self is :windows(radius) { return covered_by_windows(radius, chosen, size) }
  var are_covered = List.filled(size, false)
  for omission in 0..@count(size) {
    if chosen.get(omission) == true { mark(edit are_covered, @positions(omission, size), true) }
  }

  are_covered
}

// This visits an item just once, however many windows overlap there.
fn covered_by_windows(radius: Size, chosen: [Bool], size: Size) -> List<Bool> {
  claim result.size == size
  claim every at in 0..size {
    result[at] == Shape.windows(radius).chosen_cover(chosen, size, at)
  }

  var are_covered = List.filled(size, false), end: Size = 0
  for center in 0..size {
    // This is why a window can begin where the last one ended.
    invariant every at in 0..end { at < center - radius or are_covered[at] }

    if chosen.get(center) != true { continue }
    start = max(center - radius, end)
    end = min(center + radius + 1, size)
    for at in start..end { are_covered[at] = true }
  }

  are_covered
}

// Gives some positions the same mark.
internal fn mark<Mark: Plain>(edit marks: [Mark], changed: [Size], new: Mark) {
  require changed.all(at => at < marks.size)
  claim every at, now in marks {
    identical(now, if changed.has(at) { new } else { (old marks)[at] })
  }

  for at in changed { marks[at] = new }
}

// The claims are written in terms of these definitions, which are never compiled.

pub spec fn Shape.is_valid(self, size: Int) -> Bool {
  match self {
    :windows(_) => true
    :groups(members, numbers) => groups.are_valid(members, numbers, size)
    :sets(omitted) => omitted.are_valid(size)
  }
}

pub spec fn Shape.omits(self, omission: Int, at: Int) -> Bool {
  match self {
    :windows(radius) => omission - radius <= at <= omission + radius
    :groups(omitted, _) | :sets(omitted) => omitted.set(omission).has(at)
  }
}

pub spec fn Shape.omits_nothing(self, omission: Int) -> Bool {
  self is :sets(omitted) and omitted.set(omission).size == 0
}

pub spec fn Shape.all_omit_nothing(self, omissions: [Int]) -> Bool {
  opaque

  every omission in omissions { @omits_nothing(omission) }
}

// The numbers of the chosen omissions, in order.
pub spec fn numbers_of(chosen: [Bool]) -> [Int] {
  claim is_rising(result) and positions.are_within(result, chosen.size)
  claim every omission, is_chosen in chosen { result.has(omission) == is_chosen }

  range_list(0, chosen.size).filter(omission => chosen.get(omission) == true)
}

// Whether an item is absent while some omissions are out.
pub spec fn Shape.covers(self, out: [Int], at: Int) -> Bool {
  any omission in out { @omits(omission, at) }
}

// Whether one of the first `count` omissions is chosen, and covers an item.
pub spec fn Shape.chosen_cover(self, chosen: [Bool], count: Int, at: Int) -> Bool {
  any omission in 0..count { chosen.get(omission) == true and @omits(omission, at) }
}

// The items that are present while some omissions are out, in their original order.
pub spec fn Shape.remaining<Item>(self, items: [Item], out: [Int]) -> [Item] {
  claim result.size <= items.size

  if items.size == 0 { return [] }
  last = items.size - 1
  before = @remaining(items[..last], out)
  if @covers(out, last) { before } else { before + items[last..] }
}

// Whether these are the positions, in order, that `before` covers and `after` doesn't, and `after`
// covers nothing new.
pub spec fn Shape.are_returning(
  self,
  returning: [Int],
  before: [Int],
  after: [Int],
  size: Int,
) -> Bool {
  is_rising(returning) and positions.are_within(returning, size) and every at in 0..size {
    if returning.has(at) {
      @covers(before, at) and not @covers(after, at)
    } else {
      @covers(before, at) == @covers(after, at)
    }
  }
}
