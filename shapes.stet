// Which positions each omission leaves out. Omissions are numbered in the order of their labels.

import ./groups
import ./sets { Sets }

// Groups are sets that divide the items among them. `numbers` is described in groups.stet.
pub type Shape =
  | windows(radius: Size)
  | groups(members: Frozen<Sets>, numbers: Frozen<List<u16>>?)
  | sets(Frozen<Sets>)

// Whether a shape makes `count` omissions of `size` items.
internal fn Shape.fits(self, size: Size, count: Size) -> Bool {
  match self {
    :windows(_) => count == size
    :groups(members, some(numbers)) => count == members.count() and numbers.size == size
    :groups(omitted, _) | :sets(omitted) => count == omitted.count()
  }
}

// The number of omissions that a shape makes of `size` items.
internal fn Shape.count(self, size: Size) -> Size {
  match self {
    :windows(_) => size
    :groups(omitted, _) | :sets(omitted) => omitted.count()
  }
}

// The positions that an omission leaves out of `size` items, in order and without repeats.
internal fn Shape.positions(self, omission: Size, size: Size) -> List<Size> {
  require omission < @count(size)
  claim result.all(at => at < size)

  match self {
    :windows(radius) => run_of(max(omission - radius, 0), min(omission + radius + 1, size))
    :groups(omitted, _) | :sets(omitted) => members_of(omitted, omission, size)
  }
}

// The positions `from..to`.
internal fn run_of(from: Size, to: Size) -> List<Size> {
  claim result.all(at => at < to)

  List<Size>.filled_by(max(to - from, 0), k => from + k)
}

fn members_of(omitted: Sets, number: Size, size: Size) -> List<Size> {
  require number < omitted.count()
  claim result.all(at => at < size)

  var members = List<Size>()
  for slot in omitted.starts[number]..omitted.starts[number + 1] {
    at = omitted.member_in(slot, 0, size)
    if members.last() != at { members.push(at) }
  }

  members
}

// The positions that no omission leaves out, in order.
internal fn Shape.uncovered(self, size: Size) -> List<Size> {
  claim result.all(at => at < size)

  :sets(omitted) = self else return []
  var present = List.filled(size, true)
  for number in 0..omitted.count() { mark(edit present, members_of(omitted, number, size), false) }
  run_of(0, size).filter(at => present[at])
}

internal fn mark(edit present: [Bool], changed: [Size], is_present: Bool) {
  require changed.all(at => at < present.size)

  for at in changed { present[at] = is_present }
}

// The claims are written in terms of these definitions, which are never compiled.

pub spec fn Shape.is_valid(self, size: Int) -> Bool {
  match self {
    :windows(_) => true
    :groups(members, numbers) => groups.are_valid(members, numbers, size)
    :sets(omitted) => omitted.are_valid(size)
  }
}

pub spec fn Shape.omits(self, omission: Int, at: Int) -> Bool {
  match self {
    :windows(radius) => omission - radius <= at <= omission + radius
    :groups(omitted, _) | :sets(omitted) => omitted.set(omission).has(at)
  }
}
