// Which positions each omission leaves out. Omissions are numbered in the order of their labels.

import ./groups
import ./sets { Sets }

// Groups are sets that divide the items among them. `numbers` is described in groups.stet.
pub type Shape =
  | windows(radius: Size)
  | groups(members: Frozen<Sets>, numbers: Frozen<List<u16>>?)
  | sets(Frozen<Sets>)

// Whether a shape makes `count` omissions of `size` items.
internal fn Shape.fits(self, size: Size, count: Size) -> Bool {
  match self {
    :windows(_) => count == size
    :groups(members, some(numbers)) => count == members.count() and numbers.size == size
    :groups(omitted, _) | :sets(omitted) => count == omitted.count()
  }
}

// The claims are written in terms of these definitions, which are never compiled.

pub spec fn Shape.is_valid(self, size: Int) -> Bool {
  match self {
    :windows(_) => true
    :groups(members, numbers) => groups.are_valid(members, numbers, size)
    :sets(omitted) => omitted.are_valid(size)
  }
}

pub spec fn Shape.omits(self, omission: Int, at: Int) -> Bool {
  match self {
    :windows(radius) => omission - radius <= at <= omission + radius
    :groups(omitted, _) | :sets(omitted) => omitted.set(omission).has(at)
  }
}
