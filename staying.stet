// Works out which omissions a search may leave out. One *has to stay* if the caller has said so,
// which is all that `stays` ever records. Any other is *held back* if it shares an item with one
// that has to stay. The rest *may go*.

part proofs/staying

import ./positions { is_rising }
import ./shapes { Shape, numbers_of }

// Whether an omission has to stay. `stays` may be empty if none does, so that it takes no room.
internal fn is_staying(stays: [Bool], omission: Int) -> Bool {
  0 <= omission < stays.size and stays[omission]
}

// Says of each omission whether it may go. It's a type of its own, so that `stays` can't be passed
// in its place. The flags are only `listed` if some omission has to stay, which saves time
// otherwise.
pub type MayGo { pub readonly flags: ProofOnly<List<Bool>>, listed: List<Bool>? }
  claim if @listed is some(listed) { listed == @flags } else { not @flags.has(false) }

internal fn MayGo.new(shape: Shape, stays: [Bool], size: Size) -> MayGo {
  proved require shape.is_valid(size)
  claim result.flags == which_may_go(shape, stays, size)

  if stays.is_empty() {
    return MayGo { flags: proof_only(which_may_go(shape, stays, size)), listed: none }
  }

  flags = match shape {
    :windows(radius) if radius > 0 => windows_that_may_go(radius, stays, size)
    :sets(_) => sets_that_may_go(shape, stays, size)
    :windows(_) | :groups(_, _) => {
      proof none_is_held_back(shape, stays, size)
      List.filled_by(shape.count(size), omission => not is_staying(stays, omission))
    }
  }

  MayGo { flags: proof_only(flags), listed: flags }
}

internal fn MayGo.has(self, omission: Int) -> Bool {
  claim if 0 <= omission < @flags.size { result == @flags[omission] }

  listed = @listed else return true
  listed.get(omission) == true
}

internal fn MayGo.has_all(self) -> Bool { @listed is none }

// The positions, in order, that are present while every omission that may go is out.
internal fn MayGo.uncovered(self, shape: Shape, size: Size) -> List<Size> {
  proved require shape.is_valid(size), @flags.size == shape.count(size)
  claim result.all(at => at < size)
  claim is_rising(result)
  claim every at in 0..size { result.has(at) != shape.covers(numbers_of(@flags), at) }

  proof shapes.only_sets_leave_items_uncovered(shape, size)
  are_covered = match @listed {
    some(listed) => shape.covered_by(listed, size)
    none if shape is :sets(_) => shape.covered_by(List.filled(shape.count(size), true), size)
    none => return []
  }

  shapes.run_of(0, size).filter(at => not are_covered[at])
}

// Two windows share an item if either would cover the other's center at twice the radius.
fn windows_that_may_go(radius: Size, stays: [Bool], size: Size) -> List<Bool> {
  claim are_flags(result, :windows(radius), stays, size)

  are_near = Shape.windows(min(2 * radius, size)).covered_by(stays, size)
  prove every center in 0..size {
    are_near[center] != may_go(:windows(radius), stays, size, center)
  } by {
    windows_meet_halfway(radius, stays, size, center)
  }

  are_near.map(is_near => not is_near)
}

fn sets_that_may_go(shape: Shape, stays: [Bool], size: Size) -> List<Bool> {
  proved require shape.is_valid(size)
  claim are_flags(result, shape, stays, size)

  have_to_count = shape.covered_by(stays, size)
  var flags = List<Bool>()
  for set in 0..shape.count(size) {
    invariant flags.size == set
    invariant every done, flag in flags { flag == may_go(shape, stays, size, done) }

    flags.push(
      not (is_staying(stays, set) or shape.positions(set, size).any(at => have_to_count[at]))
    )
  }

  flags
}

// The claims are written in terms of these definitions, which are never compiled.

pub spec fn has_to_stay(stays: [Bool], omission: Int) -> Bool { stays.get(omission) == true }

// Whether an omission that has to stay covers an item.
pub spec fn has_to_count(shape: Shape, stays: [Bool], size: Size, at: Int) -> Bool {
  any omission in 0..shape.count(size) {
    has_to_stay(stays, omission) and shape.omits(omission, at)
  }
}

pub spec fn is_held_back(shape: Shape, stays: [Bool], size: Size, omission: Int) -> Bool {
  not has_to_stay(stays, omission) and any at in 0..size {
    shape.omits(omission, at) and has_to_count(shape, stays, size, at)
  }
}

pub spec fn may_go(shape: Shape, stays: [Bool], size: Size, omission: Int) -> Bool {
  not has_to_stay(stays, omission) and not is_held_back(shape, stays, size, omission)
}

// Says of each omission whether it may go.
pub spec fn which_may_go(shape: Shape, stays: [Bool], size: Size) -> [Bool] {
  claim are_flags(result, shape, stays, size)

  range_list(0, shape.count(size)).map(omission => may_go(shape, stays, size, omission))
}
