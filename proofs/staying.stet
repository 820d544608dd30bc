// Lemmas about which omissions are held back.

part of staying

pub spec fn are_flags(flags: [Bool], shape: Shape, stays: [Bool], size: Size) -> Bool {
  flags.size == shape.count(size)
    and every omission, flag in flags { flag == may_go(shape, stays, size, omission) }
}

proof fn none_is_held_back(shape: Shape, stays: [Bool], size: Size) {
  require shape.is_valid(size), shape is :windows(0) | :groups(_, _)
  claim every omission in 0..shape.count(size) {
    not is_held_back(shape, stays, size, omission)
  } by {
    prove every at in 0..size {
      every other in 0..shape.count(size) {
        other == omission or not (shape.omits(omission, at) and shape.omits(other, at))
      }
    } by {
      if other != omission {
        shapes.groups_are_apart(shape, size, min(omission, other), max(omission, other), at)
      }
    }
  }
}

proof fn windows_meet_halfway(radius: Size, stays: [Bool], size: Size, center: Int) {
  require 0 <= center < size

  (shape, wider) = (Shape.windows(radius), Shape.windows(min(2 * radius, size)))
  claim may_go(shape, stays, size, center) != wider.chosen_cover(stays, size, center)

  prove every other in 0..size {
    if has_to_stay(stays, other) and wider.omits(other, center) {
      not may_go(shape, stays, size, center)
    }
  } by {
    halfway = (center + other) / 2
    prove if has_to_stay(stays, other) and wider.omits(other, center) {
      shape.omits(center, halfway) and has_to_count(shape, stays, size, halfway)
    }
  }
}
