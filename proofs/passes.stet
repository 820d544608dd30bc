// What the owners in passes.stet mean, and the lemmas about which items come back.

part of passes

spec fn are_owners(owners: [Int], shape: Shape, kept: [Int], waiting: [Int]) -> Bool {
  shape is not :sets(_) or every at, owner in owners {
    if shape.covers(kept, at) { kept.has(owner) } else { is_last(owner, shape, waiting, at) }
  }
}

// Whether `owner` is the last of the omissions that covers a position, if any of them does.
spec fn is_last(owner: Int, shape: Shape, omissions: [Int], at: Int) -> Bool {
  every omission in omissions {
    if shape.omits(omission, at) {
      omission <= owner and omissions.has(owner) and shape.omits(owner, at)
    }
  }
}

spec fn are_assigned(owners: [Int], before: [Int], shape: Shape, omissions: [Int]) -> Bool {
  owners.size == before.size and every at, owner in owners {
    is_last(owner, shape, omissions, at) and (shape.covers(omissions, at) or owner == before[at])
  }
}

spec fn is_empty_from(start: Size, shape: Shape, omissions: [Int]) -> Bool {
  opaque

  start <= omissions.size
    and (start == 0 or not shape.omits_nothing(omissions[start - 1]))
    and shape.all_omit_nothing(omissions[start..])
}

proof fn filter_gives_may_go(may_go: MayGo, count: Size) {
  require count <= may_go.flags.size

  all = range_list(0, count)
  numbers = all.filter(omission => may_go.flags.get(omission) == true)
  claim numbers == all.filter(omission => may_go.has(omission))
  claim may_go.flags.has(false) or numbers == all

  if count > 0 { filter_gives_may_go(may_go, count - 1) }
}

// Each shape's way of finding what returns gives the items that only the next omission covers.
proof fn only_its_own_return(passes: Passes, returning: [Int]) {
  require passes.next < passes.out.size

  shape = passes.shape
  omission = passes.out[passes.next]
  later = passes.out[passes.next + 1..]

  require is_rising(returning), positions.are_within(returning, passes.size)
  require every at in 0..passes.size {
    returning.has(at)
      == (shape.omits(omission, at) and match shape {
        :windows(radius) => (every other in passes.kept { other + radius < at })
          and every other in later { at < other - radius }
        :groups(_, _) => true
        :sets(_) => passes.owners[at] == omission
      })
  }

  claim shape.are_returning(returning, passes.current(), passes.candidate(), passes.size)

  prove every at in 0..passes.size {
    returning.has(at)
      == (shape.omits(omission, at)
        and not shape.covers(passes.kept, at)
        and not shape.covers(later, at))
  } by {
    prove every other in passes.kept {
      shape is not :groups(_, _) or not (shape.omits(other, at) and shape.omits(omission, at))
    } by {
      shapes.groups_are_apart(shape, passes.size, other, omission, at)
    }
  }
}
