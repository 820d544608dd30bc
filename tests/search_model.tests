// The search's four steps, as README.md words them. It starts over for each answer, and calls
// nothing in the package.

// Returns the omissions that are named, or none if the search finds nothing. `meets` says whether
// leaving out some omissions together meets the goal.
pub fn named<E>(may_go: [Int], meets: fn([Int]) -> Bool fails E) -> List<Int>? fails E {
  if meets([]) { return List<Int>() }
  for omission in may_go {
    if meets([omission]) { return [omission].list() }
  }

  var out = copy may_go, is_met = false
  loop {
    before = copy out
    for omission in before {
      others = out.filter(other => other != omission)
      if meets(others) { (out, is_met) = (others, true) }
    }

    if out == before { break }
  }

  if is_met or meets(out) { out } else { none }
}

// The labels of the omissions that may go, if the caller has said that `staying` have to stay.
pub fn may_go(
  labels: [Int],
  staying: [Int],
  size: Size,
  omits: fn(label: Int, at: Int) -> Bool,
) -> List<Int> {
  theirs = List.filled_by(size, at => at).filter(at => staying.any(label => omits(label, at)))
  labels.filter(label => not staying.has(label) and not theirs.any(at => omits(label, at)))
}

// The positions of the items that are present while some omissions are out.
pub fn present(size: Size, out: [Int], omits: fn(omission: Int, at: Int) -> Bool) -> List<Int> {
  List.filled_by(size, at => at).filter(at => not out.any(omission => omits(omission, at)))
}
