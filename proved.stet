// This file is only here for its proofs, and the package's users can't import it.
//
// A function that takes a closure is proved for the closures that it's given. The ones here call a
// port that nothing provides, so a proof knows nothing about them, and has to hold for any
// function.
import ./allbut { Omissions, Results }
import ./src/folding { ignores_order, is_associative }

pub port Unknown {
  step(state: Int, item: Int) pure -> Int
  convert(value: Int) pure -> Int
}

pub fn each_group(items: [Int]) -> Omissions<Int, Int> { allbut.each_group(items, Unknown.convert) }

pub fn combine(omissions: Omissions<Int, Int>, empty: Int) -> Results<Int, Int> {
  omissions.combine(empty, Unknown.step)
}

pub fn combine_by(omissions: Omissions<Int, Int>, empty: Int) -> Results<Int, Int> {
  omissions.combine_by(Unknown.convert, empty, Unknown.step)
}

fn add(edit state: Int, item: Int) { state = Unknown.step(state, item) }

pub fn fold_in_order(omissions: Omissions<Int, Int>, empty: Int) -> Results<Int, Int> {
  omissions.fold_in_order(empty, add, Unknown.convert)
}

pub fn fold_any_order(omissions: Omissions<Int, Int>, empty: Int) -> Results<Int, Int> {
  omissions.fold_any_order(empty, add, Unknown.convert)
}

pub fn influential(results: Results<Int, Int>) -> List<Int> { results.influential() }

pub fn influential_by(results: Results<Int, Int>) -> List<Int> {
  results.influential_by((overall, without) => Unknown.step(overall, without) > 0)
}

pub type Method = combine | fold_in_order | fold_any_order

// Whether the unknown step obeys the law that a method asks of it.
spec fn is_lawful(method: Method) -> Bool {
  match method {
    :combine => is_associative<Int>(Unknown.step)
    :fold_in_order => true
    :fold_any_order => ignores_order(add)
  }
}

fn answers(omissions: Omissions<Int, Int>, empty: Int, method: Method) -> List<Int> {
  match method {
    :combine => combine(omissions, empty).without
    :fold_in_order => omissions.fold_in_order(empty, add).without
    :fold_any_order => omissions.fold_any_order(empty, add).without
  }
}

pub fn omitting_the_only_item_gives_empty(item: Int, empty: Int, method: Method) -> Bool {
  tested claim if is_lawful(method) { result }

  answers(allbut.each_item([item]), empty, method) == [empty]
}

// Replacing an item with any other leaves the result of omitting it as it was.
pub fn an_item_never_influences_its_own_result(
  items: [Int],
  at: Size,
  other: Int,
  empty: Int,
  method: Method,
) -> Bool {
  require at < items.size
  tested claim if is_lawful(method) { result }

  var changed = copy items
  changed[at] = other
  (before, after) = (allbut.each_item(items), allbut.each_item(changed))

  // This is why the claim holds: both lists leave the same items to be folded.
  proof same_remains(before, after, items, changed, at)
  answers(before, empty, method)[at] == answers(after, empty, method)[at]
}

proof fn same_remains(
  before: Omissions<Int, Int>,
  after: Omissions<Int, Int>,
  items: [Int],
  changed: [Int],
  omission: Int,
) {
  require 0 <= omission < min(before.labels.size, after.labels.size), items.size == changed.size
  require every at in 0..items.size {
    before.omits(omission, at) == after.omits(omission, at)
      and (before.omits(omission, at) or items[at] == changed[at])
  }

  claim before.remaining(items, omission) == after.remaining(changed, omission)

  last = items.size - 1
  if last >= 0 {
    same_remains(before, after, items[..last], changed[..last], omission)
  }
}
