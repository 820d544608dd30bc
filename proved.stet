// This file is only here for its proofs, and the package's users can't import it.
//
// A function that takes a closure is proved for the closures that it's given. The ones here call a
// port that nothing provides, so a proof knows nothing about them, and has to hold for any
// function.

must be proved

import ./allbut { Found, NoSuchItem, Omissions, Results }
import ./folding { ignores_order, is_associative }
import ./sets

pub port Unknown {
  step(state: Int, item: Int) pure -> Int
  convert(value: Int) pure -> Int
  key_of(item: Int) pure -> Int
  goal(overall: Int, candidate: Int) pure -> Bool
  has_to_stay(label: Int) pure -> Bool
}

// The claims that a call never panics cover the guards that remain in the package's code. Halving
// recurses, but at most 57 deep.

pub fn each_item(items: [Int]) -> Omissions<Int, Int> {
  claim never panics
  claim terminates

  allbut.each_item(items)
}

pub fn each_neighborhood(items: [Int], radius: Int) -> Omissions<Int, Int> {
  require radius >= 0
  claim never panics
  claim terminates

  allbut.each_neighborhood(items, radius)
}

// `starts_of` panics if the sets have more than 2^56 positions in all, which no memory could hold.
pub fn each_set(items: [Int], lists: [List<Int>]) -> Omissions<Int, Int> fails NoSuchItem {
  from items
  claim never panics except [sets.starts_of]
  claim terminates

  allbut.each_set(items, lists)
}

pub fn each_group(items: [Int]) -> Omissions<Int, Int> {
  claim never panics
  claim terminates

  allbut.each_group(items, Unknown.key_of)
}

pub fn combine(omissions: Omissions<Int, Int>, empty: Int) -> Results<Int, Int> {
  claim never panics
  claim terminates

  omissions.combine(empty, Unknown.step)
}

pub fn combine_by(omissions: Omissions<Int, Int>, empty: Int) -> Results<Int, Int> {
  claim never panics
  claim terminates

  omissions.combine_by(Unknown.convert, empty, Unknown.step)
}

fn add(edit state: Int, item: Int) { state = Unknown.step(state, item) }

pub fn fold_in_order(omissions: Omissions<Int, Int>, empty: Int) -> Results<Int, Int> {
  claim never panics
  claim terminates

  omissions.fold_in_order(empty, add, Unknown.convert)
}

pub fn fold_any_order(omissions: Omissions<Int, Int>, empty: Int) -> Results<Int, Int> {
  claim never panics except ["deep recursion"]
  claim terminates

  omissions.fold_any_order(empty, add, Unknown.convert)
}

pub fn must_stay(omissions: Omissions<Int, Int>) -> Omissions<Int, Int> {
  claim never panics
  claim terminates

  omissions.must_stay(Unknown.has_to_stay)
}

pub fn search_combine(omissions: Omissions<Int, Int>, empty: Int) -> Found<Int, Int>? {
  claim never panics
  claim terminates

  omissions.search_combine(empty, Unknown.step, Unknown.goal)
}

pub fn search_combine_by(omissions: Omissions<Int, Int>, empty: Int) -> Found<Int, Int>? {
  claim never panics
  claim terminates

  omissions.search_combine_by(Unknown.convert, empty, Unknown.step, Unknown.goal)
}

pub fn search_fold_in_order(omissions: Omissions<Int, Int>, empty: Int) -> Found<Int, Int>? {
  claim never panics
  claim terminates

  omissions.search_fold_in_order(empty, add, Unknown.goal, Unknown.convert)
}

pub fn search_fold_any_order(omissions: Omissions<Int, Int>, empty: Int) -> Found<Int, Int>? {
  claim never panics except ["deep recursion"]
  claim terminates

  omissions.search_fold_any_order(empty, add, Unknown.goal, Unknown.convert)
}

// This one can panic, since a Map holds fewer than 2^32 entries.
pub fn by_label(results: Results<Int, Int>) -> Map<Int, Int> { results.by_label() }

pub fn influential(results: Results<Int, Int>) -> List<Int> {
  claim never panics
  claim terminates

  results.influential()
}

pub fn influential_by(results: Results<Int, Int>) -> List<Int> {
  claim never panics
  claim terminates

  results.influential_by((overall, without) => Unknown.step(overall, without) > 0)
}

pub type Method = combine | combine_by | fold_in_order | fold_any_order

// Whether the unknown step obeys the law that a method asks of it.
spec fn is_lawful(method: Method) -> Bool {
  match method {
    :combine | :combine_by => is_associative<Int>(Unknown.step)
    :fold_in_order => true
    :fold_any_order => ignores_order(add)
  }
}

// Most claims only apply if a law holds. If its definition asked for more than README.md does, they
// would still be proved, though they might cover no real function.
pub proof fn the_laws_ask_for_nothing_more() {
  spec regroups = every a: Int {
    every b: Int {
      every c: Int {
        Unknown.step(Unknown.step(a, b), c) == Unknown.step(a, Unknown.step(b, c))
      }
    }
  }

  spec reorders = every state: Int {
    every a: Int {
      every b: Int {
        Unknown.step(Unknown.step(state, a), b) == Unknown.step(Unknown.step(state, b), a)
      }
    }
  }

  claim if regroups { is_lawful(:combine) and is_lawful(:combine_by) }
  claim if reorders { is_lawful(:fold_any_order) }
  claim is_lawful(:fold_in_order)
}

fn answers(omissions: Omissions<Int, Int>, empty: Int, method: Method) -> List<Int> {
  match method {
    :combine => combine(omissions, empty).without
    :combine_by => combine_by(omissions, empty).without
    :fold_in_order => omissions.fold_in_order(empty, add).without
    :fold_any_order => omissions.fold_any_order(empty, add).without
  }
}

pub fn omitting_the_only_item_gives_empty(item: Int, empty: Int, method: Method) -> Bool {
  claim if is_lawful(method) { result }

  answers(allbut.each_item([item]), empty, method) == [empty]
}

// So does any group, neighborhood or set that has all the items.
pub fn omitting_every_item_gives_empty(
  omissions: Omissions<Int, Int>,
  omission: Size,
  empty: Int,
  method: Method,
) -> Bool {
  require omission < omissions.labels.size
  spec omits_all = every at in 0..omissions.items.size { omissions.omits(omission, at) }
  claim if is_lawful(method) and omits_all { result }

  proof nothing_remains(omissions, omissions.items, omission)
  proof nothing_remains(omissions, omissions.items.map(Unknown.convert), omission)
  answers(omissions, empty, method)[omission] == empty
}

// Replacing an item with any other leaves the result of omitting it as it was.
pub fn an_item_never_influences_its_own_result(
  items: [Int],
  at: Size,
  other: Int,
  empty: Int,
  method: Method,
) -> Bool {
  require at < items.size
  claim if is_lawful(method) { result }

  var changed = copy items
  changed[at] = other
  agree(allbut.each_item(items), allbut.each_item(changed), at, empty, method)
}

// Two lists that only differ within a neighborhood have the same result without it.
pub fn a_neighborhood_never_influences_its_own_result(
  items: [Int],
  changed: [Int],
  center: Size,
  radius: Int,
  empty: Int,
  method: Method,
) -> Bool {
  require changed.size == items.size, center < items.size, radius >= 0
  spec is_same_outside = every at, item in items {
    center - radius <= at <= center + radius or changed[at] == item
  }

  claim if is_lawful(method) and is_same_outside { result }

  before = allbut.each_neighborhood(items, radius)
  agree(before, allbut.each_neighborhood(changed, radius), center, empty, method)
}

// Replacing any of a group's items with others that have its key leaves its result as it was.
pub fn a_group_never_influences_its_own_result(
  items: [Int],
  changed: [Int],
  key: Int,
  empty: Int,
  method: Method,
) -> Bool {
  require changed.size == items.size
  spec is_a_group = any item in items { Unknown.key_of(item) == key }
  spec is_same_outside = every at, item in items {
    if Unknown.key_of(item) == key {
      Unknown.key_of(changed[at]) == key
    } else {
      changed[at] == item
    }
  }

  claim if is_lawful(method) and is_a_group and is_same_outside { result }

  (before, after) = (each_group(items), each_group(changed))
  prove if is_same_outside { items.map(Unknown.key_of) == changed.map(Unknown.key_of) }
  group = before.labels.find(key) else return false
  after.labels.get(group) == key and agree(before, after, group, empty, method)
}

// Two lists that only differ at a set's positions have the same result without it.
pub fn a_set_never_influences_its_own_result(
  items: [Int],
  changed: [Int],
  lists: [List<Int>],
  set: Size,
  empty: Int,
  method: Method,
) -> Bool fails NoSuchItem {
  require changed.size == items.size, set < lists.size
  spec is_same_outside = every at, item in items { lists[set].has(at) or changed[at] == item }
  claim if succeeds and is_lawful(method) and is_same_outside { result }

  agree(allbut.each_set(items, lists), allbut.each_set(changed, lists), set, empty, method)
}

// The answer without the omissions that a search names meets the goal, and none of those with one
// put back does. The searches' own claims say that these answers are the plain folds'.
pub fn just_what_has_to_go_is_named(
  omissions: Omissions<Int, Int>,
  empty: Int,
  method: Method,
) -> Found<Int, Int>? {
  claim if is_lawful(method) and result is some(found) {
    Unknown.goal(found.overall, found.without)
      and found.put_back.size == found.labels.size
      and every answer in found.put_back { not Unknown.goal(found.overall, answer) }
  }

  search(omissions, empty, method)
}

// This assumes no law, so it holds even if regrouping or reordering changes the answer.
pub fn naming_none_gives_the_overall_answer(
  omissions: Omissions<Int, Int>,
  empty: Int,
  method: Method,
) -> Found<Int, Int>? {
  claim if result is some(found) and found.labels.is_empty() {
    Unknown.goal(found.overall, found.overall) and found.without == found.overall
  }

  search(omissions, empty, method)
}

pub fn what_has_to_stay_is_never_named(
  omissions: Omissions<Int, Int>,
  empty: Int,
  method: Method,
) -> Found<Int, Int>? {
  claim if is_lawful(method) and result is some(found) {
    every label in found.labels { not Unknown.has_to_stay(label) }
  }

  search(must_stay(omissions), empty, method)
}

// Each label that a search gives names an omission that leaves out no item of one that has to stay.
// So those items count in all its answers, which leave out only what it names.
pub fn what_has_to_stay_keeps_its_items(
  omissions: Omissions<Int, Int>,
  staying: Size,
  at: Size,
  empty: Int,
  method: Method,
) -> Found<Int, Int>? {
  require staying < omissions.labels.size, at < omissions.items.size
  spec has_to_count = omissions.has_to_stay(staying) and omissions.omits(staying, at)
  claim if is_lawful(method) and has_to_count and result is some(found) {
    every label in found.labels {
      any named in 0..omissions.labels.size {
        omissions.labels[named] == label and not omissions.omits(named, at)
      }
    }
  }

  search(omissions, empty, method)
}

pub fn saying_that_none_has_to_stay_changes_nothing(
  omissions: Omissions<Int, Int>,
) -> Omissions<Int, Int> {
  spec says_none = every label in omissions.labels { not Unknown.has_to_stay(label) }
  claim if omissions.may_all_go() and says_none { identical(result, omissions) }

  must_stay(omissions)
}

fn search(omissions: Omissions<Int, Int>, empty: Int, method: Method) -> Found<Int, Int>? {
  match method {
    :combine => search_combine(omissions, empty)
    :combine_by => search_combine_by(omissions, empty)
    :fold_in_order => search_fold_in_order(omissions, empty)
    :fold_any_order => search_fold_any_order(omissions, empty)
  }
}

// Whether an omission has the same answer for two lists.
fn agree(
  before: Omissions<Int, Int>,
  after: Omissions<Int, Int>,
  omission: Size,
  empty: Int,
  method: Method,
) -> Bool {
  require omission < min(before.labels.size, after.labels.size)
  spec keep_the_same = before.items.size == after.items.size and every at, item in before.items {
    before.omits(omission, at) == after.omits(omission, at)
      and (before.omits(omission, at) or after.items[at] == item)
  }

  claim if is_lawful(method) and keep_the_same { result }

  // This is why the claim holds: both lists leave the same items to be folded.
  proof if keep_the_same {
    same_remains(before, after, before.items, after.items, omission)
    same_remains(
      before,
      after,
      before.items.map(Unknown.convert),
      after.items.map(Unknown.convert),
      omission,
    )
  }

  answers(before, empty, method)[omission] == answers(after, empty, method)[omission]
}

proof fn nothing_remains(omissions: Omissions<Int, Int>, items: [Int], omission: Int) {
  require 0 <= omission < omissions.labels.size
  claim if every at in 0..items.size { omissions.omits(omission, at) } {
    omissions.remaining(items, omission).size == 0
  }

  if items.size > 0 {
    nothing_remains(omissions, items[..items.size - 1], omission)
  }
}

proof fn same_remains(
  before: Omissions<Int, Int>,
  after: Omissions<Int, Int>,
  items: [Int],
  changed: [Int],
  omission: Int,
) {
  require 0 <= omission < min(before.labels.size, after.labels.size), items.size == changed.size
  require every at in 0..items.size {
    before.omits(omission, at) == after.omits(omission, at)
      and (before.omits(omission, at) or items[at] == changed[at])
  }

  claim before.remaining(items, omission) == after.remaining(changed, omission)

  last = items.size - 1
  if last >= 0 {
    same_remains(before, after, items[..last], changed[..last], omission)
  }
}
