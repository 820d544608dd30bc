// Computes a combined result with each item, group or neighborhood left out in turn, without
// subtraction and without starting over each time.
//
// First choose what to leave out, and then say how to put the rest together:
//
//     results = allbut.each_item([3, 9, 4]).combine(0, max)
//
// Here `results.overall` is 9, `results.without` is [9, 4, 9], and `results.influential()` is [1].

pub module

part proofs/allbut

import ./changes
import ./folding { added, folded, ignores_order, is_answer, is_associative }
import ./groups { Groups }
import ./methods
import ./positions
import ./search
import ./sets
import ./shapes { Shape }
import ./staying { is_staying }
import ./steps
import ./tries { Named, meets }
import ./windows

// Some items, and what to leave out of them in turn. Each omission has a label. It borrows the
// items, and can be used for any number of computations. Those take it, so that the last one can
// move the labels into its results. An earlier one copies the labels, and shares the shape.
//
// `stays` says of each omission whether the caller has said that it has to stay. It's empty if he
// hasn't of any. Those that are held back aren't recorded, so that they never hold back others.
pub type Omissions<Item, Label: Copy> {
  pub readonly items: [Item],
  pub readonly labels: List<Label>,
  shape: Shape,
  stays: List<Bool> = [],
} where shape.fits(items.size, labels.size)
  claim @shape.is_valid(@items.size)

// `overall` is the answer with nothing left out, and `without[i]` is the answer for the omission
// that `labels[i]` names.
pub data Results<Label: Copy, Answer: Copy + Owned> {
  overall: Answer,
  labels: List<Label>,
  without: List<Answer>,
} where labels.size == without.size

// What a search found. `without` is the answer with all the omissions that `labels` names left out
// together, and `put_back[i]` is the answer with just `labels[i]` put back.
pub data Found<Label: Copy, Answer: Copy + Owned> {
  overall: Answer,
  labels: List<Label>,
  without: Answer,
  put_back: List<Answer>,
}

// A set that was given to `each_set` has a position that's outside the list.
pub data NoSuchItem { set: Int, position: Int }

NoSuchItem is Shown {
  fn text(self) -> LogLine {
    "set {@set} leaves out item {@position}, which doesn't exist"
  }
}

// Leaves out one item at a time. The labels are the items' positions.
pub fn each_item<Item>(items: [Item]) -> Omissions<Item, Int> {
  claim identical(result.items, items) and result.labels == range_list(0, items.size)
  claim result.may_all_go()
  claim every omitted in 0..items.size {
    every at in 0..items.size { result.omits(omitted, at) == (at == omitted) }
  }

  each_neighborhood(items, 0)
}

// Leaves out each item together with those within `radius` places of it, on both sides. A
// neighborhood stops at the ends of the list. The labels are the positions of the centers.
pub fn each_neighborhood<Item>(items: [Item], radius: Int) -> Omissions<Item, Int> {
  require radius >= 0
  claim identical(result.items, items) and result.labels == range_list(0, items.size)
  claim result.may_all_go()
  claim every center in 0..items.size {
    every at in 0..items.size {
      result.omits(center, at) == (center - radius <= at <= center + radius)
    }
  }

  // A radius of the list's size already covers all of it.
  Omissions { items, labels: counting_to(items.size), shape: :windows(min(radius, items.size)) }
}

// Leaves out all the items that have the same key, wherever they stand. The labels are the keys, in
// the order that they first appear.
pub fn each_group<Item, Label: Key + Copy, E>(
  items: [Item],
  key_of: fn(Item) -> Label fails E,
) -> Omissions<Item, Label> fails E {
  claim if succeeds { identical(result.items, items) and result.may_all_go() }
  claim if succeeds { result.labels == groups.distinct(items.map(key_of)) }
  claim if succeeds {
    every item in items { result.labels.has(key_of(item)) }
  }

  claim if succeeds {
    every group, key in result.labels {
      not result.labels[..group].has(key) and any item in items { key_of(item) == key }
    }
  }

  claim if succeeds {
    every group, key in result.labels {
      every at, item in items { result.omits(group, at) == (key_of(item) == key) }
    }
  }

  Groups { keys, members, numbers } = groups.by_key(items, key_of)
  Omissions { items, labels: keys, shape: :groups(Frozen.of(members), numbers) }
}

// Leaves out each of the given sets of positions, such as a node and its neighbors in a graph. Sets
// may overlap or be empty, and the order and repeats within one don't matter. The labels are the
// sets' own positions in `omitted`.
pub fn each_set<Item>(items: [Item], omitted: [List<Int>]) -> Omissions<Item, Int>
    fails NoSuchItem {
  from items
  claim succeeds == every members in omitted {
    every at in members { 0 <= at < items.size }
  }

  claim if succeeds {
    identical(result.items, items)
      and result.labels == range_list(0, omitted.size)
      and result.may_all_go()
  }

  claim if succeeds {
    every set, members in omitted {
      every at in 0..items.size { result.omits(set, at) == members.has(at) }
    }
  }

  sorted = sets.of_lists(omitted, items.size) catch stray {
    fail NoSuchItem { set: stray.set, position: stray.position }
  }

  Omissions { items, labels: counting_to(omitted.size), shape: :sets(Frozen.of(sorted)) }
}

fn counting_to(count: Size) -> List<Int> {
  claim result.size == count

  List.filled_by(count, at => at)
}

// Joins the remaining items of each omission, in their original order, starting from `empty`.
// `join` has to be associative: join(join(a, b), c) equals join(a, join(b, c)).
pub fn Omissions.combine<Item: Copy + Owned, Label: Copy, E>(
  take self,
  empty: Item,
  join: fn(Item, Item) -> Item fails E,
) -> Results<Label, Item> fails E {
  claim if succeeds { result.without.size == @labels.size }
  claim if succeeds and is_associative(join) {
    @are_folds(result, @items, empty, join, whole_state)
  }

  proof remaining_of_one(self, @items)
  (overall, without) = methods.combine(@items, @shape, empty, join)
  Results { overall, labels: @labels, without }
}

// Like `combine`, but joins a value that's made from each item. It calls `value_of` once for each.
pub fn Omissions.combine_by<Item, Label: Copy, Value: Copy + Owned, E>(
  take self,
  value_of: fn(Item) -> Value fails E,
  empty: Value,
  join: fn(Value, Value) -> Value fails E,
) -> Results<Label, Value> fails E {
  claim if succeeds and is_associative(join) {
    @are_folds(result, @items.map(value_of), empty, join, whole_state)
  }

  proof remaining_by_shape(self, @items.map(value_of))
  (overall, without) = methods.combine_by(@items, @shape, value_of, empty, join)
  Results { overall, labels: @labels, without }
}

// Adds the remaining items of each omission to a copy of `empty`, in their original order, and
// keeps what `answer_of` makes of that state. It's right for any `add`, but can only share the work
// before each omission, so n omissions of n items take about n * n / 2 calls of `add`. It works on
// up to 32 omissions side by side, so it holds up to 34 copies of the state, of about n in all.
pub fn Omissions.fold_in_order<Item, Label: Copy, State: Copy, Answer: Copy + Owned, E>(
  take self,
  empty: State,
  add: fn(edit State, Item) fails E,
  answer_of: fn(take State) -> Answer fails E = whole_state,
) -> Results<Label, Answer> fails E {
  claim if succeeds {
    @are_folds(result, @items, empty, (state, item) => added(state, item, add), answer_of)
  }

  proof remaining_by_shape(self, @items)
  (overall, without) = methods.fold_in_order(@items, @shape, empty, add, answer_of)
  Results { overall, labels: @labels, without }
}

// Like `fold_in_order`, but by calling it you declare that the order of the items makes no
// difference to the answer. Then n omissions of n items take about n * log2(n) calls of `add` and n
// copies of the state, of which about log2(n) are alive at once, apart from those kept as answers.
// If the state grows with its items, as a Set does, those copies take about quadratic time.
pub fn Omissions.fold_any_order<Item, Label: Copy, State: Copy, Answer: Copy + Owned, E>(
  take self,
  empty: State,
  add: fn(edit State, Item) fails E,
  answer_of: fn(take State) -> Answer fails E = whole_state,
) -> Results<Label, Answer> fails E {
  claim if succeeds { result.without.size == @labels.size }
  claim if succeeds and ignores_order(add) {
    @are_folds(result, @items, empty, (state, item) => added(state, item, add), answer_of)
  }

  proof remaining_by_shape(self, @items)
  (overall, without) = methods.fold_any_order(@items, @shape, empty, add, answer_of)
  Results { overall, labels: @labels, without }
}

// Says that the omissions whose labels pass a test have to stay, along with any that already do. A
// search never leaves out or names those, or any that shares an item with one of them, so their
// items count in all its answers. The calls that give a result for each omission ignore this.
pub fn Omissions.must_stay<Item, Label: Copy, E>(
  take self,
  has_to_stay: fn(Label) -> Bool fails E,
) -> Omissions<Item, Label> fails E {
  claim if succeeds { result.has_same_omissions(old self) }
  claim if succeeds {
    every omission, label in result.labels {
      result.has_to_stay(omission) == (has_to_stay(label) or (old self).has_to_stay(omission))
    }
  }

  stays = List.filled_by(@labels.size, at => has_to_stay(@labels[at]) or is_staying(@stays, at))
  if stays.has(true) { Omissions { ..self, stays } } else { self }
}

// Searches for omissions that meet `goal(overall, candidate)` when they're left out together, and
// that don't with any one of them put back. README.md gives the steps. The result has no labels if
// the overall answer meets the goal, and is none if the search found nothing.
//
// The answers are made as in `combine`. For n items, a pass takes up to about 2 * n * log2(n)
// joins.
pub fn Omissions.search_combine<Item: Copy + Owned, Label: Copy, E>(
  self,
  empty: Item,
  join: fn(Item, Item) -> Item fails E,
  goal: fn(Item, Item) -> Bool fails E,
) -> Found<Label, Item>? fails E {
  claim if succeeds { is_overall_if_none_named(result, goal) }
  claim if succeeds and is_associative(join) {
    @is_outcome(result, @items, empty, join, whole_state, goal)
  }

  (overall, named) = search.combine(@items, @shape, @stays, empty, join, goal)
  @found(overall, try named)
}

// The same search, with answers that are made as in `combine_by`. It calls `value_of` once for each
// item, and keeps the values until it ends.
pub fn Omissions.search_combine_by<Item, Label: Copy, Value: Copy + Owned, E>(
  self,
  value_of: fn(Item) -> Value fails E,
  empty: Value,
  join: fn(Value, Value) -> Value fails E,
  goal: fn(Value, Value) -> Bool fails E,
) -> Found<Label, Value>? fails E {
  claim if succeeds { is_overall_if_none_named(result, goal) }
  claim if succeeds and is_associative(join) {
    @is_outcome(result, @items.map(value_of), empty, join, whole_state, goal)
  }

  values = @items.map(value_of)
  (overall, named) = search.combine(values, @shape, @stays, empty, join, goal)
  @found(overall, try named)
}

// The same search, with answers that are made as in `fold_in_order`. Each try starts over.
pub fn Omissions.search_fold_in_order<Item, Label: Copy, State: Copy, Answer: Copy + Owned, E>(
  self,
  empty: State,
  add: fn(edit State, Item) fails E,
  goal: fn(Answer, Answer) -> Bool fails E,
  answer_of: fn(take State) -> Answer fails E = whole_state,
) -> Found<Label, Answer>? fails E {
  claim if succeeds { is_overall_if_none_named(result, goal) }
  claim if succeeds {
    @is_outcome(result, @items, empty, (state, item) => added(state, item, add), answer_of, goal)
  }

  (overall, named) = search.fold_in_order(@items, @shape, @stays, empty, add, answer_of, goal)
  @found(overall, try named)
}

// The same search, with answers that are made as in `fold_any_order`. A pass adds each item at most
// once, and makes up to two copies of the state for each omission that it tries.
pub fn Omissions.search_fold_any_order<Item, Label: Copy, State: Copy, Answer: Copy + Owned, E>(
  self,
  empty: State,
  add: fn(edit State, Item) fails E,
  goal: fn(Answer, Answer) -> Bool fails E,
  answer_of: fn(take State) -> Answer fails E = whole_state,
) -> Found<Label, Answer>? fails E {
  claim if succeeds { is_overall_if_none_named(result, goal) }
  claim if succeeds and ignores_order(add) {
    @is_outcome(result, @items, empty, (state, item) => added(state, item, add), answer_of, goal)
  }

  (overall, named) = search.fold_any_order(@items, @shape, @stays, empty, add, answer_of, goal)
  @found(overall, try named)
}

// Puts the labels on what a search named.
fn Omissions.found<Item, Label: Copy, Answer: Copy + Owned>(
  self,
  take overall: Answer,
  take named: Named<Answer>,
) -> Found<Label, Answer> {
  require named.out.all(omission => omission < @labels.size)

  Named { out, without, put_back } = take named
  Found { overall, labels: out.map(omission => @labels[omission]), without, put_back }
}

// The default for a fold's `answer_of`, which makes the state itself the answer.
pub fn whole_state<State>(take state: State) -> State { state }

// Returns a copy of the answers, in order, as a Map from each omission's label.
pub fn Results.by_label<Label: Key + Copy, Answer: Copy + Owned>(self) -> Map<Label, Answer> {
  claim every label, _ in result { @labels.has(label) }
  claim every at, label in @labels {
    @labels[at + 1..].has(label)
      or (result.get(label) is some(answer) and identical(answer, @without[at]))
  }

  var answers = Map<Label, Answer>()
  for at, label in @labels { answers[label] = @without[at] }
  answers
}

// Returns the labels of the omissions that change the overall answer, in order.
pub fn Results.influential<Label: Copy, Answer: Copy + Owned + Equal>(self) -> List<Label> {
  spec changed = range_list(0, @labels.size).filter(at => @without[at] != @overall)
  claim identical(result, changed.map(at => @labels[at]))

  changes.labels_of(@labels, @without, @overall)
}

// Like `influential`, but `differs(overall, without)` decides what counts as a change. Use it for
// floats, whose rounding depends on how they were grouped.
pub fn Results.influential_by<Label: Copy, Answer: Copy + Owned, E>(
  self,
  differs: fn(Answer, Answer) -> Bool fails E,
) -> List<Label> fails E {
  spec changed = range_list(0, @labels.size).filter(at => differs(@overall, @without[at]))
  claim if succeeds { identical(result, changed.map(at => @labels[at])) }

  var found = List<Label>()
  for at, answer in @without {
    if differs(@overall, answer) { found.push(@labels[at]) }
  }

  found
}

// The claims above are written in terms of these definitions, which are never compiled.

// Whether an omission leaves out the item at a position.
pub spec fn Omissions.omits(self, omission: Int, at: Int) -> Bool {
  require 0 <= omission < @labels.size

  @shape.omits(omission, at)
}

// Whether `must_stay` has said that an omission has to stay.
pub spec fn Omissions.has_to_stay(self, omission: Int) -> Bool {
  staying.has_to_stay(@stays, omission)
}

pub spec fn Omissions.may_all_go(self) -> Bool {
  every omission in 0..@labels.size { not @has_to_stay(omission) }
}

// Whether two differ only in which omissions have to stay.
pub spec fn Omissions.has_same_omissions(self, other: Omissions<Item, Label>) -> Bool {
  identical(@items, other.items)
    and identical(@labels, other.labels)
    and identical(@shape, other.shape)
}

// What an omission keeps of a list that has a value for each item, in the original order.
pub spec fn Omissions.remaining<Item, Label: Copy, Value>(
  self,
  values: [Value],
  omission: Int,
) -> [Value] {
  require 0 <= omission < @labels.size
  claim result.size <= values.size

  if values.size == 0 { return [] }
  last = values.size - 1
  before = @remaining(values[..last], omission)
  if @omits(omission, last) { before } else { before + values[last..] }
}

// Whether the results are what starting over for each omission would give.
pub spec fn Omissions.are_folds<Item, Label: Copy, Value, State: Copy, Answer: Copy + Owned>(
  self,
  results: Results<Label, Answer>,
  values: [Value],
  empty: State,
  step: fn(State, Value) -> State,
  answer_of: fn(take State) -> Answer,
) -> Bool {
  identical(results.labels, @labels)
    and is_answer(results.overall, folded(empty, values, step), answer_of)
    and every omission, answer in results.without {
      is_answer(answer, folded(empty, @remaining(values, omission), step), answer_of)
    }
}

// Whether a search gave what following README.md's steps would, starting over for each answer.
pub spec fn Omissions.is_outcome<Item, Label: Copy, Value, State: Copy, Answer: Copy + Owned>(
  self,
  outcome: Found<Label, Answer>?,
  values: [Value],
  empty: State,
  step: fn(State, Value) -> State,
  answer_of: fn(take State) -> Answer,
  goal: fn(Answer, Answer) -> Bool,
) -> Bool {
  claim if result and outcome is some(given) {
    meets(given.without, goal, given.overall)
      and every answer in given.put_back { not meets(answer, goal, given.overall) }
  }

  claim if result and outcome is some(given) and values.size == @items.size {
    every label in given.labels {
      any omission in 0..@labels.size {
        identical(@labels[omission], label)
          and staying.may_go(@shape, @stays, @items.size, omission)
      }
    }
  }

  problem = steps.problem_of(values, @shape, @stays, empty)
  expected = steps.named(problem, step, answer_of, goal)
  found = outcome else return expected is none
  expected is some(out)
    and positions.are_within(out, @labels.size)
    and identical(found.labels, positions.picked(@labels, out))
    and is_answer(found.overall, folded(empty, values, step), answer_of)
    and steps.are_answers(found.without, found.put_back, out, problem, step, answer_of)
}

// Whether a search that names none gives the overall answer itself, and that meets the goal.
pub spec fn is_overall_if_none_named<Label: Copy, Answer: Copy + Owned>(
  outcome: Found<Label, Answer>?,
  goal: fn(Answer, Answer) -> Bool,
) -> Bool {
  found = outcome else return true
  found.labels.size > 0
    or (identical(found.without, found.overall) and meets(found.overall, goal, found.overall))
}
