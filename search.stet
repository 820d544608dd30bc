// Searches for omissions that meet a goal when they're left out together, by README.md's steps.

import ./join_tree { JoinTree }
import ./passes { Passes }
import ./shapes { Shape, mark }

// The numbers of the omissions that a search names, the answer without them all, and the answer
// with each one put back.
pub data Named<Answer: Copy + Owned> { out: List<Size>, without: Answer, put_back: List<Answer> }

// What step 1 names.
internal fn no_omission<Answer: Copy + Owned>(overall: Answer) -> Named<Answer> {
  claim result.out.is_empty()

  Named { out: [], without: overall, put_back: [] }
}

// What step 2 names.
fn one_omission<Answer: Copy + Owned>(
  omission: Size,
  take without: Answer,
  overall: Answer,
) -> Named<Answer> {
  Named { out: [omission], without, put_back: [overall] }
}

// Step 2, given the answer without each single omission.
internal fn first_alone<Answer: Copy + Owned, E>(
  without: [Answer],
  goal: fn(Answer, Answer) -> Bool fails E,
  overall: Answer,
) -> Named<Answer>? fails E {
  claim if succeeds and result is some(named) { named.out.all(omission => omission < without.size) }

  for omission, answer in without {
    if goal(overall, answer) { return one_omission(omission, answer, overall) }
  }

  none
}

// Step 3, partway through. `met` is the latest answer that met the goal, and `missed` has those
// that didn't in this pass. So once a pass puts nothing back, they're the search's results.
type Search<Answer: Copy + Owned> { passes: Passes, met: Answer? = none, missed: List<Answer> = [] }

// Records the answer with the next omission put back, and moves on.
fn Search.record(edit self, take answer: Answer, is_met: Bool) {
  require not @passes.are_over()
  claim @passes.out.size < old @passes.out.size
    or (@passes.out.size == old @passes.out.size and @passes.next > old @passes.next)

  if is_met { @met = answer } else { @missed.push(answer) }
  @passes.advance(is_met)
  if @passes.next == 0 { @missed.clear() }
}

// Step 4 only needs the answer with every omission out if nothing was put back. So it's not made
// otherwise, since there may be no such answer, as with a mean of no items.
fn Search.record_all_out<Answer: Copy + Owned, E>(
  edit self,
  take answer: Answer,
  goal: fn(Answer, Answer) -> Bool fails E,
  overall: Answer,
) fails E {
  if goal(overall, answer) { @met = answer }
}

fn Search.finish(take self) -> Named<Answer>? {
  claim if result is some(named) {
    named.out.all(omission => omission < (old self).passes.count)
  }

  Named { out: @passes.out, without: try @met, put_back: @missed }
}

// All four steps, given the answer without each single omission. A try puts the values that come
// back into a tree, and takes them out again if it misses the goal.
internal fn combine<Value: Copy + Owned, E>(
  values: [Value],
  shape: Shape,
  singly: [Value],
  empty: Value,
  join: fn(Value, Value) -> Value fails E,
  goal: fn(Value, Value) -> Bool fails E,
  overall: Value,
) -> Named<Value>? fails E {
  require singly.size == shape.count(values.size)
  proved require shape.is_valid(values.size)
  claim if succeeds and result is some(named) { named.out.all(omission => omission < singly.size) }

  if goal(overall, overall) { return no_omission(overall) }
  if first_alone(singly, goal, overall) is some(named) { return named }

  var tree = JoinTree<Value>.new(values.size)
  tree.put(values, shape.uncovered(values.size), join)
  var search = Search<Value> { passes: Passes.new(shape, values.size) }
  while not search.passes.are_over() {
    decreases (search.passes.out.size, search.passes.out.size - search.passes.next)

    returning = search.passes.returning()
    tree.put(values, returning, join)
    answer = tree.total(empty, join)
    is_met = goal(overall, answer)
    if not is_met { tree.remove(returning, join) }
    search.record(answer, is_met)
  }

  if search.met is none {
    search.record_all_out(tree.total(empty, join), goal, overall)
  }

  search.finish()
}

// Steps 2 to 4. Each try starts over, so this makes no fold that the steps don't ask for.
internal fn fold_in_order<Item, State: Copy, Answer: Copy + Owned, E>(
  items: [Item],
  shape: Shape,
  empty: State,
  add: fn(edit State, Item) fails E,
  answer_of: fn(take State) -> Answer fails E,
  goal: fn(Answer, Answer) -> Bool fails E,
  overall: Answer,
) -> Named<Answer>? fails E {
  proved require shape.is_valid(items.size)
  claim if succeeds and result is some(named) {
    named.out.all(omission => omission < shape.count(items.size))
  }

  var present = List.filled(items.size, true)
  for omission in 0..shape.count(items.size) {
    omitted = shape.positions(omission, items.size)
    mark(edit present, omitted, false)
    answer = answer_of(fold_present(items, present, empty, add))
    if goal(overall, answer) { return one_omission(omission, answer, overall) }
    mark(edit present, omitted, true)
  }

  present.fill(false)
  mark(edit present, shape.uncovered(items.size), true)
  var search = Search<Answer> { passes: Passes.new(shape, items.size) }
  while not search.passes.are_over() {
    decreases (search.passes.out.size, search.passes.out.size - search.passes.next)

    returning = search.passes.returning()
    mark(edit present, returning, true)
    answer = answer_of(fold_present(items, present, empty, add))
    is_met = goal(overall, answer)
    if not is_met { mark(edit present, returning, false) }
    search.record(answer, is_met)
  }

  if search.met is none {
    search.record_all_out(answer_of(fold_present(items, present, empty, add)), goal, overall)
  }

  search.finish()
}

// Steps 3 and 4. A try adds the items that come back to a copy of the state.
internal fn fold_any_order<Item, State: Copy, Answer: Copy + Owned, E>(
  items: [Item],
  shape: Shape,
  empty: State,
  add: fn(edit State, Item) fails E,
  answer_of: fn(take State) -> Answer fails E,
  goal: fn(Answer, Answer) -> Bool fails E,
  overall: Answer,
) -> Named<Answer>? fails E {
  proved require shape.is_valid(items.size)
  claim if succeeds and result is some(named) {
    named.out.all(omission => omission < shape.count(items.size))
  }

  var state = copy empty
  add_picked(edit state, items, shape.uncovered(items.size), add)
  var search = Search<Answer> { passes: Passes.new(shape, items.size) }
  while not search.passes.are_over() {
    decreases (search.passes.out.size, search.passes.out.size - search.passes.next)

    var candidate = copy state
    add_picked(edit candidate, items, search.passes.returning(), add)
    answer = answer_of(candidate)
    is_met = goal(overall, answer)
    if is_met { state = candidate }
    search.record(answer, is_met)
  }

  if search.met is none { search.record_all_out(answer_of(state), goal, overall) }
  search.finish()
}

fn fold_present<Item, State: Copy, E>(
  items: [Item],
  present: [Bool],
  empty: State,
  add: fn(edit State, Item) fails E,
) -> State fails E {
  require present.size == items.size

  var state = copy empty
  for at, item in items {
    if present[at] { add(edit state, item) }
  }

  state
}

fn add_picked<Item, State: Copy, E>(
  edit state: State,
  items: [Item],
  positions: [Size],
  add: fn(edit State, Item) fails E,
) fails E {
  require positions.all(at => at < items.size)

  for at in positions { add(edit state, items[at]) }
}
