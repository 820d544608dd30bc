// Searches for omissions that meet a goal when they're left out together, by README.md's steps.
//
// The answer with no item absent is always `overall`. It's never made again, since floats could
// then round differently, and meet a goal that the overall answer missed.

part proofs/search

import ./allbut { whole_state }
import ./folding { added, after_adding, folded, ignores_order, is_answer, is_associative }
import ./join_tree { JoinTree }
import ./passes { Passes }
import ./positions { picked }
import ./shapes { Shape, mark, numbers_of }
import ./staying { MayGo }
import ./steps { Problem, is_met, is_met_alone }

// The numbers of the omissions that a search names, the answer without them all, and the answer
// with each one put back.
pub data Named<Answer: Copy + Owned> { out: List<Size>, without: Answer, put_back: List<Answer> }

// What step 1 names.
internal fn no_omission<Answer: Copy + Owned>(overall: Answer) -> Named<Answer> {
  claim result.out.is_empty()

  Named { out: [], without: overall, put_back: [] }
}

// What step 2 names.
fn one_omission<Answer: Copy + Owned>(
  omission: Size,
  take without: Answer,
  overall: Answer,
) -> Named<Answer> {
  Named { out: [omission], without, put_back: [overall] }
}

// Step 2, given the answer without each single omission. It takes them, so that they aren't held
// during the passes.
internal fn first_alone<Answer: Copy + Owned, E>(
  shape: Shape,
  size: Size,
  may_go: MayGo,
  take singly: List<Answer>,
  goal: fn(Answer, Answer) -> Bool fails E,
  overall: Answer,
) -> Named<Answer>? fails E {
  require singly.size == shape.count(size)
  proved require shape.is_valid(size)
  claim if succeeds and result is some(named) {
    named.out.size == 1 and named.out.all(omission => omission < (old singly).size)
  }

  claim if succeeds and agree_with_overall(given(old singly, may_go.flags), shape, overall) {
    is_first_alone(result, given(old singly, may_go.flags), goal, overall)
  }

  for omission, made in singly {
    if not may_go.has(omission) { continue }
    answer = if shape.is_empty_set(omission, size) { overall } else { made }
    if goal(overall, answer) { return one_omission(omission, answer, overall) }
  }

  none
}

// The same, given no answer for the omissions that have to stay.
internal fn first_given<Answer: Copy + Owned, E>(
  shape: Shape,
  size: Size,
  take singly: List<Answer?>,
  goal: fn(Answer, Answer) -> Bool fails E,
  overall: Answer,
) -> Named<Answer>? fails E {
  require singly.size == shape.count(size)
  proved require shape.is_valid(size)
  claim if succeeds and result is some(named) {
    named.out.size == 1 and named.out.all(omission => omission < (old singly).size)
  }

  claim if succeeds and agree_with_overall(old singly, shape, overall) {
    is_first_alone(result, old singly, goal, overall)
  }

  for omission, single in singly {
    made = single else continue
    answer = if shape.is_empty_set(omission, size) { overall } else { made }
    if goal(overall, answer) { return one_omission(omission, answer, overall) }
  }

  none
}

// Step 3, partway through. `met` is the latest answer that met the goal, and `missed` has those
// that didn't in this pass. So once a pass puts nothing back, they're the search's results.
type Search<Answer: Copy + Owned> { passes: Passes, met: Answer? = none, missed: List<Answer> = [] }

// Records the answer with the next omission put back, and moves on.
fn Search.record(edit self, take answer: Answer, is_put_back: Bool) {
  require not @passes.are_over()
  claim @passes.out.size < old @passes.out.size
    or (@passes.out.size == old @passes.out.size and @passes.next > old @passes.next)
  claim @follows(old self, old answer, is_put_back)

  if is_put_back { @met = answer } else { @missed.push(answer) }
  @passes.advance(is_put_back)
  if @passes.next == 0 { @missed.clear() }
}

// Step 4 only needs the answer with every omission out if nothing was put back. So it's not made
// otherwise, since there may be no such answer, as with a mean of no items. If they all have to
// stay, it's the overall answer, which has already missed the goal.
fn Search.needs_all_out(self) -> Bool {
  all_stay = @passes.count > 0 and @passes.out.is_empty()
  @met is none and not all_stay
}

fn Search.record_all_out<Answer: Copy + Owned, E>(
  edit self,
  take answer: Answer,
  goal: fn(Answer, Answer) -> Bool fails E,
  overall: Answer,
) fails E {
  if goal(overall, answer) { @met = answer }
}

fn Search.finish(take self) -> Named<Answer>? {
  claim if result is some(named) {
    named.out.all(omission => omission < (old self).passes.count)
  }

  Named { out: @passes.out, without: try @met, put_back: @missed }
}

// All four steps, given the answer without each single omission. A try puts the values that come
// back into a tree, and takes them out again if it misses the goal.
internal fn combine<Value: Copy + Owned, E>(
  values: [Value],
  shape: Shape,
  may_go: MayGo,
  take singly: List<Value>,
  empty: Value,
  join: fn(Value, Value) -> Value fails E,
  goal: fn(Value, Value) -> Bool fails E,
  overall: Value,
) -> Named<Value>? fails E {
  require singly.size == shape.count(values.size)
  proved require shape.is_valid(values.size), may_go.flags.size == shape.count(values.size)
  claim if succeeds and result is some(named) {
    named.out.all(omission => omission < shape.count(values.size))
  }

  claim if succeeds { is_overall_if_none_named(result, goal, overall) }
  spec problem = Problem { items: values, shape, may_go: may_go.flags, empty }
  spec was_right = is_associative(join)
    and identical(overall, folded(empty, values, join))
    and are_singles(old singly, problem, join, whole_state)
  claim if succeeds and was_right { is_outcome(result, problem, join, whole_state, goal) }

  proof end_early(problem, join, whole_state, goal)
  if goal(overall, overall) { return no_omission(overall) }
  alone = first_alone(shape, values.size, may_go, singly, goal, overall)
  proof end_of_singles(
    alone,
    given(old singly, may_go.flags),
    overall,
    problem,
    join,
    whole_state,
    goal,
  )
  if alone is not none { return alone }

  var tree = JoinTree<Value>.new(values.size)
  tree.put(values, shape.uncovered(may_go.flags, values.size), join)
  var search = Search<Value> { passes: Passes.new(shape, may_go, values.size) }
  while not search.passes.are_over() {
    invariant search.has_overall_if_none_out(goal, overall)
    invariant identical(search.passes.shape, shape) and search.passes.size == values.size
    invariant tree.is_joined(join)
      and are_leaves(tree.leaves(), values, shape, search.passes.current())
    invariant if was_right { search.is_partway(problem, join, whole_state, goal) }

    decreases (search.passes.out.size, search.passes.out.size - search.passes.next)

    spec before = search
    returning = search.passes.returning()
    spec leaves = tree.leaves()
    tree.put(values, returning, join)
    proof leaves_follow(leaves, tree.leaves(), values, returning, search.passes)
    proof leaves_are_remaining(tree.leaves(), values, shape, search.passes.candidate())
    proof shapes.all_remain(shape, values, search.passes.candidate())
    answer = if search.passes.would_have_all_items() {
      copy overall
    } else {
      tree.total(empty, join)
    }

    is_put_back = goal(overall, answer)
    if not is_put_back { tree.remove(returning, join) }
    spec shown = answer
    search.record(answer, is_put_back)
    proof take_step(before, search, shown, problem, join, whole_state, goal)
  }

  proof end_of_passes(search, problem, join, whole_state, goal)
  proof leaves_are_remaining(tree.leaves(), values, shape, search.passes.current())
  if search.needs_all_out() {
    proof shapes.all_remain(shape, values, search.passes.current())
    answer = if search.passes.have_all_items() { copy overall } else { tree.total(empty, join) }
    search.record_all_out(answer, goal, overall)
  }

  search.finish()
}

// Steps 2 to 4. Each try starts over, so this makes no fold that the steps don't ask for.
internal fn fold_in_order<Item, State: Copy, Answer: Copy + Owned, E>(
  items: [Item],
  shape: Shape,
  may_go: MayGo,
  empty: State,
  add: fn(edit State, Item) fails E,
  answer_of: fn(take State) -> Answer fails E,
  goal: fn(Answer, Answer) -> Bool fails E,
  overall: Answer,
) -> Named<Answer>? fails E {
  proved require shape.is_valid(items.size), may_go.flags.size == shape.count(items.size)
  claim if succeeds and result is some(named) {
    named.out.all(omission => omission < shape.count(items.size))
  }

  claim if succeeds { is_overall_if_none_named(result, goal, overall) }
  spec problem = Problem { items, shape, may_go: may_go.flags, empty }
  spec was_right = is_answer(overall, after_adding(empty, items, add), answer_of)
    and not is_met([], problem, (a, b) => added(a, b, add), answer_of, goal)
  claim if succeeds and was_right {
    is_outcome(result, problem, (a, b) => added(a, b, add), answer_of, goal)
  }

  proof end_early(problem, (a, b) => added(a, b, add), answer_of, goal)
  var present = List.filled(items.size, true)
  for omission in 0..shape.count(items.size) {
    invariant every is_present in present { is_present }
    invariant if was_right {
      have_missed(omission, problem, (a, b) => added(a, b, add), answer_of, goal)
    }

    if not may_go.has(omission) { continue }
    omitted = shape.positions(omission, items.size)
    mark(edit present, omitted, false)
    proof marked_are_remaining(items, present, shape, [omission])
    proof shapes.all_remain(shape, items, [omission])
    answer = if shape.is_empty_set(omission, items.size) {
      copy overall
    } else {
      answer_of(fold_present(items, present, empty, add))
    }

    if goal(overall, answer) { return one_omission(omission, answer, overall) }
    mark(edit present, omitted, true)
  }

  present.fill(false)
  mark(edit present, shape.uncovered(may_go.flags, items.size), true)
  var search = Search<Answer> { passes: Passes.new(shape, may_go, items.size) }
  while not search.passes.are_over() {
    invariant search.has_overall_if_none_out(goal, overall)
    invariant identical(search.passes.shape, shape) and search.passes.size == items.size
    invariant are_marks(present, shape, search.passes.current())
    invariant if was_right {
      search.is_partway(problem, (a, b) => added(a, b, add), answer_of, goal)
    }

    decreases (search.passes.out.size, search.passes.out.size - search.passes.next)

    spec before = search
    returning = search.passes.returning()
    mark(edit present, returning, true)
    proof marked_are_remaining(items, present, shape, search.passes.candidate())
    proof shapes.all_remain(shape, items, search.passes.candidate())
    answer = if search.passes.would_have_all_items() {
      copy overall
    } else {
      answer_of(fold_present(items, present, empty, add))
    }

    is_put_back = goal(overall, answer)
    if not is_put_back { mark(edit present, returning, false) }
    spec shown = answer
    search.record(answer, is_put_back)
    proof take_step(before, search, shown, problem, (a, b) => added(a, b, add), answer_of, goal)
  }

  proof end_of_passes(search, problem, (a, b) => added(a, b, add), answer_of, goal)
  proof marked_are_remaining(items, present, shape, search.passes.current())
  if search.needs_all_out() {
    proof shapes.all_remain(shape, items, search.passes.current())
    answer = if search.passes.have_all_items() {
      copy overall
    } else {
      answer_of(fold_present(items, present, empty, add))
    }

    search.record_all_out(answer, goal, overall)
  }

  search.finish()
}

// Steps 3 and 4. A try adds the items that come back to a copy of the state.
internal fn fold_any_order<Item, State: Copy, Answer: Copy + Owned, E>(
  items: [Item],
  shape: Shape,
  may_go: MayGo,
  empty: State,
  add: fn(edit State, Item) fails E,
  answer_of: fn(take State) -> Answer fails E,
  goal: fn(Answer, Answer) -> Bool fails E,
  overall: Answer,
) -> Named<Answer>? fails E {
  proved require shape.is_valid(items.size), may_go.flags.size == shape.count(items.size)
  claim if succeeds and result is some(named) {
    named.out.all(omission => omission < shape.count(items.size))
  }

  claim if succeeds { is_overall_if_none_named(result, goal, overall) }
  spec problem = Problem { items, shape, may_go: may_go.flags, empty }
  spec was_right = ignores_order(add)
    and is_answer(overall, after_adding(empty, items, add), answer_of)
    and have_missed(shape.count(items.size), problem, (a, b) => added(a, b, add), answer_of, goal)
  claim if succeeds and was_right {
    is_outcome(result, problem, (a, b) => added(a, b, add), answer_of, goal)
  }

  uncovered = shape.uncovered(may_go.flags, items.size)
  proof shapes.remaining_by_positions(shape, items, numbers_of(may_go.flags), uncovered)
  var state = copy empty
  add_picked(edit state, items, uncovered, add)
  var search = Search<Answer> { passes: Passes.new(shape, may_go, items.size) }
  while not search.passes.are_over() {
    invariant search.has_overall_if_none_out(goal, overall)
    invariant identical(search.passes.shape, shape) and search.passes.size == items.size
    invariant if was_right {
      identical(state, after_adding(empty, shape.remaining(items, search.passes.current()), add))
    }

    invariant if was_right {
      search.is_partway(problem, (a, b) => added(a, b, add), answer_of, goal)
    }

    decreases (search.passes.out.size, search.passes.out.size - search.passes.next)

    spec before = search
    returning = search.passes.returning()
    proof shapes.add_returning(
      shape,
      returning,
      search.passes.current(),
      search.passes.candidate(),
      items,
      empty,
      add,
    )
    var candidate = copy state
    add_picked(edit candidate, items, returning, add)
    proof shapes.all_remain(shape, items, search.passes.candidate())
    answer = if search.passes.would_have_all_items() { copy overall } else { answer_of(candidate) }
    is_put_back = goal(overall, answer)
    if is_put_back { state = candidate }
    spec shown = answer
    search.record(answer, is_put_back)
    proof take_step(before, search, shown, problem, (a, b) => added(a, b, add), answer_of, goal)
  }

  proof end_of_passes(search, problem, (a, b) => added(a, b, add), answer_of, goal)
  if search.needs_all_out() {
    proof shapes.all_remain(shape, items, search.passes.current())
    answer = if search.passes.have_all_items() { copy overall } else { answer_of(state) }
    search.record_all_out(answer, goal, overall)
  }

  search.finish()
}

fn fold_present<Item, State: Copy, E>(
  items: [Item],
  present: [Bool],
  empty: State,
  add: fn(edit State, Item) fails E,
) -> State fails E {
  require present.size == items.size
  claim if succeeds {
    identical(result, after_adding(empty, marked(items, present), add))
  }

  var state = copy empty
  for at, item in items {
    invariant identical(state, after_adding(empty, marked(items[..at], present), add))

    if present[at] { add(edit state, item) }
  }

  state
}

fn add_picked<Item, State: Copy, E>(
  edit state: State,
  items: [Item],
  chosen: [Size],
  add: fn(edit State, Item) fails E,
) fails E {
  require chosen.all(at => at < items.size)
  claim if succeeds {
    identical(state, after_adding(old state, picked(items, chosen), add))
  }

  for done, at in chosen {
    invariant identical(state, after_adding(old state, picked(items, chosen)[..done], add))

    add(edit state, items[at])
  }
}

// The claims are written in terms of these definitions, which are never compiled.

// Whether a search gave just what the steps name, with the answers that plain folds would.
pub spec fn is_outcome<Item, State: Copy, Answer: Copy + Owned>(
  outcome: Named<Answer>?,
  problem: Problem<Item, State>,
  step: fn(State, Item) -> State,
  answer_of: fn(take State) -> Answer,
  goal: fn(Answer, Answer) -> Bool,
) -> Bool {
  expected = steps.named(problem, step, answer_of, goal)
  named = outcome else return expected is none
  expected is some(out)
    and named.out == out
    and steps.are_answers(named.without, named.put_back, out, problem, step, answer_of)
}

// Whether these are the answers without each single omission.
pub spec fn are_singles<Item, State: Copy, Answer>(
  answers: [Answer],
  problem: Problem<Item, State>,
  step: fn(State, Item) -> State,
  answer_of: fn(take State) -> Answer,
) -> Bool {
  every omission, answer in answers {
    is_answer(answer, problem.state_without([omission], step), answer_of)
  }
}
