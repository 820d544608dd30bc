// Searches for omissions that meet a goal when they're left out together, by README.md's steps.
//
// The answer with no item absent is always `overall`. It's never made again, since floats could
// then round differently, and meet a goal that the overall answer missed.

part proofs/search

import ./allbut { whole_state }
import ./folding { added, after_adding, folded, ignores_order, is_answer, is_associative }
import ./join_tree { JoinTree }
import ./passes { Passes }
import ./tries { Named, Tries, answer_from, is_named, is_overall_if_none_named, meets }
import ./positions { picked }
import ./shapes { Shape, mark, numbers_of }
import ./staying { MayGo }
import ./steps { Problem, is_met, is_met_alone }

// What step 1 names.
internal fn no_omission<Answer: Copy + Owned>(overall: Answer) -> Named<Answer> {
  claim result.out.is_empty()

  Named { out: [], without: overall, put_back: [] }
}

// What step 2 names.
fn one_omission<Answer: Copy + Owned>(
  omission: Size,
  take without: Answer,
  overall: Answer,
) -> Named<Answer> {
  Named { out: [omission], without, put_back: [overall] }
}

// Step 2, given the answer without each single omission. It takes them, so that they aren't held
// during the passes.
internal fn first_alone<Answer: Copy + Owned, E>(
  shape: Shape,
  size: Size,
  may_go: MayGo,
  take singly: List<Answer>,
  goal: fn(Answer, Answer) -> Bool fails E,
  overall: Answer,
) -> Named<Answer>? fails E {
  require singly.size == shape.count(size)
  proved require shape.is_valid(size)
  claim if succeeds and result is some(named) {
    named.out.size == 1 and named.out.all(omission => omission < (old singly).size)
  }

  claim if succeeds and agree_with_overall(given(old singly, may_go.flags), shape, overall) {
    is_first_alone(result, given(old singly, may_go.flags), goal, overall)
  }

  for omission, made in singly {
    if not may_go.has(omission) { continue }
    answer = if shape.is_empty_set(omission, size) { overall } else { made }
    if goal(overall, answer) { return one_omission(omission, answer, overall) }
  }

  none
}

// The same, given no answer for the omissions that have to stay.
internal fn first_given<Answer: Copy + Owned, E>(
  shape: Shape,
  size: Size,
  take singly: List<Answer?>,
  goal: fn(Answer, Answer) -> Bool fails E,
  overall: Answer,
) -> Named<Answer>? fails E {
  require singly.size == shape.count(size)
  proved require shape.is_valid(size)
  claim if succeeds and result is some(named) {
    named.out.size == 1 and named.out.all(omission => omission < (old singly).size)
  }

  claim if succeeds and agree_with_overall(old singly, shape, overall) {
    is_first_alone(result, old singly, goal, overall)
  }

  for omission, single in singly {
    made = single else continue
    answer = if shape.is_empty_set(omission, size) { overall } else { made }
    if goal(overall, answer) { return one_omission(omission, answer, overall) }
  }

  none
}

// All four steps, given the answer without each single omission. A try puts the values that come
// back into a tree, and takes them out again if it misses the goal.
internal fn combine<Value: Copy + Owned, E>(
  values: [Value],
  shape: Shape,
  may_go: MayGo,
  take singly: List<Value>,
  empty: Value,
  join: fn(Value, Value) -> Value fails E,
  goal: fn(Value, Value) -> Bool fails E,
  overall: Value,
) -> Named<Value>? fails E {
  require singly.size == shape.count(values.size)
  proved require shape.is_valid(values.size), may_go.flags.size == shape.count(values.size)
  claim if succeeds and result is some(named) {
    named.out.all(omission => omission < shape.count(values.size))
  }

  claim if succeeds { is_overall_if_none_named(result, goal, overall) }
  spec problem = Problem { items: values, shape, may_go: may_go.flags, empty }
  spec was_right = is_associative(join)
    and identical(overall, folded(empty, values, join))
    and are_singles(old singly, problem, join, whole_state)
  claim if succeeds and was_right { is_outcome(result, problem, join, whole_state, goal) }

  proof end_early(problem, join, whole_state, goal)
  if goal(overall, overall) { return no_omission(overall) }
  alone = first_alone(shape, values.size, may_go, singly, goal, overall)
  proof end_of_singles(
    alone,
    given(old singly, may_go.flags),
    overall,
    problem,
    join,
    whole_state,
    goal,
  )
  if alone is not none { return alone }

  var tree = JoinTree<Value>.new(values.size)
  tree.put(values, shape.uncovered(may_go.flags, values.size), join)
  var tries = Tries<Value>.new(shape, may_go, values.size)
  while not tries.passes.are_over() {
    invariant tries.have_overall_if_none_out(goal, overall)
    invariant identical(tries.passes.shape, shape) and tries.passes.size == values.size
    invariant tree.is_joined(join)
      and are_leaves(tree.leaves(), values, shape, tries.passes.current())
    invariant if was_right { tries.are_partway(problem, join, whole_state, goal) }
    decreases (tries.passes.out.size, tries.passes.out.size - tries.passes.next)

    returning = tries.passes.returning()
    spec leaves = tree.leaves()
    tree.put(values, returning, join)
    proof leaves_follow(leaves, tree.leaves(), values, returning, tries.passes)
    is_put_back = tries.try_next(() => tree.total(empty, join), goal, overall)
    if not is_put_back { tree.remove(returning, join) }
  }

  proof leaves_are_remaining(tree.leaves(), values, shape, tries.passes.current())
  tries.finish(tree, last => last.total(empty, join), goal, overall)
}

// Steps 2 to 4. Each try starts over, so this makes no fold that the steps don't ask for.
internal fn fold_in_order<Item, State: Copy, Answer: Copy + Owned, E>(
  items: [Item],
  shape: Shape,
  may_go: MayGo,
  empty: State,
  add: fn(edit State, Item) fails E,
  answer_of: fn(take State) -> Answer fails E,
  goal: fn(Answer, Answer) -> Bool fails E,
  overall: Answer,
) -> Named<Answer>? fails E {
  proved require shape.is_valid(items.size), may_go.flags.size == shape.count(items.size)
  claim if succeeds and result is some(named) {
    named.out.all(omission => omission < shape.count(items.size))
  }

  claim if succeeds { is_overall_if_none_named(result, goal, overall) }
  spec problem = Problem { items, shape, may_go: may_go.flags, empty }
  spec was_right = is_answer(overall, after_adding(empty, items, add), answer_of)
    and not is_met([], problem, (a, b) => added(a, b, add), answer_of, goal)
  claim if succeeds and was_right {
    is_outcome(result, problem, (a, b) => added(a, b, add), answer_of, goal)
  }

  proof end_early(problem, (a, b) => added(a, b, add), answer_of, goal)
  var present = List.filled(items.size, true)
  for omission in 0..shape.count(items.size) {
    invariant every is_present in present { is_present }
    invariant if was_right {
      have_missed(omission, problem, (a, b) => added(a, b, add), answer_of, goal)
    }

    if not may_go.has(omission) { continue }
    omitted = shape.positions(omission, items.size)
    mark(edit present, omitted, false)
    proof marked_are_remaining(items, present, shape, [omission])
    proof shapes.all_remain(shape, items, [omission])
    answer = if shape.is_empty_set(omission, items.size) {
      copy overall
    } else {
      answer_of(fold_present(items, present, empty, add))
    }

    if goal(overall, answer) { return one_omission(omission, answer, overall) }
    mark(edit present, omitted, true)
  }

  present.fill(false)
  mark(edit present, shape.uncovered(may_go.flags, items.size), true)
  var tries = Tries<Answer>.new(shape, may_go, items.size)
  while not tries.passes.are_over() {
    invariant tries.have_overall_if_none_out(goal, overall)
    invariant identical(tries.passes.shape, shape) and tries.passes.size == items.size
    invariant are_marks(present, shape, tries.passes.current())
    invariant if was_right { tries.are_partway_adding(problem, add, answer_of, goal) }
    decreases (tries.passes.out.size, tries.passes.out.size - tries.passes.next)

    returning = tries.passes.returning()
    mark(edit present, returning, true)
    proof marked_are_remaining(items, present, shape, tries.passes.candidate())
    is_put_back =
      tries.try_next(() => answer_of(fold_present(items, present, empty, add)), goal, overall)
    if not is_put_back { mark(edit present, returning, false) }
  }

  proof marked_are_remaining(items, present, shape, tries.passes.current())
  tries.finish(present, last => answer_of(fold_present(items, last, empty, add)), goal, overall)
}

// Steps 3 and 4. A try adds the items that come back to a copy of the state.
internal fn fold_any_order<Item, State: Copy, Answer: Copy + Owned, E>(
  items: [Item],
  shape: Shape,
  may_go: MayGo,
  empty: State,
  add: fn(edit State, Item) fails E,
  answer_of: fn(take State) -> Answer fails E,
  goal: fn(Answer, Answer) -> Bool fails E,
  overall: Answer,
) -> Named<Answer>? fails E {
  proved require shape.is_valid(items.size), may_go.flags.size == shape.count(items.size)
  claim if succeeds and result is some(named) {
    named.out.all(omission => omission < shape.count(items.size))
  }

  claim if succeeds { is_overall_if_none_named(result, goal, overall) }
  spec problem = Problem { items, shape, may_go: may_go.flags, empty }
  spec was_right = ignores_order(add)
    and is_answer(overall, after_adding(empty, items, add), answer_of)
    and have_missed(shape.count(items.size), problem, (a, b) => added(a, b, add), answer_of, goal)
  claim if succeeds and was_right {
    is_outcome(result, problem, (a, b) => added(a, b, add), answer_of, goal)
  }

  uncovered = shape.uncovered(may_go.flags, items.size)
  proof shapes.remaining_by_positions(shape, items, numbers_of(may_go.flags), uncovered)
  var state = copy empty
  add_picked(edit state, items, uncovered, add)
  var tries = Tries<Answer>.new(shape, may_go, items.size)
  while not tries.passes.are_over() {
    invariant tries.have_overall_if_none_out(goal, overall)
    invariant identical(tries.passes.shape, shape) and tries.passes.size == items.size
    invariant if was_right {
      identical(state, after_adding(empty, shape.remaining(items, tries.passes.current()), add))
    }

    invariant if was_right { tries.are_partway_adding(problem, add, answer_of, goal) }
    decreases (tries.passes.out.size, tries.passes.out.size - tries.passes.next)

    returning = tries.passes.returning()
    proof shapes.add_returning(
      shape,
      returning,
      tries.passes.current(),
      tries.passes.candidate(),
      items,
      empty,
      add,
    )
    var candidate = copy state
    add_picked(edit candidate, items, returning, add)
    is_put_back = tries.try_next(() => answer_of(candidate), goal, overall)
    if is_put_back { state = candidate }
  }

  tries.finish(state, answer_of, goal, overall)
}

fn fold_present<Item, State: Copy, E>(
  items: [Item],
  present: [Bool],
  empty: State,
  add: fn(edit State, Item) fails E,
) -> State fails E {
  require present.size == items.size
  claim if succeeds {
    identical(result, after_adding(empty, marked(items, present), add))
  }

  var state = copy empty
  for at, item in items {
    invariant identical(state, after_adding(empty, marked(items[..at], present), add))

    if present[at] { add(edit state, item) }
  }

  state
}

fn add_picked<Item, State: Copy, E>(
  edit state: State,
  items: [Item],
  chosen: [Size],
  add: fn(edit State, Item) fails E,
) fails E {
  require chosen.all(at => at < items.size)
  claim if succeeds {
    identical(state, after_adding(old state, picked(items, chosen), add))
  }

  for done, at in chosen {
    invariant identical(state, after_adding(old state, picked(items, chosen)[..done], add))

    add(edit state, items[at])
  }
}

// The claims are written in terms of these definitions, which are never compiled.

// Whether a search gave just what the steps name, with the answers that plain folds would.
pub spec fn is_outcome<Item, State: Copy, Answer: Copy + Owned>(
  outcome: Named<Answer>?,
  problem: Problem<Item, State>,
  step: fn(State, Item) -> State,
  answer_of: fn(take State) -> Answer,
  goal: fn(Answer, Answer) -> Bool,
) -> Bool {
  is_named(outcome, steps.named(problem, step, answer_of, goal), problem, step, answer_of)
}

// Whether these are the answers without each single omission.
pub spec fn are_singles<Item, State: Copy, Answer>(
  answers: [Answer],
  problem: Problem<Item, State>,
  step: fn(State, Item) -> State,
  answer_of: fn(take State) -> Answer,
) -> Bool {
  every omission, answer in answers {
    is_answer(answer, problem.state_without([omission], step), answer_of)
  }
}
