// Searches for omissions that meet a goal when they're left out together, by README.md's steps.
//
// `combine`, `fold_in_order` and `fold_any_order` each take all four steps, and return the overall
// answer and what they named. Their helpers are called `first_alone…` for step 2, and `passes…` for
// steps 3 and 4. Those differ in how they make an answer, and what they share is in tries.stet.

part proofs/search

import ./allbut { whole_state }
import ./folding { added, after_adding, fold, folded, ignores_order, is_answer, is_associative }
import ./join_tree { JoinTree }
import ./methods
import ./passes { Passes }
import ./positions { picked }
import ./shapes { Shape, mark, numbers_of }
import ./staying { MayGo }
import ./steps { Problem }
import ./tries {
  Named, Tries, answer_from, end_of_passes, first_alone, is_first_alone, is_overall_if_none_named,
  meets, take_step,
}

internal fn combine<Value: Copy + Owned, E>(
  values: [Value],
  shape: Shape,
  stays: [Bool],
  empty: Value,
  join: fn(Value, Value) -> Value fails E,
  goal: fn(Value, Value) -> Bool fails E,
) -> (Value, Named<Value>?) fails E {
  require shape.fits(values.size, shape.count(values.size))
  proved require shape.is_valid(values.size)
  claim if succeeds and result.1 is some(named) {
    named.out.all(omission => omission < shape.count(values.size))
  }

  claim if succeeds { is_overall_if_none_named(result.1, goal, result.0) }
  spec problem = steps.problem_of(values, shape, stays, empty)
  claim if succeeds and is_associative(join) {
    identical(result.0, folded(empty, values, join))
      and is_outcome(result.1, :all, problem, join, whole_state, goal)
  }

  (overall, singly) = methods.combine(values, shape, empty, join)
  if goal(overall, overall) { return (overall, Named.no_omission(overall)) }
  may_go = MayGo.new(shape, stays, values.size)
  spec given = singly.map(answer => some(answer))
  alone = first_alone(singly, answer => answer, shape, may_go, values.size, goal, overall)
  proof is_step_two(alone, given, overall, problem, join, whole_state, goal)
  named = alone else passes_by_joining(values, shape, may_go, empty, join, goal, overall)
  (overall, named)
}

// Each try starts over, so this makes no fold that the steps don't ask for.
internal fn fold_in_order<Item, State: Copy, Answer: Copy + Owned, E>(
  items: [Item],
  shape: Shape,
  stays: [Bool],
  empty: State,
  add: fn(edit State, Item) fails E,
  answer_of: fn(take State) -> Answer fails E,
  goal: fn(Answer, Answer) -> Bool fails E,
) -> (Answer, Named<Answer>?) fails E {
  proved require shape.is_valid(items.size)
  claim if succeeds and result.1 is some(named) {
    named.out.all(omission => omission < shape.count(items.size))
  }

  claim if succeeds { is_overall_if_none_named(result.1, goal, result.0) }
  spec problem = steps.problem_of(items, shape, stays, empty)
  claim if succeeds {
    is_answer(result.0, after_adding(empty, items, add), answer_of)
      and is_outcome_adding(result.1, :all, problem, add, answer_of, goal)
  }

  overall = answer_of(fold(items, empty, add))
  if goal(overall, overall) { return (overall, Named.no_omission(overall)) }
  may_go = MayGo.new(shape, stays, items.size)
  alone = first_alone_in_order(items, shape, may_go, empty, add, answer_of, goal, overall)
  named = alone else passes_in_order(items, shape, may_go, empty, add, answer_of, goal, overall)
  (overall, named)
}

internal fn fold_any_order<Item, State: Copy, Answer: Copy + Owned, E>(
  items: [Item],
  shape: Shape,
  stays: [Bool],
  empty: State,
  add: fn(edit State, Item) fails E,
  answer_of: fn(take State) -> Answer fails E,
  goal: fn(Answer, Answer) -> Bool fails E,
) -> (Answer, Named<Answer>?) fails E {
  proved require shape.is_valid(items.size)
  claim if succeeds and result.1 is some(named) {
    named.out.all(omission => omission < shape.count(items.size))
  }

  claim if succeeds { is_overall_if_none_named(result.1, goal, result.0) }
  spec problem = steps.problem_of(items, shape, stays, empty)
  claim if succeeds and ignores_order(add) {
    is_answer(result.0, after_adding(empty, items, add), answer_of)
      and is_outcome_adding(result.1, :all, problem, add, answer_of, goal)
  }

  overall = answer_of(fold(items, empty, add))
  if goal(overall, overall) { return (overall, Named.no_omission(overall)) }
  may_go = MayGo.new(shape, stays, items.size)
  alone = first_alone_in_any_order(items, shape, may_go, empty, add, answer_of, goal, overall)
  named = alone else passes_in_any_order(items, shape, may_go, empty, add, answer_of, goal, overall)
  (overall, named)
}

// Step 2 can't use `first_alone` here, since it mustn't make an answer until the goal is to see it.
fn first_alone_in_order<Item, State: Copy, Answer: Copy + Owned, E>(
  items: [Item],
  shape: Shape,
  may_go: MayGo,
  empty: State,
  add: fn(edit State, Item) fails E,
  answer_of: fn(take State) -> Answer fails E,
  goal: fn(Answer, Answer) -> Bool fails E,
  overall: Answer,
) -> Named<Answer>? fails E {
  proved require shape.is_valid(items.size), may_go.flags.size == shape.count(items.size)
  claim if succeeds and result is some(named) {
    named.out.all(omission => omission < shape.count(items.size))
  }

  claim if succeeds { is_overall_if_none_named(result, goal, overall) }
  spec problem = Problem { items, shape, may_go: may_go.flags, empty }
  spec was_right = is_answer(overall, after_adding(empty, items, add), answer_of)
  claim if succeeds and was_right {
    is_outcome_adding(result, :alone, problem, add, answer_of, goal)
  }

  var present = List.filled(items.size, true)
  for omission in 0..shape.count(items.size) {
    invariant every is_present in present { is_present }
    invariant if was_right {
      steps.miss_alone(omission, problem, (a, b) => added(a, b, add), answer_of, goal)
    }

    if not may_go.has(omission) { continue }
    omitted = shape.positions(omission, items.size)
    mark(edit present, omitted, false)
    proof marked_are_remaining(items, present, shape, [omission])
    answer = answer_from(
      present[..],
      marks => answer_of(fold_present(items, marks, empty, add)),
      shape.is_empty_set(omission, items.size),
      overall,
    )

    if goal(overall, answer) { return Named.one_omission(omission, answer, overall) }
    mark(edit present, omitted, true)
  }

  none
}

// This makes no answer without an omission that may not go, since there may be none, as with a mean
// of no items. That takes a list of optionals, which is about a fifth slower, so it uses a plain
// list if they all may go.
fn first_alone_in_any_order<Item, State: Copy, Answer: Copy + Owned, E>(
  items: [Item],
  shape: Shape,
  may_go: MayGo,
  empty: State,
  add: fn(edit State, Item) fails E,
  answer_of: fn(take State) -> Answer fails E,
  goal: fn(Answer, Answer) -> Bool fails E,
  overall: Answer,
) -> Named<Answer>? fails E {
  proved require shape.is_valid(items.size), may_go.flags.size == shape.count(items.size)
  claim if succeeds and result is some(named) {
    named.out.all(omission => omission < shape.count(items.size))
  }

  claim if succeeds { is_overall_if_none_named(result, goal, overall) }
  spec problem = Problem { items, shape, may_go: may_go.flags, empty }
  spec was_right =
    ignores_order(add) and is_answer(overall, after_adding(empty, items, add), answer_of)
  claim if succeeds and was_right {
    is_outcome_adding(result, :alone, problem, add, answer_of, goal)
  }

  proof shapes.remaining_singly(shape, items)
  spec var given = List<Answer?>()
  alone = if may_go.has_all() {
    singly = methods.halve(items, shape, empty, add, (_, state) => answer_of(state))
    spec given = singly.map(answer => some(answer))
    first_alone(singly, answer => answer, shape, may_go, items.size, goal, overall)
  } else {
    singly = methods.halve(items, shape, empty, add, (omission, state) => {
      if may_go.has(omission) { some(answer_of(state)) } else { none }
    })

    spec given = singly
    first_alone(singly, answer => answer, shape, may_go, items.size, goal, overall)
  }

  proof is_step_two(alone, given, overall, problem, (a, b) => added(a, b, add), answer_of, goal)
  alone
}

// A try puts the values that come back into a tree, and takes them out again if it misses the goal.
fn passes_by_joining<Value: Copy + Owned, E>(
  values: [Value],
  shape: Shape,
  may_go: MayGo,
  empty: Value,
  join: fn(Value, Value) -> Value fails E,
  goal: fn(Value, Value) -> Bool fails E,
  overall: Value,
) -> Named<Value>? fails E {
  proved require shape.is_valid(values.size), may_go.flags.size == shape.count(values.size)
  claim if succeeds and result is some(named) {
    named.out.all(omission => omission < shape.count(values.size))
  }

  claim if succeeds { is_overall_if_none_named(result, goal, overall) }
  spec problem = Problem { items: values, shape, may_go: may_go.flags, empty }
  spec was_right = is_associative(join)
    and identical(overall, folded(empty, values, join))
    and not meets(overall, goal, overall)
  claim if succeeds and was_right {
    is_outcome(result, :passes, problem, join, whole_state, goal)
  }

  var tree = JoinTree<Value>.new(values.size)
  tree.put(values, may_go.uncovered(shape, values.size), join)
  var tries = Tries<Value>.new(shape, may_go, values.size)
  while not tries.passes.are_over() {
    invariant tries.have_overall_if_none_out(goal, overall)
    invariant identical(tries.passes.shape, shape) and tries.passes.size == values.size
    invariant tree.is_joined(join)
      and are_leaves(tree.leaves(), values, shape, tries.passes.current())
    invariant if was_right { tries.are_partway(problem, join, whole_state, goal) }
    decreases (tries.passes.out.size, tries.passes.out.size - tries.passes.next)

    spec before = tries
    returning = tries.passes.returning()
    spec leaves = tree.leaves()
    tree.put(values, returning, join)
    proof leaves_follow(leaves, tree.leaves(), values, returning, tries.passes)
    is_put_back = tries.try_next(() => tree.total(empty, join), goal, overall)
    if not is_put_back { tree.remove(returning, join) }
    proof take_step(before, tries, problem, join, whole_state, goal)
  }

  proof leaves_are_remaining(tree.leaves(), values, shape, tries.passes.current())
  proof end_of_passes(tries, problem, join, whole_state, goal)
  tries.finish(tree, last => last.total(empty, join), goal, overall)
}

// A try marks the items that come back as present, and folds all those that are.
fn passes_in_order<Item, State: Copy, Answer: Copy + Owned, E>(
  items: [Item],
  shape: Shape,
  may_go: MayGo,
  empty: State,
  add: fn(edit State, Item) fails E,
  answer_of: fn(take State) -> Answer fails E,
  goal: fn(Answer, Answer) -> Bool fails E,
  overall: Answer,
) -> Named<Answer>? fails E {
  proved require shape.is_valid(items.size), may_go.flags.size == shape.count(items.size)
  claim if succeeds and result is some(named) {
    named.out.all(omission => omission < shape.count(items.size))
  }

  claim if succeeds { is_overall_if_none_named(result, goal, overall) }
  spec problem = Problem { items, shape, may_go: may_go.flags, empty }
  spec was_right = is_answer(overall, after_adding(empty, items, add), answer_of)
    and not meets(overall, goal, overall)
  claim if succeeds and was_right {
    is_outcome_adding(result, :passes, problem, add, answer_of, goal)
  }

  var present = List.filled(items.size, false)
  mark(edit present, may_go.uncovered(shape, items.size), true)
  var tries = Tries<Answer>.new(shape, may_go, items.size)
  while not tries.passes.are_over() {
    invariant tries.have_overall_if_none_out(goal, overall)
    invariant identical(tries.passes.shape, shape) and tries.passes.size == items.size
    invariant are_marks(present, shape, tries.passes.current())
    invariant if was_right { tries.are_partway_adding(problem, add, answer_of, goal) }
    decreases (tries.passes.out.size, tries.passes.out.size - tries.passes.next)

    spec before = tries
    returning = tries.passes.returning()
    mark(edit present, returning, true)
    proof marked_are_remaining(items, present, shape, tries.passes.candidate())
    is_put_back =
      tries.try_next(() => answer_of(fold_present(items, present, empty, add)), goal, overall)
    if not is_put_back { mark(edit present, returning, false) }
    proof take_step(before, tries, problem, (a, b) => added(a, b, add), answer_of, goal)
  }

  proof marked_are_remaining(items, present, shape, tries.passes.current())
  proof end_of_passes(tries, problem, (a, b) => added(a, b, add), answer_of, goal)
  tries.finish(present, last => answer_of(fold_present(items, last, empty, add)), goal, overall)
}

// A try adds the items that come back to a copy of the state.
fn passes_in_any_order<Item, State: Copy, Answer: Copy + Owned, E>(
  items: [Item],
  shape: Shape,
  may_go: MayGo,
  empty: State,
  add: fn(edit State, Item) fails E,
  answer_of: fn(take State) -> Answer fails E,
  goal: fn(Answer, Answer) -> Bool fails E,
  overall: Answer,
) -> Named<Answer>? fails E {
  proved require shape.is_valid(items.size), may_go.flags.size == shape.count(items.size)
  claim if succeeds and result is some(named) {
    named.out.all(omission => omission < shape.count(items.size))
  }

  claim if succeeds { is_overall_if_none_named(result, goal, overall) }
  spec problem = Problem { items, shape, may_go: may_go.flags, empty }
  spec was_right = ignores_order(add)
    and is_answer(overall, after_adding(empty, items, add), answer_of)
    and not meets(overall, goal, overall)
  claim if succeeds and was_right {
    is_outcome_adding(result, :passes, problem, add, answer_of, goal)
  }

  uncovered = may_go.uncovered(shape, items.size)
  proof shapes.remaining_by_positions(shape, items, numbers_of(may_go.flags), uncovered)
  var state = copy empty
  add_picked(edit state, items, uncovered, add)
  var tries = Tries<Answer>.new(shape, may_go, items.size)
  while not tries.passes.are_over() {
    invariant tries.have_overall_if_none_out(goal, overall)
    invariant identical(tries.passes.shape, shape) and tries.passes.size == items.size
    invariant if was_right {
      identical(state, after_adding(empty, shape.remaining(items, tries.passes.current()), add))
    }

    invariant if was_right { tries.are_partway_adding(problem, add, answer_of, goal) }
    decreases (tries.passes.out.size, tries.passes.out.size - tries.passes.next)

    spec before = tries
    returning = tries.passes.returning()
    var candidate = copy state
    add_picked(edit candidate, items, returning, add)
    proof state_follows(state, candidate, items, returning, tries.passes, empty, add)
    is_put_back = tries.try_next(() => answer_of(candidate), goal, overall)
    if is_put_back { state = candidate }
    proof take_step(before, tries, problem, (a, b) => added(a, b, add), answer_of, goal)
  }

  proof end_of_passes(tries, problem, (a, b) => added(a, b, add), answer_of, goal)
  tries.finish(state, answer_of, goal, overall)
}

fn fold_present<Item, State: Copy, E>(
  items: [Item],
  present: [Bool],
  empty: State,
  add: fn(edit State, Item) fails E,
) -> State fails E {
  require present.size == items.size
  claim if succeeds {
    identical(result, after_adding(empty, marked(items, present), add))
  }

  var state = copy empty
  for at, item in items {
    invariant identical(state, after_adding(empty, marked(items[..at], present), add))

    if present[at] { add(edit state, item) }
  }

  state
}

fn add_picked<Item, State: Copy, E>(
  edit state: State,
  items: [Item],
  chosen: [Size],
  add: fn(edit State, Item) fails E,
) fails E {
  require chosen.all(at => at < items.size)
  claim if succeeds {
    identical(state, after_adding(old state, picked(items, chosen), add))
  }

  for done, at in chosen {
    invariant identical(state, after_adding(old state, picked(items, chosen)[..done], add))

    add(edit state, items[at])
  }
}

// The claims are written in terms of these definitions, which are never compiled.

// All four steps, just step 2, or steps 3 and 4.
pub spec type Stage = all | alone | passes

// Whether an outcome has just what some steps name, with the answers that plain folds would give.
pub spec fn is_outcome<Item, State: Copy, Answer: Copy + Owned>(
  outcome: Named<Answer>?,
  stage: Stage,
  problem: Problem<Item, State>,
  step: fn(State, Item) -> State,
  answer_of: fn(take State) -> Answer,
  goal: fn(Answer, Answer) -> Bool,
) -> Bool {
  expected = match stage {
    :all => steps.named(problem, step, answer_of, goal)
    :alone => steps.named_alone(problem, step, answer_of, goal)
    :passes => steps.named_by_passes(problem, step, answer_of, goal)
  }

  named = outcome else return expected is none
  expected is some(out)
    and named.out == out
    and steps.are_answers(named.without, named.put_back, out, problem, step, answer_of)
}

// `is_outcome`, for a step that edits its state.
pub spec fn is_outcome_adding<Item, State: Copy, Answer: Copy + Owned>(
  outcome: Named<Answer>?,
  stage: Stage,
  problem: Problem<Item, State>,
  add: fn(edit State, Item),
  answer_of: fn(take State) -> Answer,
  goal: fn(Answer, Answer) -> Bool,
) -> Bool {
  is_outcome(outcome, stage, problem, (state, item) => added(state, item, add), answer_of, goal)
}
