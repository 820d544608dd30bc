// Lemmas about step 2, and about the items that are present.

part of search

// Step 2 can go by the answers that the methods give without each single omission.
proof fn is_step_two<Item, State: Copy, Answer: Copy + Owned>(
  alone: Named<Answer>?,
  singly: [Answer?],
  overall: Answer,
  problem: Problem<Item, State>,
  step: fn(State, Item) -> State,
  answer_of: fn(take State) -> Answer,
  goal: fn(Answer, Answer) -> Bool,
) {
  require singly.size == problem.may_go.size

  was_right = are_given(singly, problem, step, answer_of)
    and is_answer(overall, problem.state_with_all(step), answer_of)
    and is_first_alone(alone, singly, problem.shape, problem.may_go, goal, overall)
  claim if was_right { is_outcome(alone, :alone, problem, step, answer_of, goal) }
}

// Whether these include the answer without each single omission that may go.
spec fn are_given<Item, State: Copy, Answer>(
  singly: [Answer?],
  problem: Problem<Item, State>,
  step: fn(State, Item) -> State,
  answer_of: fn(take State) -> Answer,
) -> Bool {
  every omission, single in singly {
    if problem.may_go.get(omission) == true {
      single is some(answer)
        and is_answer(answer, problem.state_without([omission], step), answer_of)
    }
  }
}

spec fn marked<Item>(items: [Item], present: [Bool]) -> [Item] {
  require items.size <= present.size

  if items.size == 0 { return [] }
  last = items.size - 1
  before = marked(items[..last], present)
  if present[last] { before + items[last..] } else { before }
}

proof fn marked_are_remaining<Item>(items: [Item], present: [Bool], shape: Shape, out: [Int]) {
  require items.size <= present.size, are_marks(present, shape, out)
  claim identical(marked(items, present), shape.remaining(items, out))

  if items.size > 0 {
    marked_are_remaining(items[..items.size - 1], present, shape, out)
  }
}

// Whether the marks say which items are present while some omissions are out.
spec fn are_marks(present: [Bool], shape: Shape, out: [Int]) -> Bool {
  every at, is_present in present { is_present != shape.covers(out, at) }
}

// Whether the leaves have just the values that are present while some omissions are out.
spec fn are_leaves<Value: Copy>(
  leaves: [Value?],
  values: [Value],
  shape: Shape,
  out: [Int],
) -> Bool {
  values.size <= leaves.size and every at, leaf in leaves {
    if at < values.size and not shape.covers(out, at) {
      leaf is some(value) and identical(value, values[at])
    } else {
      leaf is none
    }
  }
}

// Putting the values that come back into the leaves gives those of the next try.
proof fn leaves_follow<Value: Copy>(
  before: [Value?],
  after: [Value?],
  values: [Value],
  returning: [Int],
  passes: Passes,
) {
  require passes.shape.are_returning(returning, passes.current(), passes.candidate(), values.size)
  require are_leaves(before, values, passes.shape, passes.current()), after.size == before.size
  require every at, leaf in after {
    if returning.has(at) {
      leaf is some(value) and identical(value, values[at])
    } else {
      identical(leaf, before[at])
    }
  }

  claim are_leaves(after, values, passes.shape, passes.candidate())
  claim identical(join_tree.values_in(after), passes.shape.remaining(values, passes.candidate()))

  leaves_are_remaining(after, values, passes.shape, passes.candidate())
}

proof fn leaves_are_remaining<Value: Copy>(
  leaves: [Value?],
  values: [Value],
  shape: Shape,
  out: [Int],
) {
  require are_leaves(leaves, values, shape, out)
  decreases leaves.size
  claim identical(join_tree.values_in(leaves), shape.remaining(values, out))

  last = leaves.size - 1
  if last >= 0 {
    leaves_are_remaining(leaves[..last], values[..min(last, values.size)], shape, out)
  }
}

// If order doesn't matter, adding the items that come back gives the state of the next try.
proof fn state_follows<Item, State: Copy>(
  before: State,
  after: State,
  items: [Item],
  returning: [Int],
  passes: Passes,
  empty: State,
  add: fn(edit State, Item),
) {
  (shape, current, candidate) = (passes.shape, passes.current(), passes.candidate())

  require shape.are_returning(returning, current, candidate, items.size)

  claim if ignores_order(add)
      and identical(before, after_adding(empty, shape.remaining(items, current), add))
      and identical(after, after_adding(before, picked(items, returning), add)) {
    identical(after, after_adding(empty, shape.remaining(items, candidate), add))
  }

  shapes.add_returning(shape, returning, current, candidate, items, empty, add)
}
