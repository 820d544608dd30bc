// What holds between a search's tries, and lemmas about the items that are present.

part of search

// Whether the goal is missed in step 1, and by the first `count` omissions in step 2.
spec fn have_missed<Item, State: Copy, Answer>(
  count: Int,
  problem: Problem<Item, State>,
  step: fn(State, Item) -> State,
  answer_of: fn(take State) -> Answer,
  goal: fn(Answer, Answer) -> Bool,
) -> Bool {
  not is_met([], problem, step, answer_of, goal)
    and steps.miss_alone(count, problem, step, answer_of, goal)
}

// What the steps name if they end at step 1 or 2.
pub proof fn end_early<Item, State: Copy, Answer>(
  problem: Problem<Item, State>,
  step: fn(State, Item) -> State,
  answer_of: fn(take State) -> Answer,
  goal: fn(Answer, Answer) -> Bool,
) {
  expected = steps.named(problem, step, answer_of, goal)
  claim identical(problem.shape.remaining(problem.items, []), problem.items)
  claim if is_met([], problem, step, answer_of, goal) { expected is some(out) and out.size == 0 }

  claim names_first_alone(problem, step, answer_of, goal)
}

// The prover can't yet follow an `every` that uses these functions if it's written in a claim.
pub spec fn names_first_alone<Item, State: Copy, Answer>(
  problem: Problem<Item, State>,
  step: fn(State, Item) -> State,
  answer_of: fn(take State) -> Answer,
  goal: fn(Answer, Answer) -> Bool,
) -> Bool {
  expected = steps.named(problem, step, answer_of, goal)
  every omission in 0..problem.may_go.size {
    if have_missed(omission, problem, step, answer_of, goal)
        and is_met_alone(omission, problem, step, answer_of, goal) {
      expected is some(out) and out == [omission]
    }
  }
}

// Whether step 2 chose the first of these answers that meets the goal.
spec fn is_first_alone<Answer: Copy + Owned>(
  alone: Named<Answer>?,
  singly: [Answer?],
  goal: fn(Answer, Answer) -> Bool,
  overall: Answer,
) -> Bool {
  named = alone else return all_miss(singly, goal, overall)
  named.out.size == 1
    and named.out[0] < singly.size
    and all_miss(singly[..named.out[0]], goal, overall)
    and singly[named.out[0]] is some(answer)
    and identical(named.without, answer)
    and meets(named.without, goal, overall)
    and named.put_back.size == 1
    and identical(named.put_back[0], overall)
}

// Whether the answers without the empty sets are the overall one already, as they are by the laws.
spec fn agree_with_overall<Answer>(singly: [Answer?], shape: Shape, overall: Answer) -> Bool {
  opaque

  every omission, single in singly {
    if single is some(answer) and shape.omits_nothing(omission) { identical(answer, overall) }
  }
}

spec fn all_miss<Answer>(
  singly: [Answer?],
  goal: fn(Answer, Answer) -> Bool,
  overall: Answer,
) -> Bool {
  every single in singly {
    not (single is some(answer) and meets(answer, goal, overall))
  }
}

// The answers, but with none for the omissions that have to stay.
pub spec fn given<Answer: Copy>(answers: [Answer], may_go: [Bool]) -> [Answer?] {
  claim result.size == answers.size
  claim every omission, single in result {
    if single is some(answer) {
      may_go.get(omission) == true and identical(answer, answers[omission])
    } else {
      may_go.get(omission) != true
    }
  }

  if answers.size == 0 { return [] }
  last = answers.size - 1
  single: Answer? = if may_go.get(last) != true { none } else { some(answers[last]) }
  given(answers[..last], may_go) + [single]
}

// Whether these are the answers without each single omission that may go.
pub spec fn are_given<Item, State: Copy, Answer>(
  singly: [Answer?],
  problem: Problem<Item, State>,
  step: fn(State, Item) -> State,
  answer_of: fn(take State) -> Answer,
) -> Bool {
  every omission, single in singly {
    if single is some(answer) {
      problem.may_go.get(omission) == true
        and is_answer(answer, problem.state_without([omission], step), answer_of)
    } else {
      problem.may_go.get(omission) != true
    }
  }
}

// Whether step 2 gave what the steps name, or rightly left that to step 3.
pub spec fn is_step_two<Item, State: Copy, Answer: Copy + Owned>(
  alone: Named<Answer>?,
  problem: Problem<Item, State>,
  step: fn(State, Item) -> State,
  answer_of: fn(take State) -> Answer,
  goal: fn(Answer, Answer) -> Bool,
) -> Bool {
  if alone is none {
    have_missed(problem.may_go.size, problem, step, answer_of, goal)
  } else {
    is_outcome(alone, problem, step, answer_of, goal)
  }
}

// Step 2 can go by the answers that the other methods give.
pub proof fn end_of_singles<Item, State: Copy, Answer: Copy + Owned>(
  alone: Named<Answer>?,
  singly: [Answer?],
  overall: Answer,
  problem: Problem<Item, State>,
  step: fn(State, Item) -> State,
  answer_of: fn(take State) -> Answer,
  goal: fn(Answer, Answer) -> Bool,
) {
  require singly.size == problem.may_go.size

  are_lawful = are_given(singly, problem, step, answer_of)
    and is_answer(overall, problem.state_with_all(step), answer_of)
  was_right = are_lawful
    and (not agree_with_overall(singly, problem.shape, overall)
      or is_first_alone(alone, singly, goal, overall))
    and not is_met([], problem, step, answer_of, goal)
  claim if was_right { is_step_two(alone, problem, step, answer_of, goal) }

  end_early(problem, step, answer_of, goal)
  prove every omission in 0..singly.size {
    if problem.shape.omits_nothing(omission) {
      identical(problem.shape.remaining(problem.items, [omission]), problem.items)
    }
  } by {
    shapes.all_remain(problem.shape, problem.items, [omission])
  }

  prove if are_lawful { agree_with_overall(singly, problem.shape, overall) }
  if was_right and alone is some(named) {
    prove have_missed(named.out[0], problem, step, answer_of, goal)
    prove is_met_alone(named.out[0], problem, step, answer_of, goal)
  }
}

spec fn marked<Item>(items: [Item], present: [Bool]) -> [Item] {
  require items.size <= present.size

  if items.size == 0 { return [] }
  last = items.size - 1
  before = marked(items[..last], present)
  if present[last] { before + items[last..] } else { before }
}

proof fn marked_are_remaining<Item>(items: [Item], present: [Bool], shape: Shape, out: [Int]) {
  require items.size <= present.size, are_marks(present, shape, out)
  claim identical(marked(items, present), shape.remaining(items, out))

  if items.size > 0 {
    marked_are_remaining(items[..items.size - 1], present, shape, out)
  }
}

// Whether the marks say which items are present while some omissions are out.
spec fn are_marks(present: [Bool], shape: Shape, out: [Int]) -> Bool {
  every at, is_present in present { is_present != shape.covers(out, at) }
}

// Whether the leaves have just the values that are present while some omissions are out.
spec fn are_leaves<Value: Copy>(
  leaves: [Value?],
  values: [Value],
  shape: Shape,
  out: [Int],
) -> Bool {
  values.size <= leaves.size and every at, leaf in leaves {
    if at < values.size and not shape.covers(out, at) {
      leaf is some(value) and identical(value, values[at])
    } else {
      leaf is none
    }
  }
}

// Putting the values that come back into the leaves gives those of the next try.
proof fn leaves_follow<Value: Copy>(
  before: [Value?],
  after: [Value?],
  values: [Value],
  returning: [Int],
  passes: Passes,
) {
  require passes.shape.are_returning(returning, passes.current(), passes.candidate(), values.size)
  require are_leaves(before, values, passes.shape, passes.current()), after.size == before.size
  require every at, leaf in after {
    if returning.has(at) {
      leaf is some(value) and identical(value, values[at])
    } else {
      identical(leaf, before[at])
    }
  }

  claim are_leaves(after, values, passes.shape, passes.candidate())
  claim identical(join_tree.values_in(after), passes.shape.remaining(values, passes.candidate()))

  leaves_are_remaining(after, values, passes.shape, passes.candidate())
}

proof fn leaves_are_remaining<Value: Copy>(
  leaves: [Value?],
  values: [Value],
  shape: Shape,
  out: [Int],
) {
  require are_leaves(leaves, values, shape, out)
  decreases leaves.size
  claim identical(join_tree.values_in(leaves), shape.remaining(values, out))

  last = leaves.size - 1
  if last >= 0 {
    leaves_are_remaining(leaves[..last], values[..min(last, values.size)], shape, out)
  }
}
