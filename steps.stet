// What a search has to find: README.md's four steps, with each answer folded from the start. The
// search's claims are written in terms of these definitions, and it calls none of them.

part proofs/steps

import ./folding { folded, is_answer }
import ./positions { are_within, is_rising }
import ./shapes { Shape, numbers_of }

// The omissions that the steps name, or none if they find nothing. There are `count` in all.
pub spec fn named<Item, State: Copy, Answer>(
  count: Size,
  shape: Shape,
  may_go: [Bool],
  items: [Item],
  empty: State,
  step: fn(State, Item) -> State,
  answer_of: fn(take State) -> Answer,
  goal: fn(Answer, Answer) -> Bool,
) -> [Int]? {
  claim if result is some(out) { is_rising(out) and are_within(out, count) }
  claim if result is some(out) {
    every omission in out { may_go.get(omission) == true }
  }

  claim if result is some(out) {
    is_met(out, shape, items, empty, step, answer_of, goal)
      and are_needed(out, out.size, shape, items, empty, step, answer_of, goal)
  }

  proof settled_are_needed(
    numbers_of(may_go),
    0,
    [],
    count,
    shape,
    may_go,
    items,
    empty,
    step,
    answer_of,
    goal,
  )

  if is_met([], shape, items, empty, step, answer_of, goal) { return [] }
  first = first_alone(count, shape, may_go, items, empty, step, answer_of, goal)
  if first < count { return [first] }
  out = settled(numbers_of(may_go), 0, [], shape, items, empty, step, answer_of, goal)
  if is_met(out, shape, items, empty, step, answer_of, goal) { out } else { none }
}

// Step 2: the first of `count` omissions that may go and meets the goal alone, or else `count`.
pub spec fn first_alone<Item, State: Copy, Answer>(
  count: Int,
  shape: Shape,
  may_go: [Bool],
  items: [Item],
  empty: State,
  step: fn(State, Item) -> State,
  answer_of: fn(take State) -> Answer,
  goal: fn(Answer, Answer) -> Bool,
) -> Int {
  require count >= 0
  claim 0 <= result <= count
  claim result == count or is_met_alone(result, shape, may_go, items, empty, step, answer_of, goal)
  claim miss_alone(result, shape, may_go, items, empty, step, answer_of, goal)

  if count == 0 { return 0 }
  first = first_alone(count - 1, shape, may_go, items, empty, step, answer_of, goal)
  if is_met_alone(first, shape, may_go, items, empty, step, answer_of, goal) {
    first
  } else {
    count
  }
}

// Step 3: the omissions that are still out at its end. This pass began with `out`, has tried those
// before `next`, and hasn't put back `kept`.
pub spec fn settled<Item, State: Copy, Answer>(
  out: [Int],
  next: Int,
  kept: [Int],
  shape: Shape,
  items: [Item],
  empty: State,
  step: fn(State, Item) -> State,
  answer_of: fn(take State) -> Answer,
  goal: fn(Answer, Answer) -> Bool,
) -> [Int] {
  require kept.size <= next <= out.size
  decreases (out.size, out.size - next)

  if next < out.size {
    is_put_back = is_met(kept + out[next + 1..], shape, items, empty, step, answer_of, goal)
    still_out = if is_put_back { kept } else { kept + [out[next]] }
    settled(out, next + 1, still_out, shape, items, empty, step, answer_of, goal)
  } else if kept.size < out.size {
    settled(kept, 0, [], shape, items, empty, step, answer_of, goal)
  } else {
    out
  }
}

// Whether leaving out some omissions together meets the goal. It's false if a call would panic.
pub spec fn is_met<Item, State: Copy, Answer>(
  out: [Int],
  shape: Shape,
  items: [Item],
  empty: State,
  step: fn(State, Item) -> State,
  answer_of: fn(take State) -> Answer,
  goal: fn(Answer, Answer) -> Bool,
) -> Bool {
  opaque

  (all, rest) = (folded(empty, items, step), folded(empty, shape.remaining(items, out), step))
  if judge(all, rest, answer_of, goal) returns _ {
    judge(all, rest, answer_of, goal)
  } else {
    false
  }
}

// Whether an omission may go, and meets the goal alone.
// This has a name of its own, so that the prover can match it inside an `every`.
pub spec fn is_met_alone<Item, State: Copy, Answer>(
  omission: Int,
  shape: Shape,
  may_go: [Bool],
  items: [Item],
  empty: State,
  step: fn(State, Item) -> State,
  answer_of: fn(take State) -> Answer,
  goal: fn(Answer, Answer) -> Bool,
) -> Bool {
  opaque

  may_go.get(omission) == true and is_met([omission], shape, items, empty, step, answer_of, goal)
}

// Whether none of the first `count` omissions may go and meets the goal alone.
pub spec fn miss_alone<Item, State: Copy, Answer>(
  count: Int,
  shape: Shape,
  may_go: [Bool],
  items: [Item],
  empty: State,
  step: fn(State, Item) -> State,
  answer_of: fn(take State) -> Answer,
  goal: fn(Answer, Answer) -> Bool,
) -> Bool {
  every omission in 0..count {
    not is_met_alone(omission, shape, may_go, items, empty, step, answer_of, goal)
  }
}

// Whether putting back any one of the first few omissions misses the goal.
pub spec fn are_needed<Item, State: Copy, Answer>(
  out: [Int],
  first: Int,
  shape: Shape,
  items: [Item],
  empty: State,
  step: fn(State, Item) -> State,
  answer_of: fn(take State) -> Answer,
  goal: fn(Answer, Answer) -> Bool,
) -> Bool {
  first <= out.size and every k in 0..first {
    not is_met(out.without(k), shape, items, empty, step, answer_of, goal)
  }
}

fn judge<State: Copy, Answer>(
  all: State,
  rest: State,
  answer_of: fn(take State) -> Answer,
  goal: fn(Answer, Answer) -> Bool,
) -> Bool {
  goal(answer_of(all), answer_of(rest))
}

// Whether these are the answers without all of `out`, and with each one of them put back.
pub spec fn are_answers<Item, State: Copy, Answer>(
  without: Answer,
  put_back: [Answer],
  out: [Int],
  shape: Shape,
  items: [Item],
  empty: State,
  step: fn(State, Item) -> State,
  answer_of: fn(take State) -> Answer,
) -> Bool {
  is_answer(without, folded(empty, shape.remaining(items, out), step), answer_of)
    and put_back.size == out.size
    and every k, answer in put_back {
      is_answer(answer, folded(empty, shape.remaining(items, out.without(k)), step), answer_of)
    }
}
