// What a search has to find: README.md's four steps, with each answer folded from the start. The
// search's claims are written in terms of these definitions, and it calls none of them.

part proofs/steps

import ./folding { folded, is_answer }
import ./positions { are_within, is_rising }
import ./shapes { Shape, numbers_of }
import ./staying { which_may_go }

// All that a search is given, apart from the caller's functions, which a record can't hold.
// `may_go` has a flag for each omission.
pub spec data Problem<Item, State: Copy> {
  items: List<Item>,
  shape: Shape,
  may_go: List<Bool>,
  empty: State,
}

pub spec fn problem_of<Item, State: Copy>(
  items: [Item],
  shape: Shape,
  stays: [Bool],
  empty: State,
) -> Problem<Item, State> {
  Problem { items, shape, may_go: which_may_go(shape, stays, items.size), empty }
}

pub spec fn Problem.state_with_all(self, step: fn(State, Item) -> State) -> State {
  folded(@empty, @items, step)
}

pub spec fn Problem.state_without(self, out: [Int], step: fn(State, Item) -> State) -> State {
  claim if @shape.all_omit_nothing(out) { identical(result, @state_with_all(step)) }

  proof shapes.all_remain(@shape, @items, out)

  folded(@empty, @shape.remaining(@items, out), step)
}

// The omissions that the steps name, or none if they find nothing.
pub spec fn named<Item, State: Copy, Answer>(
  problem: Problem<Item, State>,
  step: fn(State, Item) -> State,
  answer_of: fn(take State) -> Answer,
  goal: fn(Answer, Answer) -> Bool,
) -> [Int]? {
  claim if result is some(out) { is_rising(out) and are_within(out, problem.may_go.size) }
  claim if result is some(out) {
    every omission in out { problem.may_go.get(omission) == true }
  }

  claim if result is some(out) {
    is_met(out, problem, step, answer_of, goal)
      and are_needed(out, out.size, problem, step, answer_of, goal)
  }

  proof settled_are_needed(numbers_of(problem.may_go), 0, [], problem, step, answer_of, goal)

  if is_met([], problem, step, answer_of, goal) { return [] }
  named_alone(problem, step, answer_of, goal) else named_by_passes(problem, step, answer_of, goal)
}

// What step 2 names, if anything.
pub spec fn named_alone<Item, State: Copy, Answer>(
  problem: Problem<Item, State>,
  step: fn(State, Item) -> State,
  answer_of: fn(take State) -> Answer,
  goal: fn(Answer, Answer) -> Bool,
) -> [Int]? {
  first = first_alone(problem.may_go.size, problem, step, answer_of, goal)
  if first < problem.may_go.size { [first] } else { none }
}

// What steps 3 and 4 name, if anything.
pub spec fn named_by_passes<Item, State: Copy, Answer>(
  problem: Problem<Item, State>,
  step: fn(State, Item) -> State,
  answer_of: fn(take State) -> Answer,
  goal: fn(Answer, Answer) -> Bool,
) -> [Int]? {
  out = settled(numbers_of(problem.may_go), 0, [], problem, step, answer_of, goal)
  if is_met(out, problem, step, answer_of, goal) { out } else { none }
}

// The first of `count` omissions that may go and meets the goal alone, or else `count`.
pub spec fn first_alone<Item, State: Copy, Answer>(
  count: Int,
  problem: Problem<Item, State>,
  step: fn(State, Item) -> State,
  answer_of: fn(take State) -> Answer,
  goal: fn(Answer, Answer) -> Bool,
) -> Int {
  require count >= 0
  claim 0 <= result <= count
  claim result == count or is_met_alone(result, problem, step, answer_of, goal)
  claim miss_alone(result, problem, step, answer_of, goal)

  if count == 0 { return 0 }
  first = first_alone(count - 1, problem, step, answer_of, goal)
  if is_met_alone(first, problem, step, answer_of, goal) { first } else { count }
}

// Step 3: the omissions that are still out at its end. This pass began with `out`, has tried those
// before `next`, and hasn't put back `kept`.
pub spec fn settled<Item, State: Copy, Answer>(
  out: [Int],
  next: Int,
  kept: [Int],
  problem: Problem<Item, State>,
  step: fn(State, Item) -> State,
  answer_of: fn(take State) -> Answer,
  goal: fn(Answer, Answer) -> Bool,
) -> [Int] {
  require kept.size <= next <= out.size
  decreases (out.size, out.size - next)

  if next < out.size {
    is_put_back = is_met(kept + out[next + 1..], problem, step, answer_of, goal)
    still_out = if is_put_back { kept } else { kept + [out[next]] }
    settled(out, next + 1, still_out, problem, step, answer_of, goal)
  } else if kept.size < out.size {
    settled(kept, 0, [], problem, step, answer_of, goal)
  } else {
    out
  }
}

// Whether leaving out some omissions together meets the goal. It's false if a call would panic.
pub spec fn is_met<Item, State: Copy, Answer>(
  out: [Int],
  problem: Problem<Item, State>,
  step: fn(State, Item) -> State,
  answer_of: fn(take State) -> Answer,
  goal: fn(Answer, Answer) -> Bool,
) -> Bool {
  opaque

  (all, rest) = (problem.state_with_all(step), problem.state_without(out, step))
  if judge(all, rest, answer_of, goal) returns _ {
    judge(all, rest, answer_of, goal)
  } else {
    false
  }
}

// Whether an omission may go, and meets the goal alone.
// This has a name of its own, so that the prover can match it inside an `every`.
pub spec fn is_met_alone<Item, State: Copy, Answer>(
  omission: Int,
  problem: Problem<Item, State>,
  step: fn(State, Item) -> State,
  answer_of: fn(take State) -> Answer,
  goal: fn(Answer, Answer) -> Bool,
) -> Bool {
  opaque

  problem.may_go.get(omission) == true and is_met([omission], problem, step, answer_of, goal)
}

// Whether none of the first `count` omissions may go and meets the goal alone.
pub spec fn miss_alone<Item, State: Copy, Answer>(
  count: Int,
  problem: Problem<Item, State>,
  step: fn(State, Item) -> State,
  answer_of: fn(take State) -> Answer,
  goal: fn(Answer, Answer) -> Bool,
) -> Bool {
  every omission in 0..count { not is_met_alone(omission, problem, step, answer_of, goal) }
}

// Whether putting back any one of the first few omissions misses the goal.
pub spec fn are_needed<Item, State: Copy, Answer>(
  out: [Int],
  first: Int,
  problem: Problem<Item, State>,
  step: fn(State, Item) -> State,
  answer_of: fn(take State) -> Answer,
  goal: fn(Answer, Answer) -> Bool,
) -> Bool {
  first <= out.size
    and every k in 0..first { not is_met(out.without(k), problem, step, answer_of, goal) }
}

fn judge<State: Copy, Answer>(
  all: State,
  rest: State,
  answer_of: fn(take State) -> Answer,
  goal: fn(Answer, Answer) -> Bool,
) -> Bool {
  goal(answer_of(all), answer_of(rest))
}

// Whether these are the answers without all of `out`, and with each one of them put back.
pub spec fn are_answers<Item, State: Copy, Answer>(
  without: Answer,
  put_back: [Answer],
  out: [Int],
  problem: Problem<Item, State>,
  step: fn(State, Item) -> State,
  answer_of: fn(take State) -> Answer,
) -> Bool {
  is_answer(without, problem.state_without(out, step), answer_of)
    and put_back.size == out.size
    and every k, answer in put_back {
      is_answer(answer, problem.state_without(out.without(k), step), answer_of)
    }
}
