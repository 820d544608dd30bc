// Why none of the omissions that the steps name can be put back.

part of steps

// The last pass has tried each omission while all the others were out.
proof fn settled_are_needed<Item, State: Copy, Answer>(
  out: [Int],
  next: Int,
  kept: [Int],
  problem: Problem<Item, State>,
  step: fn(State, Item) -> State,
  answer_of: fn(take State) -> Answer,
  goal: fn(Answer, Answer) -> Bool,
) {
  require kept.size <= next <= out.size,
    is_rising(kept + out[next..]),
    are_within(kept + out[next..], problem.may_go.size)
  require every omission in kept + out[next..] { problem.may_go.get(omission) == true }
  require kept.size < next
    or (kept == out[..next] and are_needed(out, next, problem, step, answer_of, goal))
  decreases (out.size, out.size - next)

  last = settled(out, next, kept, problem, step, answer_of, goal)
  claim every omission in last { problem.may_go.get(omission) == true }
  claim is_rising(last)
    and are_within(last, problem.may_go.size)
    and are_needed(last, last.size, problem, step, answer_of, goal)

  if next < out.size {
    is_put_back = is_met(kept + out[next + 1..], problem, step, answer_of, goal)
    still_out = if is_put_back { kept } else { kept + [out[next]] }
    settled_are_needed(out, next + 1, still_out, problem, step, answer_of, goal)
  } else if kept.size < out.size {
    settled_are_needed(kept, 0, [], problem, step, answer_of, goal)
  }
}
