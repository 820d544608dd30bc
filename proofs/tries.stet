// What holds between a search's tries.

part of tries

// Whether a search is on its way to what the steps name, with the right answers so far.
pub spec fn Tries.are_partway<Answer: Copy + Owned, Item, State: Copy>(
  self,
  problem: Problem<Item, State>,
  step: fn(State, Item) -> State,
  answer_of: fn(take State) -> Answer,
  goal: fn(Answer, Answer) -> Bool,
) -> Bool {
  opaque

  current = @passes.current()
  steps.settled(@passes.out, @passes.next, @passes.kept, problem, step, answer_of, goal)
      == steps.settled(numbers_of(problem.may_go), 0, [], problem, step, answer_of, goal)
    and (if @met is some(answer) {
      is_met(current, problem, step, answer_of, goal)
        and is_answer(answer, problem.state_without(current, step), answer_of)
    } else {
      true
    })
    and @missed.size == @passes.kept.size
    and (@missed.size < @passes.next or every k, answer in @missed {
      is_answer(answer, problem.state_without(@passes.out.without(k), step), answer_of)
    })
}

// `are_partway`, for a step that edits its state.
pub spec fn Tries.are_partway_adding<Answer: Copy + Owned, Item, State: Copy>(
  self,
  problem: Problem<Item, State>,
  add: fn(edit State, Item),
  answer_of: fn(take State) -> Answer,
  goal: fn(Answer, Answer) -> Bool,
) -> Bool {
  @are_partway(problem, (state, item) => added(state, item, add), answer_of, goal)
}

// Whether the answer that's kept is the overall one, and meets the goal, if no omission is out.
pub spec fn Tries.have_overall_if_none_out(
  self,
  goal: fn(Answer, Answer) -> Bool,
  overall: Answer,
) -> Bool {
  if @met is some(answer) and @passes.current().size == 0 {
    identical(answer, overall) and meets(overall, goal, overall)
  } else {
    true
  }
}

// Whether these are the tries after one that gave `answer`.
spec fn Tries.follow(self, before: Tries<Answer>, answer: Answer, is_put_back: Bool) -> Bool {
  @passes.follow(before.passes, is_put_back)
    and (if is_put_back {
      @met is some(met) and identical(met, answer)
    } else {
      identical(@met, before.met)
    })
    and if @passes.next == 0 {
      @missed.size == 0
    } else if is_put_back {
      identical(@missed, before.missed)
    } else {
      identical(@missed, before.missed + [answer])
    }
}

// A try keeps the search on its way, if it showed the goal the right answer.
pub proof fn take_step<Answer: Copy + Owned, Item, State: Copy>(
  before: Tries<Answer>,
  after: Tries<Answer>,
  problem: Problem<Item, State>,
  step: fn(State, Item) -> State,
  answer_of: fn(take State) -> Answer,
  goal: fn(Answer, Answer) -> Bool,
) {
  candidate = before.passes.candidate()
  claim if before.are_partway(problem, step, answer_of, goal)
      and after.shown is some(answer)
      and after.follow(before, answer, is_met(candidate, problem, step, answer_of, goal))
      and is_answer(answer, problem.state_without(candidate, step), answer_of) {
    after.are_partway(problem, step, answer_of, goal)
  }
}

// What steps 3 and 4 name, once a pass has put nothing back.
pub proof fn end_of_passes<Answer: Copy + Owned, Item, State: Copy>(
  tries: Tries<Answer>,
  problem: Problem<Item, State>,
  step: fn(State, Item) -> State,
  answer_of: fn(take State) -> Answer,
  goal: fn(Answer, Answer) -> Bool,
) {
  require tries.passes.are_over()

  out = tries.passes.out
  expected = steps.named_by_passes(problem, step, answer_of, goal)
  claim tries.passes.current() == out
  claim if tries.are_partway(problem, step, answer_of, goal) {
    if is_met(out, problem, step, answer_of, goal) {
      expected is some(named) and named == out
    } else {
      expected is none and tries.met is none
    }
  }
}
