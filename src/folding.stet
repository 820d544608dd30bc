// Plain folding: its definition, which the other modules' claims are written in, and the laws that
// let them regroup it.

pub fn add_all<State: Copy, Item, E>(
  edit state: State,
  items: [Item],
  add: fn(edit State, Item) fails E,
) fails E {
  claim if succeeds { identical(state, after_adding(old state, items, add)) }

  for item in items { add(edit state, item) }
}

pub spec fn after_adding<State: Copy, Item>(
  start: State,
  items: [Item],
  add: fn(edit State, Item),
) -> State {
  folded(start, items, (state, item) => added(state, item, add))
}

// `add` as a step that returns the next state, since a claim can't make a call that edits.
pub fn added<State: Copy, Item, E>(
  state: State,
  item: Item,
  add: fn(edit State, Item) fails E,
) -> State fails E {
  var next = copy state
  add(edit next, item)
  next
}

// What `start` becomes after a step with each item, from the first to the last.
pub spec fn folded<State: Copy, Item>(
  start: State,
  items: [Item],
  step: fn(State, Item) -> State,
) -> State {
  if items.size == 0 { return start }
  stepped(folded(start, items[..items.size - 1], step), items[items.size - 1], step)
}

// A spec needs a value for every input, and a caller's step may panic, as `a + b` does when it
// overflows. A call that took such a step has no result, so the choice of `state` is arbitrary.
pub spec fn stepped<State: Copy, Item>(
  state: State,
  item: Item,
  step: fn(State, Item) -> State,
) -> State {
  if attempt(state, item, step) returns _ { attempt(state, item, step) } else { state }
}

// Gives the call a name, so that `stepped` can ask whether it returns.
fn attempt<State: Copy, Item>(state: State, item: Item, step: fn(State, Item) -> State) -> State {
  step(state, item)
}

// Whether `answer_of` returns this answer for this state. It's false if that call would panic.
pub spec fn is_answer<State: Copy, Answer>(
  answer: Answer,
  state: State,
  answer_of: fn(take State) -> Answer,
) -> Bool {
  if ask(state, answer_of) returns _ { identical(answer, ask(state, answer_of)) } else { false }
}

fn ask<State: Copy, Answer>(state: State, answer_of: fn(take State) -> Answer) -> Answer {
  answer_of(state)
}

pub spec fn is_associative<Value: Copy>(join: fn(Value, Value) -> Value) -> Bool {
  opaque

  every a: Value {
    every b: Value {
      every c: Value {
        identical(stepped(stepped(a, b, join), c, join), stepped(a, stepped(b, c, join), join))
      }
    }
  }
}

// Whether adding two items gives the same state in either order.
pub spec fn ignores_order<State: Copy, Item>(add: fn(edit State, Item)) -> Bool {
  commutes((state: State, item: Item) => added(state, item, add))
}

spec fn commutes<State: Copy, Item>(step: fn(State, Item) -> State) -> Bool {
  opaque

  every state: State {
    every a: Item {
      every b: Item {
        identical(
          stepped(stepped(state, a, step), b, step),
          stepped(stepped(state, b, step), a, step),
        )
      }
    }
  }
}

pub proof fn fold_in_parts<State: Copy, Item>(
  start: State,
  first: [Item],
  second: [Item],
  step: fn(State, Item) -> State,
) {
  claim identical(
    folded(start, first + second, step),
    folded(folded(start, first, step), second, step),
  )

  if second.size > 0 { fold_in_parts(start, first, second[..second.size - 1], step) }
}

// A run can be joined by itself first, and then onto whatever comes before it.
pub proof fn regroup<Value: Copy>(before: Value, run: [Value], join: fn(Value, Value) -> Value) {
  require run.size > 0
  claim if is_associative(join) {
    identical(stepped(before, folded(run[0], run[1..], join), join), folded(before, run, join))
  }

  last = run.size - 1
  if last > 0 {
    regroup(before, run[..last], join)
    associate(before, folded(run[0], run[1..last], join), run[last], join)
  }
}

pub proof fn add_in_parts<State: Copy, Item>(
  start: State,
  first: [Item],
  second: [Item],
  add: fn(edit State, Item),
) {
  claim identical(
    after_adding(start, first + second, add),
    after_adding(after_adding(start, first, add), second, add),
  )
}

pub proof fn associate<Value: Copy>(a: Value, b: Value, c: Value, join: fn(Value, Value) -> Value) {
  claim if is_associative(join) {
    identical(stepped(stepped(a, b, join), c, join), stepped(a, stepped(b, c, join), join))
  }
}

// A run that was skipped can be added at the end.
pub proof fn add_later<State: Copy, Item>(
  start: State,
  before: [Item],
  run: [Item],
  after: [Item],
  add: fn(edit State, Item),
) {
  claim if ignores_order(add) {
    identical(
      after_adding(start, before + run + after, add),
      after_adding(after_adding(start, before + after, add), run, add),
    )
  }

  add_in_parts(start, before + run, after, add)
  swap_runs(after_adding(start, before, add), run, after, (state, item) => added(state, item, add))
}

proof fn swap_runs<State: Copy, Item>(
  start: State,
  first: [Item],
  second: [Item],
  step: fn(State, Item) -> State,
) {
  claim if commutes(step) {
    identical(
      folded(folded(start, first, step), second, step),
      folded(folded(start, second, step), first, step),
    )
  }

  last = second.size - 1
  if last >= 0 {
    swap_runs(start, first, second[..last], step)
    move_first(folded(start, second[..last], step), first, second[last], step)
  }
}

proof fn move_first<State: Copy, Item>(
  start: State,
  run: [Item],
  item: Item,
  step: fn(State, Item) -> State,
) {
  claim if commutes(step) {
    identical(
      stepped(folded(start, run, step), item, step),
      folded(stepped(start, item, step), run, step),
    )
  }

  last = run.size - 1
  if last >= 0 { move_first(start, run[..last], item, step) }
}
