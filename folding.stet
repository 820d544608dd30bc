// Plain folding: its definition, which the other modules' claims are written in, and the laws that
// let them regroup it.

part proofs/folding

import cpu/simd512

// A caller's `add` is inlined here, so a loop in it, as over a table, gets the widest vectors.
pub simd fn add_all<State: Copy, Item, E>(
  edit state: State,
  items: [Item],
  add: fn(edit State, Item) fails E,
) fails E {
  claim if succeeds { identical(state, after_adding(old state, items, add)) }

  simd512.enable()
  for item in items { add(edit state, item) }
}

pub fn fold<State: Copy, Item, E>(
  items: [Item],
  empty: State,
  add: fn(edit State, Item) fails E,
) -> State fails E {
  claim if succeeds { identical(result, after_adding(empty, items, add)) }

  var state = copy empty
  add_all(edit state, items, add)
  state
}

// `folded`, for a step that edits its state.
pub spec fn after_adding<State: Copy, Item>(
  start: State,
  items: [Item],
  add: fn(edit State, Item),
) -> State {
  folded(start, items, (state, item) => added(state, item, add))
}

// `add` as a step that returns the next state, since a claim can't make a call that edits.
pub fn added<State: Copy, Item, E>(
  state: State,
  item: Item,
  add: fn(edit State, Item) fails E,
) -> State fails E {
  var next = copy state
  add(edit next, item)
  next
}

// What `start` becomes after a step with each item, from the first to the last.
pub spec fn folded<State: Copy, Item>(
  start: State,
  items: [Item],
  step: fn(State, Item) -> State,
) -> State {
  if items.size == 0 { return start }
  stepped(folded(start, items[..items.size - 1], step), items[items.size - 1], step)
}

// A spec needs a value for every input, and a caller's step may panic, as `a + b` does when it
// overflows. A call that took such a step has no result, so the choice of `state` is arbitrary.
pub spec fn stepped<State: Copy, Item>(
  state: State,
  item: Item,
  step: fn(State, Item) -> State,
) -> State {
  if attempt(state, item, step) returns _ { attempt(state, item, step) } else { state }
}

// Gives the call a name, so that `stepped` can ask whether it returns.
fn attempt<State: Copy, Item>(state: State, item: Item, step: fn(State, Item) -> State) -> State {
  step(state, item)
}

// Whether `answer_of` returns this answer for this state. It's false if that call would panic.
pub spec fn is_answer<State: Copy, Answer>(
  answer: Answer,
  state: State,
  answer_of: fn(take State) -> Answer,
) -> Bool {
  if ask(state, answer_of) returns _ { identical(answer, ask(state, answer_of)) } else { false }
}

fn ask<State: Copy, Answer>(state: State, answer_of: fn(take State) -> Answer) -> Answer {
  answer_of(state)
}

// Whether a function returns this value for this item. It's false if that call would panic.
pub spec fn gives<Item, Value>(value_of: fn(Item) -> Value, item: Item, value: Value) -> Bool {
  if apply(value_of, item) returns _ { identical(value, apply(value_of, item)) } else { false }
}

// Whether a function returns for each of the items, so that a proof can map them by it.
pub spec fn always_returns<Item, Value>(value_of: fn(Item) -> Value, items: [Item]) -> Bool {
  every item in items { apply(value_of, item) returns _ }
}

fn apply<Item, Value>(value_of: fn(Item) -> Value, item: Item) -> Value { value_of(item) }

pub spec fn is_associative<Value: Copy>(join: fn(Value, Value) -> Value) -> Bool {
  opaque

  every a: Value {
    every b: Value {
      every c: Value {
        identical(stepped(stepped(a, b, join), c, join), stepped(a, stepped(b, c, join), join))
      }
    }
  }
}

// Whether `value` is the join of a run, which can't be empty. How it was grouped is only sure not
// to matter if `join` is associative, so otherwise any value will do.
pub spec fn is_join<Value: Copy>(
  value: Value,
  run: [Value],
  join: fn(Value, Value) -> Value,
) -> Bool {
  run.size > 0 and (not is_associative(join) or identical(value, folded(run[0], run[1..], join)))
}

// Whether adding two items gives the same state in either order.
pub spec fn ignores_order<State: Copy, Item>(add: fn(edit State, Item)) -> Bool {
  commutes((state: State, item: Item) => added(state, item, add))
}

spec fn commutes<State: Copy, Item>(step: fn(State, Item) -> State) -> Bool {
  opaque

  every state: State {
    every a: Item {
      every b: Item {
        identical(
          stepped(stepped(state, a, step), b, step),
          stepped(stepped(state, b, step), a, step),
        )
      }
    }
  }
}
