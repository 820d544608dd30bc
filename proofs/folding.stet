// Lemmas that split, regroup and reorder a fold.

part of folding

pub proof fn fold_in_parts<State: Copy, Item>(
  start: State,
  first: [Item],
  second: [Item],
  step: fn(State, Item) -> State,
) {
  claim identical(
    folded(start, first + second, step),
    folded(folded(start, first, step), second, step),
  )

  if second.size > 0 { fold_in_parts(start, first, second[..second.size - 1], step) }
}

// A run can be joined by itself first, and then onto whatever comes before it.
pub proof fn regroup<Value: Copy>(before: Value, run: [Value], join: fn(Value, Value) -> Value) {
  require run.size > 0
  claim if is_associative(join) {
    identical(stepped(before, folded(run[0], run[1..], join), join), folded(before, run, join))
  }

  last = run.size - 1
  if last > 0 {
    regroup(before, run[..last], join)
    associate(before, folded(run[0], run[1..last], join), run[last], join)
  }
}

// Joining the runs `from..middle` and `middle..to` gives the run `from..to`.
pub proof fn join_runs<Value: Copy>(
  left: Value,
  right: Value,
  values: [Value],
  from: Int,
  middle: Int,
  to: Int,
  join: fn(Value, Value) -> Value,
) {
  are_runs = 0 <= from < middle < to <= values.size
  claim if are_runs
      and is_join(left, values[from..middle], join)
      and is_join(right, values[middle..to], join) {
    is_join(stepped(left, right, join), values[from..to], join)
  }

  if are_runs {
    regroup(left, values[middle..to], join)
    fold_in_parts(values[from], values[from + 1..middle], values[middle..to], join)
  }
}

// Three runs can be joined onto a total two at a time.
pub proof fn join_three<Value: Copy>(
  total: Value,
  tail: Value,
  middle: Value,
  head: Value,
  values: [Value],
  from: Int,
  middle_from: Int,
  head_from: Int,
  to: Int,
  join: fn(Value, Value) -> Value,
) {
  are_runs = 0 <= from < middle_from < head_from < to <= values.size
  claim if are_runs
      and is_associative(join)
      and is_join(tail, values[from..middle_from], join)
      and is_join(middle, values[middle_from..head_from], join)
      and is_join(head, values[head_from..to], join) {
    identical(
      stepped(stepped(total, tail, join), stepped(middle, head, join), join),
      folded(total, values[from..to], join),
    )
  }

  if are_runs {
    join_runs(middle, head, values, middle_from, head_from, to, join)
    regroup(total, values[from..middle_from], join)
    regroup(stepped(total, tail, join), values[middle_from..to], join)
    fold_in_parts(total, values[from..middle_from], values[middle_from..to], join)
  }
}

pub proof fn add_in_parts<State: Copy, Item>(
  start: State,
  first: [Item],
  second: [Item],
  add: fn(edit State, Item),
) {
  claim identical(
    after_adding(start, first + second, add),
    after_adding(after_adding(start, first, add), second, add),
  )
}

pub proof fn associate<Value: Copy>(a: Value, b: Value, c: Value, join: fn(Value, Value) -> Value) {
  claim if is_associative(join) {
    identical(stepped(stepped(a, b, join), c, join), stepped(a, stepped(b, c, join), join))
  }
}

// A run that was skipped can be added at the end.
pub proof fn add_later<State: Copy, Item>(
  start: State,
  before: [Item],
  run: [Item],
  after: [Item],
  add: fn(edit State, Item),
) {
  claim if ignores_order(add) {
    identical(
      after_adding(start, before + run + after, add),
      after_adding(after_adding(start, before + after, add), run, add),
    )
  }

  add_in_parts(start, before + run, after, add)
  swap_runs(after_adding(start, before, add), run, after, (state, item) => added(state, item, add))
}

proof fn swap_runs<State: Copy, Item>(
  start: State,
  first: [Item],
  second: [Item],
  step: fn(State, Item) -> State,
) {
  claim if commutes(step) {
    identical(
      folded(folded(start, first, step), second, step),
      folded(folded(start, second, step), first, step),
    )
  }

  last = second.size - 1
  if last >= 0 {
    swap_runs(start, first, second[..last], step)
    move_first(folded(start, second[..last], step), first, second[last], step)
  }
}

proof fn move_first<State: Copy, Item>(
  start: State,
  run: [Item],
  item: Item,
  step: fn(State, Item) -> State,
) {
  claim if commutes(step) {
    identical(
      stepped(folded(start, run, step), item, step),
      folded(stepped(start, item, step), run, step),
    )
  }

  last = run.size - 1
  if last >= 0 { move_first(start, run[..last], item, step) }
}
