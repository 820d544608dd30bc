// Lemmas for windows.stet, and the definitions that only its helpers' proofs use.

part of windows

// Whether these are the first windows' answers, and `prefix` has the items before the next window.
spec fn is_partway<Item, State: Copy, Answer>(
  answers: [Answer],
  prefix: State,
  items: [Item],
  radius: Size,
  empty: State,
  add: fn(edit State, Item),
  answer_of: fn(take State) -> Answer,
) -> Bool {
  are_answers(answers, items, radius, empty, add, (_, made) => answer_of(made))
    and identical(prefix, after_adding(empty, items[..max(answers.size - radius, 0)], add))
}

// Whether a row has the states for the windows from `first` on.
spec fn are_states<Item, State: Copy>(
  row: [State],
  first: Size,
  items: [Item],
  radius: Size,
  empty: State,
  add: fn(edit State, Item),
) -> Bool {
  first + row.size <= items.size and every lane, state in row {
    identical(state, after_adding(empty, remaining(items, first + lane, radius), add))
  }
}

// A row that's right up to the end of its last window only lacks the items after that.
proof fn finish_row<Item, State: Copy>(
  started: [State],
  finished: [State],
  first: Size,
  items: [Item],
  together: Size,
  radius: Size,
  empty: State,
  add: fn(edit State, Item),
) {
  require together == min(first + started.size + radius, items.size),
    first + started.size <= together
  require rows.have_added(finished, started, items[together..], add)
  claim if are_states(started, first, items[..together], radius, empty, add) {
    are_states(finished, first, items, radius, empty, add)
  }

  prove every lane in 0..started.size {
    identical(
      after_adding(empty, remaining(items, first + lane, radius), add),
      after_adding(
        after_adding(empty, remaining(items[..together], first + lane, radius), add),
        items[together..],
        add,
      ),
    )
  } by {
    folding.add_in_parts(
      empty,
      remaining(items[..together], first + lane, radius),
      items[together..],
      add,
    )
  }
}
