// Lemmas for fold_sets.stet, and the definitions that only its helpers' proofs use.

part of fold_sets

// Whether each entry is a set's first position and its number, in order of position.
spec fn is_by_start(order: [(Size, Size)], omitted: Sets) -> Bool {
  (every entry in order { omitted.set(entry.1).first() == entry.0 })
    and every later in 0..order.size {
      every earlier in 0..later { order[earlier].0 <= order[later].0 }
    }
}

spec fn is_listed(number: Int, order: [(Size, Size)]) -> Bool {
  any entry in order { entry.1 == number }
}

spec fn Prefix.precedes(self, order: [(Size, Size)]) -> Bool {
  order.size == 0 or @size <= order[0].0
}

spec fn Prefix.is_of<State: Copy, Item>(
  self,
  items: [Item],
  empty: State,
  add: fn(edit State, Item),
) -> Bool {
  @size <= items.size and identical(@state, after_adding(empty, items[..@size], add))
}

// Whether the prefix is right, and so is each set's answer, apart from those that are still `left`.
spec fn is_partway<Item, State: Copy, Answer>(
  answers: [Answer],
  prefix: Prefix<State>,
  left: [(Size, Size)],
  items: [Item],
  omitted: Sets,
  empty: State,
  add: fn(edit State, Item),
  answer_of: fn(take State) -> Answer,
) -> Bool {
  prefix.is_of(items, empty, add) and every number, answer in answers {
    is_listed(number, left)
      or is_answer(
        answer,
        after_adding(empty, remaining(items, omitted.set(number)), add),
        answer_of,
      )
  }
}

// Whether each state of a row has the items before its set starts.
spec fn are_prefixes<Item, State: Copy>(
  row: [State],
  chosen: [(Size, Size)],
  items: [Item],
  empty: State,
  add: fn(edit State, Item),
) -> Bool {
  row.size <= chosen.size and every lane, state in row {
    0 <= chosen[lane].0 <= items.size
      and identical(state, after_adding(empty, items[..chosen[lane].0], add))
  }
}

// Whether each state of a row has all that its set leaves.
spec fn are_states<Item, State: Copy>(
  row: [State],
  chosen: [(Size, Size)],
  items: [Item],
  omitted: Sets,
  empty: State,
  add: fn(edit State, Item),
) -> Bool {
  row.size == chosen.size and every lane, state in row {
    identical(state, after_adding(empty, remaining(items, omitted.set(chosen[lane].1)), add))
  }
}

// Whether each lane skips the items before its set starts, and the first `done` skip their sets
// too.
spec fn are_skips(skips: [u32], chosen: [(Size, Size)], omitted: Sets, done: Int) -> Bool {
  0 < chosen.size <= rows.wide and every k, skip in skips {
    every lane, entry in chosen {
      at = chosen[0].0 + k
      has_bit32(skip, lane) == (at < entry.0 or (lane < done and omitted.set(entry.1).has(at)))
    }
  }
}

proof fn finish_row<Item, State: Copy>(
  started: [State],
  finished: [State],
  chosen: [(Size, Size)],
  skips: [u32],
  items: [Item],
  omitted: Sets,
  empty: State,
  add: fn(edit State, Item),
) {
  require omitted.are_valid(items.size),
    is_by_start(chosen, omitted),
    are_skips(skips, chosen, omitted, chosen.size)

  start = chosen[0].0

  require skips.size == items.size - start, started.size == chosen.size
  require rows.have_added_unskipped(finished, started, items[start..], skips, add)

  claim if are_prefixes(started, chosen, items, empty, add) {
    are_states(finished, chosen, items, omitted, empty, add)
  }

  prove every lane, entry in chosen {
    identical(
      after_adding(empty, remaining(items, omitted.set(entry.1)), add),
      after_adding(
        after_adding(empty, items[..entry.0], add),
        rows.unskipped(items[start..], skips, lane),
        add,
      ),
    )
  } by {
    lane_gets_the_rest(items, omitted.set(entry.1), skips, start, lane)
    folding.add_in_parts(empty, items[..entry.0], rows.unskipped(items[start..], skips, lane), add)
  }
}

// What a set leaves is the prefix before it, and then what its lane doesn't skip.
proof fn lane_gets_the_rest<Item>(items: [Item], set: [Int], skips: [u32], start: Int, lane: Int) {
  require set.size > 0, positions.is_ascending(set), 0 <= start <= set[0], 0 <= lane < rows.wide
  require start <= items.size <= start + skips.size
  require every k, skip in skips {
    has_bit32(skip, lane) == (start + k < set[0] or set.has(start + k))
  }

  claim identical(
    remaining(items, set),
    items[..min(set[0], items.size)] + rows.unskipped(items[start..], skips, lane),
  )

  if items.size > start {
    lane_gets_the_rest(items[..items.size - 1], set, skips, start, lane)
  }

  if items.size <= set[0] { positions.run_remains(items, set, 0, 0, items.size) }
}
