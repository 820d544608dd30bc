// Lemmas for scattered.stet, and the definitions that only its helpers' proofs use.

part of scattered

// Whether each set's total has gone on with what it leaves of a chunk that begins at `start`.
pub spec fn have_chunk<Value: Copy>(
  totals: [Value],
  before: [Value],
  chunk: [Value],
  start: Int,
  omitted: Sets,
  join: fn(Value, Value) -> Value,
) -> Bool {
  totals.size == before.size and every number, total in totals {
    identical(
      total,
      folded(before[number], remaining_from(chunk, omitted.set(number), start), join),
    )
  }
}

pub proof fn fold_by_chunks<Value: Copy>(
  empty: Value,
  done: [Value],
  chunk: [Value],
  omitted: Sets,
  join: fn(Value, Value) -> Value,
) {
  claim identical(folded(empty, done + chunk, join), folded(folded(empty, done, join), chunk, join))
  claim every number in 0..omitted.count() + 1 {
    set = omitted.set(number)
    identical(
      folded(empty, remaining(done + chunk, set), join),
      folded(
        folded(empty, remaining(done, set), join),
        remaining_from(chunk, set, done.size),
        join,
      ),
    )
  } by {
    positions.remains_in_parts(done, chunk, omitted.set(number))
    folding.fold_in_parts(
      empty,
      remaining(done, omitted.set(number)),
      remaining_from(chunk, omitted.set(number), done.size),
      join,
    )
  }

  folding.fold_in_parts(empty, done, chunk, join)
}
