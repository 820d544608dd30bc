// What the joining of groups shares with the joining of sets.
//
// A total is the join so far for one group or set. It's none until something is joined onto it, and
// is read as `total else empty`, since the empty value may be too large to copy for each of them.

import ./folding { folded }
import ./positions { remaining, remaining_from }
import ./sets { Sets }

// Turns the totals into answers. Only those for which no item remains get the empty value.
internal fn finish<Value: Copy + Owned>(take totals: List<Value?>, empty: Value) -> List<Value> {
  claim result.size == (old totals).size
  claim every number, total in old totals { identical(result[number], total else empty) }

  var answers = List<Value>()
  answers.reserve_exact(totals.size)
  for total in take totals { answers.push(total else empty) }
  answers
}

// Whether each set's total has what it leaves of these values.
pub spec fn are_of<Value: Copy>(
  totals: [Value?],
  values: [Value],
  omitted: Sets,
  empty: Value,
  join: fn(Value, Value) -> Value,
) -> Bool {
  every number, total in totals {
    identical(total else empty, folded(empty, remaining(values, omitted.set(number)), join))
  }
}

// Whether each set's total has gone on with what it leaves of a chunk that begins at `start`.
pub spec fn have_chunk<Value: Copy>(
  totals: [Value?],
  before: [Value?],
  chunk: [Value],
  start: Int,
  omitted: Sets,
  empty: Value,
  join: fn(Value, Value) -> Value,
) -> Bool {
  totals.size == before.size and every number, total in totals {
    identical(
      total else empty,
      folded(before[number] else empty, remaining_from(chunk, omitted.set(number), start), join),
    )
  }
}

// Whether these are the join of all the values, and the join without each set.
pub spec fn are_joins<Value: Copy>(
  overall: Value,
  without: [Value],
  values: [Value],
  omitted: Sets,
  empty: Value,
  join: fn(Value, Value) -> Value,
) -> Bool {
  identical(overall, folded(empty, values, join))
    and without.size == omitted.count()
    and every number, value in without {
      identical(value, folded(empty, remaining(values, omitted.set(number)), join))
    }
}

// A total can go on from one chunk to the next.
pub proof fn fold_by_chunks<Value: Copy>(
  empty: Value,
  done: [Value],
  chunk: [Value],
  omitted: Sets,
  join: fn(Value, Value) -> Value,
) {
  claim identical(folded(empty, done + chunk, join), folded(folded(empty, done, join), chunk, join))
  claim every number in 0..omitted.count() + 1 {
    set = omitted.set(number)
    identical(
      folded(empty, remaining(done + chunk, set), join),
      folded(
        folded(empty, remaining(done, set), join),
        remaining_from(chunk, set, done.size),
        join,
      ),
    )
  } by {
    positions.remains_in_parts(done, chunk, omitted.set(number))
    folding.fold_in_parts(
      empty,
      remaining(done, omitted.set(number)),
      remaining_from(chunk, omitted.set(number), done.size),
      join,
    )
  }
}
