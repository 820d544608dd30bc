// A total is the join so far for one group or set. It's none until something is joined onto it, and
// is read as `total else empty`, since the empty value may be too large to copy for each of them.

import ./folding { folded }
import ./positions { remaining, remaining_from }
import ./sets { Sets }

// Turns the totals into answers. Only those for which no item remains get the empty value.
internal fn finish<Value: Copy + Owned>(take totals: List<Value?>, empty: Value) -> List<Value> {
  claim result.size == (old totals).size
  claim every number, total in old totals { identical(result[number], total else empty) }

  var answers = List<Value>()
  answers.reserve_exact(totals.size)
  for total in take totals { answers.push(total else empty) }
  answers
}

// Whether each set's total has what it leaves of these values.
pub spec fn are_of<Value: Copy>(
  totals: [Value?],
  values: [Value],
  omitted: Sets,
  empty: Value,
  join: fn(Value, Value) -> Value,
) -> Bool {
  every number, total in totals {
    identical(total else empty, folded(empty, remaining(values, omitted.set(number)), join))
  }
}

// Whether each set's total has gone on with what it leaves of a chunk that begins at `start`.
pub spec fn have_chunk<Value: Copy>(
  totals: [Value?],
  before: [Value?],
  chunk: [Value],
  start: Int,
  omitted: Sets,
  empty: Value,
  join: fn(Value, Value) -> Value,
) -> Bool {
  totals.size == before.size and every number, total in totals {
    identical(
      total else empty,
      folded(before[number] else empty, remaining_from(chunk, omitted.set(number), start), join),
    )
  }
}
