// Omissions that are scattered through the list. Each set lists the positions that it leaves out,
// in order. Sets may overlap, and a set may repeat a position.

import ./blocks

// Returns the join of all the values, and the join without each set.
pub fn combine<Value: Copy + Owned, E>(
  values: [Value],
  sets: [List<Int>],
  empty: Value,
  join: fn(Value, Value) -> Value fails E,
) -> (Value, List<Value>) fails E {
  joined = blocks.build(values, join)
  var without = List<Value>()
  for set in sets {
    var total = copy empty, from = 0
    for omitted in set {
      joined.join_run(edit total, from, omitted, join)
      from = omitted + 1
    }

    joined.join_run(edit total, from, values.size, join)
    without.push(total)
  }

  var overall = copy empty
  joined.join_run(edit overall, 0, values.size, join)
  (overall, without)
}
