// Omissions that slide along the list. What remains of each is a prefix and a suffix.

// Returns the join of all the values, and the join without each one.
pub fn combine<Value: Copy + Owned, E>(
  values: [Value],
  empty: Value,
  join: fn(Value, Value) -> Value fails E,
) -> (Value, List<Value>) fails E {
  var prefix = copy empty, without = List<Value>()
  for value in values {
    next = join(prefix, value)
    without.push(replace(edit prefix, next))
  }

  join_suffixes(edit without, values, join)
  (prefix, without)
}

// Joins the values after each omission onto its prefix. A suffix starts from the last value and not
// from the empty one, which is already in the prefix.
fn join_suffixes<Value: Copy + Owned, E>(
  edit without: [Value],
  values: [Value],
  join: fn(Value, Value) -> Value fails E,
) fails E {
  require without.size == values.size

  if values.is_empty() { return }
  var suffix = copy values[values.size - 1]
  for at in reverse 0..values.size - 1 {
    without[at] = join(without[at], suffix)
    if at > 0 { suffix = join(values[at], suffix) }
  }
}
