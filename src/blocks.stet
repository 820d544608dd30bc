// Joins any run of a list's values in a logarithmic number of steps.

// Level 0 has the values. Each later level is half as long, and has the joins of the pairs in the
// one before it. A last block with no partner isn't carried up.
pub type Blocks<Value: Copy + Owned> { levels: List<List<Value>> }

pub fn build<Value: Copy + Owned, E>(
  values: [Value],
  join: fn(Value, Value) -> Value fails E,
) -> Blocks<Value> fails E {
  var levels = List<List<Value>>(), level = copy values
  while not level.is_empty() {
    pairs = List.filled_by(level.size / 2, pair => join(level[2 * pair], level[2 * pair + 1]))
    levels.push(level)
    level = pairs
  }

  Blocks { levels }
}

// Joins the blocks `from..to` of a level onto `total`, in order. It only uses blocks that lie
// wholly inside that run, so no value outside it has any influence.
pub fn Blocks.join_run<Value: Copy + Owned, E>(
  self,
  edit total: Value,
  from: Size,
  to: Size,
  join: fn(Value, Value) -> Value fails E,
  level: Size = 0,
) fails E {
  decreases to

  if from >= to { return }
  if from % 2 == 1 { total = join(total, @levels[level][from]) }
  @join_run(edit total, (from + 1) / 2, to / 2, join, level + 1)
  if to % 2 == 1 { total = join(total, @levels[level][to - 1]) }
}
