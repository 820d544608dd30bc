// Joins any run of a list's values in a logarithmic number of steps.

import ./folding { folded, is_associative, stepped }

// Level 0 has the values. Each later level is half as long, and has the joins of the pairs in the
// one before it. A last block with no partner isn't carried up, so the top level is empty.
pub type Blocks<Value: Copy + Owned> { levels: List<List<Value>> }
  claim @levels.size > 0 and @levels[@levels.size - 1].size == 0

// Whether these are the blocks of `values`.
pub spec fn Blocks.are_of<Value: Copy + Owned>(
  self,
  values: [Value],
  join: fn(Value, Value) -> Value,
) -> Bool {
  identical(@levels[0], values)
    and every level in 1..@levels.size { are_pairs(@levels[level], @levels[level - 1], join) }
}

spec fn are_pairs<Value: Copy>(
  pairs: [Value],
  below: [Value],
  join: fn(Value, Value) -> Value,
) -> Bool {
  pairs.size == below.size / 2 and every at, pair in pairs {
    identical(pair, stepped(below[2 * at], below[2 * at + 1], join))
  }
}

pub fn build<Value: Copy + Owned, E>(
  values: [Value],
  join: fn(Value, Value) -> Value fails E,
) -> Blocks<Value> fails E {
  claim if succeeds { result.are_of(values, join) }

  var levels = List<List<Value>>(), level = copy values
  while not level.is_empty() {
    pairs = List.filled_by(level.size / 2, pair => join(level[2 * pair], level[2 * pair + 1]))
    levels.push(level)
    level = pairs
  }

  levels.push(level)
  Blocks { levels }
}

// Joins the blocks `from..to` of a level onto `total`, in order. It only uses blocks that lie
// wholly inside that run, so no value outside it has any influence.
pub fn Blocks.join_run<Value: Copy + Owned, E>(
  self,
  edit total: Value,
  from: Size,
  to: Size,
  join: fn(Value, Value) -> Value fails E,
  level: Size = 0,
) fails E {
  require level < @levels.size, to <= @levels[level].size
  decreases to
  claim if succeeds and is_associative(join) and @are_of(@levels[0], join) {
    identical(total, folded(old total, @levels[level][min(from, to)..to], join))
  }

  if from >= to { return }
  proof fold_pairs(
    if from % 2 == 1 { stepped(total, @levels[level][from], join) } else { total },
    @levels[level + 1],
    @levels[level],
    (from + 1) / 2,
    to / 2,
    join,
  )
  proof folding.fold_in_parts(
    total,
    @levels[level][from..(from + 1) / 2 * 2],
    @levels[level][(from + 1) / 2 * 2..to / 2 * 2],
    join,
  )
  if from % 2 == 1 { total = join(total, @levels[level][from]) }
  @join_run(edit total, (from + 1) / 2, to / 2, join, level + 1)
  if to % 2 == 1 { total = join(total, @levels[level][to - 1]) }
}

// Folding some pairs is the same as folding the values that they were made from.
proof fn fold_pairs<Value: Copy>(
  start: Value,
  pairs: [Value],
  below: [Value],
  from: Int,
  to: Int,
  join: fn(Value, Value) -> Value,
) {
  claim if is_associative(join)
      and are_pairs(pairs, below, join)
      and 0 <= from <= to <= pairs.size {
    identical(folded(start, pairs[from..to], join), folded(start, below[2 * from..2 * to], join))
  }

  if 0 <= from < to and 2 * to <= below.size {
    fold_pairs(start, pairs, below, from, to - 1, join)
    before = folded(start, below[2 * from..2 * to - 2], join)
    folding.associate(before, below[2 * to - 2], below[2 * to - 1], join)
    unfold folded(start, below[2 * from..2 * to], join) 2
  }
}
