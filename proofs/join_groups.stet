// Lemmas for join_groups.stet, and the definitions that only its helpers' proofs use.

part of join_groups

// The chunk that a sweep is in: where it starts, its values up to the end of the current block,
// and the groups' totals before it, with the empty value that they start from.
spec data Chunk<Value: Copy + Owned> {
  start: Int,
  values: List<Value>,
  totals: List<Value?>,
  members: Sets,
  empty: Value,
}

// Whether the sweep has a total for each of these groups.
spec fn GroupSweep.fits(self, numbers: [u16]) -> Bool {
  @nexts.size == @totals.size and every number in numbers { number < @totals.size }
}

spec fn GroupSweep.has_sizes_of(self, other: GroupSweep<Value>) -> Bool {
  @totals.size == other.totals.size
    and @nexts.size == other.nexts.size
    and @tails.size == other.tails.size
}

// Whether `join` is associative, `empty` is the chunk's, and `numbers` has its values' groups.
spec fn Chunk.is_lawful(
  self,
  numbers: [u16],
  empty: Value,
  join: fn(Value, Value) -> Value,
) -> Bool {
  is_associative(join)
    and identical(@empty, empty)
    and @values.size <= numbers.size
    and every group in 0..@totals.size {
      every at, number in numbers { @members.set(group).has(@start + at) == (number == group) }
    }
}

spec fn Chunk.ends_with(self, block: [Value], start: Int) -> Bool {
  0 <= start <= @values.size and identical(block, @values[start..])
}

// Whether the sweep is right for the chunk's first `done` values, which end a block.
spec fn GroupSweep.has_blocks(
  self,
  done: Int,
  numbers: [u16],
  chunk: Chunk<Value>,
  join: fn(Value, Value) -> Value,
) -> Bool {
  0 <= done <= chunk.values.size
    and are_tails(@tails, chunk.values[..done], join)
    and are_middles(@middles, chunk.values[..done], join)
    and chunk.are_totals(@totals, @nexts, numbers, done, done + 1, join)
}

// The pivot of the block that has a position, among `size` values.
spec fn pivot_of(at: Int, size: Int) -> Int { min((at / block_size + 1) * block_size, size) - 1 }

spec fn are_tails<Value: Copy>(
  tails: [Value],
  values: [Value],
  join: fn(Value, Value) -> Value,
) -> Bool {
  values.size <= tails.size and every at in 0..values.size {
    pivot = pivot_of(at, values.size)
    if at < pivot { is_join(tails[at], values[at..pivot], join) }
  }
}

spec fn are_middles<Value: Copy>(
  middles: [Value],
  values: [Value],
  join: fn(Value, Value) -> Value,
) -> Bool {
  every block, middle in middles {
    values.size > 0
      and is_join(middle, values[min((block + 1) * block_size, values.size) - 1..], join)
  }
}

// Whether each group's total is right up to its next run, which is past all its items before
// `seen`. No run begins at a full block's pivot, unless that's after `done` and just after the
// group's item.
spec fn Chunk.are_totals(
  self,
  totals: [Value?],
  nexts: [u16],
  numbers: [u16],
  done: Int,
  seen: Int,
  join: fn(Value, Value) -> Value,
) -> Bool {
  end = min(seen, numbers.size)
  totals.size == @totals.size
    and nexts.size == totals.size
    and (every at in 0..end { numbers[at] < nexts.size and at < nexts[numbers[at]] })
    and every group, next in nexts {
      next <= end
        and (next <= @values.size or numbers[next - 1] == group)
        and (next % block_size != block_size - 1
          or next == numbers.size
          or (done <= next and numbers[next - 1] == group))
        and identical(totals[group] else @empty, @total_at(group, next, join))
    }
}

// The join of all that a group keeps before a position.
spec fn Chunk.total_at(self, group: Int, at: Int, join: fn(Value, Value) -> Value) -> Value {
  require 0 <= group < @totals.size, 0 <= at

  folded(
    @totals[group] else @empty,
    remaining_from(@values[..min(at, @values.size)], @members.set(group), @start),
    join,
  )
}

// Joining on a group's run brings its total past its item at `seen`, or to the end of the chunk.
proof fn catch_up<Value: Copy + Owned>(
  chunk: Chunk<Value>,
  totals: [Value?],
  nexts: [u16],
  numbers: [u16],
  done: Int,
  seen: Int,
  group: Int,
  join: fn(Value, Value) -> Value,
) {
  require chunk.is_lawful(numbers, chunk.empty, join),
    chunk.are_totals(totals, nexts, numbers, done, seen, join)
  require 0 <= group < totals.size,
    0 <= seen <= chunk.values.size,
    seen == numbers.size or numbers[seen] == group

  from = nexts[group]
  claim identical(
    folded(totals[group] else chunk.empty, chunk.values[from..seen], join),
    chunk.total_at(group, min(seen + 1, numbers.size), join),
  )

  set = chunk.members.set(group)
  prove every at in set {
    if chunk.start <= at < chunk.start + seen { numbers[at - chunk.start] == group }
  }

  positions.fold_run(
    chunk.totals[group] else chunk.empty,
    chunk.values,
    set,
    chunk.start,
    from,
    seen,
    join,
  )
}

// A run to the end of the chunk is a tail and a middle, or only a middle if it's just the last
// value.
proof fn last_run<Value: Copy>(
  total: Value,
  tails: [Value],
  middles: [Value],
  values: [Value],
  from: Int,
  join: fn(Value, Value) -> Value,
) {
  require is_associative(join), are_tails(tails, values, join), are_middles(middles, values, join)
  require 0 <= from < values.size, from / block_size < middles.size

  pivot = pivot_of(from, values.size)

  require from < pivot or from == values.size - 1

  before = if from < pivot { stepped(total, tails[from], join) } else { total }
  claim identical(
    stepped(before, middles[from / block_size], join),
    folded(total, values[from..], join),
  )

  if from < pivot { folding.regroup(total, values[from..pivot], join) }
  folding.regroup(before, values[pivot..], join)
  folding.fold_in_parts(total, values[from..pivot], values[pivot..], join)
}
