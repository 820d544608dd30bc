// Joins the items that each group leaves. Each item is in just one group, which makes this cheaper
// than it is for sets.

part proofs/join_groups

import ./folding { always_returns, folded, is_associative, is_join, stepped }
import ./positions { remaining_from }
import ./sets { Sets }
import ./totals { are_joins, have_chunk }

const block_size = 32
const max_chunk_size = 512 * block_size

// Returns the join of all the items' values, and the join without each group. `numbers` has each
// item's group. It goes through the items once, and at each one it brings just that item's group up
// to date, by joining on the run of values since the group's last item.
internal fn combine<Item, Value: Copy + Owned, E>(
  items: [Item],
  members: Sets,
  numbers: [u16],
  value_of: fn(Item) -> Value fails E,
  empty: Value,
  join: fn(Value, Value) -> Value fails E,
) -> (Value, List<Value>) fails E {
  require numbers.size == items.size
  proved require members.count() <= 1 << 16, members.go_by(numbers)
  claim if succeeds { result.1.size == members.count() }
  claim if succeeds and is_associative(join) {
    always_returns(value_of, items)
      and are_joins(result.0, result.1, items.map(value_of), members, empty, join)
  }

  count = members.count()

  // A chunk of b blocks costs b * b / 2 joins for its middles, and two for each group at its end.
  // This size balances the two. It has a floor, since joining onto a long Text is slow.
  chunk_size = (4 * max(count, 256)).isqrt() * block_size

  // The overall answer is that of an extra group with no items.
  var sweep = GroupSweep {
    totals: List<Value?>.filled(count + 1, none),
    nexts: List.filled(count + 1, u16(0)),
    tails: [],
    middles: [],
  }

  sweep.tails.reserve_exact(min(chunk_size, items.size))
  var start: Size = 0
  while start < items.size {
    invariant start <= items.size
      and sweep.totals.size == count + 1
      and sweep.nexts.size == count + 1
    invariant sweep.middles.is_empty()
    invariant every next in sweep.nexts { next == 0 }
    invariant always_returns(value_of, items[..start])
    invariant if is_associative(join) {
      totals.are_of(sweep.totals, items[..start].map(value_of), members, empty, join)
    }

    decreases items.size - start

    end = min(start + chunk_size, items.size)
    sweep.join_chunk(items[start..], numbers[start..end], value_of, empty, join, members, start)
    proof totals.fold_by_chunks(
      empty,
      items[..start].map(value_of),
      items[start..end].map(value_of),
      members,
      join,
    )
    start = end
  }

  proof positions.run_remains(items.map(value_of), [], 0, 0, items.size)
  var without = totals.finish(take sweep.totals, empty)
  overall = without.remove(count)
  (overall, without)
}

// A chunk is cut into blocks, and a block's last value is its pivot. A run that began in an earlier
// block has three parts: a tail, which stops before that block's pivot, a middle, which goes from
// the pivot to the current block, and a head within the current block. No part is ever empty, so
// joining them takes no branches. Positions here count from the start of the chunk.
type GroupSweep<Value: Copy + Owned> {
  totals: List<Value?>,  // Each has what its group keeps before its position in `nexts`.
  nexts: List<u16>,
  tails: List<Value>,    // One for each position that's been reached.
  middles: List<Value>,  // One for each earlier block.
} where nexts.size == totals.size

// `items` goes on past the chunk, so that those after it can be fetched ahead of time. `members`
// and the chunk's `offset` in the whole list are only for the proof.
simd fn GroupSweep.join_chunk<Value: Copy + Owned, Item, E>(
  edit self,
  items: [Item],
  numbers: [u16],
  value_of: fn(Item) -> Value fails E,
  empty: Value,
  join: fn(Value, Value) -> Value fails E,
  members: Sets,
  offset: Size,
) fails E {
  require 0 < numbers.size <= min(items.size, max_chunk_size), @middles.is_empty()
  require numbers.all(number => number < @totals.size)
  spec unread = Chunk<Value> { start: offset, values: [], totals: old @totals, members, empty }
  spec was_right = unread.is_lawful(numbers, empty, join) and every next in old @nexts { next == 0 }
  claim if succeeds { @totals.size == old @totals.size and @middles.is_empty() }
  claim if succeeds {
    every next in @nexts { next == 0 }
  }

  claim if succeeds { always_returns(value_of, items[..numbers.size]) }
  claim if succeeds and was_right {
    have_chunk(
      @totals,
      old @totals,
      items[..numbers.size].map(value_of),
      offset,
      members,
      empty,
      join,
    )
  }

  size = numbers.size
  spec var chunk = Chunk<Value> { start: offset, values: [], totals: @totals, members, empty }
  var block = List<Value>()
  block.reserve_exact(min(block_size, size))
  @nexts[numbers[0]] = 1
  for number in 0..size.ceil_div(block_size) {
    spec done = min(number * block_size, size)

    // This spells `done` out, so that a caller's check can use it to remove a guard.
    invariant min(number * block_size, size) <= @tails.size
    invariant identical(chunk.values, items[..done].map(value_of))
    invariant if was_right { @has_blocks(done, numbers, chunk, join) }

    start = number * block_size
    end = min(start + block_size, size)
    block.clear()
    for k, item in items[start..end] {
      items.prefetch(start + k + 2 * block_size)
      block.push(value_of(item))
    }

    // The first chunk makes room for the tails, which replace these values.
    if @tails.size < end { @tails.extend(block) }
    spec chunk = Chunk { ..chunk, values: chunk.values + block }
    @join_block(block, u16(start), numbers, empty, join, proof_only(chunk))
  }

  @finish_chunk(numbers, empty, join, proof_only(chunk))
}

inline fn GroupSweep.join_block<Value: Copy + Owned, E>(
  edit self,
  block: [Value],
  start: u16,
  numbers: [u16],
  empty: Value,
  join: fn(Value, Value) -> Value fails E,
  chunk: ProofOnly<Chunk<Value>>,
) fails E {
  require 0 < block.size,
    block.size == min(block_size, numbers.size - start),
    numbers.size <= max_chunk_size
  proved require @fits(numbers),
    @middles.size * block_size == start,
    start + block.size <= @tails.size
  spec was_right = chunk.is_lawful(numbers, empty, join)
    and chunk.ends_with(block, start)
    and (old self).has_blocks(start, numbers, chunk, join)
  claim if succeeds {
    @has_sizes_of(old self) and @middles.size == old @middles.size + 1
  }

  claim if succeeds and was_right { @has_blocks(start + block.size, numbers, chunk, join) }

  pivot = block.size - 1
  join_tails(edit @tails[start..start + pivot], block[..pivot], join)
  prove if was_right { are_tails(@tails, chunk.values, join) }
  whole = @join_ending_runs(block, start, numbers, empty, join, chunk)
  extend_middles(edit @middles, whole, block[pivot], join, proof_only(chunk.values))
  if pivot > 0 {
    @take_pivot(block[pivot], start + pivot, numbers, empty, join, chunk)
  }
}

inline fn join_tails<Value: Copy + Owned, E>(
  edit tails: [Value],
  values: [Value],
  join: fn(Value, Value) -> Value fails E,
) fails E {
  require tails.size == values.size
  claim if succeeds {
    every at, tail in tails { is_join(tail, values[at..], join) }
  }

  if values.is_empty() { return }
  var tail = copy values[values.size - 1]
  for k in reverse 0..values.size - 1 {
    invariant is_join(tail, values[k..], join)
    invariant every at in k + 1..values.size { is_join(tails[at], values[at..], join) }

    proof folding.join_runs(values[k], tail, values, k, k + 1, values.size, join)
    tails[k + 1] = replace(edit tail, join(values[k], tail))
  }

  tails[0] = tail
}

// Joins on each run that ends in the block, and returns the join of the whole block. The run that
// ends with `block[k]` is for the group that has the item after it.
inline fn GroupSweep.join_ending_runs<Value: Copy + Owned, E>(
  edit self,
  block: [Value],
  start: u16,
  numbers: [u16],
  empty: Value,
  join: fn(Value, Value) -> Value fails E,
  chunk: ProofOnly<Chunk<Value>>,
) -> Value fails E {
  require 0 < block.size,
    block.size == min(block_size, numbers.size - start),
    numbers.size <= max_chunk_size
  require @nexts.size == @totals.size, start <= @tails.size, @middles.size * block_size == start
  proved require @fits(numbers)
  spec was_right = chunk.is_lawful(numbers, empty, join)
    and chunk.ends_with(block, start)
    and (old self).has_blocks(start, numbers, chunk, join)
  claim if succeeds {
    @has_sizes_of(old self) and identical(@tails, old @tails) and identical(@middles, old @middles)
  }

  claim if succeeds { is_join(result, block, join) }
  claim if succeeds and was_right {
    chunk.are_totals(@totals, @nexts, numbers, start, start + block.size + 1, join)
  }

  var head = copy block[0]
  for k, number in numbers[start + 1..min(start + block.size + 1, numbers.size)] {
    invariant is_join(head, block[..min(k + 1, block.size)], join)
    invariant if was_right {
      chunk.are_totals(@totals, @nexts, numbers, start, start + k + 1, join)
    }

    proof if was_right {
      catch_up(chunk, @totals, @nexts, numbers, start, start + k + 1, number, join)
    }

    edit total = @totals[number]
    from = replace(edit @nexts[number], start + u16(k) + 2)
    spec before = total else empty
    if from < start {
      proof folding.join_three(
        before,
        @tails[from],
        @middles[from / block_size],
        head,
        chunk.values,
        from,
        pivot_of(from, start),
        start,
        start + k + 1,
        join,
      )
      total = join(join(total else empty, @tails[from]), join(@middles[from / block_size], head))
    } else {
      for kept in Int(from - start)..k + 1 {
        invariant if was_right {
          identical(total else empty, folded(before, chunk.values[from..start + kept], join))
        }

        total = join(total else empty, block[kept])
      }
    }

    prove if was_right {
      identical(total else empty, folded(before, chunk.values[from..start + k + 1], join))
    }

    if k + 1 < block.size { head = join(head, block[k + 1]) }
  }

  head
}

// Extends each middle by the last block of `values`, whose join is `whole`, and starts its own.
inline fn extend_middles<Value: Copy + Owned, E>(
  edit middles: List<Value>,
  whole: Value,
  pivot: Value,
  join: fn(Value, Value) -> Value fails E,
  values: ProofOnly<List<Value>>,
) fails E {
  spec start = (old middles).size * block_size
  spec was_right = start < values.size <= start + block_size
    and are_middles(old middles, values[..start], join)
    and is_join(whole, values[start..], join)
    and identical(pivot, values[values.size - 1])
  claim if succeeds { middles.size == (old middles).size + 1 }
  claim if succeeds and was_right { are_middles(middles, values, join) }

  for block in 0..middles.size {
    invariant if was_right {
      every done in 0..block {
        is_join(middles[done], values[(done + 1) * block_size - 1..], join)
      }
    }

    proof folding.join_runs(
      middles[block],
      whole,
      values,
      (block + 1) * block_size - 1,
      start,
      values.size,
      join,
    )
    middles[block] = join(middles[block], whole)
  }

  middles.push(pivot)
}

// A run that began at a pivot would have no tail, so its group takes the pivot's value now.
inline fn GroupSweep.take_pivot<Value: Copy + Owned, E>(
  edit self,
  value: Value,
  pivot: Size,
  numbers: [u16],
  empty: Value,
  join: fn(Value, Value) -> Value fails E,
  chunk: ProofOnly<Chunk<Value>>,
) fails E {
  require 0 < pivot < numbers.size <= max_chunk_size
  proved require @fits(numbers)
  spec was_right = chunk.is_lawful(numbers, empty, join)
    and chunk.ends_with([value], pivot)
    and pivot == pivot_of(pivot, numbers.size)
    and chunk.are_totals(
      old @totals,
      old @nexts,
      numbers,
      pivot / block_size * block_size,
      pivot + 2,
      join,
    )
  claim if succeeds {
    @has_sizes_of(old self) and identical(@tails, old @tails) and identical(@middles, old @middles)
  }

  claim if succeeds and was_right {
    chunk.are_totals(@totals, @nexts, numbers, pivot + 1, pivot + 2, join)
  }

  number = numbers[pivot - 1]
  if @nexts[number] == pivot {
    @totals[number] = join(@totals[number] else empty, value)
    @nexts[number] += 1
  }
}

// Brings every group up to the end of the chunk.
inline fn GroupSweep.finish_chunk<Value: Copy + Owned, E>(
  edit self,
  numbers: [u16],
  empty: Value,
  join: fn(Value, Value) -> Value fails E,
  chunk: ProofOnly<Chunk<Value>>,
) fails E {
  proved require @fits(numbers),
    @middles.size == numbers.size.ceil_div(block_size),
    numbers.size <= @tails.size
  spec was_right = chunk.is_lawful(numbers, empty, join)
    and (old self).has_blocks(numbers.size, numbers, chunk, join)
  claim if succeeds { @has_sizes_of(old self) and @middles.is_empty() }
  claim if succeeds {
    every next in @nexts { next == 0 }
  }

  claim if succeeds and was_right {
    have_chunk(@totals, chunk.totals, chunk.values, chunk.start, chunk.members, empty, join)
  }

  size = numbers.size
  for number in 0..@totals.size {
    invariant every done in 0..number { @nexts[done] == 0 }
    invariant if was_right {
      have_chunk(
        @totals[..number],
        chunk.totals[..number],
        chunk.values,
        chunk.start,
        chunk.members,
        empty,
        join,
      )
    }

    proof if was_right {
      catch_up(chunk, old @totals, old @nexts, numbers, size, size, number, join)
    }

    edit total = @totals[number]
    from = replace(edit @nexts[number], 0)
    proof if was_right and from < size {
      last_run(total else empty, @tails, @middles, chunk.values, from, join)
    }

    if from < size - 1 { total = join(total else empty, @tails[from]) }
    if from < size { total = join(total else empty, @middles[from / block_size]) }
  }

  @middles.clear()
}
