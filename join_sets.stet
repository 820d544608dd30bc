// Joins the items that each of some sets leaves. It goes through them in chunks, and takes the runs
// between a set's positions from tables that all the sets share.

import ./folding { always_returns, folded, is_associative }
import ./positions { remaining_from }
import ./runs { Runs }
import ./sets { Sets }
import ./totals { are_joins }

// Returns the join of all the items' values, and the join without each set. It makes one chunk's
// values at a time, unless they're all `ready` in a list, from which it borrows them.
internal fn combine<Item, Value: Copy + Owned, E>(
  items: [Item],
  omitted: Sets,
  value_of: fn(Item) -> Value fails E,
  ready: [Value]?,
  empty: Value,
  join: fn(Value, Value) -> Value fails E,
) -> (Value, List<Value>) fails E {
  require (ready?.size else items.size) == items.size
  proved require omitted.are_valid(items.size)
  spec was_right = is_associative(join) and are_ready(ready, items, value_of)
  claim if succeeds { result.1.size == omitted.count() }
  claim if succeeds and was_right {
    always_returns(value_of, items)
      and are_joins(result.0, result.1, items.map(value_of), omitted, empty, join)
  }

  var sweep = SetSweep<Value>.new(omitted.count())
  while sweep.done < items.size {
    invariant sweep.done <= items.size and sweep.without.size == omitted.count()
    invariant if was_right {
      always_returns(value_of, items[..sweep.done])
        and sweep.is_of(items[..sweep.done].map(value_of), omitted, empty, join)
    }

    decreases items.size - sweep.done

    (from, to) = (sweep.done, min(sweep.done + chunk_size(omitted), items.size))
    if ready is some(values) {
      sweep.join_chunk(values[from..to], omitted, empty, join)
    } else {
      sweep.join_chunk(items[from..to].map(value_of), omitted, empty, join)
    }

    proof if was_right {
      (done, chunk) = (items[..from].map(value_of), items[from..to].map(value_of))
      totals.fold_by_chunks(empty, done, chunk, omitted, join)
    }
  }

  (sweep.overall else empty, totals.finish(sweep.without, empty))
}

// Each chunk costs an extra run for each set, so it has many items for each. But it doesn't grow
// with the list, or the tables of values such as Texts could be far larger than the results.
inline fn chunk_size(omitted: Sets) -> Int { max(16 * omitted.count(), 1024) }

// The totals for the first `done` items.
type SetSweep<Value: Copy + Owned> {
  done: Size,
  overall: Value?,
  without: List<Value?>,
  tables: Runs<Value>,
}

fn SetSweep.new(count: Size) -> SetSweep<Value> {
  SetSweep { done: 0, overall: none, without: List<Value?>.filled(count, none), tables: Runs.new() }
}

fn SetSweep.join_chunk<Value: Copy + Owned, E>(
  edit self,
  values: [Value],
  omitted: Sets,
  empty: Value,
  join: fn(Value, Value) -> Value fails E,
) fails E {
  require @without.size == omitted.count(), @done + values.size <= 1 << 56
  proved require omitted.are_in_order()
  claim if succeeds {
    @done == old @done + values.size and @without.size == omitted.count()
  }

  claim if succeeds and is_associative(join) {
    identical(@overall else empty, folded((old @overall) else empty, values, join))
      and totals.have_chunk(@without, old @without, values, old @done, omitted, empty, join)
  }

  @tables.rebuild(values, join)
  @tables.join_onto(edit @overall, values, 0, values.size, empty, join)
  join_gaps(edit @without, omitted, @done, values, @tables, empty, join)
  @done += values.size
}

// Joins onto each set's total the runs that it leaves of one chunk, which begins at `start`.
simd fn join_gaps<Value: Copy + Owned, E>(
  edit without: [Value?],
  omitted: Sets,
  start: Size,
  values: [Value],
  tables: Runs<Value>,
  empty: Value,
  join: fn(Value, Value) -> Value fails E,
) fails E {
  require without.size == omitted.count(), tables.fit(values.size), start + values.size <= 1 << 56
  proved require omitted.are_in_order()
  spec was_right = is_associative(join) and tables.are_of(values, join)
  claim if succeeds and was_right {
    totals.have_chunk(without, old without, values, start, omitted, empty, join)
  }

  for number in 0..without.size {
    join_gaps_of(edit without[number], omitted, number, start, values, tables, empty, join)
  }
}

inline fn join_gaps_of<Value: Copy + Owned, E>(
  edit total: Value?,
  omitted: Sets,
  number: Size,
  start: Size,
  values: [Value],
  tables: Runs<Value>,
  empty: Value,
  join: fn(Value, Value) -> Value fails E,
) fails E {
  require number < omitted.count(), tables.fit(values.size), start + values.size <= 1 << 56
  proved require omitted.are_in_order()
  spec was_right = is_associative(join) and tables.are_of(values, join)
  spec set = omitted.set(number)
  claim if succeeds and was_right {
    identical(
      total else empty,
      folded((old total) else empty, remaining_from(values, set, start), join),
    )
  }

  var from: Size = 0
  (first, end) = (omitted.slot_from(number, start), omitted.slot_from(number, start + values.size))
  spec before = total else empty
  for slot in first..end {
    invariant first <= slot <= end
      and from == if slot == first { 0 } else { omitted.slots()[slot - 1] - start + 1 }
    invariant if was_right {
      identical(total else empty, folded(before, remaining_from(values[..from], set, start), join))
    }

    at = omitted.member_in(slot, start, start + values.size)
    proof positions.fold_gap(
      before,
      values,
      set,
      start,
      slot - omitted.starts[number],
      from,
      at - start,
      join,
    )
    tables.join_onto(edit total, values, from, at - start, empty, join)
    from = at - start + 1
  }

  proof positions.fold_gap(
    before,
    values,
    set,
    start,
    end - omitted.starts[number],
    from,
    values.size,
    join,
  )
  tables.join_onto(edit total, values, from, values.size, empty, join)
}

spec fn SetSweep.is_of(
  self,
  values: [Value],
  omitted: Sets,
  empty: Value,
  join: fn(Value, Value) -> Value,
) -> Bool {
  identical(@overall else empty, folded(empty, values, join))
    and totals.are_of(@without, values, omitted, empty, join)
}

// Whether the values that are ready, if any, are the ones that `value_of` would make.
spec fn are_ready<Item, Value>(
  ready: [Value]?,
  items: [Item],
  value_of: fn(Item) -> Value,
) -> Bool {
  values = ready else return true
  always_returns(value_of, items) and identical(values, items.map(value_of))
}
