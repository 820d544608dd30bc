// Tables that give the join of any long run of some values in four steps.

part proofs/runs

import ./folding { folded, is_associative, is_join, join_runs, stepped }

const block_bits = 5
const block_size = 1 << block_bits

// The values are cut into blocks. A long run is the tail of one block, then some whole blocks, and
// then the head of another.
//
// `spans` has a row for each level, with an entry for each block. Row 0 has the blocks' totals. Row
// n pairs off the stretches of 2^n blocks, and an entry joins the blocks from its own to the place
// where its pair meets. So any series of whole blocks is one entry, or two from the same row.
pub type Runs<Value: Copy + Owned> { blocks: Size, edges: List<Edges<Value>>, spans: List<Value> }

// The join from the start of a block through some value, and from that value to the block's end.
type Edges<Value: Copy + Owned> { head: Value, tail: Value }

internal fn Runs.new() -> Runs<Value> { Runs { blocks: 0, edges: [], spans: [] } }

// Whether the tables have room for this many values.
internal fn Runs.fit(self, size: Size) -> Bool {
  @blocks == size.ceil_div(block_size)
    and @blocks <= @spans.size
    and size <= @edges.size
    and @blocks * u64(@blocks).bit_width() <= @spans.size
}

// There's a row for each bit of the number of blocks.
fn spans_size(blocks: Size) -> Int {
  claim result >= blocks
  claim result == blocks * u64(blocks).bit_width()

  blocks * u64(blocks).bit_width()
}

// Where a level's row is in `spans`. The one guard here stands in for those on its entries.
inline fn Runs.row_start(self, level: Int) -> Size {
  proved require level >= 0, (level + 1) * @blocks <= @spans.size
  claim result + @blocks <= @spans.size
  claim result == level * @blocks

  start = level * @blocks
  if 0 <= start and start + @blocks <= @spans.size { start } else { never }
}

// Makes these the tables of `values`, in the memory that they already have.
internal fn Runs.rebuild<Value: Copy + Owned, E>(
  edit self,
  values: [Value],
  join: fn(Value, Value) -> Value fails E,
) fails E {
  claim if succeeds { @fit(values.size) }
  claim if succeeds { @are_of(values, join) }

  blocks = values.size.ceil_div(block_size)
  levels = u64(blocks).bit_width()
  @blocks = blocks
  @make_room(values, spans_size(blocks))
  for block in 0..blocks {
    invariant are_edges(@edges, values[..min(block * block_size, values.size)], join)
    invariant are_totals(@spans[..block], values, join)

    (from, to) = (block * block_size, min((block + 1) * block_size, values.size))
    join_edges(edit @edges[from..to], values[from..to], join)
    @spans[block] = @edges[from].tail
  }

  proof totals_are_row_zero(@spans[..blocks], values, join)
  for level in 1..levels {
    invariant are_totals(@spans[..blocks], values, join)
    invariant are_rows(@spans, blocks, level, values, join)

    @spans.edit_split(@row_start(level), (edit below, edit rest) => {
      join_spans(edit rest[..blocks], below[..blocks], level, join, values)
    })
  }
}

// A new entry is replaced before it's read. Until then it has one of the values, which are taken in
// turn, since any one of them could be too large to copy many times.
fn Runs.make_room(edit self, values: [Value], spans: Int) {
  claim @blocks == old @blocks and @edges.size >= values.size
  claim values.is_empty() or @spans.size >= spans

  if values.is_empty() { return }
  @edges.reserve_exact(max(values.size, @edges.size) - @edges.size)
  @spans.reserve_exact(max(spans, @spans.size) - @spans.size)
  for at in @edges.size..values.size { @edges.push(Edges { head: values[at], tail: values[at] }) }
  for entry in @spans.size..spans { @spans.push(values[entry % values.size]) }
}

inline fn join_edges<Value: Copy + Owned, E>(
  edit edges: [Edges<Value>],
  block: [Value],
  join: fn(Value, Value) -> Value fails E,
) fails E {
  require edges.size == block.size, block.size > 0
  claim if succeeds {
    every at, own in edges {
      is_join(own.head, block[..at + 1], join) and is_join(own.tail, block[at..], join)
    }
  }

  last = block.size - 1
  var head = copy block[0], tail = copy block[last]
  for step in 0..last {
    invariant is_join(head, block[..step + 1], join) and is_join(tail, block[last - step..], join)
    invariant every at in 0..step { is_join(edges[at].head, block[..at + 1], join) }
    invariant every at in block.size - step..block.size {
      is_join(edges[at].tail, block[at..], join)
    }

    proof join_runs(
      block[last - step - 1],
      tail,
      block,
      last - step - 1,
      last - step,
      block.size,
      join,
    )
    edges[step].head = replace(edit head, join(head, block[step + 1]))
    edges[last - step].tail = replace(edit tail, join(block[last - step - 1], tail))
  }

  edges[last].head = head
  edges[0].tail = tail
}

// Fills in a row of spans. A last stretch with no partner is skipped, as no run needs its entries.
// Here and in its helpers, `values` is only for the proof.
fn join_spans<Value: Copy + Owned, E>(
  edit row: [Value],
  totals: [Value],
  level: Int,
  join: fn(Value, Value) -> Value fails E,
  values: [Value],
) fails E {
  require row.size == totals.size, 0 <= level < 58
  spec has_totals = are_totals(totals, values, join) and values.size <= totals.size * block_size
  claim if succeeds and has_totals { is_row(row, level, values, join) }

  stretch = 1 << level
  var middle = stretch
  while middle < totals.size {
    invariant stretch <= middle and middle_of(middle, level) == middle
    invariant if has_totals {
      is_row(row[..min(middle - stretch, row.size)], level, values, join)
    }

    (start, end) = (middle - stretch, min(middle + stretch, totals.size))
    join_leftward(edit row[start..middle], totals, start, join, values)
    join_rightward(edit row[middle..end], totals, middle, join, values)
    proof next_middle(middle, level)
    middle += 2 * stretch
  }

  proof next_middle(middle, level)
}

// Joins each block of the stretch that begins at `start` with those after it.
inline fn join_leftward<Value: Copy + Owned, E>(
  edit stretch: [Value],
  totals: [Value],
  start: Size,
  join: fn(Value, Value) -> Value fails E,
  values: [Value],
) fails E {
  require 0 < stretch.size <= totals.size - start
  spec end = start + (old stretch).size
  claim if succeeds and are_totals(totals, values, join) {
    every k, span in stretch { is_span(span, values, start + k, end, join) }
  }

  var left = copy totals[start + stretch.size - 1]
  for k in reverse 0..stretch.size - 1 {
    invariant if are_totals(totals, values, join) {
      is_span(left, values, start + k, end, join) and every done in k + 1..stretch.size {
        is_span(stretch[done], values, start + done, end, join)
      }
    }

    proof join_two_spans(totals[start + k], left, values, start + k, start + k + 1, end, join)
    stretch[k + 1] = replace(edit left, join(totals[start + k], left))
  }

  stretch[0] = left
}

// Joins each block of the stretch that begins at `start` with those before it.
inline fn join_rightward<Value: Copy + Owned, E>(
  edit stretch: [Value],
  totals: [Value],
  start: Size,
  join: fn(Value, Value) -> Value fails E,
  values: [Value],
) fails E {
  require 0 < stretch.size <= totals.size - start
  claim if succeeds and are_totals(totals, values, join) {
    every k, span in stretch { is_span(span, values, start, start + k + 1, join) }
  }

  var right = copy totals[start]
  for k in 1..stretch.size {
    invariant if are_totals(totals, values, join) {
      is_span(right, values, start, start + k, join) and every done in 0..k - 1 {
        is_span(stretch[done], values, start, start + done + 1, join)
      }
    }

    proof join_two_spans(right, totals[start + k], values, start, start + k, start + k + 1, join)
    stretch[k - 1] = replace(edit right, join(right, totals[start + k]))
  }

  stretch[stretch.size - 1] = right
}

// The level at which two blocks are in one pair of stretches, on either side of its middle.
inline fn level_between(first: Size, last: Size) -> Int {
  require first < last
  claim 0 <= result < 58
  claim 1 << result <= last
  claim first < middle_of(first, result) <= last
    and middle_of(first, result) == middle_of(last, result)

  u64(first ^ last).bit_width() - 1
}

// Joins `values[from..to]` onto a total, where `values` are those that the tables were built from.
// It only uses joins that lie wholly inside that run, so no value outside it has any influence.
internal inline fn Runs.join_onto<Value: Copy + Owned, E>(
  self,
  edit total: Value?,
  values: [Value],
  from: Size,
  to: Size,
  empty: Value,
  join: fn(Value, Value) -> Value fails E,
) fails E {
  require @fit(values.size), to <= values.size
  spec was_right = is_associative(join) and @are_of(values, join)
  claim if succeeds and was_right {
    identical(total else empty, folded((old total) else empty, values[min(from, to)..to], join))
  }

  // These are the blocks strictly between those that hold the run's two ends.
  (first, last) = ((from >> block_bits) + 1, ((to - 1) >> block_bits) - 1)
  if first < last {
    level = level_between(first, last)
    proof four_parts(self, total else empty, values, from, to, level, join)
    row = @row_start(level)
    before = join(@edges[from].tail, @spans[row + first])
    total = join(total else empty, join(before, join(@spans[row + last], @edges[to - 1].head)))
  } else if first == last {
    proof three_parts(self, total else empty, values, from, to, join)
    total =
      join(join(total else empty, @edges[from].tail), join(@spans[first], @edges[to - 1].head))
  } else if first == last + 1 {
    proof two_parts(self, total else empty, values, from, to, join)
    total = join(total else empty, join(@edges[from].tail, @edges[to - 1].head))
  } else {
    for at in from..to {
      invariant if was_right {
        identical(
          total else empty,
          folded((old total) else empty, values[min(from, to)..min(at, to)], join),
        )
      }

      total = join(total else empty, values[at])
    }
  }
}
