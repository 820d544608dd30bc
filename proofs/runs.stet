// What the tables in runs.stet hold, and the lemmas about their rows.

part of runs

// Whether these are the tables of `values`.
pub spec fn Runs.are_of(self, values: [Value], join: fn(Value, Value) -> Value) -> Bool {
  are_edges(@edges, values, join)
    and are_rows(@spans, @blocks, u64(@blocks).bit_width(), values, join)
}

spec fn are_edges<Value: Copy + Owned>(
  edges: [Edges<Value>],
  values: [Value],
  join: fn(Value, Value) -> Value,
) -> Bool {
  values.size <= edges.size and every at in 0..values.size {
    start = at / block_size * block_size
    is_join(edges[at].head, values[start..at + 1], join)
      and is_join(edges[at].tail, values[at..min(start + block_size, values.size)], join)
  }
}

// Whether `span` is the join of the blocks `from..to`.
spec fn is_span<Value: Copy>(
  span: Value,
  values: [Value],
  from: Int,
  to: Int,
  join: fn(Value, Value) -> Value,
) -> Bool {
  end = min(to * block_size, values.size)
  0 <= from * block_size < end and is_join(span, values[from * block_size..end], join)
}

spec fn are_totals<Value: Copy>(
  totals: [Value],
  values: [Value],
  join: fn(Value, Value) -> Value,
) -> Bool {
  every block, total in totals { is_span(total, values, block, block + 1, join) }
}

// Where the pair of stretches that holds a block meets.
spec fn middle_of(block: Int, level: Int) -> Int {
  opaque

  if 0 <= block < 1 << 60 and 0 <= level < 58 { ((block >> level) | 1) << level } else { 0 }
}

// Whether these are the first entries of a level's row.
spec fn is_row<Value: Copy>(
  row: [Value],
  level: Int,
  values: [Value],
  join: fn(Value, Value) -> Value,
) -> Bool {
  every block, span in row {
    middle = middle_of(block, level)
    if middle * block_size < values.size {
      is_span(span, values, min(block, middle), max(middle, block + 1), join)
    }
  }
}

spec fn are_rows<Value: Copy>(
  spans: [Value],
  blocks: Size,
  levels: Int,
  values: [Value],
  join: fn(Value, Value) -> Value,
) -> Bool {
  decreases levels

  if levels <= 0 { return true }
  start = (levels - 1) * blocks
  start + blocks <= spans.size
    and is_row(spans[start..start + blocks], levels - 1, values, join)
    and are_rows(spans[..start], blocks, levels - 1, values, join)
}

proof fn find_row<Value: Copy>(
  spans: [Value],
  blocks: Size,
  levels: Int,
  level: Int,
  values: [Value],
  join: fn(Value, Value) -> Value,
) {
  require 0 <= level < levels
  decreases levels

  start = level * blocks
  claim if are_rows(spans, blocks, levels, values, join) {
    start + blocks <= spans.size and is_row(spans[start..start + blocks], level, values, join)
  }

  if level < levels - 1 and are_rows(spans, blocks, levels, values, join) {
    find_row(spans[..(levels - 1) * blocks], blocks, levels - 1, level, values, join)
  }
}

proof fn totals_are_row_zero<Value: Copy>(
  totals: [Value],
  values: [Value],
  join: fn(Value, Value) -> Value,
) {
  require totals.size <= 1 << 56
  claim if are_totals(totals, values, join) { is_row(totals, 0, values, join) }
}

proof fn middle_of_two(block: Size) { claim block <= middle_of(block, 0) <= block + 1 }

proof fn next_middle(middle: Int, level: Int) {
  require 0 <= level < 58, 0 <= middle <= 1 << 59, middle_of(middle, level) == middle

  stretch = 1 << level
  claim middle_of(middle + 2 * stretch, level) == middle + 2 * stretch
  claim every block in max(middle - stretch, 0)..middle + stretch {
    middle_of(block, level) == middle
  } by {
    same_middle(middle, block, level)
  }
}

proof fn same_middle(middle: Int, block: Int, level: Int) {
  require 0 <= level < 58,
    0 <= middle <= 1 << 59,
    middle_of(middle, level) == middle,
    0 <= block < 1 << 60
  require middle - (1 << level) <= block < middle + (1 << level)
  claim middle_of(block, level) == middle
}

proof fn join_two_spans<Value: Copy>(
  left: Value,
  right: Value,
  values: [Value],
  from: Int,
  middle: Int,
  to: Int,
  join: fn(Value, Value) -> Value,
) {
  claim if is_span(left, values, from, middle, join) and is_span(right, values, middle, to, join) {
    is_span(stepped(left, right, join), values, from, to, join)
  }

  join_runs(
    left,
    right,
    values,
    from * block_size,
    middle * block_size,
    min(to * block_size, values.size),
    join,
  )
}

// A run across several whole blocks is a tail, two spans and a head.
proof fn four_parts<Value: Copy + Owned>(
  tables: Runs<Value>,
  total: Value,
  values: [Value],
  from: Size,
  to: Size,
  level: Int,
  join: fn(Value, Value) -> Value,
) {
  first = from / block_size + 1
  last = (to - 1) / block_size - 1
  middle = middle_of(first, level)

  require to <= values.size, tables.fit(values.size), 0 <= level < u64(tables.blocks).bit_width()
  require first < middle <= last,
    middle == middle_of(last, level),
    level * tables.blocks + last < tables.spans.size

  tail = tables.edges[from].tail
  head = tables.edges[to - 1].head
  left = tables.spans[level * tables.blocks + first]
  right = tables.spans[level * tables.blocks + last]
  claim if is_associative(join) and tables.are_of(values, join) {
    identical(
      stepped(total, stepped(stepped(tail, left, join), stepped(right, head, join), join), join),
      folded(total, values[from..to], join),
    )
  }

  find_row(tables.spans, tables.blocks, u64(tables.blocks).bit_width(), level, values, join)
  join_runs(tail, left, values, from, first * block_size, middle * block_size, join)
  join_runs(right, head, values, middle * block_size, (last + 1) * block_size, to, join)
  join_runs(
    stepped(tail, left, join),
    stepped(right, head, join),
    values,
    from,
    middle * block_size,
    to,
    join,
  )
  folding.regroup(total, values[from..to], join)
}

// A run across one whole block is a tail, that block's total and a head.
proof fn three_parts<Value: Copy + Owned>(
  tables: Runs<Value>,
  total: Value,
  values: [Value],
  from: Size,
  to: Size,
  join: fn(Value, Value) -> Value,
) {
  block = from / block_size + 1

  require to <= values.size,
    tables.fit(values.size),
    block == (to - 1) / block_size - 1,
    block < tables.spans.size

  tail = tables.edges[from].tail
  head = tables.edges[to - 1].head
  claim if is_associative(join) and tables.are_of(values, join) {
    identical(
      stepped(stepped(total, tail, join), stepped(tables.spans[block], head, join), join),
      folded(total, values[from..to], join),
    )
  }

  find_row(tables.spans, tables.blocks, u64(tables.blocks).bit_width(), 0, values, join)
  middle_of_two(block)
  folding.join_three(
    total,
    tail,
    tables.spans[block],
    head,
    values,
    from,
    block * block_size,
    (block + 1) * block_size,
    to,
    join,
  )
}

// A run across no whole block is a tail and a head.
proof fn two_parts<Value: Copy + Owned>(
  tables: Runs<Value>,
  total: Value,
  values: [Value],
  from: Size,
  to: Size,
  join: fn(Value, Value) -> Value,
) {
  block = from / block_size + 1

  require to <= values.size, tables.fit(values.size), block == (to - 1) / block_size

  tail = tables.edges[from].tail
  head = tables.edges[to - 1].head
  claim if is_associative(join) and tables.are_of(values, join) {
    identical(
      stepped(total, stepped(tail, head, join), join),
      folded(total, values[from..to], join),
    )
  }

  join_runs(tail, head, values, from, block * block_size, to, join)
  folding.regroup(total, values[from..to], join)
}
