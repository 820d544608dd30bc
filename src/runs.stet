// Tables that give the join of any long run of some values in four steps.

const block_bits = 5
const block_size = 1 << block_bits

// The values are cut into blocks. A long run is the tail of one block, then some whole blocks, and
// then the head of another.
//
// `spans` has a row for each level, with an entry for each block. Row 0 has the blocks' totals. Row
// n pairs off the stretches of 2^n blocks, and an entry joins the blocks from its own to the place
// where its pair meets. So any series of whole blocks is one entry, or two from the same row.
pub type Runs<Value: Copy + Owned> { blocks: Size, edges: List<Edges<Value>>, spans: List<Value> }

// The join from the start of a block through some value, and from that value to the block's end.
type Edges<Value: Copy + Owned> { head: Value, tail: Value }

pub fn Runs.new() -> Runs<Value> { Runs { blocks: 0, edges: [], spans: [] } }

// Makes these the tables of `values`, in the memory that they already have. New entries start
// as `filler`, which is never joined.
pub fn Runs.rebuild<Value: Copy + Owned, E>(
  edit self,
  values: [Value],
  filler: Value,
  join: fn(Value, Value) -> Value fails E,
) fails E {
  blocks = values.size.ceil_div(block_size)
  levels = u64(blocks).bit_width()
  @blocks = blocks
  @edges.grow_to(values.size, Edges { head: filler, tail: filler })
  @spans.grow_to(blocks * levels, filler)
  for block in 0..blocks {
    (from, to) = (block * block_size, min((block + 1) * block_size, values.size))
    join_edges(edit @edges[from..to], values[from..to], join)
    @spans[block] = @edges[from].tail
  }

  for level in 1..levels {
    @spans.edit_split(level * blocks, (edit below, edit rest) => {
      join_spans(edit rest[..blocks], below[..blocks], 1 << level, join)
    })
  }
}

inline fn join_edges<Value: Copy + Owned, E>(
  edit edges: [Edges<Value>],
  block: [Value],
  join: fn(Value, Value) -> Value fails E,
) fails E {
  require edges.size == block.size, block.size > 0

  last = block.size - 1
  var head = copy block[0], tail = copy block[last]
  for step in 0..last {
    edges[step].head = replace(edit head, join(head, block[step + 1]))
    edges[last - step].tail = replace(edit tail, join(block[last - step - 1], tail))
  }

  edges[last].head = head
  edges[0].tail = tail
}

// Fills in a row of spans. A last stretch with no partner is skipped, as no run needs its entries.
fn join_spans<Value: Copy + Owned, E>(
  edit row: [Value],
  totals: [Value],
  stretch: Size,
  join: fn(Value, Value) -> Value fails E,
) fails E {
  require row.size == totals.size, stretch > 0

  var middle = stretch
  while middle < totals.size {
    var left = copy totals[middle - 1]
    for block in reverse middle - stretch..middle - 1 {
      row[block + 1] = replace(edit left, join(totals[block], left))
    }

    row[middle - stretch] = left
    end = min(middle + stretch, totals.size)
    var right = copy totals[middle]
    for block in middle + 1..end {
      row[block - 1] = replace(edit right, join(right, totals[block]))
    }

    row[end - 1] = right
    middle += 2 * stretch
  }
}

// Joins `values[from..to]` onto `total`, where `values` are those that the tables were built from.
// It only uses joins that lie wholly inside that run, so no value outside it has any influence.
pub inline fn Runs.join_onto<Value: Copy + Owned, E>(
  self,
  edit total: Value,
  values: [Value],
  from: Size,
  to: Size,
  join: fn(Value, Value) -> Value fails E,
) fails E {
  // These are the blocks strictly between those that hold the run's two ends.
  (first, last) = ((from >> block_bits) + 1, ((to - 1) >> block_bits) - 1)
  if first < last {
    row = (u64(first ^ last).bit_width() - 1) * @blocks
    before = join(@edges[from].tail, @spans[row + first])
    total = join(total, join(before, join(@spans[row + last], @edges[to - 1].head)))
  } else if first == last {
    total = join(join(total, @edges[from].tail), join(@spans[first], @edges[to - 1].head))
  } else if first == last + 1 {
    total = join(total, join(@edges[from].tail, @edges[to - 1].head))
  } else {
    for at in from..to { total = join(total, values[at]) }
  }
}
