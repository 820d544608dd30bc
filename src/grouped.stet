// Puts together the items that each group leaves. Each item is in just one group, which makes this
// cheaper than it is for sets.

import ./sets { Sets }

const block_size = 32
const max_chunk_size = 512 * block_size

// Returns the join of all the items' values, and the join without each of `count` groups. `numbers`
// has each item's group. It goes through the items once, and at each one it brings just that item's
// group up to date, by joining on the run of values since the group's last item.
pub fn combine<Item, Value: Copy + Owned, E>(
  items: [Item],
  numbers: [u16],
  count: Size,
  value_of: fn(Item) -> Value fails E,
  empty: Value,
  join: fn(Value, Value) -> Value fails E,
) -> (Value, List<Value>) fails E {
  require numbers.size == items.size, count <= 1 << 16

  // A chunk of b blocks costs b * b / 2 joins for its middles, and two for each group at its end.
  // This size balances the two. It has a floor, since joining onto a long Text is slow.
  chunk_size = (4 * max(count, 256)).isqrt() * block_size

  // The overall answer is that of an extra group with no items.
  var sweep = Sweep {
    totals: List.filled(count + 1, empty),
    nexts: List.filled(count + 1, u16(0)),
    tails: List.filled(min(chunk_size, items.size), empty),
    middles: [],
  }

  var start: Size = 0
  for chunk in numbers.chunks(chunk_size) {
    sweep.join_chunk(items[start..], chunk, value_of, empty, join)
    start += chunk.size
  }

  overall = sweep.totals.remove(count)
  (overall, sweep.totals)
}

// A chunk is cut into blocks, and a block's last value is its pivot. A run that began in an earlier
// block has three parts: a tail, which stops before that block's pivot, a middle, which goes from
// the pivot to the current block, and a head within the current block. No part is ever empty, so
// joining them takes no branches. Positions here count from the start of the chunk.
type Sweep<Value: Copy + Owned> {
  totals: List<Value>,  // For each group, the join of what it keeps before its position in `nexts`.
  nexts: List<u16>,
  tails: List<Value>,    // One for each position.
  middles: List<Value>,  // One for each earlier block.
}

// `items` goes on past the chunk, so that those after it can be fetched ahead of time.
simd fn Sweep.join_chunk<Value: Copy + Owned, Item, E>(
  edit self,
  items: [Item],
  numbers: [u16],
  value_of: fn(Item) -> Value fails E,
  empty: Value,
  join: fn(Value, Value) -> Value fails E,
) fails E {
  require 0 < numbers.size <= min(items.size, max_chunk_size)

  size = numbers.size
  var values = List.filled(min(block_size, size), empty)
  @nexts[numbers[0]] = 1
  for start in 0..size by block_size {
    end = min(start + block_size, size)
    edit block = values[..end - start]
    for k, item in items[start..end] {
      items.prefetch(start + k + 2 * block_size)
      block[k] = value_of(item)
    }

    pivot = block.size - 1
    join_tails(edit @tails[start..start + pivot], block[..pivot], join)
    whole = @join_block(block, u16(start), numbers[start + 1..min(end + 1, size)], join)
    for edit middle in @middles { middle = join(middle, whole) }
    @middles.push(block[pivot])

    // A run that began at the pivot would have no tail, so its group takes the pivot now.
    if pivot > 0 and @nexts[numbers[end - 2]] == end - 1 {
      number = numbers[end - 2]
      @totals[number] = join(@totals[number], block[pivot])
      @nexts[number] += 1
    }
  }

  for number, edit total in @totals {
    from = replace(edit @nexts[number], 0)
    if from < size - 1 { total = join(total, @tails[from]) }
    if from < size { total = join(total, @middles[from / block_size]) }
  }

  @middles.clear()
}

inline fn join_tails<Value: Copy + Owned, E>(
  edit tails: [Value],
  values: [Value],
  join: fn(Value, Value) -> Value fails E,
) fails E {
  require tails.size == values.size

  if values.is_empty() { return }
  var tail = copy values[values.size - 1]
  for k in reverse 0..values.size - 1 { tails[k + 1] = replace(edit tail, join(values[k], tail)) }
  tails[0] = tail
}

// Joins on each run that ends in the block, and returns the join of the whole block. The run that
// ends with `block[k]` is for the group `followers[k]`, which has the item after it.
inline fn Sweep.join_block<Value: Copy + Owned, E>(
  edit self,
  block: [Value],
  start: u16,
  followers: [u16],
  join: fn(Value, Value) -> Value fails E,
) -> Value fails E {
  require 0 < block.size <= block_size, followers.size <= block.size, start < max_chunk_size
  require @nexts.size == @totals.size, start <= @tails.size, @middles.size * block_size == start

  var head = copy block[0]
  for k, number in followers {
    edit total = @totals[number]
    from = replace(edit @nexts[number], start + u16(k) + 2)
    if from < start {
      total = join(join(total, @tails[from]), join(@middles[from / block_size], head))
    } else {
      for kept in Int(from - start)..=k { total = join(total, block[kept]) }
    }

    if k + 1 < block.size { head = join(head, block[k + 1]) }
  }

  head
}

// Returns the answer without each group, by repeated halving. Each half goes on from its own copy
// of the state, which gets the other half's items.
//
// Fetching an item often costs more than adding it. So a right half's state waits while the left
// half is worked through, and gets that half's items as they're fetched for it.
pub fn fold_any_order<Item, State: Copy, Answer: Copy + Owned, E>(
  items: [Item],
  members: Sets,
  empty: State,
  add: fn(edit State, Item) fails E,
  answer_of: fn(take State) -> Answer fails E,
) -> List<Answer> fails E {
  // The last state is for the groups from the next unanswered one to the last end, the one before
  // it is for those from there to the end before that, and so on.
  var states: List<State> = [empty], ends: List<Int> = [members.count()], without = List<Answer>()
  without.reserve_exact(members.count())
  while without.size < members.count() {
    (first, oldest) = (without.size, states.size - 1)
    var end = ends.remove(ends.size - 1)
    while end - first > 1 {
      middle = cut(members.starts, first, end)
      right = copy states[states.size - 1]
      add_to_each(edit states[oldest..], items, members, middle, end, add)
      states.insert(states.size - 1, right)
      ends.push(end)
      end = middle
    }

    without.push(answer_of(states.remove(states.size - 1)))
    add_to_each(edit states[oldest..], items, members, first, end, add)
  }

  without
}

// About this many scattered items stay in the processor's cache.
const cached_items = 8192

// Where to cut the groups `from..to`. It goes by their items, so that a large group is added fewer
// times than a small one. The right side's items get fetched again, so unless they'll still be in
// the cache, that side gets only a quarter of them.
fn cut(starts: [Int], from: Int, to: Int) -> Int {
  require to - from > 1
  claim from < result < to

  size = starts[to] - starts[from]
  ideal = starts[to] - if size > cached_items { size / 4 } else { size / 2 }
  above = from + 1 + starts[from + 1..to - 1].partition_point(start => start < ideal)
  is_below_nearer = above > from + 1 and ideal - starts[above - 1] < starts[above] - ideal
  if is_below_nearer { above - 1 } else { above }
}

const batch_size = 64

// Adds the items of the groups `from..to` to each state. It takes three states at a time, so that
// small ones stay in registers and their steps overlap.
simd fn add_to_each<Item, State: Copy, E>(
  edit states: [State],
  items: [Item],
  members: Sets,
  from: Int,
  to: Int,
  add: fn(edit State, Item) fails E,
) fails E {
  end = members.starts[to]
  for slot in members.starts[from]..end by batch_size {
    next = min(slot + batch_size, end)
    for k in 0..states.size by 3 {
      match states.size - k {
        1 => {
          edit a = states[k]
          members.each_item(items, slot, next, item => add(edit a, item))
        }
        2 => states.edit_two(k, k + 1, (edit a, edit b) => {
          members.each_item(items, slot, next, item => {
            add(edit a, item)
            add(edit b, item)
          })
        })
        else => states.edit_three(k, k + 1, k + 2, (edit a, edit b, edit c) => {
          members.each_item(items, slot, next, item => {
            add(edit a, item)
            add(edit b, item)
            add(edit c, item)
          })
        })
      }
    }
  }
}
