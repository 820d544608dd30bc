// Keeps the join of a list's values, in order, while some of them come and go.

// Node 1 is the root, and node n joins nodes 2n and 2n + 1. The second half of the nodes are the
// leaves, whose number is a power of two. A node is none if it has no value under it, since the
// caller's empty value needn't be neutral.
pub type JoinTree<Value: Copy + Owned> { pub readonly width: Int, nodes: List<Value?> }
  where width > 0 and nodes.size == 2 * width

// Makes a tree with room for `size` values, and none of them present.
internal fn JoinTree.new(size: Size) -> JoinTree<Value> {
  claim result.width >= size

  var width = 1
  while width < size { width *= 2 }
  JoinTree { width, nodes: List<Value?>.filled(2 * width, none) }
}

// Makes the values at some positions present.
internal fn JoinTree.put<Value: Copy + Owned, E>(
  edit self,
  values: [Value],
  positions: [Size],
  join: fn(Value, Value) -> Value fails E,
) fails E {
  require values.size <= @width, positions.all(at => at < values.size)

  for at in positions { @nodes[@width + at] = values[at] }
  @join_above(positions, join)
}

internal fn JoinTree.remove<Value: Copy + Owned, E>(
  edit self,
  positions: [Size],
  join: fn(Value, Value) -> Value fails E,
) fails E {
  require positions.all(at => at < @width)

  for at in positions { @nodes[@width + at] = none }
  @join_above(positions, join)
}

// Joins the nodes above some leaves again. If their positions are in order, each node is only
// joined once. It goes up a level at a time, so that the processor can fetch many distant nodes at
// once.
fn JoinTree.join_above<Value: Copy + Owned, E>(
  edit self,
  positions: [Size],
  join: fn(Value, Value) -> Value fails E,
) fails E {
  require positions.all(at => at < @width)

  var changed = positions.map(at => @width + at), level_size = @width
  while level_size > 1 {
    invariant changed.all(below => 0 <= below < 2 * @width)

    var previous: Int? = none
    for k in 0..changed.size {
      invariant changed.all(below => 0 <= below < 2 * @width)

      node = changed[k] / 2
      if previous != node {
        @nodes[node] = joined(@nodes[2 * node], @nodes[2 * node + 1], join)
      }

      (changed[k], previous) = (node, node)
    }

    level_size = level_size.ceil_div(2)
  }
}

inline fn joined<Value: Copy + Owned, E>(
  left: Value?,
  right: Value?,
  join: fn(Value, Value) -> Value fails E,
) -> Value? fails E {
  first = left else return right
  second = right else return left
  join(first, second)
}

// The join of `empty` and the values that are present.
internal fn JoinTree.total<Value: Copy + Owned, E>(
  self,
  empty: Value,
  join: fn(Value, Value) -> Value fails E,
) -> Value fails E {
  if @nodes[1] is some(root) { join(empty, root) } else { empty }
}
