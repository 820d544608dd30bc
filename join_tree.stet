// Keeps the join of a list's values, in order, while some of them come and go.

// Node 1 is the root, and node n joins nodes 2n and 2n + 1. The second half of the nodes are the
// leaves, whose number is a power of two. A node is none if it has no value under it, since the
// caller's empty value needn't be neutral.
pub type JoinTree<Value: Copy + Owned> { pub readonly width: Size, nodes: List<Value?> }
  where width > 0 and nodes.size == 2 * width

// Makes a tree with room for `size` values, and none of them present.
internal fn JoinTree.new(size: Size) -> JoinTree<Value> {
  claim result.width >= size

  var width = 1
  while width < size { width *= 2 }
  JoinTree { width, nodes: List<Value?>.filled(2 * width, none) }
}

// Changes the leaves at some positions. If those are in order, a node above several of them is only
// joined once.
internal fn JoinTree.set<Value: Copy + Owned, E>(
  edit self,
  positions: [Size],
  leaf_at: fn(Size) -> Value?,
  join: fn(Value, Value) -> Value fails E,
) fails E {
  require positions.all(at => at < @width)

  for at in positions { @nodes[@width + at] = leaf_at(at) }

  // It goes up a level at a time, so that the processor can fetch many distant nodes at once.
  var changed = positions.map(at => @width + at), level_size = @width
  while level_size > 1 {
    level_size /= 2
    for edit node in changed { node /= 2 }
    changed.dedup()
    for node in changed {
      @nodes[node] = joined(@nodes[2 * node], @nodes[2 * node + 1], join)
    }
  }
}

inline fn joined<Value: Copy + Owned, E>(
  left: Value?,
  right: Value?,
  join: fn(Value, Value) -> Value fails E,
) -> Value? fails E {
  first = left else return right
  second = right else return left
  join(first, second)
}

// The join of `empty` and the values that are present.
internal fn JoinTree.total<Value: Copy + Owned, E>(
  self,
  empty: Value,
  join: fn(Value, Value) -> Value fails E,
) -> Value fails E {
  if @nodes[1] is some(root) { join(empty, root) } else { empty }
}
