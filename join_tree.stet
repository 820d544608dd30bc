// Keeps the join of a list's values, in order, while some of them come and go.

part proofs/join_tree

import ./folding { folded, is_associative, stepped }

// Node 1 is the root, and node n joins nodes 2n and 2n + 1. The second half of the nodes are the
// leaves, whose number is a power of two. A node is none if it has no value under it, since the
// caller's empty value needn't be neutral.
pub type JoinTree<Value: Copy + Owned> { pub readonly width: Int, nodes: List<Value?> }
  where width > 0 and nodes.size == 2 * width
  claim is_power_of_two(@width)

// Makes a tree with room for `size` values, and none of them present.
internal fn JoinTree.new(size: Size) -> JoinTree<Value> {
  claim result.width >= size
  claim result.is_empty()

  var width = 1
  while width < size {
    invariant is_power_of_two(width)

    width *= 2
  }

  JoinTree { width, nodes: List<Value?>.filled(2 * width, none) }
}

// Makes the values at some positions present.
internal fn JoinTree.put<Value: Copy + Owned, E>(
  edit self,
  values: [Value],
  positions: [Size],
  join: fn(Value, Value) -> Value fails E,
) fails E {
  require values.size <= @width, positions.all(at => at < values.size)
  claim if succeeds and (old self).is_joined(join) { @is_joined(join) }
  claim if succeeds {
    every at, leaf in @leaves() {
      if positions.has(at) {
        leaf is some(value) and identical(value, values[at])
      } else {
        identical(leaf, (old self).leaves()[at])
      }
    }
  }

  for at in positions { @nodes[@width + at] = values[at] }
  @join_above(positions, join)
}

internal fn JoinTree.remove<Value: Copy + Owned, E>(
  edit self,
  positions: [Size],
  join: fn(Value, Value) -> Value fails E,
) fails E {
  require positions.all(at => at < @width)
  claim if succeeds and (old self).is_joined(join) { @is_joined(join) }
  claim if succeeds {
    every at, leaf in @leaves() {
      if positions.has(at) { leaf is none } else { identical(leaf, (old self).leaves()[at]) }
    }
  }

  for at in positions { @nodes[@width + at] = none }
  @join_above(positions, join)
}

// Joins the nodes above some leaves again. If their positions are in order, each node is only
// joined once. It goes up a level at a time, so that the processor can fetch many distant nodes at
// once.
fn JoinTree.join_above<Value: Copy + Owned, E>(
  edit self,
  positions: [Size],
  join: fn(Value, Value) -> Value fails E,
) fails E {
  require positions.all(at => at < @width)
  spec was_right = are_joined(old @nodes, positions.map(at => (old @width) + at), join)
  claim if succeeds { identical(@leaves(), (old self).leaves()) }
  claim if succeeds and was_right { @is_joined(join) }

  var changed = positions.map(at => @width + at), level_size = @width
  while level_size > 1 {
    invariant changed.all(node => 0 <= node < @nodes.size)
    invariant every node in changed { node < 2 * level_size }
    invariant identical(@nodes[@width..], (old self).leaves())
    invariant if was_right { are_joined(@nodes, changed, join) }

    join_parents(edit @nodes, edit changed, join)
    level_size = level_size.ceil_div(2)
  }
}

// Joins the parents of the changed nodes, which then take their places in `changed`.
inline fn join_parents<Value: Copy + Owned, E>(
  edit nodes: [Value?],
  edit changed: [Int],
  join: fn(Value, Value) -> Value fails E,
) fails E {
  require nodes.size % 2 == 0, changed.all(node => 0 <= node < nodes.size)
  spec was_right = are_joined(old nodes, old changed, join)
  claim if succeeds { changed.all(node => 0 <= node < nodes.size) }
  claim if succeeds {
    every k, node in changed { node == (old changed)[k] / 2 }
  }

  claim if succeeds {
    identical(nodes[nodes.size / 2..], (old nodes)[nodes.size / 2..])
  }

  claim if succeeds and was_right { are_joined(nodes, changed, join) }

  for k in 0..changed.size {
    invariant changed.all(node => 0 <= node < nodes.size)
    invariant every at, node in changed {
      node == if at < k { (old changed)[at] / 2 } else { (old changed)[at] }
    }

    invariant identical(nodes[nodes.size / 2..], (old nodes)[nodes.size / 2..])
    invariant k == 0 or changed[k - 1] == 0 or is_parent(nodes, changed[k - 1], join)
    invariant if was_right { are_joined(nodes, changed, join) }

    parent = changed[k] / 2
    changed[k] = parent
    if k == 0 or changed[k - 1] != parent {
      nodes[parent] = joined(nodes[2 * parent], nodes[2 * parent + 1], join)
    }
  }
}

inline fn joined<Value: Copy + Owned, E>(
  left: Value?,
  right: Value?,
  join: fn(Value, Value) -> Value fails E,
) -> Value? fails E {
  first = left else return right
  second = right else return left
  join(first, second)
}

// The join of `empty` and the values that are present.
internal fn JoinTree.total<Value: Copy + Owned, E>(
  self,
  empty: Value,
  join: fn(Value, Value) -> Value fails E,
) -> Value fails E {
  claim if succeeds and is_associative(join) and @is_joined(join) {
    identical(result, folded(empty, values_in(@leaves()), join))
  }

  proof level_folds_like_root(@nodes, @width, empty, join)
  if @nodes[1] is some(root) { join(empty, root) } else { empty }
}

// The claims are written in terms of these definitions, which are never compiled.

pub spec fn JoinTree.leaves(self) -> [Value?] { @nodes[@width..] }

pub spec fn JoinTree.is_empty(self) -> Bool {
  every node in @nodes { node is none }
}

pub spec fn JoinTree.is_joined(self, join: fn(Value, Value) -> Value) -> Bool {
  are_joined(@nodes, [], join)
}

pub spec fn values_in<Value: Copy>(nodes: [Value?]) -> [Value] {
  if nodes.size == 0 { return [] }
  before = values_in(nodes[..nodes.size - 1])
  if nodes[nodes.size - 1] is some(value) { before + [value] } else { before }
}
