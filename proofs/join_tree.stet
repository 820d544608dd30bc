// What the nodes in join_tree.stet hold, and why the root is the join of the leaves.

part of join_tree

spec fn is_power_of_two(number: Int) -> Bool {
  number == 1 or (number > 1 and number % 2 == 0 and is_power_of_two(number / 2))
}

// Whether a node is the join of its two children.
spec fn is_parent<Value: Copy>(
  nodes: [Value?],
  node: Int,
  join: fn(Value, Value) -> Value,
) -> Bool {
  require 0 <= node < nodes.size / 2

  first = nodes[2 * node] else return identical(nodes[node], nodes[2 * node + 1])
  second = nodes[2 * node + 1] else return identical(nodes[node], nodes[2 * node])
  nodes[node] is some(value) and identical(value, stepped(first, second, join))
}

// Whether each node is the join of its children, unless one of them has changed.
spec fn are_joined<Value: Copy>(
  nodes: [Value?],
  changed: [Int],
  join: fn(Value, Value) -> Value,
) -> Bool {
  every node in 1..nodes.size / 2 {
    changed.has(2 * node) or changed.has(2 * node + 1) or is_parent(nodes, node, join)
  }
}

proof fn level_folds_like_root<Value: Copy>(
  nodes: [Value?],
  width: Int,
  empty: Value,
  join: fn(Value, Value) -> Value,
) {
  require is_power_of_two(width), 0 < 2 * width <= nodes.size
  decreases width
  claim if is_associative(join) and are_joined(nodes, [], join) {
    identical(folded(empty, values_in(nodes[width..2 * width]), join), onto(empty, nodes[1], join))
  }

  if width > 1 {
    level_folds_like_root(nodes, width / 2, empty, join)
    children_fold_like_parents(nodes, width / 2, width, empty, join)
  }
}

proof fn children_fold_like_parents<Value: Copy>(
  nodes: [Value?],
  from: Int,
  to: Int,
  empty: Value,
  join: fn(Value, Value) -> Value,
) {
  require 1 <= from <= to, 2 * to <= nodes.size
  decreases to
  claim if is_associative(join) and are_joined(nodes, [], join) {
    identical(
      folded(empty, values_in(nodes[2 * from..2 * to]), join),
      folded(empty, values_in(nodes[from..to]), join),
    )
  }

  last = to - 1
  if from <= last {
    children_fold_like_parents(nodes, from, last, empty, join)

    // This is why the claim holds: two children can be joined first, and then onto the total.
    if nodes[2 * last] is some(first) and nodes[2 * last + 1] is some(second) {
      folding.associate(folded(empty, values_in(nodes[from..last]), join), first, second, join)
    }
  }
}

spec fn onto<Value: Copy>(total: Value, node: Value?, join: fn(Value, Value) -> Value) -> Value {
  if node is some(value) { stepped(total, value, join) } else { total }
}
