// The shape of a segment tree over y. Each of its leaves is a band between two heights in a sorted
// list of limits. Node k's parent is k / 2.

// This counts the bands below and above all the limits.
pub fn band_count(limits: [Int]) -> Int { limits.size + 1 }

pub spec fn is_increasing(limits: [Int]) -> Bool {
  every j in 0..limits.size {
    every i in 0..j { limits[i] < limits[j] }
  }
}

pub spec fn leaf_of(limits: [Int], y: Int) -> Int {
  opaque

  claim limits.size + 1 <= result < 2 * (limits.size + 1)

  limits.size + 1 + limits.count(limit => limit <= y)
}

pub fn leaf_at(limits: [Int], y: Int) -> Int {
  proved require is_increasing(limits)

  claim result == leaf_of(limits, y)

  below = limits.partition_point(limit => limit <= y)
  prove limits[..below].count(limit => limit <= y) == below
  band_count(limits) + below
}

// A range of heights that starts and ends at limits is a range of leaves.
pub proof fn leaves_keep_order(limits: [Int], low: Int, high: Int, y: Int) {
  require limits.has(low), limits.has(high + 1)

  claim (low <= y <= high) == (leaf_of(limits, low) <= leaf_of(limits, y) <= leaf_of(limits, high))
}

// Whether the node is the leaf, or one of its ancestors.
pub spec fn is_over(node: Int, leaf: Int) -> Bool {
  decreases leaf
  claim if result { 0 < node <= leaf }

  leaf > 0 and (node == leaf or is_over(node, leaf / 2))
}

proof fn is_over_by_child(node: Int, leaf: Int) {
  require node > 0
  decreases leaf

  claim is_over(node, leaf)
    == (node == leaf or is_over(2 * node, leaf) or is_over(2 * node + 1, leaf))

  if leaf > 0 { is_over_by_child(node, leaf / 2) }
}

pub proof fn parent_is_over(node: Int, leaf: Int) {
  require is_over(node, leaf)

  claim node == 1 or is_over(node / 2, leaf)
}

spec fn is_under_any(leaf: Int, low: Int, high: Int) -> Bool {
  any node in low..high { is_over(node, leaf) }
}

// Replaces `nodes` with some that between them have exactly the leaves from `first` to `last`.
pub fn find_nodes_over(edit nodes: List<Int>, first: Int, last: Int, bands: Int) {
  proved require 0 < bands <= first <= last < 2 * bands <= 1 << 50

  claim never panics
  claim terminates
  claim every node in nodes { 0 < node < 2 * bands }
  claim every leaf in bands..2 * bands {
    (first <= leaf <= last) == any node in nodes { is_over(node, leaf) }
  }

  nodes.clear()
  var low = first, high = last + 1
  while low < high {
    invariant every leaf in bands..2 * bands {
      (first <= leaf <= last)
        == (is_under_any(leaf, low, high) or any node in nodes { is_over(node, leaf) })
    }

    decreases high

    prove every leaf in bands..2 * bands {
      is_under_any(leaf, low, high)
        == ((low % 2 == 1 and is_over(low, leaf))
          or (high % 2 == 1 and is_over(high - 1, leaf))
          or is_under_any(leaf, (low + 1) / 2, high / 2))
    } by {
      parents_take_over(leaf, low, high)
    }

    if low % 2 == 1 { nodes.push(low) }
    if high % 2 == 1 { nodes.push(high - 1) }
    (low, high) = ((low + 1) / 2, high / 2)
  }
}

proof fn parents_take_over(leaf: Int, low: Int, high: Int) {
  require 0 < low < high <= 2 * leaf

  spec is_under_end =
    (low % 2 == 1 and is_over(low, leaf)) or (high % 2 == 1 and is_over(high - 1, leaf))

  claim is_under_any(leaf, low, high)
    == (is_under_end or is_under_any(leaf, (low + 1) / 2, high / 2))

  prove every node in low..high {
    if is_over(node, leaf) { is_under_end or is_under_any(leaf, (low + 1) / 2, high / 2) }
  } by {
    if node > 1 { is_over_by_child(node / 2, leaf) }
  }

  prove every parent in (low + 1) / 2..high / 2 {
    if is_over(parent, leaf) { is_under_any(leaf, low, high) }
  } by {
    is_over_by_child(parent, leaf)
  }
}
