// Facts about the order of a parent's children, for proofs.
import ./commands { Handle }

// This is -1 if the node isn't there.
pub spec fn position(nodes: [Handle], node: Handle) -> Int {
  opaque

  claim -1 <= result < nodes.size
  claim (result >= 0) == nodes.has(node)
  claim result < 0 or nodes[result] == node

  nodes.find(node) else -1
}

pub spec fn is_distinct(nodes: [Handle]) -> Bool {
  every j in 0..nodes.size {
    every i in 0..j { nodes[i] != nodes[j] }
  }
}

pub spec fn removed(nodes: [Handle], node: Handle) -> [Handle] {
  at = position(nodes, node)
  if at < 0 { nodes } else { nodes[..at] + nodes[at + 1..] }
}

// Puts the node just before a sibling, or else last.
pub spec fn inserted(nodes: [Handle], node: Handle, before: Handle?) -> [Handle] {
  at = if before is some(next) and nodes.has(next) { position(nodes, next) } else { nodes.size }
  nodes[..at] + [node] + nodes[at..]
}

pub proof fn removing(nodes: [Handle], node: Handle) {
  require is_distinct(nodes)
  claim is_distinct(removed(nodes, node))
  claim every other: Handle {
    removed(nodes, node).has(other) == (nodes.has(other) and other != node)
  }
}

pub proof fn inserting(nodes: [Handle], node: Handle, before: Handle?) {
  require is_distinct(nodes) and not nodes.has(node)
  claim is_distinct(inserted(nodes, node, before))
  claim every other: Handle {
    inserted(nodes, node, before).has(other) == (nodes.has(other) or other == node)
  }
}

// Every node of `part` is in `whole`, and in the same order.
pub spec fn is_subsequence(part: [Handle], whole: [Handle]) -> Bool {
  every j in 0..part.size {
    whole.has(part[j]) and every i in 0..j { position(whole, part[i]) < position(whole, part[j]) }
  }
}

pub spec fn all_precede(first: [Handle], second: [Handle], whole: [Handle]) -> Bool {
  every a in first {
    every b in second { position(whole, a) < position(whole, b) }
  }
}

pub proof fn joining(first: [Handle], second: [Handle], whole: [Handle]) {
  require is_subsequence(first, whole) and is_subsequence(second, whole)
  require all_precede(first, second, whole)
  claim is_subsequence(first + second, whole)
}

pub proof fn removing_keeps_order(nodes: [Handle], node: Handle, part: [Handle]) {
  require is_distinct(nodes) and is_subsequence(part, nodes) and not part.has(node)
  claim is_subsequence(part, removed(nodes, node))

  at = position(nodes, node)
  removing(nodes, node)
  prove every other in part {
    was = position(nodes, other)
    position(removed(nodes, node), other) == if 0 <= at < was { was - 1 } else { was }
  } by {
    before = position(nodes, other)
    prove removed(nodes, node)[if 0 <= at < before { before - 1 } else { before }] == other
  }
}

// A node that goes just before the first of `rest` comes after all of `done`.
pub proof fn inserting_keeps_order(nodes: [Handle], done: [Handle], node: Handle, rest: [Handle]) {
  require is_distinct(nodes) and not nodes.has(node) and is_subsequence(done + rest, nodes)
  claim is_subsequence(done + [node] + rest, inserted(nodes, node, rest.first()))

  after = inserted(nodes, node, rest.first())
  at = if rest.first() is some(next) { position(nodes, next) } else { nodes.size }
  inserting(nodes, node, rest.first())
  prove rest.is_empty() or (done + rest)[done.size] == rest[0]
  prove after == nodes[..at] + [node] + nodes[at..]
  prove after[at] == node
  prove position(after, node) == at
  prove every i, other in done { (done + rest)[i] == other and position(nodes, other) < at }
  prove every i, other in rest {
    (done + rest)[done.size + i] == other and position(nodes, other) >= at
  }

  prove every other in done { position(after, other) == position(nodes, other) } by {
    prove after[position(nodes, other)] == other
  }

  prove every other in rest { position(after, other) == position(nodes, other) + 1 } by {
    prove after[position(nodes, other) + 1] == other
  }
}

pub proof fn same_nodes_in_order(part: [Handle], whole: [Handle]) {
  require is_distinct(whole) and is_subsequence(part, whole)
  require every node in whole { part.has(node) }
  claim part == whole

  prove every i in 0..part.size { position(whole, part[i]) >= i }
  prove every i in 0..whole.size { i < part.size and part[i] == whole[i] } by {
    j = position(part, whole[i])
    prove position(whole, part[j]) == i
    prove j <= i
  }

  prove part.is_empty() or position(whole, part[part.size - 1]) >= part.size - 1
}

pub proof fn parts_are_apart(first: [Handle], middle: [Handle], last: [Handle]) {
  require is_distinct(first + middle + last)
  claim is_distinct(middle)
  claim every node in middle { not first.has(node) and not last.has(node) }

  all = first + middle + last
  prove every i, node in first { all[i] == node }
  prove every i, node in middle { all[first.size + i] == node }
  prove every i, node in last { all[first.size + middle.size + i] == node }
}

pub proof fn parts_are_in_order(first: [Handle], middle: [Handle], last: [Handle]) {
  spec all = first + middle + last

  require is_distinct(all)

  claim is_subsequence(middle, all) and all_precede(middle, last, all)

  prove every i, node in middle {
    all[first.size + i] == node and position(all, node) == first.size + i
  }

  prove every i, node in last {
    all[first.size + middle.size + i] == node
      and position(all, node) == first.size + middle.size + i
  }
}

pub proof fn subsequence_has_the_same_order(part: [Handle], whole: [Handle]) {
  require is_subsequence(part, whole)
  claim every a in part {
    every b in part {
      (position(part, a) < position(part, b)) == (position(whole, a) < position(whole, b))
    }
  }
}

pub proof fn the_rest_are_in_order(nodes: [Handle], node: Handle) {
  require is_distinct(nodes)
  claim is_subsequence(removed(nodes, node), nodes)

  at = position(nodes, node)
  prove every i, other in removed(nodes, node) {
    position(nodes, other) == if 0 <= at <= i { i + 1 } else { i }
  } by {
    prove other == nodes[if 0 <= at <= i { i + 1 } else { i }]
  }
}

pub proof fn subsequences_chain(part: [Handle], middle: [Handle], whole: [Handle]) {
  require is_subsequence(part, middle) and is_subsequence(middle, whole)
  claim is_subsequence(part, whole)

  subsequence_has_the_same_order(middle, whole)
}

pub proof fn single_nodes_are_distinct(nodes: [Handle]) {
  claim is_distinct(nodes) == every node: Handle { nodes.count_of(node) <= 1 }

  if is_distinct(nodes) {
    prove every node: Handle { nodes.count_of(node) <= 1 } by {
      at = position(nodes, node)
      if at >= 0 {
        prove nodes == nodes[..at] + [node] + nodes[at + 1..]
        parts_are_apart(nodes[..at], [node], nodes[at + 1..])
        prove nodes[..at].count_of(node) == 0 and nodes[at + 1..].count_of(node) == 0
      }
    }
  } else if every node: Handle { nodes.count_of(node) <= 1 } {
    prove every j in 0..nodes.size {
      every i in 0..j { nodes[i] != nodes[j] }
    } by {
      prove nodes[..j].count_of(nodes[i]) >= 1 and nodes[j..].count_of(nodes[j]) >= 1
      prove nodes.count_of(nodes[j])
        == nodes[..j].count_of(nodes[j]) + nodes[j..].count_of(nodes[j])
    }
  }
}
