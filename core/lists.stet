// Facts about the order of a parent's children, for proofs.
import ./commands { Handle }

// This is -1 if the node isn't there.
pub spec fn position(nodes: [Handle], node: Handle) -> Int {
  opaque

  claim -1 <= result < nodes.size
  claim (result >= 0) == nodes.has(node)
  claim result < 0 or nodes[result] == node

  nodes.find(node) else -1
}

pub spec fn is_distinct(nodes: [Handle]) -> Bool {
  every j in 0..nodes.size {
    every i in 0..j { nodes[i] != nodes[j] }
  }
}

pub spec fn removed(nodes: [Handle], node: Handle) -> [Handle] {
  at = position(nodes, node)
  if at < 0 { nodes } else { nodes[..at] + nodes[at + 1..] }
}

// Puts the node just before a sibling, or else last.
pub spec fn inserted(nodes: [Handle], node: Handle, before: Handle?) -> [Handle] {
  at = if before is some(next) and nodes.has(next) { position(nodes, next) } else { nodes.size }
  nodes[..at] + [node] + nodes[at..]
}

pub proof fn removing(nodes: [Handle], node: Handle) {
  require is_distinct(nodes)
  claim is_distinct(removed(nodes, node))
  claim every other: Handle {
    removed(nodes, node).has(other) == (nodes.has(other) and other != node)
  }
}

pub proof fn inserting(nodes: [Handle], node: Handle, before: Handle?) {
  require is_distinct(nodes) and not nodes.has(node)
  claim is_distinct(inserted(nodes, node, before))
  claim every other: Handle {
    inserted(nodes, node, before).has(other) == (nodes.has(other) or other == node)
  }
}

// Every node of `part` is in `whole`, and in the same order.
pub spec fn is_subsequence(part: [Handle], whole: [Handle]) -> Bool {
  every j in 0..part.size {
    whole.has(part[j]) and every i in 0..j { position(whole, part[i]) < position(whole, part[j]) }
  }
}

pub spec fn all_precede(first: [Handle], second: [Handle], whole: [Handle]) -> Bool {
  every a in first {
    every b in second { position(whole, a) < position(whole, b) }
  }
}

pub proof fn removing_keeps_order(nodes: [Handle], node: Handle, part: [Handle]) {
  require is_distinct(nodes) and is_subsequence(part, nodes) and not part.has(node)
  claim is_subsequence(part, removed(nodes, node))
}

// A node that goes just before the first of `rest` comes after all of `done`.
pub proof fn inserting_keeps_order(nodes: [Handle], done: [Handle], node: Handle, rest: [Handle]) {
  require is_distinct(nodes) and not nodes.has(node) and is_subsequence(done + rest, nodes)
  claim is_subsequence(done + [node] + rest, inserted(nodes, node, rest.first()))
}

pub proof fn same_nodes_in_order(part: [Handle], whole: [Handle]) {
  require is_distinct(whole) and is_subsequence(part, whole)
  require every node in whole { part.has(node) }
  claim part == whole

  prove every i in 0..whole.size { i < part.size and part[i] == whole[i] }
}

pub proof fn single_nodes_are_distinct(nodes: [Handle]) {
  claim is_distinct(nodes) == every node: Handle { nodes.count_of(node) <= 1 }
}
